import ./support/helpers { same, sample_rules }

test "attributes may move, repeat a member of a set, or state a default" {
  expect same(sample_rules, "<input id=q class='a b' type=text>", "<input class='b a b' id=q>")
  expect not same(sample_rules, "<input type=password>", "<input>")
}

test "formatting may be nested in any order, split, repeated or empty" {
  expect same(
    sample_rules,
    "<b><i>ab</i></b>",
    each("<i><b>ab</b></i>", "<b><i>a</i></b><i><b>b</b></i>", "<b><i><b>a<u></u>b</b></i></b>"),
  )
  expect not same(sample_rules, "<b>ab</b>", each("ab", "<i>ab</i>", "<b>a</b>b", "<b id=x>ab</b>"))
}

test "the nesting of two different tags with one name matters" {
  expect not same(sample_rules, "<a href=1><a href=2>x</a></a>", "<a href=2><a href=1>x</a></a>")
}

test "other elements keep their place, and the formatting around them" {
  expect not same(sample_rules, "<sup><sub>x</sub></sup>", "<sub><sup>x</sup></sub>")
  expect not same(sample_rules, "<p>a</p><p>b</p>", "<p>ab</p>")
  expect not same(sample_rules, "<a href=1><img></a>", each("<img>", "<a href=2><img></a>"))
  expect same(sample_rules, "<b><a href=1><img></a></b>", "<a href=1><b><img></b></a>")
}

test "comments are ignored, even in the middle of a word" {
  expect same(sample_rules, "a<!--x-->b <!--y--> c", "ab c")
}

test "spaces collapse across tags, and go at the edges of blocks" {
  expect same(
    sample_rules,
    " <div>\n <p> <b> a </b> \t<sup> b </sup> </p> </div>",
    "<div><p><b>a</b> <sup>b</sup></p></div>",
  )
  expect same(sample_rules, "a <button> b </button> c", "a <button>b</button> c")
}

test "a space between two words is never discarded" {
  name = each("b", "u", "code", "sup")
  expect not same(sample_rules, "x<{name}> </{name}>y", each("xy", "x<{name}></{name}>y"))
  expect not same(sample_rules, "a <img> b", each("a <img>b", "a<img> b"))
  expect not same(sample_rules, "<button>a </button> b", "<button>a </button>b")
}

test "a space has the formatting that shows on it" {
  expect same(sample_rules, "x<b> </b>y", "x y")
  expect same(sample_rules, "<b>x</b> <b>y</b>", "<b>x y</b>")
  expect same(sample_rules, "<a href=1>x</a><a href=1> </a><a href=1> y</a>", "<a href=1>x y</a>")
  expect not same(sample_rules, each("x<u> </u>y", "x<b class=lit> </b>y"), "x y")
}

test "a no-break space isn't whitespace" {
  expect not same(sample_rules, "a&nbsp;b", "a b")
  expect not same(sample_rules, "<p>&nbsp;</p>", "<p></p>")
}

test "preserved whitespace is compared character for character" {
  spaces = ["", " ", "  ", "\t", "\n", " \n", "\n "]
  shape = each("<pre>_</pre>", "<pre>_a</pre>", "<pre><p><b>a_</b></p></pre>", "a <code>_</code> b")
  for left in spaces {
    for right in spaces {
      expect same(sample_rules, shape.replace("_", left), shape.replace("_", right))
        == (left == right)
    }
  }
}

test "formatting is still flattened where whitespace is preserved" {
  expect same(sample_rules, "<pre><b><i>a \n</i></b></pre>", "<pre><i><b>a </b><b>\n</b></i></pre>")
}

test "a preserved space has only the formatting that shows on it" {
  expect same(
    sample_rules,
    "<pre><b>public</b> <b>static</b></pre>",
    "<pre><b>public static</b></pre>",
  )
  expect not same(
    sample_rules,
    "<pre><u>public</u> <u>static</u></pre>",
    "<pre><u>public static</u></pre>",
  )
}

test "unordered children may trade places, at every level" {
  expect same(sample_rules, "<ul><li>a</li> <li>b</li></ul>", "<ul><li>b</li><li> a </li></ul>")
  expect same(
    sample_rules,
    "<ul><ul><x/><z/></ul><ul><y/></ul></ul>",
    "<ul><ul><y/></ul><ul><z/><x/></ul></ul>",
  )
  expect same(
    sample_rules,
    "<tags><x> a </x> <b><x> b </x></b></tags>",
    "<tags><b><x> b </x></b> <x> a </x></tags>",
  )
}

test "unordered children are counted, and their own children keep their order" {
  expect not same(
    sample_rules,
    "<ul><x/><x/><y/></ul>",
    each("<ul><x/><y/></ul>", "<ul><x/><y/><y/></ul>"),
  )
  expect not same(sample_rules, "<ul><li><x/><y/></li></ul>", "<ul><li><y/><x/></li></ul>")
}

test "the text among unordered children stays in place" {
  expect same(sample_rules, "<tags><x/> and <y/></tags>", "<tags><y/> and <x/></tags>")
  expect not same(sample_rules, "<tags>a<x/>b</tags>", "<tags>b<x/>a</tags>")
  expect not same(sample_rules, "<tags><x>a</x> <x>b</x></tags>", "<tags><x>a</x><x>b</x></tags>")
  expect not same(sample_rules, "<pre><ul> <li/>\n</ul></pre>", "<pre><ul>\n<li/> </ul></pre>")
}

// If the first two matched, all four would, and the words "a b" would match "ab".
test "a block can't trade places so that a space comes to separate two words" {
  shape = each("<tags>_</tags>|b", "<tags>_|b</tags>", "<tags>_|<x>b</x></tags>")
  (word_last, block_last) = (shape.replace("_", "<p/><x>a</x>"), shape.replace("_", "<x>a</x><p/>"))
  expect not same(sample_rules, word_last.replace("|", " "), block_last.replace("|", " "))
  expect same(sample_rules, block_last.replace("|", " "), block_last.replace("|", ""))
  expect same(sample_rules, block_last.replace("|", ""), word_last.replace("|", ""))
}

test "a hidden child may trade places, unless that changes which spaces count or where they are" {
  expect same(
    sample_rules,
    "<ul> <meta> <note>a</note> <x/> </ul>",
    "<ul><x/><note>a</note><meta></ul>",
  )
  expect same(sample_rules, "<ul><x/> <meta> <y/></ul>", "<ul><y/> <meta><x/></ul>")
  expect same(sample_rules, "a<tags><meta> <x>b</x></tags>c", "a<tags><x>b</x> <meta></tags>c")
  expect not same(sample_rules, "<ul><x/> <y/><meta></ul>", "<ul><meta> <x/><y/></ul>")
  expect not same(sample_rules, "<ul><x/> <meta> <y/></ul>", "<ul><meta> <x/> <y/></ul>")
}
