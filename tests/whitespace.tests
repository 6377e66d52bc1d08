// Which spaces collapse, which separate words, and which are preserved.

import equimark { Node, Profile, Rules, equivalent }
import ./support/generate { trials, with_aliases }
import ./support/helpers { is_whitespace, meant, same, sample_rules, words_in }

test "spaces collapse across tags, and go at the edges of blocks" {
  expect same(
    sample_rules,
    " <div>\n <p> <b> a </b> \t<sup> b </sup> </p> </div>",
    "<div><p><b>a</b> <sup>b</sup></p></div>",
  )
  expect same(sample_rules, "a <button> b </button> c", "a <button>b</button> c")
}

test "comments are ignored, even in the middle of a word" {
  expect same(sample_rules, "a<!--x-->b <!--y--> c", "ab c")
}

test "a space between two words is never discarded" {
  name = each("b", "u", "code", "sup")
  expect not same(sample_rules, "x<{name}> </{name}>y", each("xy", "x<{name}></{name}>y"))
  expect not same(sample_rules, "a <img> b", each("a <img>b", "a<img> b"))
  expect not same(sample_rules, "<button>a </button> b", "<button>a </button>b")
}

test "a no-break space isn't whitespace" {
  expect not same(sample_rules, "a&nbsp;b", "a b")
  expect not same(sample_rules, "<p>&nbsp;</p>", "<p></p>")
}

test "preserved whitespace is compared character for character" {
  spaces = ["", " ", "  ", "\t", "\n", " \n", "\n "]
  shape = each("<pre>_</pre>", "<pre>_a</pre>", "<pre><p><b>a_</b></p></pre>", "a <code>_</code> b")
  for left in spaces {
    for right in spaces {
      expect same(sample_rules, shape.replace("_", left), shape.replace("_", right))
        == (left == right)
    }
  }
}

fn spelled_out(character: Char) -> Text {
  if is_whitespace(character) { "[{Int(character)}]" } else { "{character}" }
}

// Returns the words that a reader would see. Preserved whitespace is spelled out, as a part of
// them. A hidden element that isn't in `unshown` is read as a block.
fn visible_text(nodes: [Node], rules: Rules, unshown: [Text], is_preserving: Bool = false) -> Text {
  var all = ""
  for node in nodes {
    match node {
      :text(text) if is_preserving => all.add(text.chars.map(spelled_out).join(""))
      :text(text) => all.add(text)
      :comment(_) => {}
      :element(element) if unshown.has(meant(element.name, rules)) => {}
      :element(element) => {
        name = meant(element.name, rules)
        is_exact = is_preserving or rules.preserving.has(name) or rules.preserving.has(element.name)
        inside = visible_text(element.children, rules, unshown, is_exact)
        all.add(
          if rules.blocks.has(name) or rules.inline_blocks.has(name) or rules.hidden.has(name) {
            " {inside} "
          } else {
            inside
          }
        )
      }
    }
  }

  all
}

fn subsets(names: [Text]) -> List<List<Text>> {
  var all: List<List<Text>> = [[]]
  for name in names { all.append(all.map(subset => subset + [name])) }
  all
}

test "equivalent documents have the same words and the same preserved whitespace" (seed: u32) {
  for trial in trials(seed) + with_aliases(trials(seed), seed) {
    rules = Rules { ..trial.rules, unordered: [] }
    if equivalent(trial.left, trial.right, Profile.new(rules)) {
      for unshown in subsets(rules.hidden + rules.fallbacks) {
        expect words_in(visible_text(trial.left, rules, unshown))
          == words_in(visible_text(trial.right, rules, unshown))
      }
    }
  }
}
