// Elements that only style text. icons.tests has those with no words in them, and
// unordered_formatting.tests has those that are an unordered element's children.

import ./support/helpers { same, sample_rules }

test "formatting may be nested in any order, split, repeated or empty" {
  expect same(
    sample_rules,
    "<b><i>ab</i></b>",
    each("<i><b>ab</b></i>", "<b><i>a</i></b><i><b>b</b></i>", "<b><i><b>a<u></u>b</b></i></b>"),
  )
  expect not same(sample_rules, "<b>ab</b>", each("ab", "<i>ab</i>", "<b>a</b>b", "<b id=x>ab</b>"))
}

test "the nesting of two different tags with one name matters" {
  expect not same(sample_rules, "<a href=1><a href=2>x</a></a>", "<a href=2><a href=1>x</a></a>")
}

test "other elements keep their place, and the formatting around them" {
  expect not same(sample_rules, "<sup><sub>x</sub></sup>", "<sub><sup>x</sup></sub>")
  expect not same(sample_rules, "<p>a</p><p>b</p>", "<p>ab</p>")
  expect not same(sample_rules, "<a href=1><img></a>", each("<img>", "<a href=2><img></a>"))
  expect same(sample_rules, "<b><a href=1><img></a></b>", "<a href=1><b><img></b></a>")
}

test "a space has the formatting that shows on it" {
  expect same(sample_rules, "x<b> </b>y", "x y")
  expect same(sample_rules, "<b>x</b> <b>y</b>", "<b>x y</b>")
  expect same(sample_rules, "<a href=1>x</a><a href=1> </a><a href=1> y</a>", "<a href=1>x y</a>")
  expect not same(sample_rules, each("x<u> </u>y", "x<b class=lit> </b>y"), "x y")
}

test "formatting is still flattened where whitespace is preserved" {
  expect same(sample_rules, "<pre><b><i>a \n</i></b></pre>", "<pre><i><b>a </b><b>\n</b></i></pre>")
}

test "a preserved space has only the formatting that shows on it" {
  expect same(
    sample_rules,
    "<pre><b>public</b> <b>static</b></pre>",
    "<pre><b>public static</b></pre>",
  )
  expect not same(
    sample_rules,
    "<pre><u>public</u> <u>static</u></pre>",
    "<pre><u>public static</u></pre>",
  )
}
