// Elements whose contents may or may not be shown.

import equimark { html_rules }
import ./support/helpers { report, same, sample_rules }

test "a space just inside a fallback counts if it could separate two words" {
  name = each("canvas", "noscript", "object", "template")
  text = "/p[1]/{name}[1]/text()[1], byte 0"
  expect report(
    html_rules(),
    "<p>Turn on<{name}> JavaScript</{name}></p>",
    "<p>Turn on<{name}>JavaScript</{name}></p>",
  ) == ["text \" \" was removed (left: {text}; right: {text})"]
}

test "a fallback may be indented, but what it holds can't stand for a space beside it" {
  expect same(
    html_rules(),
    "<div>\n <noscript>\n  <img src=x>\n </noscript>\n</div>",
    "<div><noscript><img src=x></noscript></div>",
  )
  expect not same(
    html_rules(),
    "<p>a<noscript>b </noscript> c</p>",
    "<p>a<noscript>b </noscript>c</p>",
  )
}

test "a space in a fallback can't rely on one in another fallback" {
  expect not same(
    sample_rules,
    "<noscript>a </noscript><noscript> b</noscript>",
    each(
      "<noscript>a</noscript><noscript> b</noscript>",
      "<noscript>a </noscript><noscript>b</noscript>",
    ),
  )
  expect same(
    sample_rules,
    "a<noscript> <noscript> b</noscript></noscript>",
    "a<noscript> <noscript>b</noscript></noscript>",
  )
}

test "spaces don't collapse across the tags of a fallback that's blank or may be moved" {
  shape = each("<p><noscript>_</noscript></p>", "<ul><noscript>_a</noscript></ul>")
  expect not same(sample_rules, shape.replace("_", " "), shape.replace("_", ""))
}
