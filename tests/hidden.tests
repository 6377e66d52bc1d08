// Elements that take no room on the line. heads.tests has a head that's full of them.

import equimark { html_rules }
import ./support/helpers { report, same, sample_rules }
import ./support/html_elements { hidden, matching }

test "a space beside a title or a base counts, in the place of the first one" {
  spaced = "<p>a <title>t</title> b</p>"
  expect report(html_rules(), spaced, "<p>a<title>t</title>b</p>")
    == [`text " " was removed (left: /p[1]/text()[1], byte 1; right: /p[1]/title[1])`]
  expect same(html_rules(), spaced, "<p>a <title>t</title>b</p>")
  expect not same(html_rules(), spaced, "<p>a<title>t</title> b</p>")
  expect not same(html_rules(), "<p>a <base href=x> b</p>", "<p>a<base href=x>b</p>")
}

test "one space counts around a hidden element, whatever that holds" {
  parts = ["", " ", "x", "<br>", "<p>x</p>", "<b> x </b>", "<img>", "<x> </x>"]
  element = "<x>{each(parts)}{each(parts)}</x>"
  lost = matching("a {element} b", each("a{element} b", "a{element}b"))
  expect hidden.filter(name => lost.has(name)) == []
  expect matching("a {element} b", "a {element}b").has_all(Set.of(hidden))
}

test "preserved whitespace is exact in a hidden element and around it" {
  expect not same(html_rules(), "<p>a<script>x </script> b</p>", "<p>a<script>x </script>b</p>")
  expect not same(html_rules(), "<p>a<script>x </script>b</p>", "<p>a<script>x</script>b</p>")
  expect not same(html_rules(), "<pre>a <meta> b</pre>", "<pre>a <meta>b</pre>")
}

test "an element that holds a hidden one isn't empty" {
  expect same(sample_rules, "a <sup><meta></sup> b", "a <sup><meta></sup>b")
  expect same(
    sample_rules,
    "<i class=x><meta><meta></i>",
    "<i class=x><meta></i><i class=x><meta></i>",
  )
}
