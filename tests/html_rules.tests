// The choices that `html_rules` makes, for each element and attribute.

import equimark { html_rules }
import ./support/helpers { same, words_in }
import ./support/html_elements {
  blocks, boxes, decorations, elements, fallbacks, hidden, matching, typefaces,
}

test "an indented page matches its minified form" {
  indented = """
    <form method="get" class="">
      <p>
        <em><strong>Find</strong> <strong>it</strong></em> <br>
        <input type="text" class="wide dark">
        <button type="submit"> Go </button>
      </p>
    </form>
    """

  expect same(
    html_rules(),
    indented,
    "<form><p><strong><em>Find it</em></strong><br>"
      + "<input class='dark wide'> <button>Go</button></p></form>",
  )
}

test "what a browser would show differently doesn't match" {
  expect not same(html_rules(), "a <script></script> b", "a<script></script>b")
  expect not same(html_rules(), "<textarea> a</textarea>", "<textarea>a</textarea>")
  expect not same(html_rules(), "<sup><sup>2</sup></sup>", "<sup>2</sup>")
}

test "what an SVG or a template holds can't hide a space beside it" {
  expect not same(html_rules(), "<svg>\n  <path/>\n</svg> Save", "<svg>\n  <path/>\n</svg>Save")
  expect not same(
    html_rules(),
    "Click <svg><title>Go</title></svg>",
    "Click<svg><title>Go</title></svg>",
  )
  expect not same(
    html_rules(),
    "a <template><p>x</p></template> b",
    "a<template><p>x</p></template>b",
  )
}

test "an obsolete element preserves whitespace if a browser does" {
  expect not same(html_rules(), "<xmp>a  b</xmp>", "<xmp>a b</xmp>")
}

test "the rules name no element that these tests leave out" {
  rules = html_rules()
  named = rules.blocks
    + rules.inline_blocks
    + rules.formatting
    + rules.hidden
    + rules.fallbacks
    + rules.preserving
    + rules.unordered
  expect named.filter(name => not elements.has(name)) == []
}

test "each element treats whitespace as it should" {
  preserving = Set.of(words_in("pre script style textarea listing plaintext xmp"))
  expect matching("a <x>b</x> c", "a<x>b</x>c") == Set.of(blocks)
  expect matching("a<x> b </x>c", "a<x>b</x>c")
    == Set.of(blocks + boxes + hidden).difference(preserving)
  expect matching("<x>a \n b</x>", "<x>a b</x>") == Set.of(elements).difference(preserving)
}

test "a space beside a box or a fallback counts, whatever that holds" {
  parts = ["", " ", "x", "<br>", "<p>x</p>", "<b> x </b>", "<img>"]
  box = "<x>{each(parts)}{each(parts)}</x>"
  lost = matching("a {box} b", each("a{box} b", "a {box}b", "a{box}b"))
  expect (boxes + fallbacks).filter(name => lost.has(name)) == []
}

test "only formatting may be split, and no children may trade places" {
  expect matching("<x>a</x><x>b</x>", "<x>ab</x>") == Set.of(typefaces + decorations)
  expect matching("<x>a</x> <x>b</x>", "<x>a b</x>") == Set.of(typefaces)
  expect matching("<x><x>a</x><x>b</x></x>", "<x><x>b</x><x>a</x></x>").is_empty()
}

test "class and rel are sets on every element" {
  name = each("class", "rel")
  expect matching("<x {name}='a b'/>", "<x {name}='b a'/>") == Set.of(elements)
  expect matching("<x title='a b'/>", "<x title='b a'/>").is_empty()
}

test "each default is for its own element" {
  expect matching("<x class=' '/>", "<x/>") == Set.of(elements)
  expect matching("<x type='submit'/>", "<x/>").keys() == ["button"]
  expect matching("<x method='get'/>", "<x/>").keys() == ["form"]
  expect matching("<x type='text'/>", "<x/>").keys() == ["input"]
  expect matching("<x type='text/javascript'/>", "<x/>").keys() == ["script"]
  expect matching(each("<x type='module'/>", "<x method='post'/>", "<x alt=''/>"), "<x/>")
    .is_empty()
}
