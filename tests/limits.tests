// The limits that README.md gives. Those of unordered elements are in unordered_formatting.tests
// and differences.tests.

import equimark { html_rules }
import ./support/entries { ignoring, masking, masking_element }
import ./support/helpers { same }

test "a doctype, <?= ?> and all that follows an unclosed comment are read as comments" {
  expect same(html_rules(), "<!DOCTYPE html><p>Hi <?= $name ?></p>", "<p>Hi</p>")
  expect same(html_rules(), "<p>a</p><!-- x -> <p>b</p>", "<p>a</p>")
}

test "so is CDATA, outside SVG and MathML" {
  expect same(html_rules(), "<p><![CDATA[10]]></p>", "<p><![CDATA[99]]></p>")
  expect not same(html_rules(), "<svg><![CDATA[10]]></svg>", "<svg><![CDATA[99]]></svg>")
}

test "nesting and self-closed elements are read as they're written" {
  expect same(html_rules(), "<a href=1><a href=1>x</a>y</a>", "<a href=1>xy</a>")
  expect same(html_rules(), "<div/>a", "<div></div>a")
}

test "the hidden and style attributes don't change how spaces are treated" {
  expect same(html_rules(), "a <div hidden>x</div> b", "a<div hidden>x</div>b")
  expect same(html_rules(), "<p style=white-space:pre>a  b</p>", "<p style=white-space:pre>a b</p>")
}

test "a space just inside <q> collapses" { expect same(html_rules(), "a <q> b</q>", "a <q>b</q>") }

test "a value that goes missing inside a wrapper in masked contents isn't noticed" {
  expect same(
    masking_element("time"),
    "<time><span></span></time>",
    "<time><span>now</span></time>",
  )
}

test "neighboring links whose addresses are masked are joined" {
  expect same(masking("href"), "<a href=/a>Yes</a><a href=/b>No</a>", "<a href=/a>YesNo</a>")
}

test "under parse_html, a profile's names have to be lowercase" {
  (left, right) = ("<svg viewBox=1></svg>", "<svg viewBox=2></svg>")
  expect same(ignoring("viewbox"), left, right)
  expect not same(ignoring("viewBox"), left, right)
}

test "a space counts between SVG shapes, and between elements that may not be shown" {
  expect not same(html_rules(), "<svg><path/> <path/></svg>", "<svg><path/><path/></svg>")

  element = each("<template>a</template>", "<dialog>a</dialog>", "<input type=hidden>")
  expect not same(html_rules(), "{element} {element}", "{element}{element}")
}

test "formatting doesn't pass through a br" {
  expect not same(html_rules(), "<b>a<br>b</b>", "<b>a</b><br><b>b</b>")
}
