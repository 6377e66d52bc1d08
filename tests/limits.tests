// The limits that README.md gives.

import equimark { html_rules }
import ./support/entries { ignoring, masking_element }
import ./support/helpers { same }

test "the limits that README.md gives hold" {
  expect same(html_rules(), "a <q> b</q>", "a <q>b</q>")
  expect same(html_rules(), "<a href=1><a href=1>x</a>y</a>", "<a href=1>xy</a>")
  expect same(html_rules(), "<div/>a", "<div></div>a")

  element = each("<template>a</template>", "<dialog>a</dialog>", "<input type=hidden>")
  expect not same(html_rules(), "{element} {element}", "{element}{element}")
}

test "a doctype, <?= ?> and all that follows an unclosed comment are read as comments" {
  expect same(html_rules(), "<!DOCTYPE html><p>Hi <?= $name ?></p>", "<p>Hi</p>")
  expect same(html_rules(), "<p>a</p><!-- x -> <p>b</p>", "<p>a</p>")
}

test "so is CDATA, outside SVG and MathML" {
  expect same(html_rules(), "<p><![CDATA[10]]></p>", "<p><![CDATA[99]]></p>")
  expect not same(html_rules(), "<svg><![CDATA[10]]></svg>", "<svg><![CDATA[99]]></svg>")
}

test "a value that goes missing inside a wrapper in masked contents isn't noticed" {
  expect same(
    masking_element("time"),
    "<time><span></span></time>",
    "<time><span>now</span></time>",
  )
}

test "under parse_html, a profile's names have to be lowercase" {
  (left, right) = ("<svg viewBox=1></svg>", "<svg viewBox=2></svg>")
  expect same(ignoring("viewbox"), left, right)
  expect not same(ignoring("viewBox"), left, right)
}
