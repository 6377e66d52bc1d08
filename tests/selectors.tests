// Examples of ignoring and masking, under the HTML rules. random/scrub.tests checks that they hide
// nothing else.

import equimark { DefaultAttribute, Rules, SelectedAttribute, SelectedWord, Selector }
import ./support/entries { ignoring, ignoring_element, ignoring_word, masking, masking_element }
import ./support/helpers { changes, report, same }

// Says whether the selector picks the element with this start tag, less its brackets.
fn picks(selector: Selector, tag: Str) -> Bool {
  same(ignoring("probe", selector), "<{tag} probe=1 />", "<{tag} probe=2 />")
}

test "a selector picks by name, by attribute, by both or by neither" {
  both = Selector { element: "p", attribute: "id" }
  expect picks(Selector {}, "p") and picks(both, "p id=''")
  expect not picks(both, each("p", "div id=1"))
  expect not picks(each(Selector { element: "*" }, Selector { attribute: "i*" }), "p id=1")
}

test "an attribute with no value given has to be written, and not be its default" {
  expect picks(Selector { attribute: "type" }, each("input type=url", "p type=text"))
  expect not picks(Selector { attribute: "type" }, each("input", "input type=text"))
  expect not picks(Selector { attribute: "class" }, "p class=' '")
}

test "a given value is the attribute's, its default's, or a word of a set" {
  expect picks(Selector { attribute: "type", value: "text" }, each("input", "p type=text"))
  expect not picks(Selector { attribute: "type", value: "text" }, each("p", "input type=url"))
  expect picks(Selector { attribute: "class", value: each("a", "a b") }, "p class='b  a'")
  expect not picks(Selector { attribute: "class", value: each("a b", "a*", "") }, "p class='a b c'")
  expect not picks(Selector { attribute: "id", value: each("a", "b a") }, "p id='a b'")
}

test "an ignored attribute was never written, so bold with no other is plain bold" {
  rules = ignoring("data-v-*")
  expect same(
    rules,
    "<p data-v-1a><b data-v-1a>a</b> <b data-v-1a>b</b></p>",
    "<p><b data-v-9f>a b</b></p>",
  )
  expect same(rules, "a<i data-v-></i>", "a")
  expect not same(rules, "<p data-v=1>a</p>", "<p>a</p>")
}

test "all the attributes of an element may be ignored" {
  rules = ignoring("*", Selector { element: "path" })
  expect same(rules, "<svg><path d=M0 fill=red></path></svg>", "<svg><path d=M1></path></svg>")
  expect not same(rules, "<svg fill=red></svg>", "<svg></svg>")
}

test "an attribute is reported as unset where it's ignored" {
  rules = ignoring("data-*", Selector { attribute: "data-live" })
  expect changes(rules, "<p data-live data-n=1 />", "<p data-n=1 />")
    == [`attribute data-n went from unset to "1"`]
}

test "a set is compared without its ignored words, and reported with them" {
  rules = ignoring_word("class", "css-*")
  expect same(rules, `<p class="css-1x note">a</p>`, `<p class="note css-9z css-2">a</p>`)
  expect same(rules, "<p class=css-1x>a</p>", "<p>a</p>")
  expect not same(rules, "<p rel=css-1>a</p>", "<p rel=css-2>a</p>")
  expect changes(rules, `<p class="css-1x note">a</p>`, "<p class=css-1x>a</p>")
    == [`attribute class went from "css-1x note" to "css-1x"`]
}

test "a default that has an ignored word may still be left out" {
  var rules = ignoring_word("rel", "a")
  rules.defaults.push(DefaultAttribute { name: "rel", value: "a b" })
  expect same(rules, "<p/>", each("<p rel='a b' />", "<p rel=b />"))
  expect not same(rules, "<p/>", "<p rel=a />")
}

test "a word that's ignored on one side only is reported, though both sides read alike" {
  var rules = ignoring_word("class", "a", Selector { attribute: "id" })
  rules.ignored_attributes.push(SelectedAttribute { name: "id" })
  expect changes(rules, "<p id=1 class=a />", "<p class=a />")
    == [`attribute class went from "a" to "a"`]
}

test "a masked value matches any other, but a token that goes missing is noticed" {
  rules = masking("value", Selector { element: "input", attribute: "name", value: "csrf" })
  token = "<input name=csrf value=abc>"
  expect same(rules, token, "<input value=xyz name=csrf>")
  expect report(rules, token, `<input name=csrf value="">`)
    == [`attribute value went from "…" to "" (left: /input[1]; right: /input[1])`]
  expect not same(rules, token, each("<input name=csrf>", "<input name=csrf value=' '>"))
  expect not same(rules, "<input name=qty value=1>", "<input name=qty value=2>")
}

test "a default isn't masked, and nor is what's ignored" {
  var rules = masking("*")
  rules.ignored_attributes.push(SelectedAttribute { name: "id" })
  rules.ignored_words.push(SelectedWord { name: "class", word: "css-*" })
  expect changes(rules, "<input id=1 class=a type=url>", "<input class=css-1 type=text>")
    == [`attribute class went from "…" to "css-1"`, `attribute type went from "…" to "text"`]
}

test "a masked value doesn't match a real …, even among unordered children" {
  var rules = masking("title", Selector { attribute: "id" })
  rules.ignored_attributes.push(SelectedAttribute { name: "id" })
  rules.unordered.push("ul")
  (masked, real) = ("<li id=1 title=…>a</li>", "<li title=…>a</li>")
  expect changes(rules, masked, real) == [`attribute title went from "…" to "…"`]
  expect changes(rules, masked, "<p title=…>a</p>")
    == ["<li> became <p>", `attribute title went from "…" to "…"`]
  expect same(rules, "<ul>{masked}{real}</ul>", "<ul>{real}{masked}</ul>")
}

test "a masked value is shown as … in a tag, too" {
  rules = masking("href")
  expect same(rules, "<a href=1>x</a><a href=2>y</a>", "<a href=3>xy</a>")
  expect changes(rules, "<a href=1>x</a><link href=2>", "")
    == [`text <a href="…">"x"</a> was removed`, `<link href="…"> was removed`]
}

test "unordered children that differ only in masked values match" {
  var rules = masking("id", Selector { element: "li" })
  rules.unordered.push("ul")
  list = "<ul><li id=1>Tea</li><li id=2>Jam</li></ul>"
  expect same(rules, list, "<ul><li id=3>Jam</li><li id=4>Tea</li></ul>")
  expect report(rules, list, "<ul><li id=3>Pie</li><li id=4>Tea</li></ul>") == [
    `text "Jam" became "Pie" `
      + "(left: /ul[1]/li[2]/text()[1], byte 0; right: /ul[1]/li[1]/text()[1], byte 0)",
  ]
}

const debug_panel = Selector { element: "div", attribute: "class", value: "debug" }

test "an ignored element isn't compared, but locations count it" {
  page = `<div class="debug open"><p>9 ms</p></div><div>Tea</div>`
  expect report(ignoring_element(debug_panel), page, "<div>Jam</div>") == [
    `text "Tea" became "Jam" (left: /div[2]/text()[1], byte 0; right: /div[1]/text()[1], byte 0)`,
  ]
}

test "an ignored element counts as a comment, so the spaces beside it stay" {
  rules = ignoring_element(debug_panel)
  panel = "<div class=debug>x</div>"
  expect same(rules, "<pre>a {panel} b</pre>", "<pre>a  b</pre>")
  expect not same(rules, "<pre>a {panel} b</pre>", "<pre>a b</pre>")
  expect same(rules, "a{panel}b", "ab") and same(rules, "a {panel}b", "a b")
  expect same(rules, "<i class=icon>{panel}</i>", "<i class=icon></i>")
}

test "masked contents match any others, but not an element that has none" {
  rules = masking_element("time")
  sent = "<p>Sent <time>3 min ago</time>.</p>"
  expect same(rules, sent, "<p>Sent <time><b>just</b> now</time>.</p>")
  expect not same(rules, sent, "<p>Sent <time id=1>3 min ago</time>.</p>")
  expect report(rules, sent, "<p>Sent <time></time>.</p>") == [
    `text "…" was removed (left: /p[1]/time[1]/text()[1], byte 0; right: the end of /p[1]/time[1])`,
  ]
}

test "the whitespace around masked contents is still compared" {
  rules = masking_element("time")
  expect same(rules, "<p>Sent<time> today</time></p>", "<p>Sent<time> on Monday</time></p>")
  expect not same(rules, "<p>Sent<time> today</time></p>", "<p>Sent<time>today</time></p>")
  expect same(rules, "Sent<time><b> today</b></time>", "Sent<time><b></b></time>")
}

test "formatting and preserving elements are masked too" {
  expect same(masking_element("b"), "a<b>x <i>y</i></b>", "a<b>z</b>")
  expect changes(masking_element("b"), "<b>x</b><b>y</b>", "<b>xy</b>")
    == [`text <b>"…"</b> was removed`]
  expect report(masking_element("pre"), "<pre> a  b\n</pre>", "<pre> <br>é\t</pre>")
    == [`text "\n" became "\t" (left: /pre[1]/text()[1], byte 5; right: /pre[1]/text()[2], byte 2)`]
}

test "masked contents are located where they begin, after what's ignored" {
  rules = Rules { ..masking_element("p"), ignored_elements: [Selector { element: "img" }] }
  expect same(rules, "<p> <img> <!-- --></p>", "<p></p>")
  expect report(rules, "<p><img>  a</p><p> <b>a</b>b</p>", "<p></p><p></p>") == [
    `text "…" was removed (left: /p[1]/text()[1], byte 2; right: the end of /p[1])`,
    `text "…" was removed (left: /p[2]/b[1]; right: the end of /p[2])`,
  ]
}

test "selectors see ignored attributes and defaults, and masked contents aren't a real …" {
  rules = Rules {
    ..ignoring("data-testid"),
    masked_elements: [Selector { attribute: "data-testid", value: "clock" }],
    ignored_elements: [Selector { element: "input", attribute: "type", value: "text" }],
  }

  clock = "<span data-testid=clock>1</span>"
  expect same(rules, clock, "<span data-testid=clock>2</span>")
  expect changes(rules, clock, "<span>…</span>") == [`text "…" became "…"`]
  expect changes(rules, "{clock}a", "<span>…</span>b")
    == [`text "…" became "…"`, `text "a" became "b"`]
  expect same(rules, "<p>a<input></p>", "<p>a</p>")
  expect not same(rules, "<p>a<input type=url></p>", "<p>a</p>")
}
