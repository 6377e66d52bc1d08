// Names that stand for others. random/scrub.tests checks them against documents renamed by hand.

import equimark {
  Alias, Profile, Rules, SelectedAttribute, Selector, SetAttribute, equivalent, html_rules,
  parse_html,
}
import ./support/entries { aliasing }
import ./support/generate { trials, with_aliases }
import ./support/helpers { changes, report, same }

test "there are no aliases to start with" {
  expect Rules {}.aliases == [] and html_rules().aliases == []
  expect not same(html_rules(), "<strong>a</strong>", "<b>a</b>")
}

test "formatting is joined and nested with what stands for it" {
  rules = aliasing([("strong", "b")])
  expect same(rules, "<p><strong>a</strong> <b>b</b></p>", "<p><b>a b</b></p>")
  expect same(rules, "<b><strong>a</strong></b>", "<strong>a</strong>")
  expect not same(rules, "<strong>a</strong>", "<i>a</i>")
}

test "a difference gives the second name, and its locations keep the written ones" {
  rules = aliasing([("strong", "b")])
  (left, right) = ("/p[1]/strong[1]/text()[1], byte 0", "/p[1]/b[2]/text()[1], byte 0")
  expect report(
    rules,
    "<p><b>Pie</b> or <strong>Tea</strong></p>",
    "<p><b>Pie</b> or <b>Jam</b></p>",
  ) == [`text <b>"Tea"</b> became <b>"Jam"</b>` + " (left: {left}; right: {right})"]
}

test "so does every other kind of difference" {
  rules = aliasing([("x-card", "div"), ("strong", "b")])
  expect report(rules, "<x-card>a</x-card>", "<p>a</p>")
    == ["<div> became <p> (left: /x-card[1]; right: /p[1])"]
  expect changes(rules, "<x-card/>", "") == ["<div> was removed"]
  expect changes(rules, "", "<x-card/>") == ["<div> was added"]
  expect changes(rules, "<strong><img></strong>", "<img>") == ["formatting went from <b> to plain"]
}

test "several names may stand for one, and their attributes are still compared" {
  rules = aliasing([("x-card", "div"), ("section", "div")])
  expect same(rules, "a <x-card> b </x-card> c", "a<section>b</section>c")
  expect report(rules, "<x-card id=1>a</x-card>", "<div id=2>a</div>")
    == [`attribute id went from "1" to "2" (left: /x-card[1]; right: /div[1])`]
}

test "the second name's defaults replace the first's" {
  submit = "<x-button type=submit> Go </x-button>"
  expect same(aliasing([("x-button", "button")]), submit, "<button>Go</button>")
  rules = aliasing([("button", "a")])
  expect same(rules, "<a>Go</a>", "<button>Go</button>")
  expect not same(rules, "<a>Go</a>", "<button type=submit>Go</button>")
}

test "only the second name makes an element unordered" {
  rules = aliasing([("menu", "ul")])
  (left, right) = ("<menu><li>Tea</li><li>Jam</li></menu>", "<ul><li>Jam</li><li>Tea</li></ul>")
  expect same(Rules { ..rules, unordered: ["ul"] }, left, right)
  expect not same(Rules { ..rules, unordered: ["menu"] }, left, right)
}

test "an element is preserving if the second name is" {
  rules = aliasing([("xmp", "pre"), ("x-code", "pre")])
  expect same(rules, "<xmp>a  b</xmp>", "<pre>a  b</pre>")
  expect not same(rules, "<x-code>a  b</x-code>", each("<x-code>a b</x-code>", "<pre>a b</pre>"))
}

test "only the second name makes an attribute a set" {
  element = each("td", "x-cell")
  var rules = aliasing([("x-cell", "td")])
  rules.sets.push(SetAttribute { element, name: "headers" })
  expect same(rules, "<x-cell headers='a b' />", "<x-cell headers='b a' />") == (element == "td")
}

test "a selector with the second name picks both, and one with the first picks only that" {
  var rules = aliasing([("x-time", "time"), ("x-date", "time")])
  rules.masked_elements = [Selector { element: "time" }]
  expect same(rules, "<x-time>1</x-time>", "<time>2</time>")

  rules.masked_elements = [Selector { element: "x-time" }]
  expect same(rules, "<x-time>1</x-time>", "<x-time>2</x-time>")
  expect not same(rules, "<time>1</time>", each("<time>2</time>", "<x-time>1</x-time>"))
  expect not same(rules, "<x-date>1</x-date>", "<x-date>2</x-date>")
}

test "a selector with either name goes by the second's defaults" {
  var rules = aliasing([("button", "input")])
  element = each("button", "input")
  rules.ignored_elements = [Selector { element, attribute: "type", value: "text" }]
  expect same(rules, "<button/>", "")

  rules.ignored_elements = [Selector { element, attribute: "type", value: "submit" }]
  expect not same(rules, "<button/>", "")
}

test "an attribute that's ignored under one name only is reported, with no renaming" {
  var rules = aliasing([("x-card", "div")])
  selector = Selector { element: "x-card" }
  rules.ignored_attributes.push(SelectedAttribute { selector, name: "id" })
  expect changes(rules, "<x-card id=1 />", "<div id=1 />")
    == [`attribute id went from unset to "1"`]
}

test "an alias may be repeated" {
  expect same(aliasing([("strong", "b"), ("strong", "b")]), "<strong>a</strong>", "<b>a</b>")
}

test "two names match only if one stands for the other, or both for the same" (seed: u32) {
  names = ["p", "q", "r", "s"]
  for trial in with_aliases(trials(seed), seed) {
    aliases = trial.rules.aliases
    profile = Profile.new(trial.rules)
    for a in names {
      for b in names {
        are_linked = aliases.has(Alias { name: a, stands_for: b })
          or aliases.has(Alias { name: b, stands_for: a })
          or aliases.any(each => each.name == a and aliases.has(Alias { ..each, name: b }))
        expect equivalent(parse_html("<{a}>x</{a}>"), parse_html("<{b}>x</{b}>"), profile)
          == (a == b or are_linked)
      }
    }
  }
}
