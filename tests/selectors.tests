// Examples of ignoring and masking, under the HTML rules.

import equimark {
  DefaultAttribute, Profile, Rules, SelectedAttribute, SelectedWord, Selector, SetAttribute,
  compare, equivalent, html_rules, parse_html,
}

fn same(rules: Rules, left: Str, right: Str) -> Bool {
  equivalent(parse_html(left), parse_html(right), Profile.new(rules))
}

fn changes(rules: Rules, left: Str, right: Str) -> List<Text> {
  compare(parse_html(left), parse_html(right), Profile.new(rules)).map(each => "{each.change}")
}

fn refusal(rules: Rules) -> Text? {
  _ = Profile.new(rules) catch fault { return "{fault}" }
  none
}

fn ignoring(name: Str, take selector: Selector = Selector {}) -> Rules {
  Rules { ..html_rules(), ignored_attributes: [SelectedAttribute { selector, name }] }
}

// Says whether the selector picks the element with this start tag, less its brackets.
fn picks(selector: Selector, tag: Str) -> Bool {
  same(ignoring("probe", selector), "<{tag} probe=1 />", "<{tag} probe=2 />")
}

test "a selector picks by name, by attribute, by both or by neither" {
  both = Selector { element: "p", attribute: "id" }
  expect picks(Selector {}, "p") and picks(both, "p id=''")
  expect not picks(both, each("p", "div id=1"))
  expect not picks(each(Selector { element: "*" }, Selector { attribute: "i*" }), "p id=1")
}

test "an attribute with no value given has to be written, and not be its default" {
  expect picks(Selector { attribute: "type" }, each("input type=url", "p type=text"))
  expect not picks(Selector { attribute: "type" }, each("input", "input type=text"))
  expect not picks(Selector { attribute: "class" }, "p class=' '")
}

test "a given value is the attribute's, its default's, or a word of a set" {
  expect picks(Selector { attribute: "type", value: "text" }, each("input", "p type=text"))
  expect not picks(Selector { attribute: "type", value: "text" }, each("p", "input type=url"))
  expect picks(Selector { attribute: "class", value: each("a", "a b") }, "p class='b  a'")
  expect not picks(Selector { attribute: "class", value: each("a b", "a*", "") }, "p class='a b c'")
  expect not picks(Selector { attribute: "id", value: each("a", "b a") }, "p id='a b'")
}

test "an ignored attribute was never written, so bold with no other is plain bold" {
  rules = ignoring("data-v-*")
  expect same(
    rules,
    "<p data-v-1a><b data-v-1a>a</b> <b data-v-1a>b</b></p>",
    "<p><b data-v-9f>a b</b></p>",
  )
  expect same(rules, "a<i data-v-></i>", "a")
  expect not same(rules, "<p data-v=1>a</p>", "<p>a</p>")
}

test "all the attributes of an element may be ignored" {
  rules = ignoring("*", Selector { element: "path" })
  expect same(rules, "<svg><path d=M0 fill=red></path></svg>", "<svg><path d=M1></path></svg>")
  expect not same(rules, "<svg fill=red></svg>", "<svg></svg>")
}

test "an attribute is reported as unset where it's ignored" {
  rules = ignoring("data-*", Selector { attribute: "data-live" })
  expect changes(rules, "<p data-live data-n=1 />", "<p data-n=1 />")
    == [`attribute data-n went from unset to "1"`]
}

test "a refusal says which ignored attribute is wrong, and why" {
  var rules = ignoring("id")
  rules.ignored_attributes.push(SelectedAttribute { name: "" })
  expect refusal(rules) == "ignored_attributes[1] is refused, since its attribute name is empty"
  expect refusal(ignoring("id", Selector { value: "x" }))
    == "ignored_attributes[0] is refused, since its selector has a value but no attribute"
}

fn ignoring_word(name: Str, word: Str, take selector: Selector = Selector {}) -> Rules {
  Rules { ..html_rules(), ignored_words: [SelectedWord { selector, name, word }] }
}

test "a set is compared without its ignored words, and reported with them" {
  rules = ignoring_word("class", "css-*")
  expect same(rules, `<p class="css-1x note">a</p>`, `<p class="note css-9z css-2">a</p>`)
  expect same(rules, "<p class=css-1x>a</p>", "<p>a</p>")
  expect not same(rules, "<p rel=css-1>a</p>", "<p rel=css-2>a</p>")
  expect changes(rules, `<p class="css-1x note">a</p>`, "<p class=css-1x>a</p>")
    == [`attribute class went from "css-1x note" to "css-1x"`]
}

test "a default that has an ignored word may still be left out" {
  var rules = ignoring_word("rel", "a")
  rules.defaults.push(DefaultAttribute { name: "rel", value: "a b" })
  expect same(rules, "<p/>", each("<p rel='a b' />", "<p rel=b />"))
  expect not same(rules, "<p/>", "<p rel=a />")
}

test "a word that's ignored on one side only is reported, though both sides read alike" {
  var rules = ignoring_word("class", "a", Selector { attribute: "id" })
  rules.ignored_attributes.push(SelectedAttribute { name: "id" })
  expect changes(rules, "<p id=1 class=a />", "<p class=a />")
    == [`attribute class went from "a" to "a"`]
}

test "an ignored word has to be of a set, on all that its selector could pick" {
  var rules = ignoring_word("headers", "x", Selector { element: "td" })
  expect refusal(rules) == "ignored_words[0] is refused, since headers isn't a set on <td>"
  rules.sets.push(SetAttribute { element: "td", name: "headers" })
  expect refusal(rules) is none
  rules.ignored_words.push(SelectedWord { name: "headers", word: "x" })
  expect Profile.new(rules) fails :invalid_entry("ignored_words", 1, :not_a_set(none, "headers"))
}

test "a refusal says which ignored word is wrong, and why" {
  for (rules, reason) in [
    (ignoring_word("id", "x"), "id isn't a set on all elements"),
    (ignoring_word("cl*", "x"), "cl* isn't a set on all elements"),
    (ignoring_word("", "x"), "its attribute name is empty"),
    (ignoring_word("class", ""), "its word is empty"),
    (
      ignoring_word("rel", "x", Selector { value: "" }),
      "its selector has a value but no attribute",
    ),
  ] {
    expect refusal(rules) == "ignored_words[0] is refused, since {reason}"
  }
}
