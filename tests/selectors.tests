// Examples of ignoring and masking, under the HTML rules.

import equimark {
  Profile, Rules, SelectedAttribute, Selector, compare, equivalent, html_rules, parse_html,
}

fn same(rules: Rules, left: Str, right: Str) -> Bool {
  equivalent(parse_html(left), parse_html(right), Profile.new(rules))
}

fn changes(rules: Rules, left: Str, right: Str) -> List<Text> {
  compare(parse_html(left), parse_html(right), Profile.new(rules)).map(each => "{each.change}")
}

fn refusal(rules: Rules) -> Text? {
  _ = Profile.new(rules) catch fault { return "{fault}" }
  none
}

fn ignoring(name: Str, take selector: Selector = Selector {}) -> Rules {
  Rules { ..html_rules(), ignored_attributes: [SelectedAttribute { selector, name }] }
}

// Says whether the selector picks the element with this start tag, less its brackets.
fn picks(selector: Selector, tag: Str) -> Bool {
  same(ignoring("probe", selector), "<{tag} probe=1 />", "<{tag} probe=2 />")
}

test "a selector picks by name, by attribute, by both or by neither" {
  both = Selector { element: "p", attribute: "id" }
  expect picks(Selector {}, "p") and picks(both, "p id=''")
  expect not picks(both, each("p", "div id=1"))
  expect not picks(each(Selector { element: "*" }, Selector { attribute: "i*" }), "p id=1")
}

test "an attribute with no value given has to be written, and not be its default" {
  expect picks(Selector { attribute: "type" }, each("input type=url", "p type=text"))
  expect not picks(Selector { attribute: "type" }, each("input", "input type=text"))
  expect not picks(Selector { attribute: "class" }, "p class=' '")
}

test "a given value is the attribute's, its default's, or a word of a set" {
  expect picks(Selector { attribute: "type", value: "text" }, each("input", "p type=text"))
  expect not picks(Selector { attribute: "type", value: "text" }, each("p", "input type=url"))
  expect picks(Selector { attribute: "class", value: each("a", "a b") }, "p class='b  a'")
  expect not picks(Selector { attribute: "class", value: each("a b", "a*", "") }, "p class='a b c'")
  expect not picks(Selector { attribute: "id", value: each("a", "b a") }, "p id='a b'")
}

test "an ignored attribute was never written, so bold with no other is plain bold" {
  rules = ignoring("data-v-*")
  expect same(
    rules,
    "<p data-v-1a><b data-v-1a>a</b> <b data-v-1a>b</b></p>",
    "<p><b data-v-9f>a b</b></p>",
  )
  expect same(rules, "a<i data-v-></i>", "a")
  expect not same(rules, "<p data-v=1>a</p>", "<p>a</p>")
}

test "all the attributes of an element may be ignored" {
  rules = ignoring("*", Selector { element: "path" })
  expect same(rules, "<svg><path d=M0 fill=red></path></svg>", "<svg><path d=M1></path></svg>")
  expect not same(rules, "<svg fill=red></svg>", "<svg></svg>")
}

test "an attribute is reported as unset where it's ignored" {
  rules = ignoring("data-*", Selector { attribute: "data-live" })
  expect changes(rules, "<p data-live data-n=1 />", "<p data-n=1 />")
    == [`attribute data-n went from unset to "1"`]
}

test "a refusal says which ignored attribute is wrong, and why" {
  var rules = ignoring("id")
  rules.ignored_attributes.push(SelectedAttribute { name: "" })
  expect refusal(rules) == "ignored_attributes[1] is refused, since its attribute name is empty"
  expect refusal(ignoring("id", Selector { value: "x" }))
    == "ignored_attributes[0] is refused, since its selector has a value but no attribute"
}
