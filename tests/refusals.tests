// A profile is refused exactly when README.md and NOTES.md say, and for a reason that's true.

import equimark {
  Alias, DefaultAttribute, EntryFault, Profile, ProfileError, Rules, SelectedAttribute,
  SelectedWord, Selector, SetAttribute, html_rules,
}
import random { Rng }
import ./random/model { value_of }
import ./support/entries { aliasing, ignoring, ignoring_element, ignoring_word, masking }
import ./support/generate { one_of }
import ./support/helpers { refusal, same }

test "rules that contradict each other are refused" {
  expect Profile.new(Rules { blocks: ["b"], formatting: ["b"] }) fails :conflicting_layouts("b")
  expect Profile.new(Rules { blocks: ["p"], inline_blocks: ["p"] }) fails :conflicting_layouts("p")
  expect Profile.new(Rules { unordered: ["b"], formatting: ["b"] }) fails :unordered_formatting("b")
  expect Profile.new(Rules { unseen_on_spaces: ["b"] }) fails :not_formatting("b")
}

test "a hidden element or a fallback has no other layout, but may be preserving and unordered" {
  expect Profile.new(Rules { hidden: ["x"], blocks: ["x"] }) fails :conflicting_layouts("x")
  expect Profile.new(Rules { hidden: ["x"], fallbacks: ["x"] }) fails :conflicting_layouts("x")
  expect "{ProfileError.conflicting_layouts("x")}"
    == "<x> is in more than one of blocks, inline_blocks, formatting, hidden and fallbacks"
  expect Profile.new(Rules { hidden: ["x"], preserving: ["x"], unordered: ["x"] }) succeeds
  expect Profile.new(Rules { fallbacks: ["x"], preserving: ["x"], unordered: ["x"] }) succeeds
}

test "two defaults conflict only if they mean different things" {
  defaults: List<DefaultAttribute> = [
    DefaultAttribute { name: "class", value: "a b" },
    DefaultAttribute { name: "class", value: "b a" },
  ]

  expect Profile.new(Rules { defaults }) fails :conflicting_defaults(none, "class")
  _ = Profile.new(Rules { defaults, sets: [SetAttribute { name: "class" }] })
}

test "a refusal says which rules contradict each other" {
  expect refusal(Rules { ..html_rules(), unordered: ["b"] })
    == "<b> is formatting, so it can't be unordered"

  var for_one = html_rules(), for_all = html_rules()
  for_one.defaults.push(DefaultAttribute { element: "input", name: "type", value: "url" })
  for_all.defaults.push(DefaultAttribute { name: "class", value: "x" })
  expect refusal(for_one) == "type has two different defaults on <input>"
  expect refusal(for_all) == "class has two different defaults"
}

test "a refusal says which ignored attribute is wrong, and why" {
  var rules = ignoring("id")
  rules.ignored_attributes.push(SelectedAttribute { name: "" })
  expect refusal(rules) == "ignored_attributes[1] is refused, since its attribute name is empty"
  expect refusal(ignoring("id", Selector { value: "x" }))
    == "ignored_attributes[0] is refused, since its selector has a value but no attribute"
}

test "an ignored word has to be of a set, on all that its selector could pick" {
  var rules = ignoring_word("headers", "x", Selector { element: "td" })
  expect refusal(rules) == "ignored_words[0] is refused, since headers isn't a set on <td>"
  rules.sets.push(SetAttribute { element: "td", name: "headers" })
  expect refusal(rules) is none
  rules.ignored_words.push(SelectedWord { name: "headers", word: "x" })
  expect Profile.new(rules) fails :invalid_entry("ignored_words", 1, :not_a_set(none, "headers"))
}

test "a refusal says which ignored word is wrong, and why" {
  for (rules, reason) in [
    (ignoring_word("id", "x"), "id isn't a set on all elements"),
    (ignoring_word("cl*", "x"), "cl* isn't a set on all elements"),
    (ignoring_word("", "x"), "its attribute name is empty"),
    (ignoring_word("class", ""), "its word is empty"),
    (
      ignoring_word("rel", "x", Selector { value: "" }),
      "its selector has a value but no attribute",
    ),
  ] {
    expect refusal(rules) == "ignored_words[0] is refused, since {reason}"
  }
}

test "a refusal says which masked attribute is wrong, and why" {
  expect refusal(masking(""))
    == "masked_attributes[0] is refused, since its attribute name is empty"
}

test "an ignored element needs a name or an attribute" {
  expect refusal(ignoring_element(Selector {}))
    == "ignored_elements[0] is refused, since its selector has neither a name nor an attribute"
}

test "a refusal says which masked element is wrong, and why" {
  expect refusal(Rules { masked_elements: [Selector { element: "p", value: "x" }] })
    == "masked_elements[0] is refused, since its selector has a value but no attribute"
  expect refusal(Rules { masked_elements: [Selector {}] })
    == "masked_elements[0] is refused, since its selector has neither a name nor an attribute"
}

test "a refusal says which alias is wrong, and why" {
  chain = "<x-bold> stands for <strong>, which stands for <b>"
  for (rules, index, reason) in [
    (aliasing([("", "b")]), 0, "its element name is empty"),
    (aliasing([("b", "")]), 0, "<b> stands for an empty name"),
    (aliasing([("b", "b")]), 0, "<b> stands for itself"),
    (aliasing([("strong", "b"), ("b", "b")]), 1, "<b> stands for itself"),
    (aliasing([("strong", "b"), ("strong", "i")]), 1, "<strong> stands for both <b> and <i>"),
    (aliasing([("x-bold", "strong"), ("strong", "b")]), 0, chain),
    (aliasing([("strong", "b"), ("x-bold", "strong")]), 1, chain),
    (aliasing([("i", "em"), ("em", "i")]), 0, "<i> stands for <em>, which stands for <i>"),
  ] {
    expect refusal(rules) == "aliases[{index}] is refused, since {reason}"
  }
}

test "a preserving name can't stand for one that isn't" {
  (name, other) = each(("pre", "div"), ("textarea", "x-field"), ("x-code", "span"))
  var rules = aliasing([("strong", "b"), (name, other)])
  rules.preserving.push("x-code")
  expect refusal(rules)
    == "aliases[1] is refused, since <{name}> is preserving, but stands for <{other}>, which isn't"

  rules.preserving.retain(listed => listed != name)
  expect same(rules, "<{name}>a  b</{name}>", "<{other}>a b</{other}>")
}

test "an ignored word has to be of a set on the second name" {
  var rules = aliasing([("x-cell", "td")])
  selector = Selector { element: each("x-cell", "td") }
  rules.ignored_words.push(SelectedWord { selector, name: "headers", word: "x" })
  rules.sets = [SetAttribute { element: "td", name: "headers" }]
  expect same(rules, "<x-cell headers='x y' />", "<td headers=y />")

  rules.sets = [SetAttribute { element: "x-cell", name: "headers" }]
  expect refusal(rules) == "ignored_words[0] is refused, since headers isn't a set on <td>"
}

test "rules for the first name are still checked, but not against those for the second" {
  var rules = Rules { ..aliasing([("section", "b")]), unordered: ["section"] }
  expect refusal(rules) is none
  rules.unseen_on_spaces.push("section")
  expect refusal(rules) == "<section> is in unseen_on_spaces, but not in formatting"
}

test "of two faults, an alias's comes before a selector's, unless it's the loss of whitespace" {
  for_itself = "is refused, since <b> stands for itself"
  masked_elements: List<Selector> = [Selector {}]
  expect refusal(aliasing([("pre", "div"), ("b", "b")])) == "aliases[1] {for_itself}"
  expect refusal(Rules { ..aliasing([("pre", "div")]), masked_elements })
    == "masked_elements[0] is refused, since its selector has neither a name nor an attribute"
  expect refusal(Rules { ..aliasing([("b", "b")]), masked_elements }) == "aliases[0] {for_itself}"
}

fn some_names(edit rng: Rng) -> List<Text> {
  var names = List<Text>()
  while rng.below(5) < 2 { names.push(one_of(["p", "q", "r"], edit rng)) }
  names
}

fn careless_rules(edit rng: Rng) -> Rules {
  var rules = Rules {
    blocks: some_names(edit rng),
    inline_blocks: some_names(edit rng),
    formatting: some_names(edit rng),
    hidden: some_names(edit rng),
    fallbacks: some_names(edit rng),
    unseen_on_spaces: some_names(edit rng),
    preserving: some_names(edit rng),
    unordered: some_names(edit rng),
  }

  for _ in 0..rng.below(8) {
    element: Text? = some_names(edit rng).first()
    name = one_of(["id", "class"], edit rng)
    if rng.below(3) == 0 {
      rules.sets.push(SetAttribute { element, name })
    } else {
      value = one_of(["a b", "b a", "a"], edit rng)
      rules.defaults.push(DefaultAttribute { element, name, value })
    }
  }

  rules
}

fn faults(rules: Rules) -> List<ProfileError> {
  var found = List<ProfileError>()
  for name in ["p", "q", "r"] {
    is_formatting = rules.formatting.has(name)
    layouts = [rules.blocks, rules.inline_blocks, rules.formatting, rules.hidden, rules.fallbacks]
    if layouts.count(names => names.has(name)) > 1 { found.push(:conflicting_layouts(name)) }
    if is_formatting and rules.unordered.has(name) { found.push(:unordered_formatting(name)) }
    if not is_formatting and rules.unseen_on_spaces.has(name) { found.push(:not_formatting(name)) }
  }

  for rule in rules.defaults {
    rivals =
      rules.defaults.filter(other => other.element == rule.element and other.name == rule.name)
    values =
      rivals.map(other => value_of(rule.element else "unlisted", rule.name, other.value, rules))
    if Set.of(values).size > 1 { found.push(:conflicting_defaults(rule.element, rule.name)) }
  }

  found
}

test "rules are refused for a fault that they have, and are otherwise accepted" (seed: u32) {
  var rng = random.new(seed)
  for _ in 0..40 {
    rules = careless_rules(edit rng)
    _ = Profile.new(rules) catch fault {
      expect faults(rules).has(fault)
      continue
    }

    expect faults(rules) == []
  }
}

fn alias_faults(alias: Alias, rules: Rules) -> List<EntryFault> {
  Alias { name, stands_for } = alias
  var found = List<EntryFault>()
  if name == "" { found.push(:empty_element_name) }
  if stands_for == "" { found.push(:stands_for_nothing(name)) }
  if name == stands_for { found.push(:stands_for_itself(name)) }
  if rules.preserving.has(name) and not rules.preserving.has(stands_for) {
    found.push(:loses_whitespace(name, stands_for))
  }

  for other in rules.aliases.filter(each => each.stands_for != stands_for) {
    if other.name == name {
      found.push(:stands_for_two(name, other.stands_for, stands_for))
    }

    if other.name == stands_for {
      found.push(:stands_for_alias(name, stands_for, other.stands_for))
    }
  }

  found
}

test "so are aliases" (seed: u32) {
  names: List<Text> = ["", "p", "q", "r", "s", "t"]
  var rng = random.new(seed)
  for _ in 0..40 {
    var aliases = List<Alias>()
    for _ in 0..=rng.below(4) {
      aliases.push(Alias { name: one_of(names, edit rng), stands_for: one_of(names, edit rng) })
    }

    rules = Rules { aliases, preserving: some_names(edit rng) }
    _ = Profile.new(rules) catch error {
      expect error is :invalid_entry("aliases", index, fault)
        and alias_faults(aliases[index], rules).has(fault)
      continue
    }

    expect aliases.flat_map(alias => alias_faults(alias, rules)) == []
  }
}
