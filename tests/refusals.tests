// A profile is refused exactly when NOTES.md says, and for a reason that's true.

import equimark { Alias, DefaultAttribute, EntryFault, Profile, ProfileError, Rules, SetAttribute }
import random { Rng }
import ./support/generate { one_of }
import ./random/model { value_of }

fn some_names(edit rng: Rng) -> List<Text> {
  var names = List<Text>()
  while rng.below(5) < 2 { names.push(one_of(["p", "q", "r"], edit rng)) }
  names
}

fn careless_rules(edit rng: Rng) -> Rules {
  var rules = Rules {
    blocks: some_names(edit rng),
    inline_blocks: some_names(edit rng),
    formatting: some_names(edit rng),
    hidden: some_names(edit rng),
    fallbacks: some_names(edit rng),
    unseen_on_spaces: some_names(edit rng),
    preserving: some_names(edit rng),
    unordered: some_names(edit rng),
  }

  for _ in 0..rng.below(8) {
    element: Text? = some_names(edit rng).first()
    name = one_of(["id", "class"], edit rng)
    if rng.below(3) == 0 {
      rules.sets.push(SetAttribute { element, name })
    } else {
      value = one_of(["a b", "b a", "a"], edit rng)
      rules.defaults.push(DefaultAttribute { element, name, value })
    }
  }

  rules
}

fn faults(rules: Rules) -> List<ProfileError> {
  var found = List<ProfileError>()
  for name in ["p", "q", "r"] {
    is_formatting = rules.formatting.has(name)
    layouts = [rules.blocks, rules.inline_blocks, rules.formatting, rules.hidden, rules.fallbacks]
    if layouts.count(names => names.has(name)) > 1 { found.push(:conflicting_layouts(name)) }
    if is_formatting and rules.unordered.has(name) { found.push(:unordered_formatting(name)) }
    if not is_formatting and rules.unseen_on_spaces.has(name) { found.push(:not_formatting(name)) }
  }

  for rule in rules.defaults {
    rivals =
      rules.defaults.filter(other => other.element == rule.element and other.name == rule.name)
    values =
      rivals.map(other => value_of(rule.element else "unlisted", rule.name, other.value, rules))
    if Set.of(values).size > 1 { found.push(:conflicting_defaults(rule.element, rule.name)) }
  }

  found
}

test "rules are refused for a fault that they have, and are otherwise accepted" (seed: u32) {
  var rng = random.new(seed)
  for _ in 0..40 {
    rules = careless_rules(edit rng)
    _ = Profile.new(rules) catch fault {
      expect faults(rules).has(fault)
      continue
    }

    expect faults(rules) == []
  }
}

fn alias_faults(alias: Alias, rules: Rules) -> List<EntryFault> {
  Alias { name, stands_for } = alias
  var found = List<EntryFault>()
  if name == "" { found.push(:empty_element_name) }
  if stands_for == "" { found.push(:stands_for_nothing(name)) }
  if name == stands_for { found.push(:stands_for_itself(name)) }
  if rules.preserving.has(name) and not rules.preserving.has(stands_for) {
    found.push(:loses_whitespace(name, stands_for))
  }

  for other in rules.aliases.filter(each => each.stands_for != stands_for) {
    if other.name == name {
      found.push(:stands_for_two(name, other.stands_for, stands_for))
    }

    if other.name == stands_for {
      found.push(:stands_for_alias(name, stands_for, other.stands_for))
    }
  }

  found
}

test "so are aliases" (seed: u32) {
  names: List<Text> = ["", "p", "q", "r", "s", "t"]
  var rng = random.new(seed)
  for _ in 0..40 {
    var aliases = List<Alias>()
    for _ in 0..=rng.below(4) {
      aliases.push(Alias { name: one_of(names, edit rng), stands_for: one_of(names, edit rng) })
    }

    rules = Rules { aliases, preserving: some_names(edit rng) }
    _ = Profile.new(rules) catch refusal {
      expect refusal is :invalid_entry("aliases", index, fault)
        and alias_faults(aliases[index], rules).has(fault)
      continue
    }

    expect aliases.flat_map(alias => alias_faults(alias, rules)) == []
  }
}
