// Why some rules aren't accepted as a profile.

import ./profile { Layout, Profile }
import ./rules { Alias, DefaultAttribute, Rules }
import ./selector { SelectedAttribute, SelectedWord, Selector }
import ./tag { normalized }

// Under any of these, one of the caller's rules would have to be ignored.
pub type ProfileError =
  | conflicting_layouts(element: Text)
  | unordered_formatting(element: Text)
  | not_formatting(element: Text)
  | conflicting_defaults(element: Text?, attribute: Text)
  | invalid_entry(list: Text, index: Size, fault: EntryFault)  // `list` is a field of Rules.

pub ProfileError is Shown {
  fn text(self) -> Text {
    match self {
      :conflicting_layouts(element) =>
        "<{element}> is in more than one of blocks, inline_blocks, formatting, hidden and fallbacks"
      :unordered_formatting(element) => "<{element}> is formatting, so it can't be unordered"
      :not_formatting(element) => "<{element}> is in unseen_on_spaces, but not in formatting"
      :conflicting_defaults(none, attribute) => "{attribute} has two different defaults"
      :conflicting_defaults(some(element), attribute) =>
        "{attribute} has two different defaults on <{element}>"
      :invalid_entry(list, index, fault) => "{list}[{index}] is refused, since {fault}"
    }
  }
}

pub type EntryFault =
  | value_without_attribute
  | picks_everything
  | empty_name
  | empty_word
  | not_a_set(element: Text?, attribute: Text)
  | empty_element_name
  | stands_for_nothing(name: Text)
  | stands_for_itself(name: Text)
  | stands_for_two(name: Text, first: Text, second: Text)
  | stands_for_alias(name: Text, alias: Text, further: Text)
  | loses_whitespace(name: Text, stands_for: Text)

pub EntryFault is Shown {
  fn text(self) -> Text {
    match self {
      :value_without_attribute => "its selector has a value but no attribute"
      :picks_everything => "its selector has neither a name nor an attribute"
      :empty_name => "its attribute name is empty"
      :empty_word => "its word is empty"
      :not_a_set(none, attribute) => "{attribute} isn't a set on all elements"
      :not_a_set(some(element), attribute) => "{attribute} isn't a set on <{element}>"
      :empty_element_name => "its element name is empty"
      :stands_for_nothing(name) => "<{name}> stands for an empty name"
      :stands_for_itself(name) => "<{name}> stands for itself"
      :stands_for_two(name, first, second) => "<{name}> stands for both <{first}> and <{second}>"
      :stands_for_alias(name, alias, further) =>
        "<{name}> stands for <{alias}>, which stands for <{further}>"
      :loses_whitespace(name, stands_for) =>
        "<{name}> is preserving, but stands for <{stands_for}>, which isn't"
    }
  }
}

// Fails with the first fault of the rules. Callers can see the order of these checks, in which
// fault they get. `draft` has the first layout and the first meaning that the rules give each name.
pub fn check(rules: Rules, draft: Profile, preserving: Set<Text>) fails ProfileError {
  claim if succeeds {
    all_have(rules.inline_blocks, :inline_block, draft)
      and all_have(rules.formatting, :formatting, draft)
      and all_have(rules.hidden, :hidden, draft)
      and all_have(rules.fallbacks, :fallback, draft)
  }

  claim if succeeds {
    every alias in rules.aliases {
      alias_naming_fault(alias, draft) is none and alias_whitespace_fault(alias, preserving) is none
    }
  }

  // Blocks come first, so each has its layout.
  check_layout(rules.inline_blocks, :inline_block, draft)
  check_layout(rules.formatting, :formatting, draft)
  check_layout(rules.hidden, :hidden, draft)
  check_layout(rules.fallbacks, :fallback, draft)
  for name in rules.unordered {
    if draft.layout(name) == :formatting { fail :unordered_formatting(name) }
  }

  for name in rules.unseen_on_spaces {
    if draft.layout(name) != :formatting { fail :not_formatting(name) }
  }

  for rule in rules.defaults {
    if is_contradicted(rule, draft) { fail :conflicting_defaults(rule.element, rule.name) }
  }

  check_entries("aliases", rules.aliases.map(alias => alias_naming_fault(alias, draft)))
  check_entries("ignored_attributes", rules.ignored_attributes.map(attribute_fault))
  check_entries("ignored_words", rules.ignored_words.map(entry => word_fault(entry, draft)))
  check_entries("masked_attributes", rules.masked_attributes.map(attribute_fault))
  check_entries("ignored_elements", rules.ignored_elements.map(element_fault))
  check_entries("masked_elements", rules.masked_elements.map(element_fault))

  // This check is newer than the rest. It's last so that rules with another fault too are still
  // refused for that one, as they always were.
  check_entries("aliases", rules.aliases.map(alias => alias_whitespace_fault(alias, preserving)))
}

spec fn all_have(elements: [Text], layout: Layout, draft: Profile) -> Bool {
  every name in elements { draft.layout(name) == layout }
}

fn check_layout(elements: [Text], layout: Layout, draft: Profile) fails ProfileError {
  claim if succeeds { all_have(elements, layout, draft) }

  for name in elements {
    if draft.layout(name) != layout { fail :conflicting_layouts(name) }
  }
}

fn check_entries(list: Str, faults: [EntryFault?]) fails ProfileError {
  claim if succeeds {
    every found in faults { found is none }
  }

  for index, found in faults {
    if found is some(fault) { fail :invalid_entry(list, index, fault) }
  }
}

fn is_contradicted(rule: DefaultAttribute, draft: Profile) -> Bool {
  is_set = draft.is_set(rule.element, rule.name)
  value = normalized(rule.value, is_set)
  draft.defaults[rule.name].any(
    other => other.element == rule.element and normalized(other.value, is_set) != value
  )
}

fn alias_naming_fault(alias: Alias, draft: Profile) -> EntryFault? {
  Alias { name, stands_for } = alias
  if name.is_empty() { return :empty_element_name }
  if stands_for.is_empty() { return :stands_for_nothing(name) }
  if stands_for == name { return :stands_for_itself(name) }

  first = draft.meant_name(name)
  if first != stands_for { return :stands_for_two(name, first, stands_for) }

  further = draft.meant_name(stands_for)
  if further != stands_for { :stands_for_alias(name, stands_for, further) } else { none }
}

// An element only follows the rules for the name that it stands for, so that has to preserve too.
fn alias_whitespace_fault(alias: Alias, preserving: Set<Text>) -> EntryFault? {
  Alias { name, stands_for } = alias
  is_lost = preserving.has(name) and not preserving.has(stands_for)
  if is_lost { :loses_whitespace(name, stands_for) } else { none }
}

fn attribute_fault(entry: SelectedAttribute) -> EntryFault? {
  if entry.name.is_empty() { :empty_name } else { selector_fault(entry.selector) }
}

fn word_fault(entry: SelectedWord, draft: Profile) -> EntryFault? {
  element: Str? = if entry.selector.element is some(name) { draft.meant_name(name) } else { none }
  if entry.name.is_empty() { return :empty_name }
  if entry.word.is_empty() { return :empty_word }
  if not draft.is_set(element, entry.name) { return :not_a_set(element, entry.name) }
  selector_fault(entry.selector)
}

// Ignoring or masking every element would leave next to nothing to compare.
fn element_fault(selector: Selector) -> EntryFault? {
  if selector == Selector {} { :picks_everything } else { selector_fault(selector) }
}

fn selector_fault(selector: Selector) -> EntryFault? {
  is_faulty = selector.value is not none and selector.attribute is none
  if is_faulty { :value_without_attribute } else { none }
}
