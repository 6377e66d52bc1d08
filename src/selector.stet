// The entries that say what to ignore or mask, and why one of those or an alias is refused.

// Picks elements by name, by one attribute, or by both. With neither, it picks all of them.
pub data Selector {
  // The name that an element is written with, or the one that it stands for.
  element: Text? = none,
  // With no `value`, this has to be written, and not be its default.
  attribute: Text? = none,
  // The attribute's value, or one of its words if it's a set. An absent attribute has its default.
  value: Text? = none,
}

// An attribute of the picked elements. A * at the end of `name` stands for any ending.
pub data SelectedAttribute { selector: Selector = Selector {}, name: Text }

// A word of the set attribute `name`. A * at the end of `word` stands for any ending.
pub data SelectedWord { selector: Selector = Selector {}, name: Text, word: Text }

pub type EntryFault =
  | value_without_attribute
  | picks_everything
  | empty_name
  | empty_word
  | not_a_set(element: Text?, attribute: Text)
  | empty_element_name
  | stands_for_nothing(name: Text)
  | stands_for_itself(name: Text)
  | stands_for_two(name: Text, first: Text, second: Text)
  | stands_for_alias(name: Text, alias: Text, further: Text)
  | loses_whitespace(name: Text, stands_for: Text)

pub EntryFault is Shown {
  fn text(self) -> Text {
    match self {
      :value_without_attribute => "its selector has a value but no attribute"
      :picks_everything => "its selector has neither a name nor an attribute"
      :empty_name => "its attribute name is empty"
      :empty_word => "its word is empty"
      :not_a_set(none, attribute) => "{attribute} isn't a set on all elements"
      :not_a_set(some(element), attribute) => "{attribute} isn't a set on <{element}>"
      :empty_element_name => "its element name is empty"
      :stands_for_nothing(name) => "<{name}> stands for an empty name"
      :stands_for_itself(name) => "<{name}> stands for itself"
      :stands_for_two(name, first, second) => "<{name}> stands for both <{first}> and <{second}>"
      :stands_for_alias(name, alias, further) =>
        "<{name}> stands for <{alias}>, which stands for <{further}>"
      :loses_whitespace(name, stands_for) =>
        "<{name}> is preserving, but stands for <{stands_for}>, which isn't"
    }
  }
}

internal fn Selector.fault(self) -> EntryFault? {
  if @value is not none and @attribute is none { :value_without_attribute } else { none }
}

// Ignoring or masking every element would leave next to nothing to compare.
internal fn Selector.fault_as_entry(self) -> EntryFault? {
  if self == Selector {} { :picks_everything } else { @fault() }
}

internal fn SelectedAttribute.fault(self) -> EntryFault? {
  if @name.is_empty() { :empty_name } else { @selector.fault() }
}

pub fn matches_any(text: Str, patterns: [Str]) -> Bool {
  patterns.any(pattern => match pattern.strip_suffix("*") {
    some(prefix) => text.starts_with(prefix)
    none => text == pattern
  })
}

test "only a * at the end stands for anything" {
  expect matches_any(each("a", "a*", "abc"), ["b", "a*"])
  expect matches_any(each("a*c", "*", "*x"), ["a*c", "**"])
  expect not matches_any(each("abc", "a*cd", "x", ""), ["a*c", "**"])
}
