// The entries that say what to ignore or mask, and which elements they pick.

import ./profile { Profile }
import ./tag { normalized }
import ./tree { Element }
import ./whitespace

// Picks elements by name, by one attribute, or by both. With neither, it picks all of them.
pub data Selector {
  // The name that an element is written with, or the one that it stands for.
  element: Text? = none,
  // With no `value`, this has to be written, and not be its default.
  attribute: Text? = none,
  // The attribute's value, or one of its words if it's a set. An absent attribute has its default.
  value: Text? = none,
}

// An attribute of the picked elements. A * at the end of `name` stands for any ending.
pub data SelectedAttribute { selector: Selector = Selector {}, name: Text }

// A word of the set attribute `name`. A * at the end of `word` stands for any ending.
pub data SelectedWord { selector: Selector = Selector {}, name: Text, word: Text }

internal fn Selector.picks(self, element: Element, profile: Profile) -> Bool {
  if @element is some(name) and not goes_by(element, name, profile) { return false }

  attribute = @attribute else return true
  meant = profile.meant_name(element.name)
  written: Str? = element.attributes.get(attribute)
  usual = profile.default_value(meant, attribute)
  is_set = profile.is_set(meant, attribute)
  value = normalized(written else usual else return false, is_set)
  wanted = @value else return usual.map(each => normalized(each, is_set)) != value
  normalized(wanted, is_set) == value or (is_set and whitespace.words(value).has(wanted))
}

// This runs for each selector on each element, so it skips the lookup if there are no aliases.
fn goes_by(element: Element, name: Str, profile: Profile) -> Bool {
  name == element.name
    or (not profile.aliases.is_empty() and name == profile.meant_name(element.name))
}

pub fn matches_any(text: Str, patterns: [Str]) -> Bool {
  patterns.any(pattern => match pattern.strip_suffix("*") {
    some(prefix) => text.starts_with(prefix)
    none => text == pattern
  })
}

test "only a * at the end stands for anything" {
  expect matches_any(each("a", "a*", "abc"), ["b", "a*"])
  expect matches_any(each("a*c", "*", "*x"), ["a*c", "**"])
  expect not matches_any(each("abc", "a*cd", "x", ""), ["a*c", "**"])
}
