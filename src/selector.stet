// The entries that say what to ignore or mask.

// Picks elements by name, by one attribute, or by both. With neither, it picks all of them.
pub data Selector {
  // The name that an element is written with, or the one that it stands for.
  element: Text? = none,
  // With no `value`, this has to be written, and not be its default.
  attribute: Text? = none,
  // The attribute's value, or one of its words if it's a set. An absent attribute has its default.
  value: Text? = none,
}

// An attribute of the picked elements. A * at the end of `name` stands for any ending.
pub data SelectedAttribute { selector: Selector = Selector {}, name: Text }

// A word of the set attribute `name`. A * at the end of `word` stands for any ending.
pub data SelectedWord { selector: Selector = Selector {}, name: Text, word: Text }

pub fn matches_any(text: Str, patterns: [Str]) -> Bool {
  patterns.any(pattern => match pattern.strip_suffix("*") {
    some(prefix) => text.starts_with(prefix)
    none => text == pattern
  })
}

test "only a * at the end stands for anything" {
  expect matches_any(each("a", "a*", "abc"), ["b", "a*"])
  expect matches_any(each("a*c", "*", "*x"), ["a*c", "**"])
  expect not matches_any(each("abc", "a*cd", "x", ""), ["a*c", "**"])
}
