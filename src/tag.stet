// What a profile makes of an element's name and attributes.

import ./profile { Profile }
import ./selector { SelectedAttribute, SelectedWord, matches_any }
import ./tree { Element }
import ./whitespace

// The name that an element is compared by, and the attributes that count, which are sorted by name.
// Sets are sorted too, and defaults are left out, so two tags mean the same exactly when they're
// equal.
pub data Tag {
  name: Text,
  attributes: List<(Text, Text)> = [],
  masked: List<Text> = [],  // The attributes whose "…" stands for a masked value, sorted.
}

pub Tag is Ordered

// How a report shows a masked value or masked contents.
pub const ellipsis = "…"

internal fn Tag.of(element: Element, profile: Profile) -> Tag {
  claim result.name == profile.meant_name(element.name)

  meant = profile.meant_name(element.name)
  ignored = names_for(element, profile.ignored_attributes, profile)
  ignored_words = profile.ignored_words.filter(entry => entry.selector.picks(element, profile))
  maskable = names_for(element, profile.masked_attributes, profile)
  var attributes = List<(Text, Text)>(), masked = List<Text>()
  for name, written in element.attributes {
    if matches_any(name, ignored) { continue }

    is_set = profile.is_set(meant, name)
    omitted = words_for(name, ignored_words)
    value = normalized(written, is_set, omitted)

    // The default loses those words too, or writing it out would differ from leaving it out.
    is_default = profile.default_value(meant, name) is some(usual)
      and normalized(usual, is_set, omitted) == value
    if is_default { continue }

    if matches_any(name, maskable) and not whitespace.is_blank(value) {
      attributes.push((name, ellipsis))
      masked.push(name)
    } else {
      attributes.push((name, value))
    }
  }

  attributes.sort()
  masked.sort()
  Tag { name: meant, attributes, masked }
}

// An element's attributes as a report gives them.
pub fn reported_attributes(element: Element, profile: Profile) -> Map<Text, Text> {
  ignored = names_for(element, profile.ignored_attributes, profile)
  var reported = copy element.attributes
  reported.retain((name, _) => not matches_any(name, ignored))
  for name in Tag.of(element, profile).masked { reported[name] = ellipsis }
  reported
}

// The attribute names in the entries that pick an element.
fn names_for(element: Element, entries: [SelectedAttribute], profile: Profile) -> List<Str> {
  var names = List<Str>()
  for entry in entries {
    if entry.selector.picks(element, profile) { names.push(entry.name) }
  }

  names
}

fn words_for(attribute: Str, entries: [SelectedWord]) -> List<Str> {
  var words = List<Str>()
  for entry in entries {
    if entry.name == attribute { words.push(entry.word) }
  }

  words
}

// A set's words are sorted, without repeats or the omitted ones. Any other value is as written.
pub fn normalized(value: Str, is_set: Bool, omitted: [Str] = []) -> Text {
  if not is_set { return value }

  var members = whitespace.words(value).sorted()
  members.dedup()
  members.retain(word => not matches_any(word, omitted))
  members.join(" ")
}
