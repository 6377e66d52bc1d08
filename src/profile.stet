// The caller's rules, and what they make of an element's name and attributes.

import ./selector as selectors { SelectedAttribute, SelectedWord, Selector, matches_any }
import ./tree { Element }
import ./whitespace
import ./refusal { ProfileError }
import ./rules { Alias, DefaultAttribute, Rules, SetAttribute }

pub type Layout = block | inline_block | inline | formatting | hidden | fallback

// The name that an element is compared by, and the attributes that count, which are sorted by name.
// Sets are sorted too, and defaults are left out, so two tags mean the same exactly when they're
// equal.
pub data Tag {
  name: Text,
  attributes: List<(Text, Text)> = [],
  masked: List<Text> = [],  // The attributes whose "…" stands for a masked value, sorted.
}

pub Tag is Ordered

// How a report shows a masked value or masked contents.
pub const ellipsis = "…"

// Rules that have been checked for contradictions.
pub type Profile {
  layouts: Map<Text, Layout> = Map(),
  unseen_on_spaces: Set<Text>,
  preserving: Set<Text> = Set(),
  unordered: Set<Text>,
  sets: Map<Text, List<SetAttribute>>,
  internal readonly defaults: Map<Text, List<DefaultAttribute>>,
  ignored_attributes: List<SelectedAttribute>,
  ignored_words: List<SelectedWord>,
  masked_attributes: List<SelectedAttribute>,
  ignored_elements: List<Selector>,
  masked_elements: List<Selector>,
  aliases: Map<Text, Text>,
}
  // Rules are looked up by the name that an element stands for, which can't lose its whitespace.
  claim every name: Text {
    not @preserving.has(name) or @preserving.has(@aliases.get(name) else name)
  }

pub fn Profile.new(rules: Rules) -> Profile fails ProfileError {
  // An accepted profile ignores none of the rules about elements, and adds none.
  claim if succeeds {
    every name: Text {
      (result.layout(name) == :block) == rules.blocks.has(name)
        and (result.layout(name) == :inline_block) == rules.inline_blocks.has(name)
        and (result.layout(name) == :formatting) == rules.formatting.has(name)
        and (result.layout(name) == :hidden) == rules.hidden.has(name)
        and (result.layout(name) == :fallback) == rules.fallbacks.has(name)
        and result.is_preserving(name) == rules.preserving.has(name)
        and result.is_unordered(name) == rules.unordered.has(name)
    }
  }

  // It ignores or masks an element exactly when one of the entries for that picks it.
  claim if succeeds {
    every element: Element {
      result.ignores(element) == rules.ignored_elements.any(each => result.picks(each, element))
        and result.masks(element) == rules.masked_elements.any(each => result.picks(each, element))
    }
  }

  // Each name stands for what its entries say, or for itself if it has none.
  claim if succeeds {
    every alias in rules.aliases { result.meant_name(alias.name) == alias.stands_for }
  }

  claim if succeeds {
    every name: Text {
      result.meant_name(name) == name or rules.aliases.any(alias => alias.name == name)
    }
  }

  // No alias has an empty name, stands for itself, or stands for a name that stands for another.
  claim if succeeds {
    every alias in rules.aliases {
      alias.name != ""
        and alias.stands_for != ""
        and alias.stands_for != alias.name
        and result.meant_name(alias.stands_for) == alias.stands_for
    }
  }

  var profile = Profile {
    unseen_on_spaces: Set.of(rules.unseen_on_spaces),
    unordered: Set.of(rules.unordered),
    sets: rules.sets.group_by(rule => rule.name),
    defaults: rules.defaults.group_by(rule => rule.name),
    ignored_attributes: rules.ignored_attributes,
    ignored_words: rules.ignored_words,
    masked_attributes: rules.masked_attributes,
    ignored_elements: rules.ignored_elements,
    masked_elements: rules.masked_elements,
    aliases: first_meanings(rules.aliases),
  }

  profile.assign(rules.blocks, :block)
  profile.assign(rules.inline_blocks, :inline_block)
  profile.assign(rules.formatting, :formatting)
  profile.assign(rules.hidden, :hidden)
  profile.assign(rules.fallbacks, :fallback)

  // The claim on Profile only lets it hold these once the aliases have been checked against them.
  preserving = Set.of(rules.preserving)
  refusal.check(rules, profile, preserving)
  profile.preserving = preserving
  profile
}

// What each name stands for in its first entry.
fn first_meanings(aliases: [Alias]) -> Map<Text, Text> {
  claim every name: Text { result.has(name) == aliases.any(alias => alias.name == name) }

  var meanings = Map<Text, Text>()
  for alias in aliases { _ = meanings.get_or_insert(alias.name, alias.stands_for) }
  meanings
}

// The name that an element is compared by. The methods that look a rule up by name take this one.
internal fn Profile.meant_name(self, written: Str) -> Str { @aliases.get(written) else written }

internal fn Profile.layout(self, element: Str) -> Layout { @layouts.get(element) else :inline }
internal fn Profile.is_preserving(self, element: Str) -> Bool { @preserving.has(element) }
internal fn Profile.is_unordered(self, element: Str) -> Bool { @unordered.has(element) }

internal fn Profile.ignores(self, element: Element) -> Bool {
  @ignored_elements.any(selector => @picks(selector, element))
}

internal fn Profile.masks(self, element: Element) -> Bool {
  @masked_elements.any(selector => @picks(selector, element))
}

// An attribute such as a class could give a space a background, and preserving a space shows too.
internal fn Profile.shows_on_spaces(self, tag: Tag) -> Bool {
  not @unseen_on_spaces.has(tag.name) or not tag.attributes.is_empty() or @is_preserving(tag.name)
}

internal fn Profile.tag(self, element: Element) -> Tag {
  claim result.name == @meant_name(element.name)

  meant = @meant_name(element.name)
  ignored = @names_for(element, @ignored_attributes)
  ignored_words = @ignored_words.filter(entry => @picks(entry.selector, element))
  maskable = @names_for(element, @masked_attributes)
  var attributes = List<(Text, Text)>(), masked = List<Text>()
  for name, written in element.attributes {
    if matches_any(name, ignored) { continue }

    is_set = @is_set(meant, name)
    omitted = words_for(name, ignored_words)
    value = normalized(written, is_set, omitted)

    // The default loses those words too, or writing it out would differ from leaving it out.
    is_default =
      @default_value(meant, name) is some(usual) and normalized(usual, is_set, omitted) == value
    if is_default { continue }

    if matches_any(name, maskable) and not whitespace.is_blank(value) {
      attributes.push((name, ellipsis))
      masked.push(name)
    } else {
      attributes.push((name, value))
    }
  }

  attributes.sort()
  masked.sort()
  Tag { name: meant, attributes, masked }
}

// An element's attributes as a report gives them.
internal fn Profile.reported_attributes(self, element: Element) -> Map<Text, Text> {
  ignored = @names_for(element, @ignored_attributes)
  var reported = copy element.attributes
  reported.retain((name, _) => not matches_any(name, ignored))
  for name in @tag(element).masked { reported[name] = ellipsis }
  reported
}

fn Profile.picks(self, selector: Selector, element: Element) -> Bool {
  if selector.element is some(name) and not @goes_by(element, name) { return false }

  attribute = selector.attribute else return true
  meant = @meant_name(element.name)
  written: Str? = element.attributes.get(attribute)
  usual = @default_value(meant, attribute)
  is_set = @is_set(meant, attribute)
  value = normalized(written else usual else return false, is_set)
  wanted = selector.value else return usual.map(each => normalized(each, is_set)) != value
  normalized(wanted, is_set) == value or (is_set and whitespace.words(value).has(wanted))
}

// This runs for each selector on each element, so it skips the lookup if there are no aliases.
fn Profile.goes_by(self, element: Element, name: Str) -> Bool {
  name == element.name or (not @aliases.is_empty() and name == @meant_name(element.name))
}

// The attribute names in the entries that pick an element.
fn Profile.names_for(self, element: Element, entries: [SelectedAttribute]) -> List<Str> {
  var names = List<Str>()
  for entry in entries {
    if @picks(entry.selector, element) { names.push(entry.name) }
  }

  names
}

// Gives the layout to those of the elements that have none yet.
fn Profile.assign(edit self, elements: [Text], layout: Layout) {
  claim every name: Text {
    @layouts.get(name)
      == ((old @layouts).get(name) else if elements.has(name) { layout } else { none })
  }

  @layouts.reserve(elements.size)
  for name in elements { _ = @layouts.get_or_insert(name, layout) }
}

// With no element, says whether the attribute is a set on all of them.
internal fn Profile.is_set(self, element: Str?, attribute: Str) -> Bool {
  rules = @sets.get(attribute) else return false
  rules.any(rule => rule.element is none or rule.element == element)
}

fn Profile.default_value(self, element: Str, attribute: Str) -> Str? {
  rules = try @defaults.get(attribute)
  specific = rules.find_where(rule => rule.element == element)
  general = rules.find_where(rule => rule.element is none)
  rules[try (specific else general)].value
}

fn words_for(attribute: Str, entries: [SelectedWord]) -> List<Str> {
  var words = List<Str>()
  for entry in entries {
    if entry.name == attribute { words.push(entry.word) }
  }

  words
}

pub fn normalized(value: Str, is_set: Bool, omitted: [Str] = []) -> Text {
  if not is_set { return value }

  var members = whitespace.words(value).sorted()
  members.dedup()
  members.retain(word => not matches_any(word, omitted))
  members.join(" ")
}
