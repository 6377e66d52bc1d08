// The caller's rules once they're accepted, in a form that's quick to look up.

import ./refusal { ProfileError }
import ./rules { Alias, DefaultAttribute, Rules, SetAttribute }
import ./selector { SelectedAttribute, SelectedWord, Selector }
import ./tag { Tag }
import ./tree { Element }

pub type Layout = block | inline_block | inline | formatting | hidden | fallback

// Rules that have been checked for contradictions.
pub type Profile {
  layouts: Map<Text, Layout> = Map(),
  unseen_on_spaces: Set<Text>,
  preserving: Set<Text> = Set(),
  unordered: Set<Text>,
  sets: Map<Text, List<SetAttribute>>,
  internal readonly defaults: Map<Text, List<DefaultAttribute>>,
  internal readonly ignored_attributes: List<SelectedAttribute>,
  internal readonly ignored_words: List<SelectedWord>,
  internal readonly masked_attributes: List<SelectedAttribute>,
  ignored_elements: List<Selector>,
  masked_elements: List<Selector>,
  internal readonly aliases: Map<Text, Text>,
}
  // Rules are looked up by the name that an element stands for, which can't lose its whitespace.
  claim every name: Text {
    not @preserving.has(name) or @preserving.has(@aliases.get(name) else name)
  }

pub fn Profile.new(rules: Rules) -> Profile fails ProfileError {
  // An accepted profile ignores none of the rules about elements, and adds none.
  claim if succeeds {
    every name: Text {
      (result.layout(name) == :block) == rules.blocks.has(name)
        and (result.layout(name) == :inline_block) == rules.inline_blocks.has(name)
        and (result.layout(name) == :formatting) == rules.formatting.has(name)
        and (result.layout(name) == :hidden) == rules.hidden.has(name)
        and (result.layout(name) == :fallback) == rules.fallbacks.has(name)
        and result.is_preserving(name) == rules.preserving.has(name)
        and result.is_unordered(name) == rules.unordered.has(name)
    }
  }

  // It ignores or masks an element exactly when one of the entries for that picks it.
  claim if succeeds {
    every element: Element {
      result.ignores(element) == rules.ignored_elements.any(each => each.picks(element, result))
        and result.masks(element) == rules.masked_elements.any(each => each.picks(element, result))
    }
  }

  // Each name stands for what its entries say, or for itself if it has none.
  claim if succeeds {
    every alias in rules.aliases { result.meant_name(alias.name) == alias.stands_for }
  }

  claim if succeeds {
    every name: Text {
      result.meant_name(name) == name or rules.aliases.any(alias => alias.name == name)
    }
  }

  // No alias has an empty name, stands for itself, or stands for a name that stands for another.
  claim if succeeds {
    every alias in rules.aliases {
      alias.name != ""
        and alias.stands_for != ""
        and alias.stands_for != alias.name
        and result.meant_name(alias.stands_for) == alias.stands_for
    }
  }

  var profile = Profile {
    unseen_on_spaces: Set.of(rules.unseen_on_spaces),
    unordered: Set.of(rules.unordered),
    sets: rules.sets.group_by(rule => rule.name),
    defaults: rules.defaults.group_by(rule => rule.name),
    ignored_attributes: rules.ignored_attributes,
    ignored_words: rules.ignored_words,
    masked_attributes: rules.masked_attributes,
    ignored_elements: rules.ignored_elements,
    masked_elements: rules.masked_elements,
    aliases: first_meanings(rules.aliases),
  }

  profile.assign(rules.blocks, :block)
  profile.assign(rules.inline_blocks, :inline_block)
  profile.assign(rules.formatting, :formatting)
  profile.assign(rules.hidden, :hidden)
  profile.assign(rules.fallbacks, :fallback)

  // The claim on Profile only lets it hold these once the aliases have been checked against them.
  preserving = Set.of(rules.preserving)
  refusal.check(rules, profile, preserving)
  profile.preserving = preserving
  profile
}

// What each name stands for in its first entry.
fn first_meanings(aliases: [Alias]) -> Map<Text, Text> {
  claim every name: Text { result.has(name) == aliases.any(alias => alias.name == name) }

  var meanings = Map<Text, Text>()
  for alias in aliases { _ = meanings.get_or_insert(alias.name, alias.stands_for) }
  meanings
}

// The name that an element is compared by. The methods that look a rule up by name take this one.
internal fn Profile.meant_name(self, written: Str) -> Str { @aliases.get(written) else written }

internal fn Profile.layout(self, element: Str) -> Layout { @layouts.get(element) else :inline }
internal fn Profile.is_preserving(self, element: Str) -> Bool { @preserving.has(element) }
internal fn Profile.is_unordered(self, element: Str) -> Bool { @unordered.has(element) }

internal fn Profile.ignores(self, element: Element) -> Bool {
  @ignored_elements.any(selector => selector.picks(element, self))
}

internal fn Profile.masks(self, element: Element) -> Bool {
  @masked_elements.any(selector => selector.picks(element, self))
}

// An attribute such as a class could give a space a background, and preserving a space shows too.
internal fn Profile.shows_on_spaces(self, tag: Tag) -> Bool {
  not @unseen_on_spaces.has(tag.name) or not tag.attributes.is_empty() or @is_preserving(tag.name)
}

// Gives the layout to those of the elements that have none yet.
fn Profile.assign(edit self, elements: [Text], layout: Layout) {
  claim every name: Text {
    @layouts.get(name)
      == ((old @layouts).get(name) else if elements.has(name) { layout } else { none })
  }

  @layouts.reserve(elements.size)
  for name in elements { _ = @layouts.get_or_insert(name, layout) }
}

// With no element, says whether the attribute is a set on all of them.
internal fn Profile.is_set(self, element: Str?, attribute: Str) -> Bool {
  rules = @sets.get(attribute) else return false
  rules.any(rule => rule.element is none or rule.element == element)
}

internal fn Profile.default_value(self, element: Str, attribute: Str) -> Str? {
  rules = try @defaults.get(attribute)
  specific = rules.find_where(rule => rule.element == element)
  general = rules.find_where(rule => rule.element is none)
  rules[try (specific else general)].value
}
