// The spec's laws of equivalence, and the terms that they use. Their lemmas are in src/proofs/.

import ./equimark { Alias, Element, Node, Profile, Rules, equivalent }
import ./src/canonical { keeps_order }
import ./src/reading {
  Mark, all_bytes_are_seen, bytes_in, ignores, is_whitespace, layout_of, mask, masks, meant,
  node_is_unseen, preserves, reading, text_is_seen, with_end, with_gap, with_node, with_start,
  with_text,
}

part src/proofs/proved

pub proof fn is_reflexive(a: [Node], profile: Profile) { claim equivalent(a, a, profile) }

pub proof fn is_symmetric(a: [Node], b: [Node], profile: Profile) {
  claim equivalent(a, b, profile) == equivalent(b, a, profile)
}

pub proof fn is_transitive(a: [Node], b: [Node], c: [Node], profile: Profile) {
  claim if equivalent(a, b, profile) and equivalent(b, c, profile) { equivalent(a, c, profile) }
}

spec fn are_linked(a: Str, b: Str, aliases: [Alias]) -> Bool {
  any one in aliases {
    (one.name == a and one.stands_for == b)
      or (one.name == b and one.stands_for == a)
      or (one.name == a
        and any other in aliases { other.name == b and other.stands_for == one.stands_for })
  }
}

pub proof fn only_linked_names_are_merged(rules: Rules, a: Text, b: Text) {
  claim if Profile.new(rules) returns profile {
    (meant(profile, a) == meant(profile, b)) == (a == b or are_linked(a, b, rules.aliases))
  }
}

pub proof fn aliases_are_a_set(first: Rules, second: Rules, name: Text) {
  require every alias in first.aliases { second.aliases.has(alias) }
  require every alias in second.aliases { first.aliases.has(alias) }

  claim if Profile.new(first) returns a and Profile.new(second) returns b {
    meant(a, name) == meant(b, name)
  }
}

// `equivalent` claims that documents read the same. The next laws follow from that, and don't
// mention `reading`, so they'd fail if it shared a mistake with the code.

spec fn holds_just(node: Node, name: Str, text: Str) -> Bool {
  node is :element(element)
    and element.name == name
    and element.children is [:text(held)]
    and held == text
}

spec fn is_ignored(node: Node, profile: Profile) -> Bool {
  node is :element(element) and ignores(profile, element)
}

spec fn is_masked(node: Node, profile: Profile) -> Bool {
  node is :element(element) and masks(profile, element)
}

// The document is one element that holds just this text, and is neither ignored nor masked.
spec fn is_just(document: [Node], name: Str, text: Str, profile: Profile) -> Bool {
  document.size == 1
    and holds_just(document[0], name, text)
    and not is_ignored(document[0], profile)
    and not is_masked(document[0], profile)
}

pub proof fn preserved_text_is_exact(
  a: [Node],
  b: [Node],
  name: Str,
  first: Str,
  second: Str,
  profile: Profile,
) {
  require keeps_order(profile), preserves(profile, name)
  require is_just(a, name, first, profile), is_just(b, name, second, profile)

  claim if equivalent(a, b, profile) returns verdict { not verdict or first == second }

  reads_as_written(a, name, first, profile)
  reads_as_written(b, name, second, profile)
}

spec fn is_word(text: [u8]) -> Bool {
  every byte in text { not is_whitespace(byte) }
}

// A changed word is noticed, whatever the names around it stand for.
pub proof fn alias_hides_no_word(
  a: [Node],
  b: [Node],
  names: (Str, Str),
  first: Str,
  second: Str,
  profile: Profile,
) {
  require keeps_order(profile), is_word(first), is_word(second)
  require is_just(a, names.0, first, profile), is_just(b, names.1, second, profile)

  claim if equivalent(a, b, profile) returns verdict { not verdict or first == second }

  reads_as_written(a, names.0, first, profile)
  reads_as_written(b, names.1, second, profile)
}

pub proof fn lone_space_counts(a: [Node], b: [Node], name: Str, profile: Profile) {
  require keeps_order(profile)
  require a is [:text("x"), middle, :text("y")] and holds_just(middle, name, " ")
  require b is [:text("xy")], not is_ignored(a[1], profile)

  claim if equivalent(a, b, profile) returns verdict { not verdict }

  prove reading(a, profile, []).size > 3
}

// Whatever the element holds, "x y" never matches "xy", with the space on either side of it.
pub proof fn space_beside_unshown_counts(a: [Node], b: [Node], middle: Element, profile: Profile) {
  require keeps_order(profile), layout_of(profile, middle.name) is :hidden | :fallback
  require a.size == 3, b.size == 3, identical(a[1], :element(middle)), identical(b[1], a[1])
  require a is [:text("x "), _, :text("y")] | [:text("x"), _, :text(" y")]
  require b is [:text("x"), _, :text("y")]

  claim if equivalent(a, b, profile) returns verdict { not verdict }

  spec unshown: List<Text> = [meant(profile, middle.name)]
  reads_without_middle(a, middle, unshown, profile)
  reads_without_middle(b, middle, unshown, profile)
}

pub proof fn space_inside_fallback_counts(a: [Node], b: [Node], name: Str, profile: Profile) {
  require keeps_order(profile), layout_of(profile, name) == :fallback
  require a is [:text("x"), spaced] and holds_just(spaced, name, " y")
  require b is [:text("x"), joined] and holds_just(joined, name, "y")
  require not is_ignored(a[1], profile), not is_ignored(b[1], profile)

  claim if equivalent(a, b, profile) returns verdict { not verdict }

  prove reading(a, profile, []).size == 4
  prove reading(b, profile, []).size == 3
}

pub proof fn space_beside_ignored_counts(a: [Node], b: [Node], profile: Profile) {
  require keeps_order(profile), a.size == 3, is_ignored(a[1], profile)
  require a is [:text("x "), _, :text("y")] | [:text("x"), _, :text(" y")]
  require b is [:text("xy")]

  claim if equivalent(a, b, profile) returns verdict { not verdict }

  prove reading(a, profile, []).size == 4
  prove reading(b, profile, []).size == 3
}

// An element that loses its only word is noticed, whether it's masked or not.
pub proof fn lost_contents_count(a: [Node], b: [Node], name: Str, profile: Profile) {
  require a.size == 1, holds_just(a[0], name, "x"), not is_ignored(a[0], profile)
  require b.size == 1, holds_just(b[0], name, "")

  claim if equivalent(a, b, profile) returns verdict { not verdict }

  spec word: u8 = if is_masked(a[0], profile) { mask } else { 'x' }
  prove reading(a, profile, []).count_of(:byte(word)) == 1
  prove reading(b, profile, []).count_of(:byte(word)) == 0
  counts_have_to_match(a, b, word, profile)
}
