// The spec's laws of equivalence.

import ./equimark { Alias, Element, Node, Profile, Rules, equivalent }
import ./src/canonical { keeps_order }
import ./src/reading {
  Mark, ignores, is_whitespace, layout_of, mask, masks, meant, node_is_unseen, preserves, reading,
  sight, text_is_seen, with_end, with_gap, with_node, with_start, with_text,
}

pub proof fn is_reflexive(a: [Node], profile: Profile) { claim equivalent(a, a, profile) }

pub proof fn is_symmetric(a: [Node], b: [Node], profile: Profile) {
  claim equivalent(a, b, profile) == equivalent(b, a, profile)
}

pub proof fn is_transitive(a: [Node], b: [Node], c: [Node], profile: Profile) {
  claim if equivalent(a, b, profile) and equivalent(b, c, profile) { equivalent(a, c, profile) }
}

spec fn are_linked(a: Str, b: Str, aliases: [Alias]) -> Bool {
  any one in aliases {
    (one.name == a and one.stands_for == b)
      or (one.name == b and one.stands_for == a)
      or (one.name == a
        and any other in aliases { other.name == b and other.stands_for == one.stands_for })
  }
}

pub proof fn only_linked_names_are_merged(rules: Rules, a: Text, b: Text) {
  claim if Profile.new(rules) returns profile {
    (meant(profile, a) == meant(profile, b)) == (a == b or are_linked(a, b, rules.aliases))
  }
}

pub proof fn aliases_are_a_set(first: Rules, second: Rules, name: Text) {
  require every alias in first.aliases { second.aliases.has(alias) }
  require every alias in second.aliases { first.aliases.has(alias) }

  claim if Profile.new(first) returns a and Profile.new(second) returns b {
    meant(a, name) == meant(b, name)
  }
}

// `equivalent` claims that documents read the same. The next laws follow from that, and don't
// mention `reading`, so they'd fail if it shared a mistake with the code.

spec fn holds_just(node: Node, name: Str, text: Str) -> Bool {
  node is :element(element)
    and element.name == name
    and element.children is [:text(held)]
    and held == text
}

spec fn is_ignored(node: Node, profile: Profile) -> Bool {
  node is :element(element) and ignores(profile, element)
}

spec fn is_masked(node: Node, profile: Profile) -> Bool {
  node is :element(element) and masks(profile, element)
}

pub proof fn preserved_text_is_exact(
  a: [Node],
  b: [Node],
  name: Str,
  first: Str,
  second: Str,
  profile: Profile,
) {
  require keeps_order(profile), preserves(profile, name)
  require a.size == 1, holds_just(a[0], name, first), b.size == 1, holds_just(b[0], name, second)
  require not is_ignored(a[0], profile), not is_ignored(b[0], profile)
  require not is_masked(a[0], profile), not is_masked(b[0], profile)

  claim if equivalent(a, b, profile) returns verdict { not verdict or first == second }

  reads_as_written(a, name, first, profile)
  reads_as_written(b, name, second, profile)
}

spec fn is_word(text: [u8]) -> Bool {
  every byte in text { not is_whitespace(byte) }
}

// A changed word is noticed, whatever the names around it stand for.
pub proof fn alias_hides_no_word(
  a: [Node],
  b: [Node],
  names: (Str, Str),
  first: Str,
  second: Str,
  profile: Profile,
) {
  require keeps_order(profile), is_word(first), is_word(second)
  require a.size == 1, holds_just(a[0], names.0, first)
  require b.size == 1, holds_just(b[0], names.1, second)
  require not is_ignored(a[0], profile), not is_ignored(b[0], profile)
  require not is_masked(a[0], profile), not is_masked(b[0], profile)

  claim if equivalent(a, b, profile) returns verdict { not verdict or first == second }

  reads_as_written(a, names.0, first, profile)
  reads_as_written(b, names.1, second, profile)
}

pub proof fn lone_space_counts(a: [Node], b: [Node], name: Str, profile: Profile) {
  require keeps_order(profile)
  require a is [:text("x"), middle, :text("y")] and holds_just(middle, name, " ")
  require b is [:text("xy")], not is_ignored(a[1], profile)

  claim if equivalent(a, b, profile) returns verdict { not verdict }

  prove reading(a, profile, []).size > 3
}

// Whatever the element holds, "x y" never matches "xy", with the space on either side of it.
pub proof fn space_beside_unshown_counts(a: [Node], b: [Node], middle: Element, profile: Profile) {
  require keeps_order(profile), layout_of(profile, middle.name) is :hidden | :fallback
  require a.size == 3, b.size == 3, identical(a[1], :element(middle)), identical(b[1], a[1])
  require a is [:text("x "), _, :text("y")] | [:text("x"), _, :text(" y")]
  require b is [:text("x"), _, :text("y")]

  claim if equivalent(a, b, profile) returns verdict { not verdict }

  spec unshown: List<Text> = [meant(profile, middle.name)]
  reads_without_middle(a, middle, unshown, profile)
  reads_without_middle(b, middle, unshown, profile)
}

pub proof fn space_inside_fallback_counts(a: [Node], b: [Node], name: Str, profile: Profile) {
  require keeps_order(profile), layout_of(profile, name) == :fallback
  require a is [:text("x"), spaced] and holds_just(spaced, name, " y")
  require b is [:text("x"), joined] and holds_just(joined, name, "y")
  require not is_ignored(a[1], profile), not is_ignored(b[1], profile)

  claim if equivalent(a, b, profile) returns verdict { not verdict }

  prove reading(a, profile, []).size == 4
  prove reading(b, profile, []).size == 3
}

pub proof fn space_beside_ignored_counts(a: [Node], b: [Node], profile: Profile) {
  require keeps_order(profile), a.size == 3, is_ignored(a[1], profile)
  require a is [:text("x "), _, :text("y")] | [:text("x"), _, :text(" y")]
  require b is [:text("xy")]

  claim if equivalent(a, b, profile) returns verdict { not verdict }

  prove reading(a, profile, []).size == 4
  prove reading(b, profile, []).size == 3
}

// An element that loses its only word is noticed, whether it's masked or not.
pub proof fn lost_contents_count(a: [Node], b: [Node], name: Str, profile: Profile) {
  require a.size == 1, holds_just(a[0], name, "x"), not is_ignored(a[0], profile)
  require b.size == 1, holds_just(b[0], name, "")

  claim if equivalent(a, b, profile) returns verdict { not verdict }

  spec word: u8 = if is_masked(a[0], profile) { mask } else { 'x' }
  prove reading(a, profile, []).count_of(:byte(word)) == 1
  prove reading(b, profile, []).count_of(:byte(word)) == 0
  counts_have_to_match(a, b, word, profile)
}

proof fn counts_have_to_match(a: [Node], b: [Node], byte: u8, profile: Profile) {
  require reading(a, profile, []).count_of(:byte(byte))
    != reading(b, profile, []).count_of(:byte(byte))

  claim if equivalent(a, b, profile) returns verdict { not verdict }
}

proof fn reads_without_middle(
  document: [Node],
  middle: Element,
  unshown: [Text],
  profile: Profile,
) {
  require unshown.has(meant(profile, middle.name)),
    layout_of(profile, middle.name) is :hidden | :fallback
  require document.size == 3, identical(document[1], :element(middle))

  claim if document is [:text(first), _, :text(last)] {
    reading(document, profile, unshown)
      == with_gap(with_text(with_text([], first, false), last, false))
  }

  [:text(first), _, :text(last)] = document else return
  spec before = with_text([], first, false)
  spec after = with_node(before, document[1], profile, false)
  text_is_seen([], first, false, unshown)
  node_is_unseen(before, document[1], profile, false, unshown)
  text_is_seen(after, last, false, unshown)
}

spec fn bytes_in(marks: [Mark]) -> [u8] {
  marks.flat_map(mark => if mark is :byte(byte) { [byte] } else { [] })
}

proof fn bytes_are_kept(marks: [Mark], text: [u8], is_preserving: Bool) {
  claim if is_preserving or is_word(text) {
    bytes_in(with_text(marks, text, is_preserving)) == bytes_in(marks) + text
  }
}

proof fn bytes_are_seen(marks: [Mark]) {
  claim sight(marks, []).depth == 0 and bytes_in(sight(marks, []).marks) == bytes_in(marks)

  if marks.size > 0 { bytes_are_seen(marks[..marks.size - 1]) }
}

proof fn reads_as_written(document: [Node], name: Str, text: Str, profile: Profile) {
  require preserves(profile, name) or is_word(text)
  require document.size == 1, holds_just(document[0], name, text)
  require not is_ignored(document[0], profile), not is_masked(document[0], profile)

  claim bytes_in(reading(document, profile, [])) == text.bytes

  :element(element) = document[0] else return
  spec layout = layout_of(profile, name)
  spec started = with_start([], meant(profile, element.name), layout)
  spec marks = with_end(with_text(started, text, preserves(profile, name)), layout)
  bytes_are_kept(started, text, preserves(profile, name))
  prove with_node([], document[0], profile, false) == marks
  prove bytes_in(marks) == text.bytes
  bytes_are_seen(marks)
}
