// How the laws in proved.stet follow from what `equivalent` claims.

part of proved

proof fn bytes_are_kept(marks: [Mark], text: [u8], is_preserving: Bool) {
  claim if is_preserving or is_word(text) {
    bytes_in(with_text(marks, text, is_preserving)) == bytes_in(marks) + text
  }
}

proof fn reads_as_written(document: [Node], name: Str, text: Str, profile: Profile) {
  require preserves(profile, name) or is_word(text)
  require is_just(document, name, text, profile)

  claim bytes_in(reading(document, profile, [])) == text.bytes

  :element(element) = document[0] else return
  spec layout = layout_of(profile, name)
  spec started = with_start([], meant(profile, element.name), layout)
  spec marks = with_end(with_text(started, text, preserves(profile, name)), layout)
  bytes_are_kept(started, text, preserves(profile, name))
  prove with_node([], document[0], profile, false) == marks
  prove bytes_in(marks) == text.bytes
  all_bytes_are_seen(marks)
}

proof fn reads_without_middle(
  document: [Node],
  middle: Element,
  unshown: [Text],
  profile: Profile,
) {
  require unshown.has(meant(profile, middle.name)),
    layout_of(profile, middle.name) is :hidden | :fallback
  require document.size == 3, identical(document[1], :element(middle))

  claim if document is [:text(first), _, :text(last)] {
    reading(document, profile, unshown)
      == with_gap(with_text(with_text([], first, false), last, false))
  }

  [:text(first), _, :text(last)] = document else return
  spec before = with_text([], first, false)
  spec after = with_node(before, document[1], profile, false)
  text_is_seen([], first, false, unshown)
  node_is_unseen(before, document[1], profile, false, unshown)
  text_is_seen(after, last, false, unshown)
}

proof fn counts_have_to_match(a: [Node], b: [Node], byte: u8, profile: Profile) {
  require reading(a, profile, []).count_of(:byte(byte))
    != reading(b, profile, []).count_of(:byte(byte))

  claim if equivalent(a, b, profile) returns verdict { not verdict }
}
