// How what a reader sees follows from the marks.

part of reading

pub proof fn gap_is_seen(marks: [Mark], unshown: [Text]) {
  claim identical(sight(with_gap(marks), unshown), sight(marks, unshown).after(:gap, unshown))
}

pub proof fn text_is_seen(marks: [Mark], text: [u8], is_preserving: Bool, unshown: [Text]) {
  spec before = sight(marks, unshown)

  claim identical(
    sight(with_text(marks, text, is_preserving), unshown),
    if before.depth > 0 {
      before
    } else {
      Sight { ..before, marks: with_text(before.marks, text, is_preserving) }
    },
  )

  if text.size == 0 { return }

  text_is_seen(marks, text[..text.size - 1], is_preserving, unshown)
}

// Nothing is seen of an unshown element, or of any node inside one.
pub proof fn node_is_unseen(
  marks: [Mark],
  node: Node,
  profile: Profile,
  is_preserving: Bool,
  unshown: [Text],
) {
  spec before = sight(marks, unshown)
  spec after = sight(with_node(marks, node, profile, is_preserving), unshown)

  claim if before.depth > 0 { identical(after, before) }
  claim if node is :element(element)
      and unshown.has(meant(profile, element.name))
      and layout_of(profile, element.name) is :hidden | :fallback {
    after.marks == before.marks and after.depth == before.depth
  }

  if node is :text(text) { text_is_seen(marks, text, is_preserving, unshown) }
  :element(element) = node else return
  spec started = with_start(marks, meant(profile, element.name), layout_of(profile, element.name))
  spec is_exact = is_preserving or preserves(profile, element.name)
  spec masked = masked_children(element, profile)
  children_are_unseen(started, element.children, masked, profile, is_exact, unshown)
}

proof fn children_are_unseen(
  marks: [Mark],
  nodes: [Node],
  masked: (Int, Int)?,
  profile: Profile,
  is_preserving: Bool,
  unshown: [Text],
) {
  claim if sight(marks, unshown).depth > 0 {
    identical(
      sight(with_children(marks, nodes, masked, profile, is_preserving), unshown),
      sight(marks, unshown),
    )
  }

  if masked is some((first, last)) and 0 <= first <= last < nodes.size {
    before = with_nodes(marks, nodes[..first], profile, is_preserving)
    begun = with_first_masked(before, nodes[first], is_preserving)
    ended = with_last_masked(begun, nodes[last], is_preserving)

    // Nothing is seen before the masked children, of them, or after them.
    nodes_are_unseen(marks, nodes[..first], profile, is_preserving, unshown)
    masked_is_unseen(before, nodes[first], is_preserving, unshown)
    masked_is_unseen(begun, nodes[last], is_preserving, unshown)
    nodes_are_unseen(ended, nodes[last + 1..], profile, is_preserving, unshown)
  } else {
    nodes_are_unseen(marks, nodes, profile, is_preserving, unshown)
  }
}

proof fn masked_is_unseen(marks: [Mark], node: Node, is_preserving: Bool, unshown: [Text]) {
  spec before = sight(marks, unshown)

  claim if before.depth > 0 {
    identical(sight(with_first_masked(marks, node, is_preserving), unshown), before)
      and identical(sight(with_last_masked(marks, node, is_preserving), unshown), before)
  }

  text = text_of(node)
  start = text.find_where(byte => not is_whitespace(byte)) else text.size
  last = text.find_last_where(byte => not is_whitespace(byte)) else -1
  text_is_seen(marks, text[..start], is_preserving, unshown)
  text_is_seen(marks, text[last + 1..], is_preserving, unshown)
}

proof fn nodes_are_unseen(
  marks: [Mark],
  nodes: [Node],
  profile: Profile,
  is_preserving: Bool,
  unshown: [Text],
) {
  claim if sight(marks, unshown).depth > 0 {
    identical(
      sight(with_nodes(marks, nodes, profile, is_preserving), unshown),
      sight(marks, unshown),
    )
  }

  if nodes.size == 0 { return }

  node_is_unseen(marks, nodes[0], profile, is_preserving, unshown)
  nodes_are_unseen(
    with_node(marks, nodes[0], profile, is_preserving),
    nodes[1..],
    profile,
    is_preserving,
    unshown,
  )
}

pub spec fn bytes_in(marks: [Mark]) -> [u8] {
  marks.flat_map(mark => if mark is :byte(byte) { [byte] } else { [] })
}

pub proof fn all_bytes_are_seen(marks: [Mark]) {
  claim sight(marks, []).depth == 0
  claim bytes_in(sight(marks, []).marks) == bytes_in(marks)
  claim every byte: u8 {
    sight(marks, []).marks.count_of(:byte(byte)) == marks.count_of(:byte(byte))
  }

  if marks.size > 0 { all_bytes_are_seen(marks[..marks.size - 1]) }
}
