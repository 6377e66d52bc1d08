// Why an outline reads as its tree does.

part of outline

// The marks of the whole document, if the waiting nodes are read as trees, last one first.
spec fn finished(walk: Walk, waiting: [Entry], profile: Profile) -> [Mark] {
  entry = waiting.last() else return closed(walk, none).marks
  here = closed(walk, entry.parent)
  marks = with_entry(here.marks, entry, profile, here.is_preserving())
  finished(Walk { open: here.open, marks }, waiting[..waiting.size - 1], profile)
}

// Says whether `waiting` is `rest` with the nodes from `start` on top, the first one uppermost.
spec fn are_stacked(
  rest: [Entry],
  nodes: [Node],
  start: Int,
  parent: Size?,
  masked: Stretch?,
  waiting: [Entry],
  profile: Profile,
) -> Bool {
  0 <= start <= nodes.size
    and waiting.size == rest.size + nodes.size - start
    and identical(waiting[..rest.size], rest)
    and every at in rest.size..waiting.size {
      waiting[at].index == rest.size + nodes.size - 1 - at
        and identical(waiting[at].node, nodes[waiting[at].index])
        and waiting[at].parent == parent
        and waiting[at].fate == fate_of(waiting[at].node, waiting[at].index, masked, profile)
    }
}

spec fn bounds(masked: Stretch?) -> (Int, Int)? {
  stretch = try masked
  (stretch.first, stretch.last)
}

// Reads the children from `start` on, which may be partway through the masked ones.
spec fn with_rest(
  marks: [Mark],
  nodes: [Node],
  start: Int,
  masked: Stretch?,
  profile: Profile,
  is_preserving: Bool,
) -> [Mark] {
  if start < 0 or start > nodes.size { return marks }

  if masked is some(Stretch { first, last }) and first <= last < nodes.size and start <= last {
    begun = if start > first {
      marks
    } else {
      before = with_nodes(marks, nodes[start..first], profile, is_preserving)
      with_first_masked(before, nodes[first], is_preserving)
    }

    ended = with_last_masked(begun, nodes[last], is_preserving)
    return with_nodes(ended, nodes[last + 1..], profile, is_preserving)
  }

  with_nodes(marks, nodes[start..], profile, is_preserving)
}

// The children of the innermost open element are read inside it.
proof fn children_are_read(
  walk: Walk,
  rest: [Entry],
  nodes: [Node],
  start: Int,
  parent: Size?,
  masked: Stretch?,
  waiting: [Entry],
  profile: Profile,
) {
  require are_stacked(rest, nodes, start, parent, masked, waiting, profile)
  require if masked is some(stretch) { stretch.first <= stretch.last < nodes.size }
  require if walk.open.last() is some(inner) { parent is some(entry) and entry == inner.entry }
  decreases nodes.size - start

  spec marks = with_rest(walk.marks, nodes, start, masked, profile, walk.is_preserving())

  claim finished(walk, waiting, profile) == finished(Walk { open: walk.open, marks }, rest, profile)

  if start == nodes.size { return }

  top = waiting.size - 1
  next = Walk { ..walk, marks: with_entry(walk.marks, waiting[top], profile, walk.is_preserving()) }
  children_are_read(next, rest, nodes, start + 1, parent, masked, waiting[..top], profile)
}

// Replacing a waiting element by its entry and its waiting children changes nothing.
proof fn opening_keeps_reading(
  found: [Entry],
  entry: Entry,
  element: Element,
  masked: Stretch?,
  rest: [Entry],
  waiting: [Entry],
  at: Size,
  profile: Profile,
) {
  require at == found.size, every each in rest { (each.parent else -1) < at }
  require identical(entry.node, :element(element))
  require entry.fate == :kept, not ignores(profile, element)
  require bounds(masked) == masked_children(element, profile)
  require are_stacked(rest, element.children, 0, at, masked, waiting, profile)

  claim finished(walked(found + [entry], profile), waiting, profile)
    == finished(walked(found, profile), rest + [entry], profile)

  next = visited(closed(walked(found, profile), entry.parent), entry, at, profile)
  prove identical(walked(found + [entry], profile), next)
  children_are_read(next, rest, element.children, 0, at, masked, waiting, profile)
}

// Nor does replacing any other waiting node by its entry alone.
proof fn leaf_keeps_reading(found: [Entry], entry: Entry, rest: [Entry], profile: Profile) {
  require entry.fate != :kept or entry.node is not :element(_)

  claim finished(walked(found + [entry], profile), rest, profile)
    == finished(walked(found, profile), rest + [entry], profile)
}

spec fn is_dropped_if_ignored(entry: Entry, profile: Profile) -> Bool {
  not (entry.fate == :kept and entry.node is :element(element) and ignores(profile, element))
}
