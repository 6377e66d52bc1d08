// Why an outline reads as its tree does.

part of outline

// The marks of the whole document, if the waiting nodes are read as trees, last one first.
spec fn finished(walk: Walk, waiting: [Entry], profile: Profile) -> [Mark] {
  entry = waiting.last() else return closed(walk, none).marks
  here = closed(walk, entry.parent)
  marks = with_node(here.marks, entry.node, profile, here.is_preserving())
  finished(Walk { open: here.open, marks }, waiting[..waiting.size - 1], profile)
}

// Says whether `waiting` is `rest` with some nodes on top, the first one uppermost.
spec fn are_stacked(rest: [Entry], nodes: [Node], parent: Size?, waiting: [Entry]) -> Bool {
  waiting.size == rest.size + nodes.size
    and identical(waiting[..rest.size], rest)
    and every at in rest.size..waiting.size {
      identical(waiting[at].node, nodes[waiting.size - 1 - at]) and waiting[at].parent == parent
    }
}

// The children of the innermost open element are read inside it.
proof fn children_are_read(
  walk: Walk,
  rest: [Entry],
  nodes: [Node],
  parent: Size?,
  waiting: [Entry],
  profile: Profile,
) {
  require are_stacked(rest, nodes, parent, waiting)
  require if walk.open.last() is some(inner) { parent is some(entry) and entry == inner.entry }
  decreases nodes.size

  claim finished(walk, waiting, profile) == finished(
    Walk { open: walk.open, marks: with_nodes(walk.marks, nodes, profile, walk.is_preserving()) },
    rest,
    profile,
  )

  if nodes.size > 0 {
    next = Walk { ..walk, marks: with_node(walk.marks, nodes[0], profile, walk.is_preserving()) }
    children_are_read(next, rest, nodes[1..], parent, waiting[..waiting.size - 1], profile)
  }
}

spec fn children_of(node: Node) -> [Node] {
  if node is :element(element) { element.children } else { [] }
}

// Replacing a waiting node by its entry and its waiting children changes nothing.
proof fn visit_keeps_reading(
  found: [Entry],
  entry: Entry,
  rest: [Entry],
  waiting: [Entry],
  at: Size,
  profile: Profile,
) {
  require at == found.size, every each in rest { (each.parent else -1) < at }
  require are_stacked(rest, children_of(entry.node), at, waiting)

  claim finished(walked(found + [entry], profile), waiting, profile)
    == finished(walked(found, profile), rest + [entry], profile)

  next = visited(closed(walked(found, profile), entry.parent), entry, at, profile)
  prove identical(walked(found + [entry], profile), next)
  if entry.node is :element(element) {
    children_are_read(next, rest, element.children, at, waiting, profile)
  }
}
