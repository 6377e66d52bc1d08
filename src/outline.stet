// A document's nodes in reading order. The later passes loop over these instead of recursing, so a
// deep tree can't overflow the stack.

import ./profile { Layout, Profile }
import ./reading {
  Mark, has_content, ignores, masked_children, with_end, with_first_masked, with_last_masked,
  with_node, with_nodes, with_start, with_text,
}
import ./tree { Element, Node }
import ./whitespace

part proofs/outline

// `parent` is a position in the outline, and `index` is the node's position among its siblings.
pub data Entry { node: read Node, parent: Size?, index: Size, fate: Fate }

// A node that isn't kept has an entry, since locations count it, but its children don't.
pub type Fate =
  | kept
  | dropped                                // It's ignored, or is in the middle of masked contents.
  | masked(is_first: Bool, is_last: Bool)  // Masked contents begin or end in it.

// The first and last children that hold a part of an element's masked contents.
type Stretch { first: Size, last: Size }

// A point in a node: its start, a byte of its text, or the end of what it holds.
pub type Point = start | byte(Size) | end

// Where something came from. With no entry, it's a point in the document as a whole.
pub data Origin { entry: Size?, point: Point }

// What has been read of an outline, and the elements that are open there, outermost first.
pub spec data Walk { open: List<Open>, marks: List<Mark> }
pub spec data Open { entry: Int, layout: Layout, is_preserving: Bool }

pub spec fn Walk.is_preserving(self) -> Bool { @open.last()?.is_preserving else false }

pub spec fn walked(outline: [Entry], profile: Profile) -> Walk {
  entry = outline.last() else return Walk { open: [], marks: [] }
  at = outline.size - 1
  visited(closed(walked(outline[..at], profile), entry.parent), entry, at, profile)
}

pub spec fn visited(walk: Walk, entry: Entry, at: Int, profile: Profile) -> Walk {
  if entry.fate != :kept {
    return Walk { ..walk, marks: with_entry(walk.marks, entry, profile, walk.is_preserving()) }
  }

  match entry.node {
    :text(text) => Walk { ..walk, marks: with_text(walk.marks, text, walk.is_preserving()) }
    :comment(_) => walk
    :element(element) => {
      name = profile.meant_name(element.name)
      layout = profile.layout(name)
      is_preserving = walk.is_preserving() or profile.is_preserving(name)
      Walk {
        open: walk.open + [Open { entry: at, layout, is_preserving }],
        marks: with_start(walk.marks, name, layout),
      }
    }
  }
}

pub spec fn with_entry(
  marks: [Mark],
  entry: Entry,
  profile: Profile,
  is_preserving: Bool,
) -> [Mark] {
  match entry.fate {
    :kept => with_node(marks, entry.node, profile, is_preserving)
    :dropped => marks
    :masked(is_first, is_last) => with_masked(marks, entry.node, is_first, is_last, is_preserving)
  }
}

pub spec fn with_masked(
  marks: [Mark],
  node: Node,
  is_first: Bool,
  is_last: Bool,
  is_preserving: Bool,
) -> [Mark] {
  begun = if is_first { with_first_masked(marks, node, is_preserving) } else { marks }
  if is_last { with_last_masked(begun, node, is_preserving) } else { begun }
}

// Reads the end tags of the open elements that are inside `parent`.
pub spec fn closed(walk: Walk, parent: Size?) -> Walk {
  decreases walk.open.size

  inner = walk.open.last() else return walk
  if parent is some(entry) and entry == inner.entry { return walk }

  closed(
    Walk { open: walk.open[..walk.open.size - 1], marks: with_end(walk.marks, inner.layout) },
    parent,
  )
}

pub fn entries(document: [Node], profile: Profile) -> List<Entry> {
  from document

  // The entries read as the tree does.
  claim closed(walked(result, profile), none).marks == with_nodes([], document, profile, false)

  var found = List<Entry>(), waiting = List<Entry>()
  add_waiting(edit waiting, document, none, none, profile)
  spec whole = with_nodes([], document, profile, false)
  prove finished(walked(found, profile), waiting, profile) == whole by {
    children_are_read(walked(found, profile), [], document, 0, none, none, waiting, profile)
  }

  while waiting.pop() is some(entry) {
    invariant every each in waiting { (each.parent else -1) < found.size }
    invariant every each in waiting { is_dropped_if_ignored(each, profile) }
    invariant finished(walked(found, profile), waiting, profile) == whole

    spec rest = waiting
    if entry.fate == :kept and entry.node is :element(element) {
      masked = masked_stretch(element, profile)
      add_waiting(edit waiting, element.children, found.size, masked, profile)
      proof opening_keeps_reading(found, entry, element, masked, rest, waiting, found.size, profile)
    } else {
      proof leaf_keeps_reading(found, entry, rest, profile)
    }

    found.push(entry)
  }

  found
}

fn add_waiting(
  edit waiting: List<Entry>,
  nodes: [Node],
  parent: Size?,
  masked: Stretch?,
  profile: Profile,
) {
  from nodes

  claim are_stacked(old waiting, nodes, 0, parent, masked, waiting, profile)

  for index, node in reverse nodes {
    waiting.push(Entry { node, parent, index, fate: fate_of(node, index, masked, profile) })
  }
}

fn fate_of(node: Node, index: Size, masked: Stretch?, profile: Profile) -> Fate {
  if masked is some(Stretch { first, last }) and first <= index <= last {
    return if first < index < last { :dropped } else { :masked(index == first, index == last) }
  }

  if node is :element(element) and profile.ignores(element) { :dropped } else { :kept }
}

fn masked_stretch(element: Element, profile: Profile) -> Stretch? {
  claim bounds(result) == masked_children(element, profile)
  claim if result is some(stretch) { stretch.first <= stretch.last < element.children.size }

  if not profile.masks(element) { return none }

  first = element.children.find_where(child => is_content(child, profile))
  last = element.children.find_last_where(child => is_content(child, profile))
  Stretch { first: try first, last: try last }
}

fn is_content(node: Node, profile: Profile) -> Bool {
  claim result == has_content(node, profile)

  match node {
    :text(text) => not whitespace.is_blank(text)
    :element(element) => not profile.ignores(element)
    :comment(_) => false
  }
}
