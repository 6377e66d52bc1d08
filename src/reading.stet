// What a reader gets from a document: its words, its preserved whitespace, and the gaps between
// them. Only claims use this. It works on the caller's tree, and does its own walking, masking and
// collapsing of spaces.
//
// It does share the profile's answers with the code: whether an element is ignored or masked, which
// name it stands for, what its layout is and whether it's preserving. `Profile.new` claims that
// those follow the rules, but which elements a selector picks is only tested.

import ./profile { Layout, Profile }
import ./tree { Element, Node }

part proofs/reading

// A byte of a word or of preserved whitespace, the gap that ends a word, or a tag of a hidden
// element or a fallback.
pub type Mark = byte(u8) | gap | start(name: Text, layout: Layout) | end(Layout)

// Masked contents are read as this byte, which is never a part of UTF-8 text.
pub const mask: u8 = 0xff

// `unshown` has the meant names of the hidden elements and fallbacks that this reader doesn't get.
// Any other hidden element is read as a block, and any other fallback as an inline element.
pub spec fn reading(document: [Node], profile: Profile, unshown: [Text]) -> [Mark] {
  seen(with_nodes([], document, profile, false), unshown)
}

// Each of these functions returns the marks so far, followed by those of one more thing.
pub spec fn with_nodes(
  marks: [Mark],
  nodes: [Node],
  profile: Profile,
  is_preserving: Bool,
) -> [Mark] {
  if nodes.size == 0 { return marks }

  with_nodes(with_node(marks, nodes[0], profile, is_preserving), nodes[1..], profile, is_preserving)
}

pub spec fn with_node(marks: [Mark], node: Node, profile: Profile, is_preserving: Bool) -> [Mark] {
  match node {
    :text(text) => with_text(marks, text, is_preserving)
    :comment(_) => marks
    :element(element) if ignores(profile, element) => marks
    :element(element) => {
      layout = layout_of(profile, element.name)
      is_exact = is_preserving or preserves(profile, element.name)
      started = with_start(marks, meant(profile, element.name), layout)
      masked = masked_children(element, profile)
      with_end(with_children(started, element.children, masked, profile, is_exact), layout)
    }
  }
}

// Of the masked children, a reader gets one word, and the whitespace before and after it.
pub spec fn with_children(
  marks: [Mark],
  nodes: [Node],
  masked: (Int, Int)?,
  profile: Profile,
  is_preserving: Bool,
) -> [Mark] {
  if masked is some((first, last)) and 0 <= first <= last < nodes.size {
    before = with_nodes(marks, nodes[..first], profile, is_preserving)
    begun = with_first_masked(before, nodes[first], is_preserving)
    ended = with_last_masked(begun, nodes[last], is_preserving)
    return with_nodes(ended, nodes[last + 1..], profile, is_preserving)
  }

  with_nodes(marks, nodes, profile, is_preserving)
}

pub spec fn with_first_masked(marks: [Mark], node: Node, is_preserving: Bool) -> [Mark] {
  text = text_of(node)
  start = text.find_where(byte => not is_whitespace(byte)) else text.size
  with_text(marks, text[..start], is_preserving) + [:byte(mask)]
}

pub spec fn with_last_masked(marks: [Mark], node: Node, is_preserving: Bool) -> [Mark] {
  text = text_of(node)
  last = text.find_last_where(byte => not is_whitespace(byte)) else -1
  with_text(marks, text[last + 1..], is_preserving)
}

pub spec fn with_text(marks: [Mark], text: [u8], is_preserving: Bool) -> [Mark] {
  last = text.last() else return marks
  before = with_text(marks, text[..text.size - 1], is_preserving)
  if is_whitespace(last) and not is_preserving { with_gap(before) } else { before + [:byte(last)] }
}

pub spec fn with_start(marks: [Mark], name: Text, layout: Layout) -> [Mark] {
  match layout {
    :block | :inline_block => with_gap(marks)
    :hidden | :fallback => marks + [:start(name, layout)]
    :inline | :formatting => marks
  }
}

pub spec fn with_end(marks: [Mark], layout: Layout) -> [Mark] {
  match layout {
    :block | :inline_block => with_gap(marks)
    :hidden | :fallback => marks + [:end(layout)]
    :inline | :formatting => marks
  }
}

pub spec fn with_gap(marks: [Mark]) -> [Mark] {
  if marks.last() is none | some(:gap) { marks } else { marks + [:gap] }
}

// The bytes and gaps that are outside the unshown elements.
pub spec fn seen(marks: [Mark], unshown: [Text]) -> [Mark] { with_gap(sight(marks, unshown).marks) }

// What has been seen so far. Inside an unshown element, `depth` counts the open elements that have
// its layout, from that one on.
pub spec data Sight { marks: List<Mark>, skipped: Layout, depth: Int }

pub spec fn sight(marks: [Mark], unshown: [Text]) -> Sight {
  claim result.depth >= 0

  last = marks.last() else return Sight { marks: [], skipped: :inline, depth: 0 }
  sight(marks[..marks.size - 1], unshown).after(last, unshown)
}

pub spec fn Sight.after(self, mark: Mark, unshown: [Text]) -> Sight {
  if @depth > 0 {
    return match mark {
      :start(_, layout) if layout == @skipped => Sight { ..self, depth: @depth + 1 }
      :end(layout) if layout == @skipped => Sight { ..self, depth: @depth - 1 }
      else => self
    }
  }

  match mark {
    :start(name, layout) if unshown.has(name) => Sight { ..self, skipped: layout, depth: 1 }
    :gap | :start(_, :hidden) | :end(:hidden) => Sight { ..self, marks: with_gap(@marks) }
    :start(_, _) | :end(_) => self
    :byte(_) => Sight { ..self, marks: @marks + [mark] }
  }
}

// The first and last children of a masked element that have a word, or are elements that count.
pub spec fn masked_children(element: Element, profile: Profile) -> (Int, Int)? {
  if not masks(profile, element) { return none }

  first = try element.children.find_where(child => has_content(child, profile))
  last = try element.children.find_last_where(child => has_content(child, profile))
  (first, last)
}

pub spec fn has_content(node: Node, profile: Profile) -> Bool {
  if node is :element(element) { return not ignores(profile, element) }

  text_of(node).any(byte => not is_whitespace(byte))
}

pub spec fn text_of(node: Node) -> [u8] {
  if node is :text(text) { text.bytes } else { [] }
}

// All that this module asks the profile is in the next five functions. proved.stet has to use them
// too, since the profile's own methods can't be called from outside src/.
pub spec fn ignores(profile: Profile, element: Element) -> Bool { profile.ignores(element) }
pub spec fn masks(profile: Profile, element: Element) -> Bool { profile.masks(element) }

// These take a name as it's written.
pub spec fn meant(profile: Profile, name: Str) -> Str { profile.meant_name(name) }

pub spec fn layout_of(profile: Profile, name: Str) -> Layout {
  profile.layout(meant(profile, name))
}

pub spec fn preserves(profile: Profile, name: Str) -> Bool {
  profile.is_preserving(name) or profile.is_preserving(meant(profile, name))
}

pub spec fn is_whitespace(byte: u8) -> Bool { byte is ' ' | '\t' | '\n' | '\u{c}' | '\r' }
