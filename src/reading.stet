// What a reader gets from a document: its words, its preserved whitespace, and the gaps between
// them. Only claims use this. It works on the caller's tree, and shares no step with the code.

import ./profile { Layout, Profile }
import ./tree { Node }

// A byte of a word or of preserved whitespace, or the gap that ends a word.
pub type Mark = byte(u8) | gap

pub spec fn reading(document: [Node], profile: Profile) -> [Mark] {
  with_gap(with_nodes([], document, profile, false))
}

// Each of these functions returns the marks so far, followed by those of one more thing.
pub spec fn with_nodes(
  marks: [Mark],
  nodes: [Node],
  profile: Profile,
  is_preserving: Bool,
) -> [Mark] {
  if nodes.size == 0 { return marks }

  with_nodes(with_node(marks, nodes[0], profile, is_preserving), nodes[1..], profile, is_preserving)
}

pub spec fn with_node(marks: [Mark], node: Node, profile: Profile, is_preserving: Bool) -> [Mark] {
  match node {
    :text(text) => with_text(marks, text, is_preserving)
    :comment(_) => marks
    :element(element) => {
      layout = profile.layout(element.name)
      is_exact = is_preserving or preserves(profile, element.name)
      with_tag(with_nodes(with_tag(marks, layout), element.children, profile, is_exact), layout)
    }
  }
}

pub spec fn with_text(marks: [Mark], text: [u8], is_preserving: Bool) -> [Mark] {
  last = text.last() else return marks
  before = with_text(marks, text[..text.size - 1], is_preserving)
  if is_whitespace(last) and not is_preserving { with_gap(before) } else { before + [:byte(last)] }
}

pub spec fn with_tag(marks: [Mark], layout: Layout) -> [Mark] {
  if layout is :block | :inline_block { with_gap(marks) } else { marks }
}

pub spec fn with_gap(marks: [Mark]) -> [Mark] {
  if marks.last() is some(:byte(_)) { marks + [:gap] } else { marks }
}

pub spec fn preserves(profile: Profile, name: Str) -> Bool { profile.is_preserving(name) }

pub spec fn is_whitespace(byte: u8) -> Bool { byte is ' ' | '\t' | '\n' | '\u{c}' | '\r' }
