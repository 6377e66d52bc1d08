// A document's nodes in reading order. The later passes loop over these instead of recursing, so a
// deep tree can't overflow the stack.

import ./tree { Node }

// `parent` is a position in the outline, and `index` is the node's position among its siblings.
pub data Entry { node: read Node, parent: Size?, index: Size }

// A point in a node: its start, a byte of its text, or the end of what it holds.
pub type Point = start | byte(Size) | end

// Where something came from. With no entry, it's a point in the document as a whole.
pub data Origin { entry: Size?, point: Point }

pub fn entries(document: [Node]) -> List<Entry> {
  var found = List<Entry>(), waiting = List<Entry>()
  for index, node in reverse document { waiting.push(Entry { node, parent: none, index }) }
  while waiting.pop() is some(entry) {
    if entry.node is :element(element) {
      for index, node in reverse element.children {
        waiting.push(Entry { node, parent: found.size, index })
      }
    }

    found.push(entry)
  }

  found
}
