// Places in the trees that the caller passed in.

import ./outline { Entry, Origin, Point }
import ./tree { Element, Node }

pub data Location {
  // The child's index at each level, from 0, counting every node. It's empty for the document.
  path: List<Size>,
  point: Point,
  // The same node for people, such as "/ul[1]/li[2]/text()[1]".
  xpath: Text,
}

pub Location is Shown {
  fn text(self) -> Text {
    match @point {
      :start => @xpath
      :byte(offset) => "{@xpath}, byte {offset}"
      :end => "the end of {if @path.is_empty() { "the document" } else { @xpath }}"
    }
  }
}

// Returns the node that the path leads to, or none if it's empty or is for another document.
pub fn Location.node_in(self, document: [Node]) -> read Node? {
  var node: read Node = try document.get(try @path.first())
  for index in @path[1..] {
    :element(element) = node else return none
    node = try element.children.get(index)
  }

  node
}

// An entry's ordinal counts the siblings up to it that have its name, as XPath does.
pub type Locator { entries: [Entry], ordinals: List<Int> }

pub fn Locator.new(entries: [Entry]) -> Locator {
  var counts = Map<(Size?, Text), Int>(), ordinals = List<Int>()
  for entry in entries {
    edit count = counts.get_or_insert((entry.parent, xpath_name(entry.node)), 0)
    count += 1
    ordinals.push(count)
  }

  Locator { entries, ordinals }
}

pub fn Locator.locate(self, origin: Origin) -> Location {
  var lineage = List<Size>(), next = origin.entry
  while next is some(at) {
    lineage.push(at)
    next = @entries[at].parent
  }

  lineage.reverse()
  steps = lineage.map(at => "{xpath_name(@entries[at].node)}[{@ordinals[at]}]")
  Location {
    path: lineage.map(at => @entries[at].index),
    point: origin.point,
    xpath: "/{steps.join("/")}",
  }
}

pub fn Locator.element(self, entry: Size) -> read Element {
  :element(element) = @entries[entry].node else panic("the entry isn't an element")
  element
}

fn xpath_name(node: Node) -> Str {
  match node {
    :element(element) => element.name
    :text(_) => "text()"
    :comment(_) => "comment()"
  }
}
