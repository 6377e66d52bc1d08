// The element trees that callers pass in. A document is a list of nodes, so a template's output
// needn't have a single root.

pub type Node = element(Element) | text(Text) | comment(Text)

pub data Element { name: Text, attributes: Map<Text, Text> = Map(), children: List<Node> = [] }
