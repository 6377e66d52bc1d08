// Judges whether two marked-up documents mean the same, under the caller's rules for whitespace,
// default attributes, unordered children and interchangeable inline nesting.

pub module

import ./src/reader
import ./src/tree

pub type Node = tree.Node
pub type Element = tree.Element
pub type ParseError = reader.ParseError

// Reads HTML in which every element is closed, apart from void ones such as <br>.
pub fn parse_html(source: Str) -> List<Node> fails ParseError { reader.parse_html(source) }
