// Reads HTML into a tree that is nested exactly as it was written.

import html
import ./tree { Element, Node }

// A browser would repair these, but a repair could hide the very bug that a test is looking for.
pub type ParseError = unclosed(name: Text) | unexpected_end(name: Text, line: Int) | unfinished_tag

pub ParseError is Shown {
  fn text(self) -> Text {
    match self {
      :unclosed(name) => "<{name}> is never closed"
      :unexpected_end(name, line) => "</{name}> on line {line} doesn't close the innermost element"
      :unfinished_tag => "the source ends inside a tag"
    }
  }
}

pub fn parse_html(source: Str) -> List<Node> fails ParseError {
  // The outermost element stands for the document, and has a name that no end tag can have.
  var current = Element { name: "" }, ancestors = List<Element>()
  var tokenizer = html.tokenizer(source), read_to = tokenizer.position
  while tokenizer.next() is some(token) {
    read_to = tokenizer.position
    match token {
      :text(text) => add_text(edit current.children, text)
      :comment(text) => current.children.push(:comment(text))
      :start(tag) => {
        element = Element { name: tag.name, attributes: Map.of_pairs(tag.attributes) }
        if tag.is_self_closing or html.is_void(tag.name) {
          current.children.push(:element(element))
        } else {
          ancestors.push(replace(edit current, element))
        }
      }
      :end(name) => {
        if name != current.name {
          line = source.bytes[..tokenizer.position].count(byte => byte == '\n') + 1
          fail :unexpected_end(name, line)
        }

        parent = ancestors.pop() else panic("an end tag has a name")
        closed = replace(edit current, parent)
        current.children.push(:element(closed))
      }
    }
  }

  if source.bytes[read_to..].has('<') { fail :unfinished_tag }
  if not ancestors.is_empty() { fail :unclosed(current.name) }
  current.children
}

// The tokenizer may deliver one text in several pieces.
fn add_text(edit siblings: List<Node>, text: Str) {
  if edit siblings.last() is some(:text(earlier)) {
    earlier.add(text)
  } else {
    siblings.push(:text(text))
  }
}
