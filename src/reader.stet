// Reads HTML into a tree that is nested exactly as it was written.

import html
import ./tree { Element, Node }

// A browser would repair these, but a repair could hide the very bug that a test is looking for.
pub type ParseError =
  | unclosed(name: Text)
  | unexpected_end(name: Text, line: Int)
  | unfinished_tag
  | self_closed(name: Text, line: Int)

pub ParseError is Shown {
  fn text(self) -> Text {
    match self {
      :unclosed(name) => "<{name}> is never closed"
      :unexpected_end(name, line) => "</{name}> on line {line} doesn't close the innermost element"
      :unfinished_tag => "the source ends inside a tag"
      :self_closed(name, line) =>
        "<{name}/> on line {line} needs an end tag, or a browser takes what follows for its text"
    }
  }
}

pub fn parse_html(source: Str) -> List<Node> fails ParseError {
  var reader = Reader { source }
  reader.read()

  // The tokenizer has no token for a tag that's cut off, or for </>, which means nothing.
  if source[reader.read_to..].replace("</>", "").has('<') { fail :unfinished_tag }
  if not reader.ancestors.is_empty() { fail :unclosed(reader.current.name) }
  reader.current.children
}

type Reader {
  source: Str,
  read_to: Size = 0,  // Where the last token ended.
  // The outermost element stands for the document, and has a name that no end tag can have.
  current: Element = Element { name: "" },
  ancestors: List<Element> = [],
}

fn Reader.read(edit self) fails ParseError {
  var tokenizer = html.tokenizer(@source)
  while tokenizer.next() is some(token) {
    @read_to = tokenizer.position
    match token {
      :text(characters) => add_text(edit @current.children, characters)
      :comment(characters) => @current.children.push(:comment(characters))
      :start(tag) => @open(tag)
      :end(name) => @close(name)
    }
  }
}

fn Reader.open(edit self, tag: html.Tag) fails ParseError {
  if tag.is_self_closing and not tag.foreign and holds_only_text(tag.name) {
    fail :self_closed(tag.name, @line())
  }

  element = Element { name: tag.name, attributes: Map.of_pairs(tag.attributes) }
  if tag.is_self_closing or (html.is_void(tag.name) and not tag.foreign) {
    return @current.children.push(:element(element))
  }

  @ancestors.push(replace(edit @current, element))
}

fn Reader.close(edit self, name: Str) fails ParseError {
  if name != @current.name { fail :unexpected_end(name, @line()) }

  parent = @ancestors.pop() else panic("an end tag has a name")
  closed = replace(edit @current, parent)
  @current.children.push(:element(closed))
}

fn Reader.line(self) -> Int { @source.bytes[..@read_to].count(byte => byte == '\n') + 1 }

fn holds_only_text(name: Str) -> Bool {
  name is "iframe" | "noembed" | "noframes" | "plaintext" | "script" | "style" | "textarea"
    | "title" | "xmp"
}

// The tokenizer may deliver one text in several pieces.
fn add_text(edit siblings: List<Node>, text: Str) {
  if edit siblings.last() is some(:text(earlier)) {
    earlier.add(text)
  } else {
    siblings.push(:text(text))
  }
}
