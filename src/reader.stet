// Reads HTML into a tree that is nested exactly as it was written.

import html
import ./tree { Element, Node }

// A browser would repair these, but a repair could hide the very bug that a test is looking for.
pub type ParseError = unclosed(name: Text) | unexpected_end(name: Text, line: Int) | unfinished_tag

pub ParseError is Shown {
  fn text(self) -> Text {
    match self {
      :unclosed(name) => "<{name}> is never closed"
      :unexpected_end(name, line) => "</{name}> on line {line} doesn't close the innermost element"
      :unfinished_tag => "the source ends inside a tag"
    }
  }
}

pub fn parse_html(source: Str) -> List<Node> fails ParseError {
  var reader = Reader { source }
  var has_more = reader.read(source)
  while has_more { has_more = reader.resume() }

  // The tokenizer has no token for a tag that's cut off, or for </>, which means nothing.
  if source[reader.read_to..].replace("</>", "").has('<') { fail :unfinished_tag }
  if not reader.ancestors.is_empty() { fail :unclosed(reader.current.name) }
  reader.current.children
}

type Reader {
  source: Str,
  read_to: Size = 0,  // Where the last token ended.
  // The outermost element stands for the document, and has a name that no end tag can have.
  current: Element = Element { name: "" },
  ancestors: List<Element> = [],
  // The open elements' start tags as they were written, from the outermost <svg> or <math> on.
  foreign_tags: List<Text> = [],
}

// Reads the rest of the source, which follows the first `skipped` bytes of `text`. Returns true if
// it had to stop, as only a new tokenizer won't take all that follows <script/> for a script.
fn Reader.read(edit self, text: Str, skipped: Size = 0) -> Bool fails ParseError {
  var tokenizer = html.tokenizer(text)
  offset = @read_to - skipped
  while tokenizer.next() is some(token) {
    if tokenizer.position <= skipped { continue }

    start = replace(edit @read_to, offset + tokenizer.position)
    match token {
      :text(characters) => add_text(edit @current.children, characters)
      :comment(characters) => @current.children.push(:comment(characters))
      :start(tag) => {
        @open(tag, start)
        if tag.is_self_closing and not tag.foreign and holds_only_text(tag.name) { return true }
      }
      :end(name) => @close(name)
    }
  }

  false
}

const byte_order_mark = "\u{feff}"

// Reads on with a new tokenizer.
fn Reader.resume(edit self) -> Bool fails ParseError {
  // It would drop this character, which only means nothing at the very start.
  while @source[@read_to..].starts_with(byte_order_mark) {
    add_text(edit @current.children, byte_order_mark)
    @read_to += byte_order_mark.size
  }

  rest = @source[@read_to..]
  if @foreign_tags.is_empty() { return @read(rest) }

  // It only knows that it's inside SVG or MathML if it has seen the tags.
  reopened = @foreign_tags.join("")
  @read(reopened + rest, reopened.size)
}

fn Reader.open(edit self, tag: html.Tag, start: Size) {
  element = Element { name: tag.name, attributes: Map.of_pairs(tag.attributes) }
  if tag.is_self_closing or (html.is_void(tag.name) and not tag.foreign) {
    return @current.children.push(:element(element))
  }

  @ancestors.push(replace(edit @current, element))
  if tag.name is "svg" | "math" or not @foreign_tags.is_empty() {
    @foreign_tags.push(@source[start..@read_to])
  }
}

fn Reader.close(edit self, name: Str) fails ParseError {
  if name != @current.name {
    line = @source.bytes[..@read_to].count(byte => byte == '\n') + 1
    fail :unexpected_end(name, line)
  }

  parent = @ancestors.pop() else panic("an end tag has a name")
  closed = replace(edit @current, parent)
  @current.children.push(:element(closed))
  _ = @foreign_tags.pop()
}

fn holds_only_text(name: Str) -> Bool {
  name is "iframe" | "noembed" | "noframes" | "plaintext" | "script" | "style" | "textarea"
    | "title" | "xmp"
}

// The tokenizer may deliver one text in several pieces.
fn add_text(edit siblings: List<Node>, text: Str) {
  if edit siblings.last() is some(:text(earlier)) {
    earlier.add(text)
  } else {
    siblings.push(:text(text))
  }
}
