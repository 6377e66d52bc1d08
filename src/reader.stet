// Reads HTML into a tree that is nested exactly as it was written.

import html
import ./tree { Element, Node }

// A browser would repair these, but a repair could hide the very bug that a test is looking for.
pub type ParseError = unclosed(name: Text) | unexpected_end(name: Text, line: Int) | unfinished_tag

pub ParseError is Shown {
  fn text(self) -> Text {
    match self {
      :unclosed(name) => "<{name}> is never closed"
      :unexpected_end(name, line) => "</{name}> on line {line} doesn't close the innermost element"
      :unfinished_tag => "the source ends inside a tag"
    }
  }
}

pub fn parse_html(source: Str) -> List<Node> fails ParseError {
  // The outermost element stands for the document, and has a name that no end tag can have.
  var current = Element { name: "" }, ancestors = List<Element>()
  var scanner = Scanner { source, tokenizer: html.tokenizer(source) }
  while scanner.next() is some(token) {
    match token {
      :text(text) => add_text(edit current.children, text)
      :comment(text) => current.children.push(:comment(text))
      :start(tag) => {
        element = Element { name: tag.name, attributes: Map.of_pairs(tag.attributes) }
        if tag.is_self_closing or html.is_void(tag.name) {
          current.children.push(:element(element))
        } else {
          ancestors.push(replace(edit current, element))
        }
      }
      :end(name) => {
        if name != current.name {
          line = source.bytes[..scanner.read_to].count(byte => byte == '\n') + 1
          fail :unexpected_end(name, line)
        }

        parent = ancestors.pop() else panic("an end tag has a name")
        closed = replace(edit current, parent)
        current.children.push(:element(closed))
      }
    }
  }

  if source.bytes[scanner.read_to..].has('<') { fail :unfinished_tag }
  if not ancestors.is_empty() { fail :unclosed(current.name) }
  current.children
}

// The tokenizer reads the source from `start` on, and `read_to` is where the last token ended.
type Scanner { source: Str, tokenizer: html.Tokenizer, start: Size = 0, read_to: Size = 0 }

const byte_order_mark = "\u{feff}"

// Only a new tokenizer can be kept from reading all that follows <script/> as the script's text.
fn Scanner.next(edit self) -> html.Token? {
  // A new one would drop this character, which only means nothing at the very start.
  if @start > 0 and @read_to == @start and @source[@start..].starts_with(byte_order_mark) {
    @read_to += byte_order_mark.size
    return :text(byte_order_mark)
  }

  token = try @tokenizer.next()
  @read_to = @start + @tokenizer.position
  if token is :start(tag)
      and tag.is_self_closing
      and not tag.foreign
      and holds_only_text(tag.name) {
    @start = @read_to
    @tokenizer = html.tokenizer(@source[@start..])
  }

  token
}

fn holds_only_text(name: Str) -> Bool {
  name is "iframe" | "noembed" | "noframes" | "plaintext" | "script" | "style" | "textarea"
    | "title" | "xmp"
}

// The tokenizer may deliver one text in several pieces.
fn add_text(edit siblings: List<Node>, text: Str) {
  if edit siblings.last() is some(:text(earlier)) {
    earlier.add(text)
  } else {
    siblings.push(:text(text))
  }
}
