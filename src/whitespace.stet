// Whitespace as HTML defines it. A no-break space is part of a word.

const spaces = ascii_set(" \t\n\r\u{c}")

// A word, or a run of whitespace, and the byte of its text where it starts.
pub data Piece { text: Str, offset: Size, is_space: Bool }

pub fn is_blank(text: Str) -> Bool { text.bytes.skip(0, spaces) == text.size }

pub fn words(text: Str) -> List<Str> { text.split_in(spaces).filter(word => not word.is_empty()) }

// Cuts a text wherever whitespace starts or ends.
pub fn pieces(text: Str) -> List<Piece> {
  var found = List<Piece>(), offset: Size = 0
  while offset < text.size {
    is_space = spaces.has(text[offset])
    end = if is_space {
      text.bytes.skip(offset, spaces)
    } else {
      offset + (text.bytes[offset..].find_in(spaces) else (text.size - offset))
    }

    found.push(Piece { text: text[offset..end], offset, is_space })
    offset = end
  }

  found
}

expect words("\ta  b\u{a0}c\u{b}d\u{c}e\r\n") == ["a", "b\u{a0}c\u{b}d", "e"]

expect pieces("é \nb").map(piece => (piece.offset, piece.is_space))
  == [(0, false), (2, true), (4, false)]

test "the pieces make up the text" (text: Text) {
  expect pieces(text).map(piece => piece.text).join("") == text
  expect pieces(text).all(piece => piece.is_space == is_blank(piece.text))
}
