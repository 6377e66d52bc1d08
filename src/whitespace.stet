// Whitespace as HTML defines it. A no-break space is part of a word.

import ./reading { is_whitespace }

const spaces = ascii_set(" \t\n\r\u{c}")

// A word, or a run of whitespace, and the byte of its text where it starts.
pub data Piece { text: Str, offset: Size, is_space: Bool }

pub fn is_blank(text: Str) -> Bool { text.bytes.skip(0, spaces) == text.size }

pub fn words(text: Str) -> List<Str> { text.split_in(spaces).filter(word => not word.is_empty()) }

// Where the first word starts, or the end of a blank text.
pub fn words_start(text: Str) -> Size {
  claim result == (text.bytes.find_where(byte => not is_whitespace(byte)) else text.size)

  text.bytes.skip(0, spaces)
}

// Where the last word ends, or the start of a blank text.
pub fn words_end(text: Str) -> Size {
  claim result - 1 == (text.bytes.find_last_where(byte => not is_whitespace(byte)) else -1)

  last = text.bytes.find_last_where(byte => not spaces.has(byte)) else return 0
  last + 1
}

pub spec fn is_piece_of(piece: Piece, text: [u8]) -> Bool {
  end = piece.offset + piece.text.size
  piece.offset < end <= text.size
    and piece.text.bytes == text[piece.offset..end]
    and every byte in piece.text.bytes { is_whitespace(byte) == piece.is_space }
}

// Where the first `count` pieces end.
pub spec fn end_of(cut: [Piece], count: Int) -> Int {
  if 0 < count <= cut.size { cut[count - 1].offset + cut[count - 1].text.size } else { 0 }
}

// Cuts a text wherever whitespace starts or ends.
pub fn pieces(text: Str) -> List<Piece> {
  claim every at, piece in result {
    is_piece_of(piece, text) and piece.offset == end_of(result, at)
  }

  claim end_of(result, result.size) == text.size

  var found = List<Piece>(), offset: Size = 0
  while offset < text.size {
    invariant end_of(found, found.size) == offset and offset <= text.size

    is_space = spaces.has(text[offset])
    end = if is_space {
      text.bytes.skip(offset, spaces)
    } else {
      offset + (text.bytes[offset..].find_in(spaces) else (text.size - offset))
    }

    found.push(Piece { text: text[offset..end], offset, is_space })
    offset = end
  }

  found
}

expect words("\ta  b\u{a0}c\u{b}d\u{c}e\r\n") == ["a", "b\u{a0}c\u{b}d", "e"]

expect pieces("é \nb").map(piece => (piece.offset, piece.is_space))
  == [(0, false), (2, true), (4, false)]

test "the pieces make up the text" (text: Text) {
  expect pieces(text).map(piece => piece.text).join("") == text
  expect pieces(text).all(piece => piece.is_space == is_blank(piece.text))
}
