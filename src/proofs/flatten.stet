// Why flattening keeps a document's words, gaps and preserved whitespace.

part of flatten

// The first scope is the document's, and the rest are those of elements.
spec fn are_nested(scopes: [Scope]) -> Bool {
  every at, scope in scopes {
    if at > 0 {
      scope.entry is not none
    } else {
      scope.entry is none and scope.layout == :inline and not scope.is_preserving
    }
  }
}

spec fn walk_of(scopes: [Scope], tokens: [Token], profile: Profile) -> Walk {
  Walk { open: open_in(scopes), marks: marks_of(tokens, profile) }
}

spec fn open_in(scopes: [Scope]) -> [Open] {
  scope = scopes.last() else return []
  entry = scope.entry else return []
  open_in(scopes[..scopes.size - 1])
    + [Open { entry, layout: scope.layout, is_preserving: scope.is_preserving }]
}

proof fn text_reads_in_parts(marks: [Mark], first: [u8], second: [u8], is_preserving: Bool) {
  claim with_text(marks, first + second, is_preserving)
    == with_text(with_text(marks, first, is_preserving), second, is_preserving)
}

proof fn whitespace_is_one_gap(marks: [Mark], text: [u8]) {
  claim if text.size > 0 and every byte in text { is_whitespace(byte) } {
    with_text(marks, text, false) == with_gap(marks)
  }
}

proof fn word_is_kept(marks: [Mark], text: [u8]) {
  claim if every byte in text { not is_whitespace(byte) } {
    with_text(marks, text, false) == with_text(marks, text, true)
  }
}

proof fn piece_is_read(marks: [Mark], text: [u8], piece: Piece, is_preserving: Bool) {
  require is_piece_of(piece, text)

  spec before = with_text(marks, text[..piece.offset], is_preserving)

  claim with_text(marks, text[..piece.offset + piece.text.size], is_preserving)
    == if piece.is_space and not is_preserving {
      with_gap(before)
    } else {
      with_text(before, piece.text, true)
    }

  prove text[..piece.offset + piece.text.size] == text[..piece.offset] + piece.text.bytes
  text_reads_in_parts(marks, text[..piece.offset], piece.text, is_preserving)
  whitespace_is_one_gap(before, piece.text)
  word_is_kept(before, piece.text)
}
