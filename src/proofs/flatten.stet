// Why flattening keeps a document's words, gaps and preserved whitespace.

part of flatten

// The first scope is the document's, and the rest are those of elements.
spec fn are_nested(scopes: [Scope]) -> Bool {
  every at, scope in scopes {
    if at > 0 {
      scope.entry is not none
    } else {
      scope.entry is none and scope.layout == :inline and not scope.is_preserving
    }
  }
}

spec fn walk_of(scopes: [Scope], tokens: [Token], profile: Profile) -> Walk {
  Walk { open: open_in(scopes), marks: marks_of(tokens, profile) }
}

spec fn open_in(scopes: [Scope]) -> [Open] {
  scope = scopes.last() else return []
  entry = scope.entry else return []
  open_in(scopes[..scopes.size - 1])
    + [Open { entry, layout: scope.layout, is_preserving: scope.is_preserving }]
}

proof fn text_reads_in_parts(marks: [Mark], first: [u8], second: [u8], is_preserving: Bool) {
  claim with_text(marks, first + second, is_preserving)
    == with_text(with_text(marks, first, is_preserving), second, is_preserving)
}

proof fn whitespace_is_one_gap(marks: [Mark], text: [u8]) {
  claim if text.size > 0 and every byte in text { is_whitespace(byte) } {
    with_text(marks, text, false) == with_gap(marks)
  }
}

proof fn word_is_kept(marks: [Mark], text: [u8]) {
  claim if every byte in text { not is_whitespace(byte) } {
    with_text(marks, text, false) == with_text(marks, text, true)
  }
}

proof fn piece_is_read(marks: [Mark], text: [u8], piece: Piece, is_preserving: Bool) {
  require is_piece_of(piece, text)

  spec before = with_text(marks, text[..piece.offset], is_preserving)

  claim with_text(marks, text[..piece.offset + piece.text.size], is_preserving)
    == if piece.is_space and not is_preserving {
      with_gap(before)
    } else {
      with_text(before, piece.text, true)
    }

  // The piece is read after the text before it, as one gap or as a word.
  text_reads_in_parts(marks, text[..piece.offset], piece.text, is_preserving)
  whitespace_is_one_gap(before, piece.text)
  word_is_kept(before, piece.text)
}

spec fn is_joined(first: Content, second: Content, joined: Content) -> Bool {
  match (first, second, joined) {
    (:word(a), :word(b), :word(both)) => both.bytes == a.bytes + b.bytes
    (:preserved_space(a), :preserved_space(b), :preserved_space(both)) =>
      both.bytes == a.bytes + b.bytes
    (:space, :space, :space) => true
    else => false
  }
}

proof fn joined_reads_alike(
  marks: [Mark],
  first: Content,
  second: Content,
  joined: Content,
  profile: Profile,
) {
  require is_joined(first, second, joined)

  claim with_content(marks, joined, profile)
    == with_content(with_content(marks, first, profile), second, profile)

  if first is :word(a) | :preserved_space(a) and second is :word(b) | :preserved_space(b) {
    text_reads_in_parts(marks, a, b, true)
  }
}

// The kept tokens before `at` are seen as all of them are. They may still lack a gap if the line is
// about to end, and a space that follows no word would add nothing.
spec fn keeps_up(kept: Sight, all: Sight, roles: [Role], at: Int) -> Bool {
  if kept.depth != all.depth or kept.skipped != all.skipped { return false }

  // Outside it, a fallback is a word, so nothing is left to settle there.
  if all.depth > 0 and all.skipped != :hidden {
    return all.skipped == :fallback and kept.marks == all.marks
  }

  (kept.marks == all.marks
      or (with_gap(kept.marks) == all.marks and not reaches_word(roles, at, all.depth)))
    and (with_gap(all.marks) == all.marks or follows_word(roles, at, all.depth))
}

proof fn token_keeps_up(
  kept: [Mark],
  all: [Mark],
  roles: [Role],
  stays: Bool,
  at: Int,
  token: Token,
  profile: Profile,
) {
  require 0 <= at < roles.size, roles[at] == token.role, has_true_role(token, profile)
  require stays
    == (token.role != :space or (follows_word(roles, at, 0) and reaches_word(roles, at, 0)))

  spec content = token.symbol.content
  spec next_kept = if stays { with_content(kept, content, profile) } else { kept }
  spec next_all = with_content(all, content, profile)

  claim every unshown: List<Text> {
    if keeps_up(sight(kept, unshown), sight(all, unshown), roles, at) {
      keeps_up(sight(next_kept, unshown), sight(next_all, unshown), roles, at + 1)
    }
  } by {
    gap_is_seen(kept, unshown)
    gap_is_seen(all, unshown)
    if content is :word(text) | :preserved_space(text) {
      text_is_seen(kept, text, true, unshown)
      text_is_seen(all, text, true, unshown)
    }
  }
}
