// Why flattening keeps a document's words, gaps and preserved whitespace.

part of flatten

// The first scope is the document's, and the rest are those of elements.
spec fn are_nested(scopes: [Scope]) -> Bool {
  every at, scope in scopes {
    if at > 0 {
      scope.entry is not none
    } else {
      scope.entry is none and scope.layout == :inline and not scope.is_preserving
    }
  }
}

spec fn walk_of(scopes: [Scope], tokens: [Token], profile: Profile) -> Walk {
  Walk { open: open_in(scopes), marks: marks_of(tokens, profile) }
}

spec fn open_in(scopes: [Scope]) -> [Open] {
  scope = scopes.last() else return []
  entry = scope.entry else return []
  open_in(scopes[..scopes.size - 1])
    + [Open { entry, layout: scope.layout, is_preserving: scope.is_preserving }]
}

proof fn text_reads_in_parts(marks: [Mark], first: [u8], second: [u8], is_preserving: Bool) {
  claim with_text(marks, first + second, is_preserving)
    == with_text(with_text(marks, first, is_preserving), second, is_preserving)
}

proof fn whitespace_is_one_gap(marks: [Mark], text: [u8]) {
  claim if text.size > 0 and every byte in text { is_whitespace(byte) } {
    with_text(marks, text, false) == with_gap(marks)
  }
}

proof fn word_is_kept(marks: [Mark], text: [u8]) {
  claim if every byte in text { not is_whitespace(byte) } {
    with_text(marks, text, false) == with_text(marks, text, true)
  }
}

proof fn piece_is_read(marks: [Mark], text: [u8], piece: Piece, is_preserving: Bool) {
  require is_piece_of(piece, text)

  spec before = with_text(marks, text[..piece.offset], is_preserving)

  claim with_text(marks, text[..piece.offset + piece.text.size], is_preserving)
    == if piece.is_space and not is_preserving {
      with_gap(before)
    } else {
      with_text(before, piece.text, true)
    }

  text_reads_in_parts(marks, text[..piece.offset], piece.text, is_preserving)
  whitespace_is_one_gap(before, piece.text)
  word_is_kept(before, piece.text)
}

spec fn is_joined(first: Content, second: Content, joined: Content) -> Bool {
  match (first, second, joined) {
    (:word(a), :word(b), :word(both)) => both.bytes == a.bytes + b.bytes
    (:preserved_space(a), :preserved_space(b), :preserved_space(both)) =>
      both.bytes == a.bytes + b.bytes
    (:space, :space, :space) => true
    else => false
  }
}

proof fn joined_reads_alike(
  marks: [Mark],
  first: Content,
  second: Content,
  joined: Content,
  profile: Profile,
) {
  require is_joined(first, second, joined)

  claim with_content(marks, joined, profile)
    == with_content(with_content(marks, first, profile), second, profile)

  if first is :word(a) | :preserved_space(a) and second is :word(b) | :preserved_space(b) {
    text_reads_in_parts(marks, a, b, true)
  }
}

// The last position before `end` that has neither a space nor an inline tag, or else -1.
spec fn latest(roles: [Role], end: Int) -> Int {
  require 0 <= end <= roles.size

  claim -1 <= result < end and (result == -1 or roles[result].back != :nothing)
  claim every at in result + 1..end { roles[at] is :space | :inline_tag }

  if end > 0 and roles[end - 1] is :space | :inline_tag { latest(roles, end - 1) } else { end - 1 }
}

// The kept tokens before `end` read as all of them do. After a word they may still lack a gap, as
// long as no space has stayed since then.
spec fn keeps_up(kept: [Mark], all: [Mark], roles: [Role], stays: [Bool], end: Int) -> Bool {
  require 0 <= end <= roles.size, stays.size == roles.size

  last = latest(roles, end)
  if last == -1 or roles[last].back != :word { return kept == all and with_gap(all) == all }

  has_space = any at in last + 1..end { roles[at] == :space }
  has_kept_space = any at in last + 1..end { roles[at] == :space and stays[at] }
  if has_space {
    with_gap(kept) == all and (kept == all or not has_kept_space)
  } else {
    kept == all
  }
}

proof fn token_keeps_up(
  kept: [Mark],
  all: [Mark],
  roles: [Role],
  stays: [Bool],
  at: Int,
  token: Token,
  profile: Profile,
) {
  require 0 <= at < roles.size, stays.size == roles.size, keeps_up(kept, all, roles, stays, at)
  require roles[at] == token.role, has_true_role(token, profile), token.role == :space or stays[at]
  require every gap in latest(roles, at) + 1..at {
    if are_neighbors(roles, latest(roles, at), at) and roles[gap] == :space {
      any i in latest(roles, at) + 1..at { roles[i] == :space and stays[i] }
    }
  }

  spec content = token.symbol.content

  claim keeps_up(
    if stays[at] { with_content(kept, content, profile) } else { kept },
    with_content(all, content, profile),
    roles,
    stays,
    at + 1,
  )
}
