// Why sorting unordered children loses nothing.

part of canonical

proof fn reordered_in_part(after: [Token], before: [Token], start: Int, end: Int) {
  require 0 <= start <= end <= before.size, after.size == before.size
  require identical(after[..start], before[..start]), identical(after[end..], before[end..])
  require is_permutation(after[start..end], before[start..end])

  claim is_permutation(after, before)
}

proof fn counted_by_item(items: [Item], token: Token) {
  claim tokens_in(items).count_of(token) == items.sum(item => item.tokens.count_of(token))
}

proof fn items_carry_tokens(after: [Item], before: [Item]) {
  require is_permutation(after, before)

  claim is_permutation(tokens_in(after), tokens_in(before))

  prove every token in tokens_in(after) + tokens_in(before) {
    tokens_in(after).count_of(token) == tokens_in(before).count_of(token)
  } by {
    // Each count is a sum over the items, so their order doesn't matter.
    counted_by_item(after, token)
  }
}

proof fn symbols_read_alike(tokens: [Token], profile: Profile) {
  claim read_out(tokens.map(token => token.symbol), profile) == marks_of(tokens, profile)
}

proof fn counted_in_text(marks: [Mark], text: [u8], byte: u8) {
  claim with_text(marks, text, true).count_of(:byte(byte))
    == marks.count_of(:byte(byte)) + text.count_of(byte)
}

spec fn count_in(token: Token, byte: u8) -> Int {
  match token.symbol.content {
    :word(text) | :preserved_space(text) => text.bytes.count_of(byte)
    :masked if byte == mask => 1
    else => 0
  }
}

proof fn counted_by_token(tokens: [Token], byte: u8, profile: Profile) {
  claim marks_of(tokens, profile).count_of(:byte(byte))
    == tokens.sum(token => count_in(token, byte))

  last = tokens.last() else return
  earlier = tokens[..tokens.size - 1]
  counted_by_token(earlier, byte, profile)
  if last.symbol.content is :word(text) | :preserved_space(text) {
    counted_in_text(marks_of(earlier, profile), text, byte)
  }
}

proof fn order_keeps_counts(after: [Token], before: [Token], profile: Profile) {
  require is_permutation(after, before)

  claim every byte: u8 {
    marks_of(after, profile).count_of(:byte(byte))
      == marks_of(before, profile).count_of(:byte(byte))
  } by {
    // Each count is a sum over the tokens, so their order doesn't matter.
    counted_by_token(after, byte, profile)
  }
}
