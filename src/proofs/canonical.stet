// Why sorting unordered children loses nothing.

part of canonical

proof fn reordered_in_part(after: [Token], before: [Token], start: Int, end: Int) {
  require 0 <= start <= end <= before.size, after.size == before.size
  require identical(after[..start], before[..start]), identical(after[end..], before[end..])
  require is_permutation(after[start..end], before[start..end])

  claim is_permutation(after, before)

  prove identical(after, after[..start] + after[start..end] + after[end..])
  prove identical(before, before[..start] + before[start..end] + before[end..])
}

proof fn counted_by_item(items: [Item], token: Token) {
  claim tokens_in(items).count_of(token) == items.sum(item => item.tokens.count_of(token))
}

proof fn items_carry_tokens(after: [Item], before: [Item]) {
  require is_permutation(after, before)

  claim is_permutation(tokens_in(after), tokens_in(before))

  prove every token in tokens_in(after) + tokens_in(before) {
    tokens_in(after).count_of(token) == tokens_in(before).count_of(token)
  } by {
    counted_by_item(after, token)
    counted_by_item(before, token)
    permutation_sum(after, before, item => item.tokens.count_of(token))
  }
}
