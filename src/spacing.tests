fn kept_spaces(roles: [Role]) -> List<Int> {
  var kept = List<Int>()
  for at, stays in survivors(roles) {
    if stays and roles[at] == :space { kept.push(at) }
  }

  kept
}

test "only the first space between two words stays" {
  expect kept_spaces([:word, :inline_tag, :space, :inline_tag, :space, :word]) == [2]
}

test "spaces go at the edges of a document or a block" {
  expect kept_spaces([:space, :word, :space, :block_tag, :space, :word, :space]) == []
}

test "an inline block keeps the spaces outside it" {
  expect kept_spaces([:word, :space, :inline_block_start, :space, :word]) == [1]
  expect kept_spaces([:word, :space, :inline_block_end, :space, :word]) == [3]
}

test "a fallback is a word to the spaces outside it, and lets those inside it see out" {
  expect kept_spaces([:word, :space, :fallback_start, :space, :word]) == [1]
  expect kept_spaces([:word, :fallback_start, :space, :word]) == [2]
  expect kept_spaces([:word, :space, :fallback_end, :space, :word]) == [1, 3]
  expect kept_spaces([:fallback_start, :space, :word, :space, :fallback_end]) == []
}

test "spaces outside a hidden element pass over it, and those inside it stop at its tags" {
  element: List<Role> = [:hidden_start, :space, :word, :space, :word, :space, :hidden_end]
  expect kept_spaces([Role.word, :space] + element + [:space, :word]) == [1, 5]
  expect kept_spaces(element + [:space, :word, :space] + element) == [3, 13]
}
