// Decides which of a document's spaces count, from the role of each thing in it.

// What a space finds when it looks toward a neighbor.
pub type Side = word | line_edge | nothing

// `front` faces what comes before, and `back` faces what comes after.
pub table Role       | front: Side | back: Side {
  space              | :nothing    | :nothing
  inline_tag         | :nothing    | :nothing
  word               | :word       | :word
  block_tag          | :line_edge  | :line_edge
  inline_block_start | :word       | :line_edge
  inline_block_end   | :line_edge  | :word
  fallback_start     | :word       | :nothing
  fallback_end       | :nothing    | :word
}

// Says whether two words have only spaces and inline tags between them.
pub spec fn are_neighbors(roles: [Role], first: Int, second: Int) -> Bool {
  0 <= first < second < roles.size
    and roles[first].back == :word
    and roles[second].front == :word
    and every at in first + 1..second { roles[at] is :space | :inline_tag }
}

// Says whether a space at a position would be the first one after a word.
pub spec fn follows_word(roles: [Role], at: Int) -> Bool {
  role = roles.get(at - 1) else return false
  if role == :space { return false }

  if role.back == :nothing { follows_word(roles, at - 1) } else { role.back == :word }
}

// Says whether the next thing from a position on is a word, whatever spaces come first.
pub spec fn reaches_word(roles: [Role], at: Int) -> Bool {
  decreases roles.size - at

  role = roles.get(at) else return false
  if role.front == :nothing { reaches_word(roles, at + 1) } else { role.front == :word }
}

// Says of each role whether it stays. Of the spaces between two words, only the first does.
pub fn survivors(roles: [Role]) -> List<Bool> {
  claim result.size == roles.size
  claim every at, role in roles { role == :space or result[at] }

  // Words that were apart never run together.
  claim every first in 0..roles.size, second in 0..roles.size, gap in first + 1..second {
    if are_neighbors(roles, first, second) and roles[gap] == :space {
      any at in first + 1..second { roles[at] == :space and result[at] }
    }
  }

  // The first space between two words stays, and no other does.
  claim every at, role in roles {
    if role == :space {
      result[at] == (follows_word(roles, at) and reaches_word(roles, at))
    }
  }

  var stays = List.filled(roles.size, true)
  var is_after_word = false
  for at, role in roles {
    if role == :space {
      stays[at] = is_after_word
      is_after_word = false
    } else if role.back != :nothing {
      is_after_word = role.back == :word
    }
  }

  var is_before_word = false
  for at, role in reverse roles {
    if role == :space {
      stays[at] = stays[at] and is_before_word
    } else if role.front != :nothing {
      is_before_word = role.front == :word
    }
  }

  stays
}
