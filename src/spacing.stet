// Decides which of a document's spaces count, from the role of each thing in it.

// What a space finds when it looks toward a neighbor.
pub type Side = word | line_edge | nothing

// `front` faces what comes before, and `back` faces what comes after.
pub table Role       | front: Side | back: Side {
  space              | :nothing    | :nothing
  inline_tag         | :nothing    | :nothing
  word               | :word       | :word
  block_tag          | :line_edge  | :line_edge
  inline_block_start | :word       | :line_edge
  inline_block_end   | :line_edge  | :word
}

// Says whether two words have only spaces and inline tags between them.
pub spec fn are_neighbors(roles: [Role], first: Int, second: Int) -> Bool {
  0 <= first < second < roles.size
    and roles[first].back == :word
    and roles[second].front == :word
    and every at in first + 1..second { roles[at] is :space | :inline_tag }
}

// Says whether a position is between two neighboring words, with no other space before it there.
spec fn is_first_space(roles: [Role], gap: Int) -> Bool {
  any first in 0..gap, second in gap + 1..roles.size {
    are_neighbors(roles, first, second) and has_no_space(roles, first + 1, gap)
  }
}

spec fn has_no_space(roles: [Role], start: Int, end: Int) -> Bool {
  every at, role in roles {
    if start <= at < end { role != :space }
  }
}

// Says of each role whether it stays. Of the spaces between two words, only the first does.
pub fn survivors(roles: [Role]) -> List<Bool> {
  claim result.size == roles.size
  claim every at, role in roles { role == :space or result[at] }

  // Words that were apart never run together.
  claim every first in 0..roles.size, second in 0..roles.size, gap in first + 1..second {
    if are_neighbors(roles, first, second) and roles[gap] == :space {
      any at in first + 1..second { roles[at] == :space and result[at] }
    }
  }

  // No other space stays.
  claim every gap, role in roles {
    if role == :space and result[gap] { is_first_space(roles, gap) }
  }

  var stays = roles.map(role => role != :space)
  var is_after_word = false, pending: Size? = none
  spec var latest = -1  // The last role so far that is neither a space nor an inline tag.
  for at, role in roles {
    invariant -1 <= latest < at and (latest == -1 or roles[latest].back != :nothing)
    invariant every i in latest + 1..at { roles[i] is :space | :inline_tag }
    invariant (is_after_word or pending is not none)
      == (latest >= 0 and roles[latest].back == :word)
    invariant if is_after_word { has_no_space(roles, latest + 1, at) }
    invariant if pending is some(gap) {
      latest < gap < at and roles[gap] == :space and has_no_space(roles, latest + 1, gap)
    }

    invariant every first in 0..at, second in 0..at, gap in first + 1..second {
      if are_neighbors(roles, first, second) and roles[gap] == :space {
        any i in first + 1..second { roles[i] == :space and stays[i] }
      }
    }

    if role == :space {
      if is_after_word { pending = at }
      is_after_word = false
    } else if role != :inline_tag {
      if pending is some(space) and role.front == :word { stays[space] = true }

      spec latest = at
      pending = none
      is_after_word = role.back == :word
    }
  }

  stays
}
