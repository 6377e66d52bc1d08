// Decides which of a document's spaces count, from the role of each thing in it.

part proofs/spacing

// What a space finds when it looks toward a neighbor.
pub type Side = word | line_edge | nothing

// `front` faces what comes before, and `back` faces what comes after. A space outside a hidden
// element also passes over all that's between its tags.
pub table Role       | front: Side | back: Side {
  space              | :nothing    | :nothing
  inline_tag         | :nothing    | :nothing
  word               | :word       | :word
  block_tag          | :line_edge  | :line_edge
  inline_block_start | :word       | :line_edge
  inline_block_end   | :line_edge  | :word
  hidden_start       | :nothing    | :line_edge
  hidden_end         | :line_edge  | :nothing
  fallback_start     | :word       | :nothing
  fallback_end       | :nothing    | :word
}

// Says whether two words have only spaces and inline tags between them.
pub spec fn are_neighbors(roles: [Role], first: Int, second: Int) -> Bool {
  0 <= first < second < roles.size
    and roles[first].back == :word
    and roles[second].front == :word
    and every at in first + 1..second { roles[at] is :space | :inline_tag }
}

// Says whether a space at a position would be the first one after a word. The search starts `depth`
// levels inside a hidden element that it's passing over.
pub spec fn follows_word(roles: [Role], at: Int, depth: Int) -> Bool {
  role = roles.get(at - 1) else return false
  match role {
    :hidden_end => follows_word(roles, at - 1, depth + 1)
    :hidden_start => depth > 0 and follows_word(roles, at - 1, depth - 1)
    :space if depth == 0 => false
    _ if depth > 0 or role.back == :nothing => follows_word(roles, at - 1, depth)
    else => role.back == :word
  }
}

// Says whether the next thing from a position on is a word, whatever spaces come first.
pub spec fn reaches_word(roles: [Role], at: Int, depth: Int) -> Bool {
  decreases roles.size - at

  role = roles.get(at) else return false
  match role {
    :hidden_start => reaches_word(roles, at + 1, depth + 1)
    :hidden_end => depth > 0 and reaches_word(roles, at + 1, depth - 1)
    _ if depth > 0 or role.front == :nothing => reaches_word(roles, at + 1, depth)
    else => role.front == :word
  }
}

// Says of each role whether it stays. Of the spaces between two words, only the first does.
pub fn survivors(roles: [Role]) -> List<Bool> {
  claim result.size == roles.size
  claim every at, role in roles { role == :space or result[at] }

  // Words that were apart never run together.
  claim every first in 0..roles.size, second in 0..roles.size, gap in first + 1..second {
    if are_neighbors(roles, first, second) and roles[gap] == :space {
      any at in first + 1..second { roles[at] == :space and result[at] }
    }
  } by {
    neighbors_keep_a_space(roles, first, second)
  }

  // The first space between two words stays, and no other does.
  claim every at, role in roles {
    if role == :space {
      result[at] == (follows_word(roles, at, 0) and reaches_word(roles, at, 0))
    }
  }

  var stays = List.filled(roles.size, true), behind = Lookout {}, ahead = Lookout {}
  for at, role in roles {
    invariant behind.sees_word == follows_word(roles, at, 0)
    invariant every i, sees_word in behind.outside {
      sees_word == follows_word(roles, at, behind.outside.size - i)
    }

    match role {
      :space => stays[at] = replace(edit behind.sees_word, false)
      :hidden_start => behind.enter_hidden()
      :hidden_end => behind.leave_hidden()
      else => behind.pass(role.back)
    }
  }

  for at, role in reverse roles {
    invariant ahead.sees_word == reaches_word(roles, at, 0)
    invariant every i, sees_word in ahead.outside {
      sees_word == reaches_word(roles, at, ahead.outside.size - i)
    }

    invariant every i, each in roles {
      stays[i]
        == (each != :space or (follows_word(roles, i, 0) and (i < at or reaches_word(roles, i, 0))))
    }

    match role {
      :space => stays[at] = stays[at] and ahead.sees_word
      :hidden_end => ahead.enter_hidden()
      :hidden_start => ahead.leave_hidden()
      else => ahead.pass(role.front)
    }
  }

  stays
}

// What a space would see in one direction, here and just outside each hidden element that it's in.
type Lookout { sees_word: Bool = false, outside: List<Bool> = [] }

fn Lookout.pass(edit self, side: Side) {
  if side != :nothing { @sees_word = side == :word }
}

fn Lookout.enter_hidden(edit self) { @outside.push(replace(edit @sees_word, false)) }

fn Lookout.leave_hidden(edit self) {
  @sees_word = @outside.pop() else panic("the tags of a tree are balanced")
}
