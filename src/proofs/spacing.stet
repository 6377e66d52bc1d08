// Why two neighboring words keep a space between them.

part of spacing

proof fn neighbors_keep_a_space(roles: [Role], first: Int, second: Int) {
  claim if are_neighbors(roles, first, second)
      and any gap in first + 1..second { roles[gap] == :space } {
    any at in first + 1..second {
      roles[at] == :space and follows_word(roles, at, 0) and reaches_word(roles, at, 0)
    }
  }

  if not are_neighbors(roles, first, second) { return }

  first_space_follows_word(roles, first, second, second)
  prove every at in first + 1..second { reaches_word(roles, at, 0) } by {
    spaces_reach_word(roles, first, second, at)
  }
}

proof fn first_space_follows_word(roles: [Role], first: Int, second: Int, end: Int) {
  require are_neighbors(roles, first, second), first < end <= second
  decreases end - first

  claim if any gap in first + 1..end { roles[gap] == :space } {
    any at in first + 1..end { roles[at] == :space and follows_word(roles, at, 0) }
  } else {
    follows_word(roles, end, 0)
  }

  if end > first + 1 { first_space_follows_word(roles, first, second, end - 1) }
}

proof fn spaces_reach_word(roles: [Role], first: Int, second: Int, at: Int) {
  require are_neighbors(roles, first, second), first < at <= second
  decreases second - at

  claim reaches_word(roles, at, 0)

  if at < second { spaces_reach_word(roles, first, second, at + 1) }
}
