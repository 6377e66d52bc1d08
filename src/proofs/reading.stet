// How what a reader sees follows from the marks.

part of reading

pub proof fn gap_is_seen(marks: [Mark], unshown: Set<Text>) {
  claim identical(sight(with_gap(marks), unshown), sight(marks, unshown).after(:gap, unshown))
}

pub proof fn text_is_seen(marks: [Mark], text: [u8], unshown: Set<Text>) {
  spec before = sight(marks, unshown)

  claim identical(
    sight(with_text(marks, text, true), unshown),
    if before.depth > 0 {
      before
    } else {
      Sight { ..before, marks: with_text(before.marks, text, true) }
    },
  )

  if text.size > 0 { text_is_seen(marks, text[..text.size - 1], unshown) }
}

pub proof fn all_bytes_are_seen(marks: [Mark]) {
  claim sight(marks, Set()).depth == 0
  claim every byte: u8 {
    sight(marks, Set()).marks.count_of(:byte(byte)) == marks.count_of(:byte(byte))
  }

  if marks.size > 0 { all_bytes_are_seen(marks[..marks.size - 1]) }
}
