// Works out what happened to the children of two elements that correspond.

import ./pairing { Pair }
import ./token { Item }

// On the side that lacks something, the position is where it would go.
pub type Edit =
  | text(start: Pair, end: Pair)
  | paired(Pair)  // Two elements correspond, and may differ inside.
  | removed(Pair)
  | added(Pair)

pub fn in_order(left: [Item], right: [Item], take anchors: List<Pair> = []) -> List<Edit> {
  var script = Script { left, right }
  for pair in pairing.in_order(left, right, anchors) {
    script.skip_unpaired(pair)
    script.take_pair()
  }

  script.skip_unpaired(Pair { left: left.size, right: right.size })
  script.edits
}

// Text is compared with the text that follows as many elements on the other side. A missing
// element has no place of its own, so it would go at the end.
pub fn in_any_order(left: [Item], right: [Item]) -> List<Edit> {
  left_slots = pairing.element_positions(left)
  right_slots = pairing.element_positions(right)
  anchors = List.filled_by(min(left_slots.size, right_slots.size), slot => Pair {
    left: left_slots[slot],
    right: right_slots[slot],
  })

  var edits = in_order(left, right, anchors).filter(each => each is :text(_, _))

  var paired_left = Set<Size>(), paired_right = Set<Size>()
  for pair in pairing.in_any_order(left, right) {
    edits.push(:paired(pair))
    paired_left.add(pair.left)
    paired_right.add(pair.right)
  }

  for at in left_slots {
    if not paired_left.has(at) { edits.push(:removed(Pair { left: at, right: right.size })) }
  }

  for at in right_slots {
    if not paired_right.has(at) { edits.push(:added(Pair { left: left.size, right: at })) }
  }

  edits
}

// The edits for the items before `at`.
type Script {
  left: [Item],
  right: [Item],
  at: Pair = Pair { left: 0, right: 0 },
  edits: List<Edit> = [],
}

fn Script.take_pair(edit self) {
  next = Pair { left: @at.left + 1, right: @at.right + 1 }
  if @left[@at.left].is_element() {
    @edits.push(:paired(@at))
  } else if @left[@at.left].head() != @right[@at.right].head() {
    @replace_text(next)
  }

  @at = next
}

fn Script.skip_unpaired(edit self, end: Pair) {
  while @at != end {
    text_end = Pair {
      left: end_of_text(@left[..end.left], @at.left),
      right: end_of_text(@right[..end.right], @at.right),
    }

    if text_end != @at {
      @replace_text(text_end)
      @at = text_end
    } else if @at.left < end.left {
      @edits.push(:removed(@at))
      @at.left += 1
    } else {
      @edits.push(:added(@at))
      @at.right += 1
    }
  }
}

// Changes that have at most a space between them are reported as one.
fn Script.replace_text(edit self, end: Pair) {
  var start = @at
  if @edits.last() is some(:text(earlier_start, earlier_end))
      and @left[earlier_end.left..start.left].all(item => item.is_space()) {
    start = earlier_start
    _ = @edits.pop()
  }

  @edits.push(:text(start, end))
}

fn end_of_text(items: [Item], start: Size) -> Size {
  if items[start..].find_where(item => item.is_element()) is some(count) {
    start + count
  } else {
    items.size
  }
}
