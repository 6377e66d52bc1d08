// Decides which children of two elements correspond. This shapes the report, and has no say in
// whether the documents are equivalent.

import diff
import ./likeness { PairingKey, Round, key_of }
import ./token { Item }

// A position in each of two lists of items.
pub data Pair { left: Size, right: Size }

// Returns pairs that rise on both sides, and that include `anchors`, which have to rise too.
pub fn in_order(left: [Item], right: [Item], take anchors: List<Pair> = []) -> List<Pair> {
  var pairs = anchors
  for round in Round.all {
    var refined = List<Pair>(), start = Pair { left: 0, right: 0 }
    for pair in pairs {
      refined.append(pair_rest(left[..pair.left], right[..pair.right], start, round))
      refined.push(pair)
      start = Pair { left: pair.left + 1, right: pair.right + 1 }
    }

    refined.append(pair_rest(left, right, start, round))
    pairs = refined
  }

  pairs
}

// Pairs the elements wherever they are. No element is in two pairs.
pub fn in_any_order(left: [Item], right: [Item]) -> List<Pair> {
  var pairs = List<Pair>()
  var free_left = element_positions(left), free_right = element_positions(right)
  for round in Round.all {
    var waiting = Map<PairingKey, Deque<Size>>()
    for at in free_right {
      if key_of(right[at], round) is some(key) { waiting.get_or_insert(key, Deque()).push_back(at) }
    }

    var unpaired = List<Size>(), taken = Set<Size>()
    for at in free_left {
      if key_of(left[at], round) is some(key)
          and edit waiting.get(key) is some(queue)
          and queue.pop_front() is some(partner) {
        pairs.push(Pair { left: at, right: partner })
        taken.add(partner)
      } else {
        unpaired.push(at)
      }
    }

    free_left = unpaired
    free_right.retain(at => not taken.has(at))
  }

  pairs
}

pub fn element_positions(items: [Item]) -> List<Size> {
  var positions = List<Size>()
  for at, item in items {
    if item.is_element() { positions.push(at) }
  }

  positions
}

// Pairs as many as it can of the items from `start` on, in order.
fn pair_rest(left: [Item], right: [Item], start: Pair, round: Round) -> List<Pair> {
  if start.left == left.size or start.right == right.size { return [] }

  (left_keys, left_positions) = keys_from(left, start.left, round)
  if left_keys.is_empty() { return [] }

  (right_keys, right_positions) = keys_from(right, start.right, round)
  var pairs = List<Pair>()
  for change in diff.items(left_keys, right_keys) {
    if change is :same(a, b) {
      pairs.push(Pair { left: left_positions[a], right: right_positions[b] })
    }
  }

  pairs
}

fn keys_from(items: [Item], start: Size, round: Round) -> (List<PairingKey>, List<Size>) {
  var keys = List<PairingKey>(), positions = List<Size>()
  for at in start..items.size {
    keys.push(key_of(items[at], round) else continue)
    positions.push(at)
  }

  (keys, positions)
}
