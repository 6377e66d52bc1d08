// Decides which children of two elements correspond. This shapes the report, and has no say in
// whether the documents are equivalent.

import diff
import ./profile { Tag }
import ./token { Content, Item, Symbol, Token, items_of }

// A position in each of two lists of items.
pub data Pair { left: Size, right: Size }

// The reasons to pair two items, strongest first. Spaces come last, since they're all alike and
// would pull the rest out of line.
type Likeness =
  | identical
  | name_and_contents
  | tag
  | name
  | contents
  | flattened_contents
  | same_space
  | space

// Two items have a likeness if their keys for it are equal.
data Features {
  head: Content?,
  body: List<read Symbol> = [],
  unstyled: List<read Content> = [],
  style: List<Tag> = [],
}

// The symbols are borrowed, since copying them at each level would take most of a search.
fn body_of(tokens: [Token]) -> List<read Symbol> {
  var body = List<read Symbol>()
  body.reserve(tokens.size)
  for token in tokens { body.push(token.symbol) }
  body
}

// Returns pairs that rise on both sides, and that include `anchors`, which have to rise too.
pub fn in_order(left: [Item], right: [Item], take anchors: List<Pair> = []) -> List<Pair> {
  var pairs = anchors
  for likeness in Likeness.all {
    var refined = List<Pair>(), start = Pair { left: 0, right: 0 }
    for pair in pairs {
      refined.append(pair_rest(left[..pair.left], right[..pair.right], start, likeness))
      refined.push(pair)
      start = Pair { left: pair.left + 1, right: pair.right + 1 }
    }

    refined.append(pair_rest(left, right, start, likeness))
    pairs = refined
  }

  pairs
}

// Pairs the elements wherever they are. No element is in two pairs.
pub fn in_any_order(left: [Item], right: [Item]) -> List<Pair> {
  var pairs = List<Pair>()
  var free_left = element_positions(left), free_right = element_positions(right)
  for likeness in Likeness.all {
    var waiting = Map<Features, Deque<Size>>()
    for at in free_right {
      if key_of(right[at], likeness) is some(key) {
        waiting.get_or_insert(key, Deque()).push_back(at)
      }
    }

    var unpaired = List<Size>(), taken = Set<Size>()
    for at in free_left {
      if key_of(left[at], likeness) is some(key)
          and edit waiting.get(key) is some(queue)
          and queue.pop_front() is some(partner) {
        pairs.push(Pair { left: at, right: partner })
        taken.add(partner)
      } else {
        unpaired.push(at)
      }
    }

    free_left = unpaired
    free_right.retain(at => not taken.has(at))
  }

  pairs
}

pub fn element_positions(items: [Item]) -> List<Size> {
  var positions = List<Size>()
  for at, item in items {
    if item.is_element() { positions.push(at) }
  }

  positions
}

// Pairs as many as it can of the items from `start` on, in order.
fn pair_rest(left: [Item], right: [Item], start: Pair, likeness: Likeness) -> List<Pair> {
  if start.left == left.size or start.right == right.size { return [] }

  (left_keys, left_positions) = keys_from(left, start.left, likeness)
  if left_keys.is_empty() { return [] }

  (right_keys, right_positions) = keys_from(right, start.right, likeness)
  var pairs = List<Pair>()
  for change in diff.items(left_keys, right_keys) {
    if change is :same(a, b) {
      pairs.push(Pair { left: left_positions[a], right: right_positions[b] })
    }
  }

  pairs
}

fn keys_from(items: [Item], start: Size, likeness: Likeness) -> (List<Features>, List<Size>) {
  var keys = List<Features>(), positions = List<Size>()
  for at in start..items.size {
    keys.push(key_of(items[at], likeness) else continue)
    positions.push(at)
  }

  (keys, positions)
}

// Returns none if the likeness doesn't apply to the item.
fn key_of(item: Item, likeness: Likeness) -> Features? {
  if item.is_formatting_child() { return key_of_formatting(item, likeness) }

  head = item.head().content
  if not item.is_element() { return key_of_text(item, likeness) }

  name = Content.start(Frozen.of(Tag { name: item.tag().name }))
  match likeness {
    :identical => Features { head: none, body: body_of(item.tokens) }
    :name_and_contents => Features { head: name, body: body_of(item.contents()) }
    :tag => Features { head }
    :name => Features { head: name }
    :contents if not item.contents().is_empty() => Features {
      head: none,
      body: body_of(item.contents()),
    }
    :flattened_contents if not item.contents().is_empty() => Features {
      head: none,
      body: flattened(item.contents()),
    }
    :contents | :flattened_contents | :same_space | :space => none
  }
}

// Puts any children that are formatting back as they'd be in an element that isn't unordered, so
// that a menu of links is still seen to be renamed if only one of its names is unordered.
fn flattened(contents: [Token]) -> List<read Symbol> {
  var children = items_of(contents), body = List<read Symbol>()
  if children.any(child => child.is_formatting_child()) { children.sort_by(child => child.entry()) }
  for child in children {
    body.append(body_of(if child.is_formatting_child() { child.contents() } else { child.tokens }))
  }

  body
}

// Formatting that's a child is only paired with another such child, and with any as a last resort.
fn key_of_formatting(item: Item, likeness: Likeness) -> Features? {
  var key = Features { head: :start(none) }
  match likeness {
    :identical => key.body = body_of(item.tokens)
    :name_and_contents => for token in item.contents() { key.unstyled.push(token.symbol.content) }
    :tag => key.style = shared_style(items_of(item.contents()))
    :name => key.style = [item.tag()]
    :contents => {}
    :flattened_contents | :same_space | :space => return none
  }

  key
}

// The tags that are around all of some items, however they're nested. A space may not show them.
fn shared_style(items: [Item]) -> List<Tag> {
  first = items.first_where(item => not item.is_space()) else items[0]
  var shared = copy first.head().style.value
  for item in items {
    if item.is_space() { continue }

    own = Set.of(item.head().style.value)
    shared.retain(tag => own.has(tag))
  }

  shared
}

// Text is paired whatever its style is, though a space prefers one that has the same.
fn key_of_text(item: Item, likeness: Likeness) -> Features? {
  match (item.is_space(), likeness) {
    (false, :identical) | (true, :space) => Features { head: item.head().content }
    (true, :same_space) => Features { head: none, body: body_of(item.tokens) }
    else => none
  }
}
