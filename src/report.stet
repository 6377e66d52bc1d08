// Finds the differences between two documents.

import ./canonical { canonical_tokens, meaning }
import ./difference { Change, Difference, Run }
import ./edits
import ./likeness
import ./location { Location, Locator }
import ./outline { Origin }
import ./pairing { Pair }
import ./profile { Profile }
import ./tag { Tag, ellipsis, reported_attributes }
import ./token { Content, Item, Token, items_of, symbols }
import ./tree { Node }

const document_end = Origin { entry: none, point: :end }

pub fn compare(left: [Node], right: [Node], profile: Profile) -> List<Difference> {
  claim result.is_empty() == (meaning(left, profile) == meaning(right, profile))

  left_entries = outline.entries(left, profile)
  right_entries = outline.entries(right, profile)
  left_tokens = canonical_tokens(left_entries, profile)
  right_tokens = canonical_tokens(right_entries, profile)
  if symbols(left_tokens) == symbols(right_tokens) { return [] }

  var report = Report { left: Locator.new(left_entries), right: Locator.new(right_entries) }
  report.search(left_tokens, right_tokens, profile)

  // No input is known to need this. It keeps a slip in the search from passing a broken template.
  if report.differences.is_empty() {
    (change, left_origin, right_origin) = first_mismatch(left_tokens, right_tokens)
    report.add(change, left_origin, right_origin)
  }

  report.differences.sorted_by(each => reading_order(each.left))
}

// Describes the first tokens that differ, without working out which items correspond.
fn first_mismatch(left: [Token], right: [Token]) -> (Change, Origin, Origin) {
  claim never panics

  var at: Size = 0
  while at < left.size and at < right.size and left[at].symbol == right[at].symbol { at += 1 }

  change: Change = if left.get(at)?.tag is some(tag) {
    :removed(tag.value)
  } else if right.get(at)?.tag is some(tag) {
    :added(tag.value)
  } else {
    :text(text_at(left, at), text_at(right, at))
  }

  (change, left.get(at)?.origin else document_end, right.get(at)?.origin else document_end)
}

fn text_at(tokens: [Token], at: Size) -> List<Run> {
  token = tokens.get(at) else return []
  match token.symbol.content {
    :word(text) | :preserved_space(text) => [Run { text, style: token.symbol.style.value }]
    :masked => [Run { text: ellipsis, style: token.symbol.style.value }]
    :space => [Run { text: " ", style: token.symbol.style.value }]
    :start(_) | :end(_) => []
  }
}

// The items in an element or a document, in the order that they were written.
type Children { items: List<Item>, end: Origin }

fn Children.new(tokens: [Token], end: Origin) -> Children {
  Children { items: items_of(tokens).sorted_by(item => item.entry()), end }
}

fn Children.of(element: Item) -> Children {
  Children.new(element.contents(), element.tokens[element.tokens.size - 1].origin)
}

fn Children.origin(self, at: Size) -> Origin {
  if at == @items.size { @end } else { @items[at].tokens[0].origin }
}

// Children that have yet to be compared.
type Task { left: Children, right: Children, is_unordered: Bool }

type Report { left: Locator, right: Locator, differences: List<Difference> = [] }

fn Report.add(edit self, take change: Change, left: Origin, right: Origin) {
  @differences.push(Difference { change, left: @left.locate(left), right: @right.locate(right) })
}

fn Report.search(edit self, left: [Token], right: [Token], profile: Profile) {
  var waiting: List<Task> = [
    Task {
      left: Children.new(left, document_end),
      right: Children.new(right, document_end),
      is_unordered: false,
    },
  ]
  while waiting.pop() is some(task) {
    for pair in @add_children(task, profile) {
      a = task.left.items[pair.left]
      b = task.right.items[pair.right]

      // A change to formatting shows in the style of what it holds.
      if not a.is_formatting_child() { @add_start_tags(a, b, profile) }
      if likeness.contents_are_settled(a, b, profile) { continue }

      is_unordered = profile.is_unordered(a.tag().name)
      waiting.push(Task { left: Children.of(a), right: Children.of(b), is_unordered })
    }
  }
}

// Adds the differences at one level, and returns the elements that correspond but aren't the same.
fn Report.add_children(edit self, task: Task, profile: Profile) -> List<Pair> {
  left = task.left.items[..]
  right = task.right.items[..]
  script = if task.is_unordered {
    edits.in_any_order(left, right)
  } else {
    edits.in_order(left, right)
  }

  var changed = List<Pair>()
  for step in script {
    (change, at) = match step {
      :text(start, end) => {
        (lost, gained) = (left[start.left..end.left], right[start.right..end.right])
        (before, after) = (runs(lost, profile), runs(gained, profile))

        // If a space is preserved on just one side, the real difference is in what encloses it.
        // But masked contents read as a real "…" does, so the words have to match too.
        if before == after and words_in(lost) == words_in(gained) { continue }
        (Change.text(before, after), start)
      }
      :removed(place) => (Change.removed(left[place.left].tag()), place)
      :added(place) => (Change.added(right[place.right].tag()), place)
      :paired(pair) => {
        if not are_same(left[pair.left], right[pair.right]) { changed.push(pair) }
        continue
      }
    }

    @add(change, task.left.origin(at.left), task.right.origin(at.right))
  }

  changed
}

fn Report.add_start_tags(edit self, left: Item, right: Item, profile: Profile) {
  left_element = @left.element(left.entry())
  right_element = @right.element(right.entry())
  var changes = List<Change>()
  is_renamed = left.tag().name != right.tag().name
  if is_renamed { changes.push(:renamed(left.tag().name, right.tag().name)) }

  if left.tag() != right.tag() {
    left_values = reported_attributes(left_element, profile)
    right_values = reported_attributes(right_element, profile)
    half_masked = masked_on_one_side(left.tag(), right.tag())
    for name in changed_attributes(left.tag(), right.tag()) {
      (before, after) = (left_values.get(name), right_values.get(name))

      // A renamed element may have other rules for one value, but the renaming already says so.
      if is_renamed and before == after and not half_masked.has(name) { continue }
      changes.push(:attribute(name, before, after))
    }
  }

  if left.head().style != right.head().style {
    changes.push(:formatting(left.head().style.value, right.head().style.value))
  }

  for change in take changes { @add(change, left.tokens[0].origin, right.tokens[0].origin) }
}

fn changed_attributes(left: Tag, right: Tag) -> List<Text> {
  shared = Set.of(left.attributes).intersection(Set.of(right.attributes))
  changed = (left.attributes + right.attributes).filter(attribute => not shared.has(attribute))
  var names = (changed.map(((name, _)) => name) + masked_on_one_side(left, right).keys()).sorted()
  names.dedup()
  names
}

fn masked_on_one_side(left: Tag, right: Tag) -> Set<Text> {
  (a, b) = (Set.of(left.masked), Set.of(right.masked))
  a.difference(b).union(b.difference(a))
}

fn words_in(text: [Item]) -> List<Content> {
  text.filter(item => not item.is_space()).map(item => item.head().content)
}

fn runs(items: [Item], profile: Profile) -> List<Run> {
  var joined = List<Run>()
  for at, item in items {
    text: Str = match item.head().content {
      :word(characters) | :preserved_space(characters) => characters
      :masked => ellipsis
      :space => " "
      :start(_) | :end(_) => panic("a text edit holds no elements")
    }

    style = apparent_style(items, at, profile)
    if edit joined.last() is some(run) and run.style == style {
      run.text.add(text)
    } else {
      joined.push(Run { text, style })
    }
  }

  joined
}

// A space between two bold words is counted as bold if it looks no different, to keep them one run.
fn apparent_style(items: [Item], at: Size, profile: Profile) -> List<Tag> {
  own = items[at].head().style.value
  if not items[at].is_space() or at == 0 or at == items.size - 1 { return own }

  around = items[at - 1].head().style.value
  looks_the_same = around.filter(tag => profile.shows_on_spaces(tag)) == own
  if looks_the_same and items[at + 1].head().style.value == around { around } else { own }
}

fn are_same(left: Item, right: Item) -> Bool {
  left.tokens.size == right.tokens.size
    and every at, token in left.tokens { token.symbol == right.tokens[at].symbol }
}

fn reading_order(location: Location) -> List<Int> {
  var key = location.path.map(index => Int(index))
  match location.point {
    :start => {}
    :byte(offset) => key.push(offset)
    :end => key.push(Int.max_value())
  }

  key
}
