// Reads two documents side by side, with their report in hand. Wherever they part, the report has
// to have a difference at exactly those two places, which says all that it takes to bring them
// back together. So nothing can be missing, misplaced or left over.

import equimark { Change, Difference, Element, Location, Node, Profile, Rules, Run, Tag, compare }
import ../support/generate { Trial, all_trials }
import ../support/helpers { is_whitespace }
import ./model { Cell, Place, describe, is_listed, kept_cells, shows_on_spaces }

// A character, or an element with what it holds.
type Part { cell: Cell, inside: Row? }
type Row { parts: List<Part>, end: Place }

fn read_row(edit cells: Deque<Cell>) -> Row {
  var parts = List<Part>()
  while cells.pop_front() is some(cell) {
    if cell.closes { return Row { parts, end: cell.place } }
    parts.push(Part { cell, inside: if cell.opens is none { none } else { read_row(edit cells) } })
  }

  Row { parts, end: Place { path: [], point: :end } }
}

fn Row.place(self, at: Size) -> Place { @parts.get(at)?.cell.place else @end }
fn Row.elements(self) -> List<Part> { @parts.filter(part => part.inside is not none) }

fn Row.has_element_from(self, at: Size) -> Bool {
  @parts[at..].any(part => part.inside is not none)
}

// Formatting can only be compared as a child if it's one on both sides.
fn Row.flattened(self) -> Row {
  parts = @parts.flat_map(part => if part.cell.opens_formatting and part.inside is some(row) {
    row.parts
  } else {
    [part]
  })

  Row { ..self, parts }
}

fn Part.tag(self) -> Tag { @cell.opens else panic("expected an element") }

// How a part looks from outside. One element is like any other there.
fn Part.outside(self) -> Text {
  @cell.character.map(each => "{each}{@cell.style}{@cell.is_masked}") else "*"
}

fn Part.look(self, rules: Rules) -> Text {
  row = @inside else return @outside()
  var children = row.elements().map(child => child.look(rules))
  if rules.unordered.has(@tag().name) { children.sort() }
  "{@cell.text}{row.parts.map(part => part.outside())}{children}"
}

fn is_at(location: Location, place: Place) -> Bool {
  location.path == place.path and location.point == place.point
}

fn is_within(location: Location, element: Part) -> Bool {
  location.path.first_items(element.cell.place.path.size) == element.cell.place.path
}

type Audit { trial: read Trial, unused: List<Difference> }

fn Audit.use(edit self, left: Place, right: Place, fits: fn(Change) -> Bool) -> Change? {
  at = try @unused.find_where(
    each => is_at(each.left, left) and is_at(each.right, right) and fits(each.change)
  )
  @unused.remove(at).change
}

// Returns the position after some text, which has to be there in full.
fn Audit.after_runs(self, runs: [Run], row: Row, start: Size) -> Size {
  var at = start
  for run in runs {
    on_spaces = run.style.filter(tag => shows_on_spaces(tag, @trial.rules))
    for character in run.text.chars {
      cell = row.parts[at].cell
      expect cell.character == character
      expect cell.style == describe(if is_whitespace(character) { on_spaces } else { run.style })
      at += 1
    }
  }

  at
}

fn Audit.in_order(edit self, left: Row, right: Row) {
  var a: Size = 0, b: Size = 0
  while a < left.parts.size or b < right.parts.size {
    match @use(
      left.place(a),
      right.place(b),
      each => each is :text(_, _) | :removed(_) | :added(_),
    ) {
      some(:text(before, after)) => {
        a = @after_runs(before, left, a)
        b = @after_runs(after, right, b)
      }
      some(:removed(tag)) => {
        expect left.parts[a].tag() == tag
        a += 1
      }
      some(:added(tag)) => {
        expect right.parts[b].tag() == tag
        b += 1
      }
      else => {
        expect left.parts[a].outside() == right.parts[b].outside()
        @elements(left.parts[a], right.parts[b])
        a += 1
        b += 1
      }
    }
  }
}

// Text keeps its place among unordered children, whichever of them are around it.
fn Audit.text_among_unordered(edit self, left: Row, right: Row) {
  var a: Size = 0, b: Size = 0
  while a < left.parts.size or b < right.parts.size {
    if @use(left.place(a), right.place(b), each => each is :text(_, _))
        is some(:text(before, after)) {
      a = @after_runs(before, left, a)
      b = @after_runs(after, right, b)
    } else if left.parts.get(a)?.inside is not none and not right.has_element_from(b) {
      a += 1
    } else if right.parts.get(b)?.inside is not none and not left.has_element_from(a) {
      b += 1
    } else {
      expect left.parts[a].outside() == right.parts[b].outside()
      a += 1
      b += 1
    }
  }
}

fn Audit.in_any_order(edit self, left: Row, right: Row) {
  @text_among_unordered(left, right)
  var partners = List<Part>(), unchanged = List<Text>()
  for part in right.elements() {
    if @use(left.end, part.cell.place, each => each == :added(part.tag())) is none {
      partners.push(part)
    }
  }

  for part in left.elements() {
    if @use(part.cell.place, right.end, each => each == :removed(part.tag())) is not none {
      continue
    }

    if @unused.first_where(each => is_within(each.left, part)) is some(found) {
      at = partners.find_where(each => is_within(found.right, each))
        else panic("a changed child has a partner")
      @elements(part, partners.remove(at))
    } else {
      unchanged.push(part.look(@trial.rules))
    }
  }

  expect unchanged.sorted() == partners.map(part => part.look(@trial.rules)).sorted()
}

fn Audit.elements(edit self, left: Part, right: Part) {
  (some(left_row), some(right_row)) = (left.inside, right.inside) else return
  expect left.cell.opens_formatting == right.cell.opens_formatting
  if not left.cell.opens_formatting { @start_tags(left, right) }
  match [left, right].count(part => @trial.rules.unordered.has(part.tag().name)) {
    0 => @in_order(left_row, right_row)
    1 => @in_any_order(left_row.flattened(), right_row.flattened())
    else => @in_any_order(left_row, right_row)
  }
}

fn Audit.start_tags(edit self, left: Part, right: Part) {
  (a, b) = (left.tag(), right.tag())
  (here, there) = (left.cell.place, right.cell.place)
  var changes = List<Change>()
  if a.name != b.name { changes.push(:renamed(a.name, b.name)) }
  for attribute in a.attributes + b.attributes {
    before = left.reported(attribute.0, @trial.left, @trial.rules)
    after = right.reported(attribute.0, @trial.right, @trial.rules)
    differs = a.attributes.has(attribute) != b.attributes.has(attribute)
    is_half_masked = a.masked.has(attribute.0) != b.masked.has(attribute.0)
    if is_half_masked or (differs and (before != after or a.name == b.name)) {
      changes.push_unique(:attribute(attribute.0, before, after))
    }
  }

  for change in changes { expect @use(here, there, each => each == change) == change }

  if left.cell.style != right.cell.style {
    expect @use(here, there, each => each is :formatting(_, _)) is some(:formatting(before, after))
      and (describe(before), describe(after)) == (left.cell.style, right.cell.style)
  }
}

fn Part.reported(self, name: Str, document: [Node], rules: Rules) -> Text? {
  element = element_at(document, @cell.place.path)
  if is_listed(element, name, rules.ignored_attributes, rules) { return none }

  if @tag().masked.has(name) { "…" } else { element.attributes.get(name) }
}

fn element_at(document: [Node], path: [Size]) -> Element {
  :element(element) = document[path[0]] else panic("expected an element")
  if path.size == 1 { element } else { element_at(element.children, path[1..]) }
}

test "the report accounts for all that differs, at the exact places and in order" (seed: u32) {
  for trial in all_trials(seed, most_edits: 8) {
    differences = compare(trial.left, trial.right, Profile.new(trial.rules))
    var left = kept_cells(trial.left, trial.rules), right = kept_cells(trial.right, trial.rules)
    places = left.map(cell => cell.place)
    positions = differences.map(
      found => places.find_where(place => is_at(found.left, place)) else places.size
    )
    expect positions.is_sorted()

    var audit = Audit { trial, unused: differences }
    audit.in_order(read_row(edit left), read_row(edit right))
    expect audit.unused == []
  }
}
