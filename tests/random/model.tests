// A slow model that works one character at a time, and shares no code with the package.

import equimark {
  Element, Node, Point, Profile, Rules, SelectedAttribute, Selector, Tag, equivalent,
}
import unicode
import ../support/generate { all_trials, trials }
import ../support/helpers { is_whitespace, meant, words_in }

pub data Place { path: List<Size>, point: Point }

// An element that has a shape of its own to the spaces outside it, whatever it holds.
pub data Cover { path: List<Size>, shape: Text }

// A character or a tag. `shape` is how it looks to a space: a "w" for a word, a "|" for the edge of
// a line, a " " for a space that may collapse, and nothing for an inline tag.
pub data Cell {
  text: Text,
  shape: Text,
  place: Place,
  character: Char? = none,
  is_masked: Bool = false,
  opens: Tag? = none,
  opens_formatting: Bool = false,  // It only has tags if it's an unordered element's child.
  closes: Bool = false,
  style: Text = "",
  icon: List<Size>? = none,
  covers: List<Cover> = [],  // Those that it's a part of, outermost first.
}

data Context {
  path: List<Size> = [],
  style: List<Tag> = [],
  is_preserving: Bool = false,
  is_unordered: Bool = false,
  icon: List<Size>? = none,  // The path of the one that it's in.
}

fn Context.place(self, point: Point) -> Place { Place { path: @path, point } }

pub fn is_set(element: Str, name: Str, rules: Rules) -> Bool {
  rules.sets.any(rule => rule.name == name and (rule.element else element) == element)
}

pub fn default_of(element: Str, name: Str, rules: Rules) -> Text? {
  var found: Text? = none
  for rule in rules.defaults {
    applies = rule.element == element or (rule.element is none and found is none)
    if rule.name == name and applies { found = rule.value }
  }

  found
}

pub fn value_of(element: Str, name: Str, written: Str, rules: Rules) -> Text {
  if not is_set(element, name, rules) { return written }

  Set.of(words_in(written)).keys().sorted().join(" ")
}

fn picks(selector: Selector, element: Element, rules: Rules) -> Bool {
  kind = meant(element.name, rules)
  if not [element.name, kind].has(selector.element else kind) { return false }

  name = selector.attribute else return true
  usual = default_of(kind, name, rules).map(each => value_of(kind, name, each, rules))
  written = element.attributes.get(name).map(each => value_of(kind, name, each, rules))
  wanted = selector.value else return written is not none and written != usual
  value = written else usual else return false
  value == value_of(kind, name, wanted, rules)
    or (is_set(kind, name, rules) and words_in(value).has(wanted))
}

fn fits(pattern: Str, text: Str) -> Bool {
  pattern == text or any size in 0..=text.size { pattern == "{text.first_bytes(size)}*" }
}

pub fn is_listed(element: Element, name: Str, entries: [SelectedAttribute], rules: Rules) -> Bool {
  entries.any(entry => fits(entry.name, name) and picks(entry.selector, element, rules))
}

fn remainder(element: Element, name: Str, written: Str, rules: Rules) -> Text {
  var value = value_of(meant(element.name, rules), name, written, rules)
  for entry in rules.ignored_words {
    if entry.name == name and picks(entry.selector, element, rules) {
      value = words_in(value).filter(word => not fits(entry.word, word)).join(" ")
    }
  }

  value
}

pub fn tag_of(element: Element, rules: Rules) -> Tag {
  var tag = Tag { name: meant(element.name, rules) }
  for name in element.attributes.keys().sorted() {
    if is_listed(element, name, rules.ignored_attributes, rules) { continue }

    value = remainder(element, name, element.attributes[name], rules)
    usual = default_of(tag.name, name, rules)
    if usual.map(written => remainder(element, name, written, rules)) != value {
      is_masked = words_in(value) != [] and is_listed(element, name, rules.masked_attributes, rules)
      tag.attributes.push((name, if is_masked { "…" } else { value }))
      if is_masked { tag.masked.push(name) }
    }
  }

  tag
}

pub fn is_ignored(element: Element, rules: Rules) -> Bool {
  rules.ignored_elements.any(selector => picks(selector, element, rules))
}

pub fn is_masked(element: Element, rules: Rules) -> Bool {
  rules.masked_elements.any(selector => picks(selector, element, rules))
}

// A child's index, and an offset in it.
type Spot = (Size, Size)

// If an element is masked, returns the spots of its child elements and its words' characters.
fn masked_spots(parent: Element, rules: Rules) -> List<Spot> {
  if not is_masked(parent, rules) { return [] }

  var spots = List<Spot>()
  for index, node in parent.children {
    if node is :element(element) and not is_ignored(element, rules) { spots.push((index, 0)) }
    if node is :text(text) {
      for (offset, character) in unicode.char_indices(text) {
        if not is_whitespace(character) { spots.push((index, offset)) }
      }
    }
  }

  spots
}

fn is_among(spot: Spot, spots: [Spot]) -> Bool {
  spots.any(each => each <= spot) and spots.any(each => each >= spot)
}

// Returns the text in an element, with a "w" for each element that's more than bare formatting.
fn contents(parent: Element, rules: Rules) -> Text {
  if not masked_spots(parent, rules).is_empty() { return "w" }

  var all = ""
  for node in parent.children {
    if node is :text(text) { all.add(text) }
    if node is :element(element) and not is_ignored(element, rules) {
      tag = tag_of(element, rules)
      is_bare = rules.formatting.has(tag.name) and tag.attributes.is_empty()
      all.add(if is_bare { contents(element, rules) } else { "w" })
    }
  }

  all
}

fn only_formats(element: Element, rules: Rules) -> Bool {
  rules.formatting.has(meant(element.name, rules))
    and (tag_of(element, rules).attributes.is_empty() or contents(element, rules) != "")
}

pub fn describe(style: [Tag]) -> Text {
  var in_force = Map<Text, List<Tag>>()
  for tag in style {
    edit tags = in_force.get_or_insert(tag.name, [])
    if tags.last() != tag { tags.push(tag) }
  }

  in_force.map((_, tags) => "{tags}").sorted().join("")
}

pub fn shows_on_spaces(tag: Tag, rules: Rules) -> Bool {
  is_unseen = rules.unseen_on_spaces.has(tag.name) and not rules.preserving.has(tag.name)
  not is_unseen or not tag.attributes.is_empty()
}

fn character_cell(character: Char, offset: Size, context: Context, rules: Rules) -> Cell {
  place = context.place(:byte(offset))
  style = describe(
    context.style.filter(tag => not is_whitespace(character) or shows_on_spaces(tag, rules))
  )
  if context.is_preserving or not is_whitespace(character) {
    return Cell { text: "{character}{style};", shape: "w", place, character, style }
  }

  shape = if context.icon is none { " " } else { "w" }
  Cell { text: "_{style};", shape, place, character: ' ', style, icon: context.icon }
}

fn masked_cell(point: Point, context: Context) -> Cell {
  style = describe(context.style)
  place = context.place(point)
  Cell { text: "masked{style};", shape: "w", place, character: '…', is_masked: true, style }
}

fn element_cells(element: Element, context: Context, rules: Rules) -> List<Cell> {
  name = meant(element.name, rules)
  tag = tag_of(element, rules)
  is_preserving = context.is_preserving or rules.preserving.has(name)
  is_blank = contents(element, rules).chars.all(is_whitespace)
  if only_formats(element, rules) {
    var inner = Context { ..context, is_preserving, is_unordered: false }
    if is_blank and not tag.attributes.is_empty() { inner.icon = context.path }
    inner.style.push(tag)
    held = cells(element.children, inner, rules, masked_spots(element, rules))
    if is_blank or not context.is_unordered { return held }

    start = Cell {
      text: "<>",
      shape: "w",
      place: context.place(:start),
      opens: tag,
      opens_formatting: true,
    }

    end = Cell { text: "</>", shape: "w", place: context.place(:end), closes: true }
    return [start] + held + [end]
  }

  var shapes = ("", "")
  if is_blank or context.is_unordered { shapes = ("w", "w") }
  if rules.inline_blocks.has(name) { shapes = ("w|", "|w") }
  if rules.blocks.has(name) or rules.hidden.has(name) { shapes = ("|", "|") }
  style = describe(context.style)
  var all: List<Cell> = [
    Cell {
      text: "<{tag} {style}>",
      shape: shapes.0,
      place: context.place(:start),
      opens: tag,
      style,
    },
  ]
  all.append(
    cells(
      element.children,
      Context { path: context.path, is_preserving, is_unordered: rules.unordered.has(name) },
      rules,
      masked_spots(element, rules),
    )
  )
  all.push(Cell { text: "</>", shape: shapes.1, place: context.place(:end), closes: true })
  if rules.hidden.has(name) or rules.fallbacks.has(name) {
    cover = Cover { path: context.path, shape: if rules.hidden.has(name) { "" } else { "w" } }
    for edit cell in all { cell.covers.insert(0, cover) }
  }

  all
}

fn cells(nodes: [Node], outer: Context, rules: Rules, masked: [Spot] = []) -> List<Cell> {
  var all = List<Cell>()
  for index, node in nodes {
    context = Context { ..outer, path: outer.path + [index] }
    if node is :element(element) and not is_ignored(element, rules) {
      if masked.first() == (index, 0) { all.push(masked_cell(:start, context)) }
      if masked.is_empty() { all.append(element_cells(element, context, rules)) }
    }

    if node is :text(text) {
      for (offset, character) in unicode.char_indices(text) {
        if masked.first() == (index, offset) { all.push(masked_cell(:byte(offset), context)) }
        if is_among((index, offset), masked) { continue }
        all.push(character_cell(character, offset, context, rules))
      }
    }
  }

  all
}

fn Cell.shape_to(self, space: Cell) -> Text {
  @covers.first_where(cover => not space.covers.has(cover))?.shape else @shape
}

fn is_collapsed(all: [Cell], at: Size) -> Bool {
  if all[at].shape != " " { return false }

  before = all[..at].map(cell => cell.shape_to(all[at])).join("")
  after = all[at..].map(cell => cell.shape_to(all[at])).join("")
  not (before.ends_with("w") and after.trim_start().starts_with("w"))
}

// Writes out the cells up to the end of their parent.
fn write(edit rest: Deque<Cell>, is_unordered: Bool, rules: Rules) -> Text {
  var frame = "", children = List<Text>()
  while rest.pop_front() is some(cell) and not cell.closes {
    if cell.opens is some(tag) {
      frame.add("*")
      children.push(cell.text + write(edit rest, rules.unordered.has(tag.name), rules))
    } else {
      frame.add(cell.text)
    }
  }

  if is_unordered { children.sort() }
  "{frame}({children.join(",")})"
}

pub fn kept_cells(document: [Node], rules: Rules) -> Deque<Cell> {
  all = cells(document, Context {}, rules)
  var kept = Deque<Cell>(), icons_in_gap = List<List<Size>>()
  for at, cell in all {
    if is_collapsed(all, at) { continue }

    // Even an icon's spaces collapse into one, but not into another icon's.
    repeats_space = cell.text.starts_with("_") and kept.last()?.text == cell.text
    if not repeats_space { icons_in_gap.clear() }
    is_new_icon = cell.icon is not none and icons_in_gap.last() != cell.icon
    if not repeats_space or (is_new_icon and not icons_in_gap.is_empty()) { kept.push_back(cell) }
    if cell.icon is some(path) { icons_in_gap.push(path) }
  }

  kept
}

fn model(document: [Node], rules: Rules) -> Text {
  var kept = kept_cells(document, rules)
  write(edit kept, false, rules)
}

test "the verdict agrees with the model, under any profile" (seed: u32) {
  for trial in all_trials(seed) {
    expected = model(trial.left, trial.rules) == model(trial.right, trial.rules)
    expect equivalent(trial.left, trial.right, Profile.new(trial.rules)) == expected
  }
}

test "the trials have plenty of both verdicts" {
  edited =
    [1, 2, 3, 4, 5].flat_map(seed => trials(u32(seed))).filter(trial => trial.left != trial.right)
  alike = edited.count(trial => equivalent(trial.left, trial.right, Profile.new(trial.rules)))
  expect alike >= 20 and edited.size - alike >= 20
}
