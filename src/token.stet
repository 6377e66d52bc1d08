// A flattened document is a list of tokens. An *item* is one word or space of it, or one element
// with all of its tokens.
//
// Formatting has no tokens of its own, since it goes into the style of what it holds. There are two
// exceptions. An empty icon is an ordinary element. And a *formatting child*, such as a link in an
// unordered menu, goes into the style but also has a start and an end, so that it can move whole.

import ./outline { Origin }
import ./profile { Layout, Profile }
import ./reading { Mark, mask, with_end, with_gap, with_start, with_text }
import ./spacing { Role }
import ./style { Style }
import ./tag { Tag }

// An end tag has its element's layout, so that each symbol can be read without those before it.
pub type Content =
  | word(Text)
  | masked
  | space
  | preserved_space(Text)
  // A formatting child's tag isn't compared here, so that it may be nested in any order.
  | start(compared: Frozen<Tag>?)
  | end(Layout)

// The part of a token that's compared.
pub data Symbol { content: Content, style: Style }

pub data Token {
  symbol: Symbol,
  role: Role,
  origin: Origin,
  // If a space is all that shows of an icon, this is that element's position in the outline.
  icon: Size? = none,
  // Every start has its element's tag here, compared or not. It's what a report calls the element.
  tag: Frozen<Tag>? = none,
}

pub data Item { tokens: [Token] } where tokens.size > 0

pub fn symbols(tokens: [Token]) -> List<Symbol> { tokens.map(token => token.symbol) }

// What a reader gets from some tokens.
pub spec fn marks_of(tokens: [Token], profile: Profile) -> [Mark] {
  last = tokens.last() else return []
  with_content(marks_of(tokens[..tokens.size - 1], profile), last.symbol.content, profile)
}

pub spec fn with_content(marks: [Mark], content: Content, profile: Profile) -> [Mark] {
  match content {
    :word(text) | :preserved_space(text) => with_text(marks, text, true)
    :masked => with_text(marks, [mask], true)
    :space => with_gap(marks)
    :start(some(tag)) => with_start(marks, tag.name, profile.layout(tag.name))
    :start(none) => marks
    :end(layout) => with_end(marks, layout)
  }
}

pub spec fn tokens_in(items: [Item]) -> [Token] { items.flat_map(item => item.tokens) }

// Splits a list of tokens, whose tags have to be balanced, into its outermost items.
pub fn items_of(tokens: [Token]) -> List<Item> {
  claim tokens_in(result).is_prefix_of(tokens)

  var items = List<Item>(), start = 0, depth = 0
  for at, token in tokens {
    invariant 0 <= start <= at and identical(tokens_in(items), tokens[..start])

    if token.symbol.content is :start(_) { depth += 1 }
    if token.symbol.content is :end(_) { depth -= 1 }
    if depth == 0 {
      items.push(Item { tokens: tokens[start..at + 1] })
      start = at + 1
    }
  }

  items
}

// The word or the space itself, or an element's start.
pub fn Item.head(self) -> read Symbol { @tokens[0].symbol }

pub fn Item.is_element(self) -> Bool { @head().content is :start(_) }
pub fn Item.is_formatting_child(self) -> Bool { @head().content is :start(none) }
pub fn Item.is_space(self) -> Bool { @head().content is :space | :preserved_space(_) }

// Its node's position in the outline.
pub fn Item.entry(self) -> Size {
  @tokens[0].origin.entry else panic("a token comes from a node")
}

pub fn Item.tag(self) -> read Tag { @tokens[0].tag?.value else panic("the item is an element") }

// The tokens between an element's tags.
pub fn Item.contents(self) -> [Token] { @tokens[1..@tokens.size - 1] }

// Puts `elements` where the elements of `items` are, and leaves the text between them in place.
pub fn with_elements(items: [Item], elements: [Item]) -> List<Item> {
  claim result.size == items.size
  claim every at, item in items { item.is_element() or identical(result[at], item) }
  claim if is_permutation(elements, items.filter(item => item.is_element())) {
    is_permutation(result, items)
  }

  var arranged = copy items, next = 0
  for at, edit item in arranged {
    invariant next == items[..at].count(each => each.is_element()) and next <= elements.size
    invariant every each: Item {
      arranged.count_of(each) + items[..at].filter(other => other.is_element()).count_of(each)
        == items.count_of(each) + elements[..next].count_of(each)
    }

    if item.is_element() {
      item = elements[next]
      next += 1
    }
  }

  arranged
}
