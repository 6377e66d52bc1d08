// What makes two items alike enough to pair, and in what order that's tried.

import ./profile { Profile }
import ./tag { Tag }
import ./token { Content, Item, Symbol, Token, items_of }

// An item is only paired with another of its kind.
type Kind = word | space | ordinary_element | formatting_child

// What two items have in common.
type Likeness =
  | everything
  | text  // The word or the space, whatever its style is.
  | tag   // The name and the attributes. A formatting child goes by its outermost tag.
  | name
  | name_and_contents
  | contents            // What they hold, unless that's nothing.
  | flattened_contents  // The same, with any formatting children flattened.
  | unstyled_contents   // What they hold, whatever its style is.
  | shared_style        // The tags that are around all that they hold.
  | only_kind

type Tried = Likeness?

// Each round tries one likeness for each kind, on the items that have no partner yet. So a column
// lists what's tried for a kind, strongest first. Spaces come last, since they're all alike and
// would pull the rest out of line.
pub table Round | word: Tried | ordinary_element: Tried | formatting_child: Tried | space: Tried {
  first         | :text       | :everything             | :everything             | none
  second        | none        | :name_and_contents      | :unstyled_contents      | none
  third         | none        | :tag                    | :shared_style           | none
  fourth        | none        | :name                   | :tag                    | none
  fifth         | none        | :contents               | :only_kind              | none
  sixth         | none        | :flattened_contents     | none                    | none
  seventh       | none        | none                    | none                    | :everything
  eighth        | none        | none                    | none                    | :text
}

// Two items may be paired in a round if their keys for it are equal.
pub type PairingKey { kind: Kind, features: Features }

// The parts of an item that a likeness looks at. They're borrowed where they can be, since copying
// them at each level would take most of a search.
type Features =
  | symbols(List<read Symbol>)
  | text(read Content)
  | tag(read Tag)
  | name(Str)
  | name_and_symbols(Str, List<read Symbol>)
  | unstyled(List<read Content>)
  | style(List<Tag>)
  | nothing

// Returns none if the item sits this round out.
pub fn key_of(item: Item, round: Round) -> PairingKey? {
  kind = kind_of(item)
  likeness = match kind {
    :word => round.word
    :space => round.space
    :ordinary_element => round.ordinary_element
    :formatting_child => round.formatting_child
  }

  PairingKey { kind, features: try features_of(item, try likeness) }
}

fn kind_of(item: Item) -> Kind {
  if item.is_formatting_child() { return :formatting_child }
  if item.is_element() { return :ordinary_element }

  if item.is_space() { :space } else { :word }
}

fn features_of(item: Item, likeness: Likeness) -> Features? {
  match likeness {
    :everything => :symbols(symbols_of(item.tokens))
    :text => :text(item.head().content)
    :tag => :tag(item.tag())
    :name => :name(item.tag().name)
    :name_and_contents => :name_and_symbols(item.tag().name, symbols_of(item.contents()))
    :contents | :flattened_contents if item.contents().is_empty() => none
    :contents => :symbols(symbols_of(item.contents()))
    :flattened_contents => :symbols(flattened(item.contents()))
    :unstyled_contents => :unstyled(unstyled(item.contents()))
    :shared_style => :style(shared_style(items_of(item.contents())))
    :only_kind => :nothing
  }
}

fn symbols_of(tokens: [Token]) -> List<read Symbol> {
  var symbols = List<read Symbol>()
  symbols.reserve(tokens.size)
  for token in tokens { symbols.push(token.symbol) }
  symbols
}

fn unstyled(tokens: [Token]) -> List<read Content> {
  var contents = List<read Content>()
  for token in tokens { contents.push(token.symbol.content) }
  contents
}

// The tags that are around all of some items, however they're nested. A space may not show them.
fn shared_style(items: [Item]) -> List<Tag> {
  first = items.first_where(item => not item.is_space()) else items[0]
  var shared = copy first.head().style.value
  for item in items {
    if item.is_space() { continue }

    own = Set.of(item.head().style.value)
    shared.retain(tag => own.has(tag))
  }

  shared
}

// The last two functions are for a menu of links that's renamed, where just one of its names is
// unordered. The links are then formatting children on one side, and flattened on the other.

// Puts any formatting children back as they'd be in an element that isn't unordered, so that the
// two menus are paired.
fn flattened(contents: [Token]) -> List<read Symbol> {
  var children = items_of(contents), symbols = List<read Symbol>()
  if children.any(child => child.is_formatting_child()) { children.sort_by(child => child.entry()) }
  for child in children {
    tokens = if child.is_formatting_child() { child.contents() } else { child.tokens }
    symbols.append(symbols_of(tokens))
  }

  symbols
}

// If just one of two paired elements is unordered, their names differ, so only `:contents` or
// `:flattened_contents` can have paired them. A search inside them could only find false changes.
pub fn contents_are_settled(left: Item, right: Item, profile: Profile) -> Bool {
  profile.is_unordered(left.tag().name) != profile.is_unordered(right.tag().name)
}
