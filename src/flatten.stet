// Turns a tree into a flat list of styled words, spaces and tags.

import ./outline { Entry, Origin }
import ./profile { Layout, Profile, Tag }
import ./spacing { Role }
import ./style as styles { Style }
import ./token { Content, Symbol, Token }
import ./tree { Element }
import ./whitespace

// The most that a node holds. An element that isn't flattened counts as a word.
type Filling = nothing | spaces | words

// What applies inside an open element.
type Scope {
  entry: Size? = none,
  style: Style = styles.plain(),
  space_style: Style = styles.plain(),
  is_preserving: Bool = false,
  is_unordered: Bool = false,
  space_role: Role = :space,
  end_role: Role? = none,  // A flattened element has no end tag.
}

pub fn flatten(entries: [Entry], profile: Profile) -> List<Token> {
  tokens = all_tokens(entries, profile)
  stays = spacing.survivors(tokens.map(token => token.role))
  var kept = List<Token>()
  for at, token in take tokens {
    if not stays[at] { continue }
    if edit kept.last() is some(previous) and absorb(edit previous.symbol, token.symbol) {
      continue
    }

    kept.push(token)
  }

  kept
}

// Joins the next symbol to this one if they're parts of the same word or gap, as in
// <b>a</b><b>b</b>.
fn absorb(edit symbol: Symbol, next: Symbol) -> Bool {
  if symbol.style != next.style { return false }

  match edit symbol.content {
    :word(text) if next.content is :word(more) => text.add(more)
    :preserved_space(text) if next.content is :preserved_space(more) => text.add(more)
    :space if next.content is :space => {}
    else => return false
  }

  true
}

fn all_tokens(entries: [Entry], profile: Profile) -> List<Token> {
  fillings = fillings_of(entries, profile)
  var tokens = List<Token>(), scopes: List<Scope> = [Scope {}]
  for at, entry in entries {
    close_up_to(entry.parent, edit scopes, edit tokens)
    scope = scopes.last() else panic("the document's scope is never closed")
    match entry.node {
      :text(text) => scope.add_text(text, at, edit tokens)
      :element(element) => scopes.push(scope.open(element, at, fillings[at], profile, edit tokens))
      :comment(_) => {}
    }
  }

  close_up_to(none, edit scopes, edit tokens)
  tokens
}

fn Scope.add_text(self, text: Str, entry: Size, edit tokens: List<Token>) {
  for piece in whitespace.pieces(text) {
    origin = Origin { entry, point: :byte(piece.offset) }
    if piece.is_space and not @is_preserving {
      tokens.push(Token {
        symbol: Symbol { content: :space, style: @space_style },
        role: @space_role,
        origin,
      })
    } else {
      content: Content = if piece.is_space {
        :preserved_space(piece.text)
      } else {
        :word(piece.text)
      }

      tokens.push(Token { symbol: Symbol { content, style: @style }, role: :word, origin })
    }
  }
}

// Adds a child element's start tag, unless it's flattened, and returns the scope inside it.
fn Scope.open(
  self,
  element: Element,
  entry: Size,
  filling: Filling,
  profile: Profile,
  edit tokens: List<Token>,
) -> Scope {
  tag = profile.tag(element)
  is_preserving = @is_preserving or profile.is_preserving(element.name)
  if is_flattened(element, filling, profile) {
    style = styles.inside(@style, tag)
    space_style = if profile.shows_on_spaces(tag) {
      styles.inside(@space_style, tag)
    } else {
      @space_style
    }

    // Dropping the space of <i class="icon"> </i> would lose all trace of the element.
    space_role = if filling == :spaces and not tag.attributes.is_empty() {
      Role.word
    } else {
      @space_role
    }

    return Scope {
      entry,
      style,
      space_style,
      is_preserving,
      is_unordered: @is_unordered,
      space_role,
    }
  }

  // An element that may be moved can't let its spaces depend on its neighbors.
  (role, end_role) = tag_roles(profile.layout(element.name), filling != :words or @is_unordered)

  // The formatting around an element goes on its start tag, and its contents start out plain.
  tokens.push(Token {
    symbol: Symbol { content: :start(tag), style: @style },
    role,
    origin: Origin { entry, point: :start },
  })

  Scope { entry, is_preserving, is_unordered: profile.is_unordered(element.name), end_role }
}

fn close_up_to(parent: Size?, edit scopes: List<Scope>, edit tokens: List<Token>) {
  while scopes.last() is some(scope) and scope.entry != parent {
    if scope.end_role is some(role) {
      origin = Origin { entry: scope.entry, point: :end }
      tokens.push(Token { symbol: Symbol { content: :end, style: scope.style }, role, origin })
    }

    _ = scopes.pop()
  }
}

// Spaces don't collapse across the tags of an inline element that stands alone, such as an image.
table tag_roles(layout: Layout, stands_alone: Bool) -> (Role, Role) {
  :block                 | _     => (:block_tag, :block_tag)
  :inline_block          | _     => (:inline_block_start, :inline_block_end)
  :inline or :formatting | true  => (:word, :word)
  :inline or :formatting | false => (:inline_tag, :inline_tag)
}

// An empty formatting element with attributes is likely an icon or an anchor, so it has to stay.
fn is_flattened(element: Element, filling: Filling, profile: Profile) -> Bool {
  profile.layout(element.name) == :formatting
    and (filling != :nothing or profile.tag(element).attributes.is_empty())
}

fn fillings_of(entries: [Entry], profile: Profile) -> List<Filling> {
  var fillings = List.filled(entries.size, Filling.nothing)
  for at, entry in reverse entries {
    adds: Filling = match entry.node {
      :comment(_) | :text("") => :nothing
      :text(text) if whitespace.is_blank(text) => :spaces
      :element(element) if is_flattened(element, fillings[at], profile) => fillings[at]
      :text(_) | :element(_) => :words
    }

    if entry.parent is some(parent) and adds != :nothing and fillings[parent] != :words {
      fillings[parent] = adds
    }
  }

  fillings
}
