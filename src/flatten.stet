// Turns a tree into a flat list of styled words, spaces and tags.

import ./outline { Entry, Open, Origin, Walk, closed, walked, with_masked }
import ./profile { Layout, Profile }
import ./reading {
  Mark, Sight, gap_is_seen, is_whitespace, seen, sight, text_is_seen, with_gap, with_start,
  with_text,
}
import ./spacing { Role, follows_word, reaches_word }
import ./style as styles { Style }
import ./tag { Tag }
import ./token { Content, Symbol, Token, marks_of, with_content }
import ./tree { Element, Node }
import ./whitespace { Piece, end_of, is_piece_of }

part proofs/flatten

// The most that a node holds. Bare formatting only counts for what it holds in turn.
type Filling = nothing | spaces | words_or_elements

// An element that's about to be opened. `is_preserving` is about the whitespace inside it.
type Opening { entry: Size, tag: Tag, layout: Layout, filling: Filling, is_preserving: Bool }

type Treatment =
  | ordinary          // It has a start and an end, and its tag is compared.
  | flattened         // It has neither, and its tag goes into the style of what it holds.
  | formatting_child  // It has both, but its tag still goes into the style.

// What applies inside an open element.
type Scope {
  entry: Size? = none,
  layout: Layout = :inline,
  style: Style = styles.plain(),
  space_style: Style = styles.plain(),
  is_preserving: Bool = false,
  is_unordered: Bool = false,
  icon: Size? = none,      // The formatting that has attributes and holds only spaces.
  end_role: Role? = none,  // Flattened formatting has no end.
}
  claim suits_end(@end_role else :inline_tag, @layout)

// A space is only dropped beside another space or a block's edge, so nothing else may pass for one.
spec fn have_true_roles(tokens: [Token], profile: Profile) -> Bool {
  every token in tokens { has_true_role(token, profile) }
}

spec fn has_true_role(token: Token, profile: Profile) -> Bool {
  match token.symbol.content {
    :word(_) | :masked | :preserved_space(_) | :start(none) => token.role == :word
    :space => token.role is :space | :word
    :start(some(tag)) => suits_start(token.role, profile.layout(tag.name))
    :end(layout) => suits_end(token.role, layout)
  }
}

spec fn suits_start(role: Role, layout: Layout) -> Bool {
  match layout {
    :block => role == :block_tag
    :inline_block => role == :inline_block_start
    :hidden => role == :hidden_start
    :fallback => role is :fallback_start | :word
    :inline | :formatting => role is :inline_tag | :word
  }
}

spec fn suits_end(role: Role, layout: Layout) -> Bool {
  match layout {
    :block => role == :block_tag
    :inline_block => role == :inline_block_end
    :hidden => role == :hidden_end
    :fallback => role is :fallback_end | :word
    :inline | :formatting => role is :inline_tag | :word
  }
}

pub fn flatten(entries: [Entry], profile: Profile) -> List<Token> {
  // No word, gap or preserved whitespace is lost, added or moved, whatever isn't shown.
  claim every unshown: List<Text> {
    seen(marks_of(result, profile), unshown)
      == seen(closed(walked(entries, profile), none).marks, unshown)
  }

  tokens = all_tokens(entries, profile)
  roles = tokens.map(token => token.role)
  stays = spacing.survivors(roles)
  var kept = List<Token>()
  spec all = tokens
  for at, token in take tokens {
    // What's kept reads as all the tokens so far do, but for a gap that has yet to be settled.
    invariant every unshown: List<Text> {
      keeps_up(
        sight(marks_of(kept, profile), unshown),
        sight(marks_of(all[..at], profile), unshown),
        roles,
        at,
      )
    }

    spec earlier = kept
    proof token_keeps_up(
      marks_of(kept, profile),
      marks_of(all[..at], profile),
      roles,
      stays[at],
      at,
      token,
      profile,
    )
    if not stays[at] { continue }
    if edit kept.last() is some(previous) and absorb(edit previous, token) {
      proof joined_reads_alike(
        marks_of(earlier[..earlier.size - 1], profile),
        earlier[earlier.size - 1].symbol.content,
        token.symbol.content,
        kept[kept.size - 1].symbol.content,
        profile,
      )
      continue
    }

    kept.push(token)
  }

  kept
}

// Joins the next token to this one if they're parts of the same word or gap, as in
// <b>a</b><b>b</b>.
fn absorb(edit token: Token, next: Token) -> Bool {
  claim if result {
    is_joined(old token.symbol.content, next.symbol.content, token.symbol.content)
  } else {
    identical(token, old token)
  }

  if token.symbol.style != next.symbol.style { return false }

  // Each icon keeps a space of its own, or five stars in a row would match three.
  if token.icon is some(first) and next.icon is some(second) and first != second { return false }

  match edit token.symbol.content {
    :word(text) if next.symbol.content is :word(more) => text.add(more)
    :preserved_space(text) if next.symbol.content is :preserved_space(more) => text.add(more)
    :space if next.symbol.content is :space => token.icon = token.icon else next.icon
    else => return false
  }

  true
}

fn all_tokens(entries: [Entry], profile: Profile) -> List<Token> {
  claim marks_of(result, profile) == closed(walked(entries, profile), none).marks
  claim have_true_roles(result, profile)

  fillings = fillings_of(entries, profile)
  var tokens = List<Token>(), scopes: List<Scope> = [Scope {}]
  for at, entry in entries {
    invariant identical(walk_of(scopes, tokens, profile), walked(entries[..at], profile))

    close_up_to(entry.parent, edit scopes, edit tokens)
    scope = scopes.last() else panic("the document's scope is never closed")
    match entry.node {
      _ if entry.fate == :dropped => {}
      _ if entry.fate is :masked(is_first, is_last) =>
        scope.add_masked(entry.node, at, is_first, is_last, edit tokens)
      :text(text) => scope.add_text(text, at, 0, edit tokens)
      :element(element) => scopes.push(scope.open(element, at, fillings[at], profile, edit tokens))
      :comment(_) => {}
    }
  }

  close_up_to(none, edit scopes, edit tokens)
  tokens
}

// Adds what's left of a node in which masked contents begin or end.
fn Scope.add_masked(
  self,
  node: Node,
  entry: Size,
  is_first: Bool,
  is_last: Bool,
  edit tokens: List<Token>,
) {
  claim every profile: Profile {
    marks_of(tokens, profile)
        == with_masked(marks_of(old tokens, profile), node, is_first, is_last, @is_preserving)
      and (have_true_roles(tokens, profile) or not have_true_roles(old tokens, profile))
  }

  text: Str = if node is :text(written) { written } else { "" }
  if is_first {
    start = whitespace.words_start(text)
    @add_text(text[..start], entry, 0, edit tokens)
    origin = Origin { entry, point: if node is :text(_) { :byte(start) } else { :start } }
    tokens.push(Token { symbol: Symbol { content: :masked, style: @style }, role: :word, origin })
  }

  if is_last {
    end = whitespace.words_end(text)
    @add_text(text[end..], entry, end, edit tokens)
  }
}

// `offset` is where the text starts in its node.
fn Scope.add_text(self, text: Str, entry: Size, offset: Size, edit tokens: List<Token>) {
  claim every profile: Profile {
    marks_of(tokens, profile) == with_text(marks_of(old tokens, profile), text, @is_preserving)
      and (have_true_roles(tokens, profile) or not have_true_roles(old tokens, profile))
  }

  pieces = whitespace.pieces(text)
  for at, piece in pieces {
    invariant every profile: Profile {
      marks_of(tokens, profile) == with_text(
        marks_of(old tokens, profile),
        text.bytes[..end_of(pieces, at)],
        @is_preserving,
      )
    }

    origin = Origin { entry, point: :byte(offset + piece.offset) }
    if piece.is_space and not @is_preserving {
      tokens.push(Token {
        symbol: Symbol { content: :space, style: @space_style },
        role: if @icon is none { :space } else { :word },
        origin,
        icon: @icon,
      })
    } else {
      content: Content = if piece.is_space {
        :preserved_space(piece.text)
      } else {
        :word(piece.text)
      }

      style = if piece.is_space { @space_style } else { @style }
      tokens.push(Token { symbol: Symbol { content, style }, role: :word, origin })
    }

    prove every profile: Profile {
      marks_of(tokens, profile) == with_text(
        marks_of(old tokens, profile),
        text.bytes[..end_of(pieces, at + 1)],
        @is_preserving,
      )
    } by {
      piece_is_read(marks_of(old tokens, profile), text, piece, @is_preserving)
    }
  }
}

// Adds an element's start, unless it's flattened, and returns the scope inside it.
fn Scope.open(
  self,
  element: Element,
  entry: Size,
  filling: Filling,
  profile: Profile,
  edit tokens: List<Token>,
) -> Scope {
  spec name = profile.meant_name(element.name)

  claim result.entry == entry and result.layout == profile.layout(name)
  claim result.is_preserving == (@is_preserving or profile.is_preserving(name))
  claim marks_of(tokens, profile) == with_start(marks_of(old tokens, profile), name, result.layout)
  claim if have_true_roles(old tokens, profile) { have_true_roles(tokens, profile) }

  tag = Tag.of(element, profile)
  layout = profile.layout(tag.name)
  is_preserving = @is_preserving or profile.is_preserving(tag.name)
  opening = Opening { entry, tag, layout, filling, is_preserving }
  match @treatment_of(opening) {
    :ordinary => @open_ordinary(opening, profile, edit tokens)
    :flattened => @inside_formatting(opening, profile)
    :formatting_child => {
      inside = @inside_formatting(opening, profile)
      tokens.push(@start_token(entry, Frozen.of(opening.tag), is_compared: false, role: :word))
      Scope { ..inside, end_role: :word }
    }
  }
}

fn Scope.treatment_of(self, opening: Opening) -> Treatment {
  if opening.layout != :formatting { return :ordinary }

  match opening.filling {
    // Empty formatting with attributes is likely an icon or an anchor, so it has to stay.
    :nothing if not opening.tag.attributes.is_empty() => :ordinary
    // In an unordered element, it trades places whole, like any other inline child.
    :words_or_elements if @is_unordered => :formatting_child
    else => :flattened
  }
}

fn Scope.open_ordinary(
  self,
  take opening: Opening,
  profile: Profile,
  edit tokens: List<Token>,
) -> Scope {
  Opening { entry, tag, layout, filling, is_preserving } = take opening
  is_unordered = profile.is_unordered(tag.name)

  // An element that may be moved can't let its spaces depend on its neighbors.
  (role, end_role) = tag_roles(layout, filling != :words_or_elements or @is_unordered)

  // The formatting around an element goes on its start, and its contents start out plain.
  tokens.push(@start_token(entry, Frozen.of(tag), is_compared: true, role))
  Scope { entry, layout, is_preserving, is_unordered, end_role }
}

fn Scope.inside_formatting(self, opening: Opening, profile: Profile) -> Scope {
  Opening { entry, tag, filling, is_preserving, .. } = opening
  style = styles.inside(@style, tag)
  space_style = if profile.shows_on_spaces(tag) {
    styles.inside(@space_style, tag)
  } else {
    @space_style
  }

  // Dropping the space of <i class="icon"> </i> would lose all trace of the element.
  icon: Size? = if filling == :spaces and not tag.attributes.is_empty() { entry } else { @icon }
  Scope { entry, layout: :formatting, style, space_style, is_preserving, icon }
}

fn Scope.start_token(
  self,
  entry: Size,
  take tag: Frozen<Tag>,
  is_compared: Bool,
  role: Role,
) -> Token {
  symbol = Symbol { content: :start(if is_compared { tag } else { none }), style: @style }
  Token { symbol, role, origin: Origin { entry, point: :start }, tag }
}

fn close_up_to(parent: Size?, edit scopes: List<Scope>, edit tokens: List<Token>) {
  proved require are_nested(scopes)

  claim are_nested(scopes)
  claim every profile: Profile {
    identical(
      walk_of(scopes, tokens, profile),
      closed(walk_of(old scopes, old tokens, profile), parent),
    ) and (have_true_roles(tokens, profile) or not have_true_roles(old tokens, profile))
  }

  while scopes.last() is some(scope) and scope.entry != parent {
    invariant are_nested(scopes)
    invariant every profile: Profile {
      identical(
        closed(walk_of(scopes, tokens, profile), parent),
        closed(walk_of(old scopes, old tokens, profile), parent),
      )
    }

    invariant every profile: Profile {
      have_true_roles(tokens, profile) or not have_true_roles(old tokens, profile)
    }

    if scope.end_role is some(role) {
      origin = Origin { entry: scope.entry, point: :end }
      tokens.push(Token {
        symbol: Symbol { content: :end(scope.layout), style: styles.plain() },
        role,
        origin,
      })
    }

    _ = scopes.pop()
  }
}

// Spaces don't collapse across the tags of an inline element that stands alone, such as an image.
table tag_roles(layout: Layout, stands_alone: Bool) -> (Role, Role) {
  :block                 | _     => (:block_tag, :block_tag)
  :inline_block          | _     => (:inline_block_start, :inline_block_end)
  :hidden                | _     => (:hidden_start, :hidden_end)
  :fallback              | true  => (:word, :word)
  :fallback              | false => (:fallback_start, :fallback_end)
  :inline or :formatting | true  => (:word, :word)
  :inline or :formatting | false => (:inline_tag, :inline_tag)
}

// Formatting with attributes always leaves a trace, even if it's an icon that holds only a space.
fn is_bare_formatting(element: Element, profile: Profile) -> Bool {
  profile.layout(profile.meant_name(element.name)) == :formatting
    and Tag.of(element, profile).attributes.is_empty()
}

fn fillings_of(entries: [Entry], profile: Profile) -> List<Filling> {
  var fillings = List.filled(entries.size, Filling.nothing)
  for at, entry in reverse entries {
    adds: Filling = match entry.node {
      _ if entry.fate == :dropped => :nothing
      _ if entry.fate is :masked(_, _) => :words_or_elements
      :comment(_) | :text("") => :nothing
      :text(text) if whitespace.is_blank(text) => :spaces
      :element(element)
        if fillings[at] != :words_or_elements and is_bare_formatting(element, profile) =>
          fillings[at]
      :text(_) | :element(_) => :words_or_elements
    }

    if entry.parent is some(parent)
        and adds != :nothing
        and fillings[parent] != :words_or_elements {
      fillings[parent] = adds
    }
  }

  fillings
}
