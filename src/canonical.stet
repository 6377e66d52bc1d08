// The one form that all equivalent documents share.

import ./flatten { flatten }
import ./outline { Entry }
import ./profile { Profile, Tag }
import ./token { Item, Symbol, Token, items_of, symbols, with_elements }
import ./tree { Node }

pub fn meaning(document: [Node], profile: Profile) -> List<Symbol> {
  symbols(canonical_tokens(outline.entries(document), profile))
}

// Flattens a document, and sorts the children of its unordered elements, innermost first.
pub fn canonical_tokens(entries: [Entry], profile: Profile) -> List<Token> {
  var tokens = flatten(entries, profile), starts = List<Size>()
  for at in 0..tokens.size {
    if tokens[at].symbol.content is :start(_) { starts.push(at) }
    if tokens[at].symbol.content is :end(_) {
      start = starts.pop() else panic("the tags of a tree are balanced")
      if tokens[start].symbol.content is :start(tag) and profile.is_unordered(tag.name) {
        sort_elements(edit tokens[start + 1..at])
      }
    }
  }

  tokens
}

fn sort_elements(edit contents: [Token]) {
  items = items_of(contents)
  var elements = items.filter(item => item.is_element())
  if elements.size < 2 { return }

  elements.sort_with(sorts_before)
  var sorted = List<Token>()
  for item in with_elements(items, elements) { sorted.extend(item.tokens) }
  for at, token in take sorted { contents[at] = token }
}

// One whole element can't be the beginning of another, so two that never differ are equal.
fn sorts_before(a: Item, b: Item) -> Bool {
  for at, token in a.tokens {
    other = b.tokens[at]
    if token.symbol != other.symbol { return sort_key(token.symbol) < sort_key(other.symbol) }
  }

  false
}

fn sort_key(symbol: Symbol) -> (Int, Str, [(Text, Text)], [Tag]) {
  style = symbol.style.value[..]
  match symbol.content {
    :word(text) => (0, text, [], style)
    :space => (1, "", [], style)
    :preserved_space(text) => (2, text, [], style)
    :start(tag) => (3, tag.name, tag.attributes, style)
    :end(_) => (4, "", [], style)
  }
}
