// The one form that all equivalent documents share.

import ./flatten { flatten }
import ./outline { Entry }
import ./profile { Profile }
import ./reading { Mark, all_bytes_are_seen, mask, reading, seen, with_text }
import ./tag { Tag }
import ./token {
  Item, Symbol, Token, items_of, marks_of, symbols, tokens_in, with_content, with_elements,
}
import ./tree { Node }

part proofs/canonical

pub fn meaning(document: [Node], profile: Profile) -> List<Symbol> {
  claim if keeps_order(profile) {
    every unshown: List<Text> {
      seen(read_out(result, profile), unshown) == reading(document, profile, unshown)
    }
  }

  claim every byte: u8 {
    read_out(result, profile).count_of(:byte(byte))
      == reading(document, profile, []).count_of(:byte(byte))
  }

  entries = outline.entries(document, profile)
  tokens = canonical_tokens(entries, profile)
  proof symbols_read_alike(tokens, profile)
  proof order_keeps_counts(tokens, flatten(entries, profile), profile)
  proof all_bytes_are_seen(marks_of(flatten(entries, profile), profile))
  symbols(tokens)
}

pub spec fn read_out(meant: [Symbol], profile: Profile) -> [Mark] {
  last = meant.last() else return []
  with_content(read_out(meant[..meant.size - 1], profile), last.content, profile)
}

pub spec fn keeps_order(profile: Profile) -> Bool {
  every name: Text { not profile.is_unordered(name) }
}

// Flattens a document, and sorts the children of its unordered elements, innermost first.
pub fn canonical_tokens(entries: [Entry], profile: Profile) -> List<Token> {
  // Sorting loses no word, space or tag, and adds none.
  claim is_permutation(result, flatten(entries, profile))
  claim if keeps_order(profile) { identical(result, flatten(entries, profile)) }

  var tokens = flatten(entries, profile), starts = List<Size>()
  spec unsorted = tokens
  for at in 0..tokens.size {
    // The sorts so far have only moved tokens.
    invariant is_permutation(tokens, unsorted)
    invariant if keeps_order(profile) { identical(tokens, unsorted) }

    if tokens[at].symbol.content is :start(_) { starts.push(at) }
    if tokens[at].symbol.content is :end(_) {
      start = starts.pop() else panic("the tags of a tree are balanced")
      if tokens[start].symbol.content is :start(some(tag)) and profile.is_unordered(tag.name) {
        spec earlier = tokens
        sort_elements(edit tokens[start + 1..at])

        // Reordering one element's tokens only reorders the document's.
        proof reordered_in_part(tokens, earlier, start + 1, at)

        // And two reorderings make one.
        proof permutation_transitive(tokens, earlier, unsorted)
      }
    }
  }

  tokens
}

fn sort_elements(edit contents: [Token]) {
  claim is_permutation(contents, old contents)

  items = items_of(contents)
  var elements = items.filter(item => item.is_element())
  if elements.size < 2 { return }

  elements.sort_with(sorts_before)
  var sorted = List<Token>()
  arranged = with_elements(items, elements)
  for at, item in arranged {
    invariant identical(sorted, tokens_in(arranged[..at]))

    sorted.extend(item.tokens)
  }

  proof items_carry_tokens(arranged, items)
  spec moved = sorted
  for at, token in take sorted {
    invariant identical(contents[..at], moved[..at])
      and identical(contents[at..], (old contents)[at..])

    contents[at] = token
  }

  proof reordered_in_part(contents, old contents, 0, moved.size)
}

// One whole element can't be the beginning of another, so two that never differ are equal.
fn sorts_before(a: Item, b: Item) -> Bool {
  for at, token in a.tokens {
    other = b.tokens[at]
    if token.symbol != other.symbol { return sort_key(token.symbol) < sort_key(other.symbol) }
  }

  false
}

fn sort_key(symbol: Symbol) -> (Int, Str, [(Text, Text)], [Text], [Tag]) {
  style = symbol.style.value[..]
  match symbol.content {
    :word(text) => (0, text, [], [], style)
    :space => (1, "", [], [], style)
    :preserved_space(text) => (2, text, [], [], style)
    :start(some(tag)) => (3, tag.name, tag.attributes, tag.masked, style)
    :end(_) => (4, "", [], [], style)
    :masked => (5, "", [], [], style)
    :start(none) => (6, "", [], [], style)
  }
}
