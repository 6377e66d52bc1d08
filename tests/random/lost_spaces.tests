// Takes each space in turn out of a random page of HTML, under the HTML rules.

import equimark { Element, Node, Profile, equivalent, html_rules }
import random { Rng }
import ../support/generate { one_of }
import ../support/helpers { as_html, words_in }
import ../support/html_elements { blocks, boxes, decorations, fallbacks, hidden, others, typefaces }

fn random_page(edit rng: Rng, depth: Int) -> List<Node> {
  var nodes = List<Node>()
  for _ in 0..rng.below(6) {
    if depth == 0 or rng.below(3) > 0 {
      nodes.push(:text(one_of([" ", "a"], edit rng)))
    } else {
      kind = one_of([blocks, boxes, fallbacks, hidden, typefaces, decorations, others], edit rng)
      name = one_of(kind, edit rng)
      nodes.push(:element(Element { name, children: random_page(edit rng, depth - 1) }))
    }
  }

  nodes
}

// Returns each page that lacks just one of this page's spaces.
fn with_a_space_lost(page: [Node]) -> List<List<Node>> {
  var pages = List<List<Node>>()
  for at, node in page {
    if node is :text(" ") { pages.push(page[..at] + page[at + 1..]) }
    if node is :element(element) {
      for children in with_a_space_lost(element.children) {
        pages.push(page[..at] + [:element(Element { ..element, children })] + page[at + 1..])
      }
    }
  }

  pages
}

// Lays out a page by the lists above, and not by the rules. A box is drawn as a word in brackets.
fn on_screen(page: [Node], unshown: [Text]) -> Text {
  var shown = ""
  for node in page {
    if node is :text(text) { shown.add(text) }
    if node is :element(element)
        and not hidden.has(element.name)
        and not unshown.has(element.name) {
      inside = on_screen(element.children, unshown)
      if blocks.has(element.name) {
        shown.add(" {inside} ")
      } else if boxes.has(element.name) {
        shown.add("[ {inside} ]")
      } else {
        shown.add(inside)
      }
    }
  }

  shown
}

test "a lost space is noticed if it would join two words for any reader" (seed: u32) {
  var rng = random.new(seed)
  profile = Profile.new(html_rules())
  for _ in 0..40 {
    page = random_page(edit rng, 3)
    some_fallbacks = rng.sample(fallbacks, rng.between(1, 3))
    for changed in with_a_space_lost(page).filter(other => equivalent(page, other, profile)) {
      for unshown in [List<Text>(), some_fallbacks, fallbacks] {
        (before, after) = (on_screen(page, unshown), on_screen(changed, unshown))
        if words_in(before) != words_in(after) { Log.line("{as_html(page)}, without {unshown}") }
        expect words_in(before) == words_in(after)
      }
    }
  }
}
