// Which changes of order make no difference. unordered_formatting.tests has more on children that
// are formatting.

import equimark { Location, Node, Profile, Rules, equivalent }
import random
import ./support/generate { trials, with_aliases }
import ./support/helpers { meant, same, sample_rules }

test "unordered children may trade places, at every level" {
  expect same(sample_rules, "<ul><li>a</li> <li>b</li></ul>", "<ul><li>b</li><li> a </li></ul>")
  expect same(
    sample_rules,
    "<ul><ul><x/><z/></ul><ul><y/></ul></ul>",
    "<ul><ul><y/></ul><ul><z/><x/></ul></ul>",
  )
  expect same(
    sample_rules,
    "<tags><x> a </x> <b><x> b </x></b></tags>",
    "<tags><b><x> b </x></b> <x> a </x></tags>",
  )
}

test "unordered children are counted, and their own children keep their order" {
  expect not same(
    sample_rules,
    "<ul><x/><x/><y/></ul>",
    each("<ul><x/><y/></ul>", "<ul><x/><y/><y/></ul>"),
  )
  expect not same(sample_rules, "<ul><li><x/><y/></li></ul>", "<ul><li><y/><x/></li></ul>")
}

test "the text among unordered children stays in place" {
  expect same(sample_rules, "<tags><x/> and <y/></tags>", "<tags><y/> and <x/></tags>")
  expect not same(sample_rules, "<tags>a<x/>b</tags>", "<tags>b<x/>a</tags>")
  expect not same(sample_rules, "<tags><x>a</x> <x>b</x></tags>", "<tags><x>a</x><x>b</x></tags>")
  expect not same(sample_rules, "<pre><ul> <li/>\n</ul></pre>", "<pre><ul>\n<li/> </ul></pre>")
}

// If the first two matched, all four would, and the words "a b" would match "ab".
test "a block can't trade places so that a space comes to separate two words" {
  shape = each("<tags>_</tags>|b", "<tags>_|b</tags>", "<tags>_|<x>b</x></tags>")
  (word_last, block_last) = (shape.replace("_", "<p/><x>a</x>"), shape.replace("_", "<x>a</x><p/>"))
  expect not same(sample_rules, word_last.replace("|", " "), block_last.replace("|", " "))
  expect same(sample_rules, block_last.replace("|", " "), block_last.replace("|", ""))
  expect same(sample_rules, block_last.replace("|", ""), word_last.replace("|", ""))
}

test "a hidden child may trade places, unless that changes which spaces count or where they are" {
  expect same(
    sample_rules,
    "<ul> <meta> <note>a</note> <x/> </ul>",
    "<ul><x/><note>a</note><meta></ul>",
  )
  expect same(sample_rules, "<ul><x/> <meta> <y/></ul>", "<ul><y/> <meta><x/></ul>")
  expect same(sample_rules, "a<tags><meta> <x>b</x></tags>c", "a<tags><x>b</x> <meta></tags>c")
  expect not same(sample_rules, "<ul><x/> <y/><meta></ul>", "<ul><meta> <x/><y/></ul>")
  expect not same(sample_rules, "<ul><x/> <meta> <y/></ul>", "<ul><meta> <x/> <y/></ul>")
}

// Gives each text and element a word of its own, and lists the paths that lead to them.
fn label(edit nodes: [Node], parent: [Size], edit paths: List<List<Size>>) {
  for at, edit node in nodes {
    if node is :comment(_) { continue }

    path = parent + [at]
    paths.push(path)
    if edit node is :text(text) { text.add("{path}") }
    if edit node is :element(element) {
      label(edit element.children, path, edit paths)
      element.children.push(:text("{path}"))
    }
  }
}

fn node_at(nodes: [Node], path: [Size]) -> Node {
  Location { path, point: :start, xpath: "" }.node_in(nodes) else panic("the path leads to a node")
}

fn put(edit nodes: [Node], path: [Size], take node: Node) {
  if path.size > 1 and edit nodes[path[0]] is :element(element) {
    return put(edit element.children, path[1..], node)
  }

  nodes[path[0]] = node
}

fn may_trade_places(document: [Node], a: [Size], b: [Size], rules: Rules) -> Bool {
  parent = a[..a.size - 1]
  parent == b[..b.size - 1]
    and not parent.is_empty()
    and node_at(document, parent) is :element(element)
    and rules.unordered.has(meant(element.name, rules))
    and node_at(document, a) is :element(_)
    and node_at(document, b) is :element(_)
}

test "swapping two nodes is noticed, unless they're children of one unordered element" (seed: u32) {
  var rng = random.new(seed)
  for trial in trials(seed) + with_aliases(trials(seed), seed) {
    profile = Profile.new(trial.rules)
    var document = copy trial.left, paths = List<List<Size>>()
    label(edit document, [], edit paths)
    for _ in 0..5 {
      [a, b] = rng.sample(paths, min(paths.size, 2)) else continue
      if a.first_items(b.size) == b.first_items(a.size) { continue }  // One holds the other.

      var swapped = copy document
      put(edit swapped, a, node_at(document, b))
      put(edit swapped, b, node_at(document, a))
      expect may_trade_places(document, a, b, trial.rules)
        or not equivalent(document, swapped, profile)
    }
  }
}
