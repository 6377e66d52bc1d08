// What must never happen, checked on the original trees under random profiles.

import equimark {
  Alias, Change, Location, Node, Profile, Rules, Run, compare, equivalent, parse_html,
}
import random { Rng }
import ./support/generate { trials, with_aliases }
import ./support/helpers { is_whitespace, meant, words_in }

fn spelled_out(character: Char) -> Text {
  if is_whitespace(character) { "[{Int(character)}]" } else { "{character}" }
}

// Returns the words that a reader would see. Preserved whitespace is spelled out, as a part of
// them. A hidden element that isn't in `unshown` is read as a block.
fn visible_text(nodes: [Node], rules: Rules, unshown: [Text], is_preserving: Bool = false) -> Text {
  var all = ""
  for node in nodes {
    match node {
      :text(text) if is_preserving => all.add(text.chars.map(spelled_out).join(""))
      :text(text) => all.add(text)
      :comment(_) => {}
      :element(element) if unshown.has(meant(element.name, rules)) => {}
      :element(element) => {
        name = meant(element.name, rules)
        is_exact = is_preserving or rules.preserving.has(name) or rules.preserving.has(element.name)
        inside = visible_text(element.children, rules, unshown, is_exact)
        all.add(
          if rules.blocks.has(name) or rules.inline_blocks.has(name) or rules.hidden.has(name) {
            " {inside} "
          } else {
            inside
          }
        )
      }
    }
  }

  all
}

fn subsets(names: [Text]) -> List<List<Text>> {
  var all: List<List<Text>> = [[]]
  for name in names { all.append(all.map(subset => subset + [name])) }
  all
}

test "equivalent documents have the same words and the same preserved whitespace" (seed: u32) {
  for trial in trials(seed) + with_aliases(trials(seed), seed) {
    rules = Rules { ..trial.rules, unordered: [] }
    if equivalent(trial.left, trial.right, Profile.new(rules)) {
      for unshown in subsets(rules.hidden + rules.fallbacks) {
        expect words_in(visible_text(trial.left, rules, unshown))
          == words_in(visible_text(trial.right, rules, unshown))
      }
    }
  }
}

test "two names match only if one stands for the other, or both for the same" (seed: u32) {
  names = ["p", "q", "r", "s"]
  for trial in with_aliases(trials(seed), seed) {
    aliases = trial.rules.aliases
    profile = Profile.new(trial.rules)
    for a in names {
      for b in names {
        are_linked = aliases.has(Alias { name: a, stands_for: b })
          or aliases.has(Alias { name: b, stands_for: a })
          or aliases.any(each => each.name == a and aliases.has(Alias { ..each, name: b }))
        expect equivalent(parse_html("<{a}>x</{a}>"), parse_html("<{b}>x</{b}>"), profile)
          == (a == b or are_linked)
      }
    }
  }
}

// Picks an element, gives it an attribute that no profile ignores, and writes it `count` times.
// Returns false if there's none.
fn repeat_one(edit nodes: List<Node>, count: Size, edit rng: Rng) -> Bool {
  for at in rng.sample(List.filled_by(nodes.size, index => index), nodes.size) {
    if edit nodes[at] is :element(element) {
      if rng.below(3) > 0 and repeat_one(edit element.children, count, edit rng) { return true }

      element.attributes["key"] = "1"
      repeated = nodes.remove(at)
      for _ in 0..count { nodes.insert(at, repeated) }
      return true
    }
  }

  false
}

test "losing an element that has attributes is noticed, even beside its twins" (seed: u32) {
  var rng = random.new(seed)
  for trial in trials(seed) {
    count = rng.below(3)
    var fewer = copy trial.left, more = copy trial.left, same_choices = copy rng
    if repeat_one(edit fewer, count, edit rng)
        and repeat_one(edit more, count + 1, edit same_choices) {
      expect not equivalent(fewer, more, Profile.new(trial.rules))
    }
  }
}

// Gives each text and element a word of its own, and lists the paths that lead to them.
fn label(edit nodes: [Node], parent: [Size], edit paths: List<List<Size>>) {
  for at, edit node in nodes {
    if node is :comment(_) { continue }

    path = parent + [at]
    paths.push(path)
    if edit node is :text(text) { text.add("{path}") }
    if edit node is :element(element) {
      label(edit element.children, path, edit paths)
      element.children.push(:text("{path}"))
    }
  }
}

fn node_at(nodes: [Node], path: [Size]) -> Node {
  Location { path, point: :start, xpath: "" }.node_in(nodes) else panic("the path leads to a node")
}

fn put(edit nodes: [Node], path: [Size], take node: Node) {
  if path.size > 1 and edit nodes[path[0]] is :element(element) {
    return put(edit element.children, path[1..], node)
  }

  nodes[path[0]] = node
}

fn may_trade_places(document: [Node], a: [Size], b: [Size], rules: Rules) -> Bool {
  parent = a[..a.size - 1]
  parent == b[..b.size - 1]
    and not parent.is_empty()
    and node_at(document, parent) is :element(element)
    and rules.unordered.has(meant(element.name, rules))
    and node_at(document, a) is :element(_)
    and node_at(document, b) is :element(_)
}

test "swapping two nodes is noticed, unless they're children of one unordered element" (seed: u32) {
  var rng = random.new(seed)
  for trial in trials(seed) + with_aliases(trials(seed), seed) {
    profile = Profile.new(trial.rules)
    var document = copy trial.left, paths = List<List<Size>>()
    label(edit document, [], edit paths)
    for _ in 0..5 {
      [a, b] = rng.sample(paths, min(paths.size, 2)) else continue
      if a.first_items(b.size) == b.first_items(a.size) { continue }  // One holds the other.

      var swapped = copy document
      put(edit swapped, a, node_at(document, b))
      put(edit swapped, b, node_at(document, a))
      expect may_trade_places(document, a, b, trial.rules)
        or not equivalent(document, swapped, profile)
    }
  }
}

fn is_in(document: [Node], location: Location) -> Bool {
  match (location.node_in(document), location.point) {
    (none, :end) => location.path.is_empty()
    (some(:element(_)), :start | :end) => true
    (some(:text(text)), :byte(offset)) => offset < text.size
    else => false
  }
}

fn starts_at(runs: [Run], document: [Node], location: Location) -> Bool {
  [run, ..] = runs else return true
  (some(:text(text)), :byte(offset)) =
    (location.node_in(document), location.point) else return false
  text[offset] == run.text[0] or (run.text[0] == ' ' and text[offset].is_space())
}

fn name_at(document: [Node], location: Location) -> Text? {
  :element(element) = try location.node_in(document) else return none
  element.name
}

fn attribute_at(document: [Node], location: Location, name: Str) -> Text? {
  :element(element) = try location.node_in(document) else return none
  element.attributes.get(name)
}

test "every difference can be seen at its locations" (seed: u32) {
  for trial in trials(seed) {
    profile = Profile.new(trial.rules)
    differences = compare(trial.left, trial.right, profile)
    expect differences.is_empty() == equivalent(trial.left, trial.right, profile)
    for found in differences {
      expect is_in(trial.left, found.left) and is_in(trial.right, found.right)
      names = (name_at(trial.left, found.left), name_at(trial.right, found.right))
      match found.change {
        :text(left, right) => {
          expect left != right
          expect starts_at(left, trial.left, found.left)
            and starts_at(right, trial.right, found.right)
        }
        :attribute(name, left, right) => {
          expect left != right
          expect attribute_at(trial.left, found.left, name) == left
          expect attribute_at(trial.right, found.right, name) == right
        }
        :removed(tag) => expect names.0 == tag.name
        :added(tag) => expect names.1 == tag.name
        :renamed(left, right) => expect left != right and names.0 == left and names.1 == right
        :formatting(left, right) =>
          expect left != right and names.0 is not none and names.1 is not none
      }
    }
  }
}
