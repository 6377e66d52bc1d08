// Random documents, and small edits that may or may not change what they mean.

import equimark { Element, Node, Rules }
import random { Rng }

const names: List<Text> = ["p", "q", "r", "s"]
const texts: List<Text> = ["", " ", " ", "\n\t", "a", "é", "a ", " a", " a  é "]

pub data Trial { rules: Rules, left: List<Node>, right: List<Node> }

pub fn trials(seed: u32) -> List<Trial> {
  var rng = random.new(seed), made = List<Trial>()
  for _ in 0..40 {
    left = random_nodes(edit rng, 3)
    var right = copy left
    for _ in 0..=rng.below(2) { mutate(edit right, edit rng) }
    made.push(Trial { rules: random_rules(edit rng), left, right })
  }

  made
}

fn random_rules(edit rng: Rng) -> Rules {
  var rules = Rules {}
  for name in names {
    match rng.below(5) {
      0 => rules.blocks.push(name)
      1 => rules.inline_blocks.push(name)
      2 | 3 => rules.formatting.push(name)
      else => {}
    }

    if rng.below(6) == 0 { rules.preserving.push(name) }
    if rng.below(3) == 0 {
      if rules.formatting.has(name) {
        rules.unseen_on_spaces.push(name)
      } else {
        rules.unordered.push(name)
      }
    }
  }

  rules
}

fn random_nodes(edit rng: Rng, depth: Int) -> List<Node> {
  var nodes = List<Node>()
  for _ in 0..rng.below(4) {
    if depth > 0 and rng.below(5) < 3 {
      children = random_nodes(edit rng, depth - 1)
      nodes.push(random_element(edit rng, children))
    } else if rng.below(10) == 0 {
      nodes.push(:comment("a"))
    } else {
      nodes.push(:text(texts[rng.below(texts.size)]))
    }
  }

  nodes
}

fn random_element(edit rng: Rng, take children: List<Node>) -> Node {
  var element = Element { name: names[rng.below(names.size)], children }
  if rng.below(4) == 0 { element.attributes["id"] = "{rng.below(2)}" }
  :element(element)
}

fn mutate(edit nodes: List<Node>, edit rng: Rng) {
  if nodes.is_empty() { return nodes.append(random_nodes(edit rng, 0)) }

  at = rng.below(nodes.size)
  if rng.below(3) > 0 and edit nodes[at] is :element(element) {
    return mutate(edit element.children, edit rng)
  }

  match rng.below(6) {
    0 => nodes.insert(at, :text(texts[rng.below(texts.size)]))
    1 => _ = nodes.remove(at)
    2 => nodes.swap(at, rng.below(nodes.size))
    3 => nodes[at] = random_element(edit rng, [nodes[at]])
    4 if nodes[at] is :element(element) => nodes[at] = random_element(edit rng, element.children)
    else => nodes[at] = inside_out(nodes[at])
  }
}

fn inside_out(node: Node) -> Node {
  :element(outer) = node else return node
  [:element(inner)] = outer.children else return node
  :element(Element { ..inner, children: [:element(Element { ..outer, children: inner.children })] })
}
