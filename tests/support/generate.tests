// Random documents, and small edits that may or may not change what they mean.

import equimark {
  Alias, DefaultAttribute, Element, Node, Rules, SelectedAttribute, SelectedWord, Selector,
  SetAttribute,
}
import random { Rng }
import ./helpers { meant }

const names: List<Text> = ["p", "q", "r", "s"]
const texts: List<Text> = ["", " ", " ", "\n\t", "a", "é", "a ", " a", " a  é "]

// Every kind of whitespace, and then characters that are easily taken for it, or for each other.
const characters = " \t\n\r\u{c}\u{b}\u{85}\u{a0}\u{2003}aAà…".char_list()

const attribute_names: List<Text> = ["id", "class", "rel"]
const name_patterns: List<Text> = ["id", "class", "rel*", "cl*", "*", "i", "*d"]
const word_patterns: List<Text> = ["x", "y", "x*", "*", "*y", "x y"]

const values: List<Text> = [
  "",
  " ",
  "x",
  "X",
  "xy",
  "x y",
  "y x",
  "\tx\r\ny\u{c}x ",
  "x\u{a0}y",
  "…",
]

pub data Trial { rules: Rules, left: List<Node>, right: List<Node> }

pub fn trials(seed: u32, most_edits: Int = 2) -> List<Trial> {
  var rng = random.new(seed), made = List<Trial>()
  for _ in 0..40 {
    left = random_nodes(edit rng, 3)
    var right = copy left
    for _ in 0..=rng.below(most_edits) { mutate(edit right, edit rng) }
    made.push(Trial { rules: random_rules(edit rng), left, right })
  }

  made
}

// Trials under rules that also ignore and mask.
pub fn selective_trials(seed: u32, most_edits: Int = 2) -> List<Trial> {
  var rng = random.new(~seed), made = trials(seed, most_edits)
  for edit trial in made {
    for _ in 0..=rng.below(8) { add_entry(edit trial.rules, edit rng) }

    // Most edits aren't to values, so some trials differ in nothing else.
    if rng.below(3) == 0 {
      change_values(edit trial.left, 1, edit rng)
      trial.right = trial.left
      change_values(edit trial.right, 2, edit rng)
    }
  }

  made
}

// The same trials with some aliases, which the right documents use differently from the left.
pub fn with_aliases(take made: List<Trial>, seed: u32) -> List<Trial> {
  var rng = random.new(seed +% 1)
  for edit trial in made {
    add_aliases(edit trial.rules, edit rng)
    trial.right = with_synonyms(trial.right, trial.rules, edit rng)
  }

  made
}

pub fn all_trials(seed: u32, most_edits: Int = 2) -> List<Trial> {
  unaliased = trials(seed, most_edits) + selective_trials(seed, most_edits)
  unaliased + with_aliases(unaliased, seed)
}

// Gives each element any name that means what its own does.
pub fn with_synonyms(take nodes: List<Node>, rules: Rules, edit rng: Rng) -> List<Node> {
  for edit node in nodes {
    if edit node is :element(element) {
      synonyms = names.filter(name => meant(name, rules) == meant(element.name, rules))
      element.name = one_of(synonyms, edit rng)
      element.children = with_synonyms(element.children, rules, edit rng)
    }
  }

  nodes
}

pub fn one_of<T: Copy>(choices: [T], edit rng: Rng) -> T { choices[rng.below(choices.size)] }

fn random_rules(edit rng: Rng) -> Rules {
  var rules = Rules {}
  for name in names {
    match rng.below(7) {
      0 => rules.blocks.push(name)
      1 => rules.inline_blocks.push(name)
      2 | 3 => rules.formatting.push(name)
      4 => rules.hidden.push(name)
      5 => rules.fallbacks.push(name)
      else => {}
    }

    if rng.below(6) == 0 { rules.preserving.push(name) }
    if rng.below(3) == 0 {
      if rules.formatting.has(name) {
        rules.unseen_on_spaces.push(name)
      } else {
        rules.unordered.push(name)
      }
    }
  }

  for name in attribute_names {
    add_attribute_rules(edit rules, none, name, edit rng)
    for element in names { add_attribute_rules(edit rules, element, name, edit rng) }
  }

  rng.shuffle(edit rules.sets)
  rng.shuffle(edit rules.defaults)
  rules
}

fn add_attribute_rules(edit rules: Rules, element: Str?, name: Str, edit rng: Rng) {
  if rng.below(4) == 0 { rules.sets.push(SetAttribute { element, name }) }
  if rng.below(3) == 0 {
    rules.defaults.push(DefaultAttribute { element, name, value: one_of(values, edit rng) })
  }
}

fn add_entry(edit rules: Rules, edit rng: Rng) {
  selector = random_selector(edit rng)
  attribute = SelectedAttribute { selector, name: one_of(name_patterns, edit rng) }
  match rng.below(9) {
    0 => rules.ignored_attributes.push(attribute)
    1 | 2 => rules.masked_attributes.push(attribute)
    3 if selector != Selector {} => rules.ignored_elements.push(selector)
    4 | 5 if selector != Selector {} => rules.masked_elements.push(selector)
    else => if rng.choice(rules.sets) is some(set) {
      rules.ignored_words.push(SelectedWord {
        selector: Selector { ..selector, element: set.element else selector.element },
        name: set.name,
        word: one_of(word_patterns, edit rng),
      })
    }
  }
}

fn add_aliases(edit rules: Rules, edit rng: Rng) {
  shuffled = rng.sample(names, names.size)
  count = 1 + rng.below(names.size - 1)
  for name in shuffled[..count] {
    stands_for = one_of(shuffled[count..], edit rng)
    rules.aliases.push(Alias { name, stands_for })

    // A preserving name can't stand for one that isn't.
    if rules.preserving.has(name) { rules.preserving.push_unique(stands_for) }

    // An ignored word has to stay a word of a set.
    for entry in rules.ignored_words.filter(each => each.selector.element == name) {
      rules.sets.push(SetAttribute { element: stands_for, name: entry.name })
    }
  }
}

fn random_selector(edit rng: Rng) -> Selector {
  var selector = Selector {}
  if rng.below(2) == 0 { selector.element = one_of(names, edit rng) }
  if rng.below(2) == 0 {
    selector.attribute = one_of(attribute_names, edit rng)
    if rng.below(2) == 0 { selector.value = one_of(values, edit rng) }
  }

  selector
}

fn random_text(edit rng: Rng) -> Text {
  var text = one_of(texts, edit rng)
  while rng.below(3) == 0 { text = mistyped(text, edit rng) }
  text
}

// Adds, removes or replaces a character.
fn mistyped(text: Str, edit rng: Rng) -> Text {
  var typed = text.char_list()
  at = rng.below(typed.size + 1)
  if at < typed.size and rng.below(2) == 0 { _ = typed.remove(at) }
  if rng.below(3) > 0 { typed.insert(at, one_of(characters, edit rng)) }
  typed.map(character => "{character}").join("")
}

fn random_nodes(edit rng: Rng, depth: Int) -> List<Node> {
  var nodes = List<Node>()
  for _ in 0..rng.below(4) {
    if depth > 0 and rng.below(5) < 3 {
      nodes.append(random_elements(edit rng, depth))
    } else if rng.below(10) == 0 {
      nodes.push(:comment("a"))
    } else {
      nodes.push(:text(random_text(edit rng)))
    }
  }

  nodes
}

// Tags that are directly nested can be renested, and siblings that nearly match are hard to sort.
fn random_elements(edit rng: Rng, depth: Int) -> List<Node> {
  var children = random_nodes(edit rng, depth - 1)
  if rng.below(6) == 0 { children = [random_icon(edit rng)] }
  if rng.below(5) == 0 { children = [random_element(edit rng, children)] }
  element = random_element(edit rng, children)
  if depth > 2 or rng.below(3) > 0 { return [element] }

  var siblings: List<Node> = [element]
  mutate(edit siblings, edit rng)
  siblings + [element]
}

fn random_element(edit rng: Rng, take children: List<Node>) -> Node {
  var element = Element { name: one_of(names, edit rng), children }
  if rng.below(3) == 0 {
    for _ in 0..=rng.below(3) { set_attribute(edit element, edit rng) }
  }

  :element(element)
}

// It's only an icon if the rules make it formatting.
fn random_icon(edit rng: Rng) -> Node {
  var icon = Element { name: one_of(names, edit rng), children: [:text(" ")] }
  set_attribute(edit icon, edit rng)
  :element(icon)
}

fn set_attribute(edit element: Element, edit rng: Rng) {
  name = one_of(attribute_names, edit rng)
  element.attributes[name] = one_of(values, edit rng)
}

// Sets an attribute on about one in every `odds` elements.
fn change_values(edit nodes: [Node], odds: Int, edit rng: Rng) {
  for edit node in nodes {
    if node is :element(_) and rng.below(odds) == 0 { retype(edit node, edit rng) }
    if edit node is :element(element) { change_values(edit element.children, odds, edit rng) }
  }
}

fn mutate(edit nodes: List<Node>, edit rng: Rng) {
  if nodes.is_empty() { return nodes.append(random_nodes(edit rng, 0)) }

  at = rng.below(nodes.size)
  if rng.below(3) > 0 and edit nodes[at] is :element(element) {
    return mutate(edit element.children, edit rng)
  }

  match rng.below(8) {
    0 => nodes.insert(at, :text(random_text(edit rng)))
    1 => _ = nodes.remove(at)
    2 => nodes.swap(at, rng.below(nodes.size))
    3 => nodes[at] = random_element(edit rng, [nodes[at]])
    4 if nodes[at] is :element(element) => nodes[at] = random_element(edit rng, element.children)
    5 | 6 => retype(edit nodes[at], edit rng)
    else => nodes[at] = inside_out(nodes[at])
  }
}

fn retype(edit node: Node, edit rng: Rng) {
  match edit node {
    :text(text) | :comment(text) => text = mistyped(text, edit rng)
    :element(element) => if rng.choice(element.attributes.keys()) is some(name) {
      element.attributes[name] = one_of(values, edit rng)
    } else {
      set_attribute(edit element, edit rng)
    }
  }
}

pub fn inside_out(node: Node) -> Node {
  :element(outer) = node else return node
  [:element(inner)] = outer.children else return node
  :element(Element { ..inner, children: [:element(Element { ..outer, children: inner.children })] })
}
