// Rewrites a document in the ways that its profile says don't matter. Unlike the model, this never
// flattens or collapses anything, so it doesn't share the package's view of how that's done.

import equimark { Element, Node, Profile, Rules, compare }
import random { Rng }
import ../support/generate {
  Trial, inside_out, one_of, selective_trials, trials, with_aliases, with_synonyms,
}
import ../support/helpers { as_html, is_whitespace, words_in }
import ./model { default_of, is_set, tag_of }

type Rewrite =
  | split_text
  | respace
  | format_space
  | indent_around
  | indent_inside
  | indent_deeper
  | repeat_space_after_hidden
  | move_attributes
  | state_default
  | respell_set
  | split_formatting
  | renest_formatting
  | repeat_formatting
  | add_empty_formatting
  | shuffle

const gaps: List<Text> = [" ", "\t", "\n", "\r", "\u{c}", "\r\n    "]

type Rewriter { rewrite: Rewrite, rules: read Rules, rng: Rng }

fn rewritten(document: [Node], rewrite: Rewrite, rules: Rules, edit rng: Rng) -> List<Node> {
  var rewriter = Rewriter { rewrite, rules, rng: random.new(rng.next()) }
  rewriter.nodes(document, false, false)
}

// Makes every kind of rewrite, in a random order.
pub fn disguised(take document: List<Node>, rules: Rules, edit rng: Rng) -> List<Node> {
  for rewrite in rng.sample(Rewrite.all, Rewrite.all.size) {
    document = rewritten(document, rewrite, rules, edit rng)
  }

  document
}

fn Rewriter.nodes(edit self, nodes: [Node], is_preserving: Bool, is_unordered: Bool) -> List<Node> {
  var made = List<Node>()
  for node in nodes {
    is_chosen = @rng.below(3) > 0
    if is_chosen and @rewrite == :add_empty_formatting {
      if @rng.choice(@rules.formatting) is some(name) { made.push(:element(Element { name })) }
    }

    match node {
      :text(text) if is_chosen => made.append(@text(text, is_preserving))
      :element(written) => {
        is_exact = is_preserving or @rules.preserving.has(written.name)
        children = @nodes(written.children, is_exact, @rules.unordered.has(written.name))
        element = Element { ..written, children }
        is_after_space = made.last() is some(:text(text)) and text.ends_with(" ")

        // Splitting an unordered element's child would make two children.
        stays_whole = @rewrite == :split_formatting and is_unordered and @is_movable(element)
        made.append(
          if is_chosen and not stays_whole {
            @element(element, is_preserving, is_after_space)
          } else {
            [:element(element)]
          }
        )
      }
      else => made.push(node)
    }
  }

  made
}

fn Rewriter.gap(edit self) -> Text { one_of(gaps, edit @rng) }

fn Rewriter.text(edit self, text: Str, is_preserving: Bool) -> List<Node> {
  match @rewrite {
    :split_text => {
      first = text.first_bytes(@rng.below(text.size + 1))
      [:text(first), :comment(" note "), :text(text[first.size..])]
    }
    :respace if not is_preserving => [
      :text(text.chars.map(each => if is_whitespace(each) { @gap() } else { "{each}" }).join("")),
    ]
    :format_space if text.chars.all(is_whitespace) => {
      unseen = @rules.unseen_on_spaces.filter(name => not @rules.preserving.has(name))
      name = @rng.choice(unseen) else return [:text(text)]
      [:element(Element { name, children: [:text(text)] })]
    }
    else => [:text(text)]
  }
}

// `is_preserving` is about the whitespace around the element.
fn Rewriter.element(
  edit self,
  take element: Element,
  is_preserving: Bool,
  is_after_space: Bool,
) -> List<Node> {
  name = element.name
  is_block = @rules.blocks.has(name)
  is_block_inside = is_block or @rules.inline_blocks.has(name) or @rules.hidden.has(name)
  match @rewrite {
    :indent_around if is_block and not is_preserving =>
      return [:text(@gap()), :element(element), :text(@gap())]
    :indent_inside if is_block_inside and not is_preserving and not @rules.preserving.has(name) => {
      element.children.insert(0, :text(@gap()))
      element.children.push(:text(@gap()))
    }
    :indent_deeper if is_block_inside and not is_preserving => {
      @indent_edge(edit element, true)
      @indent_edge(edit element, false)
    }
    :repeat_space_after_hidden
      if @rules.hidden.has(name) and is_after_space and not is_preserving =>
        return [:element(element), :text(@gap())]
    :move_attributes =>
      element.attributes = Map.of_pairs(element.attributes.map((k, v) => (k, v)).reversed())
    :state_default => for rule in @rules.defaults {
      _ = element.attributes.get_or_insert(
        rule.name,
        default_of(name, rule.name, @rules) else continue,
      )
    }
    :respell_set => for attribute, edit value in element.attributes {
      if is_set(name, attribute, @rules) { value = @respelled(value) }
    }
    :split_formatting => {
      at = @rng.below(element.children.size + 1)
      first = Element { ..element, children: element.children[..at] }
      second = Element { ..element, children: element.children[at..] }
      if @only_styles(first) and @only_styles(second) { return [:element(first), :element(second)] }
    }
    :renest_formatting
      if element.children is [:element(inner)] and inner.name != name => if @only_styles(element)
          and @only_styles(inner) {
            return [inside_out(:element(element))]
          }
    :repeat_formatting if @only_styles(element) => element.children = [:element(element)]
    :shuffle if @rules.unordered.has(name) => @shuffle(edit element.children, is_block_inside)
    else => {}
  }

  [:element(element)]
}

// The edge of a line goes on into each element that's there, unless that's blank or may be moved.
fn Rewriter.indent_edge(edit self, edit parent: Element, is_start: Bool) {
  if @rules.preserving.has(parent.name) or @rules.unordered.has(parent.name) { return }

  edge = if is_start { 0 } else { parent.children.size - 1 }
  if edit parent.children.get(edge) is some(:element(child))
      and child.children.any(node => is_content(node, @rules)) {
    @indent_edge(edit child, is_start)
  }

  parent.children.insert(if is_start { 0 } else { parent.children.size }, :text(@gap()))
}

fn Rewriter.respelled(edit self, set: Str) -> Text {
  var members = words_in(set)
  if @rng.choice(members) is some(member) { members.push(member) }
  @rng.shuffle(edit members)
  @gap() + members.join(@gap())
}

// Formatting that has attributes and no words may be an icon.
fn Rewriter.only_styles(self, element: Element) -> Bool {
  @rules.formatting.has(element.name)
    and (element.attributes.is_empty() or element.children.any(has_word))
}

fn has_word(node: Node) -> Bool {
  match node {
    :text(text) => not text.chars.all(is_whitespace)
    :element(element) => element.children.any(has_word)
    :comment(_) => false
  }
}

// A word or an element. Formatting with no attributes only counts for what it holds.
fn is_content(node: Node, rules: Rules) -> Bool {
  :element(element) = node else return has_word(node)
  not rules.formatting.has(element.name)
    or not tag_of(element, rules).attributes.is_empty()
    or element.children.any(child => is_content(child, rules))
}

// A block or a hidden element only trades places with another kind if no space can be beside it,
// since that could change which spaces separate two words.
fn Rewriter.shuffle(edit self, edit children: [Node], is_on_own_lines: Bool) {
  can_mix = is_on_own_lines and children.all(child => @movable_name(child) is not none)
  for at in 0..children.size {
    other = @rng.below(children.size)
    first = @movable_name(children[at]) else continue
    second = @movable_name(children[other]) else continue
    are_alike = [@rules.blocks, @rules.hidden].all(kind => kind.has(first) == kind.has(second))
    if can_mix or are_alike { children.swap(at, other) }
  }
}

fn Rewriter.movable_name(self, node: Node) -> Text? {
  :element(element) = node else return none
  if @is_movable(element) { element.name } else { none }
}

fn Rewriter.is_movable(self, element: Element) -> Bool {
  not @rules.formatting.has(element.name)
    or element.children.any(child => is_content(child, @rules))
}

fn expect_no_difference(left: [Node], right: [Node], rules: Rules) {
  differences = compare(left, right, Profile.new(rules))
  if not differences.is_empty() {
    Log.line("{as_html(left)} and {as_html(right)}, under {rules}")
  }

  expect differences == []
}

test "no rewrite that the profile allows makes a difference" (seed: u32) {
  var rng = random.new(seed)
  for trial in trials(seed) {
    for rewrite in Rewrite.all {
      right = rewritten(trial.left, rewrite, trial.rules, edit rng)
      expect_no_difference(trial.left, right, trial.rules)
    }
  }
}

// Going from one disguise to another undoes rewrites too, as in joining what was split.
test "nor do many rewrites, on both sides" (seed: u32) {
  var rng = random.new(seed)
  for trial in trials(seed) {
    left = disguised(trial.left, trial.rules, edit rng)
    right = disguised(trial.left, trial.rules, edit rng)
    expect_no_difference(left, right, trial.rules)
  }
}

// The other rewrites add or move elements, which a selector may pick.
test "nor does respelling text or attributes, whatever is ignored or masked" (seed: u32) {
  var rng = random.new(seed)
  for trial in selective_trials(seed) {
    var right = copy trial.left
    for rewrite in [Rewrite.split_text, :respace, :indent_inside, :state_default, :respell_set] {
      right = rewritten(right, rewrite, trial.rules, edit rng)
    }

    expect_no_difference(trial.left, right, trial.rules)
  }
}

test "nor does writing one name for another that means the same" (seed: u32) {
  var rng = random.new(seed)
  for Trial { rules, left, .. } in with_aliases(trials(seed), seed) {
    expect_no_difference(left, with_synonyms(left, rules, edit rng), rules)
  }
}

test "every rewrite finds documents to change" {
  var rng = random.new(0)
  drawn = List.filled_by(25, seed => trials(u32(seed))).flat_map(each => each)
  for rewrite in Rewrite.all {
    changed = drawn.count(
      trial => as_html(rewritten(trial.left, rewrite, trial.rules, edit rng)) != as_html(trial.left)
    )
    expect changed >= 10
  }
}
