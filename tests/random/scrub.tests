// Ignoring, masking and aliases hide nothing else. Documents that are scrubbed and renamed by hand
// get the same verdict with no entries at all.

import equimark { Difference, Element, Node, Profile, Rules, compare, equivalent }
import ../support/generate { Trial, all_trials, selective_trials, trials, with_aliases }
import ../support/helpers { meant, words_in }
import ./model { is_ignored, is_masked, tag_of }

// No generated document has this word.
const unused = "§"

fn scrubbed(nodes: [Node], rules: Rules) -> List<Node> {
  nodes.filter_map(node => match node {
    :element(element) if is_ignored(element, rules) => none
    :element(element) => Node.element(scrubbed_element(element, rules))
    else => node
  })
}

fn scrubbed_element(element: Element, rules: Rules) -> Element {
  tag = tag_of(element, rules)
  var attributes = Map.of_pairs(tag.attributes), children = scrubbed(element.children, rules)
  for name in tag.masked { attributes[name] = unused }
  if is_masked(element, rules) { children = [:text(as_one_word(children))] }
  Element { name: tag.name, attributes, children }
}

fn as_one_word(nodes: [Node]) -> Text {
  var text = ""
  for node in nodes {
    if node is :text(written) { text.add(written) }
    if node is :element(_) { text.add("element") }
  }

  words = words_in(text)
  (before, _) = text.cut_text(words.first() else return text)
  after = text.split_text(words[words.size - 1]).last() else panic("a split has a part")
  "{before}{unused}{after}"
}

fn without_entries(rules: Rules) -> Rules {
  Rules {
    ..rules,
    ignored_attributes: [],
    ignored_words: [],
    masked_attributes: [],
    ignored_elements: [],
    masked_elements: [],
    aliases: [],
  }
}

fn verdict(trial: Trial, rules: Rules) -> Bool {
  equivalent(trial.left, trial.right, Profile.new(rules))
}

test "the verdict is that of documents scrubbed by hand" (seed: u32) {
  for trial in all_trials(seed) {
    (left, right) = (scrubbed(trial.left, trial.rules), scrubbed(trial.right, trial.rules))
    expect verdict(trial, trial.rules)
      == equivalent(left, right, Profile.new(without_entries(trial.rules)))
  }
}

fn with_meant_names(take nodes: List<Node>, rules: Rules) -> List<Node> {
  for edit node in nodes {
    if edit node is :element(element) {
      element.name = meant(element.name, rules)
      element.children = with_meant_names(element.children, rules)
    }
  }

  nodes
}

fn without_xpaths(take report: List<Difference>) -> List<Difference> {
  for edit found in report {
    found.left.xpath = ""
    found.right.xpath = ""
  }

  report
}

test "but for its XPaths, the report is that of documents renamed by hand" (seed: u32) {
  for Trial { rules, left, right } in with_aliases(trials(seed, most_edits: 8), seed) {
    unaliased = Profile.new(without_entries(rules))
    by_hand = compare(with_meant_names(left, rules), with_meant_names(right, rules), unaliased)
    expect without_xpaths(compare(left, right, Profile.new(rules))) == without_xpaths(by_hand)
  }
}

fn back_and_forth<T: Copy>(entries: [T]) -> List<T> { entries.reversed() + entries }

test "neither the order of entries nor their repeats change a report" (seed: u32) {
  for Trial { rules, left, right } in all_trials(seed, most_edits: 8) {
    repeated = Rules {
      ..rules,
      ignored_attributes: back_and_forth(rules.ignored_attributes),
      ignored_words: back_and_forth(rules.ignored_words),
      masked_attributes: back_and_forth(rules.masked_attributes),
      ignored_elements: back_and_forth(rules.ignored_elements),
      masked_elements: back_and_forth(rules.masked_elements),
      aliases: back_and_forth(rules.aliases),
    }

    expect compare(left, right, Profile.new(repeated)) == compare(left, right, Profile.new(rules))
  }
}

test "each list changes the verdict of some trials" {
  var changed = [0; 5]
  for trial in List.filled_by(250, seed => selective_trials(u32(seed))).flat_map(each => each) {
    rules = trial.rules
    with_all = verdict(trial, rules)
    for at, fewer in [
      Rules { ..rules, ignored_attributes: [] },
      Rules { ..rules, ignored_words: [] },
      Rules { ..rules, masked_attributes: [] },
      Rules { ..rules, ignored_elements: [] },
      Rules { ..rules, masked_elements: [] },
    ] {
      if fewer != rules and verdict(trial, fewer) != with_all { changed[at] += 1 }
    }
  }

  expect changed.filter(count => count < 10) == []
}

test "aliases change the verdict of some trials, in both directions" {
  drawn = with_aliases(List.filled_by(25, seed => trials(u32(seed))).flat_map(each => each), 0)
  verdicts =
    drawn.map(trial => (verdict(trial, without_entries(trial.rules)), verdict(trial, trial.rules)))
  expect verdicts.count(pair => pair == (false, true)) >= 10
  expect verdicts.count(pair => pair == (true, false)) >= 1
}
