// Where a difference points, in the trees that were passed in.

import equimark { Location, Node, Profile, Run, compare, equivalent }
import ./support/generate { all_trials, trials }
import ./support/helpers { report, sample_rules }

test "changed words are located in the original text nodes" {
  expect report(
    sample_rules,
    "<p><b><i>a red hat</i></b></p>",
    " <p><i><b>a</b> <b>\n  blue cap</b></i></p>",
  )
    == [
      `text <b><i>"red hat"</i></b> became <b><i>"blue cap"</i></b> `
        + "(left: /p[1]/b[1]/i[1]/text()[1], byte 2; right: /p[1]/i[1]/b[2]/text()[1], byte 3)",
    ]
}

test "a missing element is located where it would go" {
  expect report(sample_rules, "<ol><li>a</li><li>b</li></ol>", "<ol><li>b</li><li>c</li></ol>") == [
    "<li> was removed (left: /ol[1]/li[1]; right: /ol[1]/li[1])",
    "<li> was added (left: the end of /ol[1]; right: /ol[1]/li[2])",
  ]

  expect report(sample_rules, "", "<br>")
    == ["<br> was added (left: the end of the document; right: /br[1])"]
}

test "unordered children are located where they were written" {
  expect report(
    sample_rules,
    "<ul><x id=2 /><y/><x id=1 /></ul>",
    "<ul><x id=1 /><x id=3 /><z/></ul>",
  )
    == [
      `attribute id went from "2" to "3" (left: /ul[1]/x[1]; right: /ul[1]/x[2])`,
      "<y> was removed (left: /ul[1]/y[1]; right: the end of /ul[1])",
      "<z> was added (left: the end of /ul[1]; right: /ul[1]/z[1])",
    ]
}

fn is_in(document: [Node], location: Location) -> Bool {
  match (location.node_in(document), location.point) {
    (none, :end) => location.path.is_empty()
    (some(:element(_)), :start | :end) => true
    (some(:text(text)), :byte(offset)) => offset < text.size
    else => false
  }
}

fn starts_at(runs: [Run], document: [Node], location: Location) -> Bool {
  [run, ..] = runs else return true
  (some(:text(text)), :byte(offset)) =
    (location.node_in(document), location.point) else return false
  text[offset] == run.text[0] or (run.text[0] == ' ' and text[offset].is_space())
}

fn name_at(document: [Node], location: Location) -> Text? {
  :element(element) = try location.node_in(document) else return none
  element.name
}

fn attribute_at(document: [Node], location: Location, name: Str) -> Text? {
  :element(element) = try location.node_in(document) else return none
  element.attributes.get(name)
}

test "every difference can be seen at its locations" (seed: u32) {
  for trial in trials(seed) {
    profile = Profile.new(trial.rules)
    differences = compare(trial.left, trial.right, profile)
    expect differences.is_empty() == equivalent(trial.left, trial.right, profile)
    for found in differences {
      expect is_in(trial.left, found.left) and is_in(trial.right, found.right)
      names = (name_at(trial.left, found.left), name_at(trial.right, found.right))
      match found.change {
        :text(left, right) => {
          expect left != right
          expect starts_at(left, trial.left, found.left)
            and starts_at(right, trial.right, found.right)
        }
        :attribute(name, left, right) => {
          expect left != right
          expect attribute_at(trial.left, found.left, name) == left
          expect attribute_at(trial.right, found.right, name) == right
        }
        :removed(tag) => expect names.0 == tag.name
        :added(tag) => expect names.1 == tag.name
        :renamed(left, right) => expect left != right and names.0 == left and names.1 == right
        :formatting(left, right) =>
          expect left != right and names.0 is not none and names.1 is not none
      }
    }
  }
}

// Returns the child indexes that some XPath steps, such as "li[2]", select.
fn follow(steps: [Str], nodes: [Node]) -> List<Size> {
  step = steps.first() else return []
  (wanted, rest) = step.cut('[')
  ordinal = rest?.strip_suffix("]")?.to_int() else panic("a step ends in a number")
  matching = List.filled_by(nodes.size, at => Size(at)).filter(at => match nodes[at] {
    :element(element) => wanted == element.name
    :text(_) => wanted == "text()"
    :comment(_) => false
  })

  at = matching[ordinal - 1]
  children: [Node] = if nodes[at] is :element(element) { element.children } else { [] }
  [at] + follow(steps[1..], children)
}

test "each XPath selects the node that its path leads to" (seed: u32) {
  for trial in all_trials(seed, most_edits: 8) {
    for found in compare(trial.left, trial.right, Profile.new(trial.rules)) {
      for (location, document) in [(found.left, trial.left[..]), (found.right, trial.right[..])] {
        steps = location.xpath.strip_prefix("/") else panic("an XPath starts at the root")
        expect location.path
          == if steps == "" { [] } else { follow(steps.split('/').list(), document) }
      }
    }
  }
}
