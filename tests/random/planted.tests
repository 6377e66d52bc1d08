// Plants several known changes in a random document, and disguises the rest of it. The report has
// to list those changes and nothing else.

import equimark { Change, Element, Node, Profile, Rules, Run, compare, parse_html }
import random { Rng }
import ../support/generate { one_of, trials }
import ./rewrite { disguised }

// Each # becomes a number that no other plant has, so that there's only one way to read the change.
table Plant       | left: Str         | right: Str        | reported: Str {
  new_word        | "old# "           | "new# "           | "[old#] to [new#]"
  lost_word       | "old#<br>"        | "<br>"            | "[old#] to []"
  lost_space      | "x#<em> </em>y# " | "x#<em></em>y# "  | "[x# y#] to [x#y#]"
  preserved_space | "<pre>\t#</pre>"  | "<pre> #</pre>"   | "[\t] to [ ]"
  styled_word     | "word# "          | "<em>word#</em> " | "[word#] to [word#]"
  styled_element  | "<x#/>"           | "<em><x#/></em>"  | "formatting"
  removed         | "<x#/>"           | ""                | "<x#> was removed"
  added           | ""                | "<x#/>"           | "<x#> was added"
  renamed         | "<x#>#</x#>"      | "<y#>#</y#>"      | "<x#> became <y#>"
  attribute       | "<x# k=1 />"      | "<x# />"          | `attribute k went from "1" to unset`
}

type Planter { rules: read Rules, rng: Rng, expected: List<Text> = [] }
type Sides { left: List<Node> = [], right: List<Node> = [] }

fn Planter.planted(edit self, nodes: [Node], is_unordered: Bool) -> Sides {
  var sides = Sides {}
  for node in nodes {
    if @rng.below(5) == 0 { @plant(edit sides, is_unordered) }
    if node is :element(element) {
      @plant_inside(element, edit sides, is_unordered)
    } else {
      sides.left.push(node)
      sides.right.push(node)
    }
  }

  if @rng.below(5) == 0 { @plant(edit sides, is_unordered) }
  sides
}

fn Planter.plant(edit self, edit sides: Sides, is_unordered: Bool) {
  plant = one_of(Plant.all, edit @rng)
  number = "{@expected.size}"

  // Losing an unordered child would also move the text that follows it.
  shape = if is_unordered { "<box#>from# _to#</box#>" } else { "from# _to#" }
  sides.left.append(parse_html(shape.replace("_", plant.left).replace("#", number)))
  sides.right.append(parse_html(shape.replace("_", plant.right).replace("#", number)))
  @expected.push(plant.reported.replace("#", number))
}

fn Planter.plant_inside(edit self, take element: Element, edit sides: Sides, is_movable: Bool) {
  earlier = @expected.size
  inside = @planted(element.children, @rules.unordered.has(element.name))

  // If two unordered children have both changed, only their tags can say which is which.
  if is_movable and @expected.size > earlier { element.attributes["key"] = "{earlier}" }

  sides.left.push(:element(Element { ..element, children: inside.left }))
  sides.right.push(:element(Element { ..element, children: inside.right }))
}

fn plain(runs: [Run]) -> Text { runs.map(run => run.text).join("") }

// Leaves out the styles, which depend on where a change was planted.
fn summary(change: Change) -> Text {
  match change {
    :text(left, right) => "[{plain(left)}] to [{plain(right)}]"
    :formatting(_, _) => "formatting"
    else => "{change}"
  }
}

test "each planted change is reported, and nothing else is" (seed: u32) {
  var rng = random.new(seed)
  for trial in trials(seed) {
    var rules = copy trial.rules
    rules.formatting.push("em")
    rules.preserving.push("pre")
    var planter = Planter { rules, rng: random.new(rng.next()) }
    sides = planter.planted(trial.left, false)
    report = compare(sides.left, disguised(sides.right, rules, edit rng), Profile.new(rules))
    expect report.map(found => summary(found.change)) == planter.expected
  }
}
