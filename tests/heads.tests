// A head that holds only hidden elements may be indented, but none of them may change.

import equimark { Element, Node, Profile, Rules, equivalent, html_rules }
import random { Rng }
import ./support/generate { one_of }
import ./support/helpers { report, same }
import ./support/html_elements { hidden }

const indented_head = """
  <head>
   <meta charset=utf-8>
   <title> Cart </title>
   <link href=a>
   <script src=b></script>
  </head>
  """

test "an indented head matches a minified one, unless an element in it has changed" {
  minified =
    "<head><meta charset=utf-8><title>Cart</title><link href=a><script src=b></script></head>"
  expect same(html_rules(), indented_head, minified)
  expect report(html_rules(), indented_head, minified.replace("href=a", "href=c"))
    == [`attribute href went from "a" to "c" (left: /head[1]/link[1]; right: /head[1]/link[1])`]
}

test "a head's elements may trade places once it's unordered" {
  reordered = """
    <head>
     <title>Cart</title>
     <script src=b></script>
     <meta charset=utf-8>
     <link href=a>
    </head>
    """

  expect not same(html_rules(), indented_head, reordered)

  var rules = html_rules()
  rules.unordered.push("head")
  expect same(rules, indented_head, reordered)
}

fn randomly_indented_head(children: [Element], edit rng: Rng) -> List<Node> {
  indents = ["", " ", "\n  ", "\r\n\t"]
  var nodes: List<Node> = [:text(one_of(indents, edit rng))]
  for child in children {
    nodes.append([:element(child), :text(one_of(indents, edit rng))])
  }

  [:element(Element { name: "head", children: nodes })]
}

fn random_hidden(edit rng: Rng) -> Element {
  var element = Element { name: one_of(hidden, edit rng) }
  if rng.below(2) == 0 { element.attributes["id"] = one_of(["1", "2"], edit rng) }
  if rng.below(2) == 0 {
    element.children.push(:text(one_of(["a b", "ab"], edit rng)))
  }

  element
}

test "heads match exactly when their hidden elements do, however they're indented" (seed: u32) {
  var rng = random.new(seed)
  ordered = Profile.new(html_rules())
  unordered = Profile.new(Rules { ..html_rules(), unordered: ["head"] })
  for _ in 0..40 {
    left = List.filled_by(rng.between(1, 5), _ => random_hidden(edit rng))
    var right = copy left
    at = rng.below(right.size)
    match rng.below(5) {
      0 => right[at] = random_hidden(edit rng)
      1 => right[at].children = random_hidden(edit rng).children
      2 => _ = right.remove(at)
      3 => rng.shuffle(edit right)
      else => {}
    }

    (a, b) = (randomly_indented_head(left, edit rng), randomly_indented_head(right, edit rng))
    expect equivalent(a, b, ordered) == (left == right)
    expect equivalent(a, b, unordered) == (left + right).all(
      child => left.count(each => each == child) == right.count(each => each == child)
    )
  }
}
