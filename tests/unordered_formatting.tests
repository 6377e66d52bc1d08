// Examples of formatting that's written directly in an unordered element, under the HTML rules.

import equimark { Rules, html_rules }
import ./under_rules { same }

const rules = Rules { ..html_rules(), unordered: ["nav", "div"] }

test "what a link holds keeps its order" {
  expect not same(
    rules,
    "<nav><a href=/f><span>London</span> to <span>Paris</span></a></nav>",
    "<nav><a href=/f><span>Paris</span> to <span>London</span></a></nav>",
  )
}

test "nothing moves from one child to another" {
  expect not same(
    rules,
    "<div><b>Tea: <span>2</span></b> <b>Jam: <span>9</span></b></div>",
    "<div><b>Tea: <span>9</span></b> <b>Jam: <span>2</span></b></div>",
  )
}
