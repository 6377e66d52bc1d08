// The limits that README.md gives.

import equimark { html_rules }
import ./support/helpers { same }

test "the limits that README.md gives hold" {
  expect same(html_rules(), "a <q> b</q>", "a <q>b</q>")
  expect same(html_rules(), "<a href=1><a href=1>x</a>y</a>", "<a href=1>xy</a>")
  expect same(html_rules(), "<div/>a", "<div></div>a")

  element = each("<template>a</template>", "<dialog>a</dialog>", "<input type=hidden>")
  expect not same(html_rules(), "{element} {element}", "{element}{element}")
}
