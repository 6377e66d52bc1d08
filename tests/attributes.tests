// Attributes, sets and defaults. src/tag.tests checks the tags that they make.

import ./support/helpers { same, sample_rules }

test "attributes may move, repeat a member of a set, or state a default" {
  expect same(sample_rules, "<input id=q class='a b' type=text>", "<input class='b a b' id=q>")
  expect not same(sample_rules, "<input type=password>", "<input>")
}
