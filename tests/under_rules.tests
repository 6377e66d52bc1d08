// What the package says of two pieces of HTML, under the rules that an example gives.

import equimark { Profile, Rules, compare, equivalent, parse_html }

pub fn same(rules: Rules, left: Str, right: Str) -> Bool {
  equivalent(parse_html(left), parse_html(right), Profile.new(rules))
}

pub fn report(rules: Rules, left: Str, right: Str) -> List<Text> {
  compare(parse_html(left), parse_html(right), Profile.new(rules)).map(each => "{each}")
}

pub fn changes(rules: Rules, left: Str, right: Str) -> List<Text> {
  compare(parse_html(left), parse_html(right), Profile.new(rules)).map(each => "{each.change}")
}

pub fn refusal(rules: Rules) -> Text? {
  _ = Profile.new(rules) catch fault { return "{fault}" }
  none
}
