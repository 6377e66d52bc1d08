// Masks a form's token and a timestamp, which change on every run.

import equimark { Profile, SelectedAttribute, Selector, compare, html_rules, parse_html }

fn page(token: Str, saved: Str) -> Text {
  "<form><input name=csrf value='{token}'> Saved <time>{saved}</time></form>"
}

fn main() {
  var rules = html_rules()
  csrf = Selector { element: "input", attribute: "name", value: "csrf" }
  rules.masked_attributes.push(SelectedAttribute { selector: csrf, name: "value" })
  rules.masked_elements.push(Selector { element: "time" })
  profile = Profile.new(rules)

  expected = parse_html(page("abc", "3 min ago"))
  for rendered in [page("xyz", "just now"), page("", "on Monday")] {
    differences = compare(expected, parse_html(rendered), profile)
    if differences.is_empty() { Console.print("no differences") }
    for difference in differences { Console.print("{difference}") }
  }
}
