// Checks a template's output against what a test expects, and prints the real differences.

import equimark { Profile, compare, html_rules, parse_html }

const expected = """
  <p class="note new">Hello, <b><i>Ada</i></b>!</p>
  <ul><li>2 teas</li><li>1 scone</li></ul>
  """

const rendered = """
  <p class="new note">
    Hello, <i><b>Ada</b></i>!
  </p>
  <ul>
    <li>1 scone</li>
    <li>3 teas</li>
  </ul>
  """

fn main() {
  var rules = html_rules()
  rules.unordered.push("ul")
  profile = Profile.new(rules)
  for difference in compare(parse_html(expected), parse_html(rendered), profile) {
    Console.print("{difference}")
  }
}
