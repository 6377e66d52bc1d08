// What the tests share. Each example says which rules it's compared under.

import equimark {
  DefaultAttribute, Node, Profile, Rules, SetAttribute, compare, equivalent, parse_html,
}

// A few elements of each kind. A name that isn't listed, such as <x>, is inline.
pub const sample_rules = Rules {
  blocks: ["div", "p", "h1", "pre", "ul", "ol", "li"],
  inline_blocks: ["button"],
  formatting: ["a", "b", "i", "u", "code"],
  hidden: ["meta", "note"],
  fallbacks: ["noscript"],
  unseen_on_spaces: ["b", "i"],
  preserving: ["pre", "code"],
  unordered: ["ul", "tags"],
  sets: [SetAttribute { name: "class" }],
  defaults: [DefaultAttribute { element: "input", name: "type", value: "text" }],
}

pub fn same(rules: Rules, left: Str, right: Str) -> Bool {
  equivalent(parse_html(left), parse_html(right), Profile.new(rules))
}

pub fn report(rules: Rules, left: Str, right: Str) -> List<Text> {
  compare(parse_html(left), parse_html(right), Profile.new(rules)).map(each => "{each}")
}

pub fn changes(rules: Rules, left: Str, right: Str) -> List<Text> {
  compare(parse_html(left), parse_html(right), Profile.new(rules)).map(each => "{each.change}")
}

pub fn refusal(rules: Rules) -> Text? {
  _ = Profile.new(rules) catch fault { return "{fault}" }
  none
}

pub fn reading_error(source: Str) -> Text? {
  _ = parse_html(source) catch fault { return "{fault}" }
  none
}

pub fn meant(name: Str, rules: Rules) -> Text {
  rules.aliases.first_where(alias => alias.name == name)?.stands_for else name
}

pub fn is_whitespace(character: Char) -> Bool { character is ' ' | '\t' | '\n' | '\u{c}' | '\r' }

pub fn words_in(text: Str) -> List<Text> {
  spaced = text.chars.map(each => if is_whitespace(each) { " " } else { "{each}" }).join("")
  spaced.split(' ').filter(word => word != "").map(word => copy word)
}

pub fn as_html(nodes: [Node]) -> Text {
  var source = ""
  for node in nodes {
    match node {
      :text(text) => source.add(escaped(text))
      :comment(text) => source.add("<!--{text}-->")
      :element(element) => {
        attributes = element.attributes.map((name, value) => " {name}='{escaped(value)}'").join("")
        source.add("<{element.name}{attributes}>{as_html(element.children)}</{element.name}>")
      }
    }
  }

  source
}

fn escaped(text: Str) -> Text {
  text.replace("&", "&amp;").replace("<", "&lt;").replace("'", "&#39;").replace("\r", "&#13;")
}
