import equimark { DefaultAttribute, Node, Profile, Rules, SetAttribute, equivalent, parse_html }

pub fn sample_profile() -> Profile {
  Profile.new(Rules {
    blocks: ["div", "p", "h1", "pre", "ul", "ol", "li"],
    inline_blocks: ["button"],
    formatting: ["a", "b", "i", "u", "code"],
    hidden: ["meta", "note"],
    fallbacks: ["noscript"],
    unseen_on_spaces: ["b", "i"],
    preserving: ["pre", "code"],
    unordered: ["ul", "tags"],
    sets: [SetAttribute { name: "class" }],
    defaults: [DefaultAttribute { element: "input", name: "type", value: "text" }],
  })
}

pub fn same(left: Str, right: Str) -> Bool {
  equivalent(parse_html(left), parse_html(right), sample_profile())
}

pub fn reading_error(source: Str) -> Text? {
  _ = parse_html(source) catch fault { return "{fault}" }
  none
}

pub fn meant(name: Str, rules: Rules) -> Text {
  rules.aliases.first_where(alias => alias.name == name)?.stands_for else name
}

pub fn is_whitespace(character: Char) -> Bool { character is ' ' | '\t' | '\n' | '\u{c}' | '\r' }

pub fn words_in(text: Str) -> List<Text> {
  spaced = text.chars.map(each => if is_whitespace(each) { " " } else { "{each}" }).join("")
  spaced.split(' ').filter(word => word != "").map(word => copy word)
}

pub fn as_html(nodes: [Node]) -> Text {
  var source = ""
  for node in nodes {
    match node {
      :text(text) => source.add(escaped(text))
      :comment(text) => source.add("<!--{text}-->")
      :element(element) => {
        attributes = element.attributes.map((name, value) => " {name}='{escaped(value)}'").join("")
        source.add("<{element.name}{attributes}>{as_html(element.children)}</{element.name}>")
      }
    }
  }

  source
}

fn escaped(text: Str) -> Text {
  text.replace("&", "&amp;").replace("<", "&lt;").replace("'", "&#39;").replace("\r", "&#13;")
}
