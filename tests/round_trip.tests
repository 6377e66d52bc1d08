// Writes random trees as HTML, in the many ways that it can be spelled, and reads them back.

import equimark { Element, Node, parse_html }
import random { Rng }
import ./support/generate { one_of }
import ./support/helpers { reading_error, words_in }

const ordinary = words_in("p b pre li table h1 my-tag")
const void = words_in("area base br col embed hr img input link meta source track wbr")

// These hold text, in which "&amp;" is five characters.
const raw = words_in("script style iframe noembed noframes xmp")
const text_only = words_in("textarea title")

// In SVG and MathML, no element is void or raw, and text may be written as CDATA.
const foreign_roots = words_in("svg math")
const foreign = words_in("g text link source script style textarea iframe plaintext")
const holding_html = words_in("foreignobject mtext annotation-xml")

const fragments = "a|A|é|🙂| |\t|\n|\r|\u{c}|\u{a0}|\u{feff}|<|>|&|&amp;|\"|'|=|/|<b>|</p>"

fn random_text(edit rng: Rng) -> Text {
  var text = ""
  for _ in 0..=rng.below(4) { text.add(one_of(fragments.split('|').list(), edit rng)) }
  text
}

// A carriage return can only be written as a reference, which raw text and comments don't have.
fn unescaped_text(edit rng: Rng) -> Text { random_text(edit rng).replace("\r", "\n") }

// Two texts are never side by side, since HTML can't say where one of them ends.
fn random_nodes(edit rng: Rng, depth: Int) -> List<Node> {
  var nodes = List<Node>()
  for _ in 0..rng.below(5) {
    if depth > 0 and rng.below(2) == 0 {
      nodes.push(:element(random_element(edit rng, depth)))
    } else if nodes.last() is some(:text(_)) or rng.below(5) == 0 {
      nodes.push(:comment(" {unescaped_text(edit rng)}"))  // HTML forbids a > at the start.
    } else {
      nodes.push(:text(random_text(edit rng)))
    }
  }

  nodes
}

fn random_foreign(root: Str, edit rng: Rng, depth: Int) -> List<Node> {
  var nodes = List<Node>()
  for _ in 0..rng.below(5) {
    if nodes.last() is not some(:text(_)) and rng.below(3) == 0 {
      nodes.push(:text(unescaped_text(edit rng)))
    } else if rng.below(2) == 0 {
      nodes.push(:element(random_html_holder(root, edit rng, depth)))
    } else if depth > 0 {
      children = random_foreign(root, edit rng, depth - 1)
      nodes.push(:element(Element { name: one_of(foreign, edit rng), children }))
    }
  }

  nodes
}

fn random_html_holder(root: Str, edit rng: Rng, depth: Int) -> Element {
  children = random_nodes(edit rng, depth)
  if root == "svg" { return Element { name: "foreignobject", children } }
  if rng.below(2) == 0 { return Element { name: "mtext", children } }

  Element {
    name: "annotation-xml",
    attributes: Map.of_pairs([("encoding", "text/html")]),
    children,
  }
}

fn random_element(edit rng: Rng, depth: Int) -> Element {
  var element = match rng.below(9) {
    0 => Element { name: one_of(void, edit rng) }
    1 => Element { name: one_of(raw, edit rng), children: [:text(unescaped_text(edit rng))] }
    2 => Element { name: one_of(text_only, edit rng), children: [:text(random_text(edit rng))] }
    3 => {
      root = one_of(foreign_roots, edit rng)
      Element { name: root, children: random_foreign(root, edit rng, depth - 1) }
    }
    else => Element {
      name: one_of(ordinary, edit rng),
      children: random_nodes(edit rng, depth - 1),
    }
  }

  if rng.below(6) == 0 { element.children.clear() }
  for name in rng.sample(["id", "class", "data-x", "xml:lang"], rng.below(4)) {
    element.attributes[name] = if rng.below(4) == 0 { "" } else { random_text(edit rng) }
  }

  element
}

type Syntax = html | raw | text_only | foreign

fn syntax_inside(name: Str, outside: Syntax) -> Syntax {
  if outside == :foreign {
    return if holding_html.has(name) { :html } else { :foreign }
  }

  if foreign_roots.has(name) { return :foreign }

  if raw.has(name) { :raw } else if text_only.has(name) { :text_only } else { :html }
}

type Writer {
  rng: Rng,
  source: Text = "",
  end_tags: List<(Size, Size)> = [],  // The ranges in `source` of those that can't be left out.
  in_tags: List<Size> = [],           // Some positions that are inside a tag.
  between_nodes: List<Size> = [],     // Some that aren't.
  // The elements of HTML that hold only text, and where each one's attributes end.
  text_holders: List<(Text, Size)> = [],
}

fn Writer.add_one_of(edit self, choices: [Str]) { @source.add(one_of(choices, edit @rng)) }

fn Writer.add_name(edit self, name: Str) {
  @source.add(if @rng.below(4) == 0 { name.upper_ascii() } else { name })
}

fn Writer.add_escaped(edit self, text: Str, special: Str) {
  for character in text.chars {
    if character is '&' | '\r' | '\u{feff}' or special.chars.has(character) or @rng.below(8) == 0 {
      @source.add(reference_to(character, edit @rng))
    } else if character == '\n' {
      @add_one_of(["\n", "\r\n"])
    } else {
      @source.push_char(character)
    }
  }
}

fn reference_to(character: Char, edit rng: Rng) -> Text {
  match (rng.below(3), character) {
    (0, '&') => "&amp;"
    (0, '<') => "&lt;"
    (0, '"') => "&quot;"
    (0, '\u{a0}') => "&nbsp;"
    (1, _) => "&#x{Int(character).hex(1)};"
    else => "&#{Int(character)};"
  }
}

fn Writer.add_attribute(edit self, name: Str, value: Str) {
  @add_one_of([" ", "\n\t"])
  @add_name(name)
  if value == "" { return @add_one_of(["", "=''", `=""`]) }

  quote = one_of(["'", "\"", ""], edit @rng)
  @add_one_of(["=", " = "])
  @source.add(quote)
  @add_escaped(value, if quote == "" { " \t\n\u{c}\"'>" } else { quote })
  @source.add(if quote == "" { " " } else { quote })
}

fn Writer.add_element(edit self, element: Element, syntax: Syntax) {
  @source.add("<")
  @add_name(element.name)
  for name, value in element.attributes { @add_attribute(name, value) }
  @in_tags.push(@source.size)
  inside = syntax_inside(element.name, syntax)
  if inside is :raw | :text_only {
    @text_holders.push((element.name, @source.size))
  } else if element.children.is_empty() and @rng.below(2) == 0 {
    return @add_one_of(["/>", " />"])
  }

  @add_one_of([">", " >"])
  if syntax == :html and void.has(element.name) { return }

  @add_nodes(element.children, inside)
  start = @source.size
  @source.add("</")
  @add_name(element.name)
  if ordinary.has(element.name) { @in_tags.push(@source.size) }
  @add_one_of([">", "\n>"])

  // Without its end tag, a title or a script just runs on to the next one's, which is valid HTML.
  if ordinary.has(element.name) { @end_tags.push((start, @source.size)) }
}

fn Writer.add_nodes(edit self, nodes: [Node], syntax: Syntax = :html) {
  for node in nodes {
    match node {
      :text(text) if syntax == :raw => @source.add(text)
      :text(text) if syntax == :foreign and @rng.below(2) == 0 => @source.add("<![CDATA[{text}]]>")
      :text(text) => @add_escaped(text, "<")
      :comment(text) => @source.add("<!--{text}-->")
      :element(element) => @add_element(element, syntax)
    }

    // A browser ignores an end tag that has no name.
    while syntax is :html | :foreign and @rng.below(5) == 0 { @source.add("</>") }
    @between_nodes.push(@source.size)
  }
}

test "a tree reads back as it was written, and is refused if an end tag is lost" (seed: u32) {
  var rng = random.new(seed)
  for _ in 0..20 {
    document = random_nodes(edit rng, 3)
    var writer = Writer { rng: random.new(rng.next()) }
    writer.add_nodes(document)
    expect parse_html(writer.source) == document
    for (start, end) in writer.end_tags {
      broken = writer.source[..start] + writer.source[end..]
      expect parse_html(broken) fails :unclosed(_) | :unexpected_end(_, _)
    }
  }
}

test "wherever an element that holds only text is, it can't be self-closed" (seed: u32) {
  var rng = random.new(seed)
  for _ in 0..20 {
    var writer = Writer { rng: random.new(rng.next()) }
    writer.add_nodes(random_nodes(edit rng, 3))
    for (name, at) in writer.text_holders {
      broken = writer.source[..at] + "/>" + writer.source[at..]
      expect reading_error(broken) is some(message) and message.starts_with("<{name}/>")
    }
  }
}

fn ends_inside_a_tag(source: Str) -> Bool {
  _ = parse_html(source) catch fault { return fault == :unfinished_tag }
  false
}

test "a source that's cut short is said to end inside a tag exactly when it does" (seed: u32) {
  var rng = random.new(seed)
  for _ in 0..10 {
    var writer = Writer { rng: random.new(rng.next()) }
    writer.add_nodes(random_nodes(edit rng, 2))
    for end in writer.in_tags { expect ends_inside_a_tag(writer.source[..end]) }
    for end in writer.between_nodes { expect not ends_inside_a_tag(writer.source[..end]) }
  }
}
