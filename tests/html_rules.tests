import equimark { Element, Node, Profile, Rules, equivalent, html_rules, parse_html }
import html
import random { Rng }
import ./support/generate { one_of }
import ./support/helpers { as_html, reading_error, report, same, words_in }

test "an indented page matches its minified form" {
  indented = """
    <form method="get" class="">
      <p>
        <em><strong>Find</strong> <strong>it</strong></em> <br>
        <input type="text" class="wide dark">
        <button type="submit"> Go </button>
      </p>
    </form>
    """

  expect same(
    html_rules(),
    indented,
    "<form><p><strong><em>Find it</em></strong><br>"
      + "<input class='dark wide'> <button>Go</button></p></form>",
  )
}

test "what a browser would show differently doesn't match" {
  expect not same(html_rules(), "a <script></script> b", "a<script></script>b")
  expect not same(html_rules(), "<textarea> a</textarea>", "<textarea>a</textarea>")
  expect not same(html_rules(), "<sup><sup>2</sup></sup>", "<sup>2</sup>")
}

test "what an icon or a template holds can't hide a space beside it" {
  expect not same(html_rules(), "<svg>\n  <path/>\n</svg> Save", "<svg>\n  <path/>\n</svg>Save")
  expect not same(
    html_rules(),
    "Click <svg><title>Go</title></svg>",
    "Click<svg><title>Go</title></svg>",
  )
  expect not same(
    html_rules(),
    "a <template><p>x</p></template> b",
    "a<template><p>x</p></template>b",
  )
}

test "an element that holds an icon may be indented, even if the icon holds a space" {
  (tag, name) = each(("a href=/", "a"), ("span", "span"), ("label", "label"), ("canvas", "canvas"))
  icon = each("<i class=icon> </i>", "<i class=icon></i>", "<b><i class=icon> </i></b>")
  expect same(html_rules(), "<li><{tag}> {icon} </{name}></li>", "<li><{tag}>{icon}</{name}></li>")
}

test "the icon, its space, its link and the spaces between words are still compared" {
  link = "<a href=/> <i class=icon> </i> </a>"
  other = each(
    link.replace("icon", "other"),
    link.replace("href=/", "href=/x"),
    link.replace("> </i>", "></i>"),
    "<a href=/> </a>",
  )
  expect not same(html_rules(), "<li>{link}</li>", "<li>{other}</li>")
  expect not same(html_rules(), "<p>a{link}b</p>", "<p>a<a href=/><i class=icon> </i></a>b</p>")
}

test "an obsolete element preserves whitespace if a browser does" {
  expect not same(html_rules(), "<xmp>a  b</xmp>", "<xmp>a b</xmp>")
}

test "a space just inside a fallback counts if it could separate two words" {
  name = each("canvas", "noscript", "object", "template")
  text = "/p[1]/{name}[1]/text()[1], byte 0"
  expect report(
    html_rules(),
    "<p>Turn on<{name}> JavaScript</{name}></p>",
    "<p>Turn on<{name}>JavaScript</{name}></p>",
  ) == ["text \" \" was removed (left: {text}; right: {text})"]
}

test "a fallback may be indented, but what it holds can't stand for a space beside it" {
  expect same(
    html_rules(),
    "<div>\n <noscript>\n  <img src=x>\n </noscript>\n</div>",
    "<div><noscript><img src=x></noscript></div>",
  )
  expect not same(
    html_rules(),
    "<p>a<noscript>b </noscript> c</p>",
    "<p>a<noscript>b </noscript>c</p>",
  )
}

test "a space beside a title or a base counts, in the place of the first one" {
  spaced = "<p>a <title>t</title> b</p>"
  expect report(html_rules(), spaced, "<p>a<title>t</title>b</p>")
    == [`text " " was removed (left: /p[1]/text()[1], byte 1; right: /p[1]/title[1])`]
  expect same(html_rules(), spaced, "<p>a <title>t</title>b</p>")
  expect not same(html_rules(), spaced, "<p>a<title>t</title> b</p>")
  expect not same(html_rules(), "<p>a <base href=x> b</p>", "<p>a<base href=x>b</p>")
}

const indented_head = """
  <head>
   <meta charset=utf-8>
   <title> Cart </title>
   <link href=a>
   <script src=b></script>
  </head>
  """

test "an indented head matches a minified one, unless an element in it has changed" {
  minified =
    "<head><meta charset=utf-8><title>Cart</title><link href=a><script src=b></script></head>"
  expect same(html_rules(), indented_head, minified)
  expect report(html_rules(), indented_head, minified.replace("href=a", "href=c"))
    == [`attribute href went from "a" to "c" (left: /head[1]/link[1]; right: /head[1]/link[1])`]
}

test "a head's elements may trade places once it's unordered" {
  reordered = """
    <head>
     <title>Cart</title>
     <script src=b></script>
     <meta charset=utf-8>
     <link href=a>
    </head>
    """

  expect not same(html_rules(), indented_head, reordered)

  var rules = html_rules()
  rules.unordered.push("head")
  expect same(rules, indented_head, reordered)
}

test "preserved whitespace is exact in a hidden element and around it" {
  expect not same(html_rules(), "<p>a<script>x </script> b</p>", "<p>a<script>x </script>b</p>")
  expect not same(html_rules(), "<p>a<script>x </script>b</p>", "<p>a<script>x</script>b</p>")
  expect not same(html_rules(), "<pre>a <meta> b</pre>", "<pre>a <meta>b</pre>")
}

test "a self-closed element that a browser would fill with the rest of the page is refused" {
  for (source, name) in [
    ("<script src=a /><p>a</p>", "script"),
    ("<p><textarea/>a</p>", "textarea"),
    ("<title/>", "title"),
    ("<svg><foreignObject><style/></foreignObject></svg>", "style"),
  ] {
    expect reading_error(source) is some(message) and message.contains("<{name}")
  }
}

test "an element of SVG that's self-closed is empty, and so is any other" {
  expect same(
    html_rules(),
    "<svg><title/><script href=a /></svg>",
    "<svg><title></title><script href=a></script></svg>",
  )
  expect same(html_rules(), "<div/><br/>", "<div></div><br>")
}

test "the limits that README.md gives hold" {
  expect same(html_rules(), "a <q> b</q>", "a <q>b</q>")
  expect same(html_rules(), "<a href=1><a href=1>x</a>y</a>", "<a href=1>xy</a>")
  expect same(html_rules(), "<div/>a", "<div></div>a")

  element = each("<template>a</template>", "<dialog>a</dialog>", "<input type=hidden>")
  expect not same(html_rules(), "{element} {element}", "{element}{element}")
}

// HTML's elements, by how they should behave.
const blocks = words_in(
  "html head body article section nav aside h1 h2 h3 h4 h5 h6 hgroup header footer "
    + "address p hr pre blockquote ol ul menu li dl dt dd figure figcaption main search div br "
    + "table caption colgroup col tbody thead tfoot tr td th form optgroup option fieldset legend "
    + "details summary center dir listing plaintext xmp"
)

// A browser doesn't put what these hold on the line. It's in a box of its own, or isn't shown.
const boxes = words_in(
  "button select textarea meter progress marquee svg math iframe video audio rt datalist dialog "
    + "noembed noframes rp"
)

// What these hold is on the line for some readers, and isn't there for others.
const fallbacks = words_in("canvas noscript object template")

// These take no room on the line.
const hidden = words_in("area base link meta param script source style title track")

const typefaces = words_in("em strong i b")
const decorations = words_in("a s code u mark")

// What these hold is on the line, unless they're void.
const others = words_in(
  "small cite q dfn abbr ruby data time var samp kbd sub sup bdi bdo span wbr ins del picture img "
    + "embed map label input output slot my-tag"
)

const elements = blocks + boxes + fallbacks + hidden + typefaces + decorations + others

// Gives every element this name, since a void element or a script can't be parsed with markup
// inside it.
fn all_named(nodes: [Node], name: Str) -> List<Node> {
  nodes.map(node => match node {
    :element(element) =>
      Node.element(Element { ..element, name, children: all_named(element.children, name) })
    else => node
  })
}

// Returns the elements that make two documents match, when they take the place of <x>.
fn matching(left: Str, right: Str) -> Set<Text> {
  profile = Profile.new(html_rules())
  (a, b) = (parse_html(left), parse_html(right))
  Set.of(elements.filter(name => equivalent(all_named(a, name), all_named(b, name), profile)))
}

test "the rules name no element that these tests leave out" {
  rules = html_rules()
  named = rules.blocks
    + rules.inline_blocks
    + rules.formatting
    + rules.hidden
    + rules.fallbacks
    + rules.preserving
    + rules.unordered
  expect named.filter(name => not elements.has(name)) == []
}

// The tokenizer finds the tags that a browser would.
test "a self-closed element is refused exactly when a browser would take the next tag for text" {
  place = each(
    "_",
    "<svg/>_",
    "<svg>_</svg>",
    "<svg><g/></svg>_",
    "<svg><title>_</title></svg>",
    "<svg><foreignObject/>_</svg>",
    "<math>_</math>",
    "<math><mi>_</mi></math>",
  )
  for name in elements {
    source = place.replace("_", "<{name}/><next/>")
    if html.tokenizer(source).any(token => token is :start(tag) and tag.name == "next") {
      expect parse_html(source) succeeds
    } else {
      expect reading_error(source) is some(message) and message.starts_with("<{name}/>")
    }
  }
}

test "each element treats whitespace as it should" {
  preserving = Set.of(words_in("pre script style textarea listing plaintext xmp"))
  expect matching("a <x>b</x> c", "a<x>b</x>c") == Set.of(blocks)
  expect matching("a<x> b </x>c", "a<x>b</x>c")
    == Set.of(blocks + boxes + hidden).difference(preserving)
  expect matching("<x>a \n b</x>", "<x>a b</x>") == Set.of(elements).difference(preserving)
}

test "a space beside a box or a fallback counts, whatever that holds" {
  parts = ["", " ", "x", "<br>", "<p>x</p>", "<b> x </b>", "<img>"]
  box = "<x>{each(parts)}{each(parts)}</x>"
  lost = matching("a {box} b", each("a{box} b", "a {box}b", "a{box}b"))
  expect (boxes + fallbacks).filter(name => lost.has(name)) == []
}

fn random_page(edit rng: Rng, depth: Int) -> List<Node> {
  var nodes = List<Node>()
  for _ in 0..rng.below(6) {
    if depth == 0 or rng.below(3) > 0 {
      nodes.push(:text(one_of([" ", "a"], edit rng)))
    } else {
      kind = one_of([blocks, boxes, fallbacks, hidden, typefaces, decorations, others], edit rng)
      name = one_of(kind, edit rng)
      nodes.push(:element(Element { name, children: random_page(edit rng, depth - 1) }))
    }
  }

  nodes
}

// Returns each page that lacks just one of this page's spaces.
fn with_a_space_lost(page: [Node]) -> List<List<Node>> {
  var pages = List<List<Node>>()
  for at, node in page {
    if node is :text(" ") { pages.push(page[..at] + page[at + 1..]) }
    if node is :element(element) {
      for children in with_a_space_lost(element.children) {
        pages.push(page[..at] + [:element(Element { ..element, children })] + page[at + 1..])
      }
    }
  }

  pages
}

// Lays out a page by the lists above, and not by the rules. A box is drawn as a word in brackets.
fn on_screen(page: [Node], unshown: [Text]) -> Text {
  var shown = ""
  for node in page {
    if node is :text(text) { shown.add(text) }
    if node is :element(element)
        and not hidden.has(element.name)
        and not unshown.has(element.name) {
      inside = on_screen(element.children, unshown)
      if blocks.has(element.name) {
        shown.add(" {inside} ")
      } else if boxes.has(element.name) {
        shown.add("[ {inside} ]")
      } else {
        shown.add(inside)
      }
    }
  }

  shown
}

test "a lost space is noticed if it would join two words for any reader" (seed: u32) {
  var rng = random.new(seed)
  profile = Profile.new(html_rules())
  for _ in 0..40 {
    page = random_page(edit rng, 3)
    some_fallbacks = rng.sample(fallbacks, rng.between(1, 3))
    for changed in with_a_space_lost(page).filter(other => equivalent(page, other, profile)) {
      for unshown in [List<Text>(), some_fallbacks, fallbacks] {
        (before, after) = (on_screen(page, unshown), on_screen(changed, unshown))
        if words_in(before) != words_in(after) { Log.line("{as_html(page)}, without {unshown}") }
        expect words_in(before) == words_in(after)
      }
    }
  }
}

test "one space counts around a hidden element, whatever that holds" {
  parts = ["", " ", "x", "<br>", "<p>x</p>", "<b> x </b>", "<img>", "<x> </x>"]
  element = "<x>{each(parts)}{each(parts)}</x>"
  lost = matching("a {element} b", each("a{element} b", "a{element}b"))
  expect hidden.filter(name => lost.has(name)) == []
  expect matching("a {element} b", "a {element}b").has_all(Set.of(hidden))
}

fn randomly_indented_head(children: [Element], edit rng: Rng) -> List<Node> {
  indents = ["", " ", "\n  ", "\r\n\t"]
  var nodes: List<Node> = [:text(one_of(indents, edit rng))]
  for child in children {
    nodes.append([:element(child), :text(one_of(indents, edit rng))])
  }

  [:element(Element { name: "head", children: nodes })]
}

fn random_hidden(edit rng: Rng) -> Element {
  var element = Element { name: one_of(hidden, edit rng) }
  if rng.below(2) == 0 { element.attributes["id"] = one_of(["1", "2"], edit rng) }
  if rng.below(2) == 0 {
    element.children.push(:text(one_of(["a b", "ab"], edit rng)))
  }

  element
}

test "heads match exactly when their hidden elements do, however they're indented" (seed: u32) {
  var rng = random.new(seed)
  ordered = Profile.new(html_rules())
  unordered = Profile.new(Rules { ..html_rules(), unordered: ["head"] })
  for _ in 0..40 {
    left = List.filled_by(rng.between(1, 5), _ => random_hidden(edit rng))
    var right = copy left
    at = rng.below(right.size)
    match rng.below(5) {
      0 => right[at] = random_hidden(edit rng)
      1 => right[at].children = random_hidden(edit rng).children
      2 => _ = right.remove(at)
      3 => rng.shuffle(edit right)
      else => {}
    }

    (a, b) = (randomly_indented_head(left, edit rng), randomly_indented_head(right, edit rng))
    expect equivalent(a, b, ordered) == (left == right)
    expect equivalent(a, b, unordered) == (left + right).all(
      child => left.count(each => each == child) == right.count(each => each == child)
    )
  }
}

test "only formatting may be split, and no children may trade places" {
  expect matching("<x>a</x><x>b</x>", "<x>ab</x>") == Set.of(typefaces + decorations)
  expect matching("<x>a</x> <x>b</x>", "<x>a b</x>") == Set.of(typefaces)
  expect matching("<x><x>a</x><x>b</x></x>", "<x><x>b</x><x>a</x></x>").is_empty()
}

test "class and rel are sets on every element" {
  name = each("class", "rel")
  expect matching("<x {name}='a b'/>", "<x {name}='b a'/>") == Set.of(elements)
  expect matching("<x title='a b'/>", "<x title='b a'/>").is_empty()
}

test "each default is for its own element" {
  expect matching("<x class=' '/>", "<x/>") == Set.of(elements)
  expect matching("<x type='submit'/>", "<x/>").keys() == ["button"]
  expect matching("<x method='get'/>", "<x/>").keys() == ["form"]
  expect matching("<x type='text'/>", "<x/>").keys() == ["input"]
  expect matching("<x type='text/javascript'/>", "<x/>").keys() == ["script"]
  expect matching(each("<x type='module'/>", "<x method='post'/>", "<x alt=''/>"), "<x/>")
    .is_empty()
}
