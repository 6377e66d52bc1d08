import equimark { Element, Node, Profile, compare, equivalent, html_rules, parse_html }
import ./helpers { words_in }

fn same_html(left: Str, right: Str) -> Bool {
  equivalent(parse_html(left), parse_html(right), Profile.new(html_rules()))
}

fn report(left: Str, right: Str) -> List<Text> {
  compare(parse_html(left), parse_html(right), Profile.new(html_rules())).map(each => "{each}")
}

test "an indented page matches its minified form" {
  indented = """
    <form method="get" class="">
      <p>
        <em><strong>Find</strong> <strong>it</strong></em> <br>
        <input type="text" class="wide dark">
        <button type="submit"> Go </button>
      </p>
    </form>
    """

  expect same_html(
    indented,
    "<form><p><strong><em>Find it</em></strong><br>"
      + "<input class='dark wide'> <button>Go</button></p></form>",
  )
}

test "what a browser would show differently doesn't match" {
  expect not same_html("a <script></script> b", "a<script></script>b")
  expect not same_html("<textarea> a</textarea>", "<textarea>a</textarea>")
  expect not same_html("<sup><sup>2</sup></sup>", "<sup>2</sup>")
}

test "what an icon or a template holds can't hide a space beside it" {
  expect not same_html("<svg>\n  <path/>\n</svg> Save", "<svg>\n  <path/>\n</svg>Save")
  expect not same_html("Click <svg><title>Go</title></svg>", "Click<svg><title>Go</title></svg>")
  expect not same_html("a <template><p>x</p></template> b", "a<template><p>x</p></template>b")
}

test "an obsolete element preserves whitespace if a browser does" {
  expect not same_html("<xmp>a  b</xmp>", "<xmp>a b</xmp>")
}

test "a space just inside a fallback counts if it could separate two words" {
  name = each("canvas", "noscript", "object", "template")
  text = "/p[1]/{name}[1]/text()[1], byte 0"
  expect report(
    "<p>Turn on<{name}> JavaScript</{name}></p>",
    "<p>Turn on<{name}>JavaScript</{name}></p>",
  ) == ["text \" \" was removed (left: {text}; right: {text})"]
}

test "a fallback may be indented, but what it holds can't stand for a space beside it" {
  expect same_html(
    "<div>\n <noscript>\n  <img src=x>\n </noscript>\n</div>",
    "<div><noscript><img src=x></noscript></div>",
  )
  expect not same_html("<p>a<noscript>b </noscript> c</p>", "<p>a<noscript>b </noscript>c</p>")
}

// HTML's elements, by how they should behave.
const blocks = words_in(
  "html head title base body article section nav aside h1 h2 h3 h4 h5 h6 hgroup header footer "
    + "address p hr pre blockquote ol ul menu li dl dt dd figure figcaption main search div br "
    + "table caption colgroup col tbody thead tfoot tr td th form optgroup option fieldset legend "
    + "details summary center dir listing plaintext xmp"
)

// A browser doesn't put what these hold on the line. It's in a box of its own, or isn't shown.
const boxes = words_in(
  "button select textarea meter progress marquee svg math iframe object video audio canvas rt "
    + "template datalist dialog noscript noembed noframes rp"
)

const typefaces = words_in("em strong i b")
const decorations = words_in("a s code u mark")

// What these hold is on the line, unless they're void or hold only preserved text.
const others = words_in(
  "link meta style small cite q dfn abbr ruby data time var samp kbd sub sup bdi bdo span wbr ins "
    + "del picture source img embed track map area label input output script slot my-tag"
)

const elements = blocks + boxes + typefaces + decorations + others

// Renames each <x>, since a void element or a script can't be parsed with markup inside it.
fn renamed(nodes: [Node], name: Str) -> List<Node> {
  nodes.map(node => match node {
    :element(element) =>
      Node.element(Element { ..element, name, children: renamed(element.children, name) })
    else => node
  })
}

// Returns the elements that make two documents match, when they take the place of <x>.
fn matching(left: Str, right: Str) -> Set<Text> {
  profile = Profile.new(html_rules())
  (a, b) = (parse_html(left), parse_html(right))
  Set.of(elements.filter(name => equivalent(renamed(a, name), renamed(b, name), profile)))
}

test "the rules name no element that these tests leave out" {
  rules = html_rules()
  named = rules.blocks + rules.inline_blocks + rules.formatting + rules.preserving + rules.unordered
  expect named.filter(name => not elements.has(name)) == []
}

test "each element treats whitespace as it should" {
  preserving = Set.of(words_in("pre script style textarea listing plaintext xmp"))
  expect matching("a <x>b</x> c", "a<x>b</x>c") == Set.of(blocks)
  expect matching("a<x> b </x>c", "a<x>b</x>c") == Set.of(blocks + boxes).difference(preserving)
  expect matching("<x>a \n b</x>", "<x>a b</x>") == Set.of(elements).difference(preserving)
}

test "a space beside a box counts, whatever the box holds" {
  parts = ["", " ", "x", "<br>", "<p>x</p>", "<b> x </b>", "<img>"]
  box = "<x>{each(parts)}{each(parts)}</x>"
  lost = matching("a {box} b", each("a{box} b", "a {box}b", "a{box}b"))
  expect boxes.filter(name => lost.has(name)) == []
}

test "only formatting may be split, and no children may trade places" {
  expect matching("<x>a</x><x>b</x>", "<x>ab</x>") == Set.of(typefaces + decorations)
  expect matching("<x>a</x> <x>b</x>", "<x>a b</x>") == Set.of(typefaces)
  expect matching("<x><x>a</x><x>b</x></x>", "<x><x>b</x><x>a</x></x>").is_empty()
}

test "class and rel are sets on every element" {
  name = each("class", "rel")
  expect matching("<x {name}='a b'/>", "<x {name}='b a'/>") == Set.of(elements)
  expect matching("<x title='a b'/>", "<x title='b a'/>").is_empty()
}

test "each default is for its own element" {
  expect matching("<x class=' '/>", "<x/>") == Set.of(elements)
  expect matching("<x type='submit'/>", "<x/>").keys() == ["button"]
  expect matching("<x method='get'/>", "<x/>").keys() == ["form"]
  expect matching("<x type='text'/>", "<x/>").keys() == ["input"]
  expect matching("<x type='text/javascript'/>", "<x/>").keys() == ["script"]
  expect matching(each("<x type='module'/>", "<x method='post'/>", "<x alt=''/>"), "<x/>")
    .is_empty()
}
