// HTML's elements, by how they should behave. These lists are kept apart from `html_rules`, which
// they check.

import equimark { Element, Node, Profile, equivalent, html_rules, parse_html }
import ./helpers { words_in }

pub const blocks = words_in(
  "html head body article section nav aside h1 h2 h3 h4 h5 h6 hgroup header footer "
    + "address p hr pre blockquote ol ul menu li dl dt dd figure figcaption main search div br "
    + "table caption colgroup col tbody thead tfoot tr td th form optgroup option fieldset legend "
    + "details summary center dir listing plaintext xmp"
)

// A browser doesn't put what these hold on the line. It's in a box of its own, or isn't shown.
pub const boxes = words_in(
  "button select textarea meter progress marquee svg math iframe video audio rt datalist dialog "
    + "noembed noframes rp"
)

// What these hold is on the line for some readers, and isn't there for others.
pub const fallbacks = words_in("canvas noscript object template")

// These take no room on the line.
pub const hidden = words_in("area base link meta param script source style title track")

pub const typefaces = words_in("em strong i b")
pub const decorations = words_in("a s code u mark")

// What these hold is on the line, unless they're void.
pub const others = words_in(
  "small cite q dfn abbr ruby data time var samp kbd sub sup bdi bdo span wbr ins del picture img "
    + "embed map label input output slot my-tag"
)

pub const elements = blocks + boxes + fallbacks + hidden + typefaces + decorations + others

// Gives every element this name, since a void element or a script can't be parsed with markup
// inside it.
fn all_named(nodes: [Node], name: Str) -> List<Node> {
  nodes.map(node => match node {
    :element(element) =>
      Node.element(Element { ..element, name, children: all_named(element.children, name) })
    else => node
  })
}

// Returns the elements that make two documents match, when they take the place of <x>.
pub fn matching(left: Str, right: Str) -> Set<Text> {
  profile = Profile.new(html_rules())
  (a, b) = (parse_html(left), parse_html(right))
  Set.of(elements.filter(name => equivalent(all_named(a, name), all_named(b, name), profile)))
}
