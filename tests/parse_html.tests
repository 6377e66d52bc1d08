// Examples of reading HTML. round_trip.tests reads random documents, and self_closed.tests has
// tags such as <div/>.

import equimark { Element, parse_html }
import ./support/helpers { reading_error }

test "elements, attributes, text and comments are read as they're written" {
  link = Element {
    name: "a",
    attributes: Map.of_pairs([("href", "/?a&b")]),
    children: [:text(" x < y ")],
  }

  expect parse_html("<A HREF='/?a&amp;b'> x &lt; y </a><!--note-->")
    == [:element(link), :comment("note")]
  expect parse_html("") == []
}

test "no element of SVG is void" {
  link = Element { name: "link", children: [:text("a")] }
  expect parse_html("<svg><link>a</link></svg>")
    == [:element(Element { name: "svg", children: [:element(link)] })]
}

test "as in a browser, the first of two attributes wins" {
  expect parse_html("<input type=a type=b>") == parse_html("<input type=a>")
}

test "line breaks are read as HTML defines them, but the one after <pre> is kept" {
  expect parse_html("<pre>\na\r\nb&#13;</pre>")
    == [:element(Element { name: "pre", children: [:text("\na\nb\r")] })]
}

test "bad nesting is refused" {
  expect parse_html("<p>a") fails :unclosed("p")
  expect parse_html("<b><i>\na</b></i>") fails :unexpected_end("b", 2)
  expect parse_html("</p>") fails :unexpected_end("p", 1)
}

test "a refusal says what's wrong with the source" {
  expect reading_error("<p>a") == "<p> is never closed"
  expect reading_error("<b><i>\na</b></i>") == "</b> on line 2 doesn't close the innermost element"
  expect reading_error("a<b class=") == "the source ends inside a tag"
}

test "no source makes it panic" (pieces: List<u8>) {
  fragments = [
    "<", "</", ">", "/>", "p", "br", "<p>", "</p>", "<!--", "é", "&", "=", "\r\n", "<script>",
  ]
  source = pieces.map(piece => fragments[piece % fragments.size]).join("")
  _ = parse_html(source) catch _ { return }
}

test "a tag that's cut off is refused, and not dropped" {
  expect parse_html(each("a<b class=", "<p></p><b", "<b class='>")) fails :unfinished_tag
  expect parse_html("a <") == [:text("a <")]
}

test "</> is ignored at the end of the source, as it is elsewhere" {
  expect parse_html(each("<p>a</></p>", "<p>a</p></>", "<p>a</p></></>")) == parse_html("<p>a</p>")
  expect parse_html("<p>a</>") fails :unclosed("p")
  expect parse_html(each("<p>a</p></p", "</><p", "<p id='</>")) fails :unfinished_tag
}
