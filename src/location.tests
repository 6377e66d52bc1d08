import ./profile { Profile }
import ./reader { parse_html }
import ./rules { Rules }

test "a path counts every node, and an XPath counts those with one name" {
  document = parse_html("<ul> <li>a</li><!----><li>b c</li></ul>")
  entries = outline.entries(document, Profile.new(Rules {}))
  location = Locator.new(entries).locate(Origin { entry: entries.size - 1, point: :byte(2) })
  expect location.path == [0, 3, 0]
  expect "{location}" == "/ul[1]/li[2]/text()[1], byte 2"
  expect location.node_in(document) == :text("b c")
  expect location.node_in(parse_html("a")) is none
}

test "the end of the document isn't in any node" {
  document = parse_html("<p></p>")
  entries = outline.entries(document, Profile.new(Rules {}))
  locator = Locator.new(entries)
  end = locator.locate(Origin { entry: none, point: :end })
  expect "{end}" == "the end of the document" and end.node_in(document) is none
  expect "{locator.locate(Origin { entry: 0, point: :end })}" == "the end of /p[1]"
}
