// `parse_html` takes a self-closed element for an empty one, unless it can only hold text.
// round_trip.tests also self-closes those in random documents.

import equimark { Element, html_rules, parse_html }
import html
import ./support/helpers { reading_error, same }
import ./support/html_elements { elements }

test "void and self-closing elements need no end tag" {
  expect parse_html("<br>a") == [:element(Element { name: "br" }), :text("a")]
  expect parse_html("<icon/>a") == parse_html("<icon></icon>a")
}

test "an element of SVG that's self-closed is empty, and so is any other" {
  expect same(
    html_rules(),
    "<svg><title/><script href=a /></svg>",
    "<svg><title></title><script href=a></script></svg>",
  )
  expect same(html_rules(), "<div/><br/>", "<div></div><br>")
}

test "SVG is still SVG after a self-closing element of HTML inside it" {
  chart = "<svg><foreignObject>_</foreignObject><text><![CDATA[10]]></text><style/></svg>"
  expect parse_html(chart.replace("_", "<div/>")) == parse_html(chart.replace("_", "<div></div>"))
}

test "an element that holds only text can't be self-closed, unless it's of SVG or MathML" {
  name = each(
    "iframe",
    "noembed",
    "noframes",
    "plaintext",
    "script",
    "style",
    "textarea",
    "title",
    "xmp",
  )
  expect parse_html("a\n<{name.upper_ascii()} id=x />\n<p>a</p>") fails :self_closed(_, 2)

  root = each("svg", "math")
  expect parse_html("<{root}><{name}/></{root}><p>a</p>")
    == parse_html("<{root}><{name}></{name}></{root}><p>a</p>")
}

test "a self-closed element that a browser would fill with the rest of the page is refused" {
  for (source, name) in [
    ("<script src=a /><p>a</p>", "script"),
    ("<p><textarea/>a</p>", "textarea"),
    ("<title/>", "title"),
    ("<svg><foreignObject><style/></foreignObject></svg>", "style"),
  ] {
    expect reading_error(source) is some(message) and message.contains("<{name}")
  }
}

test "the refusal gives the element and its line" {
  expect reading_error("a\n<script src=a />")
    == "<script/> on line 2 needs an end tag, or a browser takes what follows for its text"
}

// The tokenizer finds the tags that a browser would.
test "a self-closed element is refused exactly when a browser would take the next tag for text" {
  place = each(
    "_",
    "<svg/>_",
    "<svg>_</svg>",
    "<svg><g/></svg>_",
    "<svg><title>_</title></svg>",
    "<svg><foreignObject/>_</svg>",
    "<math>_</math>",
    "<math><mi>_</mi></math>",
  )
  for name in elements {
    source = place.replace("_", "<{name}/><next/>")
    if html.tokenizer(source).any(token => token is :start(tag) and tag.name == "next") {
      expect parse_html(source) succeeds
    } else {
      expect reading_error(source) is some(message) and message.starts_with("<{name}/>")
    }
  }
}
