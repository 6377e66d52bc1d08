// A starting point for HTML, which follows a browser's default styles.

import ./profile { DefaultAttribute, Rules, SetAttribute }

const blocks = """
  address article aside base blockquote body br caption col colgroup dd details div dl dt fieldset
  figcaption figure footer form h1 h2 h3 h4 h5 h6 head header hgroup hr html legend li main menu nav
  ol optgroup option p pre search section summary table tbody td tfoot th thead title tr ul
  """

pub fn html_rules() -> Rules {
  Rules {
    // <script>, <link> and <meta> can sit between two words, so as blocks they'd lose a space.
    blocks: names(blocks),
    inline_blocks: names("button select textarea"),
    // <small>, <sub>, <sup> and <span> are left out, since nesting them can change their effect.
    formatting: names("a b code em i mark s strong u"),
    unseen_on_spaces: names("b em i strong"),
    preserving: names("pre script style textarea"),
    sets: [SetAttribute { name: "class" }, SetAttribute { name: "rel" }],
    defaults: [
      DefaultAttribute { name: "class", value: "" },
      DefaultAttribute { element: "button", name: "type", value: "submit" },
      DefaultAttribute { element: "form", name: "method", value: "get" },
      DefaultAttribute { element: "input", name: "type", value: "text" },
      DefaultAttribute { element: "script", name: "type", value: "text/javascript" },
    ],
  }
}

fn names(list: Str) -> List<Text> { list.words().map(name => copy name) }
