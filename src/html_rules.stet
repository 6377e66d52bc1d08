// A starting point for HTML, which follows a browser's default styles.

import ./rules { DefaultAttribute, Rules, SetAttribute }

const blocks = """
  address article aside blockquote body br caption center col colgroup dd details dir div dl dt
  fieldset figcaption figure footer form h1 h2 h3 h4 h5 h6 head header hgroup hr html legend li
  listing main menu nav ol optgroup option p plaintext pre search section summary table tbody td
  tfoot th thead tr ul xmp
  """

// What these hold is in a box of its own or isn't shown, so it can't stand for a space beside them.
const inline_blocks = """
  audio button datalist dialog iframe marquee math meter noembed noframes progress rp rt select svg
  textarea video
  """

pub fn html_rules() -> Rules {
  Rules {
    blocks: names(blocks),
    inline_blocks: names(inline_blocks),
    // <small>, <sub>, <sup> and <span> are left out, since nesting them can change their effect.
    formatting: names("a b code em i mark s strong u"),
    hidden: names("area base link meta param script source style title track"),
    fallbacks: names("canvas noscript object template"),
    unseen_on_spaces: names("b em i strong"),
    preserving: names("listing plaintext pre script style textarea xmp"),
    sets: [SetAttribute { name: "class" }, SetAttribute { name: "rel" }],
    defaults: [
      DefaultAttribute { name: "class", value: "" },
      DefaultAttribute { element: "button", name: "type", value: "submit" },
      DefaultAttribute { element: "form", name: "method", value: "get" },
      DefaultAttribute { element: "input", name: "type", value: "text" },
      DefaultAttribute { element: "script", name: "type", value: "text/javascript" },
    ],
  }
}

fn names(list: Str) -> List<Text> { list.words().map(name => copy name) }
