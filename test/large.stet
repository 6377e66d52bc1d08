// Compares documents that are far wider and deeper than a template's output, and times each.

import equimark {
  Alias, Profile, Rules, SelectedAttribute, SelectedWord, Selector, compare, html_rules, parse_html,
}

const list_rules = Rules { ..html_rules(), unordered: ["ul"] }

fn rows(count: Size, row: fn(Int) -> Text) -> Text { List.filled_by(count, at => row(at)).join("") }

fn nested(name: Str, depth: Size, inside: Str) -> Text {
  "<{name}><p>x</p>".repeat(depth) + inside + "</{name}>".repeat(depth)
}

fn check(title: Str, left: Str, right: Str, expected: Int, rules: Rules = list_rules) {
  started = Clock.monotonic()
  found = compare(parse_html(left), parse_html(right), Profile.new(rules)).size
  Console.print(
    "{title}: {left.size.with_commas()} bytes in {(Clock.monotonic() - started).ms()} ms"
  )
  if found != expected {
    panic("{title}: expected {expected} differences, but found {found}")
  }
}

fn check_selectors(count: Size) {
  rules = Rules {
    ..list_rules,
    ignored_attributes: [SelectedAttribute { name: "data-*" }],
    ignored_words: [
      SelectedWord { selector: Selector { attribute: "class" }, name: "class", word: "css-*" },
    ],
    masked_attributes: [
      SelectedAttribute { selector: Selector { attribute: "class" }, name: "id*" },
    ],
    ignored_elements: [Selector { attribute: "class", value: "debug" }],
    masked_elements: [Selector { element: "time" }],
  }

  // Each # is something that changes from run to run.
  noise = "<time><b>#</b> ago</time><p class='a debug'>#</p>"
  list = rows(count, at => "<li id=# data-# class='a css-#'>Row {at}. {noise}</li>")
  wide = "<p class='{rows(count, at => "a{at} css-#{at} ")}' {rows(count, at => "id{at}=# ")}/>"
  for (title, page) in [
    ("noisy list", "<ul>{list}</ul>"),
    ("noisy attributes of one element", wide),
    ("deep and masked", nested("time", count, "#")),
    ("deep and ignored", "<div class=debug>{nested("div", count, "#")}</div>"),
  ] {
    check(title, page.replace("#", "1") + "a", page.replace("#", "2") + "b", 1, rules)
  }

  check("every masked value blank", wide, wide.replace("=#", "=''"), count, rules)
}

fn check_aliases(count: Size) {
  aliases = List.filled_by(count, at => Alias { name: "x-{at}", stands_for: "li" })
  rules = Rules { ..list_rules, aliases: aliases + [Alias { name: "menu", stands_for: "ul" }] }
  menu = "<menu>{rows(count, at => "<x-{at}> Row {at} </x-{at}>\n")}</menu>"
  list = "<ul>{rows(count, at => "<li>Row {count - 1 - at}</li>")}</ul>"
  check("an alias for each row", menu, list, 0, rules)
  check("one aliased row changed", menu.replace(" 777 ", " x "), list, 1, rules)
  check("deep and aliased", nested("x-0", count, "a"), nested("li", count, " a"), 0, rules)
}

fn check_links(count: Size) {
  forward = rows(count, at => "<a href=/{at}><b>Row {at}</b></a> ")
  backward = rows(count, at => " <b><a href=/{count - 1 - at}>Row {count - 1 - at}</a></b>")
  menu = "<ul>{forward}</ul>"
  check("reversed links", menu, "<ul>{backward}</ul>", 0)
  check("every label changed", menu, "<ul>{backward.replace("Row", "Line")}</ul>", count)
  check("every address changed", menu, "<ul>{backward.replace("=/", "=/x")}</ul>", count)
  check("renamed menu", menu, "<ol>{forward}</ol>", 1)

  link = "<ul><u>{forward}</u></ul>"
  check("one long child", link, link.replace("Row 777<", "Row x<"), 1)
  deep = "<ul><b>".repeat(1000) + "#" + "</b></ul>".repeat(1000)
  check("deep children that are formatting", deep.replace("#", "a"), deep.replace("#", "b"), 1)
  tags = rows(1000, at => "<u id={at}>")
  unlike = "<ul>{tags}{"<x/>".repeat(1000)}#{"</u>".repeat(1000)}</ul>"
  check("deep formatting in one child", unlike.replace("#", "a"), unlike.replace("#", "b"), 1)

  icons = rows(count, at => "<li><a href=/{at}>#<i class=icon> </i>#</a></li>")
  check("indented icons", icons.replace("#", " "), icons.replace("#", ""), 0)
}

fn main() {
  count = 50_000
  forward = rows(count, at => "<li class='a b'>Row <b><i>{at}</i></b></li>\n")
  backward = rows(count, at => "<li class='b a'>Row <i><b>{count - 1 - at}</b></i></li>")
  check("reversed list", "<ul>{forward}</ul>", "<ul>{backward}</ul>", 0)
  check("one more in a reversed list", "<ul>{forward}</ul>", "<ul><li/>{backward}</ul>", 1)
  check("every row changed", forward, forward.replace("Row", "Line"), count)
  check(
    "one row changed, deep in a page",
    nested("div", 30, forward),
    nested("div", 30, forward.replace(">777<", ">x<")),
    1,
  )

  check("every word changed", rows(count, at => "a{at} "), rows(count, at => "b{at} "), 1)
  check("one word in many pieces", "<b>a</b>".repeat(count), "<b>{"a".repeat(count)}</b>", 0)
  check("repetitive text", "a b c ".repeat(count), "a b d ".repeat(count), count)

  metas = rows(count, at => "\n  <meta name={at}>")
  check("long head", "<head>{metas}</head>", "<head>{metas.replace("\n  ", "")}</head>", 0)
  check("one space lost among hidden elements", "a{metas}b", "a{metas.replace("\n  ", "")}b", 1)
  fallbacks = "<object>a ".repeat(count) + "</object> ".repeat(count)
  check("deep fallbacks", fallbacks, fallbacks.replace(" ", "").replace("a<", "a <"), 0)

  check("deep and equivalent", nested("div", count, "a"), nested("div", count, " a"), 0)
  check("deep and different", nested("div", 2000, "a"), nested("div", 2000, "b"), 1)
  check("deep and unordered", nested("ul", 1000, "a"), nested("ul", 1000, "b"), 1)
  check_selectors(count)
  check_aliases(count)
  check_links(count)
}
