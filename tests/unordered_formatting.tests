// Examples of formatting that's written directly in an unordered element, under the HTML rules.

import equimark { Alias, Rules, Selector, html_rules }
import ./support/helpers { changes, report, same }

const rules = Rules { ..html_rules(), unordered: ["nav", "div"] }

test "what a link holds keeps its order" {
  expect not same(
    rules,
    "<nav><a href=/f><span>London</span> to <span>Paris</span></a></nav>",
    "<nav><a href=/f><span>Paris</span> to <span>London</span></a></nav>",
  )
}

test "nothing moves from one child to another" {
  expect not same(
    rules,
    "<div><b>Tea: <span>2</span></b> <b>Jam: <span>9</span></b></div>",
    "<div><b>Tea: <span>9</span></b> <b>Jam: <span>2</span></b></div>",
  )
}

const menu = "<nav><a href=/a>Home</a> <a href=/b>Shop</a></nav>"

test "links and other formatting trade places whole" {
  expect same(rules, menu, "<nav> <a href=/b>Shop</a> <a href=/a>Home</a> </nav>")
  expect not same(rules, menu, "<nav><a href=/b>Home</a> <a href=/a>Shop</a></nav>")
  expect not same(rules, menu, "<nav><a href=/b>Shop</a><a href=/a>Home</a></nav>")
  expect same(
    rules,
    "<div><b>Tea: <span>2</span></b> <b>Jam: <span>9</span></b></div>",
    "<div><b>Jam: <span>9</span></b> <b>Tea: <span>2</span></b></div>",
  )
}

test "they trade places with any other child, even if they only hold an element" {
  first = each("<a href=/a>Home</a>", "<a href=/a><img></a>", "<a href=/a><i class=x> </i></a>")
  second = each("<span>x</span>", "<i class=y></i>", "<b><i class=y> </i></b>", "<u><p>x</p></u>")
  expect same(rules, "<nav>{first} or {second}</nav>", "<nav>{second} or {first}</nav>")
}

test "within a child, formatting splits, joins and nests in any order" {
  expect same(
    rules,
    "<nav><a href=/a><b>Home</b></a> <i>x</i></nav>",
    each(
      "<nav><i>x</i> <b><a href=/a>Home</a></b></nav>",
      "<nav><i>x</i> <b><a href=/a>Ho</a><a href=/a>me</a></b></nav>",
    ),
  )
}

test "two children aren't joined" {
  expect same(rules, "<nav><b>a</b><b>b</b></nav>", "<nav><b>b</b><b>a</b></nav>")
  expect not same(rules, "<nav><b>a</b><b>b</b></nav>", "<nav><b>ab</b></nav>")
}

test "the spaces just inside a child's tags count, and those further in collapse" {
  expect not same(
    rules,
    each("<nav><b> a</b></nav>", "<nav><b>a </b></nav>"),
    "<nav><b>a</b></nav>",
  )
  expect same(rules, "<nav><b>a <span> b</span></b></nav>", "<nav><b>a <span>b</span></b></nav>")
}

test "formatting that holds only whitespace isn't a child" {
  spaced = each("<nav>a<b> </b>b</nav>", "<nav>a<b><i></i> </b> b</nav>")
  expect same(rules, spaced, "<nav>a b</nav>")
  expect not same(rules, spaced, "<nav>ab</nav>")
  (x, y) = ("<i class=x> </i>", "<i class=y> </i>")
  expect not same(rules, "<nav>{x}{y}</nav>", "<nav>{y}{x}</nav>")
}

test "nor is formatting that holds only whitespace and what's ignored" {
  debug = Selector { attribute: "class", value: "debug" }
  ignoring = Rules { ..rules, ignored_elements: [debug] }
  page = "<nav>a<b> <span class=debug>x</span></b>b</nav>"
  expect same(ignoring, page, "<nav>a b</nav>")
  expect not same(ignoring, page, "<nav>ab</nav>")
  expect not same(rules, page, each("<nav>a b</nav>", "<nav>ab</nav>"))
}

test "links whose contents are masked trade places, but can't lose their contents" {
  masking = Rules { ..rules, masked_elements: [Selector { element: "a" }] }
  expect same(masking, menu, "<nav><a href=/b>Store</a> <a href=/a>Start</a></nav>")
  expect not same(masking, menu, "<nav><a href=/b></a> <a href=/a>Start</a></nav>")
}

test "a child goes by the name that its own stands for" {
  aliased = Rules { ..rules, aliases: [Alias { name: "strong", stands_for: "b" }] }
  expect same(aliased, "<nav><strong>a</strong> <i>b</i></nav>", "<nav><i>b</i> <b>a</b></nav>")
  expect report(aliased, "<nav><strong>a</strong></nav>", "<nav>a</nav>") == [
    `text "a" was added (left: /nav[1]/strong[1]; right: /nav[1]/text()[1], byte 0)`,
    "<b> was removed (left: /nav[1]/strong[1]; right: the end of /nav[1])",
  ]
}

test "a link that moves and changes has one difference" {
  (left, right) = ("/nav[1]/a[2]/text()[1], byte 0", "/nav[1]/a[1]/text()[1], byte 0")
  change = `text <a href="/b">"Shop"</a> became <a href="/b">"Shops"</a>`
  expect report(rules, menu, "<nav><a href=/b>Shops</a> <a href=/a>Home</a></nav>")
    == ["{change} (left: {left}; right: {right})"]
}

test "a child that's removed or added is called by its outermost tag" {
  expect report(rules, "<nav><b><a href=/a>Home</a></b></nav>", "<nav><span>x</span></nav>") == [
    "<b> was removed (left: /nav[1]/b[1]; right: the end of /nav[1])",
    "<span> was added (left: the end of /nav[1]; right: /nav[1]/span[1])",
  ]
}

test "changed children are paired by what they hold, or else by their formatting" {
  expect changes(rules, menu, "<nav><a href=/c>Shop</a> <a href=/a>Home</a></nav>")
    == [`text <a href="/b">"Shop"</a> became <a href="/c">"Shop"</a>`]
  expect changes(rules, "<nav><b>1</b><i>2</i></nav>", "<nav><u>2</u><s>1</s></nav>")
    == [`text <b>"1"</b> became <s>"1"</s>`, `text <i>"2"</i> became <u>"2"</u>`]
  expect changes(
    rules,
    "<nav><b><i>1</i></b><b><u>2</u></b></nav>",
    "<nav><b><u>3</u></b><i><b>4</b></i></nav>",
  )
    == [
      `text <b><i>"1"</i></b> became <b><i>"4"</i></b>`,
      `text <b><u>"2"</u></b> became <b><u>"3"</u></b>`,
    ]
  expect changes(rules, "<nav><b><u>1</u></b><i><u>2</u></i></nav>", "<nav><i>3</i><b>4</b></nav>")
    == [`text <b><u>"1"</u></b> became <b>"4"</b>`, `text <i><u>"2"</u></i> became <i>"3"</i>`]
  expect changes(rules, "<nav><b>1</b></nav>", "<nav><i>2</i></nav>")
    == [`text <b>"1"</b> became <i>"2"</i>`]
}

test "a menu that's only renamed is one difference, whether its other name is unordered or not" {
  links = each("<a href=/a>Home</a> <a href=/b>Shop</a>", "<a href=/b>Shop</a> <a href=/a>Home</a>")
  expect changes(rules, "<nav>{links}</nav>", "<p>{links}</p>") == ["<nav> became <p>"]
  expect changes(rules, "<p>{links}</p>", "<nav>{links}</nav>") == ["<p> became <nav>"]
  expect changes(rules, menu, "<div>{links}</div>") == ["<nav> became <div>"]
}
