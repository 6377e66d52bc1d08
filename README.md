# equimark
equimark is a Stet package for testing templates. It judges whether two marked-up documents mean the same, so that your test doesn't break when the indentation changes, an attribute moves, or bold and italic swap places. You decide which changes are harmless, and each real difference comes back with its location in both documents.

## Comparing two documents
Add the package to your project with `stet add PATH/TO/THIS/FOLDER markup/equimark`. Then take three steps:

1. Choose your rules, usually by adding to `html_rules()`, and make a *profile* of them with `Profile.new`.
2. Read each document with `parse_html`.
3. Pass both documents and the profile to `compare`. They mean the same if it returns no differences.

This program lets the items of a list come in any order:

```stet
import markup/equimark { Profile, compare, html_rules, parse_html }

const expected = """
  <p class="note new">Hello, <b><i>Ada</i></b>!</p>
  <ul><li>2 teas</li><li>1 scone</li></ul>
  """

const rendered = """
  <p class="new note">
    Hello, <i><b>Ada</b></i>!
  </p>
  <ul>
    <li>1 scone</li>
    <li>3 teas</li>
  </ul>
  """

fn main() {
  var rules = html_rules()
  rules.unordered.push("ul")
  profile = Profile.new(rules)
  for difference in compare(parse_html(expected), parse_html(rendered), profile) {
    Console.print("{difference}")
  }
}
```

The indentation, the order of the classes, the nesting of bold and italic, and the order of the list have all changed, but only the number of teas matters. So it prints one line:

    text "2" became "3" (left: /ul[1]/li[1]/text()[1], byte 0; right: /ul[1]/li[2]/text()[1], byte 0)

To try it in this folder, run `stet run demo/main.stet`.

## Calls
| Call | What it does |
|-|-|
| `compare(left, right, profile)` | Lists the differences, in the left document's order. |
| `equivalent(left, right, profile)` | Says whether there are none. |
| `Profile.new(rules)` | Accepts your `Rules`, or fails with a `ProfileError` if they contradict each other or an entry is invalid. |
| `html_rules()` | Returns rules for HTML with a browser's default styles, for you to add to. |
| `parse_html(source)` | Reads HTML into a document. It fails with a `ParseError` if an end tag is missing or out of place, so write every one. It also fails on a self-closed `script`, `style`, `textarea`, `title`, `iframe`, `noembed`, `noframes`, `xmp` or `plaintext`, unless that's an element of SVG or MathML. It doesn't check which elements may hold which, so `<p><div></div></p>` is read as it's written. |

A document is a list of nodes. For XML or any other markup, build it yourself:

```stet
import markup/equimark { Element, Node }

fn title(text: Str) -> List<Node> {
  attributes = Map<Text, Text>.of_pairs([("lang", "en")])
  [:element(Element { name: "title", attributes, children: [:text(text)] })]
}
```

## Rules
Every field of `Rules` is a list, and starts out empty.

| Field | What it lists |
|-|-|
| `blocks` | Elements whose tags ignore the whitespace on both sides of them. |
| `inline_blocks` | Elements that are blocks inside but words to their neighbors, such as `button`. |
| `formatting` | Elements that only style text, and so may be split, joined and nested in any order. |
| `hidden` | Elements that take no room on the line, such as `title`. A space outside one passes over it and all that it holds, and to a space inside one it's a block. It's still compared as any element is. |
| `fallbacks` | Elements whose contents may or may not be shown on the line, such as `noscript`. They're inline blocks to a space outside them, and inline elements to a space inside them. |
| `unseen_on_spaces` | Formatting that doesn't show on a space, so that `<b>a</b> <b>b</b>` matches `<b>a b</b>`. |
| `preserving` | Elements in which all whitespace is compared exactly, at any depth. |
| `unordered` | Elements whose child elements may trade places, each as a whole. Text stays where it is. A link or other formatting is a child too if it holds a word or an element. What it holds keeps its order, and within it formatting may still be split, joined and nested in any order, its outermost tag included. |
| `sets` | Attributes that hold a set of words: `SetAttribute { name: "class" }`. |
| `defaults` | Values that may be left out: `DefaultAttribute { element: "input", name: "type", value: "text" }`. |
| `ignored_attributes` | Attributes that count as never written: `SelectedAttribute { name: "data-v-*" }`. |
| `ignored_words` | Words that a set is compared without: `SelectedWord { name: "class", word: "css-*" }`. |
| `masked_attributes` | Attributes whose value matches any other masked value, unless it's blank or the default: `SelectedAttribute { name: "nonce" }`. |
| `ignored_elements` | Elements that count as comments, with all that they hold: `Selector { attribute: "class", value: "debug" }`. The spaces beside one stay. |
| `masked_elements` | Elements whose contents, from the first word or child element to the last, count as one word that matches only other masked contents: `Selector { element: "time" }`. Their own tags, and the whitespace before and after that stretch, are still compared. |
| `aliases` | Element names that stand for others: `Alias { name: "strong", stands_for: "b" }`. |

A set or a default with no `element` applies to all of them. An element that's in none of the first five lists is inline: spaces collapse across its tags, but its nesting has to match. So to ignore the indentation of data, list its elements as blocks. Comments are always ignored. NOTES.md has the finer points.

## Leaving out what changes from run to run
Ignore what may come and go, and mask what has to be there, whatever it says, such as a form's token and a timestamp:

```stet
import markup/equimark { Profile, SelectedAttribute, Selector, compare, html_rules, parse_html }

fn page(token: Str, saved: Str) -> Text {
  "<form><input name=csrf value='{token}'> Saved <time>{saved}</time></form>"
}

fn main() {
  var rules = html_rules()
  csrf = Selector { element: "input", attribute: "name", value: "csrf" }
  rules.masked_attributes.push(SelectedAttribute { selector: csrf, name: "value" })
  rules.masked_elements.push(Selector { element: "time" })
  profile = Profile.new(rules)

  expected = parse_html(page("abc", "3 min ago"))
  for rendered in [page("xyz", "just now"), page("", "on Monday")] {
    differences = compare(expected, parse_html(rendered), profile)
    if differences.is_empty() { Console.print("no differences") }
    for difference in differences { Console.print("{difference}") }
  }
}
```

`stet run demo/masking.stet` runs that. A new token and time match, and a missing token doesn't:

    no differences
    attribute value went from "…" to "" (left: /form[1]/input[1]; right: /form[1]/input[1])

A `Selector` picks elements by name, by one attribute, or by both, in the trees as you passed them in.
- An `attribute` with no `value` has to be written, and not be its default.
- A `value` has to equal the attribute's, or be one of its words if it's a set. An absent attribute has its default.
- A `SelectedAttribute` or a `SelectedWord` with no `selector` applies to all elements. An ignored or masked element needs an `element` or an `attribute`.

A `*` at the end of a `SelectedAttribute`'s `name`, or of a `word`, stands for any ending. It isn't special anywhere else. Ignoring comes first, and masking applies to what's left.

## Letting one name stand for another
If your editor writes `<strong>` where your templates write `<b>`, or a component renders `<x-card>` for a `<div>`, add aliases:

```stet
import markup/equimark { Alias, Profile, html_rules }

fn profile() -> Profile {
  var rules = html_rules()
  rules.aliases.push(Alias { name: "strong", stands_for: "b" })
  rules.aliases.push(Alias { name: "x-card", stands_for: "div" })
  Profile.new(rules)
}
```

In both documents, an `<x-card>` is then compared as though it were a `<div>`.
- It follows your rules for `div` in place of any for `x-card`, so it's a block. Its attributes and contents are still compared.
- A selector for `div` picks it too. A selector for `x-card` picks only the elements that are written that way.
- A difference calls it `div`, and its location calls it `x-card`.

Several names may stand for one, and neither the order of aliases nor their repeats matter. `Profile.new` refuses an empty name, and a name that stands for itself, for two different names, or for one that stands for another. It also refuses a preserving name that stands for one that isn't, since its whitespace would collapse. So to let `pre` stand for `div`, take `pre` off `preserving`.

## Differences
A `Difference` prints as above, and has a `change` and two locations, `left` and `right`.

| Change | Meaning |
|-|-|
| `:text(left, right)` | Words, spaces or their formatting differ. Each side is a list of `Run { text, style }`, and may be empty. |
| `:removed(tag)`, `:added(tag)` | Only the left, or only the right, has this element. |
| `:renamed(left, right)` | An element has the same contents under another name. |
| `:attribute(name, left, right)` | The values as they were written, or none where one is absent or ignored. |
| `:formatting(left, right)` | The formatting around an element differs. |

A masked value or masked contents is shown as `…`, though it doesn't match a real `…`. A `Tag` names its masked attributes in `masked`.

A `Location` refers to the tree that you passed in, and counts its ignored elements. It has a `path` of child indexes from 0, an `xpath` for people, and a `point` in that node, which is `:start`, `:byte(offset)` or `:end`. `location.node_in(document)` returns the node. Where one side lacks something, its location is where that would go. Masked contents are located where they begin.

## Limits
Some changes go unnoticed:
- `parse_html` reads a doctype, `<?= ?>`, and CDATA outside SVG and MathML as comments, which are ignored. So is all that follows a comment that's never closed.
- `parse_html` accepts nesting that a browser would change. So `<a href=1><a href=1>x</a>y</a>` matches `<a href=1>xy</a>`, though a browser wouldn't link the y.
- `parse_html` takes any self-closed element that it accepts for an empty one. So `<div/>a` matches `<div></div>a`, though a browser would put the a inside the first `div`.
- The `hidden` and `style` attributes don't change how spaces are treated. So spaces still collapse under `style="white-space:pre"`.
- A space just inside `<q>` collapses as in any inline element, so `a <q> b</q>` matches `a <q>b</q>`, despite the quotation mark.
- A value that goes missing inside a wrapper in masked contents isn't noticed. With `time` masked, `<time><span></span></time>` matches `<time><span>now</span></time>`.
- Neighboring links whose addresses are masked are joined, so two of them can match one.

Some harmless changes fail a test:
- `parse_html` lowercases names, so those in your profile have to be lowercase. Ignoring `viewbox` works, and ignoring `viewBox` does nothing.
- Under `html_rules`, spaces between SVG shapes count. So does a space between two templates, two dialogs or two inputs, even if neither of them is shown.
- Formatting doesn't pass through a `br`, so `<b>a<br>b</b>` differs from `<b>a</b><br><b>b</b>`.
- Making an element unordered can fail a test that passed. Two of its children aren't joined, even if they're formatting, so in an unordered `nav`, `<b>a</b><b>b</b>` differs from `<b>ab</b>`. And the spaces just inside the tags of an inline child count, so `<a href=/> Home </a>` differs from `<a href=/>Home</a>` there.

Some reports say more than they need to, though the verdict is right:
- Changed unordered children with the same tag are paired in the order that they were written. So if two rows trade places and each gets a new price, the report also says that "Tea" became "Scone". A distinct attribute on each row avoids that, unless it's ignored or masked.
- Past about 500 changes among repeated rows, much of what didn't change is reported too.

There's no limit on size or depth. Two documents of 2 MB take about half a second, or one to three seconds if they differ 30 levels down. Finding differences, sorting unordered children and nesting unlike formatting take time in proportion to size times depth. Time also grows with the number of selectors.

## What's proved, and what's tested
If something is *proved*, the compiler has checked it for every document and every accepted profile. If it's only *tested*, it has been tried on examples and on many random inputs.

It's proved that the verdict is consistent. A document matches itself, it doesn't matter which one you pass first, and two that match a third match each other. `compare` returns a difference exactly when `equivalent` says no.

It's also proved that your text can't change unnoticed, as long as your profile lists nothing as `unordered`. Two documents that match have the same words in the same order, with none run together, and the same preserved whitespace, apart from what you ignore or mask. If even one element is unordered, all that's proved of the text is that no byte of a word or of preserved whitespace is lost or added.

The rest is only tested. That includes noticing a changed tag, attribute or style, letting harmless changes pass, what each difference says and where it points, `parse_html`, and the choices in `html_rules`. Nothing has been compared with a browser.

### More on what's proved
The proofs are about the trees and the profile that you pass in, and about calls that return. proved.stet has the laws, and equimark.stet has the claims of `equivalent` and `compare`.

These hold of any accepted profile:
- It lists the same blocks, inline blocks, formatting, fallbacks, and hidden, preserving and unordered elements as your rules do.
- It ignores or masks an element exactly when a selector in that list picks it. Which elements a selector picks is only tested.
- It treats two different names as one exactly when one stands for the other or both stand for the same, whatever the order or repeats of the aliases. That elements with other names then differ is only tested.

The proofs about text read a document in this way:
- A space keeps two words apart, even if it sits alone inside a formatting element. So does the tag of a block or an inline block, which means that a space beside one isn't covered.
- Hidden elements and fallbacks may be shown or not, name by name, and the proof holds for every choice. A shown hidden element counts as a block, and a shown fallback as an inline element. One that isn't shown counts as nothing. If anything is unordered, the bytes are counted with all of them shown.
- An ignored element counts as nothing, and masked contents count as one word that no text has.
- An element goes by the name that its own stands for, and its whitespace is preserved if either name is preserving.

### More on what's only tested
- **Other changes are noticed.** Verdicts are checked against a slow model, under random profiles. That covers names, attributes, styles, the number of icons, which element holds a text or a gap, a space beside an image or an inline block, and which side of a hidden element a space is on. Where elements are unordered, it also covers the gaps and the order of text.
- **Harmless changes pass.** Documents are reindented, their formatting is split, joined and renested, their attributes are respelled, their names are swapped for aliases, and their unordered children are shuffled, links and other formatting among them.
- **Only an unordered element's own children trade places.** Two nodes of a random document are swapped, which has to be noticed unless they're such children.
- **Ignoring and masking hide nothing else.** The verdict is checked against the slow model, and against that of documents scrubbed by hand. That covers selectors, ignored attributes and words, masked values, and the order and repeats of entries.
- **Aliases act as renaming does.** They give the verdict of documents renamed by hand, and the same report whatever their order and repeats. Where nothing is ignored or masked, the report is that of the renamed documents too, but for its XPaths.
- **Each difference is true, and points to the right places.** Each report is checked against both documents, so that nothing is missing, misplaced or left over. Changes are also planted in rewritten documents, and have to be all that's reported.
- **The search for differences finds one whenever there is one.** If it didn't, you'd get just the first word, space or tag that differs.
- **A head of hidden elements may be indented,** and a change to one of them is noticed.
- **The right rules are refused,** and for a reason that's true.
- **`parse_html` reads back a tree that was written out,** with SVG and MathML in it. The tests also cover which self-closed elements it refuses, and when it says that a source ends inside a tag.
- **`html_rules` suits each element of HTML.** It's also tried on random pages that lose a space.
- **No call panics.** Indexes and a few internal assumptions, such as that a tree's tags are balanced, are checked at run time.
