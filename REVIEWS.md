# Reviews
The three bugs below have since been fixed, and a self-closed `<script>` is now refused.

## 2027-01-08, at f82c6b8
Tried through a caller that isn't committed:
- About 90 cases by hand, on rules that meet, odd HTML, and the gaps that README.md and NOTES.md name.
- 30,000 random pairs under aliases, selectors and unordered elements. Each gave the verdict and changes of documents renamed by hand, and the same verdict with the documents swapped and the aliases reordered and repeated.
- All 2,231 named character references, which were read correctly, and 100,000 scraps of broken HTML, with no panic.
- Documents of 2 MB that were reversed, shuffled, unrelated or full of ties, and one a million levels deep. No call took over 2.5 s. One change 30 levels down in 2 MB took 1.1 to 2.5 s, where README.md said about half a second.

### Bugs
Both are under `html_rules`, with `nav` added to `unordered`.

1. **A change of order inside a link goes unnoticed, if the link is an unordered element's child.**
   - Left: `<nav><a href=/f><span>London</span> to <span>Paris</span></a></nav>`
   - Right: `<nav><a href=/f><span>Paris</span> to <span>London</span></a></nav>`
   - They should differ. Only the child elements of `nav` may trade places, and it has just one. The spans are children of `a`, which isn't unordered, and rule 4 in NOTES.md says that any other change breaks the test.
   - `equivalent` returned true, and `compare` found nothing. With a `span` in place of the link, they do differ.
   - Other formatting does it too, and elements can even move from one child to another. With `div` unordered, `<div><b>Tea: <span>2</span></b> <b>Jam: <span>9</span></b></div>` matched the same with the 2 and the 9 swapped.

2. **Links in an unordered element can't trade places.**
   - Left: `<nav><a href=/a>Home</a> <a href=/b>Shop</a></nav>`
   - Right: `<nav><a href=/b>Shop</a> <a href=/a>Home</a></nav>`
   - They should match. README.md and NOTES.md say that an unordered element's child elements may trade places while the text between them stays, and neither makes an exception for links.
   - `equivalent` returned false, and `compare` said that the linked text "Home" and a space were removed, and then added. They do match if each label is wrapped in a `span`.

### For the owner to decide
Each was tried, and none is counted as a bug. In these, a broken page passes:
- `parse_html` takes `<script src=a /><p>a</p>` for `<script src=a></script><p>a</p>`, though a browser would read the rest of the page as script.
- A page that loses its doctype still matches, though a browser would lay it out in quirks mode.
- With `time` masked, `<time><span></span></time>` matches `<time><span>now</span></time>`. So a value that goes missing inside a wrapper isn't noticed.
- Rules go by an element's name alone. So `a <div hidden>x</div> b` matches `a<div hidden>x</div>b`, which reads "ab", and spaces collapse under `style="white-space:pre"`.
- In an unordered inline `t`, `a<t><meta> <x>b</x></t>c` matches `a<t><x>b</x> <meta></t>c`. They read "a bc" and "ab c".
- An ignored block leaves no gap, so `a<div class=debug></div>b` matches `ab`.
- `parse_html` reads CR LF as LF, even in `<pre>`. It also reads markup in an element that stands for `script`, so a change between `<!--` and `-->` there passes.
- As README.md's limits say, a space just inside `<q>` can be lost, and a link in the same link matches a single one.

In these, a harmless change fails:
- An indented `<svg>` differs from a minified one, by the space between two `<path/>`s. So does a head with two `<noscript>`s in a row, as do two templates, dialogs or inputs.
- `<b>a<br>b</b>` differs from `<b>a</b><br><b>b</b>`, by the formatting of the `<br>`.
- `parse_html` lowercases names and a profile doesn't, so ignoring `viewBox` is accepted and does nothing.
- If `x-time` stands for `time` and only `x-time` is masked, `<x-time>1</x-time>` differs from `<time>1</time>`.

And in these the verdict is right, but the report misleads:
- Unordered rows that both move and change are paired as written, so "Tea 1" became "Scone 3".
- If an unordered element loses a child, unchanged text after it can be reported as both added and removed.

## 2027-01-08, at 75db176
This looked where the review above didn't. The code hasn't changed since, so its two bugs stand. Tried through callers that aren't committed:
- 212 real pages, with their tags balanced, reindented and their attributes shuffled, with and without unordered elements. Each matched its original, and a changed letter gave just one difference, in the right text node.
- 90,000 random documents that were indented beside their blocks or had their formatting renested, which found the bug below.
- About 130 cases by hand, on icons, rules that meet, SVG and MathML, raw text and odd tags. Also trees built by hand with split and empty texts, and 64 tasks sharing a profile.
- Reports with thousands of changes, long lists of selectors, huge attributes, and 2 MB of each kind of token, with no panic.

### Bugs
1. **Indentation breaks a test if a link or a span holds only an icon, and the icon holds a space.** It's under plain `html_rules`.
   - Left: `<li><a href=/> <i class=icon> </i> </a></li>`
   - Right: `<li><a href=/><i class=icon> </i></a></li>`
   - They should match. The icon and its space are the same in both, and the other two spaces are at the edges of the `li`, where NOTES.md says that a space is dropped. Its exceptions are for formatting that "holds only whitespace" and an inline element "with no words or elements in it", but this link holds an element.
   - `equivalent` returned false, and `compare` said that three spaces became one. They also differ with a `span` or a `label` in place of the link.
   - They do match if the icon is empty, is written as a `span`, or has a word after it in the link.

### For the owner to decide
Each was tried, and none is counted as a bug. In these, a broken page passes:
- `parse_html` reads some slips as comments, which are ignored. So `<p>Hi <?= $name ?></p>` matches `<p>Hi</p>`, and `<p>a</p><!-- x -> <p>b</p>` matches `<p>a</p>`. Outside SVG and MathML, `<item><![CDATA[Price 10]]></item>` matches the same with 99.
- With `href` masked, two links in a row count as one. So `<a href=/a>Yes</a><a href=/b>No</a>` matches `<a href=/a>YesNo</a>`.
- Formatting with different names nests in any order, whatever its attributes. So `<b style=color:red><i style=color:blue>a</i></b>` matches the same tags nested the other way, though one is blue and the other red.

In these, a harmless change fails:
- Making an element unordered can fail a test that passed. `<div><label> Name </label></div>` matches `<div><label>Name</label></div>` until `div` is unordered. An unordered head does the same to an indented `<noscript>`.
- Ignoring the word `noopener` in `rel` doesn't make `<a href=x rel=noopener>a</a>` match `<a href=x>a</a>`, since `html_rules` gives `rel` no empty default, as it does `class`.

And in these the verdict is right, but the report misleads or is slow:
- If rows or words repeat, and about 500 or more of them change, much of what didn't change is reported too. Take 2,000 rows that each hold a random number under 100, and change the first and last. Cutting out 400 rows in a run gave the right 402 differences, but cutting out 600 gave 1,254. As words in one text, those three changes gave 108.
- Time grows with the number of selectors, which README.md doesn't say. A page of 2 MB took 0.3 s to compare, 3 s with 100 classes in `ignored_elements`, and 32 s with 1,000.
