# Reviews

## 2027-01-08, at f82c6b8
Tried through a caller that isn't committed:
- About 90 cases by hand, on rules that meet, odd HTML, and the gaps that README.md and NOTES.md name.
- 30,000 random pairs under aliases, selectors and unordered elements. Each gave the verdict and changes of documents renamed by hand, and the same verdict with the documents swapped and the aliases reordered and repeated.
- All 2,231 named character references, which were read correctly, and 100,000 scraps of broken HTML, with no panic.
- Documents of 2 MB that were reversed, shuffled, unrelated or full of ties, and one a million levels deep. No call took over 2.5 s. One change 30 levels down in 2 MB took 1.1 to 2.5 s, where README.md said about half a second.

### Bugs
Both are under `html_rules`, with `nav` added to `unordered`.

1. **A change of order inside a link goes unnoticed, if the link is an unordered element's child.**
   - Left: `<nav><a href=/f><span>London</span> to <span>Paris</span></a></nav>`
   - Right: `<nav><a href=/f><span>Paris</span> to <span>London</span></a></nav>`
   - They should differ. Only the child elements of `nav` may trade places, and it has just one. The spans are children of `a`, which isn't unordered, and rule 4 in NOTES.md says that any other change breaks the test.
   - `equivalent` returned true, and `compare` found nothing. With a `span` in place of the link, they do differ.
   - Other formatting does it too, and elements can even move from one child to another. With `div` unordered, `<div><b>Tea: <span>2</span></b> <b>Jam: <span>9</span></b></div>` matched the same with the 2 and the 9 swapped.

2. **Links in an unordered element can't trade places.**
   - Left: `<nav><a href=/a>Home</a> <a href=/b>Shop</a></nav>`
   - Right: `<nav><a href=/b>Shop</a> <a href=/a>Home</a></nav>`
   - They should match. README.md and NOTES.md say that an unordered element's child elements may trade places while the text between them stays, and neither makes an exception for links.
   - `equivalent` returned false, and `compare` said that the linked text "Home" and a space were removed, and then added. They do match if each label is wrapped in a `span`.

### For the owner to decide
Each was tried, and none is counted as a bug. In these, a broken page passes:
- `parse_html` takes `<script src=a /><p>a</p>` for `<script src=a></script><p>a</p>`, though a browser would read the rest of the page as script.
- A page that loses its doctype still matches, though a browser would lay it out in quirks mode.
- With `time` masked, `<time><span></span></time>` matches `<time><span>now</span></time>`. So a value that goes missing inside a wrapper isn't noticed.
- Rules go by an element's name alone. So `a <div hidden>x</div> b` matches `a<div hidden>x</div>b`, which reads "ab", and spaces collapse under `style="white-space:pre"`.
- In an unordered inline `t`, `a<t><meta> <x>b</x></t>c` matches `a<t><x>b</x> <meta></t>c`. They read "a bc" and "ab c".
- An ignored block leaves no gap, so `a<div class=debug></div>b` matches `ab`.
- `parse_html` reads CR LF as LF, even in `<pre>`. It also reads markup in an element that stands for `script`, so a change between `<!--` and `-->` there passes.
- As README.md's limits say, a space just inside `<q>` can be lost, and a link in the same link matches a single one.

In these, a harmless change fails:
- An indented `<svg>` differs from a minified one, by the space between two `<path/>`s. So does a head with two `<noscript>`s in a row, as do two templates, dialogs or inputs.
- `<b>a<br>b</b>` differs from `<b>a</b><br><b>b</b>`, by the formatting of the `<br>`.
- `parse_html` lowercases names and a profile doesn't, so ignoring `viewBox` is accepted and does nothing.
- If `x-time` stands for `time` and only `x-time` is masked, `<x-time>1</x-time>` differs from `<time>1</time>`.

And in these the verdict is right, but the report misleads:
- Unordered rows that both move and change are paired as written, so "Tea 1" became "Scone 3".
- If an unordered element loses a child, unchanged text after it can be reported as both added and removed.
