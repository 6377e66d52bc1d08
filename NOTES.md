# Notes

## Rules that must always hold
Rules 2, 3, 4, 7, 10 and 11 are about what remains to be compared, after ignoring and masking.

1. It doesn't matter which document I pass first, and two documents that match a third match each other.
2. Whitespace in a preserving element is compared character for character, whether it's preserving by the name that it's written with or by the name that it stands for.
3. A space that separates two words is never discarded, even when it sits alone inside a formatting element, whether the fallbacks are shown or not, and whatever hidden element is beside it.
4. My test doesn't break over anything that my profile says is the same, and it does break over any other change.
5. I get at least one difference exactly when the documents aren't equivalent.
6. Each difference points to the right place in both of the trees that I passed in.
7. Indenting a head that holds only hidden elements never breaks my test, and a real change to one of those elements always does.
8. Ignoring and masking hide nothing else. Selectors see the trees as I passed them in, and the verdict is the one I'd get without them, had I deleted what's ignored, from the defaults too, and put one word that's used nowhere else in place of each masked thing.
9. Neither the order nor the repeats of my aliases, or of my entries for ignoring and masking, matter.
10. An alias hides no change to a word, and never makes two names match unless one stands for the other or both stand for the same.
11. Only an unordered element's own children trade places, each as a whole, and any other change of order breaks my test.

## Other rules
These are the ones that neither SPEC.md nor README.md gives.

### Text and spaces
- Whitespace is the space, tab, line feed, form feed and carriage return. A no-break space is part of a word.
- Names, values and text are compared exactly, with no folding of case or Unicode forms.
- The start and end of a document are the edges of a block.
- Of several spaces in a row, the first one counts, in its own place and style. So `<u>a </u>b` differs from `<u>a</u> b`, and `a <meta>b` from `a<meta> b`.
- An inline element or a fallback with no words or elements in it, such as `<img>`, counts as a word, so spaces don't collapse across its tags, and `<canvas> </canvas>` differs from `<canvas></canvas>`. A hidden element counts as an element there, but formatting with no attributes only counts for what it holds.

### Formatting
- A space keeps its formatting, preserved or not, unless that's in `unseen_on_spaces`, has no attributes and isn't itself `preserving`.
- Formatting only trades places with other formatting, so `<b><p>a</p></b>` differs from `<p><b>a</b></p>`.
- Formatting inside the very same formatting adds nothing, unless an element that isn't formatting is between them. Two tags with one name and different attributes keep their order, since the inner one overrides the outer.
- An *icon*, which is formatting that has attributes and is empty or holds only whitespace, is never lost, and whatever holds one holds an element. An empty icon is compared as an element, so it may trade places. Any other is compared as one space in its formatting, which stays where it is as text does, and only merges with an ordinary space in the very same formatting.

### Unordered children
- Spaces don't collapse across the tags of a child that's inline, formatting or a fallback, but they still pass over a hidden one.
- A block or a hidden element may not trade places if that changes which spaces count, or where they are, even just outside the unordered element. So in an unordered inline `<t>`, `<t><p/><x>a</x></t> b` differs from `<t><x>a</x><p/></t> b`. If they matched, `a b` would match `ab` by rule 1, so rule 3 wins over rule 4 there. A block that moves away does take its gap with it, so `<t><x>a</x> <br> <x>b</x></t>` matches `<t><x>a</x><x>b</x><br></t>`.
- A hidden child has a place among the others, so one that trades places with it can end up on the other side of a space. In an unordered inline `<t>`, `a<t><meta> <x>b</x></t>c` matches `a<t><x>b</x> <meta></t>c`.

### Attributes, ignoring and masking
- An element's own default overrides one for all elements. An empty attribute differs from an absent one, unless its default is empty.
- A selector's value may be a whole set, in any order. So `[class="a b"]` picks `class="b a"` but not `class="a b c"`, and under `html_rules`, `[class=""]` picks the elements with no class.
- Whichever name of an alias a selector gives, it goes by the sets and defaults of the name that's stood for.
- Nothing is masked in a set whose words are all ignored, or in an element that holds only whitespace, comments and ignored elements.
- An ignored block leaves no gap, so `a<div class=debug></div>b` then matches `ab`.
- Any child element can begin or end masked contents, even empty formatting, and the spaces inside it are masked with it. If one begins them, they're located at its start.
- Each masked element holds a word of its own, even if it's formatting. So if `b` is masked, `<b>x</b><b>y</b>` differs from `<b>xy</b>`.

### Refusals
- Rules contradict each other if an element is in two of `blocks`, `inline_blocks`, `formatting`, `hidden` and `fallbacks`, is both formatting and unordered, or is unseen on spaces without being formatting, or if an attribute has two different defaults for the same elements. That goes for a name that stands for another too, though no element follows its rules.
- An entry is invalid if its selector has a value but no attribute, or if its own attribute name or word is empty. So is an ignored word whose attribute isn't a set on all elements, or on the one that its selector names or that this stands for. An empty name inside a selector is accepted, and compared as any other is.
- Rules with several faults are refused for the first of these: a contradiction, an alias's names, an entry for ignoring or masking, and an alias that would lose preserved whitespace.

### Reports
- Text is reported by whole words, and changes with only a space between them are one difference. A report isn't always the shortest possible.
- A tag in a report, such as a removed element's or a link's around some text, has no defaults, and no ignored attributes or words.
- The two sides of a difference can read alike, as when one `…` is masked and the other is real, or when a word is ignored on one side only.
- An unordered child that's formatting is only paired with another such child, and a change to its tags is reported as one to the style of what it holds. If it has no partner, it's reported as removed or added, by its outermost tag. So in an unordered element, `<b>a</b>` against `a` is a removed `<b>` and an added text.

### HTML
- The inline blocks of `html_rules` are the elements whose contents a browser keeps off the line, such as `svg`, `video` and `dialog`. Its hidden elements are `area`, `base`, `link`, `meta`, `param`, `script`, `source`, `style`, `title` and `track`, and its fallbacks are `canvas`, `noscript`, `object` and `template`.
- `parse_html` reads CR LF or a lone CR as LF, and keeps the line break after `<pre>`. As in a browser, CDATA is text in SVG and MathML, no element of theirs is void, a NUL in ordinary text is dropped, and `</>` is ignored.
- `parse_html` knows no aliases. So an element that stands for `br` has to be closed, and one that stands for `script` holds markup.
