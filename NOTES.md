# Notes

## Rules that must always hold
Rules 2, 3, 4, 7, 10 and 12 are about what remains to be compared, after ignoring and masking. In all of these notes, an element whose name stands for another is a block, hidden and so on if that other name is, whatever its own is.

1. It doesn't matter which document I pass first, and two documents that match a third match each other.
2. Whitespace in a preserving element is compared character for character, whether it's preserving by the name that it's written with or by the name that it stands for.
3. A space that separates two words is never discarded, even when it sits alone inside a formatting element, whether the fallbacks are shown or not, and whatever hidden element is beside it.
4. My test doesn't break over anything that my profile says is the same, and it does break over any other change.
5. I get at least one difference exactly when the documents aren't equivalent.
6. Each difference points to the right place in both of the trees that I passed in.
7. Indenting a head that holds only hidden elements never breaks my test, and a real change to one of those elements always does.
8. Ignoring and masking hide nothing else. The verdict is the one I'd get without them, had I deleted what's ignored, from the defaults too, and put one word that's used nowhere else in place of each masked thing.
9. Selectors see the trees as I passed them in, and neither the order of entries nor their repeats matter.
10. An alias hides no change to a word, and never makes two names match unless one stands for the other or both stand for the same.
11. Neither the order of aliases nor their repeats matter.
12. Only an unordered element's own children trade places, each as a whole, and any other change of order breaks my test.

## Other rules
- Whitespace is the space, tab, line feed, form feed and carriage return. A no-break space is part of a word.
- Names, values and text are compared exactly, with no folding of case or Unicode forms.
- The start and end of a document are the edges of a block.
- Of several spaces in a row, the first one counts, in its own place and style. So `<u>a </u>b` differs from `<u>a</u> b`, and `a <meta>b` from `a<meta> b`.
- A space keeps its formatting, unless the profile lists that element in `unseen_on_spaces`. That goes for preserved whitespace too, but formatting that's itself `preserving` always shows.
- A space beside a block is dropped, since the block's edge separates the words and is itself compared.
- Text isn't one of an unordered element's children. The child elements may trade places, and the text between them stays where it is.
- Formatting that's written directly in an unordered element is one of its inline children if it holds a word or an element. An icon is an element there, even if it holds a space, but formatting with no attributes only counts for what it holds. Other formatting is treated as it is anywhere else, so an empty icon trades places, and one that holds a space stays where it is, as text does.
- A block or a hidden element may not trade places if that changes which spaces count, or where they are, even just outside the unordered element. So in an unordered inline `<t>`, `<t><p/><x>a</x></t> b` differs from `<t><x>a</x><p/></t> b`. If they matched, `a b` would match `ab` by rule 1, so rule 3 wins over rule 4 there. A block that moves away does take its gap with it, so `<t><x>a</x> <br> <x>b</x></t>` matches `<t><x>a</x><x>b</x><br></t>`.
- A hidden child has a place among the others, so one that trades places with it can end up on the other side of a space. In an unordered inline `<t>`, `a<t><meta> <x>b</x></t>c` matches `a<t><x>b</x> <meta></t>c`.
- Comments are ignored.
- An inline element with no words or elements in it, such as `<img>`, counts as a word. Spaces don't collapse across its tags, or across those of an unordered element's inline child.
- Nor do they collapse across the tags of a fallback that's blank, or is an unordered element's child. So `<canvas> </canvas>` differs from `<canvas></canvas>`.
- An element that holds an icon isn't blank, even if the icon holds a space. Here an icon is any formatting with attributes that's empty or holds only whitespace.
- An element that holds a hidden one isn't empty. Spaces pass over a hidden element even if it's an unordered element's child.
- Formatting only trades places with other formatting, so `<b><p>a</p></b>` differs from `<p><b>a</b></p>`.
- Formatting inside the very same formatting adds nothing, unless an element that isn't formatting is between them. Two tags with one name and different attributes keep their order, since the inner one overrides the outer.
- Formatting with attributes is never lost. If it's empty, as an icon is, it's compared as an element, and if it holds only whitespace, one space is kept for each such element. That space only merges with an ordinary one in the very same formatting. Such formatting always shows on spaces.
- An element's own default overrides one for all elements. An empty attribute differs from an absent one, unless its default is empty.
- A profile is refused if an element is in two of `blocks`, `inline_blocks`, `formatting`, `hidden` and `fallbacks`, is both formatting and unordered, or is unseen on spaces without being formatting, or if an attribute has two different defaults for the same elements.
- It's also refused if a selector has a value but no attribute, if that of an ignored or masked element has neither a name nor an attribute, if an entry's own attribute name or word is empty, or if an ignored word's attribute isn't a set on all elements or on the one that its selector names. An empty name inside a selector is accepted, and compared as any other is.
- A selector's value may be a whole set, in any order. So `[class="a b"]` picks `class="b a"` but not `class="a b c"`, and under `html_rules`, `[class=""]` picks the elements with no class.
- An ignored word is left out of its set's default too. So if the default is `a b` and `a` is ignored, `class="a b"`, `class=b` and no class all match.
- Ignoring comes before masking. So a set whose words are all ignored is blank and isn't masked, and an element that holds only whitespace, comments and ignored elements has nothing masked.
- An ignored block leaves no gap, so `a<div class=debug></div>b` then matches `ab`.
- Any child element can begin or end masked contents, even empty formatting, and the spaces inside it are masked with it.
- Each masked element holds a word of its own, even if it's formatting. So if `b` is masked, `<b>x</b><b>y</b>` differs from `<b>xy</b>`.
- Masked contents that begin with a child element are located at that element's start.
- A tag in a report, such as a removed element's or a link's around some text, has no ignored attributes or words, just as it has no defaults.
- The two sides of a difference can read alike, as when one `…` is masked and the other is real, or when a word is ignored on one side only.
- An element whose name stands for another is compared as though it had that second name, under the rules for it alone. So if `section` stands for `span`, it's inline.
- A selector that gives the second name picks that element too, and one that gives the first picks only those written with it. So if `x-time` stands for `time` and only `x-time` is masked, `<x-time>1</x-time>` differs from `<time>1</time>`.
- Whichever name a selector gives, it goes by the second name's sets and defaults. So an ignored word's attribute has to be a set on the second name, which is the one that its refusal gives.
- A difference shows the second name, and its locations keep and count the names as written.
- An alias is refused if either name is empty, if its name stands for itself or for a different name in an earlier entry, if it stands for a name that stands for another, or if its name is preserving and the one that it stands for isn't.
- The rules for a name that stands for another are still checked for contradictions, though no element follows them. So if `x-bold` stands for `b`, listing `x-bold` in `unseen_on_spaces` but not in `formatting` is refused, as it is without the alias.
- `parse_html` knows no aliases. So an element that stands for `br` has to be closed, and one that stands for `script` holds markup.
- Text is reported by whole words, and changes with only a space between them are one difference. A report isn't always the shortest possible.
- Changed unordered children that have the same tag are paired in the order that they were written.
- A child that's formatting is only paired with another such child, and a change to its tags is reported as one to the style of what it holds. If it has no partner, it's reported as removed or added, by its outermost tag. So in an unordered element, `<b>a</b>` against `a` is a removed `<b>` and an added text.
- `<q>` is an ordinary inline element, so its quotation marks don't keep a space.
- `html_rules` lists as inline blocks the elements whose contents a browser keeps off the line, such as `svg`, `video` and `dialog`. So a space beside one counts, and a space just inside its tags doesn't.
- The hidden elements of `html_rules` are `area`, `base`, `link`, `meta`, `param`, `script`, `source`, `style`, `title` and `track`, and its fallbacks are `canvas`, `noscript`, `object` and `template`.
- `parse_html` only checks that the tags balance, and accepts nesting that a browser would change.
- `parse_html` lowercases names, reads CR LF or a lone CR as LF, keeps the line break after `<pre>`, and reads a doctype as a comment. As in a browser, CDATA is text in SVG and MathML and a comment elsewhere, no element of theirs is void, a NUL in ordinary text is dropped, `</>` is ignored, and a comment that's never closed runs to the end.
