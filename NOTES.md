# Notes

## Open questions
- **Does a space have a style?** An underlined space shows, and a bold one doesn't. So a space keeps its formatting, unless the profile lists that element in `unseen_on_spaces`.
- **Is text one of an unordered element's children?** Here it isn't. The child elements may trade places, and the text between them stays where it is. Otherwise a sentence could be scrambled, or lose a space, and still pass.
- **Does a space beside a block separate two words?** Here the block's edge separates them, and is itself compared, so the space is dropped.

## Rules that must always hold
1. It doesn't matter which document I pass first, and two documents that match a third match each other.
2. Whitespace in a preserving element is compared character for character.
3. A space that separates two words is never discarded, even when it sits alone inside a formatting element.
4. My test doesn't break over anything that my profile says is the same, and it does break over any other change.
5. I get at least one difference exactly when the documents aren't equivalent.
6. Each difference points to the right place in both of the trees that I passed in.
