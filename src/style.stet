// The formatting that applies to a run of text.

import ./tag { Tag }

// The tags are sorted by name, which makes their nesting irrelevant. Those with the same name stay
// in order, outermost first, since an inner link or color overrides an outer one.
pub type Style = Frozen<List<Tag>>

pub fn plain() -> Style { Frozen.of(List<Tag>()) }

// Returns the style inside a formatting element. Repeating the tag that's in force changes nothing.
pub fn inside(outer: Style, tag: Tag) -> Style {
  var tags = copy outer.value
  tags.push(tag)
  tags.sort_by(each => each.name[..])
  tags.dedup()
  Frozen.of(tags)
}
