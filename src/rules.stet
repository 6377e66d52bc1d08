// What the caller says is the same.

import ./selector { SelectedAttribute, SelectedWord, Selector }

// An element that's in none of the first five lists is inline: spaces collapse across its tags,
// but it has to be in the same place in both documents.
pub data Rules {
  // Whitespace beside these elements' tags is ignored, inside and outside.
  blocks: List<Text> = [],
  // These are blocks on the inside, but words to their neighbors, as a button is.
  inline_blocks: List<Text> = [],
  // These only style what they hold, so they may be split, joined and nested in any order.
  formatting: List<Text> = [],
  // These take no room on the line. A space outside one passes over it, and to a space inside one
  // it's a block.
  hidden: List<Text> = [],
  // What these hold may or may not be shown. They're inline blocks to a space outside them, and
  // inline elements to a space inside them.
  fallbacks: List<Text> = [],
  // Formatting that doesn't show on whitespace, as long as it has no attributes.
  unseen_on_spaces: List<Text> = [],
  // All whitespace in these is compared exactly, however deep it is.
  preserving: List<Text> = [],
  // The child elements of these may trade places.
  unordered: List<Text> = [],
  sets: List<SetAttribute> = [],
  defaults: List<DefaultAttribute> = [],
  // It's as though these were never written.
  ignored_attributes: List<SelectedAttribute> = [],
  // Sets are compared without these.
  ignored_words: List<SelectedWord> = [],
  // The value of one of these matches any other masked value, unless it's blank or the default.
  masked_attributes: List<SelectedAttribute> = [],
  // These count as comments, with all that they hold.
  ignored_elements: List<Selector> = [],
  // What one of these holds, from its first word or child element to its last, counts as one word,
  // which matches only other masked contents.
  masked_elements: List<Selector> = [],
  aliases: List<Alias> = [],
}

// An element that's written with `name` is compared as though it had the name `stands_for`, and
// follows the rules for that name in place of any for its own. If `name` is preserving,
// `stands_for` has to be too.
pub data Alias { name: Text, stands_for: Text }

// An attribute whose value is a set of words. With no `element`, it's a set on all of them.
pub data SetAttribute { element: Text? = none, name: Text }

// The value that an attribute has when it's left out. A default for one element overrides a
// default that has no `element`.
pub data DefaultAttribute { element: Text? = none, name: Text, value: Text }
