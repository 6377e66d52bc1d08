// Judges whether two marked-up documents mean the same, under the caller's rules for whitespace,
// default attributes, unordered children and interchangeable inline nesting.

pub module

import ./src/canonical
import ./src/difference
import ./src/html_rules as preset
import ./src/location
import ./src/outline
import ./src/profile as profiles
import ./src/reader
import ./src/reading { reading }
import ./src/refusal
import ./src/report
import ./src/selector
import ./src/tag
import ./src/tree
import ./src/rules

pub type Node = tree.Node
pub type Element = tree.Element
pub type ParseError = reader.ParseError

pub type Rules = rules.Rules
pub type Alias = rules.Alias
pub type SetAttribute = rules.SetAttribute
pub type DefaultAttribute = rules.DefaultAttribute
pub type Selector = selector.Selector
pub type SelectedAttribute = selector.SelectedAttribute
pub type SelectedWord = selector.SelectedWord
pub type Profile = profiles.Profile
pub type ProfileError = refusal.ProfileError
pub type EntryFault = refusal.EntryFault

pub type Difference = difference.Difference
pub type Change = difference.Change
pub type Run = difference.Run
pub type Tag = tag.Tag
pub type Location = location.Location
pub type Point = outline.Point

// Reads HTML in which every element is closed, apart from void ones such as <br>.
pub fn parse_html(source: Str) -> List<Node> fails ParseError { reader.parse_html(source) }

// Returns rules for HTML with its default styles, which you can add to.
pub fn html_rules() -> Rules { preset.html_rules() }

// Says whether two documents mean the same.
pub fn equivalent(left: [Node], right: [Node], profile: Profile) -> Bool {
  // Equivalent documents have the same words, gaps and preserved whitespace, in the same order,
  // whichever hidden elements and fallbacks aren't shown.
  claim if result and canonical.keeps_order(profile) {
    every unshown: List<Text> {
      reading(left, profile, unshown) == reading(right, profile, unshown)
    }
  }

  // Where children may trade places, they still have as many of each of those bytes.
  claim if result {
    every byte: u8 {
      reading(left, profile, []).count_of(:byte(byte))
        == reading(right, profile, []).count_of(:byte(byte))
    }
  }

  canonical.meaning(left, profile) == canonical.meaning(right, profile)
}

// Returns each real difference, in the order of the left document.
pub fn compare(left: [Node], right: [Node], profile: Profile) -> List<Difference> {
  claim result.is_empty() == equivalent(left, right, profile)

  report.compare(left, right, profile)
}
