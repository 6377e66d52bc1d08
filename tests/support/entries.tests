// The HTML rules, with entries in one more list.

import equimark { Alias, Rules, SelectedAttribute, SelectedWord, Selector, html_rules }

pub fn ignoring(name: Str, take selector: Selector = Selector {}) -> Rules {
  Rules { ..html_rules(), ignored_attributes: [SelectedAttribute { selector, name }] }
}

pub fn ignoring_word(name: Str, word: Str, take selector: Selector = Selector {}) -> Rules {
  Rules { ..html_rules(), ignored_words: [SelectedWord { selector, name, word }] }
}

pub fn masking(name: Str, take selector: Selector = Selector {}) -> Rules {
  Rules { ..html_rules(), masked_attributes: [SelectedAttribute { selector, name }] }
}

pub fn ignoring_element(take selector: Selector) -> Rules {
  Rules { ..html_rules(), ignored_elements: [selector] }
}

pub fn masking_element(name: Str) -> Rules {
  Rules { ..html_rules(), masked_elements: [Selector { element: name }] }
}

pub fn aliasing(pairs: [(Str, Str)]) -> Rules {
  Rules { ..html_rules(), aliases: pairs.map(((name, stands_for)) => Alias { name, stands_for }) }
}
