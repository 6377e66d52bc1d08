// Equivalence is reflexive, symmetric and transitive, under every profile.

import ./equimark { Node, Profile, equivalent }

pub proof fn is_reflexive(a: [Node], profile: Profile) { claim equivalent(a, a, profile) }

pub proof fn is_symmetric(a: [Node], b: [Node], profile: Profile) {
  claim equivalent(a, b, profile) == equivalent(b, a, profile)
}

pub proof fn is_transitive(a: [Node], b: [Node], c: [Node], profile: Profile) {
  claim if equivalent(a, b, profile) and equivalent(b, c, profile) { equivalent(a, c, profile) }
}
