// The one form that all equivalent documents share.

import ./flatten { Symbol, Token, flatten }
import ./outline { Entry }
import ./profile { Profile }
import ./tree { Node }

pub fn meaning(document: [Node], profile: Profile) -> List<Symbol> {
  flatten(outline.entries(document), profile).map(token => token.symbol)
}
