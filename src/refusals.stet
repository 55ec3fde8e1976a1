// The bodies of the 409s that list what's in the way, which an ordinary error has no room for.

import json { Json }
import ./household { Named }
import ./plan { max_linked }

data EssentialUnpriced is Json { error: Text, code: Text, unpriced: List<Named> }

pub fn essential_unpriced(unpriced: List<Named>) -> Text {
  why = "Something essential would be lost, and it has no priced replacement."
  json.encode(EssentialUnpriced { error: why, code: "essential_unpriced", unpriced })
}

data TooManyLinked is Json { error: Text, code: Text, contracts: List<Named> }

pub fn too_many_linked(contracts: List<Named>) -> Text {
  why = "More than {max_linked} contracts are linked. Keep some of them, and ask again."
  json.encode(TooManyLinked { error: why, code: "too_many_linked", contracts })
}
