// The routes for families.
import json { Json }
import uuid { Uuid }
import server/db { Tx }
import server/http { Anyone, Created }
import server/rate
import server/verbs { Verbs }
import ./access

pub fn add_routes(edit router: http.Router<Text>) { router.change("POST /families", sign_up) }

type SignUps {}
SignUps is http.Limit { rate = rate.Rate { name: "sign_ups", n: 60, per: 1h } }

type Name = Text where 1 <= it.char_count() <= 100

data NewFamily is Json { name: Name }
data Founded is Json { family_id: Uuid }

fn sign_up(_: Anyone<SignUps>, edit tx: Tx, new: NewFamily) -> Created<Founded> {
  Created(Founded { family_id: access.found_family(edit tx, new.name) })
}
