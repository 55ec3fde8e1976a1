// The routes by which each member says what they use.
import error
import json { Json }
import sql { Row }
import server/db { Tx }
import server/http
import server/verbs { Verbs }
import ./access { Bearer, Relative }
import ./household { Need }
import ./inputs { NoOptions }

pub fn add_routes(edit router: http.Router<Bearer>) {
  router.query("GET /families/:family/marks", list)
  router.change("PUT /families/:family/marks/:item_id", set)
}

data Mark is Json, Row { item_id: Int, member_id: Int, need: Need }
data Listing is Json { marks: List<Mark> }

fn list(caller: Relative, edit tx: Tx, _: NoOptions) -> Listing {
  Listing {
    marks: tx.all<Mark>("select * from {access.marks(caller)} order by item_id, member_id"),
  }
}

data Form is Json { need: Need }

// An item that's unused has no mark.
fn set(caller: Relative, edit tx: Tx, item_id: Int, _: NoOptions, form: Form) {
  _ = error.found(tx.one<Int>("select id from {access.items(caller)} where id = {item_id}"))
  mine = access.own_marks(caller)
  tx.execute("delete from {mine} where item_id = {item_id}")
  if form.need is not :unused {
    tx.execute("insert into {mine} (item_id, need) values ({item_id}, {form.need})")
  }
}

data Marked is Row { item_id: Int, is_essential: Bool }

// Returns the strongest mark on each item that has one.
pub fn load_needs(edit tx: Tx, caller: Relative) -> Map<Int, Need> {
  marked = tx.all<Marked>("""
    select item_id, bool_or(need = 'essential') as is_essential
    from {access.marks(caller)} group by item_id
    """)

  Map.of(marked, item => (item.item_id, if item.is_essential { Need.essential } else { Need.used }))
}
