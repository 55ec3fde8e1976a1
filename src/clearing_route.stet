// The route that clears away a contract that the family has canceled.
import error
import json { Json }
import server/db { Tx }
import server/http
import server/verbs { Verbs }
import ./access { Bearer, Parent }
import ./calendar { this_month }
import ./clearing { Clearing, clearing_of, unpriced_losses }
import ./household { Named }
import ./inputs { NoBody, NoOptions }
import ./loading { load_household }
import ./refusals

pub fn add_routes(edit router: http.Router<Bearer>) {
  router.change("POST /families/:family/contracts/:id/cancel", clear_away)
}

data Cleared is Json { perks: List<Named>, discounts: List<Named> }

fn clear_away(parent: Parent, edit tx: Tx, id: Int, _: NoOptions, _: NoBody) -> http.Response {
  home = load_household(edit tx, parent.relative)
  _ = error.found(home.contract(id))
  going = clearing_of(home, id)
  unpriced = unpriced_losses(home, going.items, this_month())
  if not unpriced.is_empty() { return http.json(409, refusals.essential_unpriced(unpriced)) }

  delete(edit tx, parent, going)

  // The reply is a list of what was deleted, so a retry may be shown it again.
  cleared = Cleared { perks: going.perks, discounts: going.discounts }
  http.json(200, json.encode(cleared)).any_repeat()
}

// The items go last, with their marks, since the database won't delete one that's still named.
fn delete(edit tx: Tx, parent: Parent, going: Clearing) {
  (items, discounts) = (going.items.keys(), going.discounts.map(discount => discount.id))
  tx.execute("delete from {access.editable_discounts(parent)} where id = any({discounts})")
  tx.execute(
    "delete from {access.editable_discount_sources(parent)} where source_id = any({items})"
  )
  tx.execute("delete from {access.editable_perk_sources(parent)} where source_id = any({items})")
  tx.execute("delete from {access.editable_perks(parent)} where id = any({items})")
  tx.execute("delete from {access.editable_contracts(parent)} where id = any({items})")
  tx.execute("delete from {access.editable_items(parent)} where id = any({items})")
}
