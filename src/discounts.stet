// The routes for discounts, which lower a contract's bill while the family has one of their
// sources.
import error
import json { Json }
import sql { Row }
import time { YearMonth }
import server/db { Tx }
import server/http { Created }
import server/row
import server/verbs { Verbs }
import ./access { Bearer, Parent, Relative }
import ./household { Cents, Percent }
import ./inputs { NoBody, NoOptions }
import ./items { Added, Sources }
import ./quotas { Name }

pub fn add_routes(edit router: http.Router<Bearer>) {
  router.query("GET /families/:family/discounts", list)
  router.change("POST /families/:family/discounts", add)
  router.change("PUT /families/:family/discounts/:id", update)
  router.change("DELETE /families/:family/discounts/:id", remove)
}

data Form is Json {
  name: Name,
  contract_id: Int,
  cents_off: Cents? = none,
  percent_off: Percent? = none,
  sources: Sources,
  last_month: YearMonth? = none,
}

// It has either `cents_off` or `percent_off`.
pub data Stored is Json, Row {
  id: Int,
  name: Text,
  contract_id: Int,
  cents_off: Cents?,
  percent_off: Percent?,
  sources: List<Int>,
  last_month: YearMonth?,
}

pub fn load(edit tx: Tx, caller: Relative) -> List<Stored> {
  tx.all<Stored>("""
    select *, array(
      select source_id from {access.discount_sources(caller)}
      where discount_id = discount.id order by source_id
    ) as sources
    from {access.discounts(caller)} order by id
    """)
}

data Listing is Json { discounts: List<Stored> }

fn list(caller: Relative, edit tx: Tx, _: NoOptions) -> Listing {
  Listing { discounts: load(edit tx, caller) }
}

fn add(parent: Parent, edit tx: Tx, _: NoOptions, form: Form) -> Created<Added> {
  check_form(edit tx, parent.relative, form)
  discounts = access.editable_discounts(parent)
  quotas.check_room(edit tx, discounts, quotas.max_discounts)
  id = row.required(tx.execute_one<Int>("""
    insert into {discounts} (name, contract_id, cents_off, percent_off, last_month)
    values ({form.name}, {form.contract_id}, {form.cents_off}, {form.percent_off}, {form.last_month})
    returning id
    """))

  set_sources(edit tx, parent, id, form.sources)
  Created(Added { id })
}

fn update(parent: Parent, edit tx: Tx, id: Int, _: NoOptions, form: Form) {
  check_form(edit tx, parent.relative, form)
  tx.must_change("""
    update {access.editable_discounts(parent)}
    set name = {form.name}, contract_id = {form.contract_id}, cents_off = {form.cents_off},
      percent_off = {form.percent_off}, last_month = {form.last_month}
    where id = {id}
    """)

  set_sources(edit tx, parent, id, form.sources)
}

fn check_form(edit tx: Tx, caller: Relative, form: Form) {
  error.check(
    (form.cents_off is none) != (form.percent_off is none),
    "A discount has either cents_off or percent_off.",
  )
  error.check(
    tx.one<Int>("select id from {access.contracts(caller)} where id = {form.contract_id}")
      is not none,
    "A discount has to be on one of this family's contracts.",
    code: "unknown_contract",
  )
}

data Link is Row { discount_id: Int, source_id: Int }

fn set_sources(edit tx: Tx, parent: Parent, discount_id: Int, given: Sources) {
  sources = items.checked_sources(edit tx, parent.relative, given)
  links = access.editable_discount_sources(parent)
  tx.execute("delete from {links} where discount_id = {discount_id}")
  _ = tx.insert_all(links, sources.map(source_id => Link { discount_id, source_id }))
}

fn remove(parent: Parent, edit tx: Tx, id: Int, _: NoOptions, _: NoBody) {
  tx.must_change("delete from {access.editable_discounts(parent)} where id = {id}")
}
