// The routes for perks, which are what a family gets free with a contract or another perk.
import json { Json }
import sql { Row }
import time { YearMonth }
import server/db { Tx }
import server/http { Created }
import server/verbs { Verbs }
import ./access { Bearer, Parent, Relative }
import ./household { Replacement }
import ./inputs { NoBody, NoOptions, Only }
import ./items { Added, ItemRow, Sources }
import ./quotas { Name }

pub fn add_routes(edit router: http.Router<Bearer>) {
  router.query("GET /families/:family/perks", list)
  router.change("POST /families/:family/perks", add)
  router.change("PUT /families/:family/perks/:id", update)
  router.change("DELETE /families/:family/perks/:id", remove)
}

data Form is Json {
  name: Name,
  sources: Sources,
  last_month: YearMonth? = none,
  replacement: Replacement? = none,
}

pub data Stored is Row { item: ItemRow, sources: List<Int>, last_month: YearMonth? }

pub fn load(edit tx: Tx, caller: Relative) -> List<Stored> {
  tx.all<Stored>("""
    select *, array(
      select source_id from {access.perk_sources(caller)} where perk_id = perk.id order by source_id
    ) as sources
    from {access.items(caller)} join {access.perks(caller)} using (family_id, id)
    order by id
    """)
}

data Listed is Json {
  id: Int,
  name: Text,
  sources: List<Int>,
  last_month: YearMonth?,
  replacement: Replacement?,
}

data Listing is Json { perks: List<Listed> }

fn list(caller: Relative, edit tx: Tx, _: NoOptions) -> Listing {
  Listing {
    perks: load(edit tx, caller).map(stored => Listed {
      id: stored.item.id,
      name: stored.item.name,
      sources: stored.sources,
      last_month: stored.last_month,
      replacement: stored.item.replacement(),
    }),
  }
}

fn add(parent: Parent, edit tx: Tx, _: NoOptions, form: Form) -> Created<Added> {
  perks = access.editable_perks(parent)
  quotas.check_room(edit tx, perks, quotas.max_perks)
  sources = items.checked_sources(edit tx, parent.relative, form.sources)
  id = items.insert(edit tx, parent, form.name, form.replacement)
  tx.execute("insert into {perks} (id, last_month) values ({id}, {form.last_month})")
  set_sources(edit tx, parent, id, sources)
  Created(Added { id })
}

fn update(parent: Parent, edit tx: Tx, id: Int, _: NoOptions, form: Form) {
  tx.must_change(
    "update {access.editable_perks(parent)} set last_month = {form.last_month} where id = {id}"
  )
  items.update(edit tx, parent, id, form.name, form.replacement)
  set_sources(edit tx, parent, id, items.checked_sources(edit tx, parent.relative, form.sources))
}

data Link is Row { perk_id: Int, source_id: Int }

fn set_sources(edit tx: Tx, parent: Parent, perk_id: Int, sources: [Int]) {
  links = access.editable_perk_sources(parent)
  tx.execute("delete from {links} where perk_id = {perk_id}")
  _ = tx.insert_all(links, sources.map(source_id => Link { perk_id, source_id }))
}

fn remove(
  parent: Parent,
  edit tx: Tx,
  id: Int,
  _: Only<items.Removal>,
  removal: items.Removal,
  _: NoBody,
) {
  tx.must_change("delete from {access.editable_perks(parent)} where id = {id}")
  items.remove(edit tx, parent, id, removal)
}
