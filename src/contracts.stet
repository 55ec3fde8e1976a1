// The routes for contracts, which are what a family pays for each month.
import error
import format { Flat }
import json { Json }
import sql { Row }
import time { YearMonth }
import server/db { Tx }
import server/http { Created }
import server/verbs { Verbs }
import ./access { Bearer, Parent, Relative }
import ./household { Cents, Months, Replacement }
import ./inputs { NoBody, NoOptions, Only }
import ./items { Added, ItemRow }
import ./quotas { Name }

pub fn add_routes(edit router: http.Router<Bearer>) {
  router.query("GET /families/:family/contracts", list)
  router.change("POST /families/:family/contracts", add)
  router.change("PUT /families/:family/contracts/:id", update)
  router.change("DELETE /families/:family/contracts/:id", remove)
}

pub data Prices is Json, Row {
  monthly_cents: Cents,
  notice_months: Months = 0,
  exit_fee_cents: Cents = 0,
  exit_fee_last_month: YearMonth? = none,
}

data Form is Json { name: Name, prices: Flat<Prices>, replacement: Replacement? = none }

pub data Stored is Row { item: ItemRow, prices: Prices }

pub fn load(edit tx: Tx, caller: Relative) -> List<Stored> {
  tx.all<Stored>("""
    select * from {access.items(caller)} join {access.contracts(caller)} using (family_id, id)
    order by id
    """)
}

data Listed is Json { id: Int, name: Text, prices: Flat<Prices>, replacement: Replacement? }
data Listing is Json { contracts: List<Listed> }

fn list(caller: Relative, edit tx: Tx, _: NoOptions) -> Listing {
  Listing {
    contracts: load(edit tx, caller).map(stored => Listed {
      id: stored.item.id,
      name: stored.item.name,
      prices: Flat(stored.prices),
      replacement: stored.item.replacement(),
    }),
  }
}

data ContractRow is Row { id: Int, prices: Prices }

fn add(parent: Parent, edit tx: Tx, _: NoOptions, form: Form) -> Created<Added> {
  contracts = access.editable_contracts(parent)
  quotas.check_room(edit tx, contracts, quotas.max_contracts)
  id = items.insert(edit tx, parent, form.name, form.replacement)
  tx.insert(contracts, ContractRow { id, prices: form.prices.value })
  Created(Added { id })
}

fn update(parent: Parent, edit tx: Tx, id: Int, _: NoOptions, form: Form) {
  contracts = access.editable_contracts(parent)
  before = error.found(tx.find<ContractRow>(contracts, id))
  tx.save(contracts, before, ContractRow { id, prices: form.prices.value })
  items.update(edit tx, parent, id, form.name, form.replacement)
}

// Its discounts are deleted with it.
fn remove(
  parent: Parent,
  edit tx: Tx,
  id: Int,
  _: Only<items.Removal>,
  removal: items.Removal,
  _: NoBody,
) {
  tx.must_change("delete from {access.editable_contracts(parent)} where id = {id}")
  items.remove(edit tx, parent, id, removal)
}
