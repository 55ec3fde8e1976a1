// What's stored alike for contracts and perks. They share one set of ids, since either can be
// marked, replaced or named as a source.
import error
import json { Json }
import sql { Row }
import server/db { Tx }
import server/http
import server/row
import ./access { Parent, Relative }
import ./household { Cents, Replacement }
import ./quotas

pub data Added is Json { id: Int }

pub data ItemRow is Row {
  id: Int,
  name: Text,
  replacement_cents: Cents?,
  replacement_keeps_perks: Bool,
}

pub fn ItemRow.replacement(self) -> Replacement? {
  Replacement { monthly_cents: try @replacement_cents, keeps_perks: @replacement_keeps_perks }
}

// Returns the new item's id.
pub fn insert(edit tx: Tx, parent: Parent, name: Str, replacement: Replacement?) -> Int {
  row.required(tx.execute_one<Int>("""
    insert into {access.editable_items(parent)} (name, replacement_cents, replacement_keeps_perks)
    values ({name}, {replacement?.monthly_cents}, {replacement?.keeps_perks else false})
    returning id
    """))
}

pub fn update(edit tx: Tx, parent: Parent, id: Int, name: Str, replacement: Replacement?) {
  tx.must_change("""
    update {access.editable_items(parent)}
    set name = {name}, replacement_cents = {replacement?.monthly_cents},
      replacement_keeps_perks = {replacement?.keeps_perks else false}
    where id = {id}
    """)
}

pub data Removal is http.Query { even_if_essential: Bool = false }

// Call this once the item's row as a contract or a perk is deleted. That takes its own sources and
// discounts with it, which may name the item itself.
pub fn remove(edit tx: Tx, parent: Parent, id: Int, removal: Removal) {
  dependent = tx.one<Int>("""
    select perk_id from {access.perk_sources(parent.relative)} where source_id = {id}
    union all
    select discount_id from {access.discount_sources(parent.relative)} where source_id = {id}
    order by 1 limit 1
    """)

  if dependent is some(other) {
    fail error.conflict("It's still a source of perk or discount {other}.", code: "still_a_source")
  }

  essential = access.marks(parent.relative).where("item_id = {id} and need = 'essential'")
  if not removal.even_if_essential
      and tx.one<Int>("select member_id from {essential} limit 1") is some(member) {
    fail error.conflict("Member {member} has marked it essential.", code: "marked_essential")
  }

  tx.must_change("delete from {access.editable_items(parent)} where id = {id}")
}

// The ids of the items that qualify the family for a perk or a discount.
pub type Sources = List<Int> where 1 <= it.size <= quotas.max_sources

// Returns each of the sources once, or fails if one isn't the family's.
pub fn checked_sources(edit tx: Tx, caller: Relative, sources: Sources) -> List<Int> {
  found = tx.all<Int>("select id from {access.items(caller)} where id = any({sources})")
  error.check(
    sources.all(id => found.has(id)),
    "Each source has to be one of this family's contracts or perks.",
    code: "unknown_source",
  )

  found
}
