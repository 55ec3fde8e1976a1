// How much one family may store. These also bound the work of a ranking or a plan, which
// test/largest.py times.

import error
import sql
import server/db { Tx }
import server/row

pub type Name = Text where 1 <= it.char_count() <= 100

pub const max_members = 50
pub const max_contracts = 100
pub const max_perks = 300
pub const max_discounts = 300
pub const max_sources = 20  // for each perk or discount

// Fails unless the family has room for one more of these rows.
pub fn check_room<T: sql.Named>(edit tx: Tx, rows: sql.Writable<T>, most: Int) {
  if row.required(tx.one<Int>("select count(*) from {rows}")) >= most {
    fail error.conflict("A family can have {most} of those at most.", code: "quota")
  }
}
