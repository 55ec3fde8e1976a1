// How much one family may store. These also bound the work of a ranking or a plan, which
// test/largest.py times.

import error

pub type Name = Text where 1 <= it.char_count() <= 100

pub const max_members = 50
pub const max_contracts = 100
pub const max_perks = 300
pub const max_discounts = 300
pub const max_sources = 20  // for each perk or discount

// `count` is how many the family has already.
pub fn check_room(count: Int, most: Int) {
  if count >= most {
    fail error.conflict("A family can have {most} of those at most.", code: "quota")
  }
}
