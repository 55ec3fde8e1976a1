// The months of the year that's compared, which can start in any month.

import time { YearMonth }

pub const months_in_year = 12

// One of the year's months, as the number of months before it.
pub type Elapsed = Int where 0 <= it < months_in_year

pub fn this_month() -> YearMonth {
  today = time.date(Clock.now())
  YearMonth { year: today.year, month: today.month }
}

// This month's bills are taken to be due already.
pub fn next_month() -> YearMonth {
  this_month().plus_months(1) else panic("the calendar has ended")
}
