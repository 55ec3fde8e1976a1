// The months of the year that's compared, which can start in any month.

pub const months_in_year = 12

// One of the year's months, as the number of months before it.
pub type Elapsed = Int where 0 <= it < months_in_year
