// The library's units. Their bounds are far beyond any terminal's, and keep its sums in 64 bits.

// The largest volume of a tank, a pipe or an order.
export const max_liters = 1_000_000_000_000

// The latest time, and the longest wait, in milliseconds. It's over 30,000 years.
export const max_ms = 1_000_000_000_000_000

pub type Liters = Int where 0 <= it <= max_liters
pub type Ms = Int where 0 <= it <= max_ms
pub type LitersPerHour = Int where 1 <= it <= max_liters
