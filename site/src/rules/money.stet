// Prices and budgets.

pub const max_shillings = 10_000_000

// An amount that isn't known is none, since 0 means free.
pub type Shillings = Int where 0 <= it <= max_shillings
