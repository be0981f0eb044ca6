// Amounts of money.

// A whole number of a currency's minor units, such as cents.
pub type Amount = Int where it >= 0
