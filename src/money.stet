// Amounts of money, in taka.

// Piece rates are often a fraction of a poisha, so amounts stay exact until an operator is paid.
pub type Taka = Decimal(4)
pub type Rate = Taka where it >= 0
