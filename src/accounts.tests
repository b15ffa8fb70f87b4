// The adjustment and what's still owed.
fn settled(earned: Taka, balance: Taka) -> (Taka, Taka) {
  account =
    Account.of(earned, [Posting { operator: "A", amount: balance, source: :ticket("1", 2, false) }])
  (account.adjustment, account.still_owed)
}

test "a deduction stops at a quarter of the earnings, rounded down to a poisha" {
  expect settled(40, -9.9999) == (-9.9999, 0)
  expect settled(40, -10) == (-10, 0)
  expect settled(40, -10.0001) == (-10, 0.0001)
  expect settled(39.9999, -10) == (-9.99, 0.01)
  expect settled(0.0399, -10) == (0, 10)
}
