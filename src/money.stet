// Amounts of money, in taka.

// Piece rates are often a fraction of a poisha, so amounts stay exact until an operator is paid.
pub type Taka = Decimal(4)
pub type NonNegativeTaka = Taka where it >= 0

// The taka for one piece.
pub type Rate = NonNegativeTaka

// An amount in whole poisha, which can be handed over.
pub type Pay = Decimal(2)

// An amount is above what a Taka holds, which is about 900 trillion.
pub data TooMuchMoney {}

pub fn worth(pieces: Int, rate: Rate) -> Taka {
  claim if succeeds { result.units == pieces * rate.units }

  Taka.units(pieces.checked_mul(rate.units) else fail TooMuchMoney {})
}

pub fn add(a: Taka, b: Taka) -> Taka { a.checked_add(b) else fail TooMuchMoney {} }

pub fn subtract(a: Taka, b: Taka) -> Taka { a.checked_sub(b) else fail TooMuchMoney {} }

// Rounds to the nearest poisha, and half a poisha goes to the operator.
pub fn to_pay(amount: Taka) -> Pay {
  Pay.from_decimal(amount, :half_up) else panic("an amount with fewer places always fits")
}

// Writes an amount exactly, with at least two decimal places, as a cell that can be read back.
pub fn exact_cell(amount: Taka) -> Text {
  text = amount.text()
  text.trim_suffix("0").trim_suffix("0")
}

// The same with commas, for people to read.
pub fn exact_text(amount: Taka) -> Text { exact_cell(amount).with_commas() }

// The same with a sign, which is + for zero.
pub fn signed_text(amount: Taka) -> Text {
  "{if amount < 0 { "" } else { "+" }}{exact_text(amount)}"
}

expect to_pay(0.125) == 0.13 and to_pay(0.1249) == 0.12

expect [exact_text(1200), exact_text(0.5), exact_text(0.375), exact_text(0.0001)]
  == ["1,200.00", "0.50", "0.375", "0.0001"]

expect [
  signed_text(0),
  signed_text(1200),
  signed_text(-120),
  signed_text(-1200),
  signed_text(-0.005),
] == ["+0.00", "+1,200.00", "-120.00", "-1,200.00", "-0.005"]

expect worth(999_999_999, 1_000_000) fails TooMuchMoney {}
expect add(900_000_000_000_000, 900_000_000_000_000) fails TooMuchMoney {}
