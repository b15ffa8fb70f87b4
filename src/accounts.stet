// What an operator owes or is owed from earlier paydays, and how much of it this payday settles.
import ./money { Rate, Taka }

// A row of debts.csv.
pub data Debt { operator: Text, owed: Rate }

// One change to an operator's balance. A debt is negative.
pub data Posting { operator: Text, amount: Taka }

pub fn debt_postings(debts: [Debt]) -> List<Posting> {
  debts
    .filter(debt => debt.owed > 0)
    .map(debt => { Posting { operator: debt.operator, amount: -debt.owed } })
}

pub data Account {
  earned: Taka,      // This is for this payday's pieces.
  owed: Taka,        // This is the sum of the debts.
  adjustment: Taka,  // This is added to the pay, so a deduction is negative.
  still_owed: Taka,
}

// `postings` are all one operator's.
pub fn Account.of(earned: Taka, postings: [Posting]) -> Account {
  var balance: Taka = 0, owed: Taka = 0
  for posting in postings {
    balance = money.add(balance, posting.amount)
    owed = money.subtract(owed, posting.amount)
  }

  adjustment = max(balance, -deduction_limit(earned))
  Account { earned, owed, adjustment, still_owed: money.subtract(adjustment, balance) }
}

// A quarter of the earnings, rounded down to a poisha, which is 100 units.
fn deduction_limit(earned: Taka) -> Taka { Taka.units(earned.units / 4 / 100 * 100) }

// The account as the report and the slip both show it.
pub fn Account.describe(self, operator: Str) -> Text {
  amounts: List<Text> = [
    "earned Tk {money.exact_text(@earned)}",
    "owed Tk {money.exact_text(@owed)}",
    "adjusted by Tk {money.signed_text(@adjustment)}",
    "still owes Tk {money.exact_text(@still_owed)}",
  ]
  "{operator}: {amounts.join(", ")}.\n"
}
