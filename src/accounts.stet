// What an operator owes or is owed from earlier paydays, and how much is paid or deducted now.
import ./money { NonNegativeTaka, Taka }
import ./tickets { Ticket }

// A row of debts.csv.
pub data Debt { operator: Text, owed: NonNegativeTaka }

// One change to an operator's balance. A charge or a debt is negative.
pub data Posting { operator: Text, amount: Taka, source: Source }

// Debts come first, and then tickets in the order of their rows.
pub fn Posting.order(self) -> Int {
  if @source is :ticket(_, row, _) { row } else { 0 }
}

pub type Source = debt | ticket(number: Text, row: Int, is_cancelled: Bool)

pub spec fn balance_of(operator: Text, postings: [Posting]) -> Int {
  postings.sum(posting => if posting.operator == operator { posting.amount.units } else { 0 })
}

pub spec fn debt_of(operator: Text, debts: [Debt]) -> Int {
  debts.sum(debt => if debt.operator == operator { debt.owed.units } else { 0 })
}

// What a ticket takes from this person if it's settled or cancelled.
pub spec fn charge_to(operator: Text, ticket: Ticket) -> Int {
  is_payee = ticket.paid_to == operator or (ticket.paid_to is none and ticket.operator == operator)
  if is_payee and ticket.paid_tk is some(paid) { paid.units } else { 0 }
}

pub fn debt_postings(debts: [Debt]) -> List<Posting> {
  claim every operator: Text { balance_of(operator, result) == -debt_of(operator, debts) }

  debts.filter(debt => debt.owed > 0).map(debt => {
    Posting { operator: debt.operator, amount: -debt.owed, source: :debt }
  })
}

// Charges the payee all that a marked ticket was paid, and credits its operator. One person who is
// both gets one posting, for the difference.
pub fn ticket_postings(ticket: Ticket, credit: Taka) -> List<Posting> {
  claim if succeeds {
    every operator: Text {
      balance_of(operator, result) + charge_to(operator, ticket)
        == if operator == ticket.operator { credit.units } else { 0 }
    }
  }

  source = Source.ticket(ticket.number, ticket.row, ticket.is_cancelled())
  charge = ticket.paid_tk else 0
  own = if ticket.has_changed_hands() { credit } else { money.subtract(credit, charge) }

  var postings = List<Posting>()
  if own != 0 or ticket.is_cancelled() {
    postings.push(Posting { operator: ticket.operator, amount: own, source })
  }

  if ticket.has_changed_hands() and charge != 0 {
    postings.push(Posting { operator: ticket.payee(), amount: -charge, source })
  }

  postings
}

pub data Account {
  earned: Taka,      // This is for this payday's pieces.
  owed: Taka,        // This is the sum of the debts.
  adjustment: Taka,  // This is added to the pay, so a deduction is negative.
  still_owed: Taka,
  postings: List<Posting>,
}

// `postings` are all one operator's.
pub fn Account.of(earned: Taka, postings: [Posting]) -> Account {
  spec due = postings.sum(posting => posting.amount.units)

  require earned >= 0

  // No money is lost or made up.
  claim if succeeds {
    result.earned == earned and result.adjustment.units - result.still_owed.units == due
  }

  // Arrears are paid in full.
  claim if succeeds and due >= 0 { result.adjustment.units == due }

  // A deduction never takes more than is owed, or more than a quarter of the earnings.
  claim if succeeds {
    result.still_owed >= 0 and -4 * result.adjustment.units <= earned.units
  }

  // Something is left owing only if the deduction is the most whole poisha within that quarter.
  claim if succeeds and result.still_owed > 0 {
    result.adjustment.units % 100 == 0 and 4 * (100 - result.adjustment.units) > earned.units
  }

  var balance: Taka = 0, owed: Taka = 0
  for posting in postings {
    balance = money.add(balance, posting.amount)
    if posting.source is :debt { owed = money.subtract(owed, posting.amount) }
  }

  adjustment = max(balance, -deduction_limit(earned))
  Account { earned, owed, adjustment, still_owed: money.subtract(adjustment, balance), postings }
}

// A quarter of the earnings, rounded down to a poisha, which is 100 units.
fn deduction_limit(earned: Taka) -> Taka { Taka.units(earned.units / 4 / 100 * 100) }

// The account as the report and the slip both show it.
pub fn Account.describe(self, operator: Str) -> Text {
  amounts: List<Text> = [
    "earned Tk {money.exact_text(@earned)}",
    "owed Tk {money.exact_text(@owed)}",
    "adjusted by Tk {money.signed_text(@adjustment)}",
    "still owes Tk {money.exact_text(@still_owed)}",
  ]
  var text = "{operator}: {amounts.join(", ")}.\n"
  for posting in @postings {
    :ticket(number, row, is_cancelled) = posting.source else continue
    ending = if is_cancelled { ", cancelled" } else { "" }
    text.add("  Ticket {number} (row {row}): Tk {money.signed_text(posting.amount)}{ending}\n")
  }

  text
}
