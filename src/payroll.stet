// Joins a payday's earnings with its corrections and debts, to give what each operator is paid.
import ./accounts { Posting, balance_of, charge_to, debt_of }
import ./earnings { Earnings, Line }
import ./money
import ./payday { Payday }

// An operator's credits, less their charges and debts. An unmarked or upheld ticket adds nothing.
spec fn balance(operator: Text, payday: Payday) -> Int {
  payday.lines.sum(line => correction_for(operator, line))
    - payday.cancelled.sum(ticket => charge_to(operator, ticket))
    - debt_of(operator, payday.debts)
}

spec fn correction_for(operator: Text, line: Line) -> Int {
  ticket = line.outcome.ticket
  rate = line.rate else return 0
  if ticket.mark != :yes or line.is_overpaid { return 0 }
  credit = if ticket.operator == operator { ticket.paid_before * rate.units } else { 0 }
  credit - charge_to(operator, ticket)
}

// All that changes anyone's balance.
pub fn postings(payday: Payday) -> List<Posting> {
  claim if succeeds {
    every operator: Text { balance_of(operator, result) == balance(operator, payday) }
  }

  var all = accounts.debt_postings(payday.debts)
  for ticket in payday.cancelled { all.append(accounts.ticket_postings(ticket, credit: 0)) }
  for line in payday.lines {
    if line.is_settling() and line.rate is some(rate) {
      ticket = line.outcome.ticket
      all.append(accounts.ticket_postings(ticket, credit: money.worth(ticket.paid_before, rate)))
    }
  }

  all.sort_by_int(posting => posting.order())
  all
}

// Each operator's earnings and account.
pub fn rows(payday: Payday) -> List<(Text, Earnings)> {
  // Pay less what's still owed is earnings plus balance, and at most a quarter is deducted.
  claim if succeeds {
    every row in result {
      own = payday.lines.filter(line => line.outcome.ticket.operator == row.0)
      earnings.is_fair_pay(row.1, earnings.exact_units(own), balance(row.0, payday))
    }
  }

  // Nobody's debt or arrears are dropped for want of a ticket.
  claim if succeeds {
    every operator: Text {
      balance(operator, payday) == 0 or result.count(row => row.0 == operator) == 1
    }
  }

  earnings.by_operator(payday.lines, postings(payday))
}
