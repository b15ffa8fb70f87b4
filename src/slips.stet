// One operator's pay slip, which shows how their pay was reached.
import unicode
import ./earnings { Earnings, Line }
import ./money
import ./payday { Payday }
import ./payroll

// Returns none if the operator has no tickets and no account.
pub fn slip(payday: Payday, operator: Str) -> Text? {
  own = payday.lines.filter(line => line.outcome.ticket.operator == operator)
  postings = payroll.postings(payday).filter(posting => posting.operator == operator)
  if own.is_empty() and postings.is_empty() { return none }

  var rows: List<List<Text>> = [
    ["Ticket", "Bundle", "Step", "Repair", "Paid now", "Held", "Rate Tk", "Pay Tk"],
  ]
  for line in own {
    if line.outcome.ticket.unpaid() > 0 { rows.push(slip_row(line)) }
  }

  table_text =
    unicode.format_table(rows, [:left, :left, :left, :left, :right, :right, :right, :right])
  sums = Earnings.of(own, postings)
  account = sums.account?.describe(operator) else ""
  pay = sums.pay.text().with_commas()
  "PAY SLIP FOR {operator}\n{table_text}{account}To pay, to the nearest poisha: Tk {pay}\n"
}

fn slip_row(line: Line) -> List<Text> {
  outcome = line.outcome
  ticket = outcome.ticket
  var row: List<Text> = [
    ticket.number,
    ticket.bundle,
    ticket.step,
    ticket.repair else "",
    "{outcome.payable}",
    "{outcome.held()}",
  ]
  if line.rate is some(rate) {
    row.push(money.exact_text(rate))
    row.push(money.exact_text(money.worth(outcome.payable, rate)))
  }

  row
}
