// One operator's pay slip, which shows how their pay was reached.
import unicode
import ./earnings { Earnings, Line }
import ./money

// Returns none if the operator has no tickets.
pub fn slip(lines: [Line], operator: Str) -> Text? {
  own = lines.filter(line => line.outcome.ticket.operator == operator)
  if own.is_empty() { return none }

  var rows: List<List<Text>> = [
    ["Ticket", "Bundle", "Step", "Repair", "Paid now", "Held", "Rate Tk", "Pay Tk"],
  ]
  for line in own {
    if line.outcome.ticket.unpaid() > 0 { rows.push(slip_row(line)) }
  }

  table_text =
    unicode.format_table(rows, [:left, :left, :left, :left, :right, :right, :right, :right])
  pay = Earnings.of(own).pay.text().with_commas()
  "PAY SLIP FOR {operator}\n{table_text}To pay, to the nearest poisha: Tk {pay}\n"
}

fn slip_row(line: Line) -> List<Text> {
  outcome = line.outcome
  ticket = outcome.ticket
  var row: List<Text> = [
    ticket.number,
    ticket.bundle,
    ticket.step,
    ticket.repair else "",
    "{outcome.payable}",
    "{outcome.held()}",
  ]
  if line.rate is some(rate) {
    row.push(money.exact_text(rate))
    row.push(money.exact_text(money.worth(outcome.payable, rate)))
  }

  row
}
