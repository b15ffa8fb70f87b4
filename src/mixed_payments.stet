// Stops a payday that would add one operator's money to a row that was paid to someone else.
import ./earnings { Line }
import ./sheets { Mistake }

// Whether a row's paid_tk would gain money that its payee doesn't get. Settling starts it afresh.
pub spec fn mixes_payments(line: Line) -> Bool {
  ticket = line.outcome.ticket
  line.outcome.payable > 0
    and not line.is_settling()
    and (ticket.paid_to else ticket.operator) != ticket.operator
}

// A row's payee is charged all of its paid_tk, so nobody else's money may be added to it.
pub fn refuse_mixed_payments(lines: [Line]) {
  claim fails == lines.any(line => mixes_payments(line))

  var mistakes = List<Mistake>()
  for line in lines {
    ticket = line.outcome.ticket
    if line.outcome.payable == 0 or line.is_settling() { continue }
    if ticket.has_changed_hands() {
      problem = "it was paid to {ticket.payee()}, so settle has to be yes first"
      mistakes.push(Mistake.in_row(ticket.row, problem))
    }
  }

  sheets.refuse_any(:tickets, mistakes)
}
