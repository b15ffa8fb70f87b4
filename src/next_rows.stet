// Decides what each row of tickets.csv becomes in the next payday's file.
import ./accounts
import ./earnings { Line }
import ./input { Files }
import ./money
import ./payday { Payday }
import ./tickets { Ticket }

pub type NextRow = left_out | kept(NewCells)

// The text to write in a row's cells. A cell that has none stays as it was typed.
pub data NewCells {
  paid: Text? = none,
  paid_tk: Text? = none,
  paid_to: Text? = none,
  settle: Text? = none,
}

// Passes each row's number to `handle`, with what becomes of it.
pub fn for_each(payday: Payday, handle: fn(Int, take NextRow)) {
  for repeat in payday.repeats { handle(repeat.ticket.row, :left_out) }
  for ticket in payday.cancelled { handle(ticket.row, :kept(blank_payment())) }
  for line in payday.lines {
    ticket = line.outcome.ticket
    handle(ticket.row, :kept(changed_cells(ticket, carry(line))))
  }
}

// A cancelled row's payment is now on the payee's account, and mustn't be charged again. Even a
// `paid` of 0 is blanked.
fn blank_payment() -> NewCells { NewCells { paid: "", paid_tk: "", paid_to: "" } }

fn changed_cells(ticket: Ticket, next: Ticket) -> NewCells {
  var cells = NewCells {}
  if next.paid_before != ticket.paid_before { cells.paid = "{next.paid_before}" }
  if next.paid_tk != ticket.paid_tk {
    cells.paid_tk = next.paid_tk.map(taka => money.exact_cell(taka)) else ""
  }

  if next.paid_to != ticket.paid_to { cells.paid_to = next.paid_to else "" }
  if next.mark != ticket.mark { cells.settle = next.mark?.name else "" }
  cells
}

// A ticket that isn't cancelled, as the next payday should find it.
fn carry(line: Line) -> Ticket {
  // A row that's settled is carried as if paid_tk, paid_to and settle were blank.
  spec before = if line.is_settling() {
    Ticket { ..line.outcome.ticket, paid_tk: none, paid_to: none, mark: none }
  } else {
    line.outcome.ticket
  }

  spec paid = before.paid_before + line.outcome.payable

  claim if succeeds { result.paid_before == paid and result.mark == before.mark }
  claim if paid == 0 { succeeds and result == before }

  // A recorded amount grows by just this payday's money, whatever the other cells now say.
  claim if succeeds and before.paid_tk is some(recorded) {
    result.paid_tk is some(next) and next.units == recorded.units + earnings.exact_units([line])
  }

  // A blank one becomes the worth of all the paid pieces, if they have a rate.
  claim if succeeds and paid > 0 and before.paid_tk is none {
    match line.rate {
      some(rate) => result.paid_tk is some(next) and next.units == paid * rate.units
      none => result.paid_tk is none
    }
  }

  claim if succeeds and paid > 0 { result.paid_to == (before.paid_to else before.operator) }

  // Nothing is settled twice. If it's marked again, each person's charge is just their credit.
  claim if succeeds and line.is_settling() and line.rate is some(rate) {
    result.mark is none and every operator: Text {
      accounts.charge_to(operator, result)
        == if operator == result.operator { result.paid_before * rate.units } else { 0 }
    }
  }

  ticket = line.outcome.ticket
  var carried = Ticket { ..ticket, paid_before: ticket.paid_before + line.outcome.payable }
  if line.is_settling() {
    carried = Ticket { ..carried, paid_tk: none, paid_to: none, mark: none }
  }

  if carried.paid_before == 0 { return carried }

  carried.paid_to = carried.payee()
  if line.rate is some(rate) {
    earlier = carried.paid_tk else money.worth(ticket.paid_before, rate)
    carried.paid_tk = money.add(earlier, money.worth(line.outcome.payable, rate))
  }

  carried
}

// If a payday pays me on a row, then settling or cancelling that row later charges nobody else.
pub proof fn nobody_is_charged_my_pay(files: Files, line: Line, other: Text) {
  require line.outcome.payable > 0 and other != line.outcome.ticket.operator

  claim if Payday.of(files) returns payday and payday.lines.has(line) and carry(line) returns next {
    accounts.charge_to(other, next) == 0
  }
}
