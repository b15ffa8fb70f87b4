// The CSV files that come out of a payday.
import csv
import ./accounts
import ./earnings { Line }
import ./input { Files }
import ./money
import ./payday { Payday }
import ./payroll
import ./sheets
import ./tickets { Ticket }

// A row for each operator, for the payroll.
pub fn pay_sheet(payday: Payday) -> Text {
  var out = csv.Writer.for_people(',', line_ending: :lf)
  out.write_row(["operator", "sewn", "repaired", "pay", "held"])
  for (operator, each) in payroll.rows(payday) {
    out.write_row([operator, "{each.sewn}", "{each.repaired}", "{each.pay}", "{each.held}"])
  }

  out.take_text()
}

// The debts file for the next payday. Its names have to read back, so they aren't guarded against
// formulas as the payroll's are.
pub fn carried_debts(payday: Payday) -> Text {
  var out = csv.Writer.for_programs(',', line_ending: :lf)
  out.write_row(["operator", "owed"])
  for (operator, each) in payroll.rows(payday) {
    if each.account is some(account) and account.still_owed > 0 {
      out.write_row([operator, money.exact_cell(account.still_owed)])
    }
  }

  out.take_text()
}

// A ticket as the next payday should find it.
fn carry(line: Line) -> Ticket {
  // A row that's settled is carried as if paid_tk, paid_to and settle were blank.
  spec before = if line.is_settling() {
    Ticket { ..line.outcome.ticket, paid_tk: none, paid_to: none, mark: none }
  } else {
    line.outcome.ticket
  }

  spec paid = before.paid_before + line.outcome.payable

  claim if succeeds { result.paid_before == paid and result.mark == before.mark }
  claim if paid == 0 { succeeds and result == before }

  // A recorded amount grows by just this payday's money, whatever the other cells now say.
  claim if succeeds and before.paid_tk is some(recorded) {
    result.paid_tk is some(next) and next.units == recorded.units + earnings.exact_units([line])
  }

  // A blank one becomes the worth of all the paid pieces, if they have a rate.
  claim if succeeds and paid > 0 and before.paid_tk is none {
    match line.rate {
      some(rate) => result.paid_tk is some(next) and next.units == paid * rate.units
      none => result.paid_tk is none
    }
  }

  claim if succeeds and paid > 0 { result.paid_to == (before.paid_to else before.operator) }

  // Nothing is settled twice. If it's marked again, each person's charge is just their credit.
  claim if succeeds and line.is_settling() and line.rate is some(rate) {
    result.mark is none and every operator: Text {
      accounts.charge_to(operator, result)
        == if operator == result.operator { result.paid_before * rate.units } else { 0 }
    }
  }

  ticket = line.outcome.ticket
  var carried = Ticket { ..ticket, paid_before: ticket.paid_before + line.outcome.payable }
  if line.is_settling() {
    carried = Ticket { ..carried, paid_tk: none, paid_to: none, mark: none }
  }

  if carried.paid_before == 0 { return carried }

  carried.paid_to = carried.payee()
  if line.rate is some(rate) {
    earlier = carried.paid_tk else money.worth(ticket.paid_before, rate)
    carried.paid_tk = money.add(earlier, money.worth(line.outcome.payable, rate))
  }

  carried
}

// If a payday pays me on a row, then settling or cancelling that row later charges nobody else.
pub proof fn nobody_is_charged_my_pay(files: Files, line: Line, other: Text) {
  require line.outcome.payable > 0 and other != line.outcome.ticket.operator

  claim if Payday.of(files) returns payday and payday.lines.has(line) and carry(line) returns next {
    accounts.charge_to(other, next) == 0
  }
}

// The tickets file for the next payday to add to. `typed` is the text that this payday was read
// from. What it shows as paid is brought up to date, its repeats and settled marks go, and
// the rest stays as it was.
pub fn carried_tickets(payday: Payday, typed: Str) -> Text {
  update_tickets(payday, with_payment_columns(payday, typed)) catch e {
    match e {
      money.TooMuchMoney(too_much) => fail too_much
      else => panic("the tickets were already read: {e}")
    }
  }
}

// Adds a missing paid_tk or paid_to after the last column, with blank cells in the rows that are
// carried.
fn with_payment_columns(payday: Payday, typed: Str) -> Text {
  var reader = csv.reader(typed, ',')
  names = sheets.read_header(edit reader)
  missing = ["paid_tk", "paid_to"].filter(name => not names.has(name))
  if missing.is_empty() { return typed }

  // csv.with_changes won't lengthen a row for a blank cell, so the last is filled and then cleared.
  last = names.size + missing.size - 1
  rows = payday.lines.map(line => line.outcome.ticket.row) + payday.cancelled.map(each => each.row)
  var fills = rows.map(row => csv.Change.set(row, last, "-"))
  for at, name in missing { fills.push(:set(reader.row_number, names.size + at, name)) }
  filled = changed(typed, fills)
  changed(filled, rows.map(row => csv.Change.set(row, last, "")))
}

fn update_tickets(payday: Payday, typed: Str) -> Text {
  var reader = csv.reader(typed, ',')
  names = sheets.read_header(edit reader)
  (some(paid), some(paid_tk), some(paid_to)) = (
    names.find("paid"),
    names.find("paid_tk"),
    names.find("paid_to"),
  ) else panic("the tickets have all their columns")

  var changes = payday.repeats.map(repeat => csv.Change.remove(repeat.ticket.row))
  for ticket in payday.cancelled {
    // Its payment is now on the payee's account, and mustn't be charged again.
    for column in [paid, paid_tk, paid_to] { changes.push(:set(ticket.row, column, "")) }
  }

  for line in payday.lines {
    ticket = line.outcome.ticket
    next = carry(line)
    if next.paid_before != ticket.paid_before {
      changes.push(:set(ticket.row, paid, "{next.paid_before}"))
    }

    if next.paid_tk != ticket.paid_tk {
      changes.push(:set(ticket.row, paid_tk, next.paid_tk.map(tk => money.exact_cell(tk)) else ""))
    }

    if next.paid_to != ticket.paid_to {
      changes.push(:set(ticket.row, paid_to, next.paid_to else ""))
    }

    if next.mark != ticket.mark {
      changes.push(:set(ticket.row, names.find("settle") else panic("a mark has a column"), ""))
    }
  }

  changed(typed, changes)
}

fn changed(typed: Str, changes: [csv.Change]) -> Text {
  csv.with_changes(typed, csv.Writer.for_programs(','), changes)
}
