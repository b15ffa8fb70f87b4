// The CSV files that come out of a payday.
import csv
import ./earnings
import ./payday { Payday }
import ./sheets

// A row for each operator, for the payroll.
pub fn pay_sheet(payday: Payday) -> Text {
  var out = csv.Writer.for_people(',', line_ending: :lf)
  out.write_row(["operator", "sewn", "repaired", "pay", "held"])
  for (operator, each) in earnings.by_operator(payday.lines) {
    out.write_row([operator, "{each.sewn}", "{each.repaired}", "{each.pay}", "{each.held}"])
  }

  out.take_text()
}

// The tickets file for the next payday to add to. `typed` is the text that this payday was read
// from. Its `paid` column is brought up to date, its repeats go, and the rest stays as it was.
pub fn carried_tickets(payday: Payday, typed: Str) -> Text {
  update_tickets(payday, typed) catch e { panic("the tickets were already read: {e}") }
}

fn update_tickets(payday: Payday, typed: Str) -> Text {
  var reader = csv.reader(typed, ',')
  column = sheets.read_header(edit reader).find("paid") else panic("the tickets have a paid column")
  var changes = payday.repeats.map(repeat => csv.Change.remove(repeat.ticket.row))
  for line in payday.lines {
    outcome = line.outcome
    if outcome.payable == 0 { continue }
    changes.push(:set(outcome.ticket.row, column, "{outcome.ticket.paid_before + outcome.payable}"))
  }

  csv.with_changes(typed, csv.Writer.for_programs(','), changes)
}
