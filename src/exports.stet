// The CSV files that come out of a payday.
import csv
import ./money
import ./next_rows
import ./payday { Payday }
import ./payroll
import ./sheets

// A row for each operator, for the payroll.
pub fn pay_sheet(payday: Payday) -> Text {
  var out = csv.Writer.for_people(',', line_ending: :lf)
  out.write_row(["operator", "sewn", "repaired", "pay", "held"])
  for (operator, each) in payroll.rows(payday) {
    out.write_row([operator, "{each.sewn}", "{each.repaired}", "{each.pay}", "{each.held}"])
  }

  out.take_text()
}

// The debts file for the next payday. Its names have to read back, so they aren't guarded against
// formulas as the payroll's are.
pub fn carried_debts(payday: Payday) -> Text {
  var out = csv.Writer.for_programs(',', line_ending: :lf)
  out.write_row(["operator", "owed"])
  for (operator, each) in payroll.rows(payday) {
    if each.account is some(account) and account.still_owed > 0 {
      out.write_row([operator, money.exact_cell(account.still_owed)])
    }
  }

  out.take_text()
}

// The tickets file for the next payday to add to. `typed` is the text that this payday was read
// from, and stays as it was wherever `next_rows` gives no change.
pub fn carried_tickets(payday: Payday, typed: Str) -> Text {
  edited_tickets(payday, typed) catch e {
    match e {
      money.TooMuchMoney(too_much) => fail too_much
      else => panic("the tickets were already read: {e}")
    }
  }
}

fn edited_tickets(payday: Payday, typed: Str) -> Text {
  header = Header.of(typed)
  paid = header.column("paid")
  paid_tk = header.column("paid_tk")
  paid_to = header.column("paid_to")
  settle = header.column("settle")

  var changes = List<csv.Change>(), kept_rows = List<Int>()
  next_rows.for_each(payday, (row, next) => {
    match take next {
      :left_out => changes.push(:remove(row))
      :kept(cells) => {
        kept_rows.push(row)
        set_cell(edit changes, row, paid, take cells.paid)
        set_cell(edit changes, row, paid_tk, take cells.paid_tk)
        set_cell(edit changes, row, paid_to, take cells.paid_to)
        set_cell(edit changes, row, settle, take cells.settle)
      }
    }
  })

  if header.added.is_empty() { return changed(typed, changes) }
  changed(with_added_columns(typed, header, kept_rows), changes)
}

// A missing paid_tk or paid_to is added after the last column.
data Header { row: Int, typed: List<Text>, added: List<Text> }

fn Header.of(text: Str) -> Header {
  var reader = csv.reader(text, ',')
  typed = sheets.read_header(edit reader)
  needed: List<Text> = ["paid_tk", "paid_to"]
  Header { row: reader.row_number, typed, added: needed.filter(name => not typed.has(name)) }
}

// `at` is none for a `settle` that the file doesn't have.
data Column { at: Int?, has_filler: Bool }

fn Header.column(self, name: Str) -> Column {
  Column { at: (@typed + @added).find(name), has_filler: @added.last() == name }
}

// csv.with_changes won't lengthen a row for a blank cell. So this puts a filler in the last cell of
// each row, and `set_cell` always replaces it.
fn with_added_columns(typed: Str, header: Header, rows: [Int]) -> Text {
  last = header.typed.size + header.added.size - 1
  var fills = rows.map(row => csv.Change.set(row, last, "-"))
  for at, name in header.added { fills.push(:set(header.row, header.typed.size + at, name)) }
  changed(typed, fills)
}

fn set_cell(edit changes: List<csv.Change>, row: Int, column: Column, take text: Text?) {
  if text is none and not column.has_filler { return }
  changes.push(:set(row, column.at else panic("a cell that changes has a column"), text else ""))
}

fn changed(typed: Str, changes: [csv.Change]) -> Text {
  csv.with_changes(typed, csv.Writer.for_programs(','), changes)
}
