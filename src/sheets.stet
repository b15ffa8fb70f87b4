// Reads the rows and cells of the CSV files that clerks type.
import csv
import unicode
import ./money { NonNegativeTaka, Taka }
import ./spelling { standard_spelling }
import ./tickets { Pieces }
import ./typos

// All of `columns` have to be there. If a misspelled `paid` were taken as absent, it would pay
// twice. An optional column that's missing counts as blank, so a heading that's one slip from it
// is refused.
pub table Sheet | columns: Str                                     | optional_columns: Str {
  rates         | "style step rate"                                | ""
  bundles       | "bundle style pieces steps final"                | ""
  rejects       | "bundle after pieces"                            | ""
  repairs       | "repair operator bundle step pieces rate"        | ""
  tickets       | "ticket operator bundle step pieces repair paid" | "paid_tk paid_to settle"
  debts         | "operator owed"                                  | ""
}

pub fn Sheet.file_name(self) -> Text { "{@name}.csv" }

fn Sheet.is_optional(self, column: Str) -> Bool { @optional_columns.words().has(column) }

pub data BadRow { message: Text }

// All that's wrong in one file. Each message begins with where it is.
pub data BadSheet { sheet: Sheet, messages: List<Text> }

// `place` is the row or the line that the message begins with.
pub data Mistake { place: Int, message: Text }

pub fn Mistake.in_row(row: Int, problem: Str) -> Mistake {
  Mistake { place: row, message: "row {row}: {problem}" }
}

pub type Row { sheet: Sheet, reader: read csv.Reader, names: [Text] }

// Passes each row that isn't blank to `handle`. It goes on past a bad row and fails at the end, so
// that a clerk can mend them all at once.
pub fn each_row(sheet: Sheet, text: Str, handle: fn(Row) fails BadRow) fails BadSheet {
  refuse_any(sheet, mistakes_in(sheet, text, handle))
}

pub fn refuse_any(sheet: Sheet, mistakes: [Mistake]) fails BadSheet {
  if mistakes.is_empty() { return }
  fail BadSheet {
    sheet,
    messages: mistakes.sorted_by(each => each.place).map(each => each.message),
  }
}

// Like `each_row`, for a caller that has more mistakes to add.
pub fn mistakes_in(sheet: Sheet, text: Str, handle: fn(Row) fails BadRow) -> List<Mistake> {
  var mistakes = List<Mistake>()
  {
    // csv.named_reader would stop at an uneven row, and refuse two other columns of one name.
    var reader = csv.reader(text, ',')
    names = read_header(edit reader)
    for problem in header_problems(sheet, reader.row, names) {
      mistakes.push(Mistake.in_row(reader.row_number, problem))
    }

    has_columns = mistakes.is_empty()
    while has_columns and reader.next() {
      if reader.row.all(cell => unicode.trim(cell).is_empty()) { continue }
      handle(Row.of(sheet, reader, names)) catch e {
        mistakes.push(Mistake.in_row(reader.row_number, e.message))
      }
    }
  } catch e {
    mistakes.push(Mistake { place: e.line, message: "line {e.line}: {e.kind.message()}" })
  }

  mistakes
}

// Reads the first row, and returns its column names.
pub fn read_header(edit reader: csv.Reader) -> List<Text> {
  if not reader.next() { return [] }
  reader.row.map(heading => column_name(heading))
}

// Drops all that can't be seen, even the direction marks that `Row.id` refuses in a cell.
fn column_name(heading: Str) -> Text {
  visible = unicode.split_where(heading, char => unicode.is_default_ignorable(char)).join("")
  unicode.trim(visible).lower_ascii()
}

fn header_problems(sheet: Sheet, headings: [Text], names: [Text]) -> List<Text> {
  if may_hide_row(headings, names.size) { return [joined_rows] }

  var problems = List<Text>()
  columns = sheet.columns.words().list() + sheet.optional_columns.words().list()
  for column in columns {
    count = names.count(name => name == column)
    if count == 1 or (count == 0 and sheet.is_optional(column)) { continue }
    amount = if count == 0 { "no" } else { "more than one" }
    problems.push("there's {amount} column named {column}")
  }

  for name in names {
    if columns.has(name) { continue }
    meant = sheet.optional_columns.words().filter(column => typos.is_one_slip(name, column))
    if meant.is_empty() { continue }
    problems.push("the heading \"{name}\" resembles {meant.join(" and ")}, so correct or rename it")
  }

  problems
}

// A quote that opens in one row and closes in the same column of a later one is valid CSV. The cell
// that it makes has the end of the first row and the start of the last, so it has a row's commas.
fn may_hide_row(cells: [Text], columns: Int) -> Bool {
  cells.any(cell => (cell.has('\n') or cell.has('\r')) and cell.count(",") >= columns - 1)
}

const joined_rows =
  "a quote may have joined two rows, since a cell has a line break and a row's commas"

fn Row.of(sheet: Sheet, reader: csv.Reader, names: [Text]) -> Row {
  if may_hide_row(reader.row, names.size) { fail BadRow { message: joined_rows } }
  if reader.row.size != names.size {
    cells = reader.row.size.with_noun("cell", "cells")
    fail BadRow { message: "it has {cells}, but the header has {names.size}" }
  }

  Row { sheet, reader, names }
}

pub fn Row.number(self) -> Int { @reader.row_number }

fn Row.cell(self, column: Str) -> Text {
  if @names.find_where(name => name == column) is some(at) {
    return standard_spelling(@reader.row[at])
  }

  if @sheet.is_optional(column) { "" } else { panic("only a sheet's own columns are asked for") }
}

pub fn Row.is_blank(self, column: Str) -> Bool { @cell(column).is_empty() }

// Reads a name or a number that identifies something. The result is safe to print.
pub fn Row.id(self, column: Str) -> Text {
  text = @cell(column)
  if text.is_empty() { fail BadRow { message: "{column} is blank" } }
  for char in text.chars {
    if char.is_unsafe_to_print() { fail BadRow { message: "{column} has a control character" } }
  }

  text
}

pub fn Row.pieces(self, column: Str, at_least: Pieces = 1) -> Pieces {
  text = @id(column)
  if text.parse_digits(10) is some(number)
      and Pieces.of(number) is some(pieces)
      and pieces >= at_least {
    return pieces
  }

  fail BadRow {
    message: "{column} is \"{text}\", but has to be a whole number from {at_least} to 999999999",
  }
}

pub fn Row.taka(self, column: Str) -> NonNegativeTaka {
  text = @id(column)
  if Taka.read(text) is some(taka) and NonNegativeTaka.of(taka) is some(amount) { return amount }

  fail BadRow {
    message: "{column} is \"{text}\", but has to be 0 or more taka, with up to 4 decimal places",
  }
}
