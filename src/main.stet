// piecework FOLDER [--csv pay|tickets|debts | --operator ID]
//
// Reads a payday's files from the folder, and prints the reconciliation. It changes no file.
import cli
import io
import ./exports
import ./input { Files }
import ./money
import ./payday { Payday }
import ./report
import ./sheets { Sheet }
import ./slips
import ./spelling

// Reconciles piecework tickets with bundles. FOLDER has rates.csv, bundles.csv, rejects.csv,
// repairs.csv and tickets.csv, and may have debts.csv.
data Options {
  folder: cli.File,
  csv: Export?,     // print the payroll, or the next tickets.csv or debts.csv, and no report
  operator: Text?,  // print one operator's pay slip in place of the report
} where csv is none or operator is none, "give only one of --csv and --operator"

type Export = pay | tickets | debts

Options is cli.Cli {
  folder as "FOLDER", csv as "--csv", operator as "--operator ID"
}

data UnknownOperator { operator: Text }
data MisnamedFile { name: Text, sheet: Sheet }

const bad_input: u8 = 2
const output_lost: u8 = 3

fn read_sheet(folder: Path, sheet: Sheet) -> Text { io.read_text("{folder}/{sheet.file_name()}") }

fn read_optional_sheet(folder: Path, sheet: Sheet) -> Text? {
  read_sheet(folder, sheet) catch io.Error { reason: :missing, .. } {
    refuse_other_capitals(folder, sheet)
    return none
  }
}

fn refuse_other_capitals(folder: Path, sheet: Sheet) {
  expected = sheet.file_name()
  for entry in io.list(folder) {
    if entry.name == expected or entry.stat.kind is :folder { continue }
    if entry.name.lower_ascii() == expected { fail MisnamedFile { name: entry.name, sheet } }
  }
}

fn read_files(folder: Path) -> Files {
  Files {
    rates: read_sheet(folder, :rates),
    bundles: read_sheet(folder, :bundles),
    rejects: read_sheet(folder, :rejects),
    repairs: read_sheet(folder, :repairs),
    tickets: read_sheet(folder, :tickets),
    debts: read_optional_sheet(folder, :debts),
  }
}

fn output_for(options: Options) -> Text {
  files = read_files(options.folder.path())
  payday = Payday.of(files)
  if options.operator is some(typed) {
    operator = spelling.standard_spelling(typed)
    return slips.slip(payday, operator) else fail UnknownOperator { operator }
  }

  match options.csv {
    none => report.full(payday)
    some(:pay) => exports.pay_sheet(payday)
    some(:tickets) => exports.carried_tickets(payday, files.tickets)
    some(:debts) => exports.carried_debts(payday)
  }
}

fn complain(message: Str) { io.print_error("piecework: {message}") }

fn main() -> u8 {
  options = cli.read<Options>("piecework") catch e { return cli.report(e) }
  output = output_for(options) catch e {
    match e {
      io.Error(problem) => complain("{problem.unquoted()}")
      sheets.BadSheet(bad) => for message in bad.messages {
        complain("{bad.sheet.file_name()}, {message}")
      }
      MisnamedFile(file) =>
        complain("{file.name} isn't read under that name, so rename it {file.sheet.file_name()}")
      UnknownOperator(unknown) => complain("operator {unknown.operator} has no tickets")
      money.TooMuchMoney(_) =>
        complain("an amount is too large to add up, so check the rates and pieces")
    }

    return bad_input
  }

  io.with_stdout(print => print(output)) catch e {
    complain("the output is incomplete: {e}")
    return output_lost
  }

  0
}
