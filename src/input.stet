// Turns the CSV files into records, tickets and debts.
import unicode
import ./accounts { Debt }
import ./bundles { Bundle }
import ./money { Rate }
import ./records { Records, Repair }
import ./repeats
import ./sheets { BadRow, Mistake, Row, each_row }
import ./tickets { Mark, Pieces, Ticket }

// The text of each file.
pub data Files {
  rates: Text,
  bundles: Text,
  rejects: Text,
  repairs: Text,
  tickets: Text,
  debts: Text? = none,
}

// The rate for each style and step.
type Rates = Map<(Text, Text), Rate>

// Stops at the first file that has a mistake, since the later ones refer to it.
pub fn read_records(files: Files) -> Records {
  var rates = Rates(), records = Records {}
  each_row(:rates, files.rates, row => add_rate(edit rates, row))
  each_row(:bundles, files.bundles, row => add_bundle(edit records, rates, row))
  each_row(:rejects, files.rejects, row => add_reject(edit records, row))
  each_row(:repairs, files.repairs, row => add_repair(edit records, row))
  records
}

// A ticket for work that the records don't have is a dispute and not a mistake, so it's read too.
pub fn read_tickets(text: Str) -> List<Ticket> {
  var tickets = List<Ticket>()
  var mistakes = sheets.mistakes_in(:tickets, text, row => tickets.push(read_ticket(row)))
  for repeat in repeats.marked(tickets) {
    problem = "it repeats row {repeat.counted_row}, so settle has to be blank"
    mistakes.push(Mistake.in_row(repeat.ticket.row, problem))
  }

  sheets.refuse_any(:tickets, mistakes)
  tickets
}

pub fn read_debts(file: Text?) -> List<Debt> {
  text = file else return []
  var debts = List<Debt>()
  each_row(:debts, text, row => {
    debts.push(Debt { operator: row.id("operator"), owed: row.taka("owed") })
  })

  debts
}

fn add_rate(edit rates: Rates, row: Row) {
  style = row.id("style")
  step = row.id("step")
  if rates.has((style, step)) {
    fail BadRow { message: "style {style} already has a rate for step {step}" }
  }

  rates[(style, step)] = row.taka("rate")
}

fn add_bundle(edit records: Records, rates: Rates, row: Row) {
  number = row.id("bundle")
  if records.bundles.has(number) { fail BadRow { message: "bundle {number} is listed twice" } }

  style = row.id("style")
  steps = row.id("steps")
  var route = List<(Text, Rate)>()
  for code in unicode.words(steps) {
    rate = rates.get((style, code))
      else fail BadRow { message: "style {style} has no rate for step {code}" }
    if route.any(((earlier, _)) => earlier == code) {
      fail BadRow { message: "step {code} is listed twice" }
    }

    route.push((code, rate))
  }

  final_count: Pieces? = if row.is_blank("final") { none } else { row.pieces("final", at_least: 0) }
  records.bundles[number] = Bundle.new(number, row.pieces("pieces"), route, final_count)
}

fn add_reject(edit records: Records, row: Row) {
  number = row.id("bundle")
  edit bundle = records.bundles.get(number) else fail no_bundle(number)
  after = row.id("after")
  position = bundle.position(after)
  is_unsewn = after == "CUTTING"
  if position is none and not is_unsewn { fail no_step(number, after) }
  if position is not none and is_unsewn {
    fail BadRow {
      message: "cutting means never sewn, so bundle {number}'s step CUTTING needs another name",
    }
  }

  if not bundle.reject(position, row.pieces("pieces")) {
    fail BadRow { message: "bundle {number} has more rejects than its {bundle.cut} pieces" }
  }
}

fn add_repair(edit records: Records, row: Row) {
  number = row.id("repair")
  if records.repairs.has(number) { fail BadRow { message: "repair {number} is listed twice" } }

  bundle_number = row.id("bundle")
  bundle = records.bundles.get(bundle_number) else fail no_bundle(bundle_number)
  step = row.id("step")
  position = bundle.position(step) else fail no_step(bundle_number, step)
  records.repairs[number] = Repair {
    operator: row.id("operator"),
    bundle: bundle_number,
    step,
    pieces: row.pieces("pieces"),
    rate: if row.is_blank("rate") { bundle.steps[position].rate } else { row.taka("rate") },
  }
}

fn read_ticket(row: Row) -> Ticket {
  pieces = row.pieces("pieces")
  paid_before = if row.is_blank("paid") { 0 } else { row.pieces("paid", at_least: 0) }
  if paid_before > pieces {
    fail BadRow { message: "paid is more than pieces; lower paid, and leave paid_tk as it is" }
  }

  mark = read_mark(row)
  if mark is some(:yes | :cancel) and paid_before > 0 and row.is_blank("paid_tk") {
    fail BadRow { message: "settle needs paid_tk, since paid is above 0" }
  }

  Ticket {
    row: row.number(),
    number: row.id("ticket"),
    operator: row.id("operator"),
    bundle: row.id("bundle"),
    step: row.id("step"),
    pieces,
    repair: if row.is_blank("repair") { none } else { row.id("repair") },
    paid_before,
    paid_tk: if row.is_blank("paid_tk") { none } else { row.taka("paid_tk") },
    paid_to: if row.is_blank("paid_to") { none } else { row.id("paid_to") },
    mark,
  }
}

fn read_mark(row: Row) -> Mark? {
  if row.is_blank("settle") { return none }
  text = row.id("settle")
  Mark.from_name(text.lower_ascii())
    else fail BadRow { message: "settle is \"{text}\", but has to be yes, cancel, uphold or blank" }
}

fn no_bundle(number: Str) -> BadRow { BadRow { message: "there's no bundle {number}" } }

fn no_step(bundle: Str, step: Str) -> BadRow {
  BadRow { message: "bundle {bundle} has no step {step}" }
}
