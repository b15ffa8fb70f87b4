import csv
import ./exports
import ./factory { Draw }
import ./payday { Payday }
import ./report
import ./samples { full_header, short_header }
import ./tickets { Work }

fn files(rates: Str = "", bundles: Str = "", rejects: Str = "", repairs: Str = "") -> Files {
  Files {
    rates: "style,step,rate\nPolo,10,1\nPolo,20,2\nTee,10,0.5\n{rates}",
    bundles: "bundle,style,pieces,steps,final\n101,Polo,20,20 10,\n102,Tee,30,10,0\n{bundles}",
    rejects: "bundle,after,pieces\n{rejects}",
    repairs: "repair,operator,bundle,step,pieces,rate\n{repairs}",
    tickets: "",
  }
}

fn mistakes(given: Files) -> List<Text> {
  _ = read_records(given) catch e { return e.messages }
  []
}

test "a bundle has its own order of steps, and its style's rates" {
  records = read_records(files(rejects: "101,20,1\n101,cutting,2\n101,20,3"))
  expect records.allowance(Work { bundle: "101", step: "20" }) == :allowed(18, 2)
  expect records.allowance(Work { bundle: "101", step: "10" }) == :allowed(14, 1)
  expect records.allowance(Work { bundle: "102", step: "10" }) == :allowed(30, 0.5)
  expect records.bundles["101"].final_count is none and records.bundles["102"].final_count == 0
}

test "a repair pays the step's rate unless it has its own" {
  records = read_records(files(repairs: "R1,A,101,20,3,\nR2,A,101,20,3,0"))
  expect records.repairs["R1"]
    == Repair { operator: "A", bundle: "101", step: "20", pieces: 3, rate: 2 }
  expect records.repairs["R2"].rate == 0
}

test "records that contradict each other are refused" {
  expect mistakes(files(rates: "polo,10,3")) == ["row 5: style POLO already has a rate for step 10"]
  expect mistakes(files(bundles: "101,Tee,5,10,\n103,Tee,5,10 20,\n104,Tee,5,10 10,\n105,Tee,5,,"))
    == [
      "row 4: bundle 101 is listed twice",
      "row 5: style TEE has no rate for step 20",
      "row 6: step 10 is listed twice",
      "row 7: steps is blank",
    ]
  expect mistakes(files(rejects: "9,10,1\n102,20,1\n101,10,20\n101,20,1")) == [
    "row 2: there's no bundle 9",
    "row 3: bundle 102 has no step 20",
    "row 5: bundle 101 has more rejects than its 20 pieces",
  ]
  expect mistakes(files(repairs: "R1,A,101,10,1,\nr1,B,101,10,1,\nR2,A,9,10,1,\nR3,A,102,20,1,"))
    == [
      "row 3: repair R1 is listed twice",
      "row 4: there's no bundle 9",
      "row 5: bundle 102 has no step 20",
    ]
}

test "tickets are read with their rows" {
  header = "{short_header}\n"
  plain = Ticket { row: 2, number: "7", operator: "A", bundle: "9", step: "10", pieces: 5 }
  expect read_tickets("{header}7,a,9,10,5,,\n\n7,a,9,10,5,r1,4")
    == [plain, Ticket { ..plain, row: 4, repair: "R1", paid_before: 4 }]
  expect read_tickets("{header}7,A,9,10,5,,6") fails sheets.BadSheet {
    messages: ["row 2: paid is more than pieces; lower paid, and leave paid_tk as it is"],
    ..,
  }
}

test "only final and paid may be 0" {
  message = `pieces is "0", but has to be a whole number from 1 to 999999999`
  expect mistakes(files(bundles: "103,Tee,0,10,")) == ["row 4: {message}"]
  expect mistakes(files(rejects: "101,10,0")) == ["row 2: {message}"]
  expect mistakes(files(repairs: "R1,A,101,10,0,")) == ["row 2: {message}"]
  expect read_tickets("{short_header}\n7,A,9,10,0,,") fails sheets.BadSheet { .. }
  expect read_tickets("{short_header}\n7,A,9,10,5,,0")[0].paid_before == 0
}

test "leading zeros make a different number" {
  records = read_records(files(bundles: "0101,Tee,5,10,\n00101,Tee,7,10,"))
  expect records.bundles.keys() == ["101", "102", "0101", "00101"]
  expect read_tickets("{short_header}\n7,A,007,10,5,,")[0].bundle == "007"
}

// If `paid` were taken as blank, or read from one column and carried in another, it would pay
// twice.
test "a paid column that's misspelled or doubled stops the run" {
  header = each(short_header.replace("paid", "payed"), "{short_header},Paid")
  expect read_tickets(header) fails sheets.BadSheet { .. }
}

test "every file needs each of its columns, even with no rows" {
  given = Files { ..files(), tickets: short_header }
  headers = [given.rates, given.bundles, given.rejects, given.repairs, given.tickets].map(
    text => Text(text.lines()[0])
  )
  for at, header in headers {
    for column in header.split(',') {
      rest = header.split(',').filter(name => name != column).join(",")
      expect each_row(sheets.Sheet.all[at], rest, _ => {}) fails sheets.BadSheet { .. }
    }
  }
}

// Thread cutting comes last, so the two readings differ by the pay for every step.
test "a reject after cutting is refused if its bundle has a step of that name" {
  given = files(
    rates: "Tee,cutting,0.1",
    bundles: "103,Tee,20,10 cutting,",
    rejects: "103,cutting,5\n103,10,1\n102,cutting,5",
  )
  expect mistakes(given)
    == ["row 2: cutting means never sewn, so bundle 103's step CUTTING needs another name"]
}

// The number of steps that a reject's pieces went through, by each way to read its `after`.
fn readings(route: [Text], after: Str) -> List<Int> {
  var found = List<Int>()
  if after == "cutting" { found.push(0) }
  if route.find(after) is some(position) { found.push(position + 1) }
  found
}

test "a reject is taken just if it has one meaning, and then comes off just the later steps" {
  names: List<Text> = ["10", "hem", "0", "cut", "cutting", "final"]
  route = Set.of([each(names), each(names), each(names)]).keys()
  after = each(names)
  given = files(
    rates: names.map(name => "Shirt,{name},1").join("\n"),
    bundles: "103,Shirt,20,{route.join(" ")},",
    rejects: "103,{after},5",
  )

  [sewn_steps] = readings(route, after) else {
    expect mistakes(given).size == 1
    return
  }

  records = read_records(given)
  for position, step in route {
    reached = records.allowance(Work { bundle: "103", step: step.upper_ascii() }).pieces()
    expect reached == if position < sewn_steps { 20 } else { 15 }
  }
}

fn payments(columns: Str, cells: Str) -> List<(money.Taka?, Text?)> {
  read_tickets("{short_header}{columns}\n7,A,9,10,5,,5{cells}")
    .map(each => (each.paid_tk, each.paid_to))
}

test "paid_tk is read like a rate and paid_to like a name, and a missing column is blank" {
  expect payments(",paid_tk,paid_to", ",১১.১২৫, op  ৭") == [(11.125, "OP 7")]
  expect payments(", Paid_To", ",b") == [(none, "B")]
  expect payments(",PAID_TK", ",0") == [(0, none)]
  expect payments(",paid_to,paid_tk", ", ,\u{200b}") == [(none, none)]
}

fn ticket_mistakes(text: Str) -> List<Text> {
  _ = read_tickets(text) catch e { return e.messages }
  []
}

test "a doubled paid_tk, paid_to or settle stops the run" {
  column = each("paid_tk", "paid_to", "settle")
  expect ticket_mistakes("{column},{short_header},{column.upper_ascii()}")
    == ["row 1: there's more than one column named {column}"]
}

test "a bad paid_tk or paid_to makes a bad row" {
  amount = each("-20", "0.12345", "1,001.00", "TK 5", "9999999999999999")
  rows = "7,A,9,10,5,,,\"{amount}\",A\n8,A,9,10,5,,,1,A\u{1b}B"
  expect ticket_mistakes("{short_header},paid_tk,paid_to\n{rows}") == [
    "row 2: paid_tk is \"{amount}\", but has to be 0 or more taka, with up to 4 decimal places",
    "row 3: paid_to has a control character",
  ]
}

const header_without_paid_to = "{short_header},paid_tk,settle"

test "a mark is read in any case, and needs no paid_tk if nothing was paid" {
  rows = "1,A,9,10,5,,5,0, Yes\n2,A,9,10,5,,0,,CANCEL\n3,A,9,10,5,,,,yes\n4,A,9,10,5,,5,, "
  expect read_tickets("{header_without_paid_to}\n{rows}").map(each => each.mark)
    == [:yes, :cancel, :yes, none]
}

test "every bad mark is listed among the other bad rows, in order" {
  typed = """
    {header_without_paid_to}
    7,A,9,10,5,,,,yes
    1,A,9,10,5,,,,no
    007,A,9,10,5,,5,5,
    2,A,9,10,5,,5,,yes
    7,A,9,10,5,,5,5,cancel
    3,,9,10,5,,,,
    4,A,9,10,5,,1,,cancel
    5,A"B,9,10,5,,,,
    """
  expect ticket_mistakes(typed) == [
    "row 2: it repeats row 4, so settle has to be blank",
    `row 3: settle is "NO", but has to be yes, cancel, uphold or blank`,
    "row 5: settle needs paid_tk, since paid is above 0",
    "row 6: it repeats row 4, so settle has to be blank",
    "row 7: operator is blank",
    "row 8: settle needs paid_tk, since paid is above 0",
    "line 9: {csv.ErrorKind.bare_quote.message()}",
  ]
}

test "the row that counts may have a mark, whatever repeats it or shares its number" {
  rows = "7,A,9,10,5,,,,\n07,A,9,10,5,,5,5,cancel\n7,A,9,10,5,,5,5,\n7,B,9,10,5,,,,yes"
  expect ticket_mistakes("{header_without_paid_to}\n{rows}").is_empty()
}

test "uphold needs no paid_tk, but is still refused on a repeat" {
  expect read_tickets("{header_without_paid_to}\n1,A,41,10,12,,10,,Uphold")[0].mark == :uphold

  rows = "1,A,41,10,12,,,,\n2,B,41,10,10,,,,\n01,A,41,10,12,,,,uphold"
  expect ticket_mistakes("{header_without_paid_to}\n{rows}")
    == ["row 4: it repeats row 2, so settle has to be blank"]
}

test "no slip in any heading of tickets.csv changes a ticket without stopping the run" {
  columns = full_header.split(',').map(name => Text(name))
  row = "7,A,9,10,5,R1,3,2.50,B,cancel"
  meant = read_tickets("{columns.join(",")}\n{row}")
  at = each(0..columns.size)
  is_plain = each(true, false)
  for slip in samples.slips_of(columns[at], ["e", "K", "o", "_", " ", "-", "1", "ক"]) {
    var headings = copy columns
    headings[at] = if is_plain { slip } else { "\u{200c}{slip.upper_ascii()}\u{200e}" }
    found = read_tickets("{headings.join(",")}\n{row}") catch _ { continue }
    expect found == meant
  }
}

test "each heading that resembles an optional column is listed, even if that column is there" {
  expect ticket_mistakes("{header_without_paid_to}, Settled,paid_t,paid to,paid_ot") == [
    `row 1: the heading "settled" resembles settle, so correct or rename it`,
    `row 1: the heading "paid_t" resembles paid_tk and paid_to, so correct or rename it`,
    `row 1: the heading "paid to" resembles paid_to, so correct or rename it`,
    `row 1: the heading "paid_ot" resembles paid_to, so correct or rename it`,
  ]
}

test "worse slips, slips from a column that has to be there, and other files' headings are ignored" {
  expect ticket_mistakes("{short_header},setel,paid_by,paid_,steps,tickets,").is_empty()
  expect read_debts("operator,owed,setle,paid_t").is_empty()
}

test "a damaged file is refused or reported, and never crashes" (
  draw: Draw,
  which: Int,
  position: u16,
  typed: Char?,
) {
  given = draw.factory().files()
  var texts: List<Text> = [
    given.rates,
    given.bundles,
    given.rejects,
    given.repairs,
    given.tickets,
    given.debts else "",
  ]
  edit text = texts[which.floor_mod(6)]
  at = Int(position) % text.size
  text = if typed is some(char) { "{text[..at]}{char}{text[at + 1..]}" } else { Text(text[..at]) }

  damaged = Files {
    rates: texts[0],
    bundles: texts[1],
    rejects: texts[2],
    repairs: texts[3],
    tickets: texts[4],
    debts: texts[5],
  }

  payday = Payday.of(damaged) catch _ { return }
  expect report.full(payday).starts_with("EARNINGS\n")
  expect read_tickets(exports.carried_tickets(payday, damaged.tickets)).size
    == payday.lines.size + payday.cancelled.size
}
