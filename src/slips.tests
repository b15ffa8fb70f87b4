import ./factory { Draw }
import ./model { Entry, exact }
import ./samples { full_sheet, payday_of }

test "a slip has each ticket that wasn't already paid" {
  tickets = """
    1,A,101,10,20,,20
    2,A,101,20,12,,
    3,B,101,20,10,,
    4,A,101,30,3,,
    5,A,101,10,2,R1,
    6,A,999,10,5,,
    """
  payday = payday_of("101,P,20,10 20 30,", tickets, repairs: "R1,A,101,10,2,2.5")
  expect slip(payday, "C") is none
  expect slip(payday, "A") == """
    PAY SLIP FOR A
    Ticket  Bundle  Step  Repair  Paid now  Held  Rate Tk  Pay Tk
    2       101     20                  10     2     2.00   20.00
    4       101     30                   3     0    0.375   1.125
    5       101     10    R1             2     0     2.50    5.00
    6       999     10                   0     5
    To pay, to the nearest poisha: Tk 26.13

    """
}

test "a slip has the tickets that an earlier payday paid in part" {
  payday = payday_of("101,P,20,10 20,", "1,A,101,20,12,,10\n2,A,101,10,22,,20")
  expect slip(payday, "A") == """
    PAY SLIP FOR A
    Ticket  Bundle  Step  Repair  Paid now  Held  Rate Tk  Pay Tk
    1       101     20                   2     0     2.00    4.00
    2       101     10                   0     2     1.00    0.00
    To pay, to the nearest poisha: Tk 4.00

    """
}

fn model_row(entry: Entry) -> Text {
  job = entry.paper.job
  repair = job.repair.map(number => " {number}") else ""
  amounts = entry.rate.map(rate => " {exact(rate)} {exact(rate * entry.paid_now)}") else ""
  "{entry.paper.spelling()} {job.bundle} {job.step}{repair} {entry.paid_now} {entry.held}{amounts}"
}

test "each slip matches the model" (draw: Draw) {
  factory = draw.factory()
  payday = Payday.of(factory.files())
  for person in model.by_operator(factory) {
    printed = samples.squeezed(slip(payday, person.name) else "")
    expect printed[0] == "PAY SLIP FOR {person.name}"
    expect printed[2..]
      == person.own.filter(entry => entry.paid_now + entry.held > 0).map(entry => model_row(entry))
        + person.account()
        + ["To pay, to the nearest poisha: Tk {model.taka(person.pay()).with_commas()}"]
  }
}

// The amount that ends a line, or an account's adjustment. A row with no rate ends in a count, and
// pays nothing.
fn last_amount(line: Str) -> Int {
  last = line.cut_text(", still owes").0.words().last() else ""
  if not last.has('.') { return 0 }
  (money.Taka.read(last.replace(",", "").trim_prefix("+")) else panic("this is an amount")).units
}

test "an operator who adds up their slip gets the sum under it" (draw: Draw) {
  payday = Payday.of(draw.factory().files())
  for operator in factory.people {
    printed = slip(payday, operator) else continue

    // An account's indented lines only explain its adjustment.
    amounts =
      printed.lines().filter(line => not line.starts_with("  ")).map(line => last_amount(line))
    sum = amounts[amounts.size - 1]
    expect -50 < sum - amounts[..amounts.size - 1].sum() <= 50
  }
}

test "a slip has its account just before the sum" {
  rows = """
    1,A,41,10,8,,8,10.00,A,yes
    2,A,55,10,20,,,,,cancel
    3,A,68,10,9,,4,4.125,A,yes
    4,B,900,10,5,,5,1.00,A,cancel
    5,A,41,20,8,,,,,
    """
  expect slip(samples.two_style_payday(full_sheet(rows)), "A") == """
    PAY SLIP FOR A
    Ticket  Bundle  Step  Repair  Paid now  Held  Rate Tk  Pay Tk
    3       68      10                   5     0    1.125   5.625
    5       41      20                   8     0     2.00   16.00
    A: earned Tk 21.625, owed Tk 0.00, adjusted by Tk -2.625, still owes Tk 0.00.
      Ticket 1 (row 2): Tk -2.00
      Ticket 2 (row 3): Tk +0.00, cancelled
      Ticket 3 (row 4): Tk +0.375
      Ticket 4 (row 5): Tk -1.00, cancelled
    To pay, to the nearest poisha: Tk 19.00

    """
}
