import ./factory { Draw, Factory, Job }
import ./model { Entry, Person }
import ./samples { full_sheet, payday_of, short_header }

fn disputes_of(payday: Payday) -> List<Text> {
  dispute_paragraphs(payday, corrections.suggest(payday, []))
}

test "each kind of dispute says why" {
  tickets = """
    1,A,101,10,25,,
    2,A,999,10,5,,
    3,A,101,30,5,,
    4,B,101,10,4,R1,
    5,C,101,10,3,R1,
    6,C,101,10,3,R9,
    7,C,101,20,20,,
    """
  payday = payday_of("101,P,20,10 20,", tickets, repairs: "R1,B,101,10,3,")
  expect disputes_of(payday).map(paragraph => Text(paragraph.lines()[0])) == [
    "Bundle 101, step 10: 25 pieces claimed, but 20 reached the step.",
    "Bundle 999, step 10: there's no such bundle.",
    "Bundle 101, step 30: the bundle doesn't need this step.",
    "Bundle 101, step 10, repair R1: 4 pieces claimed, but 3 authorized.",
    "Bundle 101, step 10, repair R1: this repair is for B, on bundle 101, step 10.",
    "Bundle 101, step 10, repair R9: no such repair was authorized.",
  ]
  expect full(payday).contains("6.00+\n+ Some held pieces match no record")
}

test "work that an earlier payday paid in full isn't listed again" {
  payday = payday_of("101,P,20,10 20,", "1,A,101,10,12,,12\n2,B,101,10,8,,8\n3,A,999,10,5,,5")
  expect disputes_of(payday).is_empty() and shared_and_repaired(payday).is_empty()
}

test "a payday with no tickets has a report" {
  expect full(payday_of("", "")).contains("DISPUTED TICKETS\nNone.\n")
}

test "a count that may be too small is shown with the unclaimed work" {
  expect full(payday_of("101,P,20,10,20", "7,A,101,10,2,,")).contains(
    "the final count\nSuggestion: on ticket 7 (row 2), pieces 20 would fill work that was done"
  )
}

// The lines under one of the report's titles, with one space between cells and no blank lines.
fn printed_under(title: Str, factory: Factory) -> List<Text> {
  lines = samples.squeezed(full(Payday.of(factory.files())))
  below = lines[(lines.find(title) else panic("the section is printed")) + 1..]
  end = below.find_where(line => line != "" and not line.bytes.any(c => c is 'a'..='z' | '0'..='9'))
  below[..end else below.size].filter(line => line != "" and line != "None.")
}

fn amount(poisha: Int) -> Text { model.taka(poisha).with_commas() }

// A row of earnings for these operators. Each one's money is rounded before it's added.
fn model_earnings(label: Str, people: [Person]) -> Text {
  all = people.flat_map(person => person.own)
  pay = people.sum(person => person.pay())
  held_worth =
    people.sum(person => model.poisha(person.own.sum(entry => entry.held * (entry.rate else 0))))
  mark = if all.any(entry => entry.held > 0 and entry.rate is none) { "+" } else { "" }
  held = "{all.sum(entry => entry.held)} {amount(held_worth)}{mark}"
  "{label} {model.sewn_of(all)} {model.repaired_of(all)} {amount(pay)} {held}"
}

// The model's pay knows nothing of suggestions, so this also shows that they change nobody's.
test "the earnings and their total match the model" (draw: Draw) {
  factory = draw.factory()
  people = model.by_operator(factory)
  total = model_earnings("Total", people)
  var expected = people.map(person => model_earnings(person.name, [person])) + [total]
  if total.ends_with("+") {
    expected.push("+ Some held pieces match no record, so they have no rate yet.")
  }

  expect printed_under("EARNINGS", factory)[1..] == expected
}

test "the accounts match the model, and are left out if there are none" (draw: Draw) {
  factory = draw.factory()
  expected = model.by_operator(factory).flat_map(person => person.account())
  if expected.is_empty() {
    expect not full(Payday.of(factory.files())).contains("ACCOUNTS")
  } else {
    expect printed_under("ACCOUNTS", factory) == expected
  }
}

fn claimed_by(group: [Entry]) -> Int { group.sum(entry => entry.paper.pieces) }

fn model_reason(factory: Factory, group: [Entry]) -> Text {
  job = group[0].paper.job
  if model.allowed(factory, job) is some((limit, _)) {
    claimed = claimed_by(group).with_noun("piece", "pieces")
    bound = if job.repair is none { "reached the step" } else { "authorized" }
    return "{claimed} claimed, but {limit} {bound}"
  }

  if job.repair is none {
    is_cut = factory.cuts.any(cut => cut.number == job.bundle)
    return if is_cut { "the bundle doesn't need this step" } else { "there's no such bundle" }
  }

  permit = factory.permits.first_where(each => each.job.repair == job.repair)
    else return "no such repair was authorized"
  "this repair is for {permit.job.operator}, on bundle {permit.job.bundle}, step {permit.job.step}"
}

test "every held piece is shown in a dispute, with the tickets that it competes with" (draw: Draw) {
  factory = draw.factory()
  var expected = List<Text>()
  for group in model.groups(factory) {
    if group.all(entry => entry.held == 0) { continue }
    expected.push("{model.heading(group[0].paper.job)} {model_reason(factory, group)}.")
    expected.push("Ticket Operator Row Pieces Paid before Paid now Held")
    for entry in group {
      paper = entry.paper
      counts = "{paper.pieces} {paper.paid} {entry.paid_now} {entry.held}"
      expected.push("{paper.spelling()} {paper.job.operator} {entry.row} {counts}")
    }

    for entry in group {
      if entry.paper.settle == "uphold" and entry.rate is not none {
        expected.push("Ticket {entry.paper.spelling()} (row {entry.row}) is upheld.")
      }
    }
  }

  expect without_suggestions(printed_under("DISPUTED TICKETS", factory)) == expected
}

fn without_suggestions(lines: [Text]) -> List<Text> {
  lines.filter(line => not line.starts_with("Suggestion: ") and not line.starts_with("Or: "))
}

test "each kind of suggestion says what it would fill" {
  bundles = "101,P,20,10,\n102,P,5,10,\n103,P,5,10,\n555,P,20,10,"
  tickets = "1,A,101,10,20,,\n2,B,101,10,5,,\n3,A,555,10,20,,\n4,C,555,10,3,,"
  printed = full(payday_of(bundles, tickets, repairs: "R1,C,555,10,3,"))
  expect printed.lines().filter(line => line.contains("would fill")) == [
    "  Suggestion: on ticket 2 (row 3), bundle 102 or 103 would fill an unclaimed step, though nothing shows that it's done.",
    "  Suggestion: on ticket 4 (row 5), repair R1 would fill an authorized repair.",
  ]
}

test "the unclaimed work and its worth match the model" (draw: Draw) {
  factory = draw.factory()
  printed = without_suggestions(printed_under("WORK DONE BUT NEVER CLAIMED", factory))
  expected = model.openings(factory).filter(each => each.sewn > 0)
  expect printed.size == if expected.is_empty() { 0 } else { expected.size + 1 }
  for at, each in expected {
    start = "{each.bundle} {each.step} {each.sewn} {amount(model.poisha(each.sewn * each.rate))}"
    rows = each.evidence.map(evidence => match evidence {
      :final_count => "{start} the final count"
      :later_step(step) => "{start} the tickets for step {step}"
      :rejects => "{start} the rejects"
    })

    expect rows.has(printed[at + 1])
  }
}

test "every row that isn't counted is listed as a repeat" (draw: Draw) {
  factory = draw.factory()
  var expected = List<Text>()
  for at, paper in factory.papers {
    counted = model.counted_at(factory, paper)
    if counted == at { continue }
    expected.push(
      "Ticket {paper.spelling()} ({paper.job.operator}): row {at + 2} repeats row {counted + 2}."
    )
  }

  expect printed_under("TICKETS ENTERED TWICE, COUNTED ONCE", factory) == expected
}

test "the shared bundles and repairs match the model" (draw: Draw) {
  factory = draw.factory()
  var expected = List<Text>()
  for group in model.groups(factory) {
    job = group[0].paper.job
    (limit, _) = model.allowed(factory, job) else continue
    if claimed_by(group) > limit or group.all(entry => entry.paid_now == 0) { continue }
    people = Set.of(group.map(entry => entry.paper.job.operator))
    if job.repair is none and people.size == 1 { continue }

    shares = group.map(entry => "{entry.paper.job.operator} {entry.paper.pieces}").join(" + ")
    expected.push("{model.heading(job)} {shares} of {limit.with_noun("piece", "pieces")}")
  }

  expect printed_under("SHARED BUNDLES AND REPAIRS, PAID IN FULL", factory) == expected
}

// Names the row that counts for a ticket, and its repeats.
fn rows_of(factory: Factory, counted_row: Int) -> Text {
  var rows = List<Text>()
  for at, paper in factory.papers {
    if model.counted_at(factory, paper) + 2 == counted_row { rows.push("{at + 2}") }
  }

  "{if rows.size == 1 { "row" } else { "rows" }} {rows.join(", ")}"
}

test "every suggestion and warning that's found is printed" (draw: Draw) {
  factory = draw.factory()
  payday = Payday.of(factory.files())
  found = corrections.suggest(payday, unclaimed.gaps(payday.records, payday.pools))
  for (title, suggestions) in [
    ("DISPUTED TICKETS", found.for_disputes.values().flat_map(each => each)),
    ("WORK DONE BUT NEVER CLAIMED", found.for_gaps),
  ] {
    printed = printed_under(title, factory).filter(line => line.contains(" would "))
    expect printed.size == suggestions.size
    for at, each in suggestions {
      change = "{each.field.name} {each.values.join(" or ")}"
      rows = rows_of(factory, each.ticket.row)
      expect printed[at].contains("ticket {each.ticket.number} ({rows}), {change} would")
    }
  }

  expect printed_under("RECORDS TO CHECK", factory) == checks.warnings(payday)
}

// Correcting only one of the rows would make two tickets of them.
test "a suggestion names every row that its ticket was entered in" {
  tickets = "1,A,101,10,15,,\n2,B,101,10,10,,\n2,B,101,10,10,,"
  expect full(payday_of("101,P,20,10,20\n102,P,10,10,10", tickets))
    .contains("on ticket 2 (rows 3, 4), bundle 102 would fill")
  expect full(payday_of("101,P,20,10,20", "7,A,101,10,2,,\n7,A,101,10,2,,2"))
    .contains("on ticket 7 (rows 2, 3), pieces 20 would fill")
}

test "a suggestion that would make a repeat says so, and doesn't promise to fill anything" {
  expect full(payday_of("101,P,20,10,20", "7,A,101,10,10,,\n7,A,110,10,10,,"))
    .contains("on ticket 7 (row 3), bundle 101 would make it a repeat of another row.")
  expect full(payday_of("101,P,40,10,40", "7,A,101,10,2,,\n7,A,101,10,20,,"))
    .contains("on ticket 7 (row 2), pieces 20 would make it a repeat of another row.")
}

test "a difference in money is listed, and neither paid nor taken back" {
  typed = """
    {short_header},paid_tk,paid_to
    1,A,41,20,20,,20,20.00,B
    2,B,41,10,20,,20,২০,b
    3,B,68,10,1001,,1001,1001,B
    4,B,55,10,20,,20,,
    5,B,900,10,20,,20,7.00,A
    """
  expect full(samples.two_style_payday(typed)) == """
    EARNINGS
    Operator  Sewn  Repaired  Pay Tk  Held pieces  Held Tk
    A            0         0    0.00            0     0.00
    B            0         0    0.00            0     0.00
    Total        0         0    0.00            0     0.00

    DISPUTED TICKETS
    None.

    WORK DONE BUT NEVER CLAIMED
    None.

    TICKETS ENTERED TWICE, COUNTED ONCE
    None.

    SHARED BUNDLES AND REPAIRS, PAID IN FULL
    None.

    RECORDS TO CHECK
    Ticket 1 (A, row 2): Tk 20.00 was paid, but its paid pieces are now worth Tk 40.00.
    Ticket 1 (A, row 2): it was paid to B.
    Ticket 3 (B, row 4): Tk 1,001.00 was paid, but its paid pieces are now worth Tk 1,126.125.

    """
}

test "a ruling releases the rival's pieces, and the overpayment stays listed" {
  typed = """
    {short_header},paid_tk,paid_to
    1,A,41,10,8,,8,10.00,A
    2,B,41,10,12,,8,8.00,B
    """
  expect full(samples.two_style_payday(typed)) == """
    EARNINGS
    Operator  Sewn  Repaired  Pay Tk  Held pieces  Held Tk
    A            0         0    0.00            0     0.00
    B            4         0    4.00            0     0.00
    Total        4         0    4.00            0     0.00

    DISPUTED TICKETS
    None.

    WORK DONE BUT NEVER CLAIMED
    None.

    TICKETS ENTERED TWICE, COUNTED ONCE
    None.

    SHARED BUNDLES AND REPAIRS, PAID IN FULL
    Bundle 41, step 10: A 8 + B 12 of 20 pieces

    RECORDS TO CHECK
    Ticket 1 (A, row 2): Tk 10.00 was paid, but its paid pieces are now worth Tk 8.00.

    """
}

test "a report on numbers that differ only in leading zeros" {
  typed = """
    {short_header}
    007,A,41,10,10,,10
    7,A,41,10,10,,
    08,B,41,10,5,,5
    8,B,55,10,6,,
    """
  expect full(samples.two_style_payday(typed)) == """
    EARNINGS
    Operator  Sewn  Repaired  Pay Tk  Held pieces  Held Tk
    A            0         0    0.00            0     0.00
    B            6         0    6.00            0     0.00
    Total        6         0    6.00            0     0.00

    DISPUTED TICKETS
    None.

    WORK DONE BUT NEVER CLAIMED
    None.

    TICKETS ENTERED TWICE, COUNTED ONCE
    Ticket 7 (A): row 3 repeats row 2.

    SHARED BUNDLES AND REPAIRS, PAID IN FULL
    None.

    RECORDS TO CHECK
    Ticket 08 has different details in rows 4, 5. Each was taken as a ticket.

    """
}

test "paid repeats are listed among the other payments, by row" {
  typed = """
    {short_header},paid_tk,paid_to
    7,A,41,10,10,,10,10.00,A
    7,A,41,10,10,,10,20.00,B
    9,A,55,10,20,,20,20.00,C
    7,A,41,10,10,,0,4.00,A
    """
  expect full(samples.two_style_payday(typed)) == """
    EARNINGS
    Operator  Sewn  Repaired  Pay Tk  Held pieces  Held Tk
    A            0         0    0.00            0     0.00
    Total        0         0    0.00            0     0.00

    DISPUTED TICKETS
    None.

    WORK DONE BUT NEVER CLAIMED
    None.

    TICKETS ENTERED TWICE, COUNTED ONCE
    Ticket 7 (A): row 3 repeats row 2.
    Ticket 7 (A): row 5 repeats row 2.

    SHARED BUNDLES AND REPAIRS, PAID IN FULL
    None.

    RECORDS TO CHECK
    Ticket 7 (A, row 3): this repeat shows a payment, so it may have been paid twice.
    Ticket 9 (A, row 4): it was paid to C.
    Ticket 7 (A, row 5): this repeat shows a payment, so it may have been paid twice.

    """
}

test "a cancelled ticket makes no dispute, evidence or warning, but its repeat is still one" {
  rows = """
    1,A,41,20,20,,20,35.00,B,cancel
    01,A,41,20,20,,,,,
    1,C,55,10,20,,,,,
    2,A,55,10,20,,,,,cancel
    """
  expect full(samples.two_style_payday(full_sheet(rows))) == """
    EARNINGS
    Operator  Sewn  Repaired  Pay Tk  Held pieces  Held Tk
    A            0         0    0.00            0     0.00
    B            0         0    0.00            0     0.00
    C           20         0   20.00            0     0.00
    Total       20         0   20.00            0     0.00

    ACCOUNTS
    A: earned Tk 0.00, owed Tk 0.00, adjusted by Tk +0.00, still owes Tk 0.00.
      Ticket 1 (row 2): Tk +0.00, cancelled
      Ticket 2 (row 5): Tk +0.00, cancelled
    B: earned Tk 0.00, owed Tk 0.00, adjusted by Tk +0.00, still owes Tk 35.00.
      Ticket 1 (row 2): Tk -35.00, cancelled

    DISPUTED TICKETS
    None.

    WORK DONE BUT NEVER CLAIMED
    None.

    TICKETS ENTERED TWICE, COUNTED ONCE
    Ticket 01 (A): row 3 repeats row 2.

    SHARED BUNDLES AND REPAIRS, PAID IN FULL
    None.

    RECORDS TO CHECK
    None.

    """
}

test "a suggestion that would make a repeat of a cancelled ticket says so" {
  rows = "7,A,41,10,20,,,,,cancel\n7,A,14,10,20,,,,,"
  expect full(samples.two_style_payday(full_sheet(rows)))
    .contains("on ticket 7 (row 3), bundle 41 would make it a repeat of another row.")
}

test "a correction waits for a rate and for its step's paid pieces to fit, but not for a dispute" {
  rows = """
    1,A,41,20,20,,20,20.00,A,yes
    2,B,41,20,20,,20,40.00,B,
    3,C,55,10,12,,10,5.00,C,yes
    4,D,55,10,10,,8,4.00,D,
    5,B,900,10,20,,20,20.00,B,yes
    """
  expect full(samples.two_style_payday(full_sheet(rows))) == """
    EARNINGS
    Operator  Sewn  Repaired  Pay Tk  Held pieces  Held Tk
    A            0         0    0.00            0     0.00
    B            0         0    0.00            0     0.00
    C            0         0    5.00            2     2.00
    D            0         0    0.00            2     2.00
    Total        0         0    5.00            4     4.00

    ACCOUNTS
    C: earned Tk 0.00, owed Tk 0.00, adjusted by Tk +5.00, still owes Tk 0.00.
      Ticket 3 (row 4): Tk +5.00

    DISPUTED TICKETS
    Bundle 55, step 10: 22 pieces claimed, but 20 reached the step.
      Ticket  Operator  Row  Pieces  Paid before  Paid now  Held
      3       C           4      12           10         0     2
      4       D           5      10            8         0     2

    WORK DONE BUT NEVER CLAIMED
    Bundle  Step  Pieces  Worth Tk  Shown by
    41      10        20     20.00  the tickets for step 20

    TICKETS ENTERED TWICE, COUNTED ONCE
    None.

    SHARED BUNDLES AND REPAIRS, PAID IN FULL
    None.

    RECORDS TO CHECK
    Bundle 41, step 20: earlier paydays paid for 40, but the records now allow 20.
    Ticket 1 (A, row 2): Tk 20.00 was paid, but its paid pieces are now worth Tk 40.00.
    Ticket 1 (A, row 2): it can't be settled yet.
    Ticket 4 (D, row 5): Tk 4.00 was paid, but its paid pieces are now worth Tk 8.00.
    Ticket 5 (B, row 6): it can't be settled yet.

    """
}

test "every upheld ticket is listed, even if it's already paid or doesn't fit" {
  rows = "07,A,41,10,12,,,,,uphold\n2,C,41,10,1,,,,,\n3,B,41,10,10,,10,,,uphold"
  expect disputes_of(samples.two_style_payday(full_sheet(rows))).join("") == """
    Bundle 41, step 10: 23 pieces claimed, but 20 reached the step.
      Ticket  Operator  Row  Pieces  Paid before  Paid now  Held
      07      A           2      12            0        10     2
      2       C           3       1            0         0     1
      3       B           4      10           10         0     0
      Ticket 07 (row 2) is upheld.
      Ticket 3 (row 4) is upheld.

    """
}
