import ./exports
import ./factory { Draw, Factory, Paper }
import ./input { Files }
import ./mixed_payments { expect_stops_as_modeled }
import ./model
import ./samples { payday_of, short_header }

test "a final count has to agree with the rejects" {
  bundles = "101,P,20,10,18\n102,P,20,10,17\n103,P,20,10,21\n104,P,20,10,"
  expect warnings(payday_of(bundles, "", rejects: "101,10,2\n102,cutting,1")) == [
    "Bundle 102: 20 cut and 1 rejected should leave 19, but the final count is 17.",
    "Bundle 103: 20 cut and 0 rejected should leave 20, but the final count is 21.",
  ]
}

test "one number on different tickets" {
  expect warnings(payday_of("101,P,20,10,", "7,A,101,10,12,,\n7,B,101,10,8,,\n7,B,101,10,8,,"))
    == ["Ticket 7 has different details in rows 2, 3. Each was taken as a ticket."]
}

test "a repair of more pieces than there were" {
  expect warnings(payday_of("101,P,20,10,", "", repairs: "R1,A,101,10,20,\nR2,A,101,10,21,"))
    == ["Repair R2 authorizes 21, but only 20 reached its step."]
}

test "a reject that's recorded after payday" {
  tickets = "1,A,101,10,20,,20\n2,B,101,20,20,,20"
  expect warnings(payday_of("101,P,20,10 20,", tickets, rejects: "101,10,2"))
    == ["Bundle 101, step 20: earlier paydays paid for 20, but the records now allow 18."]
}

test "overpaid pieces are added up over a step's tickets, and over a repair's" {
  tickets = "1,A,101,20,12,,12\n2,B,101,20,8,,7\n3,C,101,10,2,R1,2\n4,C,101,10,2,R1,2"
  payday = payday_of("101,P,20,10 20,", tickets, rejects: "101,10,2", repairs: "R1,C,101,10,3,")
  expect warnings(payday) == [
    "Bundle 101, step 20: earlier paydays paid for 19, but the records now allow 18.",
    "Bundle 101, step 10, repair R1: earlier paydays paid for 4, but the records now allow 3.",
  ]
}

test "a repair is compared with the pieces that reached its own step" {
  repairs = "R1,A,101,10,19,\nR2,A,101,20,19,"
  expect warnings(payday_of("101,P,20,10 20,", "", rejects: "101,10,2", repairs: repairs))
    == ["Repair R2 authorizes 19, but only 18 reached its step."]
}

test "a removed bundle's paid tickets, and claims that are only held, aren't overpayments" {
  expect warnings(payday_of("101,P,20,10,", "1,A,999,10,20,,20\n2,B,101,10,25,,20")).is_empty()
}

test "a final count of 0 is a count, and a number may be on any number of tickets" {
  tickets = "7,A,101,10,1,,\n7,B,101,10,1,,\n7,C,101,10,1,,"
  expect warnings(payday_of("101,P,20,10,0", tickets)) == [
    "Ticket 7 has different details in rows 2, 3, 4. Each was taken as a ticket.",
    "Bundle 101: 20 cut and 0 rejected should leave 20, but the final count is 0.",
  ]
}

test "pieces that were paid for work that the records no longer allow at all" {
  tickets = "1,A,101,10,3,R1,3\n2,B,101,10,3,R1,\n3,A,101,10,2,R9,2\n4,A,101,20,20,,20"
  expect warnings(payday_of("101,P,20,10,", tickets, repairs: "R1,B,101,10,3,")) == [
    "Bundle 101, step 10, repair R1: earlier paydays paid for 3, but the records now allow 0.",
    "Bundle 101, step 10, repair R9: earlier paydays paid for 2, but the records now allow 0.",
    "Bundle 101, step 20: earlier paydays paid for 20, but the records now allow 0.",
  ]
}

test "every piece that was paid beyond the records is listed, unless its bundle was removed" (
  draw: Draw,
) {
  factory = draw.factory()
  var expected = List<Text>()
  for group in model.groups(factory) {
    job = group[0].paper.job
    paid = group.sum(entry => entry.paper.paid)
    limit = model.allowed(factory, job).map(each => each.0) else 0
    if paid <= limit or factory.cuts.all(cut => cut.number != job.bundle) { continue }

    expected.push(
      "{model.heading(job)} earlier paydays paid for {paid}, but the records now allow {limit}."
    )
  }

  expect warnings(Payday.of(factory.files())).filter(line => line.contains("paid for")) == expected
}

test "one number on different tickets is listed whatever its zeros, as its first listed row has it" {
  tickets = "008,B,41,10,5,,\n08,B,41,10,5,,5\n8,B,41,10,6,,\n80,B,41,10,1,,"
  expect warnings(payday_of("41,P,20,10,", tickets))
    == ["Ticket 08 has different details in rows 3, 4. Each was taken as a ticket."]
}

test "every number that's on different tickets is listed" (draw: Draw) {
  factory = draw.factory()
  var expected = List<Text>()
  for _, group in model.entries(factory).group_by(entry => entry.paper.number) {
    if group.size == 1 { continue }
    number = group[0].paper.spelling()
    rows = group.map(entry => "{entry.row}").join(", ")
    expected.push(
      "Ticket {number} has different details in rows {rows}. Each was taken as a ticket."
    )
  }

  expect warnings(Payday.of(factory.files())).filter(line => line.contains("details")) == expected
}

// The records to check once these tickets have been paid, and the clerk has then changed the file.
fn after_correcting(tickets: Str, wrong: Str, right: Str) -> List<Text> {
  files = samples.files_of("41,P,20,10 20,", tickets)
  carried = exports.carried_tickets(Payday.of(files), files.tickets)
  warnings(Payday.of(Files { ..files, tickets: carried.replace(wrong, right) }))
}

test "a paid ticket that's corrected to another rate" {
  expect after_correcting("1,A,41,10,20,,", "1,A,41,10", "1,A,41,20")
    == ["Ticket 1 (A, row 2): Tk 20.00 was paid, but its paid pieces are now worth Tk 40.00."]
}

test "a paid ticket that's corrected to another operator" {
  expect after_correcting("1,B,41,10,20,,", "1,B", "1,A")
    == ["Ticket 1 (A, row 2): it was paid to B."]
}

test "paid is lowered after a ruling" {
  expect after_correcting("1,A,41,10,12,,\n2,B,41,10,10,,", "12,,10", "8,,8")
    == ["Ticket 1 (A, row 2): Tk 10.00 was paid, but its paid pieces are now worth Tk 8.00."]
}

test "a paid row that's corrected into a repeat" {
  expect after_correcting("7,A,41,10,10,,\n1,A,41,10,10,,", "1,A", "7,A")
    == ["Ticket 7 (A, row 3): this repeat shows a payment, so it may have been paid twice."]
}

test "a difference is listed on each payday until the clerk clears its cell" {
  (cells, listed) = each(("20,B", 2), (",B", 1), ("20,", 1), (",", 0))
  typed = "{short_header},paid_tk,paid_to\n1,A,41,20,20,,20,{cells}"
  payday = samples.two_style_payday(typed)
  expect warnings(payday).size == listed
  expect warnings(samples.two_style_payday(exports.carried_tickets(payday, typed)))
    == warnings(payday)
}

// The lines that have to be listed, if each row's paid_tk and paid_to are what really happened.
fn model_payments(factory: Factory) -> List<Text> {
  entries = model.entries(factory)
  var lines = List<Text>()
  for at, paper in factory.papers {
    start = "Ticket {paper.spelling()} ({paper.job.operator}, row {at + 2}):"
    if paper.settle == "cancel" { continue }
    entry = entries.first_where(each => each.row == at + 2) else {
      if paper.paid + (paper.paid_tk else 0) > 0 {
        lines.push("{start} this repeat shows a payment, so it may have been paid twice.")
      }

      continue
    }

    if entry.is_settled { continue }
    if entry.rate is some(rate) and paper.paid_tk is some(paid) and paid != paper.paid * rate {
      lines.push(
        "{start} Tk {model.exact(paid)} was paid, but its paid pieces are now worth Tk {model.exact(paper.paid * rate)}."
      )
    }

    if entry.rate is not none and paper.paid_to is some(name) and name != paper.job.operator {
      lines.push("{start} it was paid to {name}.")
    }

    if paper.settle == "yes" { lines.push("{start} it can't be settled yet.") }
  }

  lines
}

fn expect_payments_listed(payday: Payday, factory: Factory) {
  listed = warnings(payday)
  first = listed.find_where(line => line.contains(", row ")) else listed.size
  expect listed[first..] == model_payments(factory)
}

test "the records to check end with the payments, whatever paid_tk and paid_to say" (draw: Draw) {
  factory = draw.factory()
  expect_payments_listed(Payday.of(factory.files()), factory)
}

test "no correction after payday hides or changes what was handed over" (draw: Draw) {
  var first = draw.factory()
  for edit paper in first.papers {
    paper = Paper { ..paper, paid: 0, paid_tk: none, paid_to: none, settle: "" }
  }

  files = first.files()
  carried = exports.carried_tickets(Payday.of(files), files.tickets)

  // This is the cashier's own account of the first payday.
  papers = model.entries(first).map(entry => {
    if entry.paid_now == 0 { return entry.paper }
    paid_tk = entry.rate.map(rate => entry.paid_now * rate)
    Paper { ..entry.paper, paid: entry.paid_now, paid_tk, paid_to: entry.paper.job.operator }
  })

  // The clerk retypes each row as far as `paid`, and leaves the two cells that the program wrote.
  var second = Factory { ..first, papers }.corrected(draw.seed)
  var rows = carried.lines().map(row => Text(row))
  for at, paper in second.papers {
    retyped = paper.typed()
    rows[at + 1] = "{retyped.split(',').list()[..7].join(",")},{rows[at + 1].split_n(',', 8)[7]}"
  }

  // If that stops the run, she marks the rows that it lists.
  expect_stops_as_modeled(Files { ..second.files(), tickets: rows.join("\n") }, second)
  for entry in model.to_settle_first(second) {
    second.papers[entry.row - 2].settle = "yes"
    rows[entry.row - 1].add("yes")
  }

  typed = "{rows.join("\n")}\n"
  payday = Payday.of(Files { ..second.files(), tickets: typed })
  expect_payments_listed(payday, second)
  third = Factory { ..second, papers: model.next_papers(second) }
  expect exports.carried_tickets(payday, typed) == third.files().tickets
}
