import ./samples { ticket }

test "a ticket that's entered again is counted once" {
  first = ticket(1, "A", "101", "10", 10)
  again = [Ticket { ..first, row: 3 }, Ticket { ..first, row: 4 }]
  expect separate([first, again[0], again[1]]) == Entries {
    counted: [first],
    repeats: again.map(each => Repeat { ticket: each, counted_row: 2 }),
  }
}

test "an old ticket that's entered above its paid row isn't paid again" {
  fresh = ticket(1, "A", "101", "10", 10)
  paid = Ticket { ..fresh, row: 9, paid_before: 10 }
  expect separate([fresh, paid])
    == Entries { counted: [paid], repeats: [Repeat { ticket: fresh, counted_row: 9 }] }
}

test "tickets that differ in anything are both counted" {
  first = ticket(1, "A", "101", "10", 10)
  other = each(
    Ticket { ..first, number: "2" },
    Ticket { ..first, operator: "B" },
    Ticket { ..first, bundle: "102" },
    Ticket { ..first, step: "20" },
    Ticket { ..first, pieces: 9 },
    Ticket { ..first, repair: "R1" },
  )
  expect separate([first, other]) == Entries { counted: [first, other] }
}

test "a ticket that's entered again and looks the same isn't paid again" {
  (first, again) = each(
    ("7,A", "\u{feff}7,A"),  // Joining two exported files leaves this mark on a row.
    ("7,Rahima Begum", "7,Rahima  Begum"),
    ("7,Rahima Begum", "7,Rahima\u{a0}Begum"),
    ("7,মাহ্মুদা", "7,মাহ্\u{200c}মুদা"),
    ("7,উৎপল", "7,উত্\u{200d}পল"),
    ("7,আমেনা", "7,অ\u{9be}মেনা"),
  )
  payday = samples.payday_of("101,P,20,10,", "{first},101,10,10,,10\n{again},101,10,10,,")
  expect payday.lines.map(line => line.outcome.payable) == [0]
}

test "ticket 007 isn't paid again as 7" {
  payday = samples.payday_of("41,P,20,10,", "007,A,41,10,10,,10\n7,A,41,10,10,,")
  expect payday.lines.map(line => (line.outcome.ticket.number, line.outcome.payable))
    == [("007", 0)]
  expect payday.repeats.map(each => (each.ticket.number, each.counted_row)) == [("7", 2)]
}

fn tickets_numbered(first: Str, second: Str) -> Int {
  samples.payday_of("41,P,20,10,", "{first},A,41,10,10,,\n{second},A,41,10,10,,").lines.size
}

test "only the zeros that begin a ticket's number are ignored" {
  for (a, b) in [("0", "000"), ("০০৭", "7"), ("0A7", "a7"), ("0\u{200b}07", "07")] {
    expect tickets_numbered(a, b) == 1
  }

  for (a, b) in [("70", "7"), ("A07", "A7"), ("107", "17"), ("0-7", "7"), ("O7", "7")] {
    expect tickets_numbered(a, b) == 2
  }
}

test "leading zeros matter in a ticket's other names" {
  other = each("05,41,10,10,1", "5,041,10,10,1", "5,41,010,10,1", "5,41,10,10,01")
  expect samples.payday_of("41,P,20,10,", "7,5,41,10,10,1,\n7,{other},").lines.size == 2
}

test "paid_tk and paid_to neither make another ticket nor choose the row that counts" {
  first = Ticket { ..ticket(1, "A", "101", "10", 10), paid_before: 5 }
  again = Ticket { ..first, row: 3, paid_tk: 20, paid_to: "B" }
  expect separate([first, again])
    == Entries { counted: [first], repeats: [Repeat { ticket: again, counted_row: 2 }] }
}
