import ./samples { ticket }

test "a ticket that's entered again is counted once" {
  first = ticket(1, "A", "101", "10", 10)
  again = [Ticket { ..first, row: 3 }, Ticket { ..first, row: 4 }]
  expect separate([first, again[0], again[1]]) == Entries {
    counted: [first],
    repeats: again.map(each => Repeat { ticket: each, counted_row: 2 }),
  }
}

test "an old ticket that's entered above its paid row isn't paid again" {
  fresh = ticket(1, "A", "101", "10", 10)
  paid = Ticket { ..fresh, row: 9, paid_before: 10 }
  expect separate([fresh, paid])
    == Entries { counted: [paid], repeats: [Repeat { ticket: fresh, counted_row: 9 }] }
}

test "tickets that differ in anything are both counted" {
  first = ticket(1, "A", "101", "10", 10)
  other = each(
    Ticket { ..first, number: "2" },
    Ticket { ..first, operator: "B" },
    Ticket { ..first, bundle: "102" },
    Ticket { ..first, step: "20" },
    Ticket { ..first, pieces: 9 },
    Ticket { ..first, repair: "R1" },
  )
  expect separate([first, other]) == Entries { counted: [first, other] }
}
