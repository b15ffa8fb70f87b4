import ./reconcile
import ./samples { bundle, records_of, ticket }
import ./tickets { Ticket }

fn earnings_from(tickets: [Ticket]) -> List<(Text, Earnings)> {
  records = records_of([bundle("101", 20), bundle("102", 20)])
  by_operator(lines_of(records, reconcile.share_out(records, tickets)), [])
}

test "the rest of an operator's pay goes through" {
  expect earnings_from([
    ticket(1, "A", "101", "10", 20),
    ticket(2, "A", "101", "20", 12),
    ticket(3, "B", "101", "20", 10),
    ticket(4, "B", "999", "20", 7),
  ])
    == [
      ("A", Earnings { sewn: 30, pay: 40, held: 2, held_worth: 4 }),
      ("B", Earnings { sewn: 8, pay: 16, held: 9, held_worth: 4, held_without_rate: 7 }),
    ]
}

test "pay is rounded once for each operator, and the total is what's handed out" {
  all = earnings_from([
    ticket(1, "A", "101", "30", 1),
    ticket(2, "A", "102", "30", 1),
    ticket(3, "B", "101", "30", 1),
    ticket(4, "C", "101", "30", 1),
  ])
  expect all.map(((_, each)) => each.pay) == [0.75, 0.38, 0.38]
  expect total(all) == Earnings { sewn: 4, pay: 1.51 }
}

test "operators are listed by number or name" {
  tickets = ["OP10", "SUMI", "OP9", "12", "ANOWARA", "3"].map(id => ticket(1, id, "101", "10", 1))
  expect earnings_from(tickets).map(((id, _)) => id)
    == ["3", "12", "ANOWARA", "OP9", "OP10", "SUMI"]
}

test "the total has everyone's share of each column" {
  first = Earnings { sewn: 1, repaired: 2, pay: 3, held: 4, held_worth: 5, held_without_rate: 3 }
  last = Earnings { sewn: 10, repaired: 20, pay: 30, held: 40, held_worth: 50 }
  expect total([("A", first), ("B", last)])
    == Earnings { sewn: 11, repaired: 22, pay: 33, held: 44, held_worth: 55, held_without_rate: 3 }
}

test "a total that can't be held is refused" {
  most = Pay.units(Int.max_value())
  large = each(Earnings { pay: most }, Earnings { held_worth: most })
  expect total([("A", large), ("B", large)]) fails money.TooMuchMoney {}
}
