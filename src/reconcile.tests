import ./records { Repair }
import ./samples { bundle, records_of, ticket }

// The pieces that are paid for each ticket, in the order of the tickets' rows.
fn payable(records: Records, tickets: [Ticket]) -> List<Int> {
  outcomes = share_out(records, tickets).values().flat_map(pool => pool.outcomes)
  outcomes.sorted_by(outcome => outcome.ticket.row).map(outcome => Int(outcome.payable))
}

test "a dispute doesn't touch other steps or bundles" {
  records = records_of([bundle("101", 20), bundle("102", 20)])
  expect payable(records, [
    ticket(1, "A", "101", "10", 20),
    ticket(2, "A", "101", "20", 20),
    ticket(3, "A", "102", "10", 20),
    ticket(4, "B", "101", "10", 5),
  ]) == [15, 20, 20, 0]
}

test "a reject limits only the steps after it" {
  var damaged = bundle("101", 20)
  expect damaged.reject(1, 2)
  expect payable(records_of([damaged]), [
    ticket(1, "A", "101", "10", 20),
    ticket(2, "B", "101", "20", 20),
    ticket(3, "C", "101", "30", 20),
  ]) == [20, 20, 18]
}

test "work that isn't in the records is held" {
  records = records_of([bundle("101", 20)])
  expect payable(records, [ticket(1, "A", "999", "10", 20), ticket(2, "A", "101", "40", 20)])
    == [0, 0]
}

// C may redo step 10 on 3 pieces of bundle 101.
fn with_repair() -> Records {
  var records = records_of([bundle("101", 20), bundle("102", 20)])
  records.repairs["R1"] = Repair { operator: "C", bundle: "101", step: "10", pieces: 3, rate: 2 }
  records
}

fn repair(original: Ticket, number: Str) -> Ticket { Ticket { ..original, repair: number } }

test "an authorized repair is paid on top of the step, up to its pieces" {
  sewn = ticket(1, "A", "101", "10", 20)
  expect payable(with_repair(), [sewn, repair(ticket(2, "C", "101", "10", 3), "R1")]) == [20, 3]
  expect payable(with_repair(), [sewn, repair(ticket(2, "C", "101", "10", 5), "R1")]) == [20, 3]
}

test "a repair that doesn't match its authorization is held, and holds up nobody else" {
  expect payable(with_repair(), [
    ticket(1, "A", "101", "10", 20),
    repair(ticket(2, "C", "101", "10", 3), "R9"),
    repair(ticket(3, "B", "101", "10", 3), "R1"),
    repair(ticket(4, "C", "102", "10", 3), "R1"),
    repair(ticket(5, "C", "101", "20", 3), "R1"),
    repair(ticket(6, "C", "101", "10", 3), "R1"),
  ]) == [20, 0, 0, 0, 0, 3]
}

test "an upheld repair comes first, but only as far as it's authorized" {
  first = repair(ticket(1, "C", "101", "10", 3), "R1")
  upheld = Ticket { ..repair(ticket(2, "C", "101", "10", 2), "R1"), mark: :uphold }
  expect payable(with_repair(), [first, upheld]) == [1, 2]
  expect payable(with_repair(), [first, Ticket { ..upheld, pieces: 5 }]) == [0, 3]
  expect payable(with_repair(), [first, Ticket { ..upheld, operator: "B" }]) == [3, 0]
}
