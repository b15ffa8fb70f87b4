import ./tickets { Pieces, Ticket }

fn ticket(operator: Str, pieces: Pieces, paid_before: Pieces = 0) -> Ticket {
  Ticket { row: 2, number: "1", operator, bundle: "101", step: "10", pieces, paid_before }
}

fn payable(limit: Pieces, tickets: [Ticket]) -> List<Int> {
  Pool.share_out(limit, tickets).outcomes.map(outcome => Int(outcome.payable))
}

test "a shared bundle is paid in full" {
  expect payable(20, [ticket("A", 12), ticket("B", 8)]) == [12, 8]
  expect payable(20, [ticket("A", 5), ticket("B", 8)]) == [5, 8]
  expect payable(20, []).is_empty()
}

test "a dispute holds back only the contested pieces" {
  expect payable(20, [ticket("A", 25)]) == [20]
  expect payable(20, [ticket("A", 12), ticket("B", 10)]) == [10, 8]
  expect payable(20, [ticket("A", 20), ticket("B", 3)]) == [17, 0]
  expect payable(20, [ticket("A", 20), ticket("B", 20)]) == [0, 0]
  expect payable(30, [ticket("A", 12), ticket("B", 12), ticket("C", 12)]) == [6, 6, 6]
}

test "an operator's own tickets don't contest each other" {
  expect payable(20, [ticket("A", 20), ticket("A", 20)]) == [20, 0]
  expect payable(20, [ticket("A", 6), ticket("B", 10), ticket("A", 6)]) == [6, 8, 4]
}

test "pieces from an earlier payday aren't paid again" {
  expect payable(20, [ticket("A", 20, paid_before: 20), ticket("B", 20)]) == [0, 0]
  expect payable(20, [ticket("A", 12, paid_before: 10), ticket("B", 8, paid_before: 8)]) == [2, 0]
  expect payable(15, [ticket("A", 20, paid_before: 20), ticket("B", 1)]) == [0, 0]
}

fn upheld(operator: Str, pieces: Pieces, paid_before: Pieces = 0) -> Ticket {
  Ticket { ..ticket(operator, pieces, paid_before), mark: :uphold }
}

test "an upheld ticket is paid all its unpaid pieces, and other operators as before" {
  expect payable(20, [upheld("A", 12), ticket("B", 10)]) == [12, 8]
  expect payable(20, [upheld("A", 12, paid_before: 10), ticket("B", 10, paid_before: 8)]) == [2, 0]
  expect payable(22, [ticket("C", 22), upheld("A", 8), upheld("B", 12)]) == [2, 8, 12]
  expect payable(20, [upheld("A", 12), ticket("B", 8)]) == [12, 8]
}

test "an operator's other tickets share what her upheld ones leave of her usual pay" {
  expect payable(20, [ticket("A", 20), upheld("A", 20)]) == [0, 20]
  expect payable(20, [ticket("A", 3), ticket("A", 6), ticket("B", 6), upheld("A", 10)])
    == [3, 1, 1, 10]
  expect payable(20, [ticket("A", 5), ticket("B", 15), upheld("A", 10)]) == [0, 5, 10]
}

test "a ruling can't pay more pieces than are left" {
  expect payable(20, [upheld("A", 25), ticket("B", 10)]) == [20, 0]
  expect payable(20, [upheld("A", 15), upheld("A", 15), ticket("B", 10)]) == [15, 5, 0]
  expect payable(20, [upheld("A", 12), ticket("B", 10, paid_before: 10)]) == [10, 0]
  expect payable(15, [upheld("A", 1), ticket("B", 20, paid_before: 20)]) == [0, 0]
  expect payable(0, [upheld("A", 5)]) == [0]
}

test "rulings that contradict each other hold the pieces that they contest" {
  expect payable(20, [upheld("A", 12), upheld("B", 10)]) == [10, 8]
  expect payable(20, [upheld("A", 12), upheld("B", 10), ticket("C", 20)]) == [10, 8, 0]
}
