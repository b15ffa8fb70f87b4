import ./exports
import ./factory { Draw, Factory, Paper, people }
import ./input { Files }
import ./model
import ./payday { Payday }
import ./payroll
import ./repeats

// The adjustment and what's still owed.
fn adjusted(earned: Taka, balance: Taka) -> (Taka, Taka) {
  account =
    Account.of(earned, [Posting { operator: "A", amount: balance, source: :ticket("1", 2, false) }])
  (account.adjustment, account.still_owed)
}

test "a deduction stops at a quarter of the earnings, rounded down to a poisha" {
  expect adjusted(40, -9.9999) == (-9.9999, 0)
  expect adjusted(40, -10) == (-10, 0)
  expect adjusted(40, -10.0001) == (-10, 0.0001)
  expect adjusted(39.9999, -10) == (-9.99, 0.01)
  expect adjusted(0.0399, -10) == (0, 10)
}

fn next_files(files: Files) -> Files {
  payday = Payday.of(files)
  tickets = exports.carried_tickets(payday, files.tickets)
  Files { ..files, tickets, debts: exports.carried_debts(payday) }
}

test "no correction is settled twice, even if the clerk marks it again" (draw: Draw) {
  files = draw.factory().marked(draw.seed).runnable().files()
  next = next_files(files)

  // `settle` is the last column, and the repeats are gone.
  marks = Payday.of(files).lines
    .filter(line => line.is_settling())
    .map(line => { repeats.paper(line.outcome.ticket) })

  var rows = next.tickets.lines().map(row => Text(row))
  for ticket in input.read_tickets(next.tickets) {
    if marks.has(repeats.paper(ticket)) { rows[ticket.row - 1].add("yes") }
  }

  again = Files { ..next, tickets: each(next.tickets, rows.join("\n") + "\n") }
  expect payroll.rows(Payday.of(again)).all(((_, sums)) => sums.pay == 0)
  expect next_files(again) == next
}

// The taka that these rows show as paid to someone.
fn recorded(name: Str, tickets: [Ticket]) -> Int {
  tickets.sum(ticket => if ticket.paid_to == name { ticket.paid_tk?.units else 0 } else { 0 })
}

fn debt_of(name: Str, files: Files) -> Int {
  input.read_debts(files.debts).sum(debt => if debt.operator == name { debt.owed.units } else { 0 })
}

// This looks only at the files and the pay, and knows nothing of balances or limits.
test "if every correction is marked, each person is paid just what the carried files add" (
  draw: Draw,
) {
  var first = draw.factory()
  for edit paper in first.papers {
    paper = Paper { ..paper, paid: 0, paid_tk: none, paid_to: none, settle: "" }
  }

  var second = Factory { ..first, papers: model.next_papers(first) }.corrected(draw.seed)
  for at, edit paper in second.papers {
    paper.settle = if at % 4 == 3 { "cancel" } else { "yes" }
  }

  // A repeat's payment is for the clerk to enter in debts.csv, so repeats are left out.
  var kept = second.runnable()
  kept.papers.retain(paper => paper.settle != "")
  files = kept.files()
  next = next_files(files)
  paid = Map.of_pairs(payroll.rows(Payday.of(files)))
  for name in people {
    added = recorded(name, input.read_tickets(next.tickets))
      + debt_of(name, next)
      - recorded(name, input.read_tickets(files.tickets))
      - debt_of(name, files)
    expect (paid.get(name)?.pay.units else 0) == model.poisha(added)
  }
}
