// Shows that two paydays whose rows differ only in paid_tk and paid_to pay the same pieces.
part of payday

// Whatever paid_tk and paid_to say, each operator has the same pieces paid and held for each work.
// A marked repeat is refused when the rows are read.
pub proof fn payments_decide_no_pay(
  records: Records,
  a: List<Ticket>,
  b: List<Ticket>,
  debts: List<Debt>,
  work: Work,
  operator: Text,
) {
  require a.map(ticket => without_payment(ticket)) == b.map(ticket => without_payment(ticket))

  claim if Payday.share_out(records, a, debts) returns first
      and Payday.share_out(records, b, debts) returns second
      and records.allowance(work) returns _
      and has_no_marked_repeat(first)
      and has_no_marked_repeat(second) {
    paid_and_held(operator, outcomes_for(work, first.lines))
      == paid_and_held(operator, outcomes_for(work, second.lines))
  } by {
    same_pay(
      a,
      b,
      Payday.share_out(records, a, debts),
      Payday.share_out(records, b, debts),
      work,
      operator,
    )
  }
}

spec fn has_no_marked_repeat(payday: Payday) -> Bool {
  every repeat in payday.repeats { repeat.ticket.mark is none }
}

spec fn without_payment(ticket: Ticket) -> Ticket {
  Ticket { ..ticket, paid_tk: none, paid_to: none }
}

spec fn paid_and_held(operator: Text, outcomes: [Outcome]) -> (Int, Int) {
  held =
    outcomes.sum(outcome => if outcome.ticket.operator == operator { outcome.held() } else { 0 })
  (payable_to(operator, outcomes), held)
}

// All of a row that decides its pay.
spec fn basis(ticket: Ticket) -> Ticket {
  Ticket { ..repeats.paper(ticket), paid_before: ticket.paid_before, mark: ticket.mark }
}

spec fn count_for(key: Ticket, lines: [Line]) -> Int {
  lines.count(line => basis(line.outcome.ticket) == key)
}

spec fn is_cancelled_in(ticket: Ticket, rows: [Ticket]) -> Bool {
  any row in rows { is_same_paper(row, ticket) and row.mark == :cancel }
}

// Whether any mark on a row for this paper ticket is on the row that counts.
spec fn has_the_mark(counted: Ticket, rows: [Ticket]) -> Bool {
  every row in rows {
    if is_same_paper(counted, row) and row.mark is not none { row.mark == counted.mark }
  }
}

spec fn has_best_rows(lines: [Line], rows: [Ticket]) -> Bool {
  (every row in rows {
    lines.count(line => is_same_paper(line.outcome.ticket, row))
      == if is_cancelled_in(row, rows) { 0 } else { 1 }
  })
    and every line in lines {
      repeats.is_best_row(line.outcome.ticket, rows) and has_the_mark(line.outcome.ticket, rows)
    }
}

// What `Payday.share_out` claims of where each row goes.
spec fn is_sorted_from(payday: Payday, rows: [Ticket]) -> Bool {
  (every row in rows {
    payday.lines.count(line => is_same_paper(line.outcome.ticket, row))
        + payday.cancelled.count(each => is_same_paper(each, row))
      == 1
  })
    and (every line in payday.lines {
      repeats.is_best_row(line.outcome.ticket, rows) and line.outcome.ticket.mark != :cancel
    })
    and (every ticket in payday.cancelled { rows.has(ticket) and ticket.mark == :cancel })
    and every ticket: Ticket {
      payday.lines.count(line => line.outcome.ticket == ticket)
          + payday.cancelled.count(each => each == ticket)
          + payday.repeats.count(each => each.ticket == ticket)
        == rows.count(each => each == ticket)
    }
}

proof fn lines_are_best_rows(payday: Payday, rows: [Ticket]) {
  require is_sorted_from(payday, rows), has_no_marked_repeat(payday)
  claim has_best_rows(payday.lines, rows)

  prove every row in rows {
    if row.mark == :cancel { payday.cancelled.has(row) }
  } by {
    if row.mark == :cancel {
      prove payday.lines.count(line => line.outcome.ticket == row) == 0
    }
  }
}

proof fn cancelled_in_both(a: [Ticket], b: [Ticket], x: Ticket, y: Ticket) {
  require a.map(ticket => without_payment(ticket)) == b.map(ticket => without_payment(ticket))
  require without_payment(x) == without_payment(y)
  claim if is_cancelled_in(y, b) { is_cancelled_in(x, a) }
}

proof fn counted_in_both(a: [Ticket], b: [Ticket], first: [Line], second: [Line], key: Ticket) {
  require a.map(ticket => without_payment(ticket)) == b.map(ticket => without_payment(ticket))
  require has_best_rows(first, a), has_best_rows(second, b)
  claim count_for(key, first) <= count_for(key, second)

  prove every x: Ticket, y: Ticket {
    is_same_paper(x, y) == (repeats.paper(x) == repeats.paper(y))
  } by {
    repeats.same_paper_is_equal(x, y)
  }

  if first.find_where(line => basis(line.outcome.ticket) == key) is some(i) {
    spec x = first[i].outcome.ticket
    spec at = a.find(x) else 0
    prove 0 <= at < a.size and a[at] == x
    prove without_payment(b[at]) == without_payment(x)
    prove count_for(key, first) <= first.count(line => is_same_paper(line.outcome.ticket, x))
    prove not is_cancelled_in(x, a)
    cancelled_in_both(a, b, x, b[at])
    spec j = second.find_where(line => is_same_paper(line.outcome.ticket, b[at])) else 0
    prove 0 <= j < second.size and is_same_paper(second[j].outcome.ticket, b[at])
    spec y = second[j].outcome.ticket
    spec back = b.find(y) else 0
    prove 0 <= back < b.size and b[back] == y
    prove without_payment(a[back]) == without_payment(y)
    prove is_same_paper(x, a[back])
    prove basis(y) == key
  }
}

spec fn bases(outcomes: [Outcome]) -> [Ticket] { outcomes.map(outcome => basis(outcome.ticket)) }

proof fn same_for_work(a: [Ticket], b: [Ticket], first: [Line], second: [Line], work: Work) {
  require a.map(ticket => without_payment(ticket)) == b.map(ticket => without_payment(ticket))
  require has_best_rows(first, a), has_best_rows(second, b)
  claim is_permutation(bases(outcomes_for(work, first)), bases(outcomes_for(work, second)))

  prove every key: Ticket {
    bases(outcomes_for(work, first)).count_of(key)
      == bases(outcomes_for(work, second)).count_of(key)
  } by {
    counted_in_both(a, b, first, second, key)
    counted_in_both(b, a, second, first, key)
    count_at_work(first, work, key)
    count_at_work(second, work, key)
  }
}

proof fn count_at_work(lines: [Line], work: Work, key: Ticket) {
  claim bases(outcomes_for(work, lines)).count_of(key)
    == if key.work() == work { count_for(key, lines) } else { 0 }
}

proof fn same_shares(limit: Int, a: [Outcome], b: [Outcome], operator: Text) {
  require is_permutation(bases(a), bases(b)),
    holds_only_contested(limit, a),
    holds_only_contested(limit, b)
  claim paid_and_held(operator, a) == paid_and_held(operator, b)

  share_from_bases(limit, a, operator)
  share_from_bases(limit, b, operator)
}

proof fn share_from_bases(limit: Int, outcomes: [Outcome], operator: Text) {
  spec unpaid = pools.unpaid_of(operator, bases(outcomes))
  spec paid = pools.share_of(operator, limit, bases(outcomes))

  require holds_only_contested(limit, outcomes)

  claim paid_and_held(operator, outcomes) == (paid, unpaid - paid)

  spec tickets = outcomes.map(outcome => outcome.ticket)
  prove unpaid == pools.unpaid_of(operator, tickets)
  prove pools.excess_of(limit, bases(outcomes)) == pools.excess_of(limit, tickets)
  prove pools.upheld_of(operator, bases(outcomes)) == pools.upheld_of(operator, tickets)
  prove pools.upheld_excess_of(limit, bases(outcomes)) == pools.upheld_excess_of(limit, tickets)
  prove paid_and_held(operator, outcomes).1 + payable_to(operator, outcomes)
    == pools.unpaid_of(operator, tickets)
}

proof fn same_pay(
  a: [Ticket],
  b: [Ticket],
  first: Payday,
  second: Payday,
  work: Work,
  operator: Text,
) {
  spec ours = outcomes_for(work, first.lines)
  spec theirs = outcomes_for(work, second.lines)

  require a.map(ticket => without_payment(ticket)) == b.map(ticket => without_payment(ticket))
  require identical(first.records, second.records)
  require is_sorted_from(first, a), is_sorted_from(second, b)
  require has_no_marked_repeat(first), has_no_marked_repeat(second)
  require holds_only_contested(first.records.allowance(work).pieces(), ours)
  require holds_only_contested(second.records.allowance(work).pieces(), theirs)

  claim paid_and_held(operator, ours) == paid_and_held(operator, theirs)

  // Both paydays have a line for just the paper tickets that aren't cancelled.
  lines_are_best_rows(first, a)
  lines_are_best_rows(second, b)
  same_for_work(a, b, first.lines, second.lines, work)
  same_shares(first.records.allowance(work).pieces(), ours, theirs, operator)
}
