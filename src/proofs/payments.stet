// Shows that two paydays whose rows differ only in paid_tk and paid_to settle the same tickets.
part of payday

// All of a row that decides its pay.
spec fn basis(ticket: Ticket) -> Ticket {
  Ticket { ..repeats.paper(ticket), paid_before: ticket.paid_before }
}

spec fn count_for(key: Ticket, lines: [Line]) -> Int {
  lines.count(line => basis(line.outcome.ticket) == key)
}

spec fn has_best_rows(lines: [Line], rows: [Ticket]) -> Bool {
  (every row in rows {
    lines.count(line => is_same_paper(line.outcome.ticket, row)) == 1
  }) and every line in lines { repeats.is_best_row(line.outcome.ticket, rows) }
}

proof fn counted_in_both(a: [Ticket], b: [Ticket], first: [Line], second: [Line], key: Ticket) {
  require a.map(ticket => without_payment(ticket)) == b.map(ticket => without_payment(ticket))
  require has_best_rows(first, a), has_best_rows(second, b)
  claim count_for(key, first) <= count_for(key, second)

  prove every x: Ticket, y: Ticket {
    is_same_paper(x, y) == (repeats.paper(x) == repeats.paper(y))
  } by {
    repeats.same_paper_is_equal(x, y)
  }

  if first.find_where(line => basis(line.outcome.ticket) == key) is some(i) {
    spec x = first[i].outcome.ticket
    spec at = a.find(x) else 0
    prove 0 <= at < a.size and a[at] == x
    prove without_payment(b[at]) == without_payment(x)
    prove count_for(key, first) <= first.count(line => is_same_paper(line.outcome.ticket, x))
    spec j = second.find_where(line => is_same_paper(line.outcome.ticket, b[at])) else 0
    prove 0 <= j < second.size and is_same_paper(second[j].outcome.ticket, b[at])
    spec y = second[j].outcome.ticket
    spec back = b.find(y) else 0
    prove 0 <= back < b.size and b[back] == y
    prove without_payment(a[back]) == without_payment(y)
    prove is_same_paper(x, a[back])
    prove basis(y) == key
  }
}

spec fn bases(outcomes: [Outcome]) -> [Ticket] { outcomes.map(outcome => basis(outcome.ticket)) }

proof fn same_for_work(a: [Ticket], b: [Ticket], first: [Line], second: [Line], work: Work) {
  require a.map(ticket => without_payment(ticket)) == b.map(ticket => without_payment(ticket))
  require has_best_rows(first, a), has_best_rows(second, b)
  claim is_permutation(bases(outcomes_for(work, first)), bases(outcomes_for(work, second)))

  prove every key: Ticket {
    bases(outcomes_for(work, first)).count_of(key)
      == bases(outcomes_for(work, second)).count_of(key)
  } by {
    counted_in_both(a, b, first, second, key)
    counted_in_both(b, a, second, first, key)
    count_at_work(first, work, key)
    count_at_work(second, work, key)
  }
}

proof fn count_at_work(lines: [Line], work: Work, key: Ticket) {
  claim bases(outcomes_for(work, lines)).count_of(key)
    == if key.work() == work { count_for(key, lines) } else { 0 }
}

proof fn same_shares(limit: Int, a: [Outcome], b: [Outcome], operator: Text) {
  require is_permutation(bases(a), bases(b)),
    holds_only_contested(limit, a),
    holds_only_contested(limit, b)
  claim paid_and_held(operator, a) == paid_and_held(operator, b)

  share_from_bases(limit, a, operator)
  share_from_bases(limit, b, operator)
}

proof fn share_from_bases(limit: Int, outcomes: [Outcome], operator: Text) {
  spec unpaid = pools.unpaid_of(operator, bases(outcomes))
  spec held = min(unpaid, pools.excess_of(limit, bases(outcomes)))

  require holds_only_contested(limit, outcomes)

  claim paid_and_held(operator, outcomes) == (unpaid - held, held)

  spec tickets = outcomes.map(outcome => outcome.ticket)
  prove unpaid == pools.unpaid_of(operator, tickets)
  prove pools.excess_of(limit, bases(outcomes)) == pools.excess_of(limit, tickets)
  prove paid_and_held(operator, outcomes).1 + payable_to(operator, outcomes)
    == pools.unpaid_of(operator, tickets)
}

proof fn same_pay(
  a: [Ticket],
  b: [Ticket],
  first: Payday,
  second: Payday,
  work: Work,
  operator: Text,
) {
  spec ours = outcomes_for(work, first.lines)
  spec theirs = outcomes_for(work, second.lines)

  require a.map(ticket => without_payment(ticket)) == b.map(ticket => without_payment(ticket))
  require identical(first.records, second.records)
  require has_best_rows(first.lines, a), has_best_rows(second.lines, b)
  require holds_only_contested(first.records.allowance(work).pieces(), ours)
  require holds_only_contested(second.records.allowance(work).pieces(), theirs)

  claim paid_and_held(operator, ours) == paid_and_held(operator, theirs)

  same_for_work(a, b, first.lines, second.lines, work)
  same_shares(first.records.allowance(work).pieces(), ours, theirs, operator)
}
