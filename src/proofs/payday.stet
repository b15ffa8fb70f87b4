// Carries what's proved of each pool over to the payday's lines, which are in another order.
part of payday

spec fn is_shared_out(
  records: Records,
  counted: [Ticket],
  work: Work,
  outcomes: [Outcome],
) -> Bool {
  is_permutation(outcomes.map(each => each.ticket), counted.filter(ticket => ticket.work() == work))
    and reconcile.is_not_overpaid(records, work, outcomes)
    and holds_only_contested(records.allowance(work).pieces(), outcomes)
}

proof fn shared_out_in_any_order(
  records: Records,
  counted: [Ticket],
  work: Work,
  a: [Outcome],
  b: [Outcome],
) {
  require is_permutation(a, b), is_shared_out(records, counted, work, b)
  claim is_shared_out(records, counted, work, a)
}

proof fn same_count(records: Records, counted: [Ticket], lines: [Line], ticket: Ticket) {
  require is_shared_out(records, counted, ticket.work(), outcomes_for(ticket.work(), lines))
  claim lines.count(line => is_same_paper(line.outcome.ticket, ticket))
    == counted.count(each => is_same_paper(each, ticket))

  spec work = ticket.work()

  prove lines.count(line => is_same_paper(line.outcome.ticket, ticket))
    == outcomes_for(work, lines).map(each => each.ticket).count(each => is_same_paper(each, ticket))
}

proof fn same_rows(records: Records, counted: [Ticket], lines: [Line], ticket: Ticket) {
  require is_shared_out(records, counted, ticket.work(), outcomes_for(ticket.work(), lines))
  claim lines.count(line => line.outcome.ticket == ticket) == counted.count(each => each == ticket)

  prove lines.count(line => line.outcome.ticket == ticket)
    == outcomes_for(ticket.work(), lines).map(each => each.ticket).count(each => each == ticket)
}

proof fn is_counted(records: Records, counted: [Ticket], lines: [Line], line: Line) {
  spec work = line.outcome.ticket.work()

  require lines.has(line), is_shared_out(records, counted, work, outcomes_for(work, lines))

  claim counted.has(line.outcome.ticket)

  prove outcomes_for(work, lines).map(each => each.ticket).has(line.outcome.ticket)
}

proof fn split_count(counted: [Ticket], ticket: Ticket) {
  claim counted.filter(each => not each.is_cancelled()).count(each => is_same_paper(each, ticket))
      + counted.filter(each => each.is_cancelled()).count(each => is_same_paper(each, ticket))
    == counted.count(each => is_same_paper(each, ticket))
}
