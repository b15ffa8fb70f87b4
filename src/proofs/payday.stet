// Carries what's proved of each pool over to the payday's lines, which are in another order.
part of payday

// Whether the lines have just the pools' outcomes.
spec fn are_lines_of(pools: Map<Work, Pool>, lines: [Line]) -> Bool {
  (every work, pool in pools { is_permutation(outcomes_for(work, lines), pool.outcomes) })
    and every line in lines { pools.has(line.outcome.ticket.work()) }
}

proof fn lines_keep_pool_limits(records: Records, pools: Map<Work, Pool>, lines: [Line]) {
  require are_lines_of(pools, lines)
  require every work, pool in pools {
    reconcile.is_not_overpaid(records, work, pool.outcomes)
      and holds_only_contested(pool.limit, pool.outcomes)
  }

  claim every work: Work { pools.has(work) or outcomes_for(work, lines).size == 0 }
  claim every work, pool in pools {
    reconcile.is_not_overpaid(records, work, outcomes_for(work, lines))
      and holds_only_contested(pool.limit, outcomes_for(work, lines))
      and outcomes_for(work, lines).sum(outcome => outcome.ticket.paid_before)
        == pool.outcomes.sum(outcome => outcome.ticket.paid_before)
  } by {
    shared_out_in_any_order(records, work, pool.limit, outcomes_for(work, lines), pool.outcomes)
  }

  claim every line in lines { pools[line.outcome.ticket.work()].outcomes.has(line.outcome) } by {
    prove outcomes_for(line.outcome.ticket.work(), lines).has(line.outcome)
  }
}

proof fn shared_out_in_any_order(
  records: Records,
  work: Work,
  limit: Int,
  a: [Outcome],
  b: [Outcome],
) {
  require is_permutation(a, b)
  require reconcile.is_not_overpaid(records, work, b), holds_only_contested(limit, b)
  claim reconcile.is_not_overpaid(records, work, a) and holds_only_contested(limit, a)
  claim a.sum(outcome => outcome.ticket.paid_before) == b.sum(outcome => outcome.ticket.paid_before)
}

// Whether the lines for this work have just its tickets.
spec fn has_tickets_for(work: Work, live: [Ticket], lines: [Line]) -> Bool {
  is_permutation(
    outcomes_for(work, lines).map(each => each.ticket),
    live.filter(ticket => ticket.work() == work),
  )
}

// The lines have just the `live` tickets, which are the counted ones that aren't cancelled.
proof fn lines_keep_tickets(
  counted: [Ticket],
  live: [Ticket],
  pools: Map<Work, Pool>,
  lines: [Line],
) {
  spec cancelled = counted.filter(ticket => ticket.is_cancelled())

  require are_lines_of(pools, lines)
  require live == counted.filter(ticket => not ticket.is_cancelled())
  require every ticket in live { pools.has(ticket.work()) }
  require every work, pool in pools {
    pool.outcomes.map(outcome => outcome.ticket) == live.filter(ticket => ticket.work() == work)
  }

  claim every ticket: Ticket {
    lines.count(line => is_same_paper(line.outcome.ticket, ticket))
        + cancelled.count(each => is_same_paper(each, ticket))
      == counted.count(each => is_same_paper(each, ticket))
  } by {
    split_count(counted, ticket)
    same_count(live, lines, ticket)
  }

  claim every ticket: Ticket {
    lines.count(line => line.outcome.ticket == ticket) == live.count(each => each == ticket)
  } by {
    same_rows(live, lines, ticket)
  }

  claim every line in lines { live.has(line.outcome.ticket) }

  prove every work: Work { has_tickets_for(work, live, lines) } by {
    if pools.get(work) is some(pool) {
      prove is_permutation(outcomes_for(work, lines), pool.outcomes)
    } else {
      prove outcomes_for(work, lines).size == 0
    }
  }
}

proof fn same_count(live: [Ticket], lines: [Line], ticket: Ticket) {
  require has_tickets_for(ticket.work(), live, lines)
  claim lines.count(line => is_same_paper(line.outcome.ticket, ticket))
    == live.count(each => is_same_paper(each, ticket))

  spec work = ticket.work()

  prove lines.count(line => is_same_paper(line.outcome.ticket, ticket))
    == outcomes_for(work, lines).map(each => each.ticket).count(each => is_same_paper(each, ticket))
}

proof fn same_rows(live: [Ticket], lines: [Line], ticket: Ticket) {
  require has_tickets_for(ticket.work(), live, lines)
  claim lines.count(line => line.outcome.ticket == ticket) == live.count(each => each == ticket)

  prove lines.count(line => line.outcome.ticket == ticket)
    == outcomes_for(ticket.work(), lines).map(each => each.ticket).count(each => each == ticket)
}

proof fn split_count(counted: [Ticket], ticket: Ticket) {
  claim counted.filter(each => not each.is_cancelled()).count(each => is_same_paper(each, ticket))
      + counted.filter(each => each.is_cancelled()).count(each => is_same_paper(each, ticket))
    == counted.count(each => is_same_paper(each, ticket))
}
