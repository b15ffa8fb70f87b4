// Settles every ticket against the records.
import ./pools { Pool }
import ./records { Records }
import ./tickets { Ticket, Work }

// There's a pool for each piece of work that has a ticket, in the order of their first tickets.
pub fn settle(records: Records, tickets: [Ticket]) -> Map<Work, Pool> {
  // Every ticket is in the pool for its work, once, and in no other.
  claim every ticket in tickets { result.has(ticket.work()) }
  claim every work, pool in result {
    pool.outcomes.map(outcome => outcome.ticket) == tickets.filter(ticket => ticket.work() == work)
  }

  // A pool's pay depends only on its own tickets, and on what the records allow for it.
  claim every work, pool in result {
    pool == Pool.settle(
      records.allowance(work).pieces(),
      tickets.filter(ticket => ticket.work() == work),
    )
  }

  var pools = Map<Work, Pool>()
  for work, group in tickets.group_by(ticket => ticket.work()) {
    pools[work] = Pool.settle(records.allowance(work).pieces(), group)
  }

  pools
}
