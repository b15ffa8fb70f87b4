// Shares out the pieces that the records allow among all the tickets.
import ./pools { Outcome, Pool, holds_only_contested }
import ./records { Records }
import ./tickets { Ticket, Work }

// There's a pool for each piece of work that has a ticket, in the order of their first tickets.
pub fn share_out(records: Records, tickets: [Ticket]) -> Map<Work, Pool> {
  // Every ticket is in the pool for its work, once, and in no other.
  claim every ticket in tickets { result.has(ticket.work()) }
  claim every work, pool in result {
    pool.outcomes.map(outcome => outcome.ticket) == tickets.filter(ticket => ticket.work() == work)
  }

  // A pool's pay depends only on its own tickets, and on what the records allow for it.
  claim every work, pool in result {
    pool == Pool.share_out(
      records.allowance(work).pieces(),
      tickets.filter(ticket => ticket.work() == work),
    )
  }

  claim every work, pool in result { pool.limit == records.allowance(work).pieces() }

  // A step is never paid for more pieces than reached it, or a repair for more than was authorized.
  claim every work, pool in result { is_not_overpaid(records, work, pool.outcomes) }
  claim every work, pool in result {
    every outcome in pool.outcomes {
      outcome.payable == 0 or records.allowance(work) is :allowed(_, _)
    }
  }

  // A dispute holds back only the contested pieces.
  claim every work, pool in result {
    holds_only_contested(records.allowance(work).pieces(), pool.outcomes)
  }

  var pools = Map<Work, Pool>()
  for work, group in tickets.group_by(ticket => ticket.work()) {
    pools[work] = Pool.share_out(records.allowance(work).pieces(), group)
  }

  pools
}

// This states the limits from the records' own fields, so that a slip in `Records.allowance` can't
// hide. `total` counts the pieces that are paid on this payday and on earlier ones.
spec fn is_within_records(records: Records, work: Work, total: Int) -> Bool {
  match work.repair {
    none => records.bundles.get(work.bundle) is some(bundle)
      and any position in 0..bundle.steps.size {
        bundle.steps[position].code == work.step
          and total
              + bundle.rejected_at_cutting
              + bundle.steps[..position].sum(step => step.rejected_after)
            <= bundle.cut
      }
    some(by) => records.repairs.get(by.number) is some(repair)
      and repair.operator == by.operator
      and repair.bundle == work.bundle
      and repair.step == work.step
      and total <= repair.pieces
  }
}

pub spec fn is_not_overpaid(records: Records, work: Work, outcomes: [Outcome]) -> Bool {
  payable = outcomes.sum(outcome => outcome.payable)
  paid_before = outcomes.sum(outcome => outcome.ticket.paid_before)
  payable == 0 or is_within_records(records, work, payable + paid_before)
}
