// Everything that's worked out from the files, which each kind of output then shows a part of.
part proofs/payday, proofs/payments

import ./accounts { Debt }
import ./earnings { Line, outcomes_for }
import ./input { Files }
import ./mixed_payments { mixes_payments, refuse_mixed_payments }
import ./pools { Outcome, Pool, holds_only_contested, payable_to }
import ./reconcile
import ./records { Records }
import ./repeats { Repeat, is_same_paper }
import ./tickets { Ticket, Work }

pub data Payday {
  records: Records,
  pools: Map<Work, Pool>,
  lines: List<Line>,
  repeats: List<Repeat>,
  cancelled: List<Ticket>,  // These are in no pool, and have no line.
  debts: List<Debt>,
}

pub fn Payday.of(files: Files) -> Payday {
  claim if succeeds { not result.lines.any(line => mixes_payments(line)) }

  payday = Payday.share_out(
    input.read_records(files),
    input.read_tickets(files.tickets),
    input.read_debts(files.debts),
  )
  refuse_mixed_payments(payday.lines)
  payday
}

// These claims join up the stages, from the rows as they were read to the lines that are paid.
fn Payday.share_out(take records: Records, take tickets: List<Ticket>, debts: [Debt]) -> Payday {
  claim identical(result.records, old records) and result.debts == debts

  // Each paper ticket is in just one line or cancelled row, which shows the most that was paid on
  // it.
  claim every ticket in old tickets {
    result.lines.count(line => is_same_paper(line.outcome.ticket, ticket))
        + result.cancelled.count(each => is_same_paper(each, ticket))
      == 1
  }

  claim every line in result.lines { repeats.is_best_row(line.outcome.ticket, old tickets) }
  claim every ticket in result.cancelled { repeats.is_best_row(ticket, old tickets) }

  // Only its mark decides which of the two it is.
  claim every line in result.lines { line.outcome.ticket.mark != :cancel }
  claim every ticket in result.cancelled { ticket.mark == :cancel }

  // Each row is a line, a cancelled row or a repeat.
  claim every ticket: Ticket {
    result.lines.count(line => line.outcome.ticket == ticket)
        + result.cancelled.count(each => each == ticket)
        + result.repeats.count(each => each.ticket == ticket)
      == (old tickets).count(each => each == ticket)
  }

  // A line has its work's rate, and no piece is marked as paid without one.
  claim every line in result.lines {
    line.rate == result.records.allowance(line.outcome.ticket.work()).rate()
  }

  claim every line in result.lines { line.outcome.payable == 0 or line.rate is not none }

  // A correction waits if earlier paydays paid more pieces of its work than the records allow.
  claim every line in result.lines {
    work = line.outcome.ticket.work()
    paid = outcomes_for(work, result.lines).sum(outcome => outcome.ticket.paid_before)
    line.is_overpaid == (paid > result.records.allowance(work).pieces())
  }

  // No work is overpaid, and no operator loses more than their contested pieces.
  claim every work: Work {
    reconcile.is_not_overpaid(result.records, work, outcomes_for(work, result.lines))
  }

  claim every work: Work {
    holds_only_contested(result.records.allowance(work).pieces(), outcomes_for(work, result.lines))
  }

  // The disputes and unclaimed work are found from the pools, which say the same as the lines.
  claim every line in result.lines { result.pools.has(line.outcome.ticket.work()) }
  claim every work, pool in result.pools {
    is_permutation(outcomes_for(work, result.lines), pool.outcomes)
  }

  var entries = repeats.separate(tickets)
  _ = take tickets  // The entries have copies, and a million rows take 200 MB.
  spec counted = entries.counted
  cancelled = entries.counted.filter(ticket => ticket.is_cancelled())
  entries.counted.retain(ticket => not ticket.is_cancelled())
  pools = reconcile.share_out(records, entries.counted)
  lines = earnings.lines_of(records, pools)
  proof lines_keep_tickets(counted, entries.counted, pools, lines)
  proof lines_keep_pool_limits(records, pools, lines)
  Payday { records, pools, lines, repeats: entries.repeats, cancelled, debts }
}
