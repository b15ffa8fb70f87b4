// Shares a limited number of pieces among the tickets that claim them.
part proofs/pools

import ./tickets { Pieces, Ticket }

// What a ticket is paid on this payday. The rest of its unpaid pieces are held.
pub data Outcome { ticket: Ticket, payable: Pieces }
  where payable <= ticket.pieces - ticket.paid_before

pub fn Outcome.held(self) -> Pieces {
  // Each piece on a ticket was paid before, is paid now or is held.
  claim @ticket.paid_before + @payable + result == @ticket.pieces

  @ticket.unpaid() - @payable
}

// All the tickets for one piece of work, of which `limit` pieces can be paid over all paydays.
pub type Pool { pub readonly limit: Pieces, pub readonly outcomes: List<Outcome> }
  // Nothing is paid beyond what earlier paydays left of the limit.
  claim @outcomes.sum(outcome => outcome.payable)
    <= max(0, @limit - @outcomes.sum(outcome => outcome.ticket.paid_before))

pub fn Pool.claimed(self) -> Int { @outcomes.sum(outcome => outcome.ticket.pieces) }

pub fn Pool.held(self) -> Int { @outcomes.sum(outcome => outcome.held()) }

pub fn Pool.paid_before(self) -> Int { @outcomes.sum(outcome => outcome.ticket.paid_before) }

// The number of pieces by which the tickets exceed the limit.
pub spec fn excess_of(limit: Int, tickets: [Ticket]) -> Int {
  max(0, tickets.sum(ticket => ticket.pieces) - limit)
}

pub spec fn unpaid_of(operator: Text, tickets: [Ticket]) -> Int {
  tickets.sum(ticket => if ticket.operator == operator { ticket.unpaid() } else { 0 })
}

pub spec fn payable_to(operator: Text, outcomes: [Outcome]) -> Int {
  outcomes.sum(outcome => if outcome.ticket.operator == operator { outcome.payable } else { 0 })
}

// The number of upheld pieces that don't fit in what earlier paydays left of the limit.
pub spec fn upheld_excess_of(limit: Int, tickets: [Ticket]) -> Int {
  left = limit - tickets.sum(ticket => ticket.paid_before)
  max(0, tickets.sum(ticket => if ticket.mark == :uphold { ticket.unpaid() } else { 0 }) - left)
}

pub spec fn upheld_of(operator: Text, tickets: [Ticket]) -> Int {
  tickets.sum(ticket => {
    if ticket.operator == operator and ticket.mark == :uphold { ticket.unpaid() } else { 0 }
  })
}

// With no ruling, an operator loses just the excess, or all her unpaid pieces if that's fewer.
pub spec fn usual_share(operator: Text, limit: Int, tickets: [Ticket]) -> Int {
  max(0, unpaid_of(operator, tickets) - excess_of(limit, tickets))
}

// Her upheld tickets lose only what doesn't fit.
pub spec fn upheld_share(operator: Text, limit: Int, tickets: [Ticket]) -> Int {
  max(0, upheld_of(operator, tickets) - upheld_excess_of(limit, tickets))
}

// An operator's upheld pieces count toward her usual share, and take nothing from anyone else's.
pub spec fn share_of(operator: Text, limit: Int, tickets: [Ticket]) -> Int {
  // If she has no upheld ticket, she's paid as if nobody had.
  claim if not tickets.any(ticket => ticket.operator == operator and ticket.mark == :uphold) {
    result == usual_share(operator, limit, tickets)
  }

  max(usual_share(operator, limit, tickets), upheld_share(operator, limit, tickets))
}

// Whether each operator is paid just her share.
pub spec fn holds_only_contested(limit: Int, outcomes: [Outcome]) -> Bool {
  tickets = outcomes.map(outcome => outcome.ticket)
  every operator: Text {
    payable_to(operator, outcomes) == share_of(operator, limit, tickets)
  }
}

// An operator's upheld tickets get one share between them, and so do her others.
data Claimant { operator: Text, is_upheld: Bool }

fn Claimant.of(ticket: Ticket) -> Claimant {
  Claimant { operator: ticket.operator, is_upheld: ticket.is_marked_uphold() }
}

spec fn given_to(claimant: Claimant, outcomes: [Outcome]) -> Int {
  outcomes.sum(outcome => if Claimant.of(outcome.ticket) == claimant { outcome.payable } else { 0 })
}

// The pieces that a ruling or an earlier payday has given to this ticket.
fn decided_pieces(ticket: Ticket) -> Pieces {
  if ticket.is_marked_uphold() { ticket.pieces } else { ticket.paid_before }
}

fn unpaid_by_claimant(tickets: [Ticket]) -> Map<Claimant, Int> {
  claim is_tally_of(tickets, result)

  var unpaid = Map<Claimant, Int>()
  for at, ticket in tickets {
    invariant is_tally_of(tickets[..at], unpaid)

    unpaid.get_or_insert(Claimant.of(ticket), 0) += ticket.unpaid()
  }

  unpaid
}

// Pays each operator the pieces that are theirs even if everyone else's tickets are right, so no
// ruling on a dispute can take back what was paid. An operator's later tickets are held first.
// Upheld tickets are shared out in the same way, but only other upheld tickets and the pieces that
// were paid before can contest them. So they're paid in full unless that would exceed the limit.
pub fn Pool.share_out(limit: Pieces, tickets: [Ticket]) -> Pool {
  claim result.limit == limit
  claim result.outcomes.map(outcome => outcome.ticket) == tickets

  // Each operator is paid her share, and her upheld tickets get theirs out of it.
  claim every operator: Text {
    payable_to(operator, result.outcomes) == share_of(operator, limit, tickets)
  }

  claim every operator: Text {
    given_to(Claimant { operator, is_upheld: true }, result.outcomes)
      == upheld_share(operator, limit, tickets)
  }

  // Upheld tickets that fit are paid in full.
  claim if upheld_excess_of(limit, tickets) == 0 {
    every outcome in result.outcomes { outcome.ticket.mark != :uphold or outcome.held() == 0 }
  }

  // Sharing a bundle costs nobody anything.
  claim if tickets.sum(ticket => ticket.pieces) <= limit {
    every outcome in result.outcomes { outcome.held() == 0 }
  }

  excess = max(0, tickets.sum(ticket => ticket.pieces) - limit)
  upheld_excess = max(0, tickets.sum(ticket => decided_pieces(ticket)) - limit)
  prove upheld_excess == upheld_excess_of(limit, tickets)

  var remaining = unpaid_by_claimant(tickets), outcomes = List<Outcome>()
  for at, ticket in tickets {
    invariant is_tally_of(tickets[at..], remaining)
    invariant is_shared_up_to(at, limit, tickets, outcomes)

    claimant = Claimant.of(ticket)
    contested = if claimant.is_upheld { upheld_excess } else { excess }
    own = remaining[claimant]
    outcome = Outcome { ticket, payable: min(ticket.unpaid(), max(0, own - contested)) }
    proof one_more_shared(at, limit, tickets, outcomes, outcome)
    outcomes.push(outcome)
    remaining[claimant] = own - ticket.unpaid()
  }

  proof all_shared(limit, tickets, outcomes)
  Pool { limit, outcomes }
}

// Whether `after` is `before` with `uphold` on any more of its tickets.
spec fn upholds_more(before: [Ticket], after: [Ticket]) -> Bool {
  before.size == after.size and every at, ticket in before {
    after[at] == ticket or after[at] == Ticket { ..ticket, mark: :uphold }
  }
}

spec fn has_upheld_rival(operator: Text, tickets: [Ticket]) -> Bool {
  tickets.any(each => each.operator != operator and each.mark == :uphold and each.unpaid() > 0)
}

// Upholding tickets never lowers an operator's pieces, unless she already had upheld ones, and
// they can't all be paid along with another operator's.
pub proof fn upholding_lowers_nobody(
  limit: Pieces,
  before: List<Ticket>,
  after: List<Ticket>,
  operator: Text,
) {
  spec is_contradicted = upheld_of(operator, before) > 0
    and upheld_excess_of(limit, after) > 0
    and has_upheld_rival(operator, after)

  require upholds_more(before, after)

  claim if Pool.share_out(limit, before) returns first
      and Pool.share_out(limit, after) returns second {
    is_contradicted or payable_to(operator, second.outcomes) >= payable_to(operator, first.outcomes)
  }

  same_but_for_marks(operator, limit, before, after)
  upheld_share_is_what_fits(operator, limit, before)
  upheld_share_is_what_fits(operator, limit, after)
}
