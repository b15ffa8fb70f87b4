// Shares a limited number of pieces among the tickets that claim them.
import ./tickets { Pieces, Ticket }

// What a ticket is paid on this payday. The rest of its unpaid pieces are held.
pub data Outcome { ticket: Ticket, payable: Pieces }
  where payable <= ticket.pieces - ticket.paid_before

pub fn Outcome.held(self) -> Pieces {
  // Each piece on a ticket was paid before, is paid now or is held.
  claim @ticket.paid_before + @payable + result == @ticket.pieces

  @ticket.unpaid() - @payable
}

// All the tickets for one piece of work, of which `limit` pieces can be paid over all paydays.
pub type Pool { pub readonly limit: Pieces, pub readonly outcomes: List<Outcome> }
  // Nothing is paid beyond what earlier paydays left of the limit.
  claim @outcomes.sum(outcome => outcome.payable)
    <= max(0, @limit - @outcomes.sum(outcome => outcome.ticket.paid_before))

pub fn Pool.claimed(self) -> Int { @outcomes.sum(outcome => outcome.ticket.pieces) }

pub fn Pool.held(self) -> Int { @outcomes.sum(outcome => outcome.held()) }

pub fn Pool.paid_before(self) -> Int { @outcomes.sum(outcome => outcome.ticket.paid_before) }

// The number of pieces by which the tickets exceed the limit.
pub spec fn excess_of(limit: Int, tickets: [Ticket]) -> Int {
  max(0, tickets.sum(ticket => ticket.pieces) - limit)
}

pub spec fn unpaid_of(operator: Text, tickets: [Ticket]) -> Int {
  tickets.sum(ticket => if ticket.operator == operator { ticket.unpaid() } else { 0 })
}

pub spec fn payable_to(operator: Text, outcomes: [Outcome]) -> Int {
  outcomes.sum(outcome => if outcome.ticket.operator == operator { outcome.payable } else { 0 })
}

// Whether each operator loses just the excess, or all their unpaid pieces if that's fewer.
pub spec fn holds_only_contested(limit: Int, outcomes: [Outcome]) -> Bool {
  tickets = outcomes.map(outcome => outcome.ticket)
  every operator: Text {
    payable_to(operator, outcomes)
      == max(0, unpaid_of(operator, tickets) - excess_of(limit, tickets))
  }
}

// Pays each operator the pieces that are theirs even if everyone else's tickets are right, so no
// ruling on a dispute can take back what was paid. An operator's later tickets are held first.
pub fn Pool.settle(limit: Pieces, tickets: [Ticket]) -> Pool {
  claim result.limit == limit
  claim result.outcomes.map(outcome => outcome.ticket) == tickets

  // An operator is held back by just the excess, or by all that they claim if that's less.
  claim every operator: Text {
    payable_to(operator, result.outcomes)
      == max(0, unpaid_of(operator, tickets) - excess_of(limit, tickets))
  }

  // Sharing a bundle costs nobody anything.
  claim if tickets.sum(ticket => ticket.pieces) <= limit {
    every outcome in result.outcomes { outcome.held() == 0 }
  }

  excess = max(0, tickets.sum(ticket => ticket.pieces) - limit)
  var unsettled = Map<Text, Int>()
  for at, ticket in tickets {
    invariant every operator: Text {
      (unsettled.get(operator) else 0) == unpaid_of(operator, tickets[..at])
    }

    unsettled.get_or_insert(ticket.operator, 0) += ticket.unpaid()
  }

  var outcomes = List<Outcome>()
  for at, ticket in tickets {
    invariant outcomes.map(outcome => outcome.ticket) == tickets[..at]
    invariant every operator: Text {
      (unsettled.get(operator) else 0) == unpaid_of(operator, tickets[at..])
    }

    invariant every operator: Text {
      payable_to(operator, outcomes) + max(0, unpaid_of(operator, tickets[at..]) - excess)
        == max(0, unpaid_of(operator, tickets) - excess)
    }

    invariant if excess == 0 {
      every outcome in outcomes { outcome.held() == 0 }
    }

    invariant outcomes.sum(outcome => outcome.payable) <= min(
      tickets[..at].sum(each => each.unpaid()),
      max(0, tickets.sum(each => each.unpaid()) - excess),
    )

    own = unsettled[ticket.operator]
    prove own <= tickets[at..].sum(each => each.unpaid())
    outcomes.push(Outcome { ticket, payable: min(ticket.unpaid(), max(0, own - excess)) })
    unsettled[ticket.operator] = own - ticket.unpaid()
  }

  Pool { limit, outcomes }
}
