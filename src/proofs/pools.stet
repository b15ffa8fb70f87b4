// Adds up what's paid to a pool's upheld tickets and to its others, which are shared out apart.
part of pools

spec fn claimed_by(claimant: Claimant, tickets: [Ticket]) -> Int {
  tickets.sum(ticket => if Claimant.of(ticket) == claimant { ticket.unpaid() } else { 0 })
}

spec fn total_claimed(is_upheld: Bool, tickets: [Ticket]) -> Int {
  tickets.sum(ticket => if ticket.is_marked_uphold() == is_upheld { ticket.unpaid() } else { 0 })
}

spec fn total_given(is_upheld: Bool, outcomes: [Outcome]) -> Int {
  outcomes.sum(each => if each.ticket.is_marked_uphold() == is_upheld { each.payable } else { 0 })
}

spec fn is_tally_of(tickets: [Ticket], unpaid: Map<Claimant, Int>) -> Bool {
  every claimant: Claimant {
    (unpaid.get(claimant) else 0) == claimed_by(claimant, tickets)
  }
}

spec fn contested_for(is_upheld: Bool, limit: Int, tickets: [Ticket]) -> Int {
  if is_upheld { upheld_excess_of(limit, tickets) } else { excess_of(limit, tickets) }
}

// What `Pool.share_out` knows once the tickets before `at` have their outcomes.
spec fn is_shared_up_to(at: Int, limit: Int, tickets: [Ticket], outcomes: [Outcome]) -> Bool {
  0 <= at <= tickets.size
    and outcomes.map(outcome => outcome.ticket) == tickets[..at]
    and (every claimant: Claimant {
      contested = contested_for(claimant.is_upheld, limit, tickets)
      given_to(claimant, outcomes) + max(0, claimed_by(claimant, tickets[at..]) - contested)
        == max(0, claimed_by(claimant, tickets) - contested)
    })
    and (every outcome in outcomes {
      outcome.held() == 0 or contested_for(outcome.ticket.mark == :uphold, limit, tickets) > 0
    })
    and is_within_total(true, at, limit, tickets, outcomes)
    and is_within_total(false, at, limit, tickets, outcomes)
}

spec fn is_within_total(
  is_upheld: Bool,
  at: Int,
  limit: Int,
  tickets: [Ticket],
  outcomes: [Outcome],
) -> Bool {
  uncontested = max(0, total_claimed(is_upheld, tickets) - contested_for(is_upheld, limit, tickets))
  0 <= at <= tickets.size
    and total_given(is_upheld, outcomes)
      <= min(total_claimed(is_upheld, tickets[..at]), uncontested)
}

proof fn one_more_shared(
  at: Int,
  limit: Int,
  tickets: [Ticket],
  outcomes: [Outcome],
  next: Outcome,
) {
  spec claimant = Claimant.of(next.ticket)

  require is_shared_up_to(at, limit, tickets, outcomes)
  require at < tickets.size and next.ticket == tickets[at]
  require next.payable == min(
    next.ticket.unpaid(),
    max(0, claimed_by(claimant, tickets[at..]) - contested_for(claimant.is_upheld, limit, tickets)),
  )

  claim is_shared_up_to(at + 1, limit, tickets, outcomes + [next])

  prove claimed_by(claimant, tickets[at..]) <= total_claimed(claimant.is_upheld, tickets[at..])
  prove every is_upheld: Bool {
    total_claimed(is_upheld, tickets[..at]) + total_claimed(is_upheld, tickets[at..])
      == total_claimed(is_upheld, tickets)
  }
}

proof fn all_shared(limit: Int, tickets: [Ticket], outcomes: [Outcome]) {
  require is_shared_up_to(tickets.size, limit, tickets, outcomes)

  claim outcomes.sum(outcome => outcome.payable)
    <= max(0, limit - tickets.sum(ticket => ticket.paid_before))
  claim upheld_excess_of(limit, tickets) <= excess_of(limit, tickets)
  claim every operator: Text {
    payable_to(operator, outcomes) == share_of(operator, limit, tickets)
      and given_to(Claimant { operator, is_upheld: true }, outcomes)
        == upheld_share(operator, limit, tickets)
  } by {
    spec upheld = Claimant { operator, is_upheld: true }
    spec others = Claimant { operator, is_upheld: false }
    prove given_to(upheld, outcomes)
      == max(0, claimed_by(upheld, tickets) - upheld_excess_of(limit, tickets))
    prove given_to(others, outcomes)
      == max(0, claimed_by(others, tickets) - excess_of(limit, tickets))
    parts_make_share(operator, limit, tickets, outcomes)
  }

  excesses(limit, tickets)
  totals_fit(limit, tickets, outcomes)
}

proof fn totals_fit(limit: Int, tickets: [Ticket], outcomes: [Outcome]) {
  require total_given(true, outcomes)
    <= max(0, total_claimed(true, tickets) - upheld_excess_of(limit, tickets))
  require total_given(false, outcomes)
    <= max(0, total_claimed(false, tickets) - excess_of(limit, tickets))

  claim outcomes.sum(outcome => outcome.payable)
    <= max(0, limit - tickets.sum(ticket => ticket.paid_before))

  excesses(limit, tickets)
}

proof fn excesses(limit: Int, tickets: [Ticket]) {
  spec over = total_claimed(true, tickets) + tickets.sum(ticket => ticket.paid_before) - limit

  claim upheld_excess_of(limit, tickets) == max(0, over)
  claim excess_of(limit, tickets) == max(0, over + total_claimed(false, tickets))
}

proof fn parts_make_share(operator: Text, limit: Int, tickets: [Ticket], outcomes: [Outcome]) {
  spec upheld = Claimant { operator, is_upheld: true }
  spec others = Claimant { operator, is_upheld: false }

  require given_to(upheld, outcomes)
    == max(0, claimed_by(upheld, tickets) - upheld_excess_of(limit, tickets))
  require given_to(others, outcomes)
    == max(0, claimed_by(others, tickets) - excess_of(limit, tickets))

  claim given_to(upheld, outcomes) == upheld_share(operator, limit, tickets)
  claim payable_to(operator, outcomes) == share_of(operator, limit, tickets)

  prove claimed_by(upheld, tickets) == upheld_of(operator, tickets)
  prove given_to(upheld, outcomes) + given_to(others, outcomes) == payable_to(operator, outcomes)
}

proof fn same_but_for_marks(operator: Text, limit: Int, before: [Ticket], after: [Ticket]) {
  require upholds_more(before, after)

  claim usual_share(operator, limit, after) == usual_share(operator, limit, before)
  claim upheld_of(operator, after) >= upheld_of(operator, before)
  claim after.sum(ticket => ticket.paid_before) == before.sum(ticket => ticket.paid_before)
}

proof fn upheld_share_is_what_fits(operator: Text, limit: Int, tickets: [Ticket]) {
  spec left = max(0, limit - tickets.sum(ticket => ticket.paid_before))
  spec fitting = min(upheld_of(operator, tickets), left)

  claim upheld_share(operator, limit, tickets) <= fitting
  claim has_upheld_rival(operator, tickets) or upheld_share(operator, limit, tickets) == fitting
}
