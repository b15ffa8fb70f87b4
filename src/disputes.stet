// The steps and repairs at which a payday holds back pieces.
import ./payday { Payday }
import ./pools { Pool }
import ./records { Allowance, Records }
import ./tickets { Ticket, Work }

// Only `find` makes one, so its pool always has held pieces.
pub type Dispute {
  pub readonly work: read Work,
  pub readonly pool: read Pool,
  records: read Records,
}

// They're in the order of their first tickets.
pub fn find(payday: Payday) -> List<Dispute> {
  var found = List<Dispute>()
  for work, pool in payday.pools {
    if pool.held() > 0 { found.push(Dispute { work, pool, records: payday.records }) }
  }

  found
}

pub fn Dispute.allowance(self) -> Allowance { @records.allowance(@work) }

// The mark does nothing on a ticket that's for other work, or that has no rate.
pub fn Dispute.upholds(self, ticket: Ticket) -> Bool {
  ticket.is_marked_uphold() and ticket.work() == @work and @allowance().rate() is not none
}
