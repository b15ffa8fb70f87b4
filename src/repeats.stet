// Finds tickets that were entered more than once. Otherwise a repeated half of a shared bundle
// could be paid twice, or would hold up the other half.
import ./tickets { Ticket }

pub data Repeat { ticket: Ticket, counted_row: Int }

pub data Entries { counted: List<Ticket> = [], repeats: List<Repeat> = [] }

// What's written on the paper ticket.
pub fn paper(ticket: Ticket) -> Ticket {
  Ticket {
    ..ticket,
    number: ticket.bare_number(),
    row: 0,
    paid_before: 0,
    paid_tk: none,
    paid_to: none,
    mark: none,
  }
}

// Whether `long` is `short` after any number of zeros, or none.
spec fn is_padded(long: [u8], short: [u8]) -> Bool {
  zeros = long.size - short.size
  zeros >= 0 and long[zeros..] == short and every at in 0..zeros { long[at] == '0' }
}

pub spec fn is_same_paper(a: Ticket, b: Ticket) -> Bool {
  (is_padded(a.number.bytes, b.number.bytes) or is_padded(b.number.bytes, a.number.bytes))
    and a.operator == b.operator
    and a.bundle == b.bundle
    and a.step == b.step
    and a.pieces == b.pieces
    and a.repair == b.repair
}

// Two rows are grouped together just if they're the same paper ticket.
pub proof fn same_paper_is_equal(a: Ticket, b: Ticket) {
  claim is_same_paper(a, b) == (paper(a) == paper(b))
}

// Whether this is one of the rows, and no other row for its paper ticket shows more already paid.
pub spec fn is_best_row(counted: Ticket, rows: [Ticket]) -> Bool {
  rows.has(counted) and every row in rows {
    if is_same_paper(counted, row) { row.paid_before <= counted.paid_before }
  }
}

// Of the rows for one paper ticket, counts the first that shows the most already paid.
pub fn separate(tickets: [Ticket]) -> Entries {
  // Each paper ticket counts exactly once, and entering it again never hides what was paid on it.
  claim every ticket in tickets {
    result.counted.count(each => is_same_paper(each, ticket)) == 1
  }

  claim every each in result.counted { is_best_row(each, tickets) }

  // The repeats are left out of the next payday's file, so they have to be just the other rows.
  claim every ticket: Ticket {
    result.counted.count(each => each == ticket)
        + result.repeats.count(each => each.ticket == ticket)
      == tickets.count(each => each == ticket)
  }

  prove every a: Ticket, b: Ticket { is_same_paper(a, b) == (paper(a) == paper(b)) } by {
    same_paper_is_equal(a, b)
  }

  var entries = Entries {}
  groups = tickets.group_by(ticket => paper(ticket))
  for _, rows in groups {
    invariant every ticket in tickets {
      entries.counted.count(each => is_same_paper(each, ticket))
        == if _rest.has(paper(ticket)) { 0 } else { 1 }
    }

    invariant every ticket: Ticket {
      entries.counted.count(each => each == ticket)
          + entries.repeats.count(each => each.ticket == ticket)
        == if _rest.has(paper(ticket)) { 0 } else { tickets.count(each => each == ticket) }
    }

    spec before = entries.repeats
    best = rows.find_min_by(ticket => -ticket.paid_before) else panic("a group has a row")
    entries.counted.push(rows[best])
    for at, ticket in rows {
      invariant every other: Ticket {
        entries.repeats.count(each => each.ticket == other)
            + (if best < at and rows[best] == other { 1 } else { 0 })
          == before.count(each => each.ticket == other) + rows[..at].count(each => each == other)
      }

      if at != best {
        entries.repeats.push(Repeat { ticket, counted_row: rows[best].row })
      }
    }
  }

  entries.counted.sort_by_int(ticket => ticket.row)
  entries.repeats.sort_by_int(repeat => repeat.ticket.row)
  entries
}

// The repeats that have a mark. Only the rows that share a marked row's number are compared, since
// they're usually few.
pub fn marked(tickets: [Ticket]) -> List<Repeat> {
  var numbers = Set<Text>()
  for ticket in tickets {
    if ticket.mark is not none { numbers.add(ticket.bare_number()) }
  }

  if numbers.is_empty() { return [] }

  related = tickets.filter(ticket => numbers.has(ticket.bare_number()))
  separate(related).repeats.filter(repeat => repeat.ticket.mark is not none)
}
