// Finds tickets that were entered more than once. Otherwise a repeated half of a shared bundle
// could be paid twice, or would hold up the other half.
import ./tickets { Ticket }

pub data Repeat { ticket: Ticket, counted_row: Int }

pub data Entries { counted: List<Ticket> = [], repeats: List<Repeat> = [] }

// What's written on the paper ticket.
fn paper(ticket: Ticket) -> Ticket { Ticket { ..ticket, row: 0, paid_before: 0 } }

// Of the rows for one paper ticket, counts the first that shows the most already paid.
pub fn separate(tickets: [Ticket]) -> Entries {
  var entries = Entries {}
  for _, rows in tickets.group_by(ticket => paper(ticket)) {
    best = rows.find_min_by(ticket => -ticket.paid_before) else panic("a group has a row")
    entries.counted.push(rows[best])
    for at, ticket in rows {
      if at != best {
        entries.repeats.push(Repeat { ticket, counted_row: rows[best].row })
      }
    }
  }

  entries.counted.sort_by_int(ticket => ticket.row)
  entries.repeats.sort_by_int(repeat => repeat.ticket.row)
  entries
}
