// Suggests the one number to change on a ticket so that it fills unclaimed work. This runs after
// pay is decided, and nothing here feeds back into it.
import ./disputes { Dispute }
import ./payday { Payday }
import ./records { Repair }
import ./repeats { paper }
import ./tickets { Pieces, Ticket, Work }
import ./typos
import ./unclaimed { Gap }

pub type Field = bundle | step | repair | pieces

// What the corrected ticket would claim. A repeat claims nothing, since another row already has it.
pub type Target = sewn_work | waiting_work | authorized_repair | repeat

// Any one of `values` could be what the field should say. It has to change in all of `rows`, or a
// ticket that was entered twice would become two.
pub data Suggestion {
  ticket: Ticket,
  rows: List<Int>,
  field: Field,
  values: List<Text>,
  target: Target,
}

pub data Suggestions {
  for_disputes: Map<Work, List<Suggestion>> = Map(),  // Each dispute's are alternatives.
  for_gaps: List<Suggestion> = [],                    // These tickets may claim too few pieces.
}

// One change to a ticket, and the work that it would then be for.
data Move { field: Field, value: Text, to: Work, target: Target }

// The unclaimed work that a ticket could be moved to.
type Openings {
  gaps: Map<Work, Gap>,
  bundles_with_gaps: typos.Index,
  repair_numbers: Map<(Text, Text, Text), List<Text>>,  // By operator, bundle and step.
  entered: Set<Ticket>,  // The cancelled paper tickets, and those at gaps and repairs.
}

pub fn suggest(payday: Payday, gaps: [Gap]) -> Suggestions {
  openings = Openings.of(payday, gaps)
  var repeated_rows = Map<Int, List<Int>>()
  for each in payday.repeats {
    repeated_rows.get_or_insert(each.counted_row, []).push(each.ticket.row)
  }

  var suggestions = Suggestions {}, filled = Set<Work>()
  for dispute in disputes.find(payday) {
    moves = likeliest_moves(payday, openings, dispute)
    for (_, move) in moves {
      if move.target is not :repeat { filled.add(move.to) }
    }

    suggestions.for_disputes[dispute.work] = merge_alternatives(moves, repeated_rows)
  }

  for gap in gaps {
    if gap.sewn == 0 or filled.has(gap.work) { continue }
    pool = payday.pools.get(gap.work) else continue
    moves = pool.outcomes.flat_map(outcome => {
      count_moves(openings, outcome.ticket, gap).map(move => (outcome.ticket, move))
    })

    suggestions.for_gaps.append(merge_alternatives(moves, repeated_rows))
  }

  suggestions
}

fn Openings.of(payday: Payday, gaps: [Gap]) -> Openings {
  var repair_numbers = Map<(Text, Text, Text), List<Text>>()
  for number, repair in payday.records.repairs {
    repair_numbers.get_or_insert((repair.operator, repair.bundle, repair.step), []).push(number)
  }

  gaps_by_work = Map.of(gaps, gap => (gap.work, gap))
  var entered = Set.of(payday.cancelled.map(ticket => paper(ticket)))
  for work, pool in payday.pools {
    if work.repair is none and not gaps_by_work.has(work) { continue }
    for outcome in pool.outcomes { entered.add(paper(outcome.ticket)) }
  }

  Openings {
    gaps: gaps_by_work,
    bundles_with_gaps: typos.Index.of(Set.of(gaps.map(gap => gap.work.bundle)).keys()),
    repair_numbers,
    entered,
  }
}

fn Openings.move(self, field: Field, value: Str, corrected: Ticket, target: Target) -> Move {
  is_repeat = @entered.has(paper(corrected))
  Move { field, value, to: corrected.work(), target: if is_repeat { :repeat } else { target } }
}

// Bundles are numbered in sequence, so many are one slip apart. Only the best-supported moves are
// kept, or the clerk would be buried in coincidences.
fn likeliest_moves(payday: Payday, openings: Openings, dispute: Dispute) -> List<(Ticket, Move)> {
  pool = dispute.pool
  excess = pool.claimed() - pool.limit
  var best = List<(Ticket, Move)>(), best_support = 1
  for outcome in pool.outcomes {
    ticket = outcome.ticket
    if dispute.upholds(ticket) { continue }

    // This is a paid ticket of a removed bundle, say. Moving it would free none of the held pieces,
    // and would take the place of whoever sewed the other work.
    if pool.limit == 0 and ticket.unpaid() == 0 { continue }

    for move in sewing_moves(payday, openings, ticket) + repair_moves(payday, openings, ticket) {
      level = support(move.target, is_surplus: ticket.pieces <= excess)
      if level > best_support {
        best.clear()
        best_support = level
      }

      if level == best_support { best.push((ticket, move)) }
    }
  }

  best
}

// A ticket is surplus if its step is fully claimed without it. A move with no support is dropped.
table support(target: Target, is_surplus: Bool) -> Int {
  :waiting_work | false => 0
  :waiting_work | true  => 1
  _             | false => 2
  _             | true  => 3
}

fn sewing_moves(payday: Payday, openings: Openings, ticket: Ticket) -> List<Move> {
  var moves = List<Move>()
  if ticket.repair is not none { return moves }

  for number in openings.bundles_with_gaps.near(ticket.bundle) {
    target = openings.filled_by(ticket, Work { bundle: number, step: ticket.step }) else continue
    moves.push(openings.move(:bundle, number, Ticket { ..ticket, bundle: number }, target))
  }

  bundle = payday.records.bundles.get(ticket.bundle) else return moves
  for step in bundle.steps {
    if not typos.is_one_slip(ticket.step, step.code) { continue }
    target =
      openings.filled_by(ticket, Work { bundle: ticket.bundle, step: step.code }) else continue
    moves.push(openings.move(:step, step.code, Ticket { ..ticket, step: step.code }, target))
  }

  moves
}

// A ticket fills a gap if it fits, and covers what was evidently sewn or else the whole gap.
fn Openings.filled_by(self, ticket: Ticket, work: Work) -> Target? {
  gap = try @gaps.get(work)
  if 0 < gap.sewn <= ticket.pieces <= gap.room { return :sewn_work }
  if ticket.pieces == gap.room { return :waiting_work }
  none
}

// Finds a repair number that's wrong or was left out, or a slip in a repair's bundle or step.
fn repair_moves(payday: Payday, openings: Openings, ticket: Ticket) -> List<Move> {
  var moves = List<Move>()
  if openings.repair_numbers.get((ticket.operator, ticket.bundle, ticket.step)) is some(numbers) {
    for number in numbers {
      moves.push(openings.to_repair(:repair, number, Ticket { ..ticket, repair: number }))
    }
  }

  if ticket.repair is some(number) and payday.records.repairs.get(number) is some(repair) {
    Repair { bundle, step, .. } = repair
    if typos.is_one_slip(ticket.bundle, bundle) {
      moves.push(openings.to_repair(:bundle, bundle, Ticket { ..ticket, bundle }))
    }

    if typos.is_one_slip(ticket.step, step) {
      moves.push(openings.to_repair(:step, step, Ticket { ..ticket, step }))
    }
  }

  moves.filter(move => {
    claimed = payday.pools.get(move.to)?.claimed() else 0
    claimed + ticket.pieces <= payday.records.allowance(move.to).pieces()
  })
}

fn Openings.to_repair(self, field: Field, value: Str, corrected: Ticket) -> Move {
  @move(field, value, corrected, :authorized_repair)
}

// Finds a count, such as 2 for 20, whose slip would explain the gap at the ticket's own step.
fn count_moves(openings: Openings, ticket: Ticket, gap: Gap) -> List<Move> {
  var counts: List<Pieces> = [ticket.pieces + gap.sewn, ticket.pieces + gap.room]
  counts.dedup()
  counts.retain(pieces => typos.is_one_slip("{ticket.pieces}", "{pieces}"))
  counts.map(pieces => openings.move(:pieces, "{pieces}", Ticket { ..ticket, pieces }, :sewn_work))
}

// `repeated_rows` has the rows that repeat each counted row.
fn merge_alternatives(
  moves: [(Ticket, Move)],
  repeated_rows: Map<Int, List<Int>>,
) -> List<Suggestion> {
  moves.group_by(((ticket, move)) => (ticket.row, move.field, move.target)).map((_, group) => {
    (ticket, first) = group[0]
    var rows: List<Int> = [ticket.row]
    if repeated_rows.get(ticket.row) is some(others) { rows.extend(others) }

    values = group.map(((_, move)) => move.value)
    Suggestion { ticket, rows: rows.sorted(), field: first.field, values, target: first.target }
  })
}
