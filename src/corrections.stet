// Suggests the one number to change on a ticket so that it fills unclaimed work. This runs after
// pay is settled, and nothing here feeds back into it.
import ./payday { Payday }
import ./pools { Pool }
import ./tickets { RepairBy, Ticket, Work }
import ./typos
import ./unclaimed { Gap }

pub type Field = bundle | step | repair | pieces

// What the corrected ticket would claim.
pub type Target = sewn_work | waiting_work | authorized_repair

// Any one of `values` could be what the field should say.
pub data Suggestion { ticket: Ticket, field: Field, values: List<Text>, target: Target }

pub data Suggestions {
  for_disputes: Map<Work, List<Suggestion>> = Map(),  // Each dispute's are alternatives.
  for_gaps: List<Suggestion> = [],                    // These tickets may claim too few pieces.
}

// One change that would move a ticket to other work.
data Move { field: Field, value: Text, to: Work, target: Target }

// The unclaimed work that a ticket could be moved to.
type Openings {
  gaps: Map<Work, Gap>,
  bundles_with_gaps: typos.Index,
  repair_numbers: Map<(Text, Text, Text), List<Text>>,  // By operator, bundle and step.
}

pub fn suggest(payday: Payday, gaps: [Gap]) -> Suggestions {
  openings = Openings.of(payday, gaps)
  var suggestions = Suggestions {}, filled = Set<Work>()
  for work, pool in payday.pools {
    if pool.held() == 0 { continue }
    moves = likeliest_moves(payday, openings, pool)
    for (_, move) in moves { filled.add(move.to) }
    suggestions.for_disputes[work] = merge_alternatives(moves)
  }

  for gap in gaps {
    if gap.sewn == 0 or filled.has(gap.work) { continue }
    pool = payday.pools.get(gap.work) else continue
    suggestions.for_gaps.append(
      pool.outcomes.filter_map(outcome => larger_count(outcome.ticket, gap))
    )
  }

  suggestions
}

fn Openings.of(payday: Payday, gaps: [Gap]) -> Openings {
  var repair_numbers = Map<(Text, Text, Text), List<Text>>()
  for number, repair in payday.records.repairs {
    repair_numbers.get_or_insert((repair.operator, repair.bundle, repair.step), []).push(number)
  }

  Openings {
    gaps: Map.of(gaps, gap => (gap.work, gap)),
    bundles_with_gaps: typos.Index.of(Set.of(gaps.map(gap => gap.work.bundle)).keys()),
    repair_numbers,
  }
}

// Bundles are numbered in sequence, so many are one slip apart. Only the best-supported moves are
// kept, or the clerk would be buried in coincidences.
fn likeliest_moves(payday: Payday, openings: Openings, pool: Pool) -> List<(Ticket, Move)> {
  excess = pool.claimed() - pool.limit
  var best = List<(Ticket, Move)>(), best_support = 1
  for outcome in pool.outcomes {
    ticket = outcome.ticket

    // This is a paid ticket of a removed bundle, say. Moving it would free none of the held pieces,
    // and would take the place of whoever sewed the other work.
    if pool.limit == 0 and ticket.unpaid() == 0 { continue }

    for move in sewing_moves(payday, openings, ticket) + repair_moves(payday, openings, ticket) {
      level = support(move.target, is_surplus: ticket.pieces <= excess)
      if level > best_support {
        best.clear()
        best_support = level
      }

      if level == best_support { best.push((ticket, move)) }
    }
  }

  best
}

// A ticket is surplus if its step is fully claimed without it. A move with no support is dropped.
table support(target: Target, is_surplus: Bool) -> Int {
  :sewn_work or :authorized_repair | true  => 3
  :sewn_work or :authorized_repair | false => 2
  :waiting_work                    | true  => 1
  :waiting_work                    | false => 0
}

fn sewing_moves(payday: Payday, openings: Openings, ticket: Ticket) -> List<Move> {
  var moves = List<Move>()
  if ticket.repair is not none { return moves }

  for number in openings.bundles_with_gaps.near(ticket.bundle) {
    to = Work { bundle: number, step: ticket.step }
    target = openings.filled_by(ticket, to) else continue
    moves.push(Move { field: :bundle, value: number, to, target })
  }

  bundle = payday.records.bundles.get(ticket.bundle) else return moves
  for step in bundle.steps {
    if not typos.is_one_slip(ticket.step, step.code) { continue }
    to = Work { bundle: ticket.bundle, step: step.code }
    target = openings.filled_by(ticket, to) else continue
    moves.push(Move { field: :step, value: step.code, to, target })
  }

  moves
}

// A ticket fills a gap if it fits, and covers what was evidently sewn or else the whole gap.
fn Openings.filled_by(self, ticket: Ticket, work: Work) -> Target? {
  gap = try @gaps.get(work)
  if 0 < gap.sewn <= ticket.pieces <= gap.room { return :sewn_work }
  if ticket.pieces == gap.room { return :waiting_work }
  none
}

// Finds a repair number that's wrong or was left out, or a slip in a repair's bundle or step.
fn repair_moves(payday: Payday, openings: Openings, ticket: Ticket) -> List<Move> {
  var moves = List<Move>()
  if openings.repair_numbers.get((ticket.operator, ticket.bundle, ticket.step)) is some(numbers) {
    for number in numbers {
      moves.push(to_repair(:repair, number, Ticket { ..ticket, repair: number }))
    }
  }

  if ticket.repair is some(number) and payday.records.repairs.get(number) is some(repair) {
    if typos.is_one_slip(ticket.bundle, repair.bundle) {
      moves.push(to_repair(:bundle, repair.bundle, Ticket { ..ticket, bundle: repair.bundle }))
    }

    if typos.is_one_slip(ticket.step, repair.step) {
      moves.push(to_repair(:step, repair.step, Ticket { ..ticket, step: repair.step }))
    }
  }

  moves.filter(move => {
    claimed = payday.pools.get(move.to)?.claimed() else 0
    claimed + ticket.pieces <= payday.records.allowance(move.to).pieces()
  })
}

fn to_repair(field: Field, value: Str, corrected: Ticket) -> Move {
  Move { field, value, to: corrected.work(), target: :authorized_repair }
}

fn merge_alternatives(moves: [(Ticket, Move)]) -> List<Suggestion> {
  moves.group_by(((ticket, move)) => (ticket.row, move.field, move.target)).map((_, group) => {
    (ticket, first) = group[0]
    values = group.map(((_, move)) => move.value)
    Suggestion { ticket, field: first.field, values, target: first.target }
  })
}

// Finds a count, such as 2 for 20, whose slip would explain the gap at the ticket's own step.
fn larger_count(ticket: Ticket, gap: Gap) -> Suggestion? {
  var values: List<Text> = ["{ticket.pieces + gap.sewn}", "{ticket.pieces + gap.room}"]
  values.dedup()
  values.retain(value => typos.is_one_slip("{ticket.pieces}", value))
  if values.is_empty() { return none }

  Suggestion { ticket, field: :pieces, values, target: :sewn_work }
}
