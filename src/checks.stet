// Oddities in the files that hold back no pay, but that a clerk should look into.
import ./bundles { Bundle }
import ./payday { Payday }
import ./tickets { Work }

pub fn warnings(payday: Payday) -> List<Text> {
  reused_numbers(payday) + final_counts(payday) + large_repairs(payday) + overpayments(payday)
}

fn reused_numbers(payday: Payday) -> List<Text> {
  var positions_by_number = Map<Text, List<Int>>()
  for at, line in payday.lines {
    positions_by_number.get_or_insert(line.outcome.ticket.bare_number(), []).push(at)
  }

  var found = List<Text>()
  for _, positions in positions_by_number {
    if positions.size == 1 { continue }
    number = payday.lines[positions[0]].outcome.ticket.number
    listed = positions.map(at => "{payday.lines[at].outcome.ticket.row}").join(", ")
    found.push(
      "Ticket {number} has different details in rows {listed}. Each was taken as a ticket."
    )
  }

  found
}

fn final_counts(payday: Payday) -> List<Text> {
  payday.records.bundles.filter_map((_, bundle) => final_count_warning(bundle))
}

fn final_count_warning(bundle: Bundle) -> Text? {
  counted = try bundle.final_count
  if counted == bundle.surviving() { return none }

  rejected = bundle.cut - bundle.surviving()
  "Bundle {bundle.number}: {bundle.cut} cut and {rejected} rejected should leave {bundle.surviving()}, but the final count is {counted}."
}

// A garment can be repaired twice, so this isn't refused.
fn large_repairs(payday: Payday) -> List<Text> {
  var found = List<Text>()
  for number, repair in payday.records.repairs {
    reached = payday.records.allowance(Work { bundle: repair.bundle, step: repair.step }).pieces()
    if repair.pieces > reached {
      found.push("Repair {number} authorizes {repair.pieces}, but only {reached} reached its step.")
    }
  }

  found
}

// This happens when a reject is recorded after payday, or a paid step or repair is withdrawn.
fn overpayments(payday: Payday) -> List<Text> {
  var found = List<Text>()
  for work, pool in payday.pools {
    // A finished bundle may be removed, while its paid tickets stay.
    if not payday.records.bundles.has(work.bundle) { continue }

    paid = pool.outcomes.sum(outcome => outcome.ticket.paid_before)
    if paid > pool.limit {
      found.push(
        "{work.describe()}: earlier paydays paid for {paid}, but the records now allow {pool.limit}."
      )
    }
  }

  found
}
