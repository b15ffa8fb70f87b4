// Oddities in the files that hold back no pay, but that a clerk should look into.
import ./bundles { Bundle }
import ./money { Rate }
import ./payday { Payday }
import ./tickets { Ticket, Work }

pub fn warnings(payday: Payday) -> List<Text> {
  reused_numbers(payday)
    + final_counts(payday)
    + large_repairs(payday)
    + overpayments(payday)
    + corrected_payments(payday)
}

fn reused_numbers(payday: Payday) -> List<Text> {
  var positions_by_number = Map<Text, List<Int>>()
  for at, line in payday.lines {
    positions_by_number.get_or_insert(line.outcome.ticket.bare_number(), []).push(at)
  }

  var found = List<Text>()
  for _, positions in positions_by_number {
    if positions.size == 1 { continue }
    number = payday.lines[positions[0]].outcome.ticket.number
    listed = positions.map(at => "{payday.lines[at].outcome.ticket.row}").join(", ")
    found.push(
      "Ticket {number} has different details in rows {listed}. Each was taken as a ticket."
    )
  }

  found
}

fn final_counts(payday: Payday) -> List<Text> {
  payday.records.bundles.filter_map((_, bundle) => final_count_warning(bundle))
}

fn final_count_warning(bundle: Bundle) -> Text? {
  counted = try bundle.final_count
  if counted == bundle.surviving() { return none }

  rejected = bundle.cut - bundle.surviving()
  "Bundle {bundle.number}: {bundle.cut} cut and {rejected} rejected should leave {bundle.surviving()}, but the final count is {counted}."
}

// A garment can be repaired twice, so this isn't refused.
fn large_repairs(payday: Payday) -> List<Text> {
  var found = List<Text>()
  for number, repair in payday.records.repairs {
    reached = payday.records.allowance(Work { bundle: repair.bundle, step: repair.step }).pieces()
    if repair.pieces > reached {
      found.push("Repair {number} authorizes {repair.pieces}, but only {reached} reached its step.")
    }
  }

  found
}

// This happens when a reject is recorded after payday, or a paid step or repair is withdrawn.
fn overpayments(payday: Payday) -> List<Text> {
  var found = List<Text>()
  for work, pool in payday.pools {
    // A finished bundle may be removed, while its paid tickets stay.
    if not payday.records.bundles.has(work.bundle) { continue }

    paid = pool.paid_before()
    if paid > pool.limit {
      found.push(
        "{work.describe()}: earlier paydays paid for {paid}, but the records now allow {pool.limit}."
      )
    }
  }

  found
}

// A correction moves a ticket's paid pieces but not its money, so it's listed until it's settled.
fn corrected_payments(payday: Payday) -> List<Text> {
  var found = List<RowWarning>()
  for line in payday.lines {
    if line.is_settling() { continue }
    ticket = line.outcome.ticket
    if line.rate is some(rate) { found.append(differences(ticket, rate)) }
    if ticket.mark is :yes { found.push(about(ticket, "it can't be settled yet")) }
  }

  for repeat in payday.repeats {
    ticket = repeat.ticket
    if ticket.paid_before > 0 or (ticket.paid_tk is some(paid) and paid > 0) {
      found.push(about(ticket, "this repeat shows a payment, so it may have been paid twice"))
    }
  }

  found.sort_by_int(warning => warning.row)
  found.map(warning => warning.text)
}

fn differences(ticket: Ticket, rate: Rate) -> List<RowWarning> {
  var found = List<RowWarning>()
  if ticket.paid_tk is some(paid) {
    worth = money.worth(ticket.paid_before, rate)
    if paid != worth {
      (was, now) = (money.exact_text(paid), money.exact_text(worth))
      found.push(about(ticket, "Tk {was} was paid, but its paid pieces are now worth Tk {now}"))
    }
  }

  if ticket.has_changed_hands() { found.push(about(ticket, "it was paid to {ticket.payee()}")) }

  found
}

data RowWarning { row: Int, text: Text }

fn about(ticket: Ticket, problem: Str) -> RowWarning {
  text = "Ticket {ticket.number} ({ticket.operator}, row {ticket.row}): {problem}."
  RowWarning { row: ticket.row, text }
}
