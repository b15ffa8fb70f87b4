// Lays out a payday for the wage clerk to read.
import unicode
import ./checks
import ./corrections { Suggestion, Suggestions }
import ./disputes { Dispute }
import ./earnings { Earnings }
import ./money
import ./payday { Payday }
import ./payroll
import ./pools { Pool }
import ./unclaimed { Evidence, Gap }

pub fn full(payday: Payday) -> Text {
  gaps = unclaimed.gaps(payday.records, payday.pools)
  suggestions = corrections.suggest(payday, gaps)
  short_counts = suggestions.for_gaps.map(each => suggestion_line("Suggestion", each)).join("")
  [
    earnings_and_accounts(payroll.rows(payday)),
    section("DISPUTED TICKETS", dispute_paragraphs(payday, suggestions).join("\n")),
    section("WORK DONE BUT NEVER CLAIMED", unclaimed_table(gaps) + short_counts),
    section("TICKETS ENTERED TWICE, COUNTED ONCE", repeated_tickets(payday)),
    section("SHARED BUNDLES AND REPAIRS, PAID IN FULL", shared_and_repaired(payday)),
    section("RECORDS TO CHECK", checks.warnings(payday).map(warning => "{warning}\n").join("")),
  ].join("\n")
}

fn section(title: Str, body: Str) -> Text {
  "{title}\n{if body.is_empty() { "None.\n" } else { body }}"
}

// Unlike the other sections, ACCOUNTS is left out if it's empty.
fn earnings_and_accounts(all: [(Text, Earnings)]) -> Text {
  text = section("EARNINGS", earnings_table(all))
  accounts = all.filter_map(((operator, each)) => each.account?.describe(operator)).join("")
  if accounts.is_empty() { text } else { "{text}\n{section("ACCOUNTS", accounts)}" }
}

fn earnings_table(all: [(Text, Earnings)]) -> Text {
  total = earnings.total(all)
  var rows: List<List<Text>> = [
    ["Operator", "Sewn", "Repaired", "Pay Tk", "Held pieces", "Held Tk"],
  ]
  for (operator, each) in all { rows.push(earnings_row(operator, each)) }
  rows.push(earnings_row("Total", total))

  var text = unicode.format_table(rows, [:left, :right, :right, :right, :right, :right])
  if total.held_without_rate > 0 {
    text.add("+ Some held pieces match no record, so they have no rate yet.\n")
  }

  text
}

fn earnings_row(label: Str, each: Earnings) -> List<Text> {
  [
    label,
    each.sewn.with_commas(),
    each.repaired.with_commas(),
    each.pay.text().with_commas(),
    each.held.with_commas(),
    each.held_worth.text().with_commas() + if each.held_without_rate > 0 { "+" } else { "" },
  ]
}

fn dispute_paragraphs(payday: Payday, suggestions: Suggestions) -> List<Text> {
  var paragraphs = List<Text>()
  for dispute in disputes.find(payday) {
    var details = tickets_table(dispute.pool) + upheld_lines(dispute)
    for at, suggestion in suggestions.for_disputes[dispute.work] {
      details.add(suggestion_line(if at == 0 { "Suggestion" } else { "Or" }, suggestion))
    }

    paragraphs.push("{dispute.work.describe()}: {dispute_reason(dispute)}.\n{indented(details)}")
  }

  paragraphs
}

fn pieces_text(count: Int) -> Text { count.with_noun("piece", "pieces") }

fn dispute_reason(dispute: Dispute) -> Text {
  pool = dispute.pool
  match dispute.allowance() {
    :allowed(pieces, _) if dispute.work.repair is none =>
      "{pieces_text(pool.claimed())} claimed, but {pieces} reached the step"
    :allowed(pieces, _) => "{pieces_text(pool.claimed())} claimed, but {pieces} authorized"
    :refused(:unknown_bundle) => "there's no such bundle"
    :refused(:step_not_required) => "the bundle doesn't need this step"
    :refused(:unknown_repair) => "no such repair was authorized"
    :refused(:different_repair(repair)) =>
      "this repair is for {repair.operator}, on bundle {repair.bundle}, step {repair.step}"
  }
}

fn tickets_table(pool: Pool) -> Text {
  var rows: List<List<Text>> = [
    ["Ticket", "Operator", "Row", "Pieces", "Paid before", "Paid now", "Held"],
  ]
  for outcome in pool.outcomes {
    ticket = outcome.ticket
    counts: List<Int> = [
      ticket.row,
      ticket.pieces,
      ticket.paid_before,
      outcome.payable,
      outcome.held(),
    ]
    labels: List<Text> = [ticket.number, ticket.operator]
    rows.push(labels + counts.map(count => "{count}"))
  }

  unicode.format_table(rows, [:left, :left, :right, :right, :right, :right, :right])
}

fn upheld_lines(dispute: Dispute) -> Text {
  var text = ""
  for outcome in dispute.pool.outcomes {
    ticket = outcome.ticket
    if dispute.upholds(ticket) {
      text.add("Ticket {ticket.number} (row {ticket.row}) is upheld.\n")
    }
  }

  text
}

fn suggestion_line(lead: Str, suggestion: Suggestion) -> Text {
  noun = if suggestion.rows.size == 1 { "row" } else { "rows" }
  rows = suggestion.rows.map(row => "{row}").join(", ")
  change = "{suggestion.field.name} {suggestion.values.join(" or ")}"
  effect = match suggestion.target {
    :sewn_work => "fill work that was done but never claimed"
    :waiting_work => "fill an unclaimed step, though nothing shows that it's done"
    :authorized_repair => "fill an authorized repair"
    :repeat => "make it a repeat of another row"
  }

  "{lead}: on ticket {suggestion.ticket.number} ({noun} {rows}), {change} would {effect}.\n"
}

fn indented(text: Str) -> Text { text.lines().map(line => "  {line}\n").join("") }

fn unclaimed_table(gaps: [Gap]) -> Text {
  var rows: List<List<Text>> = [["Bundle", "Step", "Pieces", "Worth Tk", "Shown by"]]
  for gap in gaps {
    if gap.sewn == 0 { continue }
    worth = money.to_pay(money.worth(gap.sewn, gap.rate)).text().with_commas()
    rows.push([gap.work.bundle, gap.work.step, "{gap.sewn}", worth, evidence_text(gap.evidence)])
  }

  if rows.size == 1 { return "" }

  unicode.format_table(rows, [:left, :left, :right, :right])
}

fn evidence_text(evidence: Evidence) -> Text {
  match evidence {
    :final_count => "the final count"
    :later_step(step) => "the tickets for step {step}"
    :rejects => "the rejects"
  }
}

fn repeated_tickets(payday: Payday) -> Text {
  payday.repeats
    .map(repeat => {
      ticket = repeat.ticket
      "Ticket {ticket.number} ({ticket.operator}): row {ticket.row} repeats row {repeat.counted_row}.\n"
    })
    .join("")
}

// Lists the tickets that a clerk might take for conflicts, and that aren't.
fn shared_and_repaired(payday: Payday) -> Text {
  var text = ""
  for work, pool in payday.pools {
    if pool.held() > 0 or pool.outcomes.all(outcome => outcome.payable == 0) { continue }
    first_operator = pool.outcomes[0].ticket.operator
    is_shared = pool.outcomes.any(outcome => outcome.ticket.operator != first_operator)
    if not is_shared and work.repair is none { continue }

    shares = pool.outcomes.map(outcome => "{outcome.ticket.operator} {outcome.ticket.pieces}")
    text.add("{work.describe()}: {shares.join(" + ")} of {pieces_text(pool.limit)}\n")
  }

  text
}
