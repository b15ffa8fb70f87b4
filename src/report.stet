// Lays out a payday for the wage clerk to read.
import unicode
import ./earnings { Earnings }
import ./payday { Payday }

pub fn full(payday: Payday) -> Text {
  section("EARNINGS", earnings_table(earnings.by_operator(payday.lines)))
}

fn section(title: Str, body: Str) -> Text {
  "{title}\n{if body.is_empty() { "None.\n" } else { body }}"
}

fn earnings_table(all: [(Text, Earnings)]) -> Text {
  total = earnings.total(all)
  var rows: List<List<Text>> = [
    ["Operator", "Sewn", "Repaired", "Pay Tk", "Held pieces", "Held Tk"],
  ]
  for (operator, each) in all { rows.push(earnings_row(operator, each)) }
  rows.push(earnings_row("Total", total))

  var text = unicode.format_table(rows, [:left, :right, :right, :right, :right, :right])
  if total.held_without_rate > 0 {
    text.add("+ Some held pieces match no record, so they have no rate yet.\n")
  }

  text
}

fn earnings_row(label: Str, each: Earnings) -> List<Text> {
  [
    label,
    each.sewn.with_commas(),
    each.repaired.with_commas(),
    each.pay.text().with_commas(),
    each.held.with_commas(),
    each.held_worth.text().with_commas() + if each.held_without_rate > 0 { "+" } else { "" },
  ]
}
