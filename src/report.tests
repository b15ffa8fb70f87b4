import ./factory { Draw, Factory }
import ./model { Entry }
import ./samples { payday_of }

fn disputes_of(payday: Payday) -> List<Text> { disputes(payday, corrections.suggest(payday, [])) }

test "each kind of dispute says why" {
  tickets = """
    1,A,101,10,25,,
    2,A,999,10,5,,
    3,A,101,30,5,,
    4,B,101,10,4,R1,
    5,C,101,10,3,R1,
    6,C,101,10,3,R9,
    7,C,101,20,20,,
    """
  payday = payday_of("101,P,20,10 20,", tickets, repairs: "R1,B,101,10,3,")
  expect disputes_of(payday).map(paragraph => Text(paragraph.lines()[0])) == [
    "Bundle 101, step 10: 25 pieces claimed, but 20 reached the step.",
    "Bundle 999, step 10: there's no such bundle.",
    "Bundle 101, step 30: the bundle doesn't need this step.",
    "Bundle 101, step 10, repair R1: 4 pieces claimed, but 3 authorized.",
    "Bundle 101, step 10, repair R1: this repair is for B, on bundle 101, step 10.",
    "Bundle 101, step 10, repair R9: no such repair was authorized.",
  ]
  expect full(payday).contains("6.00+\n+ Some held pieces match no record")
}

test "work that an earlier payday settled isn't listed again" {
  payday = payday_of("101,P,20,10 20,", "1,A,101,10,12,,12\n2,B,101,10,8,,8\n3,A,999,10,5,,5")
  expect disputes_of(payday).is_empty() and shared_and_repaired(payday).is_empty()
}

test "a payday with no tickets has a report" {
  expect full(payday_of("", "")).contains("DISPUTED TICKETS\nNone.\n")
}

test "a count that may be too small is shown with the unclaimed work" {
  expect full(payday_of("101,P,20,10,20", "7,A,101,10,2,,")).contains(
    "the final count\nSuggestion: on ticket 7 (row 2), pieces 20 would fill work that was done"
  )
}

// The lines under one of the report's titles, with one space between cells and no blank lines.
fn printed_under(title: Str, factory: Factory) -> List<Text> {
  lines = model.squeezed(full(Payday.of(factory.files())))
  below = lines[(lines.find(title) else panic("every section is always printed")) + 1..]
  end = below.find_where(
    line => line.size > 10 and not line.bytes.any(c => c is 'a'..='z' | '0'..='9')
  )
  below[..end else below.size].filter(line => line != "" and line != "None.")
}

fn amount(poisha: Int) -> Text { model.taka(poisha).with_commas() }

// A row of earnings for these operators. Each one's money is rounded before it's added.
fn model_earnings(label: Str, people: [List<Entry>]) -> Text {
  all = people.flat_map(own => own)
  pay = people.sum(own => model.pay_of(own))
  held_worth = people.sum(own => model.poisha(own.sum(entry => entry.held * (entry.rate else 0))))
  mark = if all.any(entry => entry.held > 0 and entry.rate is none) { "+" } else { "" }
  held = "{all.sum(entry => entry.held)} {amount(held_worth)}{mark}"
  "{label} {model.sewn_of(all)} {model.repaired_of(all)} {amount(pay)} {held}"
}

// The model's pay knows nothing of suggestions, so this also shows that they change nobody's.
test "the earnings and their total match the model" (draw: Draw) {
  factory = draw.factory()
  people = model.by_operator(factory)
  total = model_earnings("Total", people.map(((_, own)) => own))
  var expected = people.map(((operator, own)) => model_earnings(operator, [own])) + [total]
  if total.ends_with("+") {
    expected.push("+ Some held pieces match no record, so they have no rate yet.")
  }

  expect printed_under("EARNINGS", factory)[1..] == expected
}
