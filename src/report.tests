import ./samples { payday_of }

fn disputes_of(payday: Payday) -> List<Text> { disputes(payday, corrections.suggest(payday, [])) }

test "each kind of dispute says why" {
  tickets = """
    1,A,101,10,25,,
    2,A,999,10,5,,
    3,A,101,30,5,,
    4,B,101,10,4,R1,
    5,C,101,10,3,R1,
    6,C,101,10,3,R9,
    7,C,101,20,20,,
    """
  payday = payday_of("101,P,20,10 20,", tickets, repairs: "R1,B,101,10,3,")
  expect disputes_of(payday).map(paragraph => Text(paragraph.lines()[0])) == [
    "Bundle 101, step 10: 25 pieces claimed, but 20 reached the step.",
    "Bundle 999, step 10: there's no such bundle.",
    "Bundle 101, step 30: the bundle doesn't need this step.",
    "Bundle 101, step 10, repair R1: 4 pieces claimed, but 3 authorized.",
    "Bundle 101, step 10, repair R1: this repair is for B, on bundle 101, step 10.",
    "Bundle 101, step 10, repair R9: no such repair was authorized.",
  ]
  expect full(payday).contains("6.00+\n+ Some held pieces match no record")
}

test "work that an earlier payday settled isn't listed again" {
  payday = payday_of("101,P,20,10 20,", "1,A,101,10,12,,12\n2,B,101,10,8,,8\n3,A,999,10,5,,5")
  expect disputes_of(payday).is_empty() and shared_and_repaired(payday).is_empty()
}

test "a payday with no tickets has a report" {
  expect full(payday_of("", "")).contains("DISPUTED TICKETS\nNone.\n")
}

test "a count that may be too small is shown with the unclaimed work" {
  expect full(payday_of("101,P,20,10,20", "7,A,101,10,2,,")).contains(
    "the final count\nSuggestion: on ticket 7 (row 2), pieces 20 would fill work that was done"
  )
}
