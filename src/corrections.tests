import ./samples { payday_of }

fn suggested(bundles: Str, tickets: Str, repairs: Str = "") -> List<Text> {
  payday = payday_of(bundles, tickets, repairs: repairs)
  found = suggest(payday, unclaimed.gaps(payday.records, payday.pools))
  all = found.for_disputes.values().flat_map(each => each) + found.for_gaps
  all.map(
    each => "{each.ticket.number} {each.field.name} {each.values.join("/")} {each.target.name}"
  )
}

test "a mistyped bundle" {
  expect suggested("127,P,20,10,20\n555,P,20,10,20", "1,A,172,10,20,,")
    == ["1 bundle 127 sewn_work"]
}

test "a mistyped step" {
  expect suggested("101,P,20,10 20,20", "1,A,101,2O,20,,\n2,B,101,10,20,,")
    == ["1 step 20 sewn_work"]
}

test "a ticket has to fill the gap, and fit it" {
  bundles = "127,P,20,10,18"
  expect suggested(bundles, "1,A,172,10,{each(17, 21)},,").is_empty()
  expect suggested(bundles, "1,A,172,10,{each(18, 19, 20)},,").size == 1
  expect suggested(bundles, "1,A,172,10,8,,\n2,B,127,10,12,,") == ["1 bundle 127 sewn_work"]
}

test "work that was evidently sewn is preferred, and equal choices are all given" {
  waiting = "101,P,20,10,\n102,P,20,10,\n104,P,21,10,"
  expect suggested(waiting, "1,A,109,10,20,,") == ["1 bundle 101/102 waiting_work"]
  expect suggested("{waiting}\n103,P,20,10,20", "1,A,109,10,20,,") == ["1 bundle 103 sewn_work"]
}

test "the ticket that the step can do without is preferred" {
  bundles = "101,P,20,10,20\n102,P,20,10,20\n103,P,5,10,5"
  expect suggested(bundles, "1,A,101,10,20,,\n2,B,101,10,5,,") == ["2 bundle 103 sewn_work"]
}

test "a slight overclaim isn't sent to a bundle that nobody has started" {
  expect suggested("101,P,18,10,\n102,P,20,10,", "1,A,101,10,20,,").is_empty()
}

test "a ticket that's paid in full stays where it is" {
  expect suggested("101,P,20,10,20\n102,P,20,10,20", "1,A,101,10,20,,").is_empty()
}

test "a repair ticket with a wrong or missing number" {
  repair_fix = [
    ("101,10,3,", "repair R1"),
    ("101,10,3,R7", "repair R1"),
    ("110,10,3,R1", "bundle 101"),
    ("101,20,3,R1", "step 10"),
  ]
  for (typed, fix) in repair_fix {
    expect suggested("101,P,20,10,", "1,A,101,10,20,,\n2,C,{typed},", "R1,C,101,10,3,")
      == ["2 {fix} authorized_repair"]
  }
}

test "a repair that's someone else's, too small or already claimed isn't suggested" {
  tickets =
    each("2,B,101,10,3,,", "2,B,110,10,3,R1,", "2,C,101,10,4,,", "2,C,101,10,3,,\n3,C,101,10,3,R1,")
  expect suggested("101,P,20,10,", "1,A,101,10,20,,\n{tickets}", "R1,C,101,10,3,").is_empty()
}

test "a count that lost a digit" {
  expect suggested("101,P,20,10,20", "1,A,101,10,2,,") == ["1 pieces 20 sewn_work"]
  expect suggested("101,P,20,10,20", "1,A,101,10,13,,").is_empty()
  expect suggested("101,P,20,10,", "1,A,101,10,2,,").is_empty()
  expect suggested("101,P,20,10,20", "1,A,101,10,2,,\n2,B,110,10,18,,")
    == ["2 bundle 101 sewn_work"]
}

test "a late ticket for a removed bundle doesn't send its paid tickets elsewhere" {
  expect suggested("102,P,20,10,20", "1,A,101,10,20,,20\n2,B,101,10,5,,").is_empty()
  expect suggested("102,P,20,10,20", "1,A,101,10,20,,20\n2,B,101,10,20,,")
    == ["2 bundle 102 sewn_work"]
}

test "a paid ticket may be the mistyped one, if moving it would free pieces" {
  expect suggested("101,P,20,10,20\n102,P,5,10,5", "1,A,101,10,5,,5\n2,B,101,10,20,,")
    == ["1 bundle 102 sewn_work"]
}
