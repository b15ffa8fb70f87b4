import ./factory { Draw }
import ./model
import ./payday { Payday }
import ./samples { payday_of }

// The steps of one bundle of 20 pieces that have unclaimed work.
fn unclaimed(final: Str, tickets: Str, rejects: Str = "") -> List<(Text, Int, Evidence)> {
  payday = payday_of("101,P,20,10 20 30,{final}", tickets, rejects)
  gaps(payday.records, payday.pools)
    .filter(gap => gap.sewn > 0)
    .map(gap => (gap.work.step, gap.sewn, gap.evidence))
}

test "a final count shows that every step was done" {
  expect unclaimed("20", "1,A,101,10,20,,\n2,B,101,20,12,,")
    == [("20", 8, :final_count), ("30", 20, :final_count)]
}

test "a later step shows that the earlier ones were done, and says nothing of those after it" {
  expect unclaimed("", "1,A,101,20,15,,") == [("10", 15, :later_step("20"))]
  expect unclaimed("", "").is_empty()
}

test "rejected pieces went through the steps before their reject" {
  expect unclaimed("18", "1,A,101,30,18,,", rejects: "101,20,2")
    == [("10", 20, :final_count), ("20", 20, :final_count)]
  expect unclaimed("", "", rejects: "101,20,2\n101,cutting,5")
    == [("10", 2, :rejects), ("20", 2, :rejects)]
}

test "missing pieces, and more than were cut, aren't taken as sewn" {
  others = "1,A,101,10,17,,\n2,A,101,20,17,,"
  expect unclaimed("17", others) == [("30", 17, :final_count)]
  expect unclaimed("25", others).map(gap => gap.1) == [3, 3, 20]
}

test "held pieces aren't evidence, and aren't unclaimed either" {
  expect unclaimed("", "1,A,101,20,20,,\n2,B,101,20,20,,").is_empty()
  expect unclaimed("20", "1,A,101,20,20,,\n2,B,101,20,20,,").map(gap => gap.0) == ["10", "30"]
}

test "a repair ticket doesn't claim the step" {
  payday = payday_of("101,P,20,10,20", "1,A,101,10,3,R1,", repairs: "R1,A,101,10,3,")
  expect gaps(payday.records, payday.pools).map(gap => gap.sewn) == [20]
}

test "pieces that an earlier payday paid are still evidence" {
  expect unclaimed("", "1,A,101,20,15,,{each(15, 6)}") == [("10", 15, :later_step("20"))]
  expect unclaimed("", "1,A,101,20,20,,15\n2,B,101,20,20,,") == [("10", 15, :later_step("20"))]
}

test "the gaps match the model" (draw: Draw) {
  factory = draw.factory()
  payday = Payday.of(factory.files())
  found = gaps(payday.records, payday.pools)
  expected = model.openings(factory)
  expect found.map(gap => (gap.work.bundle, gap.work.step, gap.rate.units, gap.room, gap.sewn))
    == expected.map(each => (each.bundle, each.step, each.rate, each.room, each.sewn))
  for at, gap in found {
    expect gap.sewn == 0 or expected[at].evidence.has(gap.evidence)
  }
}
