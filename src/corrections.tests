import ./factory { Draw, Factory, Job, Paper }
import ./input { Files }
import ./model { Entry, Opening }
import ./samples { files_of, full_sheet, payday_of }

fn suggested(bundles: Str, tickets: Str, repairs: Str = "") -> List<Text> {
  suggested_for(payday_of(bundles, tickets, repairs: repairs))
}

fn suggested_with_marks(bundles: Str, tickets: Str) -> List<Text> {
  suggested_for(Payday.of(Files { ..files_of(bundles, ""), tickets: full_sheet(tickets) }))
}

fn suggested_for(payday: Payday) -> List<Text> {
  found = suggest(payday, unclaimed.gaps(payday.records, payday.pools))
  all = found.for_disputes.values().flat_map(each => each) + found.for_gaps
  all.map(
    each => "{each.ticket.number} {each.field.name} {each.values.join("/")} {each.target.name}"
  )
}

test "a mistyped bundle" {
  expect suggested("127,P,20,10,20\n555,P,20,10,20", "1,A,172,10,20,,")
    == ["1 bundle 127 sewn_work"]
}

test "a mistyped step" {
  expect suggested("101,P,20,10 20,20", "1,A,101,2O,20,,\n2,B,101,10,20,,")
    == ["1 step 20 sewn_work"]
}

test "a ticket has to fill the gap, and fit it" {
  bundles = "127,P,20,10,18"
  expect suggested(bundles, "1,A,172,10,{each(17, 21)},,").is_empty()
  expect suggested(bundles, "1,A,172,10,{each(18, 19, 20)},,").size == 1
  expect suggested(bundles, "1,A,172,10,8,,\n2,B,127,10,12,,") == ["1 bundle 127 sewn_work"]
}

test "work that was evidently sewn is preferred, and equal choices are all given" {
  waiting = "101,P,20,10,\n102,P,20,10,\n104,P,21,10,"
  expect suggested(waiting, "1,A,109,10,20,,") == ["1 bundle 101/102 waiting_work"]
  expect suggested("{waiting}\n103,P,20,10,20", "1,A,109,10,20,,") == ["1 bundle 103 sewn_work"]
}

test "the ticket that the step can do without is preferred" {
  bundles = "101,P,20,10,20\n102,P,20,10,20\n103,P,5,10,5"
  expect suggested(bundles, "1,A,101,10,20,,\n2,B,101,10,5,,") == ["2 bundle 103 sewn_work"]
}

test "a slight overclaim isn't sent to a bundle that nobody has started" {
  expect suggested("101,P,18,10,\n102,P,20,10,", "1,A,101,10,20,,").is_empty()
}

test "a ticket that's paid in full stays where it is" {
  expect suggested("101,P,20,10,20\n102,P,20,10,20", "1,A,101,10,20,,").is_empty()
}

test "a repair ticket with a wrong or missing number" {
  repair_fix = [
    ("101,10,3,", "repair R1"),
    ("101,10,3,R7", "repair R1"),
    ("110,10,3,R1", "bundle 101"),
    ("101,20,3,R1", "step 10"),
  ]
  for (typed, fix) in repair_fix {
    expect suggested("101,P,20,10,", "1,A,101,10,20,,\n2,C,{typed},", "R1,C,101,10,3,")
      == ["2 {fix} authorized_repair"]
  }
}

test "a repair that's someone else's, too small or already claimed isn't suggested" {
  tickets =
    each("2,B,101,10,3,,", "2,B,110,10,3,R1,", "2,C,101,10,4,,", "2,C,101,10,3,,\n3,C,101,10,3,R1,")
  expect suggested("101,P,20,10,", "1,A,101,10,20,,\n{tickets}", "R1,C,101,10,3,").is_empty()
}

test "a count that lost a digit" {
  expect suggested("101,P,20,10,20", "1,A,101,10,2,,") == ["1 pieces 20 sewn_work"]
  expect suggested("101,P,20,10,20", "1,A,101,10,13,,").is_empty()
  expect suggested("101,P,20,10,", "1,A,101,10,2,,").is_empty()
  expect suggested("101,P,20,10,20", "1,A,101,10,2,,\n2,B,110,10,18,,")
    == ["2 bundle 101 sewn_work"]
}

test "a late ticket for a removed bundle doesn't send its paid tickets elsewhere" {
  expect suggested("102,P,20,10,20", "1,A,101,10,20,,20\n2,B,101,10,5,,").is_empty()
  expect suggested("102,P,20,10,20", "1,A,101,10,20,,20\n2,B,101,10,20,,")
    == ["2 bundle 102 sewn_work"]
}

test "a paid ticket may be the mistyped one, if moving it would free pieces" {
  expect suggested("101,P,20,10,20\n102,P,5,10,5", "1,A,101,10,5,,5\n2,B,101,10,20,,")
    == ["1 bundle 102 sewn_work"]
}

test "a ticket is surplus by its step's excess, and not by all that's held" {
  // The excess is 4, though each operator is held back by 4. Only ticket 3 can be done without.
  bundles = "101,P,20,10,20\n102,P,4,10,4\n103,P,8,10,8"
  expect suggested(bundles, "1,A,101,10,12,,\n2,B,101,10,8,,\n3,C,101,10,4,,")
    == ["3 bundle 102 sewn_work"]

  // The excess is 5, though only 2 pieces are left to hold.
  expect suggested("101,P,20,10,\n102,P,5,10,", "1,A,101,10,20,,20\n2,B,101,10,5,,3")
    == ["2 bundle 102 waiting_work"]
}

test "an upheld ticket's better suggestion doesn't hide another ticket's" {
  bundles = "101,P,20,10,20\n102,P,20,10,20\n103,P,5,10,5"
  expect suggested_with_marks(bundles, "1,A,101,10,20,,,,,\n2,B,101,10,5,,,,,uphold")
    == ["1 bundle 102 sewn_work"]
}

test "uphold doesn't stop a larger count being suggested, since there's no dispute" {
  expect suggested_with_marks("101,P,20,10,20", "1,A,101,10,2,,,,,uphold")
    == ["1 pieces 20 sewn_work"]
}

// The rest is a model of the rules in NOTES.md. It tries every value in every field of each ticket.
fn without(text: Str, at: Int) -> Text { text[..at] + text[at + 1..] }

fn is_slip(a: Str, b: Str) -> Bool {
  if a == b { return false }
  if a.size < b.size { return is_slip(b, a) }

  for at in 0..a.size {
    if without(a, at) == b or (a.size == b.size and without(a, at) == without(b, at)) {
      return true
    }

    if at > 0 and a[..at - 1] + a[at..at + 1] + a[at - 1..at] + a[at + 1..] == b { return true }
  }

  false
}

// Each change to one field that's worth trying, and the job that it gives.
fn changes(job: Job) -> List<(Field, Text, Job)> {
  bundles = factory.bundle_numbers.filter(number => is_slip(job.bundle, number))
  steps = factory.step_codes.filter(code => is_slip(job.step, code))
  bundles.map(bundle => (Field.bundle, bundle, Job { ..job, bundle }))
    + steps.map(step => (Field.step, step, Job { ..job, step }))
    + factory.repair_numbers.map(repair => (Field.repair, repair, Job { ..job, repair }))
}

// The slow model of one factory.
data Modeled { factory: Factory, entries: List<Entry>, openings: List<Opening> }

fn Modeled.rivals(self, job: Job) -> List<Entry> {
  @entries.filter(entry => model.competes(job, entry.paper.job))
}

fn Modeled.claimed(self, job: Job) -> Int { @rivals(job).sum(entry => entry.paper.pieces) }

fn Modeled.limit(self, job: Job) -> Int { model.allowed(@factory, job).map(each => each.0) else 0 }

fn Modeled.opening(self, job: Job) -> Opening? {
  if job.repair is not none { return none }
  @openings.first_where(each => each.bundle == job.bundle and each.step == job.step)
}

fn Modeled.target(self, job: Job, pieces: Int) -> Target? {
  if @claimed(job) + pieces > @limit(job) { return none }
  opening = @opening(job) else return :authorized_repair
  if opening.sewn > 0 and pieces >= opening.sewn { return :sewn_work }
  if pieces == opening.room { :waiting_work } else { none }
}

fn Modeled.unless_repeat(self, corrected: Paper, target: Target) -> Target {
  if @factory.papers.any(other => model.is_same_paper(other, corrected)) { :repeat } else { target }
}

data Offer { entry: Entry, field: Field, value: Text, to: Job, target: Target, is_surplus: Bool }

fn Offer.rank(self) -> (Bool, Bool) { (@target != :waiting_work, @is_surplus) }

// All the changes that have some support, before any is preferred.
fn Modeled.offers(self, entry: Entry) -> List<Offer> {
  job = entry.paper.job
  pieces = entry.paper.pieces
  if @rivals(job).all(rival => rival.held == 0) { return [] }
  if @limit(job) == 0 and entry.held == 0 { return [] }
  if entry.paper.settle == "uphold" and entry.rate is not none { return [] }

  is_surplus = @claimed(job) - pieces >= @limit(job)
  changes(job)
    .filter_map(((field, value, to)) => {
      target = @unless_repeat(Paper { ..entry.paper, job: to }, try @target(to, pieces))
      Offer { entry, field, value, to, target, is_surplus }
    })
    .filter(offer => offer.rank() != (false, false))
}

fn Modeled.suggestions(self) -> List<Text> {
  all = @entries.flat_map(entry => @offers(entry))
  best = all.filter(offer => not all.any(other => {
    model.competes(offer.entry.paper.job, other.entry.paper.job) and other.rank() > offer.rank()
  }))

  var lines = best.map(each => "{each.entry.row} {each.field.name} {each.value} {each.target.name}")
  filling = best.filter(offer => offer.target != :repeat)
  for entry in @entries {
    opening = @opening(entry.paper.job) else continue
    if opening.sewn == 0 or filling.any(offer => @opening(offer.to) == opening) { continue }
    for extra in Set.of([opening.sewn, opening.room]) {
      pieces = entry.paper.pieces + extra
      if is_slip("{entry.paper.pieces}", "{pieces}") {
        target = @unless_repeat(Paper { ..entry.paper, pieces }, :sewn_work)
        lines.push("{entry.row} pieces {pieces} {target.name}")
      }
    }
  }

  lines.sorted()
}

fn expect_modeled(drawn: Factory) {
  payday = Payday.of(drawn.files())
  found = suggest(payday, unclaimed.gaps(payday.records, payday.pools))
  for work, listed in found.for_disputes { expect listed.all(each => each.ticket.work() == work) }

  offered = (found.for_disputes.values().flat_map(each => each) + found.for_gaps).flat_map(each => {
    each.values.map(value => "{each.ticket.row} {each.field.name} {value} {each.target.name}")
  })

  modeled = Modeled {
    factory: drawn,
    entries: model.entries(drawn),
    openings: model.openings(drawn),
  }

  expect offered.sorted() == modeled.suggestions()
}

test "just the model's suggestions are offered" (draw: Draw) { expect_modeled(draw.factory()) }

// Two kinds of support seldom meet in one dispute, so this tries more factories than a draw does.
test "the model's suggestions are offered in many busy factories" {
  for seed in 0..4000 {
    expect_modeled(Draw { seed: u32(seed), tickets: 5 + seed % 8 }.factory())
  }
}

test "the model's suggestions are offered where tickets share their numbers" {
  for seed in 0..1000 { expect_modeled(factory.with_shared_numbers(seed)) }
}
