// Draws small factories, and types up their files. They have few names and numbers, so tickets
// often collide. Some of the numbers are one typing slip apart, and some aren't.
//
// A payday can be run on `draw.factory()`. After a test has changed one, by hand or by `marked` or
// `corrected`, it calls `runnable` unless it wants to see whether the run stops.
import random { Rng }
import ./input { Files }
import ./model
import ./samples { full_header }

// Money is in ten-thousandths of a taka.
pub const rates: Map<(Text, Text), Int> = Map.of_pairs([
  (("P", "10"), 10_000),
  (("P", "20"), 20_000),
  (("P", "21"), 3_750),
  (("Q", "10"), 8_500),
  (("Q", "20"), 125),
  (("Q", "21"), 1_230_001),
])

pub const operators: List<Text> = ["A", "B", "C"]
pub const people: List<Text> = ["A", "B", "C", "D"]              // The last has no tickets.
pub const bundle_numbers: List<Text> = ["12", "13", "31", "32"]  // The last is never cut.
pub const step_codes: List<Text> = ["10", "20", "21"]
pub const repair_numbers: List<Text> = ["R1", "R2", "R3"]  // The last is never authorized.

// `after` is none for a reject at cutting.
pub data Reject { after: Text?, pieces: Int }

pub data Cut {
  number: Text,
  style: Text,
  pieces: Int,
  steps: List<Text>,
  rejects: List<Reject>,
  final_count: Int?,
}

// What a ticket claims to have done, and who did it.
pub data Job { operator: Text, bundle: Text, step: Text, repair: Text? }

// An authorization for a repair, whose number is the job's `repair`.
pub data Permit { job: Job, pieces: Int, rate: Int? }

// `zeros` is how many are typed before the number.
pub data Paper {
  number: Int,
  zeros: Int = 0,
  job: Job,
  pieces: Int,
  paid: Int,
  paid_tk: Int? = none,
  paid_to: Text? = none,
  settle: Text = "",
}

pub fn Paper.spelling(self) -> Text { "{"0".repeat(@zeros)}{@number}" }

pub data Factory {
  cuts: List<Cut>,
  permits: List<Permit>,
  papers: List<Paper>,
  debts: List<(Text, Int)> = [],
}

// A test takes one of these. If it fails, the number of tickets shrinks.
pub data Draw { seed: u32, tickets: Int } where 0 <= tickets <= 16

pub fn Draw.factory(self) -> Factory { @unchecked_factory().runnable() }

// This one may have rows that have to be settled before they're paid.
pub fn Draw.unchecked_factory(self) -> Factory {
  var rng = random.new(u64(@seed) * 17 + u64(@tickets))
  var factory = Factory { cuts: [], permits: [], papers: [] }
  for number in bundle_numbers.first_items(rng.between(1, 3)) {
    factory.cuts.push(draw_cut(edit rng, number))
  }

  for number in repair_numbers.first_items(rng.between(0, 2)) {
    job = Job { ..draw_job(edit rng, pick(edit rng, factory.cuts)), repair: number }
    own_rates: List<Int?> = [none, none, 0, 50_000, 21_250]
    factory.permits.push(Permit { job, pieces: rng.between(1, 6), rate: pick(edit rng, own_rates) })
  }

  for _ in 0..@tickets { factory.papers.push(draw_paper(edit rng, factory)) }
  for edit paper in factory.papers {
    paper.zeros = pick(edit rng, [0, 0, 0, 1, 2, 30])
    amounts: List<Int?> = [
      none,
      none,
      paper.paid * rates[("P", paper.job.step)],
      rng.below(20_000_000),
    ]
    paper.paid_tk = pick(edit rng, amounts)
    if rng.chance(0.4) { paper.paid_to = pick(edit rng, people) }
  }

  while rng.chance(0.5) {
    amounts = [0, rng.below(200), rng.below(30_000), rng.below(20_000_000)]
    factory.debts.push((pick(edit rng, people), pick(edit rng, amounts)))
  }

  if rng.chance(0.5) { factory } else { factory.marked(rng.below(1_000_000)).without_bad_marks() }
}

// The same rows, with new marks on some of them.
pub fn Factory.marked(self, seed: Int) -> Factory {
  var rng = random.new(u64(seed)), next = self
  marks: List<Text> = ["", "", "yes", "yes", "cancel", "uphold", "uphold"]
  for edit paper in next.papers { paper.settle = pick(edit rng, marks) }
  next
}

// Clears each mark and each paid_to that would stop the run.
pub fn Factory.runnable(self) -> Factory {
  var next = @without_bad_marks()
  for entry in model.to_settle_first(next) { next.papers[entry.row - 2].paid_to = none }
  next
}

// Clears the marks that are refused as the rows are read.
fn Factory.without_bad_marks(self) -> Factory {
  var next = self
  for at, paper in @papers {
    needs_paid_tk = paper.paid > 0 and paper.settle != "uphold"
    if model.counted_at(self, paper) != at or (needs_paid_tk and paper.paid_tk is none) {
      next.papers[at].settle = ""
    }
  }

  next
}

// A busy factory with only two ticket numbers, so one slip often makes a row repeat another.
pub fn with_shared_numbers(seed: Int) -> Factory {
  var factory = Draw { seed: u32(seed), tickets: 5 + seed % 8 }.factory()
  for edit paper in factory.papers { paper.number %= 2 }
  factory.runnable()
}

fn pick<T: Copy>(edit rng: Rng, choices: [T]) -> T { choices[rng.below(choices.size)] }

fn draw_cut(edit rng: Rng, number: Str) -> Cut {
  pieces = pick(edit rng, [4, 6, 6, 12])
  steps = rng.sample(step_codes, pick(edit rng, [1, 2, 3, 3]))
  var rejects = List<Reject>(), left = pieces
  while left > 0 and rng.chance(0.45) {
    lost = if rng.chance(0.8) { 1 } else { rng.between(1, left) }
    rejects.push(Reject { after: steps.get(rng.between(-1, steps.size - 1)), pieces: lost })
    left -= lost
  }

  counts: List<Int?> = [none, none, left, left, rng.between(0, pieces + 2)]
  style: Text = if rng.chance(0.5) { "P" } else { "Q" }
  Cut { number, style, pieces, steps, rejects, final_count: pick(edit rng, counts) }
}

fn draw_job(edit rng: Rng, cut: Cut) -> Job {
  operator = pick(edit rng, operators)
  Job { operator, bundle: cut.number, step: pick(edit rng, cut.steps), repair: none }
}

fn draw_paper(edit rng: Rng, factory: Factory) -> Paper {
  if rng.chance(0.1) and rng.choice(factory.papers) is some(earlier) {
    return Paper { ..earlier, paid: draw_paid(edit rng, earlier.pieces) }
  }

  cut = pick(edit rng, factory.cuts)
  var job = draw_job(edit rng, cut), whole = cut.pieces
  if rng.chance(0.25) and rng.choice(factory.permits) is some(permit) {
    job = permit.job
    whole = permit.pieces
  }

  while rng.chance(0.3) {
    match rng.below(5) {
      0 => job.operator = pick(edit rng, operators)
      1 => job.bundle = pick(edit rng, bundle_numbers)
      2 => job.step = pick(edit rng, step_codes)
      3 => job.repair = pick(edit rng, repair_numbers)
      else => job.repair = none
    }
  }

  counts = [whole, whole.ceil_div(2), rng.between(1, 3), rng.between(1, whole + 1)]
  pieces = pick(edit rng, counts)
  Paper { number: rng.between(1, 20), job, pieces, paid: draw_paid(edit rng, pieces) }
}

// The same rows after a clerk has changed any of their cells but paid_tk and paid_to, or some
// rates.
pub fn Factory.corrected(self, seed: u32) -> Factory {
  var rng = random.new(u64(seed)), next = self
  for edit cut in next.cuts {
    if rng.chance(0.2) { cut.style = "P" }
  }

  for edit paper in next.papers {
    other = if rng.chance(0.5) { pick(edit rng, @papers) } else { draw_paper(edit rng, self) }
    while rng.chance(0.5) {
      match rng.below(6) {
        0 => paper.job.operator = other.job.operator
        1 => paper.job.step = other.job.step
        2 => paper.job = other.job
        3 => paper.pieces = other.pieces
        4 => paper.paid = rng.between(0, paper.pieces)
        else => paper = Paper {
          ..paper,
          number: other.number,
          job: other.job,
          pieces: other.pieces,
        }
      }
    }

    paper.paid = min(paper.paid, paper.pieces)
  }

  next
}

fn draw_paid(edit rng: Rng, pieces: Int) -> Int {
  counts = [0, 0, 0, 0, pieces, rng.between(0, pieces)]
  pick(edit rng, counts)
}

fn rate_cell(rate: Int) -> Text { "{rate / 10_000}.{(rate % 10_000).zero_pad(4)}" }

// Shows ten-thousandths of a taka, with two to four decimal places.
pub fn amount_cell(units: Int) -> Text {
  whole = units / 10_000
  if units % 100 == 0 { return "{whole}.{(units % 10_000 / 100).zero_pad(2)}" }
  if units % 10 == 0 { return "{whole}.{(units % 10_000 / 10).zero_pad(3)}" }
  "{whole}.{(units % 10_000).zero_pad(4)}"
}

fn sheet(header: Str, rows: [Text]) -> Text { "{header}\n{rows.map(row => "{row}\n").join("")}" }

// The row of tickets.csv for this ticket.
pub fn Paper.typed(self) -> Text {
  paid = if @paid == 0 { "" } else { "{@paid}" }
  payment =
    "{paid},{@paid_tk.map(units => amount_cell(units)) else ""},{@paid_to else ""},{@settle}"
  "{@spelling()},{@job.operator},{@job.bundle},{@job.step},{@pieces},{@job.repair else ""},{payment}"
}

pub fn Factory.files(self) -> Files {
  rate_rows = rates.map(((style, step), rate) => "{style},{step},{rate_cell(rate)}")
  bundles = @cuts.map(cut => {
    final_count = cut.final_count.map(count => "{count}") else ""
    "{cut.number},{cut.style},{cut.pieces},{cut.steps.join(" ")},{final_count}"
  })

  rejects = @cuts.flat_map(
    cut => cut.rejects.map(each => "{cut.number},{each.after else "cutting"},{each.pieces}")
  )
  repairs = @permits.map(permit => {
    job = permit.job
    rate = permit.rate.map(units => rate_cell(units)) else ""
    "{job.repair else ""},{job.operator},{job.bundle},{job.step},{permit.pieces},{rate}"
  })

  Files {
    rates: sheet("style,step,rate", rate_rows),
    bundles: sheet("bundle,style,pieces,steps,final", bundles),
    rejects: sheet("bundle,after,pieces", rejects),
    repairs: sheet("repair,operator,bundle,step,pieces,rate", repairs),
    tickets: sheet(full_header, @papers.map(each => each.typed())),
    debts: sheet("operator,owed", @debts.map(((name, owed)) => "{name},{amount_cell(owed)}")),
  }
}
