// A slow model of the rules that shares no code with the program, and tests that compare whole
// paydays with it, from the files to the pay sheet.
import random
import ./corrections { Field }
import ./exports
import ./factory { Cut, Draw, Factory, Job, Paper, amount_cell, people, rates }
import ./input { Files }
import ./payday { Payday }
import ./pools { Pool }
import ./report
import ./unclaimed { Evidence }

// A ticket that counts, and what it's paid today.
pub data Entry { row: Int, paper: Paper, paid_now: Int, held: Int, rate: Int?, is_settled: Bool }

pub fn is_same_paper(a: Paper, b: Paper) -> Bool {
  a.number == b.number and a.job == b.job and a.pieces == b.pieces
}

// The position of the row that counts for this ticket, which is the first with the most paid.
pub fn counted_at(factory: Factory, paper: Paper) -> Int {
  most = factory.papers.filter(other => is_same_paper(other, paper)).map(other => other.paid).max()
  factory.papers.find_where(other => is_same_paper(other, paper) and other.paid == most)
    else panic("the paper is the factory's")
}

// For each piece that was cut, the number of steps that it reached.
fn journeys(cut: Cut) -> List<Int> {
  var pieces = List<Int>()
  for reject in cut.rejects {
    steps = (cut.steps.find_where(step => step == reject.after) else -1) + 1
    pieces.grow_by(reject.pieces, steps)
  }

  pieces.grow_to(cut.pieces, cut.steps.size)
  pieces
}

// The pieces that the records allow for this job, and their rate.
pub fn allowed(factory: Factory, job: Job) -> (Int, Int)? {
  cut = try factory.cuts.first_where(each => each.number == job.bundle)
  position = try cut.steps.find(job.step)
  step_rate = rates[(cut.style, job.step)]
  if job.repair is none {
    return (journeys(cut).count(steps => steps > position), step_rate)
  }

  permit = try factory.permits.first_where(each => each.job == job)
  (permit.pieces, permit.rate else step_rate)
}

pub fn competes(a: Job, b: Job) -> Bool {
  if a.repair is none { Job { ..a, operator: b.operator } == b } else { a == b }
}

// The rows that aren't repeats, with their numbers.
fn counted_rows(factory: Factory) -> List<(Int, Paper)> {
  var counted = List<(Int, Paper)>()
  for at, paper in factory.papers {
    if counted_at(factory, paper) == at { counted.push((at + 2, paper)) }
  }

  counted
}

// The pieces that a ticket would be paid if none were upheld. It's one of its own `rivals`.
fn usual_pay(row: Int, paper: Paper, rivals: [(Int, Paper)], limit: Int) -> Int {
  // Other operators take all that they claim, and so do this one's earlier rows. What was paid
  // before is gone too. This ticket gets what's left.
  var left = limit
  for (other_row, other) in rivals {
    is_first = other.job.operator != paper.job.operator or other_row < row
    left -= if is_first { other.pieces } else { other.paid }
  }

  left.clamp(0, paper.pieces - paper.paid)
}

// An upheld ticket gives way only to what was paid before, and to other upheld tickets.
fn upheld_pay(row: Int, paper: Paper, rivals: [(Int, Paper)], limit: Int) -> Int {
  gone = rivals.sum(((_, other)) => if other.settle == "uphold" { 0 } else { other.paid })
  usual_pay(row, paper, rivals.filter(((_, other)) => other.settle == "uphold"), limit - gone)
}

fn ruled_pay(row: Int, paper: Paper, rivals: [(Int, Paper)], limit: Int) -> Int {
  if paper.settle == "uphold" { return upheld_pay(row, paper, rivals, limit) }

  // What she'd have been paid anyway goes to her upheld tickets, and then to her earlier rows.
  var left = 0
  for (own_row, own) in rivals {
    if own.job.operator != paper.job.operator { continue }
    left += usual_pay(own_row, own, rivals, limit)
    if own.settle == "uphold" or own_row < row { left -= own.pieces - own.paid }
  }

  left.clamp(0, paper.pieces - paper.paid)
}

pub fn entries(factory: Factory) -> List<Entry> {
  counted = counted_rows(factory).filter(((_, paper)) => paper.settle != "cancel")
  counted.map(((row, paper)) => {
    allowance = allowed(factory, paper.job)
    rivals = counted.filter(((_, other)) => competes(other.job, paper.job))
    paid_now = ruled_pay(row, paper, rivals, allowance.map(each => each.0) else 0)
    held = paper.pieces - paper.paid - paid_now
    shown = counted.sum(((_, other)) => if competes(other.job, paper.job) { other.paid } else { 0 })
    is_settled = paper.settle == "yes" and allowance is some((limit, _)) and shown <= limit
    Entry { row, paper, paid_now, held, rate: allowance.map(each => each.1), is_settled }
  })
}

// The rows that stop the run, since they're paid pieces now but were paid to someone else before.
pub fn to_settle_first(factory: Factory) -> List<Entry> {
  entries(factory).filter(entry => {
    paper = entry.paper
    entry.paid_now > 0
      and paper.settle != "yes"
      and (paper.paid_to else paper.job.operator) != paper.job.operator
  })
}

// The row that the next payday's file has for this ticket.
fn Entry.carried(self) -> Paper {
  var next = Paper { ..@paper, paid: @paper.paid + @paid_now }
  if @is_settled {
    next = Paper { ..next, paid_tk: none, paid_to: none, settle: "" }
  }

  for piece in 0..next.paid {
    if next.paid_to is none { next.paid_to = @paper.job.operator }
    is_recorded = piece < @paper.paid and @paper.paid_tk is not none and not @is_settled
    if not is_recorded and @rate is some(rate) { next.paid_tk = (next.paid_tk else 0) + rate }
  }

  next
}

// The rows of the next payday's tickets.
pub fn next_papers(factory: Factory) -> List<Paper> {
  all = entries(factory)
  counted_rows(factory).map(((row, paper)) => {
    all.first_where(entry => entry.row == row)?.carried()
      else Paper { ..paper, paid: 0, paid_tk: none, paid_to: none }
  })
}

// What a ticket does to one person's balance.
pub data Change { row: Int, paper: Paper, amount: Int }

fn changes_for(name: Str, factory: Factory) -> List<Change> {
  settled = entries(factory).filter(entry => entry.is_settled)
  var changes = List<Change>()
  for (row, paper) in counted_rows(factory) {
    rate = settled.first_where(entry => entry.row == row)?.rate
    if rate is none and paper.settle != "cancel" { continue }
    is_own = paper.job.operator == name
    var amount = if is_own { paper.paid * (rate else 0) } else { 0 }
    if (paper.paid_to else paper.job.operator) == name { amount -= paper.paid_tk else 0 }
    if amount != 0 or (is_own and paper.settle == "cancel") {
      changes.push(Change { row, paper, amount })
    }
  }

  changes
}

pub data Person { name: Text, own: List<Entry>, owed: Int, changes: List<Change> }

// Everyone who has a ticket or an account.
pub fn by_operator(factory: Factory) -> List<Person> {
  all = entries(factory)
  people
    .map(name => Person {
      name,
      own: all.filter(entry => entry.paper.job.operator == name),
      owed: factory.debts.sum(((debtor, owed)) => if debtor == name { owed } else { 0 }),
      changes: changes_for(name, factory),
    })
    .filter(person => not person.own.is_empty() or person.has_account())
}

fn Person.has_account(self) -> Bool { @owed > 0 or not @changes.is_empty() }

pub fn Person.earned(self) -> Int { @own.sum(entry => entry.paid_now * (entry.rate else 0)) }

fn Person.balance(self) -> Int { @changes.sum(change => change.amount) - @owed }

pub fn Person.adjustment(self) -> Int {
  if @balance() >= 0 { return @balance() }
  quarter = @earned() / 4
  -min(-@balance(), quarter - quarter % 100)
}

pub fn Person.still_owed(self) -> Int { @adjustment() - @balance() }

pub fn Person.pay(self) -> Int { poisha(@earned() + @adjustment()) }

// The lines that are printed, without their indents.
pub fn Person.account(self) -> List<Text> {
  if not @has_account() { return [] }
  start = "{@name}: earned Tk {exact(@earned())}, owed Tk {exact(@owed)}"
  first = "{start}, adjusted by Tk {signed(@adjustment())}, still owes Tk {exact(@still_owed())}."
  [first] + @changes.map(each => {
    line = "Ticket {each.paper.spelling()} (row {each.row}): Tk {signed(each.amount)}"
    if each.paper.settle == "cancel" { "{line}, cancelled" } else { line }
  })
}

// The tickets for each piece of work, in the order of their first rows.
pub fn groups(factory: Factory) -> List<List<Entry>> {
  all = entries(factory)
  var found = List<List<Entry>>()
  for entry in all {
    found.push_unique(all.filter(other => competes(entry.paper.job, other.paper.job)))
  }

  found
}

pub fn heading(job: Job) -> Text {
  "Bundle {job.bundle}, step {job.step}{job.repair.map(number => ", repair {number}") else ""}:"
}

pub fn poisha(ten_thousandths: Int) -> Int { (ten_thousandths + 50) / 100 }

pub fn taka(amount: Int) -> Text { "{amount / 100}.{(amount % 100).zero_pad(2)}" }

pub fn exact(units: Int) -> Text { amount_cell(units).with_commas() }

fn signed(units: Int) -> Text {
  if units < 0 { "-{exact(-units)}" } else { "+{exact(units)}" }
}

pub fn sewn_of(own: [Entry]) -> Int {
  own.filter(entry => entry.paper.job.repair is none).sum(entry => entry.paid_now)
}

pub fn repaired_of(own: [Entry]) -> Int { own.sum(entry => entry.paid_now) - sewn_of(own) }

// A step with room for more claims. Each of `evidence` is enough to show the pieces in `sewn`.
pub data Opening {
  bundle: Text,
  step: Text,
  rate: Int,
  room: Int,
  sewn: Int,
  evidence: List<Evidence>,
}

fn sewing(all: [Entry], bundle: Str, step: Str) -> List<Entry> {
  job = Job { operator: "", bundle, step, repair: none }
  all.filter(entry => competes(job, entry.paper.job))
}

// The rejects after any of these steps.
fn rejected_after(cut: Cut, steps: [Text]) -> Int {
  cut.rejects.sum(each => if steps.any(step => step == each.after) { each.pieces } else { 0 })
}

// Each thing that shows pieces to have gone through a step, and how many it shows.
fn sightings(cut: Cut, all: [Entry], position: Int) -> List<(Evidence, Int)> {
  rejected = rejected_after(cut, cut.steps[position..])
  var found: List<(Evidence, Int)> = [(:rejects, rejected)]
  if cut.final_count is some(count) and count > 0 { found.push((:final_count, count + rejected)) }
  for later in position + 1..cut.steps.size {
    step = cut.steps[later]
    paid = sewing(all, cut.number, step).sum(entry => entry.paper.paid + entry.paid_now)
    if paid == 0 { continue }
    found.push((:later_step(step), paid + rejected_after(cut, cut.steps[position..later])))
  }

  found
}

pub fn openings(factory: Factory) -> List<Opening> {
  all = entries(factory)
  var found = List<Opening>()
  for cut in factory.cuts {
    for position, step in cut.steps {
      reached = journeys(cut).count(steps => steps > position)
      room = reached - sewing(all, cut.number, step).sum(entry => entry.paper.pieces)
      if room <= 0 { continue }

      shown = sightings(cut, all, position)
        .map(((evidence, pieces)) => (evidence, (pieces - (reached - room)).clamp(0, room)))
      sewn = shown.map(each => each.1).max() else 0
      evidence = shown.filter(each => each.1 == sewn).map(each => each.0)
      rate = rates[(cut.style, step)]
      found.push(Opening { bundle: cut.number, step, rate, room, sewn, evidence })
    }
  }

  found
}

// The lines of a printed table, with one space between their cells.
pub fn squeezed(text: Str) -> List<Text> { text.lines().map(line => line.words().list().join(" ")) }

fn model_pay_rows(factory: Factory) -> List<Text> {
  by_operator(factory).map(person => {
    held = person.own.sum(entry => entry.held)
    "{person.name},{sewn_of(person.own)},{repaired_of(person.own)},{taka(person.pay())},{held}"
  })
}

fn pay_rows(files: Files) -> List<Text> {
  exports.pay_sheet(Payday.of(files)).lines()[1..].map(line => Text(line))
}

// The model's pay looks at paid_tk and paid_to only on a marked row, and the factories fill them at
// random.
test "the pay sheet matches the model" (draw: Draw) {
  factory = draw.factory()
  expect pay_rows(factory.files()) == model_pay_rows(factory)
}

// The run has to stop at just the model's rows, if there are any.
pub fn expect_stops_as_modeled(files: Files, factory: Factory) {
  var messages = List<Text>()
  _ = Payday.of(files) catch e { messages = e.messages }
  expect messages == to_settle_first(factory).map(entry => {
    "row {entry.row}: it was paid to {entry.paper.paid_to else ""}, so settle has to be yes first"
  })
}

test "a payday stops at just the rows that have to be settled first" (draw: Draw) {
  factory = draw.unchecked_factory()
  expect_stops_as_modeled(factory.files(), factory)
}

fn Factory.reversed(self) -> Factory { Factory { ..self, papers: @papers.reversed() }.runnable() }

test "the order of the tickets changes nobody's pay" (draw: Draw) {
  // This clears the marks that would be on a repeat in either order.
  factory = draw.factory().reversed().reversed()
  expect pay_rows(factory.reversed().files()) == pay_rows(factory.files())
}

fn unmarked(papers: [Paper]) -> List<Paper> { papers.map(paper => Paper { ..paper, settle: "" }) }

fn pieces_paid(operator: Str, pool: Pool) -> Int {
  pool.outcomes.sum(each => if each.ticket.operator == operator { Int(each.payable) } else { 0 })
}

// Whether two operators have upheld pieces to be paid, and there isn't room for them all.
fn has_contradiction(pool: Pool) -> Bool {
  upheld = pool.outcomes
    .map(each => each.ticket)
    .filter(ticket => ticket.mark == :uphold and ticket.unpaid() > 0)
  upheld.any(ticket => ticket.operator != upheld[0].operator)
    and upheld.sum(ticket => Int(ticket.unpaid())) > pool.limit - pool.paid_before()
}

test "as tickets are upheld one by one, pay matches the model, and only a contradiction lowers it" {
  for seed in 0..300 {
    var factory = Draw { seed: u32(seed), tickets: 5 + seed % 8 }.factory()
    factory.papers = unmarked(factory.papers)
    usual = Payday.of(factory.runnable().files())
    var rng = random.new(u64(seed)), before = usual
    for line in rng.sample(usual.lines, usual.lines.size) {
      factory.papers[line.outcome.ticket.row - 2].settle = "uphold"
      after = Payday.of(factory.runnable().files())
      expect after.lines.map(each => Int(each.outcome.payable))
        == entries(factory).map(entry => entry.paid_now)

      for work, pool in after.pools {
        least = if has_contradiction(pool) { usual.pools[work] } else { before.pools[work] }
        expect people.all(name => pieces_paid(name, pool) >= pieces_paid(name, least))
        expect (pool.held() > 0) == (usual.pools[work].held() > 0)
      }

      before = after
    }
  }
}

// The clerk adds all of `factory`'s tickets to those that were carried, even the early ones again.
fn next_files(carried: Str, early: Factory, factory: Factory) -> Files {
  next = Factory { ..factory, papers: next_papers(early) + unmarked(factory.papers) }.runnable()
  rows = next.papers.last_items(factory.papers.size).map(paper => paper.typed())
  Files { ..factory.files(), tickets: carried + rows.join("\n") }
}

type Split = Int where 1 <= it <= 10

test "over two paydays, nothing is paid twice" (draw: Draw, split: Split) {
  var factory = draw.factory()
  for edit paper in factory.papers { paper.paid = 0 }

  early = Factory { ..factory, papers: factory.papers.first_items(split) }.runnable()
  files = early.files()
  first = Payday.of(files)
  carried = exports.carried_tickets(first, files.tickets)
  expect Payday.of(Files { ..files, tickets: carried }).lines.all(line => line.outcome.payable == 0)

  second = Payday.of(next_files(carried, early, factory))
  for work, pool in second.pools {
    paid_first = first.pools.get(work)?.outcomes.sum(outcome => Int(outcome.payable)) else 0
    expect paid_first + pool.outcomes.sum(outcome => Int(outcome.payable)) <= pool.limit
    expect paid_first == pool.outcomes.sum(outcome => Int(outcome.ticket.paid_before))
  }
}

test "a second payday's money matches the model, after late records and tickets" (
  draw: Draw,
  split: Split,
) {
  factory = draw.factory()

  // A cancelled ticket is entered again with nothing paid, or else its carried row is refused.
  cancelled = factory.papers.filter(paper => paper.settle == "cancel")
  var again = unmarked(factory.papers)
  for edit paper in again {
    if cancelled.any(other => is_same_paper(other, paper)) { paper.paid = 0 }
  }

  early = Factory {
    cuts: factory.cuts.map(cut => Cut { ..cut, rejects: cut.rejects.first_items(1) }),
    permits: factory.permits.first_items(1),
    papers: factory.papers.first_items(split),
  }.runnable()

  files = early.files()
  typed = exports.carried_tickets(Payday.of(files), files.tickets)
  papers = next_papers(early)
  expect typed == Factory { ..early, papers }.files().tickets

  second = Factory { ..factory, papers: papers + again }
  expect_stops_as_modeled(second.files(), second)
  expect pay_rows(second.runnable().files()) == model_pay_rows(second)
}

fn corrected(paper: Paper, field: Field, value: Str) -> Paper {
  var mended = paper
  match field {
    :bundle => mended.job.bundle = value
    :step => mended.job.step = value
    :repair => mended.job.repair = value
    :pieces => mended.pieces = value.to_int() else panic("a count is a number")
  }

  mended
}

// A suggestion, as a clerk reads it in the report.
data Advice { rows: List<Int>, field: Field, values: List<Text>, would_fill: Bool }

fn read_advice(line: Str) -> Advice? {
  (rows, rest) = (try line.cut_text(" (row").1).cut_text("), ")
  (change, effect) = (try rest).cut_text(" would ")
  (field, values) = change.cut(' ')
  Advice {
    rows: rows.replace(",", "").words().filter_map(word => word.to_int()),
    field: Field.from_name(field) else panic("a suggestion names a field"),
    values: (try values).split_text(" or ").map(value => Text(value)),
    would_fill: (try effect).starts_with("fill "),
  }
}

// Makes each suggested correction in just the rows that the report names.
fn expect_sound_advice(factory: Factory) {
  before = Payday.of(factory.files())
  for advice in report.full(before).lines().filter_map(line => read_advice(line)) {
    for value in advice.values {
      var papers = copy factory.papers
      for row in advice.rows {
        papers[row - 2] = corrected(papers[row - 2], advice.field, value)
      }

      paper = papers[advice.rows[0] - 2]
      if factory.papers.any(other => other.settle == "cancel" and is_same_paper(other, paper)) {
        expect not advice.would_fill
        continue
      }

      mended = Factory { ..factory, papers }.runnable().files()
      after = Payday.of(mended)
      work = input.read_tickets(mended.tickets)[advice.rows[0] - 2].work()
      expect after.pools[work].held() == 0
      expect after.lines.size == before.lines.size - if advice.would_fill { 0 } else { 1 }
      expect advice.would_fill
        == (after.pools[work].claimed() > (before.pools.get(work)?.claimed() else 0))
    }
  }
}

test "a suggestion that's followed does what it says, and makes no dispute or extra ticket" (
  draw: Draw,
) {
  expect_sound_advice(draw.factory())
}

test "suggestions do what they say where tickets share their numbers" {
  for seed in 0..1000 { expect_sound_advice(factory.with_shared_numbers(seed)) }
}

test "a damaged file is refused or reported, and never crashes" (
  draw: Draw,
  which: Int,
  position: u16,
  typed: Char?,
) {
  given = draw.factory().files()
  var texts: List<Text> = [
    given.rates,
    given.bundles,
    given.rejects,
    given.repairs,
    given.tickets,
    given.debts else "",
  ]
  edit text = texts[which.floor_mod(6)]
  at = Int(position) % text.size
  text = if typed is some(char) { "{text[..at]}{char}{text[at + 1..]}" } else { Text(text[..at]) }

  damaged = Files {
    rates: texts[0],
    bundles: texts[1],
    rejects: texts[2],
    repairs: texts[3],
    tickets: texts[4],
    debts: texts[5],
  }

  payday = Payday.of(damaged) catch _ { return }
  expect report.full(payday).starts_with("EARNINGS\n")
  expect input.read_tickets(exports.carried_tickets(payday, damaged.tickets)).size
    == payday.lines.size + payday.cancelled.size
}
