// A slow model of the rules that shares no code with the program. Other tests compare with it.
import ./factory { Cut, Factory, Job, Paper, amount_cell, people, rates }
import ./unclaimed { Evidence }

// A ticket that counts, and what it's paid today.
pub data Entry { row: Int, paper: Paper, paid_now: Int, held: Int, rate: Int?, is_settled: Bool }

pub fn is_same_paper(a: Paper, b: Paper) -> Bool {
  a.number == b.number and a.job == b.job and a.pieces == b.pieces
}

// The position of the row that counts for this ticket, which is the first with the most paid.
pub fn counted_at(factory: Factory, paper: Paper) -> Int {
  most = factory.papers.filter(other => is_same_paper(other, paper)).map(other => other.paid).max()
  factory.papers.find_where(other => is_same_paper(other, paper) and other.paid == most)
    else panic("the paper is the factory's")
}

// For each piece that was cut, the number of steps that it reached.
fn journeys(cut: Cut) -> List<Int> {
  var pieces = List<Int>()
  for reject in cut.rejects {
    steps = (cut.steps.find_where(step => step == reject.after) else -1) + 1
    pieces.grow_by(reject.pieces, steps)
  }

  pieces.grow_to(cut.pieces, cut.steps.size)
  pieces
}

// The pieces that the records allow for this job, and their rate.
pub fn allowed(factory: Factory, job: Job) -> (Int, Int)? {
  cut = try factory.cuts.first_where(each => each.number == job.bundle)
  position = try cut.steps.find(job.step)
  step_rate = rates[(cut.style, job.step)]
  if job.repair is none {
    return (journeys(cut).count(steps => steps > position), step_rate)
  }

  permit = try factory.permits.first_where(each => each.job == job)
  (permit.pieces, permit.rate else step_rate)
}

pub fn competes(a: Job, b: Job) -> Bool {
  if a.repair is none { Job { ..a, operator: b.operator } == b } else { a == b }
}

// The rows that aren't repeats, with their numbers.
fn counted_rows(factory: Factory) -> List<(Int, Paper)> {
  var counted = List<(Int, Paper)>()
  for at, paper in factory.papers {
    if counted_at(factory, paper) == at { counted.push((at + 2, paper)) }
  }

  counted
}

// The pieces that a ticket would be paid if none were upheld. It's one of its own `rivals`.
fn usual_pay(row: Int, paper: Paper, rivals: [(Int, Paper)], limit: Int) -> Int {
  // Other operators take all that they claim, and so do this one's earlier rows. What was paid
  // before is gone too. This ticket gets what's left.
  var left = limit
  for (other_row, other) in rivals {
    is_first = other.job.operator != paper.job.operator or other_row < row
    left -= if is_first { other.pieces } else { other.paid }
  }

  left.clamp(0, paper.pieces - paper.paid)
}

// An upheld ticket gives way only to what was paid before, and to other upheld tickets.
fn upheld_pay(row: Int, paper: Paper, rivals: [(Int, Paper)], limit: Int) -> Int {
  gone = rivals.sum(((_, other)) => if other.settle == "uphold" { 0 } else { other.paid })
  usual_pay(row, paper, rivals.filter(((_, other)) => other.settle == "uphold"), limit - gone)
}

fn ruled_pay(row: Int, paper: Paper, rivals: [(Int, Paper)], limit: Int) -> Int {
  if paper.settle == "uphold" { return upheld_pay(row, paper, rivals, limit) }

  // What she'd have been paid anyway goes to her upheld tickets, and then to her earlier rows.
  var left = 0
  for (own_row, own) in rivals {
    if own.job.operator != paper.job.operator { continue }
    left += usual_pay(own_row, own, rivals, limit)
    if own.settle == "uphold" or own_row < row { left -= own.pieces - own.paid }
  }

  left.clamp(0, paper.pieces - paper.paid)
}

pub fn entries(factory: Factory) -> List<Entry> {
  counted = counted_rows(factory).filter(((_, paper)) => paper.settle != "cancel")
  counted.map(((row, paper)) => {
    allowance = allowed(factory, paper.job)
    rivals = counted.filter(((_, other)) => competes(other.job, paper.job))
    paid_now = ruled_pay(row, paper, rivals, allowance.map(each => each.0) else 0)
    held = paper.pieces - paper.paid - paid_now
    shown = counted.sum(((_, other)) => if competes(other.job, paper.job) { other.paid } else { 0 })
    is_settled = paper.settle == "yes" and allowance is some((limit, _)) and shown <= limit
    Entry { row, paper, paid_now, held, rate: allowance.map(each => each.1), is_settled }
  })
}

// The rows that stop the run, since they're paid pieces now but were paid to someone else before.
pub fn to_settle_first(factory: Factory) -> List<Entry> {
  entries(factory).filter(entry => {
    paper = entry.paper
    entry.paid_now > 0
      and paper.settle != "yes"
      and (paper.paid_to else paper.job.operator) != paper.job.operator
  })
}

// The row that the next payday's file has for this ticket.
fn Entry.carried(self) -> Paper {
  var next = Paper { ..@paper, paid: @paper.paid + @paid_now }
  if @is_settled {
    next = Paper { ..next, paid_tk: none, paid_to: none, settle: "" }
  }

  for piece in 0..next.paid {
    if next.paid_to is none { next.paid_to = @paper.job.operator }
    is_recorded = piece < @paper.paid and @paper.paid_tk is not none and not @is_settled
    if not is_recorded and @rate is some(rate) { next.paid_tk = (next.paid_tk else 0) + rate }
  }

  next
}

// The rows of the next payday's tickets.
pub fn next_papers(factory: Factory) -> List<Paper> {
  all = entries(factory)
  counted_rows(factory).map(((row, paper)) => {
    all.first_where(entry => entry.row == row)?.carried()
      else Paper { ..paper, paid: 0, paid_tk: none, paid_to: none }
  })
}

// What a ticket does to one person's balance.
pub data Change { row: Int, paper: Paper, amount: Int }

fn changes_for(name: Str, factory: Factory) -> List<Change> {
  settled = entries(factory).filter(entry => entry.is_settled)
  var changes = List<Change>()
  for (row, paper) in counted_rows(factory) {
    rate = settled.first_where(entry => entry.row == row)?.rate
    if rate is none and paper.settle != "cancel" { continue }
    is_own = paper.job.operator == name
    var amount = if is_own { paper.paid * (rate else 0) } else { 0 }
    if (paper.paid_to else paper.job.operator) == name { amount -= paper.paid_tk else 0 }
    if amount != 0 or (is_own and paper.settle == "cancel") {
      changes.push(Change { row, paper, amount })
    }
  }

  changes
}

pub data Person { name: Text, own: List<Entry>, owed: Int, changes: List<Change> }

// Everyone who has a ticket or an account.
pub fn by_operator(factory: Factory) -> List<Person> {
  all = entries(factory)
  people
    .map(name => Person {
      name,
      own: all.filter(entry => entry.paper.job.operator == name),
      owed: factory.debts.sum(((debtor, owed)) => if debtor == name { owed } else { 0 }),
      changes: changes_for(name, factory),
    })
    .filter(person => not person.own.is_empty() or person.has_account())
}

fn Person.has_account(self) -> Bool { @owed > 0 or not @changes.is_empty() }

pub fn Person.earned(self) -> Int { @own.sum(entry => entry.paid_now * (entry.rate else 0)) }

fn Person.balance(self) -> Int { @changes.sum(change => change.amount) - @owed }

pub fn Person.adjustment(self) -> Int {
  if @balance() >= 0 { return @balance() }
  quarter = @earned() / 4
  -min(-@balance(), quarter - quarter % 100)
}

pub fn Person.still_owed(self) -> Int { @adjustment() - @balance() }

pub fn Person.pay(self) -> Int { poisha(@earned() + @adjustment()) }

// The lines that are printed, without their indents.
pub fn Person.account(self) -> List<Text> {
  if not @has_account() { return [] }
  start = "{@name}: earned Tk {exact(@earned())}, owed Tk {exact(@owed)}"
  first = "{start}, adjusted by Tk {signed(@adjustment())}, still owes Tk {exact(@still_owed())}."
  [first] + @changes.map(each => {
    line = "Ticket {each.paper.spelling()} (row {each.row}): Tk {signed(each.amount)}"
    if each.paper.settle == "cancel" { "{line}, cancelled" } else { line }
  })
}

// The tickets for each piece of work, in the order of their first rows.
pub fn groups(factory: Factory) -> List<List<Entry>> {
  all = entries(factory)
  var found = List<List<Entry>>()
  for entry in all {
    found.push_unique(all.filter(other => competes(entry.paper.job, other.paper.job)))
  }

  found
}

pub fn heading(job: Job) -> Text {
  "Bundle {job.bundle}, step {job.step}{job.repair.map(number => ", repair {number}") else ""}:"
}

pub fn poisha(ten_thousandths: Int) -> Int { (ten_thousandths + 50) / 100 }

pub fn taka(amount: Int) -> Text { "{amount / 100}.{(amount % 100).zero_pad(2)}" }

pub fn exact(units: Int) -> Text { amount_cell(units).with_commas() }

fn signed(units: Int) -> Text {
  if units < 0 { "-{exact(-units)}" } else { "+{exact(units)}" }
}

pub fn sewn_of(own: [Entry]) -> Int {
  own.filter(entry => entry.paper.job.repair is none).sum(entry => entry.paid_now)
}

pub fn repaired_of(own: [Entry]) -> Int { own.sum(entry => entry.paid_now) - sewn_of(own) }

// A step with room for more claims. Each of `evidence` is enough to show the pieces in `sewn`.
pub data Opening {
  bundle: Text,
  step: Text,
  rate: Int,
  room: Int,
  sewn: Int,
  evidence: List<Evidence>,
}

fn sewing(all: [Entry], bundle: Str, step: Str) -> List<Entry> {
  job = Job { operator: "", bundle, step, repair: none }
  all.filter(entry => competes(job, entry.paper.job))
}

// The rejects after any of these steps.
fn rejected_after(cut: Cut, steps: [Text]) -> Int {
  cut.rejects.sum(each => if steps.any(step => step == each.after) { each.pieces } else { 0 })
}

// Each thing that shows pieces to have gone through a step, and how many it shows.
fn sightings(cut: Cut, all: [Entry], position: Int) -> List<(Evidence, Int)> {
  rejected = rejected_after(cut, cut.steps[position..])
  var found: List<(Evidence, Int)> = [(:rejects, rejected)]
  if cut.final_count is some(count) and count > 0 { found.push((:final_count, count + rejected)) }
  for later in position + 1..cut.steps.size {
    step = cut.steps[later]
    paid = sewing(all, cut.number, step).sum(entry => entry.paper.paid + entry.paid_now)
    if paid == 0 { continue }
    found.push((:later_step(step), paid + rejected_after(cut, cut.steps[position..later])))
  }

  found
}

pub fn openings(factory: Factory) -> List<Opening> {
  all = entries(factory)
  var found = List<Opening>()
  for cut in factory.cuts {
    for position, step in cut.steps {
      reached = journeys(cut).count(steps => steps > position)
      room = reached - sewing(all, cut.number, step).sum(entry => entry.paper.pieces)
      if room <= 0 { continue }

      shown = sightings(cut, all, position)
        .map(((evidence, pieces)) => (evidence, (pieces - (reached - room)).clamp(0, room)))
      sewn = shown.map(each => each.1).max() else 0
      evidence = shown.filter(each => each.1 == sewn).map(each => each.0)
      rate = rates[(cut.style, step)]
      found.push(Opening { bundle: cut.number, step, rate, room, sewn, evidence })
    }
  }

  found
}
