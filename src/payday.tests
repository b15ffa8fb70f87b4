// Runs whole paydays, from the files to the pay sheet, and compares them with the model.
import random
import ./exports
import ./factory { Cut, Draw, Factory, Paper, people }
import ./mixed_payments { expect_stops_as_modeled }
import ./model

fn model_pay_rows(factory: Factory) -> List<Text> {
  model.by_operator(factory).map(person => {
    held = person.own.sum(entry => entry.held)
    "{person.name},{model.sewn_of(person.own)},{model.repaired_of(person.own)},{model.taka(person.pay())},{held}"
  })
}

fn pay_rows(files: Files) -> List<Text> {
  exports.pay_sheet(Payday.of(files)).lines()[1..].map(line => Text(line))
}

// The model's pay looks at paid_tk and paid_to only on a marked row, and the factories fill them at
// random.
test "the pay sheet matches the model" (draw: Draw) {
  factory = draw.factory()
  expect pay_rows(factory.files()) == model_pay_rows(factory)
}

fn Factory.reversed(self) -> Factory { Factory { ..self, papers: @papers.reversed() }.runnable() }

test "the order of the tickets changes nobody's pay" (draw: Draw) {
  // This clears the marks that would be on a repeat in either order.
  factory = draw.factory().reversed().reversed()
  expect pay_rows(factory.reversed().files()) == pay_rows(factory.files())
}

fn unmarked(papers: [Paper]) -> List<Paper> { papers.map(paper => Paper { ..paper, settle: "" }) }

fn pieces_paid(operator: Str, pool: Pool) -> Int {
  pool.outcomes.sum(each => if each.ticket.operator == operator { Int(each.payable) } else { 0 })
}

// Whether two operators have upheld pieces to be paid, and there isn't room for them all.
fn has_contradiction(pool: Pool) -> Bool {
  upheld = pool.outcomes
    .map(each => each.ticket)
    .filter(ticket => ticket.mark == :uphold and ticket.unpaid() > 0)
  upheld.any(ticket => ticket.operator != upheld[0].operator)
    and upheld.sum(ticket => Int(ticket.unpaid())) > pool.limit - pool.paid_before()
}

test "as tickets are upheld one by one, pay matches the model, and only a contradiction lowers it" {
  for seed in 0..300 {
    var factory = Draw { seed: u32(seed), tickets: 5 + seed % 8 }.factory()
    factory.papers = unmarked(factory.papers)
    usual = Payday.of(factory.runnable().files())
    var rng = random.new(u64(seed)), before = usual
    for line in rng.sample(usual.lines, usual.lines.size) {
      factory.papers[line.outcome.ticket.row - 2].settle = "uphold"
      after = Payday.of(factory.runnable().files())
      expect after.lines.map(each => Int(each.outcome.payable))
        == model.entries(factory).map(entry => entry.paid_now)

      for work, pool in after.pools {
        least = if has_contradiction(pool) { usual.pools[work] } else { before.pools[work] }
        expect people.all(name => pieces_paid(name, pool) >= pieces_paid(name, least))
        expect (pool.held() > 0) == (usual.pools[work].held() > 0)
      }

      before = after
    }
  }
}

// The clerk adds all of `factory`'s tickets to those that were carried, even the early ones again.
fn next_files(carried: Str, early: Factory, factory: Factory) -> Files {
  next =
    Factory { ..factory, papers: model.next_papers(early) + unmarked(factory.papers) }.runnable()
  rows = next.papers.last_items(factory.papers.size).map(paper => paper.typed())
  Files { ..factory.files(), tickets: carried + rows.join("\n") }
}

type Split = Int where 1 <= it <= 10

test "over two paydays, nothing is paid twice" (draw: Draw, split: Split) {
  var factory = draw.factory()
  for edit paper in factory.papers { paper.paid = 0 }

  early = Factory { ..factory, papers: factory.papers.first_items(split) }.runnable()
  files = early.files()
  first = Payday.of(files)
  carried = exports.carried_tickets(first, files.tickets)
  expect Payday.of(Files { ..files, tickets: carried }).lines.all(line => line.outcome.payable == 0)

  second = Payday.of(next_files(carried, early, factory))
  for work, pool in second.pools {
    paid_first = first.pools.get(work)?.outcomes.sum(outcome => Int(outcome.payable)) else 0
    expect paid_first + pool.outcomes.sum(outcome => Int(outcome.payable)) <= pool.limit
    expect paid_first == pool.outcomes.sum(outcome => Int(outcome.ticket.paid_before))
  }
}

test "a second payday's money matches the model, after late records and tickets" (
  draw: Draw,
  split: Split,
) {
  factory = draw.factory()

  // A cancelled ticket is entered again with nothing paid, or else its carried row is refused.
  cancelled = factory.papers.filter(paper => paper.settle == "cancel")
  var again = unmarked(factory.papers)
  for edit paper in again {
    if cancelled.any(other => model.is_same_paper(other, paper)) { paper.paid = 0 }
  }

  early = Factory {
    cuts: factory.cuts.map(cut => Cut { ..cut, rejects: cut.rejects.first_items(1) }),
    permits: factory.permits.first_items(1),
    papers: factory.papers.first_items(split),
  }.runnable()

  files = early.files()
  typed = exports.carried_tickets(Payday.of(files), files.tickets)
  papers = model.next_papers(early)
  expect typed == Factory { ..early, papers }.files().tickets

  second = Factory { ..factory, papers: papers + again }
  expect_stops_as_modeled(second.files(), second)
  expect pay_rows(second.runnable().files()) == model_pay_rows(second)
}
