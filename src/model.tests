// Compares whole paydays, from the files to the pay sheet, with a slow model of the rules that
// shares no code with the program. The factory is tiny, so that tickets often collide.
import ./corrections { Field }
import ./exports
import ./input { Files }
import ./payday { Payday }
import ./report
import ./samples
import ./unclaimed

type OneOfTwo = Int where 1 <= it <= 2
type OneOfThree = Int where 1 <= it <= 3
type Few = Int where 1 <= it <= 6

// Bundle 3 and repair 3 never exist. Steps 1 to 3 are written 10, 20 and 30.
data Paper {
  number: OneOfTwo,
  operator: OneOfThree,
  bundle: OneOfThree,
  step: OneOfThree,
  pieces: Few,
  repair: OneOfThree?,
}

// One piece, which is rejected after this step, or at cutting if that's none.
data Reject { bundle: OneOfTwo, after: OneOfThree? }

data Factory { papers: List<Paper>, rejects: List<Reject>, final_count: Few? }
  where papers.size <= 12 and rejects.size <= 6

// Both bundles have 6 pieces. Repair n lets operator n redo step 10 on 3 pieces of bundle 1.
fn files(factory: Factory) -> Files {
  final_count = factory.final_count.map(count => "{count}") else ""
  tickets = factory.papers.map(paper => {
    repair = paper.repair.map(number => "R{number}") else ""
    "{paper.number},{paper.operator},{paper.bundle},{paper.step}0,{paper.pieces},{repair},"
  })

  rejects = factory.rejects.map(
    reject => "{reject.bundle},{reject.after.map(step => "{step}0") else "cutting"},1"
  )
  samples.files_of(
    "1,P,6,10 20 30,{final_count}\n2,P,6,10 20 30,",
    tickets.join("\n"),
    rejects.join("\n"),
    "R1,1,1,10,3,5\nR2,2,1,10,3,5",
  )
}

fn paid_pieces(limit: Int, own: Int, others: Int) -> Int {
  // The others' claims are given their pieces first, one at a time.
  var left = limit
  for _ in 0..others {
    if left > 0 { left -= 1 }
  }

  min(own, left)
}

// An operator's row in the pay sheet, or none if they have no tickets.
fn model_row(factory: Factory, operator: Int) -> Text? {
  papers = Set.of(factory.papers).keys()
  claimed = papers.sum(paper => if paper.operator == operator { Int(paper.pieces) } else { 0 })
  if claimed == 0 { return none }

  var sewn = 0, thousandths = 0
  for bundle in 1..=2 {
    for step in 1..=3 {
      lost =
        factory.rejects.count(reject => reject.bundle == bundle and (reject.after else 0) < step)
      here = papers.filter(
        paper => paper.repair is none and paper.bundle == bundle and paper.step == step
      )
      own = here.sum(paper => if paper.operator == operator { Int(paper.pieces) } else { 0 })
      paid = paid_pieces(6 - lost, own, here.sum(paper => Int(paper.pieces)) - own)
      sewn += paid
      thousandths += paid * [1000, 2000, 375][step - 1]
    }
  }

  repairs = papers.filter(
    paper => paper.operator == operator
      and paper.repair == operator
      and operator < 3
      and paper.bundle == 1
      and paper.step == 1
  )
  repaired = min(3, repairs.sum(paper => Int(paper.pieces)))
  poisha = (thousandths + repaired * 5000 + 5) / 10
  "{operator},{sewn},{repaired},{poisha / 100}.{(poisha % 100).zero_pad(2)},{claimed - sewn - repaired}"
}

fn pay_rows(payday: Payday) -> List<Text> {
  exports.pay_sheet(payday).lines()[1..].map(line => Text(line))
}

test "the pay sheet matches the model" (factory: Factory) {
  expect pay_rows(Payday.of(files(factory)))
    == [1, 2, 3].filter_map(operator => model_row(factory, operator))
}

test "the order of the tickets changes nobody's pay" (factory: Factory) {
  backward = Factory { ..factory, papers: factory.papers.reversed() }
  expect pay_rows(Payday.of(files(backward))) == pay_rows(Payday.of(files(factory)))
}

test "over two paydays, nothing is paid twice" (factory: Factory, split: Few) {
  early = files(Factory { ..factory, papers: factory.papers.first_items(split) })
  first = Payday.of(early)
  carried = exports.carried_tickets(first, early.tickets)
  expect Payday.of(Files { ..early, tickets: carried }).lines.all(line => line.outcome.payable == 0)

  // The clerk then adds all the tickets, including the early ones again.
  all = files(factory)
  second = Payday.of(Files { ..all, tickets: carried + "\n" + all.tickets.lines()[1..].join("\n") })
  for work, pool in second.pools {
    paid_first = first.pools.get(work)?.outcomes.sum(outcome => Int(outcome.payable)) else 0
    expect paid_first + pool.outcomes.sum(outcome => Int(outcome.payable)) <= pool.limit
    expect paid_first == pool.outcomes.sum(outcome => Int(outcome.ticket.paid_before))
  }
}

fn corrected(paper: Paper, field: Field, value: Str) -> Paper {
  number = value.trim_prefix("R").to_int() else panic("these values are numbers")
  match field {
    :bundle => Paper { ..paper, bundle: number }
    :step => Paper { ..paper, step: number / 10 }
    :repair => Paper { ..paper, repair: number }
    :pieces => Paper { ..paper, pieces: number }
  }
}

test "a ticket that's corrected as suggested ends up in no dispute" (drawn: Factory) {
  factory = Factory { ..drawn, papers: Set.of(drawn.papers).keys() }
  payday = Payday.of(files(factory))
  found = corrections.suggest(payday, unclaimed.gaps(payday.records, payday.pools))
  for suggestion in found.for_disputes.values().flat_map(each => each) + found.for_gaps {
    for value in suggestion.values {
      var papers = copy factory.papers
      at = suggestion.ticket.row - 2
      papers[at] = corrected(papers[at], suggestion.field, value)
      mended = files(Factory { ..factory, papers })
      work = input.read_tickets(mended.tickets)[at].work()
      expect Payday.of(mended).pools[work].held() == 0
    }
  }
}

test "a damaged file is refused or reported, and never crashes" (
  factory: Factory,
  which: Int,
  position: u16,
  typed: Char?,
) {
  given = files(factory)
  var texts: List<Text> = [given.rates, given.bundles, given.rejects, given.repairs, given.tickets]
  edit text = texts[which.floor_mod(5)]
  at = Int(position) % text.size
  text = if typed is some(char) { "{text[..at]}{char}{text[at + 1..]}" } else { Text(text[..at]) }

  damaged = Files {
    rates: texts[0],
    bundles: texts[1],
    rejects: texts[2],
    repairs: texts[3],
    tickets: texts[4],
  }

  payday = Payday.of(damaged) catch _ { return }
  expect report.full(payday).starts_with("EARNINGS\n")
  expect input.read_tickets(exports.carried_tickets(payday, damaged.tickets)).size
    == payday.lines.size
}
