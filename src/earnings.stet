// Turns the pieces that were shared out into each operator's pay.
import ./accounts { Account, Posting }
import ./money { Pay, Rate, Taka }
import ./pools { Outcome, Pool }
import ./records { Records }
import ./tickets { Work }

// A ticket's outcome and its rate. Work that the records don't allow has no rate, and no pay.
pub data Line {
  outcome: Outcome,
  rate: Rate?,
  is_overpaid: Bool,  // Earlier paydays paid more pieces of its step or repair than are allowed.
}

// Whether this payday settles a correction to the ticket. If not, any `yes` on it waits.
pub fn Line.is_settling(self) -> Bool {
  @outcome.ticket.mark == :yes and @rate is not none and not @is_overpaid
}

// The outcomes that these lines have for one piece of work.
pub spec fn outcomes_for(work: Work, lines: [Line]) -> [Outcome] {
  lines.map(line => line.outcome).filter(outcome => outcome.ticket.work() == work)
}

// Returns a line for each ticket, in the order of their rows.
pub fn lines_of(records: Records, pools: Map<Work, Pool>) -> List<Line> {
  proved require every work, pool in pools {
    every outcome in pool.outcomes { outcome.ticket.work() == work }
  }

  // Each pool's outcomes have one line each, at the rate for the ticket's own work.
  claim every work, pool in pools { is_permutation(outcomes_for(work, result), pool.outcomes) }
  claim every line in result { pools.has(line.outcome.ticket.work()) }
  claim every line in result {
    line.rate == records.allowance(line.outcome.ticket.work()).rate()
  }

  claim every line in result {
    pool = pools[line.outcome.ticket.work()]
    line.is_overpaid == (pool.outcomes.sum(outcome => outcome.ticket.paid_before) > pool.limit)
  }

  var lines = List<Line>()
  for work, pool in pools {
    invariant every line in lines { pools.has(line.outcome.ticket.work()) }

    invariant every done, its_pool in pools {
      outcomes_for(done, lines) == if _rest.has(done) { [] } else { its_pool.outcomes }
    }

    spec before = lines
    rate = records.allowance(work).rate()
    is_overpaid = pool.paid_before() > pool.limit
    for at, outcome in pool.outcomes {
      invariant lines
        == before + pool.outcomes[..at].map(each => Line { outcome: each, rate, is_overpaid })

      lines.push(Line { outcome, rate, is_overpaid })
    }

    prove every other: Work {
      outcomes_for(other, lines)
        == outcomes_for(other, before) + if other == work { pool.outcomes } else { [] }
    }
  }

  spec unsorted = lines
  lines.sort_by_int(line => line.outcome.ticket.row)
  prove every work: Work {
    is_permutation(outcomes_for(work, lines), outcomes_for(work, unsorted))
  }

  lines
}

pub data Earnings {
  sewn: Int = 0,
  repaired: Int = 0,
  pay: Pay = 0,
  held: Int = 0,
  held_worth: Pay = 0,
  held_without_rate: Int = 0,  // These are among the held pieces, but add nothing to their worth.
  account: Account? = none,    // Only an operator with postings has one.
}

// Adds up one operator's lines and postings, and rounds only at the end.
pub fn Earnings.of(lines: [Line], postings: [Posting]) -> Earnings {
  // The pay is each payable piece at its rate, whatever else is held, and any adjustment, to the
  // nearest poisha.
  claim if succeeds {
    -50
      < result.pay.units * 100 - exact_units(lines) - (result.account?.adjustment.units else 0)
      <= 50
  }

  claim if succeeds {
    is_fair_pay(result, exact_units(lines), postings.sum(each => each.amount.units))
  }

  // Whoever has postings has an account, which sets them against just these earnings.
  claim if succeeds {
    match result.account {
      none => postings.is_empty()
      some(account) => account.earned.units == exact_units(lines)
        and account == Account.of(account.earned, postings)
    }
  }

  claim if succeeds {
    -50 < result.held_worth.units * 100 - held_units(lines) <= 50
  }

  // Each piece that's paid now is counted as sewn or as repaired, and the rest as held.
  claim if succeeds {
    result.sewn == lines.sum(line => if line.outcome.ticket.repair is none {
      line.outcome.payable
    } else {
      0
    })
      and result.sewn + result.repaired == lines.sum(line => line.outcome.payable)
      and result.held == lines.sum(line => held_pieces(line))
      and result.held_without_rate
        == lines.sum(line => if line.rate is none { held_pieces(line) } else { 0 })
  }

  var earnings = Earnings {}, earned: Taka = 0, held_worth: Taka = 0
  for line in lines {
    outcome = line.outcome
    if outcome.ticket.repair is none {
      earnings.sewn += outcome.payable
    } else {
      earnings.repaired += outcome.payable
    }

    earnings.held += outcome.held()
    if line.rate is some(rate) {
      earned = money.add(earned, money.worth(outcome.payable, rate))
      held_worth = money.add(held_worth, money.worth(outcome.held(), rate))
    } else {
      earnings.held_without_rate += outcome.held()
    }
  }

  var pay = earned
  if not postings.is_empty() {
    account = Account.of(earned, postings)
    pay = money.add(earned, account.adjustment)
    earnings.account = account
  }

  Earnings { ..earnings, pay: money.to_pay(pay), held_worth: money.to_pay(held_worth) }
}

// Whether the pay is the earnings and the balance, with what's still owed put off, and then
// rounded.
pub spec fn is_fair_pay(row: Earnings, earned: Int, due: Int) -> Bool {
  still_owed = row.account?.still_owed.units else 0
  exact = earned + due + still_owed
  -50 < row.pay.units * 100 - exact <= 50 and still_owed >= 0 and 4 * (earned - exact) <= earned
}

// What these lines are paid on this payday, before rounding.
pub spec fn exact_units(lines: [Line]) -> Int {
  lines.sum(line => if line.rate is some(rate) { line.outcome.payable * rate.units } else { 0 })
}

spec fn held_pieces(line: Line) -> Int {
  line.outcome.ticket.pieces - line.outcome.ticket.paid_before - line.outcome.payable
}

spec fn held_units(lines: [Line]) -> Int {
  lines.sum(line => if line.rate is some(rate) { held_pieces(line) * rate.units } else { 0 })
}

// Returns each operator's earnings, in the order of their card numbers or names.
pub fn by_operator(lines: [Line], postings: [Posting]) -> List<(Text, Earnings)> {
  // Everyone with a ticket or a posting has one row, which adds up their own and nobody else's.
  claim if succeeds {
    every line in lines {
      result.count(row => row.0 == line.outcome.ticket.operator) == 1
    }
  }

  claim if succeeds {
    every posting in postings { result.count(row => row.0 == posting.operator) == 1 }
  }

  claim if succeeds {
    every row in result {
      row.1 == Earnings.of(
        lines.filter(line => line.outcome.ticket.operator == row.0),
        postings.filter(posting => posting.operator == row.0),
      )
    }
  }

  claim if succeeds {
    every row in result {
      own = lines.filter(line => line.outcome.ticket.operator == row.0)
      is_fair_pay(row.1, exact_units(own), accounts.balance_of(row.0, postings))
    }
  }

  groups = lines.group_by(line => line.outcome.ticket.operator)
  posted = postings.group_by(posting => posting.operator)
  operators = listed(groups, posted)
  prove every operator: Text {
    (groups.get(operator) else []) == lines.filter(line => line.outcome.ticket.operator == operator)
  }

  prove every operator: Text {
    (posted.get(operator) else []) == postings.filter(posting => posting.operator == operator)
  }

  prove every operator: Text {
    postings.filter(posting => posting.operator == operator).sum(each => each.amount.units)
      == accounts.balance_of(operator, postings)
  }

  operators.map(operator => {
    (operator, Earnings.of(groups.get(operator) else [], posted.get(operator) else []))
  })
}

// Everyone who has lines or postings, in order.
fn listed(groups: Map<Text, List<Line>>, posted: Map<Text, List<Posting>>) -> List<Text> {
  claim every operator, _ in groups { result.count(each => each == operator) == 1 }
  claim every operator, _ in posted { result.count(each => each == operator) == 1 }

  everyone = groups.keys() + posted.keys().filter(operator => not groups.has(operator))
  prove every operator, _ in groups { groups.keys().count(each => each == operator) == 1 }
  prove every operator, _ in posted { posted.keys().count(each => each == operator) == 1 }
  prove every operator, _ in posted { everyone.count(each => each == operator) == 1 }
  everyone.sorted_by(operator => listing_order(operator))
}

// Puts OP9 before OP10, and names in alphabetical order.
fn listing_order(id: Str) -> (Text, Int, Text) {
  first_digit = id.bytes.find_where(byte => byte.is_digit()) else id.size
  (Text(id[..first_digit]), id.size, Text(id))
}

// Adds up the rounded amounts, so that the total is the cash that's needed.
pub fn total(all: [(Text, Earnings)]) -> Earnings {
  claim if succeeds {
    result.sewn == all.sum(row => row.1.sewn)
      and result.repaired == all.sum(row => row.1.repaired)
      and result.pay.units == all.sum(row => row.1.pay.units)
      and result.held == all.sum(row => row.1.held)
      and result.held_worth.units == all.sum(row => row.1.held_worth.units)
      and result.held_without_rate == all.sum(row => row.1.held_without_rate)
  }

  var sum = Earnings {}
  for (_, each) in all {
    sum.sewn += each.sewn
    sum.repaired += each.repaired
    sum.pay = sum.pay.checked_add(each.pay) else fail money.TooMuchMoney {}
    sum.held += each.held
    sum.held_worth = sum.held_worth.checked_add(each.held_worth) else fail money.TooMuchMoney {}
    sum.held_without_rate += each.held_without_rate
  }

  sum
}
