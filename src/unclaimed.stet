// Finds the steps that have pieces which nobody has claimed, and how many of those were sewn.
import ./bundles { Bundle }
import ./money { Rate }
import ./pools { Pool }
import ./records { Records }
import ./tickets { Work }

// What shows that pieces went through a step. Rejects on the way there add to the first two.
pub type Evidence = final_count | later_step(Text) | rejects

// A step whose tickets add up to fewer pieces than reached it.
pub data Gap {
  work: Work,
  rate: Rate,
  room: Int,  // The pieces that could still be claimed.
  sewn: Int,  // Those of them that were evidently sewn. The others may be waiting, or lost.
  evidence: Evidence,
} where 0 <= sewn <= room

spec fn work_at(bundle: Bundle, position: Int) -> Work {
  Work { bundle: bundle.number, step: bundle.steps[position].code }
}

spec fn claimed_at(bundle: Bundle, pools: Map<Work, Pool>, position: Int) -> Int {
  pool = pools.get(work_at(bundle, position)) else return 0
  pool.outcomes.sum(outcome => outcome.ticket.pieces)
}

spec fn reached_at(bundle: Bundle, position: Int) -> Int {
  bundle.cut
    - bundle.rejected_at_cutting
    - bundle.steps[..position].sum(step => step.rejected_after)
}

// The pieces that are known to have got to this step, since they were paid there on any payday.
// One past the last step is the final count.
spec fn seen_at(bundle: Bundle, pools: Map<Work, Pool>, position: Int) -> Int {
  if position == bundle.steps.size { return bundle.final_count else 0 }
  pool = pools.get(work_at(bundle, position)) else return 0
  pool.outcomes.sum(outcome => outcome.ticket.paid_before + outcome.payable)
}

// The pieces that went through a step, going by those seen at a later one and those rejected on
// the way there.
spec fn shown_by(bundle: Bundle, pools: Map<Work, Pool>, position: Int, later: Int) -> Int {
  on_the_way = reached_at(bundle, position) - reached_at(bundle, later)
  min(seen_at(bundle, pools, later) + on_the_way, reached_at(bundle, position))
}

// Whether this is the gap at this step. All that anything later shows is counted, and no more.
spec fn is_gap_at(gap: Gap, bundle: Bundle, pools: Map<Work, Pool>, position: Int) -> Bool {
  claimed = claimed_at(bundle, pools, position)
  gap.work == work_at(bundle, position)
    and gap.rate == bundle.steps[position].rate
    and gap.room > 0
    and claimed + gap.room == reached_at(bundle, position)
    and (every later in position + 1..=bundle.steps.size {
      shown_by(bundle, pools, position, later) <= claimed + gap.sewn
    })
    and (gap.sewn == 0 or any later in position + 1..=bundle.steps.size {
      shown_by(bundle, pools, position, later) == claimed + gap.sewn
    })
}

spec fn is_gap_in(gap: Gap, bundle: Bundle, pools: Map<Work, Pool>) -> Bool {
  any position in 0..bundle.steps.size { is_gap_at(gap, bundle, pools, position) }
}

// Whether each step from `first` on has its gap listed, unless it's fully claimed.
spec fn has_gaps_from(first: Int, found: [Gap], bundle: Bundle, pools: Map<Work, Pool>) -> Bool {
  every position in first..bundle.steps.size {
    claimed_at(bundle, pools, position) >= reached_at(bundle, position)
      or any gap in found { is_gap_at(gap, bundle, pools, position) }
  }
}

// Returns the gaps in the order of the bundles and their steps.
pub fn gaps(records: Records, pools: Map<Work, Pool>) -> List<Gap> {
  // No unclaimed work is missed, and none is made up.
  claim every _, bundle in records.bundles { has_gaps_from(0, result, bundle, pools) }
  claim every gap in result {
    any _, bundle in records.bundles { is_gap_in(gap, bundle, pools) }
  }

  var found = List<Gap>()
  for _, bundle in records.bundles { found.append(gaps_in(bundle, pools)) }
  found
}

// Goes back from the end of the line, since a piece that got somewhere passed every step before it.
fn gaps_in(bundle: Bundle, pools: Map<Work, Pool>) -> List<Gap> {
  claim has_gaps_from(0, result, bundle, pools)
  claim every gap in result { is_gap_in(gap, bundle, pools) }

  var found = List<Gap>()
  var passed: Int = bundle.final_count else 0
  var evidence: Evidence = if passed > 0 { :final_count } else { :rejects }
  for position, step in reverse bundle.steps {
    invariant has_gaps_from(position, found, bundle, pools)
    invariant every gap in found { is_gap_in(gap, bundle, pools) }
    invariant every later in position..=bundle.steps.size {
      shown_by(bundle, pools, position, later) <= passed
    }

    invariant any later in position..=bundle.steps.size {
      shown_by(bundle, pools, position, later) == min(passed, reached_at(bundle, position))
    }

    work = Work { bundle: bundle.number, step: step.code }
    reached = bundle.reached(position)
    passed = min(passed + step.rejected_after, reached)

    claimed = pools.get(work)?.claimed() else 0
    if claimed < reached {
      sewn = max(0, passed - claimed)
      found.push(Gap { work, rate: step.rate, room: reached - claimed, sewn, evidence })
    }

    // A held piece may be a mistake or a false claim, so it isn't evidence.
    undisputed = claimed - (pools.get(work)?.held() else 0)
    if undisputed > passed {
      passed = undisputed
      evidence = :later_step(step.code)
    }
  }

  found.reverse()
  found
}
