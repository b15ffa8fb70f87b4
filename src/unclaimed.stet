// Finds the steps that have pieces which nobody has claimed, and how many of those were sewn.
import ./bundles { Bundle }
import ./money { Rate }
import ./pools { Pool }
import ./records { Records }
import ./tickets { Work }

// What shows that pieces went through a step. Rejects on the way there add to the first two.
pub type Evidence = final_count | later_step(Text) | rejects

// A step whose tickets add up to fewer pieces than reached it.
pub data Gap {
  work: Work,
  rate: Rate,
  room: Int,  // The pieces that could still be claimed.
  sewn: Int,  // Those of them that were evidently sewn. The others may be waiting, or lost.
  evidence: Evidence,
} where 0 <= sewn <= room

// Returns the gaps in the order of the bundles and their steps.
pub fn gaps(records: Records, pools: Map<Work, Pool>) -> List<Gap> {
  var found = List<Gap>()
  for _, bundle in records.bundles { found.append(gaps_in(bundle, pools)) }
  found
}

// Goes back from the end of the line, since a piece that got somewhere passed every step before it.
fn gaps_in(bundle: Bundle, pools: Map<Work, Pool>) -> List<Gap> {
  var found = List<Gap>()
  var passed: Int = bundle.final_count else 0
  var evidence: Evidence = if passed > 0 { :final_count } else { :rejects }
  for position, step in reverse bundle.steps {
    work = Work { bundle: bundle.number, step: step.code }
    reached = bundle.reached(position)
    passed = min(passed + step.rejected_after, reached)

    claimed = pools.get(work)?.claimed() else 0
    if claimed < reached {
      sewn = max(0, passed - claimed)
      found.push(Gap { work, rate: step.rate, room: reached - claimed, sewn, evidence })
    }

    // A held piece may be a mistake or a false claim, so it isn't evidence.
    undisputed = claimed - (pools.get(work)?.held() else 0)
    if undisputed > passed {
      passed = undisputed
      evidence = :later_step(step.code)
    }
  }

  found.reverse()
  found
}
