// What the factory's own records allow to be paid, whatever the tickets say.
import ./bundles { Bundle }
import ./money { Rate }
import ./tickets { Pieces, Work }

// A supervisor's authorization for one operator to redo a step on some pieces.
pub data Repair { operator: Text, bundle: Text, step: Text, pieces: Pieces, rate: Rate }

// Both are keyed by their numbers.
pub data Records { bundles: Map<Text, Bundle> = Map(), repairs: Map<Text, Repair> = Map() }

// Why the records allow nothing for some work.
pub type Mismatch = unknown_bundle | step_not_required | unknown_repair | different_repair(Repair)

pub type Allowance = allowed(pieces: Pieces, rate: Rate) | refused(Mismatch)

pub fn Allowance.pieces(self) -> Pieces {
  claim if self is :allowed(pieces, _) { result == pieces } else { result == 0 }

  if self is :allowed(pieces, _) { pieces } else { 0 }
}

pub fn Allowance.rate(self) -> Rate? {
  claim if self is :allowed(_, rate) { result == rate } else { result is none }

  if self is :allowed(_, rate) { rate } else { none }
}

pub fn Records.allowance(self, work: Work) -> Allowance {
  claim never panics
  claim terminates

  // A step that the bundle needs allows every piece that wasn't rejected before it, at its rate.
  claim if work.repair is none
      and @bundles.get(work.bundle) is some(bundle)
      and bundle.position(work.step) is some(at) {
    result is :allowed(pieces, rate)
      and rate == bundle.steps[at].rate
      and pieces + bundle.rejected_at_cutting + bundle.steps[..at].sum(step => step.rejected_after)
        == bundle.cut
  }

  // A repair that's as authorized allows all its pieces, at its own rate.
  claim if work.repair is some(by)
      and @repairs.get(by.number) is some(repair)
      and repair.operator == by.operator
      and repair.bundle == work.bundle
      and repair.step == work.step {
    result == :allowed(repair.pieces, repair.rate)
  }

  // Nothing else is allowed, or given a rate.
  claim if result is :allowed(_, _) {
    match work.repair {
      none => @bundles.get(work.bundle) is some(bundle)
        and bundle.steps.any(step => step.code == work.step)
      some(by) => @repairs.get(by.number) is some(repair)
        and (repair.operator, repair.bundle, repair.step) == (by.operator, work.bundle, work.step)
    }
  }

  if work.repair is some(by) {
    repair = @repairs.get(by.number) else return :refused(:unknown_repair)
    if repair.operator != by.operator or repair.bundle != work.bundle or repair.step != work.step {
      return :refused(:different_repair(repair))
    }

    return :allowed(repair.pieces, repair.rate)
  }

  bundle = @bundles.get(work.bundle) else return :refused(:unknown_bundle)
  position = bundle.position(work.step) else return :refused(:step_not_required)
  :allowed(bundle.reached(position), bundle.steps[position].rate)
}

// A step allows the same pieces at the same rate, whatever is rejected at it or after it, whatever
// the final count is, and whatever repairs are authorized.
pub proof fn later_events_are_ignored(before: Records, after: Records, work: Work, position: Int) {
  require work.repair is none
  require before.bundles.get(work.bundle) is some(a)
    and after.bundles.get(work.bundle) is some(b)
    and a.position(work.step) == position
    and b.position(work.step) == position
    and a.cut == b.cut
    and a.rejected_at_cutting == b.rejected_at_cutting
    and a.steps[..position] == b.steps[..position]
    and a.steps[position].rate == b.steps[position].rate

  claim before.allowance(work) == after.allowance(work)
}
