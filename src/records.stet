// What the factory's own records allow to be paid, whatever the tickets say.
import ./bundles { Bundle }
import ./money { Rate }
import ./tickets { Pieces, Work }

pub data Records { bundles: Map<Text, Bundle> = Map() }

// Why the records allow nothing for some work.
pub type Mismatch = unknown_bundle | step_not_required

pub type Allowance = allowed(pieces: Pieces, rate: Rate) | refused(Mismatch)

pub fn Allowance.pieces(self) -> Pieces {
  if self is :allowed(pieces, _) { pieces } else { 0 }
}

pub fn Records.allowance(self, work: Work) -> Allowance {
  bundle = @bundles.get(work.bundle) else return :refused(:unknown_bundle)
  position = bundle.position(work.step) else return :refused(:step_not_required)
  :allowed(bundle.reached(position), bundle.steps[position].rate)
}
