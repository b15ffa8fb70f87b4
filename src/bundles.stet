// The cutting room's record of a bundle, and how many of its pieces reached each step.
import ./money { Rate }
import ./tickets { Pieces }

pub data Step {
  code: Text,
  rate: Rate,
  rejected_after: Pieces = 0,  // These pieces went through this step, and no further.
}

pub type Bundle {
  pub readonly number: Text,
  pub readonly cut: Pieces,
  pub readonly rejected_at_cutting: Pieces = 0,
  pub readonly steps: List<Step>,     // These are in sewing order.
  pub readonly final_count: Pieces?,  // This is none while the bundle is still on the line.
}
  claim @rejected_at_cutting + @steps.sum(step => step.rejected_after) <= @cut

// A bundle with no rejects yet. `route` has each step's code and rate.
pub fn Bundle.new(number: Str, cut: Pieces, route: [(Text, Rate)], final_count: Pieces?) -> Bundle {
  claim result.number == number and result.cut == cut and result.final_count == final_count
  claim result.steps.map(step => (step.code, step.rate)) == route
  claim every position in 0..=route.size { result.reached(position) == cut }

  steps = route.map(((code, rate)) => Step { code, rate })
  Bundle { number, cut, steps, final_count }
}

pub fn Bundle.position(self, code: Str) -> Int? {
  claim (result is none) == @steps.all(step => step.code != code)
  claim if result is some(at) { 0 <= at < @steps.size and @steps[at].code == code }

  @steps.find_where(step => step.code == code)
}

// The pieces that reached the step at this position. One past the last step is the end of the line.
// The final count is left out on purpose, since it doesn't say where a missing piece was lost.
pub fn Bundle.reached(self, position: Int) -> Pieces {
  require 0 <= position <= @steps.size
  claim never panics
  claim terminates
  claim result + @rejected_at_cutting + @steps[..position].sum(step => step.rejected_after) == @cut

  @cut - @rejected_at_cutting - @steps[..position].sum(step => step.rejected_after)
}

// The pieces that no reject accounts for, which the final count should equal.
pub fn Bundle.surviving(self) -> Pieces {
  claim result + @rejected_at_cutting + @steps.sum(step => step.rejected_after) == @cut

  @reached(@steps.size)
}

// Records rejects after the step at this position, or at cutting if there's none. Returns false if
// the bundle doesn't have that many pieces left.
pub fn Bundle.reject(edit self, after: Int?, pieces: Pieces) -> Bool {
  require if after is some(position) { 0 <= position < @steps.size }
  claim result == (pieces <= (old self).surviving())
  claim @steps.size == (old @steps).size
  claim @number == old @number and @cut == old @cut and @final_count == old @final_count
  claim every at, step in @steps {
    step.code == (old @steps)[at].code and step.rate == (old @steps)[at].rate
  }

  // A reject costs nothing at its own step or an earlier one, and comes off every later one.
  claim every position in 0..=@steps.size {
    @reached(position)
      == (old self).reached(position)
        - if result and position > (after else -1) { pieces } else { 0 }
  }

  if pieces > @surviving() { return false }

  match after {
    some(position) => @steps[position].rejected_after += pieces
    none => @rejected_at_cutting += pieces
  }

  true
}
