// An operator's claim to have sewn or repaired one step on some pieces of a bundle.
import ./money { Taka }

// Nine digits are far more than any bundle holds, and they let counts be added up safely.
pub type Pieces = Int where 0 <= it <= 999_999_999

// What the clerk wrote in `settle`.
pub type Mark = yes | cancel | uphold

pub data Ticket {
  row: Int,  // This is the row that a spreadsheet shows it in.
  number: Text,
  operator: Text,
  bundle: Text,
  step: Text,
  pieces: Pieces,
  repair: Text? = none,     // This is the authorization's number, if the ticket is for a repair.
  paid_before: Pieces = 0,  // These were paid on an earlier payday.
  // These two record what earlier paydays did, so that a correction shows. They change pay only if
  // the row is marked `yes` or `cancel`.
  paid_tk: Taka? = none,
  paid_to: Text? = none,
  mark: Mark? = none,
} where paid_before <= pieces

// Numbers are compared in this form, so that 007 is 7. They're printed as they were typed.
pub fn Ticket.bare_number(self) -> Str { @number.trim_start_chars("0") }

pub fn Ticket.is_cancelled(self) -> Bool { @mark == :cancel }

pub fn Ticket.is_marked_uphold(self) -> Bool { @mark == :uphold }

// Whoever is taken to have got the row's paid_tk, and is charged it if the row is settled or
// cancelled.
pub fn Ticket.payee(self) -> Str {
  if @paid_to is some(name) { name } else { @operator }
}

pub fn Ticket.has_changed_hands(self) -> Bool { @payee() != @operator }

pub fn Ticket.unpaid(self) -> Pieces {
  claim result + @paid_before == @pieces

  @pieces - @paid_before
}

// What a ticket claims to have done. Tickets compete for pieces only if their work is the same.
pub data Work { bundle: Text, step: Text, repair: RepairBy? = none }

// The operator is part of it, so that a ticket which quotes someone else's repair can't hold it up.
pub data RepairBy { number: Text, operator: Text }

pub fn Ticket.work(self) -> Work {
  claim result.bundle == @bundle and result.step == @step
  claim (result.repair is none) == (@repair is none)
  claim if result.repair is some(by) { @repair == by.number and by.operator == @operator }

  repair = @repair.map(number => RepairBy { number, operator: @operator })
  Work { bundle: @bundle, step: @step, repair }
}

pub fn Work.describe(self) -> Text {
  repair = if @repair is some(by) { ", repair {by.number}" } else { "" }
  "Bundle {@bundle}, step {@step}{repair}"
}
