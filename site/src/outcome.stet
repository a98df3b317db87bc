// A night's result, in the one rounded figure that its plate, its card and any comparison give.
import ./graveyard

pub type Tenths = Decimal(1)

pub type Outcome = home(seconds: Tenths) | short(meters: Tenths)

// The outcome for a creature that has gone `centimeters` toward home in `seconds`. The distance
// that's left is rounded up, so that a near miss is never said to be 0.0 m.
pub fn Outcome.after(centimeters: F64, seconds: F64) -> Outcome {
  if centimeters >= graveyard.home { return :home(nearest_tenth(seconds)) }
  :short(Tenths.units(((graveyard.home - centimeters) / 10.0).ceil().to_int_clamped()))
}

pub fn Outcome.meters_left(self) -> Tenths {
  match self {
    :home(_) => 0.0
    :short(meters) => meters
  }
}

// This rounds as `to_fixed(1)` does, which gave the times on the cards that players have already.
// A float holds 0.15 as a hair less, so that goes down, though its rounded product by ten is a tie.
pub fn nearest_tenth(figure: F64) -> Tenths {
  tenths = (figure * 10.0).round()
  is_under_tie = figure.mul_add(10.0, 0.5 - tenths) < 0.0
  Tenths.units((if is_under_tie { tenths - 1.0 } else { tenths }).to_int_clamped())
}
