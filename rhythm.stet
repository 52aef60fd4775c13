// Tells clean taps on a blinking piece from a flicker. Either can keep the board from settling.
import ./moves { Squares }
import ./sensor { Span }

// How long a piece has to rest after each tap, if there are more than two.
const rest_time = 500ms

pub type Pace =
  | first_tap
  // There have been more, and the piece has rested after each.
  | rested_taps
  // There's no excuse for a third.
  | hurried_second_tap
  | flicker

// The blinking piece that last changed, and what it has done since the board was settled.
pub type Rhythm { pub readonly square: Squares = 0, pub readonly pace: Pace = :flicker }

// A scan that differs from the one before it.
pub data Change {
  squares: Squares,
  scan: Squares,
  // The time since the change before it, and whether the board that it ends was noticed.
  gap: Span,
  was_noticed: Bool,
}

pub fn Rhythm.new() -> Rhythm { Rhythm {} }

pub fn Rhythm.after(self, change: Change, blinking: Squares) -> Rhythm {
  touched = change.squares & blinking
  if touched.is_power_of_two() and touched != @square {
    return Rhythm { square: touched, pace: :first_tap }
  }

  if (change.squares & @square) == 0 { return self }
  if touched != @square or not change.was_noticed { return Rhythm { ..self, pace: :flicker } }
  if (change.scan & @square) != 0 { return self }
  Rhythm { ..self, pace: after_lift(@pace, change.gap >= rest_time) }
}

table after_lift(pace: Pace, has_rested: Bool) -> Pace {
  :first_tap or :rested_taps | true  => :rested_taps
  :first_tap                 | false => :hurried_second_tap
  _                          | _     => :flicker
}

// Returns the square whose changes have all been clean taps, or no squares.
pub fn Rhythm.tapping(self) -> Squares {
  if @pace == :flicker { 0 } else { @square }
}
