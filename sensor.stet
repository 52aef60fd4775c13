// Times how long the scans have stayed the same, so that bounces and moving hands can be ignored,
// and finds the squares that keep the board from ever settling.
import ./moves { Squares, square_by_square }

// How much longer than the settle time a square may flicker before it's pointed out.
const flicker_patience = 3s

// A length of time that isn't negative.
pub type Span = Duration where it >= 0s

// What has happened since the board was last settled.
type Unrest {
  changed: Squares = 0,
  // The time since a square last joined `changed`. Busy hands keep reaching new squares, while a
  // piece on the edge of a sensor doesn't.
  time: Duration = 0s,
  // In how many seconds of that time, after the first, each square has changed. Hands go back to a
  // square too, as in a repair, but they soon leave it alone. A bounce is over within a second.
  busy_seconds: Tally = Tally {},
  // The squares that need no more counting in the current second.
  counted: Squares = 0,
}

// A count for each square, in two bits. It's full at three.
type Tally { ones: Squares = 0, twos: Squares = 0 }

fn Tally.full(self) -> Squares { @ones & @twos }

fn Tally.plus(self, squares: Squares) -> Tally {
  claim every square: Squares {
    if square.is_power_of_two() {
      result.of(square)
        == if (squares & square) != 0 { min(@of(square) + 1, 3) } else { @of(square) }
    }
  }

  claim result.highest() <= @highest() + 1 by bits

  room = squares & ~@full()
  Tally { ones: @ones ^ room, twos: @twos | (@ones & room) }
}

pub type Sensor {
  pub readonly settle_time: Span,
  pub readonly scan: Squares,
  // The time from the first of the latest run of equal scans to the last of them.
  pub readonly still_for: Span = 0s,
  unrest: Unrest = Unrest {},
}

pub fn Sensor.new(scan: Squares, settle_time: Span) -> Sensor { Sensor { settle_time, scan } }

// Takes a scan, and the time since the one before it.
pub fn Sensor.read(edit self, scan: Squares, elapsed: Span) {
  claim (@restless() & ~((old self).restless() | (scan ^ old @scan))) == 0
  claim @most_busy_seconds()
    <= (old self).most_busy_seconds() + if scan != old @scan { 1 } else { 0 }

  claim every square: Squares {
    if square.is_power_of_two() {
      @fewest_changes(square)
        <= (old self).fewest_changes(square)
          + if ((scan ^ old @scan) & square) != 0 { 1 } else { 0 }
    }
  }

  changed = scan ^ @scan
  @scan = scan

  // A change may have come at the very end of a long gap, so none of that gap counts as still.
  @still_for = if changed == 0 { @still_for + elapsed } else { 0s }
  @unrest = if @is_settled() { Unrest {} } else { @unrest.after(changed, elapsed) }
}

pub fn Sensor.is_settled(self) -> Bool { @still_for >= @settle_time }

// Leaves out the squares that are only being tapped.
pub fn Sensor.flickering(self, tapping: Squares) -> Squares {
  claim if @most_busy_seconds() < 3 or (@restless() & ~tapping) == 0 { result == 0 }
  claim every square: Squares {
    if square.is_power_of_two() and (result & square) != 0 { @fewest_changes(square) >= 4 }
  }

  if @unrest.time < @settle_time + flicker_patience { return 0 }
  @unrest.busy_seconds.full() & ~tapping
}

fn Unrest.after(self, changed: Squares, elapsed: Span) -> Unrest {
  claim every square: Squares {
    if square.is_power_of_two() {
      result.fewest_changes(square)
        <= @fewest_changes(square) + if (changed & square) != 0 { 1 } else { 0 }
    }
  }

  claim (result.squares() & ~(@squares() | changed)) == 0
  claim result.busy_seconds.highest() <= @busy_seconds.highest() + if changed != 0 { 1 } else { 0 }

  proof square_by_square(@changed, changed)
  touched = @changed | changed
  if touched != @changed { return Unrest { changed: touched, counted: touched } }

  time = @time + elapsed
  counted = if time / 1s == @time / 1s { @counted } else { 0 }
  proof square_by_square(changed, counted)
  busy_seconds = @busy_seconds.plus(changed & ~counted)
  Unrest { ..self, time, busy_seconds, counted: counted | changed }
}

// The rest of this file is the vocabulary of the laws.

spec fn Tally.of(self, square: Squares) -> Int {
  (if (@ones & square) != 0 { 1 } else { 0 }) + (if (@twos & square) != 0 { 2 } else { 0 })
}

spec fn Tally.highest(self) -> Int {
  if (@ones & @twos) != 0 { 3 } else if @twos != 0 { 2 } else if @ones != 0 { 1 } else { 0 }
}

pub spec fn Sensor.most_busy_seconds(self) -> Int { @unrest.busy_seconds.highest() }

pub spec fn Sensor.restless(self) -> Squares { @unrest.squares() }

spec fn Unrest.squares(self) -> Squares { @changed | @busy_seconds.ones | @busy_seconds.twos }

// The fewest times that the square can have changed since the board was last settled.
pub spec fn Sensor.fewest_changes(self, square: Squares) -> Int { @unrest.fewest_changes(square) }

spec fn Unrest.fewest_changes(self, square: Squares) -> Int {
  seconds = @busy_seconds.of(square)
  if seconds > 0 or (@changed & square) != 0 { seconds + 1 } else { 0 }
}

// Whether just these squares have been changing, all together.
pub spec fn Sensor.has_unrest(
  self,
  squares: Squares,
  time: Duration,
  seconds: Int,
  is_counted: Bool,
) -> Bool {
  @unrest.changed == squares
    and @unrest.time == time
    and @unrest.busy_seconds.ones == (if seconds == 1 or seconds >= 3 { squares } else { 0 })
    and @unrest.busy_seconds.twos == (if seconds >= 2 { squares } else { 0 })
    and @unrest.counted == if is_counted { squares } else { 0 }
}
