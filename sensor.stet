// Times how long the scans have stayed the same, so that bounces and moving hands can be ignored,
// and finds the squares that keep the board from ever settling.
import ./moves { Squares }

// How much longer than the settle time a square may flicker before it's pointed out.
const flicker_patience = 3s

// A length of time that isn't negative.
pub type Span = Duration where it >= 0s

// What has happened since the board was last settled.
type Unrest {
  changed: Squares = 0,
  // The time since a square last joined `changed`, and the squares that have changed again in it.
  // Busy hands keep reaching new squares, while a piece on the edge of a sensor doesn't.
  time: Duration = 0s,
  repeated: Squares = 0,
}

pub type Sensor {
  pub readonly settle_time: Span,
  pub readonly scan: Squares,
  // The time from the first of the latest run of equal scans to the last of them.
  pub readonly still_for: Span = 0s,
  unrest: Unrest = Unrest {},
}

pub fn Sensor.new(scan: Squares, settle_time: Span) -> Sensor { Sensor { settle_time, scan } }

// Takes a scan, and the time since the one before it.
pub fn Sensor.read(edit self, scan: Squares, elapsed: Span) {
  changed = scan ^ @scan
  @scan = scan

  // A change may have come at the very end of a long gap, so none of that gap counts as still.
  @still_for = if changed == 0 { @still_for + elapsed } else { 0s }
  @unrest = if @is_settled() { Unrest {} } else { @unrest.after(changed, elapsed) }
}

pub fn Sensor.is_settled(self) -> Bool { @still_for >= @settle_time }

pub fn Sensor.flickering(self) -> Squares {
  if @unrest.time >= @settle_time + flicker_patience { @unrest.repeated } else { 0 }
}

fn Unrest.after(self, changed: Squares, elapsed: Span) -> Unrest {
  if (changed & ~@changed) != 0 { return Unrest { changed: @changed | changed } }
  Unrest { ..self, time: @time + elapsed, repeated: @repeated | changed }
}

pub spec fn Sensor.has_unrest(self, changed: Squares, time: Duration, repeated: Squares) -> Bool {
  @unrest == Unrest { changed, time, repeated }
}
