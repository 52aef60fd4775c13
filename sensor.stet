// Times how long the scans have stayed the same, so that bounces and moving hands can be ignored.
import ./moves { Squares }

// A length of time that isn't negative.
pub type Span = Duration where it >= 0s

pub type Sensor {
  pub readonly scan: Squares,
  // The time from the first of the latest run of equal scans to the last of them.
  pub readonly still_for: Duration = 0s,
}

pub fn Sensor.new(scan: Squares) -> Sensor { Sensor { scan } }

// Takes a scan, and the time since the one before it.
pub fn Sensor.read(edit self, scan: Squares, elapsed: Span) {
  // A change may have come at the very end of a long gap, so none of that gap counts as still.
  @still_for = if scan == @scan { @still_for + elapsed } else { 0s }
  @scan = scan
}
