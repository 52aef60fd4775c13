// Times how long the board has been left alone, and says when it dozes.
import ./sensor { Span }

// A board is waking from the end of a doze until it has next settled.
pub type Alertness = awake | dozing | waking

pub type Doze {
  pub readonly doze_time: Span?,
  pub readonly alertness: Alertness = :awake,
  // How alert the board was just before the latest change or button.
  pub readonly touched_while: Alertness = :awake,
  // It's none from a change or a button until the next scan has been counted. Either may have come
  // at the very end of a long gap.
  pub readonly idle_for: Span? = 0s,
}

pub fn Doze.new(doze_time: Span?) -> Doze { Doze { doze_time } }

pub fn Doze.is_dozing(self) -> Bool { @alertness == :dozing }

// Wakes the board if it's dozing, and starts the count again.
pub fn Doze.touch(edit self) {
  @touched_while = @alertness
  if @is_dozing() { @alertness = :waking }
  @idle_for = none
}

// Counts a scan of a board that isn't dozing. One that `is_busy` leaves work for the next, so the
// board can't doze yet.
pub fn Doze.count(edit self, elapsed: Span, is_settled: Bool, is_busy: Bool) {
  limit = @doze_time else return
  idle_for = if @idle_for is some(time) { time + elapsed } else { 0s }
  @idle_for = idle_for
  if is_settled {
    @alertness = if idle_for >= limit and not is_busy { :dozing } else { :awake }
  }
}
