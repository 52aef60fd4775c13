// Times how long the board has been left alone, and says when it dozes.
import ./sensor { Span }

pub type Doze {
  pub readonly doze_time: Span?,
  pub readonly is_dozing: Bool = false,
  // It's none from a change or a button until the next scan has been counted. Either may have come
  // at the very end of a long gap.
  pub readonly idle_for: Span? = 0s,
}

pub fn Doze.new(doze_time: Span?) -> Doze { Doze { doze_time } }

// Wakes the board if it's dozing, and starts the count again.
pub fn Doze.stir(edit self) {
  @is_dozing = false
  @idle_for = none
}

// Counts a scan that found the board awake. One that `is_busy` leaves work for the next, so the
// board can't doze yet.
pub fn Doze.count(edit self, elapsed: Span, is_busy: Bool) {
  limit = @doze_time else return
  idle_for = if @idle_for is some(time) { time + elapsed } else { 0s }
  @idle_for = idle_for
  @is_dozing = idle_for >= limit and not is_busy
}
