// A pawn on e4 takes one on d5, and pushes it onto e5. That looks just like e4-e5.
import patientboard { Move }
import ../helpers { move }
import ./hands { Hands }

pub const two_pawns = "e4 d5"
pub const advance_or_capture: List<Move> = [move("e4", "e5"), move("e4", "d5", captured: "d5")]

// The board doesn't settle until the push is over.
pub fn push_pawn(edit hands: any Hands, pause: Duration = 250ms) {
  hands.play("e4 d5 e5 d5", pause)
  hands.wait(1s)
}
