// The demo's game, a race of chess pawns on four columns and five rows. The first to reach the far
// row wins, and a player who can't move loses. The package knows none of this.
import patientboard { Move, Squares }

pub const columns = 4
pub const rows = 5

pub type Side = white | black
pub data Game { white: Squares, black: Squares, to_move: Side }

// Returns the square's bit, or no squares if it's off the board.
pub fn square(column: Int, row: Int) -> Squares {
  if 0 <= column < columns and 0 <= row < rows { u64(1) << (8 * row + column) } else { 0 }
}

fn whole_row(row: Int) -> Squares { square(0, row) * 0b1111 }

pub fn Game.new() -> Game {
  Game { white: whole_row(0), black: whole_row(rows - 1), to_move: :white }
}

pub fn Game.occupied(self) -> Squares { @white | @black }

// Returns an empty table once the game is over.
pub fn Game.legal_moves(self) -> List<Move> {
  var table = List<Move>()
  if ((@white & whole_row(rows - 1)) | (@black & whole_row(0))) != 0 { return table }
  (own, others, forward, home_row) = match @to_move {
    :white => (@white, @black, 1, 0)
    :black => (@black, @white, -1, rows - 1)
  }

  for row in 0..rows {
    for column in 0..columns {
      from = square(column, row) & own
      if from == 0 { continue }
      one = square(column, row + forward) & ~@occupied()
      two = square(column, row + 2 * forward) & ~@occupied()
      if one != 0 { table.push(Move { from, to: one }) }
      if one != 0 and two != 0 and row == home_row { table.push(Move { from, to: two, via: one }) }
      for sideways in [-1, 1] {
        target = square(column + sideways, row + forward) & others
        if target != 0 { table.push(Move { from, to: target, captured: target }) }
      }
    }
  }

  table
}

pub fn Game.after(self, move: Move) -> Game {
  match @to_move {
    :white => Game { white: move.after(@white), black: @black & ~move.captured, to_move: :black }
    :black => Game { white: @white & ~move.captured, black: move.after(@black), to_move: :white }
  }
}
