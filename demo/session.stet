// Joins a game's rules to the package. A real board's firmware would call `scan` from a timer, and
// send the report's lights and tone to the hardware.
import patientboard { Board, Move, Report, Span, Squares }
import ./pawns { Game }

pub type Session {
  pub readonly game: Game,
  pub readonly table: List<Move>,
  // The game before the last move, which is as far back as the board can take it.
  earlier: Game,
  board: Board,
}

pub fn Session.new() -> Session {
  game = Game.new()
  Session { game, table: game.legal_moves(), earlier: game, board: Board.new(game.occupied()) }
}

pub fn Session.scan(edit self, occupied: Squares, elapsed: Span) -> Report {
  report = @board.step(occupied, elapsed, @table)
  if report.event is some(event) {
    match event {
      :accepted(index) => @earlier = replace(edit @game, @game.after(@table[index]))
      :taken_back => @game = @earlier
      :restored => {}
    }

    @table = @game.legal_moves()
  }

  report
}
