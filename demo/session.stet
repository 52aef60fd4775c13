// Joins a game's rules to the package. A real board's firmware would call `scan` from a timer, and
// send the report's lights and tone to the hardware.
import patientboard { Board, Move, Report, Span, Squares }
import ./pawns { Game }

pub type Session {
  pub readonly game: Game,
  pub readonly table: List<Move>,
  // A teacher can turn this off for a child whose opponent replies too soon.
  pub gives_replies: Bool = true,
  // The game before each move. Putting a reply back takes back more than one.
  history: List<Game> = [],
  board: Board,
}

pub fn Session.new() -> Session {
  game = Game.new()
  Session { game, table: game.legal_moves(), board: Board.new(game.occupied()) }
}

pub fn Session.scan(edit self, occupied: Squares, elapsed: Span) -> Report {
  report = @board.step_with_replies(occupied, elapsed, @table, @replies())
  if report.event is some(event) {
    match event {
      :accepted(index) => @history.push(replace(edit @game, @game.after(@table[index])))
      :taken_back => @game = @history.pop() else panic("only an accepted move is taken back")
      :restored => {}
    }

    @table = @game.legal_moves()
  }

  report
}

fn Session.replies(self) -> List<Move> {
  move = @board.pending() else return []
  if @gives_replies { @game.after(move).legal_moves() } else { [] }
}
