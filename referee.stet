// Decides what a still board means, and what to show the players.
import ./moves { Move, Squares }
import ./survey { Evidence, Survey, survey }

// A change to the game. An accepted move is given by its index in the table.
pub type Event = accepted(Int)

pub type PromptKind =
  // The board shows the position. The prompt has the squares where a move can begin.
  | ready
  // A move is under way. The prompt has the ways to go on.
  | moving

// What the players are being shown: pieces to lift, and squares to put one on.
pub data Prompt { kind: PromptKind, lift: Squares = 0, place: Squares = 0 }

pub type Referee {
  // The squares that the game has pieces on, as of the last accepted move.
  pub readonly position: Squares,
  pub readonly prompt: Prompt = Prompt { kind: :ready },
  // The position's squares that have been seen empty since the board last showed the position.
  lifted: Squares = 0,
}

pub fn Referee.new(position: Squares) -> Referee { Referee { position } }

// Takes note of any scan, however brief, since one piece can replace another very quickly.
pub fn Referee.glimpse(edit self, scan: Squares) { @lifted |= @position & ~scan }

// Looks at a board that has been still for long enough to notice. It only changes the prompt, until
// the board has also settled.
pub fn Referee.look(edit self, table: [Move], board: Squares, is_settled: Bool) -> Event? {
  if board == @position {
    @lifted = 0
    @prompt = ready_prompt(table)
    return none
  }

  found = survey(table, Evidence { position: @position, board, lifted: @lifted })
  if is_settled and @is_certain(found, board) {
    @begin_turn(board)
    return :accepted(found.index)
  }

  if found.possible > 0 {
    @prompt = Prompt { kind: :moving, lift: found.lift, place: found.place }
  }

  none
}

// Whether the board can only mean one finished move. If no empty square has been filled, then the
// missing pieces may just be in someone's hand.
fn Referee.is_certain(self, found: Survey, board: Squares) -> Bool {
  found.fitting == 1 and found.possible == 1 and (board & ~@position) != 0
}

fn Referee.begin_turn(edit self, position: Squares) { self = Referee { position } }

fn ready_prompt(table: [Move]) -> Prompt {
  var lift: Squares = 0, place: Squares = 0
  for move in table {
    lift |= if (move.from | move.to) == 0 { move.captured } else { move.from }
    place |= if move.from == 0 { move.to & ~move.captured } else { 0 }
  }

  Prompt { kind: :ready, lift, place }
}
