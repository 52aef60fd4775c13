// Moves as bitboards, and what each one looks like to a board that only senses occupied squares.

// A set of squares, with one bit for each. Which bit is which square is up to the caller.
pub type Squares = u64

// One row of the table of legal moves. A move may have several pieces, as castling does.
pub data Move {
  // The squares that the player's pieces leave. It's empty if a new piece is put on the board.
  from: Squares = 0,
  // The squares that pieces land on.
  to: Squares = 0,
  // The squares whose pieces are taken off the board. One of them may be landed on.
  captured: Squares = 0,
  // The empty squares where a piece may pause on its way, as in a slide or a chain of jumps.
  via: Squares = 0,
}

// Whether the move only lifts pieces that are there, and only lands where there's then room.
pub fn Move.is_playable(self, position: Squares) -> Bool {
  claim result == every i in 0..64 {
    if has(@from, i) or has(@captured, i) {
      has(position, i)
    } else {
      not (has(@to, i) and has(position, i))
    }
  } by bits

  claim if result { (@from & ~position) == 0 } by bits

  emptied = @from | @captured
  ((emptied & ~position) | (@to & position & ~emptied)) == 0
}

// Returns the squares that are occupied once the move has been made.
pub fn Move.after(self, position: Squares) -> Squares {
  claim every i in 0..64 {
    has(result, i)
      == (has(@to, i) or (has(position, i) and not has(@from, i) and not has(@captured, i)))
  } by bits

  (position & ~(@from | @captured)) | @to
}

// Whether the board shows the finished move. A square that's emptied and filled again looks
// untouched, so it also has to be among those that were seen to be `lifted`.
pub fn Move.fits(self, position: Squares, board: Squares, lifted: Squares) -> Bool {
  claim result
    == (@after(position) == board and every i in 0..64 {
      if has(@to, i) and has(position, i) { has(lifted, i) }
    }) by bits

  @after(position) == board and (@to & position & ~lifted) == 0
}

pub fn Move.lands_on(self, squares: Squares) -> Bool { (squares & ~@to) == 0 }

// Returns the squares where the move captures a piece by landing on it.
pub fn Move.replaced(self) -> Squares { @to & @captured }

// Whether the move is followed as a reply. One that only adds pieces or only takes them off is too
// like a stray piece, or one that has been knocked off.
pub fn Move.can_answer(self, position: Squares) -> Bool {
  @to != 0 and (position & ~@after(position)) != 0
}

// Whether the board could be at any stage of the move, with its pieces handled in any order.
pub fn Move.explains(self, position: Squares, board: Squares) -> Bool {
  claim if @after(position) == board { result } by bits

  // It explains each board that the move could pause on, and no other.
  claim if (@from & ~position) == 0 { result == @is_stage(position, board) }

  // It explains no change to a square that it has nothing to do with.
  claim if result {
    ((position ^ board) & ~(@from | @to | @captured | @via)) == 0
  } by bits

  proof count_pieces(self, position, board)
  gone = position & ~board
  arrived = board & ~position
  if ((gone & ~(@from | @captured)) | (arrived & ~(@to | @via))) != 0 { return false }
  if @after(position) == board { return true }

  // A piece can't arrive before it has left, unless the move brings new ones onto the board.
  new_pieces = max(@to.count_ones() - @from.count_ones(), 0)
  arrived.count_ones() <= (gone & @from).count_ones() + new_pieces
}

// Whether changing some, all or none of the squares where `start` and `end` differ gives the board.
pub fn is_between(board: Squares, start: Squares, end: Squares) -> Bool {
  claim result == every i in 0..64 {
    has(board, i) == has(start, i) or has(board, i) == has(end, i)
  } by bits

  ((board ^ start) & (board ^ end)) == 0
}

// Returns the square with a name from "a1" to "h8", for callers that number an 8 by 8 board by
// rows: a1 is bit 0, h1 is bit 7 and h8 is bit 63.
pub fn square_named(name: Str) -> Squares? {
  [column, row] = name.bytes else return none
  if column is not 'a'..='h' or row is not '1'..='8' { return none }
  u64(1) << (8 * Int(row - '1') + Int(column - 'a'))
}

pub spec fn has(squares: Squares, square: Int) -> Bool {
  0 <= square < 64 and (squares >> square) & 1 == 1
}

// Whether a player could pause here. Each of the move's pieces is in a hand or on a square of its
// way, any of the captured pieces may be off the board, and nothing else has been touched.
pub spec fn Move.is_stage(self, position: Squares, board: Squares) -> Bool {
  others = position & ~@from
  resting_on = board & ~others
  (others & ~board & ~@captured) == 0
    and (resting_on & ~(@from | @via | @to)) == 0
    and resting_on.count_ones() <= max(@from.count_ones(), @to.count_ones())
}

// Each of a move's own pieces that's on the board has either arrived somewhere or not yet left.
proof fn count_pieces(move: Move, position: Squares, board: Squares) {
  spec resting_on = board & ~(position & ~move.from)
  spec gone = position & ~board
  spec arrived = board & ~position

  claim if (move.from & ~position) == 0 {
    resting_on.count_ones() == arrived.count_ones() + (board & move.from).count_ones()
  } by bits

  claim if (move.from & ~position) == 0 {
    move.from.count_ones() == (gone & move.from).count_ones() + (board & move.from).count_ones()
  } by bits

  claim if move.after(position) == board { resting_on.count_ones() <= move.to.count_ones() } by bits
  claim if (move.from & ~position) == 0 {
    (((gone & ~(move.from | move.captured)) | (arrived & ~(move.to | move.via))) == 0)
      == ((position & ~move.from & ~board & ~move.captured) == 0
        and (resting_on & ~(move.from | move.via | move.to)) == 0)
  } by bits
}

spec fn combines(a: Squares, b: Squares, square: Squares) -> Bool {
  in_a = (a & square) != 0
  in_b = (b & square) != 0
  ((square & b) == square) == in_b
    and (((a | b) & square) != 0) == (in_a or in_b)
    and ((a & b & square) != 0) == (in_a and in_b)
    and ((a & ~b & square) != 0) == (in_a and not in_b)
}

pub proof fn square_by_square(a: Squares, b: Squares) {
  claim every square: Squares {
    if square.is_power_of_two() { combines(a, b, square) }
  }
}
