// Narrows the table of legal moves to those that agree with the board.
//
// Nothing is kept for each move. One pass folds the table into a few bitboards, so the table can be
// any size, and a move that was ruled out is possible again as soon as a piece is put back.
import ./moves { Move, Squares, square_by_square }

// What the sensors have shown of the current turn.
pub data Evidence {
  // The squares that were occupied when the turn began.
  position: Squares,
  // The squares that are occupied now.
  board: Squares,
  // The position's squares that have been seen empty.
  lifted: Squares,
  // The square whose piece was lifted and put back to answer a question, or no squares.
  tapped: Squares = 0,
}

pub spec fn Evidence.fits(self, move: Move) -> Bool { move.fits(@position, @board, @lifted) }

pub spec fn Evidence.picks(self, move: Move) -> Bool {
  @fits(move) and (@tapped & move.to) == @tapped
}

pub spec fn Evidence.fits_reply(self, reply: Move) -> Bool {
  reply.can_answer(@position) and @fits(reply)
}

pub spec fn Evidence.picks_reply(self, reply: Move) -> Bool {
  reply.can_answer(@position) and @picks(reply)
}

pub spec fn Evidence.is_stage_of_reply(self, reply: Move) -> Bool {
  reply.can_answer(@position) and reply.explains(@position, @board)
}

// Whether a move that fits lands on any of the squares.
pub spec fn Evidence.lands_among(self, table: [Move], squares: Squares) -> Bool {
  table.any(move => @fits(move) and (move.to & squares) != 0)
}

// Whether the board shows the position, or fits a capture that lands on an occupied square.
pub spec fn Evidence.has_own_meaning(self, table: [Move]) -> Bool {
  @board == @position or table.any(move => @fits(move) and (move.to & move.captured) != 0)
}

// How many of the moves that fit land on the square.
pub spec fn Evidence.landing_on(self, table: [Move], square: Squares) -> Int {
  table.count(move => @fits(move) and (square & move.to) == square)
}

// Whether these are the squares that just one of the fitting moves lands on.
pub spec fn Evidence.has_sole_landings(self, table: [Move], squares: Squares) -> Bool {
  every square: Squares {
    if square.is_power_of_two() {
      ((squares & square) != 0) == (@landing_on(table, square) == 1)
    }
  }
}

// The same, but without a lone new piece if there's another to tap.
pub spec fn Evidence.has_taps(self, table: [Move], taps: Squares) -> Bool {
  changed = @board ^ @position
  every square: Squares {
    if square.is_power_of_two() {
      ((taps & square) != 0)
        == (@landing_on(table, square) == 1 and not (square == changed and (taps & ~changed) != 0))
    }
  }
}

pub data Survey {
  // How many moves the board could be a stage of, including those that it fits.
  possible: Int = 0,
  // How many moves the board fits, and the last of them.
  fitting: Int = 0,
  last_fit: Move = Move {},
  // How many of those land on the tapped square, if there is one, and the index of the last.
  picked: Int = 0,
  index: Int = 0,
  // The squares that a fitting move lands on, and those that more than one does.
  landings: Squares = 0,
  shared_landings: Squares = 0,
  // What the possible moves still need: pieces to lift, and empty squares to fill.
  lift: Squares = 0,
  place: Squares = 0,
}

pub fn survey(table: [Move], seen: Evidence) -> Survey {
  claim result.possible == table.count(move => move.explains(seen.position, seen.board))
  claim result.fitting == table.count(move => seen.fits(move))
  claim result.picked == table.count(move => seen.picks(move))
  claim if result.picked > 0 {
    0 <= result.index < table.size and seen.picks(table[result.index])
  }

  claim if result.fitting > 0 { table.has(result.last_fit) and seen.fits(result.last_fit) }
  claim (result.landings & ~seen.board) == 0
  claim (result.landings & seen.position & ~seen.lifted) == 0
  claim result.picked <= result.fitting <= result.possible
  claim (result.fitting > 0) == table.any(move => seen.fits(move))
  claim (result.possible > 0) == table.any(move => move.explains(seen.position, seen.board))
  claim if seen.tapped == 0 { result.picked == result.fitting }
  claim if result.picked == 1 and result.possible == 1 {
    every i in 0..table.size {
      table[i].explains(seen.position, seen.board) == (i == result.index)
    }
  }

  claim if result.picked == 1 {
    every i in 0..table.size { seen.picks(table[i]) == (i == result.index) }
  }

  claim seen.has_sole_landings(table, result.landings & ~result.shared_landings)

  var found = Survey {}
  for index, move in table {
    invariant found.possible
      == table[..index].count(done => done.explains(seen.position, seen.board))
    invariant found.fitting == table[..index].count(done => seen.fits(done))
    invariant found.picked == table[..index].count(done => seen.picks(done))
    invariant if found.picked > 0 { 0 <= found.index < index and seen.picks(table[found.index]) }
    invariant if found.fitting > 0 { table.has(found.last_fit) and seen.fits(found.last_fit) }
    invariant (found.landings & ~seen.board) == 0
    invariant (found.landings & seen.position & ~seen.lifted) == 0
    invariant every square: Squares {
      if square.is_power_of_two() {
        found.tallies(square, seen.landing_on(table[..index], square))
      }
    }

    proof square_by_square(found.landings, move.to)
    proof square_by_square(found.shared_landings, found.landings & move.to)
    found.add(index, move, seen)
  }

  proof square_by_square(found.landings, found.shared_landings)
  found
}

// Leaves out the replies that are ignored. The evidence begins from the pending move's board.
pub fn survey_replies(replies: [Move], seen: Evidence) -> Survey {
  claim result.possible == replies.count(reply => seen.is_stage_of_reply(reply))
  claim result.fitting == replies.count(reply => seen.fits_reply(reply))
  claim result.picked == replies.count(reply => seen.picks_reply(reply))
  claim (result.possible > 0) == replies.any(reply => seen.is_stage_of_reply(reply))
  claim (result.fitting > 0) == replies.any(reply => seen.fits_reply(reply))
  claim result.is_of_replies(replies, seen)

  var found = Survey {}
  for index, reply in replies {
    invariant found.possible == replies[..index].count(done => seen.is_stage_of_reply(done))
    invariant found.fitting == replies[..index].count(done => seen.fits_reply(done))
    invariant found.picked == replies[..index].count(done => seen.picks_reply(done))
    invariant found.is_of_replies(replies[..index], seen)

    if reply.can_answer(seen.position) { found.add(index, reply, seen) }
  }

  found
}

inline fn Survey.add(edit self, index: Int, move: Move, seen: Evidence) {
  if not move.explains(seen.position, seen.board) { return }
  @possible += 1
  if move.fits(seen.position, seen.board, seen.lifted) {
    @fitting += 1
    @last_fit = move
    @shared_landings |= @landings & move.to
    @landings |= move.to
    if move.lands_on(seen.tapped) {
      @picked += 1
      @index = index
    }
  } else {
    refilled = move.to & seen.lifted
    @lift |= (move.from | move.captured) & seen.board & ~refilled
    @place |= move.to & ~seen.board
  }
}

// Returns the squares that just one of the fitting moves lands on.
pub fn Survey.sole_landings(self) -> Squares { @landings & ~@shared_landings }

// Returns the index of the first move that can't be played in the position.
pub fn find_unplayable(table: [Move], position: Squares) -> Int? {
  table.find_where(move => not move.is_playable(position))
}

// Whether the landings are right about a square that this many fitting moves land on.
spec fn Survey.tallies(self, square: Squares, moves: Int) -> Bool {
  ((@landings & square) != 0) == (moves >= 1) and ((@shared_landings & square) != 0) == (moves >= 2)
}

spec fn Survey.is_of_replies(self, replies: [Move], seen: Evidence) -> Bool {
  @picked <= @fitting <= @possible
    and (@landings & ~seen.board) == 0
    and (@landings & seen.position & ~seen.lifted) == 0
    and (@fitting == 0 or (seen.position & ~seen.board) != 0)
    and every reply in replies {
      if seen.fits_reply(reply) { (reply.to & ~@landings) == 0 }
    }
}
