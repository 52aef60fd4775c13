// Decides what a still board means, and what to show the players.
import ./moves { Move, Squares, is_between }
import ./survey { Evidence, Survey, survey, survey_replies }

part replies

pub type Event =
  // The move at this index of the table was made.
  | accepted(Int)
  // Undo the last accepted move. It has been put back, or the reply that answered it has.
  | taken_back
  // The pieces have been set up, or put back after a repair prompt. The game hasn't changed.
  | restored

pub spec fn changes_game(event: Event?) -> Bool { event is some(:accepted(_)) | some(:taken_back) }

pub type PromptKind =
  // The board shows the position. The prompt has the squares where a move can begin.
  | ready
  // A move is under way. The prompt has the ways to go on.
  | moving
  // The board fits one move, which may not be what was meant. Lifting one of the prompt's pieces
  // and putting it back, which is called a tap, says that it is.
  | confirm
  // The board fits several moves. A tap on one of the prompt's pieces picks the move that lands
  // there. Moves that land on the same squares need a menu or a button.
  | choose
  // The board is out of order. The prompt has what it takes to get back to the position, or to the
  // board that was last asked about if a move is pending and has replies.
  | repair
  // Some squares keep flickering, so the board can't settle. Their pieces need to be centered.
  | wobbling

// What the players are being shown: pieces to lift, and squares to put one on.
pub data Prompt { kind: PromptKind, lift: Squares = 0, place: Squares = 0 }

// A question about a settled board. Tapping one of `taps` answers it.
pub data Question {
  board: Squares,
  taps: Squares,
  // The evidence that it was asked on.
  lifted: Squares,
  tapped: Squares = 0,
  // Whether it's being asked again because a slow tap ended it. The next tap can take any time.
  is_repeat: Bool,
}

// A question that ended when the board settled with its tapped piece off.
pub data EndedQuestion {
  board: Squares,
  // The tapped piece's square, or no squares once that piece has been put back.
  missing: Squares,
}

pub type Referee {
  // The squares that the game has pieces on, as of the last accepted move.
  pub readonly position: Squares,
  pub readonly prompt: Prompt = Prompt { kind: :ready },
  // The position's squares that have been seen empty since the board last showed the position.
  pub readonly lifted: Squares = 0,
  pub readonly question: Question? = none,
  // This is kept until anything happens but the tapped piece being put back.
  pub readonly ended: EndedQuestion? = none,
  // Whether the board has been out of order since it last showed the position. Pieces that are
  // being put back can make a legal move by chance, so until then every move has to be confirmed.
  pub readonly is_disturbed: Bool = false,
  pub readonly allows_take_back: Bool,
  // The position before the last accepted move, while that move can be taken back.
  pub readonly previous: Squares? = none,
  // The board that the turn's move had left, if that move was taken back.
  pub readonly undone: Squares? = none,
  pub readonly pending: Pending? = none,
  pub readonly answered: Answered? = none,
}
  claim @prompt.kind != :wobbling
  claim (@lifted & ~@position) == 0
  claim if @prompt.kind == :repair { @is_disturbed and @question is none }
  claim if @question is some(asked) {
    @prompt.kind is :confirm | :choose
      or (@prompt.kind == :ready
        and (asked.board ^ @position).is_power_of_two()
        and (asked.board & ~@position) != 0
        and asked.taps == asked.board ^ @position)
  }
  claim @question?.board != @position
  claim if @question is some(asked) and (asked.board ^ @position).is_power_of_two() {
    (asked.taps & (asked.board ^ @position)) == 0 or asked.taps == asked.board ^ @position
  }
  claim if @question is some(asked) { (asked.taps & ~asked.board) == 0 }
  claim if @question is some(asked) { (asked.taps & @position & ~asked.lifted) == 0 }
  claim if @pending is some(pending) { @may_have(pending) }
  claim if @answered is some(answered) { @allows_take_back and answered.is_sound() }

// Setting up the pieces is treated as a repair.
pub fn Referee.new(position: Squares, allows_take_back: Bool) -> Referee {
  Referee { position, is_disturbed: true, allows_take_back }
}

// Takes note of any scan, however brief, since one piece can replace another very quickly.
pub fn Referee.glimpse(edit self, scan: Squares) {
  claim @has_glimpsed(scan)

  @lifted |= @position & ~scan
  if edit @pending is some(pending) { pending.lifted |= pending.board & ~scan }
  if edit @answered is some(answered) { answered.lifted |= answered.position & ~scan }
}

// The question is asked afresh if the board settles as it was.
pub fn Referee.drop_question(edit self) {
  @question = none
  @ended = none
  if edit @pending is some(pending) { pending.is_asking = false }
}

// Ends the question in the middle of a tap, which the player may yet finish.
pub fn Referee.end_question(edit self, board: Squares) {
  asked = @question.take() else return
  @ended = asked.ended_on(board)
}

fn Question.ended_on(self, board: Squares) -> EndedQuestion {
  EndedQuestion { board: @board, missing: board ^ @board }
}

// A swap leaves the same squares occupied, just as a bump that's been put right does, and that's
// forgotten. So a move that gives the position again needs no evidence. Only `choose` can play one.
pub fn Referee.fits(self, move: Move, board: Squares) -> Bool {
  lifted = if board == @position { @position } else { @lifted_for(board) }
  move.is_playable(@position) and move.fits(@position, board, lifted)
}

// A bump can look like a take-back too. Putting that right shouldn't mean acting out a capture
// again, so the board that was undone needs no new evidence.
fn Referee.lifted_for(self, board: Squares) -> Squares {
  if @undone == board { return @position }
  if @question is some(asked) and asked.board == board { @lifted | asked.lifted } else { @lifted }
}

// Looks at a board that has been still for long enough to notice. It only changes the prompt, until
// the board has also settled. A board that `needs_answer` is never accepted unasked.
fn Referee.look(
  edit self,
  table: [Move],
  board: Squares,
  is_settled: Bool,
  needs_answer: Bool,
) -> Event? {
  spec before = old self
  spec evidence = Evidence { position: before.position, board, lifted: before.lifted_for(board) }
  spec decides = is_settled and board != before.position
  spec is_explained = table.any(move => move.explains(before.position, board))
  spec is_tapping = before.question_after(board) is some(kept) and kept.board != board

  proved require @pending?.is_asking != true

  claim if board == before.position { @prompt.kind == :ready }
  claim if board == before.position and @question is some(asked) {
    asked.taps == asked.board & ~board
  }

  claim if decides and @question is not none { @prompt.kind != :ready }

  // A question about this board blinks the pieces that a tap could pick a move by. One about
  // another board stays up only for a tap.
  claim if @question is some(asked) {
    result is none | some(:restored)
      and if decides and asked.board == board {
        asked.lifted == evidence.lifted
          and asked.tapped == 0
          and @prompt.lift == asked.taps
          and (@prompt.kind == :confirm) == (table.count(move => evidence.fits(move)) == 1)
          and evidence.has_taps(table, asked.taps)
      } else {
        @question == before.question_after(board)
      }
  }

  // A question is a repeat if it already was, or if its board has just been put back.
  claim if not changes_game(result) { @ended == before.ended_after(board) }
  claim if changes_game(result) { @ended is none and @question is none }
  claim if @question is some(asked) and decides and asked.board == board {
    asked.is_repeat == (before.question_after(board)?.is_repeat == true or @ended?.board == board)
  }

  // Nothing is decided during a tap. Otherwise a settled board always gets a response.
  claim if is_tapping {
    result is none | some(:restored) and @question == before.question_after(board)
  }

  claim if decides and not is_tapping and table.any(move => evidence.fits(move)) {
    result is some(:accepted(_))
      or (@question?.board == board and @prompt.kind is :confirm | :choose)
  }

  claim if decides and not is_tapping and not is_explained {
    if before.previous == board and before.has_landing(board) {
      result == :taken_back
    } else {
      @prompt.kind == :repair
    }
  }

  // With no question, nothing that fits is left unaccepted.
  claim if decides and @question is none and result is not some(:accepted(_)) {
    not table.any(move => evidence.fits(move)) and @prompt.kind is not :confirm | :choose
  }

  claim @position == if changes_game(result) { board } else { before.position }

  claim @allows_take_back == before.allows_take_back
  claim if changes_game(result) {
    @lifted == 0 and not @is_disturbed and @prompt.kind == :ready
  }

  claim if result is some(:accepted(_)) {
    @previous == (if @allows_take_back { some(before.position) } else { none })
      and @undone is none
      and @keeps_answered(before, before.position)
  }

  claim if result == :taken_back {
    decides
      and before.is_way_back(board)
      and @previous is none
      and @undone == before.position
      and @keeps_answered(before, board)
  }

  claim if not changes_game(result) {
    @previous == before.previous
      and @undone == before.undone
      and @answered == before.answered
      and if board == before.position {
        @lifted == 0 and not @is_disturbed
      } else {
        result is none
          and @lifted == before.lifted
          and @is_disturbed == (before.is_disturbed or @is_repairing())
      }
  }

  claim if @is_repairing() { @prompt == repair_prompt(board, @position) }

  // A board that's still changing has no event.
  claim if not is_settled and board != before.position {
    result is none and @question == before.question_after(board)
  }

  claim if result is some(:accepted(index)) {
    decides and 0 <= index < table.size and table[index].after(before.position) == board
  }

  // A move is accepted by a tap, or because it's the only one that explains the board.
  claim if result is some(:accepted(index)) {
    (before.question is some(asked) and asked.board == board and asked.tapped != 0)
      or (not before.is_disturbed
        and not needs_answer
        and before.has_landing(board)
        and not before.is_going_back(board)
        and not before.may_have_pushed(table, table[index])
        and every other in 0..table.size {
          other == index or not table[other].explains(before.position, board)
        })
  }

  claim if result is some(:accepted(index))
      and before.question is some(asked)
      and asked.board == board {
    every each in 0..table.size {
      (each == index) == Evidence { ..evidence, tapped: asked.tapped }.picks(table[each])
    }
  }

  // A move that's certain needs no question.
  claim if decides
      and before.question is none
      and not needs_answer
      and table.any(move => evidence.fits(move))
      and before.is_certain(survey(table, evidence), board)
      and not before.may_have_pushed(table, table[survey(table, evidence).index]) {
    result is some(:accepted(_))
  }

  // A tap that picks one move is accepted.
  claim if decides
      and before.question is some(asked)
      and asked.board == board
      and asked.tapped != 0
      and evidence.landing_on(table, asked.tapped) == 1 {
    result is some(:accepted(index))
      and Evidence { ..evidence, tapped: asked.tapped }.picks(table[index])
  }

  // A square that's empty now stays among those that have been seen empty.
  claim if (before.position & ~board & ~before.lifted) == 0 { (@position & ~board & ~@lifted) == 0 }
  claim if before.has_glimpsed(board) { @has_glimpsed(board) }

  // Each question makes its move pending afresh, if it can be.
  claim if changes_game(result) or board == before.position {
    @pending is none
  } else if is_settled and @question?.board == board {
    if @pending is some(pending) {
      pending == Pending { move: pending.move, board }
        and @prompt.kind == :confirm
        and table.has(pending.move)
        and evidence.fits(pending.move)
        and not could_capture_on(table, pending.move, before.lifted & ~pending.move.to)
    } else if @prompt.kind == :confirm and @allows_take_back {
      table.any(
        move => evidence.fits(move) and could_capture_on(table, move, before.lifted & ~move.to)
      )
    }
  } else {
    @pending == before.pending
  }

  // A board that some move explains isn't out of order.
  claim if is_explained {
    result != :taken_back and (before.is_disturbed or not @is_disturbed)
  }

  @question = @question_after(board)
  @ended = @ended_after(board)
  if board == @position {
    @lifted = 0
    @pending = none
    @prompt = ready_prompt(table)
    return if replace(edit @is_disturbed, false) { :restored } else { none }
  }

  // The question stays up during a tap.
  if @question is some(asked) and not (is_settled and board == asked.board) { return none }

  tapped = @question?.tapped else 0
  seen = Evidence { position: @position, board, lifted: @lifted_for(board), tapped }
  found = survey(table, seen)
  if is_settled and found.fitting > 0 { return @accept_or_ask(table, found, seen, needs_answer) }

  @question = none
  if is_settled and found.possible == 0 {
    if @is_way_back(board) {
      @take_back(board)
      return :taken_back
    }

    @is_disturbed = true
  }

  // A piece that's only passing over a wrong square leaves the prompt as it was.
  if @is_disturbed {
    @prompt = repair_prompt(board, @position)
  } else if found.possible > 0 {
    @prompt = moving_prompt(found)
  }

  none
}

fn Referee.question_after(self, board: Squares) -> Question? {
  claim if result is some(kept) and kept.board != board {
    (kept.tapped & kept.board) != 0 and kept.board == board ^ kept.tapped
  } by bits

  claim if result is some(kept) and kept.board != board and @prompt.kind == :ready {
    board == @position
  }

  asked = try @question
  asked.after(board)
}

// A question is dropped as soon as the board changes by anything but a tap.
fn Question.after(self, board: Squares) -> Question? {
  changed = board ^ @board
  if changed == 0 { return self }
  if changed.is_power_of_two() and (changed & @taps) != 0 {
    Question { ..self, tapped: changed }
  } else {
    none
  }
}

fn Referee.ended_after(self, board: Squares) -> EndedQuestion? {
  claim if @ended?.board == board { result?.board == board }

  ended = try @ended
  missing = board ^ ended.board
  if missing == 0 or missing == ended.missing { EndedQuestion { ..ended, missing } } else { none }
}

// Whether a board that has settled with the tapped piece off may not be a tap at all. The piece may
// have slid on to a capture, be the one that a capture pushed aside, or have been taken away.
pub fn Referee.is_more_than_a_tap(self, table: [Move], board: Squares) -> Bool {
  spec seen = Evidence { position: @position, board, lifted: @lifted_for(board) }

  claim result
    == (@question_after(board) is some(asked)
      and asked.board != board
      and ((seen.has_own_meaning(table) and not asked.is_repeat)
        or seen.lands_among(table, @lifted & ~asked.lifted)))

  asked = @question_after(board) else return false
  if board == asked.board { return false }

  if board == @position and not asked.is_repeat { return true }
  lifted = @lifted_for(board)
  table.any(move => asked.is_ended_by(move, @lifted) and move.fits(@position, board, lifted))
}

// Whether half of a tap ends the question if it fits this move. A slow player has to be able to
// answer, so only new evidence ends a repeat.
fn Question.is_ended_by(self, move: Move, lifted: Squares) -> Bool {
  glimpsed = lifted & ~@lifted
  (move.to & glimpsed) != 0 or (not @is_repeat and move.replaced() != 0)
}

fn Referee.accept_or_ask(
  edit self,
  table: [Move],
  found: Survey,
  seen: Evidence,
  needs_answer: Bool,
) -> Event? {
  proved require seen.board != @position
  proved require if found.picked > 0 { 0 <= found.index < table.size }
  proved require if found.fitting > 0 { found.last_fit.fits(@position, seen.board, seen.lifted) }
  proved require (found.landings & ~seen.board) == 0
  proved require (found.landings & @position & ~seen.lifted) == 0

  // Once a question has been asked, only an answer will do, even if the table has changed since.
  is_meant = found.picked == 1
    and if @question is none and not needs_answer {
      @is_certain(found, seen.board) and not @may_have_pushed(table, table[found.index])
    } else {
      seen.tapped != 0
    }

  if is_meant {
    @accept(seen.board)
    return :accepted(found.index)
  }

  taps = taps_among(found.sole_landings(), seen.board ^ @position)
  is_repeat = @question?.is_repeat == true or @ended?.board == seen.board
  pending = if found.fitting == 1 { @pending_for(table, found.last_fit) } else { none }
  @question = Question { board: seen.board, taps, lifted: seen.lifted, is_repeat }
  @prompt = question_prompt(found, seen, taps)
  @pending = pending
  none
}

// Besides a tap, the prompt shows where else the piece can go, and the way back.
fn question_prompt(found: Survey, seen: Evidence, taps: Squares) -> Prompt {
  places = found.landings | found.place | (seen.position & ~seen.board)
  kind: PromptKind = if found.fitting == 1 { :confirm } else { :choose }
  Prompt { kind, lift: taps, place: places & ~taps }
}

// Lifting a lone new piece shows the position, so a bump that's put right looks like half of a tap
// on it. It's only offered if there's nothing else to tap.
fn taps_among(landings: Squares, changed: Squares) -> Squares {
  claim (result & ~landings) == 0 by bits
  claim if changed.is_power_of_two() and (result & changed) != 0 { result == changed } by bits
  claim every square: Squares {
    if square.is_power_of_two() {
      ((result & square) != 0)
        == ((landings & square) != 0 and not (square == changed and (result & ~changed) != 0))
    }
  }

  if changed.is_power_of_two() and landings != changed { landings & ~changed } else { landings }
}

// Whether the board can only mean one finished move, and not a pause or the undoing of a bump.
fn Referee.is_certain(self, found: Survey, board: Squares) -> Bool {
  found.possible == 1 and @has_landing(board) and not @is_disturbed and not @is_going_back(board)
}

// Whether the move's piece may really have made a capture, and pushed the captured piece to where
// this move ends. Only squares that a scan has shown empty count, even on a board that was undone.
fn Referee.may_have_pushed(self, table: [Move], move: Move) -> Bool {
  could_capture_on(table, move, @lifted)
}

// Whether the move's piece has a capture that lands on one of the squares.
fn could_capture_on(table: [Move], move: Move, squares: Squares) -> Bool {
  table.any(other => (other.from & move.from) != 0 and (other.replaced() & squares) != 0)
}

// Whether the pieces could be on their way back from a bump that made a move, or took one back.
// Accepting another move there would forget where they were going.
fn Referee.is_going_back(self, board: Squares) -> Bool {
  if @previous is some(home) and is_between(board, @position, home) { return true }
  @undone is some(home) and board != home and is_between(board, @position, home)
}

// Whether the board takes the last move back, if no legal move explains it.
fn Referee.is_way_back(self, board: Squares) -> Bool { @previous == board and @has_landing(board) }

// Whether an empty square has been filled. If not, the missing pieces may just be in someone's hand
// or on the floor.
fn Referee.has_landing(self, board: Squares) -> Bool { (board & ~@position) != 0 }

// Begins the next turn, from the board that a move has left.
pub fn Referee.accept(edit self, board: Squares) {
  previous = if @allows_take_back { some(@position) } else { none }

  // A pass or a swap can't be put back, so nor can the move before it.
  kept = if board == @position { none } else { @answered_on(@position) }
  answered = kept.map(move => Answered { ..move, reply_board: board, refilled: @lifted & board })
  self = Referee { position: board, previous, answered, allows_take_back: @allows_take_back }
}

fn Referee.take_back(edit self, board: Squares) {
  answered =
    @answered_on(board).map(move => Answered { ..move, refilled: move.refilled & ~@lifted })
  self = Referee {
    position: board,
    undone: @position,
    answered,
    allows_take_back: @allows_take_back,
  }
}

fn ready_prompt(table: [Move]) -> Prompt {
  var lift: Squares = 0, place: Squares = 0
  for move in table {
    lift |= if (move.from | move.to) == 0 { move.captured } else { move.from }
    place |= if move.from == 0 { move.to & ~move.captured } else { 0 }
  }

  Prompt { kind: :ready, lift, place }
}

fn moving_prompt(found: Survey) -> Prompt {
  Prompt { kind: :moving, lift: found.lift, place: found.place }
}

fn repair_prompt(board: Squares, home: Squares) -> Prompt {
  Prompt { kind: :repair, lift: board & ~home, place: home & ~board }
}

// What `look` would go by, once the scan has been glimpsed.
pub spec fn Referee.evidence_after(self, scan: Squares) -> Evidence {
  var lifted = @lifted | (@position & ~scan)
  if @question is some(asked) and asked.board == scan { lifted |= asked.lifted }
  if @undone == scan { lifted = @position }
  Evidence { position: @position, board: scan, lifted, tapped: @question?.tapped else 0 }
}
