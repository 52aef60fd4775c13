// Decides what a still board means, and what to show the players.
import ./doze { Alertness }
import ./moves { Move, Squares, is_between }
import ./survey { Evidence, Survey, survey, survey_replies }

part asked, look_claims, referee_words, replies, turns

pub type Event =
  // The move at this index of the table was made.
  | accepted(Int)
  // Undo the last accepted move. It has been put back, or the reply that answered it has. Or else
  // the board is back at a question that the move interrupted, which the next scan asks again.
  | taken_back
  // The pieces have been set up, or put back after a repair prompt. The game hasn't changed.
  | restored

pub spec fn changes_game(event: Event?) -> Bool { event is some(:accepted(_)) | some(:taken_back) }

pub type PromptKind =
  // The board shows the position. The prompt has the squares where a move can begin.
  | ready
  // A move is under way. The prompt has the ways to go on.
  | moving
  // The board fits one move, which may not be what was meant. Lifting one of the prompt's pieces
  // and putting it back, which is called a tap, says that it is.
  | confirm
  // The board fits several moves. A tap on one of the prompt's pieces picks the move that lands
  // there. Moves that land on the same squares need a menu or a button.
  | choose
  // The board is out of order. The prompt has what it takes to get back to the position, or to the
  // board that was last asked about if a move is pending and has replies.
  | repair
  // Some squares keep flickering, so the board can't settle. Their pieces need to be centered.
  | wobbling

// What the players are being shown: pieces to lift, and squares to put one on.
pub data Prompt { kind: PromptKind, lift: Squares = 0, place: Squares = 0 }

// A question about a settled board. Tapping one of `taps` answers it.
pub data Question {
  board: Squares,
  taps: Squares,
  // The evidence that it was asked on.
  lifted: Squares,
  tapped: Squares = 0,
  // How alert the board was when that tap began. Unless it was awake, the tap only wakes it.
  tapped_while: Alertness = :awake,
  // Whether it has had a tap already, such as a slow one that ended it. The next can take any time.
  is_repeat: Bool,
}

// A question that ended when the board settled with its tapped piece off.
pub data EndedQuestion {
  board: Squares,
  // The tapped piece's square, or no squares once that piece has been put back.
  missing: Squares,
  // Whether that tap only wakes the board.
  is_waking_tap: Bool,
}

pub type Referee {
  // The squares that the game has pieces on, as of the last accepted move.
  pub readonly position: Squares,
  pub readonly prompt: Prompt = Prompt { kind: :ready },
  // The position's squares that have been seen empty since the board last showed the position.
  pub readonly lifted: Squares = 0,
  // The open question to the mover. One about a reply is kept with the pending move.
  pub readonly question: Question? = none,
  pub readonly asked: Asked,
  // This is kept until anything happens but the tapped piece being put back.
  pub readonly ended: EndedQuestion? = none,
  // Whether the board has been out of order since it last showed the position. Pieces that are
  // being put back can make a legal move by chance, so until then every move has to be confirmed.
  pub readonly is_disturbed: Bool = false,
  pub readonly allows_take_back: Bool,
  // How alert the board was when it changed to the latest scan.
  pub readonly touched_while: Alertness = :awake,
  // The position before the last accepted move, while that move can be taken back.
  pub readonly previous: Squares? = none,
  // The board that the turn's move had left, if that move was taken back.
  pub readonly undone: Squares? = none,
  pub readonly pending: Pending? = none,
  pub readonly answered: Answered? = none,
  // The question that the last move interrupted. It's kept if that move is taken back.
  pub readonly interrupted: Interrupted? = none,
}
  claim @prompt.kind != :wobbling
  claim (@lifted & ~@position) == 0 and (@asked.lifted & ~@position) == 0
  claim if @prompt.kind == :repair { @is_disturbed and @question is none }
  claim if @question is some(asked) {
    @prompt.kind is :confirm | :choose
      or (@prompt.kind == :ready
        and (asked.board ^ @position).is_power_of_two()
        and (asked.board & ~@position) != 0
        and asked.taps == asked.board ^ @position)
  }
  claim @question?.board != @position
  claim if @question is some(asked) and (asked.board ^ @position).is_power_of_two() {
    (asked.taps & (asked.board ^ @position)) == 0 or asked.taps == asked.board ^ @position
  }
  claim if @question is some(asked) { (asked.taps & ~asked.board) == 0 }
  claim if @question is some(asked) { (asked.taps & @position & ~asked.lifted) == 0 }
  claim if @pending is some(pending) { @may_have(pending) }
  claim if @answered is some(answered) { @allows_take_back and answered.is_sound() }
  claim if @answered_but_taken_back() is some(answered) { answered.position == @position }
  claim if @interrupted is some(turn) {
    @allows_take_back and @previous != @position and turn.is_sound(@previous else @position)
  }

// Setting up the pieces is treated as a repair.
pub fn Referee.new(position: Squares, allows_take_back: Bool) -> Referee {
  Referee { position, asked: Asked.nothing(position), is_disturbed: true, allows_take_back }
}

// Returns the pieces that a tap would answer the open question by, whoever it's put to.
pub fn Referee.taps(self) -> Squares { @question?.taps else @pending?.question?.taps else 0 }

// Takes note of every scan, before any `look` at it.
pub fn Referee.prepare(
  edit self,
  table: [Move],
  scan: Squares,
  is_settled: Bool,
  is_wobbling: Bool,
  touched_while: Alertness,
) {
  spec before = old self

  claim @has_glimpsed(scan) and @lifted == before.lifted | (before.position & ~scan)
  claim identical(self, Referee {
    ..before,
    lifted: @lifted,
    question: @question,
    ended: @ended,
    pending: @pending,
    answered: @answered,
    touched_while,
  })

  claim if before.has_glimpsed(scan)
      and not before.is_more_than_a_tap(table, scan)
      and not is_wobbling {
    identical(self, Referee { ..before, touched_while })
  }

  claim if is_settled { not @is_more_than_a_tap(table, scan) }
  claim if not is_wobbling { @lifted_for(scan) == before.evidence_after(scan).lifted }
  claim if is_wobbling {
    @question is none and @ended is none
  } else if is_settled and before.would_end(table, scan) and before.question is some(asked) {
    @question is none and @ended == asked.lift(scan ^ asked.board, touched_while).ended_on(scan)
  } else {
    @question == before.question and @ended == before.ended
  }

  claim @pending == before.pending.map(move => Pending {
    ..move,
    lifted: move.lifted | (move.board & ~scan),
    question: if is_wobbling { none } else { move.question },
  })

  claim @answered == before.answered.map(move => Answered {
    ..move,
    lifted: move.lifted | (move.position & ~scan),
  })

  @glimpse(scan)
  @touched_while = touched_while

  // A piece that wobbles, or is lifted to center it, can look like a tap and isn't one.
  if is_wobbling {
    @drop_question()
  } else if is_settled and @is_more_than_a_tap(table, scan) {
    @end_question(scan)
  }
}

// Any scan counts, however brief, since one piece can replace another very quickly.
fn Referee.glimpse(edit self, scan: Squares) {
  claim @has_glimpsed(scan)

  @lifted |= @position & ~scan
  if edit @pending is some(pending) { pending.lifted |= pending.board & ~scan }
  if edit @answered is some(answered) { answered.lifted |= answered.position & ~scan }
}

// The question is asked afresh if the board settles as it was.
fn Referee.drop_question(edit self) {
  @question = none
  @ended = none
  @drop_reply_question()
}

fn Referee.drop_reply_question(edit self) {
  if edit @pending is some(pending) { pending.question = none }
}

// Ends the question in the middle of a tap, which the player may yet finish.
fn Referee.end_question(edit self, board: Squares) {
  asked = @question_after(board) else return
  @question = none
  @ended = asked.ended_on(board)
}

fn Question.ended_on(self, board: Squares) -> EndedQuestion {
  EndedQuestion { board: @board, missing: board ^ @board, is_waking_tap: @tapped_while != :awake }
}

// A swap leaves the same squares occupied, just as a bump that's been put right does, and that's
// forgotten. So a move that gives the position again needs no evidence. Only `choose` can play one.
pub fn Referee.fits(self, move: Move, board: Squares) -> Bool {
  lifted = if board == @position { @position } else { @lifted_for(board) }
  move.is_playable(@position) and move.fits(@position, board, lifted)
}

// A bump can look like a take-back too. Putting that right shouldn't mean acting out a capture
// again, so the board that was undone needs no new evidence.
fn Referee.lifted_for(self, board: Squares) -> Squares {
  if @undone == board { return @position }
  if @question is some(asked) and asked.board == board { @lifted | asked.lifted } else { @lifted }
}

// Looks at a board that has been still for long enough to notice. It only changes the prompt, until
// the board has also settled. look_claims.stet spells out the claims.
pub fn Referee.look(
  edit self,
  table: [Move],
  replies: [Move],
  board: Squares,
  is_settled: Bool,
) -> Event? {
  spec before = old self

  proved require @has_glimpsed(board)

  claim @has_glimpsed(board) and @allows_take_back == before.allows_take_back
  claim if before.is_wide_awake() { @is_wide_awake() }
  claim @prompts_for(before, board, is_settled)
  claim @accepts_only_if_sure(before, result, table, replies, board)
  claim @always_responds(before, result, table, replies, board, is_settled)
  claim @changes_turn_with_event(before, result, table, replies, board, is_settled)
  claim @follows_taps(before, result, table, replies, board, is_settled)
  claim @remembers_what_was_asked(before, result, table, replies, board, is_settled)
  claim @repairs_the_unexplained(before, result, table, replies, board, is_settled)
  claim @comes_to_rest(before, result, table, replies, board, is_settled)
  claim if before.decides(board, is_settled)
      and not changes_game(result)
      and @question is not none {
    @has_asked(before, table, board)
  }

  claim if before.decides(board, is_settled)
      and not changes_game(result)
      and @question is not none {
    @picks_the_pending_move(before, table, replies, board)
  }

  claim if before.is_like_reply(table, replies, board) and board != before.position {
    result != :taken_back
  }

  if is_settled and @is_left_in_position(board) and @answered_on(board) is some(answered) {
    @take_back_answered_move(answered)
    return :taken_back
  }

  @notice(board)
  if @answerable(replies) is some(pending)
      and table.find(pending.move) is some(index)
      and @is_for_opponent(table, replies, pending, board, is_settled) {
    proof same_for_opponent(before, self, table, replies, pending, board, is_settled)
    is_answered = @look_for_reply(table, replies, pending, board, is_settled)
    return if is_answered { :accepted(index) } else { none }
  }

  spec noticed = self
  @drop_reply_question()
  proof same_for_mover(before, noticed, self, table, replies, board, is_settled)
  @look_for_move(table, replies, board, is_settled)
}

// Whether to read the board as the opponent's doing, while their replies are being followed. The
// position and the mover's taps come first, then taps on a reply, and then the mover's moves.
fn Referee.is_for_opponent(
  self,
  table: [Move],
  replies: [Move],
  pending: Pending,
  board: Squares,
  is_settled: Bool,
) -> Bool {
  if board == @position { return false }
  if @question_after(board) is some(asked) and asked.stays_up(board, is_settled) { return false }
  if @has_tap_on_reply(pending, replies, board) { return true }
  not (is_settled and @is_for_mover(table, replies, board))
}

// Whether a settled board fits one of the mover's moves, or is a take-back.
fn Referee.is_for_mover(self, table: [Move], replies: [Move], board: Squares) -> Bool {
  lifted = @lifted_for(board)
  table.any(move => move.fits(@position, board, lifted))
    or (@looks_like_take_back(table, board) and not @may_be_reply(table, replies, board))
}

fn Referee.looks_like_take_back(self, table: [Move], board: Squares) -> Bool {
  @is_way_back(board) and not table.any(move => move.explains(@position, board))
}

// Reads the board as the mover's doing.
fn Referee.look_for_move(
  edit self,
  table: [Move],
  replies: [Move],
  board: Squares,
  is_settled: Bool,
) -> Event? {
  spec before = old self
  spec decides = before.decides(board, is_settled)
  spec was_asked = before.was_asked(replies, board)
  spec is_like_reply = before.is_like_reply(table, replies, board)

  proved require @has_glimpsed(board) and @pending?.question is none

  claim @has_glimpsed(board) and @allows_take_back == before.allows_take_back
  claim if before.is_wide_awake() { @is_wide_awake() }
  claim @prompts_for(before, board, is_settled)
  claim @follows_question(before, result, board, is_settled)
  claim if decides and @question is not none { @has_asked(before, table, board) }
  claim if decides and @question is not none {
    if is_like_reply and before.would_ask_aside(table, replies, board) {
      @pending == before.pending and @has_asked_aside(board) and @prompt.kind == :confirm
    } else {
      @has_judged(before, table, board)
    }
  }

  claim if decides { @has_responded(before, result, table, board, false) }
  claim if not changes_game(result) { @keeps_last_asked(before, board, is_settled, false) }
  claim if result is some(:accepted(index)) {
    0 <= index < table.size and table[index].after(before.position) == board
  }

  claim if result is some(:accepted(index)) {
    if before.question?.board == board {
      before.is_picked(table, board, index)
    } else {
      not was_asked and not is_like_reply and before.is_only_move(table, board, index)
    }
  }

  claim if decides and before.has_tapped_move(table, board) { result is some(:accepted(_)) }
  claim if decides and before.has_plain_move(table, board) and not was_asked and not is_like_reply {
    result is some(:accepted(_))
  }

  claim if changes_game(result) {
    @begins_turn(before, result, board)
  } else {
    @keeps_turn(before, result, board)
      and @answered == before.answered
      and @ended == before.ended_after(board)
      and (board == before.position
        or (decides and @question is not none)
        or @pending == before.pending)
  }

  claim if before.is_explained(table, board) {
    result != :taken_back and (before.is_disturbed or not @is_disturbed)
  } else if decides and not before.is_way_back(board) {
    @is_repairing()
  }

  claim if @is_repairing() { @prompt == repair_prompt(board, @position) }
  claim if is_settled and @prompt.kind is :confirm | :choose { @question is not none }
  claim if changes_game(result) { decides and not before.is_mover_at_rest(table, board) }
  claim if before.is_half_a_tap(board) and not before.is_more_than_a_tap(table, board) {
    @is_half_a_tap(board) and not @is_more_than_a_tap(table, board)
  }

  @question = @question_after(board)
  @ended = @ended_after(board)
  if board == @position {
    @lifted = 0
    @asked = Asked.nothing(board)
    @pending = none
    @prompt = ready_prompt(table)
    return if replace(edit @is_disturbed, false) { :restored } else { none }
  }

  if @question is some(asked) and asked.stays_up(board, is_settled) { return none }

  tapped = @question?.tapped else 0
  seen = Evidence { position: @position, board, lifted: @lifted_for(board), tapped }
  found = survey(table, seen)
  prove if decides and before.has_tapped_move(table, board) { tapped != 0 and found.picked == 1 }
  if is_settled and found.fitting > 0 {
    match @verdict(table, replies, found, seen) {
      :accept_tapped => {
        @accept(board)
        return :accepted(found.index)
      }
      :accept_unasked => {
        @accept(board, @interruption())
        return :accepted(found.index)
      }
      :ask => @ask(found, seen, @pending_for(table, found))
      :ask_aside => @ask(found, seen, @pending)
    }

    return none
  }

  @question = none
  if is_settled and found.possible == 0 {
    if @is_way_back(board) {
      @take_back(board)
      return :taken_back
    }

    @is_disturbed = true
  }

  // A piece that's only passing over a wrong square leaves the prompt as it was.
  if @is_disturbed {
    @prompt = repair_prompt(board, @position)
  } else if found.possible > 0 {
    @prompt = moving_prompt(found)
  }

  none
}

fn Referee.question_after(self, board: Squares) -> Question? {
  claim if result is some(kept) and kept.board != board {
    (kept.tapped & kept.board) != 0 and kept.board == board ^ kept.tapped
  } by bits

  claim if result is some(kept) and kept.board != board and @prompt.kind == :ready {
    board == @position
  }

  asked = try @question
  asked.after(board, @touched_while)
}

// A question is dropped as soon as the board changes by anything but a tap.
fn Question.after(self, board: Squares, touched_while: Alertness) -> Question? {
  spec missing = board ^ @board

  claim result
    == if board == @board {
      some(@put_back())
    } else if missing.is_power_of_two() and (missing & @taps) != 0 {
      some(@lift(missing, touched_while))
    } else {
      none
    }

  changed = board ^ @board
  if changed == 0 { return @put_back() }
  if changed.is_power_of_two() and (changed & @taps) != 0 {
    @lift(changed, touched_while)
  } else {
    none
  }
}

// Whether nothing can be decided yet, because a tapped piece is off or has only just been put back.
fn Question.stays_up(self, board: Squares, is_settled: Bool) -> Bool {
  board != @board or not is_settled
}

// A tap that's under way carries on, even if the board has dozed since it began.
fn Question.lift(self, square: Squares, touched_while: Alertness) -> Question {
  if square == @tapped {
    self
  } else {
    Question { ..self, tapped: square, tapped_while: touched_while }
  }
}

// A waking tap is forgotten. But after any tap on a piece that was blinking, the next has to be
// enough, even if it begins before the board has settled.
fn Question.put_back(self) -> Question {
  is_repeat = @is_repeat or (@tapped != 0 and @tapped_while != :dozing)
  if @tapped_while == :awake { return Question { ..self, is_repeat } }
  Question { ..self, tapped: 0, tapped_while: :awake, is_repeat }
}

// Whether the board is either half of a waking tap that was slow enough to end its question.
pub fn Referee.is_slow_waking_tap(self, board: Squares) -> Bool {
  @ended_after(board)?.is_waking_tap == true
}

fn Referee.ended_after(self, board: Squares) -> EndedQuestion? {
  claim if @ended?.board == board { result?.board == board }

  ended = try @ended
  missing = board ^ ended.board
  if missing == 0 or missing == ended.missing { EndedQuestion { ..ended, missing } } else { none }
}

// Whether a board that has settled with the tapped piece off may not be a tap at all. The piece may
// have slid on to a capture, be the one that a capture pushed aside, or have been taken away.
fn Referee.is_more_than_a_tap(self, table: [Move], board: Squares) -> Bool {
  spec seen = Evidence { position: @position, board, lifted: @lifted_for(board) }

  claim result
    == (@question_after(board) is some(asked)
      and asked.board != board
      and ((seen.has_own_meaning(table) and not asked.is_repeat)
        or seen.lands_among(table, @lifted & ~asked.lifted)))

  asked = @question_after(board) else return false
  if board == asked.board { return false }

  if board == @position and not asked.is_repeat { return true }
  lifted = @lifted_for(board)
  table.any(move => asked.is_ended_by(move, @lifted) and move.fits(@position, board, lifted))
}

// Whether half of a tap ends the question if it fits this move. A slow player has to be able to
// answer, so only new evidence ends a repeat.
fn Question.is_ended_by(self, move: Move, lifted: Squares) -> Bool {
  glimpsed = lifted & ~@lifted
  (move.to & glimpsed) != 0 or (not @is_repeat and move.replaced() != 0)
}

// What to do about a settled board that fits some of the mover's moves.
type Verdict =
  | accept_tapped
  | accept_unasked
  | ask
  // The board may be a reply too, so the question leaves the pending move as it is.
  | ask_aside

fn Referee.verdict(self, table: [Move], replies: [Move], found: Survey, seen: Evidence) -> Verdict {
  proved require if found.picked > 0 { 0 <= found.index < table.size }

  if found.picked == 1 and seen.tapped != 0 { return :accept_tapped }
  if found.fitting != 1 { return :ask }

  is_clear = found.picked == 1
    and @is_certain(found, seen.board)
    and not @needs_answer(replies, seen.board)
    and not @may_have_pushed(table, table[found.index])

  if (is_clear or @has_asked_aside(seen.board)) and @may_be_reply(table, replies, seen.board) {
    return :ask_aside
  }

  if is_clear { :accept_unasked } else { :ask }
}

// Once a board has been asked about, only an answer will do, even if the table has been narrowed.
fn Referee.needs_answer(self, replies: [Move], board: Squares) -> Bool {
  @question is not none
    or (@pending?.board == board and @answerable(replies) is not none)
    or @is_retracing(board)
    or @is_slow_waking_tap(board)
}

// Asks the mover about the moves that fit. Takes the move that's to be pending meanwhile.
fn Referee.ask(edit self, found: Survey, seen: Evidence, pending: Pending?) {
  proved require @may_ask(found, seen)
  proved require if pending is some(kept) { @may_leave_pending(kept, seen) }

  taps = taps_among(found.sole_landings(), seen.board ^ @position)
  is_repeat = @question?.is_repeat == true or @ended?.board == seen.board
  @question = Question { board: seen.board, taps, lifted: seen.lifted, is_repeat }
  @prompt = question_prompt(found, seen, taps)
  @pending = pending
  @asked = Asked.about_move(seen.board, @lifted | (found.landings & @position))
  @asked.reply_lifted = pending?.lifted else 0
}

// Besides a tap, the prompt shows where else the piece can go, and the way back.
fn question_prompt(found: Survey, seen: Evidence, taps: Squares) -> Prompt {
  places = found.landings | found.place | (seen.position & ~seen.board)
  kind: PromptKind = if found.fitting == 1 { :confirm } else { :choose }
  Prompt { kind, lift: taps, place: places & ~taps }
}

// Lifting a lone new piece shows the position, so a bump that's put right looks like half of a tap
// on it. It's only offered if there's nothing else to tap.
fn taps_among(landings: Squares, changed: Squares) -> Squares {
  claim (result & ~landings) == 0 by bits
  claim if changed.is_power_of_two() and (result & changed) != 0 { result == changed } by bits
  claim every square: Squares {
    if square.is_power_of_two() {
      ((result & square) != 0)
        == ((landings & square) != 0 and not (square == changed and (result & ~changed) != 0))
    }
  }

  if changed.is_power_of_two() and landings != changed { landings & ~changed } else { landings }
}

// Whether the board can only mean one finished move, and not a pause or the undoing of a bump.
fn Referee.is_certain(self, found: Survey, board: Squares) -> Bool {
  found.possible == 1 and @has_landing(board) and not @is_disturbed and not @is_going_back(board)
}

// Whether the move's piece may really have made a capture, and pushed the captured piece to where
// this move ends. Only squares that a scan has shown empty count, even on a board that was undone.
fn Referee.may_have_pushed(self, table: [Move], move: Move) -> Bool {
  could_capture_on(table, move, @lifted)
}

// Whether the move's piece has a capture that lands on one of the squares.
fn could_capture_on(table: [Move], move: Move, squares: Squares) -> Bool {
  table.any(other => (other.from & move.from) != 0 and (other.replaced() & squares) != 0)
}

// Whether the pieces could be on their way back from a bump that made a move, or took one back.
// Accepting another move there would forget where they were going.
fn Referee.is_going_back(self, board: Squares) -> Bool {
  if @previous is some(home) and is_between(board, @position, home) { return true }
  if @undone == board { return false }
  (@undone is some(home) and is_between(board, @position, home))
    or (@interrupted is some(turn) and is_between(board, turn.asked.board, @undone else @position))
}

// Whether the board takes the last move back, if no legal move explains it.
fn Referee.is_way_back(self, board: Squares) -> Bool {
  previous = @previous else return false
  (board == previous or @interrupted?.asked.board == board) and @has_landing(board)
}

// Whether an empty square has been filled. If not, the missing pieces may just be in someone's hand
// or on the floor.
fn Referee.has_landing(self, board: Squares) -> Bool { (board & ~@position) != 0 }

fn ready_prompt(table: [Move]) -> Prompt {
  claim result.kind == :ready

  var lift: Squares = 0, place: Squares = 0
  for move in table {
    lift |= if (move.from | move.to) == 0 { move.captured } else { move.from }
    place |= if move.from == 0 { move.to & ~move.captured } else { 0 }
  }

  Prompt { kind: :ready, lift, place }
}

fn moving_prompt(found: Survey) -> Prompt {
  Prompt { kind: :moving, lift: found.lift, place: found.place }
}

fn repair_prompt(board: Squares, home: Squares) -> Prompt {
  Prompt { kind: :repair, lift: board & ~home, place: home & ~board }
}
