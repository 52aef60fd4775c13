// Follows a board game from scans of which squares are occupied. It works out which legal move was
// made, asks when it can't be sure, and guides the players back after a mistake or a bump.

pub module

must not panic

import ./cues { Cues }
import ./doze { Alertness, Doze }
import ./moves
import ./referee { Referee, changes_game }
import ./rhythm { Change, Rhythm }
import ./sensor { Sensor }
import ./survey { find_unplayable }

pub type Squares = moves.Squares
pub type Move = moves.Move
pub type Span = sensor.Span
pub type Event = referee.Event
pub type Prompt = referee.Prompt
pub type PromptKind = referee.PromptKind

pub data Settings {
  // How long the board has to be still before the prompt follows it.
  notice_time: Span = 150ms,
  // How long the board has to be still before anything is decided.
  settle_time: Span = 1s,
  // Whether putting the pieces back undoes the last move. It's the only cure for a bump that
  // happens to make a legal move.
  allows_take_back: Bool = true,
  // How long the board has to be still before its lights go off, or none if they never do.
  doze_time: Span? = none,
} where notice_time <= settle_time and if doze_time is some(time) { time > settle_time }

// What one scan led to.
pub data Report {
  event: Event?,
  prompt: Prompt,
  // The squares to light until the next scan.
  lights: Squares,
  // The pitch to sound until the next scan, in hertz, or none for silence.
  tone: u16?,
  // Whether the board has been left for the doze time, and is dark.
  is_dozing: Bool = false,
}

// The move at this index of the table lifts from an empty square, or lands on a piece that stays.
// That usually means that the table is left over from an earlier turn.
pub data UnplayableMove { index: Int }

UnplayableMove is Shown {
  fn text(self) -> Text {
    "move {@index} of the table can't be played in this position"
  }
}

// The reply at this index can't be played on the pending move's board.
pub data UnplayableReply { index: Int }

UnplayableReply is Shown {
  fn text(self) -> Text { "reply {@index} can't be played after the pending move" }
}

// Why `choose` refused a move.
pub type ChoiceError = no_such_move | not_settled | does_not_fit

ChoiceError is Shown {
  fn text(self) -> Text {
    match self {
      :no_such_move => "the table has no move at that index"
      :not_settled => "the board hasn't settled"
      :does_not_fit => "the board doesn't show that move"
    }
  }
}

// All of the live state. The table of legal moves stays with the caller.
pub type Board {
  notice_time: Span,
  sensor: Sensor,
  rhythm: Rhythm,
  doze: Doze,
  referee: Referee,
  cues: Cues,
}
  claim @notice_time <= @sensor.settle_time
  claim if @doze.doze_time is some(time) { time > @sensor.settle_time } else { @is_wide_awake() }
  claim if @doze.is_dozing() {
    @sensor.is_settled() and @referee.has_looked_at(@sensor.scan)
  }
  claim if @doze.idle_for is some(time) { time <= @sensor.still_for }
  // Every scan is glimpsed.
  claim @referee.has_glimpsed(@sensor.scan)

// Starts a game whose pieces belong on the squares of `position`. The prompts guide them there, so
// this is also how to load a saved game, or go back to an earlier turn.
pub fn Board.new(position: Squares, settings: Settings = Settings {}) -> Board {
  claim result.position() == position and result.settings() == settings
  claim result.is_disturbed() and result.previous() is none and result.is_new_turn()
  claim result.lights() == 0 and result.hold_left() == 0s and result.is_wide_awake()

  Board {
    notice_time: settings.notice_time,
    sensor: Sensor.new(position, settings.settle_time),
    rhythm: Rhythm.new(),
    doze: Doze.new(settings.doze_time),
    referee: Referee.new(position, settings.allows_take_back),
    cues: Cues.new(),
  }
}

// Returns the squares that the game has pieces on, whatever the sensors show.
pub fn Board.position(self) -> Squares { @referee.position }

// Returns the move that the opponent's reply would accept, if there is one. It's a row of the table
// and not an index, since the table may have changed since it was asked about.
pub fn Board.pending(self) -> Move? { @referee.pending?.move }

// Takes a scan of the occupied squares, the time since the last scan, and the moves that are legal
// now. After an event that changes the game, the next call needs the new turn's table.
pub fn Board.step(edit self, scan: Squares, elapsed: Span, table: [Move]) -> Report
    fails UnplayableMove {
  claim never allocates
  claim never panics
  claim terminates
  claim fails == table.any(move => not move.is_playable((old self).position()))
  claim if fails { identical(self, old self) }
  claim @settings() == (old self).settings()

  // The board has settled once its scans have been the same for the settle time.
  claim if succeeds {
    @sensor.scan == scan
      and @sensor.still_for
        == if scan == old @sensor.scan { old @sensor.still_for + elapsed } else { 0s }
  }

  // The game only changes with an event that says so, and to what the settled board shows, unless
  // a reply has been put back or a question is given back.
  claim if succeeds and changes_game(result.event) {
    @has_settled()
      and (@position() == scan
        or (old self).shows_answered_move(scan)
        or ((old self).interrupted() == scan and (old self).previous() == @position()))
  } else {
    @position() == (old self).position()
  }

  claim if succeeds and result.event is some(:accepted(index)) {
    0 <= index < table.size and table[index].after((old self).position()) == scan
  }

  if find_unplayable(table, @position()) is some(index) { fail UnplayableMove { index } }
  @advance(scan, elapsed, table, [])
}

// Like `step`, but the opponent's reply can answer a question. `replies` is the table that would
// follow the `pending` move, and is ignored while there's none.
pub fn Board.step_with_replies(
  edit self,
  scan: Squares,
  elapsed: Span,
  table: [Move],
  replies: [Move],
) -> Report fails UnplayableMove | UnplayableReply {
  claim never allocates
  claim never panics
  claim terminates
  claim fails
    == (table.any(move => not move.is_playable((old self).position()))
      or ((old self).pending() is some(move)
        and replies.any(reply => not reply.is_playable(move.after((old self).position())))))
  claim if fails { identical(self, old self) }
  claim @settings() == (old self).settings()
  claim if succeeds {
    @scan() == scan
      and @still_for()
        == if scan == (old self).scan() { (old self).still_for() + elapsed } else { 0s }
  }

  claim if succeeds and changes_game(result.event) {
    @has_settled()
  } else {
    @position() == (old self).position()
  }

  claim if succeeds and result.event is some(:accepted(index)) {
    0 <= index < table.size and table[index].after((old self).position()) == @position()
  }

  if find_unplayable(table, @position()) is some(index) { fail UnplayableMove { index } }
  if @referee.pending is some(pending) and find_unplayable(replies, pending.board) is some(index) {
    fail UnplayableReply { index }
  }

  @advance(scan, elapsed, table, replies)
}

inline fn Board.advance(
  edit self,
  scan: Squares,
  elapsed: Span,
  table: [Move],
  replies: [Move],
) -> Report {
  if scan != @sensor.scan {
    @rhythm = @rhythm_after(scan, elapsed)
    @doze.touch()
  }

  @sensor.read(scan, elapsed)
  wobbling = @sensor.flickering(@rhythm.tapping())

  // A dozing board isn't looked at, so not even a new table can change its game.
  var event: Event? = none
  if not @doze.is_dozing() {
    is_settled = @sensor.is_settled()
    @referee.prepare(table, scan, is_settled, wobbling != 0, @doze.touched_while)
    if @sensor.still_for >= @notice_time { event = @referee.look(table, replies, scan, is_settled) }
    is_pending_again = event is none and is_settled and @referee.make_pending_again(table, scan)
    is_busy = is_pending_again or event is some(:accepted(_) | :taken_back)
    @doze.count(elapsed, is_settled, is_busy)
  }

  prove @referee.has_glimpsed(scan)
  prompt = if wobbling == 0 { @referee.prompt } else { Prompt { kind: :wobbling, lift: wobbling } }
  if event is some(happened) { @cues.announce(happened) }
  @cues.step(prompt, elapsed, @doze.is_dozing())
  Report { event, prompt, lights: @cues.lights, tone: @cues.tone(), is_dozing: @doze.is_dozing() }
}

// Takes a scan that differs, before the sensor reads it.
fn Board.rhythm_after(self, scan: Squares, elapsed: Span) -> Rhythm {
  change = Change {
    squares: scan ^ @sensor.scan,
    scan,
    gap: @sensor.still_for + elapsed,
    was_noticed: @sensor.still_for >= @notice_time,
  }

  rhythm = if @sensor.is_settled() { Rhythm.new() } else { @rhythm }
  rhythm.after(change, @referee.taps())
}

// Whether a move is one that the settled board fits. These are the moves that `choose` accepts, so
// use it to list the answers to a question.
pub fn Board.fits(self, move: Move) -> Bool {
  claim result
    == (@has_settled()
      and move.is_playable(@position())
      and move.after(@position()) == @scan()
      and (@scan() == @position() or @would_fit(move, @scan())))

  @sensor.is_settled() and @referee.fits(move, @sensor.scan)
}

// Accepts the move at an index of the table, as the answer from a menu or a button. The settled
// board has to fit the move. This is also how to play a move that leaves the same squares occupied,
// such as a pass or a swap.
pub fn Board.choose(edit self, table: [Move], index: Int) fails ChoiceError {
  spec position = (old self).position()

  claim never allocates
  claim never panics
  claim succeeds == (0 <= index < table.size and (old self).fits(table[index]))
  claim if succeeds {
    @position() == table[index].after(position)
      and @position() == @sensor.scan
      and @sensor == old @sensor
  } else {
    identical(self, old self)
  }

  claim @settings() == (old self).settings()
  claim @lights() == (old self).lights() and @hold_left() == (old self).hold_left()
  claim if succeeds { not @is_dozing() and @idle_for() is none }
  claim if succeeds {
    @is_new_turn()
      and not @is_disturbed()
      and @previous() == if @allows_take_back() { some(position) } else { none }
  }

  move = table.get(index) else fail :no_such_move
  if not @sensor.is_settled() { fail :not_settled }
  if not @fits(move) { fail :does_not_fit }

  @referee.accept(@sensor.scan)
  @doze.touch()
  @cues.announce(:accepted(index))
}

// Returns the square with a name from "a1" to "h8". a1 is bit 0, h1 is bit 7 and h8 is bit 63.
pub fn square_named(name: Str) -> Squares? { moves.square_named(name) }

// The rest of this file is the vocabulary of the claims here and in proved.stet. It's never
// compiled.

pub spec fn Board.scan(self) -> Squares { @sensor.scan }

pub spec fn Board.settings(self) -> Settings {
  Settings {
    notice_time: @notice_time,
    settle_time: @sensor.settle_time,
    allows_take_back: @referee.allows_take_back,
    doze_time: @doze.doze_time,
  }
}

pub spec fn Board.settle_time(self) -> Span { @sensor.settle_time }

// Whether nothing has been lifted, asked or taken back in this turn.
pub spec fn Board.is_new_turn(self) -> Bool {
  @lifted() == 0 and @asked_about() is none and @undone() is none
}

pub spec fn Board.has_noticed(self) -> Bool { @sensor.still_for >= @notice_time }

pub spec fn Board.has_settled(self) -> Bool { @sensor.still_for >= @sensor.settle_time }

pub spec fn Board.has_unrest(
  self,
  squares: Squares,
  time: Duration,
  seconds: Int,
  is_counted: Bool,
) -> Bool {
  @sensor.has_unrest(squares, time, seconds, is_counted)
}

pub spec fn Board.fewest_changes(self, square: Squares) -> Int { @sensor.fewest_changes(square) }

pub spec fn Board.most_busy_seconds(self) -> Int { @sensor.most_busy_seconds() }

pub spec fn Board.still_for(self) -> Span { @sensor.still_for }

// The squares that have changed since the board was last settled.
pub spec fn Board.restless(self) -> Squares { @sensor.restless() }

internal spec fn Board.rhythm(self) -> Rhythm { @rhythm }

// The pieces to tap in the open question, whether it's about a move or a reply.
pub spec fn Board.blinking(self) -> Squares {
  if @asked_about() is none { @reply_taps() } else { @taps() }
}

pub spec fn Board.blink_time(self) -> Duration { @cues.blink_time }

// The lights of the last report, and how much longer they have to stay as they are.
pub spec fn Board.lights(self) -> Squares { @cues.lights }

pub spec fn Board.hold_left(self) -> Duration { @cues.hold_left }

pub spec fn Board.is_disturbed(self) -> Bool { @referee.is_disturbed }

pub spec fn Board.allows_take_back(self) -> Bool { @referee.allows_take_back }

// The position that putting the pieces back would return to.
pub spec fn Board.previous(self) -> Squares? { @referee.previous }

// The board that the turn's move had left, if that move was taken back.
pub spec fn Board.undone(self) -> Squares? { @referee.undone }

// The position's squares that have been seen empty since the board last showed the position.
pub spec fn Board.lifted(self) -> Squares { @referee.lifted }

// The scan that the open question is about, and the square that has been lifted to answer it.
pub spec fn Board.asked_about(self) -> Squares? { @referee.question?.board }

pub spec fn Board.tapped(self) -> Squares { @referee.question?.answer() else 0 }

// The same square, even if its tap only wakes the board, and how alert the board was as that began.
pub spec fn Board.handled(self) -> Squares { @referee.question?.tapped else 0 }

internal spec fn Board.tapped_while(self) -> Alertness {
  @referee.question?.tapped_while else :awake
}

pub spec fn Board.taps(self) -> Squares { @referee.question?.taps else 0 }

// Whether the open question is being asked again because a slow tap ended it.
pub spec fn Board.is_repeat(self) -> Bool { @referee.question?.is_repeat == true }

// The board of a question that a slow tap has just ended, and the piece that's yet to be put back.
pub spec fn Board.ended_about(self) -> Squares? { @referee.ended?.board }

pub spec fn Board.missing(self) -> Squares { @referee.ended?.missing else 0 }

// The squares that counted as lifted when the open question was asked.
pub spec fn Board.asked_on(self) -> Squares { @referee.question?.lifted else 0 }

// The squares that would count as lifted, if the board settled on this scan.
pub spec fn Board.lifted_for(self, scan: Squares) -> Squares {
  @referee.evidence_after(scan).lifted
}

// Whether the move would fit, if the board settled on this scan.
pub spec fn Board.would_fit(self, move: Move, scan: Squares) -> Bool {
  @referee.evidence_after(scan).fits(move)
}

// The board that the pending move leaves, and its squares that count as lifted for the replies.
pub spec fn Board.pending_board(self) -> Squares? { @referee.pending?.board }

pub spec fn Board.reply_lifted(self) -> Squares { @referee.pending?.lifted else 0 }

// The scan that the open question about a reply is about, its blinking pieces, and the one that has
// been lifted. The words above are only about questions to the mover.
pub spec fn Board.reply_asked_about(self) -> Squares? { @referee.pending?.question?.board }

pub spec fn Board.reply_taps(self) -> Squares { @referee.pending?.question?.taps else 0 }

pub spec fn Board.reply_tapped(self) -> Squares { @referee.pending?.question?.answer() else 0 }

pub spec fn Board.reply_handled(self) -> Squares { @referee.pending?.question?.tapped else 0 }

// The board that was last asked about, while a move is pending.
pub spec fn Board.last_asked(self) -> Squares? { @referee.pending.map(_ => @referee.asked.board) }

// The same with or without a pending move, or the position if that has shown since.
pub spec fn Board.remembered(self) -> Squares { @referee.asked.board }

// The board that had last been asked about when a move was accepted unasked. That's the last move,
// or the one that was taken back.
pub spec fn Board.interrupted(self) -> Squares? { @referee.interrupted?.asked.board }

pub spec fn Board.is_repairing(self) -> Bool { @referee.is_repairing() }

// The board of the move that a reply accepted, while that can still be taken back.
pub spec fn Board.answered(self) -> Squares? {
  move = try @referee.answered
  if move.is_taken_back { none } else { move.board }
}

pub spec fn Board.shows_answered_move(self, scan: Squares) -> Bool {
  scan == @position() and @answered() == scan
}

// The position that the answered move was made in.
pub spec fn Board.answered_from(self) -> Squares? { @referee.answered?.position }

// The answered move's board, if it has been taken back since the board last showed the position.
pub spec fn Board.answered_but_taken_back(self) -> Squares? {
  @referee.answered_but_taken_back()?.board
}

// That board, if a bump may have taken the move back with a reply that left this scan.
pub spec fn Board.bumped_from(self, scan: Squares) -> Squares? { @referee.bumped_from(scan)?.board }

// Whether the scan is that board, or on the way from there to such a reply.
pub spec fn Board.is_retracing(self, scan: Squares) -> Bool { @referee.is_retracing(scan) }

// Whether there's nothing more to make of the latest scan.
pub spec fn Board.is_at_rest(self, table: [Move], replies: [Move]) -> Bool {
  @has_settled() and @referee.is_at_rest(table, replies, @scan())
}

internal spec fn Board.alertness(self) -> Alertness { @doze.alertness }

pub spec fn Board.is_dozing(self) -> Bool { @doze.is_dozing() }

// The time that counts toward dozing, or none if the count begins at the next scan.
pub spec fn Board.idle_for(self) -> Span? { @doze.idle_for }

// Whether the scan leaves a dozing board as it is, and so isn't looked at.
pub spec fn Board.dozes_through(self, scan: Squares) -> Bool { @is_dozing() and scan == @scan() }

// How alert the board was when it changed to this scan, or would be if it did so next.
internal spec fn Board.touched_while(self, scan: Squares) -> Alertness {
  if scan == @scan() { @doze.touched_while } else { @doze.alertness }
}

pub spec fn Board.is_slow_waking_tap(self, scan: Squares) -> Bool {
  @referee.is_slow_waking_tap(scan)
}

// Whether there's no trace of a doze.
pub spec fn Board.is_wide_awake(self) -> Bool {
  @doze.alertness == :awake and @doze.touched_while == :awake and @referee.is_wide_awake()
}

// Whether the game, the prompt, any question and all that has been seen are the same.
pub spec fn Board.has_same_play(self, other: Board) -> Bool { identical(@referee, other.referee) }

// The prompt, unless a wobble hides it.
pub spec fn Board.referee_prompt(self) -> Prompt { @referee.prompt }
