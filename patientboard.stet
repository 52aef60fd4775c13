// Follows a board game from scans of which squares are occupied. It works out which legal move was
// made, asks when it can't be sure, and guides the players back after a mistake or a bump.

pub module

must not panic

import ./cues { Cues }
import ./doze { Alertness, Doze }
import ./moves
import ./referee { Referee, changes_game }
import ./rhythm { Change, Rhythm }
import ./sensor { Sensor }
import ./survey { find_unplayable }

part board_words

pub type Squares = moves.Squares
pub type Move = moves.Move
pub type Span = sensor.Span
pub type Event = referee.Event
pub type Prompt = referee.Prompt
pub type PromptKind = referee.PromptKind

pub data Settings {
  // How long the board has to be still before the prompt follows it.
  notice_time: Span = 150ms,
  // How long the board has to be still before anything is decided.
  settle_time: Span = 1s,
  // Whether putting the pieces back undoes the last move. It's the only cure for a bump that
  // happens to make a legal move.
  allows_take_back: Bool = true,
  // How long the board has to be still before its lights go off, or none if they never do.
  doze_time: Span? = none,
} where notice_time <= settle_time and if doze_time is some(time) { time > settle_time }

// What one scan led to.
pub data Report {
  event: Event?,
  prompt: Prompt,
  // The squares to light until the next scan.
  lights: Squares,
  // The pitch to sound until the next scan, in hertz, or none for silence.
  tone: u16?,
  // Whether the board has been left for the doze time, and is dark.
  is_dozing: Bool = false,
}

// The move at this index of the table lifts from an empty square, or lands on a piece that stays.
// That usually means that the table is left over from an earlier turn.
pub data UnplayableMove { index: Int }

UnplayableMove is Shown {
  fn text(self) -> Text {
    "move {@index} of the table can't be played in this position"
  }
}

// The reply at this index can't be played on the pending move's board.
pub data UnplayableReply { index: Int }

UnplayableReply is Shown {
  fn text(self) -> Text { "reply {@index} can't be played after the pending move" }
}

// Why `choose` refused a move.
pub type ChoiceError = no_such_move | not_settled | does_not_fit

ChoiceError is Shown {
  fn text(self) -> Text {
    match self {
      :no_such_move => "the table has no move at that index"
      :not_settled => "the board hasn't settled"
      :does_not_fit => "the board doesn't show that move"
    }
  }
}

// All of the live state. The table of legal moves stays with the caller.
pub type Board {
  notice_time: Span,
  sensor: Sensor,
  rhythm: Rhythm,
  doze: Doze,
  referee: Referee,
  cues: Cues,
}
  claim @notice_time <= @sensor.settle_time
  claim if @doze.doze_time is some(time) { time > @sensor.settle_time } else { @is_wide_awake() }
  claim if @doze.is_dozing() {
    @sensor.is_settled() and @referee.has_looked_at(@sensor.scan)
  }
  claim if @doze.idle_for is some(time) { time <= @sensor.still_for }
  // Every scan is glimpsed.
  claim @referee.has_glimpsed(@sensor.scan)

// Starts a game whose pieces belong on the squares of `position`. The prompts guide them there, so
// this is also how to load a saved game, or go back to an earlier turn.
pub fn Board.new(position: Squares, settings: Settings = Settings {}) -> Board {
  claim result.position() == position and result.settings() == settings
  claim result.is_disturbed() and result.previous() is none and result.is_new_turn()
  claim result.lights() == 0 and result.hold_left() == 0s and result.is_wide_awake()

  Board {
    notice_time: settings.notice_time,
    sensor: Sensor.new(position, settings.settle_time),
    rhythm: Rhythm.new(),
    doze: Doze.new(settings.doze_time),
    referee: Referee.new(position, settings.allows_take_back),
    cues: Cues.new(),
  }
}

// Returns the squares that the game has pieces on, whatever the sensors show.
pub fn Board.position(self) -> Squares { @referee.position }

// Returns the move that the opponent's reply would accept, if there is one. It's a row of the table
// and not an index, since the table may have changed since it was asked about.
pub fn Board.pending(self) -> Move? { @referee.pending?.move }

// Takes a scan of the occupied squares, the time since the last scan, and the moves that are legal
// now. After an event that changes the game, the next call needs the new turn's table.
pub fn Board.step(edit self, scan: Squares, elapsed: Span, table: [Move]) -> Report
    fails UnplayableMove {
  claim never allocates
  claim never panics
  claim terminates
  claim fails == table.any(move => not move.is_playable((old self).position()))
  claim if fails { identical(self, old self) }
  claim @settings() == (old self).settings()

  // The board has settled once its scans have been the same for the settle time.
  claim if succeeds {
    @sensor.scan == scan
      and @sensor.still_for
        == if scan == old @sensor.scan { old @sensor.still_for + elapsed } else { 0s }
  }

  // The game only changes with an event that says so, and to what the settled board shows, unless
  // a reply has been put back or a question is given back.
  claim if succeeds and changes_game(result.event) {
    @has_settled()
      and (@position() == scan
        or (old self).shows_answered_move(scan)
        or ((old self).interrupted() == scan and (old self).previous() == @position()))
  } else {
    @position() == (old self).position()
  }

  claim if succeeds and result.event is some(:accepted(index)) {
    0 <= index < table.size and table[index].after((old self).position()) == scan
  }

  if find_unplayable(table, @position()) is some(index) { fail UnplayableMove { index } }
  @advance(scan, elapsed, table, [])
}

// Like `step`, but the opponent's reply can answer a question. `replies` is the table that would
// follow the `pending` move, and is ignored while there's none.
pub fn Board.step_with_replies(
  edit self,
  scan: Squares,
  elapsed: Span,
  table: [Move],
  replies: [Move],
) -> Report fails UnplayableMove | UnplayableReply {
  claim never allocates
  claim never panics
  claim terminates
  claim fails
    == (table.any(move => not move.is_playable((old self).position()))
      or ((old self).pending() is some(move)
        and replies.any(reply => not reply.is_playable(move.after((old self).position())))))
  claim if fails { identical(self, old self) }
  claim @settings() == (old self).settings()
  claim if succeeds {
    @scan() == scan
      and @still_for()
        == if scan == (old self).scan() { (old self).still_for() + elapsed } else { 0s }
  }

  claim if succeeds and changes_game(result.event) {
    @has_settled()
  } else {
    @position() == (old self).position()
  }

  claim if succeeds and result.event is some(:accepted(index)) {
    0 <= index < table.size and table[index].after((old self).position()) == @position()
  }

  if find_unplayable(table, @position()) is some(index) { fail UnplayableMove { index } }
  if @referee.pending is some(pending) and find_unplayable(replies, pending.board) is some(index) {
    fail UnplayableReply { index }
  }

  @advance(scan, elapsed, table, replies)
}

inline fn Board.advance(
  edit self,
  scan: Squares,
  elapsed: Span,
  table: [Move],
  replies: [Move],
) -> Report {
  if scan != @sensor.scan {
    @rhythm = @rhythm_after(scan, elapsed)
    @doze.touch()
  }

  @sensor.read(scan, elapsed)
  wobbling = @sensor.flickering(@rhythm.tapping())

  // A dozing board isn't looked at, so not even a new table can change its game.
  var event: Event? = none
  if not @doze.is_dozing() {
    is_settled = @sensor.is_settled()
    @referee.prepare(table, scan, is_settled, wobbling != 0, @doze.touched_while)
    if @sensor.still_for >= @notice_time { event = @referee.look(table, replies, scan, is_settled) }
    is_pending_again = event is none and is_settled and @referee.make_pending_again(table, scan)
    is_busy = is_pending_again or event is some(:accepted(_) | :taken_back)
    @doze.count(elapsed, is_settled, is_busy)
  }

  prove @referee.has_glimpsed(scan)
  prompt = if wobbling == 0 { @referee.prompt } else { Prompt { kind: :wobbling, lift: wobbling } }
  if event is some(happened) { @cues.announce(happened) }
  @cues.step(prompt, elapsed, @doze.is_dozing())
  Report { event, prompt, lights: @cues.lights, tone: @cues.tone(), is_dozing: @doze.is_dozing() }
}

// Takes a scan that differs, before the sensor reads it.
fn Board.rhythm_after(self, scan: Squares, elapsed: Span) -> Rhythm {
  change = Change {
    squares: scan ^ @sensor.scan,
    scan,
    gap: @sensor.still_for + elapsed,
    was_noticed: @sensor.still_for >= @notice_time,
  }

  rhythm = if @sensor.is_settled() { Rhythm.new() } else { @rhythm }
  rhythm.after(change, @referee.taps())
}

// Whether a move is one that the settled board fits. These are the moves that `choose` accepts, so
// use it to list the answers to a question.
pub fn Board.fits(self, move: Move) -> Bool {
  claim result
    == (@has_settled()
      and move.is_playable(@position())
      and move.after(@position()) == @scan()
      and (@scan() == @position() or @would_fit(move, @scan())))

  @sensor.is_settled() and @referee.fits(move, @sensor.scan)
}

// Accepts the move at an index of the table, as the answer from a menu or a button. The settled
// board has to fit the move. This is also how to play a move that leaves the same squares occupied,
// such as a pass or a swap.
pub fn Board.choose(edit self, table: [Move], index: Int) fails ChoiceError {
  spec position = (old self).position()

  claim never allocates
  claim never panics
  claim succeeds == (0 <= index < table.size and (old self).fits(table[index]))
  claim if succeeds {
    @position() == table[index].after(position)
      and @position() == @sensor.scan
      and @sensor == old @sensor
  } else {
    identical(self, old self)
  }

  claim @settings() == (old self).settings()
  claim @lights() == (old self).lights() and @hold_left() == (old self).hold_left()
  claim if succeeds { not @is_dozing() and @idle_for() is none }
  claim if succeeds {
    @is_new_turn()
      and not @is_disturbed()
      and @previous() == if @allows_take_back() { some(position) } else { none }
  }

  move = table.get(index) else fail :no_such_move
  if not @sensor.is_settled() { fail :not_settled }
  if not @fits(move) { fail :does_not_fit }

  @referee.accept(@sensor.scan)
  @doze.touch()
  @cues.announce(:accepted(index))
}

// Returns the square with a name from "a1" to "h8". a1 is bit 0, h1 is bit 7 and h8 is bit 63.
pub fn square_named(name: Str) -> Squares? { moves.square_named(name) }
