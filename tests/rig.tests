// A board with pieces on it, scanned every 50 ms, for tests that act out a turn.
import patientboard { Board, Event, Move, Prompt, PromptKind, Report, Settings, Squares }
import ../helpers { at }

const scan_period = 50ms

pub data Rig {
  board: Board,
  pieces: Squares,
  // An event that changes the game empties this, as if the next turn had no moves.
  table: List<Move>,
  events: List<Event> = [],
  // Each note that has begun to sound.
  notes: List<u16> = [],
  report: Report,
}

// Returns a board that has been set up, and is ready for a move.
pub fn Rig.new(position: Str, table: [Move], settings: Settings = Settings {}) -> Rig {
  Rig.of(at(position), table, settings)
}

pub fn Rig.of(pieces: Squares, table: [Move], settings: Settings = Settings {}) -> Rig {
  var board = Board.new(pieces, settings)
  expect board.step(pieces, settings.settle_time, table).event == :restored
  report = board.step(pieces, 1s, table)  // By now the chime is over.
  Rig { board, pieces, table: copy table, report }
}

pub fn Rig.scan(edit self, elapsed: Duration) {
  position = @board.position()
  last_tone = @report.tone
  @report = @board.step(@pieces, elapsed, @table)
  if @report.tone is some(note) and last_tone != note { @notes.push(note) }
  if @report.event is some(event) { @events.push(event) }
  if @board.position() != position { @table.clear() }
}

pub fn Rig.wait(edit self, time: Duration) {
  for _ in 0..time / scan_period { @scan(scan_period) }
}

// Lifts the pieces on these squares, or puts pieces on those that are empty. By default it then
// waits until the board has settled.
pub fn Rig.flip(edit self, names: Str, pause: Duration = 2s) {
  @pieces ^= at(names)
  @scan(scan_period)
  @wait(pause)
}

// Flips each square in turn.
pub fn Rig.flip_each(edit self, names: Str, pause: Duration = 2s) {
  for name in names.words() { @flip(name, pause) }
}

// Empties the squares for 20 ms.
pub fn Rig.bounce(edit self, names: Str) {
  for elapsed in [0s, 20ms] {
    @pieces ^= at(names)
    @scan(elapsed)
  }
}

pub fn prompt(kind: PromptKind, lift: Str = "", place: Str = "") -> Prompt {
  Prompt { kind, lift: at(lift), place: at(place) }
}
