// A board with pieces on it, scanned every 50 ms, for tests that act out a turn.
import patientboard { Board, Event, Move, Prompt, PromptKind, Report, Settings, Squares }
import ../helpers { at }
import ./hands { Hands }

const scan_period = 50ms

pub data Rig {
  board: Board,
  pieces: Squares,
  // An event that changes the game empties this, as if the next turn had no moves.
  table: List<Move>,
  events: List<Event> = [],
  // Each note that has begun to sound.
  notes: List<u16> = [],
  report: Report,
}

// Returns a board that has been set up, and is ready for a move.
pub fn Rig.new(position: Str, table: [Move], settings: Settings = Settings {}) -> Rig {
  Rig.of(at(position), table, settings)
}

pub fn Rig.of(pieces: Squares, table: [Move], settings: Settings = Settings {}) -> Rig {
  var board = Board.new(pieces, settings)
  expect board.step(pieces, settings.settle_time, table).event == :restored
  report = board.step(pieces, 1s, table)  // By now the chime is over.
  Rig { board, pieces, table: copy table, report }
}

pub fn Rig.scan(edit self, elapsed: Duration) {
  position = @board.position()
  last_tone = @report.tone
  @report = @board.step(@pieces, elapsed, @table)
  if @report.tone is some(note) and last_tone != note { @notes.push(note) }
  if @report.event is some(event) { @events.push(event) }
  if @board.position() != position { @table.clear() }
}

pub Rig is Hands {
  fn change(edit self, names: Str) {
    @pieces ^= at(names)
    @scan(scan_period)
  }

  fn wait(edit self, time: Duration) {
    for _ in 0..time / scan_period { @scan(scan_period) }
  }
}

pub fn prompt(kind: PromptKind, lift: Str = "", place: Str = "") -> Prompt {
  Prompt { kind, lift: at(lift), place: at(place) }
}
