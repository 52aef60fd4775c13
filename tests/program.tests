// A program that follows the events and gives the pending move's replies, with pieces on its board.
import patientboard { Board, Event, Move, Prompt, PromptKind, Settings, Squares }
import ../helpers { at }
import ./games { Game }
import ./hands { Hands }

pub const dozes_in_ten_minutes = Settings { doze_time: 10m }

// A script lists the moves of each turn, which are legal if they can be played.
pub type Rules = chess | chess_with_drops | script(List<List<Move>>)

pub data Program {
  rules: Rules,
  start: Squares,
  board: Board,
  pieces: Squares,
  played: List<Move> = [],
  gives_replies: Bool = true,
  scan_period: Duration = 50ms,
  // Each event, as a word such as "e2-e4", "back" or "restored".
  events: List<Text> = [],
  prompt: Prompt = Prompt { kind: :ready },
  kinds_shown: Set<PromptKind> = Set(),
  lights: Squares = 0,
  is_dozing: Bool = false,
  // The tone of each scan that had one.
  tones: List<u16> = [],
}

pub fn Program.chess(settings: Settings = Settings {}) -> Program {
  set_up(:chess, Game.new(:chess).occupied(), settings)
}

// Plays some chess, with scans 20 ms apart, and forgets its events and tones.
pub fn Program.chess_after(touches: Str, settings: Settings = Settings {}) -> Program {
  var game = Program { ..Program.chess(settings), scan_period: 20ms }
  game.play(touches)
  Program { ..game, events: [], tones: [] }
}

pub fn Program.chess_with_drops() -> Program {
  set_up(:chess_with_drops, Game.new(:chess).occupied(), Settings {})
}

pub fn Program.scripted(
  position: Str,
  take tables: List<List<Move>>,
  settings: Settings = Settings {},
) -> Program {
  set_up(:script(tables), at(position), settings)
}

fn set_up(take rules: Rules, pieces: Squares, settings: Settings) -> Program {
  var program = Program { rules, start: pieces, board: Board.new(pieces, settings), pieces }
  program.wait(2s)
  expect program.news() == "restored"
  program
}

pub fn Program.table(self) -> List<Move> { @table_after(@played) }

fn Program.table_after(self, played: [Move]) -> List<Move> {
  :script(turns) = @rules else return @chess_table_after(played)
  var position = @start
  for move in played { position = move.after(position) }
  moves = turns.get(played.size) else return []
  moves.filter(move => move.is_playable(position))
}

fn Program.chess_table_after(self, played: [Move]) -> List<Move> {
  var game = Game.new(if @rules is :chess_with_drops { :chess_with_drops } else { :chess })
  for move in played {
    play = game.plays().first_where(each => each.move() == move) else panic("the move is legal")
    game = game.after(play)
  }

  game.plays().map(play => play.move())
}

pub fn Program.scan(edit self, elapsed: Duration? = none) {
  table = @table()
  replies: List<Move> = if @gives_replies and @board.pending() is some(move) {
    @table_after(@played + [move])
  } else {
    []
  }

  report = @board.step_with_replies(@pieces, elapsed else @scan_period, table, replies)
  @prompt = report.prompt
  @kinds_shown.add(report.prompt.kind)
  @lights = report.lights
  @is_dozing = report.is_dozing
  if report.tone is some(tone) { @tones.push(tone) }
  if report.event is some(event) { @follow(event, table) }
}

fn Program.follow(edit self, event: Event, table: [Move]) {
  match event {
    :accepted(index) => {
      @played.push(table[index])
      @events.push(name_of(table[index]))
    }
    :taken_back => {
      expect @played.pop() is not none
      @events.push("back")
    }
    :restored => @events.push("restored")
  }
}

pub Program is Hands {
  fn change(edit self, names: Str) {
    @pieces ^= at(names)
    @scan()
  }

  fn wait(edit self, time: Duration) {
    for _ in 0..time / @scan_period { @scan() }
  }
}

// A long wait takes a hundred scans, to keep the tests quick.
pub fn Program.leave(edit self, time: Duration) {
  for _ in 0..100 { @scan(time / 100) }
}

pub fn Program.left_for_an_hour(take self) -> Program {
  @leave(1h)
  expect @is_dozing and @lights == 0
  self
}

// Presses the button for a move.
pub fn Program.choose(edit self, move: Move) {
  table = @table()
  index = table.find(move) else panic("the move is legal")
  @board.choose(table, index)
  @follow(:accepted(index), table)
}

// Returns the events since this was last called.
pub fn Program.news(edit self) -> Text { replace(edit @events, []).join(" ") }

pub fn Program.pending(self) -> Text {
  if @board.pending() is some(move) { name_of(move) } else { "" }
}

// Castling is named by the king's move.
fn name_of(move: Move) -> Text {
  if move.from.count_ones() == 2 and (move.from & at("e1 e8")) != 0 {
    return name_of(Move { from: move.from & at("e1 e8"), to: move.to & at("c1 g1 c8 g8") })
  }

  "{names_of(move.from)}{if move.captured == 0 { "-" } else { "x" }}{names_of(move.to)}"
}

fn names_of(squares: Squares) -> Text {
  var names = ""
  for square in 0..64 {
    if (squares >> square) % 2 == 1 { names.add("{Char("abcdefgh"[square % 8])}{square / 8 + 1}") }
  }

  names
}
