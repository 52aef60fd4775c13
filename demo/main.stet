// Plays a race of pawns on a simulated board, and draws its lights after each touch.
//
// With no arguments, it tells a short story. Otherwise each argument is a touch: "a1" lifts the
// piece on a1, or puts one there if it's empty, and "a1,b1" does both squares at once.
import patientboard { Event, PromptKind, Squares, square_named }
import ./pawns { Game, columns, rows, square }
import ./session { Session }

const scan_period = 20ms
const scans_per_second = 1s / scan_period

const story: List<(Text, Text)> = [
  ("b1", "White lifts a pawn."),
  ("b2", "It rests on b2. Is that the move, or is it on its way to b3?"),
  ("b2,b3", "It slides on to b3."),
  ("a5,d5,c4", "An elbow knocks two pawns over, and one lands on c4."),
  ("c4,a5,d5", "They're put back."),
  ("a5,a4", "Black moves one square."),
  ("a4", "Black lifts the blinking pawn..."),
  ("a4", "...and puts it back, to say yes."),
  ("c1,c3", "A bump pushes a pawn to c3, which is a legal move."),
  ("c3,c1", "It's put back."),
]

table advice(kind: PromptKind) -> Str {
  :ready    => "Move a lit piece, whenever you're ready."
  :moving   => "Put a piece on a lit square, or lift one that blinks."
  :confirm  => "Is that your move? Tap the blinking piece, or carry on."
  :choose   => "Which move was that? Tap one of the blinking pieces."
  :repair   => "Lift the blinking pieces, and fill the lit squares."
  :wobbling => "Press the blinking piece into the middle of its square."
}

fn describe(event: Event) -> Str {
  match event {
    :accepted(_) => "The move is accepted."
    :taken_back => "The move is taken back."
    :restored => "Every piece is in its place."
  }
}

// What a watcher saw and heard while the pieces were left alone.
data Scene {
  steady: Squares = ~u64(0),
  ever_lit: Squares = 0,
  notes: List<u16> = [],
  events: List<Event> = [],
  kind: PromptKind = :ready,
}

// Scans for three seconds, and watches the lights in the last of them.
fn watch(edit session: Session, pieces: Squares) -> Scene {
  var scene = Scene {}
  for scan in 0..3 * scans_per_second {
    report = session.scan(pieces, scan_period)
    if report.event is some(event) { scene.events.push(event) }
    if report.tone is some(note) and scene.notes.last() != note { scene.notes.push(note) }
    if scan >= 2 * scans_per_second {
      scene.steady &= report.lights
      scene.ever_lit |= report.lights
      scene.kind = report.prompt.kind
    }
  }

  scene
}

fn draw_square(bit: Squares, pieces: Squares, game: Game, scene: Scene) -> Text {
  piece = if (pieces & bit) == 0 {
    "."
  } else if (game.white & bit) != 0 {
    "W"
  } else if (game.black & bit) != 0 {
    "B"
  } else {
    "o"
  }

  if (scene.steady & bit) != 0 { return "[{piece}]" }
  if (scene.ever_lit & bit) != 0 { "*{piece}*" } else { " {piece} " }
}

fn show(edit session: Session, pieces: Squares, caption: Str) {
  scene = watch(edit session, pieces)
  var remarks: List<Text> = scene.events.map(event => "{describe(event)}")
  if not scene.notes.is_empty() { remarks.push("Chime: {scene.notes} Hz") }
  if session.table.is_empty() and scene.kind == :ready {
    remarks.push("The game is over, and {session.game.to_move} has lost.")
  } else {
    remarks.push("To {session.game.to_move}: {advice(scene.kind)}")
  }

  Console.print("\n{caption}")
  for line in 0..rows {
    row = rows - 1 - line
    cells = List.filled_by(
      columns,
      column => draw_square(square(column, row), pieces, session.game, scene),
    )
    Console.print("  {row + 1} {cells.join("")}   {remarks.get(line) else ""}".trim_end())
  }

  Console.print("     a  b  c  d")
}

fn parse_touch(touch: Str) -> Squares? {
  var squares: Squares = 0
  for name in touch.split(',') {
    bit = try square_named(name)
    index = bit.trailing_zeros()
    if square(index % 8, index / 8) == 0 { return none }
    squares |= bit
  }

  squares
}

fn main() -> u8 {
  arguments = Env.args().map(argument => argument.utf8_lossy())
  touches = if arguments.is_empty() {
    story
  } else {
    arguments.map(touch => (touch, "Touch {touch}."))
  }

  var session = Session.new(), pieces = Game.new().occupied()
  Console.print("[.] is lit, *.* blinks, and o is a piece where the game has none.")
  show(edit session, pieces, "The pawns are set up.")
  for (touch, caption) in touches {
    pieces ^= parse_touch(touch) else {
      Log.line("{touch} isn't a list of squares from a1 to d5")
      return 2
    }

    show(edit session, pieces, caption)
  }

  0
}
