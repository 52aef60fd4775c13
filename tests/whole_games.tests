// Slow and clumsy players, who know nothing of how the package works, play the demo's game.
import patientboard { Event, Move, Report, Squares }
import random
import ../demo/pawns { Game, columns, rows, square }
import ../demo/session { Session }

type Classroom {
  rng: random.Rng,
  session: Session,
  pieces: Squares,
  // The accepted and taken-back moves.
  events: List<Event> = [],
  last_landing: Squares = 0,
}

// Scans once for the change, and once after the pause.
fn Classroom.touch(edit self, squares: Squares, pause: Duration) -> Report {
  @pieces ^= squares
  for elapsed in [10ms, pause] {
    if @session.scan(@pieces, elapsed).event is some(event) and event != :restored {
      @events.push(event)
    }
  }

  @session.scan(@pieces, 0s)
}

fn Classroom.any_pause(edit self) -> Duration { [20ms, 300ms, 2s, 1h][@rng.below(4)] }

fn Classroom.any_square(edit self) -> Squares { square(@rng.below(columns), @rng.below(rows)) }

// The pieces may rest for any time at each stage, apart from the last, which is left to settle.
fn Classroom.make(edit self, move: Move) {
  stages = if @rng.below(2) == 0 { [move.from, move.captured] } else { [move.captured, move.from] }
  for squares in List<Squares>() + stages + [move.via, move.via] {
    _ = @touch(squares, @any_pause())
    expect @events.is_empty()
  }

  @last_landing = move.to
  if @touch(move.to, 2s).prompt.kind is :confirm | :choose {
    expect @events.is_empty()
    @tap(move.to)
  }
}

fn Classroom.tap(edit self, landing: Squares) {
  _ = @touch(landing, max(@any_pause(), 300ms))
  _ = @touch(landing, 2s)
}

// Scatters some pieces, and then puts each square right, in any order and at any pace.
fn Classroom.bump_and_mend(edit self) {
  before = @pieces
  @events.clear()
  var scattered: Squares = 0
  for _ in 0..1 + @rng.below(4) { scattered |= @any_square() }
  _ = @touch(scattered, @any_pause())
  while @pieces != before {
    wrong = @any_square() & (@pieces ^ before)
    if wrong != 0 { _ = @touch(wrong, @any_pause()) }
  }

  // A bump may undo the last move exactly. If that move had to be confirmed, it has to be again.
  prompt = @touch(0, 2s).prompt
  if @events == [:taken_back] {
    expect prompt.kind is :confirm | :choose and (prompt.lift & @last_landing) != 0
    @tap(@last_landing)
  }

  expect @touch(0, 2s).prompt.kind == :ready
}

fn play_a_game(seed: u64) {
  var room = Classroom {
    rng: random.new(seed),
    session: Session.new(),
    pieces: Game.new().occupied(),
  }

  _ = room.touch(0, 2s)
  while not room.session.table.is_empty() {
    game = room.session.game
    room.bump_and_mend()
    expect room.session.game == game

    index = room.rng.below(room.session.table.size)
    move = room.session.table[index]
    room.events.clear()
    room.make(move)
    expect room.events == [:accepted(index)] and room.session.game == game.after(move)
  }
}

test "every move is read as it was meant, and no bump changes the game" (seed: u64) {
  play_a_game(seed)
}

// With seed 3, a stray piece takes back a capture.
test "the first thousand games" {
  for seed in 0..1000 { play_a_game(u64(seed)) }
}
