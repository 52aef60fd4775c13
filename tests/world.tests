// A game on five squares with random tables, for tests that try something on every kind of board.
import patientboard { Board, Event, Move, Report, Settings, Squares }
import random

fn few_squares(edit rng: random.Rng) -> Squares { u64(rng.below(32) & rng.below(32)) }

pub fn random_table(edit rng: random.Rng, position: Squares) -> List<Move> {
  List.filled_by(rng.below(5), _ => {
    from = u64(rng.below(32)) & position
    captured = few_squares(edit rng) & position & ~from
    to = few_squares(edit rng) & (~position | from | captured)
    Move { from, to, captured, via: few_squares(edit rng) & ~position }
  })
}

// Going back to a recent board makes taps, repairs and take-backs common.
pub fn next_board(
  edit rng: random.Rng,
  visited: [Squares],
  position: Squares,
  table: [Move],
) -> Squares {
  match rng.below(8) {
    0 => u64(rng.below(32))
    1 => position
    2 | 3 if not table.is_empty() => {
      move = table[rng.below(table.size)]
      (position & ~move.from & ~move.captured) | move.to
    }
    4 | 5 => visited.last_items(2 + rng.below(2))[0]
    else => visited[visited.size - 1] ^ (u64(1) << rng.below(5))
  }
}

// A move that stands, and whether it was a reply that accepted it.
pub data Played { move: Move, is_answered: Bool }

// Each position keeps its table until a teacher changes it.
pub data World {
  rng: random.Rng,
  board: Board,
  tables: Map<Squares, List<Move>> = Map(),
  gives_replies: Bool = true,
  // Only `hold` keeps this up to date.
  played: List<Played> = [],
}

pub fn World.table_for(edit self, position: Squares) -> List<Move> {
  if not @tables.has(position) {
    @tables[position] = random_table(edit @rng, position) + random_table(edit @rng, position)
  }

  @tables[position]
}

// Returns the position that replies begin from, or the mover's if nothing is pending.
pub fn World.latest(self) -> Squares { (@board.pending() else Move {}).after(@board.position()) }

// Returns a report for the change, one for the pause, and two for whatever follows a scan apart.
pub fn World.hold(edit self, scan: Squares, pause: Duration) -> List<Report> {
  var reports = List<Report>()
  for elapsed in [10ms, pause, 0s, 0s] {
    table = @table_for(@board.position())
    replies = @table_for(@latest())
    report = if @gives_replies {
      @board.step_with_replies(scan, elapsed, table, replies)
    } else {
      @board.step(scan, elapsed, table)
    }

    if report.event is some(event) { @follow(event, table, scan) }
    reports.push(report)
  }

  reports
}

fn World.follow(edit self, event: Event, table: [Move], scan: Squares) {
  match event {
    :accepted(index) =>
      @played.push(Played { move: table[index], is_answered: @board.position() != scan })
    :taken_back => _ = @played.pop()
    :restored => {}
  }
}

// A player who taps up to so many times. Each tap's times are drawn from these lists.
pub data Tapper {
  taps: Int = 2,
  holds: List<Duration>,
  rests: List<Duration>,
  settle_time: Duration,
}

// Taps a blinking piece until a move that lands there is accepted, and returns how many taps that
// took. A tap that's slow enough to end its question is followed by a wait for it to blink again.
pub fn Tapper.answer(self, take world: World, asked: Squares, square: Squares) -> Int {
  for count in 1..=@taps {
    held = @holds[world.rng.below(@holds.size)]
    rested = @rests[world.rng.below(@rests.size)]
    lifted = world.hold(asked ^ square, held)

    // The game doesn't change while the piece is off, unless that finishes another reply.
    expect lifted.all(report => report.event is none | some(:restored))
      or (held >= @settle_time and world.played.last()?.is_answered == true)

    put_back = world.hold(asked, rested)
    expect (lifted + put_back).all(report => report.prompt.kind != :wobbling)
    prompt = put_back[3].prompt
    is_asking = prompt.kind is :confirm | :choose
    if count == @taps or (held >= @settle_time and not is_asking) {
      _ = world.hold(asked, max(@settle_time - rested, 0s))
    }

    if world.board.position() == asked {
      expect world.played.last() is some(last) and (last.move.to & square) != 0
      return count
    }

    if rested >= @settle_time { expect is_asking and (prompt.lift & square) != 0 }
  }

  panic("the taps weren't enough")
}

// A board that has settled, and its last report.
pub data Stop { world: World, scan: Squares, report: Report }

// Whether the prompt is a question about this board, and not one whose piece has been lifted.
pub fn Stop.is_question(self) -> Bool {
  @report.prompt.kind is :confirm | :choose and (@report.prompt.lift & ~@scan) == 0
}

// Touches the pieces at random, and lets the board settle each time.
pub fn wander(seed: u64, settings: Settings = Settings {}) -> List<Stop> {
  var rng = random.new(seed), visited: List<Squares> = [u64(rng.below(32))], stops = List<Stop>()
  var world = World { rng, board: Board.new(visited[0], settings) }
  for _ in 0..40 {
    start = if world.rng.below(4) == 0 { world.board.position() } else { world.latest() }
    moves = world.table_for(start)
    scan = next_board(edit world.rng, visited, start, moves)
    visited.push(scan)

    // A square that's seen empty for a moment lets a capture fit.
    _ = world.hold(scan & u64(world.rng.below(32) | world.rng.below(32)), 0s)
    reports = world.hold(scan, settings.settle_time)
    stops.push(Stop { world, scan, report: reports[3] })
  }

  stops
}
