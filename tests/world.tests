// A game on five squares with random tables, for tests that try something on every kind of board.
import patientboard { Board, Move, Report, Settings, Squares }
import random
import ./model { next_board, random_table }

// Each position keeps its table until a teacher changes it.
pub data World { rng: random.Rng, tables: Map<Squares, List<Move>> = Map(), board: Board }

pub fn World.table_for(edit self, position: Squares) -> List<Move> {
  if not @tables.has(position) {
    @tables[position] = random_table(edit @rng, position) + random_table(edit @rng, position)
  }

  @tables[position]
}

// Returns the position that replies begin from, or the mover's if nothing is pending.
pub fn World.latest(self) -> Squares { (@board.pending() else Move {}).after(@board.position()) }

// Returns a report for the change, one for the pause, and two for whatever follows a scan apart.
pub fn World.hold(edit self, scan: Squares, pause: Duration) -> List<Report> {
  var reports = List<Report>()
  for elapsed in [10ms, pause, 0s, 0s] {
    table = @table_for(@board.position())
    replies = @table_for(@latest())
    reports.push(@board.step_with_replies(scan, elapsed, table, replies))
  }

  reports
}

// A board that has settled, and its last report.
pub data Stop { world: World, scan: Squares, report: Report }

// Whether the prompt is a question about this board, and not one whose piece has been lifted.
pub fn Stop.is_question(self) -> Bool {
  @report.prompt.kind is :confirm | :choose and (@report.prompt.lift & ~@scan) == 0
}

// Touches the pieces at random, and lets the board settle each time.
pub fn wander(seed: u64, settings: Settings = Settings {}) -> List<Stop> {
  var rng = random.new(seed), visited: List<Squares> = [u64(rng.below(32))], stops = List<Stop>()
  var world = World { rng, board: Board.new(visited[0], settings) }
  for _ in 0..40 {
    start = if world.rng.below(4) == 0 { world.board.position() } else { world.latest() }
    moves = world.table_for(start)
    scan = next_board(edit world.rng, visited, start, moves)
    visited.push(scan)

    // A square that's seen empty for a moment lets a capture fit.
    _ = world.hold(scan & u64(world.rng.below(32) | world.rng.below(32)), 0s)
    reports = world.hold(scan, settings.settle_time)
    stops.push(Stop { world, scan, report: reports[3] })
  }

  stops
}
