// Times one scan, for tables of several sizes. Chess averages 35 legal moves and has at most 218.
import patientboard { Board, Move, Squares }
import extra/timing

const position: Squares = 0x1fff_0000_0000_ffff
const short_slide = Move { from: 1 << 61, to: 1 << 62 }
const long_slide = Move { from: 1 << 61, to: 1 << 63, via: 1 << 62 }

// Returns moves from the first two rows, of which about one in eight is a capture.
fn table_of(size: Size) -> List<Move> {
  List.filled_by(size, index => {
    to = u64(1) << (16 + index * 7 % 37)
    Move { from: u64(1) << (index % 16), to, captured: to & position }
  })
}

fn main() {
  tables = [35, 218, 10_000].map(size => table_of(size))
  scans = [
    ("thinking", position),
    ("holding", position ^ 1),
    ("bumped", position ^ 0x0300_0000_0000_0300),
  ]
  elapsed = timing.inputs([10ms])
  report = timing.run((edit bench) => {
    for table in tables {
      for (state, scan) in scans {
        var board = Board.new(position)
        _ = board.step(position, 1s, table)
        bench.time(
          "{state}, {table.size} moves",
          elapsed,
          time => board.step(scan, time, table).lights,
        )
      }

      // A slide is pending, and the opponent holds a piece. The table serves for the replies too.
      moves = table + [short_slide, long_slide]
      start = position | short_slide.from
      var board = Board.new(start)
      for scan in [start, short_slide.after(start), short_slide.after(start)] {
        _ = board.step(scan, 1s, moves)
      }

      held = short_slide.after(start) ^ 1
      bench.time(
        "replying, {table.size} moves",
        elapsed,
        time => board.step_with_replies(held, time, moves, table).lights,
      )
    }
  })

  Console.print(report.text())
}
