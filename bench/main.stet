// Times one scan, for tables of several sizes. Chess averages 35 legal moves and has at most 218.
import patientboard { Board, Move, Squares }
import extra/timing

const position: Squares = 0xffff_0000_0000_ffff

// Returns moves from the first two rows, of which about one in eight is a capture.
fn table_of(size: Size) -> List<Move> {
  List.filled_by(size, index => {
    to = u64(1) << (16 + index * 7 % 37)
    Move { from: u64(1) << (index % 16), to, captured: to & position }
  })
}

fn main() {
  tables = [35, 218, 10_000].map(size => table_of(size))
  scans = [
    ("thinking", position),
    ("holding", position ^ 1),
    ("bumped", position ^ 0x0300_0000_0000_0300),
  ]
  elapsed = timing.inputs([10ms])
  report = timing.run((edit bench) => {
    for table in tables {
      for (state, scan) in scans {
        var board = Board.new(position)
        _ = board.step(position, 1s, table)
        bench.time(
          "{state}, {table.size} moves",
          elapsed,
          time => board.step(scan, time, table).lights,
        )
      }
    }
  })

  Console.print(report.text())
}
