# patientboard
Follows a board game on an electronic board that only senses which squares are occupied. You give it
each scan and a table of the legal moves. It works out which move was made, asks when it can't be
sure, and guides the players back after a mistake or a bump, with lights and chimes. It's made for
slow hands and sliding pieces, and has no timeouts.

It knows no game's rules, and suits any board of up to 64 squares. A `Board` is 240 bytes, and never
allocates.

## Using it
Add it with `stet add PATH/TO/THIS/FOLDER school/patientboard`.

```stet
import school/patientboard { Board, Move, Squares }

// A set of squares is a u64, with one bit for each.
const e2: Squares = 1 << 12
const e3: Squares = 1 << 20
const e4: Squares = 1 << 28

fn main() {
  var board = Board.new(e2)
  var table: List<Move> = [Move { from: e2, to: e3 }, Move { from: e2, to: e4, via: e3 }]

  // The pawn is lifted, rests on e3 for ten seconds, and slides on to e4.
  for scan in [e2, 0, e3, e4] {
    for _ in 0..500 {
      report = board.step(scan, 20ms, table)
      // A real board would show report.lights and sound report.tone here.
      if report.event is some(:accepted(index)) {
        Console.print("move {index} was made")  // move 1 was made
        table = []  // The next turn's moves go here.
      }
    }
  }
}
```

Call `step` for every scan, with the time since the last one. Its report has the `lights` and the
`tone` for the hardware, the `prompt` behind them, and sometimes an `event`:

| Event | What to do |
|-|-|
| `accepted(index)` | Play that move in your game, and pass the next turn's table from now on. |
| `taken_back` | Undo the last move, and pass that turn's table again. |
| `restored` | Nothing. The pieces have been set up or put right. |

| Prompt | When | Lights |
|-|-|-|
| `ready` | The board shows the position | Steady where a move can begin |
| `moving` | A move is under way | Pieces to lift blink, and squares to fill are steady |
| `confirm` | One move fits, but it may be a pause or an accident | The piece to tap blinks |
| `choose` | Several moves fit | The pieces to tap blink |
| `repair` | No move explains the board | Stray pieces blink, and empty homes are steady |
| `wobbling` | A flickering square keeps the board from settling | That square blinks |

A player answers a question with a *tap*: they lift the blinking piece and put it back. If you have
buttons, `board.fits(move)` says which moves to offer, and `board.choose(table, index)` accepts one.
It brings no event, so play the move yourself when it succeeds. You need it for moves that no tap
can pick: a choice of promotions, a pass, a swap, or a move that only takes pieces off.

`Board.new(position, Settings { settle_time: 3s })` gives a player longer. By default the lights
follow a board that has been still for 150 ms, and nothing is decided until it has been still for a
second. To load a game or go back several turns, make a new Board, which guides the pieces there.

### Describing moves
| Move | Row |
|-|-|
| A slide | `Move { from: a1, to: a4, via: a2 \| a3 }` |
| A capture in chess | `Move { from: b1, to: c3, captured: c3 }` |
| Two jumps in checkers | `Move { from: a1, to: e5, captured: b2 \| d4, via: c3 }` |
| Castling | `Move { from: e1 \| h1, to: g1 \| f1 }` |
| A new piece | `Move { to: d4 }` |

**List in `via` every square where a piece might pause.** That's how the board knows that a rook on
a2 may not have finished. `square_named("a2")` returns a square of an 8 by 8 board.

The sensors can't tell pieces apart, so two that are put back in each other's places go unnoticed.

## The demo
demo/ plays a race of pawns on a simulated board, and demo/session.stet is the part to copy.

    stet build demo/main.stet -o tmp/demo
    tmp/demo                # a story with a slow slide, a tap and two bumps
    tmp/demo b1 b3 c5,c2    # your own touches, each of which lifts or places pieces

bench/main.stet times a scan. On a desktop processor it takes under 0.1 µs with 35 legal moves, 0.5 µs
with chess's maximum of 218, and 22 µs with 10,000.

## What's proved
These hold for every scan, timing and table (patientboard.stet and proved.stet).
- The game only changes to what the settled board shows, and an accepted move gives that board.
- A move is only accepted unasked if no other move gives the same board, and no other move of one
  piece could be pausing there. A move that a tap accepts is the only fitting one that lands on the
  tapped square.
- Pieces that are just missing from the board never change the game without an answer.
- Unless a tap is under way, a board that has changed and settled is accepted or asked about if it
  fits a move, and is a take-back or gets a repair prompt if no move explains it.
- A move that fills an empty square needs no question if no other move explains the board, the board
  was in order with no question open, and it isn't on the way back from the last move or take-back.
- If a board has settled without changing the game, waiting never changes it while the table stays
  the same.
- A board that settles on the position again is ready to play on from there. A repair prompt names
  exactly the wrong squares, and then no move is accepted unasked until the board is right or the
  game has changed.
- If take-backs are on, a board that settles as it was before the last move takes that move back,
  provided that this fills an empty square, no legal move explains it and no tap is under way.
- Nothing in the package panics, and `step` and `choose` don't allocate. A refused call changes
  nothing. Negative times, and a notice time longer than the settle time, are checked where they're
  made.

## What's only tested
The lights, the chimes, the squares of prompts other than `repair`, the `wobbling` prompt, the size
of a Board, that a proper tap is always accepted, which lifted pieces count as evidence of a capture,
and which boards count as stages of a move with several pieces. The decisions are also compared with
a plain version that uses Sets, and simulated players with slow hands and stray elbows play whole
games. Nothing has been tried on real hardware.
