# patientboard
This package follows a game on an electronic board that only senses which squares are occupied. It's
made for classrooms with slow hands, sliding pieces and bumps, and it never hurries a player.

Your program gives it each scan of the sensors and a table of the legal moves. It works out which
move was made, asks when it can't be sure, and guides the players back after a mistake with lights
and chimes. It knows no game's rules, so it suits any board of up to 64 squares. A `Board` takes at
most 640 bytes, and never allocates.

## A first program
Add the package with `stet add PATH/TO/THIS/FOLDER school/patientboard`. This program follows a race
of two pawns. A list of scans stands in for the sensors.

```stet
import school/patientboard { Board, Move, Squares }

// A set of squares is a u64, with one bit for each.
const a1: Squares = 1 << 0
const a2: Squares = 1 << 8
const a3: Squares = 1 << 16
const b1: Squares = 1 << 1
const b3: Squares = 1 << 17

// Each player has one pawn, which goes forward one square or two.
data Game { mover: Squares, opponent: Squares }

fn Game.occupied(self) -> Squares { @mover | @opponent }

fn Game.after(self, move: Move) -> Game { Game { mover: @opponent, opponent: move.to } }

fn Game.legal_moves(self) -> List<Move> {
  short = Move { from: @mover, to: @mover <<% 8 }
  long = Move { from: @mover, to: @mover <<% 16, via: short.to }
  [short, long].filter(move => move.to != 0)
}

const scans = [
  a1 | b1,  // The pawns are set up.
  a2 | b1,  // The first rests on a2. It may be on its way to a3, so the board asks.
  a2 | b3,  // The opponent replies, which accepts both moves.
  a2 | b1,  // That was too soon. Putting the reply back takes back both.
  a3 | b1,  // The first pawn slides on.
]

fn main() {
  var game = Game { mover: a1, opponent: b1 }, history = List<Game>()
  var board = Board.new(game.occupied())
  for scan in scans {
    for _ in 0..100 {
      replies: List<Move> = if board.pending() is some(move) {
        game.after(move).legal_moves()
      } else {
        []
      }

      // A real board would also show report.lights and sound report.tone.
      table = game.legal_moves()
      report = board.step_with_replies(scan, 20ms, table, replies)
      match report.event {
        some(:accepted(index)) => {
          history.push(game)
          game = game.after(table[index])
          Console.print("Turn {history.size} is move {index} of its table.")
        }
        some(:taken_back) => {
          Console.print("Turn {history.size} is taken back.")
          game = history.pop() else panic("only an accepted move is taken back")
        }
        some(:restored) => Console.print("The pieces are in place.")
        none => {}
      }
    }
  }
}
```

It prints this:

```text
The pieces are in place.
Turn 1 is move 0 of its table.
Turn 2 is move 1 of its table.
Turn 2 is taken back.
Turn 1 is taken back.
Turn 1 is move 1 of its table.
```

## Using it
Call `step_with_replies` for every scan, with the time since the last one, or `step` if you give no
replies. The report has the `lights` and the `tone` for your hardware, the `prompt` behind them, and
sometimes an `event`.

| Event | What your program does |
|-|-|
| `accepted(index)` | It plays that move, and passes the next turn's table from then on. |
| `taken_back` | It undoes the last move that stands, and passes that turn's table again. |
| `restored` | It needn't do anything. The pieces have been set up or put right. |

Up to three take-backs can come in a row, so keep your game's history and not just its last turn.

The *position* is where the game has its pieces, and the *mover* is the player whose turn it is.

| Prompt | When it shows | What the lights do |
|-|-|-|
| `ready` | The board shows the position. | They're steady where a move can begin. |
| `moving` | A move is under way. | Pieces to lift blink, and squares to fill are steady. |
| `confirm` | One move fits, but it may be a pause or an accident. | The piece to tap blinks. |
| `choose` | Several moves fit. | The pieces to tap blink. |
| `repair` | No move explains the board. | Stray pieces blink, and empty homes are steady. |
| `wobbling` | A flickering square keeps the board from settling. | That square blinks. |

### Describing moves
| Move | Row of the table |
|-|-|
| A slide | `Move { from: a1, to: a4, via: a2 \| a3 }` |
| A capture in chess | `Move { from: b1, to: c3, captured: c3 }` |
| Two jumps in checkers | `Move { from: a1, to: e5, captured: b2 \| d4, via: c3 }` |
| Castling | `Move { from: e1 \| h1, to: g1 \| f1 }` |
| A new piece | `Move { to: d4 }` |

**List in `via` every square where a piece might pause.** That's how the board knows that a rook on
a2 may not have finished. `square_named("a2")` returns a square of an 8 by 8 board.

### Settings
Pass any settings to a new Board, as in `Board.new(position, Settings { settle_time: 3s })`.

| Setting | Default | What it means |
|-|-|-|
| `notice_time` | 150 ms | The lights follow a board that has been still for this long. |
| `settle_time` | 1 s | Nothing is decided until the board has *settled* by being still this long. |
| `allows_take_back` | true | Putting the pieces back undoes the last move. |
| `doze_time` | none | The lights go off once the board has been still for this long. |

The notice time can't be longer than the settle time, and a doze time has to be longer than it.

### Answering a question
A player answers with a *tap*, by lifting the blinking piece and putting it back. The move is
accepted once the board settles.

One tap is usually enough. But if the board settles while the piece is off, and shows the position
or a capture that lands on an occupied square, the question ends. Putting the piece back may then
bring the question again. That's a *repeat*, and a tap of any length answers it. A question is also
a repeat once a tap on it has been put back.

If you have buttons, `board.fits(move)` says which moves to offer, and `board.choose(table, index)`
accepts any of those. It brings no event, so play the move yourself when it succeeds. You need it
for moves that no tap can pick: a choice of promotions, a pass, a swap, or a move that only takes
pieces off.

### Giving replies
Children see a finished move and reply to it, so a reply can answer a `confirm` in place of a tap.
The move that's asked about becomes *pending*, unless take-backs are off or its piece could have
captured by landing on another square that was seen empty. Check `board.pending()` before every
scan, and pass the table that would follow that move, as the first program does.

When the board settles on a reply, one scan accepts the pending move, and the next accepts the reply
or asks about it. If that board could also be a pause in one of the mover's moves, a take-back, or
the way back from a bump, the reply's piece blinks instead. A tap on it then accepts both moves.

An opponent who replies while a pawn rests on its way plays the short move, until the reply is put
back. So let a teacher turn replies off for a child, by giving none while their move is pending.

A call fails with `UnplayableMove` or `UnplayableReply` if a row lifts from an empty square or lands
on a piece that stays. That usually means that its table is left over from another turn.

### Going back
Putting the pieces back as they were takes back the last move, whether a player or a bump made it.
Anything that it captured has to go back too. Putting a reply back, before any later move is
accepted, also takes back the move that it answered, and asks about that again.

If a move is accepted unasked after a question, as when a bump pushes a resting pawn on, going back
to the board that was asked about takes the move back and asks again. So `taken_back` can come while
the board doesn't show the position. This doesn't happen if the position showed between the question
and the move.

Some bumps can't be put right in these ways, so **your program should offer an undo button.** To go
back, or to load a game, make a new Board. It guides the pieces there unless they show a legal move.

```stet
fn undo(edit game: Game, edit history: List<Game>, edit board: Board, settings: Settings) {
  game = history.pop() else return
  board = Board.new(game.occupied(), settings)
}
```

A new Board doesn't know when the lights last changed, so turn them off and wait half a second
before its first scan. Otherwise quick presses could flash them.

### Letting the board doze
A doze time saves the battery when a game is left. While the board *dozes*, `report.is_dozing` is
true and the lights are off. The prompt, any question and any pending move stay as they were, even
if you change the tables. Neither dozing nor waking brings a chime or an event of its own.

Keep scanning, since any scan that differs wakes the board and starts the count again. So does a
`choose` that succeeds. A tap that begins in the dark, or before the board has next settled, only
wakes it, and the question is shown again once the piece is back. Anything else counts as usual.

## Limits
The sensors can't tell pieces apart, so two that are put back in each other's places go unnoticed.
Most of the other limits arise because two different things give the same scans.

### Bumps that can't be put right
1. A stray piece that makes a legal placement stands.
2. So does a bumped move whose way back is a legal move, or a stage of one.
3. A bump that lifts the blinking piece during a question is a tap once that piece is put back.
4. Only one move is remembered, so a second bump that makes another move before the first is put
   right loses the way home.
5. So can a bump that pushes one piece onto another's square, if putting those back makes a second
   move.
6. A bump that undoes a reply also takes back the move that it answered. Putting it right normally
   accepts both again, or asks about the reply. It may not if the reply's capturing piece was
   knocked off too, if an earlier position shows on the way, or if the board then fits one of the
   first player's moves or looks like half of a tap.
7. A bumped move stands if its way back looks like a pending move and a stage of a reply. In a game
   with new pieces, filling the old square before lifting the moved piece can do that.
8. If a bump makes a finished reply during a question about another board, going back to that board
   only takes back the reply. The move that it answered stands until its own board shows.

The same limits apply to a player who takes a move back on purpose.

### Taps
- **A tap can be made by accident,** as by a hesitation or a piece that drops off its sensor.
- **A sensor that flickers slowly can count as taps.** A tap is *clean* if its lift and its return
  each last the notice time, with no bounce. Two of those on a blinking piece accept the move, and
  so do more if it rests for half a second after each. Any other flicker is pointed out as a wobble,
  and drops the question.
- **A capture that's begun too soon and put back is a tap.** If a pawn rests on h6 on its way to h5,
  and the opponent lifts it and thinks again, h7-h6 is accepted.
- **After a slow tap has ended a question, a tap only counts once the piece blinks again.**
- **A repeat can't tell that its piece has been taken away for good.** If that was a new piece, the
  board shows `ready`, but the next piece on that square answers the question, even as the start of
  a longer move. If a capture had pushed it aside, its empty square keeps blinking, and the capture
  isn't asked about. Lifting any other piece and putting it back drops the question.

### Replies
- **Some replies don't answer,** so the first move still needs a tap or a button. A reply has to put
  a piece down and leave an occupied square empty, which a new piece doesn't. It mustn't show the
  position even in a pause, as lifting a new piece to capture it does.
- **Buttons don't offer a reply that's asked about.** If no tap can pick it either, as with a choice
  of promotions, it has to be put back and the first move answered.
- **A real take-back that looks like a reply, or a stage of one, is treated as that.** Put the
  pending move back first.
- **Where no reply explains the board, as when none is given, it may be read as a take-back.** Two
  real moves that swap two pieces can then undo an earlier one, with no repair prompt.
- **A reply that looks like another of the mover's moves is asked about as that move.** The pending
  move stays pending, unless the other would have been asked about anyway and so replaces it.
- **A quick opponent gets both moves undone.** If they begin before the board has settled on a move
  or a tap, the repair prompt is to put both back. A longer settle time makes that likelier.
- **Touching another piece can cancel a pending capture.** If the same piece could have taken that
  one, the board asks which was meant, and a reply no longer answers.
- **A reply can accept a capture that was just taken back,** if the capturing piece is in the hand.
- **A piece that's knocked off can accept a pending move,** if another bounces so that it looks like
  a capture. Putting it back undoes that.

### The undo button
**After an undo, the prompts can lead back to the move that it undid.** The pieces still show that
move, so the new Board asks about it, and a tap or a reply plays it again. While it's pending and
has replies, a repair prompt leads to its board and not to the position. So have the players put the
pieces straight back, or give no replies until the `restored` event.

### Dozing
- **Taps don't answer until the board has settled after waking,** however many there are.
- **A short doze time can keep a player from answering.** Choose one that's longer than your slowest
  player takes to begin a tap, or each of theirs will only wake the board.
- **A nudge in the dark can still answer,** if the blinking piece had come off its sensor before the
  doze, or rocks as a slow waking tap puts it down.
- **A waking tap on a lone new piece can end a repair.** If no replies are given, lifting another
  piece and putting it back may then accept the new one unasked.
- **One bad sensor can keep the board awake,** since any scan that differs starts the count again.

## What's proved
The compiler proves these about the real `step` and `step_with_replies`, for every timing and every
table that they take. This is a summary. Several points have further conditions and exceptions, and
[PROOFS.md](PROOFS.md) gives them all.

- **The board doesn't guess.** The game only changes once the board has settled. A move is only
  accepted unasked if no other legal move gives the same board or could be pausing there.
- **Taking a long time costs nothing.** A player can pause at any stage of a legal move, and no
  other move is accepted unless they tap a piece. This relies on your table's `via`.
- **Taps answer a question about the player's own move.** Two clean taps are enough, however slow
  they are, so long as the piece is blinking for each and nothing else changes. Dozing limits this.
- **A pending move waits for its answer.** While it has replies, a scan only accepts it after a tap
  or on a board that looks like a finished reply.
- **Putting a bump right gives the same game,** in any order and at any pace. A real move that the
  bump took back may be asked about first, and a move that it made may stand as in the first two
  [bumps](#bumps-that-cant-be-put-right). This is only proved with take-backs on, no replies and no
  question involved, and if no square is disturbed again once it's right.
- **A dozing board is dark and keeps its game,** however long it's left.
- **The lights don't strobe.** None of a Board's lights comes on twice within half a second.
- **No scan can crash it.** Both steps and `choose` never panic or allocate, and a call that's
  refused changes nothing.

## What's only tested
Tests alone cover the chimes, the `restored` event, the size of a Board, and which squares the
`ready` and `moving` prompts light. The same goes for taps on a question about a reply, and for
putting a whole bump right when it involves a reply or a question. [PROOFS.md](PROOFS.md) has the
full list.

The tests also compare the package with a slow, plain version of it. Simulated players with slow
hands and stray elbows play whole games of chess, chess with drops, checkers and reversi. Nothing
has been tried on real hardware.

## The demo
demo/ plays a race of pawns on a simulated board, and demo/session.stet is the part to copy.

    stet build demo/main.stet -o tmp/demo
    tmp/demo                      # a story with a slow slide, a tap and two bumps
    tmp/demo b1 b3 c5,c2          # your own touches, each of which lifts or places pieces
    tmp/demo b1,b2 d5,d3 d3,d5    # a reply answers a question, and is put back

bench/main.stet times a scan. On a desktop processor it takes about 0.1 µs with 35 legal moves,
0.5 µs with chess's maximum of 218, and 22 µs with 10,000. Following as many replies takes up to
three times as long.
