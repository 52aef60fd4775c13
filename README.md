# patientboard
Follows a board game on an electronic board that only senses which squares are occupied. You give it
each scan and a table of the legal moves. It works out which move was made, asks when it can't be
sure, and guides the players back after a mistake or a bump, with lights and chimes. It's made for
slow hands and sliding pieces, and never hurries a player.

It knows no game's rules, and suits any board of up to 64 squares. A `Board` is at most 640 bytes,
and never allocates.

## Using it
Add it with `stet add PATH/TO/THIS/FOLDER school/patientboard`.

```stet
import school/patientboard { Board, Move, Squares }

// A set of squares is a u64, with one bit for each.
const e2: Squares = 1 << 12
const e3: Squares = 1 << 20
const e4: Squares = 1 << 28

fn main() {
  var board = Board.new(e2)
  var table: List<Move> = [Move { from: e2, to: e3 }, Move { from: e2, to: e4, via: e3 }]

  // The pawn is lifted, rests on e3 for ten seconds, and slides on to e4.
  for scan in [e2, 0, e3, e4] {
    for _ in 0..500 {
      report = board.step(scan, 20ms, table)
      // A real board would show report.lights and sound report.tone here.
      if report.event is some(:accepted(index)) {
        Console.print("move {index} was made")  // move 1 was made
        table = []  // The next turn's moves go here.
      }
    }
  }
}
```

Call `step` for every scan, with the time since the last one. Its report has the `lights` and the
`tone` for the hardware, the `prompt` behind them, and sometimes an `event`:

| Event | What to do |
|-|-|
| `accepted(index)` | Play that move in your game, and pass the next turn's table from now on. |
| `taken_back` | Undo the last move that stands, and pass that turn's table again. |
| `restored` | Nothing. The pieces have been set up or put right. |

| Prompt | When | Lights |
|-|-|-|
| `ready` | The board shows the position | Steady where a move can begin |
| `moving` | A move is under way | Pieces to lift blink, and squares to fill are steady |
| `confirm` | One move fits, but it may be a pause or an accident | The piece to tap blinks |
| `choose` | Several moves fit | The pieces to tap blink |
| `repair` | No move explains the board | Stray pieces blink, and empty homes are steady |
| `wobbling` | A flickering square keeps the board from settling | That square blinks |

A player answers a question with a *tap*: they lift the blinking piece and put it back. One lift and
return is enough, so a tap can be made by accident, as by a hesitation or a piece that drops off its
sensor. Putting the piece back where it started takes the move back. Anything that it captured has
to go back too, take-backs have to be on, and the limits under "Offer an undo button" apply.

A slow tap can look like something else. If the board settles with the piece off, and shows the
position or fits a capture that lands on an occupied square, the question ends and that board is
treated afresh. If the piece is put back next, the question may be asked again. That's a *repeat*,
and a tap of any length answers it. A question is also a repeat once a tap on it has been put back.

A tap is *clean* if its lift and its return each last the notice time, with no bounce. Two clean
taps on a blinking piece are never a wobble, and nor are more if it rests for half a second after
each. The move is accepted once the board settles. **A sensor that flickers like that counts as taps
too,** and accepts the move. Any other flicker is pointed out, and drops the question.

If a move is accepted unasked after a question, as when a bump pushes the pawn on, then going back
to the board that was last asked about takes the move back and asks again. So `taken_back` can come
while the board doesn't show the position. The same limits apply, and it doesn't happen if the
position showed between the question and the move.

If you have buttons, `board.fits(move)` says which moves to offer, and `board.choose(table, index)`
accepts any of those. It brings no event, so play the move yourself when it succeeds. You need it
for moves that no tap can pick: a choice of promotions, a pass, a swap, or a move that only takes
pieces off.

`Board.new(position, Settings { settle_time: 3s })` gives a player longer. By default the lights
follow a board that has been still for 150 ms, and nothing is decided until it has been still for a
second. To load a game or go back several turns, make a new Board, which guides the pieces there
unless they show a legal move.

### Letting the board doze
`Board.new(position, Settings { doze_time: 10m })` saves the battery when a game is left. Once the
scans have been the same for that long the board *dozes*, whatever the prompt: `report.is_dozing` is
true and the lights are off. By default there's no doze time, and it never does. A doze time has to
be longer than the settle time.

The prompt, any question and any pending move stay as they were, even if you change the table or the
replies. Neither dozing nor waking brings a chime or an event of its own. Keep calling `step`, since
any scan that differs wakes the board and starts the count again. So does a `choose` that succeeds.

A tap that begins while the board dozes, or before it has next settled, only wakes it, and the
question is shown again once the piece is back. Anything else counts as usual, whether it's a move,
a reply, a take-back, a bump or the end of a tap that began earlier. **Choose a doze time that's
longer than your slowest player takes to begin a tap,** or each of theirs will only wake the board.

### Giving replies
Children see a finished move and reply to it, so a reply can answer a `confirm` in place of a tap.
The move that's asked about becomes *pending*, unless take-backs are off or its piece could have
captured by landing on another square that was seen empty. `board.pending()` returns it. Call
`step_with_replies` instead of `step`, with the table that would follow that move:

```stet
replies: List<Move> = if gives_replies and board.pending() is some(move) {
  game.after(move).legal_moves()
} else {
  []
}

report = board.step_with_replies(scan, elapsed, table, replies)
```

Any scan can change the pending move, so check it before each one. A reply that can't be played
after it is refused with `UnplayableReply`. With no replies, the call is the same as `step`.

Follow the events as usual. When the board settles on a reply, one scan accepts the pending move,
and the next accepts the reply or asks about it. If that board could also be a pause in one of the
mover's moves, or on the way back from a bump, the reply's piece blinks instead, and a tap on it
accepts both moves. `fits` and `choose` don't offer that reply.

Scans can't always tell a reply from other play. A board that fits a reply, or could be a stage of
one, takes back no earlier move, and a finished reply that looks like a take-back is asked about. If
it would have been accepted unasked as another of the mover's moves, that move is asked about
instead, and the pending move stays pending. This has three limits:
- **A real take-back that looks like a reply is treated as one.** Put the pending move back first.
- **Where no reply explains the board, as when none is given, it may still be a take-back.** Two
  real moves that swap two pieces can then undo an earlier one, with no repair prompt.
- If the mover's other move would have been asked about anyway, it replaces the pending one.

**An opponent who replies during a pause plays the short move, until the reply is put back.** If a
pawn is resting on e3 on its way to e4, a reply makes the move e2-e3. So your program should let a
teacher turn replies off for a child, by giving none while that child's move is pending.

Putting the reply back, before any later move is accepted, takes back both moves and asks about the
first again. The limits under "Offer an undo button" apply. The move before those can then be taken
back too, so keep a history of your game and not just its last position.

These replies don't answer a question, so the first move still needs a tap or a button:
- One that puts no piece down, or leaves no occupied square empty, such as a new piece.
- One that's asked about and that no tap can pick, such as a choice of promotions.
- One that shows the position, even in a pause, as lifting a new piece to capture it does.

### Describing moves
| Move | Row |
|-|-|
| A slide | `Move { from: a1, to: a4, via: a2 \| a3 }` |
| A capture in chess | `Move { from: b1, to: c3, captured: c3 }` |
| Two jumps in checkers | `Move { from: a1, to: e5, captured: b2 \| d4, via: c3 }` |
| Castling | `Move { from: e1 \| h1, to: g1 \| f1 }` |
| A new piece | `Move { to: d4 }` |

**List in `via` every square where a piece might pause.** That's how the board knows that a rook on
a2 may not have finished. `square_named("a2")` returns a square of an 8 by 8 board.

The sensors can't tell pieces apart, so two that are put back in each other's places go unnoticed.

### Offer an undo button
Eight kinds of bump can't be put right by putting the pieces back, since their scans look just like
real play:
1. A stray piece that makes a legal placement stands.
2. So does a bumped move whose way back is a legal move, or a stage of one.
3. A bump that lifts the blinking piece during a question is a tap once that piece is put back.
4. Only one move is remembered, so a second bump that makes another move before the first is put
   right loses the way home.
5. So can a bump that pushes one piece onto another's square, if putting those back makes a second
   move.
6. A bump that undoes a reply also takes back the move that it answered. Putting it right normally
   accepts both again, or asks about the reply. It may not if the reply's capturing piece was
   knocked off too, if an earlier position shows on the way, or if the board then fits one of the
   first player's moves or looks like half of a tap.
7. A bumped move stands if its way back looks like a pending move and a stage of a reply. In a game
   with new pieces, filling the old square before lifting the moved piece can do that.
8. If a bump makes a finished reply during a question about another board, going back to that board
   only takes back the reply. The answered move stands until its own board shows.

So your program should offer an undo button. Keep your game as it was before each move, and go back
with a new Board:

```stet
fn undo(edit game: Game, edit history: List<Game>, edit board: Board, settings: Settings) {
  game = history.pop() else return
  board = Board.new(game.occupied(), settings)
}
```

Pass that turn's table from then on. A new Board doesn't know when the lights last changed, so turn
them off and wait half a second before its first `step`. Otherwise quick presses could flash them.

**After an undo, the prompts can lead back to the move that it undid.** The pieces still show that
move, so the new Board asks about it, and a tap or a reply plays it again. While it's pending and
has replies, a repair prompt leads to its board and not to the position. So have the players put the
pieces straight back, or give no replies until the `restored` event.

### The limit of a repeat
A repeat waits for its piece for any time, so it can't tell that the piece has been taken away for
good. If that was a new piece, the board shows `ready`, but the next piece on that square answers
the question, even as the start of a longer move. If it was a piece that a capture pushed aside, its
empty square keeps blinking, and the capture isn't asked about. In both cases, lifting any other
piece and putting it back drops the question.

### Other limits
These can surprise a player:
- **A capture that's begun too soon and put back is a tap.** If a pawn rests on h6 on its way to h5,
  and the opponent lifts it and thinks again, h7-h6 is accepted.
- **A quick opponent gets both moves undone.** If they begin before the board has settled on a move
  or a tap, the repair prompt is to put both back. A longer settle time makes that likelier.
- **Touching another piece can cancel a pending capture.** If the same piece could have taken that
  one, the board asks which was meant, and a reply no longer answers.
- **A reply can accept a capture that was just taken back,** if the capturing piece is in the hand.
- **A piece that's knocked off can accept a pending move,** if another bounces so that it looks like
  a capture. Putting it back undoes that.
- **After a slow tap has ended a question, a tap only counts once the piece blinks again.**

And these come with a doze time:
- **Taps don't answer until the board has settled after waking,** however many there are.
- **A nudge in the dark can still answer,** if the blinking piece had come off its sensor before the
  doze, or rocks as a slow waking tap puts it down.
- **A waking tap on a lone new piece can end a repair.** If no replies are given, lifting another
  piece and putting it back may then accept the new one unasked.
- **One bad sensor can keep the board awake,** since any scan that differs starts the count again.

## The demo
demo/ plays a race of pawns on a simulated board, and demo/session.stet is the part to copy.

    stet build demo/main.stet -o tmp/demo
    tmp/demo                      # a story with a slow slide, a tap and two bumps
    tmp/demo b1 b3 c5,c2          # your own touches, each of which lifts or places pieces
    tmp/demo b1,b2 d5,d3 d3,d5    # a reply answers a question, and is put back

bench/main.stet times a scan. On a desktop processor it takes about 0.1 µs with 35 legal moves,
0.5 µs with chess's maximum of 218, and 22 µs with 10,000. Following as many replies takes up to
three times as long.

## What's proved
The compiler proves these about the real `step` and `step_with_replies`, for every timing and every
table that they take. This is a summary. Several points have further conditions and exceptions, and
[PROOFS.md](PROOFS.md) gives them all.

- **The board doesn't guess.** The game only changes once the board has settled. A move is only
  accepted unasked if no other legal move gives the same board or could be pausing there.
- **Taking a long time costs nothing.** A player can pause at any stage of a legal move, and no
  other move is accepted unless they tap a piece. This relies on your table's `via`.
- **Taps answer a question about the player's own move.** Two clean taps are enough, however slow
  they are, so long as the piece is blinking for each and nothing else changes. Dozing limits this.
- **A pending move waits for its answer.** While it has replies, a scan only accepts it after a tap
  or on a board that looks like a finished reply.
- **Putting a bump right gives the same game,** in any order and at any pace. A real move that the
  bump took back may be asked about first, and a move that it made may stand as in the first two
  [bumps](#bumps-that-cant-be-put-right). This is only proved with take-backs on, no replies and no
  question involved, and if no square is disturbed again once it's right.
- **A dozing board is dark and keeps its game,** however long it's left.
- **The lights don't strobe.** None of a Board's lights comes on twice within half a second.
- **No scan can crash it.** Both steps and `choose` never panic or allocate, and a call that's
  refused changes nothing.

## What's only tested
Tests alone cover the chimes, the `restored` event, the size of a Board, and which squares the
`ready` and `moving` prompts light. So they do for taps on a question about a reply, and for putting
a whole bump right when it involves a reply or a question. [PROOFS.md](PROOFS.md) has the full list.

The tests also compare the package with a slow, plain version of it. Simulated players with slow
hands and stray elbows play whole games of chess, chess with drops, checkers and reversi. Nothing
has been tried on real hardware.
