# patientboard
Follows a board game on an electronic board that only senses which squares are occupied. You give it
each scan and a table of the legal moves. It works out which move was made, asks when it can't be
sure, and guides the players back after a mistake or a bump, with lights and chimes. It's made for
slow hands and sliding pieces, and never hurries a player.

It knows no game's rules, and suits any board of up to 64 squares. A `Board` is at most 640 bytes,
and never allocates.

## Using it
Add it with `stet add PATH/TO/THIS/FOLDER school/patientboard`.

```stet
import school/patientboard { Board, Move, Squares }

// A set of squares is a u64, with one bit for each.
const e2: Squares = 1 << 12
const e3: Squares = 1 << 20
const e4: Squares = 1 << 28

fn main() {
  var board = Board.new(e2)
  var table: List<Move> = [Move { from: e2, to: e3 }, Move { from: e2, to: e4, via: e3 }]

  // The pawn is lifted, rests on e3 for ten seconds, and slides on to e4.
  for scan in [e2, 0, e3, e4] {
    for _ in 0..500 {
      report = board.step(scan, 20ms, table)
      // A real board would show report.lights and sound report.tone here.
      if report.event is some(:accepted(index)) {
        Console.print("move {index} was made")  // move 1 was made
        table = []  // The next turn's moves go here.
      }
    }
  }
}
```

Call `step` for every scan, with the time since the last one. Its report has the `lights` and the
`tone` for the hardware, the `prompt` behind them, and sometimes an `event`:

| Event | What to do |
|-|-|
| `accepted(index)` | Play that move in your game, and pass the next turn's table from now on. |
| `taken_back` | Undo the last move that stands, and pass that turn's table again. |
| `restored` | Nothing. The pieces have been set up or put right. |

| Prompt | When | Lights |
|-|-|-|
| `ready` | The board shows the position | Steady where a move can begin |
| `moving` | A move is under way | Pieces to lift blink, and squares to fill are steady |
| `confirm` | One move fits, but it may be a pause or an accident | The piece to tap blinks |
| `choose` | Several moves fit | The pieces to tap blink |
| `repair` | No move explains the board | Stray pieces blink, and empty homes are steady |
| `wobbling` | A flickering square keeps the board from settling | That square blinks |

A player answers a question with a *tap*: they lift the blinking piece and put it back. One lift and
return is enough, so a tap can be made by accident, as by a hesitation or a piece that drops off its
sensor. Putting the piece back where it started takes the move back. Anything that it captured has
to go back too, take-backs have to be on, and the limits under "Offer an undo button" apply.

A slow tap can look like something else. If the board settles with the piece off, and shows the
position or fits a capture that lands on an occupied square, the question ends and that board is
treated afresh. If the piece is put back next, the question may be asked again. That's a *repeat*,
and a tap of any length answers it. A question is also a repeat once a tap on it has been put back.

A tap is *clean* if its lift and its return each last the notice time, with no bounce. Two clean
taps on a blinking piece are never a wobble, and nor are more if it rests for half a second after
each. The move is accepted once the board settles. **A sensor that flickers like that counts as taps
too,** and accepts the move. Any other flicker is pointed out, and drops the question.

If a move is accepted unasked after a question, as when a bump pushes the pawn on, then going back
to the board that was last asked about takes the move back and asks again. So `taken_back` can come
while the board doesn't show the position. The same limits apply, and it doesn't happen if the
position showed between the question and the move.

If you have buttons, `board.fits(move)` says which moves to offer, and `board.choose(table, index)`
accepts any of those. It brings no event, so play the move yourself when it succeeds. You need it
for moves that no tap can pick: a choice of promotions, a pass, a swap, or a move that only takes
pieces off.

`Board.new(position, Settings { settle_time: 3s })` gives a player longer. By default the lights
follow a board that has been still for 150 ms, and nothing is decided until it has been still for a
second. To load a game or go back several turns, make a new Board, which guides the pieces there
unless they show a legal move.

### Letting the board doze
`Board.new(position, Settings { doze_time: 10m })` saves the battery when a game is left. Once the
scans have been the same for that long the board *dozes*, whatever the prompt: `report.is_dozing` is
true and the lights are off. By default there's no doze time, and it never does. A doze time has to
be longer than the settle time.

The prompt, any question and any pending move stay as they were, even if you change the table or the
replies. Neither dozing nor waking brings a chime or an event of its own. Keep calling `step`, since
any scan that differs wakes the board and starts the count again. So does a `choose` that succeeds.

A tap that begins while the board dozes, or before it has next settled, only wakes it, and the
question is shown again once the piece is back. Anything else counts as usual, whether it's a move,
a reply, a take-back, a bump or the end of a tap that began earlier. **Choose a doze time that's
longer than your slowest player takes to begin a tap,** or each of theirs will only wake the board.

### Giving replies
Children see a finished move and reply to it, so a reply can answer a `confirm` in place of a tap.
The move that's asked about becomes *pending*, unless take-backs are off or its piece could have
captured by landing on another square that was seen empty. `board.pending()` returns it. Call
`step_with_replies` instead of `step`, with the table that would follow that move:

```stet
replies: List<Move> = if gives_replies and board.pending() is some(move) {
  game.after(move).legal_moves()
} else {
  []
}

report = board.step_with_replies(scan, elapsed, table, replies)
```

Any scan can change the pending move, so check it before each one. A reply that can't be played
after it is refused with `UnplayableReply`. With no replies, the call is the same as `step`.

Follow the events as usual. When the board settles on a reply, one scan accepts the pending move,
and the next accepts the reply or asks about it. If that board could also be a pause in one of the
mover's moves, or on the way back from a bump, the reply's piece blinks instead, and a tap on it
accepts both moves. `fits` and `choose` don't offer that reply.

Scans can't always tell a reply from other play. A board that fits a reply, or could be a stage of
one, takes back no earlier move, and a finished reply that looks like a take-back is asked about. If
it would have been accepted unasked as another of the mover's moves, that move is asked about
instead, and the pending move stays pending. This has three limits:
- **A real take-back that looks like a reply is treated as one.** Put the pending move back first.
- **Where no reply explains the board, as when none is given, it may still be a take-back.** Two
  real moves that swap two pieces can then undo an earlier one, with no repair prompt.
- If the mover's other move would have been asked about anyway, it replaces the pending one.

**An opponent who replies during a pause plays the short move, until the reply is put back.** If a
pawn is resting on e3 on its way to e4, a reply makes the move e2-e3. So your program should let a
teacher turn replies off for a child, by giving none while that child's move is pending.

Putting the reply back, before any later move is accepted, takes back both moves and asks about the
first again. The limits under "Offer an undo button" apply. The move before those can then be taken
back too, so keep a history of your game and not just its last position.

These replies don't answer a question, so the first move still needs a tap or a button:
- One that puts no piece down, or leaves no occupied square empty, such as a new piece.
- One that's asked about and that no tap can pick, such as a choice of promotions.
- One that shows the position, even in a pause, as lifting a new piece to capture it does.

### Describing moves
| Move | Row |
|-|-|
| A slide | `Move { from: a1, to: a4, via: a2 \| a3 }` |
| A capture in chess | `Move { from: b1, to: c3, captured: c3 }` |
| Two jumps in checkers | `Move { from: a1, to: e5, captured: b2 \| d4, via: c3 }` |
| Castling | `Move { from: e1 \| h1, to: g1 \| f1 }` |
| A new piece | `Move { to: d4 }` |

**List in `via` every square where a piece might pause.** That's how the board knows that a rook on
a2 may not have finished. `square_named("a2")` returns a square of an 8 by 8 board.

The sensors can't tell pieces apart, so two that are put back in each other's places go unnoticed.

### Offer an undo button
Eight kinds of bump can't be put right by putting the pieces back, since their scans look just like
real play:
1. A stray piece that makes a legal placement stands.
2. So does a bumped move whose way back is a legal move, or a stage of one.
3. A bump that lifts the blinking piece during a question is a tap once that piece is put back.
4. Only one move is remembered, so a second bump that makes another move before the first is put
   right loses the way home.
5. So can a bump that pushes one piece onto another's square, if putting those back makes a second
   move.
6. A bump that undoes a reply also takes back the move that it answered. Putting it right normally
   accepts both again, or asks about the reply. It may not if the reply's capturing piece was
   knocked off too, if an earlier position shows on the way, or if the board then fits one of the
   first player's moves or looks like half of a tap.
7. A bumped move stands if its way back looks like a pending move and a stage of a reply. In a game
   with new pieces, filling the old square before lifting the moved piece can do that.
8. If a bump makes a finished reply during a question about another board, going back to that board
   only takes back the reply. The answered move stands until its own board shows.

So your program should offer an undo button. Keep your game as it was before each move, and go back
with a new Board:

```stet
fn undo(edit game: Game, edit history: List<Game>, edit board: Board, settings: Settings) {
  game = history.pop() else return
  board = Board.new(game.occupied(), settings)
}
```

Pass that turn's table from then on. A new Board doesn't know when the lights last changed, so turn
them off and wait half a second before its first `step`. Otherwise quick presses could flash them.

**After an undo, the prompts can lead back to the move that it undid.** The pieces still show that
move, so the new Board asks about it, and a tap or a reply plays it again. While it's pending and
has replies, a repair prompt leads to its board and not to the position. So have the players put the
pieces straight back, or give no replies until the `restored` event.

### The limit of a repeat
A repeat waits for its piece for any time, so it can't tell that the piece has been taken away for
good. If that was a new piece, the board shows `ready`, but the next piece on that square answers
the question, even as the start of a longer move. If it was a piece that a capture pushed aside, its
empty square keeps blinking, and the capture isn't asked about. In both cases, lifting any other
piece and putting it back drops the question.

### Other limits
These can surprise a player:
- **A capture that's begun too soon and put back is a tap.** If a pawn rests on h6 on its way to h5,
  and the opponent lifts it and thinks again, h7-h6 is accepted.
- **A quick opponent gets both moves undone.** If they begin before the board has settled on a move
  or a tap, the repair prompt is to put both back. A longer settle time makes that likelier.
- **Touching another piece can cancel a pending capture.** If the same piece could have taken that
  one, the board asks which was meant, and a reply no longer answers.
- **A reply can accept a capture that was just taken back,** if the capturing piece is in the hand.
- **A piece that's knocked off can accept a pending move,** if another bounces so that it looks like
  a capture. Putting it back undoes that.
- **After a slow tap has ended a question, a tap only counts once the piece blinks again.**

And these come with a doze time:
- **Taps don't answer until the board has settled after waking,** however many there are.
- **A nudge in the dark can still answer,** if the blinking piece had come off its sensor before the
  doze, or rocks as a slow waking tap puts it down.
- **A waking tap on a lone new piece can end a repair.** If no replies are given, lifting another
  piece and putting it back may then accept the new one unasked.
- **One bad sensor can keep the board awake,** since any scan that differs starts the count again.

## The demo
demo/ plays a race of pawns on a simulated board, and demo/session.stet is the part to copy.

    stet build demo/main.stet -o tmp/demo
    tmp/demo                      # a story with a slow slide, a tap and two bumps
    tmp/demo b1 b3 c5,c2          # your own touches, each of which lifts or places pieces
    tmp/demo b1,b2 d5,d3 d3,d5    # a reply answers a question, and is put back

bench/main.stet times a scan. On a desktop processor it takes about 0.1 µs with 35 legal moves,
0.5 µs with chess's maximum of 218, and 22 µs with 10,000. Following as many replies takes up to
three times as long.

## What's proved
These hold of the real `step` and `step_with_replies`, for every timing and every table that they
take (patientboard.stet, proved.stet and laws/). They take a table if all of its moves can be
played, and likewise the replies to a pending move. A dozing board does nothing until it wakes, so
the points about what a scan brings are about a board that's awake.

These words are used below:
- The *position* is where the game has its pieces, and the *mover* is the player whose turn it is.
- A board *fits* a move if it shows that move finished. A move *explains* a board that could be a
  *stage* of it, with each of its pieces in a hand or on its `from`, `via` or `to`.
- A *reply* has to put a piece down and leave an occupied square empty. Any others are ignored.
- An *answered move* is a pending move that a reply has accepted.
- A question is *given back* when a move that was accepted unasked is taken back, because the board
  has settled as it was for that question.
- The board is *out of order* from its setting up or a repair prompt, until it shows the position or
  the game changes.
- A tap is *under way* while the board differs from the one that was asked about by one lifted
  piece. A tap on a reply lasts until the board settles again.
- A *waking tap* begins while the board dozes, or before it has next settled. It's *slow* if it ends
  its question, as described under "Taps".

**Accepting and asking**
- The game only changes to what the settled board shows, and an accepted move gives that board. This
  and the next three points leave out a pending move that a reply accepts, and its taking back. See
  "Replies" for those. This one also leaves out a question that's given back, as under "Bumps".
- A move is only accepted unasked if no other move gives the same board or could be pausing there.
- Nor is it if the same piece could have captured by landing on a square that has been seen empty
  since the board last showed the position. So a capture that pushes its victim aside isn't played
  as that piece's other move. A new piece has no `from`, and is never the same piece.
- Pieces that are just missing from the board never change the game without an answer.
- Unless a tap is under way, a board that has changed and settled is accepted or asked about if it
  fits a move, and is a take-back or gets a repair prompt if no move or reply explains it.
- A move that fits and fills an empty square needs no question if no other move explains the board,
  the board was in order with no question open, it can't be such a push, and it isn't on the way
  back from the last move or take-back. That leaves out a pending move that has replies, a slow
  waking tap, and a board that could be a reply.
- A move that lands on an occupied square fits only once a scan has shown that square empty. One
  scan is enough, unless the board goes back to the position in between. A swap needs no such scan,
  and nor does the board that a take-back undid. This leaves out a question that's given back.
- `choose` accepts exactly the moves of the table that `fits` offers.

**Replies**
- A move becomes pending when the board asks to confirm it, unless take-backs are off or its piece
  could have captured on another square that was seen empty. It stays so until the game changes, the
  board shows the position or the mover is asked again. There are three exceptions. A question about
  a board that could be a reply may leave the pending move as it was. A move may be pending as soon
  as a question is given back. And if a bump takes back an answered move and its reply, putting the
  bump right may make that move the pending one.
- While the pending move is in the table, a board that fits a reply, or could be a stage of one,
  takes nothing back unless it shows the position. Without a tap, it accepts no other move. If it
  would have been accepted unasked as one, it's asked about, and the pending move stays pending.
- While a pending move has replies, a scan only accepts it after a tap or on a finished reply,
  however long anyone takes. A bump can look like a finished capture, if it knocks one piece off and
  makes another bounce.
- Without a tap, a reply accepts nothing on a board that could be a stage of one of the mover's
  moves, on the way back to the position, or on the way back from the last move or take-back.
- Any other settled reply accepts the pending move, if that's still in the table. This leaves out a
  tap that's under way, a slow waking tap, the board that was last asked about, and a turn in which
  an answered move was taken back.
- An answered move is remembered until a move after its reply is accepted. If the reply is put back
  and no longer stands, the answered move is taken back once the board settles, unless that may be
  half of a tap. That board then accepts no move without a tap.

**Taps,** in a question about the mover's own moves
- In a question, a piece blinks if exactly one fitting move lands on its square, and not otherwise.
  But a new piece that turns others over only blinks if none of those do.
- A question ends if the board settles with the tapped piece off, and shows the position or fits a
  capture that lands on an occupied square. The capture is then asked about or accepted. That
  doesn't end a repeat, unless the square was first seen empty after it was asked.
- While just a blinking piece is off, its question is only ended by that, by a wobble, or by the
  board settling on another move that lands on a square first seen empty after the question.
- A question is only a repeat if one about that board ended in that way, and the next change that
  was noticed put the piece back. Or else its piece was lifted while it was lit, and put back.
- If a blinking piece is lifted from a settled board for the notice time or any longer, and put back
  until the board settles, that move is accepted, unless the question ended as above. The game
  doesn't change while the piece is off. The board may doze during the tap, but not as it begins.
  The proof stops at a tap during which the table changes or another square bounces.
- Two clean taps on a blinking piece are never a wobble, whatever the settings. Nor are more, if it
  rests for half a second after each. Its move is accepted when the board settles with the piece
  back, and the game doesn't change before. This leaves out a first tap that ends the question, or
  begins while the board dozes. The proof stops if the table or another square changes.
- However slow they are, two clean taps accept the move even if the first ends the question, if the
  board settles between them and neither begins while it dozes. If the first doesn't accept it, that
  piece is still the one to tap. This also leaves out a question that has outlasted a tap on a new
  piece because the table changed.
- A tap can only answer while the prompt is `confirm` or `choose`, and never during a wobble. The
  exception is a question in which a new piece blinks alone, which stays open behind `ready` once
  that piece is lifted. That lasts until the board settles, or for any time if it's a repeat.
- Whatever happens during a tap, the move that it accepts is the only fitting one that lands there.

**Taking a long time**
- The mover can pause at any stage of a legal move, whether it has one piece or several, as castling
  does. Unless they tap a piece, no other move is accepted. Nothing is taken back, and there's no
  repair prompt unless the board was already out of order. This relies on your table's `via`. It
  doesn't cover a reply that's put all the way back. See "Replies" for a pause in one.
- If a board has settled without changing the game, waiting never changes it while the table and the
  replies stay the same.

**Bumps**
- If a bump is put right, in any order and at any pace, it's the same game once the board settles.
  There are two exceptions. A real move that the bump took back may be asked about before it counts
  again. And a move that the bump made may stand, if it only added pieces or a legal move explains
  the way back.
- That's only proved if take-backs are on, the program follows the events and gives no replies, and
  no answered move is remembered. The pieces have to go back to the position, and no square that's
  right may be disturbed again, as by a bounce, a second bump or a piece that's slid home. No
  question may be open, and no scan may be one that would give a question back.
- A move that's accepted unasked remembers the board that was last asked about, if take-backs are on
  and the position hasn't shown since. A reply's question is forgotten if the reply leaves its
  table.
- Until the game next changes, settling on that board takes the move back, within the limits of the
  last point below. The next scan accepts nothing, and asks about the board if any move fits it.
  That it's the same question is only tested.
- A board that settles on the position again shows `ready`, with the game unchanged, unless it's an
  answered move's board.
- A repair prompt names exactly the squares that differ from the position, or from the board that
  was last asked about while replies are followed. That leaves out a scan that makes an answered
  move pending again.
- While the board is out of order, only a tap, a button or a reply accepts a move.
- If take-backs are on, a board that settles as it was before the last move takes that move back,
  provided that this fills an empty square, no legal move or reply explains it and no tap is under
  way. This goes back one move, and can't be repeated for the one before.

**Dozing**
- With a doze time, the board dozes once its scans have been the same for that long, and no sooner.
  A scan that changes the game leaves it to a later one, and so may one that makes an answered move
  pending again. A scan that differs wakes it and starts the count again, and so does `choose`.
- A dozing board is dark. Until a scan differs or `choose` succeeds, it has no event, and its game,
  prompt, question and pending move stay the same, whatever the times, tables and replies.
- A lift that's made while the board dozes, or before it has next settled, doesn't begin an answer,
  to the mover's question or to one about a reply. A tap that began before the doze still counts.
- If a piece of the mover's question is tapped while the board dozes, however slowly, the game
  doesn't change, and the question is open once the board has settled. This leaves out the same taps
  and questions as the point about two taps.
- With no doze time the board never dozes, and none of the exceptions here for dozing or a waking
  tap applies.

**Lights and the rest**
- Unless the board dozes, the lights are the prompt's squares. Those to fill are steady, and those
  to lift blink once a second in every prompt but `ready`. No change of prompt restarts the
  blinking. Each change of the lights is held for 250 ms, and they then show what's called for at
  that time. If dozing cuts a hold short, the dark is held for that much longer.
- None of a Board's lights comes on twice within half a second, whatever the scans and settings.
- If some squares of a settled board flicker together and keep it from settling again, they're
  pointed out three seconds after the settle time, or once they've changed in four different
  seconds if that's later. Only a blinking piece may be left out, while its changes are clean taps
  as under "Taps".
- A square is never called wobbling unless it has changed four times since the board last settled.
  This and the point before are only proved for scans without replies.
- The board has settled exactly when its scans have been the same for the settle time.
- A Board keeps its settings, and a refused call changes nothing. Both steps and `choose` never
  panic, and don't allocate in the native code that's built here. That the other calls never panic
  is proved by `stet release`, and not by `stet prove`.

Negative times, a notice time longer than the settle time, and a doze time that isn't longer than
it, are checked at run time where they're made.

## What's only tested
The chimes, the `restored` event, the squares of the `ready` and `moving` prompts, a question's
steady squares, squares that flicker in turn, that a piece's bounces aren't a wobble, which move a
refusal names, `square_named` and the size of a Board.

For replies: the prompts of their stages, that taps answer a question about one and aren't a
wobble, that a move that's taken back fits again without being acted out, which other questions
replace the pending move, what `choose` does to a pending or answered move, and that a whole bump
can be put right.

For a bump during a question: that its squares can be put right in any order, and that the same
prompt and pending move come back, also for a question about a reply.

For dozing: that it and waking are silent, a whole waking tap on a reply, a waking tap during which
a square bounces, and that two taps are enough if the first comes just after waking, or a waking tap
comes between them.

The events, prompts, wobbles, dozes and menus are also compared with a plain version that uses Sets.
Simulated players with slow hands and stray elbows play whole games of the demo, chess, chess with
drops, checkers and reversi. They also reply instead of tapping, put replies back and bump them. In
random games of chess, they push each captured piece onto every empty square that its capturer could
have gone to. Nothing has been tried on real hardware.
