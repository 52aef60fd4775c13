# The fine print
README.md says in brief what's proved and what's only tested. This page gives each point in full,
with its exceptions.

## What's proved
These hold of the real `step` and `step_with_replies`, for every timing and every table that they
take (patientboard.stet, proved.stet and laws/). They take a table if all of its moves can be
played, and likewise the replies to a pending move. A dozing board does nothing until it wakes, so
the points about what a scan brings are about a board that's awake.

These words are used below:
- The *position* is where the game has its pieces, and the *mover* is the player whose turn it is.
- A board *fits* a move if it shows that move finished. A move *explains* a board that could be a
  *stage* of it, with each of its pieces in a hand or on its `from`, `via` or `to`.
- A *reply* has to put a piece down and leave an occupied square empty. Any others are ignored.
- An *answered move* is a pending move that a reply has accepted.
- A question is *given back* when a move that was accepted unasked is taken back, because the board
  has settled as it was for that question.
- The board is *out of order* from its setting up or a repair prompt, until it shows the position or
  the game changes.
- A tap is *clean* if its lift and its return each last the notice time, with no bounce.
- A *repeat* is a question that has had a tap already, as described under "Taps".
- A tap is *under way* while the board differs from the one that was asked about by one lifted
  piece. A tap on a reply lasts until the board settles again.
- A *waking tap* begins while the board dozes, or before it has next settled. It's *slow* if it ends
  its question, as described under "Taps".

**Accepting and asking**
- The game only changes to what the settled board shows, and an accepted move gives that board. This
  and the next three points leave out a pending move that a reply accepts, and its taking back. See
  "Replies" for those. This one also leaves out a question that's given back, as under "Bumps".
- A move is only accepted unasked if no other move gives the same board or could be pausing there.
- Nor is it if the same piece could have captured by landing on a square that has been seen empty
  since the board last showed the position. So a capture that pushes its victim aside isn't played
  as that piece's other move. A new piece has no `from`, and is never the same piece.
- Pieces that are just missing from the board never change the game without an answer.
- Unless a tap is under way, a board that has changed and settled is accepted or asked about if it
  fits a move, and is a take-back or gets a repair prompt if no move or reply explains it.
- A move that fits and fills an empty square needs no question if no other move explains the board,
  the board was in order with no question open, it can't be such a push, and it isn't on the way
  back from the last move or take-back. That leaves out a pending move that has replies, a slow
  waking tap, and a board that could be a reply.
- A move that lands on an occupied square fits only once a scan has shown that square empty. One
  scan is enough, unless the board goes back to the position in between. A swap needs no such scan,
  and nor does the board that a take-back undid. This leaves out a question that's given back.
- `choose` accepts exactly the moves of the table that `fits` offers.

**Replies**
- A move becomes pending when the board asks to confirm it, unless take-backs are off or its piece
  could have captured on another square that was seen empty. It stays so until the game changes, the
  board shows the position or the mover is asked again. There are three exceptions. A question about
  a board that could be a reply may leave the pending move as it was. A move may be pending as soon
  as a question is given back. And if a bump takes back an answered move and its reply, putting the
  bump right may make that move the pending one.
- While the pending move is in the table, a board that fits a reply, or could be a stage of one,
  takes nothing back unless it shows the position. Without a tap, it accepts no other move. If it
  would have been accepted unasked as one, it's asked about, and the pending move stays pending.
- While a pending move has replies, a scan only accepts it after a tap or on a finished reply,
  however long anyone takes. A bump can look like a finished capture, if it knocks one piece off and
  makes another bounce.
- Without a tap, a reply accepts nothing on a board that could be a stage of one of the mover's
  moves, on the way back to the position, or on the way back from the last move or take-back.
- Any other settled reply accepts the pending move, if that's still in the table. This leaves out a
  tap that's under way, a slow waking tap, the board that was last asked about, and a turn in which
  an answered move was taken back.
- An answered move is remembered until a move after its reply is accepted. If the reply is put back
  and no longer stands, the answered move is taken back once the board settles, unless that may be
  half of a tap. That board then accepts no move without a tap.

**Taps,** in a question about the mover's own moves
- In a question, a piece blinks if exactly one fitting move lands on its square, and not otherwise.
  But a new piece that turns others over only blinks if none of those do.
- A question ends if the board settles with the tapped piece off, and shows the position or fits a
  capture that lands on an occupied square. The capture is then asked about or accepted. That
  doesn't end a repeat, unless the square was first seen empty after it was asked.
- While just a blinking piece is off, its question is only ended by that, by a wobble, or by the
  board settling on another move that lands on a square first seen empty after the question.
- A question is only a repeat if one about that board ended in that way, and the next change that
  was noticed put the piece back. Or else its piece was lifted while it was lit, and put back.
- If a blinking piece is lifted from a settled board for the notice time or any longer, and put back
  until the board settles, that move is accepted, unless the question ended as above. The game
  doesn't change while the piece is off. The board may doze during the tap, but not as it begins.
  The proof stops at a tap during which the table changes or another square bounces.
- Two clean taps on a blinking piece are never a wobble, whatever the settings. Nor are more, if it
  rests for half a second after each. Its move is accepted when the board settles with the piece
  back, and the game doesn't change before. This leaves out a first tap that ends the question, or
  begins while the board dozes. The proof stops if the table or another square changes.
- However slow they are, two clean taps accept the move even if the first ends the question, if the
  board settles between them and neither begins while it dozes. If the first doesn't accept it, that
  piece is still the one to tap. This also leaves out a question that has outlasted a tap on a new
  piece because the table changed.
- A tap can only answer while the prompt is `confirm` or `choose`, and never during a wobble. The
  exception is a question in which a new piece blinks alone, which stays open behind `ready` once
  that piece is lifted. That lasts until the board settles, or for any time if it's a repeat.
- Whatever happens during a tap, the move that it accepts is the only fitting one that lands there.

**Taking a long time**
- The mover can pause at any stage of a legal move, whether it has one piece or several, as castling
  does. Unless they tap a piece, no other move is accepted. Nothing is taken back, and there's no
  repair prompt unless the board was already out of order. This relies on your table's `via`. It
  doesn't cover a reply that's put all the way back. See "Replies" for a pause in one.
- If a board has settled without changing the game, waiting never changes it while the table and the
  replies stay the same.

**Bumps**
- If a bump is put right, in any order and at any pace, it's the same game once the board settles.
  There are two exceptions. A real move that the bump took back may be asked about before it counts
  again. And a move that the bump made may stand, if it only added pieces or a legal move explains
  the way back.
- That's only proved if take-backs are on, the program follows the events and gives no replies, and
  no answered move is remembered. The pieces have to go back to the position, and no square that's
  right may be disturbed again, as by a bounce, a second bump or a piece that's slid home. No
  question may be open, and no scan may be one that would give a question back. A bump with such a
  scan is only tested.
- A move that's accepted unasked remembers the board that was last asked about, if take-backs are on
  and the position hasn't shown since. A reply's question is forgotten if the reply leaves its
  table.
- Until the game next changes, settling on that board takes the move back, within the limits of the
  last point below. The next scan accepts nothing, and asks about the board if any move fits it.
  That it's the same question is only tested.
- A board that settles on the position again shows `ready`, with the game unchanged, unless it's an
  answered move's board.
- A repair prompt names exactly the squares that differ from the position, or from the board that
  was last asked about while replies are followed. That leaves out a scan that makes an answered
  move pending again.
- While the board is out of order, only a tap, a button or a reply accepts a move.
- If take-backs are on, a board that settles as it was before the last move takes that move back,
  provided that this fills an empty square, no legal move or reply explains it and no tap is under
  way. This goes back one move, and can't be repeated for the one before.

**Dozing**
- With a doze time, the board dozes once its scans have been the same for that long, and no sooner.
  A scan that changes the game leaves it to a later one, and so may one that makes an answered move
  pending again. A scan that differs wakes it and starts the count again, and so does `choose`.
- A dozing board is dark. Until a scan differs or `choose` succeeds, it has no event, and its game,
  prompt, question and pending move stay the same, whatever the times, tables and replies.
- A lift that's made while the board dozes, or before it has next settled, doesn't begin an answer,
  to the mover's question or to one about a reply. A tap that began before the doze still counts.
- If a piece of the mover's question is tapped while the board dozes, however slowly, the game
  doesn't change, and the question is open once the board has settled. This leaves out the same taps
  and questions as the point about two taps.
- With no doze time the board never dozes, and none of the exceptions here for dozing or a waking
  tap applies.

**Lights and the rest**
- Unless the board dozes, the lights are the prompt's squares. Those to fill are steady, and those
  to lift blink once a second in every prompt but `ready`. No change of prompt restarts the
  blinking. Each change of the lights is held for 250 ms, and they then show what's called for at
  that time. If dozing cuts a hold short, the dark is held for that much longer.
- None of a Board's lights comes on twice within half a second, whatever the scans and settings.
- If some squares of a settled board flicker together and keep it from settling again, they're
  pointed out three seconds after the settle time, or once they've changed in four different
  seconds if that's later. Only a blinking piece may be left out, while its changes are clean taps
  as under "Taps".
- A square is never called wobbling unless it has changed four times since the board last settled.
  This and the point before are only proved for scans without replies.
- The board has settled exactly when its scans have been the same for the settle time.
- A Board keeps its settings, and a refused call changes nothing. Both steps and `choose` never
  panic, and don't allocate in the native code that's built here. That the other calls never panic
  is proved by `stet release`, and not by `stet prove`.

Negative times, a notice time longer than the settle time, and a doze time that isn't longer than
it, are checked at run time where they're made.

## What's only tested
The chimes, the `restored` event, the squares of the `ready` and `moving` prompts, a question's
steady squares, squares that flicker in turn, that a piece's bounces aren't a wobble, which move a
refusal names, `square_named` and the size of a Board.

For replies: the prompts of their stages, that taps answer a question about one and aren't a
wobble, that a move that's taken back fits again without being acted out, which other questions
replace the pending move, what `choose` does to a pending or answered move, and that a whole bump
can be put right.

For a bump during a question: that its squares can be put right in any order, and that the same
prompt and pending move come back, also for a question about a reply. For a later bump that passes
that question's board: that putting it right gives the same game, with the two exceptions under
"Bumps". These are tried on random tables.

For dozing: that it and waking are silent, a whole waking tap on a reply, a waking tap during which
a square bounces, and that two taps are enough if the first comes just after waking, or a waking tap
comes between them.

The events, prompts, wobbles, dozes and menus are also compared with a plain version that uses Sets.
Simulated players with slow hands and stray elbows play whole games of the demo, chess, chess with
drops, checkers and reversi. They also reply instead of tapping, put replies back and bump them. In
random games of chess, they push each captured piece onto every empty square that its capturer could
have gone to. Nothing has been tried on real hardware.
