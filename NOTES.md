# Notes

## Rules that must always hold
README.md gives the limits that the owner has accepted.

1. When the board isn't sure, it asks. A move counts only when the board has settled and fits
   exactly one legal move, or a player has said which of the fitting moves they meant. A pending
   move fitted in that way when it was asked about.
2. Taking a long time never costs me my turn, whether I'm thinking, holding a piece or halfway
   through a move. No pause in my move is accepted unasked as my opponent's reply. While replies are
   given, no pause in my reply is accepted unasked as their move, or takes a move back unless it
   shows the position.
3. If I bump the board and put the pieces back, it's the same game. If the bump made a move while I
   was being asked, I get my question again. Putting back a reply gives me my turn again, whether a
   bump or my opponent made it.
4. If I do what a repair hint shows, the board is right again.
5. If I'm seen pushing a piece off to capture it, my piece's other moves aren't accepted unasked.
6. However slow I am, and whatever the settle time, two clean taps on a blinking piece are enough.
   Its limit is that taps don't answer until the board has settled after waking.
7. Only a tap, a button or a finished reply accepts my pending move, however long either of us
   takes.
8. A board that's left dozing is dark, and its game doesn't change, however long I'm away.
9. No light comes on twice within half a second, whatever the scans and settings.
10. The board runs in a few hundred bytes, and no scan can crash it.

## Other rules
### Which moves fit
- A move that lands on an occupied square only fits once a scan has shown that square empty. One
  scan is enough. It's forgotten when the board shows the position, so a piece that's turned over
  before the new one is placed has to be lifted again.
- A capture that was just taken back fits without its square being seen empty again.
- Buttons offer a pass or a swap whenever the board has settled on the position.

### Which moves need a tap
- One does if its board could also be a pause, as with a short slide, or a capture that lands on the
  captured piece's square.
- One does if its piece could have captured by landing on a square that has been seen empty. Two
  moves have the same piece if their `from` squares overlap. So castling is a move of the king and
  of the rook, and a new piece is never the same as another.
- Every move does after a repair prompt, until the board has shown the position. That includes a
  move that's made before its table arrives.
- One does if it could be on the way back to the position before the last move, to a move that was
  taken back, or to a question that the last move interrupted.

### Questions and taps
- A tap only counts after the question, and the piece has to be off for the notice time. Any other
  change that lasts that long drops the question, and so does a wobble. It's asked again once the
  board settles as it was. Narrowing the table doesn't answer it.
- A question about a new piece that turns others over is answered by a tap on one of those.
- When a slow tap ends a question, each of its two boards is treated afresh, though neither is
  accepted unasked if it's a waking tap. The question is only a repeat if putting the piece back is
  the next change that's noticed, and the board then settles.
- A repeat only ends early if the board settles on a move that lands on a square that was first seen
  empty during the tap. No tap has any other time limit, even if the board dozes during it.
- A tap on a board that has woken but not yet settled makes the question a repeat.
- A tap on a lone new piece shows the position, so it can end a repair, and its question chimes if
  it's asked again. It doesn't take an answered move back.

### Take-backs
- A take-back has to fill an empty square, so knocking off a new piece brings a repair prompt.
- If a bump takes back a real move, putting it right makes the move again, or asks about it if it
  needs a tap.
- When a take-back gives a question back, its pending move is pending again at once, and the next
  scan asks. The squares that were first seen empty after the question are forgotten.
- An *answered move* is one that a reply accepted, and only the latest is remembered. It's taken
  back one scan after its reply. It's then judged on every square seen empty since its turn's
  position last showed, so it isn't pending if its piece could have captured the one that replied.
- If a bump takes back a reply and its answered move, then once the board settles as it was, the
  move is pending and the reply is asked about. A repair prompt may show for that one scan. The
  mover's moves on the way there need a tap.

### Replies
- The pending move is chosen afresh at each question to the mover, unless that's only asked because
  the board may be a reply. Asking that again, even after a repair, keeps the same move pending. No
  move stays pending once the game changes or the board shows the position.
- Replies are ignored while nothing is pending. They're the same as none if they're all of a kind
  that can't answer, or their move has left the table. Rule 7 then has one exception: if the table
  is narrowed and the question is dropped, the move may be accepted unasked.
- Taps, buttons and a board that fits one of the mover's moves come before any reply. But a question
  about a reply stays up during a tap on it.
- Replies are followed from the pending move's board by the usual rules, and only squares seen empty
  since that board last showed count for them. A stage of one brings their moving prompt, unless a
  repair is under way or one of the mover's moves explains the board too.
- A reply is also asked about if it's on the way from the pending move's board to the position. Its
  piece doesn't blink if lifting that would show the position.
- While a pending move has replies, repair prompts lead to the board that was last asked about. Its
  question is asked again there, with no `restored` event and nothing to act out again. That ends
  the repair for the replies, but the mover's moves still need a tap. So does a reply that was made
  during the repair, once it has accepted the pending move.

### Lights, chimes and dozing
- Lights blink once a second. Each change holds for 250 ms of the time that `step` is given, and
  they then show what's called for at that time. Prompts, events, chimes and dozing don't wait for
  them, but if dozing cuts a hold short, the rest is added to the dark's.
- Each chime plays once, and to its end even if the board dozes. But it cuts off the one before it,
  so two events that are a scan apart sound like one.
- A square is called wobbling once the board has gone three seconds more than the settle time
  without settling or a new square changing, and that square has changed in four different seconds.
  Only the blinking piece that last changed is let off for its clean taps. A rest is timed from the
  board's last change to the scan that shows the next lift.
- After a button, the doze time is counted from the next scan. If it runs out on a scan that changes
  the game, or makes an answered move pending again, the dozing is left to the next scan.
- A dozing board still refuses an unplayable move.
