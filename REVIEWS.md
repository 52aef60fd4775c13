# Reviews

## 2027-01-08, at acaf4d1

### What was tried
A caller that follows the events played 30,000 short random sessions each of chess, chess with
drops, checkers and reversi, as tests/games.tests has them, with and without replies. From each
settled board it tried a doze, a one-scan glitch, seven kinds of waking tap and then two slow taps,
following the repair hint, and a bump that's put back. I also tried the shortest and longest doze
times, huge and zero scan times, the demo and the benchmark. No call was refused, and the caller's
game never differed from `position()`. I found two bugs, and neither needs a doze time.

Below, the game begins from the start of chess, the doze time is ten minutes, scans are 20 ms apart,
and the board rests for two seconds after each change unless it says otherwise.

### Bugs
**1. A bump that makes a move during a question stands, though the pieces are put back.**
- Input: set the pawn from e2 on e3, which is asked about. A bump pushes it to e4. Put it back on
  e3. It's the same with no replies, or if the board dozed first. The demo shows it too:
  `tmp/demo b1,b2 b2,b3 b3,b2`.
- Right answer: e2-e4 is taken back, and e2-e3 is asked about again. SPEC.md and rule 4 say that
  putting the pieces back gives the same game, and NOTES.md that it takes back a move that a bump
  made. This isn't one of README.md's six limits. The nearest is the third, which would play e2-e3.
- What it did: e2-e4 stands and it's Black's turn. The prompt is `repair`, to lift e3 and fill e4.
  Doing that brings `restored`, so the child is led to a move that they never made. Only going back
  to e2, which isn't lit, undoes it.
- The bumped piece needn't be the blinking one. After g1-f3 g8-f6 g2-g4 b8-c6 f1-h3 a7-a5, h1-f1 is
  asked about. Bump the king from e1 to g1, and put it back. Castling stands, and the prompt is
  `repair`, to lift e1 and fill g1.

**2. Knocking a piece off while a new piece is asked about can lose the last real move.**
- Input: in chess with drops, play e2-e4 d7-d5 e4xd5 (with a tap) g8-f6 g1-f3. Black drops a knight
  on g1, which is asked about. The knight on f3 is knocked off, and put back. It's the same with no
  replies.
- Right answer: g1-f3 stands, or is made or asked about again, and so is the drop. That's rule 4,
  and NOTES.md's "If a bump takes back a real move, putting it right makes the move again". None of
  the six limits covers it.
- What it did: g1-f3 is taken back while the knight is off. Once it's back, the prompt is `repair`,
  to lift f3. Doing that brings `restored`. White's knight is then off the board, Black's new one
  stands in for it on g1, and it's White's turn again.

### For the owner to decide
Each of these was seen, and follows from a rule or a gap that README.md or NOTES.md names.
- **A very short doze time is allowed, and can make questions unanswerable.** With 1001 ms, the
  question about e2-e3 is lit for one scan. With 5 s, a player who takes 6 s to begin each tap never
  answers. Should there be a longer minimum?
- **A nudge in the dark can still answer.** If e3 came off its sensor before the doze, nudging it
  back an hour later accepts e2-e3. So does a slow waking tap whose piece rocks off for 250 ms as
  it's put down.
- **A waking tap on a lone new piece does more than wake.** With no replies, have a drop on h4 asked
  about after a repair, and let the board doze. A tap on h4 brings `restored`. Lifting a1 and
  putting it back then accepts the drop, which nobody has answered. Without the tap it doesn't.
- **One bad sensor keeps the board awake.** With a one-scan glitch every five minutes, it never
  dozed in an hour.
- **Touching another piece can cancel a pending capture.** After e2-e4 d7-d5 b1-c3 f7-f5, e4xd5 is
  pending. Black lifts f5 and puts it back: `choose`, with nothing pending. The reply g8-f6 then
  gets a repair prompt to undo both moves. Lifting and replacing f5 once more instead plays e4xf5.
- **A reply can accept a capture that was just taken back.** Take back e4xd5, and lift e4 to play
  something else. e4xd5 is pending while the pawn is in the hand, and g8-f6 accepts both.
- **A knocked-off piece can accept a pending move.** After e2-e4 d7-d5, a2-a3 is pending. d5 is
  knocked off and e4 bounces for one scan, which accepts a2-a3. Putting d5 back undoes it.
- **A slow reply to a new piece can take back the move before it.** In bug 2, replying f3-e5 also
  takes back g1-f3. README.md only says that such a reply doesn't answer the question.

## 2027-01-08, at 13b756b

### What was tried
This review looked where the last one didn't: other settings, wobbles, buttons, the undo button, and
pauses in a reply. It used the same four games, and added a small game of go and checkers with kings
whose chains have to be finished.
- Each game had 4,000 sessions of slow play with bouncing pieces, and 4,000 of random touches,
  buttons and undos. Notice times ran from 0 to 1 s and settle times from 0 to 3 s, with and without
  take-backs and replies.
- From each question it tried two taps, with and without the board settling between them, and a
  wobble. From each repair prompt it followed the hint.
- Each game had 15,000 more with the default times, in which moves and replies were begun and then
  put back touch by touch.
- README.md's first example ran, and its `undo` compiled, in a new project after `stet add`.

No call was refused, the caller's game never differed from `position()`, no wobble changed a game,
and following the hints always ended a repair. I found two more bugs. Neither needs a bump.

Below, the game begins from the start of chess, the settings are the defaults, the program gives
replies, scans are 20 ms apart, and the board rests for two seconds after each lift and each
placing, unless it says otherwise.

### Bugs
**3. A pause in a reply to a new piece is accepted, unasked, as a move that nobody made.**
- Input: in chess with drops, play e2-e4 d7-d5 e4xd5 (with a tap) g8-f6 d1-f3 (with a tap) a7-a5
  d5-d6. Black drops a knight on d5, which is asked about and pending. White replies f3xf6, and
  begins by lifting the captured knight from f6.
- Right answer: nothing is accepted during the pause, and the finished reply accepts the drop and
  asks about f3xf6. That's what happens if White takes 700 ms over each touch, or lifts the queen
  first. NOTES.md lets a board that fits one of the mover's moves come before a reply, but this one
  is also a stage of a reply. By rules 2 and 3 it should at most be asked about.
- What it did: a second after f6 is lifted, it accepts f6-d5 for Black. White's finished capture is
  then asked about as the plain move f3-f6, and a tap accepts that. The game has lost the drop and
  the capture, and no repair prompt says so.
- If White puts the knight back on f6 instead, rule 12 should give Black their turn again. But f6-d5
  stands, and the prompt is `repair`, to lift f6. Doing that brings `restored`.

**4. With a longer settle time, two clean taps are called a wobble, and accept nothing.**
- Input: use `Settings { settle_time: 3s }`, which README.md suggests for a slow player. Set the
  pawn from e2 on e3, and wait for the question. Tap it twice, with two seconds after each lift and
  each placing and no bounce, and then leave it. e3 is still blinking after the first tap, so a
  child has every reason to make the second.
- Right answer: e2-e3 is accepted. Rule 9 says "However slow I am, two clean taps on a blinking
  piece are enough". Here the first tap alone is enough if the board is then left, and so are two
  quick ones. NOTES.md's rules about wobbles do give what happened, but rule 9 must always hold.
- What it did: the prompt becomes `wobbling` with the chime for a mistake, both taps are dropped,
  and the question is asked again. A child who keeps tapping at that pace never answers it: five
  taps accepted nothing.
- It's the same with 1.2 s between the touches and a settle time of 1.5 s or 3 s. With the default
  settle time it takes three taps, as with 800 ms between the touches.

### For the owner to decide
Each of these was seen, and follows from a rule or a gap that README.md or NOTES.md names.
- **In plain chess, two real moves can be read as a take-back.** Play b1-c3 d7-d6 c3-d5 c8-e6 d5-f4
  e6-d5 f4-e6, with no taps. The last move takes back d5-f4 and c8-e6, and e6-d5 is lost too. The
  game then has the knight and the bishop on each other's squares, and no repair prompt comes.
  README.md only gives replies to a new piece as an example, and says that the first move "still
  needs a tap", when it's gone.
- **The undo button's prompts can lead back to the move that it undid.** Undo e2-e4 as README.md
  shows. The prompt is `confirm`, with e2-e4 pending, so lifting the pawn and putting it down plays
  it again. If the pawn is set on d3 on its way home, the repair prompt lights e4 and not e2.
  README.md says that a new Board's prompts guide the pieces to its position.
- **A capture that's begun too soon and put back is a tap.** After d2-d4, Black's pawn rests on h6
  on its way to h5. White lifts it to play c1xh6, is told to wait, and puts it back. That accepts
  h7-h6, and going on to h5 brings a repair prompt, where rule 12 would give Black their turn again.
- **A quick opponent gets both moves undone.** If Black lifts g8 600 ms after g1-f3, and plays
  g8-f6, the repair prompt is to put both knights back. With no replies, the same happens 600 ms
  after a tap on e3. A longer settle time for one child gives their opponent longer to do this.
