# Reviews

## 2027-01-08, at acaf4d1

### What was tried
A caller that follows the events played 30,000 short random sessions each of chess, chess with
drops, checkers and reversi, as tests/games.tests has them, with and without replies. From each
settled board it tried a doze, a one-scan glitch, seven kinds of waking tap and then two slow taps,
following the repair hint, and a bump that's put back. I also tried the shortest and longest doze
times, huge and zero scan times, the demo and the benchmark. No call was refused, and the caller's
game never differed from `position()`. I found two bugs, and neither needs a doze time.

Below, the game begins from the start of chess, the doze time is ten minutes, scans are 20 ms apart,
and the board rests for two seconds after each change unless it says otherwise.

### Bugs
**1. A bump that makes a move during a question stands, though the pieces are put back.**
- Input: set the pawn from e2 on e3, which is asked about. A bump pushes it to e4. Put it back on
  e3. It's the same with no replies, or if the board dozed first. The demo shows it too:
  `tmp/demo b1,b2 b2,b3 b3,b2`.
- Right answer: e2-e4 is taken back, and e2-e3 is asked about again. SPEC.md and rule 4 say that
  putting the pieces back gives the same game, and NOTES.md that it takes back a move that a bump
  made. This isn't one of README.md's six limits. The nearest is the third, which would play e2-e3.
- What it did: e2-e4 stands and it's Black's turn. The prompt is `repair`, to lift e3 and fill e4.
  Doing that brings `restored`, so the child is led to a move that they never made. Only going back
  to e2, which isn't lit, undoes it.
- The bumped piece needn't be the blinking one. After g1-f3 g8-f6 g2-g4 b8-c6 f1-h3 a7-a5, h1-f1 is
  asked about. Bump the king from e1 to g1, and put it back. Castling stands, and the prompt is
  `repair`, to lift e1 and fill g1.

**2. Knocking a piece off while a new piece is asked about can lose the last real move.**
- Input: in chess with drops, play e2-e4 d7-d5 e4xd5 (with a tap) g8-f6 g1-f3. Black drops a knight
  on g1, which is asked about. The knight on f3 is knocked off, and put back. It's the same with no
  replies.
- Right answer: g1-f3 stands, or is made or asked about again, and so is the drop. That's rule 4,
  and NOTES.md's "If a bump takes back a real move, putting it right makes the move again". None of
  the six limits covers it.
- What it did: g1-f3 is taken back while the knight is off. Once it's back, the prompt is `repair`,
  to lift f3. Doing that brings `restored`. White's knight is then off the board, Black's new one
  stands in for it on g1, and it's White's turn again.

### For the owner to decide
Each of these was seen, and follows from a rule or a gap that README.md or NOTES.md names.
- **A very short doze time is allowed, and can make questions unanswerable.** With 1001 ms, the
  question about e2-e3 is lit for one scan. With 5 s, a player who takes 6 s to begin each tap never
  answers. Should there be a longer minimum?
- **A nudge in the dark can still answer.** If e3 came off its sensor before the doze, nudging it
  back an hour later accepts e2-e3. So does a slow waking tap whose piece rocks off for 250 ms as
  it's put down.
- **A waking tap on a lone new piece does more than wake.** With no replies, have a drop on h4 asked
  about after a repair, and let the board doze. A tap on h4 brings `restored`. Lifting a1 and
  putting it back then accepts the drop, which nobody has answered. Without the tap it doesn't.
- **One bad sensor keeps the board awake.** With a one-scan glitch every five minutes, it never
  dozed in an hour.
- **Touching another piece can cancel a pending capture.** After e2-e4 d7-d5 b1-c3 f7-f5, e4xd5 is
  pending. Black lifts f5 and puts it back: `choose`, with nothing pending. The reply g8-f6 then
  gets a repair prompt to undo both moves. Lifting and replacing f5 once more instead plays e4xf5.
- **A reply can accept a capture that was just taken back.** Take back e4xd5, and lift e4 to play
  something else. e4xd5 is pending while the pawn is in the hand, and g8-f6 accepts both.
- **A knocked-off piece can accept a pending move.** After e2-e4 d7-d5, a2-a3 is pending. d5 is
  knocked off and e4 bounces for one scan, which accepts a2-a3. Putting d5 back undoes it.
- **A slow reply to a new piece can take back the move before it.** In bug 2, replying f3-e5 also
  takes back g1-f3. README.md only says that such a reply doesn't answer the question.
