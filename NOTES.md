# Notes

## Rules that must always hold
1. A move counts only when the board has settled and fits exactly one legal move, or a player has
   said which of the fitting moves they meant. A pending move did so when it was asked about.
2. When the board isn't sure, it asks. It never guesses.
3. Taking a long time never costs me my turn, whether I'm thinking, holding a piece or halfway
   through a move.
4. If I bump the board and put the pieces back, it's the same game.
5. If I do what a repair hint shows, the board is right again.
6. The board runs in a few hundred bytes, and no scan can crash it.
7. No light comes on twice within half a second, whatever the scans and settings.
8. If I'm seen pushing a piece off to capture it, my piece's other moves aren't accepted unasked.
9. However slow I am, and whatever the settle time, two clean taps on a blinking piece are enough.
   Its limit is that taps don't answer until the board has settled after waking.
10. Only a tap, a button or a finished reply accepts my pending move, however long either of us
    takes.
11. No pause in my own move is accepted unasked as my opponent's reply.
12. If my opponent replies too soon, or a bump does, putting that back gives me my turn again,
    within the limits on take-backs.
13. A board that's left dozing is dark, and its game doesn't change, however long I'm away.
14. With no doze time, the board never dozes, and no rule about dozing applies.
15. If a bump makes a move while I'm being asked, putting the pieces back gives me my question
    again, within the limits on take-backs.
16. While replies are given, no pause in mine is accepted unasked as my opponent's move, or takes a
    move back unless it shows the position.

## Other rules
The owner has decided these:
- If a board fits one move but could also be a pause, it's asked about. That costs one more touch
  for a short slide, or a capture that lands on the captured piece's square.
- A tap is one lift and return, though it can be made by accident. Where no tap can tell the moves
  apart, the program needs a button or a menu.
- A bump that happens to make a legal move is accepted, and putting the pieces back takes it back.
  So a real move can be taken back too, until the next one is made. A setting turns that off.
- If a move is accepted unasked after a question, with the position not showing in between, then
  settling on the board that was last asked about takes it back and asks that question again. The
  usual limits on take-backs apply.
- The eight bumps in README.md stay as limits of rule 4, and programs should offer an undo button.
- A move with no `from` is never the same piece as another. So where a new piece can replace one on
  the board, pushing that one onto a legal square is accepted as a placement there.
- A capture that was just taken back fits without its square being seen empty again, so it ends a
  slow tap. That can cost a second tap.
- Going dark before a new Board is the program's job.

And these, about replies:
- A move becomes *pending* when the board asks to confirm it, unless take-backs are off, or its
  piece could have captured by landing on another square that was seen empty. That's judged afresh
  whenever the mover's moves are asked about, except as below. It ends when the game changes or the
  board shows the position.
- Replies are ignored while nothing is pending. An unplayable one is refused. One that puts no piece
  down, or leaves no occupied square empty, is ignored.
- Taps, buttons and a board that fits one of the mover's moves come before any reply.
- A settled board that fits a reply, or could be a stage of one, takes back no earlier move. It's
  treated as that reply or stage, and a finished reply that looks like a take-back is asked about.
  Where no reply explains the board, it may still be a take-back.
- If such a board would have been accepted unasked as another of the mover's moves, that move is
  asked about instead, and the pending move stays pending.
- Replies are followed from the pending move's board by the usual rules, and only squares seen empty
  since that board last showed count for them. A stage of one brings their moving prompt, unless a
  repair is under way or one of the mover's moves explains the board too.
- A settled board that fits a reply accepts the pending move, whose board becomes the position. From
  the next scan the reply is treated like any move, and is asked about if it was made in a repair.
- If that board could also be a stage of one of the mover's moves, or on the way back from a bump,
  the reply is asked about instead. A tap on its piece accepts both moves, a scan apart.
- While a move is pending and has replies, repair prompts lead to the board that was last asked
  about. Its question is asked again there, with no restored event.
- If the board settles on the answered move's board again, before any move after the reply is
  accepted, the answered move is taken back and asked about. An accepted reply is taken back one
  scan earlier. Only the latest answered move is remembered.
- If a bump takes back an accepted reply, and with it the answered move, then once the board settles
  as it was, the first move is pending and the reply is asked about. The mover's moves on the way
  there need a tap.
- A question about a reply stays up even if half of a tap fits one of the mover's moves, and a piece
  doesn't blink if lifting it would show the position. Neither can happen in chess.
- Once an answered move has been taken back, the move before it can be too. So a program that gives
  replies may get three take-backs in a row.
- Buttons only offer the mover's moves. So if no tap can pick a reply that's asked about, as with a
  promotion, it has to be put back and the first move answered.

And these, about taps:
- A tap is *clean* if its lift and its return each last the notice time, with no bounce. Two clean
  taps on a blinking piece are never a wobble. Nor are more, if it rests for half a second after
  each. The move is accepted once the board settles.
- A sensor that flickers like that counts as taps too. Any other flicker is pointed out.

And these, about dozing:
- The board *dozes* once its scans have been the same for the doze time, whatever the prompt. By
  default there's none. One that isn't longer than the settle time is refused.
- While it dozes the lights are off, and the prompt, any question and any pending move stay as they
  were. Neither dozing nor waking brings a chime or an event of its own.
- Any scan that differs wakes it and starts the count again. So does a button that accepts a move.
- A tap that begins while the board dozes, or before it has next settled, only wakes it. The
  question is shown again once the piece is back, even if it's about a reply. Everything else that
  wakes it counts as usual.
- A tap on a dozing board isn't one of rule 9's two, since the piece is dark. So a player who waits
  out the doze time before every tap never answers.
- A tap on a board that has woken, but hasn't yet settled, is one of them. It accepts nothing, but
  the question is then a repeat.
- A table or replies that change while the board dozes aren't looked at until it wakes, so the
  prompt may be out of date. An unplayable move is still refused.
- If the doze time runs out on a scan that changes the game, or makes an answered move pending
  again, the dozing is left to the next scan.

The rest are:
- A capture onto the captured piece's square only fits once a scan has shown that square empty. One
  scan is enough. If the swap was too quick for that, lifting the piece again brings the question.
- A move needs a tap if the same piece could have captured by landing on a square that has been seen
  empty since the board last showed the position. Two moves have the same piece if their `from`
  squares overlap, so castling counts as a move of the king and of the rook.
- A piece that's turned over while the rest of the board shows the position is forgotten, like a
  bump that's been put right. The prompt asks for it again once the new piece is placed.
- A question about a new piece that turns others over is answered by a tap on one of those. Taking
  the new piece away drops it.
- `choose` accepts just the moves that `fits` offers. A pass or a swap is offered whenever the board
  has settled on the position, since a finished swap looks like a bump that's been put right.
- After a repair prompt, every move needs a tap, until the board has been back in the position.
- A tap only counts after the question, and the piece has to be off for the notice time. Any other
  change that lasts that long drops the question. Narrowing the table doesn't answer it.
- A wobbling prompt drops the question too, with any tap. It's asked again once the board settles.
- A question ends if the board settles with the tapped piece off, and shows the position or fits a
  capture that lands on an occupied square. That board is treated afresh.
- If the next change that lasts for the notice time is that piece being put back, that board is also
  treated afresh. If it brings a question, that's a *repeat*, which a tap of any length answers. A
  repeat only ends early if the board settles on a move that lands on a square that was first seen
  empty during the tap. So a bounce of a square spoils one tap at most.
- A question is also a repeat once a tap on it has been put back, so a slow second tap can't end it.
- Once a slow tap has ended a question, its piece doesn't blink until the board has settled with it
  back. A tap before then isn't one of rule 9's two, and the next question isn't a repeat.
- Every other tap has no time limit, even if the board dozes while the piece is off.
- A slow waking tap can end a question like any other, but neither of its boards is accepted
  unasked. Putting the piece back brings a repeat.
- A waking tap on a lone new piece shows the position, as any tap on one does. So it can end a
  repair, and the question chimes again.
- After a button, the doze time is counted from the next scan.
- A take-back has to fill an empty square, so knocking off a newly added piece brings a repair
  prompt, and doesn't undo the move.
- If the way back is also a legal move, or a stage of one, it's treated as that and isn't a
  take-back.
- A move needs a tap if it could be part of the way back to the position before the last move, or to
  a move that was taken back. A new piece on the square that was just left is an example. So does
  one between a move that was accepted unasked and the board that had been asked about before it.
- When a take-back gives a question back, its pending move is pending again at once, and the next
  scan asks. The squares that were first seen empty after the question are forgotten.
- If a bump takes back a real move, putting it right makes the move again. It's asked about if it
  could be a pause or another move, or if a repair prompt came on the way.
- A move that's made before its table arrives brings a repair prompt, and then a question.
- Each chime plays once, with no reminders. Lights blink once a second.
- Once the lights have changed, they hold for 250 ms of the time that `step` is given, and then show
  what's called for at that time. Prompts, events and chimes don't wait for them. Nor does dozing,
  but what's left of the hold is then added to the dark's, to keep rule 7.
- A chime plays to its end even if the board dozes.
- A square is called wobbling once the board has gone three seconds more than the settle time
  without settling or a new square changing, and that square has changed in four different seconds.
  Only the blinking piece that last changed is let off for its clean taps. A rest is timed from the
  board's last change to the scan that shows the next lift.
- `step` refuses a table with a move that lifts from an empty square or lands on a piece that stays.
- Replies that are all ignored are the same as none, and so are those to a move that has left the
  table. Rule 10 then gives way to the old rules in one case: if the table is narrowed and the
  question is dropped, the move may be accepted unasked.
- If a question about another of the mover's moves leaves the pending move as it was, repair prompts
  lead to that question's board. Asking it again, even after a repair, keeps the same move pending.
- A repair ends for the replies once the board that it leads to is noticed, and a reply there
  needn't be acted out again. The mover's own moves still need a tap.
- The way back from a bump includes the way from the pending move's board to the position.
- An answered move that's taken back is judged on every square seen empty since its turn's position
  last showed. So it isn't pending again if its piece could have captured the piece that replied,
  until the board settles on that reply again. A repair prompt may show for that one scan.
- A slow tap on a new piece shows the position, but doesn't take an answered move back.
- A chime cuts off the one before it, so two events that are a scan apart sound like one.
