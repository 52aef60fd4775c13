# Notes

## Open questions
- **What if a board fits one move, but could also be a pause?** A rook resting halfway along a slide
  looks like a shorter move. A capture onto the captured piece's square looks like a piece held in
  the air. Accepting either would let slowness cost a turn, so the board asks first. The price is
  one more touch for those moves.
- **How does a player answer a prompt,** on a board that only senses pieces? By lifting the blinking
  piece and putting it back. Where that can't tell the moves apart, as with a choice of promotions,
  the program needs a button or a menu.
- **What if a bump happens to make a legal move?** No scan can tell it from a real one, so it's
  accepted, and putting the pieces back takes it back. That also lets a player take back a real
  move until the next one is made. A setting turns it off.
- **Which bumps can't be put right?** Rule 4 has five known limits, where the scans look just like
  real play. A stray piece that makes a legal placement stands, and so does a bumped move whose way
  back is a legal move or a stage of one. A bump that lifts the blinking piece during a question is
  a tap once that piece is put back. And only one move is remembered, so a second bump that makes
  another move before the first is put right loses the way home. So can a bump that pushes one piece
  onto another's square, if putting those back makes a second move. The program then has to go back
  itself, with a new Board. Should it be asked to offer an undo button?
- **Is a tap too easy to make by accident?** A player who lifts the blinking piece to slide it on,
  and sets it down again, has said yes. So has a piece that drops off its sensor for the notice
  time, if it's steady again before it's called wobbling. Either can end a slide early. Two taps or
  a button would be safer, and harder for some players.

## Rules that must always hold
1. A move counts only when the board has settled and fits exactly one legal move, or a player has
   said which of the fitting moves they meant.
2. When the board isn't sure, it asks. It never guesses.
3. Taking a long time never costs me my turn, whether I'm thinking, holding a piece or halfway
   through a move.
4. If I bump the board and put the pieces back, it's the same game.
5. If I do what a repair hint shows, the board is right again.
6. The board runs in a few hundred bytes, and no scan can crash it.
7. No light comes on twice within half a second, whatever the scans and settings.
8. If I'm seen pushing a piece off to capture it, my piece's other moves aren't accepted unasked.
9. However slow I am, two clean taps on a blinking piece are enough.

## Other rules
- A capture onto the captured piece's square only fits once a scan has shown that square empty. One
  scan is enough. If the swap was too quick for that, lifting the piece again brings the question.
- A move needs a tap if the same piece could have captured by landing on a square that has been seen
  empty since the board last showed the position. Two moves have the same piece if their `from`
  squares overlap, so castling counts as a move of the king and of the rook.
- A piece that's turned over while the rest of the board shows the position is forgotten, like a
  bump that's been put right. The prompt asks for it again once the new piece is placed.
- A question about a new piece that turns others over is answered by a tap on one of those. Taking
  the new piece away drops it.
- `choose` accepts just the moves that `fits` offers. A pass or a swap is offered whenever the board
  has settled on the position, since a finished swap looks like a bump that's been put right.
- After a repair prompt, every move needs a tap, until the board has been back in the position.
- A tap only counts after the question, and the piece has to be off for the notice time. Any other
  change that lasts that long drops the question. Narrowing the table doesn't answer it.
- A wobbling prompt drops the question too, with any tap. It's asked again once the board settles.
- A question ends if the board settles with the tapped piece off, and shows the position or fits a
  capture that lands on an occupied square. That board is treated afresh.
- If the next change that lasts for the notice time is that piece being put back, that board is also
  treated afresh. If it brings a question, that's a *repeat*, which a tap of any length answers. A
  repeat only ends early if the board settles on a move that lands on a square that was first seen
  empty during the tap. So a bounce of a square spoils one tap at most.
- Every other tap has no time limit.
- A take-back has to fill an empty square, so knocking off a newly added piece brings a repair
  prompt, and doesn't undo the move.
- If the way back is also a legal move, or a stage of one, it's treated as that and isn't a
  take-back.
- A move needs a tap if it could be part of the way back to the position before the last move, or to
  a move that was taken back. A new piece on the square that was just left is an example.
- If a bump takes back a real move, putting it right makes the move again. It's asked about if it
  could be a pause or another move, or if a repair prompt came on the way.
- A move that's made before its table arrives brings a repair prompt, and then a question.
- Each chime plays once, with no reminders. Lights blink once a second.
- Once the lights have changed, they hold for 250 ms of the time that `step` is given, and then show
  what's called for at that time. Prompts, events and chimes don't wait for them.
- A square is called wobbling once the board has gone three seconds more than the settle time
  without settling or a new square changing, and that square has changed in four different seconds.
- `step` refuses a table with a move that lifts from an empty square or lands on a piece that stays.
