# Notes

## Open questions
- **Can a new piece push another?** A move with no `from` is never the same piece as another, or
  reversi would ask about most moves. So in a game where a new piece can replace one on the board,
  pushing that one onto a legal square is accepted as a placement there.
- **Does a capture that was just taken back end a slow tap?** It does, since its board fits without
  its square being seen empty again. That can cost a second tap.

## Rules that must always hold
1. A move counts only when the board has settled and fits exactly one legal move, or a player has
   said which of the fitting moves they meant.
2. When the board isn't sure, it asks. It never guesses.
3. Taking a long time never costs me my turn, whether I'm thinking, holding a piece or halfway
   through a move.
4. If I bump the board and put the pieces back, it's the same game.
5. If I do what a repair hint shows, the board is right again.
6. The board runs in a few hundred bytes, and no scan can crash it.
7. No light comes on twice within half a second, whatever the scans and settings.
8. If I'm seen pushing a piece off to capture it, my piece's other moves aren't accepted unasked.
9. However slow I am, two clean taps on a blinking piece are enough.

## Other rules
The owner has decided these:
- If a board fits one move but could also be a pause, it's asked about. That costs one more touch
  for a short slide, or a capture that lands on the captured piece's square.
- A tap is one lift and return, though it can be made by accident. Where no tap can tell the moves
  apart, the program needs a button or a menu.
- A bump that happens to make a legal move is accepted, and putting the pieces back takes it back.
  So a real move can be taken back too, until the next one is made. A setting turns that off.
- The five bumps that README.md lists stay as limits of rule 4, and programs should offer an undo
  button.

The rest are:
- A capture onto the captured piece's square only fits once a scan has shown that square empty. One
  scan is enough. If the swap was too quick for that, lifting the piece again brings the question.
- A move needs a tap if the same piece could have captured by landing on a square that has been seen
  empty since the board last showed the position. Two moves have the same piece if their `from`
  squares overlap, so castling counts as a move of the king and of the rook.
- A piece that's turned over while the rest of the board shows the position is forgotten, like a
  bump that's been put right. The prompt asks for it again once the new piece is placed.
- A question about a new piece that turns others over is answered by a tap on one of those. Taking
  the new piece away drops it.
- `choose` accepts just the moves that `fits` offers. A pass or a swap is offered whenever the board
  has settled on the position, since a finished swap looks like a bump that's been put right.
- After a repair prompt, every move needs a tap, until the board has been back in the position.
- A tap only counts after the question, and the piece has to be off for the notice time. Any other
  change that lasts that long drops the question. Narrowing the table doesn't answer it.
- A wobbling prompt drops the question too, with any tap. It's asked again once the board settles.
- A question ends if the board settles with the tapped piece off, and shows the position or fits a
  capture that lands on an occupied square. That board is treated afresh.
- If the next change that lasts for the notice time is that piece being put back, that board is also
  treated afresh. If it brings a question, that's a *repeat*, which a tap of any length answers. A
  repeat only ends early if the board settles on a move that lands on a square that was first seen
  empty during the tap. So a bounce of a square spoils one tap at most.
- Every other tap has no time limit.
- A take-back has to fill an empty square, so knocking off a newly added piece brings a repair
  prompt, and doesn't undo the move.
- If the way back is also a legal move, or a stage of one, it's treated as that and isn't a
  take-back.
- A move needs a tap if it could be part of the way back to the position before the last move, or to
  a move that was taken back. A new piece on the square that was just left is an example.
- If a bump takes back a real move, putting it right makes the move again. It's asked about if it
  could be a pause or another move, or if a repair prompt came on the way.
- A move that's made before its table arrives brings a repair prompt, and then a question.
- Each chime plays once, with no reminders. Lights blink once a second.
- Once the lights have changed, they hold for 250 ms of the time that `step` is given, and then show
  what's called for at that time. Prompts, events and chimes don't wait for them.
- A square is called wobbling once the board has gone three seconds more than the settle time
  without settling or a new square changing, and that square has changed in four different seconds.
- `step` refuses a table with a move that lifts from an empty square or lands on a piece that stays.
