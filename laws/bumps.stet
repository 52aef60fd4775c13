// A whole bump and its putting back end in the same game, even if it changed on the way.
part of proved

// The tables of the turn before the bumped one, of that turn, and of the turn after whichever move
// the bump may make. `earlier[last]` is the last real move.
pub data Turns { earlier: List<Move>, last: Int, current: List<Move>, later: List<Move> }

// Where the caller's game is, compared with where it was before the bump.
pub type Game = same | one_back | one_ahead | lost

// What a caller does with an event, as README.md says.
fn Game.after(self, event: Event?, turns: Turns) -> Game {
  match event {
    some(:accepted(_)) if self == :same => :one_ahead
    some(:accepted(index)) => if self == :one_back and index == turns.last { :same } else { :lost }
    some(:taken_back) if self == :same => :one_back
    some(:taken_back) => if self == :one_ahead { :same } else { :lost }
    some(:restored) | none => self
  }
}

fn Game.table(self, turns: Turns) -> [Move] {
  match self {
    :one_back => turns.earlier
    :one_ahead => turns.later
    :same | :lost => turns.current
  }
}

// The first scan can be anything. After it the squares are put right in any order, at any pace. But
// none of the scans may be one that would give back a question from before the last real move.
pub fn a_bump_is_undone(edit board: Board, turns: Turns, scans: [Scan]) -> Game {
  spec home = (old board).position()
  spec is_bump = is_in_play(old board, turns)
    and every i in 1..scans.size { is_between(scans[i].squares, scans[i - 1].squares, home) }
    and every i in 0..scans.size { not may_give_back(old board, scans[i].squares) }

  claim if succeeds
      and is_bump
      and scans.size > 0
      and board.scan() == home
      and board.has_settled() {
    is_mended(board, result, turns, home)
  }

  var game = Game.same
  for done, scan in scans {
    invariant if is_bump {
      if done == 0 {
        game == :same and identical(board, old board)
      } else {
        board.scan() == scans[done - 1].squares
          and is_on_track(board, game, turns, home)
          and (game != :same or has_no_new_way_back(old board, board, home))
          and if board.scan() == home and board.has_settled() {
            is_mended(board, game, turns, home)
          }
      }
    }

    proof between_bits(scan.squares, home, home, home)
    game = mend_once(edit board, game, turns, scan, proof_only(home))
  }

  game
}

// How things stand once the board has settled as it was before the bump.
spec fn is_mended(board: Board, game: Game, turns: Turns, home: Squares) -> Bool {
  match game {
    // A real move that was taken back on the way has been made again.
    :same => board.position() == home and not board.is_disturbed()

    // Or the board is asking about it, with no need to act out a capture again.
    :one_back => board.asked_about() == home
      and board.answering_tap() == 0
      and 0 <= turns.last < turns.earlier.size
      and board.fits(turns.earlier[turns.last])

    // A move that the bump made only stands in the cases that README.md lists.
    :one_ahead => not has_landing(board.position(), home)
      or turns.later.any(move => move.explains(board.position(), home))

    :lost => false
  }
}

// Take-backs are on, no question is open, no answered move can be taken back, and the board and the
// caller agree on the last move.
spec fn is_in_play(board: Board, turns: Turns) -> Bool {
  board.allows_take_back()
    and board.asked_about() is none
    and board.answered() is none
    and remembers_last_move(board, turns)
}

spec fn remembers_last_move(board: Board, turns: Turns) -> Bool {
  if board.previous() is some(previous) { is_last_move(turns, previous, board.position()) }
}

spec fn is_last_move(turns: Turns, previous: Squares, home: Squares) -> Bool {
  0 <= turns.last < turns.earlier.size and turns.earlier[turns.last].after(previous) == home
}

// The rest of this file is the proof.

spec fn has_no_new_way_back(before: Board, board: Board, home: Squares) -> Bool {
  board.previous() is none
    or board.scan() == home
    or (board.previous() == before.previous() and board.interrupted() == before.interrupted())
}

spec fn is_on_track(board: Board, game: Game, turns: Turns, home: Squares) -> Bool {
  board.allows_take_back()
    and board.answered() is none
    and is_untapped(board, home)
    and match game {
      :same => board.position() == home and remembers_last_move(board, turns)
      :one_back => is_away(board, home)
        and board.undone() == home
        and board.previous() is none
        and is_last_move(turns, board.position(), home)
      :one_ahead => is_away(board, home) and board.undone() is none and board.previous() == home
      :lost => false
    }
}

// A board that's only being put right never comes back to one that was asked about.
spec fn is_untapped(board: Board, home: Squares) -> Bool {
  if board.asked_about() is some(asked) {
    is_between(board.scan(), asked, home) and (board.answering_tap() == 0 or board.scan() != asked)
  }
}

// While the game is away from home, a question only blinks pieces that are where they belong. So
// taking the others off isn't mistaken for the start of a tap.
spec fn is_away(board: Board, home: Squares) -> Bool {
  board.position() != home
    and is_between(board.scan(), board.position(), home)
    and (board.lifted() & (home | board.scan())) == 0
    and if board.asked_about() is some(asked) {
      (board.taps() & ~home) == 0 and (asked == home or (board.question_lifted() & asked) == 0)
    }
}

spec fn may_scan(board: Board, game: Game, turns: Turns, home: Squares, scan: Squares) -> Bool {
  if game == :same and may_give_back(board, scan) { return false }
  (game == :same and board.position() == home and is_in_play(board, turns))
    or (is_on_track(board, game, turns, home)
      and is_between(scan, board.scan(), home)
      and if board.dozes_through(home) { is_mended(board, game, turns, home) })
}

fn mend_once(
  edit board: Board,
  game: Game,
  turns: Turns,
  scan: Scan,
  home: ProofOnly<Squares>,
) -> Game {
  spec before = old board

  claim if succeeds and may_scan(before, game, turns, home, scan.squares) {
    board.scan() == scan.squares
      and is_on_track(board, result, turns, home)
      and (result != :same
        or ((game == :same or board.previous() is none or scan.squares == home)
          and has_no_new_way_back(before, board, home)))
      and if scan.squares == home and board.has_settled() { is_mended(board, result, turns, home) }
  }

  event = scan_once(edit board, scan.squares, scan.elapsed, game.table(turns))
  proof stays_on_track(before, board, event, game, turns, home)
  game.after(event, turns)
}

proof fn stays_on_track(
  before: Board,
  board: Board,
  event: Event?,
  game: Game,
  turns: Turns,
  home: Squares,
) {
  spec scan = board.scan()
  spec position = before.position()
  spec applies =
    is_step(before, board, event, game.table(turns)) and may_scan(before, game, turns, home, scan)
  spec next = game.after(event, turns)

  claim if applies { is_on_track(board, next, turns, home) }
  claim if applies and scan == home and board.has_settled() { is_mended(board, next, turns, home) }

  between_bits(scan, before.scan(), position, home)
  between_bits(scan, before.scan(), before.asked_about() else 0, home)
  between_bits(scan, scan, scan, home)
  lifted_bits(scan, before.scan(), position, home, before.lifted())
  taps_bits(scan, position, home, board.taps(), board.question_lifted())
  tapped_bits(scan, before.asked_about() else 0, home, before.taps())
  kept_bits(scan, before.lifted(), before.question_lifted(), position, home)
}

// Each scan is between the one before it and `home`. These say what follows from that, bit by bit.

proof fn between_bits(next: Squares, scan: Squares, start: Squares, home: Squares) {
  claim if is_between(scan, start, home) and is_between(next, scan, home) {
    is_between(next, start, home)
      and (next != start or scan == start)
      and (start != home or next == home)
  } by bits

  claim is_between(next, next, home) and (0 & (home | next)) == 0 by bits
}

proof fn lifted_bits(next: Squares, scan: Squares, start: Squares, home: Squares, lifted: Squares) {
  claim if is_between(scan, start, home)
      and is_between(next, scan, home)
      and (lifted & (home | scan)) == 0 {
    (lifted & (home | next)) == 0 and ((lifted | (start & ~next)) & (home | next)) == 0
  } by bits
}

proof fn kept_bits(scan: Squares, lifted: Squares, kept: Squares, start: Squares, home: Squares) {
  claim if (lifted & (home | scan)) == 0 {
    ((lifted | (start & ~scan)) & scan) == 0
      and ((kept & scan) != 0 or ((lifted | (start & ~scan) | kept) & scan) == 0)
  } by bits
}

proof fn taps_bits(scan: Squares, start: Squares, home: Squares, taps: Squares, lifted: Squares) {
  claim if (taps & ~scan) == 0
      and (taps & start & ~lifted) == 0
      and is_between(scan, start, home)
      and (scan == home or (lifted & scan) == 0) {
    (taps & ~home) == 0
  } by bits
}

proof fn tapped_bits(scan: Squares, asked: Squares, home: Squares, taps: Squares) {
  claim if is_between(scan, asked, home) and (taps & ~home) == 0 and (taps & ~asked) == 0 {
    ((scan ^ asked) & taps) == 0
  } by bits
}
