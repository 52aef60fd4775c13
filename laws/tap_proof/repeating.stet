// A question that's repeated is about the same moves, and its piece blinks again.
part of proved

// The move that the square picks still fits once the question has ended, and no other has begun to.
proof fn fits_afresh(before: Board, board: Board, table: [Move], asked: Squares, square: Squares) {
  spec position = before.position()
  spec seen = Evidence { position, board: asked, lifted: before.question_lifted() }
  spec afresh = evidence(board, asked)
  spec applies = awaits_tap(before, table, asked, square)
    and seen.has_taps(table, before.taps())
    and remembers_evidence(before, asked)
    and is_lifting(before, board, table, asked, square)
    and board.asked_about() != asked

  claim if applies {
    every move in table { afresh.fits(move) == seen.fits(move) }
  }

  claim if applies {
    afresh.landing_on(table, square) == 1 and (square & asked) == square
  }

  claim if applies and square == asked ^ position { lands_alone(afresh, table, square) }

  tap_bits(position, before.lifted(), before.question_lifted(), asked, square)
  afresh_bits(position, before.lifted(), asked, square, before.taps())
  new_piece_is_alone(seen, table, before.taps(), square)
  prove if applies and asked ^ square != position { afresh == seen }
  prove if applies and asked ^ square == position { lands_alone(seen, table, square) }
  prove if applies and asked ^ square == position {
    every move in table { afresh.fits(move) == seen.fits(move) }
  } by {
    evidence_is_idle(seen, afresh, table, square)
  }
}

spec fn lands_alone(seen: Evidence, table: [Move], square: Squares) -> Bool {
  every move in table {
    if seen.fits(move) { move.to == square }
  }
}

// A new piece only blinks if its move lands nowhere else.
proof fn new_piece_is_alone(seen: Evidence, table: [Move], taps: Squares, square: Squares) {
  spec applies = square.is_power_of_two()
    and square == seen.board ^ seen.position
    and (square & seen.board) == square
    and (taps & square) != 0
    and seen.has_taps(table, taps)

  claim if applies { lands_alone(seen, table, square) }

  prove if applies {
    seen.landing_on(table, square) == 1 and (taps & ~square) == 0
  }

  prove every move in table {
    if applies and seen.fits(move) { (square & move.to) == square }
  } by {
    new_piece_bits(move, seen.position, square)
  }

  prove if applies { table.count(move => seen.fits(move)) == 1 }
  prove every move in table {
    if applies and seen.fits(move) { move.to == square }
  } by {
    spec other = lowest(move.to & ~square)
    other_bits(move.to, square, taps)
    prove seen.landing_on(table, other) <= table.count(each => seen.fits(each))
    prove if move.to != square { seen.landing_on(table, other) == 1 }
  }
}

// Such a move needs no square to have been seen empty.
proof fn evidence_is_idle(seen: Evidence, afresh: Evidence, table: [Move], square: Squares) {
  claim if afresh == Evidence { ..seen, lifted: afresh.lifted }
      and (afresh.lifted & ~seen.lifted) == 0
      and (square & seen.position) == 0
      and lands_alone(seen, table, square) {
    every move in table { afresh.fits(move) == seen.fits(move) }
  }
}

proof fn blinks_again(seen: Evidence, table: [Move], taps: Squares, square: Squares) {
  spec other = lowest(taps & ~square)

  claim if square.is_power_of_two()
      and seen.has_taps(table, taps)
      and seen.landing_on(table, square) == 1
      and (square != seen.board ^ seen.position or lands_alone(seen, table, square)) {
    (taps & square) != 0
  }

  other_bits(taps, square, taps)
  prove if lands_alone(seen, table, square) and (taps & ~square) != 0 {
    seen.landing_on(table, other) == 0
  }
}
