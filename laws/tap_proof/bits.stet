// The facts about bitboards that the proofs about taps need.
part of proved

// Lifting a piece adds no evidence if its square has been seen empty already.
proof fn tap_bits(
  position: Squares,
  lifted: Squares,
  kept: Squares,
  asked: Squares,
  square: Squares,
) {
  spec held = asked ^ square
  spec missing = position & ~asked

  claim held ^ asked == square and (held == asked) == (square == 0) by bits
  claim if (lifted & ~position) == 0 { (lifted | (position & ~held)) & ~position == 0 } by bits
  claim if lifted | missing | kept == kept and (square & position & ~kept) == 0 {
    lifted | (position & ~held) | missing | kept == kept
      and 0 | missing | kept == kept
      and lifted | missing | missing | kept == kept
      and (lifted | (position & ~held)) & ~kept == 0
  } by bits
}

// The evidence that a question is asked on already has all that the referee has seen.
proof fn evidence_bits(missing: Squares, lifted: Squares, kept: Squares) {
  spec seen = lifted | missing

  claim seen | missing | seen == seen and seen | missing | (seen | kept) == seen | kept by bits
}

proof fn repeat_bits(lifted: Squares, missing: Squares) {
  claim lifted | missing | missing == lifted | missing by bits
}

proof fn stage_bits(move: Move, position: Squares, square: Squares) {
  spec held = move.after(position) ^ square

  claim if move.is_playable(position) and square != 0 and (square & move.to) == square {
    move.is_stage(position, held) and held != move.after(position)
  } by bits
}

proof fn return_bits(asked: Squares, square: Squares, taps: Squares) {
  spec held = asked ^ square

  claim if (square & asked) == square and (taps & ~held) == 0 {
    ((asked ^ held) & taps) == 0
  } by bits

  claim if (square & asked) == square { ((held ^ asked) & held) == 0 } by bits
  claim (held == asked) == (square == 0) and asked ^ asked == 0 by bits
}

proof fn afresh_bits(
  position: Squares,
  lifted: Squares,
  asked: Squares,
  square: Squares,
  taps: Squares,
) {
  spec missing = position & ~asked

  claim if square.is_power_of_two() and (taps & square) != 0 and (taps & ~asked) == 0 {
    (square & asked) == square
  } by bits

  claim (asked ^ square == position) == (square == asked ^ position) by bits
  claim if asked ^ square == position and (square & asked) == square {
    missing == 0 and (square & position) == 0
  } by bits

  claim if lifted | missing | lifted == lifted and (square & position & ~lifted) == 0 {
    lifted | missing == lifted and lifted | (position & ~(asked ^ square)) | missing == lifted
  } by bits
}

proof fn new_piece_bits(move: Move, position: Squares, square: Squares) {
  spec board = move.after(position)

  claim if square == board ^ position and (square & board) == square {
    (square & move.to) == square
  } by bits
}

spec fn lowest(squares: Squares) -> Squares { squares & (~squares +% 1) }

proof fn other_bits(squares: Squares, square: Squares, taps: Squares) {
  spec other = lowest(squares & ~square)

  claim if (squares & ~square) != 0 {
    other.is_power_of_two()
      and (other & squares) == other
      and (squares & other) != 0
      and (other & square) != other
      and ((taps & other) == 0 or (taps & ~square) != 0)
  } by bits

  claim if (squares & ~square) == 0 and (square & squares) == square { squares == square } by bits
}
