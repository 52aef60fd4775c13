// What `Referee.look` claims. Each function is about a look that has turned `before` into this
// Referee, and returned any `event`. None of this is compiled.
part of referee

spec fn Referee.accepts_only_if_sure(
  self,
  before: Referee,
  event: Event?,
  table: [Move],
  replies: [Move],
  board: Squares,
) -> Bool {
  some(:accepted(index)) = event else return true
  if not (0 <= index < table.size and table[index].after(before.position) == @position) {
    return false
  }

  // A move is accepted by a tap, or because it's the only one that explains the board.
  if @position == board {
    if before.question?.board == board { return before.is_picked(table, board, index) }
    return before.is_only_move(table, board, index)
      and not before.was_asked(replies, board)
      and not before.is_like_reply(table, replies, board)
  }

  // A reply that could be something else has to be tapped.
  pending = before.pending else return true
  pending.is_end_of_tap(board)
    or (@question is none
      and pending.is_answered_by(replies, board)
      and before.asked.board != board
      and not before.doubts_reply(table, pending, board)
      and @ended?.is_waking_tap != true)
}

spec fn Referee.always_responds(
  self,
  before: Referee,
  event: Event?,
  table: [Move],
  replies: [Move],
  board: Squares,
  is_settled: Bool,
) -> Bool {
  if not before.decides(board, is_settled) { return true }
  is_accepted = event is some(:accepted(_))
  if before.has_tapped_move(table, board) and not (is_accepted and @position == board) {
    return false
  }

  if before.taps_reply(table, replies, board) { return true }

  is_like_reply = before.is_like_reply(table, replies, board)
  is_plain = before.has_plain_move(table, board) and not before.was_asked(replies, board)
  @has_responded(before, event, table, board, is_like_reply)
    and (if is_plain and not is_like_reply { is_accepted and @position == board })
    and (if is_plain and is_like_reply { @keeps_pending(before, board) })
    and if before.follows(table, replies)
        and before.question_after(board) is none
        and not before.is_for_mover(table, replies, board)
        and before.pending is some(pending)
        and before.asked.board != board
        and pending.is_answered_by(replies, board) {
          @has_responded_to_reply(before, is_accepted, table, pending, board)
        }
}

// The game changes to what the board shows, unless a reply has been made or put back, or a question
// has been given back.
spec fn Referee.changes_turn_with_event(
  self,
  before: Referee,
  event: Event?,
  table: [Move],
  replies: [Move],
  board: Squares,
  is_settled: Bool,
) -> Bool {
  if before.puts_reply_back(board, is_settled) and before.answered is some(answered) {
    event == :taken_back and @has_taken_back_answered_move(answered)
  } else if event is some(:accepted(index)) and @position != board {
    before.follows(table, replies)
      and before.question_after(board) is none
      and before.pending is some(pending)
      and table.get(index) == pending.move
      and @has_answered(before, pending, board)
  } else if changes_game(event) {
    @begins_turn(before, event, board)
  } else {
    @keeps_turn(before, event, board) and @answered == before.answered_after(board)
  }
}

// Whether the right move is pending, once the mover has been asked about the board.
spec fn Referee.picks_the_pending_move(
  self,
  before: Referee,
  table: [Move],
  replies: [Move],
  board: Squares,
) -> Bool {
  if before.is_like_reply(table, replies, board) and before.would_ask_aside(table, replies, board) {
    @keeps_pending(before, board) and @has_asked_aside(board) and @prompt.kind == :confirm
  } else {
    @has_judged(before, table, board)
  }
}

spec fn Referee.follows_taps(
  self,
  before: Referee,
  event: Event?,
  table: [Move],
  replies: [Move],
  board: Squares,
  is_settled: Bool,
) -> Bool {
  earlier = before.pending?.question
  shows_open_question = if is_settled and @prompt.kind is :confirm | :choose {
    @question is not none or @pending?.question is not none or changes_game(event)
  }

  // A reply is only asked about while it's being followed, and not until the board has settled.
  // Only a tap on that same question is carried over from the last look.
  follows_reply_question = if @pending?.question is some(asked) {
    before.follows(table, replies)
      and (is_settled or earlier is not none)
      and (asked.tapped == 0
        or (earlier is some(kept) and kept.after(board, before.touched_while) == asked))
  }

  follows_ended_question = if not changes_game(event)
      or (event != :taken_back and @position != board) {
    @ended == before.ended_after(board)
      or (is_settled
        and before.taps_reply(table, replies, board)
        and earlier is some(asked)
        and asked.board != board
        and @ended == asked.lift(board ^ asked.board, before.touched_while).ended_on(board))
  }

  (before.puts_reply_back(board, is_settled) or @follows_question(before, event, board, is_settled))
    and shows_open_question
    and follows_reply_question
    and follows_ended_question
}

spec fn Referee.remembers_what_was_asked(
  self,
  before: Referee,
  event: Event?,
  table: [Move],
  replies: [Move],
  board: Squares,
  is_settled: Bool,
) -> Bool {
  if changes_game(event) { return true }
  may_lapse = before.follows(table, replies) and not before.is_like_reply(table, replies, board)
  has_asked = before.decides(board, is_settled) and @question is not none
  @keeps_last_asked(before, board, is_settled, may_lapse)
    and if board != before.position and not has_asked { @keeps_pending(before, board) }
}

// Only a board that nothing explains is out of order.
spec fn Referee.repairs_the_unexplained(
  self,
  before: Referee,
  event: Event?,
  table: [Move],
  replies: [Move],
  board: Squares,
  is_settled: Bool,
) -> Bool {
  home = if before.follows(table, replies) and @pending is not none {
    @asked.board
  } else {
    @position
  }

  if @is_repairing() and @prompt != repair_prompt(board, home) { return false }

  if before.is_explained(table, board) and not before.puts_reply_back(board, is_settled) {
    event != :taken_back and (before.is_disturbed or not @is_disturbed)
  } else if before.decides(board, is_settled)
      and not before.taps_reply(table, replies, board)
      and not before.is_way_back(board) {
    @is_repairing() or before.is_like_reply(table, replies, board)
  }
}

spec fn Referee.comes_to_rest(
  self,
  before: Referee,
  event: Event?,
  table: [Move],
  replies: [Move],
  board: Squares,
  is_settled: Bool,
) -> Bool {
  if changes_game(event) { return not before.is_at_rest(table, replies, board) }
  if is_settled and not before.is_more_than_a_tap(table, board) {
    @is_at_rest(table, replies, board)
  }
}

// The rest of this file is the proof. The claims go by the Referee as it was before `notice`, and
// the code by the `noticed` one, so these say that they agree.

proof fn same_for_opponent(
  before: Referee,
  noticed: Referee,
  table: [Move],
  replies: [Move],
  pending: Pending,
  board: Squares,
  is_settled: Bool,
) {
  spec is_resting = before.is_at_rest(table, replies, board)

  require noticed.has_noticed(before, board) and noticed.pending == pending
  require noticed.follows(table, replies)
  require noticed.is_for_opponent(table, replies, pending, board, is_settled)

  claim noticed.may_be_reply(table, replies, board) == before.is_like_reply(table, replies, board)
  claim noticed.is_for_mover(table, replies, board) == before.is_for_mover(table, replies, board)
  claim if board == pending.board { not pending.is_answered_by(replies, board) }
  claim if before.asked.board != board and before.pending is some(earlier) {
    earlier.is_answered_by(replies, board) == pending.is_answered_by(replies, board)
  }

  claim if is_resting and before.question is none { before.rests_on(table, replies, board) }
  claim if is_resting and before.question is none { noticed.rests_on(table, replies, board) }
  claim if is_resting and before.question is not none {
    before.asked.board == board and pending.question is none
  }
}

proof fn same_for_mover(
  before: Referee,
  noticed: Referee,
  now: Referee,
  table: [Move],
  replies: [Move],
  board: Squares,
  is_settled: Bool,
) {
  spec decides = before.decides(board, is_settled)
  spec follows = before.follows(table, replies)
  spec was_asked = before.was_asked(replies, board)
  spec is_resting = before.is_at_rest(table, replies, board)

  require noticed.has_noticed(before, board)
  require identical(now, Referee { ..noticed, pending: now.pending })
  require now.pending == noticed.pending.map(move => Pending { ..move, question: none })
  require if noticed.follows(table, replies) and noticed.pending is some(pending) {
    not noticed.is_for_opponent(table, replies, pending, board, is_settled)
  }

  claim now.is_like_reply(table, replies, board) == before.is_like_reply(table, replies, board)
  claim noticed.is_for_mover(table, replies, board) == before.is_for_mover(table, replies, board)
  claim now.question_after(board) == before.question_after(board)
  claim now.is_more_than_a_tap(table, board) == before.is_more_than_a_tap(table, board)
  claim now.has_plain_move(table, board) == before.has_plain_move(table, board)
  claim now.has_asked_aside(board) == before.has_asked_aside(board)
  claim if decides { now.was_asked(replies, board) == was_asked }
  claim if decides {
    now.would_ask_aside(table, replies, board) == before.would_ask_aside(table, replies, board)
  }

  claim if decides and follows { before.is_for_mover(table, replies, board) }
  claim if is_resting and decides { now.is_mover_at_rest(table, board) }
  claim now.decides(board, is_settled) == decides and now.keeps_pending(before, board)
  claim now.evidence(board) == before.evidence(board)
}
