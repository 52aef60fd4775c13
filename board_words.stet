// The words that claims use for a Board's private state. They're never compiled, and aren't offered
// to callers.
part of patientboard

// The settings and the scans.

internal spec fn Board.settings(self) -> Settings {
  Settings {
    notice_time: @notice_time,
    settle_time: @sensor.settle_time,
    allows_take_back: @referee.allows_take_back,
    doze_time: @doze.doze_time,
  }
}

internal spec fn Board.settle_time(self) -> Span { @sensor.settle_time }

internal spec fn Board.allows_take_back(self) -> Bool { @referee.allows_take_back }

internal spec fn Board.scan(self) -> Squares { @sensor.scan }

internal spec fn Board.still_for(self) -> Span { @sensor.still_for }

internal spec fn Board.has_noticed(self) -> Bool { @sensor.still_for >= @notice_time }

internal spec fn Board.has_settled(self) -> Bool { @sensor.still_for >= @sensor.settle_time }

// Wobbles.

// The squares that have changed since the board was last settled.
internal spec fn Board.restless(self) -> Squares { @sensor.restless() }

internal spec fn Board.has_unrest(
  self,
  squares: Squares,
  time: Duration,
  seconds: Int,
  is_counted: Bool,
) -> Bool {
  @sensor.has_unrest(squares, time, seconds, is_counted)
}

internal spec fn Board.fewest_changes(self, square: Squares) -> Int {
  @sensor.fewest_changes(square)
}

internal spec fn Board.most_busy_seconds(self) -> Int { @sensor.most_busy_seconds() }

internal spec fn Board.rhythm(self) -> Rhythm { @rhythm }

// What the players are shown.

// The prompt, unless a wobble hides it.
internal spec fn Board.referee_prompt(self) -> Prompt { @referee.prompt }

internal spec fn Board.is_repairing(self) -> Bool { @referee.is_repairing() }

// The pieces to tap in any open question, whether it's about a move or a reply.
internal spec fn Board.blinking(self) -> Squares {
  if @asked_about() is none { @reply_taps() } else { @taps() }
}

internal spec fn Board.blink_time(self) -> Duration { @cues.blink_time }

// The lights of the last report, and how much longer they have to stay as they are.
internal spec fn Board.lights(self) -> Squares { @cues.lights }

internal spec fn Board.hold_left(self) -> Duration { @cues.hold_left }

// The turn, and what has been seen of it.

// Whether nothing has been lifted, asked or taken back in this turn.
internal spec fn Board.is_new_turn(self) -> Bool {
  @lifted() == 0 and @asked_about() is none and @undone() is none
}

internal spec fn Board.is_disturbed(self) -> Bool { @referee.is_disturbed }

// The position's squares that have been seen empty since the board last showed the position.
internal spec fn Board.lifted(self) -> Squares { @referee.lifted }

// Those squares, with the ones that this scan shows empty.
internal spec fn Board.seen_empty(self, scan: Squares) -> Squares {
  @lifted() | (@position() & ~scan)
}

// The squares that would count as lifted, if the board settled on this scan.
internal spec fn Board.lifted_for(self, scan: Squares) -> Squares {
  @referee.evidence_after(scan).lifted
}

// Whether the move would fit, if the board settled on this scan.
internal spec fn Board.would_fit(self, move: Move, scan: Squares) -> Bool {
  @referee.evidence_after(scan).fits(move)
}

// The board of the latest question, open or not, about a move or a reply. It's the position if that
// has shown since.
internal spec fn Board.last_asked(self) -> Squares { @referee.asked.board }

// Whether there's nothing more to make of the latest scan.
internal spec fn Board.is_at_rest(self, table: [Move], replies: [Move]) -> Bool {
  @has_settled() and @referee.is_at_rest(table, replies, @scan())
}

// The ways back.

// The position that putting the pieces back would return to.
internal spec fn Board.previous(self) -> Squares? { @referee.previous }

// The board that the turn's move had left, if that move was taken back.
internal spec fn Board.undone(self) -> Squares? { @referee.undone }

// The board that had last been asked about when a move was accepted unasked. That's the last move,
// or the one that was taken back.
internal spec fn Board.interrupted(self) -> Squares? { @referee.interrupted?.asked.board }

// The open question to the mover.

// The board that the open question is about.
internal spec fn Board.asked_about(self) -> Squares? { @referee.question?.board }

// The pieces that can be tapped to answer it.
internal spec fn Board.taps(self) -> Squares { @referee.question?.taps else 0 }

// The squares that counted as lifted when the open question was asked.
internal spec fn Board.question_lifted(self) -> Squares { @referee.question?.lifted else 0 }

// The squares that have only been seen empty since then, with this scan.
internal spec fn Board.newly_seen_empty(self, scan: Squares) -> Squares {
  @seen_empty(scan) & ~@question_lifted()
}

// The square whose piece has been lifted, even if that tap only wakes the board.
internal spec fn Board.any_tap(self) -> Squares { @referee.question?.tapped else 0 }

// The same square, but only if the board was awake, so that the tap answers the question.
internal spec fn Board.answering_tap(self) -> Squares { @referee.question?.answering_tap() else 0 }

// How alert the board was as that tap began.
internal spec fn Board.tapped_while(self) -> Alertness {
  @referee.question?.tapped_while else :awake
}

// Whether the open question is being asked again because a slow tap ended it.
internal spec fn Board.is_repeat(self) -> Bool { @referee.question?.is_repeat == true }

// The board of a question that a slow tap has just ended, and the piece that's yet to be put back.
internal spec fn Board.ended_about(self) -> Squares? { @referee.ended?.board }

internal spec fn Board.missing(self) -> Squares { @referee.ended?.missing else 0 }

// The pending move and its replies.

// The board that the pending move leaves, and its squares that count as lifted for the replies.
internal spec fn Board.pending_board(self) -> Squares? { @referee.pending?.board }

internal spec fn Board.reply_lifted(self) -> Squares { @referee.pending?.lifted else 0 }

// Those squares, with the ones that this scan shows empty.
internal spec fn Board.reply_seen_empty(self, scan: Squares) -> Squares {
  @reply_lifted() | ((@pending_board() else 0) & ~scan)
}

// These are like `asked_about`, `taps` and `answering_tap`, for the open question about a reply.
internal spec fn Board.reply_asked_about(self) -> Squares? { @referee.pending?.question?.board }

internal spec fn Board.reply_taps(self) -> Squares { @referee.pending?.question?.taps else 0 }

internal spec fn Board.reply_answering_tap(self) -> Squares {
  @referee.pending?.question?.answering_tap() else 0
}

// The answered move.

// The board of the move that a reply accepted, while that can still be taken back.
internal spec fn Board.answered(self) -> Squares? {
  move = try @referee.answered
  if move.is_taken_back { none } else { move.board }
}

internal spec fn Board.shows_answered_move(self, scan: Squares) -> Bool {
  scan == @position() and @answered() == scan
}

// The position that the answered move was made in.
internal spec fn Board.answered_from(self) -> Squares? { @referee.answered?.position }

// The answered move's board, if it has been taken back since the board last showed the position.
internal spec fn Board.answered_but_taken_back(self) -> Squares? {
  @referee.answered_but_taken_back()?.board
}

// That board, if a bump may have taken the move back with a reply that left this scan.
internal spec fn Board.bumped_from(self, scan: Squares) -> Squares? {
  @referee.bumped_from(scan)?.board
}

// Whether the scan is that board, or on the way from there to such a reply.
internal spec fn Board.is_retracing(self, scan: Squares) -> Bool { @referee.is_retracing(scan) }

// Dozing.

internal spec fn Board.alertness(self) -> Alertness { @doze.alertness }

internal spec fn Board.is_dozing(self) -> Bool { @doze.is_dozing() }

// The time that counts toward dozing, or none if the count begins at the next scan.
internal spec fn Board.idle_for(self) -> Span? { @doze.idle_for }

// Whether the scan leaves a dozing board as it is, and so isn't looked at.
internal spec fn Board.dozes_through(self, scan: Squares) -> Bool {
  @is_dozing() and scan == @scan()
}

// How alert the board was when it changed to this scan, or would be if it did so next.
internal spec fn Board.touched_while(self, scan: Squares) -> Alertness {
  if scan == @scan() { @doze.touched_while } else { @doze.alertness }
}

internal spec fn Board.is_slow_waking_tap(self, scan: Squares) -> Bool {
  @referee.is_slow_waking_tap(scan)
}

// Whether there's no trace of a doze.
internal spec fn Board.is_wide_awake(self) -> Bool {
  @doze.alertness == :awake and @doze.touched_while == :awake and @referee.is_wide_awake()
}

// Whether the game, the prompt, any question and all that has been seen are the same.
internal spec fn Board.has_same_play(self, other: Board) -> Bool {
  identical(@referee, other.referee)
}
