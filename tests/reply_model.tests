// Adds replies to the plain version. A reply is followed by a second Model, and an answered move
// keeps a whole copy of the first.
import patientboard { Board, Event, Move, Squares }
import random
import ./model {
  Found, Model, Pieces, Sleep, captured_landings, is_on_the_way, is_stage_of, result_of, set_of,
}
import ./world { Tapper, World, next_board }

data Waiting { move: Move, opponent: Model, last_asked: Pieces }

data Remembered {
  landings: Pieces,
  board: Pieces,
  mover: Model,
  // How many moves have been accepted since, less those that were taken back.
  later_moves: Int = 0,
  // What an accepted reply left, and the pieces of its own that it stood on occupied squares.
  // It's forgotten if one of those is lifted to put it back.
  after_reply: Pieces? = none,
  capturers: Pieces = Set(),
}

data Turns {
  mover: Model,
  pending: Waiting? = none,
  answered: Remembered? = none,
  reopened: Remembered? = none,
  // What was pending when the last move was accepted.
  interrupted: Waiting? = none,
}

fn was_seen_empty(model: Model, square: Int) -> Bool {
  model.scans.any(scan => not scan.has(square))
}

fn has_stage(table: [Move], model: Model, board: Pieces) -> Bool {
  table.any(move => is_stage_of(move, model.position, board))
}

fn Turns.glimpse(edit self, scan: Pieces, found: Found) {
  @mover.scans.push(scan)
  @mover.found = found
  if edit @pending is some(pending) {
    pending.opponent.scans.push(scan)
    pending.opponent.found = found
  }

  if edit @answered is some(answered) { answered.mover.scans.push(scan) }
}

fn Turns.look(edit self, table: [Move], given: [Move], board: Pieces, is_settled: Bool) -> Event? {
  @mover.must_ask = @reopened is some(move)
    and (move.board == board or is_on_the_way(board, move.board, move.after_reply))
  @mover.may_be_reply = false
  var pending = copy (@pending else return @look_as_before(table, board, is_settled))
  start = pending.opponent.position
  replies = given.filter(reply => reply.to != 0 and not result_of(reply, start).has_all(start))
  pending.notice(board)
  @pending = pending
  if replies.is_empty() { return @look_as_before(table, board, is_settled) }

  if board == start { @mover.must_ask = true }
  @mover.may_be_reply = table.has(pending.move) and has_stage(replies, pending.opponent, board)
  @mover.follow_question(board)
  is_take_back = @mover.looks_like_take_back(board)
    and not has_stage(table, @mover, board)
    and not @mover.may_be_reply
  is_movers = is_settled and (is_take_back or not @mover.fitting(table, board).is_empty())
  is_lifted = pending.opponent.since_question.first() is some(asked) and asked != board
  is_tapped = is_settled and not is_lifted and @is_tapped(pending.opponent, replies, board)
  if board == @mover.position
      or (@mover.since_question.first() is some(asked) and (asked != board or not is_settled))
      or not table.has(pending.move)
      or (is_movers and not is_lifted and not is_tapped) {
    return @look_as_before(table, board, is_settled)
  }

  @mover.since_question.clear()
  if @mover.since_ending.last() is some(last) and last != board { @mover.since_ending.push(board) }
  if is_tapped { return @answer(table, pending) }
  if is_settled and not is_movers and pending.opponent.ends_question(replies, board) {
    @mover.since_ending = [pending.last_asked, board]
    @mover.ending_found = pending.opponent.tap_found
    pending.opponent.since_question.clear()
  } else if is_lifted or (not is_settled and not pending.opponent.since_question.is_empty()) {
    return none
  }

  @look_at_reply(table, replies, pending, board, is_settled)
}

fn Waiting.reply_asked(self) -> Pieces? {
  if @last_asked == @opponent.position { none } else { @last_asked }
}

// Returns the move as it's pending again, once a bump's move has been put back to this board.
fn Waiting.taken_up(self, board: Pieces) -> Waiting {
  scans = @opponent.scans_when_asked + [board]
  opponent = Model {
    position: @opponent.position,
    previous: @opponent.previous,
    scans,
    scans_when_asked: if board == @opponent.position { [] } else { scans },
    is_disturbed: false,
  }

  Waiting { ..self, opponent }
}

// Returns the move as it stays pending, while another of the mover's moves is asked about.
fn Waiting.waiting_on(self, board: Pieces) -> Waiting {
  opponent = Model {
    ..@opponent,
    since_question: [],
    scans_when_asked: @opponent.scans,
    is_disturbed: false,
  }

  Waiting { ..self, opponent, last_asked: board }
}

fn Waiting.notice(edit self, board: Pieces) {
  if board == @opponent.position { @opponent.scans.clear() }
  @opponent.follow_question(board)
  if @opponent.is_disturbed and board == @last_asked {
    @opponent.is_disturbed = false
    @opponent.scans.extend(@opponent.scans_when_asked)
  }
}

// Returns the opponent's side, with any captures that a bump undid counted as seen.
fn Turns.recalling(self, take opponent: Model, board: Pieces) -> Model {
  if @reopened is some(move) and move.board == opponent.position and move.after_reply == board {
    opponent.scans.push(board.difference(move.capturers))
  }

  opponent
}

fn Turns.is_tapped(self, opponent: Model, replies: [Move], board: Pieces) -> Bool {
  held = opponent.since_question.last_where(seen => seen != board) else return false
  fitting = @recalling(opponent, board).fitting(replies, board)
  fitting.count(index => set_of(replies[index].to).has_all(board.difference(held))) == 1
}

fn Turns.look_at_reply(
  edit self,
  table: [Move],
  replies: [Move],
  take pending: Waiting,
  board: Pieces,
  is_settled: Bool,
) -> Event? {
  var opponent = @recalling(pending.opponent, board)
  is_pause = has_stage(table, @mover, board)
  fitting = opponent.fitting(replies, board)
  if is_settled and not fitting.is_empty() {
    is_doubtful = is_pause
      or @mover.is_going_back(board)
      or opponent.is_going_back(board)
      or board == pending.last_asked
      or @mover.is_in_waking_tap()
      or fitting != pending.opponent.fitting(replies, board)
    if not is_doubtful { return @answer(table, pending) }

    opponent.since_ending = @mover.since_ending
    opponent.ask(replies, board)
    taps = opponent.taps.filter(square => board.difference(Set.of([square])) != @mover.position)
    @mover.show(opponent.kind, taps, opponent.place.union(opponent.taps.difference(taps)))
    pending.opponent = Model {
      ..opponent,
      taps,
      scans: pending.opponent.scans,
      is_disturbed: false,
    }

    @pending = Waiting { ..pending, last_asked: board }
    return none
  }

  is_stage = has_stage(replies, opponent, board)
  (lift, place) = if is_pause {
    @mover.ways_on(table, board)
  } else {
    opponent.ways_on(replies, board)
  }

  pending.opponent.since_question.clear()
  if is_settled and not is_pause and not is_stage {
    @mover.is_disturbed = true
    pending.opponent.is_disturbed = true
  }

  // A repair can't end at a reply that has left its table.
  if board == pending.last_asked and not is_pause and not is_stage {
    pending.last_asked = opponent.position
    pending.opponent.scans_when_asked.clear()
    if @mover.kind == :repair { pending.opponent.is_disturbed = true }
  }

  if pending.opponent.is_disturbed {
    @mover.show(:repair, board.difference(pending.last_asked), pending.last_asked.difference(board))
  } else if is_pause or is_stage {
    @mover.show(:moving, lift, place)
  }

  @pending = pending
  none
}

fn Turns.answer(edit self, table: [Move], pending: Waiting) -> Event? {
  var next = Model {
    ..pending.opponent,
    since_ending: @mover.since_ending,
    ending_found: @mover.ending_found,
    last_asked: pending.reply_asked(),
    last_asked_scans: pending.opponent.scans_when_asked,
  }

  next.show(@mover.kind, @mover.lift, @mover.place)
  if next.since_question.is_empty() { next.show(:ready, Set(), Set()) }
  answered = Remembered { landings: set_of(pending.move.to), board: next.position, mover: @mover }
  self = Turns { answered, mover: next }
  :accepted(try table.find(pending.move))
}

fn Turns.look_as_before(edit self, table: [Move], board: Pieces, is_settled: Bool) -> Event? {
  @mover.reply_asked = @pending?.reply_asked()
  before = @mover
  event = @mover.look(table, board, is_settled)
  if event is some(:accepted(_) | :taken_back) {
    is_take_back = event == :taken_back
    self = Turns {
      mover: @mover,
      pending: if board == @mover.position { none } else { @interrupted?.taken_up(board) },
      answered: @remembered_after(before, board, is_take_back),
      interrupted: if is_take_back { none } else { @pending },
    }

    return event
  }

  is_asking = not @mover.since_question.is_empty()
  if board == @mover.position {
    self = Turns { mover: @mover, answered: @answered, interrupted: @interrupted }
    is_tapping = is_asking or @mover.since_ending.size == 2
    if is_settled and not is_tapping and @answered is some(move) and move.later_moves == 0 {
      self = Turns {
        mover: Model { ..move.mover, last_asked: none, last_asked_scans: [], interrupted: none },
        reopened: move,
      }

      @mover.since_ending.clear()
      @mover.show(:ready, Set(), Set())
      return :taken_back
    }
  } else if is_settled and @mover.since_question == [board] {
    is_again = before.last_asked == board and before.reply_asked == board
    if @mover.may_be_reply and @mover.kind == :confirm and (@mover.was_clear or is_again) {
      @pending = @pending?.waiting_on(board)
    } else {
      @pending = @judge(table, board)
    }
  } else if edit @pending is some(pending) {
    pending.opponent.since_question.clear()
    pending.opponent.is_disturbed = @mover.kind == :repair
  }

  event
}

fn Turns.remembered_after(self, before: Model, board: Pieces, is_take_back: Bool) -> Remembered? {
  move = try @answered
  if move.later_moves == 0 and not is_take_back {
    capturers =
      before.position.filter(square => board.has(square) and was_seen_empty(before, square))
    Remembered { ..move, later_moves: 1, after_reply: board, capturers }
  } else if move.later_moves == 1 and is_take_back {
    is_meant = move.capturers.any(square => was_seen_empty(before, square))
    Remembered {
      ..move,
      later_moves: 0,
      after_reply: if is_meant { none } else { move.after_reply },
    }
  } else {
    none
  }
}

// Takes a settled board that brought no event.
fn Turns.mend_bump(edit self, table: [Move], board: Pieces) {
  lost = @reopened else return
  is_open = not @mover.since_question.is_empty()
    or @pending?.opponent.since_question.is_empty() == false
    or @mover.since_ending.size == 2
    or (@mover.since_ending is [asked, _, put_back] and asked == put_back)
  if is_open or lost.after_reply != board or board.has_all(lost.board) { return }
  if @mover.looks_like_take_back(board) and not has_stage(table, @mover, board) { return }

  moves = table.filter(move => result_of(move, @mover.position) == lost.board)
  move = moves.first_where(each => set_of(each.to) == lost.landings) else return
  if @pending?.move == move { return }
  opponent = Model {
    position: lost.board,
    previous: @mover.position,
    scans: [board],
    scans_when_asked: [board],
    is_disturbed: @mover.kind == :repair,
  }

  @pending = Waiting { move, opponent, last_asked: board }
}

fn Turns.judge(self, table: [Move], board: Pieces) -> Waiting? {
  [index] = @mover.fitting(table, board) else return none
  move = table[index]
  for other in table.filter(each => set_of(each.from).has_any(set_of(move.from))) {
    elsewhere = captured_landings(other).difference(set_of(move.to))
    if elsewhere.any(square => was_seen_empty(@mover, square)) { return none }
  }

  opponent = Model { position: board, previous: @mover.position, is_disturbed: false }
  Waiting { move, opponent, last_asked: board }
}

fn lowest_of(squares: Pieces) -> Squares {
  if squares.keys().min() is some(square) { u64(1) << square } else { 0 }
}

const tapper = Tapper { holds: [100ms, 1h], rests: [300ms], settle_time: 300ms }

// A tap of any length on a dozing board leaves its game as it was, and two more answer it.
fn wake_and_answer(take world: World, asked: Squares, square: Squares) {
  position = world.board.position()
  for (scan, pause) in [(asked ^ square, tapper.holds[world.rng.below(2)]), (asked, 300ms)] {
    _ = world.hold(scan, pause)
    expect world.board.position() == position
  }

  _ = tapper.answer(world, asked, square)
}

data Run {
  answers: Int = 0,
  tapped_answers: Int = 0,
  put_back: Int = 0,
  waking_taps: Int = 0,
  questions_given_back: Int = 0,
}

fn compare(seed: u64, touches: Int, edit run: Run, doze_scans: Int? = none) {
  var rng = random.new(seed), scan = u64(rng.below(32)), visited: List<Squares> = [scan]
  var sleep = Sleep { doze_scans }
  var world = World { rng, board: Board.new(scan, sleep.settings()) }
  var turns = Turns { mover: Model { position: set_of(scan) } }
  for _ in 0..touches {
    start = if world.rng.below(4) == 0 { world.board.position() } else { world.latest() }
    moves = world.table_for(start)
    next = if turns.pending?.opponent.since_question is some(boards)
        and not boards.is_empty()
        and world.rng.below(3) > 0 {
      // Questions about replies are rare, so most of them are tapped.
      if boards[0] == set_of(scan) {
        scan ^ lowest_of(turns.mover.lift)
      } else {
        visited[visited.size - 2]
      }
    } else {
      next_board(edit world.rng, visited, start, moves)
    }

    if next == scan { continue }
    scan = next
    visited.push(scan)
    for count in 0..1 + world.rng.below(9) {
      if world.rng.below(100) == 0 { _ = world.tables.swap_remove(start) }
      table = world.table_for(world.board.position())
      replies: List<Move> = if world.rng.below(50) == 0 {
        []
      } else {
        world.table_for(world.latest())
      }

      report = world.board.step_with_replies(scan, 100ms, table, replies)
      looks = sleep.looks(count)
      turns.glimpse(set_of(scan), sleep.found)
      expected = if looks and count >= 1 {
        turns.look(table, replies, set_of(scan), count >= 3)
      } else {
        none
      }

      was_pending = turns.pending?.move
      if looks and count >= 3 and expected is none { turns.mend_bump(table, set_of(scan)) }
      is_busy = expected is some(:accepted(_) | :taken_back) or turns.pending?.move != was_pending
      sleep.record(count, is_busy)
      expect report.is_dozing == sleep.is_dozing()
      expect report.event == expected and set_of(world.board.position()) == turns.mover.position
      expect report.prompt.kind == turns.mover.kind and world.board.pending() == turns.pending?.move
      expect set_of(report.prompt.lift) == turns.mover.lift
      expect set_of(report.prompt.place) == turns.mover.place
      is_about_reply = turns.pending?.opponent.since_question == [set_of(scan)]
      if count >= 3 and is_about_reply and not report.is_dozing {
        for square in turns.mover.lift { _ = tapper.answer(world, scan, u64(1) << square) }
      }

      // The tables may change once it's dozing, so this is tried at the scan that it begins.
      if looks
          and report.is_dozing
          and (is_about_reply or turns.mover.since_question == [set_of(scan)]) {
        for square in turns.mover.lift { wake_and_answer(world, scan, u64(1) << square) }
        if is_about_reply { run.waking_taps += turns.mover.lift.size }
      }

      if expected is none {
        menu = if count >= 3 { turns.mover.menu(table, set_of(scan)) } else { [] }
        for index, move in table { expect world.board.fits(move) == menu.has(index) }
      } else if expected == :taken_back and turns.mover.last_asked is not none {
        run.questions_given_back += 1
      } else if world.board.position() != scan {
        if expected == :taken_back { run.put_back += 1 } else { run.answers += 1 }
        if report.prompt.kind != :ready { run.tapped_answers += 1 }
      }
    }
  }
}

test "it agrees with the plain version" (seed: u64) {
  var run = Run {}
  compare(seed, 100, edit run)
}

test "the first runs have many replies that are accepted, tapped and put back" {
  var run = Run {}
  for seed in 0..400 { compare(u64(seed), 100, edit run) }
  expect run.answers > 200 and run.tapped_answers > 50 and run.put_back > 50
  expect run.questions_given_back > 5
}

test "it agrees with the plain version on a board that dozes" (seed: u64) {
  var run = Run {}
  compare(seed, 100, edit run, doze_scans: 5)
}

test "the first runs on one have many waking taps on a reply" {
  var run = Run {}
  for seed in 0..400 { compare(u64(seed), 100, edit run, doze_scans: 5) }
  expect run.waking_taps > 50 and run.tapped_answers > 20
}
