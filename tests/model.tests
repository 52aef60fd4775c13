// Compares the package with a plain version that works on Sets of squares and keeps its whole
// history. It calls nothing of the package's.
import patientboard { Board, Event, Move, PromptKind, Settings, Span, Squares }
import random
import ./world { next_board, random_table }

pub type Pieces = Set<Int>

pub fn set_of(squares: Squares) -> Pieces {
  var pieces = Set<Int>()
  for square in 0..squares.bit_width() {
    if (squares >> square) % 2 == 1 { pieces.add(square) }
  }

  pieces
}

pub fn result_of(move: Move, position: Pieces) -> Pieces {
  position.difference(set_of(move.from)).difference(set_of(move.captured)).union(set_of(move.to))
}

pub fn captured_landings(move: Move) -> Pieces {
  set_of(move.to).intersection(set_of(move.captured))
}

pub fn is_stage_of(move: Move, position: Pieces, board: Pieces) -> Bool {
  from = set_of(move.from)
  to = set_of(move.to)
  gone = position.difference(board)
  arrived = board.difference(position)
  in_hand = gone.intersection(from).size + max(to.size - from.size, 0)
  from.union(set_of(move.captured)).has_all(gone)
    and to.union(set_of(move.via)).has_all(arrived)
    and arrived.size <= in_hand
}

pub fn is_on_the_way(board: Pieces, position: Pieces, goal: Pieces?) -> Bool {
  goal is some(home)
    and board.has_all(position.intersection(home))
    and position.union(home).has_all(board)
}

// How a change found the board: dark, lit but not yet settled after a doze, or neither.
pub type Found = dark | just_lit | awake

// Keeps a letter for each scan, which is d if the board dozed, s if it had settled, and otherwise
// u.
pub data Sleep {
  doze_scans: Int?,
  settle_scans: Int = 3,
  history: Text = "",
  found: Found = :awake,
}

pub fn Sleep.settings(self) -> Settings {
  doze_time: Span? = if @doze_scans is some(scans) { 100ms * scans } else { none }
  Settings { notice_time: 100ms, settle_time: 100ms * @settle_scans, doze_time }
}

pub fn Sleep.is_dozing(self) -> Bool { @history.ends_with("d") }

// Takes how many scans before this one were the same, and returns whether it's looked at.
pub fn Sleep.looks(edit self, count: Int) -> Bool {
  if count > 0 { return not @is_dozing() }
  was_dozing = @history.bytes.last_where(letter => letter != 'u') == 'd'
  @found = if @is_dozing() { :dark } else if was_dozing { :just_lit } else { :awake }
  true
}

pub fn Sleep.record(edit self, count: Int, is_busy: Bool) {
  is_due = @doze_scans is some(scans) and count >= scans and not is_busy
  @history.add(if is_due { "d" } else if count >= @settle_scans { "s" } else { "u" })
}

pub data Model {
  position: Pieces,
  previous: Pieces? = none,
  undone: Pieces? = none,
  // Every scan since the board last showed the position.
  scans: List<Pieces> = [],
  is_disturbed: Bool = true,
  // The board that was asked about, followed by each different one that has been noticed since.
  since_question: List<Pieces> = [],
  taps: Pieces = Set(),
  scans_when_asked: List<Pieces> = [],
  is_repeat: Bool = false,
  // The board of the latest question since the position showed, and of any later one about a reply.
  last_asked: Pieces? = none,
  reply_asked: Pieces? = none,
  // The scans up to the first of those, with more to show any capture that it took as seen.
  last_asked_scans: List<Pieces> = [],
  // If the last move was accepted unasked after a question, that board and its scans.
  interrupted: Pieces? = none,
  interrupted_scans: List<Pieces> = [],
  must_ask: Bool = false,
  may_be_reply: Bool = false,
  // Whether that was the only reason for the latest question.
  was_clear: Bool = false,
  // The board of the last question that a slow tap ended, followed by the board that ended it and
  // each different one that has been noticed since.
  since_ending: List<Pieces> = [],
  // How the board was found by the latest change, the latest tap and the one that ended a question.
  found: Found = :awake,
  tap_found: Found = :awake,
  ending_found: Found = :awake,
  kind: PromptKind = :ready,
  lift: Pieces = Set(),
  place: Pieces = Set(),
}

pub fn Model.show(edit self, kind: PromptKind, take lift: Pieces, take place: Pieces) {
  @kind = kind
  @lift = lift
  @place = place
}

// A move begins with the player's own piece, or else with a new one, or else with a captured one.
fn Model.show_beginnings(edit self, table: [Move]) {
  var lift = Set<Int>(), place = Set<Int>()
  for move in table {
    if move.from != 0 {
      lift.add_all(set_of(move.from))
    } else if move.to != 0 {
      place.add_all(set_of(move.to).difference(set_of(move.captured)))
    } else {
      lift.add_all(set_of(move.captured))
    }
  }

  @show(:ready, lift, place)
}

// Returns the pieces that the unfinished moves still have to lift, and the squares to fill.
pub fn Model.ways_on(self, table: [Move], board: Pieces) -> (Pieces, Pieces) {
  var lift = Set<Int>(), place = Set<Int>()
  fitting = @fitting(table, board)
  for index, move in table {
    if fitting.has(index) or not is_stage_of(move, @position, board) { continue }
    to = set_of(move.to)
    leaving = set_of(move.from).union(set_of(move.captured)).intersection(board)
    lift.add_all(leaving.filter(square => not (to.has(square) and @was_lifted(square, board))))
    place.add_all(to.difference(board))
  }

  (lift, place)
}

fn Model.scans_for(self, board: Pieces) -> List<Pieces> {
  if @since_question.first() == board { @scans_when_asked + @scans } else { @scans }
}

fn Model.was_lifted(self, square: Int, board: Pieces) -> Bool {
  @undone == board or @scans_for(board).any(scan => not scan.has(square))
}

pub fn Model.fitting(self, table: [Move], board: Pieces) -> List<Int> {
  List.filled_by(table.size, index => index).filter(index => {
    refilled = set_of(table[index].to).intersection(@position)
    result_of(table[index], @position) == board
      and refilled.all(square => @was_lifted(square, board))
  })
}

// The moves that a button can play on a settled board.
pub fn Model.menu(self, table: [Move], board: Pieces) -> List<Int> {
  if board != @position { return @fitting(table, board) }
  List
    .filled_by(table.size, index => index)
    .filter(index => result_of(table[index], board) == board)
}

pub fn Model.follow_question(edit self, board: Pieces) {
  asked = @since_question.first() else return
  missing = asked.difference(board)
  if asked.has_all(board) and missing.size <= 1 and @taps.has_all(missing) {
    last_held = @since_question.last_where(seen => seen != asked)
    if board != asked and last_held != board { @tap_found = @found }
    if @since_question.last() != board { @since_question.push(board) }
    if board == asked and last_held is not none {
      if @tap_found != :awake { @since_question = [asked] }
      if @tap_found != :dark { @is_repeat = true }
    }
  } else {
    @since_question.clear()
  }
}

pub fn Model.is_in_waking_tap(self) -> Bool {
  @ending_found != :awake
    and (@since_ending.size == 2 or (@since_ending is [asked, _, put_back] and asked == put_back))
}

// Whether a move fits that lands on a square which was first seen empty after the question.
fn Model.has_new_capture(self, table: [Move], board: Pieces) -> Bool {
  asked = @since_question.first() else return false
  asked != board and @fitting(table, board).any(index => {
    set_of(table[index].to).intersection(@position).any(square => {
      @scans.any(scan => not scan.has(square))
        and @undone != asked
        and @scans_when_asked.all(scan => scan.has(square))
    })
  })
}

// Takes a settled board.
pub fn Model.ends_question(self, table: [Move], board: Pieces) -> Bool {
  asked = @since_question.first() else return false
  is_capture = @fitting(table, board).any(index => not captured_landings(table[index]).is_empty())
  has_meaning = is_capture or board == @position
  asked != board and ((has_meaning and not @is_repeat) or @has_new_capture(table, board))
}

// Whether the move's piece could have captured by landing on a square that has been seen empty.
fn Model.could_have_captured(self, table: [Move], move: Move) -> Bool {
  table.any(other => {
    set_of(other.from).has_any(set_of(move.from))
      and captured_landings(other).any(square => @scans.any(scan => not scan.has(square)))
  })
}

pub fn Model.is_going_back(self, board: Pieces) -> Bool {
  is_on_the_way(board, @position, @previous)
    or (@undone != board and is_on_the_way(board, @position, @undone))
    or (@undone != board and is_on_the_way(board, @undone else @position, @interrupted))
}

// Whether the board would take the last move back, if no move explained it.
pub fn Model.looks_like_take_back(self, board: Pieces) -> Bool {
  @previous is not none
    and (@previous == board or @interrupted == board)
    and not @position.has_all(board)
}

// Whether a board that fits a move would be accepted unasked, if it couldn't be a reply.
fn Model.is_clear(self, table: [Move], board: Pieces) -> Bool {
  table.count(move => is_stage_of(move, @position, board)) == 1
    and not @position.has_all(board)
    and not @is_disturbed
    and not @is_going_back(board)
    and not @must_ask
    and not @is_in_waking_tap()
    and not @fitting(table, board).any(index => @could_have_captured(table, table[index]))
    and @since_question.is_empty()
}

fn Model.decide(edit self, table: [Move], board: Pieces, tapped: Pieces) -> Event? {
  picked = @fitting(table, board).filter(index => set_of(table[index].to).has_all(tapped))
  is_clear = @is_clear(table, board) and not @may_be_reply
  if picked.size == 1 and (is_clear or not tapped.is_empty()) {
    interrupted = if tapped.is_empty() { @reply_asked else @last_asked } else { none }
    self = Model {
      position: board,
      previous: @position,
      interrupted,
      interrupted_scans: @last_asked_scans,
      is_disturbed: false,
    }

    return :accepted(picked[0])
  }

  @was_clear = @is_clear(table, board)
  @ask(table, board)
  none
}

pub fn Model.ask(edit self, table: [Move], board: Pieces) {
  fitting = @fitting(table, board)
  if @since_question.is_empty() {
    @is_repeat = @since_ending is [ended, _, put_back] and ended == board and put_back == board
  }

  @scans_when_asked = @scans_for(board)
  @since_question = [board]
  @last_asked = board
  @last_asked_scans = @scans + fitting.map(index => @position.difference(set_of(table[index].to)))
  @taps = board.filter(square => fitting.count(index => set_of(table[index].to).has(square)) == 1)
  added = board.difference(@position)
  if added.size == 1 and board.has_all(@position) and @taps.size > 1 {
    @taps = @taps.difference(added)
  }

  var place = @ways_on(table, board).1.union(@position.difference(board))
  for index in fitting { place.add_all(set_of(table[index].to)) }
  @show(if fitting.size == 1 { :confirm } else { :choose }, @taps, place.difference(@taps))
}

pub fn Model.look(edit self, table: [Move], board: Pieces, is_settled: Bool) -> Event? {
  @follow_question(board)
  if @since_ending.last() is some(last) and last != board { @since_ending.push(board) }
  if is_settled and @ends_question(table, board) {
    @since_ending = [@since_question[0], board]
    @ending_found = @tap_found
    @since_question.clear()
  }

  if board == @position {
    event: Event? = if @is_disturbed { :restored } else { none }
    @scans.clear()
    @last_asked = none
    @last_asked_scans.clear()
    @is_disturbed = false
    @show_beginnings(table)
    return event
  }

  if @since_question.first() is some(asked) and (asked != board or not is_settled) { return none }
  tapped = board.difference(@since_question.last_where(seen => seen != board) else board)
  if is_settled and not @fitting(table, board).is_empty() { return @decide(table, board, tapped) }

  (lift, place) = @ways_on(table, board)
  @since_question.clear()
  is_stage = table.any(move => is_stage_of(move, @position, board))
  if is_settled and not is_stage {
    if @looks_like_take_back(board) and @previous is some(position) {
      self = Model {
        position,
        undone: @position,
        interrupted: @interrupted,
        interrupted_scans: @interrupted_scans,
        is_disturbed: false,
      }

      if board != @position {
        @scans = @interrupted_scans + [board]
        @last_asked_scans = @interrupted_scans
        @last_asked = board
      }

      return :taken_back
    }

    @is_disturbed = true
  }

  if @is_disturbed {
    @show(:repair, board.difference(@position), @position.difference(board))
  } else if is_stage {
    @show(:moving, lift, place)
  }

  none
}

// Takes the squares that changed at each scan since the board was last settled, ten to a second.
fn wobbling_squares(changes: [Pieces], settle_scans: Int) -> Pieces {
  var touched = Set<Int>(), start = 0
  for index, changed in changes {
    if not touched.has_all(changed) { start = index }
    touched.add_all(changed)
  }

  if changes.size - 1 - start < settle_scans + 30 { return Set() }
  later_seconds = changes[start + 10..]
  touched.filter(square => {
    later_seconds.chunks(10).filter(second => second.any(changed => changed.has(square))).size >= 3
  })
}

// One scan, with the squares that it changed and those of them that were blinking.
data Glance { board: Pieces, changed: Pieces, blinking: Pieces }

// Takes the scans since the board was last settled, and returns the piece that was last tapped if
// all of its taps are clean, and are two at most or have half a second's rest between them.
fn cleanly_tapped(scans: [Glance]) -> Pieces {
  piece = (scans.last_where(scan => scan.blinking.size == 1) else return Set()).blinking
  other = scans.find_last_where(scan => scan.blinking.size == 1 and scan.blinking != piece) else -1
  later = List.filled_by(scans.size, at => at).filter(at => at > other)
  first = later.first_where(at => scans[at].blinking == piece) else panic("it was found above")
  var rests = List<Int>()
  for at in later.filter(each => each > first and scans[each].changed.has_all(piece)) {
    still = at - (scans[..at].find_last_where(scan => not scan.changed.is_empty()) else first)
    if scans[at].blinking != piece or still < 2 { return Set() }
    if not scans[at].board.has_all(piece) { rests.push(still) }
  }

  if rests.size <= 1 or rests.all(still => still >= 5) { piece } else { Set() }
}

// Most of the changes are to one square, which is one that can be tapped if there is any.
fn random_flickers(edit rng: random.Rng, taps: Pieces) -> List<Squares> {
  usual = taps.keys().first() else rng.below(5)
  List.filled_by(rng.below(40), _ => u64(1) << if rng.below(12) > 0 { usual } else { rng.below(5) })
}

data Run { events: List<Event> = [], wobbles_during_questions: Int = 0, taps_like_wobbles: Int = 0 }

// Plays at random. On a restless board, squares sometimes flicker too fast for it to settle.
fn compare(
  seed: u64,
  touches: Int,
  is_restless: Bool = false,
  doze_scans: Int? = none,
  settle_scans: Int = 3,
) -> Run {
  var rng = random.new(seed), run = Run {}, changes = List<Glance>(), flickers = List<Squares>()
  var scan = u64(rng.below(32)), visited: List<Squares> = [scan]
  var sleep = Sleep { doze_scans, settle_scans }, board = Board.new(scan, sleep.settings())
  var model = Model { position: set_of(scan) }, table = random_table(edit rng, scan)
  for _ in 0..touches {
    if is_restless and flickers.is_empty() and rng.below(6) == 0 {
      flickers = random_flickers(edit rng, model.taps)
    }

    flicker = flickers.pop()
    next = if flicker is some(squares) {
      scan ^ squares
    } else {
      next_board(edit rng, visited, board.position(), table)
    }

    if next == scan { continue }
    changed = set_of(scan ^ next)
    scan = next
    visited.push(scan)
    most_scans = if flicker is none { 2 * settle_scans + 1 } else { settle_scans }
    for count in 0..1 + rng.below(most_scans) {
      position = board.position()
      report = board.step(scan, 100ms, table)
      model.scans.push(set_of(scan))
      moved = if count == 0 { changed } else { Set() }
      blinking = if model.since_question.is_empty() {
        Set()
      } else {
        moved.intersection(model.taps)
      }

      changes.push(Glance { board: set_of(scan), changed: moved, blinking })
      if count >= sleep.settle_scans { changes.clear() }
      flickering = wobbling_squares(changes.map(each => each.changed), sleep.settle_scans)
      wobbling = flickering.difference(cleanly_tapped(changes))
      if wobbling != flickering { run.taps_like_wobbles += 1 }
      if not wobbling.is_empty() { model.since_ending.clear() }
      if not wobbling.is_empty() and not model.since_question.is_empty() {
        model.since_question.clear()
        run.wobbles_during_questions += 1
      }

      looks = sleep.looks(count) and count >= 1
      model.found = sleep.found
      expected = if looks { model.look(table, set_of(scan), count >= settle_scans) } else { none }
      sleep.record(count, expected is some(:accepted(_) | :taken_back))
      expect report.is_dozing == sleep.is_dozing() and not (report.is_dozing and report.lights != 0)
      expect report.event == expected and set_of(board.position()) == model.position
      if not wobbling.is_empty() {
        expect report.prompt.kind == :wobbling
        expect set_of(report.prompt.lift) == wobbling and report.prompt.place == 0
      } else {
        expect report.prompt.kind == model.kind
        expect set_of(report.prompt.lift) == model.lift
          and set_of(report.prompt.place) == model.place
      }

      if report.event is some(event) { run.events.push(event) }
      if board.position() != position or rng.below(50) == 0 {
        table = random_table(edit rng, board.position())
      }

      menu = if count >= settle_scans { model.menu(table, set_of(scan)) } else { [] }
      for index, move in table { expect board.fits(move) == menu.has(index) }
    }
  }

  run
}

test "it agrees with the plain version" (seed: u64) { _ = compare(seed, 60) }

test "it agrees with the plain version while pieces wobble" (seed: u64) {
  _ = compare(seed, 120, is_restless: true)
}

test "it agrees with the plain version on a board that dozes" (seed: u64, is_restless: Bool) {
  _ = compare(seed, 120, is_restless, doze_scans: 4)
}

test "and in a long run on one" { _ = compare(1, 50_000, doze_scans: 4) }

test "a long run reaches every kind of event" {
  events = compare(1, 20_000).events
  expect events.count(event => event is :accepted(_)) > 50
  expect events.count(event => event is :taken_back) > 20
  expect events.count(event => event is :restored) > 20
}

test "a long restless run has wobbles during questions" {
  expect compare(1, 100_000, is_restless: true).wobbles_during_questions > 10
}

test "with a long settle time, it has taps that would otherwise be wobbles" {
  run = compare(1, 30_000, is_restless: true, settle_scans: 20)
  expect run.taps_like_wobbles > 100 and run.wobbles_during_questions > 10
}

// A new piece is tapped, and the table changes meanwhile. The scan that drops the question still
// goes by the question's evidence.
test "a run in which a question outlives its move" { _ = compare(8_544_558_534_823_003_239, 60) }
