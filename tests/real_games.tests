// Slow and clumsy players play the games of games.tests, using both hands.
import patientboard { Board, Event, Move, Prompt, Squares }
import random
import ./games { Game, Kind, Play, Rules, bit }

type Players {
  rng: random.Rng,
  board: Board,
  pieces: Squares,
  // The caller's side: each game so far, and the latest one's table.
  games: List<Game>,
  table: List<Move>,
  gives_replies: Bool = false,
  // The accepted and taken-back moves.
  events: List<Event> = [],
}

fn Players.new(take start: Game, take rng: random.Rng) -> Players {
  var players = Players {
    rng,
    board: Board.new(start.occupied()),
    pieces: start.occupied(),
    games: [start],
    table: start.plays().map(play => play.move()),
  }

  _ = players.touch(0, 2s)
  players
}

fn Players.game(self) -> Game { @games[@games.size - 1] }

fn Players.follow(edit self, event: Event) {
  match event {
    :accepted(index) => @games.push(@game().after(@game().plays()[index]))
    :taken_back => _ = @games.pop()
    :restored => return
  }

  @events.push(event)
  @table = @game().plays().map(play => play.move())
}

// Scans once for the change, and once after the pause.
fn Players.touch(edit self, squares: Squares, pause: Duration) -> Prompt {
  @pieces ^= squares
  for elapsed in [10ms, pause] { _ = @scan(elapsed) }

  // A reply is accepted or taken back a scan apart from the move that it answers.
  if @gives_replies { _ = @scan(0s) }
  @scan(0s)
}

fn Players.scan(edit self, elapsed: Duration) -> Prompt {
  report = if @gives_replies and @board.pending() is some(move) {
    @board.step_with_replies(@pieces, elapsed, @table, @replies_to(move))
  } else {
    @board.step(@pieces, elapsed, @table)
  }

  if report.event is some(event) { @follow(event) }
  report.prompt
}

fn Players.replies_to(self, move: Move) -> List<Move> {
  index = @table.find(move) else panic("the pending move is legal")
  @game().after(@game().plays()[index]).plays().map(play => play.move())
}

// Whether the board is as it was before the last move, and could be a stage of a reply too.
fn Players.is_take_back_like_a_reply(self) -> Bool {
  move = @board.pending() else return false
  start = move.after(@board.position())
  @gives_replies
    and @games.get(@games.size - 2)?.occupied() == @pieces
    and @replies_to(move).any(reply => reply.can_answer(start) and reply.explains(start, @pieces))
}

fn Players.any_pause(edit self) -> Duration { [20ms, 300ms, 2s, 1h][@rng.below(4)] }

fn Players.any_of(edit self, squares: Squares) -> Squares {
  choices = List.filled_by(64, square => bit(square)).filter(square => (square & squares) != 0)
  choices[@rng.below(choices.size)]
}

type Touch = lift(Squares) | rest(Squares) | land(Squares)

// Returns what happens to each piece of the play, in order.
fn Players.plan(edit self, play: Play) -> List<List<Touch>> {
  var tasks = List<List<Touch>>()
  for square in play.captured { tasks.push([:lift(bit(square))]) }
  for route in play.routes {
    var task = List<Touch>()
    if route.from is some(from) { task.push(:lift(bit(from))) }
    for square in route.via {
      if @rng.below(2) == 0 { task.extend([:rest(bit(square)), :lift(bit(square))]) }
    }

    task.push(:land(bit(route.to)))
    tasks.push(task)
  }

  tasks
}

// Handles the pieces in any order, and may pause for any time after each touch but the last.
fn Players.act_out(edit self, play: Play) {
  finished = play.move().after(@pieces)
  is_reply = @board.pending() is not none
  var tasks = @plan(play)
  while not tasks.is_empty() {
    at = @rng.below(tasks.size)
    square = match tasks[at][0] {
      :land(square) if (@pieces & square) != 0 => continue

      // A king and a rook on each other's squares can't be told from castling, as README.md says.
      :rest(square) if (@pieces & square) != 0 or (@pieces | square) == finished => {
        tasks[at].remove_range(0, 2)
        continue
      }
      :lift(square) | :rest(square) | :land(square) => square
    }

    tasks[at].remove(0)
    tasks.retain(task => not task.is_empty())
    pause = if tasks.is_empty() { 0s } else { @any_pause() }
    prompt = @touch(square, pause)

    // A reply that pauses where another would end has already answered the pending move.
    expect prompt.kind != :repair
    expect @events.is_empty() or (is_reply and @events is [:accepted(_)])

    // Turning a disc over before placing the new one looks like a bump that's been put right.
    if @pieces == @board.position() and pause >= 300ms {
      expect play.kind == :turning and prompt.kind == :ready
      tasks = @plan(play)
    }
  }
}

fn Players.tap(edit self, square: Squares, pause: Duration) -> Prompt {
  _ = @touch(square, pause)
  @touch(square, 2s)
}

// Lets the board settle on a finished move, and answers any question about it.
fn Players.finish(edit self, index: Int) {
  move = @table[index]
  kind = @game().plays()[index].kind
  prompt = @touch(0, 2s)
  if prompt.kind == :ready { return }

  expect prompt.kind is :confirm | :choose and (prompt.lift & ~@pieces) == 0
  if (prompt.lift & move.to) != 0 {
    square = @any_of(prompt.lift & move.to)
    pause = max(@any_pause(), 300ms)
    next = @tap(square, pause)

    // A slow tap on a new piece looks like taking it away, so the question may be repeated.
    if kind == :new_piece and pause >= 1s and next == prompt {
      _ = @tap(square, max(@any_pause(), 300ms))
    }
  } else {
    expect kind == :promotion and @board.fits(move)
    @board.choose(@table, index)
    @follow(:accepted(index))
  }
}

// Most bumps are built on a move or a take-back, since a random one is seldom either.
fn Players.any_bump(edit self) -> Squares {
  var scattered = @pieces ^ match @rng.below(3) {
    0 => @games[max(@games.size - 2, 0)].occupied()
    1 => @game().after(@any_play().1).occupied()
    else => @pieces
  }

  for _ in 0..@rng.below(3) { scattered |= bit(@rng.below(64)) }
  scattered
}

// Puts each square right after a bump, in any order and at any pace. Returns the boards on the way.
fn Players.bump_and_put_back(edit self) -> List<Squares> {
  home = @pieces
  var boards = List<Squares>()
  _ = @touch(@any_bump(), @any_pause())
  while @pieces != home {
    boards.push(@pieces)
    _ = @touch(@any_of(@pieces ^ home), @any_pause())
  }

  _ = @touch(0, 2s)

  // That's treated as a reply (README.md), so the pieces have to go back by way of the position.
  if @is_take_back_like_a_reply() and (home & ~@board.position()) != 0 {
    moved = home ^ @board.position()
    for _ in 0..2 { _ = @touch(moved, 2s) }
  }

  boards
}

fn Players.bump_and_mend(edit self, last_index: Int) {
  home = @pieces
  turns = @games.size
  _ = @bump_and_put_back()
  if @games.size < turns { @finish(last_index) }

  // A stray piece can make a move that only adds to the board, and that stands (README.md). The
  // caller has to go back itself.
  if @games.size > turns {
    expect @events.size == 1 and (home & ~@board.position()) == 0
    @follow(:taken_back)
    @board = Board.new(home)
  }

  expect @touch(0, 2s).kind == :ready
}

// Picks a kind of move first, so that the rare kinds are played when they can be.
fn Players.any_play(edit self) -> (Int, Play) { @any_play_of(@game().plays()) }

fn Players.any_play_of(edit self, plays: [Play]) -> (Int, Play) {
  kinds = Kind.all.filter(kind => plays.any(play => play.kind == kind))
  kind = kinds[@rng.below(kinds.size)]
  indexes = List.filled_by(plays.size, index => index).filter(index => plays[index].kind == kind)
  index = indexes[@rng.below(indexes.size)]
  (index, plays[index])
}

data Tally { played: List<Kind> = [], bumps_that_took_back: Int = 0, bumps_that_moved: Int = 0 }

// Some pieces are left in the box and some start further on, so that rare moves come up sooner.
fn Players.shuffled(rules: Rules, seed: u64, gives_replies: Bool) -> Players {
  var rng = random.new(seed), start = Game.new(rules)
  for _ in 0..rng.below(64) { start.cells[rng.below(64)] = none }
  for _ in 0..rng.below(32) { start.cells.swap(8 + rng.below(48), 8 + rng.below(48)) }
  Players { ..Players.new(start, rng), gives_replies }
}

fn play_a_game(rules: Rules, seed: u64, edit tally: Tally, gives_replies: Bool = false) {
  var players = Players.shuffled(rules, seed, gives_replies), last_index = 0
  while not players.table.is_empty() and players.games.size <= 60 {
    game = players.game()
    players.events.clear()
    players.bump_and_mend(last_index)
    expect players.game() == game
    if players.events.first() is some(event) {
      if event == :taken_back {
        tally.bumps_that_took_back += 1
      } else {
        tally.bumps_that_moved += 1
      }
    }

    (index, play) = players.any_play()
    players.events.clear()
    players.act_out(play)
    players.finish(index)
    expect players.events == [:accepted(index)] and players.game() == game.after(play)
    expect players.board.position() == players.game().occupied()
    tally.played.push(play.kind)
    last_index = index
  }
}

test "every move is read as it was meant, and no bump changes the game" (rules: Rules, seed: u64) {
  var tally = Tally {}
  play_a_game(rules, seed, edit tally)
}

test "the first games have every kind of move and of bump" {
  var tally = Tally {}
  for rules in Rules.all {
    for seed in 0..if rules == :chess { 400 } else { 50 } {
      play_a_game(rules, u64(seed), edit tally)
    }
  }

  for kind in Kind.all { expect tally.played.count(played => played == kind) >= 10 }
  expect tally.bumps_that_took_back > 100 and tally.bumps_that_moved > 100
}

// A stray disc lands on a legal square while the disc that it would turn over is knocked off.
test "a game of reversi in which a bump looks like the next move" {
  var tally = Tally {}
  play_a_game(:reversi, 14_956_499_513_094_588_153, edit tally)
}

test "replies change none of that for players who tap" (rules: Rules, seed: u64) {
  var tally = Tally {}
  play_a_game(rules, seed, edit tally, gives_replies: true)
}

// README.md lists the replies that can't answer: a new piece, a promotion that's asked about, and
// one with a stage that looks like the position.
fn Players.can_reply(self, play: Play) -> Bool {
  @board.pending() is not none
    and play.kind is not :new_piece | :turning | :promotion
    and not play.move().explains(@pieces, @game().occupied())
}

// Replies to the pending move, and taps only if neither move has been accepted by then.
fn Players.reply(edit self, play: Play) {
  turns = @games.size
  @act_out(play)
  prompt = @touch(0, 2s)
  if @games.size == turns {
    expect prompt.kind is :confirm | :choose
    _ = @tap(@any_of(prompt.lift & play.move().to), max(@any_pause(), 300ms))
  }
}

// The players reply whenever they can, and sometimes put a reply back. Returns how often they did
// each.
fn play_a_hasty_game(rules: Rules, seed: u64) -> (Int, Int) {
  var players = Players.shuffled(rules, seed, gives_replies: true), replies = 0, put_back = 0
  var meant = players.games, last_index = 0
  for _ in 0..40 {
    game = meant[meant.size - 1]
    if game.plays().is_empty() { break }
    (index, play) = players.any_play_of(game.plays())
    is_reply = players.can_reply(play)

    // A reply that was put back has been seen lifted, so a slow tap may look like capturing it.
    for _ in 0..2 {
      if not is_reply and players.games.size < meant.size { players.finish(last_index) }
    }

    players.events.clear()
    if is_reply {
      players.reply(play)
      replies += 1
    } else {
      players.act_out(play)
      _ = players.touch(0, 2s)
    }

    expect players.games == meant or players.games == meant + [game.after(play)]

    // With drops, the way back from a capture is a legal move, so it stands (README.md).
    can_go_back = rules != :chess_with_drops or play.kind != :capture
    if is_reply and can_go_back and players.rng.below(3) == 0 {
      expect players.touch(players.pieces ^ game.occupied(), 2s).kind is :confirm | :choose
      expect players.games + [game] == meant and players.board.fits(players.table[last_index])
      put_back += 1
    } else {
      meant.push(game.after(play))
      last_index = index
    }
  }

  (replies, put_back)
}

test "every reply is read as it was meant, and can be put back" (rules: Rules, seed: u64) {
  _ = play_a_hasty_game(rules, seed)
}

test "the first hasty games have many replies" {
  games = List.filled_by(90, seed => play_a_hasty_game(Rules.all[seed % 3], u64(seed)))
  expect games.sum(game => game.0) > 500 and games.sum(game => game.1) > 100
}

// Captures by sliding onto the square, which pushes the captured piece onto an empty one.
fn Players.push(edit self, move: Move, onto: Squares) -> Prompt {
  for square in [move.from, move.captured, onto] {
    _ = @touch(square, [20ms, 300ms][@rng.below(2)])
  }

  @touch(move.to, 2s)
}

// Tries each capture of a random game, with the captured piece pushed onto each empty square that
// the capturer could have gone to, and then taken off. Returns how many pushes that was.
fn try_every_push(seed: u64) -> Int {
  var players = Players.new(Game.new(:chess), random.new(seed)), pushes = 0
  for _ in 0..40 {
    if players.table.is_empty() { break }
    for index, capture in players.table {
      if (capture.to & capture.captured) == 0 { continue }
      for other in players.table.filter(move => move.from == capture.from and move.captured == 0) {
        var pusher = copy players
        prompt = pusher.push(capture, other.to)
        expect pusher.events.is_empty() and prompt.kind is :confirm | :choose
        _ = pusher.touch(other.to, 2s)
        pusher.finish(index)
        expect pusher.events == [:accepted(index)]
        pushes += 1
      }
    }

    play = players.any_play().1
    players = Players.new(players.game().after(play), players.rng)
  }

  pushes
}

test "no pushed capture is played as another move" (seed: u64) { _ = try_every_push(seed) }

test "the first games have many pushes" {
  expect List.filled_by(30, seed => try_every_push(u64(seed))).sum() > 500
}

// Plays until a reply has answered a move, and has been accepted too. Returns the reply's index.
fn Players.play_until_answered(edit self) -> Int? {
  for _ in 0..40 {
    if @table.is_empty() { break }
    (index, play) = @any_play()
    turns = @games.size
    replies = @game().after(play).plays()
    @events.clear()
    @act_out(play)
    _ = @touch(0, 2s)
    if replies.is_empty() { break }

    (reply_index, reply) = @any_play_of(replies)
    if @can_reply(reply) {
      @reply(reply)
      if @games.size == turns + 1 { @finish(reply_index) }
      return reply_index
    }

    if @games.size == turns { @finish(index) }
  }

  none
}

// Bumps the board once a reply has answered a move. Returns how many moves had to be made again.
fn bump_after_a_reply(rules: Rules, seed: u64) -> Int {
  var players = Players.shuffled(rules, seed, gives_replies: true)
  index = players.play_until_answered() else return 0
  if players.table.is_empty() { return 0 }

  games = players.games
  home = players.pieces
  reply = games[games.size - 2].plays()[index]
  players.events.clear()
  boards = players.bump_and_put_back()
  lost = games.size - players.games.size
  if lost < 0 {
    expect players.events.size == 1 and (home & ~players.board.position()) == 0
    return 0
  }

  if lost >= 2 {
    // README.md lists these ways home, which look like real play.
    earlier = games[..games.size - 2].last_items(2)
    showed_earlier = earlier.any(game => boards.has(game.occupied()))
    lifted_capturer = boards.any(board => (reply.move().replaced() & ~board) != 0)
    if showed_earlier or lifted_capturer or players.is_for_mover() { return 0 }

    prompt = players.touch(0, 2s)
    if reply.kind == :promotion {
      expect prompt.kind == :choose
      return 0
    }

    _ = players.tap(players.any_of(prompt.lift & reply.move().to), 300ms)
  } else if lost == 1 {
    players.finish(index)
  }

  expect players.games == games and players.touch(0, 2s).kind == :ready
  lost
}

// Whether the settled board fits one of the mover's moves, or is half of a tap.
fn Players.is_for_mover(edit self) -> Bool {
  (@touch(0, 2s).lift & ~@pieces) != 0 or @table.any(move => @board.fits(move))
}

test "a bump that takes back a reply and the move that it answered costs neither" {
  lost = List.filled_by(3000, seed => bump_after_a_reply(Rules.all[seed % 3], u64(seed)))
  expect lost.count(moves => moves == 2) >= 20
}
