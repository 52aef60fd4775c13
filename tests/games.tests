// The rules of some real games, for simulated players. They know nothing of the board's sensors.
import patientboard { Move, Squares }

pub type Man = pawn | knight | bishop | rook | queen | king | disc
pub data Piece { man: Man, is_white: Bool }

// Where one piece goes in a move. A new piece comes from no square.
pub data Route { piece: Piece, from: Int?, via: List<Int> = [], to: Int }

pub type Kind =
  | plain
  | capture
  | double_step
  | castling
  | en_passant
  | promotion
  | jump
  | chain
  | new_piece
  | turning

pub data Play { kind: Kind, routes: List<Route>, captured: List<Int> = [] }

pub type Rules =
  // There's no check, so a king can be captured. It can castle whenever it's at home.
  | chess
  // A player who has fewer pieces than they began with may also put a knight on any empty square.
  | chess_with_drops
  // There are no kings, and a chain of jumps may stop early, which is the harder case to read.
  | checkers
  | reversi

pub data Game {
  rules: Rules,
  cells: List<Piece?>,
  is_whites_turn: Bool = true,
  // The square that a pawn has just skipped.
  skipped: Int? = none,
}

pub fn bit(square: Int) -> Squares { u64(1) << square }

fn bits(squares: [Int]) -> Squares {
  var all: Squares = 0
  for square in squares { all |= bit(square) }
  all
}

// The row of the table that README.md asks for.
pub fn Play.move(self) -> Move {
  Move {
    from: bits(@routes.filter_map(route => route.from)),
    to: bits(@routes.map(route => route.to)),
    captured: bits(@captured),
    via: bits(@routes.flat_map(route => route.via)),
  }
}

pub fn Game.new(rules: Rules) -> Game {
  cells = List.filled_by(64, square => match rules {
    :chess | :chess_with_drops => chess_piece(square)
    :checkers => checker(square)
    :reversi => reversi_disc(square)
  })

  Game { rules, cells }
}

pub fn Game.occupied(self) -> Squares {
  bits(List.filled_by(64, square => square).filter(square => @cells[square] is not none))
}

pub fn Game.after(self, play: Play) -> Game {
  var next = Game { ..self, is_whites_turn: not @is_whites_turn, skipped: none }
  for square in play.captured + play.routes.filter_map(route => route.from) {
    next.cells[square] = none
  }

  for route in play.routes {
    next.cells[route.to] = route.piece
    if route.piece.man == :pawn { next.skipped = route.via.first() }
  }

  next
}

pub fn Game.plays(self) -> List<Play> {
  List.filled_by(64, square => square).flat_map(square => match @rules {
    :chess => @chess_plays(square)
    :chess_with_drops => @chess_plays(square) + @drops(square)
    :checkers => @checkers_plays(square)
    :reversi => @reversi_plays(square)
  })
}

fn shifted(square: Int, columns: Int, rows: Int) -> Int? {
  column = square % 8 + columns
  row = square / 8 + rows
  if 0 <= column < 8 and 0 <= row < 8 { 8 * row + column } else { none }
}

fn Game.is_empty(self, square: Int) -> Bool { @cells[square] is none }

fn Game.is_enemy(self, square: Int) -> Bool { @cells[square]?.is_white == not @is_whites_turn }

fn Game.own_piece(self, square: Int) -> Piece? {
  if @is_enemy(square) { none } else { @cells[square] }
}

fn Game.forward(self) -> Int {
  if @is_whites_turn { 1 } else { -1 }
}

const straight: List<(Int, Int)> = [(1, 0), (-1, 0), (0, 1), (0, -1)]
const diagonal: List<(Int, Int)> = [(1, 1), (-1, 1), (1, -1), (-1, -1)]

const leaps: List<(Int, Int)> = [
  (1, 2),
  (2, 1),
  (-1, 2),
  (-2, 1),
  (1, -2),
  (2, -1),
  (-1, -2),
  (-2, -1),
]

fn chess_piece(square: Int) -> Piece? {
  officers = [Man.rook, :knight, :bishop, :queen, :king, :bishop, :knight, :rook]
  match square / 8 {
    0 | 7 => Piece { man: officers[square % 8], is_white: square < 32 }
    1 | 6 => Piece { man: :pawn, is_white: square < 32 }
    else => none
  }
}

fn Game.chess_plays(self, from: Int) -> List<Play> {
  piece = @own_piece(from) else return []
  match piece.man {
    :pawn => @pawn_plays(piece, from)
    :knight => @slides(piece, from, leaps, 1)
    :bishop => @slides(piece, from, diagonal, 7)
    :rook => @slides(piece, from, straight, 7)
    :queen => @slides(piece, from, straight + diagonal, 7)
    :disc => panic("chess has no discs")
    :king => @slides(piece, from, straight + diagonal, 1) + @castlings(piece, from)
  }
}

fn Game.slides(self, piece: Piece, from: Int, directions: [(Int, Int)], reach: Int) -> List<Play> {
  var plays = List<Play>()
  for (columns, rows) in directions {
    var via = List<Int>()
    for distance in 1..=reach {
      to = shifted(from, columns * distance, rows * distance) else break
      route = Route { piece, from, via, to }
      if @is_enemy(to) {
        plays.push(Play { kind: :capture, routes: [route], captured: [to] })
      }

      if not @is_empty(to) { break }
      plays.push(Play { kind: :plain, routes: [route] })
      via.push(to)
    }
  }

  plays
}

fn Game.pawn_plays(self, piece: Piece, from: Int) -> List<Play> {
  reach = if from / 8 == (if piece.is_white { 1 } else { 6 }) { 2 } else { 1 }
  var plays = @slides(piece, from, [(0, @forward())], reach).filter(play => play.kind == :plain)
  if edit plays.get(1) is some(play) { play.kind = :double_step }
  for play in @slides(piece, from, [(-1, @forward()), (1, @forward())], 1) {
    to = play.routes[0].to
    if play.kind == :capture { plays.push(play) }
    if @skipped == to {
      plays.push(Play { ..play, kind: :en_passant, captured: [to - 8 * @forward()] })
    }
  }

  plays.flat_map(play => with_promotions(play))
}

fn with_promotions(play: Play) -> List<Play> {
  route = play.routes[0]
  if 8 <= route.to < 56 { return [play] }
  [Man.queen, :knight].map(man => Play {
    ..play,
    kind: :promotion,
    routes: [Route { ..route, piece: Piece { ..route.piece, man } }],
  })
}

fn Game.castlings(self, king: Piece, from: Int) -> List<Play> {
  var plays = List<Play>()
  if from != (if king.is_white { 4 } else { 60 }) { return plays }
  rook = Piece { ..king, man: :rook }
  for (side, distance) in [(1, 3), (-1, 4)] {
    corner = from + side * distance
    gap = List.filled_by(distance - 1, index => corner - side * (index + 1))
    if @cells[corner] != rook or not gap.all(square => @is_empty(square)) { continue }
    plays.push(Play {
      kind: :castling,
      routes: [
        Route { piece: king, from, via: [from + side], to: from + 2 * side },
        Route { piece: rook, from: corner, via: gap[..gap.size - 1], to: from + side },
      ],
    })
  }

  plays
}

fn Game.drops(self, to: Int) -> List<Play> {
  if not @is_empty(to) or @cells.count(cell => cell?.is_white == @is_whites_turn) >= 16 {
    return []
  }

  piece = Piece { man: :knight, is_white: @is_whites_turn }
  [Play { kind: :new_piece, routes: [Route { piece, from: none, to }] }]
}

fn checker(square: Int) -> Piece? {
  row = square / 8
  if row is 3 | 4 or (row + square) % 2 == 1 {
    none
  } else {
    Piece { man: :disc, is_white: row < 3 }
  }
}

fn Game.checkers_plays(self, from: Int) -> List<Play> {
  piece = @own_piece(from) else return []
  var plays =
    @slides(piece, from, [(-1, @forward()), (1, @forward())], 1).filter(play => play.kind == :plain)

  // Each chain has the squares that it has landed on, and those that it has jumped over.
  var chains: List<(List<Int>, List<Int>)> = [([], [])]
  while chains.pop() is some((via, jumped)) {
    for columns in [-1, 1] {
      over = shifted(via.last() else from, columns, @forward()) else continue
      to = shifted(over, columns, @forward()) else continue
      if not @is_enemy(over) or not @is_empty(to) { continue }
      kind: Kind = if via.is_empty() { :jump } else { :chain }
      plays.push(Play { kind, routes: [Route { piece, from, via, to }], captured: jumped + [over] })
      chains.push((via + [to], jumped + [over]))
    }
  }

  plays
}

fn reversi_disc(square: Int) -> Piece? {
  if square is 27 | 28 | 35 | 36 { Piece { man: :disc, is_white: square is 28 | 35 } } else { none }
}

// Turning a disc over is a capture, and a new piece on the same square.
fn Game.reversi_plays(self, placed: Int) -> List<Play> {
  if not @is_empty(placed) { return [] }
  var captured = List<Int>()
  for (columns, rows) in straight + diagonal {
    var line = List<Int>()
    for distance in 1..8 {
      square = shifted(placed, columns * distance, rows * distance) else break
      if @own_piece(square) is not none { captured.extend(line) }
      if not @is_enemy(square) { break }
      line.push(square)
    }
  }

  if captured.is_empty() { return [] }
  piece = Piece { man: :disc, is_white: @is_whites_turn }
  [
    Play {
      kind: :turning,
      routes: (captured + [placed]).map(to => Route { piece, from: none, to }),
      captured,
    },
  ]
}
