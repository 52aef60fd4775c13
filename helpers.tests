import ./moves { Move, Squares, square_named }

// Reads a list of squares, such as "e2 e4".
pub fn at(names: Str) -> Squares {
  var squares: Squares = 0
  for name in names.words() {
    squares |= square_named(name) else panic("{name} isn't a square")
  }

  squares
}

pub fn move(from: Str, to: Str, captured: Str = "", via: Str = "") -> Move {
  Move { from: at(from), to: at(to), captured: at(captured), via: at(via) }
}
