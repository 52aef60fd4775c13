import ./helpers { at, move }

test "squares are named by column and row" {
  expect square_named("a1") == 1 and square_named("h1") == 1 << 7
  expect square_named("a2") == 1 << 8 and square_named("h8") == u64(1) << 63
  expect square_named(each("", "a", "a0", "a9", "i1", "A1", "a11", "é")) is none
}

test "a move can't lift from an empty square, or land on a piece that stays" {
  position = at("a1 b2")
  expect move("a1", "a2").is_playable(position)
  expect move("a1", "b2", captured: "b2").is_playable(position)
  expect not move("a2", "a3").is_playable(position)
  expect not move("a1", "c3", captured: "c2").is_playable(position)
  expect not move("a1", "b2").is_playable(position)
}

test "a jump fits once the captured piece is off the board" {
  jump = move("a1", "c3", captured: "b2")
  expect not jump.fits(at("a1 b2"), at("b2 c3"), at("a1"))
  expect jump.fits(at("a1 b2"), at("c3"), at("a1 b2"))
}

test "a capture doesn't fit until its square has been seen empty" {
  capture = move("a1", "b2", captured: "b2")
  expect not capture.fits(at("a1 b2"), at("b2"), at("a1"))
  expect capture.fits(at("a1 b2"), at("b2"), at("a1 b2"))
}

test "castling explains its stages in either order" {
  castle = move("e1 h1", "f1 g1")
  expect castle.explains(at("e1 h1"), at(each("e1 h1", "h1", "e1", "", "g1 h1", "e1 f1", "f1 g1")))
}

test "a slide explains one piece on its way, and nothing else" {
  slide = move("a1", "a4", via: "a2 a3")
  position = at("a1 h8")
  expect slide.explains(position, at(each("h8", "a2 h8", "a3 h8", "a4 h8")))
  expect not slide.explains(position, at(each("a5 h8", "a2", "a1 a4 h8", "a2 a3 h8")))
}

test "a new piece may arrive before anything is lifted" {
  expect move("", "c3", captured: "a1").explains(at("a1"), at("a1 c3"))
}

test "castling explains no more pieces than it has" {
  castle = move("e1 h1", "f1 g1")
  expect not castle.explains(at("e1 h1"), at(each("e1 f1 h1", "f1 g1 h1", "e1 f1 g1", "d1 h1")))
}
