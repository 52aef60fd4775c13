import ./helpers { at, move }

// A knight on b1 can go to a3 or capture on c3, and a pawn on e2 can go one square or two.
fn survey_of(board: Str, lifted: Str) -> Survey {
  table = [
    move("b1", "a3"),
    move("b1", "c3", captured: "c3"),
    move("e2", "e3"),
    move("e2", "e4", via: "e3"),
  ]

  survey(table, Evidence { position: at("b1 c3 e2"), board: at(board), lifted: at(lifted) })
}

test "lifting a piece narrows the table to its moves" {
  expect survey_of("c3 e2", "b1") == Survey { possible: 2, lift: at("c3"), place: at("a3") }
}

test "lifting the captured piece first narrows it to the capture" {
  expect survey_of("b1 e2", "c3") == Survey { possible: 1, lift: at("b1"), place: at("c3") }
}

test "a board can fit one move and be on the way to another" {
  expect survey_of("b1 c3 e3", "e2") == Survey {
    possible: 2,
    fitting: 1,
    last_fit: move("e2", "e3"),
    picked: 1,
    index: 2,
    landings: at("e3"),
    place: at("e4"),
  }
}

test "no move explains two lifted pieces" { expect survey_of("c3", "b1 e2") == Survey {} }
