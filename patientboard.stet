// Follows a board game from scans of which squares are occupied. It works out which legal move was
// made, asks when it can't be sure, and guides the players back after a mistake or a bump.

pub module

must not panic

import ./moves

pub type Squares = moves.Squares
pub type Move = moves.Move

// Returns the square with a name from "a1" to "h8". a1 is bit 0, h1 is bit 7 and h8 is bit 63.
pub fn square_named(name: Str) -> Squares? { moves.square_named(name) }
