import system { FakeEnv, FakeLog, FakeStdout }

// Runs main once, and returns its exit code and what it printed.
fn run_main(touches: Str) -> (u8, Text) {
  var stdout = FakeStdout.new()
  env = FakeEnv { arguments: touches.words().map(word => "{word}") }
  code = with Console = edit stdout, Log = FakeLog.new(), Env = env { main() }
  (code, stdout.out.utf8_lossy())
}

test "the story has three accepted moves, and takes one back" {
  (code, output) = run_main("")
  expect code == 0 and output.count("is accepted") == 3 and output.count("is taken back") == 1
  expect output.contains("  5 [.] B  B [.]   Chime: [392, 330] Hz\n  4  .  . *o* . ")
}

test "a game with a capture can be played to its end" {
  (code, output) = run_main("a1,a3 d5,d3 a3,a4 d3,d2 b5 a4 b5 b5 b5")
  expect code == 0 and output.count("is accepted") == 5
  expect output.contains("The game is over, and black has lost.")
}

test "a reply answers a question, until it's put back" {
  (code, output) = run_main("b1,b2 d5,d3 d3,d5")
  expect code == 0 and output.count("is accepted") == 2 and output.count("is taken back") == 2
  expect output.count("To white: Is that your move?") == 2
}

test "a square that's off the board is refused" {
  expect run_main(each("e1", "a6", "a1,", "x")).0 == 2
}
