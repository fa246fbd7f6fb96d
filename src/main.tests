// These tests run the real main on a fake terminal. Time is simulated, so waiting takes no time.
import sockets { FakeSignals }
import system { FakeEnv, FakeLog, FakeStdin, FakeStdout }
import unix { FakeTerminal }
import extra/tui
import ./levels
import ./model
import ./reader

with Env = FakeEnv.new(),
  Log = FakeLog.new(),
  Signals = FakeSignals.new(),
  Stdin = FakeStdin { input: [], stays_open: true },
  Stdout, Console = FakeStdout.new(),
  Terminal = FakeTerminal.new()

// Returns what the terminal showed just before the program gave it back.
fn last_screen() -> Text {
  var screen = tui.Pane.new(80, 24, 0)
  _ = screen.push(Stdout.out.cut_bytes("\x1b[?1049l").0)
  screen.frame(0).text()
}

// Runs the program, types these keys and then quits, and returns the map that it showed last.
fn map_after(arguments: List<Text>, keys: Str = "") -> reader.Seen {
  Env.arguments = arguments
  Stdout.out.clear()
  Stdin.after(1s, keys)
  Stdin.after(2s, "qy")
  expect main() == 0
  reader.read_map(last_screen())
}

fn expect_start_of(seen: reader.Seen, seed: u64, level: Int) {
  puzzle = levels.deal(seed, level).puzzle
  expect seen.roads == model.road_names(puzzle.roads)
  seen.expect_sacks(puzzle.sacks)
}

test "q and then y quits, and the terminal is put back" {
  // If a key were lost, the program would rightly keep running.
  run_as_written()
  Stdin.after(1s, "a")
  Stdin.after(2s, "q")
  Stdin.after(3s, each("y", "Y"))
  expect main() == 0 and Terminal.mode is :normal
  expect Stdout.out.contains("quit")
}

test "Ctrl-C quits at once, even at a question, and isn't a success" {
  run_as_written()
  Stdin.after(1s, each("\x03", "q\x03"))
  expect main() == 130
}

test "the terminal is put back after SIGTERM" {
  run_as_written()  // If the signal were lost, the program would rightly keep running.
  Signals.after(1s, :term)
  _ = main()
  expect Terminal.mode is :normal and Signals.exit_signal == :term
}

test "it says so if there's no terminal" {
  Terminal.attached = false
  expect main() == 1 and Log.lines.any(line => line.contains("can't use the terminal"))
}

test "--level chooses where to start" {
  run_as_written()
  Env.arguments = ["--level", "7"]
  Stdin.after(1s, "qy")
  expect main() == 0 and last_screen().contains("Level 7")
}

test "--seed chooses the map" {
  run_as_written()
  (seed, level) = (each(0, 42, u64.max_value()), each(10, 1_000_000))
  expect_start_of(map_after(["--seed", "{seed}", "--level", "{level}"]), seed, level)
}

test "the seed carries on to the next map" {
  run_as_written()
  expect_start_of(map_after(["--seed", "1"], "ad\r"), seed: 1, level: 2)
}

test "without --seed, each run has its own map" {
  run_as_written()
  first = map_after(["--level", "10"])
  second = map_after(["--level", "10"])
  expect first.stocks.size == 12 and second.stocks.size == 12 and first != second
}

test "there's no level 0, and no starting past level 1,000,000" {
  run_as_written()
  Env.arguments = ["--level", each("0", "1000001")]
  expect main() == 2
}

test "a seed that isn't a number from 0 to 2^64 - 1 is refused by name" {
  run_as_written()
  Env.arguments = ["--seed", each("x", "-1", "18446744073709551616")]
  expect main() == 2 and Log.lines.any(line => line.contains("--seed"))
}
