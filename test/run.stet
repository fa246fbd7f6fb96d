// Plays the built program, PROGRAM, on a terminal of its own. `main` lists the scenarios.
import exec
import net
import tasks
import extra/tui

const mess_size = 10_000

// `screen` is a terminal emulator, which shows what the program has sent so far.
type Player { terminal: net.ConnId, screen: tui.Pane }

// Types these keys, and returns the screen once it shows `expected`.
fn Player.press(edit self, keys: Str, expected: Str) -> Text {
  @terminal.add(keys.bytes)
  loop {
    shown = @screen.frame(0).text()
    if shown.contains(expected) and not @screen.is_updating() { return shown }
    output = tasks.limit_waits(60s, () => @terminal.next()) catch _ { none }
    _ = @screen.push(output else panic("it didn't show {expected}, but {shown}"))
  }
}

fn word_after(shown: Str, words: Str) -> Text {
  rest = shown.cut_text(words).1 else panic("there's no {words} in {shown}")
  rest.words().first() else panic("nothing follows {words}")
}

// Types these keys, and returns the rows of the map once this level shows with no moves.
fn Player.go_to(edit self, keys: Str, level: Int) -> Text {
  @press(keys, "Level {level}   Moves 0").lines()[2..22].join("\n")
}

fn Player.return_to(edit self, keys: Str, level: Int, map: Str) {
  shown = @go_to(keys, level)
  if shown != map { panic("level {level} was {map}, but now it's {shown}") }
}

// Following hints from the start has to make par exactly.
fn Player.solve_by_hints(edit self, level: Int) {
  start = @press("", "Level {level}   Moves 0")
  par = word_after(start, "Par ").to_int() else panic("par isn't a number")
  for move in 1..=par {
    giver = word_after(@press("?", "Hint:"), "Hint: let ")
    _ = @press(giver, "Moves {move} ")
  }

  _ = @press("", "You made par with help")
  _ = @press("", "Star lost")
}

// Starts the program with this seed or none, lets `play` use it, and quits.
fn with_program<E>(level: Int, seed: Int?, play: fn(edit Player) fails E) {
  program = Env.get("PROGRAM") else panic("PROGRAM isn't set")
  options = exec.Start {
    input: :terminal,
    output: :terminal,
    rows: 24,
    columns: 80,
    input_permit: exec.any_input(),
  }

  outcome = match seed {
    some(chosen) => exec.start("{program} --level {level} --seed {chosen}", options)
    none => exec.start("{program} --level {level}", options)
  }

  :started(child) = outcome else panic("it didn't start")
  terminal = Exec.stream(child, :input) else panic("it has no terminal")
  var player = Player { terminal, screen: tui.Pane.new(80, 24, 0) }
  play(edit player)
  _ = player.press("q", "Press y to quit")
  player.terminal.add("y".bytes)

  // Read to the end, since it can't end while the terminal's buffer is full.
  while tasks.limit_waits(10s, () => player.terminal.next()) is not none {}
  if not exec.wait_for_end(child) is :exited(0) { panic("it didn't end cleanly") }
}

// Goes from level 1 to level 11, and returns each level's map as it was dealt.
fn solve_ten_maps(edit player: Player) -> List<Text> {
  var maps: List<Text> = [player.go_to("", 1)]
  for level in 1..=10 {
    player.solve_by_hints(level)
    maps.push(player.go_to("\r", level + 1))
  }

  maps
}

fn go_back_and_forth_through_every_map(edit player: Player, maps: [Text]) {
  for level in reverse 1..11 { player.return_to("<", level, maps[level - 1]) }
  for level in 2..=11 { player.return_to("\r\n", level, maps[level - 1]) }
}

// This starts on level 11, which has the largest map.
fn recover_from_a_huge_mess(edit player: Player, maps: [Text]) {
  // The keys go in batches, since the terminal's buffer is small.
  for sent in 100..=mess_size by 100 { _ = player.press("a".repeat(100), "Moves {sent} ") }
  _ = player.press("p", "costs this level's star")
  _ = player.press("y", "the move that lost par")
  _ = player.press("u", "Moves {mess_size} ")
  _ = player.press("?", "Hint:")
  _ = player.press("p", "the move that lost par")
  _ = player.press("u", "Moves {mess_size} ")
  _ = player.press("r", "Moves 0 ")
  _ = player.press("u", "Moves {mess_size} ")
  player.return_to("<", 10, maps[9])
  player.return_to("\r", 11, maps[10])
}

fn go_back_with_no_seed(edit player: Player) {
  tenth = player.go_to("", 10)
  player.solve_by_hints(10)
  eleventh = player.go_to("\r", 11)
  player.return_to("<", 10, tenth)
  player.return_to("\r", 11, eleventh)
}

// This is here because `--help` ends the process, and so would end a test of `main`.
fn ask_for_usage() {
  program = Env.get("PROGRAM") else panic("PROGRAM isn't set")
  usage = exec.output("{program} --help", timeout: 60s)
  if not (usage.contains("--level") and usage.contains("--seed")) { panic("--help said {usage}") }
}

fn main() {
  ask_for_usage()
  with_program(level: 1, seed: 1, play: (edit player) => {
    maps = solve_ten_maps(edit player)
    go_back_and_forth_through_every_map(edit player, maps)
    recover_from_a_huge_mess(edit player, maps)
  })

  with_program(level: 10, seed: none, play: (edit player) => go_back_with_no_seed(edit player))
}
