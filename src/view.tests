// The screen as a whole. The tests of each rule of play are in play/.
import ./examples { quit_question, star_question, starred }
import ./player { Player, screen_after }
import ./reader { top_row }

// The style of the one run of text that has these words.
fn style_of(frame: Frame, words: Str) -> Style {
  runs = frame.runs().flat_map(row => row.filter(run => run.text.contains(words)))
  expect runs.size == 1
  runs[0].style
}

test "the first screen shows the map, the goal and the keys" {
  screen = screen_after("")
  expect reader.read_map(screen).roads == ["AC", "BC", "BD"]
  reader.read_map(screen).expect_sacks([4, -1, -1, 2])
  expect screen.contains(each("Leave nobody short.", "all its roads.", "hint", "undo", "quit"))
}

test "the title is shortened, and then left out, to keep the score whole" {
  score = "Level 1   Moves 0   Par 2   Stars 0"
  (columns, title) = each((60, "Grain for Every Village"), (59, "Grain"), (42, "Grain"), (41, ""))
  expect top_row(screen_after("", size: (columns, 24)))
    == title.pad_end(columns - score.size) + score
}

test "a question is magenta, a verdict green and a hint cyan, all in bold, and progress is plain" {
  var player = Player.new()
  expect style_of(player.frame_after("p"), star_question) == Style { color: :magenta, bold: true }
  expect style_of(player.frame_after("na"), "A gave 1 sack. 1 village is short.") == Style {}
  expect style_of(player.frame_after("d"), starred) == Style { color: :green, bold: true }
  expect style_of(player.frame_after("u?"), "Hint:") == Style { color: :cyan, bold: true }
  expect style_of(player.frame_after("q"), quit_question) == Style { color: :magenta, bold: true }
}

test "a sack travels away from the giver down each road, and then the screen rests" {
  var player = Player.new()

  // C's two roads lead up from row 15 to row 7.
  leaving = player.frame_after("c").text().lines()
  expect leaving[15].count("●") == 2 and leaving[7].count("●") == 0
  expect player.session.next_timeout() == frame_time

  player.session.advance(travel_time - 1ms)
  arriving = player.frame().text().lines()
  expect arriving[15].count("●") == 0 and arriving[7].count("●") == 2

  expect player.screen().lines()[7].count("●") == 0
  expect player.session.next_timeout() is none
}

test "no sack travels after an undo, a restart, going back to par or a change of level" {
  var player = Player.new()
  frame = player.frame_after(each("cbu", "cbr", "cbru", "abpy", "abpyu", "ad\rc<", "ad\r<c\r"))
  expect reader.read_map(frame.text()).sacks_near.is_empty()
}
