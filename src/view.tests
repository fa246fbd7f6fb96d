// The screen as a whole. The tests of each rule of play are in play/.
import ./player { Player, screen_after }
import ./reader

test "the first screen shows the map, the goal and the keys" {
  screen = screen_after("")
  expect reader.read_map(screen).roads == ["AC", "BC", "BD"]
  reader.read_map(screen).expect_sacks([4, -1, -1, 2])
  expect screen.contains(each("Leave nobody short.", "all its roads.", "hint", "undo", "quit"))
}

test "a sack travels away from the giver down each road, and then the screen rests" {
  var player = Player.new()

  // C's two roads lead up from row 15 to row 7.
  leaving = player.frame_after("c").text().lines()
  expect leaving[15].count("●") == 2 and leaving[7].count("●") == 0
  expect player.session.next_timeout() == frame_time

  player.session.advance(travel_time - 1ms)
  arriving = player.frame().text().lines()
  expect arriving[15].count("●") == 0 and arriving[7].count("●") == 2

  expect player.screen().lines()[7].count("●") == 0
  expect player.session.next_timeout() is none
}

test "no sack travels after an undo, a restart, going back to par or a change of level" {
  var player = Player.new()
  frame = player.frame_after(each("cbu", "cbr", "cbru", "abpy", "abpyu", "ad\rc<", "ad\r<c\r"))
  expect reader.read_map(frame.text()).sacks_near.is_empty()
}
