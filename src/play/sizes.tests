// How much room a map needs, and what shows in a terminal that's too small.
import ../app { App }
import ../examples { expect_stars, helped }
import ../model
import ../player { Player, screen_after, standard_size }
import ../reader { message_row, star_words, top_row }

test "every level fits 80 by 24" {
  level = each(1..=11)
  seen = reader.read_map(screen_after("", level))
  expect seen.roads.size == App.new(1, level).game.puzzle.roads.size
}

test "the smallest terminal has room for the map, its star and either question" {
  (keys, message) = each(
    ("", "Leave nobody short. Press a letter."),
    ("p", "p costs the star. y goes ahead."),
    ("pq", "Quit? Press y to quit."),
  )

  screen = screen_after(keys, size: (37, 13))
  expect reader.read_map(screen).roads == ["AC", "BC", "BD"]
  expect star_words(screen) == ["Star to win"] and message_row(screen) == message
}

test "a terminal that's too small is told just the size that it needs" {
  cramped = screen_after("", 10, each((62, 18), (63, 17)))
  expect cramped.contains("63 by 18") and reader.read_map(cramped).stocks.is_empty()
  expect reader.read_map(screen_after("", 10, (63, 18))).stocks.size == 12
}

test "even a very small terminal is told the size that it needs" {
  screen = screen_after(each("", "?"), 10, each((80, 1), (80, 5), (80, 6), (20, 6), (10, 8)))
  expect screen.words().list().join(" ").contains("63 by 18")
}

test "the size that's asked for is enough from the first move to the last, and no less would do" {
  level = each(1..=10)
  words = screen_after("", level, (30, 10)).words().list()
  by = words.find("by") else panic("it doesn't ask for a size")
  (some(columns), some(rows)) =
    (words[by - 1].to_int(), words[by + 1].to_int()) else panic("the size isn't two numbers")
  expect reader.read_map(screen_after("", level, (columns - 1, rows))).stocks.is_empty()
  expect reader.read_map(screen_after("", level, (columns, rows - 1))).stocks.is_empty()

  var player = Player.new(level: level, size: (columns, rows))
  roads = model.road_names(player.app.game.puzzle.roads)
  while player.app.game.hint() is some(hint) {
    for key in ['?', model.letter_of(hint.giver)] {
      expect reader.read_map(player.screen_after("{key}")).roads == roads
    }
  }
}

// It takes 8 columns to write a size.
test "a terminal that's too small shows the whole size that it needs, and no other number" {
  var player = Player.new(level: 10)
  player.press(each("", "aaa?"))
  rows = each(1, 2, 3, 5, 17)
  for columns in 8..=80 {
    player.session.resize((columns, rows))
    expect player.screen().words().filter(word => word[0].is_digit()) == ["63", "18"]
  }
}

test "in a terminal that's too small, a whole question shows in place of the request for room" {
  var player = Player.new(level: 10)
  (key, subject) = each(("q", "Quit"), ("p", "star"))
  player.press(key)
  rows = each(1, 2, 3, 8, 17)
  for columns in 8..=80 {
    player.session.resize((columns, rows))
    screen = player.screen()
    question = top_row(screen)
    expect question.contains(subject) and question.words().has("y")
    expect not question.contains("…") and not screen.contains("63 by 18")
  }
}

test "the keys still work while the terminal is too small" {
  var player = Player.new(size: (20, 6))
  expect reader.read_map(player.screen_after("bcub")).stocks.is_empty()
  player.session.resize(standard_size)
  expect player.screen() == screen_after("bb")
}

test "p and y work while the terminal is too small, and the answer shows once it's enlarged" {
  var player = Player.new(size: (30, 8))
  expect top_row(player.screen_after("bpy")) == "Enlarge to 37 by 13"

  player.session.resize(standard_size)
  screen = player.screen()
  expect top_row(screen).contains("Moves 0 ") and star_words(screen) == ["Star lost"]
  expect message_row(screen) == "Back to just before B gave, which was the move that lost par."
  expect_stars(player.screen_after("ad"), 0, helped)
}

test "a screen of any size can be drawn" (columns: u8, rows: u8) {
  _ = screen_after("a?", 5, (Int(columns), Int(rows)))
}

test "the whole map is shown or else a larger terminal is asked for, and never both" {
  screen = screen_after(each("", "ad"), 1, (each(35..=42), each(11..=15)))
  seen = reader.read_map(screen)
  expect (seen.stocks.size, seen.roads.size)
    == if screen.contains("Enlarge") { (0, 0) } else { (4, 3) }
}
