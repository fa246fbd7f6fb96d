import ./examples { from_1_to_3, from_2_to_3 }
import ./model
import ./player { Player, screen_after, standard_size }
import ./reader { key_row, listed_keys, message_row, star_words, top_row }
import ./trial { Steps, play_beside_model }

test "the first screen shows the map, the goal and the keys" {
  screen = screen_after("")
  expect reader.read_map(screen).roads == ["AC", "BC", "BD"]
  reader.read_map(screen).expect_sacks([4, -1, -1, 2])
  expect screen.contains(each("Leave nobody short.", "all its roads.", "hint", "undo", "quit"))
}

test "a sack travels away from the giver down each road, and then the screen rests" {
  var player = Player.new()

  // C's two roads lead up from row 15 to row 7.
  leaving = player.frame_after("c").text().lines()
  expect leaving[15].count("●") == 2 and leaving[7].count("●") == 0
  expect player.session.next_timeout() == frame_time

  player.session.advance(travel_time - 1ms)
  arriving = player.frame().text().lines()
  expect arriving[15].count("●") == 0 and arriving[7].count("●") == 2

  expect player.screen().lines()[7].count("●") == 0
  expect player.session.next_timeout() is none
}

test "no sack travels after an undo, a restart, going back to par or a change of level" {
  var player = Player.new()
  frame = player.frame_after(each("cbu", "cbr", "cbru", "abpy", "abpyu", "ad\rc<", "ad\r<c\r"))
  expect reader.read_map(frame.text()).sacks_near.is_empty()
}

test "the list has every key that works, whether or not par is in reach" {
  expect key_row(screen_after(each("", "a", "b")))
    == "? hint  u undo  r restart  p back to par  q quit"
  expect key_row(screen_after(each("ad", "aad")))
    == "enter next  u undo  r restart  p back to par  q quit"
}

fn keys_after(keys: Str, level: Int) -> List<Text> { listed_keys(screen_after(keys, level)) }

test "the list has < and Enter just when they'd do something" {
  expect keys_after("c<", level: 2) == ["?", "u", "r", "p", "q"]
  expect keys_after("{from_2_to_3}b", level: 2) == ["?", "<", "u", "r", "p", "q"]
  expect keys_after("{from_2_to_3}b<", level: 2) == ["?", "enter", "u", "r", "p", "q"]
  expect keys_after("aad\rccde<\r", level: 1) == ["?", "<", "u", "r", "p", "q"]
  expect key_row(screen_after("aad\rccde"))
    == "enter next  < previous level  u undo  r restart  p back to par  q quit"
  expect key_row(screen_after("{from_1_to_3}<<<b\r"))
    == "? hint  enter next  < previous level  u undo  r restart  p back to par  q quit"
}

test "a narrow list leaves out Enter on an unsolved map, and then <, only for want of room" {
  (keys, columns, list) = each(
    ("<", 50, "? hint enter go < back u undo r reset p par q quit"),
    ("<", 49, "? hint  < back  u undo  r restart  p par  q quit"),
    ("<", 41, "? hint < back u undo r reset p par q quit"),
    ("<", 40, "? hint  u undo  r restart  p par  q quit"),
    ("<<", 43, "? hint enter go u undo r reset p par q quit"),
    ("<<", 42, "? hint  u undo  r restart  p par  q quit"),
    ("<cde", 43, "enter go < back u undo r reset p par q quit"),
    ("<cde", 37, "enter go u undo r reset p par q quit"),
  )

  expect key_row(screen_after(from_1_to_3 + keys, size: (columns, 24))) == list
}

test "the smallest terminal has room for the map, its star and either question" {
  (keys, message) = each(
    ("", "Leave nobody short. Press a letter."),
    ("p", "p costs the star. y goes ahead."),
    ("pq", "Quit? Press y to quit."),
  )

  screen = screen_after(keys, size: (37, 13))
  expect reader.read_map(screen).roads == ["AC", "BC", "BD"]
  expect star_words(screen) == ["Star to win"] and message_row(screen) == message
}

test "in a terminal that's too small, a whole question shows in place of the request for room" {
  var player = Player.new(level: 10)
  (key, subject) = each(("q", "Quit"), ("p", "star"))
  player.press(key)
  rows = each(1, 2, 3, 8, 17)
  for columns in 8..=80 {
    player.session.resize((columns, rows))
    screen = player.screen()
    question = top_row(screen)
    expect question.contains(subject) and question.words().has("y")
    expect not question.contains("…") and not screen.contains("63 by 18")
  }
}

test "every level fits 80 by 24" {
  level = each(1..=11)
  seen = reader.read_map(screen_after("", level))
  expect seen.roads.size == App.new(1, level).game.puzzle.roads.size
}

test "a terminal that's too small is told just the size that it needs" {
  cramped = screen_after("", 10, each((62, 18), (63, 17)))
  expect cramped.contains("63 by 18") and reader.read_map(cramped).stocks.is_empty()
  expect reader.read_map(screen_after("", 10, (63, 18))).stocks.size == 12
}

test "even a very small terminal is told the size that it needs" {
  screen = screen_after(each("", "?"), 10, each((80, 1), (80, 5), (80, 6), (20, 6), (10, 8)))
  expect screen.words().list().join(" ").contains("63 by 18")
}

test "the size that's asked for is enough from the first move to the last, and no less would do" {
  level = each(1..=10)
  words = screen_after("", level, (30, 10)).words().list()
  by = words.find("by") else panic("it doesn't ask for a size")
  (some(columns), some(rows)) =
    (words[by - 1].to_int(), words[by + 1].to_int()) else panic("the size isn't two numbers")
  expect reader.read_map(screen_after("", level, (columns - 1, rows))).stocks.is_empty()
  expect reader.read_map(screen_after("", level, (columns, rows - 1))).stocks.is_empty()

  var player = Player.new(level: level, size: (columns, rows))
  roads = model.road_names(player.app.game.puzzle.roads)
  while player.app.game.hint() is some(hint) {
    for key in ['?', model.letter_of(hint.giver)] {
      expect reader.read_map(player.screen_after("{key}")).roads == roads
    }
  }
}

test "a narrow terminal gets all of a hint's count" {
  expect screen_after("aaa?", 5, each((80, 24), (52, 18))).contains(" 19 moves")
}

// It takes 8 columns to write a size.
test "a terminal that's too small shows the whole size that it needs, and no other number" {
  var player = Player.new(level: 10)
  player.press(each("", "aaa?"))
  rows = each(1, 2, 3, 5, 17)
  for columns in 8..=80 {
    player.session.resize((columns, rows))
    expect player.screen().words().filter(word => word[0].is_digit()) == ["63", "18"]
  }
}

test "the keys still work while the terminal is too small" {
  var player = Player.new(size: (20, 6))
  expect reader.read_map(player.screen_after("bcub")).stocks.is_empty()
  player.session.resize(standard_size)
  expect player.screen() == screen_after("bb")
}

test "a screen of any size can be drawn" (columns: u8, rows: u8) {
  _ = screen_after("a?", 5, (Int(columns), Int(rows)))
}

test "the whole map is shown or else a larger terminal is asked for, and never both" {
  screen = screen_after(each("", "ad"), 1, (each(35..=42), each(11..=15)))
  seen = reader.read_map(screen)
  expect (seen.stocks.size, seen.roads.size)
    == if screen.contains("Enlarge") { (0, 0) } else { (4, 3) }
}

// The things that a message can say, each with all of its wordings.
const phrases: List<List<Text>> = [
  ["Leave nobody short"],
  ["Hint:"],
  [" gave"],
  ["Nobody is short!", "Solved"],
  ["You made par"],
  ["over par"],
  ["lost par"],
  ["Par is made"],
  ["with help"],
  ["has its star", "with a star"],
  ["Par is in reach"],
  ["Par is out of reach", "Par lost"],
  ["Quit"],
  ["costs this level's star", "costs the star"],
]

// What a message tells, however it's worded: its phrases, its numbers, the villages that it names,
// and whether it offers p or y.
fn facts_in(message: Str) -> List<Text> {
  said = phrases.filter(wordings => wordings.any(wording => message.contains(wording)))
  words = message.words().map(word => "{word.trim_chars(ascii_set(".,"))}")
  said.map(wordings => wordings[0]) + words.filter(
    word => word[0].is_digit() or word.size == 1 and word[0] is 'A'..='L' | 'p' | 'y'
  )
}

// The model has checked the words at 80 by 24, so that screen says what the others have to tell.
fn expect_whole_words_at_every_width(edit player: Player) {
  wide = player.frame().text()
  star = star_words(wide)
  score = top_row(wide).trim_prefix("Grain for Every Village").words().list().join(" ")
  (narrowest, map_rows) = picture.smallest_size(player.app.layout)
  rows = map_rows + rows_around_map
  for columns in narrowest..=80 {
    player.session.resize((columns, rows))
    screen = player.frame().text()
    expect top_row(screen).words().list().join(" ").ends_with(score)
    expect star.size == 1 and star_words(screen) == star
    expect message_row(screen).ends_with(".")
    expect facts_in(message_row(screen)) == facts_in(message_row(wide))

    // It takes 50 columns to list every key.
    keys = listed_keys(screen)
    optional: List<Text> = if player.app.game.is_solved() { ["<"] } else { ["<", "enter"] }
    expect keys
      == listed_keys(wide).filter(key => keys.has(key) or columns >= 50 or not optional.has(key))
    expect key_row(screen).ends_with("q quit")
  }
}

test "wherever the map fits, the score, the star, the message and the keys are whole" (
  seed: u64,
  level: u8,
  steps: Steps,
) {
  var trial = play_beside_model(seed, 1 + level % 11, steps)
  expect_whole_words_at_every_width(edit trial.player)
}

// Random steps seldom win, and never run up a long number. When all four give, nothing changes.
test "each kind of message is whole on the narrowest map, even with a number in the thousands" {
  wasted = "bcad".repeat(250)
  mess = "a".repeat(1000)
  var player = Player.new()
  unsolved: List<Text> = ["", "b", "?", "b?", "p", "py", "bpy", "q", "{mess}?"]
  solved: List<Text> = ["ad", "?ad", "adp", "?adp", "aad", "{wasted}ad"]
  player.press(each(unsolved + solved))
  expect_whole_words_at_every_width(edit player)
}

test "the words are whole on a level that's been gone back to, with each mix of keys" {
  var player = Player.new()
  player.press(from_1_to_3 + each("", "<", "<?", "<cde", "<<", "<<ad"))
  expect_whole_words_at_every_width(edit player)
}
