// Words that are written more briefly for a narrow terminal still tell all the same things.
import ../examples { from_1_to_3 }
import ../picture
import ../player { Player, screen_after }
import ../reader { key_row, listed_keys, message_row, star_words, top_row }
import ../trial { Steps, play_beside_model }

// The things that a message can say, each with all of its wordings.
const phrases: List<List<Text>> = [
  ["Leave nobody short"],
  ["Hint:"],
  [" gave"],
  ["Nobody is short!", "Solved"],
  ["You made par"],
  ["over par"],
  ["lost par"],
  ["Par is made"],
  ["with help"],
  ["has its star", "with a star"],
  ["Par is in reach"],
  ["Par is out of reach", "Par lost"],
  ["Quit"],
  ["costs this level's star", "costs the star"],
]

// What a message tells, however it's worded: its phrases, its numbers, the villages that it names,
// and whether it offers p or y.
fn facts_in(message: Str) -> List<Text> {
  said = phrases.filter(wordings => wordings.any(wording => message.contains(wording)))
  words = message.words().map(word => "{word.trim_chars(ascii_set(".,"))}")
  said.map(wordings => wordings[0]) + words.filter(
    word => word[0].is_digit() or word.size == 1 and word[0] is 'A'..='L' | 'p' | 'y'
  )
}

// The model has checked the words at 80 by 24, so that screen says what the others have to tell.
fn expect_whole_words_at_every_width(edit player: Player) {
  wide = player.frame().text()
  star = star_words(wide)
  score = top_row(wide).trim_prefix("Grain for Every Village").words().list().join(" ")
  (narrowest, map_rows) = picture.smallest_size(player.app.layout)
  rows = map_rows + 5  // the heading, the star, a blank row, the message and the keys
  for columns in narrowest..=80 {
    player.session.resize((columns, rows))
    screen = player.frame().text()
    expect top_row(screen).words().list().join(" ").ends_with(score)
    expect star.size == 1 and star_words(screen) == star
    expect message_row(screen).ends_with(".")
    expect facts_in(message_row(screen)) == facts_in(message_row(wide))

    // It takes 50 columns to list every key.
    keys = listed_keys(screen)
    optional: List<Text> = if player.app.game.is_solved() { ["<"] } else { ["<", "enter"] }
    expect keys
      == listed_keys(wide).filter(key => keys.has(key) or columns >= 50 or not optional.has(key))
    expect key_row(screen).ends_with("q quit")
  }
}

test "a narrow terminal gets all of a hint's count" {
  expect screen_after("aaa?", 5, each((80, 24), (52, 18))).contains(" 19 moves")
}

test "wherever the map fits, the score, the star, the message and the keys are whole" (
  seed: u64,
  level: u8,
  steps: Steps,
) {
  var trial = play_beside_model(seed, 1 + level % 11, steps)
  expect_whole_words_at_every_width(edit trial.player)
}

// Random steps seldom win, and never run up a long number. When all four give, nothing changes.
test "each kind of message is whole on the narrowest map, even with a number in the thousands" {
  wasted = "bcad".repeat(250)
  mess = "a".repeat(1000)
  var player = Player.new()
  unsolved: List<Text> = ["", "b", "?", "b?", "p", "py", "bpy", "q", "{mess}?"]
  solved: List<Text> = ["ad", "?ad", "adp", "?adp", "aad", "{wasted}ad"]
  player.press(each(unsolved + solved))
  expect_whole_words_at_every_width(edit player)
}

test "the words are whole on a level that's been gone back to, with each mix of keys" {
  var player = Player.new()
  player.press(from_1_to_3 + each("", "<", "<?", "<cde", "<<", "<<ad"))
  expect_whole_words_at_every_width(edit player)
}
