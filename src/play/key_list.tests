// Which keys the last row lists.
import ../examples { from_1_to_3, from_2_to_3 }
import ../player { Player, screen_after }
import ../reader { key_row, listed_keys }

fn keys_after(keys: Str, level: Int) -> List<Text> { listed_keys(screen_after(keys, level)) }

test "on the first level, the list has every key that works, whether or not par is in reach" {
  expect key_row(screen_after(each("", "a", "b")))
    == "? hint  u undo  r restart  p back to par  q quit"
  expect key_row(screen_after(each("ad", "aad")))
    == "enter next  u undo  r restart  p back to par  q quit"
}

test "the list has < and Enter just when they'd do something" {
  expect keys_after("c<", level: 2) == ["?", "u", "r", "p", "q"]
  expect keys_after("{from_2_to_3}b", level: 2) == ["?", "<", "u", "r", "p", "q"]
  expect keys_after("{from_2_to_3}b<", level: 2) == ["?", "enter", "u", "r", "p", "q"]
  expect keys_after("aad\rccde<\r", level: 1) == ["?", "<", "u", "r", "p", "q"]
  expect key_row(screen_after("aad\rccde"))
    == "enter next  < previous level  u undo  r restart  p back to par  q quit"
  expect key_row(screen_after("{from_1_to_3}<<<b\r"))
    == "? hint  enter next  < previous level  u undo  r restart  p back to par  q quit"
}

test "a key stands out from its job, which is dim" {
  var player = Player.new(size: (each(37, 48, 80), 24))
  runs = player.frame_after("ad").runs().last() else panic("the screen has no rows")
  bright =
    runs.filter(run => not run.style.dim).flat_map(run => run.text.words().map(word => "{word}"))
  expect bright == ["enter", "u", "r", "p", "q"]
}

test "a narrow list leaves out Enter on an unsolved map, and then <, only for want of room" {
  (keys, columns, list) = each(
    ("<", 50, "? hint enter go < back u undo r reset p par q quit"),
    ("<", 49, "? hint  < back  u undo  r restart  p par  q quit"),
    ("<", 41, "? hint < back u undo r reset p par q quit"),
    ("<", 40, "? hint  u undo  r restart  p par  q quit"),
    ("<<", 43, "? hint enter go u undo r reset p par q quit"),
    ("<<", 42, "? hint  u undo  r restart  p par  q quit"),
    ("<cde", 43, "enter go < back u undo r reset p par q quit"),
    ("<cde", 37, "enter go u undo r reset p par q quit"),
  )

  expect key_row(screen_after(from_1_to_3 + keys, size: (columns, 24))) == list
}
