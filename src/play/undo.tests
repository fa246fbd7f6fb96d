// Undo and restart. Undoing a p is in back_to_par.tests.
import ../examples { with_one_star, with_star_lost, with_star_won, with_way_back }
import ../player { screen_after }
import ../trial { Step, play_beside_model }

test "moves are counted against par, and u or Backspace takes one back" {
  expect screen_after("ab").contains("Moves 2   Par 2")
  expect screen_after(each("abu", "abU", "ab\x7f")) == screen_after("a")
  expect screen_after("adu") == with_star_won(screen_after("a"))
  expect screen_after("auuu") == screen_after("")
}

test "r starts the same map again" {
  expect screen_after(each("r", "abr", "aadr")) == screen_after("")
  expect screen_after("a?r") == with_star_lost(screen_after(""))
}

test "undo takes back a restart, and then the moves before it" {
  expect screen_after(each("abru", "abrru", "abrcuu", "abrcruuu")) == screen_after("ab")
  expect screen_after("abruu") == screen_after("a")
}

test "undo stops at the start of a new map" {
  expect screen_after("brad\ruu") == with_way_back(with_one_star(screen_after("", level: 2)))
}

test "undo retraces moves, restarts and returns to par in the order that they came" {
  keys = "cabpydapbprep"
  passed = ["", "c", "ca", "cab", "c", "cd", "cda", "cd", "cdb", "cd", "", "e"]
  undos = each(1..passed.size)
  expect screen_after(keys + "u".repeat(undos), level: 2)
    == with_star_lost(screen_after(passed[passed.size - 1 - undos], level: 2))
}

test "the screen agrees with the model through several maps, with restarts and undos around each win" {
  one_map: List<Step> = [:give(1), :restart, :give(2), :hint, :restart, :undo, :undo, :undo, :undo]
    + List.filled(4, Step.follow_hint)
    + [:give(0), :restart, :enter, :undo, :undo, :follow_hint, :enter, :undo]
  expect play_beside_model(each(2, 3), 1, one_map + one_map + one_map).run.level == 4
}
