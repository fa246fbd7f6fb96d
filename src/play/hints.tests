// Hints. What they cost is in stars.tests.
import ../examples { with_star_lost }
import ../model
import ../player { Player, screen_after }
import ../reader { Lit, hinted_village, message_row }
import ../trial { Step, Steps, play_beside_model }

test "a hint shows until a move or an undo" {
  expect screen_after("?").contains("Hint: let A give. The best finish from here takes 2 moves.")
  expect not screen_after("?a").contains("Hint:") and not screen_after("a?u").contains("Hint:")
}

test "a hint stays when there's nothing to restart, but goes when there's nothing to undo" {
  expect message_row(screen_after("?r"))
    == "Hint: let A give. The best finish from here takes 2 moves."
  expect screen_after("?ru") == with_star_lost(screen_after(""))
}

test "a hint lights up the village that it names, and after a move the giver is lit instead" {
  var player = Player.new(level: each(1..=10))
  roads = player.app.game.puzzle.roads
  for _ in 0..player.app.game.puzzle.par {
    hinted = player.frame_after("?")
    village = hinted_village(hinted.text()) else panic("there's no hint")
    expect reader.read_lit(hinted, :cyan) == Lit.around(roads, village)
    expect reader.read_lit(hinted, :yellow) == Lit {}
    expect reader.read_map(hinted.text()).roads == model.road_names(roads)

    moved = player.frame_after("{model.letter_of(village)}")
    expect reader.read_lit(moved, :yellow) == Lit.around(roads, village)
    expect reader.read_lit(moved, :cyan) == Lit {}
    expect reader.read_map(moved.text()).roads == model.road_names(roads)
  }
}

test "a hint offers p just when par is out of reach" {
  expect message_row(screen_after("c?", level: 2))
    == "Hint: let D give. The best finish from here takes 2 moves."
  expect message_row(screen_after("c?c?", level: 2))
    == "Hint: let D give. The best finish takes 2 moves. Par is out of reach: press p."
}

test "after any keys, pressing the letters that the hints name solves the map" (
  seed: u64,
  level: u8,
  steps: Steps,
) {
  var player = play_beside_model(seed, 1 + level % 10, steps.first_items(20)).player

  // A question could be covering the verdict, and n drops it.
  var screen = player.screen_after("n")
  while not screen.contains("Nobody is short") {
    advice = player.screen_after("?").cut_text("Hint: let ").1 else panic("there's no hint")
    screen = player.screen_after(advice[..1])
  }

  expect reader.read_map(screen).stocks.values().all(stock => stock.starts_with("has"))
}

// Canceling A's moves takes a hint for each of the others.
test "the screen agrees with the model on the largest map, while hints clean up after A" {
  everyone = List.filled_by(12, village => Step.give(u8(village)))
  steps = everyone + List.filled(3, Step.give(0)) + List.filled(45, Step.follow_hint)
  expect play_beside_model(1, 10, steps).run.table.is_solved()
}
