// What the worked examples in play/ share. They all use seed 1, whose first three maps are these:
// - Level 1 is the chain A, C, B, D. A to D hold 4, -1, -1 and 2, and a, d makes par.
// - On level 2, A to E hold -2, -1, 3, 2 and 2, and c, d and e make par in any order.
// - On level 3, a, b, f, f makes par.
import ./reader { message_row, top_row }

pub const par_on_level_3 = "abff"

// Runs that start at level 2, and at level 1, and reach level 3 with no star.
pub const from_2_to_3 = "ccde\r"
pub const from_1_to_3 = "aad\rccde\r"

// Escape, Up, F5, the middle of the keypad, Alt-Y, a letter that isn't ASCII, and a pasted y.
pub const odd_keys = ["\x1b", "\x1b[A", "\x1b[15~", "\x1b[E", "\x1by", "ÿ", "\x1b[200~y\x1b[201~"]

pub const starred = "You made par, and this map has its star."
pub const helped = "You made par with help"
pub const quit_question = "Quit, and end this run? Press y to quit, or any other key to cancel."

pub const star_question =
  "p costs this level's star. Press y to go ahead, or any other key to cancel."

pub fn expect_position(screen: Str, moves: Int, sacks: [Int], message: Str) {
  expect top_row(screen).contains("Moves {moves} ") and message_row(screen).contains(message)
  reader.read_map(screen).expect_sacks(sacks)
}

pub fn expect_stars(screen: Str, total: Int, message: Str) {
  expect top_row(screen).ends_with("Stars {total}") and message_row(screen).contains(message)
}

// Each of these changes one thing on a screen, so that a test can compare all the rest.
pub fn with_one_star(screen: Str) -> Text { screen.replace("Stars 0", "Stars 1") }

pub fn with_star_won(screen: Str) -> Text {
  with_one_star(screen).replace("Star to win", "   Star won")
}

pub fn with_star_lost(screen: Str) -> Text { screen.replace("Star to win", "  Star lost") }

pub fn with_way_back(screen: Str) -> Text { screen.replace("u undo", "< previous level  u undo") }
