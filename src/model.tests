// A slow, plain version of the game, written from the spec's words. It calls none of the program.
import ./rules { Road }

pub fn after_giving(roads: [Road], sacks: [Int], giver: Size) -> List<Int> {
  var after = copy sacks
  for road in roads {
    for (here, there) in [(road.from, road.to), (road.to, road.from)] {
      if here != giver { continue }
      after[here] -= 1
      after[there] += 1
    }
  }

  after
}

pub fn nobody_is_short(sacks: [Int]) -> Bool { sacks.all(held => held >= 0) }

// Tries every sequence of moves, the shortest first.
pub fn fewest_moves(roads: [Road], sacks: [Int], max_moves: Size) -> Size? {
  var reached = Set<List<Int>>()
  reached.add(copy sacks)
  for moves in 0..=max_moves {
    if reached.any(position => nobody_is_short(position)) { return moves }
    if moves == max_moves { break }

    var next = Set<List<Int>>()
    for position in reached {
      for giver in 0..sacks.size { next.add(after_giving(roads, position, giver)) }
    }

    reached = next
  }

  none
}

// Follows a player who always picks a village with the most sacks, down every branch of each tie.
pub fn richest_can_win(roads: [Road], sacks: [Int], max_moves: Size) -> Bool {
  var reached = Set<List<Int>>()
  reached.add(copy sacks)
  for _ in 0..=max_moves {
    if reached.any(position => nobody_is_short(position)) { return true }

    var next = Set<List<Int>>()
    for position in reached {
      for giver, held in position {
        if position.all(other => other <= held) { next.add(after_giving(roads, position, giver)) }
      }
    }

    reached = next
  }

  false
}

// Says whether this many moves are enough. Trying every sequence is too slow on a large map, so
// this only tries the neighbors of the poorest village, one of which has to give for each missing
// sack.
pub fn can_finish_in(roads: [Road], sacks: [Int], max_moves: Int) -> Bool {
  var reached = Set<List<Int>>()
  reached.add(copy sacks)
  for moves_left in reverse 0..max_moves + 1 {
    var next = Set<List<Int>>()
    for position in reached {
      poorest = position.find_min_by(held => held) else panic("there are no villages")
      if position[poorest] >= 0 { return true }
      if -position[poorest] > moves_left { continue }
      for road in roads_from(roads, poorest) {
        next.add(after_giving(roads, position, road.from + road.to - poorest))
      }
    }

    reached = next
  }

  false
}

pub data Position { sacks: List<Int>, moves: List<Size> = [] }

// One map in play. Undo works by keeping every position, of which the last is the present one.
pub data Table {
  roads: List<Road>,
  par: Size,
  positions: List<Position>,
  had_help: Bool = false,
  has_star: Bool = false,
}

pub fn Table.new(roads: [Road], sacks: [Int], par: Size) -> Table {
  Table { roads, par, positions: [Position { sacks }] }
}

pub fn Table.present(self) -> Position { @positions[@positions.size - 1] }

pub fn Table.is_solved(self) -> Bool { nobody_is_short(@present().sacks) }

fn Table.is_star_to_win(self) -> Bool { not @has_star and not @had_help }

pub fn Table.star_in_words(self) -> Text {
  if @has_star { "Star won" } else if @had_help { "Star lost" } else { "Star to win" }
}

fn Table.give(edit self, giver: Size) {
  @positions.push(@position_after(@present(), giver))
  if @is_solved() and @present().moves.size == @par and not @had_help { @has_star = true }
}

fn Table.position_after(self, before: Position, giver: Size) -> Position {
  Position { sacks: after_giving(@roads, before.sacks, giver), moves: before.moves + [giver] }
}

pub fn Table.is_par_in_reach(self, position: Position) -> Bool {
  can_finish_in(@roads, position.sacks, @par - position.moves.size)
}

// Returns the village whose move lost par, if one did.
fn Table.back_to_par(edit self) -> Size? {
  moves = copy @present().moves
  var passed: List<Position> = [@positions[0]]
  for at, giver in moves { passed.push(@position_after(passed[at], giver)) }

  latest = passed.last_where(position => @is_par_in_reach(position)) else panic("par is wrong")
  culprit = try moves.get(latest.moves.size)
  @positions.push(latest)
  culprit
}

fn Table.restart(edit self) { @positions.push(@positions[0]) }

fn Table.undo(edit self) { @positions.truncate(max(@positions.size - 1, 1)) }

// Puts the map away until the next visit, when only its help and its star are remembered.
fn Table.leave(edit self) { @positions.truncate(1) }

pub type Question = quit | spend_star

// What's on show from the last ? or p.
pub type Answer = hint | par_lost_by(Size) | nothing_to_take_back

// A whole run, from its first key to its last.
pub data Run {
  level: Int,
  table: Table,
  // The other levels that the run has visited.
  put_away: Map<Int, Table> = Map(),
  answer: Answer? = none,
  question: Question? = none,
  last_key: Char? = none,
  has_ended: Bool = false,
}

// A key is the character that the terminal sends for it. `deal` gives the map of a new level.
pub fn Run.press(edit self, key: Char, deal: fn(Int) -> Table) {
  // Every key takes the question off the screen, and only y answers it.
  asked = @question.take()
  match key.lower_ascii() {
    'a'..='l' => @give(Int(key.lower_ascii()) - 'a')
    '?' => @ask_for_hint()
    'u' | '\x08' | '\x7f' => @undo()
    'r' => @restart()
    'p' => if @table.is_star_to_win() { @question = :spend_star } else { @back_to_par() }
    'q' => @question = :quit
    'y' if asked == Question.spend_star => @back_to_par()
    'y' if asked == Question.quit => @has_ended = true
    '\x03' => @has_ended = true
    '<' if @can_go_to_previous_level() => @visit(@level - 1, deal)
    '\n' if @last_key == '\r' => {}
    '\r' | '\n' if @can_go_to_next_level() => @visit(@level + 1, deal)
    else => {}
  }

  @last_key = key
}

pub fn Run.can_go_to_next_level(self) -> Bool { @table.is_solved() or @put_away.has(@level + 1) }

pub fn Run.can_go_to_previous_level(self) -> Bool { @put_away.has(@level - 1) }

pub fn Run.total_stars(self) -> Int {
  @put_away.count((_, other) => other.has_star) + Int(@table.has_star)
}

fn Run.give(edit self, giver: Size) {
  if giver >= @table.present().sacks.size or @table.is_solved() { return }
  @table.give(giver)
  @answer = none
}

fn Run.ask_for_hint(edit self) {
  if @table.is_solved() { return }
  @table.had_help = true
  @answer = :hint
}

fn Run.undo(edit self) {
  @table.undo()
  @answer = none
}

fn Run.restart(edit self) {
  if @table.present().moves.is_empty() { return }
  @table.restart()
  @answer = none
}

fn Run.back_to_par(edit self) {
  @table.had_help = true
  @answer = if @table.back_to_par() is some(culprit) {
    :par_lost_by(culprit)
  } else {
    :nothing_to_take_back
  }
}

fn Run.visit(edit self, level: Int, deal: fn(Int) -> Table) {
  @table.leave()
  @put_away[@level] = @table
  @table = @put_away.swap_remove(level) else deal(level)
  @level = level
  @answer = none
}

pub fn in_words(held: Int) -> Text {
  if held < 0 { "short {-held}" } else { "has {held}" }
}

// The villages are lettered in order.
pub fn letter_of(village: Size) -> Char { "ABCDEFGHIJKL".char_list()[village] }

// Each road as two letters, in sorted order.
pub fn road_names(roads: [Road]) -> List<Text> {
  roads.map(road => "{letter_of(road.from)}{letter_of(road.to)}").sorted()
}

pub fn roads_from(roads: [Road], village: Size) -> List<Road> {
  roads.filter(road => road.from == village or road.to == village)
}
