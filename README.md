# Grain for Every Village

A puzzle for the terminal. Each village has some sacks of grain, or is short of some. Press a village's letter and it gives: one sack goes down every one of its roads, even if that puts it in debt. Leave nobody short, in as few moves as you can.

    ╭ A ──────╮     ╭ B ──────╮     ╭ C ──────╮
    │  has 2  ├─────┤  has 0  ├─────┤ short 1 │       A, A, B solves this one.
    ╰─────────╯     ╰─────────╯     ╰─────────╯

The maps grow over ten levels, from 4 villages with no loops and 4 sacks to spare, to 12 villages with 8 loops and none to spare.

## Playing

    stet build
    tmp/main
    tmp/main --level 7 --seed 42    # start further on, with maps that are the same each time

It needs a UTF-8 terminal. Every map fits in 80 by 24.

| Key | What it does |
|-|-|
| a to l | Makes that village give |
| ? | Shows the best next move from where you are, and how many are left |
| u or Backspace | Takes back a move or a restart |
| r | Restarts this map |
| Enter | Deals the next map, once this one is solved |
| q | Quits |

## What's proved
These hold for every map and position, in any call that doesn't run out of memory or overflow a 64-bit count.

- Giving sends one sack down each of the giver's roads. No grain appears or vanishes, and only the giver loses any.
- Every puzzle starts with a shortage, and can be solved in exactly par moves. No sequence of moves solves it in fewer.
- An unsolved position always has a hint, whatever moves led to it. Following hints solves the puzzle, in the fewest moves possible from there.
- Undoing a move puts the game back exactly as it was.

## What's only tested
- The screen and the keys. A test traces the roads back from the drawn text, for random maps and terminal sizes, and compares them and the villages' numbers with the puzzle's.
- Restarting, undoing a restart, and going on to the next level.
- That the dealer finds a map, and that it's connected, has no crossing roads, and is as hard as its level says. The dealer tries random maps until the solver accepts one.

Par is also compared with a brute-force search on levels 1 to 7. test/run.stet plays the built program through ten maps and a mess of 10,000 moves.

## Where things are
| File in src/ | What it has |
|-|-|
| rules.stet | The move, and what counts as a solution |
| solver.stet | The fewest moves from a position |
| game.stet | A puzzle and its par, undo and hints |
| proofs/ | The lemmas for the solver and the game |
| atlas.stet, levels.stet | Random road maps, and the table of difficulty |
| app.stet | The level, the hint on show, and restarts |
| picture.stet, view.stet, main.stet | Drawing the map, the screen and its keys, and starting up |
