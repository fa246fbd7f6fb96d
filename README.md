# Grain for Every Village

This is a puzzle for the terminal, made for ten free minutes. Each village on a road map has some sacks of grain, or is short of some. When you press a village's letter, it gives: one sack goes down every one of its roads, even if that puts it in debt. Your goal is to leave nobody short, in as few moves as you can.

## How to play
Build the game and start it, in a UTF-8 terminal of at least 80 by 24.

    stet build
    tmp/main --seed 1

At 80 by 24, you'll see this:

    Grain for Every Village                      Level 1   Moves 0   Par 2   Stars 0
                                                                         Star to win
            ╭─────────────╮         ╭─────────────╮
            │      A      │         │      B      │
            │    has 4    │         │   short 1   │
            │   ● ● ● ●   │         │      ○      │
            ╰──────┬──────╯         ╰─────────────╯
                   │               ╱               ╲
                   │              ╱                 ╲
                   │             ╱                   ╲
                   │            ╱                     ╲
                   │           ╱                       ╲
                   │          ╱                         ╲
                   │         ╱                           ╲
                   │        ╱                             ╲
                   │       ╱                               ╲
            ╭──────┴──────╮                                 ╭─────────────╮
            │      C      │                                 │      D      │
            │   short 1   │                                 │    has 2    │
            │      ○      │                                 │     ● ●     │
            ╰─────────────╯                                 ╰─────────────╯

    Leave nobody short. Press a village's letter to send a sack down all its roads.
    ? hint  u undo  r restart  p back to par  q quit

Press a, and A sends a sack to C. Then press d, and D sends one to B. Now nobody is short, and the screen says "You made par, and this map has its star." Press Enter to go on to level 2, or q and then y to quit.

The same `--seed` always deals the same maps, and without it each run has new ones. `--level 7` starts at level 7, and takes any level from 1 to 1,000,000. Nothing is saved between runs.

| Key | What it does |
|-|-|
| a to l | It makes that village give, unless the map is solved. |
| ? | It shows the best next move from where you are, and how many moves are left. |
| p | It goes back to where par was last in reach, and names the village whose move lost it. |
| u or Backspace | It takes back a move, a restart or a whole p. |
| r | It restarts this map. |
| Enter | It goes on one level. |
| < | It goes back one level. |
| q | It asks whether to quit. |
| y | It agrees to the question on show. |
| Ctrl-C | It quits at once. |

### Par
A map's par is the fewest moves that solve it. Par is *in reach* while the moves you've made, plus the best finish from there, equal par. A hint tells you when it's out of reach, and p takes you back, even from a map that you've solved over par.

### Stars
A map earns one star when you solve it in par with no help on it so far. Help is any hint, or a p that you've agreed to, even one that takes nothing back. Undo, restart and changing level aren't help, but they don't take help back. You keep a star for the whole run, and you can go on without one. The heading shows your total, and under it the screen says "Star to win", "Star won" or "Star lost" for this level.

### Levels
The maps grow over ten levels, from 4 villages with no loops to 12 villages with 8 loops, and later levels are as hard as the tenth. From level 3 on, each map is a trap: you can't make par by always letting a richest village give.

You can move freely between the level that you started at and the furthest that you've reached, so you can go back for a star that's still to win. To go on from the furthest, the map on screen has to be solved, even if you solved it on an earlier visit. You always arrive at a map as it was dealt, and undo doesn't bring back your moves on the one that you left.

### Questions
The game asks before q ends your run, and before p costs you a star. It never asks before a hint. Only y or Y agrees. Any other key drops the question and then does its usual job, so a second q or p only asks again.

### Limits
- Some terminals send Enter as a carriage return and a line feed, so a line feed does nothing when it's the very next key after a carriage return, however late it comes. If your keyboard has an Enter of each kind, as a keypad does under tmux, and you press the line feed one straight after the other, you have to press it again.
- On a slow link, an arrow key whose bytes arrive apart can be read as a village's letter. Undo takes that move back.

## What's proved
These hold for every seed, map and position, and after any mix of moves, restarts, hints, returns to par, questions, undos and changes of level.

- **Giving** sends one sack down each of the giver's roads. No grain appears or vanishes, and only the giver loses any. A village can always give, until the map is solved.
- **Par.** Every map starts with a shortage, and can be solved in exactly par moves, but never in fewer.
- **Traps.** From level 3 on, you can't make par by always picking a richest village.
- **Hints.** An unsolved position always has a hint, and a hint is always for the position that you're in now. Following hints solves the map in the fewest moves possible from there.
- **Back to par,** once you've agreed or if it needn't ask, takes back just enough of your latest moves to put par in reach, and names the village whose move lost it. If par is in reach or made, it takes nothing back and adds nothing to undo. The game is never wrong about whether par is in reach.
- **Stars.** A level gives one star if you solve it in par before any help on it, counting help on earlier visits. It gives no others. Its star is still to win just until you've made par or had help there.
- **Questions.** Only a hint, or agreeing to p's question, loses a star. p asks just when the star is still to win, wherever you are on the map. Asking either question, or dropping it, changes nothing else: not the position, the stars, the hint or what undo will do.
- **Restart** goes back to the start of the same map.
- **Undo** takes back the latest move, restart or return to par that you haven't undone, and puts the sacks and the moves back exactly as they were. It stops only at the start of this visit to the map.
- **The same map.** A map depends only on the seed and the level. So within a run, a level always has the same map, however you come to it.
- **No skipping.** You never get past a level that you haven't solved in this run, or below the one that you started at.
- **Changing level.** You can go back one level from any but the run's first. You can go on one level from any below the furthest that you've reached, and from the furthest while its map is solved. You arrive at the map as it was dealt, with no moves, no hint and nothing to undo. At any other time, trying changes nothing.
- **Difficulty.** A map has the number of villages, the spare grain and the par that are set for its level. It has 12 villages at most, and none starts with more than 6 sacks or more than 6 short. Par rises at each level up to the tenth. No level has fewer villages, or more to spare, than an earlier one.
- **Clear roads.** A map's plan has just the villages and roads that are played on. In any space that's large enough, each village gets a box that's wholly inside it and clear of the others. Each road gets a route between its two villages, which touches no third box and crosses no other road.

The proofs don't cover the screen or the keyboard, which are only tested. Nor do they cover a step that crashes or never ends, as by running out of memory, overflowing a 64-bit count or searching forever for a map to deal. An index or a count that the compiler couldn't show to be in range is checked where it's used. If that check fails while a key is handled, the game goes back to how it was before that key.

## What's only tested
- **The drawing.** Tests trace the roads back from the screen's text, for random maps and terminal sizes, with and without a hint or a traveling sack. Others read the colors, and the dots and rings in a large box.
- **The keys and the words.** Random runs of keys on random maps are played beside a plain model. After every key, the two have to agree on the roads, the sacks, the score, the star, the message or question, the lit village, and whether ?, `<` and Enter are listed. Every ASCII byte is also sent, and has to do its key's job or nothing.
- **Quitting, agreeing and Enter.** Tests with random keys check that only Ctrl-C, or y straight after q, ends a run by the keyboard, that only y agrees to a question, and that each Enter counts once, however it's sent.
- **The terminal's size.** Tests check that every level fits 80 by 24, and that a terminal that's too small is told just the size that it needs. Wherever the map fits, the score, the star's words, the message and the list of keys aren't cut off, though under 50 columns the list may leave out `<`, and Enter on an unsolved map. A question is whole down to 8 columns.
- **The options.** Tests check that `--seed` and `--level` choose the map, that bad values are refused, and that two runs without a seed get different maps.
- **The dealer.** It tries random maps until one has the right par and, from level 3 on, a trap. Tests check that it finds one, which is connected and has its level's loops, and that three seeds deal known maps on levels 1 and 2. They also compare par with a brute-force search on levels 1 to 7, and traps with a plain greedy player on levels 3 to 11 and 1,000,000.
- **The built program.** test/run.stet plays it through ten maps, back and forward through them all, and out of a mess of 10,000 moves. How quickly a map or an answer comes is only timed by hand.

## Where things are
Run `stet prove --thorough` for the proofs, and `stet test --thorough --scripts` for the tests. NOTES.md has the rules that must always hold, and the finer points of play.

| In src/ | What it has |
|-|-|
| rules.stet | The move, and what counts as a solution |
| solver.stet | The fewest moves from a position |
| trap.stet | Whether always picking a richest village can make par |
| game.stet | A puzzle and its par, undo, hints and going back to par |
| atlas.stet, levels.stet | Random road maps, and the table of difficulty |
| app.stet | The levels reached and their stars, the help and the question on show, and the attempts that undo returns to |
| keys.stet | What each key does, and when |
| wording.stet | The words on the screen, for each width |
| view.stet, picture.stet | The screen's layout, and the drawing of the map |
| main.stet | The options, and starting up |
| proofs/ | The lemmas, and the claims about hints, undo, stars, changing levels and where roads run |
| play/ | The tests that press keys and read the screen, with a file for each rule |
| model.tests | A plain model of a whole run, which calls none of the program |
| player.tests, reader.tests | How a test presses keys, and how it reads a screen back |
| trial.tests | Random steps, and playing them beside the model |
| examples.tests, small_maps.tests | The maps, keys and checks that several tests share |
