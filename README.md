# Grain for Every Village

A puzzle for the terminal. Each village has some sacks of grain, or is short of some. Press a village's letter and it gives: one sack goes down every one of its roads, even if that puts it in debt. Leave nobody short, in as few moves as you can.

    ╭ A ──────╮     ╭ B ──────╮     ╭ C ──────╮
    │  has 2  ├─────┤  has 0  ├─────┤ short 1 │       A, A, B solves this one.
    ╰─────────╯     ╰─────────╯     ╰─────────╯

The maps grow over ten levels, from 4 villages with no loops and 4 sacks to spare, to 12 villages with 8 loops and 2 to spare. Each has a par, which is the fewest moves that solve it.

**Traps.** From level 3 on, you can't make par by always letting the richest village give, however you break ties.

**Back to par.** Par is *in reach* while the moves you've made, plus the best finish from there, equal par. After a slip, p takes you back to the latest position where it was, and names the village whose move lost it. It works on a map that you've solved over par too. A hint also tells you when par is out of reach.

**Stars.** A map earns a star when you solve it in par with no help on it so far. Help is any hint, or a p that you've agreed to, even one that takes nothing back. Undo, restart and going back a level are free, but they don't take back help. A map earns one star at most, which you keep, and the heading shows this run's total. You can go on without one. Under the total, the screen says how this level's star stands:
- "Star to win": making par here without help adds one to your total. A bad move or a finish over par doesn't change that.
- "Star won": it's in your total already.
- "Star lost": you had help here before you made par.

**Going back a level.** `<` goes to the level before, whether or not this map is solved, and no lower than the level that you started at. You get the same map, as it was dealt, so one that you finished over par with no help can still earn its star. Enter takes you forward again, solved or not, up to the furthest level that you've reached. To go on from there, the map on screen has to be solved. Either key drops your moves on the map that you leave, and undo doesn't bring them back.

**Questions.** q asks before it quits. While a level's star is still to be won, p asks before it costs you that star, in the same words whether or not par is in reach. Once the star is won or lost, p acts at once, and ? never asks. Only y or Y agrees. Any other key drops the question and then does its usual job, so a second q or p only asks again. Asking changes nothing in the game, and with no question on show, y does nothing.

## Playing

    stet build
    tmp/main
    tmp/main --level 7 --seed 42    # start further on, with maps that are the same each time

It needs a UTF-8 terminal. Every map fits in 80 by 24.

| Key | What it does |
|-|-|
| a to l | Makes that village give |
| ? | Shows the best next move from where you are, and how many are left |
| p | Goes back to where par was last in reach. It asks first if that would cost the star |
| u or Backspace | Takes back a move, a restart or a whole p |
| r | Restarts this map |
| < | Goes back one level |
| Enter | Goes on one level. On the furthest that you've reached, the map has to be solved |
| q | Asks whether to quit |
| y | Agrees to the question on show |
| Ctrl-C | Quits at once |

Enter may arrive as a carriage return, a line feed, or both. When the very next key after a carriage return is a line feed, that line feed does nothing, however late it comes. Any other line feed is Enter. So if your keyboard has an Enter of each kind, as a keypad does under tmux, pressing the line feed one straight after the other does nothing, and you have to press it again.

## What's proved
These hold for every seed, map and position, and after any mix of moves, restarts, hints, returns to par, questions, undos and changes of level.

- **Giving** sends one sack down each of the giver's roads. No grain appears or vanishes, and only the giver loses any. A village can always give, until the map is solved.
- **Par.** Every map starts with a shortage, and can be solved in exactly par moves, but never in fewer.
- **Traps.** From level 3 on, you can't make par by always picking a richest village.
- **Hints.** An unsolved position always has a hint, and a hint is always for the position that you're in now. Following hints solves the map in the fewest moves possible from there.
- **Back to par,** once you've agreed or if it needn't ask, takes back just enough of your latest moves to put par in reach, and names the village whose move lost it. If par is in reach or made, it takes nothing back and adds nothing to undo. The game is never wrong about whether par is in reach.
- **Stars.** A level gives one star if you solve it in par before any help on it, counting help on earlier visits. It gives no others. Its star is still to be won just until you've made par or had help there.
- **Questions.** Only a hint, or agreeing to p's question, loses a star. p asks just when the star is still to be won, wherever you are on the map. Asking either question, or dropping it, changes nothing else: not the position, the stars, the hint or what undo will do.
- **Restart** goes back to the start of the same map.
- **Undo** takes back the latest move, restart or return to par that you haven't undone, and puts the sacks and the moves back exactly as they were. It stops only at the start of this visit to the map.
- **The same map.** A map depends only on the seed and the level. So within a run, a level always has the same map, however you come to it.
- **No skipping.** You never get past a level that you haven't solved in this run, or below the one that you started at.
- **Changing level.** You can go back one level from any but the run's first. You can go on one level from any below the furthest that you've reached, and from the furthest while its map is solved. You arrive at the map as it was dealt, with no moves, no hint and nothing to undo. At any other time, trying changes nothing.
- **Difficulty.** A map has the number of villages, the spare grain and the par that are set for its level. It has 12 villages at most, and none starts with more than 6 sacks or more than 6 short. Par rises at each level up to the tenth. No level has fewer villages, or more to spare, than an earlier one.
- **Clear roads.** A map's plan has just the villages and roads that are played on. In any space that's large enough, each village gets a box that's wholly inside it and clear of the others. Each road gets a route between its two villages, which touches no third box and crosses no other road.

The proofs leave out two things:
- The screen and the keyboard. It's only tested that each key calls the right action, that the map gets enough of the terminal and is drawn as planned, and that the words and numbers on screen are the game's own.
- A step that crashes or never ends, as by running out of memory, overflowing a 64-bit count, failing a check (see below), or searching forever for a map to deal.

## What's only tested
- What's drawn. Tests trace the roads back from the screen's text, for random maps and terminal sizes, with and without a hint or a traveling sack. Others read which village and roads are lit, and the dots and rings in a large box.
- That only Ctrl-C, or y straight after q, ends a run by the keyboard, that only y agrees to a question, and that any other key drops it. Also that each Enter counts once, however it's sent. Each is tried on random runs of keys, or with every ASCII byte.
- The keys and the words. Random runs of keys on random maps are played beside a plain model. After every key, the roads, the sacks, the score with its stars, the star's words, the message or question, the lit village and whether ?, `<` and Enter are listed have to agree. That covers when a hint or a verdict offers p, and whether a verdict speaks of a star or of help. Every ASCII byte is also sent, and has to do its key's job or nothing.
- That the terminal size which it asks for is the right one, and that every level fits 80 by 24. Wherever the map fits, the score, the star's words, the message and the list of keys aren't cut off. Nor is a question, down to 8 columns. Under 50 columns, the list may leave out `<`, and Enter on an unsolved map.
- That `--seed` and `--level` choose the map, and that two runs without a seed get different maps. For three seeds, levels 1 and 2 are compared with the maps that they had before there were traps.
- That the dealer finds a map, and that it's connected and has its level's loops. The dealer tries random maps until one has the right par and, from level 3 on, a trap. That a map and p come with no wait was only timed by hand.

Par is also compared with a brute-force search on levels 1 to 7, and traps with a plain greedy player on levels 3 to 11 and 1,000,000. test/run.stet plays the built program through ten maps, back and forward through them all, and a mess of 10,000 moves. It also goes back a level in a run with no seed.

## What's checked as it runs
Nothing is proved about panics. An index or a count that the compiler couldn't show to be in range is checked where it's used. If one fails while a key is handled, the game goes back to how it was before that key.

## Where things are
| File in src/ | What it has |
|-|-|
| rules.stet | The move, and what counts as a solution |
| solver.stet | The fewest moves from a position |
| trap.stet | Whether always picking a richest village can make par |
| game.stet | A puzzle and its par, undo, hints and going back to par |
| proofs/ | The lemmas for the solver, traps and the game, and the claims about undo, stars, changing levels and where roads run |
| atlas.stet, levels.stet | Random road maps, and the table of difficulty |
| app.stet | The levels reached and their stars, the help and the question on show, and the attempts that undo returns to |
| picture.stet, view.stet, main.stet | Drawing the map, the screen and its keys, and starting up |
| model.tests, reader.tests | For the tests: a plain version of the game, and a reader of screens |
