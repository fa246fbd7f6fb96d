# Reviews

## 2027-01-06, at e524d3c
No bug found.

### What I tried
All of it was on the built program, in a terminal.
- 300 runs of random keys and solutions, about 31,000 keys over 802 maps, beside a model and a screen reader written for this review. They started on levels from 1 to 1,000,000, with and without a seed, at sizes from 63 by 18 to 200 by 55. After every key, the roads, the sacks, the score and whether ?, `<` and Enter were listed all agreed. So did each answer to p. A separate search confirmed every par and trap, and every hint of up to 13 moves.
- Stars where rules meet: help before leaving a level, help on the next level, help after a star, p on a solved map, and making par twice.
- Large inputs. The slowest of 600 starts on levels 7 to 1,000,000 took 8 ms. After 10,000 bad moves on level 10, a hint or p took 5 ms at most. A hint also came after 100,000 moves on level 1.
- Odd keys: arrows, function keys, clicks, a paste, Alt, broken UTF-8, cut-off escape sequences and the keypad's Enter. None made a move that wasn't asked for.
- Sizes from 0 by 0 to 1,000 by 300, resizing during play, Ctrl-Z and `fg`, signals, a hangup, pipes at either end, and bad options.

### For the owner to decide
Each of these does what README.md or NOTES.md says, but could cost a player something.
1. **One slip of a finger ends the run.** On a QWERTY keyboard q is next to a, which is a village on every map, and q quits without asking. With `--seed 1`, a, d, Enter, a, q loses the star and the levels reached. Without `--seed` the maps are gone too, since the seed is never shown.
2. **One slip loses a star for good.** p is next to l, which is a village from level 9 on, and it counts as help even when it takes nothing back. With `--seed 1`, p, a, d makes par with no star, though p only said that par was in reach at the start.
3. **A stray Enter or `<` drops an attempt, and undo can't bring it back.** With `--seed 1`, a, d, Enter, `<`, a, Enter, `<`, u shows level 1 with Moves 0. On the furthest level it drops a solution too: a, d, Enter, c, d, e, `<`, Enter, Enter stays on level 2, which has its star but has to be solved again. The ticket asks for both.

## 2027-01-06, second review, at f916a15
No bug found.

### What I tried
I read the code, and then ran the built program on what the first review left out.
- 250 escape sequences: the special keys of 11 kinds of terminal, Alt with an arrow, and replies that a terminal sends by itself. None made a move. Three rare ones, such as rxvt's Shift-F11, swallow the next key.
- Typing ahead. 100 runs with undo, help and changes of level ended on the same screen, whether their keys came all at once or one by one. After 400 keys on a terminal that took no output for a minute, every move was there and the screen was right.
- Hints followed to the very end, from 100 lopsided messes on levels 1 to 10, each in its smallest terminal. Each of the 64,183 hints brought the end one move closer, and took 5 ms at most. The longest finish was 1,430 moves.
- 10,000 deals, 1,000 on each of levels 1 to 10, with seeds up to the largest. The slowest start took 15 ms. For 40 neighboring seeds, levels 10 to 59 gave 2,000 different maps.
- Hints, verdicts, answers to p and the list of keys on levels 1 to 3, at every width from 37 to 90 that fits the map. None was cut off.
- 4,000 restarts of one map, which took 15 MB and left a hint at 5 ms. Interrupting a traveling sack never left it on screen, and an idle game used no processor time.
- No color, other values of TERM, the C locale, wrong values of COLUMNS and LINES, and tmux.

### For the owner to decide
None of these breaks a rule in SPEC.md, README.md or NOTES.md.
1. **A level doesn't show whether its star is won, lost or still to be won, until you make par on it again.** With `--seed 1`, these three runs end on the very same screen: level 1 as dealt, with Stars 1. So a player who goes back for a missing star can't see where to look.
   - a, a, d, Enter, c, d, e, Enter, `<`, `<`. Level 1's star can still be won.
   - ?, a, d, Enter, c, d, e, Enter, `<`, `<`. It's lost.
   - a, d, Enter, c, c, d, e, Enter, `<`, `<`. It's won already.
2. **The game suggests p without saying that it costs the star.** With `--seed 1`, a, a, d shows "Press p to go back, or r to restart." After r the star can still be won, but p, d makes par with none. README.md says that p is help, but the screen says so only afterward.
3. **On a slow link, an arrow key can make a move.** If the Up arrow's three bytes arrive with a gap of 60 ms among them, the last is read as A, and village A gives. A gap of 40 ms is harmless. Undo takes the move back, and the program can't tell this from Escape and then typing.
4. **A terminal that sends Enter as CR LF goes on two levels,** since Ctrl-J counts as Enter too. With `--seed 1`, a, d, Enter, c, d, e, Enter, `<`, `<` and then CR LF shows level 3. Few terminals are set up that way, and `<` comes back.
