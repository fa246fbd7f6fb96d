# Reviews

## 2027-01-06, at e524d3c
No bug found.

### What I tried
All of it was on the built program, in a terminal.
- 300 runs of random keys and solutions, about 31,000 keys over 802 maps, beside a model and a screen reader written for this review. They started on levels from 1 to 1,000,000, with and without a seed, at sizes from 63 by 18 to 200 by 55. After every key, the roads, the sacks, the score and whether ?, `<` and Enter were listed all agreed. So did each answer to p. A separate search confirmed every par and trap, and every hint of up to 13 moves.
- Stars where rules meet: help before leaving a level, help on the next level, help after a star, p on a solved map, and making par twice.
- Large inputs. The slowest of 600 starts on levels 7 to 1,000,000 took 8 ms. After 10,000 bad moves on level 10, a hint or p took 5 ms at most. A hint also came after 100,000 moves on level 1.
- Odd keys: arrows, function keys, clicks, a paste, Alt, broken UTF-8, cut-off escape sequences and the keypad's Enter. None made a move that wasn't asked for.
- Sizes from 0 by 0 to 1,000 by 300, resizing during play, Ctrl-Z and `fg`, signals, a hangup, pipes at either end, and bad options.

### For the owner to decide
Each of these does what README.md or NOTES.md says, but could cost a player something.
1. **One slip of a finger ends the run.** On a QWERTY keyboard q is next to a, which is a village on every map, and q quits without asking. With `--seed 1`, a, d, Enter, a, q loses the star and the levels reached. Without `--seed` the maps are gone too, since the seed is never shown.
2. **One slip loses a star for good.** p is next to l, which is a village from level 9 on, and it counts as help even when it takes nothing back. With `--seed 1`, p, a, d makes par with no star, though p only said that par was in reach at the start.
3. **A stray Enter or `<` drops an attempt, and undo can't bring it back.** With `--seed 1`, a, d, Enter, `<`, a, Enter, `<`, u shows level 1 with Moves 0. On the furthest level it drops a solution too: a, d, Enter, c, d, e, `<`, Enter, Enter stays on level 2, which has its star but has to be solved again. The ticket asks for both.
