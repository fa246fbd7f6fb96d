# Notes

## Open questions about the spec
None.

## Rules that must always hold
1. Giving sends exactly one sack down each of the giver's roads, even into debt. No grain appears or vanishes.
2. Every map I'm dealt can be solved, and isn't solved already.
3. Par is the true fewest moves: I can match it, and I can never beat it.
4. Following hints always finishes the puzzle, whatever mess I've made.
5. Undo is always available, and puts things back exactly as they were.
6. I can see exactly which villages each road joins. The screen shows every road, and no others.
7. From level 3 on, always letting a richest village give never makes par, however ties are broken.
8. After p, par is in reach, and no move was taken back that could have stayed.
9. A star means that I made par on that map with no help before it, and no map gives two.
10. Within a run, a level always has the same map, however I come to it.
11. I never get past a level that I haven't solved in this run.
12. Neither q nor p ends my run or costs me a star until I've agreed.
13. A question never changes the game, or tells me whether par is in reach.
14. The screen says "Star to win" just when making par on this map without help would add one to my total.

## Other rules
- There are 4 sacks to spare on levels 1 to 3, 3 on levels 4 to 6, and 2 from level 7 on.
- Neither a hint nor a move that was taken back counts against par.
- On an unsolved map, only a hint or p says whether par is in reach. A hint offers p when it isn't, and so does the verdict on a map that's solved over par.
- On a solved map, ? shows nothing and isn't help. If par is in reach or made, p says so.
- A hint, or p's answer, stays until the next one, a move, an undo, a change of level or a restart that takes moves back.
- The hinted village and its roads are lit in cyan. With no hint showing, the last giver and its roads are lit in yellow.
- A question shows in magenta, in place of the message or of the request for room. It covers nothing else, so a hinted village stays lit.
- A paste drops a question, and so does a key that has no job. A click, a resize or a wait doesn't. With no question on show, y does nothing.
- Letters work with or without Shift. Ctrl-H counts as Backspace and Ctrl-J as Enter, since some terminals send those keys that way.
- A line feed also does nothing straight after Alt-Enter, or after an Enter that's sent as an escape sequence.
- If the terminal is too small for the whole map, it shows just the size that it needs, or a question, and the list of keys. The keys still work, and help still counts, though its answer can't be seen.
- Words that are too long for the terminal are written more briefly, with the same numbers and villages. The title is shortened or left out where the score needs its room.
- The list of keys has ?, < and Enter just when they'd do something. If even its briefest wording won't fit, it leaves out Enter on an unsolved map, and then <.
- A large box also has a dot for each sack, or a ring for each that's missing, if there are 7 or fewer.
- A number too long for "has" or "short" to fit beside it is shown alone, with a minus sign for a shortage.
