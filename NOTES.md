# Notes

## Open questions about the spec
None.

## Rules that must always hold
1. Giving sends exactly one sack down each of the giver's roads, even into debt. No grain appears or vanishes.
2. Every map I'm dealt can be solved, and isn't solved already.
3. Par is the true fewest moves: I can match it, and I can never beat it.
4. Following hints always finishes the puzzle, whatever mess I've made.
5. Undo is always available, and puts things back exactly as they were.
6. I can see exactly which villages each road joins. The screen shows every road, and no others.
7. From level 3 on, always letting a richest village give never makes par, however ties are broken.
8. After p, par is in reach, and no move was taken back that could have stayed.
9. A star means that I made par on that map with no help before it, and no map gives two.
10. Within a run, a level always has the same map, however I come to it.
11. I never get past a level that I haven't solved in this run.
12. Neither q nor p ends my run or costs me a star until I've agreed.
13. A question never changes the game, or tells me whether par is in reach.
14. The screen says "Star to win" just when making par on this map without help would add one to my total.

## Other rules
- There are 4 sacks to spare on levels 1 to 3, 3 on levels 4 to 6, and 2 from level 7 on. Levels 1 and 2 needn't have a trap, and a seed's maps there don't change.
- A hint names a move and doesn't make it. Neither a hint nor a move that was taken back counts against par.
- Par is in reach when the moves made, plus the best finish from here, equal par. On an unsolved map, only a hint or p says whether it is.
- p names the village whose move lost par. If par is in reach or made, it says so, and adds nothing to undo. Either way it clears any hint, and its message stays for as long as a hint would.
- A hint offers p when par is out of reach, and so does the verdict on a map that's solved over par.
- Help is any hint, or a y that agrees to p, even while the terminal is too small to show the answer. On a solved map, ? shows nothing and isn't help.
- Help and a star stay with their level for the whole run. Undo, restart, < and Enter take back neither, and later help doesn't take a star away.
- < goes back one level, solved or not, and isn't help. On the level that the run started at, it changes nothing, and a hint stays on show.
- Enter goes on one level from any level below the furthest reached. On the furthest, the map on screen has to be solved, even if it was solved on an earlier visit.
- < and Enter show their map as dealt, with no moves, no hint and nothing to undo.
- The list of keys has < and Enter just when they'd do something. Under 80 columns, if even its briefest wording won't fit, it leaves out Enter on an unsolved map, and then <.
- Undo takes back a whole p or restart at once, and stops at this map's start.
- A question shows in magenta, in place of the message or of the request for room. The rest of the screen stays as it was, so a hinted village stays lit.
- Any key but y or Y drops a question, even one that has no job, and so does a paste. A click, a resize or a wait doesn't.
- The hinted village and its roads are lit in cyan. With no hint showing, the last giver and its roads are lit in yellow.
- A large box also has a dot for each sack, or a ring for each that's missing, if there are 7 or fewer.
- A solved map ignores the villages' keys until an undo, a restart or a p that goes back.
- Letters work with or without Shift. Ctrl-H counts as Backspace and Ctrl-J as Enter, since some terminals send those keys that way.
- A line feed also does nothing straight after Alt-Enter, or after an Enter that's sent as an escape sequence.
- Levels go on after the tenth, with new maps that are just as hard. `--level` takes 1 to 1,000,000.
- Each level has a fixed par, and no village starts with more than 6 sacks, or more than 6 short.
- If the terminal is too small for the whole map, it shows just the size that it needs, or a question, and the list of keys. The keys still work.
- A score, a message, a question or a list of keys that's too long for the terminal is written more briefly, with the same numbers and villages.
- The star's words are on the row under the total, whenever the map shows.
- The title is shortened or left out where the score needs its room.
- A number too long for "has" or "short" to fit beside it is shown alone, with a minus sign for a shortage.
- Nothing is saved between runs.
