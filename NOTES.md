# Notes

## Open questions about the spec
- Does "undo is always available" reach back into the previous map? Here it doesn't. It takes back every move and restart on this map, even the winning move, and stops at the map's start. So Enter can't be taken back, and without `--seed` the map that it leaves can't be played again. The alternative is for undo at a map's start to return to the solved map before it.
- Should q ask first? Here it quits at once, and nothing is saved. It's next to a on the keyboard, so a slip loses the map in play, though `--level` returns to its level. The alternatives are to ask first, or to print the `--seed` and `--level` that deal the map again.

## Rules that must always hold
1. Giving sends exactly one sack down each of the giver's roads, even into debt. No grain appears or vanishes.
2. Every map I'm dealt can be solved, and isn't solved already.
3. Par is the true fewest moves: I can match it, and I can never beat it.
4. Following hints always finishes the puzzle, whatever mess I've made.
5. Undo is always available, and puts things back exactly as they were.
6. I can see exactly which villages each road joins. The screen shows every road, and no others.

## Other rules
- A hint names a move and doesn't make it. Hints cost nothing, and an undone move doesn't count against par.
- The hinted village and its roads are lit in cyan. With no hint showing, the last giver and its roads are lit in yellow.
- A large box also has a dot for each sack, or a ring for each that's missing, if there are 7 or fewer.
- A solved map ignores the villages' keys until an undo or a restart.
- Letters work with or without Shift. Ctrl-H counts as Backspace and Ctrl-J as Enter, since some terminals send those keys that way.
- Levels go on after the tenth, with new maps that are just as hard. `--level` takes 1 to 1,000,000.
- Each level has a fixed par, and no village starts with more than 6 sacks, or more than 6 short.
- If the terminal is too small for the whole map, it shows just the size that it needs and the list of keys. The keys still work.
- A message that's too long for the terminal is worded more briefly, with the same numbers and villages.
- A number too long for "has" or "short" to fit beside it is shown alone, with a minus sign for a shortage.
- Nothing is saved between runs.
