# Notes

## Rules that must always hold
1. Giving sends exactly one sack down each of the giver's roads, even into debt. No grain appears or vanishes.
2. Every map I'm dealt can be solved, and isn't solved already.
3. Par is the true fewest moves: I can match it, and I can never beat it.
4. Following hints always finishes the puzzle, whatever mess I've made.
5. Undo is always available, and puts things back exactly as they were.
6. I can see exactly which villages each road joins. The screen shows every road, and no others.
