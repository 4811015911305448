# Notes

## Open questions
- **What should happen to a block with no mirrored form?** SPEC.md only says that it's listed. `paste` leaves it out, with the rest of its object, so that nothing in a map faces the wrong way. `turn` moves it and keeps its code, so that a building never loses a block.
- **Who wins a collision?** The map does, unless `--over` names the map's kind of block.
- **Which file formats?** SPEC.md names none, so grids and tables have formats of their own, which README.md gives. No game's files are read.
- **Which turns?** Only those that keep up as up, since a door or a rail has no form on its side.

## Rules that must always hold
1. Four quarter turns give me my building back, byte for byte.
2. Any chain of turns and mirrors gives what doing each step by hand, cell by cell, would give, and every block still faces the neighbor that it faced.
3. I never get half a door: an object that spans several cells is pasted whole or left out whole, and one that's in the map stays whole or goes whole.
4. A paste never overwrites a block of my map that I didn't allow it to.
5. Every block that I asked for is either in the new map or in the list, with the reason.
6. A direction table that contradicts itself is rejected, and the message names the block kind.
7. A run that fails leaves my files as they were.
