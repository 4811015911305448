# Notes

## Open questions
None.

## Rules that must always hold
1. Four quarter turns give me my building back, byte for byte.
2. Any chain of turns and mirrors gives what doing each step by hand, cell by cell, would give, and every block still faces the neighbor that it faced. The exception is a block with no mirrored form: in a chain that ends mirrored, it keeps its code, and takes none of the turns.
3. I never get half a door. An object that spans several cells is pasted, copied or erased whole, or else left whole. One that's in the map stays whole or goes whole, even if the table lacks some of its codes.
4. A paste never overwrites a block of my map that I didn't allow it to.
5. Every block that I asked for is pasted or taken, or else it's in the list, with the reason. `erase` changes nothing that `copy` doesn't take.
6. A direction table that contradicts itself is rejected, and the message names the block kind.
7. No file that I name as an input is ever changed, and however a command ends, I have my old output or the whole new one. Ctrl-C or SIGTERM ends any command within a few seconds, and leaves no hidden file.
8. If I copy and erase with the same options, and paste the copy back at the box's lowest north-west cell, the paste lists nothing and I have my map again, byte for byte.
9. A stand-in is in the new map at the place of each `replaced` line, and is put nowhere else.
10. No option that I give is silently dropped.
11. A message about a failure never hides that my output was replaced.

## Other rules
Turning:
- Up stays up: no step lays a building on its side or turns it over.
- A chain counts by where it ends. After two mirrors, nothing is listed as having no mirrored form.
- `turn` doesn't look at objects, so it keeps a broken one and doesn't list it.

Pasting:
- A block has one reason in a paste's list, the first that applies of `replaced`, `no-mirror` or `unknown-code`, `outside`, `collision`, `broken` and `partner`.
- A paste's list goes by layer, row and column, except that an object's cells are kept together, and what's outside the map comes last.
- `removed` lists every cell of the map's object, including those that the building then fills. Under a stand-in, those lines follow the `replaced` line, or the last line of its object.
- A block collides even if the map has the same block there, and so does air that a mask pastes.
- A cell that the mask leaves out isn't listed, though the rest of its object is, as `partner`.
- A paste doesn't list or mend the map's own flaws, such as half a door, unless the building overwrites them. Half a door whose loose join points at no unknown block of its kind is overwritten like a whole one.
- A cell of an object gets a stand-in even if the object is broken, or its other cells collide, are outside or are masked out. Those that have a mirrored form are left out as they would be without the option.
- A stand-in may be a number that the table lacks, or a block that has no mirrored form itself. Air is refused whatever its state.

Copying and erasing:
- Air is never wanted from a box, whatever its state or the mask. So `copy` writes it with state 0, and `erase` leaves its state alone.
- An object counts as `edge` or `broken` even if the mask passes over the cell that makes it so.

Inputs:
- The file formats are our own. No game's files are read or written.
- A table, or a grid as text, has to be UTF-8, even in its comments. Otherwise the exit code is 1.
- A grid has to be a real file and not a pipe.
- Each coordinate of `--at` fits in 32 bits, with its sign. Those of `--from` and `--to` may be any integers, and are outside the map if it doesn't have them.
- If an input grid changes while it's being used, nothing is saved, and the exit code is 3. That goes by the file's size and times, so it can miss a write within a tick of the disk's clock. Renaming, linking or replacing its file counts too, as does a new mode.

Saving:
- If the disk fails in a save's last steps, the exit code is 3, and the message says that the output was saved but a power cut may undo that, or that it may have been saved. None of the list is printed.
- A program that's started with SIGPIPE ignored reports a closed pipe like a full disk.
- SIGHUP, as from a closed terminal, ends a command as Ctrl-C does. A second signal doesn't skip the cleanup, and one that the program was started to ignore stays ignored.
- A save removes the hidden drafts of killed saves as it ends, unless their process is still there. Those past the 16th may stay.
- An input that's named like such a draft, or is a symbolic link to one, is refused, with exit code 2, since the save might remove it.
- An output can take less room on the disk than its size says, since its long runs of air are holes.
