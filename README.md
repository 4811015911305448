# Block Building Turner

If you turn a saved block-game building cell by cell, its stairs, doors and rails end up facing the wrong way. `turner` turns and mirrors a building, rewrites which way each block faces, and pastes it into a map. It writes a new map, and prints a list of the blocks that it had to leave out. It can also copy a building out of a map, or erase it.

It works with two kinds of file:
- A **grid** is a box of blocks. Buildings and maps are both grids. You can write one as text, and `pack` makes a grid file of it.
- A **direction table** is a text file that names each kind of block, and says how it records which way it faces. It also says which blocks join up into one **object**, such as the two halves of a door. An object is pasted whole or left out whole.

The folder demo/ has a table, a cottage and a meadow.

## Try it

Run these from the top of the project. They build the program, pack the two grids, and paste the cottage into the meadow, turned to the right and then mirrored.

    stet build -o tmp/turner
    turner() { tmp/turner --table demo/blocks.table "$@"; }

    turner pack demo/cottage.txt -o tmp/cottage.grid
    turner pack demo/meadow.txt -o tmp/meadow.grid
    turner paste tmp/cottage.grid tmp/meadow.grid -t right -t mirror-x \
      --at 1,1,0 --over weeds -o tmp/village.grid

The paste prints this list. Each line has a reason, a place and a block.

    collision 4,1,2 door:2 stone
    partner 4,2,2 door:9
    no-mirror 2,1,3 spiral_tile:0

A boulder is in the way of the door, so both of the door's halves are left out. So is a spiral tile, which has no mirrored form. To see the new map, run:

    turner show tmp/village.grid

## Commands

Every command needs `--table FILE`. In a place X,Y,Z, x grows to the east, y upward and z to the south.

| Command | What it does |
|-|-|
| `paste BUILDING MAP --at X,Y,Z -o OUT` | Turns the building, and pastes it with its lowest north-west cell at X,Y,Z |
| `turn BUILDING -o OUT` | Only turns it. A block that can't be made to face the new way keeps its old facing, and is listed |
| `copy MAP --from X,Y,Z --to X,Y,Z -o OUT` | Writes the blocks that it takes from a box, as a building of the box's size. The rest is air |
| `erase MAP --from X,Y,Z --to X,Y,Z -o OUT` | Writes the map with air in place of those blocks |
| `pack TEXT -o OUT`, `show GRID` | Convert a grid from and to text |

OUT is replaced in one step, and can't be one of the inputs. Only `-t`, `--over` and `--skip` may be repeated.

## Pasting

- `-t STEP` turns the building, in `turn` too. STEP is `right` (clockwise from above), `left`, `half`, `mirror-x` (swaps east and west) or `mirror-z`. Repeat it for a chain of steps.
- `--over KIND` lets the paste overwrite that kind in the map. Repeat it, or give `all`. Otherwise only air is overwritten.
- `--mask GRID` pastes just the cells where GRID isn't air, even if the building has air there. The mask is the size of the unturned building, and turns with it. With no mask, all but the building's air is pasted.
- `--stand-in BLOCK` uses BLOCK in place of each block that has no mirrored form, if the chain ends mirrored.

A paste leaves out every block that it lists. The list gives places in the output, and these reasons:

| Reason | Meaning |
|-|-|
| `collision` | The map's block, which ends the line, may not be overwritten. Its kind isn't in `--over`, or it's [protected](#protected-blocks) |
| `no-mirror` | The table has no mirrored form of this block |
| `replaced` | The same, and the stand-in, which ends the line, is in its place |
| `unknown-code` | The table describes this kind's codes, but not this one |
| `outside` | It's past the edge of the map |
| `broken` | The building has only a part of this object |
| `partner` | Another cell of this object was left out |
| `removed` | This was in the map. The building overwrote a part of its object, so all of it went |

### Stand-ins

Add `--stand-in planks` to the paste above, and the map has planks where the tile would have been, and not a hole. The list's last line is then `replaced 2,1,3 spiral_tile:0 planks`.

BLOCK is `KIND` or `KIND:STATE`, by name or number. It goes into the map with just those two bytes: it isn't turned, and takes nothing from the old block's state.

- A block that's listed as `unknown-code` gets no stand-in, and nor does a cell that the mask leaves out.
- A stand-in overwrites only what any other block may, and an object of the map that it overwrites is removed whole. Where it would collide or be outside the map, the block is still listed as `no-mirror`.
- In an object, each cell that has no mirrored form is replaced by itself, so a desk becomes two planks. The object's other cells are left out.

A BLOCK that can't be used is refused with exit code 2, whatever the chain. That's air, a name that the table lacks, a code that the table lacks for a kind that has codes, such as `stairs:9`, or a part of an object, such as `door:0`.

### Protected blocks

A block of the map is *unknown* if the table lacks its code, and gives its kind at least one join. It may be a part of an object, so it's never overwritten or removed, even with `--over all`. Nor is any cell of an object that has a join pointing at an unknown block of its kind, however far off that join is. Merely touching one protects nothing, and a missing code of a kind with no joins, such as `stairs:9`, isn't protected.

## Taking a building out of a map

To move a house that stands in a map, copy it, erase it with the same options, and paste the copy into the erased map. This turns the cottage around, and leaves the weeds and the boulder where they are:

    turner copy tmp/village.grid --from 1,1,0 --to 5,3,4 \
      --skip weeds --skip stone -o tmp/house.grid
    turner erase tmp/village.grid --from 1,1,0 --to 5,3,4 \
      --skip weeds --skip stone -o tmp/bare.grid
    turner paste tmp/house.grid tmp/bare.grid -t half \
      --at 2,1,0 --over weeds -o tmp/moved.grid
    turner show tmp/moved.grid

With no turn and `--at 1,1,0`, the box's lowest north-west cell, that paste would give the village back, byte for byte.

Given the same options, `copy` and `erase` take the same blocks and print the same list.

- `--from` and `--to` are any two opposite corners of the box, and both are in it. If one is outside the map, the exit code is 2.
- `--skip KIND` passes over that kind. Repeat it, or give `all`.
- `--mask GRID` passes over the cells where GRID is air. It has the box's size.

Every other block in the box is *wanted*, except air. A wanted block is taken, or else it stays and is listed with the first of these reasons that applies. Objects are as they stand in the map, before any mask. The lines give places in the map, and go strictly by layer, row and column.

| Reason | Meaning |
|-|-|
| `unknown-code` | The table describes this kind's codes, but not this one. That includes a kind with no joins, as in `stairs:9` |
| `edge` | Its object has a cell outside the box |
| `broken` | Its object has a join that nothing answers. One that points at an unknown block, or past the end of the map, isn't answered |
| `partner` | The mask passes over another cell of its object |

## Warnings

- **Close the game first** if it has the map open. A write through a memory mapping can go unnoticed, and the output would then mix the old map with the new.
- **Take care when `turn` mirrors objects.** It keeps blocks with no mirrored form even if they make up an object. Their cells move and their codes don't, so they may then pair up wrongly: two desks in a row become two halves and one desk between them. Give the steps to `paste` instead, which leaves such objects out whole.
- **A join that the table leaves out can't be noticed.** That code is then a block by itself. With `9 right` for the door's `9 right joins:down`, you can get half a door.
- **A kind that the table lacks isn't turned or kept whole,** and nothing warns you. Its cells move one by one, and keep their codes.

## The direction table

A block is two bytes, a kind and a state. The state's low four bits are its direction code, and the high four are never changed. The table says what each code means, and the turns and mirrors are worked out from that. [demo/blocks.table](demo/blocks.table) has more.

    kind 64 door
      0 east joins:up     # the lower half
      1 south joins:up
      2 west joins:up
      3 north joins:up
      8 left joins:down   # the upper half, which has the hinge
      9 right joins:down
    kind 71 iron_door like door

A `kind` line gives a kind's number and name, and each line below it gives a code and the words that say what it means.

| Word | Meaning |
|-|-|
| `north`, `northeast`, `north-northeast` … | One of 16 headings. To tell two apart, give one a role, as in `rises:north` |
| `left`, `right` | A hand, which a mirror swaps |
| `up`, `down`, `+anything` | Something that no turn changes |
| `joins:SIDE` | The object goes on in the neighbor that's `north`, `east`, `south`, `west`, `up` or `down`, which has to be of the same kind and join back |

Kind 0 is air. A kind that has no codes is moved unchanged. A table is rejected, with the kind named, if it repeats a number, a name or a code, gives two codes one meaning, has a code with no quarter-turned form, or has a join that no code answers.

So that it isn't misread, a table is also rejected if:
- It has no kinds. The message names the file.
- It has a CR that no LF follows, even in a comment. The message names the line, counting by LFs. CR LF is fine.
- A role, or a label after its `+`, isn't one or more ASCII letters, digits, `_` or `-`, as in `+top,east`. The message names the kind.
- A role begins with `join`, in any mix of capitals and small letters, and isn't exactly `joins`. Any other misspelling, such as `jions:south`, is taken as a role, and joins nothing.

## Grids

As text, a row is a line, a blank line ends a layer, and `#` starts a comment. Layers go from the bottom up, rows from north to south, and cells from west to east. A cell is `KIND` or `KIND:STATE`, by name or number, or `.` for air. As in a table, a line ends with LF or CR LF, and any other CR is rejected, with its line.

A grid file is `BLK1`, then the width, height and depth as little-endian 32-bit numbers, and then the layers in the same order. A layer is all of its kinds and then all of its states.

## When something goes wrong

The exit code is 0 if the output was written, whatever was listed. It's 1 for a bad table or grid, 2 for a bad command line, and 3 if something couldn't be read or written.

- An option that may not be repeated is refused by name if it's given twice, even with the same value or in another spelling.
- The list is printed after OUT is saved. If it can't be, as on a full disk, the exit code is 3, and the message says that OUT was saved and that the list is incomplete. A closed pipe, as with `| head`, ends the program quietly.
- Ctrl-C or SIGTERM ends any command within a few seconds, and the shell sees that the signal ended it. You have the old OUT or the whole new one, and no hidden file. A sort of the list finishes first, which takes about 2 s for each 100 million lines.
- SIGKILL leaves OUT whole too. It may leave a hidden file beside it, which the next save to OUT removes.

## Speed

[bench/load.py](bench/load.py) uses a map of 2048 x 256 x 2048 and a town of 1000 x 128 x 900. These times are from four cores with AVX2, with the inputs cached. The disk sets the pace, and a slower one can double them or more.

| Command | Time | Memory |
|-|-|-|
| Paste the town, and list 205,000 blocks | 0.30 s | 22 MB |
| Paste a house | 0.11 s | 4 MB |
| Turn the town | 0.08 s | 11 MB |
| Copy the town through a mask | 0.14 s | 14 MB |
| Erase the town through a mask | 0.28 s | 14 MB |

Only `pack` and `show` hold a whole grid in memory. The others need at most about a layer of the building for each core, 4 bytes for each cell that's a part of an object, and 16 to 40 bytes for each line of the list. So a town-sized box of nothing but doors takes about 520 MB.

**Huge objects are slow.** An object that's left out or removed is followed on one core, and takes about 50 more bytes for each of its cells. Removing one of 67 million cells takes 15 to 20 s. Leaving one out can be much slower, and the time grows faster than its size: pasting one object of 4096 x 1 x 4096 wholly outside the map has taken up to 35 s. A paste may also follow the map's objects under cells that it leaves out, and it reads the building once more if it meets a protected object.

## What's proved and what's tested

The proofs cover every input, for runs that don't panic and whose input files don't change meanwhile. **Each pass of a command is proved by itself, and putting them together on several cores is only tested.**

These are proved:
- **Turning.** Any chain moves cells and headings as its steps would one at a time. Each block gets the code for its new facing, or keeps its own if there's none. Four quarter turns restore every byte.
- **Tables.** Once a table has been read, it's accepted only if it doesn't contradict itself. A rejection names a kind, unless the fault is a bad or missing `kind` line.
- **Pasting.** A block is pasted only over air or a kind in `--over`, and never over an unknown block. No object of the building is split, and each block that you asked for is pasted or listed. The rest of the map stays as it was, apart from what the paste removes.
- **Stand-ins.** One is at each cell that's listed as `replaced`, and is put nowhere else. It goes only where another block could.
- **Copying and erasing.** Both take just the wanted blocks that aren't listed, and split no object. `erase` changes nothing else.
- **Saving.** Files are written only by one save, which first asks the system whether the output is one of the inputs that were recorded.

These are only tested:
- **Which of the map's objects a paste removes or protects.** That an overwritten object goes whole, that no other goes, and that a protected one stays, all depend on this. Only the search for one object's cells is proved.
- That a whole object which fits is in fact pasted or taken, that a part of an object gets its stand-in, that an unmirrored chain replaces nothing, and that pasting a copy back restores the map.
- The list's reasons and blocks, how it's printed, and that no block is listed needlessly or twice. So are the order of a paste's list, and all of `turn`'s.
- Reading the command line, a table's words and a grid's text, and writing a grid's header. So is that a rejection always names the right kind.
- That every input is recorded, that links to one are seen through, and that a signal, a kill, a power cut or a failing disk leaves the old output or the new one.

A few rules are checked on every run, before anything is saved. The main ones are that a removed block is of a kind that may be overwritten, that each part of an object that collides, is outside or has no new code is listed, and that no input grid's size or times have changed.

The tests compare turns, pastes, copies and erases with a plain cell-by-cell version on generated grids, and with Python on about 35 million cells. A small paste, copy and erase are simulated with every one of their single faults. Two larger pastes get a sample of theirs, and [slow/faults.sh](slow/faults.sh) tries the rest.

## Finding your way in the code

`stet prove` checks the proofs, and `stet test --scripts` runs the tests.

| Start at | To see |
|-|-|
| [src/main.stet](src/main.stet) | The command line. It opens files by input_files.stet, and saves by saving.stet |
| [src/turning.stet](src/turning.stet) | `turn`. The vector code that moves cells is in planes.stet, and the code that looks up their new codes is in lookup.stet |
| [src/paste/pasting.stet](src/paste/pasting.stet) | `paste`, which runs the survey, planning and writing passes in that order. Its theorems are in guarantees.stet |
| [src/take/taking.stet](src/take/taking.stet) | `copy` and `erase`, which have three passes of the same names |
| [src/command_tests/](src/command_tests) | Tests of whole commands, by subject. The plain version is src/model.tests, and test/ runs the built program |

The other modules in src/ are shared, and each proofs/ folder there has the longer lemmas of the modules above it.
