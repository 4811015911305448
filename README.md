# Block Building Turner

`turner` turns and mirrors a saved block-game building, rewrites which way each stair, door and rail faces, and pastes it into a map. It writes the new map, and lists the collisions and the blocks that have no mirrored form. It also copies a building out of a map, or erases it.

## Try it

    stet build -o tmp/turner
    turner() { tmp/turner --table demo/blocks.table "$@"; }

    turner pack demo/cottage.txt -o tmp/cottage.grid
    turner pack demo/meadow.txt -o tmp/meadow.grid
    turner paste tmp/cottage.grid tmp/meadow.grid -t right -t mirror-x \
      --at 1,1,0 --over weeds -o tmp/village.grid
    turner show tmp/village.grid

A boulder is in the way of the door, so both of its halves are left out. So is a spiral tile:

    collision 4,1,2 door:2 stone
    partner 4,2,2 door:9
    no-mirror 2,1,3 spiral_tile:0

Add `--stand-in planks` to have planks where the tile would have been, and not a hole. The last line is then:

    replaced 2,1,3 spiral_tile:0 planks

To move and turn a house that stands in a map, copy it, erase it with the same options, and paste the copy into the erased map. This leaves the weeds and the boulder where they are:

    turner copy tmp/village.grid --from 1,1,0 --to 5,3,4 \
      --skip weeds --skip stone -o tmp/house.grid
    turner erase tmp/village.grid --from 1,1,0 --to 5,3,4 \
      --skip weeds --skip stone -o tmp/bare.grid
    turner paste tmp/house.grid tmp/bare.grid -t half \
      --at 2,1,0 --over weeds -o tmp/moved.grid
    turner show tmp/moved.grid

With no turn and `--at 1,1,0`, the box's lowest north-west cell, that paste would give the village back, byte for byte.

## Commands

Each takes `--table FILE`. x grows to the east, y upward and z to the south.

| Command | What it does |
|-|-|
| `paste BUILDING MAP --at X,Y,Z -o OUT` | Turns the building, and pastes it with its lowest north-west cell at X,Y,Z |
| `turn BUILDING -o OUT` | Only turns it. A code that can't be rewritten is kept, and listed |
| `copy MAP --from X,Y,Z --to X,Y,Z -o OUT` | Writes the blocks that it takes from a box, as a building of the box's size. The rest is air |
| `erase MAP --from X,Y,Z --to X,Y,Z -o OUT` | Writes the map with air in place of those blocks |
| `pack TEXT -o OUT`, `show GRID` | Convert a grid from and to text |

- `-t STEP` is `right` (clockwise from above), `left`, `half`, `mirror-x` (swaps east and west) or `mirror-z`. Repeat it for a chain.
- `--over KIND` lets a paste overwrite that kind in the map. Repeat it, or give `all`. Otherwise only air is overwritten.
- `--mask GRID` has a paste write just the cells where GRID isn't air, even if the building has air there. It's the size of the unturned building, and turns with it. With no mask, all but the building's air is pasted.
- `--stand-in BLOCK` has a paste use BLOCK in place of each block that has no mirrored form, if the chain ends mirrored. See [Stand-ins](#stand-ins).

Only `-t`, `--over` and `--skip` may be repeated. Any other option that's given twice is refused by name, with exit code 2, even with the same value or in another spelling.

**Close the game first** if it has the map open. A write through a memory mapping can go unnoticed, and the output would then mix the old map with the new.

**Take care when `turn` mirrors objects.** It keeps blocks with no mirrored form even if they make up an object. Their cells move and their codes don't, so they may then pair up wrongly: two desks in a row become two halves and one desk between them. Give the steps to `paste` instead, which leaves such objects out whole.

A block of the map is *unknown* if the table gives its kind at least one join, but lacks its code. It may be a part of an object, so it's never overwritten or removed, even with `--over all`. Nor is any cell of a map's object that has a join pointing at an unknown block of its kind, however far off that join is. Merely touching one protects nothing, and a missing code of a kind with no joins, such as `stairs:9`, isn't protected.

Each line of the list has a reason, a place and a block. For `paste` and `turn` the place is in the output. A paste leaves out every block that it lists, though one that's `replaced` has the stand-in in its place.

| Reason | Meaning |
|-|-|
| `collision` | The map's block, which ends the line, may not be overwritten. Its kind isn't in `--over`, or it's unknown, or its object joins an unknown block |
| `no-mirror` | The table has no mirrored form of this block |
| `replaced` | The same, and the stand-in, which ends the line, is in its place |
| `unknown-code` | The table describes this kind's codes, but not this one |
| `outside` | It's past the edge of the map |
| `broken` | The building has only a part of this object |
| `partner` | Another cell of this object was left out |
| `removed` | This was in the map. The building overwrote a part of its object, so all of it went |

The exit code is 0 if the output was written, whatever was listed. It's 1 for a bad table or grid, 2 for a bad command line, and 3 if something couldn't be read or written. OUT is replaced in one step, and can't be one of the inputs.

The list is printed after OUT is saved. If it can't be, as on a full disk, the exit code is 3, and the message names OUT and says that it was saved and that the list is incomplete. A closed pipe, as with `| head`, ends the program quietly.

Ctrl-C or SIGTERM ends any command within a few seconds, and the shell sees that the signal ended it. It leaves the old OUT or the whole new one, and no hidden file. SIGKILL leaves OUT whole too, but may leave a hidden file beside it, which the next save to OUT removes.

### Stand-ins

BLOCK is `KIND` or `KIND:STATE`, by name or number. It goes into the map with just those two bytes: it isn't turned, and takes nothing from the old block's state.

- A block that's listed as `unknown-code` gets no stand-in, and nor does a cell that the mask leaves out.
- A stand-in overwrites only what any other block may, and an object of the map that it overwrites is removed whole. Where it would collide or be outside the map, the block is still listed as `no-mirror`.
- In an object, each cell that has no mirrored form is replaced by itself, so a desk becomes two planks. The object's other cells are left out.

A BLOCK that can't be used is refused with exit code 2, whatever the chain. That's air, a name that the table lacks, a code that the table lacks for a kind that has codes, such as `stairs:9`, or a part of an object, such as `door:0`.

### Taking a building out of a map

Given the same options, `copy` and `erase` take the same blocks and print the same list.

- `--from` and `--to` are any two opposite corners of the box, and both are in it. If one is outside the map, the exit code is 2.
- `--skip KIND` passes over that kind. Repeat it, or give `all`.
- `--mask GRID` passes over the cells where GRID is air. It has the box's size.

Every other block in the box is *wanted*, except air. A wanted block is taken, or else it stays and is listed with the first of these reasons that applies. Objects are as they stand in the map, before any mask. The lines give places in the map, and go strictly by layer, row and column.

| Reason | Meaning |
|-|-|
| `unknown-code` | The table describes this kind's codes, but not this one. That includes a kind with no joins, as in `stairs:9` |
| `edge` | Its object has a cell outside the box |
| `broken` | Its object has a join that nothing answers. One that points at an unknown block, or past the end of the map, isn't answered |
| `partner` | The mask passes over another cell of its object |

## The direction table

A block is two bytes, a kind and a state. The state's low four bits are its direction code, and the high four are never changed. The table says what each code means, and the turns and mirrors are worked out from that. [demo/blocks.table](demo/blocks.table) has more.

    kind 64 door
      0 east joins:up     # the lower half
      1 south joins:up
      2 west joins:up
      3 north joins:up
      8 left joins:down   # the upper half, which has the hinge
      9 right joins:down
    kind 71 iron_door like door

| Word | Meaning |
|-|-|
| `north`, `northeast`, `north-northeast` … | One of 16 headings. To tell two apart, give one a role, as in `rises:north` |
| `left`, `right` | A hand, which a mirror swaps |
| `up`, `down`, `+anything` | Something that no turn changes |
| `joins:SIDE` | The object goes on in the neighbor that's `north`, `east`, `south`, `west`, `up` or `down`, which has to be of the same kind and join back |

Kind 0 is air. A kind that has no codes is moved unchanged. A table is rejected, with the kind named, if it repeats a number, a name or a code, gives two codes one meaning, has a code with no quarter-turned form, or has a join that no code answers.

So that it isn't misread, a table is also rejected if:
- It has no kinds. The message names the file.
- It has a CR that no LF follows, even in a comment. The message names the line, counting by LFs. CR LF is fine.
- A role, or a label after its `+`, isn't one or more ASCII letters, digits, `_` or `-`, as in `+top,east`. The message names the kind.
- A role begins with `join`, in any mix of capitals and small letters, and isn't exactly `joins`. Any other misspelling, such as `jions:south`, is taken as a role, and joins nothing.

**What a table leaves out can't be noticed,** and there's no warning:
- A code whose join is left out is a block by itself. With `9 right` for the door's `9 right joins:down`, you can get half a door.
- A kind that the table lacks isn't turned or kept whole. Its cells move one by one, and keep their codes.

## Grids

A grid file is `BLK1`, then the width, height and depth as little-endian 32-bit numbers, and then the layers from the bottom up. A layer is all of its kinds and then all of its states, in rows from north to south, each from west to east.

As text, a row is a line, a blank line ends a layer, and `#` starts a comment. A cell is `KIND` or `KIND:STATE`, by name or number, or `.` for air. As in a table, a line ends with LF or CR LF, and any other CR is rejected, with its line.

## Speed

No grid is held in memory whole, except by `pack` and `show`. Layers are turned on all cores, by 32 x 16 vector transposes and a 16-byte shuffle for each kind. A paste goes over the building twice: first to decide what's left out or removed, and then to copy the map with the rest pasted in. Long runs of air aren't written, but left as holes in the file, and the disk starts on the output while the rest is being made.

[bench/load.py](bench/load.py) times these on a map of 2048 x 256 x 2048 and a town of 1000 x 128 x 900. They're from four cores with AVX2, with the inputs cached and a new output, on a disk that writes about 1.3 GB a second. That disk sets the pace.

| Command | Time | Memory |
|-|-|-|
| Paste the town, and list 205,000 blocks | 0.69 s | 23 MB |
| Paste it through a mask, over everything | 0.70 s | 22 MB |
| Paste a house | 0.25 s | 4 MB |
| Turn the town | 0.17 s | 11 MB |

A few steps, such as a sort of the list, finish before a signal is seen. That takes about 2 s for each 100 million lines.

Memory is about a layer of the building for each core, 4 bytes for each cell that's a part of an object, and 16 to 32 bytes for each line of the list, with 8 more for one that's `replaced`. Objects that are left out or removed are followed on one core, at a few million cells a second, and the largest of them takes about 50 more bytes for each of its cells. A narrow building takes about as long as the same one padded with air: removing an object of 67 million cells from a map of 8192 x 256 x 8192 takes about 15 s with either.

The map's objects under cells that are left out are followed too, to tell a `collision` from a `partner` or `broken`. If that takes long, the map is read once more, and the search is dropped if it has no unknown block. A paste that meets an object which joins an unknown block makes its first pass twice.

`copy` and `erase` go over the box twice too. To decide what stays, they read only the box and the cells that touch it, however far an object reaches. These times are on that map with the town in it, and are from a quicker disk, so the first is there to compare with.

| Command | Time | Memory |
|-|-|-|
| Paste a house | 0.25 s | 4 MB |
| Erase a house | 0.23 s | 4 MB |
| Copy a house | 0.005 s | 3 MB |
| Erase the town through a mask, and list 46,000 blocks | 0.24 s | 14 MB |
| Copy the same | 0.13 s | 14 MB |

They hold no layers, but take as much as a paste does for the parts of objects and for the list. So a town-sized box of nothing but doors takes about 520 MB.

## What's proved and what's tested

The proofs cover every input, for runs that don't panic and whose input files don't change meanwhile. Their longer lemmas are in src/proofs/.

**Each stage of a command is proved by itself, and putting them together is only tested.** What one stage gives is what the next one needs. But `paste`, `turn`, `copy` and `erase` share the work among cores, and it's only tested that they run every job, in the right order and with the right arguments, and pass the results on. These are only tested too:
- Reading the command line, the text form of a grid, and the header that's written.
- How a list is printed, and the blocks and reasons in its lines. The proofs say only which cells are listed, and which of those are `replaced`.

Proved of a turn:
- Any chain moves cells and headings as its steps would one at a time. No two cells land on one place, none leaves the grid, and a block faces and joins the same neighbors as before.
- The vector code writes each block in its new place, with the code whose meaning is its old one, turned. A code with no such form is kept, and so are the state's high four bits.
- Four quarter turns, to the right or to the left, restore both bytes of every cell, with any table that was accepted.
- A mirror swaps `left` and `right`, and labels never change.
- What `turn` lists is only tested.

Proved of a table:
- One that's accepted has a kind besides air, has no repeated number, name, code or meaning, has a quarter-turned form of every code, and answers every join.
- A rejection names a kind, unless the fault is a bad or missing `kind` line. For a missing turn or answer, it's a kind that's at fault. For the other faults, that's only tested.
- Neither a table nor a grid's text is accepted if it has a CR that no LF follows.
- The first two are about the table as it was read. That its lines and words are read rightly, including `like` and the spelling of roles and labels, and that good lines are accepted, are only tested.

Proved of a paste, where a cell is *wanted* if the mask isn't air there, or with no mask, if the building isn't:
- **A block is pasted only over air or a kind in `--over`, and never over an unknown block.** The rest of the map stays as it was, apart from the blocks that are removed with their objects, for which see below.
- **The building's objects stay whole.** Each join of a block that's pasted is answered by a neighbor that's pasted too. That a whole object which fits is pasted at all is only tested.
- **No wanted cell is lost.** It's pasted in its place, with its new code, or it's listed. A block of one cell is left out only if it collides, is outside or has no new code. That no pasted block is listed too is only tested, as is the list's order.
- **A stand-in is at each cell that's listed as `replaced`, and is put nowhere else.** It has just the two bytes that were given. It goes only in a wanted cell whose code the table describes but can't turn, and only where another block could go. A block of one cell always gets it there. That a part of an object always does is only tested, as is that an unmirrored chain replaces nothing.
- Once BLOCK has been read, it's refused if it's air, has a code that its kind lacks, or has a join, and for no other reason.
- Every byte of the new map is written.

**What a paste does to the map's objects is mostly only tested.** The rules are that:
- An object that's overwritten is removed whole, and no other is removed.
- An unknown block is never removed, and an object that joins one is neither overwritten nor removed.

Only the search for an object is proved. Given the map's blocks and their joins, it finds all of the object's parts and no others, and doesn't remove an object that joins an unknown block. That it's given the right blocks and joins, and is run for the right objects, is only tested.

Proved of `copy` and `erase`:
- The box has just the cells between its corners. A block is wanted if it's in the box, isn't air or of a skipped kind, and the mask isn't air there.
- **No object is split.** Each join of a block that's taken is answered by a neighbor that's taken too. A block with an unknown code is never taken.
- **Both take just the wanted blocks that aren't listed.** `copy` writes both bytes of those blocks in their places, and zeros elsewhere. `erase` writes zeros for those blocks, and the map's own bytes elsewhere.
- Of the cells in and around the box, only a wanted block is listed, and only if its code is unknown or it's a part of an object. The list goes by layer, row and column.
- That a whole, wanted object is taken is only tested. So are that no block is listed twice, and that pasting the copy back restores the map.

Proved of files:
- Only zeros are skipped as holes, and the rest is written in its place.
- Files are written only by the one save, and it first asks the system whether the output is one of the inputs that it's told of. That it's told of all of them, that links are seen through, and that it takes no input for a killed save's leftover file, are only tested. So is that the output is replaced in one step.
- No 16 bytes can crash the reader of a grid's header.

Checked on every run, before anything is saved:
- A block that's removed from the map is of a kind that may be overwritten.
- A part of the building's object that collides, is outside or has no new code has a line in the list.
- No input grid has changed, going by its file's size and times. That can miss a write through a memory mapping.
- If a paste repeats its first pass, it meets no more objects that join an unknown block.
- Each time that the search for an object stops to read more of the map, it's a new part. Between those stops it's proved to end, apart from the short loop that pauses it for signals, which is only tested.
- Indexes and sums that aren't proved safe are in range.

How the rest is tested:
- Whole turns, pastes with and without a stand-in, copies and erases are compared with a plain cell-by-cell version on generated grids, with the work cut into pieces of many sizes, and with Python on about 35 million cells.
- On such grids, a copy is pasted back where it was erased, and has to restore the map and list nothing.
- Random parts of a map's objects are given codes that the table lacks, and each object has to stay whole or go whole.
- A kill, a power cut or a failing disk leaves the old output or the new one, and a later save removes the hidden files that killed ones left.
- A signal at any moment of a small save leaves the old output or the new one, and no hidden file. The built program has to end within 5 s of one, while it copies, follows a huge object or waits for a pipe.
- A small paste, copy and erase on several cores are each simulated with every one of their single faults. Two larger pastes get a sample of their faults in the gate. [slow/faults.sh](slow/faults.sh) tries all of them.
