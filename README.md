# Block Building Turner

`turner` turns and mirrors a saved block-game building, rewrites which way each stair, door and rail faces, and pastes it into a map. It writes the new map, and lists the collisions and the blocks that have no mirrored form.

## Try it

    stet build -o tmp/turner
    turner() { tmp/turner --table demo/blocks.table "$@"; }

    turner pack demo/cottage.txt -o tmp/cottage.grid
    turner pack demo/meadow.txt -o tmp/meadow.grid
    turner paste tmp/cottage.grid tmp/meadow.grid -t right -t mirror-x \
      --at 1,1,0 --over weeds -o tmp/village.grid
    turner show tmp/village.grid

A boulder is in the way of the door, so both of its halves are left out. So is a spiral tile:

    collision 4,1,2 door:2 stone
    partner 4,2,2 door:9
    no-mirror 2,1,3 spiral_tile:0

## Commands

Each takes `--table FILE`. x grows to the east, y upward and z to the south.

| Command | What it does |
|-|-|
| `paste BUILDING MAP --at X,Y,Z -o OUT` | Turns the building, and pastes it with its lowest north-west cell at X,Y,Z |
| `turn BUILDING -o OUT` | Only turns it. A code that can't be rewritten is kept, and listed |
| `pack TEXT -o OUT`, `show GRID` | Convert a grid from and to text |

- `-t STEP` is `right` (clockwise from above), `left`, `half`, `mirror-x` (swaps east and west) or `mirror-z`. Repeat it for a chain.
- `--over KIND` lets a paste overwrite that kind in the map. Repeat it, or give `all`. Otherwise only air is overwritten.
- `--mask GRID` pastes just the cells where GRID isn't air, even if the building has air there. It's the size of the unturned building, and turns with it. With no mask, all but the building's air is pasted.

Each line of the list has a reason, a place in the output and a block. A paste leaves out every block that it lists.

| Reason | Meaning |
|-|-|
| `collision` | The map's block, which ends the line, may not be overwritten |
| `no-mirror` | The table has no mirrored form of this block |
| `unknown-code` | The table describes this kind's codes, but not this one |
| `outside` | It's past the edge of the map |
| `broken` | The building has only a part of this object |
| `partner` | Another cell of this object was left out |
| `removed` | This was in the map. The building overwrote a part of its object, so all of it went |

The exit code is 0 if the output was written, whatever was listed. It's 1 for a bad table or grid, 2 for a bad command line, and 3 if something couldn't be read or written. OUT is replaced in one step, and can't be one of the inputs.

## The direction table

A block is two bytes, a kind and a state. The state's low four bits are its direction code, and the high four are never changed. The table says what each code means, and the turns and mirrors are worked out from that. [demo/blocks.table](demo/blocks.table) has more.

    kind 64 door
      0 east joins:up     # the lower half
      1 south joins:up
      2 west joins:up
      3 north joins:up
      8 left joins:down   # the upper half, which has the hinge
      9 right joins:down
    kind 71 iron_door like door

| Word | Meaning |
|-|-|
| `north`, `northeast`, `north-northeast` … | One of 16 headings. To tell two apart, give one a role, as in `rises:north` |
| `left`, `right` | A hand, which a mirror swaps |
| `up`, `down`, `+anything` | Something that no turn changes |
| `joins:SIDE` | The object goes on in the neighbor that's `north`, `east`, `south`, `west`, `up` or `down`, which has to be of the same kind and join back |

Kind 0 is air. A kind that has no codes, or isn't in the table, is moved unchanged. A table is rejected, with the kind named, if it repeats a number, a name or a code, gives two codes one meaning, has a code with no quarter-turned form, or has a join that no code answers.

## Grids

A grid file is `BLK1`, then the width, height and depth as little-endian 32-bit numbers, and then the layers from the bottom up. A layer is all of its kinds and then all of its states, in rows from north to south, each from west to east.

As text, a row is a line, a blank line ends a layer, and `#` starts a comment. A cell is `KIND` or `KIND:STATE`, by name or number, or `.` for air.

## Speed

No grid is held in memory whole, except by `pack` and `show`. Layers are turned on all cores, by 32 x 16 vector transposes and a 16-byte shuffle for each kind. A paste goes over the building twice: first to decide what's left out or removed, and then to copy the map with the rest pasted in. Long runs of air aren't written, but left as holes in the file, and the disk starts on the output while the rest is being made.

[bench/load.py](bench/load.py) times these on a map of 2048 x 256 x 2048 and a town of 1000 x 128 x 900. They're from four cores with AVX2, with the inputs cached and a new output, on a disk that writes about 1.3 GB a second. That disk sets the pace.

| Command | Time | Memory |
|-|-|-|
| Paste the town, and list 205,000 blocks | 0.69 s | 23 MB |
| Paste it through a mask, over everything | 0.70 s | 22 MB |
| Paste a house | 0.25 s | 4 MB |
| Turn the town | 0.17 s | 11 MB |

Memory is about a layer of the building for each core, 4 bytes for each cell that's a part of an object, and 16 to 32 bytes for each line of the list. Objects that are left out or removed are followed on one core, at a few million cells a second.

## What's proved and what's tested

Proved, for every input:
- The formulas for where a cell goes and which way a heading points give, for any chain, what its steps would give one at a time. Four quarter turns come back to the start.
- By those formulas no two cells land on one place, none leaves the grid, and a block faces the same neighbor as before.
- The vector test of 32 cells sets aside every wanted one that's over a kind which isn't in the set that may simply be overwritten. That set, the loop over a row and what's then done with those cells are only tested.
- The vector paste of a row copies the wanted bytes, and leaves the others alone. Which cells are wanted, and where the row goes, are only tested.
- The check that lets bytes be left as a hole passes just when they're all zeros.
- No 16 bytes can crash the reader of a grid's header.

Only tested:
- That the vector code moves bytes and rewrites codes as the formulas say, and that four quarter turns restore every byte. It's compared with a plain cell-by-cell version on generated grids, and with Python on 34 million cells.
- That objects stay whole, protected blocks survive a whole paste, and every block is either pasted or listed. The map and the list, in its order, are compared with the plain version, with the work cut into pieces of many sizes.
- That a table which contradicts itself is rejected. Each table is checked as it's read.
- That a kill, a power cut or a failing disk leaves the old output or the new one.

Other indexes and sums that aren't proved safe are checked at run time.
