# Reviews

## 2027-01-09, at 3d7e5ba (after `--stand-in`)

**No bug found.**

### What I tried
- The built program against a new Python model, written from README.md and NOTES.md, on 11,700 random scenes. Each had a paste, a turn, a copy, an erase and a paste back, with random chains, masks, `--over`, stand-ins, unknown codes, branching objects, and objects that only partly have a mirrored form. About 1,100 had up to 15 million cells, in flat, tall and thin shapes. Every byte and line matched. The order of lines was compared only for `copy` and `erase`.
- 1,337 pastes without a stand-in against the build from before the ticket. The answers were the same, as was the time of one large paste.
- Size: a 9.6 GB map, a side of 2^32 - 1, a layer of 1.3 billion cells, 115 million stand-ins (5 s), and removing one object of 67 million cells (14 s). The slowest was `pack`, at 26 s for 115 million cells and a table of 160 kinds.
- 28 spellings of BLOCK, and tables and grid texts with repeats, tabs, CR LF and a byte order mark.
- Grids cut short or doubled. Inputs written to, cut, replaced or removed during a run. Outputs that are links, inputs, devices or over the file size limit. Four saves at once to one output, and kills at random times.

### For the owner to decide
These all exit with 0, and could hurt a user. They use demo/blocks.table. All but the first and the last are already in README.md or NOTES.md.

1. **A table can be misread with no warning, so that blocks don't turn.** Should these be rejected? In each, `turn -t right` leaves `stairs:0` as it was, where `stairs:2` is meant, and lists nothing.
   - The file is empty.
   - Its lines end in a bare CR. The opening comment then swallows the whole table. (A grid's text with bare CRs is packed as one long row.)
   - A comma or a no-break space follows the label in each of a kind's codes, as in `0 +top,east`. The heading becomes a part of the label.
2. **A misspelled join gives half an object.** With `jions:` in all of the bed's codes, pasting `bed:3 bed:11` on `stone .` gives `stone bed:11`. Only the collision is listed.
3. **A map that's written through a memory mapping during a paste gives a mixed output.** I changed 236 cells that way. The output had 136 of the new values and 100 of the old, with no warning.
4. **A mirrored `turn` pairs up objects wrongly.** `desk:0 desk:4 desk:0 desk:4` with `-t mirror-x` becomes `desk:4 desk:0 desk:4 desk:0`, which is two halves and one desk. All four cells are listed as `no-mirror`.
5. **A stand-in can take the place of just a part of an object,** though SPEC.md has objects pasted whole or left out whole. With `-t mirror-x --stand-in planks`:
   - `desk:0 desk:4` on `stone bed:3 bed:11`, with `--over bed`, gives `stone planks .`. The bed is removed for half a desk's stand-in. The other half is listed as `no-mirror`, and no line mentions the stone.
   - If the table lacks the door's code 9, `door:0` under `door:8` becomes a gap with planks over it.
6. **`--over all` overwrites a block such as `stairs:9`, and lists nothing.** Only kinds with joins have their unknown codes protected, though `erase` leaves this block in place.
7. **`--stand-in planks --stand-in stone` is accepted,** where `-t` and `--over` are the only options of `paste` that say they can be repeated. Only one of the two can be used, and nothing says so.

## 2027-01-09, at ddca466 (a second look at the same code)

**No bug found.**

### What I tried
I looked where the review above didn't.
- 10,000 random tables of up to 255 kinds, with `like`, roles, hands, odd names and labels, and codes in any order. The 3,181 that contradict themselves were rejected, each naming a kind that's at fault.
- With each of the other 6,819, a turn, a paste, a copy, an erase and a paste back, against another new Python model. This one also checks the order of the lines of `paste` and `turn`, and where the `removed` lines go. A quarter of the scenes were on large grids, many at the seams of the map's pages. They ran on 1, 3 or 4 cores, and two fifths of them on the build from `stet release`. Every byte and line matched.
- `show` and then `pack` on a 2 GB map, through 6.4 GB of text (19 s and 26 s), and on the small maps of those scenes. Each came back byte for byte.
- demo/blocks.table cut short at each of its bytes. A table from a pipe, `show` piped into `pack`, and one file as building, mask and map.
- Four kinds of signal during a save, a stop of 70 s, and few open files allowed. The list sent to a full or closed output, or to a slow reader. Outputs with long or non-UTF-8 names, private modes, dangling or looping links, or on another file system.
- Odd spellings and repeats of the options, and tall buildings on maps of up to 34 GB.

### For the owner to decide
The seven above still stand. These use demo/blocks.table, except where they say otherwise.

8. **One code that lacks its join gives half a door.** This is like 2, but nothing is misspelled. With `9 right` for the door's `9 right joins:down`, the table is accepted, since code 8 answers the lower halves. Take `door:0` under `door:9`:
   - Pasted on air, it leaves `door:9` alone in the map. Only the lower half is listed, as `broken`.
   - In a map, `erase` takes just the upper half.
   - Pasting stone on the upper half, with `--over door`, leaves the lower half and lists nothing.
9. **A kind that the table lacks is neither turned nor kept whole, and nothing says that it's missing.** README.md has it "moved unchanged". The iron door `71:0` under `71:8`, pasted with `-t right` on stone under air, leaves `71:8` on the stone. Only the collision is listed. A table that's cut short between two kinds does this to all that follow. Should such kinds be listed once?
10. **A repeated option silently drops the earlier one, even where that costs blocks.** This is 7, but it also holds for `--mask`, `--table`, `--at`, `--from` and `-o`.
    - `erase` of `stone stone`, with the masks `1 .` and then `. 1`, erases the second stone, which the first mask passes over.
    - With `--table blocks.table --table mod.table`, where mod.table has no stairs, `turn -t right` leaves `stairs:0` as it was, and lists nothing.
11. **Removing a huge object is much slower under a narrow, tall building.** The map is 8192 x 256 x 8192, and its bottom layer is one object of 67 million cells, of an added kind whose code joins all four sides. A solid tower of 16 x 256 x 16, pasted at 5,0,5 with `--over` that kind, took 98 s and 112 s. The same tower, padded with air to 512 x 256 x 512, took 14 s and 25 s, for the same list. With sides of 4096 it was 8.4 s against 2.3 s, and with 2048 both took under a second. README.md says "a few million cells a second", and this is 0.7 million. I don't count it as a bug, since I doubt that a real map has such an object.
12. **Ctrl-C leaves a hidden file that can be as large as the map.** NOTES.md says so of a save that's killed. Interrupting a paste on a 2 GB map left 600 MB in `.o.af63e24c8601f6be.saving~`. It stays if the next save has another name.
13. **Exit code 3 doesn't mean that the old output is still there.** With the list sent to /dev/full, the output is replaced, the list is lost, and the message names only standard output. NOTES.md says so, but README.md doesn't.
