# Reviews

## 2027-01-09, at 3d7e5ba (after `--stand-in`)

**No bug found.**

### What I tried
- The built program against a new Python model, written from README.md and NOTES.md, on 11,700 random scenes. Each had a paste, a turn, a copy, an erase and a paste back, with random chains, masks, `--over`, stand-ins, unknown codes, branching objects, and objects that only partly have a mirrored form. About 1,100 had up to 15 million cells, in flat, tall and thin shapes. Every byte and line matched. The order of lines was compared only for `copy` and `erase`.
- 1,337 pastes without a stand-in against the build from before the ticket. The answers were the same, as was the time of one large paste.
- Size: a 9.6 GB map, a side of 2^32 - 1, a layer of 1.3 billion cells, 115 million stand-ins (5 s), and removing one object of 67 million cells (14 s). The slowest was `pack`, at 26 s for 115 million cells and a table of 160 kinds.
- 28 spellings of BLOCK, and tables and grid texts with repeats, tabs, CR LF and a byte order mark.
- Grids cut short or doubled. Inputs written to, cut, replaced or removed during a run. Outputs that are links, inputs, devices or over the file size limit. Four saves at once to one output, and kills at random times.

### For the owner to decide
These all exit with 0, and could hurt a user. They use demo/blocks.table. All but the first and the last are already in README.md or NOTES.md.

1. **A table can be misread with no warning, so that blocks don't turn.** Should these be rejected? In each, `turn -t right` leaves `stairs:0` as it was, where `stairs:2` is meant, and lists nothing.
   - The file is empty.
   - Its lines end in a bare CR. The opening comment then swallows the whole table. (A grid's text with bare CRs is packed as one long row.)
   - A comma or a no-break space follows the label in each of a kind's codes, as in `0 +top,east`. The heading becomes a part of the label.
2. **A misspelled join gives half an object.** With `jions:` in all of the bed's codes, pasting `bed:3 bed:11` on `stone .` gives `stone bed:11`. Only the collision is listed.
3. **A map that's written through a memory mapping during a paste gives a mixed output.** I changed 236 cells that way. The output had 136 of the new values and 100 of the old, with no warning.
4. **A mirrored `turn` pairs up objects wrongly.** `desk:0 desk:4 desk:0 desk:4` with `-t mirror-x` becomes `desk:4 desk:0 desk:4 desk:0`, which is two halves and one desk. All four cells are listed as `no-mirror`.
5. **A stand-in can take the place of just a part of an object,** though SPEC.md has objects pasted whole or left out whole. With `-t mirror-x --stand-in planks`:
   - `desk:0 desk:4` on `stone bed:3 bed:11`, with `--over bed`, gives `stone planks .`. The bed is removed for half a desk's stand-in. The other half is listed as `no-mirror`, and no line mentions the stone.
   - If the table lacks the door's code 9, `door:0` under `door:8` becomes a gap with planks over it.
6. **`--over all` overwrites a block such as `stairs:9`, and lists nothing.** Only kinds with joins have their unknown codes protected, though `erase` leaves this block in place.
7. **`--stand-in planks --stand-in stone` is accepted,** where `-t` and `--over` are the only options of `paste` that say they can be repeated. Only one of the two can be used, and nothing says so.
