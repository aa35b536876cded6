# Reviews

## 2027-01-06, at 893f9fb
One small bug, in the status rows. No wrong bill, lost work or crash was found.

### What was tried
All of it was in the built program, on a terminal.
- 300 random games on different seeds, in rounds 1 to 7, with the screen compared with a separate model. They had about 2,200 codes made or reused, 1,600 stretches that were each undone and redone, 2,300 refused stretches, 650 hints checked against a search for the best, and 3,300 of the postmistress's steps. The tiles, bills, quotes and counts all agreed, as did the cursor through each stretch.
- 201 rounds of the largest seed. Half came up within 0.15 s, and the slowest took 0.8 s. Stretching a code over all 133 words of the last, and undoing that, took under 2 s.
- Stretching inside a definition, striking a code out after a refusal and stretching again, undoing a wipe, keys behind the quit dialog, resizing between a warning and its second key, screens from 1 by 1 to 300 by 100, bad seeds, and no terminal.

### Bugs
1. **On a code tile in a definition, the status rows name the wrong code as the one that < and > stretch.**
   - Input: the ticket's case 4. With `--seed 1`, code "the prize marrow yet again STOP" (ACORN) and then "yet again" (BADGER). Press Tab, Down, End and Left, to reach the BADGER in ACORN's definition.
   - Right answer: the status rows shouldn't say that the keys stretch ACORN. By the ticket and NOTES.md, they stretch the code at the cursor, which is BADGER.
   - What it did: they say "ACORN saves 2d. x strikes it out, o opens this tile, < > stretch it." There x does strike out ACORN, but > stretches BADGER, to "yet again STOP", and ACORN means what it did. The stretch itself is right.

### For the owner to decide
These are known gaps, and aren't counted as bugs. Each was seen with `--seed 1`.
1. **The clerk says that no step saves anything when one stretch would win.** Code "the new curate has tried to", "yet again STOP" and "the prize marrow", for 46d. Then h says "No one step will save a penny now. Try the postmistress, with a or t". But > on an ACORN saves 2d and reaches her price, and taking his advice with t would cost a star. The ticket keeps his hints as they were, but it also calls a stretch one step. Should his words allow for it?
2. **Undoing a stretch doesn't bring her marks back.** Code "the new curate has tried to", and press a, > and u. The ✗ is gone, though one undo is to put back "everything that a stretch changed". Pressing a again is free.
3. **A stretch is refused unless every tile of the code has that neighbor.** Code "the prize marrow", and press > on the second ACORN. Two of the three have "yet" beside them, and it's refused, with the reason. The ticket doesn't cover this.
4. **A code's meaning can be cut off.** At 70 columns, code "curate has". The row that names the keys wraps, and "ACORN means …" isn't shown at all. At 80 columns, a stretch's notice has room for about 22 words of the meaning. Both cuts are marked with "…".
