# Reviews

## 2027-01-06, at 893f9fb
One small bug, in the status rows. No wrong bill, lost work or crash was found.

### What was tried
All of it was in the built program, on a terminal.
- 300 random games on different seeds, in rounds 1 to 7, with the screen compared with a separate model. They had about 2,200 codes made or reused, 1,600 stretches that were each undone and redone, 2,300 refused stretches, 650 hints checked against a search for the best, and 3,300 of the postmistress's steps. The tiles, bills, quotes and counts all agreed, as did the cursor through each stretch.
- 201 rounds of the largest seed. Half came up within 0.15 s, and the slowest took 0.8 s. Stretching a code over all 133 words of the last, and undoing that, took under 2 s.
- Stretching inside a definition, striking a code out after a refusal and stretching again, undoing a wipe, keys behind the quit dialog, resizing between a warning and its second key, screens from 1 by 1 to 300 by 100, bad seeds, and no terminal.

### Bugs
1. **On a code tile in a definition, the status rows name the wrong code as the one that < and > stretch.**
   - Input: the ticket's case 4. With `--seed 1`, code "the prize marrow yet again STOP" (ACORN) and then "yet again" (BADGER). Press Tab, Down, End and Left, to reach the BADGER in ACORN's definition.
   - Right answer: the status rows shouldn't say that the keys stretch ACORN. By the ticket and NOTES.md, they stretch the code at the cursor, which is BADGER.
   - What it did: they say "ACORN saves 2d. x strikes it out, o opens this tile, < > stretch it." There x does strike out ACORN, but > stretches BADGER, to "yet again STOP", and ACORN means what it did. The stretch itself is right.

### For the owner to decide
These are known gaps, and aren't counted as bugs. Each was seen with `--seed 1`.
1. **The clerk says that no step saves anything when one stretch would win.** Code "the new curate has tried to", "yet again STOP" and "the prize marrow", for 46d. Then h says "No one step will save a penny now. Try the postmistress, with a or t". But > on an ACORN saves 2d and reaches her price, and taking his advice with t would cost a star. The ticket keeps his hints as they were, but it also calls a stretch one step. Should his words allow for it?
2. **Undoing a stretch doesn't bring her marks back.** Code "the new curate has tried to", and press a, > and u. The ✗ is gone, though one undo is to put back "everything that a stretch changed". Pressing a again is free.
3. **A stretch is refused unless every tile of the code has that neighbor.** Code "the prize marrow", and press > on the second ACORN. Two of the three have "yet" beside them, and it's refused, with the reason. The ticket doesn't cover this.
4. **A code's meaning can be cut off.** At 70 columns, code "curate has". The row that names the keys wraps, and "ACORN means …" isn't shown at all. At 80 columns, a stretch's notice has room for about 22 words of the meaning. Both cuts are marked with "…".

## 2027-01-06, a second review, at b516f48
Two small bugs, in the colors and the keys. No wrong bill, wrong score or crash was found. The code hasn't changed since the review above, so its bug and its questions still stand.

### What was tried
This looked where the review above didn't. All but the first item were in the built program, on a terminal.
- 6,247 puzzles, from rounds 1 to 6 of seeds 0 upward, through a separate caller. No message came twice. Her steps always ended at her price, from the plain message and from the clerk's codebook. From the plain message they were as many as she said, and no more than her codes.
- Her 93 steps from a wasteful 565d telegram. Every quote and count was right, and each came at once. Also 5,000 changes in one round, all undone.
- Stars and wins after t or p, through undo, wipe and a change of round. Also free help, sending twice, and sending a dearer bill after a win.
- A click, the wheel, a paste, F5, "é", a bad byte, Ctrl-Z and the quit dialog between a warning and its second key.
- The rules and the quit dialog from other screens, and scrolling the rules and the receipt at 40 columns.
- Esc with each capital letter right behind it, terminals with 256, 16 and no colors, Ctrl-C, three signals, and closing the terminal. The terminal was put back after Ctrl-C and each signal.

### Bugs
1. **On a 16-color terminal, the cursor has the same colors as half of the word tiles.**
   - Input: `TERM=xterm tmp/main --seed 1`, with COLORTERM unset. `TERM=screen` and `TERM=linux` do the same. Press Right twice.
   - Right answer: the cursor's tile should stand out, as it does with 256 colors or with none. Nothing else shows where Space will start a run.
   - What it did: the words are black on bright yellow and black on bright red by turns, and the cursor is black on bright yellow too (SGR `1;7;93;40`, against a word's `30;103`). So going from "dear" to "STOP" changes only which is bold. This was read from the program's output, and how much bold shows depends on the terminal.
2. **Esc is lost if a capital O or [ comes right behind it.** This is very minor.
   - Input: with `--seed 1`, press h, and then Alt-Shift-O, which sends Esc and O together.
   - Right answer: the hint is canceled, as it is by Alt-Shift-P or Alt-Z. NOTES.md says "Every key counts, however soon it follows Esc. So Alt with a letter is Esc and then that letter."
   - What it did: the hint's places were still being chosen 1.5 s later. A third key right behind is lost too, so Esc, O, n and n, sent together at the desk, go on one round and not two. Arrow keys begin with the same bytes, so it may be the note that's wrong.

### For the owner to decide
NOTES.md allows each of these, so they aren't counted as bugs.
1. **Following advice alone can earn four stars.** With `--seed 329`, go to round 3 and take her five steps, to 55d. She has nothing more to teach, but the clerk's hint then saves 1d. Sending earns ★★★★ and "She offers you his job", where matching her unaided earns three. It happened in 5 of the 6,247 puzzles. Should a helped bill be able to earn four?
2. **Without color, Enter replaces places that don't look ticked.** With `NO_COLOR=1` and `--seed 6`, select the first "do come do come", and press Right. The two ticked places that overlap the cursor's lose their brackets, and look like plain words. The legend says "replace the [ticked] ones" and two are in square brackets, but Enter replaces four. The quote does count four.
3. **After a wipe, q doesn't ask.** With `--seed 1`, make some codes, and press w and then q, which is the key beside it. The game ends at once, though it had just said "Press u if you want your codes back". Should codes that undo can bring back count as unfinished work?
