# Pennies for the Telegram

A word tile puzzle for the terminal. The telegraph office charges a penny a word, and your aunt's message repeats itself terribly. Turn runs of words into code tiles, pay for their definitions, and beat the clerk's price.

    stet build
    tmp/main             # new messages
    tmp/main --seed 1    # the same messages every time

It's best in a terminal of 80 by 24 or more. It works with 256 colors, 16 or none, and respects `NO_COLOR`. Press `?` for the rules and all the keys.

Esc with a capital O or `[` right behind it can't be told from the start of an arrow key. Both are lost, and so may be what's typed right behind them.

## How to play

Every tile costs a penny (1d). An entry in the codebook costs 1d for its code word and 1d for each tile in it, and entries can contain other codes.

1. Move with the arrows, press **Space** on the first tile of a phrase, and **Space** again on its last.
2. Its occurrences are marked. Go through them with the arrows, tick or untick them with **Space**, and press **Enter** to replace the ticked ones. The place at the cursor is in square brackets if it's ticked, and the other ticked places are underlined.
3. Press **s** to send the telegram, and **Enter** for the next. The first six tend to get longer.

**h** asks the clerk for a hint and **c** shows his codebook, both for free. **u** undoes, **x** strikes a code out and **q** quits. That asks first if a round that you haven't won has codes, or any that undo or redo could bring back. The clerk always grabs the biggest saving first, so his hints from the start only get you a tie. The postmistress looks ahead, and has a lower price for every message. With `--seed 1`, he pays 45d for the first message. Coding "the new curate has tried to sell", "yet again STOP" and "the prize marrow" brings it to 44d.

### Stretching a code

If a code stops a word short, put the cursor on one of its tiles and press **>** to stretch it over the tile to its right, or **<** for the tile to its left. That tile joins the definition, and goes from beside each of the code's tiles, so they all need to have it there. The status rows say what that saved, or why it can't be done. A stretch is one step for **u** and **r**, and costs no star. The clerk and the postmistress never set one up, so a stretch may still save something when he has no hint.

### Help from the postmistress

- **a** asks her opinion, which is free. She marks each of your codes ✓ to keep or ✗ to strike, and says how many of her phrases you lack.
- **t** has her set up one step toward her codebook, from whatever is on your desk. She says which key takes it, what it saves or costs, and how many steps are left.
- **p** shows her codebook, once you've sent something.

Matching her price earns three stars, and beating it four. After she has shown you a step or her codebook, that round earns two at most unless you beat her, and the header counts a win apart, as in "won 3 (1 with help)". So **t** and **p** warn you first, and go ahead if you press the same key next. Once you've sent a round unaided at her price or less, both are free there.

## What's proved

These rules are about the game's state. Which key does what is only tested, and so is all that's on the screen, including the prices, quotes and counts as they're printed. The proofs don't rule out a crash, or a step that never finishes.

### The message and the bill

- After any changes, looking the code tiles up in the codebook gives back the original message, word for word.
- The telegram on your desk is always for its round's message, through undo, redo, wipe and changes of round. A round keeps its puzzle, and nothing happens to it while you're at another.
- No code contains itself, directly or through other codes. A definition only contains codes that are above it in the codebook.
- The bill is a penny for each tile and each code word that's defined. Making, reusing or striking out a code changes it by exactly the quoted amount.

### Your moves

- Moving, selecting, ticking, canceling and asking for a hint, an opinion or a step never change your telegram.
- When you're choosing places, every occurrence of the run is offered, unless it's a whole definition. Ticked places never overlap, and ticking one unticks just those that it overlaps.
- If any places are ticked, confirming them is never refused. It replaces just those, and leaves every other tile and code as it was.
- A replacement whose places overlap is refused, and one that's refused changes nothing.
- Opening a code tile changes only that tile. Striking a code out spells it out everywhere, and leaves the other codes in the book.
- You can stretch the code at the cursor whenever all of its tiles have the same neighbor on that side. The two exceptions are when that neighbor is the code itself, and when another code is defined as just that pair. Any other stretch is refused, and changes nothing.
- A stretch moves the neighbor into the definition, and leaves every other tile and code word as it was. It never raises the bill, and saves exactly the quoted amount.
- One undo after a stretch brings back the telegram, the cursor and the earlier steps to undo, and one redo brings back the stretch.
- A round that you haven't sent for less than the clerk's price counts as unfinished if it has codes, or if any run of undos and redos could bring one back. That **q** then asks is only tested.

### The clerk and the postmistress

- Their codebooks are for the same message as yours. The one that you open is that rival's for this round, and can't be changed.
- Her price is lower than his. That holds because it's checked for every puzzle, and a message that fails is thrown away.
- The places in his hint never overlap. Asking for one ticks just its places, or goes to the code that it says to strike out. Taking it saves exactly the quoted amount, which is at least a penny.
- Any marks of hers are for the telegram that's on your desk now. She marks a code to keep if it stands for one of her phrases, and the rest to strike. Of several codes for the same words, she keeps only the first in the series ACORN, BADGER and so on.
- She has a step for you if your bill is above her price, and none otherwise. That she has found one, and that it's legal, is checked on every call. If not, the game would report a panic, and that key would do nothing.
- Asking for her step ticks just its places, or goes to its code or tile. Taking it changes the bill by exactly the quoted amount.
- Her count of steps is exactly how many of them it takes to reach her price or less. She gets it by taking them on a copy, and it's only tested that they get there.
- She never has you strike out a code that she'd mark to keep.

### Paying for help

These go by the bills that a round has on record. That sending records the right amount is only tested.

- She shows a step or her codebook only in a round that's marked as helped, or whose lowest unaided bill is her price or less. No round is both.
- A helped round stays helped. A bill that's sent in it is recorded as helped, and never changes your lowest unaided bill.

## What's only tested

- That a hint is the largest saving to be had by making, reusing or striking out one code, and is given whenever there is one. That's compared with trying every run, after the clerk's moves and after random wasteful ones.
- What the clerk says when he has no hint. Each change that he rules out is tried on random codebooks.
- That you can reach the postmistress's price by selecting and ticking. A test copies her codebook at the desk, on random puzzles of every level.
- That her steps always reach her price, that she needs at most one for each of her codes from the plain message, and that the key she names leaves just the telegram that she counted on. Those are tried from random codebooks, on real puzzles and on a message that overlaps itself.
- How many phrases she says you lack, that the code she keeps is the highest in the list, and that her marks appear when you ask and stay until the telegram changes.
- Which key gets a warning, that an opinion or a stretch costs no star, the stars on a receipt, and the header's count of wins with help. The warnings and the count are compared with a plain ledger, in random sittings.
- That a suitable message is found. It usually takes under a fifth of a second, but a long one can take about a second.
- That a selection leads to a choice of places and which of them start out ticked, that undo and redo go to the right step after other changes than a stretch, and when a round counts as won.
- That the cursor stays on the same code tile through a stretch, and the words of its notice or its refusal. Every stretch of random codebooks is also compared with a plain model.
- That the cursor stays on a tile. That's also checked at run time, where the tile is read.
- The screen and the keys, including that the tiles, prices and quotes on the screen are those above. Random games check that on any seed, and across rounds, and that no key is lost in quick typing, other than as above for Esc.
- That the cursor has a background of its own, or reverse video without colors, and that the tiles which Enter would replace look different from the rest. Random desks are read back from a terminal emulator, with each number of colors.
- That a key acts on the code that the status rows name for it. That's tried on every tile of random codebooks, and after hints and steps.
- That **q** asks just when there's unfinished work, in random sittings.
- That keys stay quick in a long sitting. Tests limit how much each step adds to what's copied for every key.

Nothing says that the postmistress's price is the lowest possible, so you may beat her too.
