# Pennies for the Telegram

A word tile puzzle for the terminal. The telegraph office charges a penny a word, and your aunt's message repeats itself terribly. Turn runs of words into code tiles, pay for their definitions, and beat the clerk's price.

    stet build
    tmp/main             # new messages
    tmp/main --seed 1    # the same messages every time

It's best in a terminal of 80 by 24 or more. Press `?` for the rules and all the keys.

## How to play

Every tile costs a penny (1d). An entry in the codebook costs 1d for its code word and 1d for each tile in it, and entries can contain other codes.

1. Move with the arrows, press **Space** on the first tile of a phrase, and **Space** again on its last.
2. Its occurrences are marked. Go through them with the arrows, tick or untick them with **Space**, and press **Enter** to replace the ticked ones.
3. Press **s** to send the telegram, and **Enter** for the next. The first six tend to get longer.

**h** asks the clerk for a hint, **c** shows his codebook, **u** undoes, **x** strikes a code out and **q** quits. The clerk always grabs the biggest saving first, so his hints from the start only get you a tie. The postmistress looks ahead, and has a lower price for every message. With `--seed 1`, he pays 45d for the first message. Coding "the new curate has tried to sell", "yet again STOP" and "the prize marrow" brings it to 44d.

### Stretching a code

If a code stops a word short, put the cursor on one of its tiles and press **>** to stretch it over the tile to its right, or **<** for the tile to its left. That tile joins the definition, and goes from beside each of the code's tiles, so they all need to have it there. The status rows say what that saved, or why it can't be done. A stretch is one step for **u** and **r**, and costs no star. The clerk and the postmistress never suggest one.

### Help from the postmistress

- **a** asks her opinion, which is free. She marks each of your codes ✓ to keep or ✗ to strike, and says how many of her phrases you lack.
- **t** has her set up one step toward her codebook, from whatever is on your desk. She says which key takes it, what it saves or costs, and how many steps are left.
- **p** shows her codebook, once you've sent something.

Matching her price earns three stars, and beating it four. After she has shown you a step or her codebook, that round earns two at most unless you beat her, and the header counts a win apart, as in "won 3 (1 with help)". So **t** and **p** warn you first, and go ahead if you press the same key next. Once you've sent a round unaided at her price or less, both are free there.

## What's proved

These are about the game's state. What's drawn from it, and which key does what, are only tested.

- After any changes, looking the code tiles up in the codebook gives back the original message, word for word.
- The telegram on your desk is always for its round's message, through undo, redo, wipe and changes of round. A round keeps its puzzle, and nothing happens to it while you're at another.
- No code contains itself, directly or through other codes. A definition only contains codes that are above it in the codebook.
- The bill is a penny for each tile and each code word that's defined. Making, reusing or striking out a code changes it by exactly the amount that's worked out for the quote.
- A replacement whose places overlap is refused, and one that's refused changes nothing.
- Whenever you're choosing places, every occurrence of the run is offered, unless it's a whole definition, and those that are ticked never overlap. Ticking one unticks just those that it overlaps.
- Moving, selecting, ticking, canceling and asking for a hint, an opinion or a step never change your telegram.
- If any places are ticked, confirming them is never refused. It replaces just those, and leaves every other tile and code as it was.
- Opening a code tile changes only that tile. Striking a code out spells it out everywhere, and leaves the other codes in the book.
- A stretch is made just when the cursor is on a code, each of that code's tiles has the same tile on that side, that tile isn't the code itself, and no definition is just those two. Otherwise only the notice changes.
- A stretch moves that tile into the definition, and leaves every other tile and code word as it was. It never raises the bill, and the amount that its notice is written from is exactly what came off.
- One undo after a stretch brings back the telegram, the cursor and the earlier steps to undo, and one redo brings back the stretch.
- The places in a hint never overlap. Asking for one ticks just its places, or goes to the code that it says to strike out. Confirming or striking then takes exactly its stated saving, at least a penny, off the bill.
- The clerk's and the postmistress's codebooks are for the same message as yours. The one that you open is that rival's for this round, and can't be changed.
- Her marks say to keep just the codes that stand for one of her phrases, and of several for the same words, the one whose code word is earliest in the series ACORN, BADGER and so on. They're always right for the telegram that's on your desk.
- She has a step for you just when your bill is above her price. Asking for it ticks just its places, or goes to its code or tile, and taking it changes the bill by exactly the amount that's worked out for her quote. That a move of hers is legal is checked on every call.
- The count that she works out is exactly how many of her steps it takes to reach her price or less. She gets it by taking them on a copy, and it's only tested that they get there.
- She never has you strike out a code that she'd mark to keep.
- She shows a step or her codebook only in a round that's marked as helped, or whose lowest unaided bill is her price or less. No round is both.
- A helped round stays helped. A bill that's sent in it is recorded as helped, and never changes your lowest unaided bill.
- Her price is lower than his. That holds because it's checked for every puzzle, and a message that fails is thrown away.

The proofs are about steps that finish, and don't rule out a crash.

## What's only tested

- That a hint is the largest saving to be had by making, reusing or striking out one code, and is given whenever there is one. That's compared with trying every run, after the clerk's moves and after random wasteful ones.
- That you can reach the postmistress's price by selecting and ticking. A test copies her codebook at the desk, on random puzzles of every level.
- That her steps always reach her price, that she needs at most one for each of her codes from the plain message, and that the key she names leaves just the telegram that she counted on. Those are tried from random codebooks, on real puzzles and on a message that overlaps itself.
- How many phrases she says you lack, that the code she keeps is the highest in the list, and that her marks stay until the telegram changes.
- Which key gets a warning, the stars, and the header's count of wins with help. The warnings and the count are compared with a plain ledger, in random sittings.
- That a suitable message is found. It usually takes under a fifth of a second, but a long one can take about a second.
- That a selection leads to a choice of places and which of them start out ticked, that undo and redo go to the right step after other changes than a stretch, and when a round counts as won.
- That the cursor stays on the same code tile through a stretch, and the words of its notice or its refusal. Every stretch of random codebooks is also compared with a plain model.
- That the cursor stays on a tile. That's also checked at run time, where the tile is read.
- The screen and the keys, including that the tiles, prices and quotes on the screen are those above. Random games check that on any seed, and across rounds, and that no key is lost in quick typing.
- That keys stay quick in a long sitting. Tests limit how much each step adds to what's copied for every key.

Nothing says that the postmistress's price is the lowest possible, so you may beat her too.
