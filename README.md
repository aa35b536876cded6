# Pennies for the Telegram

A word tile puzzle for the terminal. The telegraph office charges a penny a word, and your aunt's message repeats itself terribly. Turn runs of words into code tiles, pay for their definitions, and beat the clerk's price.

    stet build
    tmp/main             # new messages
    tmp/main --seed 1    # the same messages every time

It's best in a terminal of 80 by 24 or more. Press `?` for the rules and all the keys.

## How to play

Every tile costs a penny (1d). An entry in the codebook costs 1d for its code word and 1d for each tile in it, and entries can contain other codes.

1. Move with the arrows, press **Space** on the first tile of a phrase, and **Space** again on its last.
2. Its occurrences are marked. Go through them with the arrows, tick or untick them with **Space**, and press **Enter** to replace the ticked ones.
3. Press **s** to send the telegram, and **Enter** for the next, which is longer.

**h** asks the clerk for a hint, **c** shows his codebook, **u** undoes, **x** strikes a code out and **q** quits. The clerk always grabs the biggest saving first, so his hints from the start only get you a tie. The postmistress looks ahead, and has a lower price for every message. With `--seed 1`, he pays 45d for the first message. Coding "the new curate has tried to sell", "yet again STOP" and "the prize marrow" brings it to 44d.

## What's proved

- After any changes, looking the code tiles up in the codebook gives back the original message, word for word.
- No code contains itself, directly or through other codes.
- The bill is a penny for each tile and each code word that's defined. Making, reusing or striking out a code changes it by exactly the amount that's worked out for the quote.
- A replacement whose places overlap is refused, and one that's refused changes nothing.
- The places in a hint never overlap. A hint can always be followed, and takes exactly its stated saving, at least a penny, off the bill.
- The clerk's and the postmistress's codebooks are for the same message as yours, and hers is cheaper. That last part holds because it's checked for every puzzle, and a message that fails is thrown away.

## What's only tested

- That every occurrence of a run is found and offered.
- That a hint is the largest single saving, and is given whenever there is one. That's compared with trying every run.
- That a suitable message is found. It usually takes under a fifth of a second.
- The screen and the keys, including that the prices and quotes on it are those above, undo, and the order in which the codebook is listed.

Nothing says that the postmistress's price is the lowest possible, so you may beat her too.
