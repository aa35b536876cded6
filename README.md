# Pennies for the Telegram

This is a word tile puzzle for the terminal. The telegraph office charges a penny a word, and your aunt's message repeats itself terribly. You shorten it by turning phrases into code words, but you have to pay for their definitions too. You win a round by sending the message for less than the clerk would.

## Running it

    stet build
    tmp/main             # new messages
    tmp/main --seed 1    # the same messages every time

The game is best in a terminal of 80 by 24 or more. It works with 256 colors, 16 or none, and respects `NO_COLOR`. Press **?** for the rules and all the keys.

Esc with a capital O or `[` right behind it can't be told from the start of an arrow key. Both are lost, and so may be what's typed right behind them.

## A first win

Start the game with `tmp/main --seed 1`. Your bill is 58d, which is 58 pennies, and the clerk's price is 45d. Press these keys in order.

| Keys | The phrase that they code | Your bill |
|-|-|-|
| Right 3 times, Space, Right 6 times, Space, Enter | "the new curate has tried to sell" becomes ACORN | 48d |
| Right 4 times, Space, Right 2 times, Space, Enter | "yet again STOP" becomes BADGER | 46d |
| Right 4 times, Space, Right 2 times, Space, Enter | "the prize marrow" becomes COMET | 44d |

Now press **s** to send the telegram. You beat the clerk by 1d and match the postmistress, which earns three stars. Press **Enter** for the next message, or **q** to quit.

## How to play

Every tile costs a penny (1d). An entry in the codebook costs 1d for its code word and 1d for each tile in it, and entries can contain other codes.

1. Move with the arrows, press **Space** on the first tile of a phrase, and press **Space** again on its last.
2. The places where it occurs are highlighted. Go through them with the arrows, tick or untick them with **Space**, and press **Enter** to replace the ticked ones. The place at the cursor is in square brackets if it's ticked, and the other ticked places are underlined. Ticking a place unticks those that it overlaps.
3. Press **s** to send the telegram, and **Enter** for the next. The first six tend to get longer.

To change your mind, press **u** to undo, **r** to redo or **w** to wipe the form clean. On a code tile, **o** opens that one tile, and **x** strikes the code out everywhere. When you quit with **q**, the game asks first if a round that you haven't won has codes, or any that undo or redo could bring back.

### Stretching a code

If a code stops a word short, put the cursor on one of its tiles. Press **>** to stretch it over the tile to its right, or **<** for the tile to its left. That tile joins the definition, and goes from beside each of the code's tiles, so they all need to have it there. The status rows below the board say what that saved, or why it can't be done. A stretch is one step for **u** and **r**, and costs no star.

### Help from the clerk and the postmistress

The clerk always grabs the biggest saving first, so his hints from the start only get you a tie. The postmistress looks ahead, and has a lower price for every message, though it needn't be the lowest possible. Neither of them ever stretches a code, so a stretch may still save something when he has no hint.

- **h** asks the clerk for a hint, and **c** shows his codebook. Both are free.
- **a** asks her opinion, which is free too. She marks each of your codes ✓ to keep or ✗ to strike, and says how many of her phrases you lack. Her marks stay until your telegram changes.
- **t** has her set up one step toward her codebook, from whatever is on your desk. She says which key takes it, what it saves or costs, and how many steps are left.
- **p** shows her codebook, once you've sent that message.

### Stars

A tie with the clerk earns one star, but isn't a win. Beating him earns two, matching her price earns three, and beating it earns four.

After she has shown you a step or her codebook, that round earns two at most unless you beat her, and the header counts a win apart, as in "won 3 (1 with help)". So **t** and **p** warn you first, and go ahead if you press the same key next. Once you've sent a round unaided at her price or less, both are free there.

## What's proved

The proofs are about the game's state, and not about its keys or its screen. They don't rule out a crash, or a step that never finishes.

### Your message is safe, and your bill is right

- After any changes, looking the code tiles up in the codebook gives back the round's message, word for word. A round keeps its puzzle, and nothing happens to it while you're at another.
- No code contains itself, directly or through other codes. A definition only contains codes that are above it.
- The bill is a penny for each tile and each code word that's defined. Making, reusing, stretching or striking out a code changes it by exactly the quoted amount, and so does taking a hint or a step.

### The clerk and the postmistress play fair

- Each one's price is the bill for the codebook that you can open, which is for your message and can't be changed. Hers is lower than his, because every puzzle is checked for that, and one that fails is thrown away.
- His hint never counts places that overlap, and saves at least a penny. Asking for a hint or a step ticks just its places, or goes to its code or tile.
- Her marks are always for the telegram on your desk. She marks a code to keep just when it stands for one of her phrases, and no code before it in the series ACORN, BADGER and so on does. She never has you strike out such a code.
- She has a step for you just when your bill is above her price, and her count of steps is exactly how many it takes to reach her price or less. That they do reach it is only tested, and that she has found a legal step is checked on every call. If she hadn't, the game would report a panic, and that key would do nothing.

### Each move does just what it should

- Moving, selecting, ticking, canceling and asking for advice never change your telegram.
- When you're choosing places, every occurrence of the run is offered, unless it's a whole definition. Ticked places never overlap, and confirming them always replaces just those. Opening a tile changes only that tile, and striking a code out leaves the other codes in the book.
- You can stretch a code whenever all of its tiles have the same neighbor on that side, unless that neighbor is the code itself, or another code is defined as just that pair. Any other stretch changes nothing.
- A stretch only moves that neighbor into the definition, and never raises the bill. One undo brings back the telegram, the cursor and the earlier steps to undo, and one redo brings back the stretch.

### Help is paid for, and unfinished work is noticed

These go by the bills that a round has on record. That sending records the right amount is only tested.

- She shows a step or her codebook only in a round that counts as helped, or whose lowest unaided bill is her price or less. No round is both. A helped round stays helped, and no bill that's sent in it counts as unaided.
- A round that you haven't sent for less than the clerk's price counts as unfinished if it has codes, or if any run of undos and redos could bring one back.

## What's only tested

- **The screen and the keys match the game.** Random games check that the tiles, prices and quotes on the screen are the true ones, that a key acts on the code that's named for it, and that **q** asks just when there's unfinished work. Other tests check that no key is lost in quick typing, apart from the limit on Esc above, and that keys stay quick in a long sitting.
- **You can win every round.** Tests copy the postmistress's codebook at the desk, on random puzzles of every level. They also check that a suitable message is found, which usually takes under a fifth of a second, and can take about a second for a long one.
- **The clerk's hint is the best of its kind.** It's the largest saving from making, reusing or striking out one code, and he gives one whenever there is one. Tests compare it with trying every run, and try each change that he rules out when he has no hint.
- **The postmistress's steps reach her price.** Tests take them from random codebooks, by the keys that she names. From the plain message she needs at most one for each of her codes. Tests also check how many phrases she says you lack, when her marks come and go, and that of two codes for the same words she keeps the higher in the list.
- **The score is right.** That covers when a round is won, the stars on a receipt, which keys get a warning, what's free, and the header's count of wins. The warnings and the count are compared with a plain ledger, in random sittings.
- **The desk behaves as you'd expect.** A selection leads to a choice of places with the right ones ticked, and undo and redo go to the right step after any change. The cursor stays on a tile, and on the same code tile through a stretch. Every stretch of random codebooks is also compared with a plain model.
- **You can see what you're doing on any terminal.** The cursor has a background of its own, or reverse video without colors, and the tiles that Enter would replace look different from the rest. Random desks are read back from a terminal emulator, with each number of colors.
