# Notes

## Open questions about the spec
None.

## Rules that must always hold
1. Expanding my code tiles gives back my aunt's message, word for word.
2. No code contains itself, directly or through other codes.
3. I pay a penny for each tile and each code word that's defined, and a move changes my bill by just what I was quoted.
4. The clerk's price is the bill for a codebook that he can show me, for the same message.
5. A hint never counts overlapping occurrences as separate savings.
6. Every message that I'm given can be sent for less than the clerk's price.
7. A code replaces just the places that I ticked, and striking one out leaves my other codes in the book.
8. From any codebook, taking the postmistress's steps brings my bill to her price or less, in no more steps than she first said.
9. Each of her steps changes my bill by just what she said.
10. Within a sitting, nothing makes a helped bill count as unaided.
11. A stretch changes my bill by just what the status rows say.
12. One undo puts everything that a stretch changed back as it was. That's the telegram, its bill and the cursor, and not the postmistress's marks.
13. With 256 colors, 16 or none, I can see where the cursor is, and which tiles outside its place Enter will replace.
14. When the status rows say that a key acts on a code, that's the code that it acts on.
15. In a round that isn't won, q never throws away codes that I have or could bring back, without asking.

## Other rules
### Codes
- STOP is a word like any other. It costs a penny, and can be part of a code.
- A run lies within the message or within one definition.
- An "earlier" code is one that stands higher in the codebook, whenever it was made. The codebook is listed shortest phrase first, so a new code may replace a run inside an old definition.
- Selecting a run that's the same as a definition reuses that code, with nothing more to pay.
- Two codes may have the same definition, after one is stretched, or an inner code is struck out or opened. Both are paid for, and only one is offered for reuse.
- A move that wastes money is allowed, and a code that's no longer used is paid for until it's struck out.
- The selected occurrence starts ticked, with as many others as fit from left to right. Ticking one unticks those that it overlaps.

### Stretching
- On a code tile, > stretches its code over the tile to its right, and < over the tile to its left. In a definition that's the code at the cursor, and not the entry that it's in.
- That tile, a word or a code, joins that end of the definition, and goes from beside every tile of the code. The code keeps its code word, and no entry is added or removed.
- Every tile of the code, in the message and in definitions, needs that very tile beside it in its own line. The same words coded another way won't do. If one lacks it, the status rows say where.
- A stretch is refused if another code is defined as just this one and that tile, until that code is struck out.
- The status rows say what it saved, which is a penny for each tile of the code but one, and what the code now means. The cursor stays on the same code tile.
- A stretch is one step for undo and redo, and costs no star. One that can't be made changes nothing, and the status rows say why.
- The keys do nothing while I'm selecting, ticking or looking at a rival's codebook. Neither rival ever stretches a code, or sets a stretch up.

### The clerk
- A hint is the largest saving from making, reusing or striking out one code. Stretching, undoing, wiping or merging two codes may save more.
- His hints are free, and his codebook is always on show.
- When he has no hint, he says only that making, reusing or striking out a code won't save a penny. If my bill is above her price, he then names < and > as worth a try, whether or not one would save anything, and points me to the postmistress. Otherwise he points to sending.

### The postmistress
- a and t work wherever h does, and neither changes my telegram. If my bill is her price or less, they only say that she has nothing to teach me.
- Her opinion is free. She marks a code keep if it stands for the same words as one of hers, however it's nested, and no code above it does. She marks the rest strike, and says how many of her phrases I lack.
- Her marks stay until my telegram changes, and undoing that change doesn't bring them back.
- A step makes, reuses or strikes out a code, or opens one code tile. She sets it up, and says which key takes it, what it saves or costs, and how many steps are left, counting this one.
- She works each step out from what's on my desk, and stops as soon as my bill is her price or less. Her way needn't be the shortest.
- She never strikes out a code that she'd mark to keep. From the plain message she needs at most one step for each of her codes.
- Her codebook stays shut until that message has been sent.

### Scoring
- A round is won by sending for less than the clerk's price, and a tie isn't a win. It can be sent again, and the lowest bill counts.
- A round is helped once she has shown me a step or her codebook, and stays so through undo, wipe and changes of round.
- A bill that's sent after that earns two stars at most, or four if it beats her price, even by a hint of the clerk's. Its receipt says that she helped. A receipt from before the help stays as it was.
- The header counts a helped win apart, as in "won 3 (1 with help)", unless that round was won before the help. Beating her price with help is a helped win too.
- When t or p would make a round helped, it only warns me. The same key goes ahead if it's the very next one.
- Once I've sent a round unaided at her price or less, t and p are free there, with no warning.

### The screen and the sitting
- Whatever the cursor is on has a background that no other tile on the board has, or is in reverse video if there are no colors. Plain words are white and gray, and no code or marked place is.
- Outside the cursor's place, the tiles that Enter would replace are underlined, and no others are. The cursor's own place has square brackets if it's ticked, and round ones if not.
- Every bracket is closed before the next opens. Of occurrences that overlap, the one at the cursor has the brackets, or else the leftmost, and the others only have their color and any underline.
- From 40 columns up, all three prices and "? rules" are whole at the desk. Below 80 columns the legend has a third row, and the prices take a second if they need it.
- Closing a codebook, with Esc, c or p, goes back to where I opened it, which is the desk or the receipt.
- The status rows at my desk are never blank. On a plain word, they say what I can do next, and on a code tile they name x, o, < and >.
- On a code tile in a definition, they name the entry as the code that x strikes out, and the tile's own code as the one that < and > stretch. At 80 columns, the meaning of the tile's code is still shown.
- A meaning or a notice that doesn't fit in the two status rows is cut off, and ends in "…".
- Messages grow from four sentences to ten over the first six rounds, and the rounds never end. Any round can be skipped or gone back to.
- Every key counts, however soon it follows Esc. So Alt with a letter is Esc and then that letter. The exception is a capital O or [ right behind Esc, which can't be told from the start of an arrow key. Both are lost, and so may be what's typed right behind them.
- Nothing is saved. Quitting with q asks first if a round that isn't won has codes in it, or codes that undo or redo could bring back. Otherwise it quits at once, and Ctrl-C never asks.
