# Notes

## Rules that must always hold
1. Expanding my code tiles gives back my aunt's message, word for word.
2. No code contains itself, directly or through other codes.
3. I pay a penny for each tile and each code word that's defined. A move, a hint, a step or a stretch changes my bill by just what I was quoted.
4. The clerk's price is the bill for a codebook that he can show me, for the same message, and that message can always be sent for less.
5. A hint never counts overlapping occurrences as separate savings.
6. A code replaces just the places that I ticked, and striking one out leaves my other codes in the book.
7. From any codebook, taking the postmistress's steps brings my bill to her price or less, in no more steps than she first said.
8. Within a sitting, nothing makes a helped bill count as unaided.
9. One undo after a stretch puts the telegram, its bill and the cursor back as they were.
10. With 256 colors, 16 or none, I can see where the cursor is, and which tiles outside its place Enter will replace.
11. When the status rows say that a key acts on a code, that's the code that it acts on.
12. In a round that isn't won, q never throws away codes that I have or could bring back, without asking.

## Other rules
### Codes
- STOP is a word like any other. It costs a penny, and can be part of a code.
- A run lies within the message or within one definition.
- An "earlier" code is one that stands higher in the codebook, whenever it was made. The codebook is listed shortest phrase first, so a new code may replace a run inside an old definition.
- Selecting a run that's the same as a definition reuses that code, with nothing more to pay.
- Two codes may have the same definition, after one is stretched, or an inner code is struck out or opened. Both are paid for, and only one is offered for reuse.
- A move that wastes money is allowed, and a code that's no longer used is paid for until it's struck out.
- The selected occurrence starts ticked, with as many others as fit from left to right.

### Stretching
- The tile that a code is stretched over may be a word or a code. Every tile of the code, in the message and in definitions, needs that very tile beside it in its own line. The same words coded another way won't do, and if one lacks it, the status rows say where.
- A stretch saves a penny for each tile of the code but one, and the status rows also say what the code now means.
- < and > do nothing while I'm selecting, ticking or looking at a rival's codebook.

### The clerk and the postmistress
- When he has no hint, he says only that making, reusing or striking out a code won't save a penny. If my bill is above her price, he then names < and > as worth a try, whether or not one would save anything, and points me to her. Otherwise he points to sending.
- a and t work wherever h does. If my bill is her price or less, they only say that she has nothing to teach me, and that costs nothing.
- She goes by the words that a code stands for, however it's nested. Once a change has cleared her marks, undoing it doesn't bring them back.
- A step makes, reuses or strikes out a code, or opens one code tile. Her count of the steps that are left includes this one, and her way needn't be the shortest.

### Scoring
- A round can be sent again, and the lowest bill counts.
- A helped bill that beats her price earns four stars, even by a hint of the clerk's, and is still a helped win.
- A helped bill's receipt says that she helped, and a receipt from before the help stays as it was. A round that was won before the help isn't counted apart in the header.

### The screen and the sitting
- Plain words are white and gray, and no code or highlighted place is.
- Outside the cursor's place, only the tiles that Enter would replace are underlined. The cursor's own place has round brackets if it isn't ticked.
- Every bracket is closed before the next opens. Of occurrences that overlap, the one at the cursor has the brackets, or else the leftmost, and the others only have their color and any underline.
- From 40 columns up, all three prices and "? rules" are whole at the desk. Below 80 columns the legend has a third row, and the prices take a second if they need it.
- Closing a codebook, with Esc, c or p, goes back to where I opened it, which is the desk or the receipt.
- The status rows at my desk are never blank. On a plain word, they say what I can do next, and on a code tile they name x, o, < and >.
- On a code tile in a definition, x strikes out the entry, and < and > stretch the tile's own code. The status rows name both, and at 80 columns they still show the meaning of the tile's code.
- A meaning or a notice that doesn't fit in the two status rows is cut off, and ends in "…".
- Messages grow from four sentences to ten over the first six rounds, and the rounds never end. Any round can be skipped or gone back to.
- Every key counts, however soon it follows Esc, with the one exception that README.md gives. So Alt with a letter is Esc and then that letter.
- Nothing is saved. With no unfinished work q quits at once, and Ctrl-C never asks.
