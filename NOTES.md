# Notes

## Open questions about the spec
- **What does a definition cost?** The spec only says that it's paid for. Here it's a penny for each tile in it, and a penny for the code word that it defines.
- **What is an "earlier" code?** Here it's one that stands higher in the codebook, whenever it was made. So a new code may replace a run inside an old definition. The codebook is listed shortest phrase first, which puts every code above those that contain it.
- **Can the clerk always be beaten?** The spec doesn't promise it. Here he can, since a challenge that can't be met is no fun.
- **Should a win count after seeing the answer?** Here it does. Sending any telegram, even the plain one, opens the postmistress's codebook, and copying that wins the round.
- **When should quitting ask first?** Here only q asks, and only for codes in a round that isn't won. Ctrl-C doesn't ask, and nor does q after a wipe that could be undone, or over a better codebook for a round that's won.
- **May two codes have the same definition?** Here they may, since striking out or opening an inner code can make them alike. Both are paid for, and only one is offered for reuse. Merging them takes two steps, so the clerk may not hint at it.

## Rules that must always hold
1. Expanding my code tiles gives back my aunt's message, word for word.
2. No code contains itself, directly or through other codes.
3. I pay a penny for each tile and each code word that's defined, and a move changes my bill by just what I was quoted.
4. The clerk's price is the bill for a codebook that he can show me, for the same message.
5. A hint never counts overlapping occurrences as separate savings.
6. Every message that I'm given can be sent for less than the clerk's price.
7. A code replaces just the places that I ticked, and striking one out leaves my other codes in the book.

## Other rules
- STOP is a word like any other. It costs a penny, and can be part of a code.
- A run lies within the message or within one definition.
- Selecting a run that's the same as a definition reuses that code, with nothing more to pay.
- A move that wastes money is allowed, and a code that's no longer used is paid for until it's struck out.
- The selected occurrence starts ticked, with as many others as fit from left to right. Ticking one unticks those that it overlaps.
- A hint is the largest saving from making, reusing or striking out one code. Undoing or wiping may save more.
- Hints are free. The clerk's codebook is always on show, and the postmistress's once that message has been sent.
- A round is won by sending for less than the clerk's price, and a tie isn't a win. It can be sent again, and the lowest bill counts.
- Messages grow from four sentences to ten over the first six rounds, and the rounds never end. Any round can be skipped or gone back to.
- Every key counts, however soon it follows Esc. So Alt with a letter is Esc and then that letter.
- Nothing is saved. Quitting with q asks first if a round that isn't won has codes in it.
