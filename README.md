# Pennies for the Telegram

A word tile puzzle for the terminal, about shortening your aunt's repetitive messages with code words.
