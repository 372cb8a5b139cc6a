# Notes

## Open questions about the spec
- **Does an amended line "return" to its specialist?** Taken as no. An amendment makes a new version with no history, or every corrected quantity would go to a supervisor.
- **Does a part of a split "return" if it keeps the line's code?** Taken as yes, since a split is "for others to handle". If it would go back to the specialist who split it, it goes to a supervisor.
- **What if no connected specialist matches a line?** It waits for one. It doesn't go to a supervisor.
- **Does a more specific claim take work that's already been sent?** Taken as no, since its holder may be halfway through. The holder can hand it over by recoding it to the same code.
- **Can two specialists claim the same prefix?** Taken as no, so that there's always one most specific match.

## Rules that must always hold
1. However my line is split, its parts' quantities and values add up to exactly what I entered.
2. An answer to an outdated version of my line is never used.
3. The lines that I don't touch keep their answers.
4. A line is sent to the connected specialist whose prefix matches most of its code.
5. A line that I passed on never comes back to me under the code that I had it under. It goes to a supervisor.
6. I get one review, only when every part of every line is answered, and it never changes afterward.
7. Nothing that the relay has confirmed about an invoice is lost when someone hangs up or the relay restarts.
