# Notes

## Open questions
- **Does "hidden" beat a request?** The spec says that every requested line appears, and mentions hidden lines only for gaps. So a hidden line is still shown if it's requested, or if it encloses a line that is. Hiding is no way to keep a secret.
- **May a gap fall inside a long string or comment?** The spec only says that an excerpt never starts in one. So one is treated like a pair of brackets: its first and last lines are kept, and the rest may be left out.

## Rules that must always hold
1. Every line that I ask for appears once, in order, with its own text and its original number. Only markers are taken out.
2. I can see where a line lives: each header that encloses it is shown, and so is that header's closing line.
3. If my text has balanced brackets, so does the excerpt, and it never starts or ends inside a string or a comment.
4. Nothing is left out silently. Each gap has one ellipsis, but a gap of a single line is shown in full, unless it's marked hidden.
5. Region markers never appear.
6. If I ask for lines or a region that the text doesn't have, I'm told so, and don't get some other excerpt.
