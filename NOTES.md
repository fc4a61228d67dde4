# Notes

## Open questions
None.

## Rules that must always hold
1. Every line that I ask for appears once, in order, with its own text and its original number. Only markers are taken out.
2. I can see where a line lives: the first line of each header that encloses it is shown, wrapped or not, and so is that header's closing line. A label is never such a header.
3. If my text has balanced brackets, so does the excerpt, and it never starts or ends inside a string or a comment. That goes for any width, and whichever markers are taken out. It goes for a raw string and a JSX attribute's string too, and nothing in one is taken for a marker, a comment or a bracket.
4. Nothing is left out silently. Each gap has one ellipsis, but a gap of a single line is shown, unless it's marked hidden.
5. Region markers never appear, in JSX's braces either.
6. If I ask for lines or a region that the text doesn't have, I'm told so, and don't get some other excerpt.
7. If the package found my text unbalanced, it's still cut, and every excerpt from it says so.
8. No change is lost or misplaced: every removed and added line of my diff appears once, in order, with its own text and number, apart from markers. A diff that doesn't fit is refused.
9. Without its added rows, a change's excerpt is true to the old text, and without its removed rows, to the new: lines come with their headers, nothing is left out silently, and it's balanced if that text is.
10. A width changes nothing but the text of surrounding lines, and a row that it shortens says so. A line that I ask for is never shortened, and the rows, their numbers and their roles are the same as with no width.
11. A member's name never causes a line that I hid to be shown.

## Other rules
These are the ones that neither SPEC.md nor README.md gives.

### Reading a text
- Lines end with LF or CR LF, and an excerpt's always end with LF. Any other CR stays in its line's text, but one at the end is read as part of the line break. A byte order mark at the start of the text is dropped.
- A quote that isn't closed within its reach, like the one in "don't", is ordinary code. So is the same quote for the rest of that line, and likewise a slash once a regex has had no end.
- In unbalanced text, a stray closer is passed over, and a bracket that's never closed lasts until an outer one closes, or the text ends.

### Headers
- A long string or comment is like a pair of brackets: its first and last lines are kept, and a gap may fall between them.
- A wrapped type or tag that has no body keeps its first and last lines too.
- Decorators, attributes, comments and C++'s `template` line above a header aren't part of it.
- A clause such as `else` brings the clauses before it. If the statement has a closing line, all of its clauses are kept.
- Indentation makes headers inside brackets too, so a `case` is kept. A tab goes to the next multiple of 8 columns.
- A blank line, a comment or a directive never ends a block. It belongs to the block of the statement after it.

### Gaps
- The lines before an excerpt's first line and after its last are gaps too. So are several blank lines. Asking for no lines gives one gap.
- A line that's dropped for being only a marker doesn't count toward a gap's size.
- An ellipsis is indented like the first code that it stands for. A label counts as code for that.

### Markers
- A line with code and a region's marker is in that region. If taking the marker off would leave an escape at the end of the line, a space is left after it.
- A comment whose opener is outside ASCII isn't a marker if it follows a word with no space.

### C, C++ and Go
- A label with no statement after it in its brackets is in no `case`.
- In C, an escape carries a `//` comment on to the next line, and one that's carried on isn't a marker.
- A raw string's delimiter has only what C++ allows: printable ASCII, with no space, parenthesis or backslash. With anything else, or more than 16 characters, the `R` is code and the string is an ordinary one.

### JavaScript
- A `'` straight after a `}`, or after a word that isn't a keyword, is an apostrophe.
- A backslash in a JSX attribute's string escapes nothing. But if the quote doesn't come straight after `name=`, and JavaScript's own rules end the string on its line, it's read by those.
- A line among a JSX tag's attributes brings the tag's first and last lines, however it's indented.
- `http://` and `https://` are ordinary text even at the end of a longer word, but only in lower case.
- A `/>` at the start of a line, or after a word such as `in`, ends a tag and isn't a regex, if a space, a comment or one of `)`, `}`, `,` and `;` follows.

### A width
- A character is a Unicode code point, so a combining accent takes a column of its own.
- Spaces count like any other character, at the end of a line or of the start that's kept. A line of only spaces stays whole.
- A line isn't cut in the middle of a delimiter such as `"""`, or where what's left would read as something else, as `#regional` would as `#region...`. It's cut at the nearest place before that.
- An escape at the end of a line is taken out with the rest, unless it carries on a string or a comment.
- A delimiter after the `...` keeps one space before it, if it had any. A regex that's cut into keeps its closing slash. Angle brackets aren't kept, since they needn't balance.
- A line that ends in a `//` comment which an escape carries on stays whole, unless it can be cut inside that comment.
- In YAML, an opener after the `...` keeps the `:` or `,` before it. A long key loses its `:`, unless some row of the excerpt would then be misread. In that excerpt, a line is only cut in a way that leaves the lines under it as text or as code: a key that ends its line keeps its `:`, and another line may stay whole.
- If a quote in a JSX excerpt would otherwise be misread, its shortened lines keep each tag's `<name` and `>` after the `...`, and the `=` before a value's quote.

### A change
- A syntax of my own that `has_plain_scalars` gets its ellipsis where YAML does, in a gap that starts inside quotes in only one of the texts. That's unless it has block comments, or that ellipsis means something inside its quotes.
- Once a hunk has begun, any line that starts with a backslash and a space is passed over, since `diff` translates `\ No newline at end of file`.
- A diff with no hunk is refused at its line 1, even if it's only a line break.
- A hunk is cut short if the diff ends or another `@@` comes before it's whole. Any other line that doesn't belong in it is refused at its own line.
- A hunk is refused at its `@@` if the old text lacks the lines before it. If it only runs past the end, it's refused at the first line that the text lacks.
- A hunk may have only context, or no lines.
- A text that's only a byte order mark has no lines, unless the diff removes that as its line 1, as git's does.
- Several unchanged lines that come out differently are each removed and then added, one line at a time.
