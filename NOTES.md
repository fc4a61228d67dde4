# Notes

## Open questions
None.

## Rules that must always hold
1. Every line that I ask for appears once, in order, with its own text and its original number. Only markers are taken out.
2. I can see where a line lives: the first line of each header that encloses it is shown, wrapped or not, and so is that header's closing line.
3. If my text has balanced brackets, so does the excerpt, and it never starts or ends inside a string or a comment. That goes for a raw string too, and nothing in one is taken for a marker, a comment or a bracket.
4. Nothing is left out silently. Each gap has one ellipsis, but a gap of a single line is shown in full, unless it's marked hidden.
5. Region markers never appear, in JSX's braces either, and taking one out never unbalances an excerpt.
6. If I ask for lines or a region that the text doesn't have, I'm told so, and don't get some other excerpt.
7. If the package found my text unbalanced, it's still cut, and every excerpt from it says so.
8. No change is lost or misplaced: every removed and added line of my diff appears once, in order, with its own text and number, apart from markers. A diff that doesn't fit is refused.
9. Without its added rows, a change's excerpt is true to the old text, and without its removed rows, to the new: lines come with their headers, nothing is left out silently, and it's balanced if that text is.

## Other rules
- The lines before an excerpt's first line and after its last are gaps too. So are several blank lines. Asking for no lines gives one gap.
- A line that's dropped for being only a marker doesn't count toward a gap's size.
- A hidden line is still shown if it's requested, or encloses a line that is.
- A long string or comment is like a pair of brackets: its first and last lines are kept, and a gap may fall between them.
- A requested header brings its closing line, but not its body.
- A wrapped type or tag that has no body keeps its first and last lines too.
- Decorators, attributes, comments and C++'s `template` line above a header aren't part of it.
- A clause such as `else` brings the clauses before it. If the statement has a closing line, all of its clauses are kept.
- Lines that are joined by an escape, such as a C macro's, are kept together. In C that goes for a `//` comment too, and one that's carried on isn't a marker.
- Indentation makes headers inside brackets too, so a `case` is kept. A tab goes to the next multiple of 8 columns.
- A blank line, a comment or a directive never ends a block. It belongs to the block of the statement after it.
- An ellipsis is indented like the first code that it stands for. Inside a string or a comment it's `...`, whatever the syntax says.
- A quote that isn't closed within its reach, like the one in "don't", is ordinary code. So is the same quote for the rest of that line, and likewise a slash once a regex has had no end.
- A raw string's delimiter has only what C++ allows: printable ASCII, with no space, parenthesis or backslash. With anything else, or more than 16 characters, the `R` is code and the string is an ordinary one.
- In YAML, a bracket or a quote only counts where a value starts. The lines that are indented under a value with no quotes, or under a `|` or `>`, are text. They can have markers, and a gap among them gets `# ...`.
- In JavaScript, a `'` straight after a `}`, or after a word that isn't a keyword, is an apostrophe.
- In JavaScript, `http://` and `https://` are ordinary text even at the end of a longer word, but only in lower case.
- A `/>` at the start of a line, or after a word such as `in`, ends a tag and isn't a regex, if a space, a comment or one of `)`, `}`, `,` and `;` follows.
- In unbalanced text, a stray closer is passed over, and a bracket that's never closed lasts until an outer one closes, or the text ends.
- A line with code and a region's marker is in that region. If taking the marker off would leave an escape at the end of the line, a space is left after it.
- A comment whose opener is outside ASCII isn't a marker if it follows a word with no space.
- A region with an unmatched marker is only an error if it's asked for.
- Lines end with LF or CR LF, and an excerpt's always end with LF. Any other CR stays in its line's text, but one at the end is read as part of the line break. A byte order mark at the start of the text is dropped.

## Other rules for a change
- A diff is what git or `diff -u` writes for one file. Lines before the first `@@`, words after a hunk's second `@@` and `\ No newline at end of file` are passed over. An empty line in a hunk is context. Line endings and a leading byte order mark don't matter.
- A diff is refused for a removed or context line that isn't the old text's at that number, wrong numbers or counts, hunks that overlap or are out of order, or anything else after a hunk. The error has its first line that doesn't fit, or the `@@` of a hunk that's cut short.
- An empty diff asks for no lines. Any other with no hunk is refused.
- Removed and added lines are shown even if they're hidden. Context lines are asked for unless they're hidden, and an unchanged line is hidden if either text marks it so.
- A removed line brings what it needs in the old text, an added line in the new, and an unchanged line that's shown, for any reason, in both.
- Markers are taken out as each text reads them. An unchanged line that would come out differently in the two counts as removed and then added.
- A gap is a run of the remaining lines with no row between them. Its ellipsis is indented as in the new text, and is `...` if it starts inside a string or a comment in either.
- Each row has its kind, and its number or range in each text that has it. The excerpt has each text's unbalanced line.
