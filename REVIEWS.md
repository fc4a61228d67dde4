# Reviews

## 2027-01-09, of 039a5f0
Three bugs. In each the text is valid, the excerpt is wrong, and `unbalanced_line` is none, so the caller isn't warned.

### What was tried
All through a caller that isn't committed.
- **Headers.** 26,605 cuts of real Python, with widths, and 167,014 of real Go were compared with those languages' own parsers. 43,689 cuts of generated YAML were compared with PyYAML. 44,809 of real C and C++ and 13,091 of real Rust were compared with a rough reader. Python and YAML lost no header. The others led to bugs 2 and 3.
- **JavaScript** had no parser to compare with. 2,652 real files all read as balanced, and JSX was only tried by hand, which found bug 1.
- **Changes.** 2,500 diffs from git and `diff`, with any context, CR LF, byte order marks, no last line break, emptied files, and lines that look like a diff's own. None was refused, and no line was lost.
- **Widths.** 90,000 jumbled texts were cut with a width and without, and 30,000 more were changed. Nothing panicked, no other row changed, and each excerpt of a balanced text reread as balanced.
- **Size.** A million lines with a width took 0.6 s, and a 6 MB line 0.4 s.
- By hand: overlapping regions, text that resembles a marker, and all of README.md's limits but the last.

### Bug 1. An excerpt can start or end inside a JSX attribute's string
Such a string may go over several lines, as an SVG path or a long `className` often does. With `javascript`:
```
function Icon() {
  return (
    <path
      d="M 1 2
      L 3 4
      L 5 6
      L 7 8
      L 9 0
      Z"
      fill="red"
    />
  );
}
```
**Right:** line 4 or line 6 brings lines 4 and 9, the string's ends, and a gap between them is `...`. SPEC.md says that an excerpt "never starts inside a string", and rule 3 of NOTES.md that it doesn't end in one. README.md's limits cover the text among tags, but not attributes.

**Seen:** line 4 gives a string that's never closed, and line 6 gives the middle of the string with neither quote.
```
 3 |     <path                3 |     <path
 4 |       d="M 1 2             |       // ...
   |       // ...             6 |       L 5 6
11 |     />                     |       // ...
                             11 |     />
```
A line in such a string that reads `// #region x` is also dropped as a marker, even if it's requested.

### Bug 2. A label takes the place of the `case` that a line is in
With `go`, laid out as gofmt does it, ask for line 5:
```
switch n {
case 1:
	a()
retry:
	b()
	c()
case 2:
	d()
}
```
**Right:** `case 1:` is shown. `b()` runs in that case, rule 2 asks for each header that encloses a line, and NOTES.md says "a `case` is kept".

**Seen:** nothing says which case it is.
```
1 | switch n {
  | // ...
4 | retry:
5 | 	b()
  | 	// ...
9 | }
```
Five files of Go's own source showed it, such as `IndexRune` in strings/strings.go. It happens with `c` too. There a label at the margin is also shown above every later `case`, though it doesn't enclose them, and it takes the place of a `for` or an `if` that has no braces.

### Bug 3. A wrapped header loses its first line if a later one is level with it
With `c`, ask for line 5:
```
int a;
int Shop::count(int n)
const noexcept
{
  return n;
}
```
**Right:** line 2 is shown, since rule 2 asks for a header's first line, "wrapped or not". Asking for line 2 brings lines 4 and 6. README.md's limits only excuse a constructor's initializers.

**Seen:** the function has no name, and line 2 brings neither brace.
```
  | // ...
3 | const noexcept
4 | {
5 |   return n;
6 | }
```
libstdc++ has this form, in bits/atomic_base.h, and with `_GLIBCXX_NOEXCEPT` in bits/cow_string.h. The same happens to:
- A Rust arm that's wrapped as rustfmt does it. Under `Kind::Sale`, `| Kind::Refund` and `| Kind::Gift => {`, the body brings only the last, so the arm seems to be for gifts alone.
- A C function with `static int` on a line of its own, above `sell(int n)`. The body brings the name, but not the first line.

### For the owner to decide
README.md or NOTES.md allows each of these, but each could hurt a user. `unbalanced_line` is none in all but the last.
- **Text that resembles a marker is dropped, even if it's requested.** That happened to `// #region-picker is filled in by the server` and `// #region: eu` in JavaScript, `#region is where the bucket lives` in Python, and the CSS line `#region {` under a YAML `|`, whose `}` stayed. Should a marker need a space after its word, and a plainer name?
- **`#hide` does nothing after another comment.** `key = "s"  # noqa  #hide` is shown in full as a gap of one line, marker and all.
- **A width can change what a line seems to say.** A C macro's first line loses its `\`, so the macro seems to end there. `<Dialog open title="Hello there">` becomes `<Dialog open ti...`, with no `>`. Python 3.12's `x = f"{row["name"]} is due today"` becomes `x = f"{row["nam...`, which leaves its strings open, since the inner quotes are taken for the outer one's.
- **A body can come without its header's name.** That's so for a constructor with level initializers, and for an old-style C function with `int n;` before its `{`.
- **A lone quote in wrapped YAML can hide later keys.** After `note:`, `  rock` and `  'n roll`, a line under the next key was shown as part of `note`, when a later line had a `'`.
- **JSX text is read as code.** Two lone backticks in separate paragraphs made a string of the code between them, and a line there lost its brackets. A lone `)`, `ftp://` or `src/*.js` also spoiled the excerpt, but did set `unbalanced_line`.
