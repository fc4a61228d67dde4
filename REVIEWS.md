# Reviews

## 2027-01-09, of 039a5f0
Three bugs. In each the text is valid, the excerpt is wrong, and `unbalanced_line` is none, so the caller isn't warned.

### What was tried
All through a caller that isn't committed.
- **Headers.** 26,605 cuts of real Python, with widths, and 167,014 of real Go were compared with those languages' own parsers. 43,689 cuts of generated YAML were compared with PyYAML. 44,809 of real C and C++ and 13,091 of real Rust were compared with a rough reader. Python and YAML lost no header. The others led to bugs 2 and 3.
- **JavaScript** had no parser to compare with. 2,652 real files all read as balanced, and JSX was only tried by hand, which found bug 1.
- **Changes.** 2,500 diffs from git and `diff`, with any context, CR LF, byte order marks, no last line break, emptied files, and lines that look like a diff's own. None was refused, and no line was lost.
- **Widths.** 90,000 jumbled texts were cut with a width and without, and 30,000 more were changed. Nothing panicked, no other row changed, and each excerpt of a balanced text reread as balanced.
- **Size.** A million lines with a width took 0.6 s, and a 6 MB line 0.4 s.
- By hand: overlapping regions, text that resembles a marker, and all of README.md's limits but the last.

### Bug 1. An excerpt can start or end inside a JSX attribute's string
Such a string may go over several lines, as an SVG path or a long `className` often does. With `javascript`:
```
function Icon() {
  return (
    <path
      d="M 1 2
      L 3 4
      L 5 6
      L 7 8
      L 9 0
      Z"
      fill="red"
    />
  );
}
```
**Right:** line 4 or line 6 brings lines 4 and 9, the string's ends, and a gap between them is `...`. SPEC.md says that an excerpt "never starts inside a string", and rule 3 of NOTES.md that it doesn't end in one. README.md's limits cover the text among tags, but not attributes.

**Seen:** line 4 gives a string that's never closed, and line 6 gives the middle of the string with neither quote.
```
 3 |     <path                3 |     <path
 4 |       d="M 1 2             |       // ...
   |       // ...             6 |       L 5 6
11 |     />                     |       // ...
                             11 |     />
```
A line in such a string that reads `// #region x` is also dropped as a marker, even if it's requested.

### Bug 2. A label takes the place of the `case` that a line is in
With `go`, laid out as gofmt does it, ask for line 5:
```
switch n {
case 1:
	a()
retry:
	b()
	c()
case 2:
	d()
}
```
**Right:** `case 1:` is shown. `b()` runs in that case, rule 2 asks for each header that encloses a line, and NOTES.md says "a `case` is kept".

**Seen:** nothing says which case it is.
```
1 | switch n {
  | // ...
4 | retry:
5 | 	b()
  | 	// ...
9 | }
```
Five files of Go's own source showed it, such as `IndexRune` in strings/strings.go. It happens with `c` too. There a label at the margin is also shown above every later `case`, though it doesn't enclose them, and it takes the place of a `for` or an `if` that has no braces.

### Bug 3. A wrapped header loses its first line if a later one is level with it
With `c`, ask for line 5:
```
int a;
int Shop::count(int n)
const noexcept
{
  return n;
}
```
**Right:** line 2 is shown, since rule 2 asks for a header's first line, "wrapped or not". Asking for line 2 brings lines 4 and 6. README.md's limits only excuse a constructor's initializers.

**Seen:** the function has no name, and line 2 brings neither brace.
```
  | // ...
3 | const noexcept
4 | {
5 |   return n;
6 | }
```
libstdc++ has this form, in bits/atomic_base.h, and with `_GLIBCXX_NOEXCEPT` in bits/cow_string.h. The same happens to:
- A Rust arm that's wrapped as rustfmt does it. Under `Kind::Sale`, `| Kind::Refund` and `| Kind::Gift => {`, the body brings only the last, so the arm seems to be for gifts alone.
- A C function with `static int` on a line of its own, above `sell(int n)`. The body brings the name, but not the first line.

### For the owner to decide
README.md or NOTES.md allows each of these, but each could hurt a user. `unbalanced_line` is none in all but the last.
- **Text that resembles a marker is dropped, even if it's requested.** That happened to `// #region-picker is filled in by the server` and `// #region: eu` in JavaScript, `#region is where the bucket lives` in Python, and the CSS line `#region {` under a YAML `|`, whose `}` stayed. Should a marker need a space after its word, and a plainer name?
- **`#hide` does nothing after another comment.** `key = "s"  # noqa  #hide` is shown in full as a gap of one line, marker and all.
- **A width can change what a line seems to say.** A C macro's first line loses its `\`, so the macro seems to end there. `<Dialog open title="Hello there">` becomes `<Dialog open ti...`, with no `>`. Python 3.12's `x = f"{row["name"]} is due today"` becomes `x = f"{row["nam...`, which leaves its strings open, since the inner quotes are taken for the outer one's.
- **A body can come without its header's name.** That's so for a constructor with level initializers, and for an old-style C function with `int n;` before its `{`.
- **A lone quote in wrapped YAML can hide later keys.** After `note:`, `  rock` and `  'n roll`, a line under the next key was shown as part of `note`, when a later line had a `'`.
- **JSX text is read as code.** Two lone backticks in separate paragraphs made a string of the code between them, and a line there lost its brackets. A lone `)`, `ftp://` or `src/*.js` also spoiled the excerpt, but did set `unbalanced_line`.

## 2027-01-09, a second review, of b8cc2d3
The code hasn't changed since the review above. Five more bugs, numbered on from its three. In each the text is valid and `unbalanced_line` is none.

### What was tried
All through a caller that isn't committed.
- **JavaScript.** 213,542 cuts of 1,350 files from Node and npm were compared with the acorn parser. No string, comment or bracket lost an end. JSX was again only tried by hand.
- **Rust.** 176,197 cuts of 722 files from its standard library were compared with rustc's parser. In both languages some statements lost their first line. In a sample of those, a later line was level with it, as in bug 3.
- **Widths.** 147,921 cuts of real files in all seven languages. No surrounding line stayed too wide if the width left 15 columns after its indentation.
- **Reading.** Of about 23,000 real files, 14 read as unbalanced. All are C or C++.
- **Time.** 46 awkward fragments were each repeated 200,000 times on one line, and on 100,000 lines, in six languages. None took over a second.
- By hand: closing lines, clauses, hidden lines, README.md's Lua, the largest and smallest numbers in ranges, widths and hunks, and the demo with a pipe, a folder, an empty file and one that isn't UTF-8.

### Bug 4. A hidden line is shown if the next member is named `catch` or `finally`
With `javascript`, ask for line 6:
```
class Job {
  retries = 3;
  delay = 5;
  key = "s3cret"; // #hide
  catch(handler) {
    this.handler = handler;
  }
}
```
**Right:** lines 2 to 4 are one gap, as they are if the method is named `onError`. README.md and NOTES.md only let a hidden line be shown if it's requested or encloses one that is, and line 4 does neither.

**Seen:** the hidden line is printed, with its marker taken off.
```
1 | class Job {
  |   // ...
4 |   key = "s3cret";
5 |   catch(handler) {
6 |     this.handler = handler;
7 |   }
8 | }
```
It also happens with a line that the caller hides, in a change to line 6 whose diff has no context, and above an object's key, as in `catch: true,`. Any class that acts like a promise has such methods.

### Bug 5. A tag loses its closing tag if that lines up with the tag, and not with its line
With `javascript`, ask for line 3:
```
const view = open
  ? <ul>
      <li>a</li>
      <li>b</li>
      <li>c</li>
    </ul>
  : null;
```
**Right:** line 6 is shown, since SPEC.md keeps "each enclosing header and its closing line". README.md's limits only excuse a closing tag that comes after text on its line.

**Seen:** the list is never closed. Asking for line 2 doesn't bring line 6 either.
```
1 | const view = open
2 |   ? <ul>
3 |       <li>a</li>
  |       // ...
```
The same goes for `const view = <ul>` with `</ul>;` under the `<`.

### Bug 6. A `do` loses its `while`, unless a `}` is on that line
With `c`, or as a function in `javascript`:
```
void f() {
  do
    n = next();
  while (n < 0);
  use(n);
  done();
}
```
**Right:** line 3 brings line 4, the loop's closing line, by SPEC.md and rule 2. Line 4 brings line 2.

**Seen:** line 3 gives a loop with no end or condition. Line 4 gives what reads as another loop, with an empty body.
```
1 | void f() {               1 | void f() {
2 |   do                       |   // ...
3 |     n = next();          4 |   while (n < 0);
  |   // ...                   |   // ...
7 | }                        7 | }
```
It happens with braces too, if `while` is on the line after the `}`. 52 loops in 18 real files showed it, such as that at line 791 of libstdc++ 12's bits/random.tcc.

### Bug 7. An excerpt can end inside an f-string that's nested in another
Python 3.12 and 3.13 accept this. With `python`, ask for line 3:
```
page = f"""<ul>{"".join(f"""
    <li>
    {x}
    </li>
    <br>
""" for x in items)}</ul>"""
```
**Right:** line 6 is shown, since it closes both strings and the brackets between them. Rule 3 says that an excerpt never ends inside a string, and README.md's limits don't mention f-strings.

**Seen:** lines 1 to 3 and then `...`, with both strings left open. If the string's lines are level with its statement, a line from the middle comes with neither end.

### Bug 8. In YAML, a line that's indented one space under a `-` isn't in that item
PyYAML reads this as two steps. With `yaml`, ask for lines 3 and 8:
```
steps:
-
 name: a
 run: x
 env: y
-
 name: b
 run: z
```
**Right:** line 6 is shown, since line 8 is indented under it.

**Seen:** step `a` seems to run `z`.
```
1 | steps:
2 | -
3 |  name: a
  |  # ...
8 |  run: z
```
Text that's indented one space under `- |` is read as code too. A line there that began `'tis` started a string, which ran on into the next item.

### More forms of bug 3
- A call that's chained level with its statement. Under `fetch(url, {` … `})` and a level `.then(r => {`, the body brings the `.then`, but not the `fetch`. rustfmt lays chains out like this too.
- `} else` with its `if (b) {` on the next line. The body brings neither the `else` nor the first `if`, so it seems to run whenever `b` holds.

### For the owner to decide
- **C's `#if`, `#else` and `#endif` aren't headers, so a line can seem to be in the wrong branch.** With three lines in each branch, asking for the first under `#ifdef WIN` and the last under `#else` shows both between `#ifdef WIN` and `#endif`, with no `#else`. NOTES.md only says that a directive never ends a block. Should a line bring the directives around it?
- **Of several `case` lines in a row, only the last is shown,** so their body seems to be for that one alone.
- **A line inside a C macro can't be hidden.** `key("s3cret"); /* #hide */ \` is shown with any other line of the macro, marker and all, since joined lines are kept together.
- **A regex that starts with a space is read as code, if it starts its line,** as a wrapped argument does. `/ \(/,` there set `unbalanced_line`. Two of ``/ `/g,`` didn't, and made a string of the function between them, so a line there lost its header.
