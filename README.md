# excerpts
This Stet package is for guides and review tools that show a few lines of a long file, and want it clear where those lines live. It cuts out the lines that you choose, keeps each header that encloses them and its closing line, and puts an indented ellipsis in each gap. It can show a diff's change in the same way.

It knows C and C++, Go, JavaScript and TypeScript, JSON, Python, Rust and YAML, and you can describe another language to it. It reads delimiters and indentation, and doesn't parse, so [each language](#languages) has some rules of thumb and limits.

It's proved that the lines you ask for by number come out in order, with their own text and numbers, unless they have a marker's word in them. It's also proved that an excerpt keeps the headers that the package found, and balances if it found that the text does. With a width, balance is checked on every cut. Finding a text's brackets, strings, comments and headers is only tested. [What's proved](#whats-proved) has the details.

## Cutting an excerpt
To try it, run the demo from this folder. It takes a file, and then any lines, ranges such as `7-9`, or names of regions.

```sh
stet run demo/main.stet -- demo/shop.py setup 15
```
```
   | ...
 4 | class Shop:
 5 |     def __init__(self):
 7 |         self.till = 0
 8 |         self.sold = []
10 |
11 |     def sell(self, item):
   |         ...
14 |         if item.price > 0:
15 |             self.till += item.price
   |             ...
```

To use it in a program, run `stet add DIR local/excerpts` there, where DIR is this folder. It uses no ports. Each Stet example on this page is a whole program, and is followed by what it prints.

```stet
import local/excerpts
import local/excerpts/languages

const shop = `
  impl Shop {
      fn open(&mut self) {
          self.is_open = true;
      }

      fn sell(&mut self, item: Item) {
          self.check(&item);
          self.count += 1;
          // #region charge
          self.till += item.price;
          // #endregion
          self.sold.push(item);
      }
  }
  `

fn main() {
  excerpt = excerpts.cut(shop, languages.rust, [:region("charge")])
  Console.print(excerpt.numbered())
}
```
```
 1 | impl Shop {
   |     // ...
 6 |     fn sell(&mut self, item: Item) {
   |         // ...
10 |         self.till += item.price;
12 |         self.sold.push(item);
13 |     }
14 | }
```
Line 12 wasn't asked for. A gap of a single line is shown in full, unless it's marked hidden.

| Call | What it does |
|-|-|
| `cut(text, syntax, parts, hidden = [], width = none)` | Returns an `Excerpt`. A part is `:lines(first, last)`, counted from 1 with both ends included, or `:region(name)`. It fails if the text lacks a part, if the width is below 10, or if the syntax can't work. |
| `Source.new(text, syntax)` | Reads a text once, for many cuts. It has `cut(parts, hidden = [], width = none)`, `region_names()`, `line_count()` and `unbalanced_line`. |
| `excerpt.text()`, `excerpt.numbered()` | Return the excerpt as text, without or with the original line numbers. |
| `excerpt.rows` | Each has a `text`, a `first_line`, a `last_line` and a `role`: `:requested`, `:enclosing`, `:between` for a gap of one line, or `:omitted` for an ellipsis. Its `is_shortened` says whether a width shortened it. |
| `excerpt.unbalanced_line` | This is the text's first line with a delimiter that has no partner, whichever lines were asked for. |

**Check `unbalanced_line`.** Text that doesn't balance is still cut, with every requested line, but its enclosing lines are a guess. The field is usually set when valid code is misread, too.

## Marking regions and hiding lines
| Marker | What it means |
|-|-|
| `#region NAME` | It starts a region. Regions can nest and overlap, and a name can be used again. |
| `#endregion NAME` | It ends that region. With no name, it ends the latest that's still open. A marker with no partner is only an error if its region is asked for. |
| `#hide` | It marks its line as hidden, or the next line if it's alone on its own. The caller can hide parts too. A hidden line is still shown if it's requested or encloses one that is. |

A marker is a comment that's all on one line and ends it, or is followed only by other markers. It's removed, and so is its line if that has nothing else. But a line that an escape joins to the one before is left empty, so that the next row isn't joined instead.

- Where the `#` also opens the comment, a setting that's commented out, such as `#region: eu` or `#region = "eu"`, isn't a marker.
- A comment that only resembles a marker, such as `// #region-picker is here`, is dropped even if it's requested.
- `#hide` does nothing after another line comment, as in `# noqa  #hide`.
- For another style, set a syntax's `markers`, as in `Markers { start: "[START", end: "[END", after_name: "]" }`.

## Fitting a width
Give a cut a `width` to shorten the surrounding lines that are wider, which are those that enclose, and gaps of one line.

```stet
import local/excerpts
import local/excerpts/languages

const sell = `
  fn sell(&mut self, item: Item) {
      self.till += item.price * item.count;
      self.sold.push(item.name);
  }
  `

fn main() {
  excerpt = excerpts.cut(sell, languages.rust, [:lines(2, 2)], width: 24)
  Console.print(excerpt.numbered())
}
```
```
1 | fn sell(&mut self,...) {
2 |     self.till += item.price * item.count;
3 |     self.sold.push(i...)
4 | }
```
- Requested lines and ellipses are never shortened, and the rows, their numbers and their roles are the same as with no width.
- A line's width is that of its text, with its indentation, and without its markers or its number. Each character is one column, and a tab goes to the next multiple of 8.
- A shortened line keeps its indentation and as much of its start as fits, which is at least one character. `...` stands for what's taken out.
- **The excerpt stays balanced.** So the `...` is followed by any brackets, quotes and comment delimiters that are needed for that, like line 1's `) {`. They count toward the width. An unbalanced text's lines are shortened in the same way.
- A line that can't be made to fit stays whole, as when it's indented too deeply.
- A width can change what a line seems to say. A macro's line may lose its `\`, and a tag its `>`.
- A width below 10 is refused, with `PartError.too_narrow`. A change's excerpt takes no width.

## Showing a change
`cut_change` takes an old text, its syntax and one file's unified diff, and returns one excerpt of the change.

```stet
import local/excerpts
import local/excerpts/languages

const shop = `
  int a;
  int b;
  void sell(int n) {
      check(n);
      log(n);
      count += n;
      till += n;
      save();
      flush();
  }
  `

const diff = `
  --- a/shop.c
  +++ b/shop.c
  @@ -6 +6,2 @@ void sell(int n) {
  -    count += n;
  +    count -= n;
  +    sold++;
  `

fn main() {
  change = excerpts.cut_change(shop, languages.c, diff)
  Console.print(change.numbered())
}
```
```
        | // ...
 3  3   | void sell(int n) {
        |     // ...
 6    - |     count += n;
    6 + |     count -= n;
    7 + |     sold++;
        |     // ...
10 11   | }
```

| Call | What it does |
|-|-|
| `cut_change(old_text, syntax, diff)` | Returns a `ChangeExcerpt`. It fails with a `DiffError`, which has a `line` of the diff and a `problem`, or if the syntax can't work. |
| `change.text()`, `change.numbered()` | Return it as text, with `-`, `+` or a space before each row, and without or with the old and new line numbers. |
| `change.rows` | Each has a `text` and a `kind`: `:removed`, `:added`, `:unchanged` or `:gap`. Its `old_lines` and `new_lines` each have a `first` and a `last`, or are none if that text doesn't have the row. |
| `change.old_unbalanced_line`, `change.new_unbalanced_line` | These are each text's `unbalanced_line`. |

**The diff** is what git or `diff -u` writes, with any amount of context or none, and for a new or emptied file too. Lines before the first `@@`, words after a hunk's second `@@` and `\ No newline at end of file` are passed over, and an empty line in a hunk is context. Line endings and a leading byte order mark don't matter. An empty diff asks for no lines.

It's refused if it has no hunk, a removed or context line that isn't the old text's at that number, wrong numbers or counts, hunks that overlap or are out of order, or anything else after a hunk, such as an empty line or the signature of `git format-patch`. The error has the diff's first line that doesn't fit, or the `@@` of a hunk that's cut short.

**What's shown:**
- Every removed and added line is shown, in the diff's order, even if it's hidden. Context lines are asked for too, unless either text marks them hidden.
- A removed line brings its headers and closing lines from the old text, and an added line from the new. An unchanged line that's shown, even as a gap of one line, brings them from both.
- Markers are taken out as each text reads them, so a changed line of only markers has no row. An unchanged line that would come out differently in the two texts is removed and then added.
- A gap is a run of the remaining lines with no row between them. Its ellipsis is indented as in the new text, and is `...` if it starts inside a string or a comment in either. But in YAML, one that starts inside quotes in only one text gets `# ...`.

## Languages
`languages` has `c`, `go`, `javascript`, `json`, `python`, `rust` and `yaml`. Read the first section here and then your language's, which names any others that apply. `json` may have comments, and has no rules of its own. NOTES.md has the rules for rarer cases.

### Every language
- A header's first and last lines are kept, with its closing line, whenever one of its lines, a line of its body or its closing line is. The lines between are a gap like any other, apart from those that its last line depends on, such as a `) -> Result<` or a `where`. A header doesn't bring its body.
- Lines that are joined by an escape, such as a C macro's, are kept together.
- The package doesn't know here-documents.
- A byte order mark in mid-text stays in its row. If that row is the first, a program that rereads `text()` drops it.

### C and C++
`c` follows the rules for [braces](#braces), [angle brackets](#angle-brackets), [do loops](#do-loops) and [labels](#labels). It knows raw strings such as `R"x(` … `)x"`, and a header may go on with a level `:`, `->`, `noexcept` or `requires`.

- **A `,` that starts a line carries on the header that's level with it, if that has had a `:`,** as initializers and base classes do. All such lines are kept together. The `:` of `::` or `a ? b : c` doesn't count. The line is still an item of a list if it has a `:` of its own, as a bit field does, or if that header comes straight after a `(`, `[`, `<` or `,`.
- **A function's level `const` counts as indented under it.** It has to follow a `)`, and have only qualifiers or macros in capitals after it, up to a `{` or the end of its line. The next line of code then has to start with `{` or a word such as `noexcept`.

It has these limits:
- A bracket in both branches of an `#if` is counted twice.
- `#if`, `#else` and `#endif` aren't headers, so a line can seem to be in the wrong branch.
- `#hide` does nothing on a line of a macro.
- A constructor's body doesn't bring its name if an initializer is level with it and starts with neither `:` nor `,`.
- A function's body doesn't bring a type such as `static int` that's above its name. Nor does it bring the name if any other level line comes between them, such as a macro or old-style C's `int n;`.

### Go
`go` follows the rules for [braces](#braces) and [labels](#labels). But a `{` that starts a line always stands alone, since the line break before it ends a statement.

### JavaScript and TypeScript
`javascript` follows the rules for [braces](#braces), [angle brackets](#angle-brackets), [do loops](#do-loops) and [chained calls](#chained-calls). A header may go on with a level `extends` or `implements`.

- **A member of a class, an object or a type is cut the same whatever its name,** even `catch`, `else` or `extends`. Braces hold members after `class`, `interface` or `enum`, and where a value or a type starts, as after `=`, `(` or `return`. Those after `=>` are taken for a block, so in a type there, a method with such a name needs its result's type on its first line.
- **A regex is told from a division by what's before the slash.** So one after `if (a)` is read as code, as is one that starts its line if its pattern starts with a space.
- **A `{` stands alone after `|`, `&` or `?`,** and among a tag's attributes or children.
- **A JSX tag is a header,** from `<Dialog` to its `>` or `/>`, and `</Dialog>` is its closing line.
- **An attribute's value may go over several lines, wherever its tag is found.** A tag lasts from `<name` for as long as what follows could be attributes, and any type arguments have to be on that line. Straight after a word, `)` or `]`, as in `a<b`, it only goes on to the next line if it's had a value on its first. So `a <b` at the end of a line is taken for a tag.
- **A marker may have braces of its own,** as in `{/* #region cart */}`, if its line has nothing but markers, in braces or not. The braces go with it. With anything else on its line, it's ordinary code.

JSX has these limits:
- The text among tags is read as code. So a lone bracket in it is counted, and two lone backticks make a string of the code between them.
- Any `//` in that text but that of `http://` or `https://` starts a comment, as in `ftp://`. So does a `/*`, even later in an address.
- A lone quote in that text pairs with the next on its line, even one that starts an attribute's value.
- A tag doesn't bring a closing tag that comes after text on its line, or that lines up with the `<` and not with the start of its line, as after `? <ul>`.

### Python
`python` doesn't know Python 3.12's nested f-strings. An inner quote ends the outer string, so an excerpt or a shortened line can end inside one.

### Rust
`rust` follows the rules for [braces](#braces), [angle brackets](#angle-brackets) and [chained calls](#chained-calls). A header may go on with a level `->` or `where`.

**A level `|` in an arm's pattern counts as indented under the pattern's first line.** It has to be in the braces of a `match`, after the start of an arm and before its `=>`.

### YAML
In `yaml`, **a bracket or a quote only counts where a value starts.** The lines that are indented under a value with no quotes, or under a `|` or `>`, are text. They can have markers, and a gap among them gets `# ...`.

It has these limits:
- In unquoted text that's wrapped, a lone quote at the start of a line can start a string, which hides later keys.
- A line that's indented just one space more than a `-` isn't in that item, and under a `- |` it's read as code.

### Rules that languages share
The text can't always settle whether a line goes on with a header, so these rules do.

#### Braces
- **A `{` that starts a line belongs to the statement that's level with it, unless that one has ended.** A statement ends at `;`, and at `,` or `}` too unless it's a header with more lines, such as bounds or initializers. So without semicolons, a block that stands alone brings the statement before it, as does a `{…}` after a `:` that ends a line. And a one-line header that ends in `}` isn't found.
- **A `{` at the end of an indented line belongs to the statement that's level with its `}`.** If the `{` is alone and indented, as in the GNU style, its body brings the header, but the header doesn't bring it.
- An `if` on the line after `} else` brings neither the `else` nor the first `if`.
- Of several `case` lines in a row, only the last is a header.

#### Angle brackets
**A `>` that starts a line or ends a tag closes the last open `<` in the same brackets.** A `<` with a space on each side is a comparison unless a comment follows it, and one that's still open at a `;` is forgotten. So `a<b` is taken for a bracket if a later line of its statement starts with `>`. Angle brackets never make a text unbalanced.

#### Chained calls
**A level call that starts with `.` or `?.` counts as indented under the statement before it.** That's not so for `..`, or for a `.` in JSX text.

#### Do loops
**A `while` is the closing line of the last open `do` in the same brackets,** if it follows a `;` or a `}`. With no semicolon before it, it has to start a line that's indented no further than that of the `do`. One that's in a directive never is, nor one that starts its line and has a block of its own.

#### Labels
**A label encloses nothing and ends no block.** It belongs to the block of the statement after it. It's a name and a `:`, with at most a `;` or comments after them, where a statement could start. So it isn't one after a `,`, an operator, `case`, a `{` that touches a name in Go, or a word in lower case other than `else` or `do` in C. `default:` stays a header, and in C so do `public:`, `protected:`, `private:` and Qt's `signals:` and `Q_SIGNALS:`. A label with a statement on its line is a header too.

## A syntax of your own
`Syntax {}` goes by indentation alone. For another language, copy the nearest one and change it, or list its delimiters:

```stet
import local/excerpts { BlockComment, Pair, Quote, Syntax }

const lua = Syntax {
  brackets: [Pair("(", ")"), Pair("function", "end"), Pair("if", "end"), Pair("do", "end")],
  line_comments: ["--"],
  block_comments: [BlockComment { open: "--[[", close: "]]" }],
  quotes: [Quote { open: `"`, close: `"` }],
  ellipsis: "-- ...",
}

const sell = `
  function sell(item)
    check(item)
    log(item)
    till = till + item.price
  end
  `

fn main() { Console.print(excerpts.cut(sell, lua, [:lines(4, 4)]).numbered()) }
```
```
1 | function sell(item)
  |   -- ...
4 |   till = till + item.price
5 | end
```

A syntax only follows the rules above if it sets their fields, or is a copy of one that does. inner/syntax.stet describes every field.

| Field | What it's for | Set in |
|-|-|-|
| `brackets` | Headers that are wrapped in brackets | all |
| `block_opener` | A header's `{` on a later line | `c`, `go`, `javascript`, `rust` |
| `ends_at_line_breaks` | A `{` that always stands alone if it starts a line | `go` |
| `operators` | The characters after which it stands alone, such as the `\|` of `\|\|` | `javascript` |
| `continuations` | Level words that go on with a header, such as `where` | `c`, `javascript`, `rust` |
| `has_type_parameters` | Headers that are wrapped in angle brackets, as in `Result<` … `> {` | `c`, `javascript`, `rust` |
| `has_chained_calls` | Level calls that start with `.` or `?.` | `javascript`, `rust` |
| `has_match_arms` | A pattern that goes on with a level `\|` | `rust` |
| `has_qualifiers` | Qualifiers that start with a level `const` | `c` |
| `has_initializers` | Initializers or base classes that start with a level `,` | `c` |
| `has_do_loops` | A `while` that ends a `do` | `c`, `javascript` |
| `has_labels`, `sections` | Labels, and the names that stay headers | `c`, `go` |
| `raw_prefixes: ["R"]` | Raw strings with their own delimiter | `c`, with `LR`, `uR`, `UR` and `u8R` too |
| `has_keyword_members` | Members that are named like a clause | `javascript` |
| `has_tags`, `endings: ["</"]` | Tags as headers, and their closing lines | `javascript` |
| `has_long_attributes` | Attributes whose values go over several lines | `javascript` |
| `has_braced_markers` | Markers in braces | `javascript` |
| `has_web_addresses` | `http://` and `https://` as ordinary text, outside strings and comments | `javascript` |
| `has_plain_scalars` | Text with no quotes, in which brackets and quotes don't count | `yaml` |

## What's proved
`stet prove` checks the proofs, and `stet test --scripts` runs the tests.

**It isn't proved that a text is read correctly.** Most of the rules below are about the brackets, strings, comments, statements and regions that the package *found*, and finding them is only tested. If it misses a string or a header, an excerpt can break that string or lack that header, and `unbalanced_line` may still be none.

### Any cut, however the text is read
- A row that isn't an ellipsis or shortened has the text of the line with its number. The exception is a line with a marker's word in it, such as `#region`, which may have lost its end. A space may be left there.
- Every line in a requested range is shown, unless it has such a word.
- Rows are in order, and two gaps are never next to each other.
- `cut` gives the same excerpt as a cut from a new `Source`, and only fails if that does.
- `text()` is the rows' texts, each with a line feed.

### A cut with no width, going by what was found
- **Requests.** Every requested line that's more than markers has exactly one row. A cut from a `Source` fails exactly when a range isn't in the text, or a region is missing or has an unmatched marker.
- **Markers.** A line loses the markers at its end, with their braces and the spaces around them, and nothing else. A line of only markers is never shown, unless an escape joins it to the one before.
- **Balance.** An excerpt has its `Source`'s `unbalanced_line`. If that's none, each row starts inside the same brackets, strings and comments that the row before it ended in, and none is open before the first row or after the last. The lines that an ellipsis stands for leave the same ones open as they found.
- **Headers.** A statement that's requested or enclosing comes with every statement that it's indented under in the same brackets. Any other header or closing line that was found for it is kept too, and so on for those lines in turn. This goes by indentation and not by meaning: a header lasts until the next statement that's indented no further. A line that was found to be a label isn't a statement.
- **Joined lines.** A requested or enclosing line whose break is escaped comes with the text's next line.
- **No more than that.** A line is only kept as enclosing if a requested line needs it, directly or through others. A line can only need:
  - the start of a bracket, string, comment or tag around it, or the other end of one that it starts or ends, or of a `do` loop;
  - a line that it's joined to;
  - a header above it, or for a blank line, a comment or a label, whatever the code after it can need as its header;
  - a line that's level with it, where one of the two looks like a clause, an initializer, a block or a closing line. One that starts with `.` or `?.` counts too if the syntax `has_chained_calls`, as does `|` if it `has_match_arms`, and `const` if it `has_qualifiers`.
- **Gaps.** Every line that's more than markers is shown or lies in an ellipsis's range. A gap of one line is an ellipsis exactly when that line is hidden. After its margin, an ellipsis is `...` inside a string or a comment. Elsewhere it's the syntax's own, which balances by itself.

### A cut with a width
- It fails exactly when the same cut with no width does, or the width is below 10.
- It has the same rows, numbers, roles and `unbalanced_line` as that cut. A row only differs if it says that it's shortened, which no requested line or ellipsis does.
- A shortened row was wider than the width, and now isn't. It starts with its line's indentation, at least one more of its characters and `...`.

That the shortened rows still balance is **checked on every cut** that has any. The package rereads them, and they have to balance if the whole rows did. Each also has to start as deeply nested as before, inside what the same row opened, and have no new marker. It's proved that rows which fail this check aren't returned. If no shorter rows pass, all the lines stay whole.

### A change
- **Diffs.** A diff is taken exactly when it's empty, or has hunks that fit: they're in order, their numbers and counts add up, their removed and context lines match the old text, and nothing else follows one. That's provided both texts can be read with the syntax. The new text is the old with just those lines removed and added.
- **No change is lost.** Every removed or added line has a row of its kind, with its own text and the number that the diff gives it, unless it has a marker's word.
- `text()` is the rows' texts, each with its sign and a line feed.

The rest go by what was found in each text:
- **Rows.** Every changed line that's more than markers has one row, and so has every such context line that isn't hidden. Rows are in the diff's order. A line is only called removed or added if the diff says so, or it comes out differently in the two texts.
- **Each text.** Its rows are in order, and have its lines' own text, less their markers. Every line that's more than markers is shown or lies in a gap's range. A line that's shown comes with its headers, closing lines and joined lines, as in a cut.
- **Balance.** The excerpt has each text's `unbalanced_line`. If that's none, each run of that text's lines that's left out leaves the same brackets, strings and comments open as it found.
- **Gaps.** An ellipsis stands for several lines or a hidden one. After its margin, it's `...` if it starts inside a string or a comment in either text, and otherwise the syntax's own. In a syntax like YAML's, it's only `...` if that's so in both texts.

### Checked at run time
It isn't proved that the package never panics. It would if one of these checks failed:
- A line of only markers has no code, and opens and closes nothing. The proofs of balance and headers rely on that.
- Each of a change's lines is in one of its texts, and a gap's ends are in both.
- Some indexes are in range, a span or a tag that's ended was open, and a syntax that was taken once is taken again.

### Only tested
- **Finding comments, strings, brackets and indentation,** and so whether and where a text is unbalanced. So is that an excerpt still balances when it's read by itself, without its markers and the lines that were left out. Excerpts of jumbled texts, in the seven languages and in generated syntaxes, are judged by a second reader that shares no code with the package. That reader has the same rules of thumb, so C++'s raw strings, JSX's attributes, YAML's values and JavaScript's slashes and quotes are also tested against cases from those languages' grammars.
- **Which clause, wrapped header or closing line belongs to a statement,** that a joined line brings the one before it, and that a blank line, a comment or a label brings its headers. Generated headers and `do` loops are compared with shapes that were marked by hand, with and without markers and other comments.
- **That a member's name shows no hidden line, and which lines are labels or go on with a header.** Generated texts are compared with the same texts with plain names, with blank lines for labels, and with their level lines indented.
- **What a marker means:** its name, which lines a region has, and which line it hides. These, the whole choice of rows and an ellipsis's indentation are compared with a model, in all seven languages.
- **For a width,** that a line is shortened whenever it can be, that it keeps as much of its start as it can, and which delimiters follow the `...`. Generated lines are compared with a model at every width, and shortened excerpts of jumbled texts are judged by the second reader.
- **For a change,** reading a hunk's header, which line endings and byte order marks are ignored, and which line an error gives. So are that no more is shown than is needed, that a gap is one row, and an ellipsis's indentation, which are compared with the model. Changes to jumbled texts are judged by the second reader, one text at a time.
- Which braces go with a marker, telling a marker from a setting that's commented out, which syntaxes are refused, that any text can be read with the others, what an error says, and what `numbered()` prints.

## Speed
This is measured, and not proved. Reading a text takes time in proportion to its size, and each cut in proportion to its lines and those of the parts. A million lines (13 MB) take about 0.3 s and 310 MB. A width adds time in proportion to the excerpt's size, though at worst a line is reread once for each column of the width. A change takes time in proportion to the size of its texts and its diff, and one in those million lines takes about 0.6 s and 450 MB.
