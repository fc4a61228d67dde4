// Nests headers as formatters write them, among lines that only look like part of one, and asks for
// each line in turn. What has to be kept is marked by hand in each shape, and markers and other
// comments mustn't change it.

import excerpts { Source, Syntax }
import random
import ../languages
import ./helpers { any_of }

// In a shape, a line that starts with "*" is kept whenever any of the shape's lines is, and no
// other is kept unless it's asked for. A line such as "$items" stands for a few shapes of that
// place.
type Place = code | body | keys | values | items | rest | attributes | children | elements
data Shape { place: Place, lines: Text }

// Each text has its shapes one after another, with a line of dashes between them.
fn shapes(place: Place, text: Str) -> List<Shape> {
  text.split_text("\n---\n").map(lines => Shape { place, lines })
}

const common = shapes(:code, `
  * one();
  ---
  * total = a
      + b
      > c;
  ---
  * is_less = a<b;
  ---
  * input
      >> a
      >> b;
  ---
  * {
      $code
  * }
  ---
  * if (a < b) {
      $code
  * }
  ---
  * call(
      $items
  * );
  `)
  + shapes(:items, `
    * first,
    ---
    * second
        .third(),
    ---
    * {
        $code
    * },
    `)

// A "while" that's no loop's end can come straight after one that is, or be its body.
const loops = shapes(:code, `
  * while (a);
  ---
  * while (a) {
      $code
  * }
  ---
  * do a(); while (b);
  ---
  * do {
      $code
  * } while (a);
  ---
  * do {
      $code
  * }
    // Why.
  * while (a);
  ---
  * do
  * {
      $code
  * }

  * while (a &&
      b &&
  *   c);
  ---
  * do
      $body
  * while (a);
  ---
  * if (a) do { b(); }
  *   while (c);
  `)
  + shapes(:body, `
    * a();
    ---
    * while (a);
    ---
    * for (;;)
        $body
    ---
    * if (a)
        $body
    ---
    * do
        $body
    * while (a);
    ---
    * while (a) {
        $code
    * }
    `)

const c = common + loops + initializers + lists + shapes(:code, `
  * void sell(int item)
  * {
      $code
  * }
  ---
  * Shop::Shop() :
      till(1),
      door{2}
    // Why.

  * {
      $code
  * }
  ---
  * class Shop
  * : public Till,
      public Door
  * {
      $code
  * };
  ---
  * Shop::Shop(Till till)
  * noexcept(true)
  * : till{till}
  * {
      $code
  * }
  ---
  * auto sell(A a)
  * -> Sale
  * requires Item<A> {
      $code
  * }
  ---
  * ::shop::open();
  ---
  * class Shop :
      public Till,
  *   public Door {
      $code
  * };
  ---
  * struct Shop<
      Till<A>,
    #if SIZE > 1
      1 << 3
    #endif
  * >
  * {
      $code
  * };
  `)

// These headers have leading commas, with their colon in each place that it can go.
const initializers = shapes(:code, `
  * Shop::Shop(int a)
  * : a_(a ? 1 : 2)
  * , b_{2}
  * , ::shop::Till('?')
  * {
      $code
  * }
  ---
  * Shop::Shop(int a = b ? 1 : 2) noexcept: a_{a}
    #if SIZE ? 1 : 0
  * , b_(2)
    #endif
  * , c_(3) {
      $code
  * }
  ---
  * Shop::Shop(int a) :
      a_(a)
  * , b_(2) {};
  ---
  * Shop::Shop(
      int a,
  *   int b)
      : a_(a)
  * , b_(
      $items
  * )
  * , c_{
      first,
      $items
  * }
  * {
      $code
  * }
  ---
  * Shop::Shop(
      int a
  * ) : a_(a)
  * , b_(2)
  * {}
  ---
  * class Shop : public Till<A>
  * , public Door
  * {
      $code
  * };
  ---
  * Shop::Shop(int a)
      : a_(a)
      , b_(2)
      , c_(3)
  * {
      $code
  * }
  ---
  * Shop::Shop(int a) :
      a_(a)
      , b_(2)
  *   , c_(3) {
      $code
  * }
  `)

// These have leading commas and colons too, but no item is part of the one before.
const lists = shapes(:code, `
  * int a[] = {
      first
      $rest
  * };
  ---
  * enum A : int {
      first
      , second
  * };
  ---
  * asm(
      "a" : "=r"(a)
      , "=r"(b)
  * );
  ---
  * call(first
      $rest
  * );
  `)
  + shapes(:rest, `
    * , second(2)
    ---
    * , a::b(':')
    ---
    * , a ? b : c
    ---
    * , a ? b ? c : d :
        e
    ---
    * , a
        ? b : c
    ---
    * , {
        $code
    * }
    ---
    * , []()
    * {
        $code
    * }
    `)

const rust = common + shapes(:code, `
  * fn sell<A>(
      a: A,
  * ) -> Sale
  * where
      A: Copy,
  * {
      $code
  * }
  ---
  * impl<A> Shop<A>
  * where A: Copy,
  * {
      $code
  * }
  ---
  * fn sell<A>(a: A)
  * -> Sale
  * where A: Copy
  * {
      $code
  * }
  ---
  * impl<A> Shop<A>
  * where A: Copy {
      $code
  * }
  ---
  * impl<A> Shop<A>
      where A: Copy,
  * {
      $code
  * }
  ---
  * if a
      && b
  *   && c {
      $code
  * }
  ---
  * fn load(
      a: A,
  * ) -> Result<
      Vec<<A as Shop>::Order>,

    // Why.
      fn(A) -> [B; 2],
  * > {
      $code
  * }
  ---
  * fn load<
      A,
  * >() -> Result<
      A,
  * >
  * where
      A: Copy,
  * {
      $code
  * }
  ---
  * impl<
          A,
  *   > Till for Shop<A>
  * {
      $code
  * }
  `)

// No statement here ends in a semicolon, so nothing tells where a block stands alone.
const go = shapes(:code, `
  * one()
  ---
  * total = a +
      b
  ---
  * {
      $code
  * }
  ---
  * if a &&
      b &&
  *   c {
      $code
  * }
  ---
  * if a {
      $code
  * } else if b ||
      c ||
  *   d {
      $code
  * }
  ---
  * for a := first();
      a < b;
  *   a++ {
      $code
  * }
  ---
  * func sell(a int,
      b int,
  *   c int) {
      $code
  * }
  ---
  * rows = []Row{
      $items
  * }
  `)
  + common.filter(shape => shape.place is :items)

const javascript = common + typescript + keys + values + tags + attributes + children + elements

const typescript = shapes(:code, `
  * class Shop
      extends Till<A>
      implements Door<A>
  * {
      $code
  * }
  ---
  * class Shop
  * extends Till<A>
  * implements Door<A> {
      $code
  * }
  ---
  * options = {
      $keys
  * };
  ---
  * sell = function <A>(a: A): Sale<A>
  * { // Why.
      $code
  * };
  ---
  * const mix = <A extends Till>(Base: A) =>
      $values
  ---
  * options =
      a ||
      {};
  ---
  * for (const shop of open(<Shop />))
  * {
      $code
  * }
  ---
  * interface Shop
  *   extends Omit<
        Till,
        "a"
  *   > {
      $code
  * }
  ---
  * class Shop<
      A extends () => void,
      B,
  * > extends Base {
      $code
  * }
  ---
  * const sell = <
      A,
  * >(
      a: A,
  * ) => {
      $code
  * };
  `)

const keys = shapes(:keys, `
  * root: true,
  ---
  * extends: [
      $items
  * ],
  `)

const values = shapes(:values, `
  * class
      extends Base
  * {
      $code
  * };
  `)

const tags = shapes(:code, `
  * return (
      $elements
  * );
  ---
  * return <Dialog
      $attributes
  * >
      $children
  * </Dialog>;
  ---
  * render(<Dialog
      $attributes
  * >
      $children
  * </Dialog>);
  `)

const attributes = shapes(:attributes, `
  * disabled
  ---
  * title="a > b"
  ---
  * {...props}
  ---
  * onClose={() => {
      $code
  * }}
  ---
  * icon={
      $elements
  * }
  `)

const children = shapes(:children, `
  * <Rule />
  ---
  * Some text
  ---
  * {count}
  ---
  * {
      a > b
  * }
  ---
  * {items.map(item => (
      $elements
  * ))}
  ---
  * <>
      $children
  * </>
  ---
  * <p>Hello&nbsp;{name && <b />}
      $children
  * </p>
  ---
  * <Dialog
      $attributes
  * >
      $children
  * </Dialog>
  ---
  * <Dialog
      $attributes
  *   open>
      $children
  * </Dialog>
  ---
  * <Input
      $attributes
  * />
  ---
  * <Input
      $attributes
  *   disabled />
  ---
  * <Input
      $attributes
  *   />
  ---
  * <b><Input
      $attributes
  * /></b>
  ---
  * <div
      $attributes
  * ></div>
  ---
  * {isOpen && <p>Hello
      $children
  * </p>}
  ---
  * <div style={{
      color,
  * }}>
      $children
  * </div>
  ---
  * {isOpen && <Dialog
      $attributes
  * >
      $children
  * </Dialog>}
  `)

// Bare text can only be a tag's child. Straight inside brackets, it's code.
const elements = children
  .filter(shape => shape.lines != "* Some text")
  .map(shape => Shape { ..shape, place: :elements })

// `around` has the number of each shape that the line is in. `marker` is written after its text.
data Line { text: Text, around: List<Size>, marker: Text = "" }

// `frames` has the starred lines of each shape that's been written.
type Writer {
  rng: random.Rng,
  has_comments: Bool,
  lone_markers: List<Text>,  // Those that may have a line to themselves.
  lines: List<Line> = [],
  frames: List<List<Size>> = [],
}

fn Writer.fill(edit self, choices: [Shape], place: Place, margin: Str, outer: [Size]) {
  fitting = choices.filter(shape => shape.place == place)

  // An arrow with no value after it would take the next statement for its body.
  least = if place is :values { 1 } else { 0 }
  count = if place is :body { 1 } else { max(@rng.below(max(4 - outer.size, 1)), least) }
  for _ in 0..count {
    shape = any_of(edit @rng, fitting)
    number = @frames.size
    around = outer + [number]
    @frames.push([])
    for line in shape.lines.lines() {
      (indent, slot) = line.cut('$')
      if slot is some(name) {
        inner = Place.from_name(name) else panic("no such place")
        @fill(choices, inner, margin + indent[2..], around)
        continue
      }

      if @has_comments and @rng.below(4) == 0 {
        @lines.push(Line { text: "", around, marker: @any_marker(@lone_markers) })
      }

      if line.starts_with("*") { @frames[number].push(@lines.size) }
      has_marker =
        @has_comments and not line.is_empty() and not line.contains("//") and @rng.below(2) == 0
      marker = if has_marker { @any_marker(markers) } else { "" }
      @lines.push(Line { text: margin + @commented(line[min(2, line.size)..]), around, marker })
    }
  }
}

// May put a comment between a line's margin and its code.
fn Writer.commented(edit self, line: Str) -> Text {
  code = line.trim_start()
  if not @has_comments or code.is_empty() or code.starts_with("#") or @rng.below(3) > 0 {
    return line
  }

  line.trim_suffix(code) + any_of(edit @rng, ["/* a; */ ", "/* a */ /* b */\t"]) + code
}

// Their names would change the shapes if they were taken for code.
const markers: List<Text> = [
  "// #hide",
  `// #region <a {`,
  "/* #endregion >; */",
  "/*#hide*/ // #region",
]

const braced_markers: List<Text> = [
  `{/* #region <a { */}`,
  `{ /* #endregion */ }`,
  `{/*#hide*/} `,
  `/* #hide */ {/* #endregion */}{/* #region */} // #hide`,
]

fn Writer.any_marker(edit self, choices: [Text]) -> Text {
  " ".repeat(@rng.below(6)) + any_of(edit @rng, choices)
}

fn check_each_line(choices: [Shape], syntax: Syntax, seed: u32, lone_markers: [Text] = markers) {
  var writer = Writer { rng: random.new(seed), has_comments: each(false, true), lone_markers }
  writer.fill(choices, :code, "", [])
  text = writer.lines.map(line => "{line.text}{line.marker}\n").join("")
  source = Source.new(text, syntax)
  expect source.unbalanced_line is none

  for index, line in writer.lines {
    rows = source.cut([:lines(index + 1, index + 1)]).rows
    kept = rows.filter(row => row.role is :requested | :enclosing)
    var expected = (line.around.flat_map(shape => writer.frames[shape]) + [index]).sorted()
    expected.dedup()
    if line.text.is_empty() and not line.marker.is_empty() { expected.clear() }
    expect kept.map(row => "{row.first_line} {row.text}")
      == expected.map(at => "{at + 1} {writer.lines[at].text}")
  }
}

test "a line of C brings the ends of each header around it, and nothing else" (seed: u32) {
  check_each_line(c, languages.c, seed)
}

test "a line of Go brings the ends of each header around it, and nothing else" (seed: u32) {
  check_each_line(go, languages.go, seed)
}

test "a line of Rust brings the ends of each header around it, and nothing else" (seed: u32) {
  check_each_line(rust, languages.rust, seed)
}

test "a line of JavaScript brings the ends of each header around it, and nothing else" (seed: u32) {
  check_each_line(javascript, languages.javascript, seed, markers + braced_markers)
}

// The shapes of classes and objects are left out, since a "do" or a "while" in one is a member.
test "a loop of JavaScript keeps its ends too" (seed: u32) {
  statements = common.filter(shape => shape.place is :code or not shape.lines.contains("$code"))
  choices = statements + loops + tags + attributes + children + elements
  check_each_line(choices, languages.javascript, seed, markers + braced_markers)
}
