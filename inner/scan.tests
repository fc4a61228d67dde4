import ../languages { c, javascript, python, yaml }

// Reads each line alone, after the one before, and lists its edges with a "+" for an opener and a
// "-" for a closer.
fn edges_of(lines: [Text], syntax: Syntax) -> List<Text> {
  delimiters = Delimiters.new(syntax)
  var context = Context {}, listed = List<Text>()
  for text in lines {
    reading = read_alone(text, context, syntax, delimiters)
    listed.push(reading.edges.map(edge => signed(edge, text)).join(" "))
    context = reading.after
  }

  listed
}

fn signed(edge: Edge, text: Str) -> Text {
  "{if edge.kind is :opener { "+" } else { "-" }}{text[edge.start..edge.end]}"
}

test "brackets, strings, comments and regexes have edges, and what's in them has none" {
  expect edges_of([`f("(", /[(]/) { /* [`, `] */ } // (`], javascript)
    == [`+( +" -" +/ -/ -) +{ +/*`, `-*/ -}`]
  expect edges_of(["`($\{a", "\})`"], javascript) == ["+` +$\{", "-\} -`"]
  expect edges_of([`s = R"x(a`, `)" b)x";`], c) == [`+R"x(`, `-)x"`]
}

test "an escape is an edge if it carries on a string or a comment" {
  expect edges_of([`a = b + \`, `"c\`, `d"`], python) == ["", `+" +\`, `-"`]
  expect edges_of(["// a \\\r", "(", "()"], c) == [`+\`, "", "+( -)"]
}

test "a stray closer has no edge, and a bracket that's never closed gets an empty one" {
  expect edges_of(["] f([a)"], python) == ["+( +[ - -)"]
}

test "a line that's indented under a YAML value with no quotes has no edges" {
  expect edges_of(["a: |", "  [b]", "c:", "  [d]"], yaml) == ["", "", "", "+[ -]"]
}
