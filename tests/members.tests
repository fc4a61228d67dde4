// A member of a class or an object may have the name of a keyword.

import excerpts
import random
import ../languages { javascript }
import ./helpers { any_of, around_here, expect_rows, listed, templates }

const job = `
  class Job {
    retries = 3;
    delay = 5;
    key = "s3cret"; // #hide
    catch(handler) {
      this.handler = handler;
    }
  }
  `

test "a method that's named like a clause doesn't bring the hidden line before it" {
  text = job.replace("catch", each("catch", "finally", "else"))
  expect_rows(6, text, javascript, "1, (2-4), 5, 6, 7, 8")

  unmarked = text.replace(" // #hide", "")
  expect listed(excerpts.cut(unmarked, javascript, [:lines(6, 6)], hidden: [:lines(4, 4)]))
    == "1, (2-4), 5, 6, 7, 8"
}

test "a key that's named like a clause brings no hidden line, and a real clause brings its statement" {
  text = `
    const o = {
      a: 1,
      key: "s3cret", // #hide
      finally: 2,
      else: 3,
    };
    try {
      a();
      b();
    }
    catch (e) {
      c();
    }
    `

  expect_rows(5, text, javascript, "1, (2-4), 5, 6, (7-13)")
  expect_rows(12, text, javascript, "(1-6), 7, (8-9), 10, 11, 12, 13")
}

// Each "@" stands for a name, and "%" for the members.
data Family { places: List<Text>, members: List<Text> }

fn family(places: Str, members: Str) -> Family {
  Family { places: templates(places), members: templates(members) }
}

const methods = `
  @(a) {¶  b();¶}
  @ (a)¶{¶  try {¶  }¶  catch (e) {¶  }¶}
  @<A>(a: A): B {}
  @(¶  a,¶) {¶}
  `

const classes = family(
  `
    class A {%}
    export default class {%}
    class A¶  extends mix(B, {})¶{%}
    class A<B extends { c: 1 }, D = () => {}> implements E<{}> {%}
    a = [class extends B {%}]
    class A {¶b = class¶extends C {%}¶}
    `,
  methods + "\n@ = 1;\n@ = 1\n@ = \{\}\n@;\n@\n@?: A\n@!: A;\n@(a);\n@$ = 1\n@ /* Why. */ () \{\}",
)

const objects = family(
  `
    a = {%}
    a =¶{%}
    f(a, {%})
    f(() => ({%}))
    a = { b: {%} }
    a = b ? {%} : c
    a = b ?¶c : {%}
    a = b || {%}
    a = [...{%}]
    function f() {¶return {%}¶}
    switch (a) {¶case 1: b = c ? d : {%}¶}
    export default /* Why. */ {%}
    <A b={{%}} />
    `,
  methods.replace("\n", ",\n") + ",\n@: 1,\n@ : \{¶\},\n@:¶  1,",
)

const types = family(
  `
    interface A {%}
    interface A<B> extends C<B> {%}
    type A = B & {%}
    let a: {%}
    function f(¶a: {%}¶) {}
    function f(): Promise<{%}> {}
    function f(a): a is {%} {}
    a = b as {%}
    type A = () => {%}
    `,
  "@: A;\n@?: A\n@: \{\}\n@(a: (b) => C): D;\n@(): \{\}\n@<A>(a: A): B,",
)

const enums = family(`enum A {%}`, "@,\n@ = 1,")

// Every word that the package looks for, or may come to.
const names: List<Text> = javascript.clauses
  + javascript.continuations
  + "if try do while case default class interface enum return".words().map(word => "{word}")

test "a member is cut the same whatever its name, and whatever those before it are" (seed: u32) {
  var rng = random.new(seed)
  for kind in [classes, objects, types, enums] {
    var named = "\n", plain = "\n"
    for _ in 0..5 {
      member = "  {any_of(edit rng, kind.members).replace("\n", "\n  ")} // #hide\n"
      named.add(member.replace("@", any_of(edit rng, names)))
      plain.add(member.replace("@", "name"))
    }

    for place in kind.places {
      source = excerpts.Source.new(place.replace("%", named), javascript)
      expected = excerpts.Source.new(place.replace("%", plain), javascript)
      for line in 1..=source.line_count() {
        expect listed(source.cut([:lines(line, line)]))
          == listed(expected.cut([:lines(line, line)]))
      }
    }
  }
}

const blocks = templates(`
  %
  a();¶{%}
  if (a) {%}
  if (a) {} else {%}
  function f(): void {%}
  function f(): A<B> {%}
  function f(): { a: 1 } {%}
  a = { b: () => {%} }
  a = { class: 1, b() {%} }
  class A {¶static {%}¶}
  class A {¶class¶b() {%}¶}
  class A {}¶if (a) {%}
  a = b.class¶if (a) {%}
  a = <p>a class act</p>¶if (a) {%}
  again: {%}
  switch (a) {¶case f(1): {%}¶}
  switch (a) {¶case 1:¶{%}¶}
  switch (a) { default: {%} }
  namespace A {%}
  `)

test "a real clause brings its statement in any kind of block" {
  (first, clause) = each(
    (`try {}`, `catch (HERE) {}`),
    (`again: try {}`, `catch(HERE) {}`),
    (`try {}`, "finally // HERE\n\{\}"),
    ("if (a) b()", "else\n  HERE()"),
    ("for (a of b) if (a) b();", "else (HERE || c).d();"),
    (`if(a) {}`, "else !HERE && b()"),
    (`if (a) {}`, "else $(HERE)"),
  )

  text = each(blocks).replace("%", "\nz();\n{first}\n{clause}\n")
  expect around_here(text, javascript).contains("{first}\n{clause}")
}
