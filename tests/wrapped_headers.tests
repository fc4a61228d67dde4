import ../languages { c, rust }
import ./helpers { rows_for }

test "a header brings the block on the line after it" {
  text = `
    int a;
    int b;
    void sell(int item)
    {
        one();
        two();
        three();
    }
    `

  expect rows_for(3, text, c) == "(1-2), 3, 4, (5-7), 8"
}

test "a header brings the block after its bounds" {
  text = `
    fn sell<A, B>(a: A, b: B)
    where
        A: Copy,
        B: Copy,
    {
        one();
        two();
    }
    `

  expect rows_for(1, text, rust) == "1, 2, (3-4), 5, (6-7), 8"
}

test "a header brings a block that opens at the end of its last line" {
  text = `
    class Shop :
        public Till,
        public Door,
        public Shelf {
      int a;
      int b;
    };
    `

  expect rows_for(1, text, c) == "1, (2-3), 4, (5-6), 7"
}

test "a header doesn't bring a block in its body, or one that no header opens" {
  expect rows_for(1, "if (a)\n  while (b) \{\n    c();\n  \}", c) == "1, (2-4)"
  expect rows_for(1, "a();\n/*\n */ void f() \{\n\}", c) == "1, (2-4)"
  expect rows_for(1, "a();\n#define A \\\n  do \{ \\\n\}", c) == "1, (2-4)"
}

test "a header doesn't bring the block of a later clause" {
  expect rows_for(1, "if (a)\n  b();\nelse\n\{\n  c();\n\}", c) == "1, (2-6)"
  expect rows_for(1, "if (a)\n\{\n  b();\n\}\nelse\n\{\n\}", c) == "1, 2, 3, 4, (5-7)"
}
