// A small letter is a name, its capital is that word as a keyword, and any other byte is fixed.
fn run(text: Str) -> List<Symbol> {
  text.bytes.map(byte => symbol_for(byte.lower_ascii(), match byte {
    'a'..='z' => :name
    'A'..='Z' => :keyword
    else => :fixed
  }))
}

test "names may change, or even trade places" {
  expect verify(run("a=b+a"), run(each("a=b+a", "x=y+x", "b=a+b")))
}

test "a name can't become two, and two can't become one" {
  expect not verify(run("a=b+a"), run(each("x=y+z", "x=x+x", "a=b+b")))
}

test "a name that stays is taken, so no other can be renamed to it" {
  expect not verify(run("a+b"), run("a+a"))
}

test "nothing but a name can change" {
  expect not verify(run("a+1"), run(each("a-1", "a+2", "a+b", "1+1", "a+", "a+1;")))
}

test "a keyword matches its own word, whether or not the other side reserves it, and no other" {
  expect verify(run("K a"), run(each("K b", "k b")))
  other = run(each("J b", "j b", "k k", "1 b"))
  expect not verify(run("K a"), other) and not verify(other, run("K a"))
}
