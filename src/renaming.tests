// Each letter is a name, and any other byte is a fixed symbol.
fn run(text: Str) -> List<Symbol> { text.bytes.map(byte => symbol_for(byte, byte.is_letter())) }

test "names may change, or even trade places" {
  expect verify(run("a=b+a"), run(each("a=b+a", "x=y+x", "b=a+b")))
}

test "a name can't become two, and two can't become one" {
  expect not verify(run("a=b+a"), run(each("x=y+z", "x=x+x", "a=b+b")))
}

test "a name that stays is taken, so no other can be renamed to it" {
  expect not verify(run("a+b"), run("a+a"))
}

test "nothing but a name can change" {
  expect not verify(run("a+1"), run(each("a-1", "a+2", "a+b", "1+1", "a+", "a+1;")))
}
