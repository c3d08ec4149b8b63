// A ruled line is no evidence of copying, so it can't make a passage long enough.
import ./samples { compare, counted, listed, mix }

const ruled_comment = "/* {"-".repeat(70)} */\n"

test "two files that share only a ruled line and an include have no passage" {
  head = "{ruled_comment}#include <stdio.h>\n"
  all = compare([("a.c", "{head}int a;\n")], [("b.c", "{head}void f(void);\n")])
  expect listed(all) == [] and counted(all) == "0+0/3 0+0/3"
}

test "a passage that's long enough keeps its ruled line, and its size" {
  text = ruled_comment + mix
  all = compare([("a.c", text)], [("b.c", text)])
  expect listed(all) == ["132 identical a.c:1-10 b.c:1-10"] and counted(all) == "10+0/10 10+0/10"
}
