// In a crowd, not every pair of copies is drawn. That mustn't lose a copy that's unchanged.
import ./comparison { Comparison }
import ./corpus { Source }
import ./samples { counted, listed }
import ./thresholds { Thresholds }

// This has 63 symbols. C++ reserves `new`, and a header doesn't.
fn allocations(type_name: Str, name: Str) -> Text {
  List.filled_by(7, line => "{name}{line} = *new {type_name}({line});\n").join("")
}

// Each side has the copy and 17 near copies, which is a crowd. The copy comes first on our side
// and last on theirs, so pairing them off in order doesn't bring the two together.
fn among(ours: (Str, Str), theirs: (Str, Str), copied: Str) -> Comparison {
  Comparison.new(
    near_copies(ours.0, ours.1) + [Source { name: "a.{ours.0}", text: copied }],
    near_copies(theirs.0, theirs.1) + [Source { name: "z.{theirs.0}", text: copied }],
    Thresholds {},
  )
}

fn near_copies(extension: Str, text: Str) -> List<Source> {
  List.filled_by(17, number => Source { name: "near{number}.{extension}", text })
}

test "an unchanged copy is found in a crowd that has other keywords" {
  (ours, theirs) = each(("cpp", "h"), ("h", "cpp"))
  all = among(
    (ours, allocations("long", "p")),
    (theirs, allocations("char", "p")),
    allocations("int", "p"),
  )
  expect listed(all) == ["63 identical a.{ours}:1-7 z.{theirs}:1-7"]
}

test "an unchanged copy is shared, and not boilerplate, in a crowd that has other names" {
  theirs = each("cpp", "h")
  all = among(
    ("cpp", allocations("int", "q")),
    (theirs, allocations("int", "r")),
    allocations("int", "p"),
  )
  expect listed(all)[0] == "63 identical a.cpp:1-7 z.{theirs}:1-7"
  expect counted(all) == "7+119/126 7+119/126"
}

test "an unchanged copy is found in a crowd that has its keywords in a literal" {
  flags = List.filled_by(15, number => "{number}: true,\n").join("")
  all = among(("go", "`{flags}`"), ("go", "`{flags}`"), flags)
  expect listed(all).has("60 boilerplate a.go:1-15 z.go:1-15")
}
