// Between SQL files, a reserved word matches itself in any case.
import ./comparison { Comparison }
import ./evidence { Evidence }
import ./samples { compare, counted, listed, query }

fn renamings(all: Comparison) -> List<(Text, Text)> {
  passage = all.passages[0]
  Evidence.of(all, passage).renamings(passage.matches[0])
}

test "a query that was put in lower case is a renamed copy" {
  all = compare([("a.sql", query.lower_ascii().replace("paid", "Paid"))], [("b.sql", query)])
  expect listed(all) == ["67 renamed a.sql:1-7 b.sql:1-7"] and counted(all) == "7+0/7 7+0/7"
  expect renamings(all).has(("select", "SELECT")) and renamings(all).has(("sum", "SUM"))
}

test "one file may write a reserved word in several ways" {
  all = compare([("a.sql", query.replace("GROUP BY", "GROUP by"))], [("b.sql", query)])
  expect listed(all) == ["67 renamed a.sql:1-7 b.sql:1-7"] and renamings(all) == [("by", "BY")]
  expect all.has_one_renaming(all.passages[0])
}

test "a literal keeps its case" {
  all = compare([("a.sql", query.replace("Paid", "paid"))], [("b.sql", query)])
  expect listed(all) == ["66 edited a.sql:1-7 b.sql:1-7"]
}
