// A word that's special only in some other language is an ordinary name.
import ./evidence { Evidence }
import ./samples { compare, counted, listed, mix }

test "a copy is found when a name became an everyday word" {
  (ours, theirs, word) = each(
    ("Mix.java", "Hash.java", "val"),
    ("Mix.java", "Hash.java", "in"),
    ("Mix.java", "Hash.java", "object"),
    ("mix.c", "hash.c", "new"),
    ("mix.cpp", "mix.c", "v"),
  )

  all = compare([(ours, mix.replace("value", word))], [(theirs, mix)])
  expect listed(all) == ["58 renamed {ours}:1-9 {theirs}:1-9"] and counted(all) == "9+0/9 9+0/9"
  passage = all.passages[0]
  expect Evidence.of(all, passage).renamings(passage.matches[0]) == [(word, "value")]
}

test "prose has no names to change" {
  expect compare([("a.txt", mix.replace("value", "v"))], [("b.txt", mix)]).passages.is_empty()
}
