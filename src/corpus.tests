test "files are laid end to end in the order of their names" {
  (ours, _) = pair(
    [
      Source { name: "b.c", text: "x\r\n\r\ny // z" },
      Source { name: "a/empty.c", text: "" },
      Source { name: "a.c", text: "x\n" },
    ],
    [],
  )

  expect ours.files.map(file => "{file.name} {file.first_line}+{file.line_count}")
    == ["a.c 0+1", "a/empty.c 1+0", "b.c 1+3"]
  expect ours.line_count == 4
  (code, comments) = (layer_of(2, :code), layer_of(2, :comments))
  expect ours.layers[code].lines == [1, 3] and ours.layers[comments].lines == [3]
  expect ours.layers[code].positions == [0, 1] and ours.layers[comments].positions == [4]
  expect ours.file_of(comments).name == "b.c"
}

test "both sets have the same symbol for a word, unless it's a name in only one place" {
  (ours, theirs) =
    pair([Source { name: "a.c", text: "x y" }], [Source { name: "a.c", text: "y x // x" }])

  expect ours.layers[0].symbols == theirs.layers[0].symbols.reversed()
  expect ours.layers[0].symbols[0] != ours.layers[0].symbols[1]
  expect ours.layers[0].symbols.all(renaming.is_name)
  expect not renaming.is_name(theirs.layers[1].symbols[0])
}
