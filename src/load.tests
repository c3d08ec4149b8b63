import file_details
import system { FakeDisk }

with Fs, Disk, FileInfo, FileControl = FakeDisk.new()

fn names(loaded: Loaded) -> List<Text> { loaded.sources.map(source => source.name) }

fn reasons(loaded: Loaded) -> List<Text> {
  loaded.left_out.map(each => "{each.name}: {each.reason}").sorted()
}

test "a set is any number of folders and files, and a file that's named twice is read once" {
  for path in ["db/a.c", "db/sub/b.c", "c.c"] { Fs.write_file(path, "x") }
  loaded = read_set(["db/", "c.c", "db/sub"])
  expect names(loaded) == ["db/a.c", "db/sub/b.c", "c.c"]
  expect reasons(loaded) == ["db/sub/b.c: already read as db/sub/b.c"]
}

test "all that's left out is listed" {
  for path in ["db/a.c", "db/.git/HEAD", "db/secret.c", "db/closed/b.c"] {
    Fs.write_file(path, "x")
  }

  Fs.write_file("db/a.o", "\x7fELF\0")
  file_details.make_symlink("a.c", "db/link.c")
  file_details.chmod("db/secret.c", 0)
  file_details.chmod("db/closed", 0)
  loaded = read_set(["db"])
  expect names(loaded) == ["db/a.c"]
  expect reasons(loaded) == [
    "db/.git: version history",
    "db/a.o: binary",
    "db/closed: access is denied",
    "db/link.c: a link",
    "db/secret.c: access is denied",
  ]
}

test "the review is left out under any name, even if it's been saved again" {
  for path in ["db/a.c", "db/audit"] { Fs.write_file(path, "x") }
  file_details.make_hard_link("db/audit", "db/twin")
  site = ReviewSite.of("./db/audit")
  io.save("db/audit", "y")
  loaded = read_set(["db", "db/../db/audit"], site)
  expect names(loaded) == ["db/a.c"]
  expect reasons(loaded)
    == ["db/../db/audit: the review", "db/audit: the review", "db/twin: the review"]
}

test "a file has one path from the review, however the roots are spelled or ordered" {
  for path in ["db/a.c", "legal/audit"] { Fs.write_file(path, "x") }
  file_details.make_hard_link("db/a.c", "db/twin.c")
  file_details.make_symlink("db", "link")
  root: Path = each("db", "./db/", "legal/../db/a.c", "link", "db/twin.c")
  expect read_set([root, "db"], ReviewSite.of("legal/audit")).paths.values() == ["../db/a.c"]
}

test "a root that's missing is an error" {
  expect read_set(["db"]) fails io.Error { reason: :missing, .. }
}

test "a root that can't be read is an error" {
  Fs.write_file("db/a.c", "x")
  root: Path = each("db", "db/a.c")
  file_details.chmod(root, 0)
  expect read_set([root]) fails io.Error { reason: :denied, .. }
}

test "text is read in the usual encodings, and with old line endings" {
  expect decode([0xef, 0xbb, 0xbf, 0xc3, 0xa9]) == "é"
  expect decode([0xff, 0xfe, 0xe9, 0]) == "é" and decode([0xfe, 0xff, 0, 0xe9]) == "é"
  expect decode([0xe9]) == "é"
  expect decode("a\rb") == "a\nb" and decode("a\r\nb") == "a\r\nb"
}

test "one byte that isn't UTF-8 doesn't garble the rest of a file" {
  expect decode(concat([[0xa9], " слово"])) == "© слово"
}

test "old line endings are read though one line ends in the new way" {
  expect decode("// a\rb\rc\n") == "// a\nb\nc\n"
  expect decode("a\r\r\nb\r") == "a\r\r\nb\n"
}

const scraps: List<List<u8>> = [
  ['a'],
  ['\n'],
  ['\r'],
  [0xc3, 0xa9],
  [0xe2, 0x80, 0x99],
  [0xa9],
  [0xc3],
  [0xe2, 0x80],
]

fn bytes_of(choices: [u8]) -> List<u8> { choices.flat_map(choice => scraps[choice % scraps.size]) }

test "a passage is read the same way whatever else is in its file" (
  before: List<u8>,
  copied: List<u8>,
  after: List<u8>,
) {
  passage = concat(["<", bytes_of(copied), ">"])
  whole = decode(concat([bytes_of(before), passage, bytes_of(after)])) else panic("it's text")
  expect whole.contains(decode(passage) else panic("it's text"))
}
