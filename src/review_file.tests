import system { FakeDisk }
import ./span { Span }
import ./subject { Excerpt, Place, Sighting, Subject }

with Fs, Disk, FileInfo, FileControl = FakeDisk.new()

fn seen(file: Str) -> Sighting {
  (excerpt, lines) = (Excerpt { file, digest: [0; 32] }, Span { start: 0, end: 9 })
  Sighting {
    subject: Subject { first: excerpt, second: excerpt },
    place: Place { is_ours_first: true, ours: lines, theirs: lines },
  }
}

// Saves as a viewer would that has seen no verdict, and lists what the file then holds.
fn after(change: Change) -> List<Text> {
  saved = save("audit", Review {}, change)
  expect read("audit") == saved
  saved.entries
    .map((about, entry) => "{about.first.file} {entry.verdict.name}:{entry.note}")
    .sorted()
}

test "a note lasts as long as its passage has a verdict" {
  expect after(:mark(seen("a"), :copied)) == ["a copied:"]
  expect after(:set_note(seen("a").subject, "é")) == ["a copied:é"]
  expect after(:mark(seen("a"), :cleared)) == ["a cleared:é"]
  expect after(:remove(seen("a").subject)).is_empty()
  expect after(:set_note(seen("a").subject, "late")).is_empty()
  expect after(:mark(seen("a"), :cleared)) == ["a cleared:"]
}

test "marking many leaves alone what another viewer has marked" {
  _ = after(:mark(seen("a"), :copied))
  expect after(:mark_unreviewed([seen("a"), seen("b")], :cleared)) == ["a copied:", "b cleared:"]
}

test "only a missing file is created" {
  expect read("audit") fails :inaccessible(io.Error { reason: :missing, .. })
  create_if_missing("audit")
  expect read("audit") == Review {}
  saved = save("audit", Review {}, :mark(seen("a"), :copied))
  create_if_missing("audit")
  expect read("audit") == saved
}

test "a file that has disappeared is written back" {
  known = save("audit", Review {}, :mark(seen("a"), :copied))
  io.remove("audit")
  _ = save("audit", known, :mark(seen("b"), :copied))
  expect read("audit").entries.size == 2
}

test "a file that isn't a review is left as it was" {
  text = each("", "int a;\n")
  Fs.write_file("audit", text)
  expect save("audit", Review {}, :mark(seen("a"), :copied)) fails :not_a_review
  expect io.read_text("audit") == text
}

test "a review is refused if it's cut short, added to or changed at any byte" {
  whole = encode(save("audit", Review {}, :mark_unreviewed([seen("a"), seen("b")], :copied)))
  expect decode(concat([whole, "\n"])) fails :damaged
  for at in header.size..whole.size {
    var changed = copy whole
    changed[at] ^= 1
    expect decode(changed) fails :damaged
    expect decode(whole[..at]) fails :damaged
  }
}

test "any review reads back" (held: Review) { expect decode(encode(held)) == held }
