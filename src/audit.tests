import io
import system { FakeDisk }
import ./samples { audited, compare, mix }

with Fs, Disk, FileInfo, FileControl = FakeDisk.new()

fn against(theirs: Str) -> Audit { audited(compare([("a.c", mix)], [("b.c", theirs)])) }

test "passages with the same files and texts share a verdict" {
  var open = against("{mix}\n\n{mix}")
  open.record(:mark(open.sightings[1], :copied))
  expect open.verdicts.values() == [:copied, :copied] and open.stale.is_empty()
}

test "a verdict is stale while its text is changed, and outlasts the saves in between" {
  var first = against(mix)
  first.record(:mark(first.sightings[0], :copied))

  var second = against(mix.replace("13", "15"))
  expect second.verdicts.is_empty() and second.stale == [first.sightings[0].subject]
  second.record(:mark(second.sightings[0], :cleared))

  third = against(mix)
  expect third.verdicts.values() == [:copied] and third.stale == [second.sightings[0].subject]
}

test "nothing changes if a save fails" {
  var open = against(mix)
  Fs.free_bytes = 0
  expect open.record(:mark(open.sightings[0], :copied)) fails :inaccessible(io.Error {
    reason: :full,
    ..,
  })

  expect open.verdicts.is_empty() and against(mix).verdicts.is_empty()
}
