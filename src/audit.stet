// A review that's open, as it applies to the passages of this run.
import ./review { Change, Entry, Review, Verdict }
import ./review_file
import ./subject { Sighting, Subject }

// Each passage that has a verdict, by its number.
pub type Verdicts = Map<Size, Verdict>

pub type Audit {
  path: Path,
  // There's one for each passage.
  pub readonly sightings: List<Sighting>,
  // What the file held when it was last read or saved.
  pub readonly saved: Review,
  pub readonly verdicts: Verdicts,
  pub readonly stale: List<Subject>,
}
  // A passage has the verdict that was saved for its own files and text, and no other.
  claim are_verdicts_of(@verdicts, @saved, @sightings)
  claim are_stale(@stale, @saved, @sightings)

spec fn are_verdicts_of(verdicts: Verdicts, saved: Review, sightings: [Sighting]) -> Bool {
  every number, seen in sightings {
    verdicts.get(number) == saved.entries.get(seen.subject)?.verdict
  }
}

spec fn are_stale(stale: [Subject], saved: Review, sightings: [Sighting]) -> Bool {
  every about: Subject {
    stale.has(about)
      == (saved.entries.has(about) and every seen in sightings { seen.subject != about })
  }
}

pub fn Audit.new(path: Path, take saved: Review, take sightings: List<Sighting>) -> Audit {
  (verdicts, stale) = (verdicts_of(saved, sightings), stale_in(saved, sightings))
  Audit { path, sightings, saved, verdicts, stale }
}

pub fn Audit.record(edit self, change: Change) {
  // A verdict is saved before it's shown.
  claim if fails {
    identical(self, old self)
  } else {
    any review_file.save(_, _, _) returned held { held == @saved }
  }

  claim @sightings == old @sightings

  saved = review_file.save(@path, @saved, change)
  (@verdicts, @stale) = (verdicts_of(saved, @sightings), stale_in(saved, @sightings))
  @saved = saved
}

pub fn Audit.unreviewed(self, passages: [Size]) -> List<Size> {
  passages.filter(number => not @verdicts.has(number))
}

pub fn Audit.note_on(self, passage: Size) -> Str { @saved.note_on(@sightings[passage].subject) }

fn verdicts_of(saved: Review, sightings: [Sighting]) -> Verdicts {
  claim are_verdicts_of(result, saved, sightings)

  var verdicts = Verdicts()
  for number, seen in sightings {
    if saved.verdict_on(seen.subject) is some(verdict) { verdicts[number] = verdict }
  }

  verdicts
}

fn stale_in(saved: Review, sightings: [Sighting]) -> List<Subject> {
  claim are_stale(result, saved, sightings)

  present = Set.of(sightings.map(seen => seen.subject))
  saved.entries.keys().filter(about => not present.has(about))
}
