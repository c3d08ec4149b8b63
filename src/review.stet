// The verdicts that have been given, and the ways in which a reviewer changes them.
import bytes { Bytes }
import ./subject { Place, Sighting, Subject }

pub type Verdict = copied | cleared

// `place` is where the passage was when the verdict was given.
pub data Entry { verdict: Verdict, note: Text, place: Place }

pub data Review { entries: Map<Subject, Entry> = Map() }

pub Review is Bytes { is_saved = true }

// Each says only what the reviewer meant to change, since it's applied to a review that another
// viewer may have changed meanwhile.
pub type Change =
  | mark(Sighting, Verdict)
  | mark_unreviewed(List<Sighting>, Verdict)
  | set_note(Subject, Text)
  | remove(Subject)

// Whether the reviewer asked to change this subject's verdict or note, if it has a verdict.
pub spec fn Change.revises(self, about: Subject) -> Bool {
  match self {
    :mark(seen, _) => seen.subject == about
    :mark_unreviewed(_, _) => false
    :set_note(chosen, _) | :remove(chosen) => chosen == about
  }
}

pub spec fn Change.gives(self, about: Subject, given: Verdict) -> Bool {
  match self {
    :mark(seen, verdict) => verdict == given and seen.subject == about
    :mark_unreviewed(listed, verdict) => verdict == given
      and any seen in listed { seen.subject == about }
    :set_note(_, _) | :remove(_) => false
  }
}

pub fn Review.verdict_on(self, about: Subject) -> Verdict? { @entries.get(about)?.verdict }

pub fn Review.note_on(self, about: Subject) -> Str {
  if @entries.get(about) is some(entry) { entry.note } else { "" }
}

pub fn Review.apply(edit self, change: Change) {
  // No other verdict or note is lost or altered, and no verdict appears that wasn't given.
  claim every about, entry in old @entries { change.revises(about) or @entries.get(about) == entry }
  claim every about, entry in @entries {
    (old self).verdict_on(about) == entry.verdict or change.gives(about, entry.verdict)
  }

  claim match change {
    :mark(seen, verdict) => @verdict_on(seen.subject) == verdict
      and @note_on(seen.subject) == (old self).note_on(seen.subject)
    :mark_unreviewed(listed, _) => every seen in listed { @entries.has(seen.subject) }
    :set_note(about, note) => @verdict_on(about) == (old self).verdict_on(about)
      and (@note_on(about) == note or not @entries.has(about))
    :remove(about) => not @entries.has(about)
  }

  match change {
    :mark(seen, verdict) => {
      entry = Entry { verdict, note: @note_on(seen.subject), place: seen.place }
      @entries[seen.subject] = entry
    }
    :mark_unreviewed(listed, verdict) => for seen in listed {
      if not @entries.has(seen.subject) {
        @entries[seen.subject] = Entry { verdict, note: "", place: seen.place }
      }
    }
    :set_note(about, note) => if edit @entries.get(about) is some(entry) { entry.note = note }
    :remove(about) => _ = @entries.swap_remove(about)
  }
}
