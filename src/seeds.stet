// Pairs up the windows that look alike, as the places from which the search grows its runs. There
// are five passes, and each finds some copies that the others would miss.
import ./boilerplate { Common }
import ./lens { Lens }
import ./thresholds { Thresholds }
import ./windows { Crowds, Place, Sets, Window }

// Our window at `at` is to be tried against every `step`th of `Pairs.partners[first..end]`.
pub data Seed { at: u32, size: u32, first: u32, end: u32, step: u32 }

pub type Pairs {
  // It has an item for each of our layers, whose seeds end up in the order of their places.
  pub readonly by_layer: List<List<Seed>>,
  pub readonly partners: List<Place> = [],
}

// The first are to be grown across any renaming, and the second only while nothing was changed.
// A verbatim layer has no names, so its seeds can all be among the first.
pub data Seeds { renamed: Pairs, unchanged: Pairs }

// Between them, these see each window of code or comments that may be a renamed copy.
const renaming_lenses = [Lens.in_shape, Lens.in_any_case, Lens.in_outline]

// It also adds to `common` what's common under any names, since the last pass meets those windows.
pub fn Seeds.find(sets: Sets, edit common: [Common], limits: Thresholds) -> Seeds {
  empty = Pairs { by_layer: List.filled(sets.ours.layers.size, List<Seed>()) }
  var seeds = Seeds { renamed: empty, unchanged: empty }
  seeds.add_long_copies(sets, limits)
  seeds.add_verbatim_copies(sets, limits)
  seeds.add_ruled_copies(sets, limits)
  seeds.add_whole_files(sets, limits)
  seeds.add_pieces_of_edited_copies(sets, edit common, limits)

  seeds.renamed.sort()
  seeds.unchanged.sort()
  seeds
}

// Code or comments that are a passage by themselves, so each window that has a partner gets a seed.
fn Seeds.add_long_copies(edit self, sets: Sets, limits: Thresholds) {
  size = limits.min_passage
  var crowds = Crowds.new(sets, size)
  for lens in renaming_lenses {
    sets.each_shared(lens, size, (here, there) => {
      @renamed.add(here, there, size, limits)
      if is_crowded(here, there, limits) { crowds.add(here, there) }
    })
  }

  // A partner from a crowd may have other names, or other keywords and so not match at all. So
  // those that were copied unchanged are paired among themselves as well.
  sets.each_unchanged(crowds, (here, there) => @unchanged.add(here, there, size, limits))
}

// Text that was copied unchanged with its comments, whatever its files are called.
fn Seeds.add_verbatim_copies(edit self, sets: Sets, limits: Thresholds) {
  size = limits.min_passage
  sets.each_shared(:verbatim, size, (here, there) => @renamed.add(here, there, size, limits))
}

// Copies that hold a ruled line. A window has to be stretched past it to be a passage by itself.
fn Seeds.add_ruled_copies(edit self, sets: Sets, limits: Thresholds) {
  for lens in renaming_lenses[..] + [Lens.verbatim] {
    sets.each_ruled(lens, limits.min_passage, (here, there) => {
      first = here[0].place
      size = sets.ours.layers[first.layer].ruling.size_for(first.at, limits.min_passage)
      @renamed.add(here, there, size, limits)
    })
  }
}

// Every part of a file may be in a crowd, and be paired with a near copy in place of its own.
fn Seeds.add_whole_files(edit self, sets: Sets, limits: Thresholds) {
  size = limits.min_passage
  sets.each_whole_file(size, (here, there) => @renamed.add(here, there, size, limits))
}

// A short window is only of use in a chain, and a crowded one says nothing about which chain.
fn Seeds.add_pieces_of_edited_copies(
  edit self,
  sets: Sets,
  edit common: [Common],
  limits: Thresholds,
) {
  size = limits.min_match
  var crowds = Crowds.new(sets, size)
  for lens in renaming_lenses {
    sets.each_shared(lens, size, (here, there) => {
      boilerplate.judge(edit common, lens, here, there, sets, limits)
      if is_crowded(here, there, limits) {
        crowds.add(here, there)
      } else {
        @renamed.add(here, there, size, limits)
      }
    })
  }

  // Its names may still tell it from the rest of its crowd.
  sets.each_unchanged(crowds, (here, there) => {
    if not is_crowded(here, there, limits) { @unchanged.add(here, there, size, limits) }
  })
}

fn is_crowded(ours: [Window], theirs: [Window], limits: Thresholds) -> Bool {
  min(ours.size, theirs.size) > limits.max_copies
}

// Pairs each of our windows with each of theirs. In a crowd it pairs them off in order instead,
// going round the smaller side as often as it takes for every window to have a partner.
fn Pairs.add(edit self, ours: [Window], theirs: [Window], size: Size, limits: Thresholds) {
  first = @partners.size
  for window in theirs { @partners.push(window.place) }
  for number, window in ours {
    (skipped, step) = if is_crowded(ours, theirs, limits) {
      (number % theirs.size, ours.size)
    } else {
      (0, 1)
    }

    @by_layer[window.place.layer].push(Seed {
      at: window.place.at,
      size: u32(size),
      first: u32(first + skipped),
      end: u32(@partners.size),
      step: u32(step),
    })
  }
}

// Seeds at one place stay in the order of their passes.
fn Pairs.sort(edit self) {
  @by_layer.parallel_each((_, edit of_layer) => of_layer.sort_by_int(seed => seed.at))
}
