// Source text for the tests of several modules.
import ./audit { Audit }
import ./comparison { Comparison }
import ./corpus { Source }
import ./picture { Filter, Grid, Picture }
import ./review_file
import ./streak
import ./subject
import ./thresholds { Thresholds }
import ./wording

// This has 89 symbols.
pub const original = """
  int find_key(struct page *page, long key) \{
    int low = 0, high = page->count;
    while (low < high) \{
      int middle = low + (high - low) / 2;
      if (page->keys[middle] < key)
        low = middle + 1;
      else
        high = middle;
    }
    stats.searches += 1;
    return low < page->count ? low : -1;
  }
  """

pub fn renamed() -> Text {
  original.replace("find_key", "seek").replace("low", "lo").replace("middle", "mid")
}

// A line is added halfway down.
pub fn edited() -> Text {
  renamed().replace("    if (page", "    trace(mid);\n    if (page")
}

// This has 58 symbols.
pub const mix = """
  static int mix(int value, int seed) \{
      value ^= seed;
      value ^= value >> 16;
      value *= 0x85ebca6b;
      value ^= value >> 13;
      value *= 0xc2b2ae35;
      value ^= value >> 16;
      return value + seed * 31;
  }
  """

// This has 108 symbols: 21 of code, and 68 words in its comments.
pub const journal = """
  /* Opens the journal at the given path and replays every record that was
   * written since the last checkpoint, oldest first. If the tail of the journal
   * is torn, the torn record is dropped and the rest are kept. */
  int journal_open(const char *path);

  /* Appends one record and returns its sequence number. The record is not
   * durable until the journal has been flushed, so callers that need that
   * promise must flush before they answer. */
  long journal_append(int journal, const void *record);
  """

// This has 67 symbols.
pub const query = """
  SELECT c.name, SUM(o.total) AS spent
  FROM customers c
  LEFT JOIN orders o ON o.customer_id = c.id
  WHERE o.state = 'Paid' AND o.region IN (1, 2, 3)
  GROUP BY c.name
  HAVING SUM(o.total) > 100
  ORDER BY spent DESC;
  """

// Lines that match no others, unless they have the same `seed`. Each has 6 symbols.
pub fn filler(seed: Int, lines: Size) -> Text {
  List.filled_by(lines, line => "put({seed}, {line})\n").join("")
}

// Lines of a comment, each with `mark` and some words. They match no others, unless they have the
// same `seed`.
pub fn comment(seed: Int, lines: Size, words: Size, mark: Str = "//") -> Text {
  List
    .filled_by(lines, line => {
      "{mark} {List.filled_by(words, at => "w{seed}x{line}x{at}").join(" ")}\n"
    })
    .join("")
}

pub fn compare(
  ours: [(Str, Str)],
  theirs: [(Str, Str)],
  limits: Thresholds = Thresholds {},
) -> Comparison {
  Comparison.new(sources(ours), sources(theirs), limits)
}

fn sources(files: [(Str, Str)]) -> List<Source> {
  files.map(((name, text)) => Source { name, text })
}

// Opens the review in a file called audit, beside the sets.
pub fn audited(all: Comparison) -> Audit {
  review_file.create_if_missing("audit")
  (ours, theirs) = (all.ours.files.map(file => file.name), all.theirs.files.map(file => file.name))
  Audit.new("audit", review_file.read("audit"), subject.sightings(all, ours, theirs))
}

// Each passage, much as the plot lists it.
pub fn listed(all: Comparison) -> List<Text> {
  all.passages.map(passage => {
    bounds = streak.bounds(all, passage)
    (ours, theirs) =
      (wording.place(all.ours, bounds.ours), wording.place(all.theirs, bounds.theirs))
    "{passage.size} {wording.kind_of(all, passage)} {ours} {theirs}"
  })
}

// The lines of each side, as shared+boilerplate/all.
pub fn counted(all: Comparison) -> Text {
  whole = Picture.new(all, Grid { area: streak.whole_plot(all), columns: 1, rows: 1 }, Filter {})
  sides = [whole.ours, whole.theirs]
  sides.map(side => "{side.shared}+{side.boilerplate}/{side.marks.size}").join(" ")
}

// Each side has this many files that begin alike, and in the first of each a copy follows.
pub fn with_boilerplate(our_files: Size, their_files: Size) -> Comparison {
  Comparison.new(
    List.filled_by(our_files, number => headed("ours/{number}.c", number, renamed())),
    List.filled_by(their_files, number => headed("theirs/{number}.c", number, original)),
    Thresholds {},
  )
}

fn headed(name: Str, number: Size, body: Str) -> Source {
  Source { name, text: filler(7, 20) + if number == 0 { body } else { "" } }
}

// Two projects that share two passages, in different folders.
pub fn projects() -> Comparison {
  compare(
    [
      ("db/index/search.c", "{filler(1, 30)}{edited()}\n{filler(2, 30)}"),
      ("db/index/split.c", filler(3, 40)),
      ("db/log/write.c", filler(4, 50) + filler(5, 10)),
    ],
    [
      ("lib/btree/find.c", "{filler(6, 5)}{original}\n{filler(7, 20)}"),
      ("lib/btree/page.c", filler(8, 40)),
      ("lib/wal.c", filler(5, 10) + filler(9, 70)),
    ],
  )
}

// Each side has the lines `put(1, 1)` to `put(1, 100)`.
pub fn hundred_lines() -> Comparison {
  text = filler(1, 101).trim_prefix(filler(1, 1))
  compare([("a.c", text)], [("b.c", text)])
}
