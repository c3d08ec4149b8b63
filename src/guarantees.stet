// What a reviewer can rely on in any match, in terms of the files' own text and lines. The program
// works with numbered symbols, and never runs anything here.
import ./chain
import ./comparison { Comparison, Match, Passage }
import ./corpus { Corpus }
import ./language
import ./renaming { Class }
import ./search { Run }
import ./span { Side }
import ./thresholds { Thresholds }

// A symbol as it stands in its file.
spec data Word { text: [u8], class: Class }

spec fn word_at(side: Corpus, layer: Int, at: Int) -> Word {
  if side.layers.get(layer) is some(held) and held.tokens.get(at) is some(token) {
    Word { text: side.text_at(held, at, false), class: token.class }
  } else {
    Word { text: [], class: :fixed }
  }
}

// Whether both sides are code in a language whose keywords can have any case, which is SQL.
spec fn is_sql(all: Comparison, passage: Passage) -> Bool {
  is_sql_code(all.ours, passage.our_layer) and is_sql_code(all.theirs, passage.their_layer)
}

spec fn is_sql_code(side: Corpus, layer: Int) -> Bool {
  held = side.layers.get(layer) else return false
  file = side.files.get(held.file) else return false
  held.kind is :code and language.of_file(file.name).ignores_keyword_case
}

spec fn Word.spelling(self, in_sql: Bool) -> [u8] {
  if in_sql and @class is :keyword { corpus.lower_case(@text) } else { @text }
}

// A word in a literal isn't the same as a name that's spelled like it, but a keyword is.
spec fn Word.is_same(self, other: Word, in_sql: Bool) -> Bool {
  @spelling(in_sql) == other.spelling(in_sql) and (@class is :fixed) == (other.class is :fixed)
}

pub proof fn only_names_differ(all: Comparison, passage: Passage, found: Match, step: Size) {
  require all.passages.has(passage), passage.matches.has(found), step < found.size

  spec ours = word_at(all.ours, passage.our_layer, found.ours + step)
  spec theirs = word_at(all.theirs, passage.their_layer, found.theirs + step)
  claim ours.text.size > 0 and theirs.text.size > 0
  claim ours.is_same(theirs, is_sql(all, passage))
    or (found.is_renamed and ours.class is :name and theirs.class is :name)
}

pub proof fn an_identical_match_has_the_same_letters(
  all: Comparison,
  passage: Passage,
  found: Match,
  step: Size,
) {
  require all.passages.has(passage), passage.matches.has(found), step < found.size
  require passage.kind() is :identical or not found.is_renamed

  claim word_at(all.ours, passage.our_layer, found.ours + step).text
    == word_at(all.theirs, passage.their_layer, found.theirs + step).text
}

pub proof fn a_renaming_is_one_to_one(
  all: Comparison,
  passage: Passage,
  found: Match,
  first: Size,
  second: Size,
) {
  require all.passages.has(passage), passage.matches.has(found)
  require first < found.size, second < found.size

  spec our_first = word_at(all.ours, passage.our_layer, found.ours + first)
  spec our_second = word_at(all.ours, passage.our_layer, found.ours + second)
  spec their_first = word_at(all.theirs, passage.their_layer, found.theirs + first)
  spec their_second = word_at(all.theirs, passage.their_layer, found.theirs + second)
  spec in_sql = is_sql(all, passage)
  claim our_first.is_same(our_second, in_sql) == their_first.is_same(their_second, in_sql)

  same_words_have_one_identity(
    all.ours,
    passage.our_layer,
    found.ours + first,
    found.ours + second,
    in_sql,
  )
  same_words_have_one_identity(
    all.theirs,
    passage.their_layer,
    found.theirs + first,
    found.theirs + second,
    in_sql,
  )
}

proof fn same_words_have_one_identity(
  side: Corpus,
  layer: Int,
  first: Int,
  second: Int,
  in_sql: Bool,
) {
  require corpus.are_numbered_alike(side, side), 0 <= layer < side.layers.size
  require 0 <= first < side.layers[layer].symbols.size,
    0 <= second < side.layers[layer].symbols.size
  require not in_sql or is_sql_code(side, layer)

  spec symbols = side.layers[layer].compared(in_sql)
  claim word_at(side, layer, first).is_same(word_at(side, layer, second), in_sql)
    == (symbols[first] / 2 == symbols[second] / 2)
}

pub proof fn a_renamed_match_has_a_changed_word(all: Comparison, passage: Passage, found: Match) {
  require all.passages.has(passage), passage.matches.has(found), found.is_renamed

  claim any step in 0..found.size {
    word_at(all.ours, passage.our_layer, found.ours + step).text
      != word_at(all.theirs, passage.their_layer, found.theirs + step).text
  }
}

// A passage has one layer on each side, so all its matches are in the same two files.
pub proof fn a_match_stays_in_its_files(
  all: Comparison,
  passage: Passage,
  found: Match,
  step: Size,
) {
  require all.passages.has(passage), passage.matches.has(found), step < found.size

  claim is_only_in_own_file(all.ours, passage.our_layer, found.ours + step)
  claim is_only_in_own_file(all.theirs, passage.their_layer, found.theirs + step)
}

// The symbol's line on the axis belongs to its layer's file, and to no other.
spec fn is_only_in_own_file(side: Corpus, layer: Int, at: Int) -> Bool {
  held = side.layers.get(layer) else return false
  line = held.lines.get(at) else return false
  held.file < side.files.size and every number, file in side.files {
    (file.first_line <= line < file.first_line + file.line_count) == (number == held.file)
  }
}

// However its matches overlap, a passage never counts more symbols than they hold on either side.
pub proof fn no_symbol_counts_twice(all: Comparison, passage: Passage, side: Side) {
  require all.passages.has(passage)

  spec runs = passage.runs()
  claim runs.last() is some(last) and passage.size <= held_before(runs, side, end_of(last, side))

  first_runs_count_once(runs, passage.size, all.limits, side, runs.size)
}

spec fn start_of(run: Run, side: Side) -> Int {
  if side is :ours { run.ours } else { run.theirs }
}

spec fn end_of(run: Run, side: Side) -> Int { start_of(run, side) + run.size }

// How many of the symbols before `end` are in at least one of the runs.
spec fn held_before(runs: [Run], side: Side, end: Int) -> Int {
  claim result >= 0

  if end <= 0 { return 0 }
  is_held = any run in runs { start_of(run, side) < end <= end_of(run, side) }
  held_before(runs, side, end - 1) + Int(is_held)
}

proof fn first_runs_count_once(runs: [Run], size: Int, limits: Thresholds, side: Side, count: Int) {
  require chain.is_chain(runs, size, limits), 0 < count <= runs.size

  claim chain.size_of(runs[..count]) <= held_before(runs, side, end_of(runs[count - 1], side))

  last = runs[count - 1]
  if count > 1 { first_runs_count_once(runs, size, limits, side, count - 1) }
  start = if count > 1 { end_of(runs[count - 2], side) } else { 0 }
  a_run_is_held(runs, side, last, start, end_of(last, side))
}

proof fn a_run_is_held(runs: [Run], side: Side, run: Run, start: Int, end: Int) {
  require runs.has(run), 0 <= start <= end <= end_of(run, side)

  claim held_before(runs, side, end) - held_before(runs, side, start)
    >= max(0, end - max(start, start_of(run, side)))

  if start < end { a_run_is_held(runs, side, run, start, end - 1) }
}
