// What a reviewer can rely on in any match, in terms of the files' own text and lines. The program
// works with numbered symbols, and never runs anything here.
import ./comparison { Comparison, Match, Passage }
import ./corpus { Corpus }
import ./renaming { Class }

// A symbol as it stands in its file.
spec data Word { text: [u8], class: Class }

spec fn word_at(side: Corpus, layer: Int, at: Int) -> Word {
  if side.layers.get(layer) is some(held) and held.tokens.get(at) is some(token) {
    Word { text: side.text_at(held, at), class: token.class }
  } else {
    Word { text: [], class: :fixed }
  }
}

// A word in a literal isn't the same as a name that's spelled like it, but a keyword is.
spec fn Word.is_same(self, other: Word) -> Bool {
  @text == other.text and (@class is :fixed) == (other.class is :fixed)
}

pub proof fn only_names_differ(all: Comparison, passage: Passage, found: Match, step: Size) {
  require all.passages.has(passage), passage.matches.has(found), step < found.size

  spec ours = word_at(all.ours, passage.our_layer, found.ours + step)
  spec theirs = word_at(all.theirs, passage.their_layer, found.theirs + step)
  claim ours.text.size > 0 and theirs.text.size > 0
  claim ours.is_same(theirs) or (found.is_renamed and ours.class is :name and theirs.class is :name)
}

pub proof fn a_renaming_is_one_to_one(
  all: Comparison,
  passage: Passage,
  found: Match,
  first: Size,
  second: Size,
) {
  require all.passages.has(passage), passage.matches.has(found)
  require first < found.size, second < found.size

  spec our_first = word_at(all.ours, passage.our_layer, found.ours + first)
  spec our_second = word_at(all.ours, passage.our_layer, found.ours + second)
  spec their_first = word_at(all.theirs, passage.their_layer, found.theirs + first)
  spec their_second = word_at(all.theirs, passage.their_layer, found.theirs + second)
  claim our_first.is_same(our_second) == their_first.is_same(their_second)
}

pub proof fn a_renamed_match_has_a_changed_word(all: Comparison, passage: Passage, found: Match) {
  require all.passages.has(passage), passage.matches.has(found), found.is_renamed

  claim any step in 0..found.size {
    word_at(all.ours, passage.our_layer, found.ours + step).text
      != word_at(all.theirs, passage.their_layer, found.theirs + step).text
  }
}

// A passage has one layer on each side, so all its matches are in the same two files.
pub proof fn a_match_stays_in_its_files(
  all: Comparison,
  passage: Passage,
  found: Match,
  step: Size,
) {
  require all.passages.has(passage), passage.matches.has(found), step < found.size

  claim is_only_in_own_file(all.ours, passage.our_layer, found.ours + step)
  claim is_only_in_own_file(all.theirs, passage.their_layer, found.theirs + step)
}

// The symbol's line on the axis belongs to its layer's file, and to no other.
spec fn is_only_in_own_file(side: Corpus, layer: Int, at: Int) -> Bool {
  held = side.layers.get(layer) else return false
  line = held.lines.get(at) else return false
  held.file < side.files.size and every number, file in side.files {
    (file.first_line <= line < file.first_line + file.line_count) == (number == held.file)
  }
}
