// What the tests that draw whole sets of files have in common.
import random { Rng }
import ./comparison { Comparison }
import ./corpus { Source }
import ./thresholds { Thresholds }

pub const small = Thresholds { min_match: 4, min_passage: 8, max_gap: 3 }

// With these, every pair of copies is drawn.
pub const uncrowded = Thresholds { ..small, max_copies: 1000 }

pub fn one_of(edit rng: Rng, choices: [Str]) -> Text { choices[rng.below(choices.size)] }

// The words and marks of a text, found without the lexer. Only its blanks may be beyond ASCII.
pub fn symbols_of(text: Str) -> List<Text> {
  var found = List<Text>(), is_in_word = false
  for char in text.chars {
    is_word = char is 'a'..='z' | 'A'..='Z' | '0'..='9' | '_'
    if is_word and is_in_word {
      found[found.size - 1].push_char(char)
    } else if not char.is_space() {
      found.push("{char}")
    }

    is_in_word = is_word
  }

  found
}

// Ten or more of the same mark in a row count as one symbol.
pub fn length_of(symbols: [Text]) -> Int {
  symbols.chunks_by(symbol => symbol[..]).sum(row => {
    is_mark = not row[0][0].is_letter() and not row[0][0].is_digit()
    if is_mark and row.size >= 10 { 1 } else { row.size }
  })
}

// One of `symbols_of` a file's text.
pub data Spot { file: Size, at: Size }

pub fn Spot.after(self, steps: Size) -> Spot { Spot { file: @file, at: @at + steps } }

// Each of our symbols that some match holds, with the one of theirs that it's matched to.
pub fn matched_pairs(all: Comparison) -> Set<(Spot, Spot)> {
  var pairs = Set<(Spot, Spot)>()
  for passage in all.passages {
    ours = all.ours.layers[passage.our_layer]
    theirs = all.theirs.layers[passage.their_layer]
    for found in passage.matches {
      for step in 0..found.size {
        here = Spot { file: ours.file, at: ours.positions[found.ours + step] }
        pairs.add((here, Spot { file: theirs.file, at: theirs.positions[found.theirs + step] }))
      }
    }
  }

  pairs
}

const phrase_pieces = ["a", "b", "if", "for", "0", "1", "2", "3", ";", "\n"]

// Two sets of files that are made of the same few phrases, as code and in comments. So matches
// overlap, lie in every layer, and are often partly boilerplate.
pub fn patchwork(edit rng: Rng) -> Comparison {
  phrases = List.filled_by(4, _ => {
    List.filled_by(rng.between(8, 18), _ => one_of(edit rng, phrase_pieces)).join(" ")
  })

  ours = patchwork_files(edit rng, phrases)
  theirs = patchwork_files(edit rng, phrases)
  Comparison.new(ours, theirs, Thresholds { ..small, boilerplate_files: 4 })
}

fn patchwork_files(edit rng: Rng, phrases: [Text]) -> List<Source> {
  List.filled_by(rng.between(2, 3), number => {
    parts = List.filled_by(rng.between(2, 7), _ => {
      phrase = phrases[rng.below(phrases.size)].replace("b", one_of(edit rng, ["b", "b", "c"]))
      one_of(edit rng, ["@ ", "@\n", "/* @ */ ", "/* @ */ "]).replace("@", phrase)
    })

    Source { name: "{number}.{one_of(edit rng, ["c", "c", "c", "txt"])}", text: parts.join("") }
  })
}
