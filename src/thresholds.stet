// The numbers that say what's worth showing. Sizes are in symbols.

pub type Positive = Int where 1 <= it <= 1 << 31, "has to be from 1 to 2,147,483,648"
pub type Gap = Int where 0 <= it <= 1 << 31, "has to be from 0 to 2,147,483,648"

// Any match is in two files, so fewer than three would make everything boilerplate.
pub type FileCount = Int where it >= 3, "has to be at least 3"

pub data Thresholds {
  // The shortest match that can be a link in a chain.
  min_match: Positive = 20,
  // What the matches of a chain have to add up to, for it to be shown.
  min_passage: Positive = 50,
  // The longest edit that a chain can cross.
  max_gap: Gap = 60,
  // Text that's in this many files is boilerplate.
  boilerplate_files: FileCount = 8,
  // Text that each side holds more often than this is crowded, and not every pair of its copies is
  // matched. Otherwise a table of zeros would take time by the square of its size.
  max_copies: Positive = 16,
} where min_match <= min_passage
