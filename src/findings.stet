// Sorts the passages by their verdicts, and counts the lines that were copied.
import ./audit { Verdicts }
import ./comparison { Comparison, Match, Passage }
import ./span { Point, Side }
import ./streak { Hit }
import ./tally { Tally }

// Each has some passages' numbers.
pub data Groups { copied: List<Size> = [], cleared: List<Size> = [], unreviewed: List<Size> = [] }

pub fn grouped(passage_count: Size, verdicts: Verdicts) -> Groups {
  claim result.copied
    == range_list(0, passage_count).filter(at => verdicts.get(at) is some(:copied))
  claim result.cleared
    == range_list(0, passage_count).filter(at => verdicts.get(at) is some(:cleared))
  claim result.unreviewed == range_list(0, passage_count).filter(at => not verdicts.has(at))

  // No passage is left out or listed twice.
  claim every number in 0..passage_count {
    (result.copied + result.cleared + result.unreviewed).count(each => each == number) == 1
  }

  var groups = Groups {}
  for number in 0..passage_count {
    match verdicts.get(number) {
      some(:copied) => groups.copied.push(number)
      some(:cleared) => groups.cleared.push(number)
      none => groups.unreviewed.push(number)
    }
  }

  groups
}

// Marks as shared each line of one side that holds a matched symbol of these passages.
pub fn lines_of(all: Comparison, passages: [Passage], side: Side) -> Tally {
  claim result.marks.size == if side is :ours { all.ours.line_count } else { all.theirs.line_count }
  claim every line, mark in result.marks {
    (mark is :shared) == any passage in passages { is_in_passage(side, line, all, passage) }
  }

  var tally = Tally.new(if side is :ours { all.ours.line_count } else { all.theirs.line_count })
  for number, passage in passages {
    invariant every line, mark in tally.marks {
      (mark is :shared) == any each in passages[..number] { is_in_passage(side, line, all, each) }
    }

    add_passage(edit tally, side, all, passage)
  }

  tally
}

spec fn is_in_passage(side: Side, line: Int, all: Comparison, passage: Passage) -> Bool {
  any found in passage.matches { is_in_match(side, line, all, passage, found) }
}

spec fn is_in_match(
  side: Side,
  line: Int,
  all: Comparison,
  passage: Passage,
  found: Match,
) -> Bool {
  any step in 0..found.size {
    is_at(side, line, streak.hit_at(all, passage, found, step).point)
  }
}

spec fn is_at(side: Side, line: Int, point: Point) -> Bool {
  line == if side is :ours { point.ours } else { point.theirs }
}

fn add_passage(edit tally: Tally, side: Side, all: Comparison, passage: Passage) {
  claim tally.marks.size == old tally.marks.size
  claim every line, mark in tally.marks {
    (mark is :shared)
      == ((old tally.marks)[line] is :shared or is_in_passage(side, line, all, passage))
  }

  for done, found in passage.matches {
    invariant every line, mark in tally.marks {
      (mark is :shared)
        == ((old tally.marks)[line] is :shared
          or any each in passage.matches[..done] { is_in_match(side, line, all, passage, each) })
    }

    add_hits(edit tally, side, streak.hits(all, passage, found))
  }
}

fn add_hits(edit tally: Tally, side: Side, hits: [Hit]) {
  claim tally.marks.size == old tally.marks.size
  claim every line, mark in tally.marks {
    (mark is :shared)
      == ((old tally.marks)[line] is :shared or any hit in hits { is_at(side, line, hit.point) })
  }

  // Boilerplate counts like any other text.
  for hit in hits {
    tally.add(if side is :ours { hit.point.ours } else { hit.point.theirs }, false)
  }
}
