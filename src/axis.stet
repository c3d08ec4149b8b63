// The folders, files and lines along one axis of the plot.
import ./corpus { Corpus, File }
import ./span { Span }

pub data Region { label: Text, lines: Span }

// With more files than this in view, they're grouped by folder.
const max_loose_files = 6

pub fn file_at(side: Corpus, line: Size) -> read File {
  claim every file in side.files {
    if file.first_line <= line < file.first_line + file.line_count { result == file }
  }

  side.files[index_at(side, line)]
}

fn index_at(side: Corpus, line: Size) -> Size {
  side.files.partition_point(file => file.first_line + file.line_count <= line)
}

fn files_in(side: Corpus, lines: Span) -> [File] {
  side.files[index_at(side, lines.start)..index_at(side, lines.end - 1) + 1]
}

fn lines_of(files: [File]) -> Span {
  last = files[files.size - 1]
  Span { start: files[0].first_line, end: last.first_line + last.line_count }
}

// The name of the one file that these lines are in, or else of the innermost folder, with its
// slash. That's empty if they have no folder in common.
pub fn title(side: Corpus, lines: Span) -> Text {
  files = files_in(side, lines)
  (first, last) = (files[0].name, files[files.size - 1].name)
  if files.size == 1 { return first }
  common = first.bytes.common_prefix(last.bytes)
  if common.find_last('/') is some(slash) { first[..slash + 1] } else { "" }
}

// Divides the lines into folders or files. One file is divided into about `count` parts, which
// begin at round line numbers.
pub fn regions(side: Corpus, lines: Span, count: Size) -> List<Region> {
  files = files_in(side, lines)
  if files.size == 1 { return numbered(files[0], lines, count) }

  skipped = title(side, lines).size
  is_grouped = files.size > max_loose_files
  groups = files.chunks_by(file => entry_name(file.name[skipped..], is_grouped))
  groups.map(group => {
    Region { label: entry_name(group[0].name[skipped..], is_grouped), lines: lines_of(group) }
  })
}

fn entry_name(path: Str, is_grouped: Bool) -> Str {
  // The slash that begins an absolute path doesn't end a folder's name.
  if is_grouped and path.bytes[1..].find('/') is some(slash) { path[..slash + 2] } else { path }
}

fn numbered(file: File, lines: Span, count: Size) -> List<Region> {
  step = round_step(lines.size().ceil_div(max(count, 1)))
  var found = List<Region>(), start = lines.start
  while start < lines.end {
    number = start - file.first_line + 1
    end = min(lines.end, start + step - number % step)
    found.push(Region { label: "{number}", lines: Span { start, end } })
    start = end
  }

  found
}

// The first of 1, 2, 5, 10, 20, 50 and so on that's large enough.
fn round_step(least: Size) -> Size {
  var power = 1
  while 5 * power < least { power *= 10 }
  if least <= power { power } else if least <= 2 * power { 2 * power } else { 5 * power }
}

// The whole axis, each folder around this line from the outermost in, and then its file. A folder
// that has the same lines as the one around it is left out.
pub fn enclosing(side: Corpus, line: Size) -> List<Span> {
  at = index_at(side, line)
  name = side.files[at].name
  var spans: List<Span> = [lines_of(side.files)]
  for slash, byte in name.bytes {
    if byte != '/' { continue }
    folder = name[..slash + 1]
    first = side.files[..at].partition_point(file => not file.name.starts_with(folder))
    end = at + side.files[at..].partition_point(file => file.name.starts_with(folder))
    spans.push(lines_of(side.files[first..end]))
  }

  spans.push(lines_of(side.files[at..at + 1]))
  spans.dedup()
  spans
}
