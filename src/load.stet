// Reads a set of files. Whatever can't be compared is listed with its reason, since a file that
// vanished without a word would look like one that had been cleared.
import io
import ./corpus { Source }
import ./io_errors
import ./subject

pub data LeftOut { name: Text, reason: Text }

pub data Loaded {
  sources: List<Source> = [],
  left_out: List<LeftOut> = [],
  // If there's a review, each source's path from its folder, by the source's name.
  paths: Map<Text, Text> = Map(),
}

// Where the review's file is, however it was spelled.
pub type ReviewSite { real_path: Text, stat: io.Stat }

pub fn ReviewSite.of(path: Path) -> ReviewSite {
  stat = io.stat(path) else fail io.error(path, :missing)
  ReviewSite { real_path: io.real_path(path), stat }
}

// Places in a file are kept in 31 bits, and decoding can double its size.
const max_file_bytes = 1 << 30

const history_folders = [".git", ".hg", ".svn"]

type Loader {
  review: ReviewSite?,
  loaded: Loaded = Loaded {},
  names: Map<(Int, Int), Text> = Map(),
}

// Each root is a file or a folder. It fails if a root itself can't be read.
pub fn read_set(roots: [Path], review: ReviewSite? = none) -> Loaded {
  var loader = Loader { review }
  for root in roots {
    stat = io.stat(root) else fail io.error(root, :missing)
    name = root.display()
    match stat.kind {
      :folder => loader.add_folder(root, name.trim_end_chars("/"))
      :file => loader.add_file(root, name, stat)
      else => fail io.error(root, :not_file)
    }
  }

  loader.loaded
}

fn is_history(path: Str) -> Bool { history_folders.any(name => "/{path}".ends_with("/{name}")) }

fn Loader.add_folder(edit self, root: Path, root_name: Str) {
  entries = io.walk(
    root,
    enter: below => not is_history(below),
    on_failure: (below, e) => @leave_out("{root_name}/{below}", io_errors.reason_for(e)),
  )

  for entry in entries {
    name = "{root_name}/{entry.name}"
    match entry.stat.kind {
      :file => @add_file(entry.path, name, entry.stat) catch e {
        @leave_out(name, io_errors.reason_for(e))
      }
      :folder => if is_history(entry.name) { @leave_out(name, "version history") }
      :link => @leave_out(name, "a link")
      else => @leave_out(name, "not a regular file")
    }
  }
}

fn Loader.add_file(edit self, path: Path, name: Str, stat: io.Stat) {
  var from_review: Text? = none
  if @review is some(site) {
    // Another viewer's save changes the file's identity, and a hard link has a path of its own.
    real_path = io.real_path(path)
    if real_path == site.real_path or stat.is_same_file(site.stat) {
      return @leave_out(name, "the review")
    }

    from_review = subject.path_from(site.real_path, real_path)
  }

  // If roots overlap, a file's lines would otherwise be counted twice.
  identity = (stat.device, stat.inode)
  if @names.get(identity) is some(first) {
    @loaded.offer_path(first, from_review)
    return @leave_out(name, "already read as {first}")
  }

  text = decode(io.read(path, max_bytes: max_file_bytes)) else return @leave_out(name, "binary")
  @names[identity] = name
  @loaded.offer_path(name, from_review)
  @loaded.sources.push(Source { name, text })
}

// A file with several paths keeps the least, so that the order of the operands doesn't matter.
fn Loaded.offer_path(edit self, name: Str, offered: Text?) {
  path = offered else return
  edit kept = @paths.get_or_insert(name, path)
  if path < kept { kept = path }
}

fn Loader.leave_out(edit self, name: Str, reason: Str) {
  @loaded.left_out.push(LeftOut { name, reason })
}

// Returns none for a binary file. A passage has to read the same in any file that it's copied to,
// so only a byte-order mark decides anything for the whole of one.
fn decode(bytes: [u8]) -> Text? {
  text = match bytes {
    [0xff, 0xfe, ..] => from_utf16(bytes[2..], 0)
    [0xfe, 0xff, ..] => from_utf16(bytes[2..], 1)
    [0xef, 0xbb, 0xbf, ..] => from_bytes(bytes[3..])
    else => from_bytes(bytes)
  }

  if text.has('\0') { return none }
  if text.has('\r') { with_line_feeds(text) } else { text }
}

// A CR ends a line by itself, unless it's a part of an ending that has an LF.
fn with_line_feeds(text: Str) -> Text {
  var fed = Text(), rest = text
  while rest.cut('\n') is (line, some(after)) {
    body = line.trim_end_chars("\r")
    fed.add("{body.replace("\r", "\n")}{line[body.size..]}\n")
    rest = after
  }

  fed + rest.replace("\r", "\n")
}

// `low` is the place of the low byte in each pair.
fn from_utf16(bytes: [u8], low: Size) -> Text {
  units =
    List.filled_by(bytes.size / 2, at => u16(bytes[2 * at + 1 - low]) * 256 + bytes[2 * at + low])
  Text.from_utf16(units)
}

// A byte that isn't UTF-8 is read as Latin-1, which keeps such bytes different, whatever the real
// encoding is.
fn from_bytes(bytes: [u8]) -> Text {
  if bytes.utf8() is some(text) { return text }
  var mixed = Text(), at = 0
  while at < bytes.size {
    (char, size) = bytes.decode_char(at) else (Char(bytes[at]), 1)
    mixed.push_char(char)
    at += size
  }

  mixed
}
