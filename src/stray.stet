// Finds the opening marks that are never closed. Each was probably misread, and would hide the rest
// of its file. They're all found at once, since looking ahead from each would take time by the
// square of their number.
import bitset { BitSet }
import ./enclosure { Body, Enclosure, Tag, escape_size, max_tag_size }

// Returns where the text has this enclosure's opening mark with nothing to close it.
pub fn marks_in(text: Str, found: Enclosure, body: Body) -> BitSet {
  if body.tag is some(tag) {
    tagged(text, found, body, tag)
  } else {
    untagged(text, found.open, body)
  }
}

fn untagged(text: [u8], open: Str, body: Body) -> BitSet {
  var begins_mark = [false; 256]
  for mark in [open, body.close[..], body.nested else "", `\`] {
    if mark.get(0) is some(first) { begins_mark[first] = true }
  }

  // How many open enclosures would be closed by reading on from each byte.
  var closes = List.filled(text.size + 1, u32(0)), strays = BitSet.new()
  for at in reverse 0..text.size {
    if not begins_mark[text[at]] {
      closes[at] = closes[at + 1]
      continue
    }

    rest = text[at..]
    closes[at] = if rest.starts_with(body.close) {
      closes[at + body.close.size] + 1
    } else if body.nested is some(mark) and rest.starts_with(mark) {
      max(closes[at + mark.size], 1) - 1
    } else {
      closes[min(at + if body.has_escapes { escape_size(rest) } else { 1 }, text.size)]
    }

    if rest.starts_with(open) and closes[at + open.size] == 0 { strays.add(at) }
  }

  strays
}

// These neither nest nor have escapes, but each tag has its own closing mark.
fn tagged(text: Str, found: Enclosure, body: Body, tag: Tag) -> BitSet {
  (head, some(tail)) = body.close.cut_text("TAG") else panic("the closing mark repeats the tag")
  var last_closing = Map<Text, Size>(), strays = BitSet.new()
  for at in 0..text.size {
    rest = text.bytes[at..].strip_prefix(head) else continue
    for size in 0..=rest.first_items(max_tag_size).skip(0, tag.bytes) {
      if rest[size..].starts_with(tail) {
        last_closing[text[at..][..head.size + size + tail.size]] = at
      }
    }
  }

  for at in 0..text.size {
    size = found.opening_size(text.bytes[at..]) else continue
    closing = last_closing.get(body.closing_for(text[at + found.open.size..at + size]))
    if not (closing is some(start) and start >= at + size) { strays.add(at) }
  }

  strays
}
