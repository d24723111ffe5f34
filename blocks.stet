// Finds the blocks of a document, which are the only places where its sessions can be.

import ./lines
import ./margins
import ./program { Rules }
import ./tracker { Tracker }

pub data Block {
  // The first word after the opening fence, if there is one.
  label: Str?,
  // Its first line, which is the opening fence if there is one.
  line_number: Size,
}

// Whether the block may hold a session, given any list of the labels that do.
pub fn Block.is_read(self, labels: [Text]?) -> Bool {
  label = @label else return true
  listed = labels else return true
  listed.any(each => each == label)
}

// Whether the block holds the lines `all[start..end]`, and none after them.
pub spec fn Block.ends_with(self, all: [Str], start: Int, end: Int) -> Bool {
  if not (0 < @line_number <= start + 1 and start <= end and @line_number <= end <= all.size) {
    return false
  }

  line = text_at(all, @line_number - 1)
  if opening_fence(line) is some(fence) {
    return @label == fence.label
      and @line_number <= start
      and (every at in @line_number..end { not fence.is_closed_by(all[at]) })
      and (end == all.size or fence.is_closed_by(all[end]))
  }

  margin = lines.cut_indentation(line).0
  @label is none and not margin.is_empty() and is_indented_run(all, @line_number, end, margin)
}

// Whether `end` is just past the last line from `start` on that has the margin, where only lines
// with nothing but indentation may come between.
spec fn is_indented_run(all: [Str], start: Int, end: Int, margin: [u8]) -> Bool {
  0 <= start <= end <= all.size
    and (every at in start..end {
      lines.is_only_indentation(all[at]) or all[at].bytes.starts_with(margin)
    })
    and (end == start or not lines.is_only_indentation(all[end - 1]))
    and every next in end..all.size {
      lines.is_only_indentation(all[next])
        or not all[next].bytes.starts_with(margin)
        or any at in end..next { not lines.is_only_indentation(all[at]) }
    }
}

// Where a block lies among the document's lines.
pub data Extent {
  block: Block,
  // The indexes of its contents, which leave out the fences.
  start: Size,
  end: Size,
  // The index of the first line after it.
  next: Size,
  margin: Str,
}

// Returns the block that opens at this index, if one does. That line mustn't be inside another.
pub fn opened_at(all: [Str], at: Size, tracker: Tracker) -> Extent? {
  from all
  proved require at < all.size
  claim if result is some(extent) {
    at <= extent.start <= extent.end <= extent.next <= all.size
      and at < extent.next
      and margins.is_margin_of(extent.margin, all[extent.start..extent.end])
      and extent.block.ends_with(all, extent.start, extent.end)
  }

  line = text_at(all, at)
  if opening_fence(line) is some(fence) { return fenced(all, at, fence, tracker.programs) }

  (indentation, rest) = lines.cut_indentation(line)
  if indentation.is_empty() or not tracker.could_come_first(rest) { return none }
  indented(all, at, indentation)
}

// Returns a line without its ending, or a byte order mark that begins the document.
fn text_at(all: [Str], at: Size) -> Str {
  proved require at < all.size

  lines.without_ending(lines.without_byte_order_mark(all[at], is_first: at == 0))
}

fn indented(all: [Str], start: Size, margin: Str) -> Extent {
  proved require start < all.size
  claim is_indented_run(all, start + 1, result.end, margin)

  var end = start + 1
  for at in start + 1..all.size {
    if lines.is_only_indentation(all[at]) { continue }
    if not all[at].starts_with(margin) { break }
    end = at + 1
  }

  Extent { block: Block { label: none, line_number: start + 1 }, start, end, next: end, margin }
}

fn fenced(all: [Str], at: Size, fence: Fence, programs: [Rules]) -> Extent {
  from all, fence
  proved require at < all.size

  start = at + 1
  end = start + (all[start..].find_where(line => fence.is_closed_by(line)) else all.size - start)
  Extent {
    block: Block { label: fence.label, line_number: at + 1 },
    start,
    end,
    next: if end < all.size { end + 1 } else { end },
    margin: margins.margin_of(all[start..end], programs),
  }
}

// All that comes before the backticks counts as indentation.
type Fence { indentation: Size, backticks: Size, label: Str? }

const min_backticks = 3
const max_extra_indentation = 3

fn opening_fence(line: Str) -> Fence? {
  rest = after_list_markers(line)
  after = rest.trim_start_chars("`")
  backticks = rest.size - after.size
  if backticks < min_backticks or after.has('`') { return none }
  Fence { indentation: line.size - rest.size, backticks, label: after.words().first() }
}

// Returns the line without its indentation, and any list markers such as "- " and "1. ".
fn after_list_markers(line: Str) -> Str {
  var rest = lines.cut_indentation(line).1
  while list_marker_size(rest) is some(size) {
    decreases rest.size

    (spacing, item) = lines.cut_indentation(rest[size..])
    if spacing.is_empty() { break }
    rest = item
  }

  rest
}

fn list_marker_size(text: Str) -> Size? {
  if text.get(0) is some('-' | '+' | '*') { return 1 }

  digits = text.skip(0, ascii_set("0123456789"))
  if digits > 0 and text.get(digits) is some('.' | ')') { digits + 1 } else { none }
}

fn Fence.is_closed_by(self, line: Str) -> Bool {
  (indentation, rest) = lines.cut_indentation(line)
  run = rest.trim()
  indentation.size <= @indentation + max_extra_indentation
    and run.size >= @backticks
    and run.bytes.all(byte => byte == '`')
}
