// Finds the sessions in a document. Every line that isn't in one is prose.

import ./blocks { Block }
import ./lines { Line, PlainLine }
import ./program { Rules }
import ./tracker { Tracker }

// Prose has no margin, apart from any byte order mark on the first line.
pub type DocumentLine = prose(PlainLine) | session(Line)

// The document's first line is number 1.
pub fn DocumentLine.number(self) -> Size {
  match self {
    :prose(line) => line.number
    :session(line) => line.number
  }
}

pub fn DocumentLine.rebuild(self) -> Text {
  match self {
    :prose(line) => "{line.margin}{line.text}{line.ending}"
    :session(line) => line.rebuild()
  }
}

// A block's lines, from its first command to its end.
pub type Session { pub readonly block: Block, pub readonly lines: List<Line> }
  claim not @lines.is_empty()

pub fn Session.line_number(self) -> Size { @lines[0].number }

pub fn find_sessions(programs: [Rules], all: [Str], labels: [Text]?) -> List<Session> {
  from programs, all
  require not programs.is_empty()

  var sessions = List<Session>(), tracker = Tracker(programs), at = 0
  while at < all.size {
    extent = blocks.opened_at(all, at, tracker) else {
      at += 1
      continue
    }

    at = extent.next
    if not extent.block.is_read(labels) { continue }

    found = lines.read_block(edit tracker, all, extent.start, extent.end, extent.margin)
    if not found.is_empty() { sessions.push(Session { block: extent.block, lines: found }) }
  }

  sessions
}

// Returns all of the document's lines, with prose before, between and after the sessions.
pub fn among_prose(sessions: [Session], all: [Str]) -> List<DocumentLine> {
  var classed = List<DocumentLine>()
  for session in sessions {
    add_prose(edit classed, all[..session.line_number() - 1])
    for line in session.lines { classed.push(:session(line)) }
  }

  add_prose(edit classed, all)
  classed
}

// Adds those of the document's first lines that haven't been classed yet.
fn add_prose(edit classed: List<DocumentLine>, first_lines: [Str]) {
  from first_lines

  for at in classed.size..first_lines.size {
    classed.push(:prose(lines.cut_layout(first_lines[at], at + 1, "", is_first: at == 0)))
  }
}
