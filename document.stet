// Finds the sessions in a document. Every line that isn't in one is prose.

import ./blocks { Block }
import ./lines { Line, PlainLine }
import ./program { Rules }
import ./tracker { Tracker }

// Prose has no margin, apart from any byte order mark on the first line.
pub type DocumentLine = prose(PlainLine) | session(Line)

// The document's first line is number 1.
pub fn DocumentLine.number(self) -> Size {
  match self {
    :prose(line) => line.number
    :session(line) => line.number
  }
}

pub fn DocumentLine.rebuild(self) -> Text {
  match self {
    :prose(line) => "{line.margin}{line.text}{line.ending}"
    :session(line) => line.rebuild()
  }
}

// A block's lines, from its first command to its end.
pub type Session { pub readonly block: Block, pub readonly lines: List<Line> }
  claim not @lines.is_empty() and @lines[0].kind is :command
  claim lines.continuations_follow_commands(@lines)

pub fn Session.line_number(self) -> Size { @lines[0].number }

pub spec fn lines_in(sessions: [Session]) -> List<Line> {
  sessions.flat_map(session => session.lines)
}

// Whether the sessions are runs of the first `end` lines, in order, and share none.
spec fn lie_within(sessions: [Session], all: [Str], end: Int) -> Bool {
  (every session in sessions {
    session.end() <= end and lines.are_just_before(session.lines, all, session.end())
  }) and every at in 1..sessions.size { sessions[at - 1].end() < sessions[at].line_number() }
}

// The number of its last line.
spec fn Session.end(self) -> Int { @line_number() + @lines.size - 1 }

pub fn find_sessions(programs: [Rules], all: [Str], labels: [Text]?) -> List<Session> {
  from programs, all
  require not programs.is_empty()
  proved require program.have_own_names(programs)
  claim lie_within(result, all, all.size)

  var sessions = List<Session>(), tracker = Tracker(programs), at = 0
  while at < all.size {
    invariant at <= all.size and lie_within(sessions, all, at)
    invariant tracker.programs == programs and lines.opened_only_by(tracker, lines_in(sessions))

    extent = blocks.opened_at(all, at, tracker) else {
      at += 1
      continue
    }

    at = extent.next
    if not extent.block.is_read(labels) { continue }

    found = lines.read_block(
      edit tracker,
      all,
      extent.start,
      extent.end,
      extent.margin,
      proof_only(lines_in(sessions)),
    )
    if not found.is_empty() { sessions.push(Session { block: extent.block, lines: found }) }
  }

  sessions
}

// Returns all of the document's lines, with prose before, between and after the sessions.
pub fn among_prose(sessions: [Session], all: [Str]) -> List<DocumentLine> {
  proved require lie_within(sessions, all, all.size)

  var classed = List<DocumentLine>()
  for session in sessions {
    add_prose(edit classed, all[..session.line_number() - 1])
    for line in session.lines { classed.push(:session(line)) }
  }

  add_prose(edit classed, all)
  classed
}

// Adds those of the document's first lines that haven't been classed yet.
fn add_prose(edit classed: List<DocumentLine>, first_lines: [Str]) {
  from first_lines

  for at in classed.size..first_lines.size {
    classed.push(:prose(lines.cut_layout(first_lines[at], at + 1, "", is_first: at == 0)))
  }
}
