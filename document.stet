// Finds the sessions in a document. Every line that isn't in one is prose.

import ./blocks { Block }
import ./classes
import ./lines { Line, PlainLine }
import ./program { Rules }
import ./reader
import ./tracker { Tracker }

// Prose has no margin, apart from any byte order mark on the first line.
pub type DocumentLine = prose(PlainLine) | session(Line)

// The document's first line is number 1.
pub fn DocumentLine.number(self) -> Size {
  match self {
    :prose(line) => line.number
    :session(line) => line.number
  }
}

pub fn DocumentLine.rebuild(self) -> Text {
  claim result == @pasted()

  match self {
    :prose(line) => "{line.margin}{line.text}{line.ending}"
    :session(line) => line.rebuild()
  }
}

pub spec fn DocumentLine.pasted(self) -> List<u8> {
  match self {
    :prose(line) => line.margin.bytes + line.text + line.ending
    :session(line) => line.pasted()
  }
}

pub spec fn DocumentLine.in_session(self) -> Line? {
  if self is :session(line) { line } else { none }
}

// Whether each line of the text is exactly one of these, in order.
pub spec fn are_lines_of(classed: [DocumentLine], text: [u8]) -> Bool {
  classed.flat_map(line => line.pasted()) == text
    and (every at, line in classed { line.number() == at + 1 and lines.is_one_line(line.pasted()) })
    and every at in 1..classed.size { classed[at - 1].pasted().last() == '\n' }
}

// Whether these are the document's first lines, with their numbers.
spec fn are_first_of(classed: [DocumentLine], all: [Str]) -> Bool {
  classed.size <= all.size
    and classed.flat_map(line => line.pasted()) == all[..classed.size].flat_map(line => line.bytes)
    and every at, line in classed { line.number() == at + 1 and line.pasted() == all[at] }
}

// A block's lines, from its first command to its end.
pub type Session { pub readonly block: Block, pub readonly lines: List<Line> }
  claim not @lines.is_empty() and @lines[0].kind is :command
  claim lines.continuations_follow_commands(@lines) and lines.only_layout_is_set_aside(@lines)

pub fn Session.line_number(self) -> Size { @lines[0].number }

pub spec fn lines_in(sessions: [Session]) -> List<Line> {
  sessions.flat_map(session => session.lines)
}

// Whether the sessions are runs of the first `end` lines, in order, and share none.
spec fn lie_within(sessions: [Session], all: [Str], end: Int) -> Bool {
  (every session in sessions {
    session.end() <= end and reader.are_just_before(session.lines, all, session.end())
  }) and every at in 1..sessions.size { sessions[at - 1].end() < sessions[at].line_number() }
}

// The number of its last line.
spec fn Session.end(self) -> Int { @line_number() + @lines.size - 1 }

// Whether it's the last lines of its block, which has no label or one that the caller allows.
pub spec fn Session.is_in_block(self, all: [Str], labels: [Text]?) -> Bool {
  @block.ends_with(all, @line_number() - 1, @end())
    and if @block.label is some(label) and labels is some(listed) {
      any each in listed { each == label }
    }
}

pub spec fn follow_the_rules(sessions: [Session], programs: [Rules]) -> Bool {
  every at, session in sessions {
    classes.block_follows_the_rules(session.lines, lines_in(sessions[..at]), programs)
  }
}

pub fn find_sessions(programs: [Rules], all: [Str], labels: [Text]?) -> List<Session> {
  from programs, all
  require not programs.is_empty()
  proved require program.have_own_names(programs)
  claim lie_within(result, all, all.size) and follow_the_rules(result, programs)
  claim every session in result { session.is_in_block(all, labels) }
  claim every line in lines_in(result) { reader.is_cut_right(line, programs) }

  var sessions = List<Session>(), tracker = Tracker(programs), at = 0
  while at < all.size {
    invariant at <= all.size and lie_within(sessions, all, at)
    invariant tracker.programs == programs and reader.opened_only_by(tracker, lines_in(sessions))

    extent = blocks.opened_at(all, at, tracker) else {
      at += 1
      continue
    }

    at = extent.next
    if not extent.block.is_read(labels) { continue }

    found = reader.read_block(
      edit tracker,
      all,
      extent.start,
      extent.end,
      extent.margin,
      proof_only(lines_in(sessions)),
    )
    if not found.is_empty() { sessions.push(Session { block: extent.block, lines: found }) }
  }

  sessions
}

// Returns all of the document's lines, with prose before, between and after the sessions.
pub fn among_prose(sessions: [Session], all: [Str]) -> List<DocumentLine> {
  proved require lie_within(sessions, all, all.size)
  claim result.size == all.size and are_first_of(result, all)
  claim result.filter_map(line => line.in_session()) == lines_in(sessions)

  var classed = List<DocumentLine>()
  for at, session in sessions {
    add_prose(edit classed, all, session.line_number() - 1)
    for done, line in session.lines {
      invariant are_first_of(classed, all) and classed.size == session.line_number() - 1 + done
      invariant classed.filter_map(each => each.in_session())
        == lines_in(sessions[..at]) + session.lines[..done]

      classed.push(:session(line))
    }
  }

  add_prose(edit classed, all, all.size)
  classed
}

// Adds the lines before index `end` that haven't been classed yet.
fn add_prose(edit classed: List<DocumentLine>, all: [Str], end: Size) {
  from all
  proved require classed.size <= end <= all.size and are_first_of(classed, all)
  claim classed.size == end and are_first_of(classed, all)
  claim classed.filter_map(line => line.in_session())
    == (old classed).filter_map(line => line.in_session())

  for at in classed.size..end {
    invariant classed.size == at and are_first_of(classed, all)
    invariant classed.filter_map(line => line.in_session())
      == (old classed).filter_map(line => line.in_session())

    classed.push(:prose(lines.cut_layout(all[at], at + 1, "", is_first: at == 0)))
  }
}
