// Splits a pasted console session into prompts, commands, continuation lines, comments and output,
// following the prompt as it changes from one program to another. Fresh output can then be
// compared with the transcript's, which may have wildcards. It also finds the sessions among the
// prose of a whole document.

pub module

must not panic

part proofs/transcript

import ./blocks
import ./classes
import ./document
import ./expected
import ./lines
import ./mismatch
import ./pattern
import ./program
import ./reader
import ./tracker
import ./wildcards

pub type Program = program.Program
pub type BadDescription = program.BadDescription
pub type PatternProblem = pattern.Problem
pub type Line = lines.Line
pub type Kind = tracker.Kind
pub type DocumentLine = document.DocumentLine
pub type PlainLine = lines.PlainLine
pub type Block = blocks.Block
pub type Wildcards = wildcards.Wildcards
pub type Marker = wildcards.Marker
pub type Expected = expected.Expected
pub type ExpectedLine = wildcards.ExpectedLine
pub type Mismatch = mismatch.Mismatch

// Splits transcripts of the programs that it's given. Make one, and use it for many.
pub type Splitter { programs: List<program.Rules> } where not programs.is_empty()
  claim program.have_own_names(@programs)

// The first program is the outermost one, which is usually a shell.
pub fn Splitter.new(programs: [Program]) -> Splitter fails BadDescription {
  claim if succeeds { program.are_rules_of(result.programs, programs) }

  Splitter { programs: program.compile_all(programs) }
}

// Classes each line of a transcript. The result borrows the text and the splitter.
pub fn Splitter.split(self, text: Str) -> Transcript {
  // Each line of the text is one Line, which has one class.
  claim lines.are_lines_of(result.lines, text)

  // No line loses any of its own indentation to the margin, or any text to its ending.
  claim lines.only_layout_is_set_aside(result.lines)

  // All of each prompt is cut off, and nothing else is.
  claim every line in result.lines { @cuts_right(line) }

  // A line that resembles a continuation prompt is output unless it directly follows a command
  // line. classes.stet has that rule's exceptions, and the other rules, such as that for comments.
  claim classes.follow_the_rules(result.lines, @programs)
  claim terminates

  Transcript { lines: reader.read_transcript(@programs, text) }
}

// Finds the sessions in a document's blocks, and classes every other line as prose. If `labels` are
// listed, a block with any other label is all prose. The result borrows the text and the splitter.
pub fn Splitter.split_document(self, text: Str, labels: [Text]? = none) -> Document {
  from self, text

  // Each line of the text is one DocumentLine, which is prose or has one class.
  claim document.are_lines_of(result.lines, text)

  // Only lines inside a block that's read are commands or output, and they run to its end.
  claim if lines.cut_lines(text) returns all {
    every session in result.sessions { session.is_in_block(all, labels) }
  }

  // Those lines are cut and classed as a transcript's are, and prose has no say in their classes.
  claim every line in result.session_lines() { @cuts_right(line) }
  claim document.follow_the_rules(result.sessions, @programs)
  claim terminates

  all = lines.cut_lines(text)
  sessions = document.find_sessions(@programs, all, labels)
  Document { lines: document.among_prose(sessions, all), sessions }
}

pub spec fn Splitter.cuts_right(self, line: Line) -> Bool { reader.is_cut_right(line, @programs) }

pub type Transcript { pub readonly lines: List<Line> }
  claim lines.continuations_follow_commands(@lines)

// Puts the pieces back together, which gives the text that was split.
pub fn Transcript.rebuild(self) -> Text {
  claim result == @lines.flat_map(line => line.pasted())

  var text = ""
  for line in @lines { text.add(line.rebuild()) }
  text
}

// Returns the lines before the first command, such as a banner. They're output or comments.
pub fn Transcript.preamble(self) -> [Line] {
  claim every line in result { line.kind is :output | :comment }
  claim result.size == @lines.size or @lines[result.size].kind is :command

  @lines[..next_command(@lines, 0)]
}

// Returns each command with its output. With the preamble, these hold every line once.
pub fn Transcript.exchanges(self) -> List<Exchange> {
  claim @preamble() + result.flat_map(exchange => exchange.lines) == @lines
  claim terminates

  exchanges_in(@lines)
}

pub type Document { pub readonly lines: List<DocumentLine>, sessions: List<document.Session> }
  claim @lines.filter_map(line => line.in_session()) == document.lines_in(@sessions)

// The lines that aren't prose.
pub spec fn Document.session_lines(self) -> List<Line> {
  @lines.filter_map(line => line.in_session())
}

// Puts the pieces back together, which gives the text that was split.
pub fn Document.rebuild(self) -> Text {
  claim result == @lines.flat_map(line => line.pasted())

  var text = ""
  for line in @lines { text.add(line.rebuild()) }
  text
}

// Returns each command with its output. These hold every line that isn't prose once.
pub fn Document.exchanges(self) -> List<Exchange> {
  claim result.flat_map(exchange => exchange.lines) == @session_lines()
  claim terminates

  var exchanges = List<Exchange>()
  for at, session in @sessions {
    invariant exchanges.flat_map(exchange => exchange.lines) == document.lines_in(@sessions[..at])

    exchanges.append(exchanges_in(session.lines))
  }

  exchanges
}

// Returns the block that one of this document's exchanges is in. It goes by the exchange's line
// number, and returns none if that line is prose here or doesn't exist.
pub fn Document.block_of(self, exchange: Exchange) -> Block? {
  from self

  number = exchange.line_number()
  begun = @sessions.partition_point(session => session.line_number() <= number)
  session = try @sessions[..begun].last()
  if number - session.line_number() < session.lines.size { session.block } else { none }
}

fn exchanges_in(all: [Line]) -> List<Exchange> {
  proved require lines.continuations_follow_commands(all)
  claim all[..next_command(all, 0)] + result.flat_map(exchange => exchange.lines) == all
  claim terminates

  var exchanges = List<Exchange>(), start = next_command(all, 0)
  while start < all.size {
    invariant all[..next_command(all, 0)] + exchanges.flat_map(exchange => exchange.lines)
      == all[..start]

    end = next_command(all, start + 1)
    exchanges.push(Exchange { lines: all[start..end] })
    start = end
  }

  exchanges
}

// Returns the index of the first command at or after `start`, or else the number of lines.
fn next_command(all: [Line], start: Size) -> Size {
  require start <= all.size
  claim start <= result <= all.size

  if all[start..].find_where(line => line.kind is :command) is some(at) {
    start + at
  } else {
    all.size
  }
}

// A command line, then its continuation lines, and then its output, with any comments among them.
pub type Exchange { pub readonly lines: [Line] }
  claim not @lines.is_empty() and @lines[0].kind is :command
  claim every at in 1..@lines.size { @lines[at].kind is not :command }
  claim lines.continuations_follow_commands(@lines)

// The name of the program that the command was typed into.
pub fn Exchange.program(self) -> Str { @lines[0].program }

// How many programs that one is inside.
pub fn Exchange.depth(self) -> Size { @lines[0].depth }

// The prompt at which the command began.
pub fn Exchange.prompt(self) -> Str { @lines[0].prompt }

pub fn Exchange.line_number(self) -> Size { @lines[0].number }

// The command line and its continuation lines.
pub fn Exchange.command_lines(self) -> List<Line> {
  claim result + @output_lines() == @lines.filter(line => line.kind is not :comment)
  claim result == @typed_lines()

  proof typing_comes_first(@lines, @lines.size - @below_command().size)
  @lines.filter(line => line.kind is :command | :continuation)
}

pub fn Exchange.output_lines(self) -> List<Line> {
  claim result == @printed_lines()

  @lines.filter(line => line.kind is :output)
}

// Returns the command as it was typed, with no prompts or comments. LF separates its lines.
pub fn Exchange.command(self) -> Text {
  claim result == @typed_lines().map(line => line.text.bytes).join("\n")

  @lines
    .filter_map(line => if line.kind is :command | :continuation { line.text } else { none })
    .join("\n")
}

pub spec fn Exchange.typed_lines(self) -> List<Line> { @lines.filter(line => line.is_typed()) }

pub spec fn Exchange.printed_lines(self) -> List<Line> {
  @lines.filter(line => line.kind is :output)
}

// Returns what the command printed. Each line ends with LF.
pub fn Exchange.output(self) -> Text {
  claim result == @printed_lines().flat_map(line => line.text.bytes + "\n")

  var text = ""
  for line in @lines {
    if line.kind is :output { text.add("{line.text}\n") }
  }

  text
}

// Parses the wildcards in the command's output, so that fresh output can be compared with it.
pub fn Exchange.expected(self, wildcards: Wildcards = Wildcards {}) -> Expected {
  claim expected.is_parsed_from(result, @below_command(), wildcards)

  expected.parse(@below_command(), wildcards)
}

// Returns the output, and the comments below the command's last line.
fn Exchange.below_command(self) -> [Line] {
  spec start = @lines.size - result.size
  claim start > 0 and result == @lines[start..] and @lines[start - 1].is_typed()
  claim every line in result { not line.is_typed() }
  claim every line in @lines[..start] { line.kind is not :output }

  // What fresh output has to have is all of the output, and no comment.
  claim result.filter(line => line.kind is not :comment) == @printed_lines()

  last = @lines.find_last_where(line => line.kind is :continuation) else 0
  proof output_is_last(self, last)
  @lines[last + 1..]
}
