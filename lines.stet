// Cuts a transcript into lines, and each line into its pieces.

import ./classes
import ./program { Rules }
import ./tracker { Kind, Tracker, is_cut_at_prompt }

// A line as it was pasted is its margin, prompt, text and ending, in that order.
pub data Line {
  // The first line is number 1.
  number: Size,
  kind: Kind,
  // The name of the program that the latest command was typed into.
  program: Str,
  // How many programs that one is inside.
  depth: Size,
  // The indentation that the whole transcript shares, and on the first line, any byte order mark.
  margin: Str,
  // This is empty in output and comments, and in a line that only a joiner made a continuation.
  prompt: Str,
  // What was typed or printed, with its indentation.
  text: Str,
  // The LF and any CRs before it. The last line may have no LF.
  ending: Str,
}

pub fn Line.rebuild(self) -> Text {
  claim result == @pasted()

  "{@margin}{@prompt}{@text}{@ending}"
}

pub spec fn Line.pasted(self) -> List<u8> { @margin.bytes + @prompt + @text + @ending }

// Whether it's a line of a command.
pub spec fn Line.is_typed(self) -> Bool { @kind is :command | :continuation }

// A line with only its layout cut off. As it was pasted, it's its margin, text and ending.
pub data PlainLine { number: Size, margin: Str, text: Str, ending: Str }

// Whether each line of the text is exactly one of these, in order.
pub spec fn are_lines_of(lines: [Line], text: [u8]) -> Bool {
  lines.flat_map(line => line.pasted()) == text
    and (every at, line in lines { line.number == at + 1 and is_one_line(line.pasted()) })
    and every at in 1..lines.size { lines[at - 1].pasted().last() == '\n' }
}

pub spec fn is_one_line(text: [u8]) -> Bool {
  text.size > 0 and every at in 0..text.size - 1 { text[at] != '\n' }
}

// Whether each continuation follows a command line or another continuation, with only comments
// between them.
pub spec fn continuations_follow_commands(lines: [Line]) -> Bool {
  every at, line in lines {
    if line.kind is :continuation { follows_typing(lines, at) }
  }
}

spec fn follows_typing(lines: [Line], at: Int) -> Bool {
  at <= lines.size and any typed in 0..at {
    lines[typed].is_typed() and every between in typed + 1..at { lines[between].kind is :comment }
  }
}

// Whether the margins and endings hold nothing that was typed or printed. A margin is only spaces
// and tabs, and no line has more of one than a line that isn't blank, so those all lose the same.
// Only the first line may also lose a byte order mark.
pub spec fn only_layout_is_set_aside(lines: [Line]) -> Bool {
  (every at, line in lines {
    line.has_plain_layout() and (at == 0 or is_spacing(line.margin))
  })
    and every line in lines {
      line.is_blank()
        or every other in lines { line.indentation().starts_with(other.indentation()) }
    }
}

spec fn Line.has_plain_layout(self) -> Bool {
  is_spacing(@indentation())
    and (every byte in @ending.bytes { byte is '\r' | '\n' })
    and @content().last() is not some('\r' | '\n')
}

// The line between its margin and its ending.
pub spec fn Line.content(self) -> List<u8> { @prompt.bytes + @text }

spec fn Line.is_blank(self) -> Bool { is_spacing(@content()) }

// The margin, without a byte order mark.
spec fn Line.indentation(self) -> [u8] {
  if @margin.bytes.starts_with(byte_order_mark) { @margin.bytes[3..] } else { @margin.bytes }
}

spec fn is_spacing(text: [u8]) -> Bool {
  every byte in text { byte is ' ' | '\t' }
}

// Whether the line's `prompt` is just the prompt that its program showed, if it was typed at one.
pub spec fn is_cut_right(line: Line, programs: [Rules]) -> Bool {
  any rules in programs {
    rules.name == line.program
      and is_cut_at_prompt(rules, line.content(), line.kind, line.prompt.size)
  }
}

pub fn classify(programs: [Rules], text: Str) -> List<Line> {
  require not programs.is_empty()
  proved require program.have_own_names(programs)
  claim are_lines_of(result, text) and continuations_follow_commands(result)
  claim only_layout_is_set_aside(result)
  claim every line in result { is_cut_right(line, programs) }
  claim classes.follow_the_rules(result, programs)

  all = cut_lines(text)
  indentation = margin_of(all, programs)

  var lines = List<Line>(), tracker = Tracker(programs)
  for at, pasted in all {
    // The lines so far are just the text that's done.
    invariant lines.size == at
      and lines.flat_map(line => line.pasted()) == all[..at].flat_map(line => line.bytes)
    invariant every done, line in lines { line.number == done + 1 and line.pasted() == all[done] }
    invariant every done, line in lines {
      line.has_margin(indentation, is_first: done == 0) and is_cut_right(line, programs)
    }

    // The tracker remembers all that the rules need of the lines so far.
    invariant tracker.programs == programs and remembers(tracker, lines)

    plain = cut_layout(pasted, at + 1, indentation, is_first: at == 0)
    lines.push(read_line(edit tracker, plain, proof_only(lines)))
  }

  lines
}

// Reads the block that holds `all[start..end]`, and returns its lines from the first command on.
pub fn read_block(
  edit tracker: Tracker,
  all: [Str],
  start: Size,
  end: Size,
  margin: Str,
  earlier: ProofOnly<List<Line>>,
) -> List<Line> {
  proved require start <= end <= all.size and is_margin_of(margin, all[start..end])
  proved require program.have_own_names(tracker.programs) and opened_only_by(tracker, earlier)
  claim tracker.programs == old tracker.programs and opened_only_by(tracker, earlier + result)
  claim result.size <= end - start and are_just_before(result, all, end)
  claim result.is_empty() or result[0].kind is :command
  claim continuations_follow_commands(result) and only_layout_is_set_aside(result)
  claim every line in result { is_cut_right(line, tracker.programs) }
  claim classes.block_follows_the_rules(result, earlier, tracker.programs)

  var lines = List<Line>()
  for at in start..end {
    invariant lines.size <= at - start and are_just_before(lines, all, at)
    invariant every done, line in lines {
      line.has_margin(margin, is_first: done == 0) and is_cut_right(line, tracker.programs)
    }

    // Once there's a command, the tracker remembers the sessions as if they were one transcript.
    invariant if lines.is_empty() {
      opened_only_by(tracker, earlier)
    } else {
      lines[0].kind is :command and remembers(tracker, earlier + lines)
    }

    plain = cut_layout(all[at], at + 1, margin, is_first: at == start)
    line = if lines.is_empty() {
      read_first_line(edit tracker, plain, earlier) else continue
    } else {
      read_line(edit tracker, plain, proof_only(earlier + lines))
    }

    lines.push(line)
  }

  tracker.end_block()
  lines
}

// Whether these are the last lines of `all[..end]`, with their numbers.
pub spec fn are_just_before(lines: [Line], all: [Str], end: Int) -> Bool {
  lines.size <= end <= all.size and every at, line in lines {
    line.number == end - lines.size + at + 1 and line.pasted() == all[end - lines.size + at]
  }
}

// Whether the margin is this indentation, or in a blank line, some of it.
spec fn Line.has_margin(self, indentation: [u8], is_first: Bool) -> Bool {
  @has_plain_layout()
    and (is_first or is_spacing(@margin))
    and indentation.starts_with(@indentation())
    and (@is_blank() or @indentation() == indentation)
}

// Returns the lines of the text, with their endings.
pub fn cut_lines(text: Str) -> List<Str> {
  claim are_cut_from(result, text)

  var lines = List<Str>(), rest = text
  while not rest.is_empty() {
    invariant rest.is_empty() or lines.is_empty() or lines[lines.size - 1].bytes.last() == '\n'

    line = first_line(rest)
    lines.push(line)
    rest = rest[line.size..]
  }

  lines
}

spec fn are_cut_from(lines: [Str], text: [u8]) -> Bool {
  lines.flat_map(line => line.bytes) == text
    and (every line in lines { is_one_line(line) })
    and every at in 1..lines.size { lines[at - 1].bytes.last() == '\n' }
}

// Returns the text up to and including its first LF.
fn first_line(text: Str) -> Str {
  require not text.is_empty()
  claim result.size <= text.size and result == text.bytes[..result.size] and is_one_line(result)
  claim result.size == text.size or result.bytes.last() == '\n'

  if text.bytes.find('\n') is some(at) { text[..at + 1] } else { text }
}

spec fn remembers(tracker: Tracker, lines: [Line]) -> Bool {
  tracker.running().name == classes.running_after(lines, tracker.programs)
    and tracker.is_after_command() == classes.may_go_on(lines, tracker.running())
    and (if tracker.is_after_command() { follows_typing(lines, lines.size) })
    and tracker.is_after_joiner() == classes.ends_with_joiner(lines, tracker.running())
    and tracker.has_seen_command == (classes.latest_command(lines, tracker.programs) is not none)
    and (tracker.unfinished() is not none) == classes.is_unfinished(lines, tracker.programs)
    and opened_only_by(tracker, lines)
    and if classes.latest_command(lines, tracker.programs) is some(command) {
      tracker.awaits_what_was_asked(command)
        and if tracker.unfinished() is some(so_far) { so_far == command }
    } else {
      every index in 0..tracker.programs.size { not tracker.awaits(index) }
    }
}

// Whether each open program but the outermost has had a command among these lines.
pub spec fn opened_only_by(tracker: Tracker, lines: [Line]) -> Bool {
  every index in 1..tracker.programs.size {
    if tracker.is_open(index) { classes.was_typed_into(lines, tracker.programs[index]) }
  }
}

// Returns none if the line is prose, since it can't be a block's first command.
fn read_first_line(
  edit tracker: Tracker,
  plain: PlainLine,
  before: ProofOnly<List<Line>>,
) -> Line? {
  proved require program.have_own_names(tracker.programs) and opened_only_by(tracker, before)
  claim tracker.programs == old tracker.programs
  claim if result is some(line) {
    line.kind is :command
      and line.is_cut_from(plain)
      and is_cut_right(line, tracker.programs)
      and remembers(tracker, before + [line])
  } else {
    identical(tracker, old tracker)
  }

  prompt_size = try tracker.read_first(plain.text)
  plain.cut_prompt(:command, prompt_size, tracker.programs[tracker.program()].name, tracker.depth())
}

fn read_line(edit tracker: Tracker, plain: PlainLine, before: ProofOnly<List<Line>>) -> Line {
  proved require program.have_own_names(tracker.programs) and remembers(tracker, before)
  claim result.is_cut_from(plain)
  claim tracker.programs == old tracker.programs and is_cut_right(result, tracker.programs)
  claim if result.kind is :continuation { follows_typing(before, before.size) }
  claim classes.follows_the_rules(result, before, tracker.programs)
    and remembers(tracker, before + [result])

  (kind, prompt_size) = tracker.read(plain.text)
  plain.cut_prompt(kind, prompt_size, tracker.programs[tracker.program()].name, tracker.depth())
}

fn PlainLine.cut_prompt(self, kind: Kind, size: Size, program: Str, depth: Size) -> Line {
  proved require @text.is_boundary(size)

  Line {
    number: @number,
    kind,
    program,
    depth,
    margin: @margin,
    prompt: @text[..size],
    text: @text[size..],
    ending: @ending,
  }
}

spec fn Line.is_cut_from(self, plain: PlainLine) -> Bool {
  @number == plain.number
    and @margin == plain.margin
    and @content() == plain.text
    and @ending == plain.ending
}

const spaces = ascii_set(" \t")
const byte_order_mark = "\u{feff}"

// Whether it's indentation that all the lines have, apart from blank ones.
pub spec fn is_margin_of(margin: [u8], lines: [Str]) -> Bool {
  is_spacing(margin) and every at, line in lines { is_indented_by(unmarked(line, at == 0), margin) }
}

pub fn margin_of(lines: [Str], programs: [Rules]) -> Str {
  from lines
  claim is_margin_of(result, lines)

  // If a prompt begins with a space, the shared indentation may be part of it.
  has_indented_prompt = programs.any(rules => rules.prompts.any(prompt => prompt.is_indented()))
  if has_indented_prompt { "" } else { shared_indentation(lines) }
}

// Blank lines don't count, since editors strip their indentation.
fn shared_indentation(lines: [Str]) -> Str {
  claim is_margin_of(result, lines)

  var shared: Str? = none
  for at, pasted in lines {
    invariant every done, line in lines[..at] {
      if shared is some(text) {
        is_indented_by(unmarked(line, done == 0), text)
      } else {
        is_blank_line(unmarked(line, done == 0))
      }
    }

    (own, rest) = cut_indentation(unmarked(pasted, at == 0))
    if without_ending(rest).is_empty() { continue }
    shared = (shared else own).common_prefix(own)
  }

  shared else ""
}

// Returns the spaces and tabs that the line begins with, and the rest of it.
pub fn cut_indentation(line: Str) -> (Str, Str) {
  rest = line.trim_start_chars(spaces)
  (line[..line.size - rest.size], rest)
}

pub fn is_blank(line: Str) -> Bool { without_ending(cut_indentation(line).1).is_empty() }

spec fn is_blank_line(line: [u8]) -> Bool { is_spacing(line.trim_end_chars(endings)) }

spec fn is_indented_by(line: [u8], indentation: [u8]) -> Bool {
  line.starts_with(indentation) or is_blank_line(line)
}

pub fn unmarked(line: Str, is_first: Bool) -> Str {
  if is_first { line.trim_prefix(byte_order_mark) } else { line }
}

// Sets aside a line's margin and its ending. Only a first line may have a byte order mark.
pub fn cut_layout(pasted: Str, number: Size, indentation: Str, is_first: Bool) -> PlainLine {
  from pasted

  rest = unmarked(pasted, is_first)
  size = pasted.size - rest.size + rest.common_prefix(indentation).size
  (text, ending) = cut_ending(pasted[size..])
  PlainLine { number, margin: pasted[..size], text, ending }
}

const endings = ascii_set("\r\n")

// A terminal turns a program's CR LF into CR CR LF, so any number of CRs is part of the ending.
pub fn without_ending(line: Str) -> Str { line.trim_end_chars(endings) }

fn cut_ending(line: Str) -> (Str, Str) {
  content = without_ending(line)
  (content, line[content.size..])
}
