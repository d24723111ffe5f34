// Cuts a transcript into lines, and each line into its pieces.

import ./program { Rules }
import ./tracker { Kind, Tracker }

// A line as it was pasted is its margin, prompt, text and ending, in that order.
pub data Line {
  // The first line is number 1.
  number: Size,
  kind: Kind,
  // The name of the program that the latest command was typed into.
  program: Str,
  // How many programs that one is inside.
  depth: Size,
  // The indentation that the whole transcript shares, and on the first line, any byte order mark.
  margin: Str,
  // This is empty in a line of output, and in one that only a line joiner made a continuation.
  prompt: Str,
  // What was typed or printed, with its indentation.
  text: Str,
  // The LF and any CRs before it. The last line may have no LF.
  ending: Str,
}

pub fn Line.rebuild(self) -> Text {
  claim result == @pasted()

  "{@margin}{@prompt}{@text}{@ending}"
}

pub spec fn Line.pasted(self) -> List<u8> { @margin.bytes + @prompt + @text + @ending }

// Whether each line of the text is exactly one of these, in order.
pub spec fn are_lines_of(lines: [Line], text: [u8]) -> Bool {
  lines.flat_map(line => line.pasted()) == text
    and (every at, line in lines { line.number == at + 1 and is_one_line(line.pasted()) })
    and every at in 1..lines.size { lines[at - 1].pasted().last() == '\n' }
}

spec fn is_one_line(text: [u8]) -> Bool {
  text.size > 0 and every at in 0..text.size - 1 { text[at] != '\n' }
}

// Whether each continuation directly follows a command line or another continuation.
pub spec fn continuations_follow_commands(lines: [Line]) -> Bool {
  every at, line in lines {
    if line.kind is :continuation { at > 0 and lines[at - 1].kind is not :output }
  }
}

pub fn classify(programs: [Rules], text: Str) -> List<Line> {
  require not programs.is_empty()
  claim are_lines_of(result, text) and continuations_follow_commands(result)

  // If a prompt begins with a space, the shared indentation may be part of it.
  has_indented_prompt = programs.any(rules => rules.prompts.any(prompt => prompt.is_indented()))
  indentation = if has_indented_prompt { "" } else { shared_indentation(text) }

  var lines = List<Line>(), tracker = Tracker(programs), done = 0
  while done < text.size {
    decreases text.size - done

    // The lines so far are just the text that's done.
    invariant done <= text.size and are_lines_of(lines, text.bytes[..done])
    invariant done == text.size or lines.is_empty() or lines[lines.size - 1].pasted().last() == '\n'

    // The tracker remembers the last line's class, which is why the next can't be a stray
    // continuation.
    invariant continuations_follow_commands(lines)
    invariant tracker.is_after_command()
      == (lines.size > 0 and lines[lines.size - 1].kind is not :output)

    pasted = first_line(text[done..])
    lines.push(read_line(edit tracker, pasted, lines.size + 1, indentation))
    done += pasted.size
  }

  lines
}

// Returns the text up to and including its first LF.
fn first_line(text: Str) -> Str {
  require not text.is_empty()
  claim result.size <= text.size and result == text.bytes[..result.size] and is_one_line(result)
  claim result.size == text.size or result.bytes.last() == '\n'

  if text.bytes.find('\n') is some(at) { text[..at + 1] } else { text }
}

fn read_line(edit tracker: Tracker, pasted: Str, number: Size, indentation: Str) -> Line {
  claim result.pasted() == pasted and result.number == number
  claim tracker.is_after_command() == (result.kind is not :output)
  claim if result.kind is :continuation { (old tracker).is_after_command() }

  (margin, rest) = cut_margin(pasted, indentation, is_first: number == 1)
  (content, ending) = cut_ending(rest)
  (kind, prompt_size) = tracker.read(content)
  Line {
    number,
    kind,
    program: tracker.program_name(),
    depth: tracker.depth(),
    margin,
    prompt: content[..prompt_size],
    text: content[prompt_size..],
    ending,
  }
}

const spaces = ascii_set(" \t")

// Blank lines don't count, since editors strip their indentation.
fn shared_indentation(text: Str) -> Str {
  var shared: Str? = none
  for line in text.lines() {
    rest = line.trim_start_chars(spaces)
    if without_ending(rest).is_empty() { continue }
    own = line[..line.size - rest.size]
    shared = (shared else own).common_prefix(own)
  }

  shared else ""
}

fn cut_margin(line: Str, indentation: Str, is_first: Bool) -> (Str, Str) {
  unmarked = if is_first { line.trim_prefix("\u{feff}") } else { line }
  size = line.size - unmarked.size + unmarked.common_prefix(indentation).size
  (line[..size], line[size..])
}

const endings = ascii_set("\r\n")

// A terminal turns a program's CR LF into CR CR LF, so any number of CRs is part of the ending.
pub fn without_ending(line: Str) -> Str { line.trim_end_chars(endings) }

fn cut_ending(line: Str) -> (Str, Str) {
  content = without_ending(line)
  (content, line[content.size..])
}
