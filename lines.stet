// Cuts a transcript into lines, and each line into its pieces.

import ./pattern
import ./program { Rules }

pub type Kind = command | continuation | output

// A line as it was pasted is its margin, prompt, text and ending, in that order.
pub data Line {
  // The first line is number 1.
  number: Size,
  kind: Kind,
  // The indentation that the whole transcript shares, and on the first line, any byte order mark.
  margin: Str,
  // This is empty in a line of output, and in one that only a line joiner made a continuation.
  prompt: Str,
  // What was typed or printed, with its indentation.
  text: Str,
  // LF or CR LF, or nothing if the transcript ends without one.
  ending: Str,
}

pub fn Line.rebuild(self) -> Text { "{@margin}{@prompt}{@text}{@ending}" }

// What the line before was. A joined command is a command line that ended with a line joiner.
type Previous = output | command | joined_command

pub fn classify(rules: Rules, text: Str) -> List<Line> {
  // If a prompt begins with a space, the shared indentation may be part of it.
  indentation = if rules.prompts.any(prompt => prompt.is_indented()) {
    ""
  } else {
    shared_indentation(text)
  }

  var lines = List<Line>(), previous = Previous.output
  for at, pasted in text.split_inclusive('\n') {
    (margin, rest) = cut_margin(pasted, indentation, is_first: at == 0)
    (content, ending) = cut_ending(rest)
    (kind, prompt_size) = read(rules, content, previous)
    lines.push(Line {
      number: at + 1,
      kind,
      margin,
      prompt: content[..prompt_size],
      text: content[prompt_size..],
      ending,
    })

    previous = if kind is :output {
      :output
    } else if rules.joins_next_line(content[prompt_size..]) {
      :joined_command
    } else {
      :command
    }
  }

  lines
}

const spaces = ascii_set(" \t")

// Blank lines don't count, since editors strip their indentation.
fn shared_indentation(text: Str) -> Str {
  var shared: Str? = none
  for line in text.lines() {
    rest = line.trim_start_chars(spaces)
    if rest.is_empty() { continue }
    own = line[..line.size - rest.size]
    shared = (shared else own).common_prefix(own)
  }

  shared else ""
}

fn cut_margin(line: Str, indentation: Str, is_first: Bool) -> (Str, Str) {
  unmarked = if is_first { line.trim_prefix("\u{feff}") } else { line }
  size = line.size - unmarked.size + unmarked.common_prefix(indentation).size
  (line[..size], line[size..])
}

fn cut_ending(line: Str) -> (Str, Str) {
  content = line.strip_suffix("\r\n") else line.trim_suffix("\n")
  (content, line[content.size..])
}

// Returns a line's class, and the size of its prompt.
fn read(rules: Rules, line: Str, previous: Previous) -> (Kind, Size) {
  if pattern.prompt_size(rules.continuations, line) is some(size) {
    return if previous is :output { (:output, 0) } else { (:continuation, size) }
  }

  if pattern.prompt_size(rules.prompts, line) is some(size) { return (:command, size) }

  // This comes last, so that a stray joiner can't pull the next prompt into its command.
  (if previous is :joined_command { :continuation } else { :output }, 0)
}
