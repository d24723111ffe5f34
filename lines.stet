// Cuts a transcript into lines, and each line into its pieces.

import ./program { Rules }
import ./tracker { Kind, Tracker }

// A line as it was pasted is its margin, prompt, text and ending, in that order.
pub data Line {
  // The first line is number 1.
  number: Size,
  kind: Kind,
  // The name of the program that the latest command was typed into.
  program: Str,
  // How many programs that one is inside.
  depth: Size,
  // The indentation that the whole transcript shares, and on the first line, any byte order mark.
  margin: Str,
  // This is empty in a line of output, and in one that only a line joiner made a continuation.
  prompt: Str,
  // What was typed or printed, with its indentation.
  text: Str,
  // The LF and any CRs before it. The last line may have no LF.
  ending: Str,
}

pub fn Line.rebuild(self) -> Text { "{@margin}{@prompt}{@text}{@ending}" }

pub fn classify(programs: [Rules], text: Str) -> List<Line> {
  // If a prompt begins with a space, the shared indentation may be part of it.
  has_indented_prompt = programs.any(rules => rules.prompts.any(prompt => prompt.is_indented()))
  indentation = if has_indented_prompt { "" } else { shared_indentation(text) }

  var lines = List<Line>(), tracker = Tracker(programs)
  for at, pasted in text.split_inclusive('\n') {
    (margin, rest) = cut_margin(pasted, indentation, is_first: at == 0)
    (content, ending) = cut_ending(rest)
    (kind, prompt_size) = tracker.read(content)
    lines.push(Line {
      number: at + 1,
      kind,
      program: programs[tracker.program()].name,
      depth: tracker.depth(),
      margin,
      prompt: content[..prompt_size],
      text: content[prompt_size..],
      ending,
    })
  }

  lines
}

const spaces = ascii_set(" \t")

// Blank lines don't count, since editors strip their indentation.
fn shared_indentation(text: Str) -> Str {
  var shared: Str? = none
  for line in text.lines() {
    rest = line.trim_start_chars(spaces)
    if without_ending(rest).is_empty() { continue }
    own = line[..line.size - rest.size]
    shared = (shared else own).common_prefix(own)
  }

  shared else ""
}

fn cut_margin(line: Str, indentation: Str, is_first: Bool) -> (Str, Str) {
  unmarked = if is_first { line.trim_prefix("\u{feff}") } else { line }
  size = line.size - unmarked.size + unmarked.common_prefix(indentation).size
  (line[..size], line[size..])
}

const endings = ascii_set("\r\n")

// A terminal turns a program's CR LF into CR CR LF, so any number of CRs is part of the ending.
pub fn without_ending(line: Str) -> Str { line.trim_end_chars(endings) }

fn cut_ending(line: Str) -> (Str, Str) {
  content = without_ending(line)
  (content, line[content.size..])
}
