// Cuts a transcript into lines, and each line into its pieces.

import ./pattern
import ./program { Rules }

pub type Kind = command | continuation | output

// A line as it was pasted is its prompt, text and ending, in that order.
pub data Line {
  // The first line is number 1.
  number: Size,
  kind: Kind,
  // This is empty in a line of output.
  prompt: Str,
  // What was typed or printed, with its indentation.
  text: Str,
  // LF or CR LF, or nothing if the transcript ends without one.
  ending: Str,
}

pub fn Line.rebuild(self) -> Text { "{@prompt}{@text}{@ending}" }

pub fn classify(rules: Rules, text: Str) -> List<Line> {
  var lines = List<Line>(), is_after_command = false
  for at, pasted in text.split_inclusive('\n') {
    (content, ending) = cut_ending(pasted)
    (kind, prompt_size) = read(rules, content, is_after_command)
    lines.push(Line {
      number: at + 1,
      kind,
      prompt: content[..prompt_size],
      text: content[prompt_size..],
      ending,
    })

    is_after_command = kind is not :output
  }

  lines
}

fn cut_ending(line: Str) -> (Str, Str) {
  content = line.strip_suffix("\r\n") else line.trim_suffix("\n")
  (content, line[content.size..])
}

// Returns a line's class, and the size of its prompt.
fn read(rules: Rules, line: Str, is_after_command: Bool) -> (Kind, Size) {
  if pattern.prompt_size(rules.continuations, line) is some(size) {
    return if is_after_command { (:continuation, size) } else { (:output, 0) }
  }

  if pattern.prompt_size(rules.prompts, line) is some(size) { return (:command, size) }
  (:output, 0)
}
