// Splits a pasted console session into prompts, commands, continuation lines and output.

pub module

import ./lines
import ./pattern
import ./program

pub type Program = program.Program
pub type BadDescription = program.BadDescription
pub type PatternProblem = pattern.Problem
pub type Line = lines.Line
pub type Kind = lines.Kind

// Splits the transcripts of the program that it's given. Make one, and use it for many.
pub type Splitter { rules: program.Rules }

pub fn Splitter.new(description: Program) -> Splitter fails BadDescription {
  Splitter { rules: program.compile(description) }
}

// Classes each line of a transcript. The result borrows the text.
pub fn Splitter.split(self, text: Str) -> Transcript {
  Transcript { lines: lines.classify(@rules, text) }
}

pub type Transcript { pub readonly lines: List<Line> }

// Puts the pieces back together, which gives the text that was split.
pub fn Transcript.rebuild(self) -> Text {
  var text = ""
  for line in @lines { text.add(line.rebuild()) }
  text
}
