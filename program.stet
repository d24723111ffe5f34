// How a caller describes a program: its prompts, and how it's entered and left.
//
// In this package, a name that ends in `_spec` says what the function of that name is proved to
// return. The two are kept apart on purpose, so that one slip can't change both.

part proofs/program

import ./pattern { Pattern }
import ./prompt_choice

// A program that shows prompts. In a pattern, <number> stands for one or more digits, <word> for
// one or more characters that aren't whitespace, <spaces> for any spaces and tabs, <text> for any
// text, and << for a plain <.
pub data Program {
  name: Text,
  // Patterns for the prompts at which a command begins, such as "In [<number>]: ". Each has to end
  // with fixed text. Include the space before the command, or it counts as indentation.
  prompts: List<Text>,
  // Patterns for the prompts at which a command goes on, such as "... ".
  continuations: List<Text> = [],
  // A character, such as a shell's backslash, that carries a command on to the next line even if
  // that line has no prompt. Two in a row cancel out.
  line_joiner: Char? = none,
  // Patterns for the commands that start this program, such as "python3" and "psql <text>". Lines
  // that a joiner continues are matched as one. If there are none, its prompt is enough to enter
  // it.
  started_by: List<Text> = [],
  // Whether those commands also work inside this program, as "ssh <word>" does in a shell.
  starts_itself: Bool = false,
  // Patterns for the commands that end this program, such as "exit()".
  ended_by: List<Text> = [],
  // Whether only those commands end it. Otherwise, so does the prompt of a program that it's
  // inside.
  needs_exit: Bool = false,
  // The fixed text, such as "#", that a comment begins with, after any indentation.
  comment_marker: Text? = none,
}

pub type BadDescription =
  | no_programs
  | same_name(program: Text)
  | no_prompts(program: Text)
  | bad_pattern(program: Text, source: Text, problem: pattern.Problem)
  | bad_comment_marker(program: Text)

BadDescription is Shown {
  fn text(self) -> Text {
    match self {
      :no_programs => "no program was described"
      :same_name(program) => "two programs are named {program}"
      :no_prompts(program) => "{program} has no prompts"
      :bad_pattern(program, source, problem) => "in {program}'s pattern \"{source}\", {problem}"
      :bad_comment_marker(program) =>
        "{program}'s comment marker is empty or begins with whitespace"
    }
  }
}

// A Program that has been checked, with its patterns parsed.
pub data Rules {
  name: Text,
  prompts: List<Pattern>,
  continuations: List<Pattern>,
  line_joiner: Char?,
  started_by: List<Pattern>,
  starts_itself: Bool,
  ended_by: List<Pattern>,
  needs_exit: Bool,
  comment_marker: Text?,
}

// Whether these are the rules that the programs describe, in the same order.
pub spec fn are_rules_of(all: [Rules], programs: [Program]) -> Bool {
  all.size == programs.size and every at, rules in all { rules.are_for(programs[at]) }
}

spec fn Rules.are_for(self, program: Program) -> Bool {
  @name == program.name
    and are_parsed_from(@prompts, program.prompts)
    and are_parsed_from(@continuations, program.continuations)
    and @line_joiner == program.line_joiner
    and are_parsed_from(@started_by, program.started_by)
    and @starts_itself == program.starts_itself
    and are_parsed_from(@ended_by, program.ended_by)
    and @needs_exit == program.needs_exit
    and @comment_marker == program.comment_marker
}

spec fn are_parsed_from(patterns: [Pattern], sources: [Text]) -> Bool {
  patterns.size == sources.size
    and every at, source in sources { patterns[at].is_parsed_from(source) }
}

pub spec fn have_own_names(all: [Rules]) -> Bool {
  every at, rules in all {
    every earlier in 0..at { all[earlier].name != rules.name }
  }
}

pub fn compile_all(programs: [Program]) -> List<Rules> fails BadDescription {
  claim if succeeds { are_rules_of(result, programs) and have_own_names(result) }

  if programs.is_empty() { fail :no_programs }
  for at, program in programs {
    if programs[..at].any(other => other.name == program.name) { fail :same_name(program.name) }
  }

  programs.map(program => compile(program))
}

fn compile(program: Program) -> Rules fails BadDescription {
  claim if succeeds { result.are_for(program) }

  if program.prompts.is_empty() { fail :no_prompts(program.name) }
  if program.comment_marker is some(marker) and not begins_with_word(marker) {
    fail :bad_comment_marker(program.name)
  }

  Rules {
    name: program.name,
    prompts: program.parse_all(program.prompts, pattern.parse_prompt),
    continuations: program.parse_all(program.continuations, pattern.parse_prompt),
    line_joiner: program.line_joiner,
    started_by: program.parse_all(program.started_by, pattern.parse),
    starts_itself: program.starts_itself,
    ended_by: program.parse_all(program.ended_by, pattern.parse),
    needs_exit: program.needs_exit,
    comment_marker: program.comment_marker,
  }
}

fn begins_with_word(text: Str) -> Bool {
  var rest = text
  rest.next_char() is some(first) and not first.is_space()
}

fn Program.parse_all(
  self,
  sources: [Text],
  parse: fn(Str) -> Pattern fails pattern.Problem,
) -> List<Pattern> fails BadDescription {
  sources.map(source => parse(source) catch problem {
    fail BadDescription.bad_pattern(@name, source, problem)
  })
}

// A match doesn't count if it runs past a main prompt, as "<text>> " would in "% ls > a".
pub spec fn Rules.has_continuation_prompt(self, line: [u8]) -> Bool {
  prompt_choice.has_prompt(@continuations, line)
    and not prompt_choice.all_run_past_spec(@continuations, @prompts, line)
}

// If the line has a continuation prompt, returns its size.
pub fn Rules.continuation_prompt(self, line: Str) -> Size? {
  claim (result is not none) == @has_continuation_prompt(line)
  claim if result is some(size) {
    line.is_boundary(size) and prompt_choice.is_prompt(@continuations, line, size)
  }

  size = try prompt_choice.prompt_size(@continuations, line)
  if prompt_choice.all_run_past(@continuations, @prompts, line) { none } else { size }
}

// Whether the line begins with a prompt at which a command begins. A continuation prompt doesn't
// count, even if it fits such a pattern, as "-> " fits "<text>> ".
pub spec fn Rules.has_main_prompt(self, line: [u8]) -> Bool {
  prompt_choice.has_prompt(@prompts, line) and not @has_continuation_prompt(line)
}

// Whether these prompts would take in one of this program's, and some of what was typed after it.
pub spec fn Rules.is_run_past_by(self, prompts: [Pattern], line: [u8]) -> Bool {
  (@has_main_prompt(line) and prompt_choice.all_run_past_spec(prompts, @prompts, line))
    or (@has_continuation_prompt(line)
      and prompt_choice.all_run_past_spec(prompts, @continuations, line))
}

// Whether the line only matches a continuation prompt by running past one of these main prompts.
pub spec fn Rules.runs_past_any_of(self, programs: [Rules], line: [u8]) -> Bool {
  any other in programs {
    other.has_main_prompt(line)
      and prompt_choice.all_run_past_spec(@continuations, other.prompts, line)
  }
}

// If the line has a main prompt, returns its size.
pub fn Rules.main_prompt(self, line: Str) -> Size? {
  claim (result is not none) == @has_main_prompt(line)
  claim if result is some(size) {
    line.is_boundary(size) and prompt_choice.is_prompt(@prompts, line, size)
  }

  size = try prompt_choice.prompt_size(@prompts, line)
  if @continuation_prompt(line) is none { size } else { none }
}

// Whether the line is some spaces and tabs, or none, and then the comment marker.
pub spec fn Rules.has_comment_marker_spec(self, line: [u8]) -> Bool {
  opaque
  @comment_marker is some(marker) and any at in 0..=line.size {
    line[at..].starts_with(marker)
      and line.get(at) is not some(' ' | '\t')
      and every byte in line[..at] { byte is ' ' | '\t' }
  }
}

pub fn Rules.has_comment_marker(self, line: Str) -> Bool {
  claim result == @has_comment_marker_spec(line)

  @comment_marker is some(marker) and line.trim_start_chars(ascii_set(" \t")).starts_with(marker)
}

// Whether this line of a command says that another follows.
pub spec fn Rules.joins_next_line_spec(self, typed: [u8]) -> Bool {
  opaque
  @line_joiner is some(joiner) and ends_with_odd_run(utf8_chars(typed), Int(joiner))
}

spec fn ends_with_odd_run(points: [Int], point: Int) -> Bool {
  points.last() == point and not ends_with_odd_run(points[..points.size - 1], point)
}

pub fn Rules.joins_next_line(self, typed: Str) -> Bool {
  claim result == @joins_next_line_spec(typed)

  joiner = @line_joiner else return false
  var rest = typed, is_odd = false
  loop {
    // Each joiner that's taken off flips the answer.
    invariant @joins_next_line_spec(typed)
      == (is_odd != ends_with_odd_run(utf8_chars(rest), Int(joiner)))

    spec whole = rest
    last = rest.next_back() else return is_odd
    proof last_char(whole, rest.size)
    if last != joiner { return is_odd }
    is_odd = not is_odd
  }
}

// A command as `started_by` and `ended_by` see it, once this line is added. A joiner, its line
// break and the whitespace around them become one space.
pub spec fn unwrapped(so_far: [u8], typed: Str, is_joined: Bool) -> [u8] {
  words = (if is_joined { without_last_char(typed) } else { typed }).bytes.trim()
  if so_far.is_empty() or words.is_empty() { so_far + words } else { so_far + " " + words }
}

pub fn add_unwrapped(edit command: Text, typed: Str, is_joined: Bool) {
  claim command == unwrapped(old command, typed, is_joined)

  words = (if is_joined { without_last_char(typed) } else { typed }).trim()
  if not command.is_empty() and not words.is_empty() { command.push(' ') }
  command.add(words)
}

fn without_last_char(text: Str) -> Str {
  var rest = text
  _ = rest.next_back()
  rest
}

pub spec fn Rules.is_started_by_spec(self, command: [u8]) -> Bool {
  opaque
  any start in @started_by { start.stands_for(command.trim()) }
}

pub fn Rules.is_started_by(self, command: Str) -> Bool {
  claim result == @is_started_by_spec(command)

  @started_by.any(start => start.matches(command.trim()))
}

pub spec fn Rules.is_ended_by_spec(self, command: [u8]) -> Bool {
  opaque
  any exit in @ended_by { exit.stands_for(command.trim()) }
}

pub fn Rules.is_ended_by(self, command: Str) -> Bool {
  claim result == @is_ended_by_spec(command)

  @ended_by.any(end => end.matches(command.trim()))
}
