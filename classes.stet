// The rules for a line's class, which `split` is proved to follow. They're stated in terms of the
// lines that came before it, and know nothing of how the tracker remembers those.

import ./lines { Line }
import ./program { Rules }

pub spec fn follow_the_rules(lines: [Line], programs: [Rules]) -> Bool {
  every at, line in lines { follows_the_rules(line, lines[..at], programs) }
}

// From a block's first command on, the rules are the same. `earlier` is the lines of the sessions
// before it, so prose plays no part in them.
pub spec fn block_follows_the_rules(lines: [Line], earlier: [Line], programs: [Rules]) -> Bool {
  every at in 1..lines.size {
    follows_the_rules(lines[at], earlier + lines[..at], programs)
  }
}

pub spec fn follows_the_rules(line: Line, before: [Line], programs: [Rules]) -> Bool {
  unstarted_program_rule(line, before, programs) and every running in programs {
    if running.name == running_after(before, programs) {
      continuation_prompt_rule(line, before, running, programs)
        and main_prompt_rule(line, running)
        and typed_text_rule(line, running, programs)
        and joiner_rule(line, before, running)
        and comment_rule(line, running)
    }
  }
}

// A line that has the running program's continuation prompt is a continuation directly after a
// command line, or after a joiner and comments. Otherwise it's output or a comment. The exceptions
// are a main prompt of another program, which the latest command asked for, as with Node's "> "
// after "node", and one that the continuation prompt's pattern ran past, as "<text>| " does in
// "$ ls | wc".
spec fn continuation_prompt_rule(
  line: Line,
  before: [Line],
  running: Rules,
  programs: [Rules],
) -> Bool {
  if not running.has_continuation_prompt(line.content()) { return true }

  match line.kind {
    :continuation => may_go_on(before, running)
    :output | :comment => not may_go_on(before, running)
    :command => line.program != running.name
      and (running.runs_past_any_of(programs, line.content())
        or (latest_command(before, programs) is some(command) and any next in programs {
          next.name == line.program
            and (next.is_started_by_spec(command) or running.is_ended_by_spec(command))
        }))
  }
}

// A main prompt of the running program always begins a command, and only a command changes the
// program.
spec fn main_prompt_rule(line: Line, running: Rules) -> Bool {
  line.kind is :command
    or (not running.has_main_prompt(line.content()) and line.program == running.name)
}

// What's typed after the running program's prompt is never taken for part of another's prompt.
spec fn typed_text_rule(line: Line, running: Rules, programs: [Rules]) -> Bool {
  line.kind is not :command or every rules in programs {
    if rules.name == line.program { not running.is_run_past_by(rules.prompts, line.content()) }
  }
}

// After a line joiner and any comments the command goes on, unless a new one begins. Nothing else
// continues a command without a prompt.
spec fn joiner_rule(line: Line, before: [Line], running: Rules) -> Bool {
  if ends_with_joiner(before, running) { return line.kind is not :output }
  line.kind is not :continuation or running.has_continuation_prompt(line.content())
}

// Only a line with the running program's marker is a comment. Such a line is never output, and is
// only part of a command if it has a prompt.
spec fn comment_rule(line: Line, running: Rules) -> Bool {
  if not running.has_comment_marker_spec(line.content()) { return line.kind is not :comment }
  line.kind is :comment | :command
    or (line.kind is :continuation and running.has_continuation_prompt(line.content()))
}

// No command is credited to a program that has a `started_by` and was never started. The outermost
// program needs no start, and nor does that of the transcript's first command.
spec fn unstarted_program_rule(line: Line, before: [Line], programs: [Rules]) -> Bool {
  if line.kind is not :command { return true }
  command = latest_command(before, programs) else return true
  every index, rules in programs {
    if rules.name == line.program and index > 0 and not rules.started_by.is_empty() {
      (rules.is_started_by_spec(command) and not is_unfinished(before, programs))
        or was_typed_into(before, rules)
    }
  }
}

pub spec fn was_typed_into(lines: [Line], rules: Rules) -> Bool {
  any line in lines { line.kind is :command and line.program == rules.name }
}

// Whether the last line that isn't a comment is part of a command, and ends with a joiner.
pub spec fn ends_with_joiner(lines: [Line], running: Rules) -> Bool {
  line = lines.last() else return false
  if line.kind is :comment { return ends_with_joiner(lines[..lines.size - 1], running) }
  line.is_typed() and running.joins_next_line_spec(line.text)
}

pub spec fn running_after(lines: [Line], programs: [Rules]) -> [u8] {
  if lines.last() is some(line) { return line.program.bytes }
  if programs.first() is some(outermost) { outermost.name.bytes } else { [] }
}

// Whether a continuation could come next.
pub spec fn may_go_on(lines: [Line], running: Rules) -> Bool {
  (lines.last() is some(line) and line.is_typed()) or ends_with_joiner(lines, running)
}

// Returns the first line of the latest command, with any that joiners carry it on to.
pub spec fn latest_command(lines: [Line], programs: [Rules]) -> [u8]? {
  line = try lines.last()
  is_joined = has_joiner(line, programs)
  if line.kind is :command { return program.unwrapped([], line.text, is_joined) }

  before = lines[..lines.size - 1]
  so_far = try latest_command(before, programs)
  if line.kind is not :comment and is_unfinished(before, programs) {
    program.unwrapped(so_far, line.text, is_joined)
  } else {
    so_far
  }
}

// Whether each line of the latest command has ended with a joiner.
pub spec fn is_unfinished(lines: [Line], programs: [Rules]) -> Bool {
  line = lines.last() else return false
  (line.kind is :comment or has_joiner(line, programs))
    and (line.kind is :command or is_unfinished(lines[..lines.size - 1], programs))
}

spec fn has_joiner(line: Line, programs: [Rules]) -> Bool {
  line.is_typed() and any rules in programs {
    rules.name == line.program and rules.joins_next_line_spec(line.text)
  }
}
