// Gives the lines of a transcript or a block to a tracker, and makes a Line of each from its
// answer.

import ./classes
import ./lines {
  Line, PlainLine, are_lines_of, continuations_follow_commands, cut_layout, cut_lines,
  follows_typing, only_layout_is_set_aside,
}
import ./margins { is_margin_of, margin_of }
import ./program { Rules }
import ./tracker { Tracker, is_cut_at_prompt }

// Whether the line's `prompt` is just the prompt that its program showed, if it was typed at one.
pub spec fn is_cut_right(line: Line, programs: [Rules]) -> Bool {
  any rules in programs {
    rules.name == line.program
      and is_cut_at_prompt(rules, line.content(), line.kind, line.prompt.size)
  }
}

pub fn read_transcript(programs: [Rules], text: Str) -> List<Line> {
  require not programs.is_empty()
  proved require program.have_own_names(programs)
  claim are_lines_of(result, text) and continuations_follow_commands(result)
  claim only_layout_is_set_aside(result)
  claim every line in result { is_cut_right(line, programs) }
  claim classes.follow_the_rules(result, programs)

  all = cut_lines(text)
  indentation = margin_of(all, programs)

  var lines = List<Line>(), tracker = Tracker(programs)
  for at, pasted in all {
    // The lines so far are just the text that's done.
    invariant lines.size == at
      and lines.flat_map(line => line.pasted()) == all[..at].flat_map(line => line.bytes)
    invariant every done, line in lines { line.number == done + 1 and line.pasted() == all[done] }
    invariant every done, line in lines {
      line.has_margin(indentation, is_first: done == 0) and is_cut_right(line, programs)
    }

    // The tracker remembers all that the rules need of the lines so far.
    invariant tracker.programs == programs and remembers(tracker, lines)

    plain = cut_layout(pasted, at + 1, indentation, is_first: at == 0)
    lines.push(read_line(edit tracker, plain, proof_only(lines)))
  }

  lines
}

// Reads the block that holds `all[start..end]`, and returns its lines from the first command on.
pub fn read_block(
  edit tracker: Tracker,
  all: [Str],
  start: Size,
  end: Size,
  margin: Str,
  earlier: ProofOnly<List<Line>>,
) -> List<Line> {
  proved require start <= end <= all.size and is_margin_of(margin, all[start..end])
  proved require program.have_own_names(tracker.programs) and opened_only_by(tracker, earlier)
  claim tracker.programs == old tracker.programs and opened_only_by(tracker, earlier + result)
  claim result.size <= end - start and are_just_before(result, all, end)
  claim result.is_empty() or result[0].kind is :command
  claim continuations_follow_commands(result) and only_layout_is_set_aside(result)
  claim every line in result { is_cut_right(line, tracker.programs) }
  claim classes.block_follows_the_rules(result, earlier, tracker.programs)

  var lines = List<Line>()
  for at in start..end {
    invariant lines.size <= at - start and are_just_before(lines, all, at)
    invariant every done, line in lines {
      line.has_margin(margin, is_first: done == 0) and is_cut_right(line, tracker.programs)
    }

    // Once there's a command, the tracker remembers the sessions as if they were one transcript.
    invariant if lines.is_empty() {
      opened_only_by(tracker, earlier)
    } else {
      lines[0].kind is :command and remembers(tracker, earlier + lines)
    }

    plain = cut_layout(all[at], at + 1, margin, is_first: at == start)
    line = if lines.is_empty() {
      read_first_line(edit tracker, plain, earlier) else continue
    } else {
      read_line(edit tracker, plain, proof_only(earlier + lines))
    }

    lines.push(line)
  }

  tracker.end_block()
  lines
}

// Whether these are the last lines of `all[..end]`, with their numbers.
pub spec fn are_just_before(lines: [Line], all: [Str], end: Int) -> Bool {
  lines.size <= end <= all.size and every at, line in lines {
    line.number == end - lines.size + at + 1 and line.pasted() == all[end - lines.size + at]
  }
}

spec fn remembers(tracker: Tracker, lines: [Line]) -> Bool {
  tracker.running().name == classes.running_after(lines, tracker.programs)
    and tracker.is_after_command() == classes.may_go_on(lines, tracker.running())
    and (if tracker.is_after_command() { follows_typing(lines, lines.size) })
    and tracker.is_after_joiner() == classes.ends_with_joiner(lines, tracker.running())
    and tracker.has_seen_command == (classes.latest_command(lines, tracker.programs) is not none)
    and (tracker.unfinished() is not none) == classes.is_unfinished(lines, tracker.programs)
    and opened_only_by(tracker, lines)
    and if classes.latest_command(lines, tracker.programs) is some(command) {
      tracker.awaits_what_was_asked(command)
        and if tracker.unfinished() is some(so_far) { so_far == command }
    } else {
      every index in 0..tracker.programs.size { not tracker.awaits(index) }
    }
}

// Whether each open program but the outermost has had a command among these lines.
pub spec fn opened_only_by(tracker: Tracker, lines: [Line]) -> Bool {
  every index in 1..tracker.programs.size {
    if tracker.is_open(index) { classes.was_typed_into(lines, tracker.programs[index]) }
  }
}

// Returns none if the line is prose, since it can't be a block's first command.
fn read_first_line(
  edit tracker: Tracker,
  plain: PlainLine,
  before: ProofOnly<List<Line>>,
) -> Line? {
  proved require program.have_own_names(tracker.programs) and opened_only_by(tracker, before)
  claim tracker.programs == old tracker.programs
  claim if result is some(line) {
    line.kind is :command
      and line.is_cut_from(plain)
      and is_cut_right(line, tracker.programs)
      and remembers(tracker, before + [line])
  } else {
    identical(tracker, old tracker)
  }

  prompt_size = try tracker.read_first(plain.text)
  plain.cut_prompt(:command, prompt_size, tracker.programs[tracker.program()].name, tracker.depth())
}

fn read_line(edit tracker: Tracker, plain: PlainLine, before: ProofOnly<List<Line>>) -> Line {
  proved require program.have_own_names(tracker.programs) and remembers(tracker, before)
  claim result.is_cut_from(plain)
  claim tracker.programs == old tracker.programs and is_cut_right(result, tracker.programs)
  claim if result.kind is :continuation { follows_typing(before, before.size) }
  claim classes.follows_the_rules(result, before, tracker.programs)
    and remembers(tracker, before + [result])

  (kind, prompt_size) = tracker.read(plain.text)
  plain.cut_prompt(kind, prompt_size, tracker.programs[tracker.program()].name, tracker.depth())
}
