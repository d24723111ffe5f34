// Has a tracker read a transcript or a block, and makes a Line of each of its answers.

part proofs/reader

import ./classes
import ./lines {
  Line, PlainLine, are_lines_of, continuations_follow_commands, cut_layout, cut_lines,
  follows_typing, only_layout_is_set_aside,
}
import ./margins { is_margin_of, margin_of }
import ./program { Rules }
import ./tracker { Tracker, is_cut_at_prompt }

// Whether the line's `prompt` is just the prompt that its program showed, if it was typed at one.
pub spec fn is_cut_right(line: Line, programs: [Rules]) -> Bool {
  any rules in programs {
    rules.name == line.program
      and is_cut_at_prompt(rules, line.content(), line.kind, line.prompt.size)
  }
}

pub fn read_transcript(programs: [Rules], text: Str) -> List<Line> {
  require not programs.is_empty()
  proved require program.have_own_names(programs)
  claim are_lines_of(result, text) and continuations_follow_commands(result)
  claim only_layout_is_set_aside(result)
  claim every line in result { is_cut_right(line, programs) }
  claim classes.follow_the_rules(result, programs)

  all = cut_lines(text)
  var tracker = Tracker(programs)
  lines = read_lines(
    edit tracker,
    all,
    0,
    all.size,
    margin_of(all, programs),
    proof_only([]),
    skips_prose: false,
  )

  proof pasted_alike(lines, all)
  lines
}

// Reads the block that holds `all[start..end]`, and returns its lines from the first command on.
pub fn read_block(
  edit tracker: Tracker,
  all: [Str],
  start: Size,
  end: Size,
  margin: Str,
  earlier: ProofOnly<List<Line>>,
) -> List<Line> {
  proved require start <= end <= all.size and is_margin_of(margin, all[start..end])
  proved require program.have_own_names(tracker.programs) and opened_only_by(tracker, earlier)
  claim tracker.programs == old tracker.programs and opened_only_by(tracker, earlier + result)
  claim result.size <= end - start and are_just_before(result, all, end)
  claim result.is_empty() or result[0].kind is :command
  claim continuations_follow_commands(result) and only_layout_is_set_aside(result)
  claim every line in result { is_cut_right(line, tracker.programs) }
  claim classes.block_follows_the_rules(result, earlier, tracker.programs)

  lines = read_lines(edit tracker, all, start, end, margin, earlier, skips_prose: true)
  tracker.end_block()
  lines
}

// Reads `all[start..end]`. With `skips_prose`, it leaves out the lines before the first command.
fn read_lines(
  edit tracker: Tracker,
  all: [Str],
  start: Size,
  end: Size,
  margin: Str,
  earlier: ProofOnly<List<Line>>,
  skips_prose: Bool,
) -> List<Line> {
  proved require start <= end <= all.size and is_margin_of(margin, all[start..end])
  proved require program.have_own_names(tracker.programs) and opened_only_by(tracker, earlier)
  proved require skips_prose or (earlier.is_empty() and remembers(tracker, earlier))
  claim tracker.programs == old tracker.programs and opened_only_by(tracker, earlier + result)
  claim result.size <= end - start and are_just_before(result, all, end)
  claim continuations_follow_commands(result) and only_layout_is_set_aside(result)
  claim every line in result { is_cut_right(line, tracker.programs) }
  claim if skips_prose {
    (result.is_empty() or result[0].kind is :command)
      and classes.block_follows_the_rules(result, earlier, tracker.programs)
  } else {
    result.size == end - start and classes.follow_the_rules(result, tracker.programs)
  }

  var lines = List<Line>()
  for at in start..end {
    invariant lines.size <= at - start and are_just_before(lines, all, at)
    invariant skips_prose or lines.size == at - start
    invariant every done, line in lines {
      line.has_margin(margin, is_first: done == 0) and is_cut_right(line, tracker.programs)
    }

    // Past any prose, the tracker remembers the sessions as if they were one transcript.
    invariant if skips_prose and lines.is_empty() {
      opened_only_by(tracker, earlier)
    } else {
      (not skips_prose or lines[0].kind is :command) and remembers(tracker, earlier + lines)
    }

    plain = cut_layout(all[at], at + 1, margin, is_first: at == start)
    line = if skips_prose and lines.is_empty() {
      read_first_line(edit tracker, plain, earlier) else continue
    } else {
      read_line(edit tracker, plain, proof_only(earlier + lines))
    }

    if lines.is_empty() { lines.reserve(end - at) }
    lines.push(line)
  }

  lines
}

// Whether these are the last lines of `all[..end]`, with their numbers.
pub spec fn are_just_before(lines: [Line], all: [Str], end: Int) -> Bool {
  lines.size <= end <= all.size and every at, line in lines {
    line.number == end - lines.size + at + 1 and line.pasted() == all[end - lines.size + at]
  }
}

// Whether each open program but the outermost has had a command among these lines.
pub spec fn opened_only_by(tracker: Tracker, lines: [Line]) -> Bool {
  every index in 1..tracker.programs.size {
    if tracker.is_open(index) { classes.was_typed_into(lines, tracker.programs[index]) }
  }
}

// Returns none if the line is prose, since it can't be a block's first command.
fn read_first_line(
  edit tracker: Tracker,
  plain: PlainLine,
  before: ProofOnly<List<Line>>,
) -> Line? {
  proved require program.have_own_names(tracker.programs) and opened_only_by(tracker, before)
  claim tracker.programs == old tracker.programs
  claim if result is some(line) {
    line.kind is :command
      and line.is_cut_from(plain)
      and is_cut_right(line, tracker.programs)
      and remembers(tracker, before + [line])
  } else {
    identical(tracker, old tracker)
  }

  prompt_size = try tracker.read_first(plain.text)
  plain.cut_prompt(:command, prompt_size, tracker.programs[tracker.program()].name, tracker.depth())
}

fn read_line(edit tracker: Tracker, plain: PlainLine, before: ProofOnly<List<Line>>) -> Line {
  proved require program.have_own_names(tracker.programs) and remembers(tracker, before)
  claim result.is_cut_from(plain)
  claim tracker.programs == old tracker.programs and is_cut_right(result, tracker.programs)
  claim if result.kind is :continuation { follows_typing(before, before.size) }
  claim classes.follows_the_rules(result, before, tracker.programs)
    and remembers(tracker, before + [result])

  (kind, prompt_size) = tracker.read(plain.text)
  plain.cut_prompt(kind, prompt_size, tracker.programs[tracker.program()].name, tracker.depth())
}
