// Expected output with wildcards, and comparing fresh output with it.

part proofs/expected

import ./lines { Line, without_ending }
import ./wildcards { ExpectedLine, Wildcards, parse_line, takes_blank }

pub type Expected {
  // The output, without comments.
  pub readonly lines: List<ExpectedLine>,
  // Where each of those is in the transcript.
  numbers: List<Size>,
  // Fresh output may stop anywhere after this many, since the rest can stand for blank lines.
  needed: Size,
  // The output with its comments put back, if it has any.
  with_comments: WithComments?,
}
  claim @lines.size <= @numbers.size and is_needed_end(@lines, @needed)

// Fresh output may stop anywhere after the first `needed` lines, since the author's remarks may
// follow what was printed.
type WithComments { lines: List<ExpectedLine>, needed: Size }
  claim needs_no_blank_end(@lines, @needed)

// Whether this is what the lines below a command say, with these markers.
pub spec fn is_parsed_from(parsed: Expected, below: [Line], wildcards: Wildcards) -> Bool {
  printed = below.filter(line => line.kind is not :comment)
  are_parsed_from(parsed.lines, printed.map(line => line.text), wildcards)
    and parsed.numbers == printed.map(line => line.number)
    and if parsed.with_comments is some(all) {
      are_parsed_from(all.lines, below.map(line => line.text), wildcards)
        and any end in 0..=all.lines.size {
          is_output_end(below, end) and is_needed_end(all.lines[..end], all.needed)
        }
    } else {
      every line in below { line.kind is not :comment }
    }
}

spec fn are_parsed_from(parsed: [ExpectedLine], lines: [Str], wildcards: Wildcards) -> Bool {
  is_content_end(lines, parsed.size)
    and every at, line in parsed { line.is_parsed_from(lines[at], wildcards) }
}

// Whether the last line that isn't blank comes just before `end`.
spec fn is_content_end(lines: [Str], end: Int) -> Bool {
  0 <= end <= lines.size
    and are_blank(lines[end..])
    and (end == 0 or not lines[end - 1].bytes.trim().is_empty())
}

// Whether the last line that's neither blank nor a comment comes just before `end`.
spec fn is_output_end(below: [Line], end: Int) -> Bool {
  0 <= end <= below.size and every at in max(end - 1, 0)..below.size {
    (below[at].kind is :comment or below[at].text.bytes.trim().is_empty()) == (at >= end)
  }
}

// Whether the last line that can't stand for a blank one comes just before `end`.
spec fn is_needed_end(wanted: [ExpectedLine], end: Int) -> Bool {
  needs_no_blank_end(wanted, end) and every line in wanted[end..] { line.may_be_blank() }
}

spec fn needs_no_blank_end(wanted: [ExpectedLine], needed: Int) -> Bool {
  0 <= needed <= wanted.size and (needed == 0 or not wanted[needed - 1].may_be_blank())
}

spec fn are_blank(lines: [Str]) -> Bool {
  every line in lines { line.bytes.trim().is_empty() }
}

// Parses the output and the comments below a command's last line.
pub fn parse(below: [Line], wildcards: Wildcards) -> Expected {
  claim is_parsed_from(result, below, wildcards)

  var printed = List<Str>(), numbers = List<Size>()
  for line in below {
    if line.kind is :comment { continue }
    printed.push(line.text)
    numbers.push(line.number)
  }

  var with_comments: WithComments? = none
  if printed.size < below.size {
    all = parse_lines(below.map(line => line.text), wildcards)
    with_comments = WithComments { needed: needed_end(all[..output_end(below)]), lines: all }
  }

  parsed = parse_lines(printed, wildcards)
  Expected { needed: needed_end(parsed), lines: parsed, numbers, with_comments }
}

fn needed_end(wanted: [ExpectedLine]) -> Size {
  claim is_needed_end(wanted, result)

  wanted.find_last_where(line => not line.may_be_blank()).map(at => at + 1) else 0
}

fn output_end(below: [Line]) -> Size {
  claim is_output_end(below, result)

  last =
    below.find_last_where(line => line.kind is not :comment and not line.text.trim().is_empty())
  last.map(at => at + 1) else 0
}

fn parse_lines(lines: [Str], wildcards: Wildcards) -> List<ExpectedLine> {
  claim are_parsed_from(result, lines, wildcards)

  lines[..content_end(lines)].map(line => parse_line(line, wildcards))
}

// Blank lines at the end don't count, since tutorials put them between exchanges.
fn content_end(lines: [Str]) -> Size {
  claim is_content_end(lines, result)

  lines.find_last_where(line => not line.trim().is_empty()).map(at => at + 1) else 0
}

// Where fresh output departs from the transcript. Lines are numbered from 1.
pub type Mismatch =
  | differs(transcript_line: Int, fresh_line: Int)
  // The fresh output ended with no match for this line.
  | missing(transcript_line: Int)
  // The fresh output goes on after all that was expected.
  | extra(fresh_line: Int)

Mismatch is Shown {
  fn text(self) -> Text {
    match self {
      :differs(transcript_line, fresh_line) =>
        "line {fresh_line} of the output doesn't match line {transcript_line} of the transcript"
      :missing(transcript_line) =>
        "the output has nothing for line {transcript_line} of the transcript"
      :extra(fresh_line) => "the output from line {fresh_line} on isn't in the transcript"
    }
  }
}

// Whether the fresh lines differ from the wanted ones only at wildcards, apart from blank lines at
// the end. They may stop anywhere after the first `needed` of the wanted ones.
spec fn fits(wanted: [ExpectedLine], needed: Int, fresh: [Str]) -> Bool {
  decreases wanted.size

  if needed <= 0 and are_blank(fresh) { return true }
  line = wanted.first() else return false
  if line is :any_lines {
    return any taken in 0..=fresh.size { fits(wanted[1..], needed - 1, fresh[taken..]) }
  }

  fresh.size > 0 and line.stands_for(fresh[0]) and fits(wanted[1..], needed - 1, fresh[1..])
}

// Whether the fresh lines fit the output with none of its comments, or with them put back.
spec fn Expected.is_met_by(self, fresh: [Str]) -> Bool {
  fits(@lines, @needed, fresh)
    or (@with_comments is some(all) and fits(all.lines, all.needed, fresh))
}

// Whether the mismatch names lines that exist, and if it says that two differ, they do. It never
// names a comment.
spec fn Expected.is_true_of(self, mismatch: Mismatch, fresh: [Str]) -> Bool {
  match mismatch {
    :differs(transcript_line, fresh_line) => any at in 0..@lines.size {
      @numbers[at] == transcript_line
        and Mismatch.differs(at + 1, fresh_line).is_true_of(@lines, fresh)
    }
    :missing(transcript_line) => any at in 0..@lines.size {
      @numbers[at] == transcript_line and Mismatch.missing(at + 1).is_true_of(@lines, fresh)
    }
    :extra(_) => mismatch.is_true_of(@lines, fresh)
  }
}

// The same, where the wanted lines are numbered from 1.
spec fn Mismatch.is_true_of(self, wanted: [ExpectedLine], fresh: [Str]) -> Bool {
  match self {
    :differs(wanted_line, fresh_line) => wanted.get(wanted_line - 1) is some(line)
      and fresh.get(fresh_line - 1) is some(text)
      and not line.stands_for(text)
    :missing(wanted_line) => wanted.get(wanted_line - 1) is some(line) and line is not :any_lines
    :extra(fresh_line) => 1 <= fresh_line <= fresh.size and not are_blank(fresh[fresh_line - 1..])
  }
}

fn lines_of(fresh: Str) -> List<Str> {
  spec whole = fresh.split_inclusive('\n')
  claim result.size == whole.size
  claim every at, line in result { line == whole[at].bytes.trim_end_chars(ascii_set("\r\n")) }

  fresh.split_inclusive('\n').map(line => without_ending(line))
}

pub fn Expected.matches(self, fresh: Str) -> Bool {
  spec all = lines_of(fresh)
  claim result == @is_met_by(all)

  // Blank lines at the end never decide.
  claim result == @is_met_by(all[..content_end(all)])

  // Being allowed to stop early never counts against output that has every line.
  claim if fits(@lines, @lines.size, all) { result }
  claim if @with_comments is some(whole) and fits(whole.lines, whole.lines.size, all) { result }

  // Both facts are shown without the comments, and then with them.
  proof blank_end(@lines, @needed, all, content_end(all))
  proof needing_fewer(@lines, @needed, all)
  proof if @with_comments is some(whole) {
    blank_end(whole.lines, whole.needed, all, content_end(all))
    needing_fewer(whole.lines, whole.needed, all)
  }

  @misfit(lines_of(fresh)) is none
}

// Returns none if the fresh output matches, with none of the comments or with them put back.
pub fn Expected.mismatch(self, fresh: Str) -> Mismatch? {
  claim (result is none) == @is_met_by(lines_of(fresh))
  claim if result is some(mismatch) { @is_true_of(mismatch, lines_of(fresh)) }
  claim terminates

  fresh_lines = lines_of(fresh)
  misfit = try @misfit(fresh_lines)
  mismatch = misfit.explain(@lines, fresh_lines)
  match mismatch {
    :differs(wanted_line, fresh_line) => :differs(@numbers[wanted_line - 1], fresh_line)
    :missing(wanted_line) => :missing(@numbers[wanted_line - 1])
    :extra(_) => mismatch
  }
}

// If the fresh output fails, returns why it doesn't fit the output without comments.
fn Expected.misfit(self, fresh: [Str]) -> Misfit? {
  claim (result is none) == @is_met_by(fresh)
  claim if result is some(misfit) { misfit.is_true_of(@lines, fresh) }

  misfit = try compare(@lines, @needed, fresh)

  // What looks like a comment may be real output.
  if @with_comments is some(all) and compare(all.lines, all.needed, fresh) is none { return none }
  misfit
}

// A block of wanted lines that has no place in the fresh output.
type Misfit {
  // The block is `wanted[start..end]`.
  start: Size,
  end: Size,
  // How many fresh lines the blocks before it took.
  used: Size,
  // The first place that was tried. From any before it, a last block wouldn't end the output.
  earliest: Size,
  // The best of those that were tried, and how many lines match there.
  at: Size,
  matched: Size,
}

spec fn Misfit.is_true_of(self, wanted: [ExpectedLine], fresh: [Str]) -> Bool {
  @start <= @end <= wanted.size
    and is_block(wanted[@start..], @end - @start)
    and @used <= @earliest <= @at
    and run_matches(wanted[@start..@end], fresh, @at, @matched)
    and not run_matches(wanted[@start..@end], fresh, @at, @matched + 1)
    and (@start + @matched < @end or not are_blank(fresh[@at + @matched..]))
    and (@used == @earliest or @earliest + @end - @start <= content_end(fresh))
}

// The mismatch numbers the wanted lines from 1. This may search all of the fresh output, so it's
// kept apart from deciding whether that passes.
fn Misfit.explain(self, wanted: [ExpectedLine], fresh: [Str]) -> Mismatch {
  proved require @is_true_of(wanted, fresh)
  claim result.is_true_of(wanted, fresh)

  block = wanted[@start..@end]
  var at = @at, matched = @matched
  if @used < @earliest {
    (earlier, more) = best_place(block, fresh, @used, @earliest - 1)
    if more > matched {
      at = earlier
      matched = more
    }
  }

  fresh_line = at + matched + 1
  if matched == block.size { return :extra(fresh_line) }

  wanted_line = @start + matched + 1
  is_between_wildcards = @start > 0 and @end < wanted.size
  is_missing = fresh_line > content_end(fresh) or (matched == 0 and is_between_wildcards)
  if is_missing { :missing(wanted_line) } else { :differs(wanted_line, fresh_line) }
}

fn compare(wanted: [ExpectedLine], needed: Size, fresh: [Str]) -> Misfit? {
  proved require needed <= wanted.size
  claim (result is none) == fits(wanted, needed, fresh)
  claim if result is some(misfit) { misfit.is_true_of(wanted, fresh) }

  fresh_end = content_end(fresh)

  // A block is the lines up to the next `any_lines`. The earliest place for each block leaves the
  // most room for the others.
  var start = 0, used = 0
  loop {
    decreases wanted.size - start

    // The answer is that for the lines that are left, from the latest `any_lines` on.
    invariant start <= wanted.size and used <= fresh.size
    invariant if start == 0 {
      used == 0
    } else {
      wanted[start - 1] is :any_lines
        and fits(wanted, needed, fresh) == fits_from(wanted[start..], needed - start, fresh, used)
    }

    size = wanted[start..].find_where(line => line is :any_lines) else wanted.size - start
    is_first = start == 0
    is_last = start + size == wanted.size

    // The first block has to begin the output, and the last has to end it.
    earliest = if is_last and not is_first { max(used, fresh_end - size) } else { used }
    latest = if is_first { 0 } else { fresh.size }
    block = wanted[start..start + size]
    (at, matched) = best_place(block, fresh, earliest, latest)
    proof if is_first {
      first_block(wanted, size, needed, fresh)
    } else if is_last {
      last_block(wanted[start..], needed - start, fresh, used, fresh_end, at, matched)
    } else {
      middle_block(wanted[start..], size, needed - start, fresh, used, at, matched)
    }

    misfit = Misfit { start, end: start + size, used, earliest, at, matched }
    if matched < size {
      may_stop = stops_within(block, needed - start, fresh, fresh_end, earliest, latest)
      return if may_stop { none } else { misfit }
    }

    used = at + size
    if is_last {
      return if used < fresh_end { misfit } else { none }
    }

    start += size + 1
  }
}

// Returns the first of the places at which the most of the block's leading lines match, and how
// many do.
fn best_place(block: [ExpectedLine], fresh: [Str], earliest: Size, latest: Size) -> (Size, Size) {
  proved require earliest <= latest <= fresh.size
  claim is_best_place(block, fresh, earliest, latest, result.0, result.1)

  var best = earliest, most = 0
  for at in earliest..=latest {
    // The best place so far does match that many lines.
    invariant earliest <= best <= at and run_matches(block, fresh, best, most)

    // No place that has been tried does better, and no earlier one does as well.
    invariant (every tried in earliest..at { not run_matches(block, fresh, tried, most + 1) })
      and every tried in earliest..best { not run_matches(block, fresh, tried, most) }

    matched = matched_at(block, fresh, at)
    if matched > most {
      best = at
      most = matched
    }

    // No later place could do better.
    if most == block.size or at + most >= fresh.size { break }
  }

  (best, most)
}

// Whether the fresh output may stop partway through the block, at one of these places.
fn stops_within(
  block: [ExpectedLine],
  needed: Int,
  fresh: [Str],
  fresh_end: Size,
  earliest: Size,
  latest: Size,
) -> Bool {
  proved require is_content_end(fresh, fresh_end) and latest <= fresh.size
  claim result == any at in earliest..=latest { stops_at(block, needed, fresh, at) }

  for at in max(earliest, fresh_end - block.size)..=latest {
    if fresh.size - at < needed { break }
    matched = matched_at(block, fresh, at)
    if matched >= needed and at + matched >= fresh_end { return true }
  }

  false
}

// Whether at least `needed` of the block's leading lines match from `at` on, and end the output.
spec fn stops_at(block: [ExpectedLine], needed: Int, fresh: [Str], at: Int) -> Bool {
  any count in needed..=block.size {
    run_matches(block, fresh, at, count) and are_blank(fresh[at + count..])
  }
}

// Returns how many of the block's leading lines match the fresh ones from `at` on.
fn matched_at(block: [ExpectedLine], fresh: [Str], at: Size) -> Size {
  proved require at <= fresh.size
  claim run_matches(block, fresh, at, result) and not run_matches(block, fresh, at, result + 1)

  var matched = 0
  while matched < block.size
      and at + matched < fresh.size
      and block[matched].accepts(fresh[at + matched]) {
    matched += 1
  }

  matched
}

spec fn is_best_place(
  block: [ExpectedLine],
  fresh: [Str],
  earliest: Int,
  latest: Int,
  at: Int,
  count: Int,
) -> Bool {
  earliest <= at <= latest
    and run_matches(block, fresh, at, count)
    and every other in earliest..=latest {
      not run_matches(block, fresh, other, if other < at { count } else { count + 1 })
    }
}

// Whether the block's first `count` lines match the fresh ones from `at` on.
spec fn run_matches(block: [ExpectedLine], fresh: [Str], at: Int, count: Int) -> Bool {
  0 <= count <= block.size
    and 0 <= at <= fresh.size - count
    and every n in 0..count { block[n].stands_for(fresh[at + n]) }
}
