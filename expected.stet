// What the lines below a command say that it prints, with their comments and without.

import ./comparison {
  are_blank, blank_end, compare, content_end, fits, is_content_end, needing_fewer,
  needs_no_blank_end, Misfit,
}
import ./lines { Line, without_ending }
import ./mismatch { Mismatch, explain }
import ./wildcards { ExpectedLine, Wildcards, parse_line }

pub type Expected {
  // The output, without comments.
  pub readonly lines: List<ExpectedLine>,
  // Where each of those is in the transcript.
  numbers: List<Size>,
  // Fresh output may stop anywhere after this many, since the rest can stand for blank lines.
  needed: Size,
  // The output with its comments put back, if it has any.
  with_comments: WithComments?,
}
  claim @lines.size <= @numbers.size and is_needed_end(@lines, @needed)

// Fresh output may stop anywhere after the first `needed` lines, since the author's remarks may
// follow what was printed.
type WithComments { lines: List<ExpectedLine>, needed: Size }
  claim needs_no_blank_end(@lines, @needed)

// Whether this is what the lines below a command say, with these markers.
pub spec fn is_parsed_from(parsed: Expected, below: [Line], wildcards: Wildcards) -> Bool {
  printed = below.filter(line => line.kind is not :comment)
  are_parsed_from(parsed.lines, printed.map(line => line.text), wildcards)
    and parsed.numbers == printed.map(line => line.number)
    and if parsed.with_comments is some(all) {
      are_parsed_from(all.lines, below.map(line => line.text), wildcards)
        and any end in 0..=all.lines.size {
          is_output_end(below, end) and is_needed_end(all.lines[..end], all.needed)
        }
    } else {
      every line in below { line.kind is not :comment }
    }
}

spec fn are_parsed_from(parsed: [ExpectedLine], lines: [Str], wildcards: Wildcards) -> Bool {
  is_content_end(lines, parsed.size)
    and every at, line in parsed { line.is_parsed_from(lines[at], wildcards) }
}

// Whether the last line that's neither blank nor a comment comes just before `end`.
spec fn is_output_end(below: [Line], end: Int) -> Bool {
  0 <= end <= below.size and every at in max(end - 1, 0)..below.size {
    (below[at].kind is :comment or below[at].text.bytes.trim().is_empty()) == (at >= end)
  }
}

// Whether the last line that can't stand for a blank one comes just before `end`.
spec fn is_needed_end(wanted: [ExpectedLine], end: Int) -> Bool {
  needs_no_blank_end(wanted, end) and every line in wanted[end..] { line.may_be_blank() }
}

// Parses the output and the comments below a command's last line.
pub fn parse(below: [Line], wildcards: Wildcards) -> Expected {
  claim is_parsed_from(result, below, wildcards)

  var printed = List<Str>(), numbers = List<Size>()
  for line in below {
    if line.kind is :comment { continue }
    printed.push(line.text)
    numbers.push(line.number)
  }

  var with_comments: WithComments? = none
  if printed.size < below.size {
    all = parse_lines(below.map(line => line.text), wildcards)
    with_comments = WithComments { needed: needed_end(all[..output_end(below)]), lines: all }
  }

  parsed = parse_lines(printed, wildcards)
  Expected { needed: needed_end(parsed), lines: parsed, numbers, with_comments }
}

fn needed_end(wanted: [ExpectedLine]) -> Size {
  claim is_needed_end(wanted, result)

  wanted.find_last_where(line => not line.may_be_blank()).map(at => at + 1) else 0
}

fn output_end(below: [Line]) -> Size {
  claim is_output_end(below, result)

  last =
    below.find_last_where(line => line.kind is not :comment and not line.text.trim().is_empty())
  last.map(at => at + 1) else 0
}

fn parse_lines(lines: [Str], wildcards: Wildcards) -> List<ExpectedLine> {
  claim are_parsed_from(result, lines, wildcards)

  lines[..content_end(lines)].map(line => parse_line(line, wildcards))
}

// Whether the fresh lines fit the output with none of its comments, or with them put back.
spec fn Expected.is_met_by(self, fresh: [Str]) -> Bool {
  fits(@lines, @needed, fresh)
    or (@with_comments is some(all) and fits(all.lines, all.needed, fresh))
}

fn lines_of(fresh: Str) -> List<Str> {
  spec whole = fresh.split_inclusive('\n')
  claim result.size == whole.size
  claim every at, line in result { line == whole[at].bytes.trim_end_chars(ascii_set("\r\n")) }

  fresh.split_inclusive('\n').map(line => without_ending(line))
}

pub fn Expected.matches(self, fresh: Str) -> Bool {
  spec all = lines_of(fresh)
  claim result == @is_met_by(all)

  // Blank lines at the end never decide.
  claim result == @is_met_by(all[..content_end(all)])

  // Being allowed to stop early never counts against output that has every line.
  claim if fits(@lines, @lines.size, all) { result }
  claim if @with_comments is some(whole) and fits(whole.lines, whole.lines.size, all) { result }

  // Both facts are shown without the comments, and then with them.
  proof blank_end(@lines, @needed, all, content_end(all))
  proof needing_fewer(@lines, @needed, all)
  proof if @with_comments is some(whole) {
    blank_end(whole.lines, whole.needed, all, content_end(all))
    needing_fewer(whole.lines, whole.needed, all)
  }

  @misfit(lines_of(fresh)) is none
}

// Returns none if the fresh output matches, with none of the comments or with them put back.
pub fn Expected.mismatch(self, fresh: Str) -> Mismatch? {
  claim (result is none) == @is_met_by(lines_of(fresh))
  claim if result is some(mismatch) { mismatch.is_true_of(@lines, @numbers, lines_of(fresh)) }
  claim terminates

  fresh_lines = lines_of(fresh)
  misfit = try @misfit(fresh_lines)
  explain(misfit, @lines, @numbers, fresh_lines)
}

// If the fresh output fails, returns why it doesn't fit the output without comments.
fn Expected.misfit(self, fresh: [Str]) -> Misfit? {
  claim (result is none) == @is_met_by(fresh)
  claim if result is some(misfit) { misfit.describes(@lines, fresh) }

  misfit = try compare(@lines, @needed, fresh)

  // What looks like a comment may be real output.
  if @with_comments is some(all) and compare(all.lines, all.needed, fresh) is none { return none }
  misfit
}
