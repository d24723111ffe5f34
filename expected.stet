// What the lines below a command say that it prints, with their comments and without.

import ./comparison {
  Misfit, blank_end, compare, content_end, fits, is_content_end, needing_fewer, needs_no_blank_end,
}
import ./lines { Line, without_ending }
import ./mismatch { Mismatch, explain }
import ./wildcards { ExpectedLine, Wildcards, parse_line }

// What looks like a comment may be real output, so there can be two versions of what's expected. A
// caller is given the one without comments, and that holds the other.
pub type Expected {
  // The output, without comments.
  pub readonly lines: List<ExpectedLine>,
  // Where each of those is in the transcript.
  numbers: List<Size>,
  // Fresh output may stop anywhere after this many. The rest can stand for blank lines, or may be
  // the author's remarks after what was printed.
  needed: Size,
  // The version with the comments put back, if there are any.
  with_comments: Box<Expected>? = none,
}
  claim @lines.size <= @numbers.size and needs_no_blank_end(@lines, @needed)

// Whether this is what the lines below a command say, with these markers.
pub spec fn is_parsed_from(parsed: Expected, below: [Line], wildcards: Wildcards) -> Bool {
  parsed.is_version_of(below.filter(line => line.kind is not :comment), wildcards)
    and is_needed_end(parsed.lines, parsed.needed)
    and if parsed.with_comments is some(other) {
      other.is_version_of(below, wildcards)
    } else {
      every line in below { line.kind is not :comment }
    }
}

spec fn Expected.is_version_of(self, shown: [Line], wildcards: Wildcards) -> Bool {
  are_parsed_from(@lines, shown.map(line => line.text), wildcards)
    and @numbers == shown.map(line => line.number)
    and any end in 0..=@lines.size {
      is_output_end(shown, end) and is_needed_end(@lines[..end], @needed)
    }
}

spec fn are_parsed_from(parsed: [ExpectedLine], lines: [Str], wildcards: Wildcards) -> Bool {
  is_content_end(lines, parsed.size)
    and every at, line in parsed { line.is_parsed_from(lines[at], wildcards) }
}

// Whether the last line that's neither blank nor a comment comes just before `end`.
spec fn is_output_end(below: [Line], end: Int) -> Bool {
  0 <= end <= below.size and every at in max(end - 1, 0)..below.size {
    (below[at].kind is :comment or below[at].text.bytes.trim().is_empty()) == (at >= end)
  }
}

// Whether the last line that can't stand for a blank one comes just before `end`.
spec fn is_needed_end(wanted: [ExpectedLine], end: Int) -> Bool {
  needs_no_blank_end(wanted, end) and every line in wanted[end..] { line.may_be_blank() }
}

// Parses the output and the comments below a command's last line.
pub fn parse(below: [Line], wildcards: Wildcards) -> Expected {
  claim is_parsed_from(result, below, wildcards)

  var parsed = parse_version(below, wildcards, keeps_comments: false)
  if parsed.numbers.size < below.size {
    parsed.with_comments = Box.of(parse_version(below, wildcards, keeps_comments: true))
  }

  parsed
}

spec fn kept(below: [Line], keeps_comments: Bool) -> [Line] {
  if keeps_comments { below } else { below.filter(line => line.kind is not :comment) }
}

fn parse_version(below: [Line], wildcards: Wildcards, keeps_comments: Bool) -> Expected {
  spec shown = kept(below, keeps_comments)
  claim result.is_version_of(shown, wildcards) and result.with_comments is none
  claim keeps_comments or is_needed_end(result.lines, result.needed)

  var texts = List<Str>(), numbers = List<Size>()
  texts.reserve(below.size)
  numbers.reserve(below.size)
  for at, line in below {
    invariant texts == kept(below[..at], keeps_comments).map(each => each.text)
      and numbers == kept(below[..at], keeps_comments).map(each => each.number)

    if line.kind is :comment and not keeps_comments { continue }
    texts.push(line.text)
    numbers.push(line.number)
  }

  // Blank lines at the end don't count, since tutorials put them between exchanges.
  parsed = texts[..content_end(texts)].map(text => parse_line(text, wildcards))

  // Comments after the output may be the author's remarks.
  end = if keeps_comments { output_end(below) } else { parsed.size }
  Expected { needed: needed_end(parsed[..end]), lines: parsed, numbers }
}

fn needed_end(wanted: [ExpectedLine]) -> Size {
  claim is_needed_end(wanted, result)

  wanted.find_last_where(line => not line.may_be_blank()).map(at => at + 1) else 0
}

fn output_end(below: [Line]) -> Size {
  claim is_output_end(below, result)

  last =
    below.find_last_where(line => line.kind is not :comment and not line.text.trim().is_empty())
  last.map(at => at + 1) else 0
}

spec fn Expected.versions(self) -> List<Expected> {
  if @with_comments is some(other) { [self, other.value] } else { [self] }
}

// Whether the fresh lines fit the output with none of its comments, or with them put back.
spec fn Expected.is_met_by(self, fresh: [Str]) -> Bool {
  any version in @versions() { fits(version.lines, version.needed, fresh) }
}

fn lines_of(fresh: Str) -> List<Str> {
  spec whole = fresh.split_inclusive('\n')
  claim result.size == whole.size
  claim every at, line in result { line == whole[at].bytes.trim_end_chars(ascii_set("\r\n")) }

  fresh.split_inclusive('\n').map(line => without_ending(line))
}

pub fn Expected.matches(self, fresh: Str) -> Bool {
  spec all = lines_of(fresh)
  claim result == @is_met_by(all)

  // Blank lines at the end never decide.
  claim result == @is_met_by(all[..content_end(all)])

  // Being allowed to stop early never counts against output that has every line.
  claim every version in @versions() {
    if fits(version.lines, version.lines.size, all) { result }
  }

  prove every version in @versions() {
    fits(version.lines, version.needed, all)
        == fits(version.lines, version.needed, all[..content_end(all)])
      and if fits(version.lines, version.lines.size, all) {
        fits(version.lines, version.needed, all)
      }
  } by {
    blank_end(version.lines, version.needed, all, content_end(all))
    needing_fewer(version.lines, version.needed, all)
  }

  @misfit(lines_of(fresh)) is none
}

// Returns none if the fresh output matches, with none of the comments or with them put back.
pub fn Expected.mismatch(self, fresh: Str) -> Mismatch? {
  claim (result is none) == @is_met_by(lines_of(fresh))
  claim if result is some(mismatch) { mismatch.is_true_of(@lines, @numbers, lines_of(fresh)) }
  claim terminates

  fresh_lines = lines_of(fresh)
  misfit = try @misfit(fresh_lines)
  explain(misfit, @lines, @numbers, fresh_lines)
}

// If the fresh output fails, returns why it doesn't fit the output without comments.
fn Expected.misfit(self, fresh: [Str]) -> Misfit? {
  claim (result is none) == @is_met_by(fresh)
  claim if result is some(misfit) { misfit.describes(@lines, fresh) }

  misfit = try @own_misfit(fresh)
  if @with_comments is some(other) and other.own_misfit(fresh) is none { none } else { misfit }
}

// Compares the fresh lines with this version alone.
fn Expected.own_misfit(self, fresh: [Str]) -> Misfit? { compare(@lines, @needed, fresh) }
