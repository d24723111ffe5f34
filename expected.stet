// Expected output with wildcards, and comparing fresh output with it.

import ./lines { without_ending }

pub type Marker = Text where not it.is_empty(), "can't be empty"

// How wildcards are written. Set one to none if its marker is just text in your transcripts.
pub data Wildcards {
  // Stands for any text within a line, including none.
  any_text: Marker? = "[..]",
  // Alone on a line, stands for any number of lines, including none.
  any_lines: Marker? = "...",
}

pub type ExpectedLine =
  | exact(Text)
  // Fixed texts, with a wildcard between each and the next. They may be empty.
  | wild(first: Text, middle: List<Text>, last: Text)
  | any_lines

// `lines_before` counts the lines of the transcript that come before the output.
pub type Expected { pub readonly lines: List<ExpectedLine>, lines_before: Size }

pub fn parse(lines: [Str], wildcards: Wildcards, lines_before: Size) -> Expected {
  Expected {
    lines: lines[..content_end(lines)].map(line => parse_line(line, wildcards)),
    lines_before,
  }
}

// Blank lines at the end don't count, since tutorials put them between exchanges.
fn content_end(lines: [Str]) -> Size {
  lines.find_last_where(line => not line.trim().is_empty()).map(at => at + 1) else 0
}

fn parse_line(line: Str, wildcards: Wildcards) -> ExpectedLine {
  if wildcards.any_lines is some(marker) and line.trim() == marker { return :any_lines }

  marker = wildcards.any_text else return :exact(line)
  parts = line.split_text(marker)
  if parts.size < 2 { return :exact(line) }
  :wild(parts[0], parts[1..parts.size - 1].map(part => Text(part)), parts[parts.size - 1])
}

fn ExpectedLine.accepts(self, line: Str) -> Bool {
  match self {
    :exact(text) => line == text
    :wild(first, middle, last) => {
      after_first = line.strip_prefix(first) else return false
      var rest = after_first.strip_suffix(last) else return false

      // The earliest place for each part leaves the most room for the others.
      for part in middle { rest = rest.cut_text(part).1 else return false }
      true
    }
    :any_lines => true
  }
}

// Where fresh output departs from the transcript. Lines are numbered from 1.
pub type Mismatch =
  | differs(transcript_line: Int, fresh_line: Int)
  // The fresh output ended with no match for this line.
  | missing(transcript_line: Int)
  // The fresh output goes on after all that was expected.
  | extra(fresh_line: Int)

Mismatch is Shown {
  fn text(self) -> Text {
    match self {
      :differs(transcript_line, fresh_line) =>
        "line {fresh_line} of the output doesn't match line {transcript_line} of the transcript"
      :missing(transcript_line) =>
        "the output has nothing for line {transcript_line} of the transcript"
      :extra(fresh_line) => "the output from line {fresh_line} on isn't in the transcript"
    }
  }
}

pub fn Expected.matches(self, fresh: Str) -> Bool { @mismatch(fresh) is none }

// Returns none if the fresh output matches.
pub fn Expected.mismatch(self, fresh: Str) -> Mismatch? {
  claim terminates

  fresh_lines = fresh.split_inclusive('\n').map(line => without_ending(line))
  fresh_end = content_end(fresh_lines)

  // A block is the lines up to the next `any_lines`. The earliest place for each block leaves the
  // most room for the others.
  var start = 0, used = 0
  loop {
    decreases @lines.size - start

    size = @lines[start..].find_where(line => line is :any_lines) else @lines.size - start
    is_first = start == 0
    is_last = start + size == @lines.size

    // The first block has to begin the output, and the last has to end it.
    earliest = if is_last and not is_first { max(used, fresh_end - size) } else { used }
    latest = if is_first { 0 } else { fresh_lines.size }
    (at, matched) = best_place(@lines[start..start + size], fresh_lines, earliest, latest)
    used = at + matched

    if matched < size {
      transcript_line = @lines_before + start + matched + 1
      is_missing = used >= fresh_end or (matched == 0 and not is_first and not is_last)
      return if is_missing {
        :missing(transcript_line)
      } else {
        :differs(transcript_line, used + 1)
      }
    }

    if is_last {
      return if used < fresh_end { :extra(used + 1) } else { none }
    }

    start += size + 1
  }
}

// Returns the first of the places at which the most of the block's leading lines match, and how
// many do.
fn best_place(block: [ExpectedLine], fresh: [Str], earliest: Size, latest: Size) -> (Size, Size) {
  var best = earliest, most = 0
  for at in earliest..=latest {
    var matched = 0
    while matched < block.size
        and at + matched < fresh.size
        and block[matched].accepts(fresh[at + matched]) {
      matched += 1
    }

    if matched > most {
      best = at
      most = matched
    }

    if most == block.size { break }
  }

  (best, most)
}
