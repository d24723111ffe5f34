// Says where fresh output that has failed departs from the transcript.

import ./comparison { Misfit, are_blank, best_place, content_end }
import ./wildcards { ExpectedLine }

// Where fresh output departs from the transcript. Lines are numbered from 1.
pub type Mismatch =
  | differs(transcript_line: Int, fresh_line: Int)
  // The fresh output ended with no match for this line.
  | missing(transcript_line: Int)
  // The fresh output goes on after all that was expected.
  | extra(fresh_line: Int)

Mismatch is Shown {
  fn text(self) -> Text {
    match self {
      :differs(transcript_line, fresh_line) =>
        "line {fresh_line} of the output doesn't match line {transcript_line} of the transcript"
      :missing(transcript_line) =>
        "the output has nothing for line {transcript_line} of the transcript"
      :extra(fresh_line) => "the output from line {fresh_line} on isn't in the transcript"
    }
  }
}

// Whether the mismatch names lines that exist, and if it says that two differ, they do. `numbers`
// has each wanted line's number in the transcript, so no other line, such as a comment, is named.
internal spec fn Mismatch.is_true_of(
  self,
  wanted: [ExpectedLine],
  numbers: [Size],
  fresh: [Str],
) -> Bool {
  match self {
    :differs(transcript_line, fresh_line) => fresh.get(fresh_line - 1) is some(text)
      and any at, line in wanted {
        numbers.get(at) == transcript_line and not line.stands_for(text)
      }
    :missing(transcript_line) => any at, line in wanted {
      numbers.get(at) == transcript_line and line is not :any_lines
    }
    :extra(fresh_line) => 1 <= fresh_line <= fresh.size and not are_blank(fresh[fresh_line - 1..])
  }
}

// This may search all of the fresh output, so it's kept apart from deciding whether that passes.
pub fn explain(misfit: Misfit, wanted: [ExpectedLine], numbers: [Size], fresh: [Str]) -> Mismatch {
  proved require misfit.describes(wanted, fresh) and wanted.size <= numbers.size
  claim result.is_true_of(wanted, numbers, fresh)

  segment = wanted[misfit.start..misfit.end]
  var at = misfit.at, matched = misfit.matched
  if misfit.used < misfit.earliest {
    (earlier, more) = best_place(segment, fresh, misfit.used, misfit.earliest - 1)
    if more > matched {
      at = earlier
      matched = more
    }
  }

  fresh_line = at + matched + 1
  if matched == segment.size { return :extra(fresh_line) }

  transcript_line = numbers[misfit.start + matched]
  is_between_wildcards = misfit.start > 0 and misfit.end < wanted.size
  is_missing = fresh_line > content_end(fresh) or (matched == 0 and is_between_wildcards)
  if is_missing { :missing(transcript_line) } else { :differs(transcript_line, fresh_line) }
}
