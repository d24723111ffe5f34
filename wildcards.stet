// One line of expected output: parsing its wildcards, and matching a fresh line with it.

part proofs/wildcards

pub type Marker = Text where not it.is_empty(), "can't be empty"

// How wildcards are written. Set one to none if its marker is just text in your transcripts.
pub data Wildcards {
  // Stands for any text within a line, including none.
  any_text: Marker? = "[..]",
  // Alone on a line, stands for any number of lines, including none.
  any_lines: Marker? = "...",
}

pub type ExpectedLine =
  | exact(Text)
  // Fixed texts, with a wildcard between each and the next. They may be empty.
  | wild(first: Text, middle: List<Text>, last: Text)
  | any_lines

internal spec fn ExpectedLine.is_parsed_from(self, line: [u8], wildcards: Wildcards) -> Bool {
  if wildcards.any_lines is some(marker) and line.trim() == marker { return self is :any_lines }

  parts = if wildcards.any_text is some(marker) { line.text_parts(marker) } else { [line] }
  match self {
    :exact(text) => parts.size == 1 and text == line
    :wild(first, middle, last) =>
      parts == [first.bytes] + middle.map(part => part.bytes) + [last.bytes]
    :any_lines => false
  }
}

pub fn parse_line(line: Str, wildcards: Wildcards) -> ExpectedLine {
  claim result.is_parsed_from(line, wildcards)

  if wildcards.any_lines is some(marker) and line.trim() == marker { return :any_lines }

  marker = wildcards.any_text else return :exact(line)
  parts = line.split_text(marker)
  if parts.size < 2 { return :exact(line) }
  :wild(parts[0], parts[1..parts.size - 1].map(part => Text(part)), parts[parts.size - 1])
}

// Whether some text can be put in place of each wildcard so as to give this line.
internal spec fn ExpectedLine.stands_for(self, line: [u8]) -> Bool {
  opaque
  match self {
    :exact(text) => line == text
    :wild(first, middle, last) =>
      line.starts_with(first) and has_in_order(line[first.size..], middle, last)
    :any_lines => true
  }
}

// Whether the text is these parts and then `last`, with anything at all before each.
spec fn has_in_order(text: [u8], parts: [Text], last: [u8]) -> Bool {
  part = parts.first() else return text.ends_with(last)
  any at in 0..=text.size {
    appears_at(text, part, at) and has_in_order(text[at + part.size..], parts[1..], last)
  }
}

internal fn ExpectedLine.accepts(self, line: Str) -> Bool {
  claim result == @stands_for(line)

  match self {
    :exact(text) => line == text
    :wild(first, middle, last) => {
      after_first = line.strip_prefix(first) else return false
      proof needs_last(after_first, middle, last)
      var rest = after_first.strip_suffix(last) else return false

      // The earliest place for each part leaves the most room for the others.
      for at, part in middle {
        invariant @stands_for(line) == has_in_order(rest.bytes + last, middle[at..], last)

        proof earliest_part(rest, middle[at..], last)
        rest = rest.cut_text(part).1 else return false
      }

      true
    }
    :any_lines => true
  }
}

// The line that it stands for if its wildcards take no text.
spec fn ExpectedLine.fixed_text(self) -> [u8] {
  match self {
    :exact(text) => text.bytes
    :wild(first, middle, last) => first.bytes + (middle.flat_map(part => part.bytes) + last)
    :any_lines => []
  }
}

// Whether it can stand for a blank line, which is one that has only ASCII whitespace.
internal fn ExpectedLine.may_be_blank(self) -> Bool {
  claim if result {
    @stands_for(@fixed_text()) and @fixed_text().trim().is_empty()
  }

  proof if self is :wild(_, middle, last) { has_own_parts(middle, last) }
  match self {
    :exact(text) => text.trim().is_empty()
    :wild(first, middle, last) => first.trim().is_empty()
      and middle.all(part => part.trim().is_empty())
      and last.trim().is_empty()
    :any_lines => true
  }
}
