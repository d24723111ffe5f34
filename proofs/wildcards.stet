// Why the earliest place for each part of a line is as good as any, and which lines take blank
// ones.

part of wildcards

proof fn needs_last(text: [u8], parts: [Text], last: [u8]) {
  decreases parts.size
  claim if has_in_order(text, parts, last) { text.ends_with(last) }

  if parts.first() is some(part) {
    prove every at in 0..=text.size - part.size {
      if has_in_order(text[at + part.size..], parts[1..], last) { text.ends_with(last) }
    } by {
      needs_last(text[at + part.size..], parts[1..], last)
    }
  }
}

// The first part can be taken at its first place, since the wildcard after it takes up the slack.
proof fn earliest_part(text: Str, parts: [Text], last: [u8]) {
  require parts.size > 0

  spec part = parts[0]
  spec first = first_split_index(text, part, 0)
  spec whole = text.bytes + last
  claim has_in_order(whole, parts, last)
    == (first >= 0 and has_in_order(text.bytes[first + part.size..] + last, parts[1..], last))

  prove every at in 0..=whole.size {
    if appears_at(whole, part, at) and has_in_order(whole[at + part.size..], parts[1..], last) {
      first >= 0 and has_in_order(whole[first + part.size..], parts[1..], last)
    }
  } by {
    needs_last(whole[at + part.size..], parts[1..], last)
    utf8_match(text, part, at)
    prove can_split_at(text, part, if part.size == 0 { 0 } else { at })
  }
}

pub proof fn takes_blank(line: ExpectedLine, text: Str) {
  claim if line.stands_for(text) and text.bytes.trim().is_empty() { line.may_be_blank() }

  if line is :wild(first, middle, last) and text.starts_with(first) {
    has_blank_parts(text.bytes[first.size..], middle, last)
  }
}

proof fn has_blank_parts(text: [u8], parts: [Text], last: [u8]) {
  decreases parts.size
  claim if has_in_order(text, parts, last) and text.trim().is_empty() {
    last.trim().is_empty() and every part in parts { part.bytes.trim().is_empty() }
  }

  if parts.first() is some(part) {
    prove every at in 0..=text.size - part.size {
      if has_in_order(text[at + part.size..], parts[1..], last) and text.trim().is_empty() {
        last.trim().is_empty() and every later in parts[1..] { later.bytes.trim().is_empty() }
      }
    } by {
      has_blank_parts(text[at + part.size..], parts[1..], last)
    }
  }
}

proof fn has_own_parts(parts: [Text], last: [u8]) {
  spec text = parts.flat_map(part => part.bytes) + last

  decreases parts.size

  claim has_in_order(text, parts, last)
  claim if last.trim().is_empty() and every part in parts { part.bytes.trim().is_empty() } {
    text.trim().is_empty()
  }

  if parts.first() is some(part) {
    has_own_parts(parts[1..], last)
    prove text == part.bytes + (parts[1..].flat_map(later => later.bytes) + last)
    prove appears_at(text, part, 0)
  }
}
