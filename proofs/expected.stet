// Why the earliest place for each part of the expected output is as good as any.

part of expected

proof fn needs_last(text: [u8], parts: [Text], last: [u8]) {
  decreases parts.size
  claim if has_in_order(text, parts, last) { text.ends_with(last) }

  if parts.first() is some(part) {
    prove every at in 0..=text.size - part.size {
      if has_in_order(text[at + part.size..], parts[1..], last) { text.ends_with(last) }
    } by {
      needs_last(text[at + part.size..], parts[1..], last)
    }
  }
}

// The wildcard before the parts can take more text.
proof fn with_more_before(text: [u8], skipped: Int, parts: [Text], last: [u8]) {
  require 0 <= skipped <= text.size, has_in_order(text[skipped..], parts, last)
  claim has_in_order(text, parts, last)

  if parts.first() is some(part) {
    prove every at in 0..=text.size - skipped {
      if appears_at(text[skipped..], part, at)
          and has_in_order(text[skipped..][at + part.size..], parts[1..], last) {
        has_in_order(text, parts, last)
      }
    } by {
      prove appears_at(text, part, skipped + at)
      prove text[skipped..][at + part.size..] == text[skipped + at + part.size..]
    }
  }
}

proof fn earliest_part(text: Str, parts: [Text], last: [u8]) {
  require parts.size > 0

  spec part = parts[0]
  spec first = first_split_index(text, part, 0)
  spec whole = text.bytes + last
  claim has_in_order(whole, parts, last)
    == (first >= 0 and has_in_order(text.bytes[first + part.size..] + last, parts[1..], last))

  if first >= 0 {
    prove appears_at(whole, part, first)
    prove whole[first + part.size..] == text.bytes[first + part.size..] + last
  }

  prove every at in 0..=whole.size {
    if appears_at(whole, part, at) and has_in_order(whole[at + part.size..], parts[1..], last) {
      first >= 0 and has_in_order(whole[first + part.size..], parts[1..], last)
    }
  } by {
    needs_last(whole[at + part.size..], parts[1..], last)
    prove appears_at(text, part, at)
    utf8_match(text, part, at)
    prove can_split_at(text, part, if part.size == 0 { 0 } else { at })
    prove 0 <= first <= at
    prove whole[first + part.size..][at - first..] == whole[at + part.size..]
    with_more_before(whole[first + part.size..], at - first, parts[1..], last)
  }
}
