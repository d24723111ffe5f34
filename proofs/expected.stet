// Why the earliest place for each part of the expected output is as good as any.

part of expected

proof fn needs_last(text: [u8], parts: [Text], last: [u8]) {
  decreases parts.size
  claim if has_in_order(text, parts, last) { text.ends_with(last) }

  if parts.first() is some(part) {
    prove every at in 0..=text.size - part.size {
      if has_in_order(text[at + part.size..], parts[1..], last) { text.ends_with(last) }
    } by {
      needs_last(text[at + part.size..], parts[1..], last)
    }
  }
}

// The wildcard before the parts can take more text.
proof fn with_more_before(text: [u8], skipped: Int, parts: [Text], last: [u8]) {
  require 0 <= skipped <= text.size, has_in_order(text[skipped..], parts, last)
  claim has_in_order(text, parts, last)

  if parts.first() is some(part) {
    prove every at in 0..=text.size - skipped {
      if appears_at(text[skipped..], part, at)
          and has_in_order(text[skipped..][at + part.size..], parts[1..], last) {
        has_in_order(text, parts, last)
      }
    } by {
      prove appears_at(text, part, skipped + at)
      prove text[skipped..][at + part.size..] == text[skipped + at + part.size..]
    }
  }
}

proof fn earliest_part(text: Str, parts: [Text], last: [u8]) {
  require parts.size > 0

  spec part = parts[0]
  spec first = first_split_index(text, part, 0)
  spec whole = text.bytes + last
  claim has_in_order(whole, parts, last)
    == (first >= 0 and has_in_order(text.bytes[first + part.size..] + last, parts[1..], last))

  if first >= 0 {
    prove appears_at(whole, part, first)
    prove whole[first + part.size..] == text.bytes[first + part.size..] + last
  }

  prove every at in 0..=whole.size {
    if appears_at(whole, part, at) and has_in_order(whole[at + part.size..], parts[1..], last) {
      first >= 0 and has_in_order(whole[first + part.size..], parts[1..], last)
    }
  } by {
    needs_last(whole[at + part.size..], parts[1..], last)
    prove appears_at(text, part, at)
    utf8_match(text, part, at)
    prove can_split_at(text, part, if part.size == 0 { 0 } else { at })
    prove 0 <= first <= at
    prove whole[first + part.size..][at - first..] == whole[at + part.size..]
    with_more_before(whole[first + part.size..], at - first, parts[1..], last)
  }
}

// Whether the wanted lines fit the fresh ones from `used` on, or from any later one.
spec fn fits_from(wanted: [ExpectedLine], fresh: [Str], used: Int) -> Bool {
  any at in max(used, 0)..=fresh.size { fits(wanted, fresh[at..]) }
}

spec fn is_block(wanted: [ExpectedLine], size: Int) -> Bool {
  0 <= size <= wanted.size and every n in 0..size { wanted[n] is not :any_lines }
}

// A block takes one fresh line for each of its own.
proof fn takes_block(wanted: [ExpectedLine], size: Int, fresh: [Str], at: Int) {
  require is_block(wanted, size), 0 <= at <= fresh.size
  decreases size
  claim fits(wanted, fresh[at..])
    == (run_matches(wanted[..size], fresh, at, size) and fits(wanted[size..], fresh[at + size..]))

  if size > 0 {
    takes_block(wanted, size - 1, fresh, at)
    if at + size <= fresh.size {
      prove wanted[size - 1..][1..] == wanted[size..]
      prove fresh[at + size - 1..][1..] == fresh[at + size..]
    }
  }
}

proof fn takes_any_lines(wanted: [ExpectedLine], fresh: [Str], at: Int) {
  require wanted.size > 0, wanted[0] is :any_lines, 0 <= at <= fresh.size
  claim fits(wanted, fresh[at..]) == fits_from(wanted[1..], fresh, at)

  prove every later in at..=fresh.size {
    if fits(wanted[1..], fresh[later..]) { fits(wanted, fresh[at..]) }
  } by {
    prove fresh[at..][later - at..] == fresh[later..]
  }

  prove every taken in 0..=fresh.size - at {
    if fits(wanted[1..], fresh[at..][taken..]) { fits_from(wanted[1..], fresh, at) }
  } by {
    prove fresh[at..][taken..] == fresh[at + taken..]
  }
}

// What it takes for the wanted lines to fit, if their first block stands at `at`.
proof fn block_at(wanted: [ExpectedLine], size: Int, fresh: [Str], at: Int) {
  require is_block(wanted, size),
    size == wanted.size or wanted[size] is :any_lines,
    0 <= at <= fresh.size
  claim fits(wanted, fresh[at..])
    == (run_matches(wanted[..size], fresh, at, size)
      and if size == wanted.size {
        are_blank(fresh[at + size..])
      } else {
        fits_from(wanted[size + 1..], fresh, at + size)
      })

  takes_block(wanted, size, fresh, at)
  if size < wanted.size and at + size <= fresh.size {
    takes_any_lines(wanted[size..], fresh, at + size)
    prove wanted[size..][1..] == wanted[size + 1..]
  }
}

proof fn middle_block(
  wanted: [ExpectedLine],
  size: Int,
  fresh: [Str],
  used: Int,
  at: Int,
  matched: Int,
) {
  require is_block(wanted, size), size < wanted.size, wanted[size] is :any_lines, 0 <= used
  require is_best_place(wanted[..size], fresh, used, fresh.size, at, matched)
  claim fits_from(wanted, fresh, used)
    == (matched == size and fits_from(wanted[size + 1..], fresh, at + size))

  block_at(wanted, size, fresh, at)
  prove every other in used..=fresh.size {
    if fits(wanted, fresh[other..]) {
      matched == size and fits_from(wanted[size + 1..], fresh, at + size)
    }
  } by {
    block_at(wanted, size, fresh, other)
    prove matched == size or run_matches(wanted[..size], fresh, other, matched + 1)
    prove matched == size and at <= other
  }
}

proof fn last_block(
  wanted: [ExpectedLine],
  fresh: [Str],
  used: Int,
  end: Int,
  at: Int,
  matched: Int,
) {
  require is_block(wanted, wanted.size), is_content_end(fresh, end), 0 <= used
  require is_best_place(wanted, fresh, max(used, end - wanted.size), fresh.size, at, matched)
  claim fits_from(wanted, fresh, used) == (matched == wanted.size)

  block_at(wanted, wanted.size, fresh, at)
  prove every other in used..=fresh.size {
    if fits(wanted, fresh[other..]) { matched == wanted.size }
  } by {
    block_at(wanted, wanted.size, fresh, other)
    prove other + wanted.size >= end
    prove matched == wanted.size or run_matches(wanted, fresh, other, matched + 1)
  }
}
