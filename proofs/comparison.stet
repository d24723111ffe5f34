// Why the earliest place for each segment is as good as any.

part of comparison

// Whether the wanted lines fit the fresh ones from `used` on, or from any later one.
spec fn fits_from(wanted: [ExpectedLine], needed: Int, fresh: [Str], used: Int) -> Bool {
  any at in max(used, 0)..=fresh.size { fits(wanted, needed, fresh[at..]) }
}

spec fn is_segment(wanted: [ExpectedLine], size: Int) -> Bool {
  0 <= size <= wanted.size and every n in 0..size { wanted[n] is not :any_lines }
}

// What it takes for the wanted lines to fit, if their first segment stands at `at`.
proof fn segment_at(wanted: [ExpectedLine], size: Int, needed: Int, fresh: [Str], at: Int) {
  require is_segment(wanted, size),
    size == wanted.size or wanted[size] is :any_lines,
    0 <= at <= fresh.size
  decreases size
  claim fits(wanted, needed, fresh[at..])
    == (stops_at(wanted[..size], needed, fresh, at)
      or (size < wanted.size
        and run_matches(wanted[..size], fresh, at, size)
        and fits_from(wanted[size + 1..], needed - size - 1, fresh, at + size)))

  if size > 0 and at < fresh.size { segment_at(wanted[1..], size - 1, needed - 1, fresh, at + 1) }
}

// The first segment has only one place.
proof fn first_segment(wanted: [ExpectedLine], size: Int, needed: Int, fresh: [Str]) {
  require is_segment(wanted, size), size == wanted.size or wanted[size] is :any_lines
  claim fits(wanted, needed, fresh)
    == if size < wanted.size and run_matches(wanted[..size], fresh, 0, size) {
      fits_from(wanted[size + 1..], needed - size - 1, fresh, size)
    } else {
      stops_at(wanted[..size], needed, fresh, 0)
    }

  segment_at(wanted, size, needed, fresh, 0)
}

// A segment between two `any_lines` can be taken at the first place where it matches.
proof fn middle_segment(
  wanted: [ExpectedLine],
  size: Int,
  needed: Int,
  fresh: [Str],
  used: Int,
  at: Int,
  matched: Int,
) {
  require is_segment(wanted, size), size < wanted.size, wanted[size] is :any_lines, 0 <= used
  require is_best_place(wanted[..size], fresh, used, fresh.size, at, matched)

  spec goes_on = fits_from(wanted[size + 1..], needed - size - 1, fresh, at + size)
  spec stops = any other in used..=fresh.size { stops_at(wanted[..size], needed, fresh, other) }
  claim fits_from(wanted, needed, fresh, used) == if matched == size { goes_on } else { stops }

  segment_at(wanted, size, needed, fresh, at)

  prove every other in used..=fresh.size {
    if matched == size {
      if fits(wanted, needed, fresh[other..]) { goes_on }
    } else {
      fits(wanted, needed, fresh[other..]) == stops_at(wanted[..size], needed, fresh, other)
    }
  } by {
    segment_at(wanted, size, needed, fresh, other)
  }
}

// The last segment fits if enough of it matches anywhere that leaves only blank lines after it.
proof fn last_segment(
  wanted: [ExpectedLine],
  needed: Int,
  fresh: [Str],
  used: Int,
  end: Int,
  at: Int,
  matched: Int,
) {
  spec earliest = max(used, end - wanted.size)

  require is_segment(wanted, wanted.size), is_content_end(fresh, end), 0 <= used
  require needed <= wanted.size, is_best_place(wanted, fresh, earliest, fresh.size, at, matched)

  claim fits_from(wanted, needed, fresh, used)
    == any other in earliest..=fresh.size { stops_at(wanted, needed, fresh, other) }
  claim if matched == wanted.size { stops_at(wanted, needed, fresh, at) }

  prove every other in used..=fresh.size {
    fits(wanted, needed, fresh[other..])
      == (other >= earliest and stops_at(wanted, needed, fresh, other))
  } by {
    segment_at(wanted, wanted.size, needed, fresh, other)
  }
}

// The last line that's needed can't take a blank one, so those at the end are never what it took.
pub proof fn blank_end(wanted: [ExpectedLine], needed: Int, fresh: [Str], end: Int) {
  require needed <= 0 or needs_no_blank_end(wanted, needed)
  require 0 <= end <= fresh.size, are_blank(fresh[end..])
  decreases wanted.size
  claim fits(wanted, needed, fresh) == fits(wanted, needed, fresh[..end])
  claim if needed > 0 and end == 0 { not fits(wanted, needed, fresh) }

  if wanted.first() is some(line) {
    if line is :any_lines {
      prove every taken in 0..=fresh.size {
        fits(wanted[1..], needed - 1, fresh[taken..])
            == fits(wanted[1..], needed - 1, fresh[..end][min(taken, end)..])
          and if needed > 0 and end == 0 { not fits(wanted[1..], needed - 1, fresh[taken..]) }
      } by {
        blank_end(wanted[1..], needed - 1, fresh[taken..], max(end - taken, 0))
      }
    } else if fresh.size > 0 {
      takes_blank(line, fresh[0])
      blank_end(wanted[1..], needed - 1, fresh[1..], max(end - 1, 0))
    }
  }
}

pub proof fn needing_fewer(wanted: [ExpectedLine], needed: Int, fresh: [Str]) {
  require needed <= wanted.size
  decreases wanted.size
  claim if fits(wanted, wanted.size, fresh) { fits(wanted, needed, fresh) }

  if wanted.size > 0 {
    prove every taken in 0..=fresh.size {
      if fits(wanted[1..], wanted.size - 1, fresh[taken..]) {
        fits(wanted[1..], needed - 1, fresh[taken..])
      }
    } by {
      needing_fewer(wanted[1..], needed - 1, fresh[taken..])
    }
  }
}
