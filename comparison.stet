// Decides whether fresh lines fit the wanted ones. The wanted lines are placed a segment at a time,
// where a segment is a run of them with no `any_lines` in it.

part proofs/comparison

import ./wildcards { ExpectedLine, takes_blank }

// Whether the fresh lines differ from the wanted ones only at wildcards, apart from blank lines at
// the end. They may stop anywhere after the first `needed` of the wanted ones.
pub spec fn fits(wanted: [ExpectedLine], needed: Int, fresh: [Str]) -> Bool {
  decreases wanted.size

  if needed <= 0 and are_blank(fresh) { return true }
  line = wanted.first() else return false
  if line is :any_lines {
    return any taken in 0..=fresh.size { fits(wanted[1..], needed - 1, fresh[taken..]) }
  }

  fresh.size > 0 and line.stands_for(fresh[0]) and fits(wanted[1..], needed - 1, fresh[1..])
}

pub spec fn needs_no_blank_end(wanted: [ExpectedLine], needed: Int) -> Bool {
  0 <= needed <= wanted.size and (needed == 0 or not wanted[needed - 1].may_be_blank())
}

// A blank line has only ASCII whitespace, of any kind.
pub spec fn are_blank(lines: [Str]) -> Bool {
  every line in lines { line.bytes.trim().is_empty() }
}

// Whether the last line that isn't blank comes just before `end`.
pub spec fn is_content_end(lines: [Str], end: Int) -> Bool {
  0 <= end <= lines.size
    and are_blank(lines[end..])
    and (end == 0 or not lines[end - 1].bytes.trim().is_empty())
}

pub fn content_end(lines: [Str]) -> Size {
  claim is_content_end(lines, result)

  lines.find_last_where(line => not line.trim().is_empty()).map(at => at + 1) else 0
}

// A segment of wanted lines that has no place in the fresh output.
pub data Misfit {
  // The segment is `wanted[start..end]`.
  start: Size,
  end: Size,
  // How many fresh lines the segments before it took.
  used: Size,
  // The first place that was tried. From any before it, a last segment wouldn't end the output.
  earliest: Size,
  // The best of those that were tried, and how many lines match there.
  at: Size,
  matched: Size,
}

pub spec fn Misfit.describes(self, wanted: [ExpectedLine], fresh: [Str]) -> Bool {
  @start <= @end <= wanted.size
    and is_segment(wanted[@start..], @end - @start)
    and @used <= @earliest <= @at
    and run_matches(wanted[@start..@end], fresh, @at, @matched)
    and not run_matches(wanted[@start..@end], fresh, @at, @matched + 1)
    and (@start + @matched < @end or not are_blank(fresh[@at + @matched..]))
    and (@used == @earliest or @earliest + @end - @start <= content_end(fresh))
}

pub fn compare(wanted: [ExpectedLine], needed: Size, fresh: [Str]) -> Misfit? {
  proved require needed <= wanted.size
  claim (result is none) == fits(wanted, needed, fresh)
  claim if result is some(misfit) { misfit.describes(wanted, fresh) }

  fresh_end = content_end(fresh)

  // The earliest place for each segment leaves the most room for the others.
  var start = 0, used = 0
  loop {
    decreases wanted.size - start

    // The answer is that for the lines that are left, from the latest `any_lines` on.
    invariant start <= wanted.size and used <= fresh.size
    invariant if start == 0 {
      used == 0
    } else {
      wanted[start - 1] is :any_lines
        and fits(wanted, needed, fresh) == fits_from(wanted[start..], needed - start, fresh, used)
    }

    size = wanted[start..].find_where(line => line is :any_lines) else wanted.size - start
    is_first = start == 0
    is_last = start + size == wanted.size

    // The first segment has to begin the output, and the last has to end it.
    earliest = if is_last and not is_first { max(used, fresh_end - size) } else { used }
    latest = if is_first { 0 } else { fresh.size }
    segment = wanted[start..start + size]
    (at, matched) = best_place(segment, fresh, earliest, latest)
    proof if is_first {
      first_segment(wanted, size, needed, fresh)
    } else if is_last {
      last_segment(wanted[start..], needed - start, fresh, used, fresh_end, at, matched)
    } else {
      middle_segment(wanted[start..], size, needed - start, fresh, used, at, matched)
    }

    misfit = Misfit { start, end: start + size, used, earliest, at, matched }
    if matched < size {
      may_stop = stops_within(segment, needed - start, fresh, fresh_end, earliest, latest)
      return if may_stop { none } else { misfit }
    }

    used = at + size
    if is_last {
      return if used < fresh_end { misfit } else { none }
    }

    start += size + 1
  }
}

// Returns the first of the places at which the most of the segment's leading lines match, and how
// many do.
pub fn best_place(
  segment: [ExpectedLine],
  fresh: [Str],
  earliest: Size,
  latest: Size,
) -> (Size, Size) {
  proved require earliest <= latest <= fresh.size
  claim is_best_place(segment, fresh, earliest, latest, result.0, result.1)

  var best = earliest, most = 0
  for at in earliest..=latest {
    // The best place so far does match that many lines.
    invariant earliest <= best <= at and run_matches(segment, fresh, best, most)

    // No place that has been tried does better, and no earlier one does as well.
    invariant (every tried in earliest..at { not run_matches(segment, fresh, tried, most + 1) })
      and every tried in earliest..best { not run_matches(segment, fresh, tried, most) }

    matched = matched_at(segment, fresh, at)
    if matched > most {
      best = at
      most = matched
    }

    // No later place could do better.
    if most == segment.size or at + most >= fresh.size { break }
  }

  (best, most)
}

spec fn is_best_place(
  segment: [ExpectedLine],
  fresh: [Str],
  earliest: Int,
  latest: Int,
  at: Int,
  count: Int,
) -> Bool {
  earliest <= at <= latest
    and run_matches(segment, fresh, at, count)
    and every other in earliest..=latest {
      not run_matches(segment, fresh, other, if other < at { count } else { count + 1 })
    }
}

// Whether the fresh output may stop partway through the segment, at one of these places.
fn stops_within(
  segment: [ExpectedLine],
  needed: Int,
  fresh: [Str],
  fresh_end: Size,
  earliest: Size,
  latest: Size,
) -> Bool {
  proved require is_content_end(fresh, fresh_end) and latest <= fresh.size
  claim result == any at in earliest..=latest { stops_at(segment, needed, fresh, at) }

  for at in max(earliest, fresh_end - segment.size)..=latest {
    if fresh.size - at < needed { break }
    matched = matched_at(segment, fresh, at)
    if matched >= needed and at + matched >= fresh_end { return true }
  }

  false
}

// Whether at least `needed` of the segment's leading lines match from `at` on, and end the output.
spec fn stops_at(segment: [ExpectedLine], needed: Int, fresh: [Str], at: Int) -> Bool {
  any count in needed..=segment.size {
    run_matches(segment, fresh, at, count) and are_blank(fresh[at + count..])
  }
}

// Returns how many of the segment's leading lines match the fresh ones from `at` on.
fn matched_at(segment: [ExpectedLine], fresh: [Str], at: Size) -> Size {
  proved require at <= fresh.size
  claim run_matches(segment, fresh, at, result) and not run_matches(segment, fresh, at, result + 1)

  var matched = 0
  while matched < segment.size
      and at + matched < fresh.size
      and segment[matched].accepts(fresh[at + matched]) {
    matched += 1
  }

  matched
}

// Whether the segment's first `count` lines match the fresh ones from `at` on.
spec fn run_matches(segment: [ExpectedLine], fresh: [Str], at: Int, count: Int) -> Bool {
  0 <= count <= segment.size
    and 0 <= at <= fresh.size - count
    and every n in 0..count { segment[n].stands_for(fresh[at + n]) }
}
