// Why the matcher in pattern.stet finds just what a pattern stands for.

part of pattern

// Whether item n of `reached` says if the first n steps take these code points.
spec fn tracks(reached: [Bool], steps: [Step], points: [Int]) -> Bool {
  reached.size == steps.size + 1
    and every n in 0..=steps.size { reached[n] == takes(steps[..n], points) }
}

spec fn is_dead_end(steps: [Step], points: [Int]) -> Bool {
  every n in 0..=steps.size { not takes(steps[..n], points) }
}

spec fn Step.is_just(self, point: Int) -> Bool {
  not @repeats and @class is :exactly(char) and Int(char) == point
}

// Whether the first steps are this fixed text.
spec fn begin_with(steps: [Step], fixed: [Int]) -> Bool {
  fixed.size <= steps.size and every at, point in fixed { steps[at].is_just(point) }
}

spec fn end_with(steps: [Step], fixed: [Int]) -> Bool {
  fixed.size <= steps.size
    and every at, point in fixed { steps[steps.size - fixed.size + at].is_just(point) }
}

// Whether this closing text goes all the way back to a variable part, or to the start.
spec fn has_no_more_fixed(steps: [Step], closing: [Int]) -> Bool {
  closing.size >= steps.size or steps[steps.size - closing.size - 1].repeats
}

// If a variable part is known, its name is all that comes before the first ">".
proof fn name_ends_at_bracket(source: [u8]) {
  require source.starts_with("<"), not source.starts_with("<<")

  spec name = source[1..].cut('>').0
  claim if first_part(source) is not none {
    source[1..].has('>')
      and (name == "number" or name == "word" or name == "spaces" or name == "text")
  }
}

proof fn one_more_char(text: [u8], done: Int, end: Int, point: Int) {
  require is_utf8(text), text.is_boundary(done), done < text.size
  require utf8_whole(text[done..], 0),
    point == utf8_point(text[done..], 0),
    end == done + utf8_width(text[done])
  claim text.is_boundary(end) and every at in done + 1..end { not text.is_boundary(at) }
  claim utf8_chars(text[..end]) == utf8_chars(text[..done]) + [point]

  utf8_chars_join(text[..done], text[done..end])
}

// More text can't revive a match that has no way left.
proof fn stays_dead(steps: [Step], points: [Int], more: [Int], n: Int) {
  require is_dead_end(steps, points), 0 <= n <= steps.size
  decreases n + more.size
  claim not takes(steps[..n], points + more)

  if n > 0 and more.last() is some(point) {
    earlier = more[..more.size - 1]
    stays_dead(steps, points, more, n - 1)
    stays_dead(steps, points, earlier, n - 1)
    stays_dead(steps, points, earlier, n)
  }
}

proof fn no_longer_start(steps: [Step], text: [u8], done: Int, end: Int) {
  require is_utf8(text), text.is_boundary(done), done <= end <= text.size
  require is_dead_end(steps, utf8_chars(text[..done]))
  claim not takes(steps, utf8_chars(text[..end]))

  utf8_chars_join(text[..done], text[done..end])
  stays_dead(steps, utf8_chars(text[..done]), utf8_chars(text[done..end]), steps.size)
}

// Fixed steps at the end take their own text, and leave the rest to the others.
proof fn takes_closing(steps: [Step], fixed: [Int], points: [Int]) {
  require end_with(steps, fixed)
  decreases fixed.size
  claim takes(steps, points)
    == (fixed.size <= points.size
      and points[points.size - fixed.size..] == fixed
      and takes(steps[..steps.size - fixed.size], points[..points.size - fixed.size]))

  if fixed.size > 0 and points.size > 0 {
    takes_closing(steps[..steps.size - 1], fixed[..fixed.size - 1], points[..points.size - 1])
  }
}

proof fn takes_opening(steps: [Step], fixed: [Int], points: [Int]) {
  require begin_with(steps, fixed), takes(steps, points)
  decreases steps.size + points.size
  claim fixed.size <= points.size and points[..fixed.size] == fixed

  if steps.size == fixed.size {
    takes_closing(steps, fixed, points)
  } else {
    earlier = steps[..steps.size - 1]
    if steps[steps.size - 1].repeats and takes(earlier, points) {
      takes_opening(earlier, fixed, points)
    } else {
      takes_opening(
        if steps[steps.size - 1].repeats { steps } else { earlier },
        fixed,
        points[..points.size - 1],
      )
    }
  }
}

// Returns the place in the text that has `count` characters before it.
spec fn offset_of(text: [u8], count: Int) -> Int {
  require is_utf8(text), 0 <= count <= utf8_chars(text).size
  decreases count
  claim text.is_boundary(result) and utf8_chars(text[..result]) == utf8_chars(text)[..count]

  if count == 0 { return 0 }
  done = offset_of(text, count - 1)
  utf8_chars_cut(text, done)
  utf8_rest(text[done..])
  end = done + utf8_width(text[done])
  one_more_char(text, done, end, utf8_point(text[done..], 0))
  end
}

// This is why a text can be refused by a look at its ends.
proof fn has_fixed_ends(pattern: Pattern, text: [u8]) {
  require is_utf8(text)
  claim if pattern.stands_for(text) {
    text.starts_with(pattern.opening) and text.ends_with(pattern.closing)
  }

  if pattern.stands_for(text) {
    points = utf8_chars(text)
    takes_opening(pattern.steps, utf8_chars(pattern.opening), points)
    opening_end = offset_of(text, utf8_chars(pattern.opening).size)
    utf8_back(text[..opening_end], pattern.opening)

    takes_closing(pattern.steps, utf8_chars(pattern.closing), points)
    closing_start = offset_of(text, points.size - utf8_chars(pattern.closing).size)
    utf8_chars_cut(text, closing_start)
    utf8_back(text[closing_start..], pattern.closing)
  }
}

proof fn spaces_are_chars(count: Int) {
  require count >= 0
  decreases count
  claim is_utf8(repeated_byte(' ', count)) and utf8_chars(repeated_byte(' ', count)).size == count
  claim every point in utf8_chars(repeated_byte(' ', count)) { point == 0x20 }

  if count > 0 { spaces_are_chars(count - 1) }
}

// Putting back a prompt's last spaces is the same as leaving out its last steps.
proof fn with_lost_spaces(pattern: Pattern, line: Str, lost: Int) {
  require 1 <= lost <= pattern.closing.size - pattern.closing.trim_end_chars(" ").size
  claim pattern.stands_for(line.bytes + repeated_byte(' ', lost))
    == takes(pattern.steps[..pattern.steps.size - lost], utf8_chars(line))

  spaces = repeated_byte(' ', lost)
  spaces_are_chars(lost)
  prove pattern.closing.bytes[pattern.closing.size - lost..] == spaces
  utf8_chars_cut(pattern.closing, pattern.closing.size - lost)
  takes_closing(pattern.steps, utf8_chars(spaces), utf8_chars(line) + utf8_chars(spaces))
}

// Once no way through the pattern is left, no longer start of the line is the prompt.
proof fn no_prompt_after(pattern: Pattern, line: Str, done: Int) {
  require line.is_boundary(done), is_dead_end(pattern.steps, utf8_chars(line.bytes[..done]))
  claim every size in done..=line.size { not pattern.stands_for_start(line, size) }
  claim not pattern.is_bare(line)

  prove every lost in 1..=pattern.closing.size {
    not pattern.stands_for(line.bytes + repeated_byte(' ', lost))
  } by {
    whole = line.bytes + repeated_byte(' ', lost)
    no_longer_start(pattern.steps, whole, done, whole.size)
  }
}

// A line with a prompt has the prompt's fixed ends, apart from spaces that it may have lost.
proof fn needs_fixed_ends(pattern: Pattern, line: Str) {
  spec opening = pattern.opening.trim_end_chars(" ")
  spec mark = pattern.closing.trim_end_chars(" ")

  require not (line.starts_with(opening) and line.contains(mark))

  claim not pattern.begins(line)

  prove every size in 1..=line.size { not pattern.stands_for_start(line, size) } by {
    if pattern.stands_for_start(line, size) {
      has_fixed_ends(pattern, line.bytes[..size])
      prove appears_at(line, mark, size - pattern.closing.size)
    }
  }

  prove every lost in 1..=pattern.closing.size - mark.size {
    mark.size == 0 or not pattern.stands_for(line.bytes + repeated_byte(' ', lost))
  } by {
    whole = line.bytes + repeated_byte(' ', lost)
    has_fixed_ends(pattern, whole)
    if mark.size > 0 and pattern.stands_for(whole) {
      prove appears_at(line, mark, whole.size - pattern.closing.size)
    }
  }
}

// A bare prompt ends with its closing text, so that begins at a place that the line alone gives.
proof fn ends_with_mark(pattern: Pattern, line: Str, lost: Int) {
  spec mark = pattern.closing.trim_end_chars(" ")

  require mark.size > 0, 1 <= lost <= pattern.closing.size - mark.size
  require pattern.stands_for(line.bytes + repeated_byte(' ', lost))

  claim line.bytes.trim_end_chars(" ").size == line.size + lost - pattern.closing.size + mark.size

  whole = line.bytes + repeated_byte(' ', lost)
  has_fixed_ends(pattern, whole)
}
