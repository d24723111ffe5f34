// Fixed text with variable parts, such as "In [<number>]: ". Patterns describe prompts, and the
// commands that start and end programs. This file parses and matches one of them.

part proofs/pattern

// What one character of a pattern accepts.
type Class = exactly(Char) | digit | space | not_space | anything

// A step takes one character, or if it repeats, any number of them, including none.
type Step { class: Class, repeats: Bool = false }

// `opening` and `closing` are the fixed text before the first variable part and after the last. If
// there's no variable part, each is the whole text. `earlier` has the fixed text before each one.
pub type Pattern {
  pub readonly source: Text,
  steps: List<Step>,
  opening: Text,
  pub readonly earlier: List<Text>,
  pub readonly closing: Text,
}
  claim @closing.size - @closing.trim_end_chars(" ").size <= @steps.size
  claim begin_with(@steps, utf8_chars(@opening)) and end_with(@steps, utf8_chars(@closing))
  claim has_no_more_fixed(@steps, utf8_chars(@closing))

// Whether the pattern describes all of this text.
pub spec fn Pattern.stands_for(self, text: [u8]) -> Bool { takes(@steps, utf8_chars(text)) }

// Whether there's a way to share these code points among the steps, in order and with none over.
spec fn takes(steps: [Step], points: [Int]) -> Bool {
  decreases steps.size + points.size

  last = steps.last() else return points.is_empty()
  earlier = steps[..steps.size - 1]
  if last.repeats and takes(earlier, points) { return true }

  point = points.last() else return false
  last.class.has(point)
    and takes(if last.repeats { steps } else { earlier }, points[..points.size - 1])
}

spec fn Class.has(self, point: Int) -> Bool {
  match self {
    :exactly(char) => point == Int(char)
    :digit => 0x30 <= point <= 0x39
    :space => point == 0x20 or point == 0x09
    :not_space => not is_white_space(point)
    :anything => true
  }
}

// Unicode's White_Space property.
spec fn is_white_space(point: Int) -> Bool {
  point is 0x09..=0x0d | 0x20 | 0x85 | 0xa0 | 0x1680 | 0x2000..=0x200a
    or point is 0x2028 | 0x2029 | 0x202f | 0x205f | 0x3000
}

pub type Problem = unknown_part(Text) | unclosed_part | line_break | no_closing_text

Problem is Shown {
  fn text(self) -> Text {
    match self {
      :unknown_part(name) => "<{name}> isn't one of <number>, <word>, <spaces> and <text>"
      :unclosed_part => "a < has no > after it (write << for a plain <)"
      :line_break => "a pattern can't hold a line break"
      :no_closing_text => "a prompt has to end with fixed text"
    }
  }
}

// The steps that a pattern's source describes, or none if it's faulty.
spec fn steps_of(source: [u8]) -> List<Step>? {
  decreases source.size

  if source.is_empty() { return [] }
  (steps, size) = try first_part(source)
  steps + try steps_of(source[size..])
}

// The steps for the character or the variable part that the source begins with, and its size.
spec fn first_part(source: [u8]) -> (List<Step>, Int)? {
  require not source.is_empty()
  claim if result is some((_, size)) { 0 < size <= source.size }

  if source.starts_with("<<") { return ([Step { class: :exactly('<') }], 2) }
  if source.starts_with("<number>") { return (one_or_more(:digit), 8) }
  if source.starts_with("<word>") { return (one_or_more(:not_space), 6) }
  if source.starts_with("<spaces>") { return ([Step { class: :space, repeats: true }], 8) }
  if source.starts_with("<text>") { return ([Step { class: :anything, repeats: true }], 6) }
  if source[0] == '<' or not utf8_whole(source, 0) { return none }

  char = try Char.of(u32(utf8_point(source, 0)))
  ([Step { class: :exactly(char) }], utf8_width(source[0]))
}

spec fn one_or_more(class: Class) -> List<Step> { [Step { class }, Step { class, repeats: true }] }

pub spec fn Pattern.is_parsed_from(self, source: [u8]) -> Bool {
  @source == source and steps_of(source) is some(steps) and steps == @steps
}

pub fn parse(source: Str) -> Pattern fails Problem {
  claim succeeds == (not source.has('\n') and steps_of(source) is not none)
  claim if succeeds { result.is_parsed_from(source) }

  if source.has('\n') { fail :line_break }

  var steps = List<Step>(), earlier = List<Text>(), fixed = "", rest = source
  while rest.next_char() is some(char) {
    // The latest steps are the fixed text, and so are the first, if no variable part has come yet.
    invariant end_with(steps, utf8_chars(fixed)) and has_no_more_fixed(steps, utf8_chars(fixed))
    invariant if earlier.first() is some(text) {
      begin_with(steps, utf8_chars(text))
    } else {
      steps.size == utf8_chars(fixed).size
    }

    // The steps so far and those of the rest make up the whole.
    invariant rest.size <= source.size and rest == source.bytes[source.size - rest.size..]
    invariant if steps_of(rest) is some(later) {
      steps_of(source) is some(all) and all == steps + later
    } else {
      steps_of(source) is none
    }

    if char == '<' {
      if rest.strip_prefix("<") is some(after) {
        rest = after
      } else {
        proof name_ends_at_bracket(source.bytes[source.size - rest.size - 1..])
        (name, after) = rest.cut('>')
        rest = after else fail :unclosed_part
        steps.append(variable_part(name))
        earlier.push(fixed)
        fixed = ""
        continue
      }
    }

    proof utf8_push(fixed, Int(char))
    steps.push(Step { class: :exactly(char) })
    fixed.push_char(char)
  }

  Pattern { source, steps, opening: earlier.first() else fixed, earlier, closing: fixed }
}

fn variable_part(name: Str) -> List<Step> fails Problem {
  match name {
    "number" => [Step { class: :digit }, Step { class: :digit, repeats: true }]
    "word" => [Step { class: :not_space }, Step { class: :not_space, repeats: true }]
    "spaces" => [Step { class: :space, repeats: true }]
    "text" => [Step { class: :anything, repeats: true }]
    else => fail :unknown_part(name)
  }
}

// If a prompt ended with a variable part, nothing would say where the command begins.
pub fn parse_prompt(source: Str) -> Pattern fails Problem {
  claim if succeeds { result.is_parsed_from(source) }

  prompt = parse(source)
  if prompt.closing.is_empty() { fail :no_closing_text }
  prompt
}

// Whether the pattern begins with a fixed space or tab.
pub fn Pattern.is_indented(self) -> Bool { @opening.get(0) is some(' ' | '\t') }

fn Class.accepts(self, char: Char) -> Bool {
  claim result == @has(Int(char))

  match self {
    :exactly(wanted) => char == wanted
    :digit => char is '0'..='9'
    :space => char is ' ' | '\t'
    :not_space => not char.is_space()
    :anything => true
  }
}

// Matching follows every way through the pattern at once, so it never has to go back. Item n of
// `reached` says whether the first n steps can take just the text that has been read so far.
fn Pattern.start(self) -> List<Bool> {
  claim tracks(result, @steps, [])

  var reached = List.filled(@steps.size + 1, false)
  reached[0] = true
  for at, step in @steps { reached[at + 1] = step.repeats and reached[at] }
  reached
}

// Reads the character that comes after `done`. Returns false if no way through the pattern is left.
fn Pattern.advance(self, edit reached: [Bool], char: Char, done: ProofOnly<List<Int>>) -> Bool {
  require reached.size == @steps.size + 1
  proved require tracks(reached, @steps, done)
  claim tracks(reached, @steps, done + [Int(char)])
  claim result or is_dead_end(@steps, done + [Int(char)])

  spec next = done + [Int(char)]
  var was_before = replace(edit reached[0], false), is_alive = false
  for at, step in @steps {
    // The items up to this one are for the longer text.
    invariant every n in 0..=at {
      reached[n] == takes(@steps[..n], next) and (is_alive or not reached[n])
    }

    // The rest are still for the shorter.
    invariant every n in at + 1..=@steps.size { reached[n] == takes(@steps[..n], done) }
    invariant was_before == takes(@steps[..at], done)

    was_after = reached[at + 1]
    reached[at + 1] = if step.repeats {
      reached[at] or (was_after and step.class.accepts(char))
    } else {
      was_before and step.class.accepts(char)
    }

    is_alive = is_alive or reached[at + 1]
    was_before = was_after
  }

  is_alive
}

// Whether the pattern matches all of the text.
pub fn Pattern.matches(self, text: Str) -> Bool {
  claim result == @stands_for(text)

  proof has_fixed_ends(self, text)
  if not (text.starts_with(@opening) and text.ends_with(@closing)) { return false }

  var reached = @start(), rest = text
  spec var done = 0
  while rest.next_char() is some(char) {
    invariant text.is_boundary(done) and rest == text.bytes[done..]

    proof one_more_char(text, done, text.size - rest.size, Int(char))
    if not @advance(edit reached, char, proof_only(utf8_chars(text.bytes[..done]))) {
      proof no_longer_start(@steps, text, text.size - rest.size, text.size)
      return false
    }

    spec done = text.size - rest.size
  }

  reached[@steps.size]
}

// Where a prompt's closing text begins in a line, and where the prompt ends.
pub data Found { closing_at: Int, end: Size }

// Whether the line begins with this prompt.
pub spec fn Pattern.begins(self, line: [u8]) -> Bool {
  (any size in 1..=line.size { @stands_for_start(line, size) }) or @is_bare(line)
}

// Whether this prompt is the line's first `size` bytes. It's the shortest start that matches, so
// that no variable part runs on into the command.
pub spec fn Pattern.is_prompt_of(self, line: [u8], size: Int) -> Bool {
  line.is_boundary(size)
    and (every shorter in 1..size { not @stands_for_start(line, shorter) })
    and (@stands_for_start(line, size) or (size == line.size and @is_bare(line)))
}

spec fn Pattern.stands_for_start(self, line: [u8], size: Int) -> Bool {
  size > 0 and line.is_boundary(size) and @stands_for(line[..size])
}

// Whether the line is all of this prompt but for some spaces at the end of its closing text, which
// has more than spaces in it.
spec fn Pattern.is_bare(self, line: [u8]) -> Bool {
  spaces = @closing.size - @closing.trim_end_chars(" ").size
  spaces < @closing.size and any lost in 1..=spaces { @stands_for(line + repeated_byte(' ', lost)) }
}

// Where the closing text begins, if this prompt is the line's first `size` bytes.
pub spec fn Pattern.closing_at(self, line: [u8], size: Int) -> Int {
  if @stands_for_start(line, size) { return size - @closing.size }
  line.trim_end_chars(" ").size - @closing.trim_end_chars(" ").size
}

pub fn Pattern.find_at_start(self, line: Str) -> Found? {
  claim (result is not none) == @begins(line)
  claim if result is some(found) {
    @is_prompt_of(line, found.end) and found.closing_at == @closing_at(line, found.end)
  }

  mark = @closing.trim_end_chars(" ")
  if not (line.starts_with(@opening.trim_end_chars(" ")) and line.contains(mark)) {
    proof needs_fixed_ends(self, line)
    return none
  }

  var reached = @start(), rest = line
  spec var done = 0
  while rest.next_char() is some(char) {
    invariant line.is_boundary(done) and rest == line.bytes[done..]
    invariant every size in 1..=done { not @stands_for_start(line, size) }

    end = line.size - rest.size
    proof one_more_char(line, done, end, Int(char))
    if not @advance(edit reached, char, proof_only(utf8_chars(line.bytes[..done]))) {
      proof no_prompt_after(self, line, end)
      return none
    }

    spec done = end
    if reached[@steps.size] { return Found { closing_at: end - @closing.size, end } }
  }

  // Editors strip the spaces after a prompt at which nothing was typed.
  if mark.is_empty() { return none }
  for lost in 1..=@closing.size - mark.size {
    proof with_lost_spaces(self, line, lost)
    if reached[@steps.size - lost] {
      proof ends_with_mark(self, line, lost)
      return Found { closing_at: line.size + lost - @closing.size, end: line.size }
    }
  }

  none
}
