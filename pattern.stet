// Fixed text with variable parts, such as "In [<number>]: ". Patterns describe prompts, and the
// commands that start and end programs.

// What one character of a pattern accepts.
type Class = exactly(Char) | digit | space | not_space | anything

// A step takes one character, or if it repeats, any number of them, including none.
type Step { class: Class, repeats: Bool = false }

// `opening` and `closing` are the fixed text before the first variable part and after the last. If
// there's no variable part, each is the whole text.
pub type Pattern { steps: List<Step>, opening: Text, closing: Text }
  claim @closing.size - @closing.trim_end_chars(" ").size <= @steps.size

pub type Problem = unknown_part(Text) | unclosed_part | line_break | no_closing_text

Problem is Shown {
  fn text(self) -> Text {
    match self {
      :unknown_part(name) => "<{name}> isn't one of <number>, <word>, <spaces> and <text>"
      :unclosed_part => "a < has no > after it (write << for a plain <)"
      :line_break => "a pattern can't hold a line break"
      :no_closing_text => "a prompt has to end with fixed text"
    }
  }
}

pub fn parse(source: Str) -> Pattern fails Problem {
  if source.has('\n') { fail :line_break }

  var steps = List<Step>(), opening: Text? = none, fixed = "", rest = source
  while rest.next_char() is some(char) {
    if char == '<' {
      if rest.strip_prefix("<") is some(after) {
        rest = after
      } else {
        (name, after) = rest.cut('>')
        rest = after else fail :unclosed_part
        steps.append(variable_part(name))
        if opening is none { opening = fixed }
        fixed = ""
        continue
      }
    }

    steps.push(Step { class: :exactly(char) })
    fixed.push_char(char)
  }

  Pattern { steps, opening: opening else fixed, closing: fixed }
}

fn variable_part(name: Str) -> List<Step> fails Problem {
  match name {
    "number" => [Step { class: :digit }, Step { class: :digit, repeats: true }]
    "word" => [Step { class: :not_space }, Step { class: :not_space, repeats: true }]
    "spaces" => [Step { class: :space, repeats: true }]
    "text" => [Step { class: :anything, repeats: true }]
    else => fail :unknown_part(name)
  }
}

// If a prompt ended with a variable part, nothing would say where the command begins.
pub fn parse_prompt(source: Str) -> Pattern fails Problem {
  prompt = parse(source)
  if prompt.closing.is_empty() { fail :no_closing_text }
  prompt
}

// Whether the pattern begins with a fixed space or tab.
pub fn Pattern.is_indented(self) -> Bool { @opening.get(0) is some(' ' | '\t') }

fn Class.accepts(self, char: Char) -> Bool {
  match self {
    :exactly(wanted) => char == wanted
    :digit => char is '0'..='9'
    :space => char is ' ' | '\t'
    :not_space => not char.is_space()
    :anything => true
  }
}

// Matching follows every way through the pattern at once, so it never has to go back. Item n of
// `reached` says whether the first n steps can take just the text that has been read so far.
fn Pattern.start(self) -> List<Bool> {
  var reached = List.filled(@steps.size + 1, false)
  reached[0] = true
  for at, step in @steps { reached[at + 1] = step.repeats and reached[at] }
  reached
}

// Reads one more character. Returns false if no way through the pattern is left.
fn Pattern.advance(self, edit reached: [Bool], char: Char) -> Bool {
  require reached.size == @steps.size + 1

  var was_before = replace(edit reached[0], false), is_alive = false
  for at, step in @steps {
    was_after = reached[at + 1]
    reached[at + 1] = if step.repeats {
      reached[at] or (was_after and step.class.accepts(char))
    } else {
      was_before and step.class.accepts(char)
    }

    is_alive = is_alive or reached[at + 1]
    was_before = was_after
  }

  is_alive
}

// Whether the pattern matches all of the text.
pub fn Pattern.matches(self, text: Str) -> Bool {
  if not (text.starts_with(@opening) and text.ends_with(@closing)) { return false }

  var reached = @start()
  for char in text.chars {
    if not @advance(edit reached, char) { return false }
  }

  reached[@steps.size]
}

// Where a prompt's closing text begins in a line, and where the prompt ends.
type Found { closing_at: Int, end: Size }

// Finds the shortest start of the line that matches, so that no variable part runs on into the
// command.
fn Pattern.find_at_start(self, line: Str) -> Found? {
  claim if result is some(found) { line.is_boundary(found.end) }

  mark = @closing.trim_end_chars(" ")
  if not (line.starts_with(@opening.trim_end_chars(" ")) and line.contains(mark)) { return none }

  var reached = @start(), rest = line
  while rest.next_char() is some(char) {
    if not @advance(edit reached, char) { return none }
    end = line.size - rest.size
    if reached[@steps.size] { return Found { closing_at: end - @closing.size, end } }
  }

  // Editors strip the spaces after a prompt at which nothing was typed.
  if mark.is_empty() { return none }
  for lost in 1..=@closing.size - mark.size {
    if reached[@steps.size - lost] {
      return Found { closing_at: line.size + lost - @closing.size, end: line.size }
    }
  }

  none
}

// Returns the size of the prompt that the line begins with, if it begins with one of these.
//
// If several match, the one whose closing text comes first wins, so that "root:/# echo $ x" isn't
// cut at the "$ ". Among those the longest wins, so that ">" doesn't leave ">>" of a ">>>".
pub fn prompt_size(prompts: [Pattern], line: Str) -> Size? {
  claim if result is some(size) { line.is_boundary(size) }

  var best: Found? = none
  for prompt in prompts {
    found = prompt.find_at_start(line) else continue
    if best is some(other) and (other.closing_at, found.end) <= (found.closing_at, other.end) {
      continue
    }

    best = found
  }

  best?.end
}
