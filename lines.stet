// Cuts a transcript into lines, and each line into its pieces.

import ./tracker { Kind }

// A line as it was pasted is its margin, prompt, text and ending, in that order.
pub data Line {
  // The first line is number 1.
  number: Size,
  kind: Kind,
  // The name of the program that the latest command was typed into.
  program: Str,
  // How many programs that one is inside.
  depth: Size,
  // The indentation that the whole transcript shares, and on the first line, any byte order mark.
  margin: Str,
  // This is empty in output and comments, and in a line that only a joiner made a continuation.
  prompt: Str,
  // What was typed or printed, with its indentation.
  text: Str,
  // The LF and any CRs before it. The last line may have no LF.
  ending: Str,
}

pub fn Line.rebuild(self) -> Text {
  claim result == @pasted()

  "{@margin}{@prompt}{@text}{@ending}"
}

pub spec fn Line.pasted(self) -> List<u8> { @margin.bytes + @prompt + @text + @ending }

// Whether it's a line of a command.
pub spec fn Line.is_typed(self) -> Bool { @kind is :command | :continuation }

// A line with only its layout cut off. As it was pasted, it's its margin, text and ending.
pub data PlainLine { number: Size, margin: Str, text: Str, ending: Str }

// Whether each line of the text is exactly one of these, in order.
pub spec fn are_lines_of(lines: [Line], text: [u8]) -> Bool {
  lines.flat_map(line => line.pasted()) == text
    and (every at, line in lines { line.number == at + 1 and is_one_line(line.pasted()) })
    and every at in 1..lines.size { lines[at - 1].pasted().last() == '\n' }
}

pub spec fn is_one_line(text: [u8]) -> Bool {
  text.size > 0 and every at in 0..text.size - 1 { text[at] != '\n' }
}

// Whether each continuation follows a command line or another continuation, with only comments
// between them.
pub spec fn continuations_follow_commands(lines: [Line]) -> Bool {
  every at, line in lines {
    if line.kind is :continuation { follows_typing(lines, at) }
  }
}

pub spec fn follows_typing(lines: [Line], at: Int) -> Bool {
  at <= lines.size and any typed in 0..at {
    lines[typed].is_typed() and every between in typed + 1..at { lines[between].kind is :comment }
  }
}

// Whether the margins and endings hold nothing that was typed or printed. A margin is only spaces
// and tabs, and no line has more of one than a line that's more than indentation, so those all lose
// the same. Only the first line may also lose a byte order mark.
pub spec fn only_layout_is_set_aside(lines: [Line]) -> Bool {
  (every at, line in lines {
    line.has_plain_layout() and (at == 0 or is_spacing(line.margin))
  })
    and every line in lines {
      line.is_only_indentation()
        or every other in lines { line.indentation().starts_with(other.indentation()) }
    }
}

spec fn Line.has_plain_layout(self) -> Bool {
  is_spacing(@indentation())
    and (every byte in @ending.bytes { byte is '\r' | '\n' })
    and @content().last() is not some('\r' | '\n')
}

// The line between its margin and its ending.
pub spec fn Line.content(self) -> List<u8> { @prompt.bytes + @text }

spec fn Line.is_only_indentation(self) -> Bool { is_spacing(@content()) }

// The margin, without a byte order mark.
spec fn Line.indentation(self) -> [u8] {
  if @margin.bytes.starts_with(byte_order_mark) { @margin.bytes[3..] } else { @margin.bytes }
}

pub spec fn is_spacing(text: [u8]) -> Bool {
  every byte in text { byte is ' ' | '\t' }
}

// Whether the margin is this indentation, or some of it if the line is only indentation.
internal spec fn Line.has_margin(self, indentation: [u8], is_first: Bool) -> Bool {
  @has_plain_layout()
    and (is_first or is_spacing(@margin))
    and indentation.starts_with(@indentation())
    and (@is_only_indentation() or @indentation() == indentation)
}

// Returns the lines of the text, with their endings.
pub fn cut_lines(text: Str) -> List<Str> {
  claim are_cut_from(result, text)

  var lines = List<Str>(), rest = text
  while not rest.is_empty() {
    invariant rest.is_empty() or lines.is_empty() or lines[lines.size - 1].bytes.last() == '\n'

    line = first_line(rest)
    lines.push(line)
    rest = rest[line.size..]
  }

  lines
}

spec fn are_cut_from(lines: [Str], text: [u8]) -> Bool {
  lines.flat_map(line => line.bytes) == text
    and (every line in lines { is_one_line(line) })
    and every at in 1..lines.size { lines[at - 1].bytes.last() == '\n' }
}

// Returns the text up to and including its first LF.
fn first_line(text: Str) -> Str {
  require not text.is_empty()
  claim result.size <= text.size and result == text.bytes[..result.size] and is_one_line(result)
  claim result.size == text.size or result.bytes.last() == '\n'

  if text.bytes.find('\n') is some(at) { text[..at + 1] } else { text }
}

internal fn PlainLine.cut_prompt(self, kind: Kind, size: Size, program: Str, depth: Size) -> Line {
  proved require @text.is_boundary(size)

  Line {
    number: @number,
    kind,
    program,
    depth,
    margin: @margin,
    prompt: @text[..size],
    text: @text[size..],
    ending: @ending,
  }
}

internal spec fn Line.is_cut_from(self, plain: PlainLine) -> Bool {
  @number == plain.number
    and @margin == plain.margin
    and @content() == plain.text
    and @ending == plain.ending
}

const spaces = ascii_set(" \t")
const byte_order_mark = "\u{feff}"

// Returns the spaces and tabs that the line begins with, and the rest of it.
pub fn cut_indentation(line: Str) -> (Str, Str) {
  rest = line.trim_start_chars(spaces)
  (line[..line.size - rest.size], rest)
}

// Whether the line has only spaces and tabs before its ending. A line that's blank to a comparison
// may have other whitespace too.
pub fn is_only_indentation(line: Str) -> Bool {
  claim result == is_only_indentation_spec(line)

  without_ending(cut_indentation(line).1).is_empty()
}

pub spec fn is_only_indentation_spec(line: [u8]) -> Bool {
  is_spacing(line.trim_end_chars(endings))
}

pub fn without_byte_order_mark(line: Str, is_first: Bool) -> Str {
  if is_first { line.trim_prefix(byte_order_mark) } else { line }
}

// Sets aside a line's margin and its ending. Only a first line may have a byte order mark.
pub fn cut_layout(pasted: Str, number: Size, indentation: Str, is_first: Bool) -> PlainLine {
  from pasted

  rest = without_byte_order_mark(pasted, is_first)
  size = pasted.size - rest.size + rest.common_prefix(indentation).size
  (text, ending) = cut_ending(pasted[size..])
  PlainLine { number, margin: pasted[..size], text, ending }
}

const endings = ascii_set("\r\n")

// A terminal turns a program's CR LF into CR CR LF, so any number of CRs is part of the ending.
pub fn without_ending(line: Str) -> Str { line.trim_end_chars(endings) }

fn cut_ending(line: Str) -> (Str, Str) {
  content = without_ending(line)
  (content, line[content.size..])
}
