// Parsing and matching one pattern. tests/prompts.tests has the choice among several.
import ./prompt_choice { prompt_size }
import ./tests/helpers { sequences }

fn prompt_of(source: Str, line: Str) -> Text? {
  size = try prompt_size([parse_prompt(source)], line)
  line[..size]
}

test "variable parts take a directory or a counter" {
  expect prompt_of("In [<number>]: ", "In [12]: x") == "In [12]: "
  expect prompt_of("In [<number>]: ", "In []: x") is none
  expect prompt_of("<word>@<word>:<text>$ ", "zoë@pc:~/My Files$ ls") == "zoë@pc:~/My Files$ "
  expect prompt_of("<word>@<word>:<text>$ ", "mail zoë@pc: 5$ due") is none
  expect prompt_of("<spaces>...: ", "   ...:     pass") == "   ...: "
  expect prompt_of("<<<number>> ", "<3> go") == "<3> "
}

test "a tab is one of the spaces, and no whitespace is part of a word" {
  expect prompt_of("<spaces>: ", " \t : x") == " \t : "
  expect prompt_of("<spaces>: ", "\u{a0}: x") is none
  expect prompt_of("<word>: ", each("a\tb: x", "a\u{a0}b: x", "a\u{3000}b: x")) is none
}

test "a number is made of the digits 0 to 9" {
  expect prompt_of("<number>> ", "0123456789> x") == "0123456789> "
  expect prompt_of("<number>> ", each("/> x", ":> x", "٣> x")) is none
}

test "a prompt doesn't run on into its command" {
  expect prompt_of("<text>$ ", "~$ echo 5$ each") == "~$ "
}

test "a prompt with nothing after it may have lost its spaces" {
  expect prompt_of(">>> ", ">>>") == ">>>"
  expect prompt_of(">>> ", ">>>1") is none
  expect prompt_of("    ", "") is none
  expect prompt_of("<number> ", "12") is none
}

test "a faulty pattern is refused" {
  expect parse("<dir>$ ") fails :unknown_part("dir")
  expect parse("<word") fails :unclosed_part
  expect parse("a\nb") fails :line_break
  expect parse_prompt(each("", "$<spaces>")) fails :no_closing_text
}

test "many variable parts don't make a near miss slow" {
  expect prompt_of("<text>a".repeat(20) + "b<text>$ ", "a".repeat(2000) + "$ ") is none
}

// The model tries every way to share the characters among the parts.
fn model_matches(parts: [Text], chars: [Char]) -> Bool {
  part = parts.first() else return chars.is_empty()
  for size in 0..=chars.size {
    taken = chars[..size]
    fits = match part {
      "<number>" => size > 0 and taken.all(char => char.is_digit())
      "<word>" => size > 0 and not taken.has(' ')
      "<spaces>" => taken.all(char => char == ' ')
      "<text>" => true
      else => taken == part.char_list()
    }

    if fits and model_matches(parts[1..], chars[size..]) { return true }
  }

  false
}

test "every small pattern agrees with the model on every small line" {
  lines = sequences(["1", "é", " ", "$"], 4)
  for parts in sequences(["<number>", "<word>", "<spaces>", "<text>", "é", "$"], 3) {
    whole = parse(parts.join(""))
    prompt = parse_prompt(parts.join("") + "$ ")
    for pieces in lines {
      line = pieces.join("")
      chars = line.char_list()
      expect whole.matches(line) == model_matches(parts, chars)

      var wanted: Int? = if model_matches(parts + ["$"], chars) { line.size } else { none }
      for size in reverse 0..=chars.size {
        if model_matches(parts + ["$ "], chars[..size]) { wanted = pieces[..size].join("").size }
      }

      expect prompt_size([prompt], line) == wanted
    }
  }
}
