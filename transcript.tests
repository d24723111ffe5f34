// Describing programs, and splitting a transcript into lines and exchanges.
import ./tests/helpers { commands, python, shell }

fn kinds(program: Program, text: Str) -> List<Kind> {
  Splitter([program]).split(text).lines.map(line => line.kind)
}

test "a line is cut into its prompt, text and ending" {
  splitter = Splitter([shell()])
  session = splitter.split("$ if true; then\r\n>   ls; fi\na\rb")
  expect session.lines.map(line => (line.number, line.kind, line.prompt, line.text, line.ending))
    == [
      (1, :command, "$ ", "if true; then", "\r\n"),
      (2, :continuation, "> ", "  ls; fi", "\n"),
      (3, :output, "", "a\rb", ""),
    ]
}

test "a continuation prompt only counts directly after a command line" {
  expect kinds(shell(), "$ a\n> b\n> c") == [:command, :continuation, :continuation]
  expect kinds(shell(), "$ diff a b\n0a1\n> b\n> c") == [:command, :output, :output, :output]
  expect kinds(shell(), "$ npm test\n\n> jest") == [:command, :output, :output]
  expect kinds(shell(), "> quoted") == [:output]
}

test "a stray continuation prompt is output, even if it would pass for a main prompt" {
  mysql = Program { name: "mysql", prompts: ["<text>> "], continuations: ["    -> "] }
  expect kinds(mysql, "db> select\n    -> 1;\n1\n    -> 2")
    == [:command, :continuation, :output, :output]
}

test "an empty transcript has no lines" { expect kinds(shell(), "").is_empty() }

test "any text is rebuilt" (text: Text) { expect Splitter([shell()]).split(text).rebuild() == text }

test "a faulty description is refused, and the message says where" {
  expect Splitter([Program { name: "sh", prompts: [] }]) fails :no_prompts("sh")
  expect Splitter([]) fails :no_programs
  expect Splitter([shell(), python(), shell()]) fails :same_name("shell")

  _ = Splitter([Program { ..shell(), continuations: ["<dir>> "] }]) catch problem {
    expect "{problem}"
      == `in shell's pattern "<dir>> ", <dir> isn't one of <number>, <word>, <spaces> and <text>`
    return
  }

  expect false
}

fn refusal(programs: [Program]) -> Text {
  _ = Splitter(programs) catch problem { return "{problem}" }
  "accepted"
}

test "each fault in a description has its own message" {
  expect refusal([]) == "no program was described"
  expect refusal([shell(), shell()]) == "two programs are named shell"
  expect refusal([Program { ..shell(), prompts: [] }]) == "shell has no prompts"
  expect refusal([Program { ..shell(), started_by: ["sh <a"] }])
    == `in shell's pattern "sh <a", a < has no > after it (write << for a plain <)`
  expect refusal([Program { ..shell(), ended_by: ["a\nb"] }])
    == "in shell's pattern \"a\nb\", a pattern can't hold a line break"
  expect refusal([
    each(
      Program { ..shell(), prompts: ["$<spaces>"] },
      Program { ..shell(), continuations: ["$<spaces>"] },
    ),
  ]) == `in shell's pattern "$<spaces>", a prompt has to end with fixed text`
  expect refusal([Program { ..shell(), ended_by: ["exit <number>"] }]) == "accepted"
}

test "a comment marker is refused if it's empty or begins with whitespace" {
  expect refusal([python(), Program { ..shell(), comment_marker: each("", " #", "\t", "\u{a0}#") }])
    == "shell's comment marker is empty or begins with whitespace"
  expect refusal([Program { ..shell(), comment_marker: each("#", "REM ", "<!--", "⍝") }])
    == "accepted"
}

test "an exchange has a command and the output up to the next one" {
  splitter = Splitter([shell()])
  session = splitter.split("Last login: Monday\n$ cd /\r\n$ ls\r\nbin\r\n\r\n  etc")
  expect session.preamble().map(line => line.text) == ["Last login: Monday"]

  [change, list] = session.exchanges() else panic("there are two commands")
  expect change.command() == "cd /" and change.output() == ""
  expect list.command() == "ls" and list.output() == "bin\n\n  etc\n"
  expect list.prompt() == "$ " and list.line_number() == 3
}

test "a continued command keeps its indentation, and the empty line that ends it" {
  expect commands(python(), ">>> if x:\n...     a()\n... \tb()\n...\n1\n...\n")
    == ["if x:\n    a()\n\tb()\n"]
  expect commands(shell(), "$  secret  ") == [" secret  "]
}

test "a prompt at which nothing was typed is an empty command" {
  expect commands(shell(), "$\n$ ls\na\n$ ") == ["", "ls", ""]
}

test "a transcript with no prompt is all preamble" {
  splitter = Splitter([shell()])
  session = splitter.split("a\nb\n")
  expect session.preamble().size == 2 and session.exchanges().is_empty()
}

test "a line joiner continues a command, with or without a prompt" {
  expect commands(shell(), "$ cc \\\r\n    -O2 \\\n> a.c\nok\n") == ["cc \\\n    -O2 \\\na.c"]
  expect commands(shell(), "$ ls \\") == ["ls \\"]
}

test "a line joiner also works at the end of a continuation line" {
  expect commands(shell(), "$ cc \\\n  -O2 \\\n  a.c\nok\n") == ["cc \\\n  -O2 \\\n  a.c"]
  expect commands(shell(), "$ a |\n> b \\\n  c\nok\n") == ["a |\nb \\\n  c"]
}

test "a line joiner does nothing when it's doubled, in output, or in a program without one" {
  expect kinds(shell(), "$ echo \\\\\n\\\nmore") == [:command, :output, :output]
  expect kinds(shell(), "$ echo \\\\\\\nmore") == [:command, :continuation]
  expect kinds(python(), ">>> 1 \\\nmore") == [:command, :output]
}

test "a stray line joiner doesn't pull the next prompt into its command" {
  expect commands(shell(), "$ ls \\\n$ pwd") == ["ls \\", "pwd"]
}

test "the indentation of the whole transcript isn't part of a command or its output" {
  splitter = Splitter([python()])
  text = "    >>> if x:\n    ...     show()\n      a\n\n  \n    >>> 1\n      >>> 2\n"
  session = splitter.split(text)
  expect session.exchanges().map(exchange => exchange.command()) == ["if x:\n    show()", "1"]
  expect session.exchanges().map(exchange => exchange.output()) == ["  a\n\n\n", "  >>> 2\n"]
  expect session.rebuild() == text
}

test "a prompt that begins with spaces or a tab keeps them" {
  expect commands(Program { name: "cram", prompts: ["  $ "] }, "  $ ls\n  a\n") == ["ls"]
  expect commands(Program { name: "make", prompts: ["\t$ "] }, "\t$ ls\n\ta\n") == ["ls"]
}

test "one indented prompt among others is enough to leave the indentation alone" {
  cram = Program { name: "cram", prompts: ["% ", "  <number>$ "] }
  splitter = Splitter([python(), cram])
  expect splitter.split("  1$ ls\n  a\n").exchanges().map(exchange => exchange.output())
    == ["  a\n"]
}

test "spaces and a tab aren't the same indentation" {
  splitter = Splitter([shell()])
  expect splitter.split(" \t$ a\n  b\n").lines.map(line => line.margin) == [" ", " "]
  expect splitter.split("\t$ a\n  b\n").lines.map(line => line.margin) == ["", ""]
}

test "a byte order mark doesn't hide the first prompt" {
  text = each("\u{feff}$ ls\n$ pwd", "\u{feff}\t$ ls\n\t$ pwd")
  expect commands(shell(), text) == ["ls", "pwd"]
  expect Splitter([shell()]).split(text).rebuild() == text
}
