// Which lines are comments, and how the others are read around them. expected.tests has what they
// mean for fresh output.
import random
import transcript { Exchange, Kind, Line, Program, Splitter }
import ./helpers { checked_split, commented_shell, comments_between, comments_within, one_of, psql }

data Found { commands: List<Text>, outputs: List<Text>, comments: List<Int> }

fn split(text: Str, outermost: Program = commented_shell()) -> Found {
  splitter = Splitter([outermost, psql()])
  session = checked_split(splitter, text)
  Found {
    commands: session.exchanges().map(exchange => exchange.command()),
    outputs: session.exchanges().map(exchange => exchange.output()),
    comments: session.lines.filter(line => line.kind is :comment).map(line => line.number),
  }
}

test "comments between commands aren't output" {
  text = each(comments_between, "\u{feff}" + comments_between.replace("\n", "\r\n"))
  expect split(text) == Found {
    commands: ["make", "./shop # on port 80"],
    outputs: ["ok [..]\n\n", "up\n"],
    comments: [1, 5],
  }
}

test "a comment stays in the preamble or the exchange where it stands" {
  splitter = Splitter([commented_shell(), psql()])
  session = splitter.split(comments_between)
  expect session.preamble().map(line => line.number) == [1]

  make = session.exchanges()[0]
  expect make.lines.map(line => line.kind) == [Kind.command, :output, :output, :comment]
  expect make.output_lines().map(line => line.text) == ["ok [..]", ""]
}

test "with no marker, they're output" {
  plain = Program { ..commented_shell(), comment_marker: none }
  expect split(comments_between, plain).comments.is_empty()
  expect split(comments_between, plain).outputs[0] == "ok [..]\n\n# Then run it\n"
}

test "a wrapped command goes on past a comment, and a joiner in a comment does nothing" {
  expect split(comments_within) == Found {
    commands: ["docker run \\\n    --rm shop"],
    outputs: ["up\ndone\n"],
    comments: [2, 5],
  }

  expect Splitter([commented_shell()])
      .split(comments_within)
      .exchanges()[0]
      .command_lines()
      .map(line => line.number)
    == [1, 3]
  expect split("$ ls\n# a \\\nb").outputs == ["b\n"]
}

test "if a comment ends a wrapped command, the line after it is joined" {
  expect split("$ rm -r build \\\n    # --verbose\nremoved build\n")
    == Found { commands: ["rm -r build \\\nremoved build"], outputs: [""], comments: [2] }
}

test "a continuation prompt is cut off after a joiner and comments" {
  expect split("$ a \\\n# one\n\t# two\n> b\n> c\n").commands == ["a \\\nb\nc"]
}

test "with no joiner, a continuation prompt after a comment is output" {
  expect split("$ cat a.md\n# Title\n> rm it\n")
    == Found { commands: ["cat a.md"], outputs: ["> rm it\n"], comments: [2] }
}

test "a start is followed through comments, also inside its command" {
  start = each("$ psql\n# Now ask\n", "$ \\\n# not this\n  psql\n")
  expect split("{start}db=# select 1;").commands.last() == "select 1;"
  expect split("$ \\\n# psql\ndb=# 1").commands == ["\\\ndb=# 1"]
}

test "each program has its own marker" {
  text = """
    $ psql
    db=# select note from t;
    # 1
    -- Now leave
    $ ls
    -- a

    """

  expect split(text) == Found {
    commands: ["psql", "select note from t;", "ls"],
    outputs: ["", "# 1\n", "-- a\n"],
    comments: [4],
  }
}

test "the marker is the outermost program's before any command, and until its prompt changes" {
  expect split("-- a\n# b\ndb=# 1").comments == [2]
  expect split("$ psql\n-- a\n# b\ndb=# 1").comments == [3]
}

test "an exit doesn't change the marker, and isn't seen on a continuation line" {
  needs_exit = each(false, true)
  splitter = Splitter([commented_shell(), Program { ..psql(), ended_by: ["\\q"], needs_exit }])
  text = """
    $ psql
    db=# \\q
    # Back in the shell
    $ psql
    db=# select
    db-# \\q
    $ ls

    """

  expect checked_split(splitter, text).lines
      .map(line => "{line.kind} {line.program}{line.depth} {line.text}")
    == [
      "command shell0 psql",
      "command psql1 \\q",
      "output psql1 # Back in the shell",
      "command shell0 psql",
      "command psql1 select",
      "continuation psql1 \\q",
      if needs_exit { "output psql1 $ ls" } else { "command shell0 ls" },
    ]
}

test "a prompt comes first" {
  text = """
    $ su
    # if true
    > # why not
    > then id; fi
    #note

    """

  expect split(text, Program { ..commented_shell(), prompts: ["$ ", "# "] }) == Found {
    commands: ["su", "if true\n# why not\nthen id; fi"],
    outputs: ["", ""],
    comments: [5],
  }
}

test "a prompt that couldn't come next doesn't keep a line from being a comment" {
  zsh = Program { ..commented_shell(), continuations: ["<text>> "] }
  expect split("$ a\n# a > b\nok\n# a > b\n# a > b", zsh).comments == [4, 5]

  like_psql = Program { ..commented_shell(), comment_marker: "db" }
  expect split("$ a\ndb=# 1\n$ psql\ndb=# 1", like_psql).comments == [2]
}

test "only spaces and tabs may come before the marker, and all of it has to be there" {
  spaced = Program { ..commented_shell(), comment_marker: "# " }
  expect split("$ a\n \t# b\n#\n#c\nd # e\n\u{a0}# f\n\u{feff}# g\n# ", spaced).comments == [2, 8]
}

test "comments count when the margin is found" {
  expect split("  # a\n  $ b\n    # c")
    == Found { commands: ["b"], outputs: [""], comments: [1, 3] }
  expect split("# a\n  $ b").commands.is_empty()
}

test "prose is never a comment" {
  text = """
    # Install
    ```console
    # First
    $ make
    # That's all
    ```
    # Use

    """

  splitter = Splitter([commented_shell(), psql()])
  document = splitter.split_document(text)
  expect document.rebuild() == text
  expect document.lines.filter(line => line is :prose(_)).map(line => line.number())
    == [1, 2, 3, 6, 7]
  expect document.lines[4] is :session(line) and line.kind is :comment

  [make] = document.exchanges() else panic("there's one command")
  expect make.command() == "make" and make.output() == "" and make.expected().matches("")
}

fn commands_in(text: Str) -> List<Text> {
  Splitter([commented_shell(), psql()])
    .split_document(text)
    .exchanges()
    .map(exchange => exchange.command())
}

test "a comment neither opens an indented block nor keeps one open" {
  expect commands_in("  # a\n  $ b \\\n  # c\n  d \\\n# e\n  f") == ["b \\\nd \\"]
}

test "a command that's cut off after a joiner and comments starts nothing" {
  splitter = Splitter([Program { ..commented_shell(), started_by: ["sh"], starts_itself: true }])
  document = splitter.split_document("```\n$ sh\n> a \\\n# b\n```\n```\n$ c\n```")
  expect document.exchanges().map(exchange => exchange.depth()) == [0, 0]
}

fn programs(has_markers: Bool) -> List<Program> {
  [
    Program {
      name: "shell",
      prompts: ["$ "],
      continuations: ["> "],
      line_joiner: '\\',
      started_by: ["sh"],
      starts_itself: true,
      ended_by: ["exit"],
      comment_marker: if has_markers { "#" } else { none },
    },
    Program {
      name: "node",
      prompts: ["> "],
      continuations: ["+ "],
      started_by: ["node"],
      ended_by: ["exit"],
      comment_marker: if has_markers { "//" } else { none },
    },
  ]
}

const words: List<Text> = ["", "sh", "node", "exit", "\\", "a # b", "[..]", "..."]

// Whether the next line is a continuation only because of its prompt. A comment would end that.
fn needs_prompt(line: Line, next: Line) -> Bool {
  next.kind is :continuation and not (line.program == "shell" and line.text.ends_with("\\"))
}

fn summary(exchange: Exchange) -> (Text, Int, Text, Text) {
  (exchange.program(), exchange.depth(), exchange.command(), exchange.output())
}

// What's right is worked out by a splitter that has no marker.
test "comments change no command, output, program or depth" (seed: u64) {
  var rng = random.new(seed), plain = "$ a\n"
  for _ in 0..40 {
    plain.add("{one_of(edit rng, ["", "", "$ ", "> ", "+ "])}{one_of(edit rng, words)}\n")
  }

  unmarked = Splitter(programs(has_markers: false))
  before = unmarked.split(plain)
  var text = "", count = 0
  for at, line in before.lines {
    text.add(line.rebuild())
    if before.lines.get(at + 1) is some(next) and needs_prompt(line, next) { continue }
    for _ in 0..rng.below(3) {
      marker = if line.program == "shell" { "#" } else { "//" }
      text.add("{one_of(edit rng, ["", " \t"])}{marker}{one_of(edit rng, words)}\n")
      count += 1
    }
  }

  splitter = Splitter(programs(has_markers: true))
  after = splitter.split(text)
  expect after.lines.count(line => line.kind is :comment) == count
  expect after.exchanges().map(summary) == before.exchanges().map(summary)
  expect after.exchanges().all(exchange => exchange.expected().matches(exchange.output()))
}
