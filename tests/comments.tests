import transcript { Kind, Mismatch, Program, Splitter, Wildcards }
import ./helpers { checked_split, commented_shell }

fn psql() -> Program {
  Program {
    name: "psql",
    prompts: ["db=# "],
    continuations: ["db-# "],
    started_by: ["psql"],
    comment_marker: "--",
  }
}

data Found { commands: List<Text>, outputs: List<Text>, comments: List<Int> }

fn split(text: Str, outermost: Program = commented_shell()) -> Found {
  splitter = Splitter([outermost, psql()])
  session = checked_split(splitter, text)
  Found {
    commands: session.exchanges().map(exchange => exchange.command()),
    outputs: session.exchanges().map(exchange => exchange.output()),
    comments: session.lines.filter(line => line.kind is :comment).map(line => line.number),
  }
}

// Compares fresh output with that of the first command.
fn compare(text: Str, fresh: Str, outermost: Program = commented_shell()) -> Mismatch? {
  Splitter([outermost, psql()]).split(text).exchanges()[0].expected().mismatch(fresh)
}

const between = """
  # Build it
  $ make
  ok [..]

  # Then run it
  $ ./shop # on port 80
  up

  """

test "comments between commands aren't output" {
  text = each(between, "\u{feff}" + between.replace("\n", "\r\n"))
  expect split(text) == Found {
    commands: ["make", "./shop # on port 80"],
    outputs: ["ok [..]\n\n", "up\n"],
    comments: [1, 5],
  }

  expect compare(text, "ok 3") is none
}

test "a comment stays in the preamble or the exchange where it stands" {
  splitter = Splitter([commented_shell(), psql()])
  session = splitter.split(between)
  expect session.preamble().map(line => line.number) == [1]

  make = session.exchanges()[0]
  expect make.lines.map(line => line.kind) == [Kind.command, :output, :output, :comment]
  expect make.output_lines().map(line => line.text) == ["ok [..]", ""]
}

test "with no marker, they're output" {
  plain = Program { ..commented_shell(), comment_marker: none }
  expect split(between, plain).comments.is_empty()
  expect split(between, plain).outputs[0] == "ok [..]\n\n# Then run it\n"
  expect compare(between, "ok 3", plain) == :missing(4)
}

const wrapped = """
  $ docker run \\
      # remove it afterwards
      --rm shop
  up
  # see C:\\
  done

  """

test "a wrapped command goes on past a comment, and a joiner in a comment does nothing" {
  expect split(wrapped) == Found {
    commands: ["docker run \\\n    --rm shop"],
    outputs: ["up\ndone\n"],
    comments: [2, 5],
  }

  expect Splitter([commented_shell()])
      .split(wrapped)
      .exchanges()[0]
      .command_lines()
      .map(line => line.number)
    == [1, 3]
  expect split("$ ls\n# a \\\nb").outputs == ["b\n"]
}

test "a continuation prompt is cut off after a joiner and comments" {
  expect split("$ a \\\n# one\n\t# two\n> b\n> c\n").commands == ["a \\\nb\nc"]
}

test "with no joiner, a continuation prompt after a comment is output" {
  expect split("$ cat a.md\n# Title\n> rm it\n")
    == Found { commands: ["cat a.md"], outputs: ["> rm it\n"], comments: [2] }
}

test "a start is followed through comments, also inside its command" {
  start = each("$ psql\n# Now ask\n", "$ \\\n# not this\n  psql\n")
  expect split("{start}db=# select 1;").commands.last() == "select 1;"
  expect split("$ \\\n# psql\ndb=# 1").commands == ["\\\ndb=# 1"]
}

test "each program has its own marker" {
  text = """
    $ psql
    db=# select note from t;
    # 1
    -- Now leave
    $ ls
    -- a

    """

  expect split(text) == Found {
    commands: ["psql", "select note from t;", "ls"],
    outputs: ["", "# 1\n", "-- a\n"],
    comments: [4],
  }
}

test "the marker is the outermost program's before any command, and until its prompt changes" {
  expect split("-- a\n# b\ndb=# 1").comments == [2]
  expect split("$ psql\n-- a\n# b\ndb=# 1").comments == [3]
}

test "a prompt comes first" {
  text = """
    $ su
    # if true
    > # why not
    > then id; fi
    #note

    """

  expect split(text, Program { ..commented_shell(), prompts: ["$ ", "# "] }) == Found {
    commands: ["su", "if true\n# why not\nthen id; fi"],
    outputs: ["", ""],
    comments: [5],
  }
}

test "a prompt that couldn't come next doesn't keep a line from being a comment" {
  zsh = Program { ..commented_shell(), continuations: ["<text>> "] }
  expect split("$ a\n# a > b\nok\n# a > b\n# a > b", zsh).comments == [4, 5]

  like_psql = Program { ..commented_shell(), comment_marker: "db" }
  expect split("$ a\ndb=# 1\n$ psql\ndb=# 1", like_psql).comments == [2]
}

test "only spaces and tabs may come before the marker, and all of it has to be there" {
  spaced = Program { ..commented_shell(), comment_marker: "# " }
  expect split("$ a\n \t# b\n#\n#c\nd # e\n\u{a0}# f\n\u{feff}# g\n# ", spaced).comments == [2, 8]
}

test "comments count when the margin is found" {
  expect split("  # a\n  $ b\n    # c")
    == Found { commands: ["b"], outputs: [""], comments: [1, 3] }
  expect split("# a\n  $ b").commands.is_empty()
}

test "a mismatch's line number counts comments" {
  expect compare(wrapped, "up\nfailed") == :differs(6, 2)
  expect compare("$ a\n# b\n...\n# c\nd\n...", "e") == :missing(5)
}

const marked_output = """
  $ cat conf
  # made on [..]
  port: 80
  # the host
  host: a

  """

test "fresh output may have all of the comments among its lines, or none" {
  expect split(marked_output).outputs == ["port: 80\nhost: a\n"]
  expect compare(marked_output, "port: 80\nhost: a") is none
  expect compare(marked_output, "# made on Monday\nport: 80\n# the host\nhost: a") is none
  expect compare(marked_output, "port: 80\nhost: b") == :differs(5, 2)
  expect compare(marked_output, "# made on Monday\nport: 80\nhost: a") == :differs(3, 1)
}

const remarked = """
  $ cat conf
  # made
  port: 80
  # end

  # Now run it
  $ ./shop

  """

test "output with the marker passes, though a comment comes after it" {
  expect split(remarked).commands == ["cat conf", "./shop"]
  expect compare(remarked, each("port: 80", "# made\nport: 80", "# made\nport: 80\n# end")) is none
  expect compare(remarked, "# made\nport: 80\n# end\n\n# Now run it\n") is none

  query = "db=# select 1 a;\n a\n---\n 1\n(1 row)\n\n-- Now leave\n"
  expect compare(query, " a\n---\n 1\n(1 row)\n") is none
}

test "it can't stop before the last line of output, or skip a comment" {
  expect compare(remarked, "port: 80\n# end") == :extra(2)
  expect compare(
    remarked,
    each("# made", "# made\nport: 81\n# end", "# made\nport: 80\n\n# Now run it"),
  ) == :differs(3, 1)
}

test "only the comments below the command's last line are put back, with their indentation" {
  text = "$ a \\\n# b\n  c\n  # d\n\n# e\n\n"
  expect compare(text, each("", "  # d", "  # d\n\n# e\n")) is none
  expect compare(text, each("# b\n  # d\n\n# e", "# d\n\n# e", "# b")) == :extra(1)
}

test "a comment that's put back has the caller's wildcards, which may take whole lines" {
  splitter = Splitter([commented_shell()])
  session = splitter.split("$ a\n# at *\n# snip\nb")
  wanted = session.exchanges()[0].expected(Wildcards { any_text: "*", any_lines: "# snip" })
  expect wanted.lines == [:exact("b")]
  expect wanted.matches(each("b", "# at 1\nb", "# at 1\nx\ny\nb")) and not wanted.matches("x\nb")
}

test "prose is never a comment" {
  text = """
    # Install
    ```console
    # First
    $ make
    # That's all
    ```
    # Use

    """

  splitter = Splitter([commented_shell(), psql()])
  document = splitter.split_document(text)
  expect document.rebuild() == text
  expect document.lines.filter(line => line is :prose(_)).map(line => line.number())
    == [1, 2, 3, 6, 7]
  expect document.lines[4] is :session(line) and line.kind is :comment

  [make] = document.exchanges() else panic("there's one command")
  expect make.command() == "make" and make.output() == "" and make.expected().matches("")
}

fn commands_in(text: Str) -> List<Text> {
  Splitter([commented_shell(), psql()])
    .split_document(text)
    .exchanges()
    .map(exchange => exchange.command())
}

test "a comment neither opens an indented block nor keeps one open" {
  expect commands_in("  # a\n  $ b \\\n  # c\n  d \\\n# e\n  f") == ["b \\\nd \\"]
}

test "a command that's cut off after a joiner and comments starts nothing" {
  splitter = Splitter([Program { ..commented_shell(), started_by: ["sh"], starts_itself: true }])
  document = splitter.split_document("```\n$ sh\n> a \\\n# b\n```\n```\n$ c\n```")
  expect document.exchanges().map(exchange => exchange.depth()) == [0, 0]
}
