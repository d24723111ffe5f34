import transcript { Program, Splitter }

fn programs() -> List<Program> {
  [
    Program { name: "shell", prompts: ["$ ", "# "], continuations: ["> "], line_joiner: '\\' },
    Program {
      name: "python",
      prompts: [">>> "],
      continuations: ["... "],
      started_by: ["python3"],
      ended_by: ["exit()"],
      needs_exit: true,
    },
    Program { name: "node", prompts: ["> "], continuations: ["... "], started_by: ["node"] },
  ]
}

data Found {
  // Each exchange's line, its program and depth, and its command.
  commands: List<Text>,
  outputs: List<Text>,
  // The first line of each exchange's block, and any label.
  blocks: List<Text>,
  prose: List<Int>,
}

fn split(text: Str, labels: [Text]? = none) -> Found {
  splitter = Splitter(programs())
  document = splitter.split_document(text, labels)
  if document.rebuild() != text { panic("the document wasn't rebuilt") }

  exchanges = document.exchanges()
  Found {
    commands: exchanges.map(each => {
      "{each.line_number()} {each.program()}{each.depth()} {each.command()}"
    }),
    outputs: exchanges.map(each => each.output()),
    blocks: exchanges.map(each => {
      block = document.block_of(each) else panic("an exchange has no block")
      if block.label is some(label) { "{block.line_number} {label}" } else { "{block.line_number}" }
    }),
    prose: document.lines.filter(line => line is :prose(_)).map(line => line.number()),
  }
}

const tutorial = """
  # Install

  ```console
  $ make \\
  >   test
  ok [..]
  ```
  > Note: it costs
  $ 5 a month.

  """

test "a tutorial's session is found, and the prompts in its prose aren't" {
  text = each(tutorial, "\u{feff}" + tutorial.replace("\n", "\r\n"))
  expect split(text) == Found {
    commands: ["4 shell0 make \\\n  test"],
    outputs: ["ok [..]\n"],
    blocks: ["3 console"],
    prose: [1, 2, 3, 7, 8, 9],
  }

  splitter = Splitter(programs())
  document = splitter.split_document(text)
  wanted = document.exchanges()[0].expected()
  expect wanted.matches("ok 3") and wanted.mismatch("no") == :differs(6, 1)
}

test "each line is prose or has a class, and is cut into its pieces" {
  splitter = Splitter(programs())
  document = splitter.split_document("\u{feff} ```\r\n Hi\n $ a\n > b\r\n  c")
  expect document.lines.map(each => match each {
    :prose(line) => "prose|{line.margin}|{line.text}|{line.ending}"
    :session(line) => "{line.kind}|{line.margin}|{line.prompt}|{line.text}|{line.ending}"
  })
    == [
      "prose|\u{feff}| ```|\r\n",
      "prose|| Hi|\n",
      "command| |$ |a|\n",
      "continuation| |> |b|\r\n",
      "output| || c|",
    ]
}

test "a fence may hold other fences, and needn't be closed" {
  text = """
    ```inline``` opens nothing.
    1. Look at it:
       ````console
       $ cat a.md
       ```
       x
       ```
           ````
       ````
    2. Then:
       ```
       $ ls
       a.md

    """

  expect split(text) == Found {
    commands: ["4 shell0 cat a.md", "12 shell0 ls"],
    outputs: ["```\nx\n```\n    ````\n", "a.md\n"],
    blocks: ["3 console", "11"],
    prose: [1, 2, 3, 9, 10, 11],
  }
}

test "only three or more backticks, with none later, open a fence" {
  expect split("{each("``", "``` a`", "a ```", "> ```", "~~~")}\n$ ls\n").commands.is_empty()
  expect split("{each("```", "\t  `````", "```a b")}\n$ ls\n").commands == ["2 shell0 ls"]
}

test "only a run that's long enough, alone and not much further in closes a fence" {
  closing = each("````", "    ````", " \t\t\t````", "`````` \t")
  expect split(" ````\n$ ls\n{closing}\n$ pwd").prose == [1, 3, 4]

  inside = each("```", "     ````", "````sh", "```` `", "\u{feff}````", "")
  expect split(" ````\n$ ls\n{inside}\n$ pwd").outputs == ["{inside}\n", ""]
}

test "a fenced block's margin comes from all of its own lines, and not from its fences" {
  expect split("```\n  $ ls\n\n   a\n```\n    ```\n$ pwd\n b").outputs == ["\n a\n", " b\n"]
  expect split("```\nHi\n  $ ls\n```").commands.is_empty()
}

test "a fenced block has no margin if a prompt is indented" {
  splitter = Splitter([Program { name: "cram", prompts: ["  $ "] }])
  document = splitter.split_document("```\n  $ ls\n  a\n```")
  expect document.exchanges().map(each => (each.command(), each.output())) == [("ls", "  a\n")]
}

test "a byte order mark doesn't hide a fenced block's first prompt, and is text further on" {
  found = split("```\n\u{feff}$ ls\n\u{feff}$ pwd\n```")
  expect found.commands == ["2 shell0 ls"] and found.outputs == ["\u{feff}$ pwd\n"]
  expect split("Hi\n\u{feff}```\n$ ls").commands.is_empty()
}

test "a document with no command is all prose" {
  expect split("").prose.is_empty()
  expect split(each("```", "\u{feff}", "\n")).prose == [1]
  expect split(each("```\n```", "```\nHi")).prose == [1, 2]
}

test "an exchange from elsewhere has no block where the document has no session" {
  splitter = Splitter(programs())
  document = splitter.split_document("```\n$ a\n```")
  other = splitter.split("$ a\nb\n$ c")
  expect other.exchanges().all(exchange => document.block_of(exchange) is none)
}

test "any document is rebuilt" (text: Text) { _ = split(text) }

const labeled = """
  ```yaml
  # the port
  port: 80
  ```
  ``` console title="Run"
  $ serve
  ```
  ```
  $ stop
  ```

  """

test "a block whose label isn't listed is all prose" {
  expect split(labeled, ["console"]) == Found {
    commands: ["6 shell0 serve", "9 shell0 stop"],
    outputs: ["", ""],
    blocks: ["5 console", "8"],
    prose: [1, 2, 3, 4, 5, 7, 8, 10],
  }
}

test "with no list of labels, every block is read" {
  found = split(labeled)
  expect found.commands == ["2 shell0 the port", "6 shell0 serve", "9 shell0 stop"]
  expect found.outputs == ["port: 80\n", "", ""]
}

test "labels are compared exactly, and a block with none is always read" {
  expect split(labeled, []).commands == ["9 shell0 stop"]
  expect split(labeled, ["Console", "con", "console ", "title=\"Run\"", ""]).commands
    == ["9 shell0 stop"]
  expect split("``` \t\r\n$ ls", []).blocks == ["1"]
}

test "nothing opens inside a block whose label isn't listed" {
  expect split("````md\n```sh\n$ a\n```\n  $ b\n````\n", ["sh"]).commands.is_empty()
}
