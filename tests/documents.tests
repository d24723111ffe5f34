// Finding the sessions in a document, by example. random_documents.tests has the general rules.
import transcript { Program, Splitter }
import ./helpers { checked_split_document, commented_shell }

fn programs() -> List<Program> {
  [
    Program { name: "shell", prompts: ["$ ", "# "], continuations: ["> "], line_joiner: '\\' },
    Program {
      name: "python",
      prompts: [">>> "],
      continuations: ["... "],
      started_by: ["python3"],
      ended_by: ["exit()"],
      needs_exit: true,
    },
    Program { name: "node", prompts: ["> "], continuations: ["... "], started_by: ["node"] },
  ]
}

data Found {
  // Each exchange's line, its program and depth, and its command.
  commands: List<Text>,
  outputs: List<Text>,
  // The first line of each exchange's block, and any label.
  blocks: List<Text>,
  prose: List<Int>,
}

fn split(text: Str, labels: [Text]? = none, described: [Program] = programs()) -> Found {
  splitter = Splitter(described)
  document = checked_split_document(splitter, text, labels)
  exchanges = document.exchanges()
  Found {
    commands: exchanges.map(each => {
      "{each.line_number()} {each.program()}{each.depth()} {each.command()}"
    }),
    outputs: exchanges.map(each => each.output()),
    blocks: exchanges.map(each => {
      block = document.block_of(each) else panic("an exchange has no block")
      if block.label is some(label) { "{block.line_number} {label}" } else { "{block.line_number}" }
    }),
    prose: document.lines.filter(line => line is :prose(_)).map(line => line.number()),
  }
}

const tutorial = """
  # Install

  ```console
  $ make \\
  >   test
  ok [..]
  ```
  > Note: it costs
  $ 5 a month.

  """

test "a tutorial's session is found, and the prompts in its prose aren't" {
  text = each(tutorial, "\u{feff}" + tutorial.replace("\n", "\r\n"))
  expect split(text) == Found {
    commands: ["4 shell0 make \\\n  test"],
    outputs: ["ok [..]\n"],
    blocks: ["3 console"],
    prose: [1, 2, 3, 7, 8, 9],
  }

  splitter = Splitter(programs())
  document = splitter.split_document(text)
  wanted = document.exchanges()[0].expected()
  expect wanted.matches("ok 3") and wanted.mismatch("no") == :differs(6, 1)
}

test "each line is prose or has a class, and is cut into its pieces" {
  splitter = Splitter(programs())
  document = splitter.split_document("\u{feff} ```\r\n Hi\n $ a\n > b\r\n  c")
  expect document.lines.map(each => match each {
    :prose(line) => "prose|{line.margin}|{line.text}|{line.ending}"
    :session(line) => "{line.kind}|{line.margin}|{line.prompt}|{line.text}|{line.ending}"
  })
    == [
      "prose|\u{feff}| ```|\r\n",
      "prose|| Hi|\n",
      "command| |$ |a|\n",
      "continuation| |> |b|\r\n",
      "output| || c|",
    ]
}

test "a fence may hold other fences, and needn't be closed" {
  text = """
    ```inline``` opens nothing.
    1. Look at it:
       ````console
       $ cat a.md
       ```
       x
       ```
           ````
       ````
    2. Then:
       ```
       $ ls
       a.md

    """

  expect split(text) == Found {
    commands: ["4 shell0 cat a.md", "12 shell0 ls"],
    outputs: ["```\nx\n```\n    ````\n", "a.md\n"],
    blocks: ["3 console", "11"],
    prose: [1, 2, 3, 9, 10, 11],
  }
}

test "only three or more backticks, with none later, open a fence" {
  expect split("{each("``", "``` a`", "a ```", "> ```", "~~~")}\n$ ls\n").commands.is_empty()
  expect split("{each("```", "\t  `````", "```a b")}\n$ ls\n").commands == ["2 shell0 ls"]
}

test "only a run that's long enough, alone and not much further in closes a fence" {
  closing = each("````", "    ````", " \t\t\t````", "`````` \t")
  expect split(" ````\n$ ls\n{closing}\n$ pwd").prose == [1, 3, 4]

  inside = each("```", "     ````", "````sh", "```` `", "\u{feff}````", "")
  expect split(" ````\n$ ls\n{inside}\n$ pwd").outputs == ["{inside}\n", ""]
}

fn marked_shell() -> List<Program> { [Program { ..programs()[0], comment_marker: "#" }] }

test "a fence may open on a list item's own line" {
  text = """
    - ```yaml
      a: 1
      ```
    # Usage
    {each("10. ", "- 1) ")}```console
        $ make
        ok
        ```
    $ 5 a month

    """

  expect split(text, ["console"], marked_shell()) == Found {
    commands: ["6 shell0 make"],
    outputs: ["ok\n"],
    blocks: ["5 console"],
    prose: [1, 2, 3, 4, 5, 8, 9],
  }
}

test "a closing fence has no list marker, and a marker needs a space after it" {
  text = """
    ```console
    $ cat a.md
    - ```sh
    - ```
    end
    ```
    -```
    $ 5 a month

    """

  expect split(text, described: [Program { ..marked_shell()[0], prompts: ["$ "] }]) == Found {
    commands: ["2 shell0 cat a.md"],
    outputs: ["- ```sh\n- ```\nend\n"],
    blocks: ["1 console"],
    prose: [1, 6, 7, 8],
  }
}

test "a list marker is a bullet, or digits and a dot or a bracket, and then spaces or tabs" {
  markers = each("+ ", "*\t", " \t-  \t", "0) ", "12345678901. ", "- + 1.\t* ", "\u{feff}- ")
  expect split("{markers}```\n$ ls").commands == ["2 shell0 ls"]

  others =
    each("1.", "1 ", ". ", ") ", "a. ", "-- ", "- -", "1.2. ", "٣. ", "-\u{a0}", "- a ", "- > ")
  expect split("{others}```\n$ ls").commands.is_empty()
  expect split("- {each("``", "``` a`", "")}\n$ ls").commands.is_empty()
}

test "list markers count as indentation for the closing fence" {
  expect split(" 1. -\t```\n$ ls\n{" ".repeat(each(0, 6, 9))}```\n$ pwd").prose == [1, 3, 4]
  expect split(" 1. -\t```\n$ ls\n{" ".repeat(10)}```\n$ pwd").prose == [1]
}

test "a fenced block's margin comes from all of its own lines, and not from its fences" {
  expect split("```\n  $ ls\n\n   a\n```\n    ```\n$ pwd\n b").outputs == ["\n a\n", " b\n"]
  expect split("```\nHi\n  $ ls\n```").commands.is_empty()
}

test "a fenced block has no margin if a prompt is indented" {
  found = split("```\n  $ ls\n  a\n```", described: [Program { name: "cram", prompts: ["  $ "] }])
  expect found.commands == ["2 cram0 ls"] and found.outputs == ["  a\n"]
}

test "a byte order mark doesn't hide a fenced block's first prompt, and is text further on" {
  found = split("```\n\u{feff}$ ls\n\u{feff}$ pwd\n```")
  expect found.commands == ["2 shell0 ls"] and found.outputs == ["\u{feff}$ pwd\n"]
  expect split("Hi\n\u{feff}```\n$ ls").commands.is_empty()
}

test "a document with no command is all prose" {
  expect split("").prose.is_empty()
  expect split(each("```", "\u{feff}", "\n")).prose == [1]
  expect split(each("```\n```", "```\nHi")).prose == [1, 2]
}

test "an exchange from elsewhere has no block where the document has no session" {
  splitter = Splitter(programs())
  document = splitter.split_document("```\n$ a\n```")
  other = splitter.split("$ a\nb\n$ c")
  expect other.exchanges().all(exchange => document.block_of(exchange) is none)
}

test "a block can be kept after its exchange is gone" {
  splitter = Splitter(programs())
  document = splitter.split_document("```sh\n$ a\n```")
  blocks = document.exchanges().filter_map(exchange => document.block_of(exchange))
  expect blocks.map(block => (block.line_number, block.label else "")) == [(1, "sh")]
}

test "any document is rebuilt" (text: Text) { _ = split(text) }

const labeled = """
  ```yaml
  # the port
  port: 80
  ```
  ``` console title="Run"
  $ serve
  ```
  ```
  $ stop
  ```

  """

test "a block whose label isn't listed is all prose" {
  expect split(labeled, ["console"]) == Found {
    commands: ["6 shell0 serve", "9 shell0 stop"],
    outputs: ["", ""],
    blocks: ["5 console", "8"],
    prose: [1, 2, 3, 4, 5, 7, 8, 10],
  }
}

test "with no list of labels, every block is read" {
  found = split(labeled)
  expect found.commands == ["2 shell0 the port", "6 shell0 serve", "9 shell0 stop"]
  expect found.outputs == ["port: 80\n", "", ""]
}

test "labels are compared exactly, and a block with none is always read" {
  expect split(labeled, []).commands == ["9 shell0 stop"]
  expect split(labeled, ["Console", "con", "console ", "title=\"Run\"", ""]).commands
    == ["9 shell0 stop"]
  expect split("``` \t\r\n$ ls", []).blocks == ["1"]
}

test "nothing opens inside a block whose label isn't listed" {
  expect split("````md\n```sh\n$ a\n```\n  $ b\n````\n", ["sh"]).commands.is_empty()
}

const across_prose = """
  ```
  $ node
  ```
  > A quoted remark.
  ```js
  > 1 + 1
  2
  ```
  Back in the shell:
  ```
  $ ls
  ```

  """

test "a program goes on across prose" {
  expect split(across_prose) == Found {
    commands: ["2 shell0 node", "6 node1 1 + 1", "11 shell0 ls"],
    outputs: ["", "2\n", ""],
    blocks: ["1", "5 js", "10"],
    prose: [1, 3, 4, 5, 8, 9, 10, 12],
  }
}

test "a prompt that couldn't begin a transcript doesn't begin a block" {
  expect split(across_prose.lines()[3..].join("\n")).commands == ["8 shell0 ls"]
  expect follow([">>> 1", "> 2"]) == ["python1 1"]
}

test "only a block's first prompt is free" {
  text = """
    ```pycon
    >>> print("$ 5")
    $ 5
    ```
    ```
    $ cat notes
    >>> 1
    ```

    """

  found = split(text)
  expect found.commands == [`2 python1 print("$ 5")`, "6 shell0 cat notes"]
  expect found.outputs == ["$ 5\n", ">>> 1\n"]
}

test "nothing continues into the next block" {
  text = """
    ```
    $ node \\
    ```
    ```
    > 1
    banner
    $ ls
    ```

    """

  expect split(text) == Found {
    commands: ["2 shell0 node \\", "7 shell0 ls"],
    outputs: ["", ""],
    blocks: ["1", "4"],
    prose: [1, 3, 4, 5, 6, 8],
  }

  expect follow(["$ echo 'a", "> b'"]) == ["shell0 echo 'a"]
}

// Fences each block, and shows each command with its program and depth.
fn follow(blocks: [Str], described: [Program] = programs()) -> List<Text> {
  text = blocks.map(block => "```\n{block}\n```\n").join("Then:\n")
  split(text, described: described).commands.map(shown => Text(shown.cut(' ').1 else ""))
}

fn nesting() -> List<Program> {
  shell = Program {
    name: "shell",
    prompts: ["$ "],
    continuations: ["+ "],
    line_joiner: '\\',
    started_by: ["bash"],
    starts_itself: true,
    ended_by: ["exit"],
  }

  [shell, programs()[1], Program { name: "pdb", prompts: ["(Pdb) "] }]
}

test "a start or an exit waits through prose, and through blocks with no command" {
  expect follow(["$ bash", "Welcome", "$ exit", "", "$ ls"], nesting())
    == ["shell0 bash", "shell1 exit", "shell0 ls"]
  expect split("```\n$ node\n```\n```text\n$ ls\n```\n```\n> 1", []).commands
    == ["2 shell0 node", "8 node1 1"]
}

test "prose neither starts nor ends a program" {
  expect split("$ node\n```text\n$ node\n```\n```\n> 1", []).commands.is_empty()
  expect follow(["$ bash\n$ a", "exit\n+ exit\n$ b"], nesting())
    == ["shell0 bash", "shell1 a", "shell1 b"]
}

test "a command that's cut off after a joiner starts and ends nothing" {
  expect follow([each("$ bash \\", "$ bash\n+ a \\"), "$ ls"], nesting()).last() == "shell0 ls"
  expect follow(["$ bash", each("$ exit \\", "$ exit\n+ a \\"), "$ ls"], nesting()).last()
    == "shell1 ls"
  expect follow(["$ bash \\\\\n$ \\\nbash", "$ ls"], nesting()).last() == "shell1 ls"
}

test "the nesting only starts afresh if a block's first prompt couldn't come next" {
  expect follow(["$ bash\n$ python3", ">>> 1", "(Pdb) c", ">>> exit()", "$ ls"], nesting())
    == ["shell0 bash", "shell1 python3", "python2 1", "pdb3 c", "python2 exit()", "shell1 ls"]
  expect follow(["$ bash\n$ a", ">>> exit()\n$ ls"], nesting())
    == ["shell0 bash", "shell1 a", "python1 exit()", "shell0 ls"]
  expect follow(["$ bash\n$ python3\n>>> 1", "$ ls"], nesting()).last() == "shell0 ls"
}

test "the running program's continuation prompt doesn't begin a block" {
  dots = Program { name: "dots", prompts: ["... "], started_by: ["dots"] }
  expect follow([">>> 1", "... 2"], nesting() + [dots]) == ["python1 1"]
  expect follow(["$ 1", "... 2"], nesting() + [dots]) == ["shell0 1", "dots1 2"]
}

test "the running program's pattern doesn't run past a block's first prompt" {
  mysql = Program { name: "mysql", prompts: ["<text>> "], started_by: ["mysql"], needs_exit: true }
  expect follow(["db> 1", "$ ls > a"], [programs()[0], mysql]) == ["mysql1 1", "shell0 ls > a"]
  expect follow(["$ ls > a", "$ ls > b"], [programs()[0], mysql])
    == ["shell0 ls > a", "shell0 ls > b"]
}

test "an outer program's continuation prompt has no say in a block's first command" {
  splitter =
    Splitter([commented_shell(), Program { name: "db", prompts: ["<text>: "], started_by: ["db"] }])

  text = "```\n$ db\nmain: use\n```\nThen:\n```\n> shop: list\n```\n"
  expect checked_split_document(splitter, text)
      .exchanges()
      .map(each => (each.program(), each.depth(), each.prompt(), each.command()))
    == [("shell", 0, "$ ", "db"), ("db", 1, "main: ", "use"), ("db", 1, "> shop: ", "list")]
}

test "a bug report's indented sessions are found" {
  text = """
    Steps:
        $ cat a.py
        if x:

            y

    Then:

      >>> if x:
      ...     y
      ...
      1
    Thanks.

    """

  expect split(each(text, text.replace("\n", "\r\n"))) == Found {
    commands: ["2 shell0 cat a.py", "9 python1 if x:\n    y\n"],
    outputs: ["if x:\n\n    y\n", "1\n"],
    blocks: ["2", "9"],
    prose: [1, 6, 7, 8, 13],
  }
}

test "an indented block ends before its last blank lines, and where its margin does" {
  expect split("\u{feff}  $ a\n \n\t\n  b\n   \n\n").prose == [5, 6]
  expect split("    $ a\n      $ b\n  $ c\n\t$ d\n$ e") == Found {
    commands: ["1 shell0 a", "3 shell0 c", "4 shell0 d"],
    outputs: ["  $ b\n", "", ""],
    blocks: ["1", "3", "4"],
    prose: [5],
  }
}

test "only a prompt that could come first opens an indented block" {
  expect split("  Hi\n  > quoted\n    $ ls\n  there").prose == [1, 2, 4]
  expect split("  $ node\nThen:\n  > 1", []).commands == ["1 shell0 node", "3 node1 1"]
  expect split("  $ node \\\n\nThen:\n  > 1").commands == ["1 shell0 node \\"]
}

test "a fence inside an indented block is output, and one outside its margin opens a block" {
  found = split("  $ a\n  ```\n ```sh\n$ b")
  expect found.outputs == ["```\n", ""] and found.blocks == ["1", "3 sh"]
}

test "a line that could open either kind of block is a fence" {
  loose = Program { name: "sh", prompts: ["<text>$ "] }
  expect split("  ```a$ b\n$ ls", described: [loose]).commands == ["2 sh0 ls"]
}

test "an indented block's margin is all of its first line's indentation" {
  both = programs() + [Program { name: "cram", prompts: ["  % "] }]
  expect split("  % a\nThen:\n  $ b\n    % c", described: both).commands
    == ["3 shell0 b", "4 cram1 c"]
}

test "a session at the left edge, between tildes or in a block quote is prose" {
  expect split(each("$ ls\na", "~~~\n$ ls\n~~~", "> ```\n> $ ls\n> ```")).commands.is_empty()
}

test "prose that's indented as far as the session before it reads as output" {
  expect split("1. Run:\n\n   $ ls\n\n   Now look.\n").outputs == ["\nNow look.\n"]
}

test "a fence that no reader sees is still read" {
  expect split("<!--\n```\n$ rm -r old\n```\n-->\n", described: [commented_shell()])
    == Found { commands: ["3 shell0 rm -r old"], outputs: [""], blocks: ["2"], prose: [1, 2, 4, 5] }
}
