# transcript
A Stet package that splits a pasted console session into prompts, commands, continuation lines,
comments and output. It follows the prompt into and out of nested programs, and compares fresh output
with the transcript's, which may have wildcards. It can also find the sessions in a whole tutorial or
bug report. It runs nothing and reads no files.

Add it with `stet add PATH/TO/THIS/FOLDER local/transcript`, and then:

```stet
import local/transcript { Program, Splitter }

fn main() {
  splitter = Splitter([
    Program { name: "shell", prompts: ["$ ", "<word>@<word>:<text>$ "], continuations: ["> "] },
    Program { name: "python", prompts: [">>> "], continuations: ["... "], started_by: ["python3"] },
  ])

  session = splitter.split("ana@pc:~$ python3\nPython 3.[..]\n>>> 6 * 7\n42\n")
  exchanges = session.exchanges()
  for exchange in exchanges { Console.print("{exchange.program()}: {exchange.command()}") }

  Console.print("{exchanges[0].expected().matches("Python 3.13.1\n")}")
  if exchanges[1].expected().mismatch("41\n") is some(mismatch) { Console.print("{mismatch}") }
}
```
```text
shell: python3
python: 6 * 7
true
line 1 of the output doesn't match line 4 of the transcript
```
demo/main.stet is a longer example.

## Describing programs
List the outermost program first. `Splitter(…)` fails if a description is faulty, and says why.

| Field | What it holds |
|-|-|
| `name` | The name that its lines and exchanges report. |
| `prompts` | Patterns for the prompts at which a command begins. Include the space after each. |
| `continuations` | Patterns for the prompts at which a command goes on. |
| `line_joiner` | A character, such as `'\\'`, that continues a command even with no prompt on the next line. |
| `started_by` | Patterns for the commands that start it. Lines that a joiner continues are matched as one. Until one is typed, its prompt is output, unless the transcript begins inside it. If there are none, its prompt is enough to enter it. |
| `starts_itself` | Whether those commands also work inside it, as `ssh <word>` does in a shell. |
| `ended_by` | Patterns for the commands that end it. |
| `needs_exit` | Whether only those end it. By default an outer program's prompt does too, as after Ctrl-D. |
| `comment_marker` | The fixed text, such as `"#"`, that begins a comment. It can't be empty or begin with whitespace. By default there are no comments. |

A pattern is fixed text with variable parts. A prompt's has to end with fixed text.

| Part | What it stands for |
|-|-|
| `<number>` | One or more digits |
| `<word>` | One or more characters that aren't whitespace |
| `<spaces>` | Any spaces and tabs, or none |
| `<text>` | Any text, or none |
| `<<` | A plain `<` |

A variable part doesn't reach past another prompt that could come next, so `$ ls > a` is the shell's
even where `<text>> ` is a prompt too. If one prompt really begins with another, spell that start out:
beside a debugger's `(<word>) `, give the shell `(<word>) <text>$ ` as well as `<text>$ `.

If a prompt sometimes has more at its end, list it both ways, as `➜  <word> ` and
`➜  <word> git:(<word>) `. Where a line has both, the shorter doesn't count. That works among a
program's `prompts`, and among its `continuations`.

## Reading the result
`split` returns a `Transcript`, which borrows the text and the splitter.

| Call | What it gives |
|-|-|
| `session.lines` | Each line's `kind` (`:command`, `:continuation`, `:output` or `:comment`), `number`, `program` and `depth`, and its pieces: `margin`, `prompt`, `text` and `ending` |
| `session.rebuild()` | The text that was split |
| `session.preamble()` | The lines before the first command |
| `session.exchanges()` | Each command with its output |
| `exchange.lines` | All of its lines, with any comments |
| `exchange.command()`, `output()` | The text to copy, without prompts, comments or the transcript's margin |
| `exchange.command_lines()`, `output_lines()` | The same as lists of lines |
| `exchange.prompt()`, `program()`, `depth()`, `line_number()` | Where the command was typed |
| `exchange.expected()` | The parsed output, with `lines`, `matches(fresh)` and `mismatch(fresh)` |

In expected output, `[..]` stands for any text within a line, and `...` alone on a line for any number
of lines. To change a marker or turn it off, pass `Wildcards { any_text: "...", any_lines: none }` or
the like to `expected`.

## Telling comments from output
Give a program a `comment_marker`, and the remarks that authors put between its commands are neither
copied nor expected.

```stet
import local/transcript { Program, Splitter }

const tutorial = """
  $ make \\
      # on all cores
      -j
  ok [..]
  # Then run it
  $ ./shop # on port 80
  """

fn main() {
  shell = Program { name: "shell", prompts: ["$ "], line_joiner: '\\', comment_marker: "#" }
  splitter = Splitter([shell])
  exchanges = splitter.split(tutorial).exchanges()
  for exchange in exchanges { Console.print(exchange.command()) }
  Console.print("{exchanges[0].expected().matches("ok 3")}")
}
```
```text
make \
    -j
./shop # on port 80
true
```

- A line is a comment if it begins, after any indentation, with the marker of the program that the
  latest command was typed into. Before any command, that's the outermost program.
- A line with a prompt that could come next is never a comment, and neither is a document's prose.
- A comment stays among the lines of its exchange or the preamble. It counts for line numbers, margins
  and blocks. The other lines are read as if it weren't there, apart from the second limit below.
- Real output can have such lines too. So fresh output passes if it matches the output as it is, or
  with the comments below the command's last line put back, wildcards included. It may then stop
  anywhere after the last line of output that's neither blank nor a comment, or anywhere at all if
  there's no such line. Otherwise the mismatch is the one against the output without comments.

It has two limits:
- A comment can't be told from real output that begins with the marker, so **fresh output that has lost
  all such lines passes, and so does output that has lost some from its end.**
- For the same reason, only a line joiner carries a command past a comment. Without one, a continuation
  prompt after a comment is output, as when `cat` prints `# Title` and `> quoted`. To comment there,
  write the prompt too: `> # why` is part of the command.

## Splitting a whole document
`split_document` finds the sessions in fenced and indented blocks. Everything else is prose, which
belongs to no exchange, even if it looks like a prompt.

````stet
import local/transcript { Program, Splitter }

const tutorial = """
  # Install
  ```console
  $ make
  ok [..]
  ```
  ```yaml
  # the port
  ```
  Then check it:

      $ shop --version
  """

fn main() {
  splitter = Splitter([Program { name: "shell", prompts: ["$ ", "# "] }])
  document = splitter.split_document(tutorial, labels: ["console"])
  for exchange in document.exchanges() {
    block = document.block_of(exchange) else panic("it's from this document")
    label = block.label else "no label"
    Console.print("{exchange.command()} (block at line {block.line_number}, {label})")
  }
}
````
```text
make (block at line 2, console)
shop --version (block at line 11, no label)
```

- A fenced block lies between runs of three or more backticks, and its label is the first word after
  the opening run. If you list `labels`, a block with any other label is all prose. Labels are compared
  exactly, and a block with none is always read.
- An opening fence may come after list markers, such as `- ` or `1. `. A closing fence has none.
- An indented block begins at an indented main prompt, and goes on while that indentation does.
- A block's lines before its first command are prose. From there to its end, it's read as a transcript.
- The running program carries over from block to block, and so does a start or an exit. A block may
  also begin at any prompt that could begin a transcript, and the nesting then starts afresh.
- No command continues into another block. One that's cut off after a line joiner starts and ends
  nothing.

| Call | What it gives |
|-|-|
| `document.lines` | Each line, as `:session(line)` with a `Line` as above, or as `:prose(line)` with its `number`, `margin`, `text` and `ending`. Prose has no margin but a byte order mark. |
| `document.rebuild()` | The text that was split |
| `document.exchanges()` | The exchanges of all the blocks, in order. They offer all that a transcript's do. |
| `document.block_of(exchange)` | Its block's `label`, if any, and `line_number`, which is the opening fence's if there is one |

Line numbers, also in a mismatch, count from the top of the document. The limits below apply, and
these too:
- A session at the left edge with no fence, between tildes or in a block quote is prose. One that's
  indented between tildes is still an indented block.
- Prose that's indented as far as the session before it reads as output, unless a fence closes that
  session first.
- A prompt whose pattern begins with a space or a tab can't open an indented block.
- With no `labels`, a comment such as `# the port` in any block reads as a command if `# ` is a prompt.

## What a transcript can't show
- Output that begins with the running program's prompt reads as a command. **Don't run commands from
  a transcript that you don't trust.** Narrow patterns and `needs_exit` make this rarer.
- A continuation prompt directly after a command line joins the command, as when `cat` prints
  `> quoted` first. In Python that includes a `...` that was meant as a wildcard.
- The wildcards are `[..]` and `...`, and neither can be escaped. Where they're real text, or in
  Python, choose other markers.
- If one prompt is written as another with more after it, **a command that begins like the added part
  loses that part.** With `> ` and `> <number>: `, typing `2: a` at the first reads as `a`. If the
  shorter has `<text>` and the added part is variable too, that can happen further on in the command:
  `<text>$ ` and `<text>$ <number>: ` turn `~$ echo $ 1: a` into `a`.
- Some of an added part is copied if an unrelated prompt closes inside it. With `<word> `,
  `<word> [<text>] ` and `<text>: `, the line `~ [a: b] ls` gives `b] ls`.
- A longer prompt doesn't count if it only matches by running past the shorter. With `<text>>` and
  `<text>> `, the line `C:\>dir > a` gives `dir > a`.
- A prompt ends a wrapped command, even after a line joiner. So with `<text>$ `, the wrapped line
  `  -e x$ file` reads as the command `file`.
- A line that fits both a continuation prompt and a main prompt of one program has the continuation
  prompt. So `<word>> ` hides psql's `<word>=> `, and `> ` hides `> db: `. The description is accepted,
  and the hidden prompt never begins a command. Directly after a command line, `> db: b` adds `db: b`.
- A line with no prompt only continues a command after a line joiner. So a here-document that was
  pasted without its prompts reads as output.
- If a program's prompt is the shell's continuation prompt, as Node's `> ` is, only a command in its
  `started_by` enters it, so a transcript that begins inside Node has no commands. After that start,
  a `> ` in an error message reads as a command. Keep starts narrow: `node <text>` also fits
  `node <<END`.
- Output with no final newline shares a line with the next prompt. That line is then all output, or if
  a variable part takes the output, it's in the prompt.
- A `$` alone in output, as from `cat -A`, reads as a prompt at which nothing was typed.

Splitting a transcript or a document takes time in proportion to the text: two million lines take a
second or two. So does a typical comparison, but at worst each expected line after a `...` is tried
on each fresh line. `mismatch` can meet that case where `matches` doesn't, as it looks for the closest
place for output that has failed.

## What's proved
These hold for every text and every description that `Splitter(…)` accepts. The first four groups
are about `split`.

**Nothing is lost**
- Each line of the text is exactly one `Line`, with one class, and the pieces rebuild the text byte
  for byte.
- The preamble and the exchanges hold every line once, in order. An exchange is one command line,
  then its continuations, and then its output, with any comments among them.

**A copied command has no prompt, and keeps its indentation**
- `command()` is the text of the command's lines, and `output()` is that of the output's.
- A command line or a continuation is cut just where its program's prompt ends. The prompt is the
  shortest start of the line that your pattern matches, and NOTES.md says which wins if several do.
- If a line has a prompt that's written as each of its other matching ones with more after it, and
  doesn't run past them, all of that prompt is cut off.
- A continuation with no continuation prompt isn't cut, and has no main prompt of its program either.
- A pattern never runs past the running program's prompt and closes in what was typed, as `<text>> `
  could in `$ ls > a`. The exception is where a matching pattern spells out how that prompt ends, as
  `(<word>) <text>$ ` does for `(<word>) `.
- Besides the prompt, a line only loses its ending, which is CRs and an LF, and its margin. That's
  spaces and tabs, the same on every line that isn't blank, and a byte order mark on the first.

**Classes**
- A continuation only comes directly after another line of its command. Comments may stand between
  the two only if that line ends with a line joiner.
- A line with the running program's continuation prompt is a continuation in that place, and output or
  a comment anywhere else. It's never a command of that program.
- Such a line can be another program's command in just two cases. The latest command started that
  program or ended the running one, as with Node's `> ` after `node`. Or the continuation's pattern only
  matched by running past a main prompt.
- Any other line with a main prompt of the running program is a command, and only a command changes
  the program.
- If a line of a command ends with a line joiner that isn't doubled, the next that isn't a comment is
  never output. Nothing else continues a command without a prompt.
- A program with a `started_by` is only entered if the latest command starts it, unless it's the
  outermost or the transcript begins inside it. That's proved for the first time that it's entered.
  That it needs a new start once it has ended is only tested.

**Comments**
- Only a line that begins, after spaces and tabs, with the running program's marker is a comment. So
  with no marker there are none.
- A line that does is never output, and is only part of a command if it has a prompt.
- No comment is in `command()` or `output()`.

**Wildcards**
- `expected` parses the exchange's output with the markers that you give it, both without comments and
  with all those below the command's last line.
- Fresh output passes only if it matches one of the two, apart from wildcards, line endings and blank
  lines at the end. It never needs to have a comment, and with them it may stop anywhere after the
  last line that's neither blank nor a comment.
- If it does match in that way, it passes, whether it stops early or has every line.
- Blank lines at the end of fresh output never decide whether it passes. It may stop before closing
  lines that have nothing but whitespace and wildcards, so `[..]` accepts empty output.
- A mismatch names lines that exist and never one of the transcript's comments, and if it says that two
  lines differ, they do.

**Documents**
- Each line of the text is exactly one `DocumentLine`, and the pieces rebuild the text byte for byte.
- The exchanges hold every line that isn't prose once, in order, and no prose.
- Those lines lie in blocks, and run from a command to the block's end. In a fenced block that's after
  the opening fence and before the first that closes it, and any label is one that you allow. Telling
  which lines are fences, and finding every block and its first command, are only tested. So it isn't
  proved that all you wrote as prose is classed as prose.
- Each of them is cut just where its prompt ends, and otherwise only loses its ending and a margin, as
  above.
- After a block's first command, the rules under Classes and Comments hold, and no pattern runs past the
  running program's prompt. Prose never counts as the command that starts a program. The program of a
  block's first command needs no start.

Nothing in the package panics, short of running out of memory. `split`, `split_document`, `exchanges`
and `mismatch` always finish.

## What's only tested
- Which program a prompt is credited to if it could be several, whether a start or an exit is followed,
  and each line's depth. These are compared with a slow model on random programs and transcripts, and
  checked on random sessions, with and without wrapped commands, and on one recorded from bash,
  Python, SQLite and Node.
- That a prompt doesn't run past that of a program which is being entered or returned to, and finding
  one pattern's closing text in another.
- That a line with another program's prompt isn't a comment if that could come next, which is compared
  with the slow model. That adding comments changes no command, output, program or depth, within the
  limit above, is checked on random transcripts.
- That the margin is all of the shared indentation, and that there's none if a prompt is indented.
- Which mismatch is reported, if there are several to choose from, and so that it names the line that
  changed. After the last `...`, that's compared with a slow model on every small output.
- That a sound description is accepted, and what's said of a faulty one.
- An exchange's `prompt()`, `program()`, `depth()` and `line_number()`, which read its first line.
- In a document: which lines are fences, what their labels are, which lines are blank, that every block
  is found and none opens inside another, which line is a block's first command and whose it is, what
  carries over between blocks, and `block_of`. These are compared with the slow model too.
- That one fenced block gives the same exchanges as its contents alone, and that rewording the prose or
  putting a block in a list changes no exchange. These are checked on random documents.
- Speed, on transcripts and documents that are very long or deeply nested.

NOTES.md has the finer rules.
