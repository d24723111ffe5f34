# transcript
Tutorials and bug reports show commands mixed in with their prompts and output. This Stet package
takes such a transcript apart, so that your tool can copy the commands, or check that they still print
what the transcript shows. It follows the prompt into and out of nested programs, and can find the
sessions in a whole document. It runs nothing and reads no files.

## Splitting a transcript and checking fresh output
Add the package with `stet add PATH/TO/THIS/FOLDER local/transcript`. Describe your programs to a
`Splitter`, and it splits a transcript into exchanges, each of which is a command with its output. Then
run a command yourself, and compare what it prints with what the exchange expects.

```stet
import local/transcript { Program, Splitter }

fn main() {
  splitter = Splitter([
    Program { name: "shell", prompts: ["$ ", "<word>@<word>:<text>$ "], continuations: ["> "] },
    Program { name: "python", prompts: [">>> "], continuations: ["... "], started_by: ["python3"] },
  ])

  session = splitter.split("ana@pc:~$ python3\nPython 3.[..]\n>>> 6 * 7\n42\n")
  exchanges = session.exchanges()
  for exchange in exchanges { Console.print("{exchange.program()}: {exchange.command()}") }

  Console.print("{exchanges[0].expected().matches("Python 3.13.1\n")}")
  if exchanges[1].expected().mismatch("41\n") is some(mismatch) { Console.print("{mismatch}") }
}
```
```text
shell: python3
python: 6 * 7
true
line 1 of the output doesn't match line 4 of the transcript
```
In a transcript's output, `[..]` stands for any text within a line, and `...` alone on a line stands for
any number of lines. Line endings and blank lines at the end don't count. demo/main.stet is a longer
example.

## Describing programs
List the outermost program first. `Splitter(…)` fails if a description is faulty, and says why.

| Field | What it holds |
|-|-|
| `name` | The name that its lines and exchanges report. |
| `prompts` | Patterns for the prompts at which a command begins. Include the space after each. |
| `continuations` | Patterns for the prompts at which a command goes on. |
| `line_joiner` | A character, such as `'\\'`, that continues a command even with no prompt on the next line. Two in a row cancel out. |
| `started_by` | Patterns for the commands that start it. Lines that a joiner continues are matched as one. Until one is typed, its prompt is output, unless the transcript begins inside it. If there are none, its prompt is enough to enter it. |
| `starts_itself` | Whether those commands also work inside it, as `ssh <word>` does in a shell. |
| `ended_by` | Patterns for the commands that end it. |
| `needs_exit` | Whether only those end it. By default an outer program's prompt does too, as after Ctrl-D. |
| `comment_marker` | The fixed text, such as `"#"`, that begins a comment. It can't be empty or begin with whitespace. By default there are no comments. |

A pattern is fixed text with variable parts. A prompt's has to end with fixed text.

| Part | What it stands for |
|-|-|
| `<number>` | One or more digits |
| `<word>` | One or more characters that aren't whitespace |
| `<spaces>` | Any spaces and tabs, or none |
| `<text>` | Any text, or none |
| `<<` | A plain `<` |

A variable part doesn't reach past another prompt that could come next, so `$ ls > a` is the shell's
even where `<text>> ` is a prompt too. If one prompt really begins with another, spell that start out:
beside a debugger's `(<word>) `, give the shell `(<word>) <text>$ ` as well as `<text>$ `.

If a prompt sometimes has more at its end, list it both ways, as `➜  <word> ` and
`➜  <word> git:(<word>) `. Where a line has both, the shorter doesn't count. That works among a
program's `prompts`, and among its `continuations`.

## Reading the result
`split` returns a `Transcript`, which borrows the text and the splitter.

| Call | What it gives |
|-|-|
| `session.lines` | Each line's `kind` (`:command`, `:continuation`, `:output` or `:comment`), `number`, `program` and `depth`, and its pieces: `margin`, `prompt`, `text` and `ending` |
| `session.rebuild()` | The text that was split |
| `session.preamble()` | The lines before the first command |
| `session.exchanges()` | Each command with its output |
| `exchange.lines` | All of its lines, with any comments |
| `exchange.command()`, `output()` | The text to copy, without prompts, comments or the transcript's margin |
| `exchange.command_lines()`, `output_lines()` | The same as lists of lines |
| `exchange.prompt()`, `program()`, `depth()`, `line_number()` | Where the command was typed |
| `exchange.expected()` | The parsed output, with `lines`, `matches(fresh)` and `mismatch(fresh)` |

To change a wildcard or turn it off, pass `Wildcards { any_text: "...", any_lines: none }` or the like
to `expected`.

## Telling comments from output
Give a program a `comment_marker`, and the remarks that authors put between its commands are neither
copied nor expected.

```stet
import local/transcript { Program, Splitter }

const tutorial = """
  $ make \\
      # on all cores
      -j
  ok [..]
  # Then run it
  $ ./shop # on port 80
  """

fn main() {
  shell = Program { name: "shell", prompts: ["$ "], line_joiner: '\\', comment_marker: "#" }
  splitter = Splitter([shell])
  exchanges = splitter.split(tutorial).exchanges()
  for exchange in exchanges { Console.print(exchange.command()) }
  Console.print("{exchanges[0].expected().matches("ok 3")}")
}
```
```text
make \
    -j
./shop # on port 80
true
```

- A line is a comment if it begins, after any indentation, with the marker of the program that the
  latest command was typed into. Before any command, that's the outermost program.
- A line with a prompt that could come next is never a comment, and neither is a document's prose.
- A comment stays among the lines of its exchange or the preamble. It counts for line numbers, margins
  and blocks. The other lines are read as if it weren't there, except that only a line joiner carries
  a command past it.
- Real output can have such lines too. So fresh output passes if it matches the output as it is, or
  with the comments below the command's last line put back, wildcards included. It may then stop
  anywhere after the last line of output that's neither blank nor a comment, or anywhere at all if
  there's no such line. Otherwise the mismatch is the one against the output without comments.

## Splitting a whole document
`split_document` finds the sessions in fenced and indented blocks. Everything else is prose, which
belongs to no exchange, even if it looks like a prompt.

````stet
import local/transcript { Program, Splitter }

const tutorial = """
  # Install
  ```console
  $ make
  ok [..]
  ```
  ```yaml
  # the port
  ```
  Then check it:

      $ shop --version
  """

fn main() {
  splitter = Splitter([Program { name: "shell", prompts: ["$ ", "# "] }])
  document = splitter.split_document(tutorial, labels: ["console"])
  for exchange in document.exchanges() {
    block = document.block_of(exchange) else panic("it's from this document")
    label = block.label else "no label"
    Console.print("{exchange.command()} (block at line {block.line_number}, {label})")
  }
}
````
```text
make (block at line 2, console)
shop --version (block at line 11, no label)
```

- A fenced block lies between runs of three or more backticks, and its label is the first word after
  the opening run. If you list `labels`, a block with any other label is all prose. Labels are compared
  exactly, and a block with none is always read.
- An opening fence may come after list markers, such as `- ` or `1. `. A closing fence has none.
- An indented block begins at an indented main prompt, and goes on while that indentation does.
- A block's lines before its first command are prose. From there to its end, it's read as a transcript.
- The running program carries over from block to block, and so does a start or an exit. A block may
  also begin at any prompt that could begin a transcript, and the nesting then starts afresh.
- No command continues into another block. One that's cut off after a line joiner starts and ends
  nothing.

| Call | What it gives |
|-|-|
| `document.lines` | Each line, as `:session(line)` with a `Line` as above, or as `:prose(line)` with its `number`, `margin`, `text` and `ending`. Prose has no margin but a byte order mark. |
| `document.rebuild()` | The text that was split |
| `document.exchanges()` | The exchanges of all the blocks, in order. They offer all that a transcript's do. |
| `document.block_of(exchange)` | Its block's `label`, if any, and `line_number`, which is the opening fence's if there is one |

Line numbers, also in a mismatch, count from the top of the document.

## Limits
A transcript doesn't say which of its text was typed, so some lines can be misread. **Don't run commands
from a transcript that you don't trust.** Narrow patterns, `started_by` and `needs_exit` make mistakes
rarer.

### These change a copied command
- Output that fits the running program's prompt reads as a command. With `<text>% `, the output
  `TOTAL 80%` is an empty command, and is never checked. With `$ `, so is a `$` alone from `cat -A`.
- A comment that fits a prompt is a command too. With `<text>$ `, the line `# never type $ rm it` gives
  `rm it`. If any program has the prompt `# `, so does `# rm it` at the start of a transcript or a
  block, even if that program was never started. List `labels` to keep other languages' blocks out.
- Indented prose that fits a prompt is a command, even with `labels`. With `<text>$ `, an indented
  `where $n$ is small` gives `is small`. While Node is running, so does an indented `> is small`.
- A fence that no reader sees, as inside `<!--` and `-->`, is still read. So is one that's only shown
  between tildes.
- A continuation prompt directly after a command line joins the command, as when `cat` prints
  `> quoted` first, or `<html>` if `<word>> ` is one. In Python that includes a `...` that was meant as
  a wildcard.
- If a comment ends a wrapped command, the next line is joined in its place. So `rm -r build \`, then
  `# --verbose` and then the output `removed build` is copied with `removed build` in it. The same
  happens if a wrapped line really begins with the marker, as a URL's `#top` does.
- A comment cuts a command short unless a line joiner comes before it, since it could be output, as
  when `cat` prints `# Title` and `> quoted`. To comment there, write the prompt too: `> # why` is part
  of the command. In an indented block, a comment at the left edge ends the block and its command.
- A prompt ends a wrapped command, even after a line joiner. So with `<text>$ `, the wrapped line
  `  -e x$ file` reads as the command `file`.
- A line with no prompt only continues a command after a line joiner. So a here-document that was
  pasted without its prompts reads as output.
- If a prompt's last fixed text is only spaces, as in `<spaces><number>  `, it isn't seen once an editor
  has stripped them. An empty continuation line then cuts its command short.
- If one prompt is written as another with more after it, a command that begins like the added part
  loses that part. With `> ` and `> <number>: `, typing `2: a` at the first reads as `a`. If the
  shorter has `<text>` and the added part is variable too, that can happen further on in the command:
  `<text>$ ` and `<text>$ <number>: ` turn `~$ echo $ 1: a` into `a`.
- If the added part is fixed text, the longer prompt doesn't count where it only matches by running past
  the shorter. With `<text>>` and `<text>> `, the line `C:\>dir > a` gives `dir > a`.
- Some of an added part is copied if an unrelated prompt closes inside it. With `<word> `,
  `<word> [<text>] ` and `<text>: `, the line `~ [a: b] ls` gives `b] ls`.
- A line that fits both a continuation prompt and a main prompt of one program has the continuation
  prompt. So `<word>> ` hides psql's `<word>=> `, and `> ` hides `> db: `. The description is accepted,
  and the hidden prompt never begins a command. Directly after a command line, `> db: b` adds `db: b`.
- After a start that failed, a broad prompt can take the outer program's lines. With `(<word>) ` for a
  debugger, `(venv) ~$ ls` is then its command `~$ ls`. That also happens in a block after a debugger's
  that has no exit. Write `(gdb) ` instead.
- If a program's prompt is the shell's continuation prompt, as Node's `> ` is, a `> ` in an error
  message after its start reads as a command. Keep starts narrow: `node <text>` also fits `node <<END`.
- A byte order mark in the middle of a document, as when two files are joined, hides a fence on its
  line. That block is missed, and the prose after it is read as a block.

### These miss a command
- A session at the left edge with no fence, between tildes or in a block quote is prose. One that's
  indented between tildes is still an indented block.
- An indented transcript or fenced block loses its commands if another of its lines, even a comment, is
  indented less than the prompts. It does too if any program's main prompt begins with a space or a tab,
  and such a prompt can't open an indented block.
- A transcript that begins inside a program whose prompt is the shell's continuation prompt, as Node's
  is, has none of that program's commands. Only a command in its `started_by` enters it.
- An exit that's typed at a continuation prompt isn't seen, unless a joiner leads to it. With
  `needs_exit`, the outer program's later commands are then output.
- Output with no final newline shares a line with the next prompt. That line is then all output, or if
  a variable part takes the output, it's in the prompt.

### These affect checking
- A comment can't be told from real output that begins with the marker, so **fresh output that has lost
  all such lines passes, and so does output that has lost some from its end.** `output()` lacks them,
  as it does psql's `---+---`, and true output that has them fails if a remark comes before its end.
- A comment directly after an exit needs the marker of the program that has just ended. With the outer
  program's, it's expected as output.
- A prompt of two lines, as Git Bash has, can't be described. If you describe its last line, its first
  is expected as output of the command before.
- Prose or a closing `~~~` that's indented as far as the session before it is expected as output,
  unless a fence of backticks closes that session first.
- Wildcards can't be escaped. Where `[..]` or `...` is real text, or in Python, choose others.

### Speed
Splitting takes time in proportion to the text, and two million lines take a second or two. So does a
typical comparison, but at worst each expected line after a `...` is tried on each fresh line, as when
there are many thousands of like lines. `mismatch` can meet that case where `matches` doesn't, as it
looks for the closest place for output that has failed. `stet add` says that one loop may not
terminate, but the proofs below rule that out.

## What's proved
These hold for every text, and for every description that `Splitter(…)` accepts.
- Nothing is lost. Each line has one class, and the pieces rebuild the text byte for byte. Each line
  that isn't prose is in just one exchange, or in the preamble.
- A copied command is its own lines, each cut just where the prompt that your patterns describe ends.
  They lose nothing else but their endings, indentation that they share, and any byte order mark.
- The running program's continuation prompt only adds to a command directly after one of its lines, or
  after a line joiner and comments. Only a line with that program's marker is a comment.
- In a transcript, an inner program that has a `started_by` isn't first entered without such a command,
  unless the transcript begins inside it.
- Fresh output passes just when it matches as this page describes. If a mismatch says that two lines
  differ, they do.
- Nothing panics, short of running out of memory. `split`, `split_document`, `exchanges` and `mismatch`
  always finish.

## What's only tested
- It's only tested whose prompt a line has if it could be several programs', whether a start or an exit
  is followed, and how deep each line is. The same goes for telling that one pattern spells out another.
- In a document, finding the fences, the blocks and their first commands is only tested. So it isn't
  proved that all you wrote as prose is classed as prose.
- So are finding all of a margin, which mismatch is reported, the checks on a description, speed, and
  whatever else the list above leaves out.

The tests have examples, a recorded session, and random transcripts and documents that are compared
with a slow model. `stet prove --list-claims` prints just what's proved, and NOTES.md has the finer
rules.
