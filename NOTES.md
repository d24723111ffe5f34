# Notes

## Rules that must always hold
1. Nothing that I pasted is lost or doubled: each line has one class, and the pieces rebuild the
   transcript or the document byte for byte.
2. A command that I copy has no prompt in it, has lost nothing to one, and is indented as it was typed.
   If I write one of a program's prompts as another of its kind with more after it, the added part is
   cut off too, so long as the longer adds to every other prompt that fits the line, and runs past none.
   README.md's limits give the lines that can't be read as they were meant.
3. Output isn't joined to my command because it looks like a continuation prompt, unless it comes
   directly after a command line. Nor does it become a command, unless it's also the main prompt of
   another program, and my latest command started that one or ended the running one. A pattern that
   only matches by running past a main prompt doesn't make a line look like one.
4. Each command is credited to the program that it was typed into, and output that only shows the
   prompt of a program that I never started stays output. That needs the program to have a
   `started_by`, and the first prompt of a transcript or a block may be any program's.
5. Fresh output passes if it differs only where the transcript has a wildcard, and fails otherwise.
   Line endings and blank lines at the end never decide, and it never needs to have a comment. With the
   comments below the command's last line put back, it may stop anywhere after the last line of output
   that's neither blank nor a comment, or anywhere if there's no such line.
6. No transcript or document, however odd, is refused or crashes my tool.
7. Prose is never copied as a command or expected as output, and never starts or ends a program.
8. A document that is one fenced block gives the same exchanges as its contents split alone, apart from
   line numbers, unless I left its label off my list.
9. A comment is never copied as part of a command. If I give no marker, no line is a comment.

## Other rules
- A line ends at LF, and CRs at its end are part of its ending. Other CRs, and color codes, are text.
- A prompt at which nothing was typed is an exchange with an empty command. It may have lost its
  trailing spaces, unless they're all of its closing text.
- A prompt is the shortest start of the line that its pattern matches.
- A match runs past another prompt if it takes in all of that one, and its closing fixed text only
  begins after that. It doesn't if its pattern has the other's closing text before its own.
- If several of a program's prompts still count, the one whose closing text begins first wins, and then
  the longest. That only decides where the line is cut, and not whose prompt it has, or of which kind.
- A line that counts as a program's continuation prompt never enters that program or returns to it.
- A line joiner stays in the copied command.
- Indentation that all the lines share is a margin, and belongs to no prompt, command or output. Lines
  that have only spaces and tabs don't count. There's no margin if a main prompt's pattern begins with a
  space or a tab.
- `started_by` and `ended_by` are matched against all of a command's first line, with any lines that
  joiners carry it on to. Each joiner and the whitespace around it count as one space, and whitespace
  at either end is left out.
- The move only happens if the prompt that it leads to comes next, and not directly after a joiner. So
  a banner belongs to the command that started the program, and a start or an exit that failed changes
  nothing. If both sides have that prompt, as with `ssh` in a shell, the move is taken to have worked.
- If a line could still be several programs' prompt, the order is: an exit that the latest command
  asked for, a start that it asked for, the running program, those outside it from the innermost, and
  then those that need no start command, as listed.
- A transcript that begins inside a program other than the first has it at depth 1, directly inside
  the first. So if it begins in a debugger, Python's prompt after that still needs its start command.
- In a comparison, a blank line is one that has only ASCII whitespace. Those at the end of the expected
  output are dropped, and fresh output passes if it would with others at its end, or with none. So
  `[..]` accepts empty output. All other whitespace counts.
- After a `...`, a mismatch is reported at the first of the places where the most lines match, counting
  from their first. After the last `...`, a tie goes to the places from which those lines would reach
  the output's last line that isn't blank.

## Other rules for comments
- A continuation prompt can only come next where it would join the command. So elsewhere a line with
  the marker is a comment, even if it fits that prompt's pattern.
- A line joiner reaches over comments to the next line, or to the block's end. One at the end of a
  comment does nothing.
- The whitespace that a marker can't begin with is all of Unicode's. A marker is compared exactly, so
  with the marker `# `, a `#` alone isn't a comment.

## Other rules for documents
- A fenced block opens at a line that begins, after any indentation and list markers, with three or more
  backticks, and has no later backtick. It closes at the next line that holds only whitespace and a run
  of at least as many, with at most three more characters before it, or else at the document's end. A
  tab is one character, and whitespace and digits are ASCII's.
- A list marker is `-`, `+`, `*`, or digits and then `.` or `)`, with at least one space or tab after it.
- A fenced block's margin is found from all the lines inside it, as a transcript's is. A byte order
  mark on the first of them is margin, unless that line is prose.
- An indented block opens at an indented line that has, after its indentation, a main prompt that could
  come first in a block. That indentation is its margin, even if some program's prompt is indented. It
  goes on over lines that have only spaces and tabs, and lines that begin with its margin. It ends at
  the last that has more than spaces and tabs.
- Nothing inside a block opens another, even if its label isn't listed. A line that could open either
  kind is a fence.
- Reading a block's first prompt as the beginning of a transcript comes last in the order above. So a
  line with the running program's continuation prompt stays prose, unless the latest command asked for a
  program whose prompt it is.
- Until a block's first command, if a line could begin a transcript, all the prompts that could begin
  one count as ones that could come next, so no match may run past them.
- A start or an exit that the latest command asked for also waits through blocks with no command.
