# Notes

## Open questions
- **Should a longer prompt supersede a shorter one that it only matches further on?** With `<text>>`
  and `<text>> `, the line `C:\>dir > a` fits both, and the longer would leave the command `a`. We keep
  rule 2 and the rule on running past a prompt, so the command stays `dir > a`. That rule lets the match
  count if the added part has a variable part, which `➜  <text> git:(<word>) ` needs in `my shop`. The
  price is that with `<text>$ ` and `<text>$ <number>: `, the line `~$ echo $ 1: a` gives `a`.
- **Should an unrelated prompt win if it closes inside the added part?** With `<word> `,
  `<word> [<text>] ` and `<text>: `, the line `~ [a: b] ls` gives `b] ls`. The ticket only says that the
  shorter doesn't count, so we choose among the rest as before, though rule 11 would ask for `ls`.
- **Should rule 11 also cover a main prompt that's written as a continuation prompt with more after it?**
  The ticket only changes the choice within each kind, so `> ` still hides `> db: `, as README.md's limits
  say. Directly after a command line, `> db: a` then continues it with `db: a`.

## Rules that must always hold
1. Nothing that I pasted is lost or doubled: each line has one class, and the pieces rebuild the
   transcript or the document byte for byte.
2. A command that I copy has no prompt in it, has lost nothing to one, and is indented as it was typed.
3. Output isn't joined to my command because it looks like a continuation prompt, unless it comes
   directly after a command line. Nor does it become a command, unless it's also the main prompt of
   another program, and my latest command started that one or ended the running one. A pattern that
   only matches by running past a main prompt doesn't make a line look like one.
4. Each command is credited to the program that it was typed into, and output that only shows the
   prompt of a program that I never started stays output. That needs the program to have a
   `started_by`, and the first prompt of a transcript or a block may be any program's.
5. Fresh output passes if it differs only where the transcript has a wildcard, and fails otherwise. It
   may have none of the comments below the command's last line. With them put back, it may stop anywhere
   after the last line of output that's neither blank nor a comment, or anywhere if there's no such line.
6. No transcript or document, however odd, is refused or crashes my tool.
7. Prose is never copied as a command or expected as output, and never starts or ends a program.
8. A document that is one fenced block gives the same exchanges as its contents split alone, apart from
   line numbers, unless I left its label off my list.
9. A comment is never copied as part of a command, and fresh output never needs to have it.
10. If I give no comment marker, no line is a comment, and no answer depends on the rules for them.
11. If I write one of a program's prompts as another with more after it, the added part is never copied.
12. Blank lines at the end of fresh output never decide whether it passes.

## Other rules
- A line ends at LF, and CRs at its end are part of its ending. Other CRs, and color codes, are text.
- A prompt at which nothing was typed is an exchange with an empty command. It may have lost its
  trailing spaces, unless they're all of its closing text.
- A prompt is the shortest start of the line that its pattern matches.
- If one of a program's main prompts is written as another with more after it, and a line has both, the
  shorter doesn't count. The same goes for its continuation prompts. Of the patterns that are left, the
  one whose closing fixed text begins first wins, and then the longest. That only decides where the line
  is cut, and not whose prompt it has, or of which kind.
- A match doesn't count if it takes in all of another prompt that could come next, and only closes
  after that, as `<text>> ` does in `$ ls > a`. It still counts if its pattern has the other's closing
  text before its own, as `(<word>) <text>$ ` has that of `(<word>) `.
- A line that still matches both a continuation prompt and a main prompt of one program counts as its
  continuation prompt, so it never enters that program or returns to it.
- A line joiner stays in the copied command. A line that has a main prompt starts a new command, even
  after a joiner.
- Indentation that all the lines share, apart from blank ones, is a margin, and belongs to no prompt,
  command or output. There's no margin if a main prompt's pattern begins with a space or a tab.
- `started_by` and `ended_by` are matched against all of a command's first line, with any lines that
  joiners carry it on to. Each joiner and the whitespace around it count as one space, and whitespace
  at either end is left out.
- The move only happens if the prompt that it leads to comes next, and not directly after a joiner. So
  a banner belongs to the command that started the program, and a start or an exit that failed changes
  nothing. If both sides have that prompt, as with `ssh` in a shell, the move is taken to have worked.
- If a line could still be several programs' prompt, the order is: an exit that the latest command
  asked for, a start that it asked for, the running program, those outside it from the innermost, and
  then those that need no start command, as listed.
- A transcript that begins inside a program other than the first has it at depth 1, directly inside
  the first. So if it begins in a debugger, Python's prompt after that still needs its start command.
- A comparison ignores line endings, or the lack of a last one. Blank lines at the end of the
  expected output are dropped. Fresh output passes if it would with other blank lines at its end, or with
  none. A blank line holds only ASCII whitespace. Other whitespace counts.
- After a `...`, a mismatch is reported at the first of the places where the most lines match, counting
  from their first. After the last `...`, a tie goes to the places from which those lines would reach
  the output's last line that isn't blank.

## Other rules for comments
- A comment begins, after any spaces and tabs, with the marker of the program that the latest command
  was typed into, even if that command started or ended a program. Before any, it's the outermost's.
- A line with a prompt that could come next is never a comment. A continuation prompt can only come
  next where it would join the command, so elsewhere a line with the marker is a comment, even if it
  fits that prompt's pattern.
- With no line joiner, a continuation prompt after a comment is output, as rule 3 says.
- Comments count when blocks and margins are found. Beyond that, and the rule above, the other lines
  are read as if they weren't there. So a line joiner reaches over comments to the next line, or to the
  block's end, and one at the end of a comment does nothing.
- A marker is faulty if it's empty or begins with any of Unicode's whitespace. It's compared exactly, so
  with the marker `# `, a `#` alone isn't a comment.
- If fresh output matches neither with the comments nor without, the mismatch is the one without. Its
  line number counts comments.

## Other rules for documents
- A fenced block opens at a line that begins, after any indentation and list markers, with three or more
  backticks, and has no later backtick. It closes at the next line that holds only whitespace and a run
  of at least as many, with at most three more characters before it, or else at the document's end. A
  tab is one character, and whitespace and digits are ASCII's.
- A list marker is `-`, `+`, `*`, or digits and then `.` or `)`, with at least one space or tab after it.
- A fenced block's margin is found from all the lines inside it, as a transcript's is. A byte order
  mark on the first of them is margin, unless that line is prose.
- An indented block opens at an indented line that has, after its indentation, a main prompt that could
  come first in a block. That indentation is its margin, even if some program's prompt is indented. It
  goes on over blank lines and lines that begin with its margin, and ends at the last that isn't blank.
- Nothing inside a block opens another, even if its label isn't listed. A line that could open either
  kind is a fence.
- A block's first prompt may be any that could begin a transcript. That reading comes last in the order
  above, and the nesting then starts afresh. So a line with the running program's continuation prompt
  stays prose, unless the latest command asked for a program whose prompt it is.
- Until a block's first command, those prompts all count as ones that could come next, so no match may
  run past them.
- A start or an exit that the latest command asked for waits through any prose, and any blocks with no
  command. It's dropped if the command's block ends directly after a line joiner.
