# Notes

## Open questions
- **Is a line that looks like a continuation prompt always one, directly after a command line?**
  The spec only says when it isn't. We say yes, so if `cat` prints `> quoted` as its first line, that
  joins the command. Telling them apart would take each language's grammar.
- **What if one program's prompt is another's continuation prompt,** as with Node's `> ` and the
  shell's? After a command that starts Node, we take it as Node's prompt. Otherwise Node could never
  be entered. This departs from the spec's rule about continuation prompts: if Node fails to start,
  a `> ` in the error message reads as a command. So does the next line of `node <<END`, if that fits
  `started_by`. The same goes for a command that exits to Node. Without such a command the spec's rule
  wins, so a transcript that begins inside Node has no commands. Should a first `> ` be Node's?
- **Should a prompt end a command that a joiner continues?** We say yes, so that no prompt is copied.
  But with `<text>$ `, a wrapped line such as `  -e x$ file` then reads as the command `file`. The
  alternative is to trust the joiner, and copy the next prompt after a stray one.
- **Should an indented session be found among unindented text,** as under a bug report's "Steps:"? We
  only take off what every line shares, so it has no commands. Nor has any indented transcript, once a
  program with an indented prompt is described. The alternative is a margin for each block.
- **Should a description be refused if a continuation pattern covers a main prompt,** as `<word>> `
  covers psql's `<word>=> `? We accept it, and that prompt then never begins a command.
- **Which wildcards?** The spec names none. We use `[..]` within a line and `...` for whole lines, and
  the caller can choose others.

## Rules that must always hold
1. Nothing that I pasted is lost or doubled: each line has one class, and the pieces rebuild the
   transcript byte for byte.
2. A command that I copy has no prompt in it, has lost nothing to one, and is indented as it was typed.
3. Output isn't joined to my command because it looks like a continuation prompt, unless it comes
   directly after a command line. Nor does it become a command, unless it's also the main prompt of
   another program, and my latest command started that one or ended the running one. A pattern that
   only matches by running past a main prompt doesn't make a line look like one.
4. Each command is credited to the program that it was typed into, and output that only shows the
   prompt of a program that I never started stays output. That needs the program to have a
   `started_by`, and the first prompt of a transcript may be any program's.
5. Fresh output passes if it differs only where the transcript has a wildcard, and fails otherwise.
6. No transcript, however odd, is refused or crashes my tool.

## Other rules
- A line ends at LF, and CRs at its end are part of its ending. Other CRs, and color codes, are text.
- A prompt at which nothing was typed is an exchange with an empty command. It may have lost its
  trailing spaces.
- A prompt is the shortest start of the line that its pattern matches. If several of a program's
  patterns match, the one whose closing fixed text begins first wins, and then the longest.
- A match doesn't count if it takes in all of another prompt that could come next, and only closes
  after that, as `<text>> ` does in `$ ls > a`. It still counts if its pattern has the other's closing
  text before its own, as `(<word>) <text>$ ` has that of `(<word>) `.
- A line that still matches both a continuation prompt and a main prompt of one program counts as its
  continuation prompt, so it never enters that program or returns to it.
- A line joiner stays in the copied command. A line that has a main prompt starts a new command, even
  after a joiner.
- Indentation that all the lines share, apart from blank ones, is a margin, and belongs to no prompt,
  command or output. There's no margin if a main prompt's pattern begins with a space or a tab.
- `started_by` and `ended_by` are matched against all of a command's first line, with any lines that
  joiners carry it on to. Each joiner and the whitespace around it count as one space, and whitespace
  at either end is left out.
- The move only happens if the prompt that it leads to comes next, and not directly after a joiner. So
  a banner belongs to the command that started the program, and a start or an exit that failed changes
  nothing. If both sides have that prompt, as with `ssh` in a shell, the move is taken to have worked.
- If a line could still be several programs' prompt, the order is: an exit that the latest command
  asked for, a start that it asked for, the running program, those outside it from the innermost, and
  then those that need no start command, as listed.
- A transcript that begins inside a program other than the first has it at depth 1, directly inside
  the first. So if it begins in a debugger, Python's prompt after that still needs its start command.
- A comparison ignores line endings, or the lack of a last one. Blank lines at the end of the
  expected output are dropped, and fresh output may have spare ones there. Other whitespace counts.
- After a `...`, a mismatch is reported at the first of the places where the most lines matched.
