# Reviews

## 2027-01-09, at cbda080
Two small bugs, both in comparing fresh output. None was found in splitting. Below, a slash stands
between lines, and the shell has the prompt `$ `, the continuation `> `, a backslash as its joiner and
the marker `#`, unless a case says otherwise.

### What I tried
All of it went through a caller that imports the package, and isn't committed.
- About 40 cases by hand: comments beside joiners, prompts, starts and exits, output that looks like
  each of those, fences in lists and in output, odd whitespace, and wildcards at the output's end.
- 20,000 transcripts and documents built from a known answer, with nested shells, Python and psql. All
  were split right.
- 60,000 random transcripts of random programs. Each rebuilt, and each exchange matched its own output.
  The exchanges stayed the same with CR LF and a byte order mark, with a margin, inside a fence, and
  with the comments removed (but for gaps 1 and 6 below).
- A million comments, exchanges or fences, nesting 500,000 deep, a 12 MB line and 41 programs. None took
  over 2 s. Gap 7 has the one slow case.

### Bugs
**1. After the last `...`, a mismatch blames a line that the fresh output has.**

The transcript is `$ make test` / `...` / `12 passed` / `done`.

| Fresh output | Right answer | What it gave |
|-|-|-|
| `cc a.c` / `12 passed` / `FAILED` / `see log` | Line 3 of the output doesn't match line 4, `done` | "line 3 of the output doesn't match line 3 of the transcript" |
| `cc a.c` / `12 passed` / `done` / `warning: old` | The output from line 4 on isn't in the transcript | The same |

NOTES.md says, "After a `...`, a mismatch is reported at the first of the places where the most lines
matched." That place is line 2 of the output, where one line matches in the first row, and both do in
the second. The program reports a place where none does, and sends the author to `12 passed`, which
hasn't changed. With a million matching lines after the `...` and one more line at the end, it still
blames the first of them. The first row gets the right answer if the transcript ends with another `...`.
It's right that both rows fail.

**2. Fresh output can fail just because it lacks a blank line at its end.**

| Transcript | Passes | Fails, and what it gave |
|-|-|-|
| `$ git log` / `Initial commit` / an empty line / `...` | `"Initial commit\n\n"` | `"Initial commit\n"`: "the output has nothing for line 3 of the transcript" |
| `$ echo $EDITOR` / `[..]` | `"\n"` | `""`: "the output has nothing for line 2 of the transcript" |

Both should pass. README.md at that commit says that fresh output passes if it differs "only at
wildcards, in its line endings, or in blank lines at the end", and each failing text differs from a
passing one only in a blank line at the end. NOTES.md also says that the lack of a last line ending is
ignored. A caller that trims what a command printed would meet this.

### Gaps, for the owner to decide
I saw each of these. They follow the tickets or the written rules, so I don't count them as bugs, but
they could hurt a user. README.md doesn't spell out 2 to 5.

1. **A comment cuts a command short if no joiner comes before it.** With the last ticket's psql,
   `$ psql` / `db=# delete from t` / `-- only the old ones` / `db-# where old;` is copied as
   `delete from t`. This is the open question in NOTES.md, and the ticket asked for the join.
2. **A fence on a list item's own line isn't seen, so its closing fence may open a block.** With `# ` as
   a second prompt and `labels: ["console"]`, the document `` - ```yaml `` / `  a: 1` / ``   ``` `` /
   `# Usage` gives the command `Usage`. The prose after it is read as a session up to the next closing
   fence. If the item holds a session, as in `` - ```console `` / `  $ make` / `  ok` / ``   ``` ``, the
   fence is expected as output, and fresh `ok` fails. So is a closing `~~~` after an indented session.
3. **Commenting out a wrapped command's last line pulls output into the command.** `$ rm -r build \` /
   `    # --verbose` / `removed build` is copied as `rm -r build \` / `removed build`.
4. **A comment that fits a prompt is copied as a command.** With `<text>$ `, the line
   `# never type $ rm -rf build` gives the command `rm -rf build`. And if a root shell with the prompt
   `# ` is described, a comment that opens a transcript or any block, such as `# reboot if asked`, is
   its command, even if it has a `started_by` that was never typed.
5. **Real output with the marker and an author's comment can't share an exchange.** psql draws
   `---+---` under a table's heading, which the marker `--` makes a comment. If `-- Now leave` follows
   the table, its true output fails, since that has one of the two comments and not the other.
   `output()` lacks the drawn line too.
6. **A comment at the left edge changes how indented lines are read.** The transcript `# Build` /
   `  $ make` has no commands. In a document, `  $ make \` / `# all cores` / `    -j` is copied as
   `make \`.
7. **Many like lines after a `...` take quadratic time to fail.** `...`, 80,000 lines of `ok [..]` and
   `done`, against output whose last line differs, took 11 s. Half as many took 2.8 s.
8. **The limits in README.md that change a copied command.** `$ cat a.md` / `> rm it` is copied with
   `rm it` in it, and with `<text>$ `, `~$ sed \` / `  -e x$ file` gives the command `file`. The owner
   has already settled both.
9. **With `needs_exit`, an exit on a continuation line is missed.** After `$ psql` / `db=# select` /
   `db-# \q`, every later shell command is output, though `\q` is in psql's `ended_by`.

## 2027-01-09, second review, at e36c599
Three bugs, all in splitting. The first copies prompt text, and the other two are small. The code is
the same as in the review above, so its bugs and gaps still stand. The notation is the same too.

### What I tried
I looked mostly at real programs' prompts and at real prose, through a caller that isn't committed.
- About 55 cases by hand, with the prompts of zsh, PowerShell, cmd, gdb, IPython, MySQL and others, and
  two sessions recorded from bash and gdb.
- 15 real prompts, nested three deep in every order, as a transcript, in fences and indented. All 8,190
  gave the known answer.
- Every expected output of up to four lines from 7 kinds, against every fresh one from 4 kinds. All
  955,141 verdicts agreed with a model of my own, which allows for bug 2 above.
- 89 Markdown files: Stet's manuals and this project's pages. They hold few sessions, but see gap 3.
- README.md's three examples, which print what it says.
- A command of a million lines, ten million joiners, a million `[..]` in a line, half a million `...`,
  81 programs and 1,000 labels. None took a second.

### Bugs
**1. If one of a program's prompts begins with another, the rest of it can be copied as the command.**

The one program has the prompts of Oh My Zsh's default theme, outside and inside a repository:
`➜  <word> ` and `➜  <word> git:(<word>) `. The transcript is `➜  ~ cd shop` /
`➜  shop git:(main) make`.

The commands should be `cd shop` and `make`. SPEC.md says that a copied command contains no prompt
text, and README.md says, "If one prompt really begins with another, spell that start out", as this
description does. It gave `cd shop` and **`git:(main) make`**. The description is accepted, but its
second pattern never wins. Swapping the two doesn't help, and nor does making them two programs.

NOTES.md's rule for several matching patterns gives this answer, so here it conflicts with SPEC.md and
with rule 2 of those that must always hold.

**2. A prompt whose closing text is only spaces can't lose them.**

| Description | Transcript | Right answer | What it gave |
|-|-|-|-|
| Prompt `SQL> `, continuation `<spaces><number>  ` | `SQL> begin` / `  2  a;` / `  3` / `  4  end;` | One command of four lines, and no output | The command `begin` / `a;`, and the rest as output |
| Prompt `➜  <word> ` | `➜  ~ ls` / `a` / `➜  ~` | `ls` with the output `a`, and an empty command | `➜  ~` is output, so fresh `a` fails with nothing for line 3 |

NOTES.md says that a prompt at which nothing was typed "may have lost its trailing spaces", and neither
it nor README.md gives an exception. Both rows are right if the spaces are kept. pattern.tests expects
that `<number> ` doesn't match `12`, so some of this is meant, and the owner may prefer a written limit
for the first row.

**3. A byte order mark on the first line inside a fence isn't margin if that line is prose.**

In the document `` ``` `` / U+FEFF and `banner` / `$ ls` / `` ``` ``, line 2 should have the mark as its
margin and `banner` as its text. TICKET.md and NOTES.md both say that a mark there is margin. It gave
an empty margin, and the mark in the text. No exchange changes, and the document rebuilds.

### Gaps, for the owner to decide
I saw each of these. They follow the written rules, but could hurt a user.

1. **After a failed start, README.md's own debugger example copies prompts.** The shell has `<text>$ `
   and `(<word>) <text>$ `, and the debugger has `(<word>) `, started by `gdb <text>`. In a recording of
   `(venv) ~$ gdb --bogus`, its error and `(venv) ~$ echo hi`, the last is the debugger's command
   `~$ echo hi`, and later lines go the same way. So does a shell block after a debugger's with no
   `quit`. Describing the debugger as `(gdb) ` gives the right answer for the recording.
2. **Output that only ends as a prompt does is never checked.** With `<text>% `, in
   `pc% coverage report` / `TOTAL 80%`, line 2 is an empty command. Empty fresh output passes, and the
   true output fails. With zsh's continuation `<word>> `, `% cat a.html` / `<html>` / `<body>` / `hi`
   has only the output `hi`. README.md only warns of a `$` alone.
3. **Indented prose can be copied as a command, even with `labels`.** With `<text>$ `, the list item
   `- Sort it,` / `  where $n$ is small` gives the command `is small`. This project's NOTES.md gives such
   commands too. And while Node is running, `1. Then:` / `   > Note: save first` gives the command
   `Note: save first`, though README.md says that a session in a block quote is prose.
4. **A fence that's commented out or only shown is read.** A fenced `$ rm -r old` is a command when it's
   between `<!--` and `-->`, where no reader sees it, or inside a `~~~markdown` block.
5. **A shell comment after an exit is expected as output.** With the ticket's programs and `\q` in
   psql's `ended_by`, `$ psql` / `db=# \q` / `# Back in the shell` / `$ ls` fails its check at line 3.
6. **A wrapped line that really begins with the marker is dropped, and output takes its place.**
   `$ curl http://a/b\` / `#top` / `hello` is copied as `curl http://a/b\` / `hello`.
7. **An indented fence can lose all of its commands without warning.** It does if one line of its
   output is indented less than the prompts, or if any program has a prompt that begins with a space,
   even one that's never started.
8. **Joining two files that begin with a byte order mark can turn blocks inside out.** If the second
   begins with a fence, its session is missed, and the prose `$ 5 a month` after it is a command.
9. **A prompt of two lines, as Git Bash and Starship have, can't be described.** If only its last line
   is, the first is expected as output of the command before. README.md doesn't give this limit.
10. **`stet add` still says that the package "has 1 loop that may not terminate"**, which the ticket on
    strengthening listed. It adds that the claims may rule that out, and nothing that I tried hung.
