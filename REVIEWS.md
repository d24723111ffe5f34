# Reviews

## 2027-01-09, at cbda080
Two small bugs, both in comparing fresh output. None was found in splitting. Below, a slash stands
between lines, and the shell has the prompt `$ `, the continuation `> `, a backslash as its joiner and
the marker `#`, unless a case says otherwise.

### What I tried
All of it went through a caller that imports the package, and isn't committed.
- About 40 cases by hand: comments beside joiners, prompts, starts and exits, output that looks like
  each of those, fences in lists and in output, odd whitespace, and wildcards at the output's end.
- 20,000 transcripts and documents built from a known answer, with nested shells, Python and psql. All
  were split right.
- 60,000 random transcripts of random programs. Each rebuilt, and each exchange matched its own output.
  The exchanges stayed the same with CR LF and a byte order mark, with a margin, inside a fence, and
  with the comments removed (but for gaps 1 and 6 below).
- A million comments, exchanges or fences, nesting 500,000 deep, a 12 MB line and 41 programs. None took
  over 2 s. Gap 7 has the one slow case.

### Bugs
**1. After the last `...`, a mismatch blames a line that the fresh output has.**

The transcript is `$ make test` / `...` / `12 passed` / `done`.

| Fresh output | Right answer | What it gave |
|-|-|-|
| `cc a.c` / `12 passed` / `FAILED` / `see log` | Line 3 of the output doesn't match line 4, `done` | "line 3 of the output doesn't match line 3 of the transcript" |
| `cc a.c` / `12 passed` / `done` / `warning: old` | The output from line 4 on isn't in the transcript | The same |

NOTES.md says, "After a `...`, a mismatch is reported at the first of the places where the most lines
matched." That place is line 2 of the output, where one line matches in the first row, and both do in
the second. The program reports a place where none does, and sends the author to `12 passed`, which
hasn't changed. With a million matching lines after the `...` and one more line at the end, it still
blames the first of them. The first row gets the right answer if the transcript ends with another `...`.
It's right that both rows fail.

**2. Fresh output can fail just because it lacks a blank line at its end.**

| Transcript | Passes | Fails, and what it gave |
|-|-|-|
| `$ git log` / `Initial commit` / an empty line / `...` | `"Initial commit\n\n"` | `"Initial commit\n"`: "the output has nothing for line 3 of the transcript" |
| `$ echo $EDITOR` / `[..]` | `"\n"` | `""`: "the output has nothing for line 2 of the transcript" |

Both should pass. README.md at that commit says that fresh output passes if it differs "only at
wildcards, in its line endings, or in blank lines at the end", and each failing text differs from a
passing one only in a blank line at the end. NOTES.md also says that the lack of a last line ending is
ignored. A caller that trims what a command printed would meet this.

### Gaps, for the owner to decide
I saw each of these. They follow the tickets or the written rules, so I don't count them as bugs, but
they could hurt a user. README.md doesn't spell out 2 to 5.

1. **A comment cuts a command short if no joiner comes before it.** With the last ticket's psql,
   `$ psql` / `db=# delete from t` / `-- only the old ones` / `db-# where old;` is copied as
   `delete from t`. This is the open question in NOTES.md, and the ticket asked for the join.
2. **A fence on a list item's own line isn't seen, so its closing fence may open a block.** With `# ` as
   a second prompt and `labels: ["console"]`, the document `` - ```yaml `` / `  a: 1` / ``   ``` `` /
   `# Usage` gives the command `Usage`. The prose after it is read as a session up to the next closing
   fence. If the item holds a session, as in `` - ```console `` / `  $ make` / `  ok` / ``   ``` ``, the
   fence is expected as output, and fresh `ok` fails. So is a closing `~~~` after an indented session.
3. **Commenting out a wrapped command's last line pulls output into the command.** `$ rm -r build \` /
   `    # --verbose` / `removed build` is copied as `rm -r build \` / `removed build`.
4. **A comment that fits a prompt is copied as a command.** With `<text>$ `, the line
   `# never type $ rm -rf build` gives the command `rm -rf build`. And if a root shell with the prompt
   `# ` is described, a comment that opens a transcript or any block, such as `# reboot if asked`, is
   its command, even if it has a `started_by` that was never typed.
5. **Real output with the marker and an author's comment can't share an exchange.** psql draws
   `---+---` under a table's heading, which the marker `--` makes a comment. If `-- Now leave` follows
   the table, its true output fails, since that has one of the two comments and not the other.
   `output()` lacks the drawn line too.
6. **A comment at the left edge changes how indented lines are read.** The transcript `# Build` /
   `  $ make` has no commands. In a document, `  $ make \` / `# all cores` / `    -j` is copied as
   `make \`.
7. **Many like lines after a `...` take quadratic time to fail.** `...`, 80,000 lines of `ok [..]` and
   `done`, against output whose last line differs, took 11 s. Half as many took 2.8 s.
8. **The limits in README.md that change a copied command.** `$ cat a.md` / `> rm it` is copied with
   `rm it` in it, and with `<text>$ `, `~$ sed \` / `  -e x$ file` gives the command `file`. The owner
   has already settled both.
9. **With `needs_exit`, an exit on a continuation line is missed.** After `$ psql` / `db=# select` /
   `db-# \q`, every later shell command is output, though `\q` is in psql's `ended_by`.
