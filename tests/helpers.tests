// What several files of tests share.
import random
import transcript { Document, Program, Splitter, Transcript }

pub fn shell() -> Program {
  Program { name: "shell", prompts: ["$ "], continuations: ["> "], line_joiner: '\\' }
}

pub fn commented_shell() -> Program { Program { ..shell(), comment_marker: "#" } }

// It can be started inside itself, and may have a longer prompt there.
pub fn nesting_shell() -> Program {
  Program {
    ..shell(),
    name: "sh",
    prompts: ["$ ", "<word>@<word>:<text>$ "],
    started_by: ["bash", "ssh <word>"],
    starts_itself: true,
    ended_by: ["exit"],
  }
}

pub fn python() -> Program {
  Program {
    name: "py",
    prompts: [">>> "],
    continuations: ["... "],
    started_by: ["python3"],
    ended_by: ["exit()"],
  }
}

pub fn node() -> Program {
  Program { name: "node", prompts: ["> "], started_by: ["node", "node <text>"] }
}

pub fn pdb() -> Program { Program { name: "pdb", prompts: ["(Pdb) "] } }

// Its continuation prompt also fits the pattern of its main prompt.
pub fn mysql() -> Program {
  Program {
    name: "mysql",
    prompts: ["<text>> "],
    continuations: ["    -> "],
    started_by: ["mysql"],
  }
}

pub fn psql() -> Program {
  Program {
    name: "psql",
    prompts: ["db=# "],
    continuations: ["db-# "],
    started_by: ["psql"],
    comment_marker: "--",
  }
}

pub const comments_between = """
  # Build it
  $ make
  ok [..]

  # Then run it
  $ ./shop # on port 80
  up

  """

pub const comments_within = """
  $ docker run \\
      # remove it afterwards
      --rm shop
  up
  # see C:\\
  done

  """

// These two split the text, and fail the test unless its pieces rebuild it.
pub fn checked_split(splitter: Splitter, text: Str) -> Transcript {
  session = splitter.split(text)
  expect session.rebuild() == text
  session
}

pub fn checked_split_document(splitter: Splitter, text: Str, labels: [Text]? = none) -> Document {
  from splitter, text

  document = splitter.split_document(text, labels)
  expect document.rebuild() == text
  document
}

pub fn commands(program: Program, text: Str) -> List<Text> {
  checked_split(Splitter([program]), text).exchanges().map(exchange => exchange.command())
}

// Shows each command with its program and depth.
pub fn follow(
  text: Str,
  programs: [Program] = [nesting_shell(), python(), node(), pdb()],
) -> List<Text> {
  Splitter(programs)
    .split(text)
    .exchanges()
    .map(each => "{each.program()}{each.depth()} {each.command()}")
}

pub fn one_of(edit rng: random.Rng, choices: [Text]) -> Text { choices[rng.below(choices.size)] }

// Returns every sequence of up to `size` of the pieces.
pub fn sequences(pieces: [Text], size: Int) -> List<List<Text>> {
  var all: List<List<Text>> = [[]], done = 0
  while all[done].size < size {
    for piece in pieces { all.push(all[done] + [piece]) }
    done += 1
  }

  all
}
