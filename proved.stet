// Laws about several calls. This file is only here for its proofs.
import ./transcript { Splitter }

pub proof fn pieces_rebuild_the_transcript(splitter: Splitter, text: Str) {
  claim if splitter.split(text) returns session {
    if session.rebuild() returns rebuilt { rebuilt == text }
  }
}

// A copied command is its lines, each from just where its prompt ends.
pub proof fn a_copied_command_has_no_prompt(splitter: Splitter, text: Str) {
  claim if splitter.split(text) returns session and session.exchanges() returns exchanges {
    every exchange in exchanges {
      (every line in exchange.typed_lines() { splitter.cuts_right(line) })
        and if exchange.command() returns copied {
          copied
            == exchange.typed_lines().map(line => line.content()[line.prompt.size..]).join("\n")
        }
    }
  }
}
