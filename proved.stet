// Laws about several calls. This file is only here for its proofs.
import ./transcript { Program, Splitter }

pub proof fn pieces_rebuild_the_transcript(splitter: Splitter, text: Str) {
  claim if splitter.split(text) returns session {
    if session.rebuild() returns rebuilt { rebuilt == text }
  }
}

pub proof fn pieces_rebuild_the_document(splitter: Splitter, text: Str, labels: [Text]?) {
  claim if splitter.split_document(text, labels) returns document {
    if document.rebuild() returns rebuilt { rebuilt == text }
  }
}

// A copied command is its lines, each from just where its prompt ends.
pub proof fn a_copied_command_has_no_prompt(splitter: Splitter, text: Str) {
  claim if splitter.split(text) returns session and session.exchanges() returns exchanges {
    every exchange in exchanges {
      (every line in exchange.typed_lines() { splitter.cuts_right(line) })
        and if exchange.command() returns copied {
          copied
            == exchange.typed_lines().map(line => line.content()[line.prompt.size..]).join("\n")
        }
    }
  }
}

// Whatever else a description says, it takes a marker to make a line a comment.
pub proof fn no_marker_means_no_comment(programs: [Program], text: Str) {
  require every program in programs { program.comment_marker is none }
  claim if Splitter(programs) returns splitter and splitter.split(text) returns session {
    every line in session.lines { line.kind is not :comment }
  }
}

// No line of a document's exchange is prose, and each is cut just where its prompt ends.
pub proof fn prose_is_in_no_exchange(splitter: Splitter, text: Str, labels: [Text]?) {
  claim if splitter.split_document(text, labels) returns document
      and document.exchanges() returns exchanges {
    every exchange in exchanges {
      every line in exchange.lines {
        document.session_lines().has(line) and splitter.cuts_right(line)
      }
    }
  }
}
