// Laws about several calls. This file is only here for its proofs.
import ./transcript { Splitter }

pub proof fn pieces_rebuild_the_transcript(splitter: Splitter, text: Str) {
  claim if splitter.split(text) returns session {
    if session.rebuild() returns rebuilt { rebuilt == text }
  }
}
