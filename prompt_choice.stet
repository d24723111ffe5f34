// Chooses among the prompts that fit a line. There are two ways for a match not to count:
// - It runs past another prompt and into the command, as "<text>> " does in "$ ls > a".
// - It's superseded by a longer prompt of the same list, as "> " is by "> <number>: ".

part proofs/prompt_choice

import ./pattern { Found, Pattern }

pub spec fn has_prompt(prompts: [Pattern], line: [u8]) -> Bool {
  opaque
  any prompt in prompts { prompt.begins(line) }
}

// Whether the line's first `size` bytes are all of one of these prompts, and no more. It's the one
// that counts, and that all the others which count give way to.
pub spec fn is_prompt(prompts: [Pattern], line: [u8], size: Int) -> Bool {
  opaque
  any prompt in prompts {
    counts(prompt, prompts, line) and prompt.is_prompt_of(line, size) and every rival in prompts {
      if counts(rival, prompts, line) {
        gives_way(rival, line, prompt.closing_at(line, size), size)
      }
    }
  }
}

// Whether the line has this prompt, and none of the others supersedes it.
spec fn counts(prompt: Pattern, prompts: [Pattern], line: [u8]) -> Bool {
  prompt.begins(line) and every other in prompts { not supersedes_spec(other, prompt, line) }
}

spec fn gives_way(rival: Pattern, line: [u8], closing_at: Int, size: Int) -> Bool {
  every own in 0..=line.size {
    if rival.is_prompt_of(line, own) {
      closing_at < rival.closing_at(line, own)
        or (closing_at == rival.closing_at(line, own) and own <= size)
    }
  }
}

// Returns the size of the prompt that the line begins with, if it begins with one of these.
pub fn prompt_size(prompts: [Pattern], line: Str) -> Size? {
  claim (result is not none) == has_prompt(prompts, line)
  claim if result is some(size) { line.is_boundary(size) and is_prompt(prompts, line, size) }

  // If a prompt supersedes each of the others that the line has, none of it is left to be copied.
  claim every longest in prompts {
    if longest.begins(line) and every other in prompts {
      identical(other, longest) or not other.begins(line) or supersedes_spec(longest, other, line)
    } {
      result is some(size) and longest.is_prompt_of(line, size)
    }
  }

  proof longest_counts(prompts, line)
  var best: Found? = none
  for at, prompt in prompts {
    // The best so far is one of the prompts that have been tried, and the others give way to it.
    invariant if best is some(won) {
      any tried in prompts[..at] {
        counts(tried, prompts, line)
          and tried.is_prompt_of(line, won.end)
          and tried.closing_at(line, won.end) == won.closing_at
      }
    }

    invariant every tried in prompts[..at] {
      if counts(tried, prompts, line) {
        best is some(won) and gives_way(tried, line, won.closing_at, won.end)
      }
    }

    found = find_among(prompt, prompts, line) else continue
    if best is some(other) and not beats(found, other) { continue }
    best = found
  }

  best?.end
}

// The prompt whose closing text comes first wins, so that "root:/# echo $ x" isn't cut at the "$ ".
// In a tie the longer wins, so that ">" doesn't leave ">>" of a ">>>".
fn beats(found: Found, other: Found) -> Bool {
  if found.closing_at == other.closing_at {
    found.end > other.end
  } else {
    found.closing_at < other.closing_at
  }
}

// Finds the prompt at the start of the line, unless one of the others supersedes it.
fn find_among(prompt: Pattern, prompts: [Pattern], line: Str) -> Found? {
  claim (result is not none) == counts(prompt, prompts, line)
  claim if result is some(found) {
    prompt.is_prompt_of(line, found.end) and found.closing_at == prompt.closing_at(line, found.end)
  }

  found = try prompt.find_at_start(line)
  if prompts.any(longer => supersedes(longer, prompt, found, line)) { none } else { found }
}

// Whether one prompt is written as the other with more after it, and the line has both. As ever, a
// match that runs past the other isn't one, so "<text>> " leaves "C:\>ls > a" to "<text>>".
spec fn supersedes_spec(longer: Pattern, shorter: Pattern, line: [u8]) -> Bool {
  longer.source != shorter.source
    and longer.source.bytes.starts_with(shorter.source)
    and longer.begins(line)
    and any size in 0..=line.size {
      shorter.is_prompt_of(line, size) and not runs_past_spec(longer, shorter, line, size)
    }
}

// The shorter prompt was found at `inner`.
fn supersedes(longer: Pattern, shorter: Pattern, inner: Found, line: Str) -> Bool {
  longer.source.size > shorter.source.size
    and longer.source.starts_with(shorter.source)
    and longer.find_at_start(line) is some(found)
    and not runs_past(longer, found, shorter, inner)
}

// Whether the prompt, if the line has it, only closes after the other has ended at `size`, and
// doesn't spell that one out.
spec fn runs_past_spec(prompt: Pattern, other: Pattern, line: [u8], size: Int) -> Bool {
  every own in 0..=line.size {
    if prompt.is_prompt_of(line, own) {
      size <= prompt.closing_at(line, own) < own and not spells_out(prompt, other)
    }
  }
}

// The prompt was found at `found`, and the other at `inner`.
fn runs_past(prompt: Pattern, found: Found, other: Pattern, inner: Found) -> Bool {
  inner.end <= found.closing_at < found.end and not spells_out(prompt, other)
}

// Whether the prompt expects the other's closing text before its own. "[<number>] pry<text>> "
// doesn't run past "[<text>] ", since it says that the "] " is part of it.
fn spells_out(prompt: Pattern, other: Pattern) -> Bool {
  prompt.earlier.any(fixed => fixed.contains(other.closing))
}

// Whether the line has one of the others, and each of these prompts that it has runs past that one.
pub spec fn all_run_past_spec(prompts: [Pattern], others: [Pattern], line: [u8]) -> Bool {
  opaque

  claim if result { first_end(others, line, 0) < first_end(prompts, line, 0) }

  any other in others {
    any size in 0..=line.size {
      other.is_prompt_of(line, size)
        and every prompt in prompts { runs_past_spec(prompt, other, line, size) }
    }
  }
}

pub fn all_run_past(prompts: [Pattern], others: [Pattern], line: Str) -> Bool {
  claim result == all_run_past_spec(prompts, others, line)

  others.any(other => {
    inner = other.find_at_start(line) else return false
    prompts.all(prompt => {
      found = prompt.find_at_start(line) else return true
      runs_past(prompt, found, other, inner)
    })
  })
}
