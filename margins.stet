// Finds the indentation that all the lines of a transcript or a block share.

import ./lines {
  cut_indentation, is_only_indentation_spec, is_spacing, without_byte_order_mark, without_ending,
}
import ./program { Rules }

// Whether it's indentation that all the lines have, apart from those that have nothing else.
pub spec fn is_margin_of(margin: [u8], all: [Str]) -> Bool {
  is_spacing(margin) and every at, line in all {
    is_indented_by(without_byte_order_mark(line, at == 0), margin)
  }
}

spec fn is_indented_by(line: [u8], indentation: [u8]) -> Bool {
  line.starts_with(indentation) or is_only_indentation_spec(line)
}

pub fn margin_of(all: [Str], programs: [Rules]) -> Str {
  from all
  claim is_margin_of(result, all)

  // If a prompt begins with a space, the shared indentation may be part of it.
  has_indented_prompt = programs.any(rules => rules.prompts.any(prompt => prompt.is_indented()))
  if has_indented_prompt { "" } else { shared_indentation(all) }
}

// Lines that are only indentation don't count, since editors strip it.
fn shared_indentation(all: [Str]) -> Str {
  claim is_margin_of(result, all)

  var shared: Str? = none
  for at, pasted in all {
    invariant every done, line in all[..at] {
      if shared is some(text) {
        is_indented_by(without_byte_order_mark(line, done == 0), text)
      } else {
        is_only_indentation_spec(without_byte_order_mark(line, done == 0))
      }
    }

    (own, rest) = cut_indentation(without_byte_order_mark(pasted, at == 0))
    if without_ending(rest).is_empty() { continue }
    shared = (shared else own).common_prefix(own)
  }

  shared else ""
}
