// Why line joiners can be counted from the end of a line.

part of program

proof fn last_char(text: Str, at: Int) {
  require 0 <= at < text.size,
    text.is_boundary(at),
    utf8_whole(text, at),
    at + utf8_width(text[at]) == text.size
  claim utf8_chars(text) == utf8_chars(text.bytes[..at]) + [utf8_point(text, at)]

  utf8_chars_cut(text, at)
}
