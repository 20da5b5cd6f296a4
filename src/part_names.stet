// Decides when two names are the same part's.
import unicode
import ./headings
import ./lines

pub const unnamed = "(no name)"

// Returns what a part's name is matched by. A cell keeps all that a heading drops, such as the
// "Part" of "Part 1", and a heading keeps a cell's quotation marks, so the key has neither.
pub fn name_key(name: Str) -> Text {
  if name.bytes.all(lines.is_in_word) { return name.lower_ascii() }
  text = unicode.words(lines.without_bold(name.replace("\"\"", "\""))).join(" ")
  var rest = without_marks(text)
  if headings.name_in(lines.without_bullet(rest)) is not none { rest = lines.without_bullet(rest) }
  while headings.name_in(rest) is some(inner) and not inner.is_empty() {
    rest = without_marks(inner)
  }

  unicode.name_key(rest)
}

fn without_marks(name: Str) -> Str {
  text = name.trim_chars(lines.padding)
  if text.starts_with("\"") { text.trim_chars("\"").trim_chars(lines.padding) } else { text }
}
