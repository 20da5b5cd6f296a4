// Cleans up a customer's lines, whatever they say, and tells those that say nothing.

const bullets: List<Text> = ["-", "*", "•", "·"]
const quote_marks = ascii_set("> \t")

// What a spreadsheet's empty cells leave beside a heading.
pub const padding = ascii_set(",;| \t")

// Ends each of a text's lines with LF alone, and makes its no-break spaces ordinary ones.
pub fn tidy(text: Str) -> Text {
  text.trim_prefix("\u{feff}").replace("\u{a0}", " ").replace("\r\n", "\n").replace("\r", "\n")
}

pub fn unquoted(line: Str) -> Str { line.trim_chars(quote_marks) }

// Removes a list's marker, such as "-" or "2.", from the start of a line.
pub fn without_bullet(line: Str) -> Str {
  (marker, some(rest)) = line.cut(' ') else return line
  is_numbered = marker.trim_suffix(".").trim_suffix(")").to_u64() is not none
    and not marker.bytes.all(byte => byte.is_digit())
  if is_numbered or bullets.has(marker) { rest.trim() } else { line }
}

// Mail programs turn bold text into *asterisks*. One in a size, as in "10*20" or "10 * 20", is
// kept.
pub fn without_bold(line: Str) -> Text {
  pieces = line.split('*').list()
  var text = Text(pieces[0])
  for at in 1..pieces.size {
    if pieces[at - 1].bytes.last() is some(before)
        and pieces[at].get(0) is some(after)
        and (before == ' ' and after == ' ' or is_in_word(before) and is_in_word(after)) {
      text += "*"
    }

    text += pieces[at]
  }

  text
}

pub fn is_in_word(byte: u8) -> Bool { byte.is_letter() or byte.is_digit() }

pub fn undecorated(line: Str) -> Text { without_bold(without_bullet(line.trim_chars(padding))) }

// Whether the line is only decoration, such as a row of dashes.
pub fn is_rule(line: Str) -> Bool { line.bytes.all(byte => "-=_*+|:,; \t".has(byte)) }

pub fn is_empty_row(line: Str) -> Bool { line.trim_chars(padding).is_empty() }

// Whether the line has no number, and ends in a word and then a sentence's punctuation.
pub fn is_prose(line: Str) -> Bool {
  line.trim().bytes is [.., last, '.' | '?' | '!' | ':']
    and last.is_letter()
    and not has_digit(line)
}

pub fn has_digit(text: Str) -> Bool { text.bytes.any(byte => byte.is_digit()) }
