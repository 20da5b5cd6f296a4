// Tells what one line of a customer's text is, without looking at the lines around it.
import unicode
import ./fields { Field }
import ./quantities

const bullets: List<Text> = ["-", "*", "•", "·"]
const name_labels: List<Text> = ["", "name", "number", "no", "no.", "#"]
const quote_marks = ascii_set("> \t")

// What a spreadsheet's empty cells leave beside a heading.
const padding = ascii_set(",;| \t")

// What may stand between a heading's name and its quantity, besides padding.
const joints: List<Text> = ["-", "–", "—", "/"]

// Stands before each value that's struck out. It's Unicode's own stroke, since a "~" may be typed.
pub const strike_mark = "\u{336}"

// Stands for each of a bend's values, in a row that only has those of the cells merged into it.
// Unicode keeps this character for a program's own use.
pub const merged_mark = "\u{fdd0}"

pub fn without_strikes(text: Str) -> Text { text.replace(strike_mark, "") }

// Ends each of a text's lines with LF alone, and makes its no-break spaces ordinary ones.
pub fn tidy(text: Str) -> Text {
  text.trim_prefix("\u{feff}").replace("\u{a0}", " ").replace("\r\n", "\n").replace("\r", "\n")
}

pub fn unquoted(line: Str) -> Str { line.trim_chars(quote_marks) }

// Removes a list's marker, such as "-" or "2.", from the start of a line.
fn without_bullet(line: Str) -> Str {
  (marker, some(rest)) = line.cut(' ') else return line
  is_numbered = marker.trim_suffix(".").trim_suffix(")").to_u64() is not none
    and not marker.bytes.all(byte => byte.is_digit())
  if is_numbered or bullets.has(marker) { rest.trim() } else { line }
}

// Mail programs turn bold text into *asterisks*. One in a size, as in "10*20" or "10 * 20", is
// kept.
fn without_bold(line: Str) -> Text {
  pieces = line.split('*').list()
  var text = Text(pieces[0])
  for at in 1..pieces.size {
    if pieces[at - 1].bytes.last() is some(before)
        and pieces[at].get(0) is some(after)
        and (before == ' ' and after == ' ' or is_in_word(before) and is_in_word(after)) {
      text += "*"
    }

    text += pieces[at]
  }

  text
}

fn is_in_word(byte: u8) -> Bool { byte.is_letter() or byte.is_digit() }

fn undecorated(line: Str) -> Text { without_bold(without_bullet(line.trim_chars(padding))) }

// `quantity` is what follows a quantity's label after the name.
pub data Heading { name: Text, quantity: Text? = none }

// Reads a line such as "Part: Lid", "Part 2" or "Part: Lid, Qty: 250".
pub fn heading(line: Str) -> Heading? {
  text = undecorated(line)
  if not begins_with_part(text) { return none }
  heading_with_quantity(text, line) else Heading { name: try name_in(text) }
}

fn begins_with_part(text: Str) -> Bool { text.first_bytes(4).equals_no_case_ascii("part") }

// Returns the name in an undecorated heading that has no quantity.
fn name_in(text: Str) -> Str? {
  if not begins_with_part(text) { return none }
  after = text["part".size..]
  if not (after.get(0) is some(' ' | ':' | '\t')) { return none }

  (before, name) = after.cut(':')
  label = before.trim()
  if name is some(given) and name_labels.has(label.lower_ascii()) {
    return given.trim_chars(padding)
  }

  is_id =
    label.size == 1 or has_digit(label) and not label.chars.any(c => c == ' ' or is_separator(c))
  if is_id { after.trim().trim_suffix(":") } else { none }
}

// `text` is the line, undecorated.
fn heading_with_quantity(text: Str, line: Str) -> Heading? {
  for at in 1..text.size {
    if text[at].lower_ascii() != 'q' or is_in_word(text[at - 1]) { continue }
    after = after_label(text[at..]) else continue
    before = text[..at].trim_end()
    name = try name_in(without_joint(before.trim_suffix("(")))

    // "Part #" is a column's title.
    if name == "#" { return none }

    // A name may begin with the label, as "Qty 5 plate" does.
    if name.is_empty() and not after.starts_with(":") { continue }

    value = value_in(after)
    is_bracketed = (before.ends_with("(") or value.starts_with("(")) and value.ends_with(")")

    // If the label has a cell of its own, a comma at the end is an empty cell.
    is_in_cells = quantities.is_label(text[at..].cut(',').0.trim_suffix(":"))
    return Heading {
      name: name.trim_suffix(":"),
      quantity: if is_bracketed {
        value.trim_prefix("(").trim_suffix(")").trim_chars(padding)
      } else if is_in_cells {
        value
      } else {
        with_wrapped_comma(value, line)
      },
    }
  }

  none
}

fn without_joint(before: Str) -> Str {
  text = before.trim_end()
  joint = joints.first_where(joint => text.ends_with(joint)) else ""
  text.trim_suffix(joint).trim_end_chars(padding)
}

// A readable quantity is never a bend's value, so a heading is told from a bend without it.
pub fn without_readable_quantity(line: Str) -> Text {
  if quantities.could_have_label(line)
      and heading(line) is some(Heading { name, quantity: some(written) })
      and is_readable(written) {
    return "Part: {name}"
  }

  line
}

// Returns what a part's name is matched by. A cell keeps all that a heading drops, such as the
// "Part" of "Part 1", and a heading keeps a cell's quotation marks, so the key has neither.
pub fn name_key(name: Str) -> Text {
  if name.bytes.all(is_in_word) { return name.lower_ascii() }
  text = unicode.words(without_bold(name.replace("\"\"", "\""))).join(" ")
  var rest = without_marks(text)
  if name_in(without_bullet(rest)) is not none { rest = without_bullet(rest) }
  while name_in(rest) is some(inner) and not inner.is_empty() { rest = without_marks(inner) }

  unicode.name_key(rest)
}

fn without_marks(name: Str) -> Str {
  text = name.trim_chars(padding)
  if text.starts_with("\"") { text.trim_chars("\"").trim_chars(padding) } else { text }
}

// Returns what follows the label if the line gives a quantity, such as "Qty: 250" or "Quantity 40".
pub fn quantity(line: Str) -> Text? {
  if not quantities.could_have_label(line) { return none }
  text = undecorated(line)
  with_wrapped_comma(value_in(try after_label(text)), line)
}

// Returns the colon or the number that follows a quantity's label, and the rest of the text.
fn after_label(text: Str) -> Str? {
  (label, rest) = unicode.split_prefix_where(text, unicode.is_letter)
  after = rest.trim_chars(padding)
  if quantities.is_label(label) and after.get(0) is some(':' | '0'..='9') { after } else { none }
}

fn value_in(after_label: Str) -> Str { after_label.trim_prefix(":").trim_chars(padding) }

// One comma at the end is less likely to be an empty cell than price breaks that were wrapped.
fn with_wrapped_comma(value: Str, line: Str) -> Text {
  if line.ends_with(",") and not line.ends_with(",,") { "{value}," } else { value }
}

// Such a line is never a bend, however many numbers it has, and even if it's struck out.
pub fn is_readable_quantity(line: Str) -> Bool {
  quantity(line) is some(written) and is_readable(written)
}

fn is_readable(written: Str) -> Bool {
  quantities.read(written) is :breaks(_) or quantities.read(without_strikes(written)) is :breaks(_)
}

// Returns the text of the values if the line is written as a bend: after "Bend:" or "Bend 2:", or
// with at least three of its fields named.
pub fn bend_values(line: Str) -> Str? {
  text = without_bullet(line)
  if text.cut(':') is (label, some(values))
      and label.replace("*", "").lower_ascii().strip_prefix("bend") is some(number)
      and number.trim().trim_prefix("#").bytes.all(byte => byte.is_digit()) {
    return values.trim_prefix("*")
  }

  names_fields = has_digit(text) and fields_in(text).size >= 3
  if names_fields and has_digit(without_readable_quantity(text)) { text } else { none }
}

// Whether a line that couldn't be read may have been meant as a bend. Less is needed of one that
// directly follows a line of a list, since ordinary prose seldom does.
pub fn could_be_bend(line: Str, is_touching: Bool) -> Bool {
  if not has_digit(line) { return false }
  words = words_of(line)
  if words.first()?.lower_ascii() is some("bend" | "bends") { return true }

  field_count = fields_among(words).size
  field_count >= 2
    or unicode.split_where(line, is_separator).count(has_digit) >= 4
    or is_touching and (field_count >= 1 or value_count(line) >= 3)
}

// Whether the line has as many values as a bend, as a table's row does that has lost its columns.
pub fn has_five_values(line: Str) -> Bool { value_count(line) >= 5 }

// Counts the line's words that have a digit, as a bend's five values usually do.
fn value_count(line: Str) -> Int {
  unicode.split_where(line, c => c.is_space() or is_separator(c)).count(has_digit)
}

// Whether the line is only decoration, such as a row of dashes.
pub fn is_rule(line: Str) -> Bool { line.bytes.all(byte => "-=_*+|:,; \t".has(byte)) }

pub fn is_empty_row(line: Str) -> Bool { line.trim_chars(padding).is_empty() }

// Whether the line has no number, and ends in a word and then a sentence's punctuation.
pub fn is_prose(line: Str) -> Bool {
  line.trim().bytes is [.., last, '.' | '?' | '!' | ':']
    and last.is_letter()
    and not has_digit(line)
}

pub fn has_digit(text: Str) -> Bool { text.bytes.any(byte => byte.is_digit()) }

fn is_separator(c: Char) -> Bool { c is ',' | ';' | '|' | '\t' }

fn words_of(line: Str) -> List<Str> {
  unicode.split_where(line, c => not unicode.is_letter(c)).filter(word => not word.is_empty())
}

pub fn fields_in(line: Str) -> List<Field> { fields_among(words_of(line)) }

fn fields_among(words: [Str]) -> List<Field> {
  Field.all.filter(field => words.any(word => word.equals_no_case_ascii(field.name)))
}
