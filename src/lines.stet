// Tells what one line of a customer's text is, without looking at the lines around it.
import unicode
import ./fields { Field }

const bullets: List<Text> = ["-", "*", "•", "·"]
const name_labels: List<Text> = ["", "name", "number", "no", "no.", "#"]
const units: List<Text> = ["mm", "°", "deg", "degrees", "ga", "in"]
const quote_marks = ascii_set("> \t")

// Ends each of a text's lines with LF alone, and makes its no-break spaces ordinary ones.
pub fn tidy(text: Str) -> Text {
  text.trim_prefix("\u{feff}").replace("\u{a0}", " ").replace("\r\n", "\n").replace("\r", "\n")
}

pub fn unquoted(line: Str) -> Str { line.trim_chars(quote_marks) }

// Removes a list's marker, such as "-" or "2.", from the start of a line.
fn without_bullet(line: Str) -> Str {
  (marker, some(rest)) = line.cut(' ') else return line
  is_numbered = marker.trim_suffix(".").trim_suffix(")").to_u64() is not none
    and not marker.bytes.all(byte => byte.is_digit())
  if is_numbered or bullets.has(marker) { rest.trim() } else { line }
}

// Returns the part's name if the line is a heading, such as "Part: Lid" or "Part 2".
pub fn heading(line: Str) -> Text? {
  // Mail programs turn bold text into *asterisks*.
  text = without_bullet(line).replace("*", "")
  if not text.lower_ascii().starts_with("part") { return none }
  after = text["part".size..]
  if not (after.get(0) is some(' ' | ':' | '\t')) { return none }

  (before, name) = after.cut(':')
  label = before.trim()
  if name is some(given) and name_labels.has(label.lower_ascii()) { return given.trim() }
  is_id =
    label.size == 1 or has_digit(label) and not label.chars.any(c => c == ' ' or is_separator(c))
  if is_id { after.trim().trim_suffix(":") } else { none }
}

// Returns the text of the values if the line is written as a bend: after "Bend:" or "Bend 2:", or
// with at least three of its fields named.
pub fn bend_values(line: Str) -> Str? {
  text = without_bullet(line)
  if text.cut(':') is (label, some(values))
      and label.replace("*", "").lower_ascii().strip_prefix("bend") is some(number)
      and number.trim().trim_prefix("#").bytes.all(byte => byte.is_digit()) {
    return values.trim_prefix("*")
  }

  if has_digit(text) and fields_named(text) >= 3 { text } else { none }
}

// Whether a line that couldn't be read may have been meant as a bend. Less is needed of one that
// directly follows a line of a list, since ordinary prose seldom does.
pub fn could_be_bend(line: Str, is_touching: Bool) -> Bool {
  if not has_digit(line) { return false }
  if words_of(line).first() is some("bend" | "bends") { return true }

  if is_touching {
    fields_named(line) >= 1 or value_count(line) >= 3
  } else {
    fields_named(line) >= 2 or unicode.split_where(line, is_separator).count(has_digit) >= 4
  }
}

// Whether the text has a bend's bare values in their usual order, such as "45 25 2 P1 V12". One of
// the five may be wrong or missing. Counting values won't do, since a phone number has as many.
pub fn has_bend_shape(text: Str) -> Bool {
  if not has_digit(text) { return false }
  words = unicode
    .split_where(text, c => c.is_space() or is_separator(c) or c == '/')
    .filter(word => not word.is_empty() and not units.any(unit => word.equals_no_case_ascii(unit)))

  // Tools may have any names, so a line of five words needs only the three sizes.
  if words.size == 5 and sizes_before(words, 3) == 3 { return true }
  for punch_at in 2..words.size {
    tools = words[punch_at..].first_items(2).count(is_tool_name)
    if tools > 0 and sizes_before(words, punch_at) + tools >= 4 { return true }
  }

  false
}

// Counts how many of an angle, a flange and a thickness stand in their places before the punch.
fn sizes_before(words: [Str], punch_at: Int) -> Int {
  [(3, 3), (2, 4), (1, 2)].count(((distance, max_digits)) => {
    words.get(punch_at - distance) is some(word) and is_size(word, max_digits)
  })
}

// A size may end in a unit or a slip. A leading zero marks a phone number or a date.
fn is_size(word: Str, max_digits: Int) -> Bool {
  (digits, rest) = unicode.split_prefix_where(word, c => c is '0'..='9')
  if digits.is_empty() { return rest.starts_with(".") and has_digit(rest) }
  digits.size <= max_digits and (digits == "0" or not digits.starts_with("0"))
}

// Whether the word is a short code, such as "P1" or "V12".
fn is_tool_name(word: Str) -> Bool {
  word.size <= 6 and word.get(0) is some(first) and first.is_letter() and has_digit(word)
}

// Whether the line has as many values as a bend, as a table's row does that has lost its columns.
pub fn has_five_values(line: Str) -> Bool { value_count(line) >= 5 }

// Counts the line's words that have a digit, as a bend's five values usually do.
fn value_count(line: Str) -> Int {
  unicode.split_where(line, c => c.is_space() or is_separator(c)).count(has_digit)
}

// Whether the line is only decoration, such as a row of dashes.
pub fn is_rule(line: Str) -> Bool { line.bytes.all(byte => "-=_*+|:,; \t".has(byte)) }

pub fn has_digit(text: Str) -> Bool { text.bytes.any(byte => byte.is_digit()) }

fn is_separator(c: Char) -> Bool { c is ',' | ';' | '|' | '\t' }

fn words_of(line: Str) -> List<Text> {
  unicode
    .split_where(line, c => not unicode.is_letter(c))
    .filter(word => not word.is_empty())
    .map(word => word.lower_ascii())
}

fn fields_named(line: Str) -> Int {
  words = words_of(line)
  Field.all.count(field => words.has(field.name))
}
