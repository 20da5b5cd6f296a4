// Tells whether one line is a bend, or could be, by its numbers and the fields that it names.
import unicode
import ./csv_cells
import ./fields { Field }
import ./headings
import ./lines

// Returns the text of the values if the line is written as a bend: after "Bend:" or "Bend 2:", or
// with at least three of its fields named.
pub fn values_in(line: Str) -> Str? {
  text = lines.without_bullet(line)
  if text.cut(':') is (label, some(values))
      and label.replace("*", "").lower_ascii().strip_prefix("bend") is some(number)
      and number.trim().trim_prefix("#").bytes.all(byte => byte.is_digit()) {
    return values.trim_prefix("*")
  }

  names_fields = lines.has_digit(text) and fields_in(text).size >= 3
  if names_fields and lines.has_digit(headings.without_readable_quantity(text)) {
    text
  } else {
    none
  }
}

// Whether a line that couldn't be read may have been meant as a bend. Less is needed of one that
// directly follows a line of a list, since ordinary prose seldom does.
pub fn could_be_bend(line: Str, is_touching: Bool) -> Bool {
  if not lines.has_digit(line) { return false }
  words = words_of(line)
  if words.first()?.lower_ascii() is some("bend" | "bends") { return true }

  field_count = fields_among(words).size
  field_count >= 2
    or unicode.split_where(line, csv_cells.is_separator).count(lines.has_digit) >= 4
    or is_touching and (field_count >= 1 or value_count(line) >= 3)
}

// Whether the line has as many values as a bend, as a table's row does that has lost its columns.
pub fn has_five_values(line: Str) -> Bool { value_count(line) >= 5 }

// Counts the line's words that have a digit, as a bend's five values usually do.
fn value_count(line: Str) -> Int {
  unicode.split_where(line, c => c.is_space() or csv_cells.is_separator(c)).count(lines.has_digit)
}

fn words_of(line: Str) -> List<Str> {
  unicode.split_where(line, c => not unicode.is_letter(c)).filter(word => not word.is_empty())
}

pub fn fields_in(line: Str) -> List<Field> { fields_among(words_of(line)) }

fn fields_among(words: [Str]) -> List<Field> {
  Field.all.filter(field => words.any(word => word.equals_no_case_ascii(field.name)))
}
