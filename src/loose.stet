// Finds a bend in lines that weren't read: its bare values, such as "45 25 2 P1 V12", or a bend
// that was wrapped or written with a value on each line. Counting values won't do, since a
// signature's phone numbers have as many, so this goes by their shape.
import ./bend_lines
import ./column_titles
import ./fields { Field }
import ./lines

const word_breaks = ascii_set(" \t,;|/")
const units: List<Text> = ["mm", "°", "deg", "degrees", "ga", "in"]

// A size's `digits` are those before its point. A tool is a short code, such as "P1" or "V12".
type Word = size(digits: Int) | tool | other

// What's remembered of the latest lines, if they follow each other and each has a digit or is a
// field's label.
pub type LooseLines {
  words: [Word; 4] = [:other; 4],
  line_count: Int = 0,
  named_on_line: [Int?; 5] = [none; 5],  // where each field was last named
}

pub fn LooseLines.new() -> LooseLines { LooseLines {} }

pub fn has_bend(line: Str) -> Bool {
  var alone = LooseLines()
  alone.add(line)
}

// A name may have the shape of a bend that lacks a value, as "Bracket 100 50 2 S275" does.
pub fn has_whole_bend(line: Str) -> Bool {
  line.split_in(word_breaks).filter(lines.has_digit).size >= 5 and has_bend(line)
}

// Adds a line that isn't blank, and returns whether it could be a bend, or the end of one.
pub fn LooseLines.add(edit self, line: Str) -> Bool {
  if not lines.has_digit(line) {
    // Each value may have its label on a line of its own.
    if column_titles.field_for(line.trim_suffix(":")) is none { self = LooseLines() }
    return false
  }

  has_shape = @add_words(line)
  names_fields = @add_field_names(line)
  has_shape or names_fields
}

// One of a bend's five values may be wrong or missing.
fn LooseLines.add_words(edit self, line: Str) -> Bool {
  var has_shape = false, word_count = 0, begins_with_sizes = false
  for text in line.split_in(word_breaks) {
    if text.is_empty() or units.any(unit => text.equals_no_case_ascii(unit)) { continue }
    [a, b, c, d] = @words
    word = word_for(text)
    word_count += 1
    @words = [b, c, d, word]
    if fit_count(a, b, c, d, word) >= 4
        or fit_count(b, c, d, word, :other) >= 4
        or fit_in_any_order([a, b, c, d, word]) {
      has_shape = true
    }

    if word_count == 3 {
      begins_with_sizes = fit_count(c, d, word, :other, :other) == 3
    }
  }

  // Tools may have any names, so a line of five words needs only the three sizes.
  has_shape or begins_with_sizes and word_count == 5
}

fn fit_count(angle: Word, flange: Word, thickness: Word, punch: Word, die: Word) -> Int {
  Int(angle is :size(0..=3))
    + Int(flange is :size(0..=4))
    + Int(thickness is :size(0..=2))
    + Int(punch is :tool)
    + Int(die is :tool)
}

// Out of their usual order, all five have to fit.
fn fit_in_any_order(words: [Word; 5]) -> Bool {
  words.count(word => word is :tool) == 2
    and words.count(word => word is :size(0..=4)) == 3
    and words.count(word => word is :size(0..=3)) >= 2
    and words.any(word => word is :size(0..=2))
}

// A size may end in a unit or a slip. A leading zero marks a phone number or a date.
fn word_for(text: Str) -> Word {
  if not lines.has_digit(text) { return :other }
  if text[0].is_letter() {
    return if text.size <= 6 { :tool } else { :other }
  }

  digits = text.bytes.find_where(byte => not byte.is_digit()) else text.size
  is_size = if digits == 0 { text[0] == '.' } else { digits == 1 or text[0] != '0' }
  if is_size { :size(digits) } else { :other }
}

// Returns whether the last five lines name three of a bend's fields.
fn LooseLines.add_field_names(edit self, line: Str) -> Bool {
  @line_count += 1
  for field in bend_lines.fields_in(line) { @named_on_line[Int(field)] = @line_count }
  @named_on_line.count(named => named is some(at) and @line_count - at < Field.all.size) >= 3
}
