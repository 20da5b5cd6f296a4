// Finds a quantity after its label, on a line of its own or in a heading.
import unicode
import ./lines
import ./marks
import ./quantities

// Returns what follows the label if the line gives a quantity, such as "Qty: 250" or "Quantity 40".
pub fn written_in(line: Str) -> Text? {
  if not quantities.could_have_label(line) { return none }
  text = lines.undecorated(line)
  with_wrapped_comma(value_in(try after_label(text)), line)
}

// Returns the colon or the number that follows a quantity's label, and the rest of the text.
pub fn after_label(text: Str) -> Str? {
  (label, rest) = unicode.split_prefix_where(text, unicode.is_letter)
  after = rest.trim_chars(lines.padding)
  if quantities.is_label(label) and after.get(0) is some(':' | '0'..='9') { after } else { none }
}

pub fn value_in(after_label: Str) -> Str { after_label.trim_prefix(":").trim_chars(lines.padding) }

// One comma at the end is less likely to be an empty cell than price breaks that were wrapped.
pub fn with_wrapped_comma(value: Str, line: Str) -> Text {
  if line.ends_with(",") and not line.ends_with(",,") { "{value}," } else { value }
}

// Such a line is never a bend, however many numbers it has, and even if it's struck out.
pub fn is_readable(line: Str) -> Bool { written_in(line) is some(written) and can_read(written) }

pub fn can_read(written: Str) -> Bool {
  quantities.read(written) is :breaks(_)
    or quantities.read(marks.without_strikes(written)) is :breaks(_)
}
