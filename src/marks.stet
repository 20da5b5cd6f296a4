// The marks that stand in a text for what only HTML can show.

// Stands before each value that's struck out. It's Unicode's own stroke, since a "~" may be typed.
pub const strike_mark = "\u{336}"

// Stands for each of a bend's values, in a row that only has those of the cells merged into it.
// Unicode keeps this character for a program's own use.
pub const merged_mark = "\u{fdd0}"

pub fn without_strikes(text: Str) -> Text { text.replace(strike_mark, "") }

// Returns a customer's text in quotation marks, cut short enough to put in a message.
pub fn quoted(text: Str) -> Text {
  shown = text.replace(merged_mark, "")
  whole = shown.trim()
  start = whole.first_bytes(80)
  if start.size < whole.size { "\"{start}…\"" } else { "\"{whole}\"" }
}
