// The two marks that stand in a text for what only HTML can show, and how a text that has them is
// shown to the estimator.
//
// A page has to become plain text before it's read, since a body's pieces are joined, its earlier
// mail is cut off and its quoted cells are mended by the same steps for both versions. Only a mark
// in the text itself stays with its value through those steps.

// Stands before each value that's struck out. It's Unicode's own stroke, since a "~" may be typed.
pub const strike_mark = "\u{336}"

// Fills each of a bend's cells, in a row that only shares the bend of the cells merged into it.
// Unicode keeps this character for a program's own use.
pub const merged_mark = "\u{fdd0}"

pub fn without_strikes(text: Str) -> Text { text.replace(strike_mark, "") }

pub fn with_tildes(text: Str) -> Text { text.replace(strike_mark, "~") }

// Returns a customer's text in quotation marks, cut short enough to put in a message. The customer
// wrote nothing where a merged mark stands.
pub fn quoted(text: Str) -> Text {
  shown = text.replace(merged_mark, "")
  whole = shown.trim()
  start = whole.first_bytes(80)
  if start.size < whole.size { "\"{start}…\"" } else { "\"{whole}\"" }
}
