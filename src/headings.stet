// Reads the line that names a part, and any quantity beside the name.
import ./csv_cells
import ./lines
import ./loose
import ./quantities
import ./quantity_lines

const name_labels: List<Text> = ["", "name", "number", "no", "no.", "#"]

// What may stand between a heading's name and its quantity, besides padding.
const joints: List<Text> = ["-", "–", "—", "/"]

// `quantity` is what follows a quantity's label after the name.
pub data Heading { name: Text, quantity: Text? = none }

// Reads a line such as "Part: Lid", "Part 2" or "Part: Lid, Qty: 250".
pub fn read(line: Str) -> Heading? {
  text = lines.undecorated(line)
  if not begins_with_part(text) { return none }
  heading_with_quantity(text, line) else Heading { name: try name_in(text) }
}

fn begins_with_part(text: Str) -> Bool { text.first_bytes(4).equals_no_case_ascii("part") }

// Returns the name in an undecorated heading that has no quantity.
pub fn name_in(text: Str) -> Str? {
  if not begins_with_part(text) { return none }
  after = text["part".size..]
  if not (after.get(0) is some(' ' | ':' | '\t')) { return none }

  (before, name) = after.cut(':')
  label = before.trim()
  if name is some(given) and name_labels.has(label.lower_ascii()) {
    return given.trim_chars(lines.padding)
  }

  is_id = label.size == 1
    or lines.has_digit(label) and not label.chars.any(c => c == ' ' or csv_cells.is_separator(c))
  if is_id { after.trim().trim_suffix(":") } else { none }
}

// `text` is the line, undecorated.
fn heading_with_quantity(text: Str, line: Str) -> Heading? {
  for at in 1..text.size {
    if text[at].lower_ascii() != 'q' or lines.is_in_word(text[at - 1]) { continue }
    after = quantity_lines.after_label(text[at..]) else continue
    before = text[..at].trim_end()
    name = try name_in(without_joint(before.trim_suffix("(")))

    // "Part #" is a column's title.
    if name == "#" { return none }

    // A name may begin with the label, as "Qty 5 plate" does.
    if name.is_empty() and not after.starts_with(":") { continue }

    value = quantity_lines.value_in(after)
    is_bracketed = (before.ends_with("(") or value.starts_with("(")) and value.ends_with(")")

    // If the label has a cell of its own, a comma at the end is an empty cell.
    is_in_cells = quantities.is_label(text[at..].cut(',').0.trim_suffix(":"))
    return Heading {
      name: name.trim_suffix(":"),
      quantity: if is_bracketed {
        value.trim_prefix("(").trim_suffix(")").trim_chars(lines.padding)
      } else if is_in_cells {
        value
      } else {
        quantity_lines.with_wrapped_comma(value, line)
      },
    }
  }

  none
}

fn without_joint(before: Str) -> Str {
  text = before.trim_end()
  joint = joints.first_where(joint => text.ends_with(joint)) else ""
  text.trim_suffix(joint).trim_end_chars(lines.padding)
}

// A readable quantity is never a bend's value, so a heading is told from a bend without it.
pub fn without_readable_quantity(line: Str) -> Text {
  if quantities.could_have_label(line)
      and read(line) is some(Heading { name, quantity: some(written) })
      and quantity_lines.can_read(written) {
    return "Part: {name}"
  }

  line
}

// A row may begin like a heading, so a line that goes on to a bend's values isn't one.
pub fn read_unless_bend(line: Str) -> Heading? {
  given = try read(line)
  if loose.has_whole_bend(without_readable_quantity(line)) { none } else { given }
}
