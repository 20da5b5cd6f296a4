// Reads the five values of a bend, as customers write them.
import unicode
import ./bends { Bend, Degrees, Millimeters }
import ./marks { quoted }

pub type Field = angle | flange | thickness | punch | die

// Why a bend can't be read, in words that follow a quotation of its line.
pub data BadBend { reason: Text }

// A label comes before any shorter one that it begins with.
const labels: List<(Text, Field)> = [
  ("bend angle", :angle),
  ("angle", :angle),
  ("flange length", :flange),
  ("flange", :flange),
  ("material thickness", :thickness),
  ("thickness", :thickness),
  ("punch", :punch),
  ("die", :die),
]

const degree_units: List<Text> = ["", "°", "º", "deg", "degrees"]
const length_units: List<Text> = ["", "mm"]

// Splits text such as "Flange length: 25 mm" into its field and what follows the label.
pub fn split_label(text: Str) -> (Field, Str)? {
  lower = text.lower_ascii()
  (label, field) = try labels.first_where(((name, _)) => lower.starts_with(name))
  rest = text[label.size..]
  if rest.get(0) is some(next) and next.is_letter() { return none }
  (field, rest.trim())
}

pub fn Field.is_unit_or_nothing(self, text: Str) -> Bool {
  if self is :angle { degree_units.has(text) } else { length_units.has(text) }
}

// Reads a bend from text such as "angle 90, flange 25 mm, thickness 2, punch P1, die V12".
pub fn read_labeled(text: Str) -> Bend {
  var values = List<(Field, Text)>()
  for piece in text.trim_suffix(".").replace(";", ",").split(',') {
    if piece.is_blank() { continue }
    (field, rest) = split_label(piece.trim())
      else fail BadBend { reason: "has {quoted(piece)}, which isn't one of a bend's five values" }

    values.push((field, rest.trim_prefix(":").trim_prefix("=").trim()))
  }

  read_bend(values)
}

// Reads a bend that has exactly one value for each field.
pub fn read_bend(values: [(Field, Text)]) -> Bend {
  Bend {
    angle: read_angle(value_of(values, :angle)),
    flange: read_length(value_of(values, :flange), :flange),
    thickness: read_length(value_of(values, :thickness), :thickness),
    punch: value_of(values, :punch),
    die: value_of(values, :die),
  }
}

fn value_of(values: [(Field, Text)], wanted: Field) -> Text {
  match values.filter(((field, value)) => field == wanted and not value.is_blank())[..] {
    [] => fail BadBend { reason: "has no {wanted.name}" }
    [(_, value)] => value
    else => fail BadBend { reason: "has more than one {wanted.name}" }
  }
}

fn read_angle(text: Str) -> Degrees {
  if number_before(text, degree_units) is some(number) and Degrees.read(number) is some(angle) {
    return angle
  }

  fail BadBend { reason: "has an angle that isn't a number of degrees" }
}

fn read_length(text: Str, field: Field) -> Millimeters {
  if number_before(text, length_units) is some(number)
      and Millimeters.read(number) is some(length)
      and length > 0 {
    return length
  }

  fail BadBend { reason: "has a {field.name} that isn't a number of millimeters above 0" }
}

// Returns the digits that the text begins with, if all that follows them is one of these units.
fn number_before(text: Str, units: [Text]) -> Str? {
  (number, unit) = unicode.split_prefix_where(text, c => c is '0'..='9' | '.')
  if units.has(unit.trim().lower_ascii()) { number } else { none }
}
