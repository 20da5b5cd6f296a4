// Reads how many pieces of a part are wanted, as customers write that.
import unicode

pub type Pieces = Int where 1 <= it <= 1_000_000

// The pieces for each option of the quote, in the order they were written.
pub type Breaks = List<Pieces> where 1 <= it.size <= 8

pub type Quantity = breaks(Breaks) | unreadable(written: Text)

const labels: List<Text> = ["qty", "quantity", "quantities"]
const units: List<Text> = ["", "pcs", "pieces", "each", "off"]

pub fn is_label(text: Str) -> Bool { labels.any(label => text.equals_no_case_ascii(label)) }

pub fn is_unit_or_nothing(text: Str) -> Bool { units.has(text) }

// A quick test, which rules out most lines.
pub fn could_have_label(line: Str) -> Bool {
  if not (line.has('q') or line.has('Q')) { return false }
  lower = line.lower_ascii()
  labels.any(label => lower.contains(label))
}

// Reads text such as "250", "10/50/100" or "10, 50 pcs".
pub fn read(text: Str) -> Quantity {
  if read_breaks(text) is some(breaks) { :breaks(breaks) } else { :unreadable(text) }
}

fn read_breaks(text: Str) -> Breaks? {
  (numbers, unit) = unicode.split_prefix_where(text, c => c is '0'..='9' | '/' | ',' | ' ')
  if not is_unit_or_nothing(unit.lower_ascii()) { return none }

  var breaks = List<Pieces>()
  for run in numbers.split('/') {
    for number in run.trim().split_text(", ") {
      breaks.push(try Pieces.of(try number.parse_digits(10)))
    }
  }

  Breaks.of(breaks)
}

// Whether a part's name ends in what may be a quantity, as "Lid x250" and "Lid x 250" do.
pub fn could_end_name(name: Str) -> Bool {
  lower = name.lower_ascii()
  (before, some(after)) = lower.cut_last('x') else return false
  digits = after.trim()
  before.trim_end() != before
    and not digits.is_empty()
    and digits.bytes.all(byte => byte.is_digit())
}
