// What's remembered of a table while its rows are read. A bend list's rows may go on below any
// other text, even an order list, until the next bend list's header. An order list's rows may not.
import unicode
import ./bends { Part }
import ./headings
import ./lines
import ./part_names { unnamed }
import ./tables { Header, Row }

pub data BendTable {
  header: Header,
  is_in_named_rows: Bool,          // it has names, and no heading has come since its last line
  parts: Map<Text, Size> = Map(),  // each name's position among the parts that were found
  flaw: Text? = none,              // this is given to each of those when the table ends
}

// `name` is the part that its rows named last.
pub data OrderList { header: Header, name: Text = unnamed }

pub fn BendTable.row_in(self, line: Str) -> Row? {
  row = try row_under(@header, line)

  // A short row that can't be read may have lost a separator, and then even its name is wrong.
  if row.is_short and not row.is_readable() { none } else { row }
}

// Whether a line that doesn't fit the columns may be a row all the same.
pub fn BendTable.could_have_row(self, line: Str) -> Bool {
  lines.has_digit(line) and @header.cell_count(line) > 1
}

pub fn OrderList.row_in(self, line: Str) -> Row? { row_under(@header, line) }

// A row with no name gives any quantity to the part above.
pub fn OrderList.mention_in(edit self, row: Row) -> Part? {
  if not row.name.is_empty() { @name = row.name }
  mention = Part { name: @name, quantities: row.quantities, untitled_values: row.untitled_values }
  if not row.name.is_empty() or mention.may_give_quantity() { mention } else { none }
}

fn row_under(header: Header, line: Str) -> Row? {
  row = try header.row(line)
  if is_heading(row, line) { none } else { row }
}

// A spreadsheet gives a heading as many cells as a row, but a row's name may be "Part 2". It may
// even be "Part: Lid", if its other cells show that it's a row.
fn is_heading(row: Row, line: Str) -> Bool {
  is_named = match row.name.lower_ascii().strip_prefix("part:") {
    some(name) => not name.is_empty() and row.is_readable()
    none => not row.name.is_empty()
  }

  not is_named and headings.read_unless_bend(unicode.trim(line)) is not none
}
