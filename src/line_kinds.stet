// Decides what a line of a text is. A line can look like several things, so the order matters.
import unicode
import ./bend_lines
import ./gaps { Gap }
import ./headings { Heading }
import ./lines
import ./open_tables { BendTable }
import ./quantity_lines
import ./tables { Header, Row }

pub type LineKind =
  | blank
  | signature  // the two dashes that begin one
  | empty_row
  | rule
  | quotation
  | header(Header)
  | order_header(Header)
  | quantity(written: Text)
  | stray_quantity  // a readable one that belongs to no part
  | bend(values: Text)
  | order_row(Row)
  | row(Row)
  | heading(Heading)
  | other

// A table needs the untrimmed line, since a tab at either end marks an empty cell.
pub fn kind_of(untrimmed: Str, gap: Gap, latest: BendTable?, takes_quantity: Bool) -> LineKind {
  line = unicode.trim(untrimmed)
  if line.is_empty() { return :blank }
  if line == "--" { return :signature }
  if lines.is_rule(line) {
    return if lines.is_empty_row(line) { :empty_row } else { :rule }
  }

  if line.starts_with(">") { return :quotation }
  if tables.header(untrimmed) is some(header) { return :header(header) }
  if tables.order_header(untrimmed) is some(header) { return :order_header(header) }

  if quantity_lines.written_in(line) is some(written) {
    if takes_quantity { return :quantity(written) }
    if quantity_lines.can_read(written) { return :stray_quantity }
  }

  if bend_lines.values_in(line) is some(values) { return :bend(values) }
  if gap is :order_list(order) and order.row_in(untrimmed) is some(row) { return :order_row(row) }

  may_be_row = gap is :nothing or not lines.is_prose(untrimmed)
  if may_be_row and latest?.row_in(untrimmed) is some(row) { return :row(row) }
  if headings.read_unless_bend(line) is some(given) { :heading(given) } else { :other }
}
