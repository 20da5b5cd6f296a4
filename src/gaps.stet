// Follows what has come since the last line of a bend list. The nearer a line is to a list, the
// less it takes for it to be a bend, or a note that's worth a warning.
import ./bend_lines
import ./line_kinds { LineKind }
import ./lines
import ./open_tables { BendTable, OrderList }

// To the bends around it an order list is text, so that it can't hide one from its part.
pub type Gap =
  | nothing
  | blank_lines
  | order_list(OrderList)
  | closed_order_list  // it takes no more rows, but no other text has come since
  | other_text

pub fn Gap.has_text(self) -> Bool { self is not :nothing | :blank_lines }

// Decides whether an order list outlasts a line that has just been read.
pub fn Gap.update_order_list(edit self, kind: LineKind) {
  if self is not :order_list(_) | :closed_order_list { return }
  match kind {
    :order_header(_) | :order_row(_) | :rule => {}
    :blank | :signature | :empty_row | :stray_quantity => self = :closed_order_list
    :quotation | :header(_) | :quantity(_) | :bend(_) | :row(_) | :heading(_) | :other =>
      self = :other_text
  }
}

// Whether a line that couldn't be read may have been meant as a bend.
pub fn could_be_bend_after(gap: Gap, line: Str, latest: BendTable?) -> Bool {
  match gap {
    :nothing => bend_lines.could_be_bend(line, true) or latest?.could_have_row(line) == true
    // Some mail programs put a blank line after every line.
    :blank_lines => bend_lines.could_be_bend(line, false) or bend_lines.has_five_values(line)
    :order_list(_) | :closed_order_list | :other_text => bend_lines.could_be_bend(line, false)
  }
}

// Whether a line that's no bend is a note on the list above, and not just prose.
pub fn is_note_after(gap: Gap, line: Str) -> Bool {
  match gap {
    :nothing | :order_list(_) => true
    :blank_lines | :closed_order_list => lines.has_digit(line)
    :other_text => false
  }
}
