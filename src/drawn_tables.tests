// Draws a table as rows of cells, for the tests of values with no title and of titles' numbers.

pub type Rows = List<List<Text>>
pub const row_names: List<Text> = ["Lid", "Clip", "Tray"]

// An order list needs its parts' bends from elsewhere.
pub table Kind | titles: Str                                 | cells: Str {
  bend_list    | "Part,Angle,Flange,Thickness,Punch,Die"     | "90,25,2,P1,V12"
  counted      | "Part,Angle,Flange,Thickness,Punch,Die,Qty" | "90,25,2,P1,V12,10"
  order_list   | "Part,Qty"                                  | "10"
}

pub fn cells_of(line: Str) -> List<Text> { line.split(',').map(cell => Text(cell)) }

pub fn joined(rows: Rows, separator: Str) -> List<Text> { rows.map(row => row.join(separator)) }

pub fn as_text(rows: Rows, separator: Str) -> Text { "{joined(rows, separator).join("\n")}\n" }
