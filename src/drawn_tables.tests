// Draws tables as a customer sees them, and checks the quote for each way of sending them.
import ./mail
import ./quote
import ./samples { html, multipart, plain, sample_shop }

type Rows = List<List<Text>>

const names: List<Text> = ["Lid", "Clip", "Tray"]
const bend_line = "Bend: angle 90, flange 25, thickness 2, punch P1, die V12"

// An order list needs its parts' bends from elsewhere.
table Kind   | titles: Str                                 | cells: Str {
  bend_list  | "Part,Angle,Flange,Thickness,Punch,Die"     | "90,25,2,P1,V12"
  counted    | "Part,Angle,Flange,Thickness,Punch,Die,Qty" | "90,25,2,P1,V12,10"
  order_list | "Part,Qty"                                  | "10"
}

fn cells_of(line: Str) -> List<Text> { line.split(',').map(cell => Text(cell)) }

fn as_text(rows: Rows, separator: Str) -> Text {
  rows.map(row => "{row.join(separator)}\n").join("")
}

fn as_page(rows: Rows) -> Text {
  "<table>{rows.map(row => "<tr><td><p>{row.join("</p><td><p>")}</p>").join("")}</table>"
}

// Returns the names of the parts that are quoted, and the warnings.
fn outcome(message: Str) -> (List<Text>, List<Text>) {
  request = mail.read(message)
  quoted = quote.make(sample_shop(), request.parts).groups.flat_map(group => group.parts)
  (quoted.map(part => request.parts[part.position].name), request.warnings)
}

table Stray | is_value: Bool | text: Str {
  empty     | false          | ""
  spaces    | false          | " \u{2003}"
  number    | true           | "50"
  words     | true           | "CANCELLED"
  ditto     | true           | "''"
}

// `after` counts the titles on its left, and it has a cell for each part.
type Place = Int where 0 <= it <= 7
data UntitledColumn { after: Place, cells: [Stray; 3] }
type UntitledColumns = List<UntitledColumn> where it.size <= 3

test "no value in a table is dropped without a warning or a refusal" (
  kind: Kind,
  untitled: UntitledColumns,
) {
  var rows = [cells_of(kind.titles)] + names.map(name => cells_of("{name},{kind.cells}"))
  width = rows[0].size
  for column in untitled.sorted_by(column => -column.after) {
    for at, edit row in rows {
      row.insert(min(column.after, width), if at == 0 { "" } else { column.cells[at - 1].text })
    }
  }

  lists = names.map(name => "Part: {name}\n{bend_line}\n").join("")
  attached = "Content-Disposition: attachment\n{plain(lists)}"
  body = each(plain(as_text(rows, each(",", ";", "\t", " | "))), html(as_page(rows)))
  (quoted, warnings) =
    outcome(if kind is :order_list { multipart("mixed", [body, attached]) } else { body })

  whole = [0, 1, 2]
    .filter(at => not untitled.any(column => column.after > 0 and column.cells[at].is_value))
    .map(at => names[at])
  has_left_value =
    untitled.any(column => column.after == 0 and column.cells.any(cell => cell.is_value))
  expect quoted == whole
  expect warnings == if has_left_value { ["a column with no title wasn't read"] } else { [] }

  // Such a value may be a price break, so it counts in the version that isn't chosen too.
  versions = multipart("alternative", [plain(lists), html(as_page(rows))])
  expect outcome(versions).0 == whole
}
