// Draws tables as a customer sees them, and checks the quote for each way of sending them.
import ./mail
import ./messages { html, html_table, multipart, plain, title_cells, two_versions, value_cells }
import ./outlines { outcome, outline }
import ./samples { right }

pub type Rows = List<List<Text>>
pub const row_names: List<Text> = ["Lid", "Clip", "Tray"]

// An order list needs its parts' bends from elsewhere.
pub table Kind | titles: Str                                 | cells: Str {
  bend_list    | "Part,Angle,Flange,Thickness,Punch,Die"     | "90,25,2,P1,V12"
  counted      | "Part,Angle,Flange,Thickness,Punch,Die,Qty" | "90,25,2,P1,V12,10"
  order_list   | "Part,Qty"                                  | "10"
}

pub fn cells_of(line: Str) -> List<Text> { line.split(',').map(cell => Text(cell)) }

pub fn joined(rows: Rows, separator: Str) -> List<Text> { rows.map(row => row.join(separator)) }

pub fn as_text(rows: Rows, separator: Str) -> Text { "{joined(rows, separator).join("\n")}\n" }

table Stray | is_value: Bool | text: Str {
  empty     | false          | ""
  spaces    | false          | " \u{2003}"
  number    | true           | "50"
  words     | true           | "CANCELLED"
  ditto     | true           | "''"
}

// `after` counts the titles on its left, and it has a cell for each part.
type Place = Int where 0 <= it <= 7

data UntitledColumn { after: Place, cells: [Stray; 3] }
type UntitledColumns = List<UntitledColumn> where it.size <= 3

test "no value in a table is dropped without a warning or a refusal" (
  kind: Kind,
  untitled: UntitledColumns,
) {
  var rows = [cells_of(kind.titles)] + row_names.map(name => cells_of("{name},{kind.cells}"))
  width = rows[0].size
  for column in untitled.sorted_by(column => -column.after) {
    for at, edit row in rows {
      row.insert(min(column.after, width), if at == 0 { "" } else { column.cells[at - 1].text })
    }
  }

  lists = row_names.map(name => "Part: {name}\n{right}\n").join("")
  attached = "Content-Disposition: attachment\n{plain(lists)}"
  body = each(
    plain(as_text(rows, each(",", ";", "\t", " | "))),
    html(html_table(joined(rows, ","), :unclosed_paragraphs)),
  )
  (quoted, warnings) =
    outcome(if kind is :order_list { multipart("mixed", [body, attached]) } else { body })

  whole = [0, 1, 2]
    .filter(at => not untitled.any(column => column.after > 0 and column.cells[at].is_value))
    .map(at => row_names[at])
  has_left_value =
    untitled.any(column => column.after == 0 and column.cells.any(cell => cell.is_value))
  expect quoted == whole
  expect warnings == if has_left_value { ["a column with no title wasn't read"] } else { [] }

  // Such a value may be a price break, so it counts in the version that isn't chosen too.
  versions = multipart("alternative", [
    plain(lists),
    html(html_table(joined(rows, ","), :unclosed_paragraphs)),
  ])
  expect outcome(versions).0 == whole
}

test "a value with no title counts in a row that adds no bend" {
  merged = "<td>Lid{value_cells}".replace("<td>", "<td rowspan=2>")
  expect outline(mail.read(html("<table><tr>{title_cells}<td><tr>{merged}<td><tr><td>50")).parts)
    == ["Lid: a value in its row has no title"]
}

// A column of a price grid. "@" stands for its number.
table GridTitle | is_quantity: Bool | text: Str {
  bare          | true              | "Qty"
  with_unit     | true              | "Qty (pcs)"
  numbered      | true              | "Qty @"
  joined        | true              | "QUANTITY@"
  bracketed     | true              | "Qty (@ pcs)"
  unit_first    | true              | "Quantities [each] #@"
  bold          | true              | "*qty_@*"
  price         | false             | "Price @"
  range         | false             | "Qty @+"
}

table GridCell | text: Str {
  empty        | ""
  ditto        | "''"
  pieces       | "10"
  target       | "3"
  price        | "4.50"
}

data GridColumn { title: GridTitle, number: u32, cell: GridCell }
type GridColumns = List<GridColumn> where 1 <= it.size <= 4
data PriceGrid { kind: Kind, columns: GridColumns }

fn GridColumn.text(self) -> Text { @title.text.replace("@", "{@number}") }

fn GridColumn.warning(self) -> Text? {
  if not @title.is_quantity { return "the column \"{@text()}\" wasn't read" }
  if @title.text.has('@') { "the number in the title \"{@text()}\" wasn't read" } else { none }
}

fn PriceGrid.rows(self) -> Rows {
  cells = cells_of(@kind.cells) + @columns.map(column => Text(column.cell.text))
  [cells_of(@kind.titles) + @columns.map(column => column.text())]
    + row_names.map(name => [name] + cells)
}

fn PriceGrid.warnings(self) -> List<Text> { @columns.filter_map(column => column.warning()) }

fn PriceGrid.without_numbers(take self) -> PriceGrid {
  for edit column in @columns {
    if column.title.is_quantity { column.title = :bare }
  }

  self
}

type Sending = commas | tabs | bars | page | attachment | forward | both_versions

fn Sending.of(self, rows: Rows) -> Text {
  text = plain(as_text(rows, ","))
  match self {
    :commas => text
    :tabs => plain(as_text(rows, "\t"))
    :bars => plain(as_text(rows, " | "))
    :page => html(html_table(joined(rows, ","), :unclosed_paragraphs))
    :attachment => multipart("mixed", [plain("Hello"), "Content-Disposition: attachment\n{text}"])
    :forward => multipart("mixed", [plain("Hello"), "Content-Type: message/rfc822\n\n{text}"])
    :both_versions =>
      multipart("alternative", [text, html(html_table(joined(rows, ","), :unclosed_paragraphs))])
  }
}

test "each number in a quantity's title gives a warning, and changes no part" (grid: PriceGrid) {
  sending = each(Sending.all)
  request = mail.read(sending.of(grid.rows()))
  expect request.warnings == grid.warnings()
  expect request.parts == mail.read(sending.of(grid.without_numbers().rows())).parts
}

// How one version of a body has a grid.
type Showing = whole | in_bold | flattened | missing

fn Showing.of(self, grid: PriceGrid) -> Text {
  var rows = grid.rows()
  if self is :in_bold { rows[0] = rows[0].map(title => "*{title}*") }
  if self is :missing {
    ""
  } else {
    as_text(rows, if self is :flattened { " " } else { "," })
  }
}

// Returns just the warnings of titles' numbers, without any bold.
fn of_numbers(warnings: [Text]) -> List<Text> {
  warnings.filter(text => text.starts_with("the number")).map(text => text.replace("*", ""))
}

// It lists the grid's parts, so an order list has no say in which version is chosen.
const cover_note: Text =
  row_names.map(name => "Part: {name}\n{right}\n").join("") + "\nPlease fill in:\n"

test "a title's number gives one warning, whichever versions of a body show it" (
  grid: PriceGrid,
  showing: Showing,
  is_page_whole: Bool,
) {
  (whole, other) = (cover_note + Showing.whole.of(grid), cover_note + showing.of(grid))
  request =
    mail.read(if is_page_whole { two_versions(other, whole) } else { two_versions(whole, other) })
  expect of_numbers(request.warnings) == of_numbers(grid.warnings())
}

test "a title's number in earlier mail gives no warning, though only one version has the mark" (
  grid: PriceGrid,
  earlier: PriceGrid,
) {
  own = cover_note + Showing.whole.of(grid)
  below = Showing.whole.of(each(grid, earlier))
  (clear, unclear) = ("{own}\n-----Original Message-----\n{below}", "{own}\n{below}")
  (text, page) = each((clear, clear), (clear, unclear), (unclear, clear))
  request = mail.read("Subject: Re: a\n{two_versions(text, page)}")
  expect of_numbers(request.warnings).sorted() == of_numbers(grid.warnings()).sorted()
}

test "a struck-out title's number gives one warning, though the plain version hides the strike" {
  text = "{cover_note}Part,Qty 10,Qty 50\nLid,,\n"
  expect mail.read(two_versions(text, text.replace("Qty 50", "<s>Qty 50</s>"))).warnings
    == [`the number in the title "Qty 10" wasn't read`, `the column "~Qty 50" wasn't read`]
}

test "a part that goes by the HTML doesn't repeat the warning of a title's number" {
  text = cover_note.replace(" punch", "\npunch")
  request = mail.read(two_versions(text, "{cover_note}Part,Qty 10,Notes\nLid,,\n"))
  expect request.warnings
    == [`the number in the title "Qty 10" wasn't read`, `the column "Notes" wasn't read`]
}

test "the version that isn't chosen gives its titles' warnings in order, struck out or not" {
  page = "Part: Lid\n{right}\n\nPart,<s>Qty 10</s>,Qty 50\nLid,,\n"
  expect mail.read(two_versions(cover_note, page)).warnings
    == ["Qty 10", "Qty 50"].map(title => "the number in the title \"{title}\" wasn't read")
}

test "a new title's number isn't taken for earlier mail, though the titles are cut alike" {
  (earlier, new) = ("Qty{".".repeat(80)}10", "Qty{".".repeat(80)}50")
  text = "-----Original Message-----\nPart,{earlier}\n"
  reply = two_versions(text, "{cover_note}Part,{earlier},{new}\n")
  expect mail.read("Subject: Re: a\n{reply}").warnings
    == ["the number in the title \"{new.first_bytes(80)}…\" wasn't read"]
}
