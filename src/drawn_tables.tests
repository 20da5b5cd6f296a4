// Draws tables as a customer sees them, and checks the quote for each way of sending them.
import ./bends { Part }
import ./mail
import ./messages { html, html_table, multipart, plain, title_cells, two_versions, value_cells }
import ./outlines { outcome, outline }
import ./quantities
import ./samples { bend, right, right_cells, titles }

pub type Rows = List<List<Text>>
pub const row_names: List<Text> = ["Lid", "Clip", "Tray"]

// An order list needs its parts' bends from elsewhere.
pub table Kind | titles: Str                                 | cells: Str {
  bend_list    | "Part,Angle,Flange,Thickness,Punch,Die"     | "90,25,2,P1,V12"
  counted      | "Part,Angle,Flange,Thickness,Punch,Die,Qty" | "90,25,2,P1,V12,10"
  order_list   | "Part,Qty"                                  | "10"
}

pub fn cells_of(line: Str) -> List<Text> { line.split(',').map(cell => Text(cell)) }

pub fn joined(rows: Rows, separator: Str) -> List<Text> { rows.map(row => row.join(separator)) }

pub fn as_text(rows: Rows, separator: Str) -> Text { "{joined(rows, separator).join("\n")}\n" }

table Stray | is_value: Bool | text: Str {
  empty     | false          | ""
  spaces    | false          | " \u{2003}"
  number    | true           | "50"
  words     | true           | "CANCELLED"
  ditto     | true           | "''"
}

// `after` counts the titles on its left, and it has a cell for each part.
type Place = Int where 0 <= it <= 7

data UntitledColumn { after: Place, cells: [Stray; 3] }
type UntitledColumns = List<UntitledColumn> where it.size <= 3

test "no value in a table is dropped without a warning or a refusal" (
  kind: Kind,
  untitled: UntitledColumns,
) {
  var rows = [cells_of(kind.titles)] + row_names.map(name => cells_of("{name},{kind.cells}"))
  width = rows[0].size
  for column in untitled.sorted_by(column => -column.after) {
    for at, edit row in rows {
      row.insert(min(column.after, width), if at == 0 { "" } else { column.cells[at - 1].text })
    }
  }

  lists = row_names.map(name => "Part: {name}\n{right}\n").join("")
  attached = "Content-Disposition: attachment\n{plain(lists)}"
  body = each(
    plain(as_text(rows, each(",", ";", "\t", " | "))),
    html(html_table(joined(rows, ","), :unclosed_paragraphs)),
  )
  (quoted, warnings) =
    outcome(if kind is :order_list { multipart("mixed", [body, attached]) } else { body })

  whole = [0, 1, 2]
    .filter(at => not untitled.any(column => column.after > 0 and column.cells[at].is_value))
    .map(at => row_names[at])
  has_left_value =
    untitled.any(column => column.after == 0 and column.cells.any(cell => cell.is_value))
  expect quoted == whole
  expect warnings == if has_left_value { ["a column with no title wasn't read"] } else { [] }

  // Such a value may be a price break, so it counts in the version that isn't chosen too.
  versions = multipart("alternative", [
    plain(lists),
    html(html_table(joined(rows, ","), :unclosed_paragraphs)),
  ])
  expect outcome(versions).0 == whole
}

// A drawn cell shows one of its column's three texts.
table Column | title: Str  | texts: List<Text> {
  name       | "Part"      | ["Lid", "Clip", ""]
  angle      | "Angle"     | ["90", "135", "90"]
  flange     | "Flange"    | ["25", "25", "25"]
  thickness  | "Thickness" | ["2", "2", "2"]
  punch      | "Punch"     | ["P1", "G2", "P1"]
  die        | "Die"       | ["V12", "V12", "V12"]
  quantity   | "Qty"       | ["10", "", "500"]
  steel      | "Steel"     | ["S275", "", "S355"]
  revision   | "Rev"       | ["1", "2", ""]
}

type Pick = Int where 0 <= it <= 2
type Rank = Int where 0 <= it <= 8

// `merges_bend` merges all five values with those above, as single cells seldom would.
data SheetRow { picks: [Pick; 9], merges: [Bool; 9], merges_bend: Bool }

type SheetRows = List<SheetRow> where 1 <= it.size <= 5

// Its columns are in the order of their ranks.
data Sheet { ranks: [Rank; 9], rows: SheetRows, is_order_list: Bool }

fn Column.is_value(self) -> Bool { self is :angle | :flange | :thickness | :punch | :die }

fn Sheet.columns(self) -> List<Column> {
  Column.all
    .filter(column => not (@is_order_list and column.is_value()))
    .sorted_by(column => @ranks[Int(column)])
}

// Whether the cell is a part of the one above it.
fn Sheet.is_covered(self, at: Int, column: Column) -> Bool {
  0 < at < @rows.size
    and (@rows[at].merges[Int(column)] or @rows[at].merges_bend and column.is_value())
}

fn Sheet.shown(self, at: Int, column: Column) -> Text {
  if @is_covered(at, column) { return @shown(at - 1, column) }
  if at == 0 and column is :name { return "Lid" }
  column.texts[@rows[at].picks[Int(column)]]
}

// Returns the parts as the customer sees them.
fn Sheet.parts(self) -> List<Part> {
  var parts = Map<Text, Part>(), name = ""
  for at in 0..@rows.size {
    if @shown(at, :name) != "" { name = @shown(at, :name) }
    edit part = parts.get_or_insert(name, Part { name })
    if @shown(at, :quantity) != "" {
      part.quantities.push_unique(quantities.read(@shown(at, :quantity)))
    }

    has_own_bend = Column.all.any(
      column => (column is :name or column.is_value())
        and not @is_covered(at, column)
        and @shown(at, column) != ""
    )
    if has_own_bend and not @is_order_list {
      angle = if @shown(at, :angle) == "90" { bend(90).angle } else { bend(135).angle }
      part.bends.push(bend(angle, punch: @shown(at, :punch)))
    }
  }

  parts.values()
}

// A row of empty cells ends an order list, as a blank line does.
fn Sheet.ends_early(self) -> Bool {
  shown = List.filled_by(@rows.size, at => @columns().map(column => @shown(at, column)).join(""))
  @is_order_list and shown.has("")
}

// With `is_wide`, a Steel cell is also merged across a second column on its right.
fn Sheet.page(self, is_wide: Bool) -> Text {
  header = @columns().map(column => "<th>{column.title}").join("")
  var page =
    "<table><tr>" + header.replace("Steel", if is_wide { "Steel<th>Finish" } else { "Steel" })
  for at in 0..@rows.size {
    page += "<tr>"
    for column in @columns().filter(column => not @is_covered(at, column)) {
      var height = 1
      while @is_covered(at + height, column) { height += 1 }
      width = if is_wide and column is :steel { 2 } else { 1 }
      page += "<td rowspan={height} colspan={width}><p>{@shown(at, column)}</p></td>\n"
    }
  }

  "{page}</table>"
}

test "however a table's cells are merged, its parts have the bends and pieces that it shows" (
  sheet: Sheet,
) {
  if sheet.ends_early() { return }
  request = mail.read(html(sheet.page(each(false, true))))
  expect request.parts == sheet.parts()
  expect request.warnings.all(warning => warning.starts_with("the column"))
}

test "a merged cell covers the rows that a browser gives it" {
  (span, between) =
    each(("2", ""), (`" +2px"`, ""), ("3", "<tr></tr>"), (each("0", "99999999999999999999"), ""))

  lid = "<tr><td rowspan={span}>Lid{value_cells}{between}<tr>{value_cells}"
  page = "<table><tr>{title_cells}<tbody>{lid}</tbody><tr><td>Clip{value_cells}</table>"
  expect outline(mail.read(html(page)).parts) == ["Lid: 2", "Clip: 1"]

  unmerged = "<table><tr>{title_cells}<tr><td rowspan={each("-2", "x")}>Lid{value_cells}<tr><td>Clip{value_cells}"
  expect outline(mail.read(html(unmerged)).parts) == ["Lid: 1", "Clip: 1"]
}

test "a merged cell stays in its own table, which may lack the header" {
  lid = "<tr><td rowspan=9>Lid{value_cells}<td>{each("", "<table><tr><td rowspan=9></table>")}<tr>{value_cells}"
  header = "<table><tr>{title_cells}<td>Notes{each("", "</table><table>")}"
  expect outline(
    mail.read(html("{header}{lid}</table><table><tr><td>Clip{value_cells}</table>")).parts
  ) == ["Lid: 2", "Clip: 1"]
}

test "a merged cell in a page's layout, or in a header, isn't repeated" {
  layout = "<table><tr><td rowspan=2>Part: Lid<br>{right}<td><tr><td></table>"
  expect mail.read(html(layout)) == mail.read(html(layout.replace(" rowspan=2", "")))

  header = title_cells.replace("<td>Part", "<td rowspan=2>Part")
  page = "<table><tr>{header}<tr><td>deg<td>mm<td>mm<tr><td>Lid{value_cells}"
  expect outline(mail.read(html(page)).parts) == ["Lid: 1"]
}

test "a cell that's merged across, or from the header, shifts no quantity" {
  rows = each(
    "<tr><td>Part<td>Steel<td>Qty<td>Rev<tr><td colspan=2>Lid<td>500<td>2",
    "<tr><td>Part<td rowspan=2>Steel<td>Qty<td>Rev<tr><td>Lid<td>500<td>2",
    "<tr><td>Part<td>Qty<td colspan=2>Rev<tr><td colspan=2>Lid<td>500<td>2",
  )

  expect mail.read(html("<table>{rows}<tr><td colspan=4>Thanks</table>")).parts
    == [Part { name: "Lid", quantities: [:breaks([500])] }]
}

test "a merged cell that's struck out, or has no title, refuses each part that it covers" {
  (title, cell) = each(("Qty", "<s>5</s>"), ("", "50"))
  rows =
    "<tr><td>Lid{value_cells}<td rowspan=2>{cell}<tr><td>Clip{value_cells}<tr><td>Tray{value_cells}"
  expect outcome(html("<table><tr>{title_cells}<td>{title}{rows}")).0 == ["Tray"]
}

test "a value with no title counts in a row that adds no bend" {
  merged = "<td>Lid{value_cells}".replace("<td>", "<td rowspan=2>")
  expect outline(mail.read(html("<table><tr>{title_cells}<td><tr>{merged}<td><tr><td>50")).parts)
    == ["Lid: a value in its row has no title"]
}

test "a total that's merged across the part column gives no quantity" {
  rows = "<tr><td>Item<td>Part<td>Qty<tr><td>1<td>Lid<td><tr><td colspan=2>Total<td>500"
  expect mail.read(html("<table>{rows}</table>")).parts == [Part { name: "Lid" }]
}

// What a row may have in its part column, and the name that it shows.
table NameCell | shown: Str   | written: Str {
  bare         | "Lid"        | "Lid"
  quoted       | "Lid"        | `"Lid"`
  broken       | "Lid (zinc)" | "\"Lid\n(zinc)\""
  other        | "Clip 12"    | "\"Clip\n12\""
  ends_broken  | "Tray"       | "\"Tray\n\""
  inches       | `Tube 2"`    | `Tube 2"`
  escaped      | `Tube 2"`    | "\"Tube\n2\"\"\""
  ditto        | ""           | `"`
  empty        | ""           | ""
}

// What it may have in a column of notes. "@" stands for a whole row.
table NoteCell | written: Str {
  empty        | ""
  quoted       | `"cut, fold"`
  broken       | "\"deburr\nfirst\""
  spaced       | " \"cut,\n\nfold,\n\"\"pack\"\"\" "
  ends_broken  | "\"deburr\n\""
  like_a_list  | "\"was\n@\nPart: Foot\nuntil May\""
  ditto        | `"`
  inches       | `near 2" hole`
  ends_inches  | `hole 2"`
  diameter     | `Ø1½"`
  never_closed | `"deburr`
}

data CsvRow { name: NameCell, note: NoteCell }
type CsvRows = List<CsvRow> where it.size <= 5

test "whatever quotation marks and line breaks its cells have, each row is one bend of its part" (
  rows: CsvRows,
) {
  layout = each("part,values,note", "part,values,note,qty", "qty,part,values,note")
  var text = layout.replace("values", "\"angle\n(deg)\",flange,thickness,punch,die")
  var parts = Map<Text, Part>(), name = ""
  for row in [CsvRow { name: :bare, note: :empty }] + rows {
    line = layout.replace("values", right_cells).replace("qty", "5")
    note = row.note.written.replace("@", line.replace("part", "Foot"))
    text += "\n" + line.replace("note", note).replace("part", row.name.written)

    if row.name.shown != "" { name = row.name.shown }
    edit part = parts.get_or_insert(name, Part { name })
    part.bends.push(bend(90))
    if layout.contains("qty") { part.quantities = [:breaks([5])] }
  }

  request =
    mail.read(plain(text.replace(",", each(",", ";", "\t")).replace("\n", each("\n", "\r\n"))))
  expect request.parts == parts.values()
  expect request.warnings == [`the column "note" wasn't read`]
}

const csv_titles = "{titles},note"

test "a quoted note that holds a row adds no bend" {
  note = "\"was\nLid,135,12,2,G2,V12{each("", "\n", ",old")}\""
  expect outline(mail.read(plain("{csv_titles}\nLid,{right_cells},{note}")).parts) == ["Lid: 1"]
}

test "a note's last line that reads as a heading is one, if its closing mark may be an inch mark" {
  rows = "Lid,{right_cells},\"fits\nPart 2\"\n,135,12,2,P1,V12,"
  expect outline(mail.read(plain("{csv_titles}\n{rows}")).parts) == ["Lid: 1", `2": 1`]
}

test "a stray mark doesn't run over later lists to an inch mark in prose" {
  later = each("Tray,90,25,2,P1,V12", "Part: Tray\n{right}")
  text = "{csv_titles}\nLid,{right_cells},{each(`"`, `"deburr`)}\n{later}\n\nThe holes are 2\""
  expect outline(mail.read(plain(text)).parts) == ["Lid: 1", "Tray: 1"]
}

test "a ditto mark doesn't run on to an inch mark, on a row that has a line break of its own" {
  rows = "Lid,{right_cells},\"\nTube 2\",90,25,2,P1,V12,\"cut,\nfold\""
  expect outline(mail.read(plain("{csv_titles}\n{rows}")).parts) == ["Lid: 1", `Tube 2": 1`]
}

test "two ditto marks don't join rows that then don't fit" {
  row = each("Lid,{right_cells},\"", "Lid,{right_cells}\n\",90,25,2,P1,V12,\"\n,,,,,")
  expect outline(mail.read(plain("{csv_titles}\n{row}\n\",135")).parts)
    == ["Lid: a line of its table can't be read, and may be one of its bends"]
}

test "a stray mark above a table doesn't run over its header" {
  rows = "{csv_titles}\nLid,{right_cells}\n\",90,12,2,P1,V12"
  expect outline(mail.read(plain("Steel,{each(`"`, `"S275`)}\n{rows}")).parts) == ["Lid: 2"]
}

test "a quotation in prose joins no lines" {
  above = each("", "Part,Qty\nLid,5\n\n", "{csv_titles}\n\n")
  expect outline(mail.read(plain("{above}Bo says, \"quote\nPart: Lid\n{right}\nsoon\"")).parts)
    == ["Lid: 1"]
}

test "a line break may be in a heading's cell, or an order list's" {
  sheet = "Part:,\"Lid\n(zinc)\"\n{right}\n\nPart,\"Qty\n(pcs)\"\n\"Lid\n(zinc)\",\"10,\n50\""
  expect mail.read(plain(sheet)).parts
    == [Part { name: `"Lid (zinc)"`, bends: [bend(90)], quantities: [:breaks([10, 50])] }]
}

test "a quotation mark doesn't run out of a cell in HTML" {
  rows = "<tr><td>Lid{value_cells}<td>\"deburr<tr><td>Lid{value_cells}<td>first\""
  expect outline(mail.read(html("<table><tr>{title_cells}<td>Notes{rows}")).parts) == ["Lid: 2"]
}

test "a quotation mark doesn't run on into earlier mail" {
  text =
    "{csv_titles}\nLid,{right_cells},\"cut\n-----Original Message-----\nfold\"\nClip,90,25,2,P1,V12"
  expect mail.read("Subject: Re: a\n{plain(text)}").parts
    == [Part { name: "Lid", bends: [bend(90)] }]
}

// A column of a price grid. "@" stands for its number.
table GridTitle | is_quantity: Bool | text: Str {
  bare          | true              | "Qty"
  with_unit     | true              | "Qty (pcs)"
  numbered      | true              | "Qty @"
  joined        | true              | "QUANTITY@"
  bracketed     | true              | "Qty (@ pcs)"
  unit_first    | true              | "Quantities [each] #@"
  bold          | true              | "*qty_@*"
  price         | false             | "Price @"
  range         | false             | "Qty @+"
}

table GridCell | text: Str {
  empty        | ""
  ditto        | "''"
  pieces       | "10"
  target       | "3"
  price        | "4.50"
}

data GridColumn { title: GridTitle, number: u32, cell: GridCell }
type GridColumns = List<GridColumn> where 1 <= it.size <= 4
data PriceGrid { kind: Kind, columns: GridColumns }

fn GridColumn.text(self) -> Text { @title.text.replace("@", "{@number}") }

fn GridColumn.warning(self) -> Text? {
  if not @title.is_quantity { return "the column \"{@text()}\" wasn't read" }
  if @title.text.has('@') { "the number in the title \"{@text()}\" wasn't read" } else { none }
}

fn PriceGrid.rows(self) -> Rows {
  cells = cells_of(@kind.cells) + @columns.map(column => Text(column.cell.text))
  [cells_of(@kind.titles) + @columns.map(column => column.text())]
    + row_names.map(name => [name] + cells)
}

fn PriceGrid.warnings(self) -> List<Text> { @columns.filter_map(column => column.warning()) }

fn PriceGrid.without_numbers(take self) -> PriceGrid {
  for edit column in @columns {
    if column.title.is_quantity { column.title = :bare }
  }

  self
}

type Sending = commas | tabs | bars | page | attachment | forward | both_versions

fn Sending.of(self, rows: Rows) -> Text {
  text = plain(as_text(rows, ","))
  match self {
    :commas => text
    :tabs => plain(as_text(rows, "\t"))
    :bars => plain(as_text(rows, " | "))
    :page => html(html_table(joined(rows, ","), :unclosed_paragraphs))
    :attachment => multipart("mixed", [plain("Hello"), "Content-Disposition: attachment\n{text}"])
    :forward => multipart("mixed", [plain("Hello"), "Content-Type: message/rfc822\n\n{text}"])
    :both_versions =>
      multipart("alternative", [text, html(html_table(joined(rows, ","), :unclosed_paragraphs))])
  }
}

test "each number in a quantity's title gives a warning, and changes no part" (grid: PriceGrid) {
  sending = each(Sending.all)
  request = mail.read(sending.of(grid.rows()))
  expect request.warnings == grid.warnings()
  expect request.parts == mail.read(sending.of(grid.without_numbers().rows())).parts
}

// How one version of a body has a grid.
type Showing = whole | in_bold | flattened | missing

fn Showing.of(self, grid: PriceGrid) -> Text {
  var rows = grid.rows()
  if self is :in_bold { rows[0] = rows[0].map(title => "*{title}*") }
  if self is :missing {
    ""
  } else {
    as_text(rows, if self is :flattened { " " } else { "," })
  }
}

// Returns just the warnings of titles' numbers, without any bold.
fn of_numbers(warnings: [Text]) -> List<Text> {
  warnings.filter(text => text.starts_with("the number")).map(text => text.replace("*", ""))
}

// It lists the grid's parts, so an order list has no say in which version is chosen.
const cover_note: Text =
  row_names.map(name => "Part: {name}\n{right}\n").join("") + "\nPlease fill in:\n"

test "a title's number gives one warning, whichever versions of a body show it" (
  grid: PriceGrid,
  showing: Showing,
  is_page_whole: Bool,
) {
  (whole, other) = (cover_note + Showing.whole.of(grid), cover_note + showing.of(grid))
  request =
    mail.read(if is_page_whole { two_versions(other, whole) } else { two_versions(whole, other) })
  expect of_numbers(request.warnings) == of_numbers(grid.warnings())
}

test "a title's number in earlier mail gives no warning, though only one version has the mark" (
  grid: PriceGrid,
  earlier: PriceGrid,
) {
  own = cover_note + Showing.whole.of(grid)
  below = Showing.whole.of(each(grid, earlier))
  (clear, unclear) = ("{own}\n-----Original Message-----\n{below}", "{own}\n{below}")
  (text, page) = each((clear, clear), (clear, unclear), (unclear, clear))
  request = mail.read("Subject: Re: a\n{two_versions(text, page)}")
  expect of_numbers(request.warnings).sorted() == of_numbers(grid.warnings()).sorted()
}

test "a struck-out title's number gives one warning, though the plain version hides the strike" {
  text = "{cover_note}Part,Qty 10,Qty 50\nLid,,\n"
  expect mail.read(two_versions(text, text.replace("Qty 50", "<s>Qty 50</s>"))).warnings
    == [`the number in the title "Qty 10" wasn't read`, `the column "~Qty 50" wasn't read`]
}

test "a part that goes by the HTML doesn't repeat the warning of a title's number" {
  text = cover_note.replace(" punch", "\npunch")
  request = mail.read(two_versions(text, "{cover_note}Part,Qty 10,Notes\nLid,,\n"))
  expect request.warnings
    == [`the number in the title "Qty 10" wasn't read`, `the column "Notes" wasn't read`]
}

test "the version that isn't chosen gives its titles' warnings in order, struck out or not" {
  page = "Part: Lid\n{right}\n\nPart,<s>Qty 10</s>,Qty 50\nLid,,\n"
  expect mail.read(two_versions(cover_note, page)).warnings
    == ["Qty 10", "Qty 50"].map(title => "the number in the title \"{title}\" wasn't read")
}

test "a new title's number isn't taken for earlier mail, though the titles are cut alike" {
  (earlier, new) = ("Qty{".".repeat(80)}10", "Qty{".".repeat(80)}50")
  text = "-----Original Message-----\nPart,{earlier}\n"
  reply = two_versions(text, "{cover_note}Part,{earlier},{new}\n")
  expect mail.read("Subject: Re: a\n{reply}").warnings
    == ["the number in the title \"{new.first_bytes(80)}…\" wasn't read"]
}
