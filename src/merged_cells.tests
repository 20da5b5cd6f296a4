// Cells that are merged down or across, in HTML.
import server/scenarios
import ./bends { Part }
import ./expected { heading, light_and_gooseneck, light_group, notes_warning, times_of }
import ./mail
import ./main { expect_quotes, with_tool }
import ./messages { html, html_table, message, title_cells, value_cells }
import ./outlines { outcome, outline }
import ./quantities
import ./samples { bend, lid_and_clip, right, titles }

// Each row is given with commas between its cells, and a "+" before a cell that's merged down.
fn merged_table(rows: [Text]) -> Text { html_table(rows).replace("<td>+", "<td rowspan=2>") }

test "a cell that's merged down counts in each of its rows" with scenarios {
  order = merged_table(["Part,Material,Qty,Rev", "Lid,+S275,100,1", "Clip,500,2"])
  named = merged_table([
    "Part,Punch,Die,Angle,Flange,Thickness,Qty",
    "+Lid,P1,V12,90,25,+2,+10",
    "G2,V12,135,12",
    "Clip,P1,V12,90,25,1,5",
  ])

  mailbox = message("Material", html(lid_and_clip.replace("\n", "<br>") + order))
    + message("Name", html(named))
  with_tool(() => expect_quotes(mailbox, 1, """
    {heading("Material")}{light_group}  Lid   100 pcs x 1 bend x 17 s  1700 s
      Clip  500 pcs x 1 bend x 17 s  8500 s
    Warnings
      the column "Material" wasn't read
      the column "Rev" wasn't read
    Time
    {times_of(600, 10200)}
    {heading("Name", 2)}{light_and_gooseneck}  Lid  10 pcs x 2 bends x 17 s  340 s
    Group 2: Light
      Clip  5 pcs x 1 bend x 12 s  60 s
    Time
    {times_of(1440, 400)}
    """))
}

test "a row below merged cells adds a bend only with a name or a value of its own" with scenarios {
  notes = merged_table(["{titles},Notes", "+Lid,+90,+25,+2,+P1,+V12,deburr", "zinc"])
  names = merged_table([titles, "Lid,+90,+25,+2,+P1,+V12", "Clip"])
  mailbox = message("Two notes", html(notes)) + message("Two names", html(names))
  with_tool(() => expect_quotes(mailbox, 1, """
    {heading("Two notes")}{light_group}  Lid  1 bend x 17 s  17 s
    {notes_warning}Time
    {times_of(600, 17)}
    {heading("Two names", 2)}{light_group}  Lid   1 bend x 17 s  17 s
      Clip  1 bend x 17 s  17 s
    Time
    {times_of(600, 34)}
    """))
}

test "a quantity is found below a merged bend, and beside a name that's merged across"
    with scenarios {
  shared = merged_table(["{titles},qty", "+Lid,+90,+25,+2,+P1,+V12,", "40"])
  across =
    merged_table(["{titles},qty", "Lid,90,25,2,P1,V12,8"]).replace("<tr><td>", "<tr><td colspan=2>")
  mailbox = message("Shared bend", html(shared)) + message("Merged across", html(across))
  with_tool(() => expect_quotes(mailbox, 0, """
    {heading("Shared bend")}{light_group}  Lid  40 pcs x 1 bend x 17 s  680 s
    Time
    {times_of(600, 680)}
    {heading("Merged across", 2)}{light_group}  Lid  8 pcs x 1 bend x 17 s  136 s
    Time
    {times_of(600, 136)}
    """))
}

// A drawn cell shows one of its column's three texts.
table Column | title: Str  | texts: List<Text> {
  name       | "Part"      | ["Lid", "Clip", ""]
  angle      | "Angle"     | ["90", "135", "90"]
  flange     | "Flange"    | ["25", "25", "25"]
  thickness  | "Thickness" | ["2", "2", "2"]
  punch      | "Punch"     | ["P1", "G2", "P1"]
  die        | "Die"       | ["V12", "V12", "V12"]
  quantity   | "Qty"       | ["10", "", "500"]
  steel      | "Steel"     | ["S275", "", "S355"]
  revision   | "Rev"       | ["1", "2", ""]
}

type Pick = Int where 0 <= it <= 2
type Rank = Int where 0 <= it <= 8

// `merges_bend` merges all five values with those above, as single cells seldom would.
data SheetRow { picks: [Pick; 9], merges: [Bool; 9], merges_bend: Bool }

type SheetRows = List<SheetRow> where 1 <= it.size <= 5

// Its columns are in the order of their ranks.
data Sheet { ranks: [Rank; 9], rows: SheetRows, is_order_list: Bool }

fn Column.is_value(self) -> Bool { self is :angle | :flange | :thickness | :punch | :die }

fn Sheet.columns(self) -> List<Column> {
  Column.all
    .filter(column => not (@is_order_list and column.is_value()))
    .sorted_by(column => @ranks[Int(column)])
}

// Whether the cell is a part of the one above it.
fn Sheet.is_covered(self, at: Int, column: Column) -> Bool {
  0 < at < @rows.size
    and (@rows[at].merges[Int(column)] or @rows[at].merges_bend and column.is_value())
}

fn Sheet.shown(self, at: Int, column: Column) -> Text {
  if @is_covered(at, column) { return @shown(at - 1, column) }
  if at == 0 and column is :name { return "Lid" }
  column.texts[@rows[at].picks[Int(column)]]
}

// Returns the parts as the customer sees them.
fn Sheet.parts(self) -> List<Part> {
  var parts = Map<Text, Part>(), name = ""
  for at in 0..@rows.size {
    if @shown(at, :name) != "" { name = @shown(at, :name) }
    edit part = parts.get_or_insert(name, Part { name })
    if @shown(at, :quantity) != "" {
      part.quantities.push_unique(quantities.read(@shown(at, :quantity)))
    }

    has_own_bend = Column.all.any(
      column => (column is :name or column.is_value())
        and not @is_covered(at, column)
        and @shown(at, column) != ""
    )
    if has_own_bend and not @is_order_list {
      angle = if @shown(at, :angle) == "90" { bend(90).angle } else { bend(135).angle }
      part.bends.push(bend(angle, punch: @shown(at, :punch)))
    }
  }

  parts.values()
}

// A row of empty cells ends an order list, as a blank line does.
fn Sheet.ends_early(self) -> Bool {
  shown = List.filled_by(@rows.size, at => @columns().map(column => @shown(at, column)).join(""))
  @is_order_list and shown.has("")
}

// With `is_wide`, a Steel cell is also merged across a second column on its right.
fn Sheet.page(self, is_wide: Bool) -> Text {
  header = @columns().map(column => "<th>{column.title}").join("")
  var page =
    "<table><tr>" + header.replace("Steel", if is_wide { "Steel<th>Finish" } else { "Steel" })
  for at in 0..@rows.size {
    page += "<tr>"
    for column in @columns().filter(column => not @is_covered(at, column)) {
      var height = 1
      while @is_covered(at + height, column) { height += 1 }
      width = if is_wide and column is :steel { 2 } else { 1 }
      page += "<td rowspan={height} colspan={width}><p>{@shown(at, column)}</p></td>\n"
    }
  }

  "{page}</table>"
}

test "however a table's cells are merged, its parts have the bends and pieces that it shows" (
  sheet: Sheet,
) {
  if sheet.ends_early() { return }
  request = mail.read(html(sheet.page(each(false, true))))
  expect request.parts == sheet.parts()
  expect request.warnings.all(warning => warning.starts_with("the column"))
}

test "a merged cell covers the rows that a browser gives it" {
  (span, between) =
    each(("2", ""), (`" +2px"`, ""), ("3", "<tr></tr>"), (each("0", "99999999999999999999"), ""))

  lid = "<tr><td rowspan={span}>Lid{value_cells}{between}<tr>{value_cells}"
  page = "<table><tr>{title_cells}<tbody>{lid}</tbody><tr><td>Clip{value_cells}</table>"
  expect outline(mail.read(html(page)).parts) == ["Lid: 2", "Clip: 1"]

  unmerged = "<table><tr>{title_cells}<tr><td rowspan={each("-2", "x")}>Lid{value_cells}<tr><td>Clip{value_cells}"
  expect outline(mail.read(html(unmerged)).parts) == ["Lid: 1", "Clip: 1"]
}

test "a merged cell stays in its own table, which may lack the header" {
  lid = "<tr><td rowspan=9>Lid{value_cells}<td>{each("", "<table><tr><td rowspan=9></table>")}<tr>{value_cells}"
  header = "<table><tr>{title_cells}<td>Notes{each("", "</table><table>")}"
  expect outline(
    mail.read(html("{header}{lid}</table><table><tr><td>Clip{value_cells}</table>")).parts
  ) == ["Lid: 2", "Clip: 1"]
}

test "a merged cell in a page's layout, or in a header, isn't repeated" {
  layout = "<table><tr><td rowspan=2>Part: Lid<br>{right}<td><tr><td></table>"
  expect mail.read(html(layout)) == mail.read(html(layout.replace(" rowspan=2", "")))

  header = title_cells.replace("<td>Part", "<td rowspan=2>Part")
  page = "<table><tr>{header}<tr><td>deg<td>mm<td>mm<tr><td>Lid{value_cells}"
  expect outline(mail.read(html(page)).parts) == ["Lid: 1"]
}

test "a cell that's merged across, or from the header, shifts no quantity" {
  rows = each(
    "<tr><td>Part<td>Steel<td>Qty<td>Rev<tr><td colspan=2>Lid<td>500<td>2",
    "<tr><td>Part<td rowspan=2>Steel<td>Qty<td>Rev<tr><td>Lid<td>500<td>2",
    "<tr><td>Part<td>Qty<td colspan=2>Rev<tr><td colspan=2>Lid<td>500<td>2",
  )

  expect mail.read(html("<table>{rows}<tr><td colspan=4>Thanks</table>")).parts
    == [Part { name: "Lid", quantities: [:breaks([500])] }]
}

test "a merged cell that's struck out, or has no title, refuses each part that it covers" {
  (title, cell) = each(("Qty", "<s>5</s>"), ("", "50"))
  rows =
    "<tr><td>Lid{value_cells}<td rowspan=2>{cell}<tr><td>Clip{value_cells}<tr><td>Tray{value_cells}"
  expect outcome(html("<table><tr>{title_cells}<td>{title}{rows}")).0 == ["Tray"]
}

test "a total that's merged across the part column gives no quantity" {
  rows = "<tr><td>Item<td>Part<td>Qty<tr><td>1<td>Lid<td><tr><td colspan=2>Total<td>500"
  expect mail.read(html("<table>{rows}</table>")).parts == [Part { name: "Lid" }]
}
