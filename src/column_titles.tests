import server/scenarios
import ./bends { Part }
import ./drawn_lines { Count }
import ./expected {
  clips_without_lid, heading, light_group, many_lids, stray_in_table, times_of, unread_numbers,
  untimed, with_unreadable,
}
import ./findings { Findings }
import ./lists
import ./mail
import ./main { expect_quotes, with_tool }
import ./messages { message, plain, with_csv }
import ./outlines { outline, quantity_outline }
import ./samples {
  bend, lid_and_clip, lid_list, right, right_cells, sharp_cells, sharp_values, titles,
}
import ./tables

const bend_titles = "angle,flange,thickness,punch,die"

test "a column in other units isn't taken for millimeters" {
  row = tables.header("angle,flange,thickness (in),punch,die")?.row("90,25,2,P1,V12")
    else panic("that's a row")
  expect fields.read_bend(row.values) fails fields.BadBend { reason: "has no thickness" }
}

test "a field's name and a whole number are another column for that field" {
  title = each("Flange 2", "flange2", "FLANGE_02_MM", "Flange length 2 [mm]", "*Flange (mm)2*")
  row = tables.header("{bend_titles},{title}")?.row("90,25,2,P1,V12,12") else panic("that's a row")
  expect row.values.last() == (fields.Field.flange, "12")
}

test "a title with any other number or unit isn't read" {
  title = each("Flange 2.5", "Flange 2 (in)", "Flange 2 mm 3", "Flanges 2", "2nd flange")
  expect tables.header("{bend_titles},{title}")?.unread_titles() == [:column(title)]
}

test "a quantity's label with anything but a number or a unit isn't read" {
  title = each("Qty: 250", "Qty 2.5", "Qty (kg)", "Qty per set", "Qty 1 2", "Qtys")
  expect tables.header("{bend_titles},{title}")?.unread_titles() == [:column(title)]
}

test "numbered columns don't make a line a header, or stop it from being one" {
  expect tables.header("part,angle 1,flange 1,thickness 1,punch,die") is none
  expect tables.header("angle,flange,thickness,angle 2,10,flange 2,50") is not none
}

test "a row with a second bend is unreadable, and one without is quoted" with scenarios {
  appended = [
    "{titles},Angle 2,Flange2 (mm)",
    "Lid,90,25,2,P1,V12,135,12",
    "Tray,90,25,2,P1,V12,,",
    "Clip,90,25,1,P1,V12",
  ]

  numbered = [
    "part,angle 1,flange 1,angle 2,flange 2,thickness,punch,die",
    "Tray,90,25,,,2,P1,V12",
    "Box,90,25,90,40,2,P1,V12",
  ]

  mailbox =
    message("Lids", plain(appended.join("\n"))) + message("Trays", plain(numbered.join("\n")))
  tray_row = "  Tray  1 bend x 17 s  17 s\n"
  lids = "{heading("Lids")}{light_group}{tray_row}  Clip  1 bend x 12 s  12 s\n"
    + with_unreadable([`Lid  "Lid,90,25,2,P1,V12,135,12" has more than one angle`], 29)
  trays = "{heading("Trays", 2)}{light_group}{tray_row}"
    + with_unreadable([`Box  "Box,90,25,90,40,2,P1,V12" has more than one angle`], 17)
  with_tool(() => expect_quotes(mailbox, 1, "{lids}\n{trays}"))
}

type ColumnNumber = Int where 0 <= it <= 120

// A further column for a field, and whether Lid's second row has a value in it.
data ExtraColumn { field: fields.Field, number: ColumnNumber, has_unit: Bool, is_filled: Bool }

type ExtraColumns = List<ExtraColumn> where it.size <= 4

fn ExtraColumn.title(self, space: Str) -> Text {
  unit = if @field is :angle { "(deg)" } else { "(mm)" }
  "{@field.name.upper_ascii()}{space}{@number}{if @has_unit { space + unit } else { "" }}"
}

fn ExtraColumn.cell(self) -> Text {
  if @is_filled { sharp_values[Int(@field)] } else { "" }
}

test "a value in any further column for a field makes just its own part unreadable" (
  extras: ExtraColumns,
) {
  space = each("", " ", "_")
  extra_titles = extras.map(extra => ",{extra.title(space)}").join("")
  cells = extras.map(extra => ",{extra.cell()}").join("")
  (header, row, blanks) = each(
    (titles + extra_titles, "Lid,{right_cells}{cells}", ",".repeat(extras.size)),
    (titles + extra_titles, "Lid,{right_cells}{cells}".trim_chars(","), ""),
    (titles.replace("part", "part{extra_titles}"), "Lid{cells},{right_cells}", ""),
  )

  single = if header.starts_with(titles) {
    ",{right_cells}{blanks}"
  } else {
    "{",".repeat(extras.size)},{right_cells}"
  }

  text = "{header}\nLid{single}\n{row}\nTray{single}"
  doubled = fields.Field.all.first_where(
    field => extras.any(extra => extra.is_filled and extra.field == field)
  )
  lid = doubled.map(field => "\"{row}\" has more than one {field.name}") else "2"
  expect outline(lists.read(text).parts) == ["Lid: {lid}", "Tray: 1"]
  expect lists.read(text).warning_texts() == []
}

test "a row that has lost a separator isn't taken for another part with two bends" {
  text = "{titles},angle 2,flange 2\nLid,{right_cells}\nLid{right_cells},135,12"
  expect outline(lists.read(text).parts) == ["Lid: {stray_in_table}"]
}

test "a quantity may be on any of a part's rows" with scenarios {
  rows = """
    Lid,250,90,25,2,P1,V12
    Lid,250,90,25,2,P1,V12
    Lid,ditto,90,25,2,P1,V12
    Tray,,90,25,2,P1,V12
    ,40,90,25,2,P1,V12
    Clip,,90,25,1,P1,V12
    Foot,10,90,60,4,P3,V32
    Foot,20,90,60,4,P3,V32
    """

  content = with_csv("The list is attached.\n", rows, "Part,Qty,Angle,Flange,Thickness,Punch,Die")
  with_tool(() => expect_quotes(message("Sheet", content), 1, """
    {heading("Sheet")}{light_group}  Lid   250 pcs x 3 bends x 17 s  12750 s
      Tray   40 pcs x 2 bends x 17 s   1360 s
      Clip             1 bend x 12 s     12 s
    Unreadable parts
      Foot  it's given different quantities
    Warnings
    {untimed("Clip")}Time, without the unreadable parts
      Setup         600 s
      Bending     14122 s
      Total       14722 s
      Rounded up  246 min

    """))
}

// What a row may have in its quantity column. `shown` is what that adds to its part's outline.
table QuantityCell | shown: Str | text: Str {
  many             | " 250"     | "250 pcs"
  breaks           | " 10/50"   | "10 / 50"
  unknown          | " ?TBC"    | "TBC"
  empty            | ""         | ""
  straight         | ""         | `"`
  word             | ""         | "Ditto"
}

test "each of a table's rows gives its part the quantity in its cell" (
  rows: List<(Bool, QuantityCell)>,
) {
  layout = each("part,values,qty", "qty,part,values", "part,qty,values,note")
  title = each("Qty", "QUANTITY", "*Quantities*")
  var text = layout.replace("values", titles.trim_prefix("part,")).replace("qty", title)
  var expected = List<Text>()
  for (is_named, cell) in [(true, QuantityCell.empty)] + rows {
    if is_named { expected.push("P{expected.size}:") }
    name = if is_named { "P{expected.size - 1}" } else { "" }
    row = layout.replace("values", right_cells).replace("part", name).replace("qty", cell.text)
    text += "\n{row.replace("note", cell.text)}"
    expected[expected.size - 1] += cell.shown
  }

  if layout.ends_with("note") { expected.push(`the column "note" wasn't read`) }
  expect quantity_outline(text.replace(",", each(",", "\t"))) == expected
}

test "a quantity's column may be under a heading, and left off the end of a row" {
  text = "Part: Lid\nangle,flange,thickness,punch,die,qty\n{right_cells}\n{sharp_cells},\"10, 50\""
  expect lists.read(text) == Findings {
    parts: [Part { name: "Lid", bends: [bend(90), bend(45)], quantities: [:breaks([10, 50])] }],
  }
}

test "a quantity's title may have a unit or a number" with scenarios {
  with_unit = "{lid_list}\nPart: Tray, Qty: TBC\n{right}\n\nPart,Qty (pcs)\nLid,250\n"
  numbered = "{lid_and_clip}Part,Qty 1,Qty 2,Qty 3\nLid,10,50,100\nClip,40,,\n"
  mailbox = message("Unit", plain(with_unit)) + message("Numbered", plain(numbered))
  warnings = "Warnings\n{unread_numbers(["Qty 1", "Qty 2", "Qty 3"])}"
  with_tool(() => expect_quotes(mailbox, 1, """
    {heading("Unit")}{light_group}{many_lids}Unreadable parts
      Tray  its quantity "TBC" can't be read
    Time, without the unreadable parts
    {times_of(600, 4250)}
    {heading("Numbered", 2)}{clips_without_lid("it's given different quantities", warnings)}
    """))
}

table Unit | text: Str {
  nothing  | ""
  pieces   | " (pcs)"
  each     | " [Each]"
  off      | "_off"
}

data Title { number: u8?, unit: Unit, is_unit_first: Bool, count: Count }
type Titles = List<Title> where 1 <= it.size <= 4

fn Title.text(self, label: Str) -> Text {
  number = @number.map(number => "{number}") else ""
  if @is_unit_first { "{label}{@unit.text}{number}" } else { "{label} {number}{@unit.text}" }
}

test "a part has the quantity under each title that has the label" (drawn: Titles) {
  label = each("Qty", "QUANTITY")
  (start, row) = each(
    ("Part", "Lid"),
    ("Part #", "Lid"),
    ("Part,Angle,Flange,Thickness,Punch,Die", "Lid,90,25,2,P1,V12"),
  )

  header = drawn.map(title => title.text(label)).join(",")
  cells = drawn.map(title => title.count.written else "").join(",")
  request = mail.read(plain("{start},{header}\n{row},{cells}"))
  given = drawn.filter_map(title => title.count.written).map(written => quantities.read(written))
  expect request.parts.map(part => (part.name, Set.of(part.quantities))) == [("Lid", Set.of(given))]
  expect request.warnings == drawn
    .filter(title => title.number is not none)
    .map(title => "the number in the title \"{title.text(label)}\" wasn't read")
}
