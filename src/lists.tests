import ./drawn_lines { Betweens, ListLine, gap_text }
import ./expected { stray_in_table }
import ./findings { Warning }
import ./outlines { is_quoted_short, outline, outline_across, quantity_outline }
import ./samples { bend, right, right_cells, sharp, sharp_cells, sharp_values, titles }

test "lists are found among prose, however their lines are spaced and ended" {
  text = "Hello,\nplease quote 2 parts.\n\nPart: Lid\n---\n{right}\n  {sharp}\nPart:\u{a0}Tray\n"
    + "{right}\n\nThanks,\nAnn\n-- \nTel 020 7946 0958\n"
  expect read(text.replace("\n", each("\n", "\r\n", "\r", "\n\n"))) == Findings {
    parts: [
      Part { name: "Lid", bends: [bend(90), bend(45)] },
      Part { name: "Tray", bends: [bend(90)] },
    ],
  }
}

test "a bend that can't be read spoils its own part and no other" {
  expect outline(read("Part: Lid\n{right}\nBend: angle 90\n{right}\nPart: Tray\n{right}").parts)
    == [`Lid: "Bend: angle 90" has no flange`, "Tray: 1"]
  expect outline(read("Part: Lid\n{right}\n{each("", "\n", "\nAlso:\n")}45, 20, 2, P1, V12").parts)
    == [`Lid: "45, 20, 2, P1, V12" may be a bend, but can't be read as one`]
  expect outline(read("Part: Lid\n{right}\n> {sharp}").parts)
    == ["Lid: \"> {sharp}\" is quoted text"]
}

test "a bend isn't given to a part that may not be its own" {
  expect outline(read(right).parts) == ["(no name): \"{right}\" has no part's name before it"]
  expect outline(read("Part: Lid\n{right}\n\nAnd the tray:\n{sharp}").parts)
    == ["Lid: \"{sharp}\" follows other text, so it may belong to another part"]
}

test "a note beside a part is passed on as a warning" {
  expect read("Part: Lid\nSteel\nRev: 50\n{right}\nDeburr\nPart: Tray\n{right}\n\nRev: 3\n\nAnn")
    == Findings {
      parts: [Part { name: "Lid", bends: [bend(90)] }, Part { name: "Tray", bends: [bend(90)] }],
      warnings: ["Steel", "Rev: 50", "Deburr", "Rev: 3"].map(
        note => Warning.message("\"{note}\" wasn't read")
      ),
    }
}

test "a reply's quotation of an earlier list isn't read again" {
  expect read("Part: Tray\n{right}\n\n> Part: Lid\n> {right}\n>\n> > {sharp}") == Findings {
    parts: [Part { name: "Tray", bends: [bend(90)] }],
    warnings: [:message("a bend list in quoted text (>) wasn't read")],
  }
}

// Changes or removes one character of a list's bends, including their line breaks.
test "no single slip makes a bend vanish from a part that's quoted" {
  bends = "{right}\n{sharp}"
  at = each(0..bends.size)
  slip = each("", "x", "7", ",", ":", " ", "\n", ">")
  [part] = read("Part: Lid\n{bends[..at]}{slip}{bends[at + 1..]}").parts else panic("one part")
  expect part.flaw is not none or part.bends.size == 2
}

test "a table's rows are gathered by name, and a row without one continues the part above" {
  rows = [
    titles,
    "Lid,{right_cells}",
    "Part 2,{right_cells}",
    ",{sharp_cells}",
    "LID,{sharp_cells}",
  ]
  text = "Hello,\n{rows.join(each("\n", "\n\n"))}\n\nThanks"
  expect read(text.replace(",", each(",", ";", "\t", " | ")))
    == Findings { parts: ["Lid", "Part 2"].map(name => Part { name, bends: [bend(90), bend(45)] }) }
}

test "a table may be under a heading, in place of a column of names" {
  header = titles.trim_prefix("part,")
  lid = "Part: Lid\n\n{header}\n{right_cells}\n{sharp}\n"
  expect outline(read("{lid}Part: Tray\n{each("", "{header}\n")}{right_cells}").parts)
    == ["Lid: 2", "Tray: 1"]
  expect outline(read("{lid}\nTray\n{header}\n{right_cells}").parts)
    == ["Lid: \"{right_cells}\" follows other text, so it may belong to another part"]
  expect outline(read("{titles}\nLid,{right_cells}\n\n{header}\n{right_cells}").parts)
    == ["Lid: 1", "(no name): \"{right_cells}\" has no part's name before it"]
}

test "a bad cell spoils its own part, and a column that isn't read is a warning" {
  text = "{titles},Rev\nLid,{right_cells},5\nTray,90,25,,P1,V12,5\nFoot,{right_cells}"
  expect outline(read(text).parts)
    == ["Lid: 1", `Tray: "Tray,90,25,,P1,V12,5" has no thickness`, "Foot: 1"]
  expect read(text).warning_texts() == [`the column "Rev" wasn't read`]
}

test "a line that doesn't fit the columns spoils its whole table, since it could be any part's" {
  stray = each("Tray,90,25,1,5,P1,V12", "Tray 90 25 2 P1 V12", "Tray,90", sharp, "Part 2,90")
  text = "{titles}\nLid,{right_cells}\n{stray}\nTray,{right_cells}\n\nPart: Foot\n{right}"
  expect outline(read(text).parts) == ["Lid: {stray_in_table}", "Tray: {stray_in_table}", "Foot: 1"]
  expect read(text).warning_texts()[0].starts_with("\"{stray}\"")
}

test "a table with no row that fits is still on the unreadable list" {
  expect outline(read("{titles}\nLid,90,25").parts) == ["(no name): {stray_in_table}"]
}

test "no single slip makes a row vanish from a part that's quoted" {
  rows = ",{right_cells},a\nLid,{sharp_cells},b"
  at = each(0..rows.size)

  // A misspelled name is another part's.
  if "Lid".has(rows[at]) { return }

  slip = each("", "x", "7", ",", "\"", " ", "\n", ">")
  lid = read("{titles},note\nLid{rows[..at]}{slip}{rows[at + 1..]}").parts[0]
  expect lid.flaw is not none or lid.bends.size == 2
}

test "a bend whose labels and values are in separate cells isn't a table's header" {
  line = "Angle:  45  Flange:  25  Thickness:  2  Punch:  P1  Die:  V12"
  expect not is_quoted_short("Part: Lid\n{right}\n{line}", 2)
}

test "a row that lacks a cell isn't a heading, though its name begins like one" {
  expect outline(read("{titles}\nPart 2: Lid,{right_cells}\nPart 2: Lid,45,25,P1,V12").parts)
    == ["Part 2: Lid: {stray_in_table}"]
}

test "a row with no numbers isn't lost after an empty one" {
  expect outline(read("{titles}\nLid,{right_cells}\n\nTray,see drawing,,,,").parts)
    == ["Lid: 1", `Tray: "Tray,see drawing,,,," has an angle that isn't a number of degrees`]
}

table Cell | text: Str {
  empty    | ""
  unknown  | "?"
  words    | "see drawing"
  number   | "2"
}

test "a named row reads the same, whatever comes between it and the rows above" (
  between: Betweens,
  cells: [Cell; 5],
) {
  separator = each(",", ";", "\t", " | ")
  above = "{titles}\nLid,{right_cells}\n".replace(",", separator)
  row = each("Lid", "Tray") + cells.map(cell => separator + cell.text).join("")
  expect outline_across("{above}{gap_text(between)}{row}") == outline(read(above + row).parts)
}

test "a sentence below a table isn't a row, though it has as many commas" {
  (start, sentence) = each(
    ("{titles}\nLid,", "Please cut, fold, deburr, paint, label, and pack."),
    ("Part: Lid\nangle,flange,thickness,punch,die\n", "Can you cut, fold, deburr, paint, pack?"),
  )

  expect outline(read("{start}{right_cells}\n\n{sentence}").parts) == ["Lid: 1"]
}

test "a part that may be quoted has a name that the customer gave" (drawn: List<ListLine>) {
  parts = read(drawn.map(line => line.text).join("\n")).parts
  expect parts.all(part => part.flaw is not none or part.name == "Lid")
}

// What a row may have in its part column. `name` is none if it continues the part above.
table NameCell | name: Str? | text: Str {
  lid          | "Lid"      | "Lid"
  inches       | `Tray 12"` | `"Tray 12"""`
  longer_word  | "Ditto 2"  | "Ditto 2"
  empty        | none       | ""
  straight     | none       | `"`
  escaped      | none       | `""""`
  opening      | none       | "“"
  closing      | none       | "”"
  apostrophes  | none       | "''"
  sign         | none       | "\u{3003}"
  word         | none       | "ditto"
  capitals     | none       | " DITTO "
}

// A customer who dittos a name may ditto the columns that aren't read too.
data DrawnRow { cell: NameCell, is_sharp: Bool, dittos_notes: Bool }

test "each of a table's rows is a bend of the part that was named last" (rows: List<DrawnRow>) {
  layout = each("part,values", "values,part", "part,note,values", "note,part,values,note")
  var text = layout.replace("values", titles.trim_prefix("part,")), expected = List<Part>(), at = 0
  for row in [DrawnRow { cell: :lid, is_sharp: false, dittos_notes: false }] + rows {
    note = if row.dittos_notes and row.cell.name is none { row.cell.text } else { "steel" }
    values = if row.is_sharp { sharp_cells } else { right_cells }
    text += "\n"
      + layout.replace("note", note).replace("values", values).replace("part", row.cell.text)
    if row.cell.name is some(name) {
      at = expected.find_where(part => part.name == name) else expected.size
      if at == expected.size { expected.push(Part { name }) }
    }

    expected[at].bends.push(bend(if row.is_sharp { 45 } else { 90 }))
  }

  expect read(text.replace(",", each(",", ";", "\t", "|"))).parts == expected
}

test "a ditto mark in place of a value makes its own part unreadable" {
  row = each(`",45,25,",",V12`, `",",",",","`, "ditto,45,25,ditto,P1,V12")
  [lid, tray] =
    read("{titles}\nLid,{right_cells}\n{row}\nTray,{right_cells}").parts else panic("two parts")
  expect lid.flaw is not none and tray == Part { name: "Tray", bends: [bend(90)] }
}

type ColumnNumber = Int where 0 <= it <= 120

// A further column for a field, and whether Lid's second row has a value in it.
data ExtraColumn { field: fields.Field, number: ColumnNumber, has_unit: Bool, is_filled: Bool }

type ExtraColumns = List<ExtraColumn> where it.size <= 4

fn ExtraColumn.title(self, space: Str) -> Text {
  unit = if @field is :angle { "(deg)" } else { "(mm)" }
  "{@field.name.upper_ascii()}{space}{@number}{if @has_unit { space + unit } else { "" }}"
}

fn ExtraColumn.cell(self) -> Text {
  if @is_filled { sharp_values[Int(@field)] } else { "" }
}

test "a value in any further column for a field makes just its own part unreadable" (
  extras: ExtraColumns,
) {
  space = each("", " ", "_")
  extra_titles = extras.map(extra => ",{extra.title(space)}").join("")
  cells = extras.map(extra => ",{extra.cell()}").join("")
  (header, row, blanks) = each(
    (titles + extra_titles, "Lid,{right_cells}{cells}", ",".repeat(extras.size)),
    (titles + extra_titles, "Lid,{right_cells}{cells}".trim_chars(","), ""),
    (titles.replace("part", "part{extra_titles}"), "Lid{cells},{right_cells}", ""),
  )

  single = if header.starts_with(titles) {
    ",{right_cells}{blanks}"
  } else {
    "{",".repeat(extras.size)},{right_cells}"
  }

  text = "{header}\nLid{single}\n{row}\nTray{single}"
  doubled = fields.Field.all.first_where(
    field => extras.any(extra => extra.is_filled and extra.field == field)
  )
  lid = doubled.map(field => "\"{row}\" has more than one {field.name}") else "2"
  expect outline(read(text).parts) == ["Lid: {lid}", "Tray: 1"]
  expect read(text).warning_texts() == []
}

test "a row that has lost a separator isn't taken for another part with two bends" {
  text = "{titles},angle 2,flange 2\nLid,{right_cells}\nLid{right_cells},135,12"
  expect outline(read(text).parts) == ["Lid: {stray_in_table}"]
}

// What a row may have in its quantity column. `shown` is what that adds to its part's outline.
table QuantityCell | shown: Str | text: Str {
  many             | " 250"     | "250 pcs"
  breaks           | " 10/50"   | "10 / 50"
  unknown          | " ?TBC"    | "TBC"
  empty            | ""         | ""
  straight         | ""         | `"`
  word             | ""         | "Ditto"
}

test "each of a table's rows gives its part the quantity in its cell" (
  rows: List<(Bool, QuantityCell)>,
) {
  layout = each("part,values,qty", "qty,part,values", "part,qty,values,note")
  title = each("Qty", "QUANTITY", "*Quantities*")
  var text = layout.replace("values", titles.trim_prefix("part,")).replace("qty", title)
  var expected = List<Text>()
  for (is_named, cell) in [(true, QuantityCell.empty)] + rows {
    if is_named { expected.push("P{expected.size}:") }
    name = if is_named { "P{expected.size - 1}" } else { "" }
    row = layout.replace("values", right_cells).replace("part", name).replace("qty", cell.text)
    text += "\n{row.replace("note", cell.text)}"
    expected[expected.size - 1] += cell.shown
  }

  if layout.ends_with("note") { expected.push(`the column "note" wasn't read`) }
  expect quantity_outline(text.replace(",", each(",", "\t"))) == expected
}

test "a quantity's column may be under a heading, and left off the end of a row" {
  text = "Part: Lid\nangle,flange,thickness,punch,die,qty\n{right_cells}\n{sharp_cells},\"10, 50\""
  expect read(text) == Findings {
    parts: [Part { name: "Lid", bends: [bend(90), bend(45)], quantities: [:breaks([10, 50])] }],
  }
}

test "a value with no title goes to the part above in a row with no name" {
  expect quantity_outline("Part,Qty,\nLid,5\n,,50\nClip,7,")
    == ["Lid: 5", "Lid: untitled", "Clip: 7"]
}

test "each table with values on the left of its titles gives one warning" {
  text = ",{titles}\n1,Lid,{right_cells}\n2,Lid,{right_cells}\n\n,Part,Qty\n1,Lid,5\n2,,"
  expect read(text).warning_texts() == List.filled(2, "a column with no title wasn't read")
}
