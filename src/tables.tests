import server/scenarios
import ./bends { Part }
import ./drawn_lines { Betweens, gap_text }
import ./expected { heading, light_group, stray_in_table, with_unreadable }
import ./findings { Findings }
import ./lists
import ./main { expect_quotes, with_tool }
import ./messages { html, html_table, message, plain }
import ./outlines { is_quoted_short, outline, outline_across }
import ./samples { bend, right, right_cells, sharp, sharp_cells, titles }

fn read_row(title_line: Str, line: Str) -> Row? { try header(title_line)?.row(line) }

test "columns are found by their titles, in any order and layout" {
  (title_line, line) = each(
    ("Die,Part,Angle (deg),flange_mm,Material thickness [mm],Punch", `V12,"Lid, top",90,25,2,P1`),
    (
      "| **Part** | Angle | Flange | Thickness | Punch | Die |",
      "| Lid, top | 90 | 25 | 2 | P1 | V12 |",
    ),
    (
      "Part name  Angle  Flange length  Thickness  Punch  Die",
      "Lid, top     90°  25 mm   2  P1  V12",
    ),
  )

  row = read_row(title_line, line) else panic("that's a row")
  expect row.name == "Lid, top" and fields.read_bend(row.values) == bend(90)
}

test "a bend's own line isn't a header" {
  expect header("angle 90, flange 25, thickness 2, punch P1, die V12") is none
}

test "a header may end in quantities" {
  expect header("angle,flange,thickness,punch,die,10,50,100") is not none
}

test "a quotation mark that opens or closes a CSV cell isn't a ditto mark" {
  (title_line, line, name) = each(
    (titles, `", top",90,25,2,P1,V12`, ", top"),
    ("note,part,angle,flange,thickness,punch,die,qty", `"steel,",Lid,90,25,2,P1,V12`, "Lid"),
  )

  expect read_row(title_line, line)?.name == name
}

test "a table's rows are gathered by name, and a row without one continues the part above" {
  rows = [
    titles,
    "Lid,{right_cells}",
    "Part 2,{right_cells}",
    ",{sharp_cells}",
    "LID,{sharp_cells}",
  ]
  text = "Hello,\n{rows.join(each("\n", "\n\n"))}\n\nThanks"
  expect lists.read(text.replace(",", each(",", ";", "\t", " | ")))
    == Findings { parts: ["Lid", "Part 2"].map(name => Part { name, bends: [bend(90), bend(45)] }) }
}

test "a table may be under a heading, in place of a column of names" {
  header = titles.trim_prefix("part,")
  lid = "Part: Lid\n\n{header}\n{right_cells}\n{sharp}\n"
  expect outline(lists.read("{lid}Part: Tray\n{each("", "{header}\n")}{right_cells}").parts)
    == ["Lid: 2", "Tray: 1"]
  expect outline(lists.read("{lid}\nTray\n{header}\n{right_cells}").parts)
    == ["Lid: \"{right_cells}\" follows other text, so it may belong to another part"]
  expect outline(lists.read("{titles}\nLid,{right_cells}\n\n{header}\n{right_cells}").parts)
    == ["Lid: 1", "(no name): \"{right_cells}\" has no part's name before it"]
}

test "a bad cell spoils its own part, and a column that isn't read is a warning" {
  text = "{titles},Rev\nLid,{right_cells},5\nTray,90,25,,P1,V12,5\nFoot,{right_cells}"
  expect outline(lists.read(text).parts)
    == ["Lid: 1", `Tray: "Tray,90,25,,P1,V12,5" has no thickness`, "Foot: 1"]
  expect lists.read(text).warning_texts() == [`the column "Rev" wasn't read`]
}

test "a line that doesn't fit the columns spoils its whole table, since it could be any part's" {
  stray = each("Tray,90,25,1,5,P1,V12", "Tray 90 25 2 P1 V12", "Tray,90", sharp, "Part 2,90")
  text = "{titles}\nLid,{right_cells}\n{stray}\nTray,{right_cells}\n\nPart: Foot\n{right}"
  expect outline(lists.read(text).parts)
    == ["Lid: {stray_in_table}", "Tray: {stray_in_table}", "Foot: 1"]
  expect lists.read(text).warning_texts()[0].starts_with("\"{stray}\"")
}

test "a table with no row that fits is still on the unreadable list" {
  expect outline(lists.read("{titles}\nLid,90,25").parts) == ["(no name): {stray_in_table}"]
}

test "no single slip makes a row vanish from a part that's quoted" {
  rows = ",{right_cells},a\nLid,{sharp_cells},b"
  at = each(0..rows.size)

  // A misspelled name is another part's.
  if "Lid".has(rows[at]) { return }

  slip = each("", "x", "7", ",", "\"", " ", "\n", ">")
  lid = lists.read("{titles},note\nLid{rows[..at]}{slip}{rows[at + 1..]}").parts[0]
  expect lid.flaw is not none or lid.bends.size == 2
}

test "a bend whose labels and values are in separate cells isn't a table's header" {
  line = "Angle:  45  Flange:  25  Thickness:  2  Punch:  P1  Die:  V12"
  expect not is_quoted_short("Part: Lid\n{right}\n{line}", 2)
}

test "a row that lacks a cell isn't a heading, though its name begins like one" {
  expect outline(lists.read("{titles}\nPart 2: Lid,{right_cells}\nPart 2: Lid,45,25,P1,V12").parts)
    == ["Part 2: Lid: {stray_in_table}"]
}

test "a row with no numbers isn't lost after an empty one" {
  expect outline(lists.read("{titles}\nLid,{right_cells}\n\nTray,see drawing,,,,").parts)
    == ["Lid: 1", `Tray: "Tray,see drawing,,,," has an angle that isn't a number of degrees`]
}

table Cell | text: Str {
  empty    | ""
  unknown  | "?"
  words    | "see drawing"
  number   | "2"
}

test "a named row reads the same, whatever comes between it and the rows above" (
  between: Betweens,
  cells: [Cell; 5],
) {
  separator = each(",", ";", "\t", " | ")
  above = "{titles}\nLid,{right_cells}\n".replace(",", separator)
  row = each("Lid", "Tray") + cells.map(cell => separator + cell.text).join("")
  expect outline_across("{above}{gap_text(between)}{row}") == outline(lists.read(above + row).parts)
}

test "a sentence below a table isn't a row, though it has as many commas" {
  (start, sentence) = each(
    ("{titles}\nLid,", "Please cut, fold, deburr, paint, label, and pack."),
    ("Part: Lid\nangle,flange,thickness,punch,die\n", "Can you cut, fold, deburr, paint, pack?"),
  )

  expect outline(lists.read("{start}{right_cells}\n\n{sentence}").parts) == ["Lid: 1"]
}

test "a row with a ditto mark is a bend of the part above" with scenarios {
  typed = [
    titles,
    "Lid,90,25,2,P1,V12",
    `",135,25,2,P1,V12`,
    "Tray,90,25,1,P1,V12",
    `"""",90,30,1,P1,V12`,
    "Ditto,135,10,1,P1,V12",
  ]

  pasted =
    html_table([titles, "Foot,90,25,4,P3,V32", "&rdquo;,135,25,4,P3,V32", "'',90,25,4,P3,V32"])
  mailbox = message("Lids", plain(typed.join("\n"))) + message("Feet", html(pasted))
  with_tool(() => expect_quotes(mailbox, 0, """
    {heading("Lids")}{light_group}  Lid   2 bends x 17 s  34 s
      Tray  3 bends x 12 s  36 s
    Time
      Setup        600 s
      Bending       70 s
      Total        670 s
      Rounded up  12 min

    {heading("Feet", 2)}Setups
      Heavy  punch P3, die V32  1200 s
    Group 1: Heavy
      Foot  3 bends x 35 s  105 s
    Time
      Setup       1200 s
      Bending      105 s
      Total       1305 s
      Rounded up  22 min

    """))
}

test "a ditto row that no station makes leaves its part unreadable" with scenarios {
  rows = html_table([
    titles,
    "Lid,90,25,2,P1,V12",
    "&quot;,10,25,2,P1,V12",
    "Tray,90,25,2,P1,V12",
    "&quot;,135,25,2,P1,V12",
  ])

  quote = "{heading("Lids")}{light_group}  Tray  2 bends x 17 s  34 s\n"
    + with_unreadable(["Lid  bend 2: no station makes 10° in 2 mm with punch P1 and die V12"], 34)
  with_tool(() => expect_quotes(message("Lids", html(rows)), 1, quote))
}

// What a row may have in its part column. `name` is none if it continues the part above.
table NameCell | name: Str? | text: Str {
  lid          | "Lid"      | "Lid"
  inches       | `Tray 12"` | `"Tray 12"""`
  longer_word  | "Ditto 2"  | "Ditto 2"
  empty        | none       | ""
  straight     | none       | `"`
  escaped      | none       | `""""`
  opening      | none       | "“"
  closing      | none       | "”"
  apostrophes  | none       | "''"
  sign         | none       | "\u{3003}"
  word         | none       | "ditto"
  capitals     | none       | " DITTO "
}

// A customer who dittos a name may ditto the columns that aren't read too.
data DrawnRow { cell: NameCell, is_sharp: Bool, dittos_notes: Bool }

test "each of a table's rows is a bend of the part that was named last" (rows: List<DrawnRow>) {
  layout = each("part,values", "values,part", "part,note,values", "note,part,values,note")
  var text = layout.replace("values", titles.trim_prefix("part,")), expected = List<Part>(), at = 0
  for row in [DrawnRow { cell: :lid, is_sharp: false, dittos_notes: false }] + rows {
    note = if row.dittos_notes and row.cell.name is none { row.cell.text } else { "steel" }
    values = if row.is_sharp { sharp_cells } else { right_cells }
    text += "\n"
      + layout.replace("note", note).replace("values", values).replace("part", row.cell.text)
    if row.cell.name is some(name) {
      at = expected.find_where(part => part.name == name) else expected.size
      if at == expected.size { expected.push(Part { name }) }
    }

    expected[at].bends.push(bend(if row.is_sharp { 45 } else { 90 }))
  }

  expect lists.read(text.replace(",", each(",", ";", "\t", "|"))).parts == expected
}

test "a ditto mark in place of a value makes its own part unreadable" {
  row = each(`",45,25,",",V12`, `",",",",","`, "ditto,45,25,ditto,P1,V12")
  [lid, tray] = lists.read("{titles}\nLid,{right_cells}\n{row}\nTray,{right_cells}").parts
    else panic("two parts")
  expect lid.flaw is not none and tray == Part { name: "Tray", bends: [bend(90)] }
}
