import server/scenarios
import ./bends { Part }
import ./expected { heading, light_and_gooseneck, light_group, notes_warning, times_of }
import ./mail
import ./main { expect_quotes, with_tool }
import ./messages { csv, html, message, plain, title_cells, value_cells }
import ./outlines { outline }
import ./samples { bend, right, right_cells, titles }

const hooked_lid =
  "{light_and_gooseneck}  Lid  2 bends x 17 s  34 s\n{notes_warning}Time\n{times_of(1440, 34)}"

const csv_titles = "{titles},note"

test "a line break in a quoted cell reads as a space" with scenarios {
  note = """
    "Lid",90,25,2,"P1","V12",""
    "Lid",135,12,2,"G2","V12","deburr
    first"
    """

  names = "\"Lid\n(zinc)\",90,25,2,P1,V12\n\"Clip\n(zinc)\",135,12,1,P1,V12\n"
  mailbox = message("Note", csv(note, "{titles},Notes"))
    + message("Names", csv(names, titles.replace("angle", "\"Angle\n(deg)\"")))
  with_tool(() => expect_quotes(mailbox, 1, """
    {heading("Note")}{hooked_lid}
    {heading("Names", 2)}{light_group}  Lid (zinc)   1 bend x 17 s  17 s
      Clip (zinc)  1 bend x 12 s  12 s
    Time
    {times_of(600, 29)}
    """))
}

test "a ditto mark, an inch mark or one that's never closed changes no other row" with scenarios {
  dittos = "Lid,90,25,2,P1,V12\n\",135,12,2,P1,V12\n\",90,12,2,P1,V12\n"
  inches = "\"Lid\",90,25,2,P1,V12,\n\"Lid\",135,12,2,G2,V12,near 2\" hole\n"
  open = "Lid,90,25,2,P1,V12,\"deburr\nLid,135,12,2,G2,V12,\n"
  mailbox = message("Dittos", csv(dittos))
    + message("Inch mark", csv(inches, "{titles},Notes"))
    + message("Never closed", csv(open, "{titles},Notes"))
  with_tool(() => expect_quotes(mailbox, 1, """
    {heading("Dittos")}{light_group}  Lid  3 bends x 17 s  51 s
    Time
    {times_of(600, 51)}
    {heading("Inch mark", 2)}{hooked_lid}
    {heading("Never closed", 3)}{hooked_lid}
    """))
}

// What a row may have in its part column, and the name that it shows.
table NameCell | shown: Str   | written: Str {
  bare         | "Lid"        | "Lid"
  quoted       | "Lid"        | `"Lid"`
  broken       | "Lid (zinc)" | "\"Lid\n(zinc)\""
  other        | "Clip 12"    | "\"Clip\n12\""
  ends_broken  | "Tray"       | "\"Tray\n\""
  inches       | `Tube 2"`    | `Tube 2"`
  escaped      | `Tube 2"`    | "\"Tube\n2\"\"\""
  ditto        | ""           | `"`
  empty        | ""           | ""
}

// What it may have in a column of notes. "@" stands for a whole row.
table NoteCell | written: Str {
  empty        | ""
  quoted       | `"cut, fold"`
  broken       | "\"deburr\nfirst\""
  spaced       | " \"cut,\n\nfold,\n\"\"pack\"\"\" "
  ends_broken  | "\"deburr\n\""
  like_a_list  | "\"was\n@\nPart: Foot\nuntil May\""
  ditto        | `"`
  inches       | `near 2" hole`
  ends_inches  | `hole 2"`
  diameter     | `Ø1½"`
  never_closed | `"deburr`
}

data CsvRow { name: NameCell, note: NoteCell }
type CsvRows = List<CsvRow> where it.size <= 5

test "whatever quotation marks and line breaks its cells have, each row is one bend of its part" (
  rows: CsvRows,
) {
  layout = each("part,values,note", "part,values,note,qty", "qty,part,values,note")
  var text = layout.replace("values", "\"angle\n(deg)\",flange,thickness,punch,die")
  var parts = Map<Text, Part>(), name = ""
  for row in [CsvRow { name: :bare, note: :empty }] + rows {
    line = layout.replace("values", right_cells).replace("qty", "5")
    note = row.note.written.replace("@", line.replace("part", "Foot"))
    text += "\n" + line.replace("note", note).replace("part", row.name.written)

    if row.name.shown != "" { name = row.name.shown }
    edit part = parts.get_or_insert(name, Part { name })
    part.bends.push(bend(90))
    if layout.contains("qty") { part.quantities = [:breaks([5])] }
  }

  request =
    mail.read(plain(text.replace(",", each(",", ";", "\t")).replace("\n", each("\n", "\r\n"))))
  expect request.parts == parts.values()
  expect request.warnings == [`the column "note" wasn't read`]
}

test "a quoted note that holds a row adds no bend" {
  note = "\"was\nLid,135,12,2,G2,V12{each("", "\n", ",old")}\""
  expect outline(mail.read(plain("{csv_titles}\nLid,{right_cells},{note}")).parts) == ["Lid: 1"]
}

test "a note's last line that reads as a heading is one, if its closing mark may be an inch mark" {
  rows = "Lid,{right_cells},\"fits\nPart 2\"\n,135,12,2,P1,V12,"
  expect outline(mail.read(plain("{csv_titles}\n{rows}")).parts) == ["Lid: 1", `2": 1`]
}

test "a stray mark doesn't run over later lists to an inch mark in prose" {
  later = each("Tray,90,25,2,P1,V12", "Part: Tray\n{right}")
  text = "{csv_titles}\nLid,{right_cells},{each(`"`, `"deburr`)}\n{later}\n\nThe holes are 2\""
  expect outline(mail.read(plain(text)).parts) == ["Lid: 1", "Tray: 1"]
}

test "a ditto mark doesn't run on to an inch mark, on a row that has a line break of its own" {
  rows = "Lid,{right_cells},\"\nTube 2\",90,25,2,P1,V12,\"cut,\nfold\""
  expect outline(mail.read(plain("{csv_titles}\n{rows}")).parts) == ["Lid: 1", `Tube 2": 1`]
}

test "two ditto marks don't join rows that then don't fit" {
  row = each("Lid,{right_cells},\"", "Lid,{right_cells}\n\",90,25,2,P1,V12,\"\n,,,,,")
  expect outline(mail.read(plain("{csv_titles}\n{row}\n\",135")).parts)
    == ["Lid: a line of its table can't be read, and may be one of its bends"]
}

test "a stray mark above a table doesn't run over its header" {
  rows = "{csv_titles}\nLid,{right_cells}\n\",90,12,2,P1,V12"
  expect outline(mail.read(plain("Steel,{each(`"`, `"S275`)}\n{rows}")).parts) == ["Lid: 2"]
}

test "a quotation in prose joins no lines" {
  above = each("", "Part,Qty\nLid,5\n\n", "{csv_titles}\n\n")
  expect outline(mail.read(plain("{above}Bo says, \"quote\nPart: Lid\n{right}\nsoon\"")).parts)
    == ["Lid: 1"]
}

test "a line break may be in a heading's cell, or an order list's" {
  sheet = "Part:,\"Lid\n(zinc)\"\n{right}\n\nPart,\"Qty\n(pcs)\"\n\"Lid\n(zinc)\",\"10,\n50\""
  expect mail.read(plain(sheet)).parts
    == [Part { name: `"Lid (zinc)"`, bends: [bend(90)], quantities: [:breaks([10, 50])] }]
}

test "a quotation mark doesn't run out of a cell in HTML" {
  rows = "<tr><td>Lid{value_cells}<td>\"deburr<tr><td>Lid{value_cells}<td>first\""
  expect outline(mail.read(html("<table><tr>{title_cells}<td>Notes{rows}")).parts) == ["Lid: 2"]
}

test "a quotation mark doesn't run on into earlier mail" {
  text =
    "{csv_titles}\nLid,{right_cells},\"cut\n-----Original Message-----\nfold\"\nClip,90,25,2,P1,V12"
  expect mail.read("Subject: Re: a\n{plain(text)}").parts
    == [Part { name: "Lid", bends: [bend(90)] }]
}
