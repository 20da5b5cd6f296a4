// Values in a column that has no title.
import server/scenarios
import ./drawn_tables { Kind, as_text, cells_of, joined, row_names }
import ./expected { clips_without_lid, heading, light_group, times_of, with_unreadable }
import ./lists
import ./mail
import ./main { expect_quotes, with_tool }
import ./messages {
  csv, divs, html, html_table, message, multipart, plain, title_cells, value_cells,
}
import ./outlines { outcome, outline, quantity_outline }
import ./samples { clip_list, lid_and_clip, lid_list, right, right_cells, titles }

test "a value with no title makes its part unreadable, or warns if it's on the left"
    with scenarios {
  second_bend =
    csv("Lid,90,25,2,P1,V12,135,12,2,G2,V12\nClip,90,25,1,P1,V12,,,,,\n", "{titles},,,,,")
  breaks = plain("{lid_and_clip}Part,Qty,,\nLid,10,50,100\nClip,40,,\n")
  numbered = csv("1,Lid,90,25,2,P1,V12\n2,Clip,90,25,1,P1,V12\n", ",{titles}")
  mailbox = message("Second bend", second_bend)
    + message("Breaks", breaks)
    + message("Row numbers", numbered)

  reason = "a value in its row has no title"
  with_tool(() => expect_quotes(mailbox, 1, """
    {heading("Second bend")}{light_group}  Clip  1 bend x 12 s  12 s
    {with_unreadable(["Lid  {reason}"], 12)}
    {heading("Breaks", 2)}{clips_without_lid(reason)}
    {heading("Row numbers", 3)}{light_group}  Lid   1 bend x 17 s  17 s
      Clip  1 bend x 12 s  12 s
    Warnings
      a column with no title wasn't read
    Time
    {times_of(600, 29)}
    """))
}

test "a value with no title refuses its part from the version that isn't chosen" with scenarios {
  order = "<br>{html_table(["Part,Qty,", "Lid,10,50", "Clip,5,"])}"
  versions = multipart("alternative", [
    plain(lid_list + clip_list),
    html(divs(lid_list + clip_list) + order),
  ])
  with_tool(() => expect_quotes(message("No title", versions), 1, """
    {heading("No title")}{light_group}  Clip  5 pcs x 1 bend x 12 s  60 s
    {with_unreadable(["Lid  a value in its row has no title"], 60)}
    """))
}

test "a value with no title goes to the part above in a row with no name" {
  expect quantity_outline("Part,Qty,\nLid,5\n,,50\nClip,7,")
    == ["Lid: 5", "Lid: untitled", "Clip: 7"]
}

test "each table with values on the left of its titles gives one warning" {
  text = ",{titles}\n1,Lid,{right_cells}\n2,Lid,{right_cells}\n\n,Part,Qty\n1,Lid,5\n2,,"
  expect lists.read(text).warning_texts() == List.filled(2, "a column with no title wasn't read")
}

test "a value with no title counts in a row that adds no bend" {
  merged = "<td>Lid{value_cells}".replace("<td>", "<td rowspan=2>")
  expect outline(mail.read(html("<table><tr>{title_cells}<td><tr>{merged}<td><tr><td>50")).parts)
    == ["Lid: a value in its row has no title"]
}

table Stray | is_value: Bool | text: Str {
  empty     | false          | ""
  spaces    | false          | " \u{2003}"
  number    | true           | "50"
  words     | true           | "CANCELLED"
  ditto     | true           | "''"
}

// `after` counts the titles on its left, and it has a cell for each part.
type Place = Int where 0 <= it <= 7

data UntitledColumn { after: Place, cells: [Stray; 3] }
type UntitledColumns = List<UntitledColumn> where it.size <= 3

test "no value in a table is dropped without a warning or a refusal" (
  kind: Kind,
  untitled: UntitledColumns,
) {
  var rows = [cells_of(kind.titles)] + row_names.map(name => cells_of("{name},{kind.cells}"))
  width = rows[0].size
  for column in untitled.sorted_by(column => -column.after) {
    for at, edit row in rows {
      row.insert(min(column.after, width), if at == 0 { "" } else { column.cells[at - 1].text })
    }
  }

  lists = row_names.map(name => "Part: {name}\n{right}\n").join("")
  attached = "Content-Disposition: attachment\n{plain(lists)}"
  body = each(
    plain(as_text(rows, each(",", ";", "\t", " | "))),
    html(html_table(joined(rows, ","), :unclosed_paragraphs)),
  )
  (quoted, warnings) =
    outcome(if kind is :order_list { multipart("mixed", [body, attached]) } else { body })

  whole = [0, 1, 2]
    .filter(at => not untitled.any(column => column.after > 0 and column.cells[at].is_value))
    .map(at => row_names[at])
  has_left_value =
    untitled.any(column => column.after == 0 and column.cells.any(cell => cell.is_value))
  expect quoted == whole
  expect warnings == if has_left_value { ["a column with no title wasn't read"] } else { [] }

  // Such a value may be a price break, so it counts in the version that isn't chosen too.
  versions = multipart("alternative", [
    plain(lists),
    html(html_table(joined(rows, ","), :unclosed_paragraphs)),
  ])
  expect outcome(versions).0 == whole
}
