import server/scenarios
import ./expected { heading, light_group, many_lids, times_of }
import ./lists
import ./mail
import ./main { expect_quotes, with_tool }
import ./messages { Form, csv, html, html_table, message, plain }
import ./outlines { outline }
import ./samples { clip_list, list_of, right, right_cells, sharp_cells, titles }

test "a heading gives its part's name" {
  expect read(each("Part: Lid", "PART:Lid", "- Part name: Lid", "*Part:* Lid", "2) Part #: Lid"))
    == Heading { name: "Lid" }
  expect read(each("Part B", "Part B:")) == Heading { name: "B" }
  expect read("Part 12: Lid") == Heading { name: "12: Lid" }
  expect read("Part:") == Heading { name: "" }
  expect read(each("Parts: 3", "Part of order 5 is urgent", "Part list:", "Part", "Pärt: x"))
    is none
}

table Joint    | text: Str {
  nothing      | ""
  space        | " "
  times        | "*"
  spaced_times | " * "
  dash         | "-"
  comma        | ", "
  colon        | ": "
}

type Length = Int where 1 <= it <= 999

test "a heading gives the name as it was written, in bold or not" (sizes: List<(Joint, Length)>) {
  name = "M6" + sizes.map(((joint, size)) => "{joint.text}{size}mm").join("")
  line = each("Part: {name}", "*Part:* {name}", "Part: *{name}*", "**Part: {name}**")
  expect read(line) == Heading { name }
}

test "only a label after the name, and before a colon or a number, ends the name" {
  name = each("Qty 5", "Qty plate", "Lid, quantity unknown", "Lid qty", "Antiqty 5", "Lid qtys 5")
  expect read("Part: {name}") == Heading { name }
  expect read(each("Part #,Qty 1", "Part #\tQty:\tRev")) is none
  expect read("Part:,,Qty:,5") == Heading { name: "", quantity: "5" }
  expect read(each("Part: A-, Qty: (5)", "Part: A-: qty 5", "Part: A- / Qty 5"))
    == Heading { name: "A-", quantity: "5" }
}

test "a heading's four cells may have one empty one, above a bend's five" {
  expect read("Part:,Lid,{each("Qty:", "Qty")},250,") == Heading { name: "Lid", quantity: "250" }
}

test "all the rest of a heading is its quantity" {
  rest = each("5, Qty: 6", "5) zinc", "10, 25,")
  expect read("Part: Lid (Qty: {rest}") == Heading { name: "Lid", quantity: rest }
}

test "a heading may have numbers in its name" {
  name = each("Bracket 100 50 2 S275", "4711, rev 2, lot 50, 2 mm", "12 34 56 78 90 12")
  expect outline(lists.read("Part: Lid\n{right}\nPart: {name}\n{right}").parts)
    == ["Lid: 1", "{name}: 1"]
}

test "bends under a heading with no name are unreadable" {
  expect outline(lists.read("Part:\nLid\n{right}").parts)
    == [`(no name): a heading gives no part's name`]
}

test "a spreadsheet's headings are read without the empty cells beside them" {
  list = "angle,flange,thickness,punch,die\n{right_cells}\n,,,,\n"
  expect outline(lists.read("Part: Lid,,,,\n{list}Part: Tray,,,,\n{list}").parts)
    == ["Lid: 1", "Tray: 1"]
}

table SheetRow | cells: List<Text> {
  lid          | ["Part: Lid"]
  tray         | ["Part:", "Tray"]
  numbered     | ["Part 2"]
  header       | ["angle", "flange", "thickness", "punch", "die"]
  bend         | ["90", "25", "2", "P1", "V12"]
}

test "a sheet reads as it does when it's typed, with no empty cells" (rows: List<SheetRow>) {
  separator = each(",", ";", "\t", " | ")
  typed = rows.map(row => row.cells.join(if row is :tray { " " } else { separator }))
  padded = rows.map(row => row.cells.join(separator) + separator.repeat(5 - row.cells.size))
  expect lists.read(padded.join("\n")) == lists.read(typed.join("\n"))
}

test "a padded heading may follow a table with names" {
  text = "{titles}\nLid,{right_cells}\n{each("", "\n")}Part: Tray,,,,,\n,{sharp_cells}"
  expect outline(lists.read(text.replace(",", each(",", "\t"))).parts) == ["Lid: 1", "Tray: 1"]
}

test "a heading may give its part's quantity" with scenarios {
  headings = "Part: Lid, Qty: 250\n{right}\n\n{clip_list.replace("Clip", "Clip (qty 40)")}\n"
    + "Part: Qty plate  Quantity: 10/50 pcs\n{right}\n"
  sheet = csv("Angle,Flange,Thickness,Punch,Die\n90,25,2,P1,V12\n", "Part:,Lid,Qty:,250")
  cells = html("{html_table(["Part: Lid,Qty: 250"])}{right}\n")
  mailbox = message("Lines", plain(headings)) + message("Sheet", sheet) + message("Cells", cells)
  lids = "{light_group}{many_lids}Time\n{times_of(600, 4250)}"
  with_tool(() => expect_quotes(mailbox, 0, """
    {heading("Lines")}{light_group}  Lid          250 pcs x 1 bend x 17 s  4250 s  4250 s
      Clip          40 pcs x 1 bend x 12 s   480 s   480 s
      Qty plate  10/50 pcs x 1 bend x 17 s   170 s   850 s
    Time
      Setup        600 s    600 s
      Bending     4900 s   5580 s
      Total       5500 s   6180 s
      Rounded up  92 min  103 min

    {heading("Sheet", 2)}{lids}
    {heading("Cells", 3)}{lids}
    """))
}

// The ways to write a heading, and what may come between that and its quantity.
table HeadingForm | text: Str {
  labeled         | "Part: Lid"
  in_cells        | "Part:\tLid"
  in_bold         | "- *Part No:* *100*"
  numbered        | "Part 2"
  with_label      | "Part: Qty 5 plate, antiqty 2"
  with_fields     | "Part: Angle flange die holder"
  with_sizes      | "Part: Bracket (left) 100 50 2 S275"
}

table QuantityJoint | before: Str | after: Str {
  space             | " "         | ""
  comma             | ", "        | ""
  cells             | ";;"        | ";;"
  tab               | "\t"        | ""
  bar               | " | "       | " |"
  dash              | " - "       | ""
  brackets          | " ("        | ")"
  both              | ",("        | "),"
  bold              | " *"        | "*"
}

table Label | text: Str {
  short     | "Qty: "
  bare      | "qty "
  joined    | "QUANTITY"
  in_cells  | "Quantities:,"
}

test "a quantity reads the same beside its heading as on the line below" (
  heading: HeadingForm,
  joint: QuantityJoint,
  label: Label,
  breaks: quantities.Breaks,
) {
  line = label.text + breaks.map(pieces => "{pieces}").join(each("/", ", ")) + each("", " pcs", "?")

  // With one that can't be read, such a line may be a bend.
  if line.ends_with("?") and (heading is :with_fields | :with_sizes or breaks.size > 2) { return }

  text = list_of("Clip") + list_of("@").trim_prefix("Part: ")
  form = each(Form.all)
  below = mail.read(form.body(text.replace("@", "{heading.text}\n{line}")))
  expect below.parts.map(part => Int(part.quantities.size)) == [0, 1]
  expect mail.read(form.body(text.replace("@", heading.text + joint.before + line + joint.after)))
    == below
}
