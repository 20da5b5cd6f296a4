import server/scenarios
import ./bends { Part }
import ./expected { disagreement, heading, light_group, times_of }
import ./mail
import ./main { expect_quotes, with_tool }
import ./messages {
  Form, above_earlier, csv, html, html_table, message, multipart, plain, two_versions, with_csv,
}
import ./outlines { flaws_in }
import ./samples { list_of, part_named, right, titles }

test "a heading and a cell with the same text are one part" with scenarios {
  twice = with_csv("Part 1\nQty: 250\n{right}\n", "Part 1,90,25,2,P1,V12,250\n", "{titles},Qty")
  order = plain("Part 1\n{right}\n\nPart,Qty\nPart 1,250\n")
  spaces = multipart("mixed", [
    html(html_table([titles, "Lid&nbsp; left,90,25,2,P1,V12"])),
    csv("Lid  left,90,25,2,P1,V12\n"),
  ])

  mailbox = message("Twice", twice) + message("Order", order) + message("Spaces", spaces)
  group = "{light_group}  1  250 pcs x 1 bend x 17 s  4250 s\n"
  with_tool(() => expect_quotes(mailbox, 1, """
    {heading("Twice")}{group}Warnings
      "1" is listed 2 times, and counted once
    Time
    {times_of(600, 4250)}
    {heading("Order", 2)}{group}Time
    {times_of(600, 4250)}
    {heading("Spaces", 3)}{light_group}  Lid left  1 bend x 17 s  17 s
    Warnings
      "Lid left" is listed 2 times, and counted once
    Time
    {times_of(600, 17)}
    """))
}

// What a customer may write for a part. Some of it is a heading by itself.
table Naming  | is_heading: Bool | text: Str {
  word        | false            | "Lid"
  words       | false            | "Lid left hand"
  number      | true             | "Part 1"
  letter      | true             | "PART B:"
  numbered    | true             | "Part 12: Lid"
  labeled     | true             | "Part: Lid left"
  long_label  | true             | "Part No: 100"
  listed      | true             | "1. Part 7"
  bold        | true             | "*Part 1*"
  starred     | false            | "Lid*"
  in_marks    | false            | `"Lid"`
  padded      | false            | "Lid|"
  counted     | false            | "Lid (qty 5)"
  with_number | true             | "Part 1 qty 5"
}

table Spacing | text: Str {
  one         | " "
  two         | "  "
  no_break    | "\u{a0} \u{a0}"
}

// How a cell may be sent. "@" stands for its text.
table CellForm | is_html: Bool | lists: Int | text: Str {
  bend_row     | false         | 2          | "{titles},qty\n@,90,25,2,P1,V12,5"
  name_second  | false         | 2          | "qty;part;angle;flange;thickness;punch;die\n5;@;90;25;2;P1;V12"
  order_row    | false         | 1          | "Part,Qty\n@,5"
  html_row     | true          | 1          | "<table><tr><td>Part<td>Qty<tr><td>@<td>5</table>"
}

test "a heading and a cell with the same text are charged as one part" (
  naming: Naming,
  in_heading: Spacing,
  in_cell: Spacing,
  cell_form: CellForm,
) {
  start = if naming.is_heading { each("", "Part: ") } else { "Part: " }
  list = list_of("@").replace("Part: @", start + naming.text.replace(" ", in_heading.text))
  body = each(Form.as_plain, :as_divs).body(list)
  text = cell_form.text.replace("@", naming.text.replace(" ", in_cell.text))
  sheet =
    "Content-Disposition: attachment\n{if cell_form.is_html { html(text) } else { plain(text) }}"

  [alone] = mail.read(body).parts else panic("a heading names one part")
  request = mail.read(multipart("mixed", [body, sheet]))
  expect request.parts == [Part { ..alone, quantities: [:breaks([5])] }]
  expect request.warnings.size == cell_form.lists - 1
}

test "a body's versions are matched by the same names, in earlier mail too" {
  (heading, cell) = each(("Part 1", "Part 1"), ("Part: Lid   left", "Lid left"))
  list = list_of("@").replace("Part: @", heading)
  rows = "{titles}\n{cell},90,25,2,P1,V12"
  expect flaws_in(two_versions(list, rows.replace("90", "45"))) == [disagreement]
  expect flaws_in(two_versions(list, rows.replace("90", "<s>90</s>"))).map(flaw => flaw == "")
    == [false]

  reply = two_versions(above_earlier(list_of("Tray"), list), list_of("Tray") + rows)
  expect mail.read("Subject: Re: a\n{reply}").parts == [part_named("Tray")]
}

test "cells that differ in more than that are different parts" {
  names = [
    "Lid", "Lid 1", "Lid1", "Part Lid", "Part 1", "Part 1 2", "Part 12", "Tray (qty 5)",
    "Tray (qty 6)",
  ]
  rows = names.map(name => "{name},90,25,2,P1,V12\n").join("")
  expect mail.read(plain("{titles}\n{rows}")).parts == names.map(name => part_named(name))
}

test "names that differ in where their asterisk is are two parts" {
  names = ["Plate 10*120", "Plate 101*20"]
  expect mail.read(plain(names.map(name => list_of(name)).join(""))).parts
    == names.map(name => part_named(name))
}
