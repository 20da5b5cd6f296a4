import server/scenarios
import ./bends { Part }
import ./drawn_lines { Betweens, ListLine, gap_text }
import ./expected { heading, light_group, times_of }
import ./findings { Findings }
import ./lists
import ./main { expect_quotes, with_tool }
import ./messages { message, plain }
import ./outlines { outline, quantity_outline }
import ./samples { bend, lid_list, right, right_cells, sharp, titles }

test "a quantity's line has its label, and then a colon or a number" {
  expect written_in(each("Qty: 250", "QUANTITY 250", "quantities:250", "Qty250", "Qty : 250"))
    == "250"
  expect written_in(each("- Qty: 250", "*Qty:* *250*", "Qty:,250,,,", "Qty\t250", "| Qty | 250 |"))
    == "250"
  expect written_in("Qty: TBC") == "TBC" and written_in("Qty:") == ""
  expect written_in("Qty: 10, 25,") == "10, 25," and written_in("Qty: 2*50") == "2*50"
  expect written_in(each("Qty", "Quantity is 250", "Qtys: 250", "The qty: 250", "Qty = 250"))
    is none
}

test "a quantity belongs to the heading above, before its first bend or just after a bend" {
  text = each(
    "Part: Lid\n@\n{right}",
    "Part: Lid\n{right}\n@\n{sharp}",
    "Part: Lid\n{right}\n\n,,,,\n@",
    "Part: Lid\nangle,flange,thickness,punch,die\n{right_cells}\n@",
    "Part: Lid\nBend: angle 90\n@",
    "Part: Lid\n{right.replace(" die", "\ndie")}\n\n@",
    "Part: Lid\n@",
  )

  (written, shown) = each(("10, 25, 50, 100, 250", "10/25/50/100/250"), ("TBC", "?TBC"))
  expect quantity_outline(text.replace("@", "Qty: {written}") + "\nPart: Tray\n{right}")
    == ["Lid: {shown}", "Tray:"]
  expect quantity_outline("Part: Lid\nSteel\nQty: 5\n{right}\nQty: 6\nQty: 7")
    == ["Lid: 5 6 7", `"Steel" wasn't read`]
}

test "anywhere else, a quantity only warns" {
  above = each(
    "",
    right,
    "Part: Lid\n{right}\n\n{each("Please deburr.", "-----", "-- ", ">", titles.trim_prefix("part,"))}",
    "Part: Lid\nBend: angle 90,\ndie V12\n> Any news?",
    "Part: Lid\n{titles}\nLid,{right_cells}",
  )

  line = "Quantities: 10, 25, 50, 100, 250, 500"
  expect lists.read("{above}\n{line}") == Findings {
    parts: lists.read(above).parts,
    warnings: [:message("\"{line}\" belongs to no part")],
  }
}

test "a quantity that can't be read, and belongs to no part, may be a note or a bend" {
  expect lists.read("{titles}\nLid,{right_cells}\nQty: TBC").warning_texts()
    == [`"Qty: TBC" wasn't read`]
  expect outline(lists.read("Part: Lid\n{right}\nDeburr\nQty 2: 45 25 2 P1 V12").parts)
    == [`Lid: "Qty 2: 45 25 2 P1 V12" may be a bend, but can't be read as one`]
}

test "a quoted quantity gives none, and isn't a bend" {
  expect lists.read("Part: Lid\n{right}\n> Qty: 10, 25, 50, 100")
    == Findings { parts: [Part { name: "Lid", bends: [bend(90)] }] }
}

test "a quantity is given once or warned of, and changes nothing else" (
  above: List<ListLine>,
  between: Betweens,
  below: List<ListLine>,
) {
  start = above.map(line => "{line.text}\n").join("") + gap_text(between)
  end = below.map(line => "{line.text}\n").join("")
  var found = lists.read("{start}Qty: 1, 2, 3, 4, 5\n{end}")
  (given, warning) = (quantities.read("1/2/3/4/5"), `"Qty: 1, 2, 3, 4, 5" belongs to no part`)
  expect found.parts.count(part => part.quantities.has(given))
      + found.warnings.count(other => other.text() == warning)
    == 1

  for edit part in found.parts { part.quantities.retain(other => other != given) }
  found.warnings.retain(other => other.text() != warning)

  // It doesn't fit an order list, and so ends one.
  expect found == lists.read(start + (if between.has(:order_list) { "\n" } else { "" }) + end)
}

test "a quantity below a table with names, or below a note, only warns" with scenarios {
  rows = "{titles}\nLid,90,25,2,P1,V12\nTray,90,25,2,P1,V12\n"
  mailbox = message("Below a table", plain("{rows}\nQty: 10, 25, 50, 100\n"))
    + message("Below a note", plain("{lid_list}\nPlease deburr.\nQty: 250\n"))

  with_tool(() => expect_quotes(mailbox, 1, """
    {heading("Below a table")}{light_group}  Lid   1 bend x 17 s  17 s
      Tray  1 bend x 17 s  17 s
    Warnings
      "Qty: 10, 25, 50, 100" belongs to no part
    Time
    {times_of(600, 34)}
    {heading("Below a note", 2)}{light_group}  Lid  1 bend x 17 s  17 s
    Warnings
      "Qty: 250" belongs to no part
    Time
    {times_of(600, 17)}
    """))
}
