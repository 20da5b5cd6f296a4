// Tables that give only parts and their quantities.
import server/scenarios
import ./bends { Part }
import ./drawn_lines { Betweens, Opening, gap_text }
import ./expected { heading, light_group }
import ./findings { Findings }
import ./lists
import ./main { expect_quotes, with_tool }
import ./messages { message, with_csv }
import ./outlines { outline_across, quantity_outline }
import ./samples { bend, right }

test "an order list gives the quantities for an attached bend list" with scenarios {
  order = "Part,Material,Qty\nLid,steel,250\nTray,steel,40\nFoot,steel,10\n"
  content = with_csv(
    "Hello,\n\nPart: Clip\nQty: 12\n\n{order}\nThanks,\nAnn\n",
    "tray,90,25,2,P1,V12\nLid,90,25,2,P1,V12\nLid,90,25,2,P1,V12\nClip,90,25,1,P1,V12\n",
  )

  with_tool(() => expect_quotes(message("Order", content), 1, """
    {heading("Order")}{light_group}  Clip    12 pcs x 1 bend x 12 s   144 s
      Lid   250 pcs x 2 bends x 17 s  8500 s
      Tray    40 pcs x 1 bend x 17 s   680 s
    Unreadable parts
      Foot  no bends were found for it
    Warnings
      the column "Material" wasn't read
    Time, without the unreadable parts
      Setup         600 s
      Bending      9324 s
      Total        9924 s
      Rounded up  166 min

    """))
}

test "each row of an order list mentions its part, and gives its quantity" {
  rows = "Part,Qty\n---,---\nLid,250\nPart 2,10/50 pcs\nditto,5\nClip,\nTray,TBC\n\nThanks,\nAnn"
  text = rows.replace(",", each(",", ";", "\t", " | "))
  expect quantity_outline(text) == ["Lid: 250", "Part 2: 10/50", "Part 2: 5", "Clip:", "Tray: ?TBC"]
  expect lists.read(text).parts.all(part => part.is_mention())
  expect quantity_outline("Quantity  Name\n10, 25, 50, 100  Lid") == ["Lid: 10/25/50/100"]
  expect quantity_outline("Part,Qty\n,250\nLid,5") == ["(no name): 250", "Lid: 5"]
}

test "an order list's row needs only its first quantity's cell" {
  expect quantity_outline("Part,Qty 1,Qty 2\nLid,5\nClip") == [
    "Lid: 5",
    `the number in the title "Qty 1" wasn't read`,
    `the number in the title "Qty 2" wasn't read`,
    `"Clip" wasn't read`,
  ]
}

test "an order list's other columns warn, even a bend's fields" {
  expect quantity_outline("Item,Part,Thickness,Qty,Price\n1,A-100,2,250,4.50\n2,B-7,1,40")
    == ["A-100: 250", "B-7: 40"]
      + ["Item", "Thickness", "Price"].map(title => "the column \"{title}\" wasn't read")
}

test "an order list ends at a blank line, or at one that doesn't fit" {
  (end, unread) =
    each(("", "Tray,40"), (",", "Tray,40"), ("Deburr", "Deburr"), ("Foot,1,000", "Foot,1,000"))
  expect quantity_outline("Part,Qty\nLid,250\n{end}\nTray,40")
    == ["Lid: 250", "\"{unread}\" wasn't read"]
  expect quantity_outline("Part,Qty\nLid,250\nPart: Tray,\nQty: 40\n{right}")
    == ["Lid: 250", "Tray: 40"]
  expect quantity_outline("Part: Clip\nPart,Qty\nLid,250\nQty: 40\nTray,5")
    == ["Clip:", "Lid: 250", `"Qty: 40" belongs to no part`, `"Tray,5" wasn't read`]
}

test "a heading isn't an order list's header, though it has the same labels" {
  expect lists.read("Part:  Lid  Qty:  5\n{right}")
    == Findings { parts: [Part { name: "Lid", bends: [bend(90)], quantities: [:breaks([5])] }] }

  expect quantity_outline("Part:  Qty:\nLid  5") == ["Lid: 5"]
}

test "an order list spoils no bend list above or below it" (opening: Opening, between: Betweens) {
  order = "Item,Part,Steel,Thickness,Qty\n1,A-100,S275,2,250\n"
  list = "{opening.start}{opening.bend}\n"
  text = each("{list}{gap_text(between)}{order}", "{order}{gap_text(between)}{list}")
  expect outline_across(text).sorted() == ["A-100: 0", "Lid: 1"]
}

test "the titles Part and Qty100 are taken for a heading, if only a tab or spaces part them" {
  expect quantity_outline("Part{each("\t", "  ")}Qty100") == ["Qty100:"]
}
