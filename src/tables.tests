import ./samples { bend, titles }

fn read_row(first: Str, line: Str) -> Row? { try header(first)?.row(line) }

test "columns are found by their titles, in any order and layout" {
  (first, line) = each(
    ("Die,Part,Angle (deg),flange_mm,Material thickness [mm],Punch", `V12,"Lid, top",90,25,2,P1`),
    (
      "| **Part** | Angle | Flange | Thickness | Punch | Die |",
      "| Lid, top | 90 | 25 | 2 | P1 | V12 |",
    ),
    (
      "Part name  Angle  Flange length  Thickness  Punch  Die",
      "Lid, top     90°  25 mm   2  P1  V12",
    ),
  )

  row = read_row(first, line) else panic("that's a row")
  expect row.name == "Lid, top" and fields.read_bend(row.values) == bend(90)
}

test "a column in other units isn't taken for millimeters" {
  row = read_row("angle,flange,thickness (in),punch,die", "90,25,2,P1,V12")
    else panic("that's a row")
  expect fields.read_bend(row.values) fails fields.BadBend { reason: "has no thickness" }
}

test "a bend's own line isn't a header" {
  expect header("angle 90, flange 25, thickness 2, punch P1, die V12") is none
}

test "a header may end in quantities" {
  expect header("angle,flange,thickness,punch,die,10,50,100") is not none
}

test "a quotation mark that opens or closes a CSV cell isn't a ditto mark" {
  (first, line, name) = each(
    (titles, `", top",90,25,2,P1,V12`, ", top"),
    ("note,part,angle,flange,thickness,punch,die,qty", `"steel,",Lid,90,25,2,P1,V12`, "Lid"),
  )

  expect read_row(first, line)?.name == name
}

test "a field's name and a whole number are another column for that field" {
  title = each("Flange 2", "flange2", "FLANGE_02_MM", "Flange length 2 [mm]", "*Flange (mm)2*")
  row = read_row("angle,flange,thickness,punch,die,{title}", "90,25,2,P1,V12,12")
    else panic("that's a row")
  expect row.values.last() == (fields.Field.flange, "12")
}

test "a title with any other number or unit isn't read" {
  title = each("Flange 2.5", "Flange 2 (in)", "Flange 2 mm 3", "Flanges 2", "2nd flange")
  expect header("angle,flange,thickness,punch,die,{title}")?.unread_titles() == [:column(title)]
}

test "a quantity's label with anything but a number or a unit isn't read" {
  title = each("Qty: 250", "Qty 2.5", "Qty (kg)", "Qty per set", "Qty 1 2", "Qtys")
  expect header("angle,flange,thickness,punch,die,{title}")?.unread_titles() == [:column(title)]
}

test "numbered columns don't make a line a header, or stop it from being one" {
  expect header("part,angle 1,flange 1,thickness 1,punch,die") is none
  expect header("angle,flange,thickness,angle 2,10,flange 2,50") is not none
}
