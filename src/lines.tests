test "a heading gives its part's name" {
  expect heading(each("Part: Lid", "PART:Lid", "- Part name: Lid", "*Part:* Lid", "2) Part #: Lid"))
    == Heading { name: "Lid" }
  expect heading(each("Part B", "Part B:")) == Heading { name: "B" }
  expect heading("Part 12: Lid") == Heading { name: "12: Lid" }
  expect heading("Part:") == Heading { name: "" }
  expect heading(each("Parts: 3", "Part of order 5 is urgent", "Part list:", "Part", "Pärt: x"))
    is none
}

test "a bend's line may have a bullet and a number, but not a count" {
  values = "angle 90, flange 25, die V12"
  expect bend_values("{each("", "- ", "3. ", "Bend:", "bend #2:", "• *Bend 2:*")}{values}")
    == values
  expect bend_values("2 x {values}") == "2 x {values}"
  expect bend_values("Bend x2: {values}") == "Bend x2: {values}"
  expect bend_values(each("Bend radius: 2", "Angle, flange and die are below")) is none
}

test "a line that could be a bend is told from prose" {
  expect could_be_bend(each("Bends 2-4 the same", "45 angle, 20 flange", "45,20,2,P1,V12"), false)
  expect could_be_bend(each("die V12", "45 20 2"), true)
  expect not could_be_bend(each("Tel 020 7946 0958", "Unit 4, 12 High St, AB1 2CD"), false)
  expect not could_be_bend(each("Qty: 50", "Needed by 12/1/2027", "Thanks, Ann"), true)
}

table Joint    | text: Str {
  nothing      | ""
  space        | " "
  times        | "*"
  spaced_times | " * "
  dash         | "-"
  comma        | ", "
  colon        | ": "
}

type Length = Int where 1 <= it <= 999

test "a heading gives the name as it was written, in bold or not" (sizes: List<(Joint, Length)>) {
  name = "M6" + sizes.map(((joint, size)) => "{joint.text}{size}mm").join("")
  line = each("Part: {name}", "*Part:* {name}", "Part: *{name}*", "**Part: {name}**")
  expect heading(line) == Heading { name }
}

test "only a label after the name, and before a colon or a number, ends the name" {
  name = each("Qty 5", "Qty plate", "Lid, quantity unknown", "Lid qty", "Antiqty 5", "Lid qtys 5")
  expect heading("Part: {name}") == Heading { name }
  expect heading(each("Part #,Qty 1", "Part #\tQty:\tRev")) is none
  expect heading("Part:,,Qty:,5") == Heading { name: "", quantity: "5" }
  expect heading(each("Part: A-, Qty: (5)", "Part: A-: qty 5", "Part: A- / Qty 5"))
    == Heading { name: "A-", quantity: "5" }
}

test "a heading's four cells may have one empty one, above a bend's five" {
  expect heading("Part:,Lid,{each("Qty:", "Qty")},250,") == Heading { name: "Lid", quantity: "250" }
}

test "all the rest of a heading is its quantity" {
  rest = each("5, Qty: 6", "5) zinc", "10, 25,")
  expect heading("Part: Lid (Qty: {rest}") == Heading { name: "Lid", quantity: rest }
}

test "a quantity's line has its label, and then a colon or a number" {
  expect quantity(each("Qty: 250", "QUANTITY 250", "quantities:250", "Qty250", "Qty : 250"))
    == "250"
  expect quantity(each("- Qty: 250", "*Qty:* *250*", "Qty:,250,,,", "Qty\t250", "| Qty | 250 |"))
    == "250"
  expect quantity("Qty: TBC") == "TBC" and quantity("Qty:") == ""
  expect quantity("Qty: 10, 25,") == "10, 25," and quantity("Qty: 2*50") == "2*50"
  expect quantity(each("Qty", "Quantity is 250", "Qtys: 250", "The qty: 250", "Qty = 250")) is none
}
