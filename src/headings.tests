test "a heading gives its part's name" {
  expect read(each("Part: Lid", "PART:Lid", "- Part name: Lid", "*Part:* Lid", "2) Part #: Lid"))
    == Heading { name: "Lid" }
  expect read(each("Part B", "Part B:")) == Heading { name: "B" }
  expect read("Part 12: Lid") == Heading { name: "12: Lid" }
  expect read("Part:") == Heading { name: "" }
  expect read(each("Parts: 3", "Part of order 5 is urgent", "Part list:", "Part", "Pärt: x"))
    is none
}

table Joint    | text: Str {
  nothing      | ""
  space        | " "
  times        | "*"
  spaced_times | " * "
  dash         | "-"
  comma        | ", "
  colon        | ": "
}

type Length = Int where 1 <= it <= 999

test "a heading gives the name as it was written, in bold or not" (sizes: List<(Joint, Length)>) {
  name = "M6" + sizes.map(((joint, size)) => "{joint.text}{size}mm").join("")
  line = each("Part: {name}", "*Part:* {name}", "Part: *{name}*", "**Part: {name}**")
  expect read(line) == Heading { name }
}

test "only a label after the name, and before a colon or a number, ends the name" {
  name = each("Qty 5", "Qty plate", "Lid, quantity unknown", "Lid qty", "Antiqty 5", "Lid qtys 5")
  expect read("Part: {name}") == Heading { name }
  expect read(each("Part #,Qty 1", "Part #\tQty:\tRev")) is none
  expect read("Part:,,Qty:,5") == Heading { name: "", quantity: "5" }
  expect read(each("Part: A-, Qty: (5)", "Part: A-: qty 5", "Part: A- / Qty 5"))
    == Heading { name: "A-", quantity: "5" }
}

test "a heading's four cells may have one empty one, above a bend's five" {
  expect read("Part:,Lid,{each("Qty:", "Qty")},250,") == Heading { name: "Lid", quantity: "250" }
}

test "all the rest of a heading is its quantity" {
  rest = each("5, Qty: 6", "5) zinc", "10, 25,")
  expect read("Part: Lid (Qty: {rest}") == Heading { name: "Lid", quantity: rest }
}
