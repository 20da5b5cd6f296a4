test "a bend's line may have a bullet and a number, but not a count" {
  values = "angle 90, flange 25, die V12"
  expect values_in("{each("", "- ", "3. ", "Bend:", "bend #2:", "• *Bend 2:*")}{values}") == values
  expect values_in("2 x {values}") == "2 x {values}"
  expect values_in("Bend x2: {values}") == "Bend x2: {values}"
  expect values_in(each("Bend radius: 2", "Angle, flange and die are below")) is none
}

test "a line that could be a bend is told from prose" {
  expect could_be_bend(each("Bends 2-4 the same", "45 angle, 20 flange", "45,20,2,P1,V12"), false)
  expect could_be_bend(each("die V12", "45 20 2"), true)
  expect not could_be_bend(each("Tel 020 7946 0958", "Unit 4, 12 High St, AB1 2CD"), false)
  expect not could_be_bend(each("Qty: 50", "Needed by 12/1/2027", "Thanks, Ann"), true)
}
