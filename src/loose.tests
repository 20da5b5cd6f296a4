fn last_could_end_bend(text: Str) -> Bool {
  var loose_lines = LooseLines(), could = false
  for line in text.lines() { could = loose_lines.add(line) }
  could
}

test "bare values are known by their shape" {
  expect has_bend(each("135 1200 .8 P1 V12", "45 25 2 P1", "25 2 P1 V12", "45 25 x P1 V12"))
  expect not has_bend(each("2 P1 V12", "45 25 2", "45 25 2 88 12 7", "020 7946 0958 x12"))
}

test "a bend's pieces have to be close together" {
  expect last_could_end_bend(each("45 25\n2 P1", "angle 45\n1\n2\nflange 25\ndie V12"))
  expect not last_could_end_bend(each("45 25\nor\n2 P1", "angle 45\n1\n2\n3\nflange 25\ndie V12"))
}

test "a label on a line of its own doesn't part a bend's values" {
  expect last_could_end_bend("Angle:\n45\nFlange (mm)\n25\nThickness\n2\nPunch\nP1")
}
