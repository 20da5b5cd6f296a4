import ./samples { bend }

const plain = "angle 90, flange 25, thickness 2, punch P1, die V12"

test "a bend's values may have units, longer labels and any order" {
  expect read_labeled(
    each(
      plain,
      "Angle: 90°, Flange length: 25 mm, Material thickness: 2.0mm, Punch: P1, Die: V12.",
      "die=V12; punch = P1; thickness=2; flange=25.00; bend angle=90 deg;",
    )
  ) == bend(90)
  expect read_labeled(plain.replace("90", "87.5").replace("ss 2", "ss .8")) == bend(87.5, 0.8)
}

// Returns why the plain bend can't be read after this edit.
fn refusal(original: Str, edited: Str) -> Text {
  _ = read_labeled(plain.replace(original, edited)) catch e { return e.reason }
  "accepted"
}

test "a value that's missing or repeated isn't guessed" {
  expect refusal(", die V12", each("", ", die", ", die:")) == "has no die"
  expect refusal("angle 90", "angle 90, angle 45") == "has more than one angle"
  expect refusal("V12", "V12, x2") == `has "x2", which isn't one of a bend's five values`
  expect refusal("die V12", "diet V12").starts_with(`has "diet V12"`)
}

test "a number is read exactly or not at all" {
  expect refusal("90", each("-90", "9O", "90 rad", "1e2", "90.0001", "9.0.0", ".", "90/45"))
    == "has an angle that isn't a number of degrees"
  expect refusal("ss 2", each("ss 0", "ss 2 in", `ss 2"`, "ss 16ga", "ss 99999999999999999999"))
    == "has a thickness that isn't a number of millimeters above 0"
  expect refusal("ss 2", "ss 1,5").starts_with(`has "5"`)
}

test "any bend's numbers read back as they were written" (angle: u32, flange: u32, thickness: u32) {
  written = Bend {
    angle: Degrees.units(angle),
    flange: Millimeters.units(Int(flange) + 1),
    thickness: Millimeters.units(Int(thickness) + 1),
    punch: "Gooseneck 88",
    die: "V12",
  }

  sizes = "flange {written.flange}, thickness {written.thickness}"
  expect read_labeled("angle {written.angle}, {sizes}, punch Gooseneck 88, die V12") == written
}
