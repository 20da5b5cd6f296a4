import ./samples { bend }

const right = "Bend: angle 90, flange 25, thickness 2, punch P1, die V12"
const sharp = "Bend: angle 45, flange 25, thickness 2, punch P1, die V12"

// Returns each part's name, with its number of bends or else its flaw.
fn outline(text: Str) -> List<Text> {
  read(text).parts.map(part => "{part.name}: {part.flaw else "{part.bends.size}"}")
}

test "lists are found among prose, however their lines are spaced and ended" {
  text = "Hello,\nplease quote 2 parts.\n\nPart: Lid\n---\n{right}\n  {sharp}\nPart:\u{a0}Tray\n"
    + "{right}\n\nThanks,\nAnn\n-- \nTel 020 7946 0958\n"
  expect read(text.replace("\n", each("\n", "\r\n", "\r", "\n\n"))) == Findings {
    parts: [
      Part { name: "Lid", bends: [bend(90), bend(45)] },
      Part { name: "Tray", bends: [bend(90)] },
    ],
  }
}

test "a bend that can't be read spoils its own part and no other" {
  expect outline("Part: Lid\n{right}\nBend: angle 90\n{right}\nPart: Tray\n{right}")
    == [`Lid: "Bend: angle 90" has no flange`, "Tray: 1"]
  expect outline("Part: Lid\n{right}\n{each("", "\n", "\nAlso:\n")}45, 20, 2, P1, V12")
    == [`Lid: "45, 20, 2, P1, V12" may be a bend, but can't be read as one`]
  expect outline("Part: Lid\n{right}\n> {sharp}") == ["Lid: \"> {sharp}\" is quoted text"]
}

test "a bend isn't given to a part that may not be its own" {
  expect outline(right) == ["(no name): \"{right}\" has no \"Part:\" line before it"]
  expect outline("Part: Lid\n{right}\n\nAnd the tray:\n{sharp}")
    == ["Lid: \"{sharp}\" follows other text, so it may belong to another part"]
}

test "a note beside a part is passed on as a warning" {
  expect read("Part: Lid\nSteel\nQty: 50\n{right}\nDeburr\nPart: Tray\n{right}\n\nQty: 3\n\nAnn")
    == Findings {
      parts: [Part { name: "Lid", bends: [bend(90)] }, Part { name: "Tray", bends: [bend(90)] }],
      warnings: ["Steel", "Qty: 50", "Deburr", "Qty: 3"].map(note => "\"{note}\" wasn't read"),
    }
}

test "a reply's quotation of an earlier list isn't read again" {
  expect read("Part: Tray\n{right}\n\n> Part: Lid\n> {right}\n>\n> > {sharp}") == Findings {
    parts: [Part { name: "Tray", bends: [bend(90)] }],
    warnings: ["a bend list in quoted text (>) wasn't read"],
  }
}

// Changes or removes one character of a list's bends, including their line breaks.
test "no single slip makes a bend vanish from a part that's quoted" {
  bends = "{right}\n{sharp}"
  at = each(0..bends.size)
  slip = each("", "x", "7", ",", ":", " ", "\n", ">")
  [part] = read("Part: Lid\n{bends[..at]}{slip}{bends[at + 1..]}").parts else panic("one part")
  expect part.flaw is not none or part.bends.size == 2
}
