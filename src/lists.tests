import ./drawn_lines { ListLine }
import ./findings { Warning }
import ./outlines { outline }
import ./samples { bend, right, sharp }

test "lists are found among prose, however their lines are spaced and ended" {
  text = "Hello,\nplease quote 2 parts.\n\nPart: Lid\n---\n{right}\n  {sharp}\nPart:\u{a0}Tray\n"
    + "{right}\n\nThanks,\nAnn\n-- \nTel 020 7946 0958\n"
  expect read(text.replace("\n", each("\n", "\r\n", "\r", "\n\n"))) == Findings {
    parts: [
      Part { name: "Lid", bends: [bend(90), bend(45)] },
      Part { name: "Tray", bends: [bend(90)] },
    ],
  }
}

test "a bend that can't be read spoils its own part and no other" {
  expect outline(read("Part: Lid\n{right}\nBend: angle 90\n{right}\nPart: Tray\n{right}").parts)
    == [`Lid: "Bend: angle 90" has no flange`, "Tray: 1"]
  expect outline(read("Part: Lid\n{right}\n{each("", "\n", "\nAlso:\n")}45, 20, 2, P1, V12").parts)
    == [`Lid: "45, 20, 2, P1, V12" may be a bend, but can't be read as one`]
  expect outline(read("Part: Lid\n{right}\n> {sharp}").parts)
    == ["Lid: \"> {sharp}\" is quoted text"]
}

test "a bend isn't given to a part that may not be its own" {
  expect outline(read(right).parts) == ["(no name): \"{right}\" has no part's name before it"]
  expect outline(read("Part: Lid\n{right}\n\nAnd the tray:\n{sharp}").parts)
    == ["Lid: \"{sharp}\" follows other text, so it may belong to another part"]
}

test "a note beside a part is passed on as a warning" {
  expect read("Part: Lid\nSteel\nRev: 50\n{right}\nDeburr\nPart: Tray\n{right}\n\nRev: 3\n\nAnn")
    == Findings {
      parts: [Part { name: "Lid", bends: [bend(90)] }, Part { name: "Tray", bends: [bend(90)] }],
      warnings: ["Steel", "Rev: 50", "Deburr", "Rev: 3"].map(
        note => Warning.message("\"{note}\" wasn't read")
      ),
    }
}

test "a reply's quotation of an earlier list isn't read again" {
  expect read("Part: Tray\n{right}\n\n> Part: Lid\n> {right}\n>\n> > {sharp}") == Findings {
    parts: [Part { name: "Tray", bends: [bend(90)] }],
    warnings: [:message("a bend list in quoted text (>) wasn't read")],
  }
}

// Changes or removes one character of a list's bends, including their line breaks.
test "no single slip makes a bend vanish from a part that's quoted" {
  bends = "{right}\n{sharp}"
  at = each(0..bends.size)
  slip = each("", "x", "7", ",", ":", " ", "\n", ">")
  [part] = read("Part: Lid\n{bends[..at]}{slip}{bends[at + 1..]}").parts else panic("one part")
  expect part.flaw is not none or part.bends.size == 2
}

test "a part that may be quoted has a name that the customer gave" (drawn: List<ListLine>) {
  parts = read(drawn.map(line => line.text).join("\n")).parts
  expect parts.all(part => part.flaw is not none or part.name == "Lid")
}
