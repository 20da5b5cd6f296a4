import ./bends { Part }
import ./drawn_lines { Betweens, Opening, gap_text }
import ./fields
import ./findings { Findings }
import ./lists
import ./outlines { is_quoted_short, outline }
import ./samples { bend, right, right_cells, sharp, sharp_cells, sharp_values, titles }

test "bare values after a blank line spoil the part above" {
  expect outline(lists.read("Part: Lid\n\n{right}\n\n45 20 2 P1 V12").parts)
    == [`Lid: "45 20 2 P1 V12" may be a bend, but can't be read as one`]
}

test "bare values after a note spoil their part, or give a warning if they're quoted" {
  flaw = `"45 25 2 P1 V12" may be a bend, but can't be read as one`
  expect outline(lists.read("Part: Lid\n{right}\nDeburr\n45 25 2 P1 V12").parts) == ["Lid: {flaw}"]
  expect lists.read("Part: Lid\n{right}\nBo wrote:\n> 45 25 2 P1 V12")
    .warning_texts()
    .has("a bend list in quoted text (>) wasn't read")
}

test "bare values in an unusual order spoil their part, even after a note" {
  expect outline(lists.read("Part: Lid\n{right}\nDeburr\nV12 P1 2 25 45").parts)
    == [`Lid: "V12 P1 2 25 45" may be a bend, but can't be read as one`]
}

test "a note that may be a bend, between a heading and its bends, spoils the part" {
  expect outline(
    lists.read("Part: Lid\nSteel\n{each("45 25 P1 V12", "V12 P1 2 25 45")}\n{right}").parts
  ) == ["Lid: \"{right}\" follows a note that may be a bend"]
}

test "five values in a note spoil only the bends that follow under the same heading" {
  note = "Part: Lid\nSteel\n2 25 45 88 12 7\n"
  expect outline(lists.read(note + right).parts)
    == ["Lid: \"{right}\" follows a note that may be a bend"]
  expect outline(lists.read("{note}Part: Tray\n{right}").parts) == ["Lid: 0", "Tray: 1"]
}

test "a signature below a list spoils nothing" {
  signature = each(
    "Tel 020 7946 0958 Fax 020 7946 0959",
    "Unit 4, 12 High St, AB1 2CD\nTel +44 (0)20 7946 0958\nVAT GB123456789\nann2@example.com",
    "1200 W 35th St\nSuite B2\nChicago IL 60609\n1 312 555 0199 x12\nISO 9001:2015",
    "01 23 45 67 89\n+33 1 23 45 67 89",
    "On Tue, 5 Jan 2027 at 09:12, Bo wrote:",
    "Batches: 10, 50, 100\nBlank 200 x 100 x 2 S275",
  )
  opening = each(Opening.all)
  expect lists.read("{opening.start}{opening.bend}\n\nThanks,\nAnn\n{signature}")
    == Findings { parts: [Part { name: "Lid", bends: [bend(90)] }] }
}

// The ways to write a bend. Not all of them can be read, and some only under a table's header.
table Wording          | text: Str {
  labeled              | sharp
  unmarked             | "angle 45, flange 25, thickness 2, punch P1, die V12"
  incomplete           | "Bend: angle 45"
  cells                | sharp_cells
  named_cells          | "Lid,{sharp_cells}"
  missing_cell         | "Lid,45,25,P1,V12"
  spaced               | "45 25 2 P1 V12"
  spaced_with_name     | "Lid 45 25 2 P1 V12"
  spaced_with_units    | "45 deg 25 mm 0.8 mm P1 V12"
  spaced_in_gauge      | "45 25 14 ga P1 V12"
  spaced_with_gap      | "45 25 P1 V12"
  slashed              | "45°/25/2/P1/V12"
  named_punch          | "45 25 2 Gooseneck V12"
  numbered_tools       | "45 25 2 88 12"
  wrapped_row          | "Lid,45,25\n2,P1,V12"
  cell_per_line        | "Lid\n45\n25\n2\nP1\nV12"
  spaced_cell_per_line | "Lid\n\n45\n\n25\n\n2\n\nP1\n\nV12"
  value_per_line       | "Angle: 45\nFlange: 25\nThickness: 2\nPunch: P1\nDie: V12"
}

test "whatever comes between a part's bends, it isn't quoted on only some of them" (
  above: Betweens,
  between: Betweens,
  below: Betweens,
  opening: Opening,
  wording: Wording,
) {
  (first, second) = each((opening.bend, wording.text), (wording.text, opening.bend))
  bends = "{first}\n{gap_text(between)}{second}\n"
  expect not is_quoted_short("{opening.start}{gap_text(above)}{bends}{gap_text(below)}", 2)
}

// After a note, a bend that begins with ">" is taken for a reply's quotation, and gives a warning.
test "no single slip makes a bend vanish after a blank line or a note" {
  (start, first, second) = each(
    ("Part: Lid\n", right, sharp),
    ("{titles}\n", "Lid,{right_cells}", "Lid,{sharp_cells}"),
    ("{titles}\n".replace(",", "  "), "Lid  90  25  2  P1  V12", "Lid  45  25  2  P1  V12"),
  )

  gap = each("\n", "Deburr\n", "\nRev: 50\n\n", "\nQty: 50\n\n")
  for at in 0..second.size {
    // A misspelled name is another part's.
    if second.starts_with("Lid") and at <= "Lid".size { continue }
    for slip in ["", "x", "7", ",", ":", "\"", " ", "\n", ">"] {
      text = "{start}{first}\n{gap}{second[..at]}{slip}{second[at + 1..]}"
      if slip == ">" and at == 0 and gap != "\n" and not gap.contains("Qty") {
        expect lists.read(text).warning_texts().has("a bend list in quoted text (>) wasn't read")
      } else {
        expect not is_quoted_short(text, 2)
      }
    }
  }
}

type Rank = Int where 0 <= it <= 4

// A bend's five values, in the order of their ranks.
data Scribble { ranks: [Rank; 5], has_labels: Bool }

fn Scribble.text(self, separator: Str) -> Text {
  fields.Field.all
    .sorted_by(field => @ranks[Int(field)])
    .map(
      field => (if @has_labels { field.name + separator } else { "" }) + sharp_values[Int(field)]
    )
    .join(separator)
}

test "however a bend's five values are set down, its part isn't quoted without it" (
  opening: Opening,
  between: Betweens,
  scribble: Scribble,
) {
  separator = each(" ", "  ", "\t", ",", "; ", " | ", "/", "\n")
  second = each("", "Part: Lid{separator}") + scribble.text(separator)

  // A heading on a line of its own begins a second list, and a full row may name any part.
  if second.starts_with("Part") and (separator == "\n" or separator == "," and opening is :header) {
    return
  }

  expect not is_quoted_short("{opening.start}{opening.bend}\n{gap_text(between)}{second}", 2)
}
