import codec
import server/scenarios
import ./bends { Degrees }
import ./drawn_lines { PartName }
import ./expected { heading, light_group, times_of }
import ./mail { Request }
import ./main { expect_quotes, with_tool }
import ./messages { attached, message, multipart, plain, with_csv }
import ./quantities { Quantity }
import ./samples { bend, lid_of, list_of, part_named, right, sharp, titles }

fn with_attached_list(body: Str, list: Str) -> Request {
  mail.read(multipart("mixed", [plain(body), attached("a.csv", "text/csv", codec.base64(list))]))
}

test "a part that's pasted and attached too is counted once" {
  request = with_attached_list(list_of("Lid"), "{titles}\nLID,90,25,2,P1,V12\nTray,90,25,2,P1,V12")

  expect request.parts == [part_named("Lid"), part_named("Tray")]
  expect request.warnings == [`"Lid" is listed 2 times, and counted once`]
}

test "a part whose lists disagree is unreadable" {
  lid = list_of("Lid")
  expect with_attached_list(lid, lid.replace("90", "45")).parts.map(part => part.flaw else "")
    == ["it's listed more than once, with different bends"]
  expect with_attached_list(lid, "{lid}Bend: angle 45").parts.map(part => part.flaw else "")
    == [`"Bend: angle 45" has no flange`]
}

test "a part has each quantity that's given with its lists or under its mentions" {
  (lid, many) = (list_of("Lid"), Quantity.breaks([250]))
  expect with_attached_list("Part: Lid\nQty: 250", lid).parts == [lid_of([many])]

  repeated = with_attached_list("{lid}Qty: 250", "{lid}Qty: 250 pcs")
  expect repeated.parts == [lid_of([many])]
  expect repeated.warnings == [`"Lid" is listed 2 times, and counted once`]

  different = with_attached_list("{lid}Qty: 250", "{lid}Qty: 10")
  expect different.parts == [lid_of([many, :breaks([10])])] and different.warnings == []
}

test "a part that's named in the cover note is quoted on its attached list" with scenarios {
  content = with_csv(
    "The bends are attached.\n\nPart: TRAY\nPart: Lid\nMaterial: mild steel\n",
    "Lid,90,25,2,P1,V12\nLid,90,25,2,P1,V12\nTray,90,25,1,P1,V12\n",
  )

  quote = "{heading("Covers")}{light_group}"
    + "  TRAY   1 bend x 12 s  12 s\n  Lid   2 bends x 17 s  34 s\n"
    + "Warnings\n  \"Material: mild steel\" wasn't read\nTime\n{times_of(600, 46)}"
  with_tool(() => expect_quotes(message("Covers", content), 1, quote))
}

test "a part that has a bad line, or that's only mentioned, is unreadable" with scenarios {
  content = with_csv(
    "Part: Lid\nBend: angle 90\nPart: Clip\nPart: Tray\nPart: Clip\n",
    "Lid,90,25,2,P1,V12\nTray,90,25,2,P1,V12\n",
  )

  quote = "{heading("Covers")}{light_group}  Tray  1 bend x 17 s  17 s\nUnreadable parts\n"
    + "  Lid   \"Bend: angle 90\" has no flange\n  Clip  no bends were found for it\n"
    + "Time, without the unreadable parts\n{times_of(600, 17)}"
  with_tool(() => expect_quotes(message("Covers", content), 1, quote))
}

// What may stand under a part's heading. `angle` is that of its bend, if it can be read.
table Listing | is_mention: Bool | angle: Degrees? | text: Str {
  nothing     | true             | none            | ""
  note        | true             | none            | "Material: mild steel\n"
  square      | false            | 90              | "{right}\n"
  sharp       | false            | 45              | "{sharp}\n"
  bad_bend    | false            | none            | "Bend: angle 90\n"
  bare_bend   | false            | none            | "Material: mild steel\n45 25 2 P1 V12\n"
}

data Entry { name: PartName, is_in_capitals: Bool, listing: Listing }
type Entries = List<Entry> where it.size <= 5

fn Entry.spelling(self) -> Text {
  if @is_in_capitals { @name.name.upper_ascii() } else { @name.name }
}

fn entered(entries: [Entry]) -> Text {
  entries.map(entry => "Part: {entry.spelling()}\n{entry.listing.text}").join("")
}

test "a part goes by its lists alone, wherever and however often it's mentioned" (
  body: Entries,
  attachment: Entries,
) {
  request = with_attached_list(entered(body), entered(attachment))
  entries = body + attachment
  var names = List<PartName>()
  for entry in entries { names.push_unique(entry.name) }
  expect request.parts.size == names.size

  for at, name in names {
    part = request.parts[at]
    own = entries.filter(entry => entry.name == name)
    angles = own.filter(entry => not entry.listing.is_mention).map(entry => entry.listing.angle)
    counted = request.warnings.filter(warning => warning.starts_with("\"{part.name}\" is listed"))
    expect part.name == own[0].spelling()

    if angles.is_empty() {
      expect part == Part { name: part.name } and counted == []
    } else if angles[0] is some(angle) and angles.all(other => other == angle) {
      expect part == Part { name: part.name, bends: [bend(angle)] }
      repeat = "\"{part.name}\" is listed {angles.size} times, and counted once"
      expect counted == if angles.size > 1 { [repeat] } else { [] }
    } else {
      expect part.flaw is not none or part.bends.is_empty()
    }
  }
}

test "a heading in damaged text makes its part unreadable, though it's listed elsewhere" {
  damaged = attached("t", "text/plain", "{codec.base64("Part: Lid\n")}\nA")
  flaw = `some of its bends may have been lost from the attachment "t"`
  expect mail.read(multipart("mixed", [plain(list_of("Lid")), damaged])).parts
    == [Part { ..part_named("Lid"), flaw }]
}

test "a phone and a fax number below a mention don't make its part unreadable" {
  note = "Part: Lid\n\nThanks,\nAnn\nTel 020 7946 0958 Fax 020 7946 0959"
  expect with_attached_list(note, list_of("Lid")).parts == [part_named("Lid")]
}

// The words that signatures and bends are made of.
table Word | text: Str {
  label    | "Tel "
  code     | "020 "
  country  | "+33 "
  short    | "25 "
  long     | "7946 "
  tool     | "P1 "
  comma    | ", "
  new_line | "\n"
}

type Words = List<Word> where it.size <= 12

test "whatever spoils no part below its list spoils none below its mention" (words: Words) {
  ending = "\nThanks,\nAnn\n{words.map(word => word.text).join("")}"
  lid = [part_named("Lid")]
  if mail.read(plain(list_of("Lid") + ending)).parts == lid {
    expect with_attached_list("Part: Lid\n{ending}", list_of("Lid")).parts == lid
  }
}
