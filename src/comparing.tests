import codec
import server/scenarios
import ./drawn_lines { Counted, Telling, Tellings, told_names }
import ./expected { disagreement, heading, light_group, struck_reason, times_of, with_unreadable }
import ./mail
import ./main { expect_quotes, with_tool }
import ./messages { Form, attached, csv, message, multipart, plain, two_versions }
import ./outlines { flaws_in }
import ./quantities
import ./samples {
  bend, clip_list, lid_list, lid_of, list_of, part_named, right, shallow, tray_list,
}

const lid_and_tray = "  Lid   2 bends x 17 s  34 s\n  Tray   1 bend x 17 s  17 s\n"

fn damaged(kind: Str, text: Str) -> Text {
  "Content-Type: {kind}\nContent-Transfer-Encoding: base64\n\n{codec.base64(text)}\nA"
}

test "a part is unreadable if the body's versions give it different bends" with scenarios {
  (short, long) = ("{lid_list}{tray_list}", "{lid_list}{shallow}\n{tray_list}")
  (text, page) = each((short, long), (long, short))
  quote = "{heading("Lids")}{light_group}  Tray  1 bend x 17 s  17 s\n"
    + with_unreadable(["Lid  the body's plain and HTML versions give it different bends"], 17)
  with_tool(() => expect_quotes(message("Lids", two_versions(text, page, :as_breaks)), 1, quote))
}

test "a part that only the body's other version lists gives a warning" with scenarios {
  content =
    two_versions("{lid_list}{shallow}\n{tray_list}", "{lid_list}{shallow}\n{clip_list}", :as_breaks)
  quote = "{heading("Clips")}{light_group}{lid_and_tray}"
    + "Warnings\n  \"Clip\" is listed only in the body's other version\nTime\n{times_of(600, 51)}"
  with_tool(() => expect_quotes(message("Clips", content), 1, quote))
}

test "a part that the plain version has wrapped goes by the HTML" with scenarios {
  rest = "degrees, flange length 25 mm, material thickness 2 mm, punch P1, die V12"
  page = "Part: Lid\nBend 1: angle 90 {rest}\nBend 2: angle 135 {rest}\n\n{tray_list}"
  content = two_versions(page.replace("mm, punch", "mm,\npunch"), page, :as_breaks)
  quote = "{heading("Lids")}{light_group}{lid_and_tray}Time\n{times_of(600, 51)}"
  with_tool(() => expect_quotes(message("Lids", content), 0, quote))
}

fn told_text(told: [Tellings; 3]) -> Text {
  [0, 1, 2].map(at => told[at].in_text.of(told_names[at])).join("")
}

fn told_page(told: [Tellings; 3]) -> Text {
  [0, 1, 2].map(at => told[at].in_page.of(told_names[at].upper_ascii())).join("")
}

fn fullness_of(tellings: [Telling]) -> (Int, Int) {
  (tellings.count(one => one.has_list), tellings.count(one => one is not :absent))
}

test "each part of a body goes by what both of its versions say" (told: [Tellings; 3]) {
  if told.all(one => one.in_text is :absent) or told.all(one => one.in_page is :absent) { return }
  versions = [plain(told_text(told)), Form.as_divs.body(told_page(told))]
  request = mail.read(multipart("alternative", versions))
  is_page_chosen =
    fullness_of(told.map(one => one.in_page)) > fullness_of(told.map(one => one.in_text))

  var names = List<Text>(), warnings = List<Text>()
  for at, Tellings { in_text, in_page } in told {
    spellings = (Text(told_names[at]), told_names[at].upper_ascii())
    (name, other_name) = if is_page_chosen { (spellings.1, spellings.0) } else { spellings }
    (chosen, other) = if is_page_chosen { (in_page, in_text) } else { (in_text, in_page) }
    if chosen is :absent {
      if other.is_full() {
        warnings.push("\"{other_name}\" is listed only in the body's other version")
      }

      continue
    }

    names.push(name)
    part = request.parts.first_where(part => part.name == name) else panic("no part is lost")
    telling = if not is_page_chosen and not chosen.is_full() and other.is_full() {
      other
    } else {
      chosen
    }

    if chosen.is_full() and other.is_full() and chosen.angles != other.angles {
      expect part.flaw == disagreement
    } else if telling is :wrapped {
      expect part.flaw == `"Bend: angle 45," has no flange`
    } else {
      expect part == Part { name, bends: telling.angles.map(angle => bend(angle)) }
    }
  }

  expect request.parts.map(part => part.name) == names and request.warnings == warnings
}

test "a flange, a thickness or a tool is enough for the versions to differ" {
  (value, other) = each(("25", "26"), ("ss 2", "ss 1"), ("P1", "G2"), ("V12", "V32"))
  lid = list_of("Lid")
  expect flaws_in(two_versions(lid, lid.replace(value, other))) == [disagreement]
  expect flaws_in(two_versions(lid, lid.replace("ss 2", "ss 2.0 mm"))) == [""]
}

test "a part isn't quoted if either version has a second, different list for it" {
  (lid, other) = (list_of("Lid"), Telling.sharp.of("Lid"))
  twice = "it's listed more than once, with different bends"
  expect flaws_in(two_versions(lid + list_of("Tray"), lid + other)) == [disagreement, ""]
  expect flaws_in(two_versions(lid + other, each(lid, other + lid))) == [twice]
}

test "a part that goes by the HTML keeps the warning of its note" {
  (text, page) = (Telling.wrapped.of("Lid"), Telling.two.of("Lid"))
  request = mail.read(two_versions("{text}Rev: 50", "{page}Rev: 50"))
  expect request.parts == [Part { name: "Lid", bends: [bend(90), bend(45)] }]
  expect request.warnings == [`"Rev: 50" wasn't read`]
}

test "a damaged plain version refuses its parts, whatever the HTML gives them" {
  text = damaged("text/plain", each(Telling.wrapped, :sharp, :two).of("Lid"))
  versions = multipart("alternative", [text, Form.as_divs.body(Telling.two.of("Lid"))])
  expect flaws_in(versions) == ["some of its bends may have been lost from the body"]
}

test "a damaged version that isn't chosen changes nothing" {
  text = plain(list_of("Lid") + Telling.wrapped.of("Tray") + list_of("Foot"))
  page = ["Lid", "Tray", "Clip"].map(name => Telling.sharp.of(name)).join("").replace("\n", "<br>")
  expect mail.read(multipart("alternative", [text, damaged("text/html", page)])) == mail.read(text)
}

test "a quantity counts in either version of a body, and so does a strike on it" with scenarios {
  differing = two_versions(
    "Part: Lid\nQty: 250\n{right}\n{tray_list}",
    "Part: Lid\nQty: 500\n{right}\nPart: Tray\nQty: 40\n{right}\n",
    :as_breaks,
  )

  note = "Part: Lid\nQty: 250\nPart: Tray\nQty: 40\n"
  struck = multipart("mixed", [
    two_versions(note, note.replace("250", "<s>250</s>"), :as_breaks),
    csv("Lid,90,25,2,P1,V12\nTray,90,25,2,P1,V12\n"),
  ])

  start = "{light_group}  Tray  40 pcs x 1 bend x 17 s  680 s\nUnreadable parts"
  times = "Time, without the unreadable parts\n  Setup        600 s\n  Bending      680 s\n"
    + "  Total       1280 s\n  Rounded up  22 min\n"
  mailbox = message("Two versions", differing) + message("Struck out", struck)
  with_tool(() => expect_quotes(mailbox, 1, """
    {heading("Two versions")}{start}
      Lid  it's given different quantities
    {times}
    {heading("Struck out", 2)}{start}
      Lid  {struck_reason}
    {times}
    """))
}

test "a part that only the other version lists is left out, even with a quantity" with scenarios {
  content = two_versions(
    "{lid_list}\n{clip_list}",
    "{lid_list}\nPart: Tray\nQty: 40\n{right}\n",
    :as_breaks,
  )
  with_tool(() => expect_quotes(message("Two versions", content), 1, """
    {heading("Two versions")}{light_group}  Lid   1 bend x 17 s  17 s
      Clip  1 bend x 12 s  12 s
    Warnings
      "Tray" is listed only in the body's other version
    Time
    {times_of(600, 29)}
    """))
}

test "a part has each quantity in either version of a body, whichever is read" (
  drawn: [(Counted, Counted); 3],
) {
  text = [0, 1, 2].map(at => drawn[at].0.of(told_names[at])).join("")
  page = [0, 1, 2].map(at => drawn[at].1.of(told_names[at].upper_ascii())).join("")
  names =
    attached("a.txt", "text/plain", codec.base64(told_names.map(name => "Part: {name}\n").join("")))
  request = mail.read(multipart("mixed", [two_versions(text, page), names]))
  for at, (in_text, in_page) in drawn {
    told = [in_text, in_page].filter(one => one.telling is not :absent)
    expected =
      Set.of(told.filter_map(one => one.count.written).map(written => quantities.read(written)))
    part = request.parts.first_where(part => part.name.equals_no_case_ascii(told_names[at]))
    expect Set.of(part?.quantities else []) == expected
  }
}

test "a part that only the other version gives a quantity is warned of, or is unreadable" {
  text = list_of("Lid") + list_of("Tray")
  listed = mail.read(two_versions(text, "{list_of("Clip")}Qty: 5"))
  expect listed.parts == [part_named("Lid"), part_named("Tray")]
  expect listed.warnings == [`"Clip" is listed only in the body's other version`]

  mentioned = mail.read(two_versions(text, "Part: Clip\nQty: 5"))
  expect mentioned.parts == listed.parts + [Part { name: "Clip", quantities: [:breaks([5])] }]
}

test "a quantity in a damaged version that isn't chosen is never quoted on" {
  text = plain("{list_of("Lid")}Qty: 250\n{list_of("Tray")}Qty: 40\n{list_of("Clip")}")
  page = "Part: Lid<br>Qty: 250<br>Part: Tray<br>Qty: 400<br>Part: Clip<br>Qty: 1"
  [lid, tray, clip] = mail.read(multipart("alternative", [text, damaged("text/html", page)])).parts
    else panic("three parts")
  expect lid == lid_of([:breaks([250])]) and tray.quantities.size == 2
  expect clip.flaw == "its quantity is in a damaged version of the body"
}
