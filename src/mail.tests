import codec
import ./samples { bend, multipart, plain }

fn list_of(name: Str) -> Text {
  "Part: {name}\nBend: angle 90°, flange 25, thickness 2, punch P1, die V12\n"
}

fn part_named(name: Str) -> Part { Part { name, bends: [bend(90)] } }

fn attached(name: Str, kind: Str, base64: Str) -> Text {
  "Content-Type: {kind}; name={name}\nContent-Transfer-Encoding: base64\n\n{base64}"
}

test "a request has its message's sender, subject and date" {
  header = "From: Ann <ann@example.com>\nSubject: =?utf-8?Q?Caf=C3=A9?=\nDate: 5 Jan 2027\n"
  expect read("{header}\n{list_of("Lid")}") == Request {
    sender: "Ann <ann@example.com>",
    subject: "Café",
    date: "5 Jan 2027",
    parts: [part_named("Lid")],
    warnings: [],
  }
}

test "a body is decoded from its transfer encoding and its charset" {
  header = "Content-Type: text/plain; charset=iso-8859-1\n"
    + "Content-Transfer-Encoding: quoted-printable\n"
  expect read("{header}\n{list_of("T=FC=\nr").replace("°", "=B0")}").parts == [part_named("Tür")]
}

test "the body, text attachments and forwarded messages are each read once" {
  request = read(multipart("mixed", [
    multipart("alternative", [
      plain(list_of("Lid")),
      "Content-Type: text/html\n\n{list_of("Lid")}",
    ]),
    attached("tray", "text/plain", codec.base64(list_of("Tray"))),
    attached("FOOT.TXT", "application/octet-stream", codec.base64(list_of("Foot"))),
    "Content-Type: message/rfc822\n\nSubject: old\n\n{list_of("Clip")}",
  ]))

  expect request.parts == ["Lid", "Tray", "Foot", "Clip"].map(name => part_named(name))
  expect request.warnings == []
}

test "an attachment that isn't text is named in a warning" {
  expect read(multipart("mixed", [plain("Hi"), attached("a.pdf", "application/pdf", "")])).warnings
    == [`the attachment "a.pdf" isn't text, and wasn't read`, "no bend list was found"]
}

test "the parts in damaged or cut text are unreadable, and the others aren't" {
  encoded = codec.base64(list_of("Tray"))
  with_attachment =
    multipart("mixed", [plain(list_of("Lid")), attached("t", "text/plain", encoded)])
  request = read(
    each(
      with_attachment.replace(encoded, "{encoded}\nA"),
      with_attachment.trim_suffix("--mixed--\n"),
      with_attachment.trim_suffix("\n--mixed--\n"),
    )
  )

  flaw = `some of its bends may have been lost from the attachment "t"`
  expect request.parts == [part_named("Lid"), Part { ..part_named("Tray"), flaw }]
  expect request.warnings.has(`the attachment "t" is damaged or cut short`)
}

fn with_attached_list(body: Str, list: Str) -> Request {
  read(multipart("mixed", [plain(body), attached("a.csv", "text/csv", codec.base64(list))]))
}

test "a part that's pasted and attached too is counted once" {
  request = with_attached_list(
    list_of("Lid"),
    "part,angle,flange,thickness,punch,die\nLID,90,25,2,P1,V12\nTray,90,25,2,P1,V12",
  )

  expect request.parts == [part_named("Lid"), part_named("Tray")]
  expect request.warnings == [`"Lid" is listed 2 times, and counted once`]
}

test "a part whose lists disagree is unreadable" {
  lid = list_of("Lid")
  expect with_attached_list(lid, lid.replace("90", "45")).parts.map(part => part.flaw else "")
    == ["it's listed more than once, with different bends"]
  expect with_attached_list(lid, "{lid}Bend: angle 45").parts.map(part => part.flaw else "")
    == [`"Bend: angle 45" has no flange`]
}

test "a bend that a mail program wrapped is read whole" {
  wrapped = list_of("Lid").replace("die ", "die \n")
  expect read("Content-Type: text/plain; format=Flowed\n\n{wrapped}").parts == [part_named("Lid")]
}

test "a table is read from HTML when the plain version lacks it" {
  rows = ["Part Angle Flange Thickness Punch Die", "Lid 90 25 2 P1 V12"]
  cells = rows.map(row => "<tr><td>{row.replace(" ", "<td>")}").join("")
  page = "Content-Type: text/html\n\n<p>Hello</p><table>{cells}</table>"
  request = read(each(page, multipart("alternative", [plain(rows.join("\n")), page])))
  expect request.parts == [part_named("Lid")] and request.warnings == []
}

test "a picture between two bends doesn't end their part" {
  picture = attached("a.png", "image/png", "")
  rest = plain("Bend: angle 45, flange 25, thickness 2, punch P1, die V12")
  expect read(multipart("mixed", [plain(list_of("Lid")), picture, rest])).parts
    == [Part { name: "Lid", bends: [bend(90), bend(45)] }]
}
