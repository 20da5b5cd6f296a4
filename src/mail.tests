import codec
import server/scenarios
import ./expected { heading, lid_quote, light_group, times_of }
import ./main { expect_quotes, with_tool }
import ./messages { attached, message, multipart, plain }
import ./samples { bend, lid_list, list_of, part_named, right, shallow, sharp, titles, tray_list }

// What a message may be put inside.
type Envelope = attached | encoded | as_file | mixed | alternative

fn enclosed(message: Str, envelopes: [Envelope]) -> Text {
  var whole = Text(message)
  for depth, envelope in envelopes {
    (kind, piece) = match envelope {
      :attached => ("mixed", "Content-Type: message/rfc822\n\n{whole}")
      :encoded => ("mixed", attached("a", "message/rfc822", codec.base64(whole)))
      :as_file => ("mixed", attached("a.EML", "application/octet-stream", codec.base64(whole)))
      :mixed | :alternative => (envelope.name, copy whole)
    }

    whole =
      "Content-Type: multipart/{kind}; boundary=b{depth}\n\n--b{depth}\n{piece}\n--b{depth}--\n"
  }

  whole
}

test "a request has its message's sender, subject and date" {
  header = "From: Ann <ann@example.com>\nSubject: =?utf-8?Q?Caf=C3=A9?=\nDate: 5 Jan 2027\n"
  expect read("{header}\n{list_of("Lid")}") == Request {
    sender: "Ann <ann@example.com>",
    subject: "Café",
    date: "5 Jan 2027",
    parts: [part_named("Lid")],
    warnings: [],
  }
}

test "a body is decoded from its transfer encoding and its charset" {
  header = "Content-Type: text/plain; charset=iso-8859-1\n"
    + "Content-Transfer-Encoding: quoted-printable\n"
  expect read("{header}\n{list_of("T=FC=\nr").replace("°", "=B0")}").parts == [part_named("Tür")]
}

test "a bend that a mail program wrapped is read whole" {
  wrapped = list_of("Lid").replace("die ", "die \n")
  expect read("Content-Type: text/plain; format=Flowed\n\n{wrapped}").parts == [part_named("Lid")]
}

test "a picture between two bends doesn't end their part" {
  picture = attached("a.png", "image/png", "")
  rest = plain(sharp)
  expect read(multipart("mixed", [plain(list_of("Lid")), picture, rest])).parts
    == [Part { name: "Lid", bends: [bend(90), bend(45)] }]
}

test "flowed, quoted-printable and base64 texts are decoded and quoted" with scenarios {
  flowed =
    "Content-Type: text/plain; format=flowed\n\n{lid_list.replace(" thickness", " \nthickness")}"
  latin = "Content-Type: text/plain; charset=iso-8859-1\n"
    + "Content-Transfer-Encoding: quoted-printable\n\n"
    + "Part: Caf=E9 sign\nBend: angle 90=B0, flange 25, thick=\nness 1, punch P1, die V12\n"
  rows = "{titles}\r\nFoot,90,60,4,P3,V32\r\nFoot,135,45,4,P3,V32\r\n".replace(",", ";")
  sheet = attached("bends.csv", "application/vnd.ms-excel", codec.base64(rows))
  mailbox = message("Wrapped", flowed)
    + message("Latin", latin)
    + message("Encoded", multipart("mixed", [plain("See the sheet.\n"), sheet]))

  with_tool(() => expect_quotes(mailbox, 0, """
    {lid_quote(1, "Wrapped")}
    {heading("Latin", 2)}{light_group}  Café sign  1 bend x 12 s  12 s
    Time
    {times_of(600, 12)}
    {heading("Encoded", 3)}Setups
      Heavy  punch P3, die V32  1200 s
    Group 1: Heavy
      Foot  2 bends x 35 s  70 s
    Time
    {times_of(1200, 70)}
    """))
}

test "the body, text attachments and forwarded messages are each read once" {
  request = read(multipart("mixed", [
    multipart("alternative", [
      plain(list_of("Lid")),
      "Content-Type: text/html\n\n{list_of("Lid")}",
    ]),
    attached("tray", "text/plain", codec.base64(list_of("Tray"))),
    attached("FOOT.TXT", "application/octet-stream", codec.base64(list_of("Foot"))),
    "Content-Type: message/rfc822\n\nSubject: old\n\n{list_of("Clip")}",
  ]))

  expect request.parts == ["Lid", "Tray", "Foot", "Clip"].map(name => part_named(name))
  expect request.warnings == []
}

test "an attachment that isn't text is named in a warning" {
  expect read(multipart("mixed", [plain("Hi"), attached("a.pdf", "application/pdf", "")])).warnings
    == [`the attachment "a.pdf" isn't text, and wasn't read`, "no bend list was found"]
}

test "an attached message is quoted, and a drawing or a quoted list only warns" with scenarios {
  attaching = multipart("mixed", [
    plain(lid_list),
    "Content-Type: message/rfc822\n\nSubject: Trays\n\n{tray_list}{shallow}\n",
    "Content-Type: application/pdf\nContent-Disposition: attachment; filename=lid.pdf\n\n%PDF-1.4\n",
  ])

  mailbox = message("Attached", attaching)
    + message("Quoted", plain("{lid_list}\nYou wrote:\n> Part: Tray\n> {right}\n"))
  with_tool(() => expect_quotes(mailbox, 1, """
    {heading("Attached")}{light_group}  Lid    1 bend x 17 s  17 s
      Tray  2 bends x 17 s  34 s
    Warnings
      the attachment "lid.pdf" isn't text, and wasn't read
    Time
    {times_of(600, 51)}
    {heading("Quoted", 2)}{light_group}  Lid  1 bend x 17 s  17 s
    Warnings
      a bend list in quoted text (>) wasn't read
    Time
    {times_of(600, 17)}
    """))
}

type Envelopes = List<Envelope> where it.size <= 4

test "a message's parts read the same whatever it's inside, whole or cut short" (
  envelopes: Envelopes,
) {
  whole = multipart("mixed", [plain(list_of("Lid") + list_of("Tray"))])
  message = whole[..whole.size - each(0, 10, 20, 70)]
  expect read(enclosed(message, envelopes)).parts == read(message).parts
}

test "an attached message is read though it's encoded, or is only known by its name" {
  kind = each("message/rfc822", "application/octet-stream")
  forwarded = attached("old.eml", kind, codec.base64("Subject: old\n\n{list_of("Tray")}"))
  request = read(multipart("mixed", [plain(list_of("Lid")), forwarded]))
  expect request.parts == [part_named("Lid"), part_named("Tray")] and request.warnings == []
}

test "the parts in damaged or cut text are unreadable, and the others aren't" {
  encoded = codec.base64(list_of("Tray"))
  with_attachment =
    multipart("mixed", [plain(list_of("Lid")), attached("t", "text/plain", encoded)])
  request = read(
    each(
      with_attachment.replace(encoded, "{encoded}\nA"),
      with_attachment.trim_suffix("--mixed--\n"),
      with_attachment.trim_suffix("\n--mixed--\n"),
    )
  )

  flaw = `some of its bends may have been lost from the attachment "t"`
  expect request.parts == [part_named("Lid"), Part { ..part_named("Tray"), flaw }]
  expect request.warnings.has(`the attachment "t" is damaged or cut short`)
}

test "a damaged attachment's part is unreadable, and the body's is quoted" with scenarios {
  rows = codec.base64("{titles}\nFoot,90,60,4,P3,V32\n\n\n")
  content =
    multipart("mixed", [plain(lid_list), attached("bends.csv", "text/csv", "{rows}\n!!!\n")])
  with_tool(() => expect_quotes(message("Damaged", content), 1, """
    {heading("Damaged")}{light_group}  Lid  1 bend x 17 s  17 s
    Unreadable parts
      Foot  some of its bends may have been lost from the attachment "bends.csv"
    Warnings
      the attachment "bends.csv" is damaged or cut short
    Time, without the unreadable parts
    {times_of(600, 17)}
    """))
}

test "the parts of an attached message that was cut short are unreadable" {
  cut = multipart("related", [plain(list_of("Tray"))]).trim_suffix("--related--\n")
  request =
    read(multipart("mixed", [plain(list_of("Lid")), "Content-Type: message/rfc822\n\n{cut}"]))
  flaw = "some of its bends may have been lost from the body"
  expect request.parts == [part_named("Lid"), Part { ..part_named("Tray"), flaw }]
}

test "an encoded message is refused if it's damaged, and not read if it's too deep" {
  message = plain(list_of("Lid"))
  damaged = attached("a", "message/rfc822", "{codec.base64(message)}\nA")
  flaw = `some of its bends may have been lost from the attachment "a"`
  expect read(multipart("mixed", [damaged])).parts == [Part { ..part_named("Lid"), flaw }]

  expect read(enclosed(message, List.filled(10, Envelope.encoded))).parts == [part_named("Lid")]
  expect read(enclosed(message, List.filled(11, Envelope.encoded))).warnings
    == [`the attachment "a" is nested too deeply, and wasn't read`, "no bend list was found"]
}
