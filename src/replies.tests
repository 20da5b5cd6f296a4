import codec
import server/scenarios
import ./drawn_lines { Passages, passages_text }
import ./expected { earlier_warning, heading, light_group, times_of, untimed }
import ./mail
import ./main { expect_quotes, with_tool }
import ./messages {
  Form, Layout, above_earlier, attached, divs, html, html_table, message, multipart, plain,
  two_versions, with_csv,
}
import ./samples { lid_list, list_of, part_named, right, sharp, titles, tray_list }

const original = "-----Original Message-----\n"

const earlier_header =
  "From: Ann Lee\nSent: Monday, January 4, 2027 9:12 AM\nTo: Quotes\nSubject: Covers\n\n"

const earlier_lid = "{earlier_header}{lid_list}{right}\n"

// The ways in which a version of a body may show the start of an earlier message.
table Start     | is_mark: Bool | text: Str {
  header        | true          | "From: Ann\nSent: Monday"
  bold          | false         | "*From:* Ann\n*Sent:* Monday"
  wrapped       | false         | "From: Ann\non behalf of Bo\nSent: Monday"
  spaced        | false         | "From: Ann\n\nSent: Monday"
  cell_per_line | false         | "From:\n\nAnn\n\nSent:\n\nMonday"
  joined        | false         | "From: Ann Sent: Monday"
}

test "a reply's subject begins with Re:" {
  expect is_reply(each("Re: Covers", "RE:Covers", "re:", "rE: FW: Covers"))
  expect not is_reply(each("", "FW: Re: Covers", "Regarding: Covers", "Re Covers", "AW: Covers"))
}

test "earlier mail begins at the first of its marks" {
  start = each("-----Original Message-----", " From: Ann\rSent: Monday")
  expect split("Hello\n{start}\nHi\n-----Original Message-----\nFrom: Bo\nSent: Friday").0
    == "Hello"
}

test "a line that only resembles a mark begins no earlier mail" {
  body = each(
    "From: Ann\n\nSent: Monday",
    "From: Ann\nTo: Quotes\nSent: Monday",
    "Sent: Monday\nFrom: Ann",
    "See the -----Original Message-----",
    "> -----Original Message-----\n> From: Ann\n> Sent: Monday",
  )

  expect split(body) == (body, none)
}

test "a header that looks like a bend isn't a list" {
  header = "From: Ann\nSent: Monday\nTo: a1; a2; a3; a4\nSubject: Angle brackets, thickness 2"
  expect split(header).1?.has_list == false
}

test "a table that has lost its columns is still a list" {
  table_text = each(
    "part angle flange thickness punch die\nFoot 90 60 4 P3 V32",
    "angle flange punch die\n90 60 P3 V32",
    "Foot\n\n90\n\n60\n\n4\n\nP3\n\nV32",
    "part die punch thickness flange angle\nFoot V32 P3 4 60 90",
  )
  expect split("-----Original Message-----\n{table_text}").1?.has_list == true
}

test "price breaks aren't a list" {
  expect split("-----Original Message-----\nPart: Lid\nQty: 10, 25, 50, 100, 250").1?.has_list
    == false
}

test "a reply isn't charged for the parts in its earlier mail" with scenarios {
  body = "Please quote just this new one:\n\n{tray_list}\n{original}{earlier_lid}"
  quote = "{heading("RE: Covers")}{light_group}  Tray  1 bend x 17 s  17 s\n"
    + "Warnings\n  {earlier_warning}\nTime\n{times_of(600, 17)}"
  with_tool(() => expect_quotes(message("RE: Covers", plain(body)), 1, quote))
}

test "a reply may revise a part of its earlier mail" with scenarios {
  revised = "{lid_list}{right}\n{right}\n"
  earlier_lists = "{lid_list}{right}\nPart: Clip\n{sharp}\n"
  html_header = "<hr><div><b>From:</b> Ann Lee<br>\n<b>Sent:</b> 4 January 2027 09:12<br>\n"
    + "<b>To:</b> Quotes</div><div><br></div>"
  content = multipart("alternative", [
    plain("{revised}\n{"_".repeat(32)}\n{earlier_header}{earlier_lists}"),
    "Content-Type: text/html\n\n{divs(revised)}{html_header}{divs(earlier_lists)}",
  ])

  quote = "{heading("Re: Covers")}{light_group}  Lid  3 bends x 17 s  51 s\n"
    + "Warnings\n  {earlier_warning}\nTime\n{times_of(600, 51)}"
  with_tool(() => expect_quotes(message("Re: Covers", content), 1, quote))
}

test "a reply with no list of its own is quoted on its attachments alone" with scenarios {
  attaching = "The new list is attached.\n\n{original}{earlier_lid}"
  mailbox = message("re: Covers", plain("Any news?\n\n{earlier_lid}Qty: 50\n"))
    + message("RE: Covers", with_csv(attaching, "Foot,90,60,4,P3,V32\n"))

  with_tool(() => expect_quotes(mailbox, 1, """
    {heading("re: Covers")}Warnings\n  {earlier_warning}\n  no bend list was found
    Time
      Setup         0 s
      Bending       0 s
      Total         0 s
      Rounded up  0 min

    {heading("RE: Covers", 2)}Setups
      Heavy  punch P3, die V32  1200 s
    Group 1: Heavy
      Foot  1 bend x 35 s  35 s
    Warnings\n  {earlier_warning}\nTime
      Setup       1200 s
      Bending       35 s
      Total       1235 s
      Rounded up  21 min

    """))
}

test "a forward is read whole, and a reply that leaves out no list has no warning" with scenarios {
  mailbox = message("FW: Covers", plain("Please quote this.\n\n{original}{earlier_lid}"))
    + message("RE: Hello", plain("{tray_list}{original}{earlier_header}Send us your list.\n"))
    + message("RE: Hello", plain("From: the drawing office\n\n{tray_list}"))

  tray_quote = "{light_group}  Tray  1 bend x 17 s  17 s\nTime\n{times_of(600, 17)}"
  with_tool(
    () => expect_quotes(
      mailbox,
      0,
      [
        "{heading("FW: Covers")}{light_group}  Lid  2 bends x 17 s  34 s\nTime\n{times_of(600, 34)}",
        heading("RE: Hello", 2) + tray_quote,
        heading("RE: Hello", 3) + tray_quote,
      ].join("\n"),
    )
  )
}

test "a quantity counts in the body and in an attachment, but not in earlier mail" with scenarios {
  earlier =
    "From: Ann\nSent: Monday\n\nPart: Lid\nQty: 250\n{right}\n\nPart: Tray\nQty: 40\n{right}\n"
  reply = plain("Part: Lid\nQty: 500\n{right}\n\n{tray_list}\n{original}{earlier}")
  attaching = with_csv(
    "Part: Tray\nQty: 10\n\nPart: Lid\nQty: 250\n{right}\n",
    "Lid,90,25,2,P1,V12,250 pcs\nTray,90,25,2,P1,V12,20\n",
    "{titles},quantity",
  )

  mailbox = message("RE: Covers", reply) + message("Pasted and attached", attaching)
  with_tool(() => expect_quotes(mailbox, 1, """
    {heading("RE: Covers")}{light_group}  Lid   500 pcs x 1 bend x 17 s  8500 s
      Tray            1 bend x 17 s    17 s
    Warnings\n  {earlier_warning}\n{untimed("Tray")}Time
      Setup         600 s
      Bending      8517 s
      Total        9117 s
      Rounded up  152 min

    {heading("Pasted and attached", 2)}{light_group}  Lid  250 pcs x 1 bend x 17 s  4250 s
    Unreadable parts
      Tray  it's given different quantities
    Warnings
      "Lid" is listed 2 times, and counted once
    Time, without the unreadable parts
      Setup        600 s
      Bending     4250 s
      Total       4850 s
      Rounded up  81 min

    """))
}

test "a reply reads as it would without its earlier mail, but for a warning if that has a list" (
  new: Passages,
  earlier: Passages,
) {
  form = each(Form.all)
  start = each("-----Original Message-----", "From: Ann\nSent: Monday")
  alone = mail.read("Subject: Re: Covers\n{form.body(passages_text(new))}")
  reply = mail.read(
    "Subject: Re: Covers\n{form.body("{passages_text(new)}{start}\n{passages_text(earlier)}")}"
  )

  expect reply.parts == alone.parts
  expect reply.warnings.filter(warning => warning != earlier_warning) == alone.warnings
  expect reply.warnings.count(warning => warning == earlier_warning)
    == Int(earlier.any(passage => passage.has_bend))
}

test "only a reply's own body has earlier mail, and an attached message goes by its own subject" {
  inner = plain(above_earlier(list_of("Clip"), list_of("Hook")))
  outer_is_reply = each(true, false)
  (outer_subject, inner_subject) = if outer_is_reply { ("Re: a", "b") } else { ("FW: a", "Re: b") }
  request = mail.read(
    "Subject: {outer_subject}\n" + multipart("mixed", [
      plain(above_earlier(list_of("Tray"), list_of("Lid"))),
      attached("a.txt", "text/plain", codec.base64(above_earlier("", list_of("Foot")))),
      "Content-Type: message/rfc822\n\nSubject: {inner_subject}\n{inner}",
    ])
  )

  expect request.parts.map(part => part.name).join(" ")
    == if outer_is_reply { "Tray Foot Clip Hook" } else { "Tray Lid Foot Clip" }
  expect request.warnings == [earlier_warning]
}

test "earlier mail runs on past a picture" {
  pieces = [
    plain(above_earlier(list_of("Tray"), list_of("Lid"))),
    attached("a.png", "image/png", ""),
    plain(list_of("Clip")),
  ]

  request = mail.read("Subject: Re: a\n{multipart("mixed", pieces)}")
  expect request.parts == [part_named("Tray")]
  expect request.warnings == [earlier_warning, `the attachment "a.png" isn't text, and wasn't read`]
}

test "a reply's own parts are unreadable if its body is damaged or cut short" {
  text = above_earlier(list_of("Tray"), list_of("Lid"))
  content = each(
    "Content-Transfer-Encoding: base64\n\n{codec.base64(text)}\nA",
    multipart("mixed", [plain(text)]).trim_suffix("--mixed--\n"),
  )

  request = mail.read("Subject: Re: a\n{content}")
  flaw = "some of its bends may have been lost from the body"
  expect request.parts == [Part { ..part_named("Tray"), flaw }]
  expect request.warnings.last_items(2) == [earlier_warning, "the body is damaged or cut short"]
}

test "a space at the end of a line doesn't hide a mark in flowed text" {
  start = each("-----Original Message----- ", "From: Ann \nSent: Monday ")
  text = "{list_of("Tray")}\nThanks{each("", " ")}\n{start}\n{list_of("Lid")}"
  request = mail.read("Subject: Re: a\nContent-Type: text/plain; format=flowed\n\n{text}")
  expect request.parts == [part_named("Tray")] and request.warnings == [earlier_warning]
}

test "a page's header begins earlier mail, however its lines are laid out" {
  header = each(
    "<table><tr><td><p>From:</p></td><td><p>Ann</p></td></tr>"
      + "<tr><td><p>Sent:</p></td><td><p>Monday</p></td></tr></table>",
    "<p>From: Ann<br></p><p>Sent: Monday</p>",
    "<header>From: Ann</header><section>Sent: Monday</section>",
  )

  page = "{list_of("Tray")}{header}\n{list_of("Lid")}".replace("\n", "<br>")
  request = mail.read("Subject: Re: a\n{html(page)}")
  expect request.parts == [part_named("Tray")] and request.warnings == [earlier_warning]
}

test "a page reads as its lines do, whichever way each is laid out" (layouts: [Layout; 6]) {
  text = "{list_of("Tray")}From: Ann\nSent: Monday\n{list_of("Lid")}"
  var page = ""
  for at, line in text.lines() { page += layouts[at].of(line) }
  subject = "Subject: {each("Re: a", "FW: a")}\n"
  expect mail.read(subject + html(page)).parts == mail.read(subject + plain(text)).parts
}

test "an earlier table adds and spoils no part, though only one version has the mark" {
  cells = ["Part Angle Flange Thickness Punch Die", "Lid 90 25 2 P1 V12"]
  rows = html_table(cells.map(row => row.replace(" ", ",")), :unclosed)
  (in_text, in_page) = each(
    ("From: Ann\nSent: Monday", "From: Ann<br><br>Sent: Monday"),
    ("*From:* Ann\n*Sent:* Monday", "From: Ann<br>Sent: Monday"),
  )

  versions = multipart("alternative", [
    plain("{list_of("Tray")}\n{in_text}\n\n{cells.join("\n")}"),
    html("{list_of("Tray").replace("\n", "<br>")}<p>{in_page}</p>{rows}"),
  ])

  request = mail.read("Subject: Re: a\n{versions}")
  expect request.parts == [part_named("Tray")] and request.warnings == [earlier_warning]
}

// The versions of an earlier message needn't agree, since a plain one garbles tables and long
// lines.
data Shown { start: Start, passages: Passages }

fn Shown.text(self) -> Text { "{@start.text}\n{passages_text(@passages)}" }

test "once either version of a reply has a mark, nothing from there on changes its parts" (
  new: Passages,
  marked: Passages,
  other: Shown,
  oldest: Shown,
) {
  clear = passages_text(new) + Shown { start: :header, passages: marked }.text() + oldest.text()
  unclear = passages_text(new) + other.text() + oldest.text()
  (text, page) = each((clear, unclear), (unclear, clear))
  reply = two_versions(text, page)
  expect mail.read("Subject: Re: a\n{reply}").parts
    == mail.read(Form.as_both.body(passages_text(new))).parts
}

test "what only resembles a mark in both versions begins no earlier mail" {
  start = each(Start.all.filter(start => not start.is_mark))
  body = above_earlier("{start.text}\n{list_of("Tray")}", list_of("Lid"))
  expect mail.read("Subject: Re: a\n{Form.as_both.body(body)}").parts == [part_named("Tray")]
}
