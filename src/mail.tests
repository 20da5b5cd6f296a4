import codec
import ./drawn_lines {
  Count, Counted, PartName, Passage, Passages, Telling, Tellings, passages_text, told_names,
}
import ./expected { disagreement, earlier_warning, struck_reason }
import ./messages {
  Form, Layout, above_earlier, attached, html, html_table, multipart, plain, two_versions,
}
import ./outlines { flaws_in }
import ./quantities
import ./samples { bend, lid_of, list_of, part_named, right, sharp, titles }

test "a request has its message's sender, subject and date" {
  header = "From: Ann <ann@example.com>\nSubject: =?utf-8?Q?Caf=C3=A9?=\nDate: 5 Jan 2027\n"
  expect read("{header}\n{list_of("Lid")}") == Request {
    sender: "Ann <ann@example.com>",
    subject: "Café",
    date: "5 Jan 2027",
    parts: [part_named("Lid")],
    warnings: [],
  }
}

test "a body is decoded from its transfer encoding and its charset" {
  header = "Content-Type: text/plain; charset=iso-8859-1\n"
    + "Content-Transfer-Encoding: quoted-printable\n"
  expect read("{header}\n{list_of("T=FC=\nr").replace("°", "=B0")}").parts == [part_named("Tür")]
}

test "the body, text attachments and forwarded messages are each read once" {
  request = read(multipart("mixed", [
    multipart("alternative", [
      plain(list_of("Lid")),
      "Content-Type: text/html\n\n{list_of("Lid")}",
    ]),
    attached("tray", "text/plain", codec.base64(list_of("Tray"))),
    attached("FOOT.TXT", "application/octet-stream", codec.base64(list_of("Foot"))),
    "Content-Type: message/rfc822\n\nSubject: old\n\n{list_of("Clip")}",
  ]))

  expect request.parts == ["Lid", "Tray", "Foot", "Clip"].map(name => part_named(name))
  expect request.warnings == []
}

test "an attachment that isn't text is named in a warning" {
  expect read(multipart("mixed", [plain("Hi"), attached("a.pdf", "application/pdf", "")])).warnings
    == [`the attachment "a.pdf" isn't text, and wasn't read`, "no bend list was found"]
}

test "the parts in damaged or cut text are unreadable, and the others aren't" {
  encoded = codec.base64(list_of("Tray"))
  with_attachment =
    multipart("mixed", [plain(list_of("Lid")), attached("t", "text/plain", encoded)])
  request = read(
    each(
      with_attachment.replace(encoded, "{encoded}\nA"),
      with_attachment.trim_suffix("--mixed--\n"),
      with_attachment.trim_suffix("\n--mixed--\n"),
    )
  )

  flaw = `some of its bends may have been lost from the attachment "t"`
  expect request.parts == [part_named("Lid"), Part { ..part_named("Tray"), flaw }]
  expect request.warnings.has(`the attachment "t" is damaged or cut short`)
}

test "a bend that a mail program wrapped is read whole" {
  wrapped = list_of("Lid").replace("die ", "die \n")
  expect read("Content-Type: text/plain; format=Flowed\n\n{wrapped}").parts == [part_named("Lid")]
}

test "a picture between two bends doesn't end their part" {
  picture = attached("a.png", "image/png", "")
  rest = plain(sharp)
  expect read(multipart("mixed", [plain(list_of("Lid")), picture, rest])).parts
    == [Part { name: "Lid", bends: [bend(90), bend(45)] }]
}

test "a reply reads as it would without its earlier mail, but for a warning if that has a list" (
  new: Passages,
  earlier: Passages,
) {
  form = each(Form.all)
  start = each("-----Original Message-----", "From: Ann\nSent: Monday")
  alone = read("Subject: Re: Covers\n{form.body(passages_text(new))}")
  reply = read(
    "Subject: Re: Covers\n{form.body("{passages_text(new)}{start}\n{passages_text(earlier)}")}"
  )

  expect reply.parts == alone.parts
  expect reply.warnings.filter(warning => warning != earlier_warning) == alone.warnings
  expect reply.warnings.count(warning => warning == earlier_warning)
    == Int(earlier.any(passage => passage.has_bend))
}

test "only a reply's own body has earlier mail, and an attached message goes by its own subject" {
  inner = plain(above_earlier(list_of("Clip"), list_of("Hook")))
  outer_is_reply = each(true, false)
  (outer_subject, inner_subject) = if outer_is_reply { ("Re: a", "b") } else { ("FW: a", "Re: b") }
  request = read(
    "Subject: {outer_subject}\n" + multipart("mixed", [
      plain(above_earlier(list_of("Tray"), list_of("Lid"))),
      attached("a.txt", "text/plain", codec.base64(above_earlier("", list_of("Foot")))),
      "Content-Type: message/rfc822\n\nSubject: {inner_subject}\n{inner}",
    ])
  )

  expect request.parts.map(part => part.name).join(" ")
    == if outer_is_reply { "Tray Foot Clip Hook" } else { "Tray Lid Foot Clip" }
  expect request.warnings == [earlier_warning]
}

test "earlier mail runs on past a picture" {
  pieces = [
    plain(above_earlier(list_of("Tray"), list_of("Lid"))),
    attached("a.png", "image/png", ""),
    plain(list_of("Clip")),
  ]

  request = read("Subject: Re: a\n{multipart("mixed", pieces)}")
  expect request.parts == [part_named("Tray")]
  expect request.warnings == [earlier_warning, `the attachment "a.png" isn't text, and wasn't read`]
}

test "earlier mail is left out, with a warning, even if only one version of the body shows it" {
  clear = above_earlier(list_of("Tray"), list_of("Lid"))
  unclear = each(
    clear.replace("From: Ann", "From: Ann\non behalf of Bo"),
    above_earlier(list_of("Tray"), "A table that has lost its columns"),
  )

  (text, page) = each((clear, unclear), (unclear, clear))
  versions = two_versions(text, page)
  request = read("Subject: Re: a\n{versions}")
  expect request.parts == [part_named("Tray")] and request.warnings == [earlier_warning]
}

test "a revised part isn't taken for earlier mail in a version that has no mark" {
  text = above_earlier("See the table.", list_of("Lid").replace("90", "45"))
  versions = two_versions(text, list_of("Lid"))
  request = read("Subject: Re: a\n{versions}")
  expect request.parts == [part_named("Lid")] and request.warnings == [earlier_warning]
}

test "a reply's own parts are unreadable if its body is damaged or cut short" {
  text = above_earlier(list_of("Tray"), list_of("Lid"))
  content = each(
    "Content-Transfer-Encoding: base64\n\n{codec.base64(text)}\nA",
    multipart("mixed", [plain(text)]).trim_suffix("--mixed--\n"),
  )

  request = read("Subject: Re: a\n{content}")
  flaw = "some of its bends may have been lost from the body"
  expect request.parts == [Part { ..part_named("Tray"), flaw }]
  expect request.warnings.last_items(2) == [earlier_warning, "the body is damaged or cut short"]
}

// Each has Lid's bends between Clip's and Tray's. Brackets show what may be struck out, a pair at a
// time.
const strikable_lines = """
  <div>Part: Clip<br>{right}</div>
  [<div>[Part: [Lid]]<br>[{right}]</div>
  [<div>[Bend:] angle [4[5]], [flange 25], thickness [2], punch [P1], die [V12]</div>]]
  <div>Part: Tray<br>{right}</div>
  """

const strikable_rows = """
  <div>Part: Clip<br>{right}</div>
  [<table><tr><td>Item<td>Part<td>Angle<td>Flange<td>Thickness<td>Punch<td>Die</tr>
  <tr><td>1<td>Lid<td>90<td>25<td>2<td>P1<td>V12</tr>
  [<tr><td>2<td>[Lid]<td>[45]<td>[25]<td>[2]<td>[P1]<td>[V12]</tr>]</table>]
  <div>Part: Tray<br>{right}</div>
  """

// Strikes out what's between the bracket at this position and its match, and drops the others.
fn with_strike(page: Str, start: Int) -> Text {
  var struck = "", depth = 0
  for at, byte in page.bytes {
    if byte == '[' {
      if at == start { struck += "<s>" }
      if at == start or depth > 0 { depth += 1 }
    } else if byte == ']' {
      if depth == 1 { struck += "</s>" }
      if depth > 0 { depth -= 1 }
    } else {
      struck.push_char(Char(byte))
    }
  }

  struck
}

test "whatever is struck out of a part's list, that part alone is unreadable" {
  strikable = each(strikable_lines, strikable_rows)
  whole = with_strike(strikable, -1)
  unstruck = read(html(whole)).parts
  expect unstruck.map(part => (part.name, Int(part.bends.size)))
    == [("Clip", 1), ("Lid", 2), ("Tray", 1)]

  start = each(0..strikable.size)
  if strikable[start] != '[' { return }
  page = html(with_strike(strikable, start))

  // A mail program's plain version doesn't show a strike.
  request = read(
    each(
      page,
      multipart("alternative", [plain(plain_text.from_html(whole)), page]),
      multipart("mixed", [plain("Hi"), "Content-Disposition: attachment\n{page}"]),
    )
  )

  [clip, lid, tray] = request.parts else panic("three parts")
  expect clip == unstruck[0] and tray == unstruck[2]
  expect lid.name == "Lid" and lid.flaw is not none
}

fn without_strike_tags(page: Str) -> Text { page.replace("<s>", "").replace("</s>", "") }

test "a struck-out value is shown as the reason, though the plain version hides it" {
  line = "Bend: angle 90, flange <s>2</s>5, thickness 2, punch P1, die V12"
  page = "Part: Lid\n{line}"
  expect read(two_versions(without_strike_tags(page), page)).parts.map(part => part.flaw else "")
    == [
      `"Bend: angle 90, flange ~25, thickness 2, punch P1, die V12" has a flange that isn't`
        + " a number of millimeters above 0",
    ]
}

test "a struck-out copy of a list makes its part unreadable" {
  page = "<s>{list_of("Lid")}</s>{list_of("Lid")}"
  expect read(two_versions(without_strike_tags(page), page)).parts
    == [Part { ..part_named("Lid"), flaw: struck_reason }]
}

test "a strike on a mention, a note or a column that isn't read leaves the part as it is" {
  rows = "{titles},rev\nLid,90,25,2,P1,V12,<s>5</s>"
  (page, warning) = each(
    ("<s>Part: Lid</s>\n{list_of("Lid")}", `a mention of "Lid" is struck out`),
    ("{list_of("Lid")}Rev: <s>5</s>", `"Rev: ~5" wasn't read`),
    (rows, `the column "rev" wasn't read`),
  )

  request = read(Form.as_divs.body(page))
  expect request.parts == [part_named("Lid")] and request.warnings == [warning]
}

test "a typed tilde strikes nothing out" {
  expect read(each(Form.all).body(list_of("~Lid"))).parts == [part_named("~Lid")]
}

test "a strike in earlier mail changes no part, and doesn't hide where that begins" {
  earlier = "From: Ann\nSent: Monday\n{list_of("Tray").replace("90", "45")}{list_of("Lid")}"
  text = "{list_of("Tray")}{earlier}"
  struck = "{list_of("Tray")}<s>{earlier}</s>"
  content = each(
    each(Form.as_divs, :as_paragraphs).body(struck),
    two_versions(text, struck),
    multipart("alternative", [
      plain(text),
      Form.as_divs.body("{list_of("Tray")}<s>{list_of("Lid")}</s>"),
    ]),
  )

  request = read("Subject: Re: a\n{content}")
  expect request.parts == [part_named("Tray")] and request.warnings == [earlier_warning]
}

test "a space at the end of a line doesn't hide a mark in flowed text" {
  start = each("-----Original Message----- ", "From: Ann \nSent: Monday ")
  text = "{list_of("Tray")}\nThanks{each("", " ")}\n{start}\n{list_of("Lid")}"
  request = read("Subject: Re: a\nContent-Type: text/plain; format=flowed\n\n{text}")
  expect request.parts == [part_named("Tray")] and request.warnings == [earlier_warning]
}

test "an earlier table adds and spoils no part, though only one version has the mark" {
  cells = ["Part Angle Flange Thickness Punch Die", "Lid 90 25 2 P1 V12"]
  rows = html_table(cells.map(row => row.replace(" ", ",")), :unclosed)
  (in_text, in_page) = each(
    ("From: Ann\nSent: Monday", "From: Ann<br><br>Sent: Monday"),
    ("*From:* Ann\n*Sent:* Monday", "From: Ann<br>Sent: Monday"),
  )

  versions = multipart("alternative", [
    plain("{list_of("Tray")}\n{in_text}\n\n{cells.join("\n")}"),
    html("{list_of("Tray").replace("\n", "<br>")}<p>{in_page}</p>{rows}"),
  ])

  request = read("Subject: Re: a\n{versions}")
  expect request.parts == [part_named("Tray")] and request.warnings == [earlier_warning]
}

// The ways in which a version of a body may show the start of an earlier message.
table Start     | is_mark: Bool | text: Str {
  header        | true          | "From: Ann\nSent: Monday"
  bold          | false         | "*From:* Ann\n*Sent:* Monday"
  wrapped       | false         | "From: Ann\non behalf of Bo\nSent: Monday"
  spaced        | false         | "From: Ann\n\nSent: Monday"
  cell_per_line | false         | "From:\n\nAnn\n\nSent:\n\nMonday"
  joined        | false         | "From: Ann Sent: Monday"
}

// The versions of an earlier message needn't agree, since a plain one garbles tables and long
// lines.
data Shown { start: Start, passages: Passages }

fn Shown.text(self) -> Text { "{@start.text}\n{passages_text(@passages)}" }

test "once either version of a reply has a mark, nothing from there on changes its parts" (
  new: Passages,
  marked: Passages,
  other: Shown,
  oldest: Shown,
) {
  clear = passages_text(new) + Shown { start: :header, passages: marked }.text() + oldest.text()
  unclear = passages_text(new) + other.text() + oldest.text()
  (text, page) = each((clear, unclear), (unclear, clear))
  reply = two_versions(text, page)
  expect read("Subject: Re: a\n{reply}").parts == read(Form.as_both.body(passages_text(new))).parts
}

test "what only resembles a mark in both versions begins no earlier mail" {
  start = each(Start.all.filter(start => not start.is_mark))
  body = above_earlier("{start.text}\n{list_of("Tray")}", list_of("Lid"))
  expect read("Subject: Re: a\n{Form.as_both.body(body)}").parts == [part_named("Tray")]
}

test "a page's header begins earlier mail, however its lines are laid out" {
  header = each(
    "<table><tr><td><p>From:</p></td><td><p>Ann</p></td></tr>"
      + "<tr><td><p>Sent:</p></td><td><p>Monday</p></td></tr></table>",
    "<p>From: Ann<br></p><p>Sent: Monday</p>",
    "<header>From: Ann</header><section>Sent: Monday</section>",
  )

  page = "{list_of("Tray")}{header}\n{list_of("Lid")}".replace("\n", "<br>")
  request = read("Subject: Re: a\n{html(page)}")
  expect request.parts == [part_named("Tray")] and request.warnings == [earlier_warning]
}

test "a page reads as its lines do, whichever way each is laid out" (layouts: [Layout; 6]) {
  text = "{list_of("Tray")}From: Ann\nSent: Monday\n{list_of("Lid")}"
  var page = ""
  for at, line in text.lines() { page += layouts[at].of(line) }
  subject = "Subject: {each("Re: a", "FW: a")}\n"
  expect read(subject + html(page)).parts == read(subject + plain(text)).parts
}

test "a struck-out bend isn't quoted, though the plain version adds a link to its part's name" {
  versions = multipart("alternative", [
    plain("{list_of("Lid<https://example.com/lid.pdf>")}{sharp}"),
    Form.as_divs.body("{list_of("<a href=lid.pdf>Lid</a>")}<s>{sharp}</s>"),
  ])

  expect read(versions).parts.map(part => (part.name, part.flaw is none)) == [("Lid", false)]
}

test "a struck-out mention gives its warning, though the plain version hides the strike" {
  note = two_versions("Part: Lid", "<s>Part: Lid</s>")
  request =
    read(multipart("mixed", [note, attached("a.txt", "text/plain", codec.base64(list_of("Lid")))]))
  expect request.warnings == [`a mention of "Lid" is struck out`]
}

test "a page that has a strike reads the same with a plain version as without" (
  above: Passages,
  struck: Passage,
  below: Passages,
) {
  if struck is :blank { return }
  (start, end) = ("{list_of("Clip")}{passages_text(above)}", "\n{passages_text(below)}")
  page = Form.as_divs.body("{start}<s>{struck.text}</s>{end}")
  name = each("Clip", "Clip<clip.pdf>")
  text = "{start}{struck.text}{end}".replace("Clip", name)
  var expected = read(page)
  linked = read(plain(text)).parts[0]
  if name != "Clip" and linked.flaw is not none and not linked.quantities.is_empty() {
    expected.parts.push(linked.as_mention())
  }

  if name != "Clip" and linked.flaw is none {
    at = expected.warnings.count(warning => not warning.ends_with("counted once"))
    expected.warnings.insert(at, "\"{name}\" is listed only in the body's other version")
  }

  expect read(multipart("alternative", [plain(text), page])) == expected
}

test "the parts of an attached message that was cut short are unreadable" {
  cut = multipart("related", [plain(list_of("Tray"))]).trim_suffix("--related--\n")
  request =
    read(multipart("mixed", [plain(list_of("Lid")), "Content-Type: message/rfc822\n\n{cut}"]))
  flaw = "some of its bends may have been lost from the body"
  expect request.parts == [part_named("Lid"), Part { ..part_named("Tray"), flaw }]
}

// What a message may be put inside.
type Envelope = attached | encoded | as_file | mixed | alternative

type Envelopes = List<Envelope> where it.size <= 4

fn enclosed(message: Str, envelopes: [Envelope]) -> Text {
  var whole = Text(message)
  for depth, envelope in envelopes {
    (kind, piece) = match envelope {
      :attached => ("mixed", "Content-Type: message/rfc822\n\n{whole}")
      :encoded => ("mixed", attached("a", "message/rfc822", codec.base64(whole)))
      :as_file => ("mixed", attached("a.EML", "application/octet-stream", codec.base64(whole)))
      :mixed | :alternative => (envelope.name, copy whole)
    }

    whole =
      "Content-Type: multipart/{kind}; boundary=b{depth}\n\n--b{depth}\n{piece}\n--b{depth}--\n"
  }

  whole
}

test "a message's parts read the same whatever it's inside, whole or cut short" (
  envelopes: Envelopes,
) {
  whole = multipart("mixed", [plain(list_of("Lid") + list_of("Tray"))])
  message = whole[..whole.size - each(0, 10, 20, 70)]
  expect read(enclosed(message, envelopes)).parts == read(message).parts
}

test "an attached message is read though it's encoded, or is only known by its name" {
  kind = each("message/rfc822", "application/octet-stream")
  forwarded = attached("old.eml", kind, codec.base64("Subject: old\n\n{list_of("Tray")}"))
  request = read(multipart("mixed", [plain(list_of("Lid")), forwarded]))
  expect request.parts == [part_named("Lid"), part_named("Tray")] and request.warnings == []
}

test "an encoded message is refused if it's damaged, and not read if it's too deep" {
  message = plain(list_of("Lid"))
  damaged = attached("a", "message/rfc822", "{codec.base64(message)}\nA")
  flaw = `some of its bends may have been lost from the attachment "a"`
  expect read(multipart("mixed", [damaged])).parts == [Part { ..part_named("Lid"), flaw }]

  expect read(enclosed(message, List.filled(10, Envelope.encoded))).parts == [part_named("Lid")]
  expect read(enclosed(message, List.filled(11, Envelope.encoded))).warnings
    == [`the attachment "a" is nested too deeply, and wasn't read`, "no bend list was found"]
}

// What a page may do to a row of its table. "@" stands for an attribute that hides its element.
table Markup  | is_shown: Bool | start: Str                              | angle: Str {
  nothing     | true           | "<tr>"                                  | "135"
  displayed   | true           | "<tr style=display:block>"              | "135"
  look_alike  | true           | "<tr aria-hidden=true class=hidden title=display:none>" | "135"
  empty_span  | true           | "<tr>"                                  | "<span @> </span>135<img @>"
  degree_sign | true           | "<tr>"                                  | "135<sup>&deg;</sup>"
  on_row      | false          | "<tr @>"                                | "135"
  around_row  | false          | "<tbody @><tr style=display:table-row>" | "135"
  on_value    | false          | "<tr>"                                  | "<span @><b>135</b></span>"
  on_digit    | false          | "<tr>"                                  | "<span @>1</span>35"
  raised      | false          | "<tr>"                                  | "13<sup>5</sup>"
  raised_deep | false          | "<tr>"                                  | "<b>1</b><SUP><span>35</span></SUP>"
}

table Hiding | attribute: Str {
  bare       | "hidden"
  with_value | `HIDDEN="hidden"`
  style      | "style=display:none"
  spaced     | `style="height:15pt; DISPLAY : None ;"`
  important  | `style="display:none !important; display:block"`
}

data MarkedRow { name: PartName, markup: Markup, hiding: Hiding }
type MarkedRows = List<MarkedRow> where it.size <= 5

fn MarkedRow.html(self) -> Text {
  "{@markup.start}<td>{@name.name}<td>{@markup.angle}<td>25<td>2<td>P1<td>V12</tr></tbody>".replace(
    "@",
    @hiding.attribute,
  )
}

test "a part is quoted exactly if all of its rows are shown as they're read" (rows: MarkedRows) {
  cells = "<tr><td>{titles.replace(",", "<td>")}</tr>{rows.map(row => row.html()).join("")}"
  page = html("<table>{cells}</table>")

  // A plain version may have the hidden rows or not, and is the one that's read if it has more
  // lists.
  typed = each(rows, rows.filter(row => row.markup.is_shown))
    .map(row => "{row.name.name},135,25,2,P1,V12\n")
  text = "{each("", list_of("Clip") + list_of("Foot") + list_of("Hook"))}{titles}\n{typed.join("")}"
  request = read(
    each(
      page,
      multipart("alternative", [plain(text), page]),
      multipart("mixed", [plain("Hi"), "Content-Disposition: attachment\n{page}"]),
    )
  )

  for name, own in rows.group_by(row => row.name) {
    part = request.parts.first_where(part => part.name == name.name) else panic("no part is lost")
    if own.all(row => row.markup.is_shown) {
      expect part == Part { name: name.name, bends: own.map(_ => bend(135)) }
    } else {
      expect part.flaw is not none
    }
  }
}

test "a strike in either version refuses a part that would go by the HTML" {
  (wrapped, whole) = (Telling.wrapped.of("Lid") + list_of("Tray"), Telling.two.of("Lid"))
  (text, page) = each(
    (wrapped, whole.replace("45", each("<s>45</s>", "<b hidden>45</b>", "4<sup>5</sup>"))),
    (wrapped.replace("90,", "9\u{336}0\u{336},"), whole),
  )

  [lid, tray] = read(two_versions(text, page)).parts else panic("two parts")
  expect lid.flaw is not none and tray == part_named("Tray")
}

test "earlier mail isn't compared, though only one version shows where it begins" (
  own: [Telling; 3],
  earlier: [Tellings; 3],
) {
  // Foot shows which version repeats earlier mail. The others may be garbled in either.
  var new = "", below_mark = list_of("Foot"), unmarked = list_of("Foot")
  for at, name in told_names {
    new += own[at].of(name)
    if earlier[at].in_text.has_list and earlier[at].in_page.has_list {
      below_mark = earlier[at].in_text.of(name) + below_mark
      unmarked = earlier[at].in_page.of(name) + unmarked
    }
  }

  (clear, unclear) = (above_earlier(new, below_mark), new + unmarked)
  (text, page) = each((clear, unclear), (unclear, clear))
  expect read("Subject: Re: a\n{two_versions(text, page)}")
    == read("Subject: Re: a\n{plain(clear)}")
}

test "a reply's own parts are compared, though only one version shows where earlier mail begins" {
  earlier = Telling.sharp.of(each("Lid", "Foot"))
  text = above_earlier(list_of("Lid"), earlier)
  page = Telling.two.of("Lid") + each("", earlier)
  expect flaws_in("Subject: Re: a\n{two_versions(text, page)}") == [disagreement]
}

test "a struck-out or hidden quantity makes just its own part unreadable, even a mention's" {
  line = each(
    "Qty: <s>250</s>",
    "<s>Qty: 250</s>",
    "Qty <b hidden>10, 25, 50, 100</b>",
    "Qty: <s>250</s> 500",
    "Qty: 250<br><s>Qty: 250</s>",
    "Qty: 25<sup>0</sup>",
  )

  lid = each(
    "Part: Lid\n{line}\n{right}\n",
    "Part: Lid\n{right}\n{line}\n{right}\n",
    "Part: Lid\n{line}\n{list_of("Lid")}",
    "<s>Part: Lid</s>\nQty: 250\n{list_of("Lid")}",
    "Part: Lid, {line}\n{each("{right}\n", list_of("Lid"))}",
    "{each("Part,Qty\nLid,<s>250</s>", "Part,Qty\n<s>Lid</s>,250", "<s>Part,Qty\nLid,250</s>")}\n{list_of("Lid")}",
    "{titles},qty\nLid,90,25,2,P1,V12,<s>250</s>\n",
  )

  page = "{lid}{list_of("Tray")}Qty: 40\n"
  text = marks.without_strikes(plain_text.from_html(page.replace("\n", "<br>")))
  request = read(each(Form.as_divs.body(page), two_versions(text, page)))
  expect request.parts.map(part => part.flaw else "") == [struck_reason, ""]
  expect request.warnings == []
}

test "earlier mail gives no quantity, though only one version shows where it begins" (
  own: [Counted; 3],
  earlier: [Counted; 3],
) {
  // Foot shows which version repeats earlier mail.
  new = [0, 1, 2].map(at => own[at].of(told_names[at])).join("")
  below_mark = [0, 1, 2].map(at => earlier[at].of(told_names[at])).join("") + list_of("Foot")
  (clear, unclear) = (above_earlier(new, below_mark), new + below_mark)
  (text, page) = each((clear, unclear), (unclear, clear))
  expect read("Subject: Re: a\n{two_versions(text, page)}")
    == read("Subject: Re: a\n{plain(clear)}")
}

test "an earlier quantity adds and spoils no part, though only one version has the mark" {
  (in_clear, in_unclear) = each(
    ("Part: Lid\nQty: 250\nPart: Tray\nQty: 5", "Part: Lid\nQty: 250\nPart: Tray\nQty: 5"),
    ("Part: Lid\nQty: 250", "Part: Lid\nQty: 2\u{336}50"),
    ("Part,Qty\nLid,250\nTray,5", "Part,Qty\nLid,250\nTray,5"),
    (list_of("Lid"), "{list_of("Lid")}Qty: 250"),
    ("{list_of("Foot")}A garbled list", "{list_of("Foot")}{list_of("Lid")}Qty: 250"),
  )

  own = "{list_of("Lid")}Qty: 500\n"
  (clear, unclear) = (above_earlier(own, in_clear), own + in_unclear)
  (text, page) = each((clear, unclear), (unclear, clear))
  expect read("Subject: Re: a\n{two_versions(text, page)}").parts == [lid_of([:breaks([500])])]
}

test "a strike on a reply's new quantity counts, though its list repeats earlier mail" {
  text = above_earlier("{list_of("Lid")}Qty: 500", "{list_of("Lid")}Qty: 250")
  page = "{list_of("Lid")}Qty: <s>500</s>"
  expect flaws_in("Subject: Re: a\n{two_versions(text, page)}") == [struck_reason]
}

test "a reply's new quantity counts, though it's only in the version that has no mark" {
  earlier = "{list_of("Lid")}Qty: 250\n"
  own = each("{list_of("Lid")}Qty: 500\n", "Part: Lid\nQty: 500\n{list_of("Lid")}")
  (clear, unclear) = (above_earlier(list_of("Lid"), earlier), own + each("", earlier))
  (text, page) = each((clear, unclear), (unclear, clear))
  expect read("Subject: Re: a\n{two_versions(text, page)}").parts == [lid_of([:breaks([500])])]
}

test "a struck-out quantity that belongs to no part only warns" {
  above = each("{titles}\nLid,90,25,2,P1,V12\n", "{list_of("Lid")}\nThanks\n")
  request = read(Form.as_divs.body("{above}<s>Qty: 10, 25, 50, 100</s>"))
  expect request.parts == [part_named("Lid")]
  expect request.warnings == [`"Qty: ~10, 25, 50, 100" belongs to no part`]
}

// The ways to write a heading, and what may come between that and its quantity.
table Heading | text: Str {
  labeled     | "Part: Lid"
  in_cells    | "Part:\tLid"
  in_bold     | "- *Part No:* *100*"
  numbered    | "Part 2"
  with_label  | "Part: Qty 5 plate, antiqty 2"
  with_fields | "Part: Angle flange die holder"
  with_sizes  | "Part: Bracket (left) 100 50 2 S275"
}

table Joint | before: Str | after: Str {
  space     | " "         | ""
  comma     | ", "        | ""
  cells     | ";;"        | ";;"
  tab       | "\t"        | ""
  bar       | " | "       | " |"
  dash      | " - "       | ""
  brackets  | " ("        | ")"
  both      | ",("        | "),"
  bold      | " *"        | "*"
}

table Label | text: Str {
  short     | "Qty: "
  bare      | "qty "
  joined    | "QUANTITY"
  in_cells  | "Quantities:,"
}

test "a quantity reads the same beside its heading as on the line below" (
  heading: Heading,
  joint: Joint,
  label: Label,
  breaks: quantities.Breaks,
) {
  line = label.text + breaks.map(pieces => "{pieces}").join(each("/", ", ")) + each("", " pcs", "?")

  // With one that can't be read, such a line may be a bend.
  if line.ends_with("?") and (heading is :with_fields | :with_sizes or breaks.size > 2) { return }

  text = list_of("Clip") + list_of("@").trim_prefix("Part: ")
  form = each(Form.all)
  below = read(form.body(text.replace("@", "{heading.text}\n{line}")))
  expect below.parts.map(part => Int(part.quantities.size)) == [0, 1]
  expect read(form.body(text.replace("@", heading.text + joint.before + line + joint.after)))
    == below
}

table Unit | text: Str {
  nothing  | ""
  pieces   | " (pcs)"
  each     | " [Each]"
  off      | "_off"
}

data Title { number: u8?, unit: Unit, is_unit_first: Bool, count: Count }
type Titles = List<Title> where 1 <= it.size <= 4

fn Title.text(self, label: Str) -> Text {
  number = @number.map(number => "{number}") else ""
  if @is_unit_first { "{label}{@unit.text}{number}" } else { "{label} {number}{@unit.text}" }
}

test "a part has the quantity under each title that has the label" (drawn: Titles) {
  label = each("Qty", "QUANTITY")
  (start, row) = each(
    ("Part", "Lid"),
    ("Part #", "Lid"),
    ("Part,Angle,Flange,Thickness,Punch,Die", "Lid,90,25,2,P1,V12"),
  )

  header = drawn.map(title => title.text(label)).join(",")
  cells = drawn.map(title => title.count.written else "").join(",")
  request = read(plain("{start},{header}\n{row},{cells}"))
  given = drawn.filter_map(title => title.count.written).map(written => quantities.read(written))
  expect request.parts.map(part => (part.name, Set.of(part.quantities))) == [("Lid", Set.of(given))]
  expect request.warnings == drawn
    .filter(title => title.number is not none)
    .map(title => "the number in the title \"{title.text(label)}\" wasn't read")
}
