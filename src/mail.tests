import codec
import ./drawn_lines { Count, PartName, Passage, Passages, Telling, passages_text }
import ./expected { earlier_warning, struck_reason }
import ./messages { Form, attached, html, multipart, plain, two_versions }
import ./quantities
import ./samples { bend, list_of, part_named, right, sharp, titles }

test "a request has its message's sender, subject and date" {
  header = "From: Ann <ann@example.com>\nSubject: =?utf-8?Q?Caf=C3=A9?=\nDate: 5 Jan 2027\n"
  expect read("{header}\n{list_of("Lid")}") == Request {
    sender: "Ann <ann@example.com>",
    subject: "Café",
    date: "5 Jan 2027",
    parts: [part_named("Lid")],
    warnings: [],
  }
}

test "a body is decoded from its transfer encoding and its charset" {
  header = "Content-Type: text/plain; charset=iso-8859-1\n"
    + "Content-Transfer-Encoding: quoted-printable\n"
  expect read("{header}\n{list_of("T=FC=\nr").replace("°", "=B0")}").parts == [part_named("Tür")]
}

test "the body, text attachments and forwarded messages are each read once" {
  request = read(multipart("mixed", [
    multipart("alternative", [
      plain(list_of("Lid")),
      "Content-Type: text/html\n\n{list_of("Lid")}",
    ]),
    attached("tray", "text/plain", codec.base64(list_of("Tray"))),
    attached("FOOT.TXT", "application/octet-stream", codec.base64(list_of("Foot"))),
    "Content-Type: message/rfc822\n\nSubject: old\n\n{list_of("Clip")}",
  ]))

  expect request.parts == ["Lid", "Tray", "Foot", "Clip"].map(name => part_named(name))
  expect request.warnings == []
}

test "an attachment that isn't text is named in a warning" {
  expect read(multipart("mixed", [plain("Hi"), attached("a.pdf", "application/pdf", "")])).warnings
    == [`the attachment "a.pdf" isn't text, and wasn't read`, "no bend list was found"]
}

test "the parts in damaged or cut text are unreadable, and the others aren't" {
  encoded = codec.base64(list_of("Tray"))
  with_attachment =
    multipart("mixed", [plain(list_of("Lid")), attached("t", "text/plain", encoded)])
  request = read(
    each(
      with_attachment.replace(encoded, "{encoded}\nA"),
      with_attachment.trim_suffix("--mixed--\n"),
      with_attachment.trim_suffix("\n--mixed--\n"),
    )
  )

  flaw = `some of its bends may have been lost from the attachment "t"`
  expect request.parts == [part_named("Lid"), Part { ..part_named("Tray"), flaw }]
  expect request.warnings.has(`the attachment "t" is damaged or cut short`)
}

test "a bend that a mail program wrapped is read whole" {
  wrapped = list_of("Lid").replace("die ", "die \n")
  expect read("Content-Type: text/plain; format=Flowed\n\n{wrapped}").parts == [part_named("Lid")]
}

test "a picture between two bends doesn't end their part" {
  picture = attached("a.png", "image/png", "")
  rest = plain(sharp)
  expect read(multipart("mixed", [plain(list_of("Lid")), picture, rest])).parts
    == [Part { name: "Lid", bends: [bend(90), bend(45)] }]
}

// Each has Lid's bends between Clip's and Tray's. Brackets show what may be struck out, a pair at a
// time.
const strikable_lines = """
  <div>Part: Clip<br>{right}</div>
  [<div>[Part: [Lid]]<br>[{right}]</div>
  [<div>[Bend:] angle [4[5]], [flange 25], thickness [2], punch [P1], die [V12]</div>]]
  <div>Part: Tray<br>{right}</div>
  """

const strikable_rows = """
  <div>Part: Clip<br>{right}</div>
  [<table><tr><td>Item<td>Part<td>Angle<td>Flange<td>Thickness<td>Punch<td>Die</tr>
  <tr><td>1<td>Lid<td>90<td>25<td>2<td>P1<td>V12</tr>
  [<tr><td>2<td>[Lid]<td>[45]<td>[25]<td>[2]<td>[P1]<td>[V12]</tr>]</table>]
  <div>Part: Tray<br>{right}</div>
  """

// Strikes out what's between the bracket at this position and its match, and drops the others.
fn with_strike(page: Str, start: Int) -> Text {
  var struck = "", depth = 0
  for at, byte in page.bytes {
    if byte == '[' {
      if at == start { struck += "<s>" }
      if at == start or depth > 0 { depth += 1 }
    } else if byte == ']' {
      if depth == 1 { struck += "</s>" }
      if depth > 0 { depth -= 1 }
    } else {
      struck.push_char(Char(byte))
    }
  }

  struck
}

test "whatever is struck out of a part's list, that part alone is unreadable" {
  strikable = each(strikable_lines, strikable_rows)
  whole = with_strike(strikable, -1)
  unstruck = read(html(whole)).parts
  expect unstruck.map(part => (part.name, Int(part.bends.size)))
    == [("Clip", 1), ("Lid", 2), ("Tray", 1)]

  start = each(0..strikable.size)
  if strikable[start] != '[' { return }
  page = html(with_strike(strikable, start))

  // A mail program's plain version doesn't show a strike.
  request = read(
    each(
      page,
      multipart("alternative", [plain(plain_text.from_html(whole)), page]),
      multipart("mixed", [plain("Hi"), "Content-Disposition: attachment\n{page}"]),
    )
  )

  [clip, lid, tray] = request.parts else panic("three parts")
  expect clip == unstruck[0] and tray == unstruck[2]
  expect lid.name == "Lid" and lid.flaw is not none
}

fn without_strike_tags(page: Str) -> Text { page.replace("<s>", "").replace("</s>", "") }

test "a struck-out value is shown as the reason, though the plain version hides it" {
  line = "Bend: angle 90, flange <s>2</s>5, thickness 2, punch P1, die V12"
  page = "Part: Lid\n{line}"
  expect read(two_versions(without_strike_tags(page), page)).parts.map(part => part.flaw else "")
    == [
      `"Bend: angle 90, flange ~25, thickness 2, punch P1, die V12" has a flange that isn't`
        + " a number of millimeters above 0",
    ]
}

test "a struck-out copy of a list makes its part unreadable" {
  page = "<s>{list_of("Lid")}</s>{list_of("Lid")}"
  expect read(two_versions(without_strike_tags(page), page)).parts
    == [Part { ..part_named("Lid"), flaw: struck_reason }]
}

test "a strike on a mention, a note or a column that isn't read leaves the part as it is" {
  rows = "{titles},rev\nLid,90,25,2,P1,V12,<s>5</s>"
  (page, warning) = each(
    ("<s>Part: Lid</s>\n{list_of("Lid")}", `a mention of "Lid" is struck out`),
    ("{list_of("Lid")}Rev: <s>5</s>", `"Rev: ~5" wasn't read`),
    (rows, `the column "rev" wasn't read`),
  )

  request = read(Form.as_divs.body(page))
  expect request.parts == [part_named("Lid")] and request.warnings == [warning]
}

test "a typed tilde strikes nothing out" {
  expect read(each(Form.all).body(list_of("~Lid"))).parts == [part_named("~Lid")]
}

test "a strike in earlier mail changes no part, and doesn't hide where that begins" {
  earlier = "From: Ann\nSent: Monday\n{list_of("Tray").replace("90", "45")}{list_of("Lid")}"
  text = "{list_of("Tray")}{earlier}"
  struck = "{list_of("Tray")}<s>{earlier}</s>"
  content = each(
    each(Form.as_divs, :as_paragraphs).body(struck),
    two_versions(text, struck),
    multipart("alternative", [
      plain(text),
      Form.as_divs.body("{list_of("Tray")}<s>{list_of("Lid")}</s>"),
    ]),
  )

  request = read("Subject: Re: a\n{content}")
  expect request.parts == [part_named("Tray")] and request.warnings == [earlier_warning]
}

test "a struck-out bend isn't quoted, though the plain version adds a link to its part's name" {
  versions = multipart("alternative", [
    plain("{list_of("Lid<https://example.com/lid.pdf>")}{sharp}"),
    Form.as_divs.body("{list_of("<a href=lid.pdf>Lid</a>")}<s>{sharp}</s>"),
  ])

  expect read(versions).parts.map(part => (part.name, part.flaw is none)) == [("Lid", false)]
}

test "a struck-out mention gives its warning, though the plain version hides the strike" {
  note = two_versions("Part: Lid", "<s>Part: Lid</s>")
  request =
    read(multipart("mixed", [note, attached("a.txt", "text/plain", codec.base64(list_of("Lid")))]))
  expect request.warnings == [`a mention of "Lid" is struck out`]
}

test "a page that has a strike reads the same with a plain version as without" (
  above: Passages,
  struck: Passage,
  below: Passages,
) {
  if struck is :blank { return }
  (start, end) = ("{list_of("Clip")}{passages_text(above)}", "\n{passages_text(below)}")
  page = Form.as_divs.body("{start}<s>{struck.text}</s>{end}")
  name = each("Clip", "Clip<clip.pdf>")
  text = "{start}{struck.text}{end}".replace("Clip", name)
  var expected = read(page)
  linked = read(plain(text)).parts[0]
  if name != "Clip" and linked.flaw is not none and not linked.quantities.is_empty() {
    expected.parts.push(linked.as_mention())
  }

  if name != "Clip" and linked.flaw is none {
    at = expected.warnings.count(warning => not warning.ends_with("counted once"))
    expected.warnings.insert(at, "\"{name}\" is listed only in the body's other version")
  }

  expect read(multipart("alternative", [plain(text), page])) == expected
}

test "the parts of an attached message that was cut short are unreadable" {
  cut = multipart("related", [plain(list_of("Tray"))]).trim_suffix("--related--\n")
  request =
    read(multipart("mixed", [plain(list_of("Lid")), "Content-Type: message/rfc822\n\n{cut}"]))
  flaw = "some of its bends may have been lost from the body"
  expect request.parts == [part_named("Lid"), Part { ..part_named("Tray"), flaw }]
}

// What a message may be put inside.
type Envelope = attached | encoded | as_file | mixed | alternative

type Envelopes = List<Envelope> where it.size <= 4

fn enclosed(message: Str, envelopes: [Envelope]) -> Text {
  var whole = Text(message)
  for depth, envelope in envelopes {
    (kind, piece) = match envelope {
      :attached => ("mixed", "Content-Type: message/rfc822\n\n{whole}")
      :encoded => ("mixed", attached("a", "message/rfc822", codec.base64(whole)))
      :as_file => ("mixed", attached("a.EML", "application/octet-stream", codec.base64(whole)))
      :mixed | :alternative => (envelope.name, copy whole)
    }

    whole =
      "Content-Type: multipart/{kind}; boundary=b{depth}\n\n--b{depth}\n{piece}\n--b{depth}--\n"
  }

  whole
}

test "a message's parts read the same whatever it's inside, whole or cut short" (
  envelopes: Envelopes,
) {
  whole = multipart("mixed", [plain(list_of("Lid") + list_of("Tray"))])
  message = whole[..whole.size - each(0, 10, 20, 70)]
  expect read(enclosed(message, envelopes)).parts == read(message).parts
}

test "an attached message is read though it's encoded, or is only known by its name" {
  kind = each("message/rfc822", "application/octet-stream")
  forwarded = attached("old.eml", kind, codec.base64("Subject: old\n\n{list_of("Tray")}"))
  request = read(multipart("mixed", [plain(list_of("Lid")), forwarded]))
  expect request.parts == [part_named("Lid"), part_named("Tray")] and request.warnings == []
}

test "an encoded message is refused if it's damaged, and not read if it's too deep" {
  message = plain(list_of("Lid"))
  damaged = attached("a", "message/rfc822", "{codec.base64(message)}\nA")
  flaw = `some of its bends may have been lost from the attachment "a"`
  expect read(multipart("mixed", [damaged])).parts == [Part { ..part_named("Lid"), flaw }]

  expect read(enclosed(message, List.filled(10, Envelope.encoded))).parts == [part_named("Lid")]
  expect read(enclosed(message, List.filled(11, Envelope.encoded))).warnings
    == [`the attachment "a" is nested too deeply, and wasn't read`, "no bend list was found"]
}

// What a page may do to a row of its table. "@" stands for an attribute that hides its element.
table Markup  | is_shown: Bool | start: Str                              | angle: Str {
  nothing     | true           | "<tr>"                                  | "135"
  displayed   | true           | "<tr style=display:block>"              | "135"
  look_alike  | true           | "<tr aria-hidden=true class=hidden title=display:none>" | "135"
  empty_span  | true           | "<tr>"                                  | "<span @> </span>135<img @>"
  degree_sign | true           | "<tr>"                                  | "135<sup>&deg;</sup>"
  on_row      | false          | "<tr @>"                                | "135"
  around_row  | false          | "<tbody @><tr style=display:table-row>" | "135"
  on_value    | false          | "<tr>"                                  | "<span @><b>135</b></span>"
  on_digit    | false          | "<tr>"                                  | "<span @>1</span>35"
  raised      | false          | "<tr>"                                  | "13<sup>5</sup>"
  raised_deep | false          | "<tr>"                                  | "<b>1</b><SUP><span>35</span></SUP>"
}

table Hiding | attribute: Str {
  bare       | "hidden"
  with_value | `HIDDEN="hidden"`
  style      | "style=display:none"
  spaced     | `style="height:15pt; DISPLAY : None ;"`
  important  | `style="display:none !important; display:block"`
}

data MarkedRow { name: PartName, markup: Markup, hiding: Hiding }
type MarkedRows = List<MarkedRow> where it.size <= 5

fn MarkedRow.html(self) -> Text {
  "{@markup.start}<td>{@name.name}<td>{@markup.angle}<td>25<td>2<td>P1<td>V12</tr></tbody>".replace(
    "@",
    @hiding.attribute,
  )
}

test "a part is quoted exactly if all of its rows are shown as they're read" (rows: MarkedRows) {
  cells = "<tr><td>{titles.replace(",", "<td>")}</tr>{rows.map(row => row.html()).join("")}"
  page = html("<table>{cells}</table>")

  // A plain version may have the hidden rows or not, and is the one that's read if it has more
  // lists.
  typed = each(rows, rows.filter(row => row.markup.is_shown))
    .map(row => "{row.name.name},135,25,2,P1,V12\n")
  text = "{each("", list_of("Clip") + list_of("Foot") + list_of("Hook"))}{titles}\n{typed.join("")}"
  request = read(
    each(
      page,
      multipart("alternative", [plain(text), page]),
      multipart("mixed", [plain("Hi"), "Content-Disposition: attachment\n{page}"]),
    )
  )

  for name, own in rows.group_by(row => row.name) {
    part = request.parts.first_where(part => part.name == name.name) else panic("no part is lost")
    if own.all(row => row.markup.is_shown) {
      expect part == Part { name: name.name, bends: own.map(_ => bend(135)) }
    } else {
      expect part.flaw is not none
    }
  }
}

test "a strike in either version refuses a part that would go by the HTML" {
  (wrapped, whole) = (Telling.wrapped.of("Lid") + list_of("Tray"), Telling.two.of("Lid"))
  (text, page) = each(
    (wrapped, whole.replace("45", each("<s>45</s>", "<b hidden>45</b>", "4<sup>5</sup>"))),
    (wrapped.replace("90,", "9\u{336}0\u{336},"), whole),
  )

  [lid, tray] = read(two_versions(text, page)).parts else panic("two parts")
  expect lid.flaw is not none and tray == part_named("Tray")
}

test "a struck-out or hidden quantity makes just its own part unreadable, even a mention's" {
  line = each(
    "Qty: <s>250</s>",
    "<s>Qty: 250</s>",
    "Qty <b hidden>10, 25, 50, 100</b>",
    "Qty: <s>250</s> 500",
    "Qty: 250<br><s>Qty: 250</s>",
    "Qty: 25<sup>0</sup>",
  )

  lid = each(
    "Part: Lid\n{line}\n{right}\n",
    "Part: Lid\n{right}\n{line}\n{right}\n",
    "Part: Lid\n{line}\n{list_of("Lid")}",
    "<s>Part: Lid</s>\nQty: 250\n{list_of("Lid")}",
    "Part: Lid, {line}\n{each("{right}\n", list_of("Lid"))}",
    "{each("Part,Qty\nLid,<s>250</s>", "Part,Qty\n<s>Lid</s>,250", "<s>Part,Qty\nLid,250</s>")}\n{list_of("Lid")}",
    "{titles},qty\nLid,90,25,2,P1,V12,<s>250</s>\n",
  )

  page = "{lid}{list_of("Tray")}Qty: 40\n"
  text = marks.without_strikes(plain_text.from_html(page.replace("\n", "<br>")))
  request = read(each(Form.as_divs.body(page), two_versions(text, page)))
  expect request.parts.map(part => part.flaw else "") == [struck_reason, ""]
  expect request.warnings == []
}

test "a struck-out quantity that belongs to no part only warns" {
  above = each("{titles}\nLid,90,25,2,P1,V12\n", "{list_of("Lid")}\nThanks\n")
  request = read(Form.as_divs.body("{above}<s>Qty: 10, 25, 50, 100</s>"))
  expect request.parts == [part_named("Lid")]
  expect request.warnings == [`"Qty: ~10, 25, 50, 100" belongs to no part`]
}

// The ways to write a heading, and what may come between that and its quantity.
table Heading | text: Str {
  labeled     | "Part: Lid"
  in_cells    | "Part:\tLid"
  in_bold     | "- *Part No:* *100*"
  numbered    | "Part 2"
  with_label  | "Part: Qty 5 plate, antiqty 2"
  with_fields | "Part: Angle flange die holder"
  with_sizes  | "Part: Bracket (left) 100 50 2 S275"
}

table Joint | before: Str | after: Str {
  space     | " "         | ""
  comma     | ", "        | ""
  cells     | ";;"        | ";;"
  tab       | "\t"        | ""
  bar       | " | "       | " |"
  dash      | " - "       | ""
  brackets  | " ("        | ")"
  both      | ",("        | "),"
  bold      | " *"        | "*"
}

table Label | text: Str {
  short     | "Qty: "
  bare      | "qty "
  joined    | "QUANTITY"
  in_cells  | "Quantities:,"
}

test "a quantity reads the same beside its heading as on the line below" (
  heading: Heading,
  joint: Joint,
  label: Label,
  breaks: quantities.Breaks,
) {
  line = label.text + breaks.map(pieces => "{pieces}").join(each("/", ", ")) + each("", " pcs", "?")

  // With one that can't be read, such a line may be a bend.
  if line.ends_with("?") and (heading is :with_fields | :with_sizes or breaks.size > 2) { return }

  text = list_of("Clip") + list_of("@").trim_prefix("Part: ")
  form = each(Form.all)
  below = read(form.body(text.replace("@", "{heading.text}\n{line}")))
  expect below.parts.map(part => Int(part.quantities.size)) == [0, 1]
  expect read(form.body(text.replace("@", heading.text + joint.before + line + joint.after)))
    == below
}

table Unit | text: Str {
  nothing  | ""
  pieces   | " (pcs)"
  each     | " [Each]"
  off      | "_off"
}

data Title { number: u8?, unit: Unit, is_unit_first: Bool, count: Count }
type Titles = List<Title> where 1 <= it.size <= 4

fn Title.text(self, label: Str) -> Text {
  number = @number.map(number => "{number}") else ""
  if @is_unit_first { "{label}{@unit.text}{number}" } else { "{label} {number}{@unit.text}" }
}

test "a part has the quantity under each title that has the label" (drawn: Titles) {
  label = each("Qty", "QUANTITY")
  (start, row) = each(
    ("Part", "Lid"),
    ("Part #", "Lid"),
    ("Part,Angle,Flange,Thickness,Punch,Die", "Lid,90,25,2,P1,V12"),
  )

  header = drawn.map(title => title.text(label)).join(",")
  cells = drawn.map(title => title.count.written else "").join(",")
  request = read(plain("{start},{header}\n{row},{cells}"))
  given = drawn.filter_map(title => title.count.written).map(written => quantities.read(written))
  expect request.parts.map(part => (part.name, Set.of(part.quantities))) == [("Lid", Set.of(given))]
  expect request.warnings == drawn
    .filter(title => title.number is not none)
    .map(title => "the number in the title \"{title.text(label)}\" wasn't read")
}
