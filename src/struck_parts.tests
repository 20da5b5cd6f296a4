import codec
import server/scenarios
import ./drawn_lines { PartName, Passage, Passages, Telling, passages_text }
import ./expected {
  earlier_warning, heading, light_group, struck_reason, times_of, with_unreadable,
}
import ./mail
import ./main { expect_quotes, with_tool }
import ./messages {
  Form, attached, html, html_rows, html_table, message, multipart, plain, two_versions,
}
import ./plain_text
import ./samples { bend, lid_list, list_of, part_named, right, sharp, titles }

fn without_strike_tags(page: Str) -> Text { page.replace("<s>", "").replace("</s>", "") }

test "a struck-out heading refuses just its own part, and a struck-out mention warns"
    with scenarios {
  struck_heading = "{lid_list}<del>Part: Tray</del>\n{right}\n"
  struck_mention = "<span style=\"text-decoration:line-through\">Part: Lid</span>\n\n{lid_list}"
  mailbox = message("Struck heading", html(struck_heading.replace("\n", "<br>")))
    + message("Struck mention", html(struck_mention.replace("\n", "<br>")))
  with_tool(() => expect_quotes(mailbox, 1, """
    {heading("Struck heading")}{light_group}  Lid  1 bend x 17 s  17 s
    {with_unreadable(["Tray  {struck_reason}"], 17)}
    {heading("Struck mention", 2)}{light_group}  Lid  1 bend x 17 s  17 s
    Warnings
      a mention of "Lid" is struck out
    Time
    {times_of(600, 17)}
    """))
}

// Each has Lid's bends between Clip's and Tray's. Brackets show what may be struck out, a pair at a
// time.
const strikable_lines = """
  <div>Part: Clip<br>{right}</div>
  [<div>[Part: [Lid]]<br>[{right}]</div>
  [<div>[Bend:] angle [4[5]], [flange 25], thickness [2], punch [P1], die [V12]</div>]]
  <div>Part: Tray<br>{right}</div>
  """

const strikable_rows = """
  <div>Part: Clip<br>{right}</div>
  [<table><tr><td>Item<td>Part<td>Angle<td>Flange<td>Thickness<td>Punch<td>Die</tr>
  <tr><td>1<td>Lid<td>90<td>25<td>2<td>P1<td>V12</tr>
  [<tr><td>2<td>[Lid]<td>[45]<td>[25]<td>[2]<td>[P1]<td>[V12]</tr>]</table>]
  <div>Part: Tray<br>{right}</div>
  """

// Strikes out what's between the bracket at this position and its match, and drops the others.
fn with_strike(page: Str, start: Int) -> Text {
  var struck = "", depth = 0
  for at, byte in page.bytes {
    if byte == '[' {
      if at == start { struck += "<s>" }
      if at == start or depth > 0 { depth += 1 }
    } else if byte == ']' {
      if depth == 1 { struck += "</s>" }
      if depth > 0 { depth -= 1 }
    } else {
      struck.push_char(Char(byte))
    }
  }

  struck
}

test "whatever is struck out of a part's list, that part alone is unreadable" {
  strikable = each(strikable_lines, strikable_rows)
  whole = with_strike(strikable, -1)
  unstruck = mail.read(html(whole)).parts
  expect unstruck.map(part => (part.name, Int(part.bends.size)))
    == [("Clip", 1), ("Lid", 2), ("Tray", 1)]

  start = each(0..strikable.size)
  if strikable[start] != '[' { return }
  page = html(with_strike(strikable, start))

  // A mail program's plain version doesn't show a strike.
  request = mail.read(
    each(
      page,
      multipart("alternative", [plain(plain_text.from_html(whole)), page]),
      multipart("mixed", [plain("Hi"), "Content-Disposition: attachment\n{page}"]),
    )
  )

  [clip, lid, tray] = request.parts else panic("three parts")
  expect clip == unstruck[0] and tray == unstruck[2]
  expect lid.name == "Lid" and lid.flaw is not none
}

test "a struck-out value is shown as the reason, though the plain version hides it" {
  line = "Bend: angle 90, flange <s>2</s>5, thickness 2, punch P1, die V12"
  page = "Part: Lid\n{line}"
  expect mail.read(two_versions(without_strike_tags(page), page)).parts
      .map(part => part.flaw else "")
    == [
      `"Bend: angle 90, flange ~25, thickness 2, punch P1, die V12" has a flange that isn't`
        + " a number of millimeters above 0",
    ]
}

test "a struck-out copy of a list makes its part unreadable" {
  page = "<s>{list_of("Lid")}</s>{list_of("Lid")}"
  expect mail.read(two_versions(without_strike_tags(page), page)).parts
    == [Part { ..part_named("Lid"), flaw: struck_reason }]
}

test "a strike on a mention, a note or a column that isn't read leaves the part as it is" {
  rows = "{titles},rev\nLid,90,25,2,P1,V12,<s>5</s>"
  (page, warning) = each(
    ("<s>Part: Lid</s>\n{list_of("Lid")}", `a mention of "Lid" is struck out`),
    ("{list_of("Lid")}Rev: <s>5</s>", `"Rev: ~5" wasn't read`),
    (rows, `the column "rev" wasn't read`),
  )

  request = mail.read(Form.as_divs.body(page))
  expect request.parts == [part_named("Lid")] and request.warnings == [warning]
}

test "a typed tilde strikes nothing out" {
  expect mail.read(each(Form.all).body(list_of("~Lid"))).parts == [part_named("~Lid")]
}

test "a hidden row makes its part unreadable, and a hidden greeting doesn't" with scenarios {
  style = `style="height:15pt; display: none"`
  lids = html_rows([titles, "Lid,90,25,2,P1,V12"])
    + html_rows(["Lid,135,25,2,P1,V12"], start_tag: "<tr {style}>")
    + html_rows(["Foot,90,25,4,P3,V32"], start_tag: "<tr hidden>")
    + html_rows(["Tray,90,25,2,P1,V12"])
  trays = html_table([titles, "Tray,90,25,2,P1,V12", "Tray,135,25,2,P1,V12"])
  mailbox = message("Lids", html("<table>{lids}</table>"))
    + message("Trays", html("<div {style}>A request from Acme</div>\n{trays}"))

  first = "{heading("Lids")}{light_group}  Tray  1 bend x 17 s  17 s\n"
    + with_unreadable(["Lid   {struck_reason}", "Foot  {struck_reason}"], 17)
  second =
    "{heading("Trays", 2)}{light_group}  Tray  2 bends x 17 s  34 s\nTime\n{times_of(600, 34)}"
  with_tool(() => expect_quotes(mailbox, 1, "{first}\n{second}"))
}

test "a raised digit doesn't join its number, even in the plain version" with scenarios {
  rows =
    html_table([titles, "Lid,15<sup>0</sup>,25,2,P1,V12", "Tray,90<sup>&deg;</sup>,25,2,P1,V12"])
  content = multipart("alternative", [
    plain("{titles}\nLid,150,25,2,P1,V12\nTray,90,25,2,P1,V12\n"),
    html(rows),
  ])

  quote = "{heading("Lids")}{light_group}  Tray  1 bend x 17 s  17 s\n" + with_unreadable(
    [`Lid  "Lid 15~0 25 2 P1 V12" has an angle that isn't a number of degrees`],
    17,
  )
  with_tool(() => expect_quotes(message("Lids", content), 1, quote))
}

// What a page may do to a row of its table. "@" stands for an attribute that hides its element.
table Markup  | is_shown: Bool | start: Str                              | angle: Str {
  nothing     | true           | "<tr>"                                  | "135"
  displayed   | true           | "<tr style=display:block>"              | "135"
  look_alike  | true           | "<tr aria-hidden=true class=hidden title=display:none>" | "135"
  empty_span  | true           | "<tr>"                                  | "<span @> </span>135<img @>"
  degree_sign | true           | "<tr>"                                  | "135<sup>&deg;</sup>"
  on_row      | false          | "<tr @>"                                | "135"
  around_row  | false          | "<tbody @><tr style=display:table-row>" | "135"
  on_value    | false          | "<tr>"                                  | "<span @><b>135</b></span>"
  on_digit    | false          | "<tr>"                                  | "<span @>1</span>35"
  raised      | false          | "<tr>"                                  | "13<sup>5</sup>"
  raised_deep | false          | "<tr>"                                  | "<b>1</b><SUP><span>35</span></SUP>"
}

table Hiding | attribute: Str {
  bare       | "hidden"
  with_value | `HIDDEN="hidden"`
  style      | "style=display:none"
  spaced     | `style="height:15pt; DISPLAY : None ;"`
  important  | `style="display:none !important; display:block"`
}

data MarkedRow { name: PartName, markup: Markup, hiding: Hiding }
type MarkedRows = List<MarkedRow> where it.size <= 5

fn MarkedRow.html(self) -> Text {
  "{@markup.start}<td>{@name.name}<td>{@markup.angle}<td>25<td>2<td>P1<td>V12</tr></tbody>".replace(
    "@",
    @hiding.attribute,
  )
}

test "a part is quoted exactly if all of its rows are shown as they're read" (rows: MarkedRows) {
  cells = "<tr><td>{titles.replace(",", "<td>")}</tr>{rows.map(row => row.html()).join("")}"
  page = html("<table>{cells}</table>")

  // A plain version may have the hidden rows or not, and is the one that's read if it has more
  // lists.
  typed = each(rows, rows.filter(row => row.markup.is_shown))
    .map(row => "{row.name.name},135,25,2,P1,V12\n")
  text = "{each("", list_of("Clip") + list_of("Foot") + list_of("Hook"))}{titles}\n{typed.join("")}"
  request = mail.read(
    each(
      page,
      multipart("alternative", [plain(text), page]),
      multipart("mixed", [plain("Hi"), "Content-Disposition: attachment\n{page}"]),
    )
  )

  for name, own in rows.group_by(row => row.name) {
    part = request.parts.first_where(part => part.name == name.name) else panic("no part is lost")
    if own.all(row => row.markup.is_shown) {
      expect part == Part { name: name.name, bends: own.map(_ => bend(135)) }
    } else {
      expect part.flaw is not none
    }
  }
}

test "a struck-out or hidden quantity makes just its own part unreadable, even a mention's" {
  line = each(
    "Qty: <s>250</s>",
    "<s>Qty: 250</s>",
    "Qty <b hidden>10, 25, 50, 100</b>",
    "Qty: <s>250</s> 500",
    "Qty: 250<br><s>Qty: 250</s>",
    "Qty: 25<sup>0</sup>",
  )

  lid = each(
    "Part: Lid\n{line}\n{right}\n",
    "Part: Lid\n{right}\n{line}\n{right}\n",
    "Part: Lid\n{line}\n{list_of("Lid")}",
    "<s>Part: Lid</s>\nQty: 250\n{list_of("Lid")}",
    "Part: Lid, {line}\n{each("{right}\n", list_of("Lid"))}",
    "{each("Part,Qty\nLid,<s>250</s>", "Part,Qty\n<s>Lid</s>,250", "<s>Part,Qty\nLid,250</s>")}\n{list_of("Lid")}",
    "{titles},qty\nLid,90,25,2,P1,V12,<s>250</s>\n",
  )

  page = "{lid}{list_of("Tray")}Qty: 40\n"
  text = marks.without_strikes(plain_text.from_html(page.replace("\n", "<br>")))
  request = mail.read(each(Form.as_divs.body(page), two_versions(text, page)))
  expect request.parts.map(part => part.flaw else "") == [struck_reason, ""]
  expect request.warnings == []
}

test "a struck-out quantity that belongs to no part only warns" {
  above = each("{titles}\nLid,90,25,2,P1,V12\n", "{list_of("Lid")}\nThanks\n")
  request = mail.read(Form.as_divs.body("{above}<s>Qty: 10, 25, 50, 100</s>"))
  expect request.parts == [part_named("Lid")]
  expect request.warnings == [`"Qty: ~10, 25, 50, 100" belongs to no part`]
}

test "a struck-out bend isn't quoted, though the plain version adds a link to its part's name" {
  versions = multipart("alternative", [
    plain("{list_of("Lid<https://example.com/lid.pdf>")}{sharp}"),
    Form.as_divs.body("{list_of("<a href=lid.pdf>Lid</a>")}<s>{sharp}</s>"),
  ])

  expect mail.read(versions).parts.map(part => (part.name, part.flaw is none)) == [("Lid", false)]
}

test "a struck-out mention gives its warning, though the plain version hides the strike" {
  note = two_versions("Part: Lid", "<s>Part: Lid</s>")
  request = mail.read(multipart("mixed", [
    note,
    attached("a.txt", "text/plain", codec.base64(list_of("Lid"))),
  ]))
  expect request.warnings == [`a mention of "Lid" is struck out`]
}

test "a page that has a strike reads the same with a plain version as without" (
  above: Passages,
  struck: Passage,
  below: Passages,
) {
  if struck is :blank { return }
  (start, end) = ("{list_of("Clip")}{passages_text(above)}", "\n{passages_text(below)}")
  page = Form.as_divs.body("{start}<s>{struck.text}</s>{end}")
  name = each("Clip", "Clip<clip.pdf>")
  text = "{start}{struck.text}{end}".replace("Clip", name)
  var expected = mail.read(page)
  linked = mail.read(plain(text)).parts[0]
  if name != "Clip" and linked.flaw is not none and not linked.quantities.is_empty() {
    expected.parts.push(linked.as_mention())
  }

  if name != "Clip" and linked.flaw is none {
    at = expected.warnings.count(warning => not warning.ends_with("counted once"))
    expected.warnings.insert(at, "\"{name}\" is listed only in the body's other version")
  }

  expect mail.read(multipart("alternative", [plain(text), page])) == expected
}

test "a strike in either version refuses a part that would go by the HTML" {
  (wrapped, whole) = (Telling.wrapped.of("Lid") + list_of("Tray"), Telling.two.of("Lid"))
  (text, page) = each(
    (wrapped, whole.replace("45", each("<s>45</s>", "<b hidden>45</b>", "4<sup>5</sup>"))),
    (wrapped.replace("90,", "9\u{336}0\u{336},"), whole),
  )

  [lid, tray] = mail.read(two_versions(text, page)).parts else panic("two parts")
  expect lid.flaw is not none and tray == part_named("Tray")
}

test "a strike in earlier mail changes no part, and doesn't hide where that begins" {
  earlier = "From: Ann\nSent: Monday\n{list_of("Tray").replace("90", "45")}{list_of("Lid")}"
  text = "{list_of("Tray")}{earlier}"
  struck = "{list_of("Tray")}<s>{earlier}</s>"
  content = each(
    each(Form.as_divs, :as_paragraphs).body(struck),
    two_versions(text, struck),
    multipart("alternative", [
      plain(text),
      Form.as_divs.body("{list_of("Tray")}<s>{list_of("Lid")}</s>"),
    ]),
  )

  request = mail.read("Subject: Re: a\n{content}")
  expect request.parts == [part_named("Tray")] and request.warnings == [earlier_warning]
}
