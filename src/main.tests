// These tests run the real main on a simulated machine. Other subjects' tests run it by the helpers
// here.
import codec
import server/scenarios { CommandResult, run_command, start_command, write_file }
import ./drawn_mail { DrawnMailbox, DrawnShop }
import ./expected {
  clips_without_lid, heading, lid_quote, light_group, many_lids, times_of, unread_numbers, untimed,
  with_unreadable,
}
import ./messages { attached, csv, divs, from_line, html, html_table, message, multipart, plain }
import ./printed
import ./samples {
  clip_list, foot, lid_and_clip, lid_list, right, shallow, sharp, shop_json, thin, titles,
  tray_list,
}

const requests: Str = embed "../examples/requests.mbox"

pub fn run_on(mailbox: Str, flags: Str = "") -> CommandResult {
  run_command("{flags} --shop shop -".trim(), input: mailbox)
}

pub fn expect_quotes(mailbox: Str, exit_code: u8, stdout: Str, flags: Str = "") {
  run = run_on(mailbox, flags)
  expect run.stdout == stdout
  expect run.exit_code == exit_code
}

pub fn with_tool(scene: fn()) {
  scenarios.run(main, autostart: false, files: [("shop", shop_json), ("mail", requests)], scene)
}

const quotes: Str = embed "../examples/quotes.txt"

test "the example mailbox gives the example quotes" with scenarios {
  with_tool(() => {
    expect run_command("--shop shop mail") == CommandResult {
      exit_code: 1,
      stdout: quotes,
      stderr: "bend-quotes: 2 quotes, 1 with unreadable parts or warnings\n",
    }
  })
}

const readme: Str = embed "../README.md"

// Returns the lines between these two pieces of README.md, without their indentation.
fn shown_between(start: Str, end: Str) -> Text {
  rest = readme.cut_text(start).1 else panic("README.md has that text")
  rest.cut_text(end).0.lines().map(line => "{line.trim_prefix("    ")}\n").join("")
}

test "the first request in README.md gives the quote that it shows" with scenarios {
  request = shown_between("tmp/main --shop examples/shop.json - <<'END'\n", "    END\n")
  with_tool(() => expect_quotes(request, 0, shown_between("share one setup:\n\n", "\n## ")))
}

test "each request in any mailbox gets a quote that shows its own parts and figures" (
  drawn_shop: DrawnShop,
  drawn: DrawnMailbox,
) with scenarios {
  var mailbox = ""
  for at, request in drawn { mailbox += request.message(at + 1) }

  with_tool(() => {
    write_file("shop", drawn_shop.json())
    run = run_on(mailbox)
    shown = printed.read_quotes(run.stdout)
    expect shown.size == drawn.size
    for at, request in drawn { request.expect_quote(at + 1, drawn_shop, shown[at]) }

    to_check = drawn.count(request => request.needs_checking())
    remark = if to_check > 0 { ", {to_check} with unreadable parts or warnings" } else { "" }
    expect run.stderr == "bend-quotes: {drawn.size.with_noun("quote", "quotes")}{remark}\n"
    expect run.exit_code == if to_check > 0 { 1 } else { 0 }

    flagged = run_on(mailbox, "--subtotals")
    summed = printed.read_quotes(flagged.stdout)
    expect summed.size == drawn.size
    for at, request in drawn { request.expect_subtotals(drawn_shop, shown[at], summed[at]) }
    expect flagged.stderr == run.stderr and flagged.exit_code == run.exit_code
  })
}

test "each request pays for its own setups" with scenarios {
  with_tool(() => {
    expect run_on("{from_line}\n{lid_list}\n".repeat(2)) == CommandResult {
      stdout: "{lid_quote(1)}\n{lid_quote(2)}",
      stderr: "bend-quotes: 2 quotes\n",
    }

    expect run_on("") == CommandResult { stderr: "bend-quotes: 0 quotes\n" }
  })
}

test "a message with no bend list still gets a quote, with a warning" with scenarios {
  with_tool(() => {
    run = run_on("{from_line}Subject: Hi\n\nAre you open?\n")
    expect run.exit_code == 1
    expect run.stdout.contains("Warnings\n  no bend list was found\nTime\n  Setup         0 s\n")
  })
}

test "each unreadable part is explained" with scenarios {
  parts = [
    "Part: A\n",
    "Part: B\nBend: angle 90\n",
    "Part: C\nBend: angle 90, flange 25, thickness 2, punch P9, die V12\n",
    "Part: D\nBend: angle 90, flange 25, thickness 5.5, punch P3, die V32\n",
    "{lid_list}{thin}\n",
  ]

  with_tool(() => {
    expect run_on("{from_line}\n{parts.join("")}").stdout.contains("""
      Unreadable parts
        A    no bends were found for it
        B    "Bend: angle 90" has no flange
        C    bend 1: no station has punch P9 and die V12
        D    there's no rate for 5.5 mm
        Lid  its bends give different thicknesses
      Time, without the unreadable parts
      """)
  })
}

test "a sender can't forge a line, hide a request or swallow the next one" with scenarios {
  with_tool(() => {
    expect run_on("{from_line}Subject: =?utf-8?Q?a=0ATime=1B?=\n\n{lid_list}").stdout
      == lid_quote(1, "a\u{fffd}Time\u{fffd}")

    second = "\n{from_line}X-IMAP: 1 2\n\n{lid_list}"
    expect run_on(
      "{from_line}Content-Length: {lid_list.size + second.size}\n\n{lid_list}{second}"
    ).stdout == "{lid_quote(1)}\n{lid_quote(2)}"
  })
}

test "a mail server's own first message isn't a request" with scenarios {
  with_tool(() => {
    expect run_on("{from_line}X-IMAP: 1 2\n\nFolder data\n\n{from_line}\n{lid_list}").stdout
      == lid_quote(1)
  })
}

fn refused(message: Str) -> CommandResult {
  CommandResult { exit_code: 2, stderr: "bend-quotes: {message}\n" }
}

test "a file that can't be used stops the run" with scenarios {
  with_tool(() => {
    expect run_command(each("--shop x mail", "--shop shop x"))
      == refused(`"x": no such file or folder`)
    expect run_command("--shop shop shop") == refused(
      "shop: the file isn't an mbox, because it doesn't begin with a From line that ends in LF or CR LF"
    )
    write_file("empty", `{"stations": [], "rates": []}`)
    expect run_command("--shop empty mail") == refused("empty: there are no stations")
    expect run_command("mail").exit_code == 2
  })
}

test "lost output ends the run with 3" with scenarios {
  with_tool(() => {
    process = start_command("--shop shop mail")
    process.close_output()
    expect process.wait_for_exit(1m) == 3
  })
}

test "a row of a pasted table is shown with spaces between its cells" with scenarios {
  rows: List<Text> = [titles, "Lid,90,25,14 ga,P1,V12", "Tray,90,25,2,P1,V12"]
  content = html(html_table(rows))
  quote = "{heading("Covers")}{light_group}  Tray  1 bend x 17 s  17 s\nUnreadable parts\n"
    + `  Lid  "Lid 90 25 14 ga P1 V12" has a thickness that isn't a number of millimeters above 0`
    + "\nTime, without the unreadable parts\n{times_of(600, 17)}"
  with_tool(() => expect_quotes(message("Covers", content), 1, quote))
}

test "a subject that's folded with a tab is shown on one line" with scenarios {
  with_tool(
    () => expect_quotes(message("New\n\tcovers", plain(lid_list)), 0, lid_quote(1, "New covers"))
  )
}

test "three stations are set up in place of one, if that saves a second" with scenarios {
  ranges = [
    ("Wide", 601, 30, 170),
    ("Low", 200, 30, 60),
    ("Middle", 200, 61, 120),
    ("High", 200, 121, 170),
  ]
  stations = ranges.map(((name, seconds, low, high)) => """
    \{"name": "{name}", "punch": "P1", "die": "V12", "setup_seconds": {seconds},
    "min_angle": {low}, "max_angle": {high}, "min_thickness": 0.8, "max_thickness": 2}
    """)
  rates = `[{"up_to_thickness": 3, "seconds_per_bend": 17}]`

  with_tool(() => {
    write_file("shop", "\{\"stations\": [{stations.join(",")}], \"rates\": {rates}}")
    expect_quotes(message("Lids", plain("Part: Lid\n{sharp}\n{right}\n{shallow}\n")), 0, """
      {heading("Lids")}Setups
        Low     punch P1, die V12  200 s
        Middle  punch P1, die V12  200 s
        High    punch P1, die V12  200 s
      Group 1: Low + Middle + High
        Lid  3 bends x 17 s  51 s
      Time
      {times_of(600, 51)}
      """)
  })
}

// The end of a quote of one Lid, with a warning for each of these titles.
fn lid_with_unread_numbers(column_titles: [Text]) -> Text {
  "{light_group}  Lid  1 bend x 17 s  17 s\nWarnings\n{unread_numbers(column_titles)}"
    + "Time\n{times_of(600, 17)}"
}

test "a price grid gives a warning for each number in its titles" with scenarios {
  grid = csv("Lid,90,25,2,P1,V12,,,\n", "{titles},Qty 10,Qty 50,Qty 100")
  order = plain("{lid_list}\nPart,Qty 10,Qty 50\nLid,,\n")
  rows = html_table(["Part,Quantity 25,Qty (50 pcs)", "Lid,&nbsp;,&nbsp;"])
  pasted = html("Part: Lid<br>{right}\n<br><br>{rows}")
  mailbox = message("Grid", grid) + message("Order list", order) + message("Pasted", pasted)
  with_tool(() => expect_quotes(mailbox, 1, """
    {heading("Grid")}{lid_with_unread_numbers(["Qty 10", "Qty 50", "Qty 100"])}
    {heading("Order list", 2)}{lid_with_unread_numbers(["Qty 10", "Qty 50"])}
    {heading("Pasted", 3)}{lid_with_unread_numbers(["Quantity 25", "Qty (50 pcs)"])}
    """))
}

test "a target price under a title's number isn't quoted as pieces without a warning"
    with scenarios {
  prices = csv("Lid,90,25,2,P1,V12,3\nClip,90,25,1,P1,V12,\n", "{titles},Qty 100")
  with_tool(() => expect_quotes(message("Target price", prices), 1, """
    {heading("Target price")}{light_group}  Lid   3 pcs x 1 bend x 17 s  51 s
      Clip          1 bend x 12 s  12 s
    Warnings
    {unread_numbers(["Qty 100"])}{untimed("Clip")}Time
    {times_of(600, 63)}
    """))
}

test "a price grid gives its warning, though the plain version has lost its columns"
    with scenarios {
  text = "{lid_list}\nPlease fill in:\nPart Qty 100\nLid 3\n"
  page = "{divs(lid_list)}<br>Please fill in:{html_table(["Part,Qty 100", "Lid,3"])}"
  versions = multipart("alternative", [plain(text), html(page)])
  with_tool(() => expect_quotes(message("Grid", versions), 1, """
    {heading("Grid")}{light_group}  Lid  3 pcs x 1 bend x 17 s  51 s
    Warnings
    {unread_numbers(["Qty 100"])}Time
    {times_of(600, 51)}
    """))
}

test "a header's warnings come once, in its columns' order" with scenarios {
  rows = "Lid,90,25,2,P1,V12,S275,5,,,\nLid,135,12,2,P1,V12,S275,5,,,\n"
  sheet = csv(rows, "{titles},Material,Qty,Qty 50,Notes,Qty 100")
  with_tool(() => expect_quotes(message("In order", sheet), 1, """
    {heading("In order")}{light_group}  Lid  5 pcs x 2 bends x 17 s  170 s
    Warnings
      the column "Material" wasn't read
      the number in the title "Qty 50" wasn't read
      the column "Notes" wasn't read
      the number in the title "Qty 100" wasn't read
    Time
    {times_of(600, 170)}
    """))
}

test "a number in a field's title, a heading or earlier mail gives no warning" with scenarios {
  sheet = csv("Lid,90,25,2,P1,V12,250,\n", "{titles},Qty (pcs),Angle 2")
  reply = "Part: Lid\nQty: 250\n{right}\n\n-----Original Message-----\nPart,Qty 10,Qty 50\nLid,,\n"
  mailbox = message("No number", sheet)
    + message("Heading", plain("Part: Lid (qty 250)\n{right}\n"))
    + message("RE: Grid", plain(reply))

  lids = "{light_group}{many_lids}Time\n{times_of(600, 4250)}"
  with_tool(() => expect_quotes(mailbox, 0, """
    {heading("No number")}{lids}
    {heading("Heading", 2)}{lids}
    {heading("RE: Grid", 3)}{lids}
    """))
}

test "a value with no title makes its part unreadable, or warns if it's on the left"
    with scenarios {
  second_bend =
    csv("Lid,90,25,2,P1,V12,135,12,2,G2,V12\nClip,90,25,1,P1,V12,,,,,\n", "{titles},,,,,")
  breaks = plain("{lid_and_clip}Part,Qty,,\nLid,10,50,100\nClip,40,,\n")
  numbered = csv("1,Lid,90,25,2,P1,V12\n2,Clip,90,25,1,P1,V12\n", ",{titles}")
  mailbox = message("Second bend", second_bend)
    + message("Breaks", breaks)
    + message("Row numbers", numbered)

  reason = "a value in its row has no title"
  with_tool(() => expect_quotes(mailbox, 1, """
    {heading("Second bend")}{light_group}  Clip  1 bend x 12 s  12 s
    {with_unreadable(["Lid  {reason}"], 12)}
    {heading("Breaks", 2)}{clips_without_lid(reason)}
    {heading("Row numbers", 3)}{light_group}  Lid   1 bend x 17 s  17 s
      Clip  1 bend x 12 s  12 s
    Warnings
      a column with no title wasn't read
    Time
    {times_of(600, 29)}
    """))
}

test "flowed, quoted-printable and base64 texts are decoded and quoted" with scenarios {
  flowed =
    "Content-Type: text/plain; format=flowed\n\n{lid_list.replace(" thickness", " \nthickness")}"
  latin = "Content-Type: text/plain; charset=iso-8859-1\n"
    + "Content-Transfer-Encoding: quoted-printable\n\n"
    + "Part: Caf=E9 sign\nBend: angle 90=B0, flange 25, thick=\nness 1, punch P1, die V12\n"
  rows = "{titles}\r\nFoot,90,60,4,P3,V32\r\nFoot,135,45,4,P3,V32\r\n".replace(",", ";")
  sheet = attached("bends.csv", "application/vnd.ms-excel", codec.base64(rows))
  mailbox = message("Wrapped", flowed)
    + message("Latin", latin)
    + message("Encoded", multipart("mixed", [plain("See the sheet.\n"), sheet]))

  with_tool(() => expect_quotes(mailbox, 0, """
    {lid_quote(1, "Wrapped")}
    {heading("Latin", 2)}{light_group}  Café sign  1 bend x 12 s  12 s
    Time
    {times_of(600, 12)}
    {heading("Encoded", 3)}Setups
      Heavy  punch P3, die V32  1200 s
    Group 1: Heavy
      Foot  2 bends x 35 s  70 s
    Time
    {times_of(1200, 70)}
    """))
}

test "an attached message is quoted, and a drawing or a quoted list only warns" with scenarios {
  attaching = multipart("mixed", [
    plain(lid_list),
    "Content-Type: message/rfc822\n\nSubject: Trays\n\n{tray_list}{shallow}\n",
    "Content-Type: application/pdf\nContent-Disposition: attachment; filename=lid.pdf\n\n%PDF-1.4\n",
  ])

  mailbox = message("Attached", attaching)
    + message("Quoted", plain("{lid_list}\nYou wrote:\n> Part: Tray\n> {right}\n"))
  with_tool(() => expect_quotes(mailbox, 1, """
    {heading("Attached")}{light_group}  Lid    1 bend x 17 s  17 s
      Tray  2 bends x 17 s  34 s
    Warnings
      the attachment "lid.pdf" isn't text, and wasn't read
    Time
    {times_of(600, 51)}
    {heading("Quoted", 2)}{light_group}  Lid  1 bend x 17 s  17 s
    Warnings
      a bend list in quoted text (>) wasn't read
    Time
    {times_of(600, 17)}
    """))
}

test "a damaged attachment's part is unreadable, and the body's is quoted" with scenarios {
  rows = codec.base64("{titles}\nFoot,90,60,4,P3,V32\n\n\n")
  content =
    multipart("mixed", [plain(lid_list), attached("bends.csv", "text/csv", "{rows}\n!!!\n")])
  with_tool(() => expect_quotes(message("Damaged", content), 1, """
    {heading("Damaged")}{light_group}  Lid  1 bend x 17 s  17 s
    Unreadable parts
      Foot  some of its bends may have been lost from the attachment "bends.csv"
    Warnings
      the attachment "bends.csv" is damaged or cut short
    Time, without the unreadable parts
    {times_of(600, 17)}
    """))
}

test "parts share the one station that makes both, and those that the shop can't make add none"
    with scenarios {
  body = "{lid_list}Part: Hook\n{sharp}\nPart: Step\n{right}\n{thin}\n"
    + "Part: Slab\n{foot.replace("ss 4", "ss 6")}\nPart: Bead\n{right.replace("P1", "R9")}\n"
  with_tool(() => expect_quotes(message("Shop", plain(body)), 1, """
    {heading("Shop")}Setups
      Acute  punch P1, die V12  720 s
    Group 1: Acute
      Lid   1 bend x 17 s  17 s
      Hook  1 bend x 17 s  17 s
    Unreadable parts
      Step  its bends give different thicknesses
      Slab  there's no rate for 6 mm
      Bead  bend 1: no station has punch R9 and die V12
    Time, without the unreadable parts
    {times_of(720, 34)}
    """))
}

test "a price grid that both versions have gives its warning once" with scenarios {
  page = "{divs(lid_list)}<br>{html_table(["Part,Qty 100", "Lid,3"])}"
  versions = multipart("alternative", [plain("{lid_list}\nPart,Qty 100\nLid,3\n"), html(page)])
  with_tool(() => expect_quotes(message("Both", versions), 1, """
    {heading("Both")}{light_group}  Lid  3 pcs x 1 bend x 17 s  51 s
    Warnings
    {unread_numbers(["Qty 100"])}Time
    {times_of(600, 51)}
    """))
}

test "a value with no title refuses its part from the version that isn't chosen" with scenarios {
  order = "<br>{html_table(["Part,Qty,", "Lid,10,50", "Clip,5,"])}"
  versions = multipart("alternative", [
    plain(lid_list + clip_list),
    html(divs(lid_list + clip_list) + order),
  ])
  with_tool(() => expect_quotes(message("No title", versions), 1, """
    {heading("No title")}{light_group}  Clip  5 pcs x 1 bend x 12 s  60 s
    {with_unreadable(["Lid  a value in its row has no title"], 60)}
    """))
}
