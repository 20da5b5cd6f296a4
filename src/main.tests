// These tests run the real main on a simulated machine. Other subjects' tests run it by the helpers
// here.
import server/scenarios { CommandResult, run_command, start_command, write_file }
import ./drawn_mail { DrawnMailbox, DrawnShop }
import ./expected { heading, lid_quote, light_group, times_of }
import ./messages { from_line, html, html_table, message, plain }
import ./printed
import ./samples { foot, lid_list, right, shallow, sharp, shop_json, thin, titles }

const requests: Str = embed "../examples/requests.mbox"

pub fn run_on(mailbox: Str, flags: Str = "") -> CommandResult {
  run_command("{flags} --shop shop -".trim(), input: mailbox)
}

pub fn expect_quotes(mailbox: Str, exit_code: u8, stdout: Str, flags: Str = "") {
  run = run_on(mailbox, flags)
  expect run.stdout == stdout
  expect run.exit_code == exit_code
}

pub fn with_tool(scene: fn()) {
  scenarios.run(main, autostart: false, files: [("shop", shop_json), ("mail", requests)], scene)
}

const quotes: Str = embed "../examples/quotes.txt"

test "the example mailbox gives the example quotes" with scenarios {
  with_tool(() => {
    expect run_command("--shop shop mail") == CommandResult {
      exit_code: 1,
      stdout: quotes,
      stderr: "bend-quotes: 2 quotes, 1 with unreadable parts or warnings\n",
    }
  })
}

const readme: Str = embed "../README.md"

// Returns the lines between these two pieces of README.md, without their indentation.
fn shown_between(start: Str, end: Str) -> Text {
  rest = readme.cut_text(start).1 else panic("README.md has that text")
  rest.cut_text(end).0.lines().map(line => "{line.trim_prefix("    ")}\n").join("")
}

test "the first request in README.md gives the quote that it shows" with scenarios {
  request = shown_between("tmp/main --shop examples/shop.json - <<'END'\n", "    END\n")
  with_tool(() => expect_quotes(request, 0, shown_between("share one setup:\n\n", "\n## ")))
}

test "each request in any mailbox gets a quote that shows its own parts and figures" (
  drawn_shop: DrawnShop,
  drawn: DrawnMailbox,
) with scenarios {
  var mailbox = ""
  for at, request in drawn { mailbox += request.message(at + 1) }

  with_tool(() => {
    write_file("shop", drawn_shop.json())
    run = run_on(mailbox)
    shown = printed.read_quotes(run.stdout)
    expect shown.size == drawn.size
    for at, request in drawn { request.expect_quote(at + 1, drawn_shop, shown[at]) }

    to_check = drawn.count(request => request.needs_checking())
    remark = if to_check > 0 { ", {to_check} with unreadable parts or warnings" } else { "" }
    expect run.stderr == "bend-quotes: {drawn.size.with_noun("quote", "quotes")}{remark}\n"
    expect run.exit_code == if to_check > 0 { 1 } else { 0 }

    flagged = run_on(mailbox, "--subtotals")
    summed = printed.read_quotes(flagged.stdout)
    expect summed.size == drawn.size
    for at, request in drawn { request.expect_subtotals(drawn_shop, shown[at], summed[at]) }
    expect flagged.stderr == run.stderr and flagged.exit_code == run.exit_code
  })
}

test "each request pays for its own setups" with scenarios {
  with_tool(() => {
    expect run_on("{from_line}\n{lid_list}\n".repeat(2)) == CommandResult {
      stdout: "{lid_quote(1)}\n{lid_quote(2)}",
      stderr: "bend-quotes: 2 quotes\n",
    }

    expect run_on("") == CommandResult { stderr: "bend-quotes: 0 quotes\n" }
  })
}

test "a message with no bend list still gets a quote, with a warning" with scenarios {
  with_tool(() => {
    run = run_on("{from_line}Subject: Hi\n\nAre you open?\n")
    expect run.exit_code == 1
    expect run.stdout.contains("Warnings\n  no bend list was found\nTime\n  Setup         0 s\n")
  })
}

test "each unreadable part is explained" with scenarios {
  parts = [
    "Part: A\n",
    "Part: B\nBend: angle 90\n",
    "Part: C\nBend: angle 90, flange 25, thickness 2, punch P9, die V12\n",
    "Part: D\nBend: angle 90, flange 25, thickness 5.5, punch P3, die V32\n",
    "{lid_list}{thin}\n",
  ]

  with_tool(() => {
    expect run_on("{from_line}\n{parts.join("")}").stdout.contains("""
      Unreadable parts
        A    no bends were found for it
        B    "Bend: angle 90" has no flange
        C    bend 1: no station has punch P9 and die V12
        D    there's no rate for 5.5 mm
        Lid  its bends give different thicknesses
      Time, without the unreadable parts
      """)
  })
}

test "a sender can't forge a line, hide a request or swallow the next one" with scenarios {
  with_tool(() => {
    expect run_on("{from_line}Subject: =?utf-8?Q?a=0ATime=1B?=\n\n{lid_list}").stdout
      == lid_quote(1, "a\u{fffd}Time\u{fffd}")

    second = "\n{from_line}X-IMAP: 1 2\n\n{lid_list}"
    expect run_on(
      "{from_line}Content-Length: {lid_list.size + second.size}\n\n{lid_list}{second}"
    ).stdout == "{lid_quote(1)}\n{lid_quote(2)}"
  })
}

test "a mail server's own first message isn't a request" with scenarios {
  with_tool(() => {
    expect run_on("{from_line}X-IMAP: 1 2\n\nFolder data\n\n{from_line}\n{lid_list}").stdout
      == lid_quote(1)
  })
}

fn refused(message: Str) -> CommandResult {
  CommandResult { exit_code: 2, stderr: "bend-quotes: {message}\n" }
}

test "a file that can't be used stops the run" with scenarios {
  with_tool(() => {
    expect run_command(each("--shop x mail", "--shop shop x"))
      == refused(`"x": no such file or folder`)
    expect run_command("--shop shop shop") == refused(
      "shop: the file isn't an mbox, because it doesn't begin with a From line that ends in LF or CR LF"
    )
    write_file("empty", `{"stations": [], "rates": []}`)
    expect run_command("--shop empty mail") == refused("empty: there are no stations")
    expect run_command("mail").exit_code == 2
  })
}

test "lost output ends the run with 3" with scenarios {
  with_tool(() => {
    process = start_command("--shop shop mail")
    process.close_output()
    expect process.wait_for_exit(1m) == 3
  })
}

test "a row of a pasted table is shown with spaces between its cells" with scenarios {
  rows: List<Text> = [titles, "Lid,90,25,14 ga,P1,V12", "Tray,90,25,2,P1,V12"]
  content = html(html_table(rows))
  quote = "{heading("Covers")}{light_group}  Tray  1 bend x 17 s  17 s\nUnreadable parts\n"
    + `  Lid  "Lid 90 25 14 ga P1 V12" has a thickness that isn't a number of millimeters above 0`
    + "\nTime, without the unreadable parts\n{times_of(600, 17)}"
  with_tool(() => expect_quotes(message("Covers", content), 1, quote))
}

test "a subject that's folded with a tab is shown on one line" with scenarios {
  with_tool(
    () => expect_quotes(message("New\n\tcovers", plain(lid_list)), 0, lid_quote(1, "New covers"))
  )
}

test "three stations are set up in place of one, if that saves a second" with scenarios {
  ranges = [
    ("Wide", 601, 30, 170),
    ("Low", 200, 30, 60),
    ("Middle", 200, 61, 120),
    ("High", 200, 121, 170),
  ]
  stations = ranges.map(((name, seconds, low, high)) => """
    \{"name": "{name}", "punch": "P1", "die": "V12", "setup_seconds": {seconds},
    "min_angle": {low}, "max_angle": {high}, "min_thickness": 0.8, "max_thickness": 2}
    """)
  rates = `[{"up_to_thickness": 3, "seconds_per_bend": 17}]`

  with_tool(() => {
    write_file("shop", "\{\"stations\": [{stations.join(",")}], \"rates\": {rates}}")
    expect_quotes(message("Lids", plain("Part: Lid\n{sharp}\n{right}\n{shallow}\n")), 0, """
      {heading("Lids")}Setups
        Low     punch P1, die V12  200 s
        Middle  punch P1, die V12  200 s
        High    punch P1, die V12  200 s
      Group 1: Low + Middle + High
        Lid  3 bends x 17 s  51 s
      Time
      {times_of(600, 51)}
      """)
  })
}

test "parts share the one station that makes both, and those that the shop can't make add none"
    with scenarios {
  body = "{lid_list}Part: Hook\n{sharp}\nPart: Step\n{right}\n{thin}\n"
    + "Part: Slab\n{foot.replace("ss 4", "ss 6")}\nPart: Bead\n{right.replace("P1", "R9")}\n"
  with_tool(() => expect_quotes(message("Shop", plain(body)), 1, """
    {heading("Shop")}Setups
      Acute  punch P1, die V12  720 s
    Group 1: Acute
      Lid   1 bend x 17 s  17 s
      Hook  1 bend x 17 s  17 s
    Unreadable parts
      Step  its bends give different thicknesses
      Slab  there's no rate for 6 mm
      Bead  bend 1: no station has punch R9 and die V12
    Time, without the unreadable parts
    {times_of(720, 34)}
    """))
}
