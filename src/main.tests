// These tests run the real main on a simulated machine.
import server/scenarios { CommandResult, run_command, start_command, write_file }
import ./samples { shop_json }

const requests: Str = embed "../examples/requests.mbox"
const quotes: Str = embed "../examples/quotes.txt"

const separator = "From ann@example.com Tue Jan  5 09:12:00 2027\n"
const lid = "Part: Lid\nBend: angle 90, flange 25, thickness 2, punch P1, die V12\n"

fn with_tool(scene: fn()) {
  scenarios.run(main, autostart: false, files: [("shop", shop_json), ("mail", requests)], scene)
}

fn run_on(mailbox: Str) -> CommandResult { run_command("--shop shop -", input: mailbox) }

fn lid_quote(number: Int, subject: Str = "(none)") -> Text {
  """
    Quote {number}
      From     (none)
      Subject  {subject}
      Date     (none)
    Setups
      Light  punch P1, die V12  600 s
    Group 1: Light
      Lid  1 bend x 17 s  17 s
    Time
      Setup        600 s
      Bending       17 s
      Total        617 s
      Rounded up  11 min

    """
}

test "the example mailbox gives the example quotes" with scenarios {
  with_tool(() => {
    expect run_command("--shop shop mail") == CommandResult {
      exit_code: 1,
      stdout: quotes,
      stderr: "bend-quotes: 2 quotes, 1 with unreadable parts or warnings\n",
    }
  })
}

test "each request pays for its own setups" with scenarios {
  with_tool(() => {
    expect run_on("{separator}\n{lid}\n".repeat(2)) == CommandResult {
      stdout: "{lid_quote(1)}\n{lid_quote(2)}",
      stderr: "bend-quotes: 2 quotes\n",
    }

    expect run_on("") == CommandResult { stderr: "bend-quotes: 0 quotes\n" }
  })
}

test "a message with no bend list still gets a quote, with a warning" with scenarios {
  with_tool(() => {
    run = run_on("{separator}Subject: Hi\n\nAre you open?\n")
    expect run.exit_code == 1
    expect run.stdout.contains("Warnings\n  no bend list was found\nTime\n  Setup         0 s\n")
  })
}

test "each unreadable part is explained" with scenarios {
  parts = [
    "Part: A\n",
    "Part: B\nBend: angle 90\n",
    "Part: C\nBend: angle 90, flange 25, thickness 2, punch P9, die V12\n",
    "Part: D\nBend: angle 90, flange 25, thickness 5.5, punch P3, die V32\n",
    "{lid}Bend: angle 90, flange 25, thickness 1, punch P1, die V12\n",
  ]

  with_tool(() => {
    expect run_on("{separator}\n{parts.join("")}").stdout.contains("""
      Unreadable parts
        A    no bends were found for it
        B    "Bend: angle 90" has no flange
        C    bend 1: no station has punch P9 and die V12
        D    there's no rate for 5.5 mm
        Lid  its bends give different thicknesses
      Time, without the unreadable parts
      """)
  })
}

test "a sender can't forge a line, hide a request or swallow the next one" with scenarios {
  with_tool(() => {
    expect run_on("{separator}Subject: =?utf-8?Q?a=0ATime=1B?=\n\n{lid}").stdout
      == lid_quote(1, "a\u{fffd}Time\u{fffd}")

    second = "\n{separator}X-IMAP: 1 2\n\n{lid}"
    expect run_on("{separator}Content-Length: {lid.size + second.size}\n\n{lid}{second}").stdout
      == "{lid_quote(1)}\n{lid_quote(2)}"
  })
}

test "a mail server's own first message isn't a request" with scenarios {
  with_tool(() => {
    expect run_on("{separator}X-IMAP: 1 2\n\nFolder data\n\n{separator}\n{lid}").stdout
      == lid_quote(1)
  })
}

fn refused(message: Str) -> CommandResult {
  CommandResult { exit_code: 2, stderr: "bend-quotes: {message}\n" }
}

test "a file that can't be used stops the run" with scenarios {
  with_tool(() => {
    expect run_command(each("--shop x mail", "--shop shop x"))
      == refused(`"x": no such file or folder`)
    expect run_command("--shop shop shop") == refused(
      "shop: the file isn't an mbox, because it doesn't begin with a From line that ends in LF or CR LF"
    )
    write_file("empty", `{"stations": [], "rates": []}`)
    expect run_command("--shop empty mail") == refused("empty: there are no stations")
    expect run_command("mail").exit_code == 2
  })
}

test "lost output ends the run with 3" with scenarios {
  with_tool(() => {
    process = start_command("--shop shop mail")
    process.close_output()
    expect process.wait_for_exit(1m) == 3
  })
}
