// What --subtotals adds to a quote.
import server/scenarios { write_file }
import ./drawn_mail { DrawnRequest, DrawnShop, Small }
import ./expected { both_setups, heading, light_group, times_of, untimed }
import ./main { expect_quotes, run_on, with_tool }
import ./messages { message, plain }
import ./printed
import ./samples { clip_list, foot, hooked, lid_list, right, shallow, sharp }

test "with --subtotals, a group ends with its setup and its subtotal" with scenarios {
  with_tool(
    () => expect_quotes(
      message("Covers", plain("{lid_list}{right}\n\n{clip_list}")),
      0,
      stdout: """
        {heading("Covers")}{light_group}  Lid       2 bends x 17 s   34 s
          Clip       1 bend x 12 s   12 s
          Setup                     600 s
          Subtotal                  646 s
        Time
        {times_of(600, 46)}
        """,
      flags: "--subtotals",
    )
  )
}

test "each group has a subtotal for each of the quote's options, if they're asked for"
    with scenarios {
  mailbox = message(
    "Breaks",
    plain(
      "Part: Lid\nQty: 10/50\n{right}\n{right}\n\n{clip_list}Qty: 5\n\nPart: Foot\nQty: 4/8/20\n{foot}\n"
    ),
  )

  times = """
    Time
      Setup       1800 s  1800 s  1800 s
      Bending      540 s  2040 s  2460 s
      Total       2340 s  3840 s  4260 s
      Rounded up  39 min  64 min  71 min

    """

  with_tool(() => {
    expect_quotes(
      mailbox,
      0,
      stdout: """
        {heading("Breaks")}{both_setups}Group 1: Light
          Lid       10/50 pcs x 2 bends x 17 s   340 s  1700 s  1700 s
          Clip           5 pcs x 1 bend x 12 s    60 s    60 s    60 s
          Setup                                  600 s   600 s   600 s
          Subtotal                              1000 s  2360 s  2360 s
        Group 2: Heavy
          Foot      4/8/20 pcs x 1 bend x 35 s   140 s   280 s   700 s
          Setup                                 1200 s  1200 s  1200 s
          Subtotal                              1340 s  1480 s  1900 s
        {times}
        """,
      flags: "--subtotals",
    )

    expect_quotes(mailbox, 0, """
      {heading("Breaks")}{both_setups}Group 1: Light
        Lid   10/50 pcs x 2 bends x 17 s  340 s  1700 s  1700 s
        Clip       5 pcs x 1 bend x 12 s   60 s    60 s    60 s
      Group 2: Heavy
        Foot  4/8/20 pcs x 1 bend x 35 s  140 s  280 s  700 s
      {times}
      """)
  })
}

test "a group's setup covers all of its stations" with scenarios {
  body = "Part: Channel, left hand\n{sharp}\n{hooked}\n\nPart: Foot\n{foot}\n{foot}\n"
  with_tool(
    () => expect_quotes(
      message("Channels", plain(body)),
      0,
      stdout: """
        {heading("Channels")}Setups
          Acute      punch P1, die V12   720 s
          Gooseneck  punch G2, die V12   840 s
          Heavy      punch P3, die V32  1200 s
        Group 1: Acute + Gooseneck
          Channel, left hand  2 bends x 17 s    34 s
          Setup                               1560 s
          Subtotal                            1594 s
        Group 2: Heavy
          Foot      2 bends x 35 s    70 s
          Setup                     1200 s
          Subtotal                  1270 s
        Time
          Setup       2760 s
          Bending      104 s
          Total       2864 s
          Rounded up  48 min

        """,
      flags: "--subtotals",
    )
  )
}

test "a group isn't billed for a station that an earlier group pays for" with scenarios {
  body = "{lid_list}Part: Channel\n{right}\n{hooked}\nPart: Hook\n{hooked}\n"
  with_tool(
    () => expect_quotes(
      message("Shared", plain(body)),
      0,
      stdout: """
        {heading("Shared")}Setups
          Light      punch P1, die V12  600 s
          Gooseneck  punch G2, die V12  840 s
        Group 1: Light
          Lid       1 bend x 17 s   17 s
          Setup                    600 s
          Subtotal                 617 s
        Group 2: Light + Gooseneck
          Channel   2 bends x 17 s   34 s
          Setup                     840 s
          Subtotal                  874 s
        Group 3: Gooseneck
          Hook      1 bend x 17 s  17 s
          Setup                     0 s
          Subtotal                 17 s
        Time
          Setup       1440 s
          Bending       68 s
          Total       1508 s
          Rounded up  26 min

        """,
      flags: "--subtotals",
    )
  )
}

test "a shared station is in the first group's subtotal, in each option" with scenarios {
  body = "Part: Lid\nQty: 10/50\n{shallow}\nPart: Channel\nQty: 5\n{shallow}\n{hooked}\n"
  with_tool(
    () => expect_quotes(
      message("Shared", plain(body)),
      0,
      stdout: """
        {heading("Shared")}Setups
          Light      punch P1, die V12  600 s
          Gooseneck  punch G2, die V12  840 s
        Group 1: Light
          Lid       10/50 pcs x 1 bend x 17 s  170 s   850 s
          Setup                                600 s   600 s
          Subtotal                             770 s  1450 s
        Group 2: Light + Gooseneck
          Channel   5 pcs x 2 bends x 17 s   170 s   170 s
          Setup                              840 s   840 s
          Subtotal                          1010 s  1010 s
        Time
          Setup       1440 s  1440 s
          Bending      340 s  1020 s
          Total       1780 s  2460 s
          Rounded up  30 min  41 min

        """,
      flags: "--subtotals",
    )
  )
}

test "subtotals leave out unreadable parts, and change no warning" with scenarios {
  body =
    "Part: Lid\nQty: 250\n{"{right}\n".repeat(4)}\n{clip_list}\nPart: Foot\nQty: 50,100\n{foot}\n"
  with_tool(
    () => expect_quotes(
      message("Mixed", plain(body)),
      1,
      stdout: """
        {heading("Mixed")}{light_group}  Lid       250 pcs x 4 bends x 17 s  17000 s
          Clip                 1 bend x 12 s     12 s
          Setup                                 600 s
          Subtotal                            17612 s
        Unreadable parts
          Foot  its quantity "50,100" can't be read
        Warnings
        {untimed("Clip")}Time, without the unreadable parts
          Setup         600 s
          Bending     17012 s
          Total       17612 s
          Rounded up  294 min

        """,
      flags: "--subtotals",
    )
  )
}

test "each quote has its own subtotals, and one with no groups has none" with scenarios {
  mailbox = message("First", plain(lid_list))
    + message("Hello", plain("Are you open on Friday?\n"))
    + message("Third", plain("Part: Tray\nQty: 1\n{"{right}\n".repeat(3)}"))

  with_tool(
    () => expect_quotes(
      mailbox,
      1,
      stdout: """
        {heading("First")}{light_group}  Lid       1 bend x 17 s   17 s
          Setup                    600 s
          Subtotal                 617 s
        Time
        {times_of(600, 17)}
        {heading("Hello", 2)}Warnings
          no bend list was found
        Time
          Setup         0 s
          Bending       0 s
          Total         0 s
          Rounded up  0 min

        {heading("Third", 3)}{light_group}  Tray      1 pc x 3 bends x 17 s   51 s
          Setup                            600 s
          Subtotal                         651 s
        Time
        {times_of(600, 51)}
        """,
      flags: "--subtotals",
    )
  )
}

test "however groups share stations, their subtotals add up to the total" (
  drawn_shop: DrawnShop,
  picks: [(Small, Small, Small); 4],
) with scenarios {
  request = DrawnRequest.crowded(picks)
  mailbox = request.message(1)
  with_tool(() => {
    write_file("shop", drawn_shop.json())
    shown = printed.read_quotes(run_on(mailbox).stdout)
    summed = printed.read_quotes(run_on(mailbox, "--subtotals").stdout)
    request.expect_quote(1, drawn_shop, shown[0])
    request.expect_subtotals(drawn_shop, shown[0], summed[0])
  })
}
