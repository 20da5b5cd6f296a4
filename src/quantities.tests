import server/scenarios
import ./expected { both_setups, heading, light_group, times_of }
import ./main { expect_quotes, with_tool }
import ./messages { message, plain }
import ./samples { foot, right, thin, tray_list }

test "a quantity is a whole number of pieces, with or without a unit" {
  expect read("250{each("", " pcs", "pcs", " Pieces", " each", " OFF")}") == :breaks([250])
  expect read("1") == :breaks([1]) and read("1000000") == :breaks([1_000_000])
}

test "any price breaks read back as they were written" (breaks: Breaks) {
  numbers = breaks.map(pieces => "{pieces}").join(each("/", " / ", "/  ", ", "))
  expect read(numbers + each("", " pcs")) == :breaks(breaks)
}

test "any other quantity is unreadable" {
  text = each(
    each("", "0", "1000001", "99999999999999999999999", "-5", "+5", "2.5", "1e3", "٥", "TBC"),
    each("50,100", "1, 000", "1 000", "10-20", "10/", "/10", "10//20", "10, ", "10 , 20", "10/0"),
    each("1/2/3/4/5/6/7/8/9", "pcs", "5 sets", "5 pcs each", "5 pcs/10 pcs", "5, pcs", "~5"),
  )

  expect read(text) == :unreadable(text)
}

test "a name may end in a quantity, but not in just any number" {
  expect could_end_name(each("Lid x250", "Lid x 250", "BOX X 2", "Lid\tx250"))
  expect not could_end_name(
    each("Box 250", "Box250", "Plate 10x250", "Lid x", "Lid x 2 mm", "x250")
  )
}

test "each part is timed by its quantity" with scenarios {
  body = "Part: Lid\nQty: 250\n{"{right}\n".repeat(4)}\n{tray_list}QUANTITY 40 pcs\n{right}\n\nPart: Foot\n{foot}\n\nqty: 1\n"
  with_tool(() => expect_quotes(message("Covers", plain(body)), 0, """
    {heading("Covers")}{both_setups}Group 1: Light
      Lid   250 pcs x 4 bends x 17 s  17000 s
      Tray   40 pcs x 2 bends x 17 s   1360 s
    Group 2: Heavy
      Foot  1 pc x 1 bend x 35 s  35 s
    Time
      Setup        1800 s
      Bending     18395 s
      Total       20195 s
      Rounded up  337 min

    """))
}

test "a quote has as many options as the quoted part with the most breaks" with scenarios {
  even = "Part: Lid\nQty: 10/50/100\n{right}\n{right}\n\nPart: Clip\nQty: 5\n{thin}\n"
  uneven =
    "Part: Lid\nQuantities: 10, 25, 50, 100 off\n{right}\n\nPart: Foot\n{foot}\nQty: 200 / 20\n\n"
      + "Part: Hem\nQty: 1/2/3/4/5\n{right.replace("90", "10")}\n"
  mailbox = message("Breaks", plain(even)) + message("Uneven breaks", plain(uneven))
  with_tool(() => expect_quotes(mailbox, 1, """
    {heading("Breaks")}{light_group}  Lid   10/50/100 pcs x 2 bends x 17 s  340 s  1700 s  3400 s
      Clip           5 pcs x 1 bend x 12 s   60 s    60 s    60 s
    Time
      Setup        600 s   600 s   600 s
      Bending      400 s  1760 s  3460 s
      Total       1000 s  2360 s  4060 s
      Rounded up  17 min  40 min  68 min

    {heading("Uneven breaks", 2)}{both_setups}Group 1: Light
      Lid  10/25/50/100 pcs x 1 bend x 17 s  170 s  425 s  850 s  1700 s
    Group 2: Heavy
      Foot  200/20 pcs x 1 bend x 35 s  7000 s  700 s  700 s  700 s
    Unreadable parts
      Hem  bend 1: no station makes 10° in 2 mm with punch P1 and die V12
    Time, without the unreadable parts
      Setup        1800 s  1800 s  1800 s  1800 s
      Bending      7170 s  1125 s  1550 s  2400 s
      Total        8970 s  2925 s  3350 s  4200 s
      Rounded up  150 min  49 min  56 min  70 min

    """))
}

test "a quantity is up to eight whole numbers from 1 to a million" with scenarios {
  edges = [
    ("Most", "1000000 pieces"),
    ("Zero", "0"),
    ("Over", "1000001"),
    ("Comma", "50,100"),
    ("Half", "2.5"),
    ("Open", "TBC"),
    ("Nine", "1/2/3/4/5/6/7/8/9"),
  ].map(((name, quantity)) => "Part: {name}\nQty: {quantity}\n{right}\n")
  mailbox = message("Edges", plain(edges.join("\n")))
    + message("Eight", plain("Part: Lid\nQty: 1/2/3/4/5/6/7/8 each\n{right}\n"))

  with_tool(() => expect_quotes(mailbox, 1, """
    {heading("Edges")}{light_group}  Most  1000000 pcs x 1 bend x 17 s  17000000 s
    Unreadable parts
      Zero   its quantity "0" can't be read
      Over   its quantity "1000001" can't be read
      Comma  its quantity "50,100" can't be read
      Half   its quantity "2.5" can't be read
      Open   its quantity "TBC" can't be read
      Nine   its quantity "1/2/3/4/5/6/7/8/9" can't be read
    Time, without the unreadable parts
      Setup            600 s
      Bending     17000000 s
      Total       17000600 s
      Rounded up  283344 min

    {heading("Eight", 2)}Setups
      Light  punch P1, die V12  600 s
    Group 1: Light
      Lid  1/2/3/4/5/6/7/8 pcs x 1 bend x 17 s  17 s  34 s  51 s  68 s  85 s  102 s  119 s  136 s
    Time
      Setup        600 s   600 s   600 s   600 s   600 s   600 s   600 s   600 s
      Bending       17 s    34 s    51 s    68 s    85 s   102 s   119 s   136 s
      Total        617 s   634 s   651 s   668 s   685 s   702 s   719 s   736 s
      Rounded up  11 min  11 min  11 min  12 min  12 min  12 min  12 min  13 min

    """))
}

test "a quantity in a name isn't applied, and gives a warning" with scenarios {
  body = ["Lid x 250", "Box 250", "Tray x40"].map(name => "Part: {name}\n{right}\n").join("\n")
  with_tool(() => expect_quotes(message("In a name", plain(body)), 1, """
    {heading("In a name")}{light_group}  Lid x 250  1 bend x 17 s  17 s
      Box 250    1 bend x 17 s  17 s
      Tray x40   1 bend x 17 s  17 s
    Warnings
      "Lid x 250" has no quantity, and is timed as one piece
      "Tray x40" has no quantity, and is timed as one piece
    Time
    {times_of(600, 51)}
    """))
}
