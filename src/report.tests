import ./quote
import ./samples { bend, sample_shop }

// Prints a quote that has this text in every place where a customer's words can appear.
fn quote_showing(words: Str) -> Text {
  parts = [
    Part { name: words, bends: [bend(90)] },
    Part { name: words, quantities: [:unreadable(words)] },
    Part { name: words.repeat(60), flaw: words },
    Part { name: words, bends: [bend(90, punch: words, die: words)] },
  ]

  request = Request { sender: words, subject: words, date: words, parts, warnings: [words] }
  text(1, sample_shop(), request, quote.make(sample_shop(), parts))
}

test "wherever a customer's text is shown, a tab is shown as a space" (pieces: List<Text>) {
  words = pieces.join("\t")
  expect quote_showing(words) == quote_showing(words.replace("\t", " "))
}

test "any other control character is shown as a replacement character" {
  control = each("\n", "\r", "\u{b}", "\u{1b}", "\u{85}", "\u{202e}")
  expect quote_showing("a{control}b").contains("  Subject  a\u{fffd}b\n")
  expect not quote_showing("a{control}b").contains("a{control}b")
}

fn quote_of(take parts: List<Part>) -> Text {
  request = Request { sender: "", subject: "", date: "", parts, warnings: [] }
  text(1, sample_shop(), request, quote.make(sample_shop(), request.parts))
}

test "each option has a column" {
  parts = [
    Part { name: "Lid", bends: [bend(90), bend(90)], quantities: [:breaks([10, 50, 100])] },
    Part { name: "Clip", bends: [bend(90, 1)], quantities: [:breaks([1])] },
  ]

  expect quote_of(parts).ends_with("""
    Group 1: Light
      Lid   10/50/100 pcs x 2 bends x 17 s  340 s  1700 s  3400 s
      Clip            1 pc x 1 bend x 12 s   12 s    12 s    12 s
    Time
      Setup        600 s   600 s   600 s
      Bending      352 s  1712 s  3412 s
      Total        952 s  2312 s  4012 s
      Rounded up  16 min  39 min  67 min

    """)
}

test "a quoted part with no quantity warns last, if another quoted part has one" {
  is_lid_quoted = each(true, false)
  parts = [
    Part { name: "Clip", bends: [bend(90)] },
    Part { name: "Foot x2", bends: [bend(90, 4, "P3", "V32")] },
    Part { name: "Tray", bends: [bend(90)] },
    Part { name: "Hem x2", bends: [bend(10)] },
    Part {
      name: "Lid x5",
      bends: [bend(if is_lid_quoted { 90 } else { 10 })],
      quantities: [:breaks([5])],
    },
  ]

  request = Request { sender: "", subject: "", date: "", parts, warnings: ["first"] }
  names: List<Text> = if is_lid_quoted { ["Clip", "Foot x2", "Tray"] } else { ["Foot x2"] }
  expect warnings(request, quote.make(sample_shop(), parts))
    == ["first"] + names.map(name => "\"{name}\" has no quantity, and is timed as one piece")
}
