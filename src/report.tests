import ./quote
import ./samples { bend, sample_shop }

// Prints a quote that has this text in every place where a customer's words can appear.
fn quote_showing(words: Str) -> Text {
  parts = [
    Part { name: words, bends: [bend(90)] },
    Part { name: words.repeat(60), flaw: words },
    Part { name: words, bends: [bend(90, punch: words, die: words)] },
  ]

  request = Request { sender: words, subject: words, date: words, parts, warnings: [words] }
  text(1, sample_shop(), request, quote.make(sample_shop(), parts))
}

test "wherever a customer's text is shown, a tab is shown as a space" (pieces: List<Text>) {
  words = pieces.join("\t")
  expect quote_showing(words) == quote_showing(words.replace("\t", " "))
}

test "any other control character is shown as a replacement character" {
  control = each("\n", "\r", "\u{b}", "\u{1b}", "\u{85}", "\u{202e}")
  expect quote_showing("a{control}b").contains("  Subject  a\u{fffd}b\n")
  expect not quote_showing("a{control}b").contains("a{control}b")
}
