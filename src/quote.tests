import ./samples { bend, sample_shop }

const light = 0
const gooseneck = 2
const heavy = 3

fn quote_of(take bend_lists: List<List<Bend>>) -> Quote {
  make(sample_shop(), bend_lists.map(bends => Part { name: "part", bends }))
}

// Returns each group's stations and parts.
fn Quote.outline(self) -> List<(List<Size>, List<Size>)> {
  @groups.map(group => (group.stations, group.parts.map(part => part.position)))
}

test "parts that share a station are one group, with one setup" {
  quote = quote_of([[bend(90), bend(120)], [bend(90, 4, "P3", "V32")], [bend(135, 1)]])
  expect quote.outline() == [([light], [0, 2]), ([heavy], [1])]
  expect quote.setups == [light, heavy] and quote.setup_seconds == 1800
  expect quote.bending_seconds == 2 * 17 + 35 + 12
}

test "a station that two groups use is set up once" {
  hook = bend(90, punch: "G2")
  quote = quote_of([[bend(90)], [hook, bend(90), hook], [bend(90), hook]])
  expect quote.outline() == [([light], [0]), ([light, gooseneck], [1, 2])]
  expect quote.setups == [light, gooseneck] and quote.setup_seconds == 1440
}

test "only the total is rounded, and it's rounded up" {
  five = quote_of(List.filled(5, [bend(90, 1)]))
  expect five.total_seconds() == 660 and five.total_minutes() == 11
  six = quote_of(List.filled(6, [bend(90, 1)]))
  expect six.total_seconds() == 672 and six.total_minutes() == 12
  expect quote_of([]).total_minutes() == 0
}

fn expect_unreadable(part: Part, reason: Reason) {
  expect make(sample_shop(), [part]) == Quote {
    setups: [],
    groups: [],
    unreadable: [UnreadablePart { position: 0, reason }],
    setup_seconds: 0,
    bending_seconds: 0,
  }
}

test "a part that can't be made is unreadable, and nothing is charged for its other bends" {
  expect_unreadable(Part { name: "a", bends: [bend(90), bend(171)] }, :no_station(1))
  expect_unreadable(Part { name: "a", bends: [bend(90, 2.5)] }, :no_station(0))
  expect_unreadable(Part { name: "a", bends: [bend(90, die: "V32")] }, :no_station(0))
  expect_unreadable(Part { name: "a", bends: [bend(90, 6, "P3", "V32")] }, :no_rate)
  expect_unreadable(Part { name: "a", bends: [bend(90, 1), bend(90, 2)] }, :mixed_thickness)
  expect_unreadable(Part { name: "a" }, :no_bends)
  expect_unreadable(Part { name: "a", bends: [bend(90)], flaw: "torn" }, :flawed("torn"))
}
