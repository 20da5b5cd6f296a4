import ./bends { Degrees, Millimeters }
import ./quantities { Quantity }
import ./samples { bend, sample_shop }
import ./shop { Rate, Station }

const light = 0
const acute = 1
const gooseneck = 2
const heavy = 3

fn quote_of(take bend_lists: List<List<Bend>>) -> Quote {
  make(sample_shop(), bend_lists.map(bends => Part { name: "part", bends }))
}

fn Quote.parts(self) -> List<QuotedPart> { @groups.flat_map(group => group.parts) }

// Returns each group's stations and parts.
fn Quote.outline(self) -> List<(List<Size>, List<Size>)> {
  @groups.map(group => (group.stations, group.parts.map(part => part.position)))
}

test "parts that share a station are one group, with one setup" {
  quote = quote_of([[bend(90), bend(120)], [bend(90, 4, "P3", "V32")], [bend(135, 1)]])
  expect quote.outline() == [([light], [0, 2]), ([heavy], [1])]
  expect quote.setups == [light, heavy] and quote.setup_seconds == 1800
  expect quote.bending_seconds(0) == 2 * 17 + 35 + 12
}

test "a station that two groups use is set up once" {
  hook = bend(90, punch: "G2")
  quote = quote_of([[bend(90)], [hook, bend(90), hook], [bend(90), hook]])
  expect quote.outline() == [([light], [0]), ([light, gooseneck], [1, 2])]
  expect quote.setups == [light, gooseneck] and quote.setup_seconds == 1440
}

test "a station that several groups use is in just the first one's subtotal" {
  hook = bend(90, punch: "G2")
  expect quote_of([[bend(90)], [hook, bend(90)], [hook]]).subtotals(sample_shop()) == [
    Subtotal { setup_seconds: 600, seconds: [617] },
    Subtotal { setup_seconds: 840, seconds: [874] },
    Subtotal { setup_seconds: 0, seconds: [17] },
  ]

  expect quote_of([[hook, bend(90)], [bend(90)]]).subtotals(sample_shop()) == [
    Subtotal { setup_seconds: 1440, seconds: [1474] },
    Subtotal { setup_seconds: 0, seconds: [17] },
  ]
}

test "an unreadable part is in no subtotal" {
  expect quote_of([[bend(90, punch: "G2"), bend(10)], [bend(90)]]).subtotals(sample_shop())
    == [Subtotal { setup_seconds: 600, seconds: [617] }]
  expect quote_of([[bend(10)]]).subtotals(sample_shop()).is_empty()
}

test "only the total is rounded, and it's rounded up" {
  five = quote_of(List.filled(5, [bend(90, 1)]))
  expect five.total_seconds(0) == 660 and five.total_minutes(0) == 11
  six = quote_of(List.filled(6, [bend(90, 1)]))
  expect six.total_seconds(0) == 672 and six.total_minutes(0) == 12
  expect quote_of([]).total_minutes(0) == 0 and quote_of([]).option_count() == 1
}

fn expect_unreadable(part: Part, reason: Reason) {
  expect make(sample_shop(), [part]) == Quote {
    setups: [],
    groups: [],
    unreadable: [UnreadablePart { position: 0, reason }],
    setup_seconds: 0,
  }
}

test "a part that can't be made is unreadable, and nothing is charged for its other bends" {
  expect_unreadable(Part { name: "a", bends: [bend(90), bend(171)] }, :no_station(1))
  expect_unreadable(Part { name: "a", bends: [bend(90, 2.5)] }, :no_station(0))
  expect_unreadable(Part { name: "a", bends: [bend(90, die: "V32")] }, :no_station(0))
  expect_unreadable(Part { name: "a", bends: [bend(90, 6, "P3", "V32")] }, :no_rate)
  expect_unreadable(Part { name: "a", bends: [bend(90, 1), bend(90, 2)] }, :mixed_thickness)
  expect_unreadable(Part { name: "a" }, :no_bends)
  expect_unreadable(Part { name: "a", bends: [bend(90)], flaw: "torn" }, :flawed("torn"))
}

fn lid_with(take quantities: List<Quantity>) -> Part {
  Part { name: "Lid", bends: [bend(90), bend(90)], quantities }
}

test "quantities are never added, and a part is unreadable unless they agree" {
  (many, few) = (Quantity.breaks([250]), Quantity.breaks([10, 250]))
  expect make(sample_shop(), [lid_with([many, many])]).bending_seconds(0) == 250 * 2 * 17
  expect_unreadable(lid_with([many, many, few]), :different_quantities)
  expect_unreadable(lid_with([few, :breaks([250, 10])]), :different_quantities)
  expect_unreadable(lid_with([many, :unreadable("TBC")]), :unreadable_quantity("TBC"))
}

test "a million pieces at the highest rate are timed exactly" {
  rates = [Rate { up_to_thickness: 2, seconds_per_bend: u32.max_value() }]
  part = Part { ..lid_with([:breaks([1_000_000])]), bends: List.filled(3000, bend(90)) }
  shop = Shop { ..sample_shop(), rates }
  quote = make(shop, [part])
  expect "{quote.total_seconds(0)}" == "12884901885000000600"
  expect "{quote.subtotals(shop)[0].seconds[0]}" == "12884901885000000600"
}

test "a part joins a station that another part needs, rather than add a cheaper one" {
  quote = quote_of([[bend(90)], [bend(45)]])
  expect quote.outline() == [([acute], [0, 1])] and quote.setup_seconds == 720
}

test "an unreadable part has no say in which stations are set up" {
  expect quote_of([[bend(90)], [bend(45), bend(10)]]).setups == [light]
}

test "a part stays at one station if that costs no more" {
  quote = quote_of([[bend(120)], [bend(90), bend(45)]])
  expect quote.outline() == [([light], [0]), ([acute], [1])]
}

// The generated shops and parts use few values, so that stations often overlap and tie.
type Small = Int where 0 <= it <= 3
data SmallStation { is_hooked: Bool, low: Small, span: Small, thickest: Small, seconds: Small }
data SmallBend { is_hooked: Bool, angle: Small }
data SmallPart { thickness: Small, bends: List<SmallBend> }
type SmallStations = List<SmallStation> where it.size <= 8

fn punch_of(is_hooked: Bool) -> Text {
  if is_hooked { "G2" } else { "P1" }
}

fn small_shop(stations: [SmallStation]) -> Shop {
  Shop {
    stations: stations.map(small => Station {
      name: "any",
      punch: punch_of(small.is_hooked),
      die: "V12",
      min_angle: Degrees(small.low),
      max_angle: Degrees(small.low + small.span),
      min_thickness: 0,
      max_thickness: Millimeters(small.thickest),
      setup_seconds: u32(small.seconds),
    }),
    rates: [
      Rate { up_to_thickness: 2, seconds_per_bend: 11 },
      Rate { up_to_thickness: 0.5, seconds_per_bend: 7 },
    ],
  }
}

fn SmallPart.part(self) -> Part {
  thickness = Millimeters(@thickness)
  bends = @bends.map(small => bend(Degrees(small.angle), thickness, punch_of(small.is_hooked)))
  Part { name: "any", bends }
}

fn SmallPart.can_be_made(self, stations: [SmallStation]) -> Bool {
  @bends.size > 0 and @thickness <= 2 and @bends.all(bend => stations.any(station => {
    station.is_hooked == bend.is_hooked
      and station.low <= bend.angle <= station.low + station.span
      and @thickness <= station.thickest
  }))
}

// Tries every set of stations, and returns the least setup time and the fewest stations for it.
fn least_setup(stations: [SmallStation], parts: [SmallPart]) -> (Int, Int)? {
  var subsets: List<List<SmallStation>> = [[]]
  for station in stations { subsets += subsets.map(subset => subset + [station]) }

  subsets
    .filter(subset => parts.all(part => part.can_be_made(subset)))
    .map(subset => (subset.sum(station => Int(station.seconds)), Int(subset.size)))
    .min()
}

test "a quote matches a model that tries every set of stations" (
  stations: SmallStations,
  parts: List<SmallPart>,
) {
  quote = make(small_shop(stations), parts.map(part => part.part()))
  made = parts.filter(part => part.can_be_made(stations))
  expect least_setup(stations, made) == (quote.setup_seconds, quote.setups.size)
  expect quote.bending_seconds(0)
    == made.sum(part => part.bends.size * if part.thickness == 0 { 7 } else { 11 })

  for at, part in parts {
    grouped = quote.groups.sum(group => group.parts.count(quoted => quoted.position == at))
    listed = quote.unreadable.count(unreadable => unreadable.position == at)
    expect (grouped, listed) == if part.can_be_made(stations) { (1, 0) } else { (0, 1) }
  }
}

test "each option is timed on its own pieces, at the stations that single pieces would use" (
  stations: SmallStations,
  drawn: List<(SmallPart, Breaks?)>,
) {
  shop = small_shop(stations)
  single = make(shop, drawn.map(((small, _)) => small.part()))
  quote = make(shop, drawn.map(((small, wanted)) => {
    Part { ..small.part(), quantities: if wanted is some(breaks) { [:breaks(breaks)] } else { [] } }
  }))

  expect quote.outline() == single.outline() and quote.setups == single.setups
  expect quote.parts().map(part => part.stations) == single.parts().map(part => part.stations)

  // Each part's numbers are filled out to eight, with its last.
  var option_count = 1, totals = [single.setup_seconds; 8]
  for (small, wanted) in drawn {
    if not small.can_be_made(stations) { continue }
    var pieces: List<Int> = wanted.map(breaks => breaks.map(count => Int(count))) else [1]
    option_count = max(option_count, pieces.size)
    pieces.grow_to(8, pieces[pieces.size - 1])
    rate = if small.thickness == 0 { 7 } else { 11 }
    for option, count in pieces { totals[option] += count * small.bends.size * rate }
  }

  expect quote.option_count() == option_count
  for option in 0..option_count {
    expect quote.total_seconds(option) == totals[option]
    expect quote.total_minutes(option) == totals[option].ceil_div(60)
    expect quote.subtotals(shop).sum(subtotal => subtotal.seconds[option]) == totals[option]
  }
}
