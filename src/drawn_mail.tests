// Draws a shop and a mailbox, and says from the spec alone what the printed quotes have to show.
import codec
import ./messages { Form, attached, multipart }
import ./printed { PrintedPart, PrintedQuote, PrintedSetup }

// The stations overlap, and two of them have one punch with different dies.
table Station | punch: Str | die: Str | min_angle: Int | max_angle: Int | max_thickness: Int {
  light       | "P1"       | "V12"    | 90             | 170            | 2
  acute       | "P1"       | "V12"    | 30             | 90             | 4
  general     | "p1"       | "v12"    | 45             | 135            | 5
  wide        | "P1"       | "V32"    | 30             | 170            | 5
  gooseneck   | "G2"       | "V12"    | 30             | 170            | 4
}

// Times are few, so that choices often tie. There's a rate for each thickness from 1 to 4 mm.
pub type Small = Int where 0 <= it <= 4
pub data DrawnShop { setups: [Small; 5], rates: [Small; 4] }

fn DrawnShop.setup(self, station: Station) -> Int { @setups[Int(station)] * 450 }
fn DrawnShop.rate(self, thickness: Int) -> Int { @rates[thickness - 1] * 10 + thickness }

pub fn DrawnShop.json(self) -> Text {
  stations = Station.all.map(station => """
    \{"name": "{station.name}", "punch": "{station.punch}", "die": "{station.die}",
    "min_angle": {station.min_angle}, "max_angle": {station.max_angle}, "min_thickness": 1,
    "max_thickness": {station.max_thickness}, "setup_seconds": {@setup(station)}}
    """)
  rates = [3, 1, 4, 2].map(mm => "\{\"up_to_thickness\": {mm}, \"seconds_per_bend\": {@rate(mm)}}")
  "\{\"stations\": [{stations.join(",")}], \"rates\": [{rates.join(",")}]}"
}

// A bend with no angle can't be read.
table DrawnBend | angle: Int? | punch: Str | die: Str {
  square        | 90          | "P1"       | "V12"
  sharp         | 30          | "P1"       | "V12"
  slanted       | 45          | "p1"       | "V12"
  open          | 135         | "P1"       | "v12"
  shallow       | 170         | "P1"       | "V12"
  broad         | 90          | "P1"       | "V32"
  hooked        | 90          | "G2"       | "V12"
  hem           | 10          | "P1"       | "V12"
  smudged       | none        | "P1"       | "V12"
}

// A quantity with no pieces can't be read.
table DrawnQuantity | written: Str              | shown: Str             | pieces: List<Int> {
  single            | "1"                       | "1 pc"                 | [1]
  many              | "250 pcs"                 | "250 pcs"              | [250]
  falling           | "200 / 20"                | "200/20 pcs"           | [200, 20]
  rising            | "10, 25, 50, 1000000 off" | "10/25/50/1000000 pcs" | [10, 25, 50, 1_000_000]
  unknown           | "TBC"                     | ""                     | []
}

type Thickness = Int where 1 <= it <= 5
type Bends = List<DrawnBend> where it.size <= 3
type Place = body_lines | attached_lines | attached_table

data DrawnPart {
  thickness: Thickness,
  bends: Bends,
  place: Place,
  is_in_cover_note: Bool,
  listed: DrawnQuantity? = none,   // the quantity with its list
  ordered: DrawnQuantity? = none,  // the one in the order list
}

const utf8_text = "text/plain; charset=utf-8"
const names: List<Text> = ["Lid", "Side panel", "B-7", "Tür"]
type Parts = List<DrawnPart> where it.size <= 4
pub data DrawnRequest { parts: Parts, form: Form, is_reply: Bool }
pub type DrawnMailbox = List<DrawnRequest> where it.size <= 3

// Many drawn parts are unreadable, so groups seldom share a station. Here each part can be made.
pub fn DrawnRequest.crowded(picks: [(Small, Small, Small); 4]) -> DrawnRequest {
  bends: List<DrawnBend> = [:square, :sharp, :shallow, :broad, :hooked]
  quantities: List<DrawnQuantity?> = [none, :single, :many, :falling, :rising]
  parts = picks.map(((first, second, quantity)) => DrawnPart {
    thickness: 2,
    bends: [bends[first], bends[second]],
    place: :body_lines,
    is_in_cover_note: false,
    listed: quantities[quantity],
  })

  DrawnRequest { parts, form: :as_plain, is_reply: false }
}

fn DrawnPart.place_of_list(self) -> Place {
  if @bends.is_empty() { :body_lines } else { @place }
}

fn DrawnPart.quantity(self) -> DrawnQuantity? { @listed else @ordered }

fn DrawnPart.pieces(self) -> List<Int> { copy (@quantity()?.pieces else [1]) }

fn DrawnPart.listing(self, name: Str) -> Text {
  is_in_table = @place_of_list() is :attached_table
  var text = if is_in_table { "" } else { "Part: {name}\n" }
  if not is_in_table and @listed is some(quantity) { text += "Qty: {quantity.written}\n" }
  for bend in @bends {
    angle = bend.angle.map(degrees => "{degrees}") else "?"
    text += if is_in_table {
      "{name},{angle},25,{@thickness},{bend.punch},{bend.die},\"{@listed?.written else ""}\"\n"
    } else {
      "Bend: angle {angle}, flange 25, thickness {@thickness}, punch {bend.punch}, die {bend.die}\n"
    }
  }

  text
}

fn DrawnRequest.lists_in(self, place: Place) -> Text {
  var text = ""
  for at, part in @parts {
    if part.place_of_list() == place { text += part.listing(names[at]) }
  }

  text
}

fn DrawnRequest.heading(self, number: Int) -> List<List<Text>> {
  subject = if @is_reply { "RE: Order {number}" } else { "Order {number}" }
  [["From", "buyer{number}@example.com"], ["Subject", subject], ["Date", "{number} Jan 2027"]]
}

pub fn DrawnRequest.message(self, number: Int) -> Text {
  var body = "Hello,\n\n", order = "Part;Quantity\n"
  for at, part in @parts {
    if part.is_in_cover_note { body += "Part: {names[at]}\n" }
  }

  body += @lists_in(:body_lines)
  for at, part in @parts {
    if part.ordered is some(quantity) { order += "{names[at]};{quantity.written}\n" }
  }

  if @is_reply {
    earlier = DrawnPart {
      thickness: 1,
      bends: [:hooked],
      place: :body_lines,
      is_in_cover_note: false,
      listed: :falling,
    }

    body += "-----Original Message-----\n{earlier.listing("Lid")}{earlier.listing("Old")}"
  }

  header = @heading(number).map(row => "{row.join(": ")}\n").join("")
  "From ann@example.com Tue Jan  5 09:12:00 2027\n{header}"
    + multipart("mixed", [
      @form.body(body),
      attached("a.txt", utf8_text, codec.base64(@lists_in(:attached_lines))),
      attached("order.csv", utf8_text, codec.base64(order)),
      attached(
        "a.csv",
        utf8_text,
        codec.base64("part,angle,flange,thickness,punch,die,qty\n{@lists_in(:attached_table)}"),
      ),
    ])
    + "\n"
}

fn DrawnPart.can_be_made(self, stations: [Station]) -> Bool {
  if @pieces().is_empty() or @ordered is not none and @ordered != @quantity() { return false }
  @bends.size > 0 and @thickness <= 4 and @bends.all(bend => stations.any(station => {
    bend.angle is some(angle)
      and station.min_angle <= angle <= station.max_angle
      and @thickness <= station.max_thickness
      and bend.punch.upper_ascii() == station.punch.upper_ascii()
      and bend.die.upper_ascii() == station.die.upper_ascii()
  }))
}

fn DrawnRequest.quoted_parts(self) -> List<DrawnPart> {
  @parts.filter(part => part.can_be_made(Station.all))
}

fn DrawnRequest.option_count(self) -> Size {
  @quoted_parts().map(part => part.pieces().size).max() else 1
}

fn DrawnRequest.least_setup(self, shop: DrawnShop) -> Int? {
  var subsets: List<List<Station>> = [[]]
  for station in Station.all { subsets += subsets.map(subset => subset + [station]) }

  made = @quoted_parts()
  subsets
    .filter(subset => made.all(part => part.can_be_made(subset)))
    .map(subset => subset.sum(station => shop.setup(station)))
    .min()
}

fn DrawnRequest.warnings(self) -> List<Text> {
  var warnings = List<Text>()
  if @is_reply { warnings.push("a bend list in earlier mail wasn't read") }
  if @parts.is_empty() { warnings.push("no bend list was found") }
  if @quoted_parts().any(part => part.quantity() is not none) {
    for at, part in @parts {
      if part.can_be_made(Station.all) and part.quantity() is none {
        warnings.push("\"{names[at]}\" has no quantity, and is timed as one piece")
      }
    }
  }

  warnings
}

pub fn DrawnRequest.needs_checking(self) -> Bool {
  @warnings().size > 0 or @parts.any(part => not part.can_be_made(Station.all))
}

pub fn DrawnRequest.expect_quote(self, number: Int, shop: DrawnShop, quote: PrintedQuote) {
  expect quote.title == "Quote {number}" and quote.heading == @heading(number)

  // The parts' order depends on where each is first named, so their own warnings may be in any.
  expect quote.warnings.sorted() == @warnings().sorted()
  expect quote.warnings.map(text => text.starts_with("\"")).is_sorted()
  @expect_parts(shop, quote)
  @expect_groups(shop, quote)

  setup = quote.setups.sum(row => row.seconds)
  bending = List.filled_by(
    @option_count(),
    option => quote.groups.sum(group => group.parts.sum(row => row.seconds[option])),
  )
  expect setup == @least_setup(shop)
  expect quote.time_title
    == if quote.unreadable_names.is_empty() { "Time" } else { "Time, without the unreadable parts" }
  expect quote.times == [
    ["Setup"] + bending.map(_ => "{setup} s"),
    ["Bending"] + bending.map(seconds => "{seconds} s"),
    ["Total"] + bending.map(seconds => "{setup + seconds} s"),
    ["Rounded up"] + bending.map(seconds => "{(setup + seconds + 59) / 60} min"),
  ]
}

// Each part is shown once, with its own figures or as unreadable, and no other part is shown.
fn DrawnRequest.expect_parts(self, shop: DrawnShop, quote: PrintedQuote) {
  var rows = List<PrintedPart>(), unreadable_names = List<Text>()
  for at, part in @parts {
    if part.can_be_made(Station.all) {
      (bend_count, rate) = (part.bends.size, shop.rate(part.thickness))
      var counts = part.pieces()
      counts.grow_to(@option_count(), counts[counts.size - 1])
      seconds = counts.map(count => count * bend_count * rate)
      pieces = part.quantity().map(quantity => Text(quantity.shown))
      rows.push(PrintedPart { name: names[at], pieces, bend_count, rate, seconds })
    } else {
      unreadable_names.push(names[at])
    }
  }

  expect quote.groups.flat_map(group => group.parts).sorted_by(row => row.name[..])
    == rows.sorted_by(row => row.name[..])
  expect quote.unreadable_names.sorted() == unreadable_names.sorted()
}

// Each group's stations can make its parts, and just those stations are charged, once each.
fn DrawnRequest.expect_groups(self, shop: DrawnShop, quote: PrintedQuote) {
  for group in quote.groups {
    stations = Station.all.filter(station => group.stations.has(station.name))
    expect group.stations == stations.map(station => Text(station.name))
    expect quote.groups.count(other => other.stations == group.stations) == 1
    expect group.sums.is_empty()
    for at, part in @parts {
      if group.parts.any(row => row.name == names[at]) { expect part.can_be_made(stations) }
    }
  }

  used = Station.all.filter(station => quote.groups.any(group => group.stations.has(station.name)))
  expect quote.setups == used.map(station => PrintedSetup {
    station: station.name,
    tools: "punch {station.punch}, die {station.die}",
    seconds: shop.setup(station),
  })
}

// `summed` is this request's quote with --subtotals. It's the same, but for each group's last rows.
pub fn DrawnRequest.expect_subtotals(
  self,
  shop: DrawnShop,
  quote: PrintedQuote,
  summed: PrintedQuote,
) {
  var expected = quote, unpaid = Station.all.map(station => shop.setup(station))
  var totals = List.filled(@option_count(), 0)
  for edit group in expected.groups {
    var setup = 0
    for at, station in Station.all {
      if group.stations.has(station.name) { setup += replace(edit unpaid[at], 0) }
    }

    subtotals = List.filled_by(totals.size, at => setup + group.parts.sum(row => row.seconds[at]))
    for at, seconds in subtotals { totals[at] += seconds }
    group.sums = [
      ["Setup"] + subtotals.map(_ => "{setup} s"),
      ["Subtotal"] + subtotals.map(seconds => "{seconds} s"),
    ]
  }

  expect summed == expected

  // Billing each group as a line comes to just the total.
  expect summed.times[2] == ["Total"] + totals.map(seconds => "{seconds} s")
}
