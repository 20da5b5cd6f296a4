// Works out the quote for one request's parts. Parts and stations are named by their positions in
// the request's and the shop's lists.
import ./bends { Bend, Part }
import ./setups
import ./shop { Seconds, Shop }

pub data Quote {
  setups: List<Size>,
  groups: List<Group>,
  unreadable: List<UnreadablePart>,
  setup_seconds: Int,
  bending_seconds: Int,
}

// The parts that use exactly these stations.
pub data Group { stations: List<Size>, parts: List<QuotedPart> }

// `stations` has the station for each of the part's bends.
pub data QuotedPart { position: Size, stations: List<Size>, rate: Seconds, seconds: Int }

pub data UnreadablePart { position: Size, reason: Reason }

pub type Reason = flawed(Text) | no_bends | mixed_thickness | no_station(bend: Size) | no_rate

pub fn Quote.total_seconds(self) -> Int { @setup_seconds + @bending_seconds }

pub fn Quote.total_minutes(self) -> Int { @total_seconds().ceil_div(60) }

pub fn make(shop: Shop, parts: [Part]) -> Quote {
  workable = parts.filter(part => obstacle(shop, part) is none)
  chosen = setups.cheapest(shop, workable.flat_map(part => part.bends))

  var quoted = List<QuotedPart>(), unreadable = List<UnreadablePart>()
  for position, part in parts {
    if obstacle(shop, part) is some(reason) {
      unreadable.push(UnreadablePart { position, reason })
    } else {
      quoted.push(quote_part(shop, chosen, part, position))
    }
  }

  used = stations_used(shop, quoted)
  Quote {
    setups: used,
    groups: group(quoted),
    unreadable,
    setup_seconds: used.sum(station => Int(shop.stations[station].setup_seconds)),
    bending_seconds: quoted.sum(part => part.seconds),
  }
}

// Returns why a part can't be quoted, or none if it can.
fn obstacle(shop: Shop, part: Part) -> Reason? {
  if part.flaw is some(flaw) { return :flawed(flaw) }
  first = part.bends.first() else return :no_bends
  if part.bends.any(bend => bend.thickness != first.thickness) { return :mixed_thickness }

  for at, bend in part.bends {
    if not shop.stations.any(station => station.handles(bend)) { return :no_station(at) }
  }

  if shop.rate_for(first.thickness) is none { return :no_rate }
  none
}

fn quote_part(shop: Shop, chosen: Set<Size>, part: Part, position: Size) -> QuotedPart {
  rate = shop.rate_for(part.bends[0].thickness) else panic("a part with no obstacle has a rate")
  preferred = preferences(shop, chosen, part)
  stations: List<Size> = part.bends.map(bend => station_for(shop, preferred, bend))
  QuotedPart { position, stations, rate, seconds: part.bends.size * rate }
}

// Says how well each station suits a part. One that's set up anyway scores by how many of the
// part's bends it can make, so that the part stays at one station if it can.
fn preferences(shop: Shop, chosen: Set<Size>, part: Part) -> List<Int> {
  List.filled_by(shop.stations.size, at => {
    if chosen.has(at) { part.bends.count(bend => shop.stations[at].handles(bend)) } else { 0 }
  })
}

// Preferences only rank the stations that handle the bend, so no slip in the search for the
// cheapest setups can put it on one that doesn't.
fn station_for(shop: Shop, preferences: [Int], bend: Bend) -> Size {
  shop.stations_for(bend).max_by(station => preferences[station])
    else panic("a part with no obstacle has a station for each bend")
}

// Returns each station that any of these parts uses, once, in the shop's order.
fn stations_used(shop: Shop, parts: [QuotedPart]) -> List<Size> {
  var used = List<Size>()
  for station in 0..shop.stations.size {
    if parts.any(part => part.stations.has(station)) { used.push(station) }
  }

  used
}

fn QuotedPart.distinct_stations(self) -> List<Size> {
  var stations = @stations.sorted()
  stations.dedup()
  stations
}

fn group(parts: [QuotedPart]) -> List<Group> {
  parts
    .group_by(part => part.distinct_stations())
    .entry_list()
    .map(entry => Group { stations: entry.key, parts: entry.value })
}
