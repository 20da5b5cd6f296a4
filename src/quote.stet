// Works out the quote for one request's parts. Parts and stations are named by their positions in
// the request's and the shop's lists.
import ./bends { Bend, Part }
import ./quantities { Breaks, Pieces }
import ./setups
import ./shop { Seconds, Shop, Station }

// A quote has an option for each price break. They differ only in their pieces.
pub data Quote {
  setups: List<Size>,
  groups: List<Group>,
  unreadable: List<UnreadablePart>,
  setup_seconds: Int,
}

// The parts that use exactly these stations.
pub data Group { stations: List<Size>, parts: List<QuotedPart> }

pub data QuotedPart {
  position: Size,
  stations: List<Size>,  // one for each of the part's bends
  rate: Seconds,
  piece_seconds: Int,
  breaks: Breaks?,  // none if it's given no quantity
}

// What a group is billed: the setups that it's charged, and for each option, those plus its parts.
pub data Subtotal { setup_seconds: Int, seconds: List<i128> }

pub data UnreadablePart { position: Size, reason: Reason }

pub type Reason =
  | flawed(Text)
  | untitled_value
  | unreadable_quantity(written: Text)
  | different_quantities
  | no_bends
  | mixed_thickness
  | no_station(bend: Size)
  | no_rate

pub fn Quote.option_count(self) -> Size {
  // No price break is left without an option, and no option is made up.
  claim every group in @groups {
    every part in group.parts { (part.breaks?.size else 1) <= result }
  }

  claim result == 1 or any group in @groups {
    any part in group.parts { part.breaks?.size == result }
  }

  @groups.flat_map(group => group.parts.filter_map(part => part.breaks?.size)).max() else 1
}

fn QuotedPart.pieces(self, option: Size) -> Pieces {
  breaks = @breaks else return 1
  breaks[min(option, breaks.size - 1)]
}

// The claims use this in place of `QuotedPart.pieces`, so that a slip there can't go unnoticed.
spec fn QuotedPart.pieces_wanted(self, option: Size) -> Int {
  match @breaks {
    none => 1
    some(breaks) => if option < breaks.size { breaks[option] } else { breaks[breaks.size - 1] }
  }
}

// A million pieces at the highest rate that a shop can give would soon overflow an Int.
pub fn QuotedPart.seconds(self, option: Size) -> i128 {
  claim result == @pieces_wanted(option) * @piece_seconds

  i128(@pieces(option)) * @piece_seconds
}

fn Group.bending_seconds(self, option: Size) -> i128 { @parts.sum(part => part.seconds(option)) }

pub fn Quote.bending_seconds(self, option: Size) -> i128 {
  claim result == @groups.sum(
    group => group.parts.sum(part => part.pieces_wanted(option) * part.piece_seconds)
  )

  @groups.sum(group => group.bending_seconds(option))
}

pub fn Quote.total_seconds(self, option: Size) -> i128 { @setup_seconds + @bending_seconds(option) }

pub fn Quote.total_minutes(self, option: Size) -> i128 {
  // The setups count once in each option, and its exact total is rounded up by less than a minute.
  claim @total_seconds(option) == @setup_seconds + @bending_seconds(option)
  claim 0 <= result * 60 - @total_seconds(option) < 60

  (@total_seconds(option) + 59).floor_div(60)
}

// The setup time of those of these stations that this group is the first to use.
spec fn Quote.setup_due(self, shop: Shop, stations: [Size], at: Size) -> Int {
  stations.sum(station => if @is_first_to_use(at, station) {
    Int(shop.stations.get(station)?.setup_seconds else 0)
  } else {
    0
  })
}

spec fn Group.bending_due(self, option: Size) -> Int {
  @parts.sum(part => part.pieces_wanted(option) * part.piece_seconds)
}

spec fn Quote.is_first_to_use(self, at: Size, station: Size) -> Bool {
  at < @groups.size
    and @groups[at].stations.has(station)
    and every earlier in 0..at { not @groups[earlier].stations.has(station) }
}

pub fn Quote.subtotals(self, shop: Shop) -> List<Subtotal> {
  claim result.size == @groups.size

  // A group is charged for just the setups that it's the first to use.
  claim every at, subtotal in result { subtotal.setup_seconds == @setup_due(shop, @setups, at) }

  // In each option, a group's subtotal is exactly that plus its parts' times.
  claim every at, subtotal in result {
    subtotal.seconds.size == @option_count() and every option, seconds in subtotal.seconds {
      seconds == subtotal.setup_seconds + @groups[at].bending_due(option)
    }
  }

  // Between them, the groups are charged each of the quote's setups once.
  claim result.sum(subtotal => subtotal.setup_seconds)
    == @setups.sum(setup => Int(shop.stations[setup].setup_seconds))

  option_count = @option_count()
  shares = @setup_shares(shop)
  List.filled_by(@groups.size, at => Subtotal {
    setup_seconds: shares[at],
    seconds: List.filled_by(
      option_count,
      option => shares[at] + @groups[at].bending_seconds(option),
    ),
  })
}

// Returns the setup time that each group is charged. A station is only set up once, so if several
// groups use it, the first pays.
fn Quote.setup_shares(self, shop: Shop) -> List<Int> {
  claim result.size == @groups.size
  claim every at, share in result { share == @setup_due(shop, @setups, at) }
  claim result.sum() == @setups.sum(setup => Int(shop.stations[setup].setup_seconds))

  var shares = List.filled(@groups.size, 0)
  for done, station in @setups {
    invariant every at, share in shares { share == @setup_due(shop, @setups[..done], at) }
    invariant shares.sum() == @setups[..done].sum(setup => Int(shop.stations[setup].setup_seconds))

    payer = @groups.find_where(group => group.stations.has(station))
      else panic("a station is only set up if a group uses it")
    shares[payer] += shop.stations[station].setup_seconds
  }

  shares
}

// The claims use this in place of `Station.handles`, so that a slip there can't go unnoticed.
spec fn can_make(station: Station, bend: Bend) -> Bool {
  station.punch.equals_no_case_ascii(bend.punch)
    and station.die.equals_no_case_ascii(bend.die)
    and not (bend.angle < station.min_angle or bend.angle > station.max_angle)
    and not (bend.thickness < station.min_thickness or bend.thickness > station.max_thickness)
}

spec fn has_clear_quantity(part: Part) -> Bool {
  part.untitled_values == 0
    and every given in part.quantities { given is :breaks(_) and given == part.quantities[0] }
}

spec fn is_quotable(shop: Shop, part: Part) -> Bool {
  part.flaw is none
    and has_clear_quantity(part)
    and part.bends.size > 0
    and every bend in part.bends {
      bend.thickness == part.bends[0].thickness
        and (any station in shop.stations { can_make(station, bend) })
        and (any rate in shop.rates { bend.thickness <= rate.up_to_thickness })
    }
}

// Whether each of the part's bends is on a station that can make it.
spec fn is_well_placed(shop: Shop, part: Part, quoted: QuotedPart) -> Bool {
  quoted.stations.size == part.bends.size and every at, station in quoted.stations {
    station < shop.stations.size and can_make(shop.stations[station], part.bends[at])
  }
}

// Whether a piece's time is its bend count times the rate for its thickness.
spec fn is_well_timed(shop: Shop, part: Part, quoted: QuotedPart) -> Bool {
  quoted.piece_seconds == part.bends.size * quoted.rate
    and every bend in part.bends { shop.rate_for(bend.thickness) == quoted.rate }
}

// Whether the part is quoted on each quantity that it's given, and on none if it's given none.
spec fn is_well_counted(part: Part, quoted: QuotedPart) -> Bool {
  (quoted.breaks is none) == (part.quantities.size == 0)
    and part.untitled_values == 0
    and every given in part.quantities { given is :breaks(breaks) and quoted.breaks == breaks }
}

spec fn is_true_of(shop: Shop, part: Part, reason: Reason) -> Bool {
  match reason {
    :flawed(flaw) => part.flaw == flaw
    :untitled_value => part.untitled_values > 0
    :unreadable_quantity(written) => part.quantities.has(:unreadable(written))
    :different_quantities => any given in part.quantities { given != part.quantities[0] }
    :no_bends => part.bends.size == 0
    :mixed_thickness => any bend in part.bends { bend.thickness != part.bends[0].thickness }
    :no_station(at) => at < part.bends.size
      and every station in shop.stations { not can_make(station, part.bends[at]) }
    :no_rate => part.bends.size > 0
      and every rate in shop.rates { rate.up_to_thickness < part.bends[0].thickness }
  }
}

spec fn is_rising(stations: [Size]) -> Bool {
  every later in 0..stations.size {
    every at in 0..later { stations[at] < stations[later] }
  }
}

spec fn are_same_stations(some_stations: [Size], others: [Size]) -> Bool {
  (every station in some_stations { others.has(station) })
    and every station in others { some_stations.has(station) }
}

spec fn differ_in_stations(groups: [Group]) -> Bool {
  every later in 0..groups.size {
    every at in 0..later {
      not are_same_stations(groups[at].stations, groups[later].stations)
    }
  }
}

spec fn Group.is_uniform(self) -> Bool {
  every quoted in @parts {
    every station: Size { @stations.has(station) == quoted.stations.has(station) }
  }
}

spec fn Quote.times_grouped(self, position: Int) -> Int {
  @groups.sum(group => group.parts.count(quoted => quoted.position == position))
}

spec fn Quote.times_unreadable(self, position: Int) -> Int {
  @unreadable.count(unreadable => unreadable.position == position)
}

spec fn Quote.uses_station(self, station: Size) -> Bool {
  any group in @groups {
    any quoted in group.parts { quoted.stations.has(station) }
  }
}

pub fn make(shop: Shop, parts: [Part]) -> Quote {
  // Each part is in one group if it can be quoted, and otherwise on the unreadable list.
  claim every position, part in parts {
    result.times_grouped(position) == Int(is_quotable(shop, part))
      and result.times_unreadable(position) == Int(not is_quotable(shop, part))
  }

  // No part is put on a station that can't make it, or given another's time or quantity.
  claim every group in result.groups {
    every quoted in group.parts {
      quoted.position < parts.size
        and is_well_placed(shop, parts[quoted.position], quoted)
        and is_well_timed(shop, parts[quoted.position], quoted)
        and is_well_counted(parts[quoted.position], quoted)
    }
  }

  // The unreadable list has nothing but the request's parts, each with a reason that's true of it.
  claim every listed in result.unreadable {
    listed.position < parts.size and is_true_of(shop, parts[listed.position], listed.reason)
  }

  // A group names just the stations that each of its parts uses, and names each of them once.
  claim every group in result.groups { group.is_uniform() and is_rising(group.stations) }

  // No group is empty, and parts that use the same stations are never in two groups.
  claim every group in result.groups { group.parts.size > 0 }
  claim differ_in_stations(result.groups)

  // A setup is charged once if a quoted part uses it, and otherwise not at all.
  claim every station: Size {
    result.setups.count(setup => setup == station) == Int(result.uses_station(station))
  }

  claim result.setup_seconds == result.setups.sum(setup => Int(shop.stations[setup].setup_seconds))

  // A part's stations depend on nothing but its bends, and those of the other quoted parts.
  claim every group in result.groups {
    every quoted in group.parts {
      quoted.stations == stations_for_bends(
        shop,
        setups.cheapest(shop, workable_bends(shop, parts)),
        parts[quoted.position].bends,
      )
    }
  }

  chosen = setups.cheapest(shop, workable_bends(shop, parts))

  var quoted = List<QuotedPart>(), unreadable = List<UnreadablePart>()
  for position, part in parts {
    // Each part so far is in just one of the two lists.
    invariant every at: Int {
      quoted.count(done => done.position == at)
        == Int(0 <= at < position and is_quotable(shop, parts[at]))
    }

    invariant every at: Int {
      unreadable.count(done => done.position == at)
        == Int(0 <= at < position and not is_quotable(shop, parts[at]))
    }

    invariant every done in quoted {
      done.position < position
        and is_well_placed(shop, parts[done.position], done)
        and is_well_timed(shop, parts[done.position], done)
        and is_well_counted(parts[done.position], done)
        and done.stations == stations_for_bends(shop, chosen, parts[done.position].bends)
    }

    if obstacle(shop, part) is some(reason) {
      unreadable.push(UnreadablePart { position, reason })
    } else {
      quoted.push(quote_part(shop, chosen, part, position))
    }
  }

  used = stations_used(shop, quoted)
  Quote {
    setups: used,
    groups: into_groups(quoted),
    unreadable,
    setup_seconds: used.sum(station => Int(shop.stations[station].setup_seconds)),
  }
}

// A customer who's billed each group's subtotal pays just the total, so no setup is billed twice or
// left out.
pub proof fn subtotals_add_up(shop: Shop, parts: [Part], option: Size) {
  claim if make(shop, parts) returns quote and quote.subtotals(shop) returns subtotals {
    option >= quote.option_count()
      or subtotals.sum(subtotal => subtotal.seconds[option]) == quote.total_seconds(option)
  }

  if make(shop, parts) returns quote
      and quote.subtotals(shop) returns subtotals
      and option < quote.option_count() {
    sum_by_group(subtotals, quote.groups, option)
    prove quote.groups.sum(group => group.bending_due(option)) == quote.bending_seconds(option)
  }
}

// What holds of each group's subtotal holds of their sum.
proof fn sum_by_group(subtotals: [Subtotal], groups: [Group], option: Size) {
  require subtotals.size == groups.size
  require every at, subtotal in subtotals {
    option < subtotal.seconds.size
      and subtotal.seconds[option] == subtotal.setup_seconds + groups[at].bending_due(option)
  }

  claim subtotals.sum(subtotal => subtotal.seconds[option])
    == subtotals.sum(subtotal => subtotal.setup_seconds)
      + groups.sum(group => group.bending_due(option))

  if groups.size > 0 { sum_by_group(subtotals[1..], groups[1..], option) }
}

fn workable_bends(shop: Shop, parts: [Part]) -> List<Bend> {
  claim result == parts.filter(part => is_quotable(shop, part)).flat_map(part => part.bends)

  parts.filter(part => obstacle(shop, part) is none).flat_map(part => part.bends)
}

// Returns why a part can't be quoted, or none if it can.
fn obstacle(shop: Shop, part: Part) -> Reason? {
  claim (result is none) == is_quotable(shop, part)
  claim if result is some(reason) { is_true_of(shop, part, reason) }

  if part.flaw is some(flaw) { return :flawed(flaw) }
  if part.untitled_values > 0 { return :untitled_value }
  for given in part.quantities {
    if given is :unreadable(written) { return :unreadable_quantity(written) }
  }

  if part.quantities.any(given => given != part.quantities[0]) { return :different_quantities }
  first = part.bends.first() else return :no_bends
  if part.bends.any(bend => bend.thickness != first.thickness) { return :mixed_thickness }

  for at, bend in part.bends {
    if not shop.stations.any(station => station.handles(bend)) { return :no_station(at) }
  }

  if shop.rate_for(first.thickness) is none { return :no_rate }
  none
}

fn quote_part(shop: Shop, chosen: Set<Size>, part: Part, position: Size) -> QuotedPart {
  proved require is_quotable(shop, part)
  claim result.position == position
  claim is_well_placed(shop, part, result) and is_well_timed(shop, part, result)
  claim is_well_counted(part, result)
  claim result.stations == stations_for_bends(shop, chosen, part.bends)

  rate = shop.rate_for(part.bends[0].thickness) else panic("a part with no obstacle has a rate")
  stations = stations_for_bends(shop, chosen, part.bends)
  breaks: Breaks? = if part.quantities.first() is some(:breaks(given)) { given } else { none }
  QuotedPart { position, stations, rate, piece_seconds: part.bends.size * rate, breaks }
}

// This is given only bends, so that no quantity can sway it.
fn stations_for_bends(shop: Shop, chosen: Set<Size>, bends: [Bend]) -> List<Size> {
  preferred = preferences(shop, chosen, bends)
  bends.map(bend => station_for(shop, preferred, bend))
}

// Says how well each station suits a part. One that's set up anyway scores by how many of the
// part's bends it can make, so that the part stays at one station if it can.
fn preferences(shop: Shop, chosen: Set<Size>, bends: [Bend]) -> List<Int> {
  List.filled_by(shop.stations.size, at => {
    if chosen.has(at) { bends.count(bend => shop.stations[at].handles(bend)) } else { 0 }
  })
}

// Preferences only rank the stations that handle the bend, so no slip in the search for the
// cheapest setups can put it on one that doesn't.
fn station_for(shop: Shop, preferences: [Int], bend: Bend) -> Size {
  claim result < shop.stations.size and can_make(shop.stations[result], bend)

  shop.stations_for(bend).max_by(station => preferences[station])
    else panic("a part with no obstacle has a station for each bend")
}

// Returns each station that any of these parts uses, once, in the shop's order.
fn stations_used(shop: Shop, parts: [QuotedPart]) -> List<Size> {
  claim every station: Size {
    result.count(used => used == station)
      == Int(station < shop.stations.size and any part in parts { part.stations.has(station) })
  }

  var used = List<Size>()
  for station in 0..shop.stations.size {
    if parts.any(part => part.stations.has(station)) { used.push(station) }
  }

  used
}

fn QuotedPart.distinct_stations(self) -> List<Size> {
  claim every station: Size { result.has(station) == @stations.has(station) }
  claim is_rising(result)

  var stations = @stations.sorted()
  stations.dedup()
  stations
}

fn into_groups(parts: [QuotedPart]) -> List<Group> {
  claim every position: Int {
    result.sum(group => group.parts.count(part => part.position == position))
      == parts.count(part => part.position == position)
  }

  claim every group in result {
    every part in group.parts { parts.has(part) }
  }

  claim every part in parts {
    any group in result { group.parts.has(part) }
  }

  claim every group in result { group.is_uniform() and is_rising(group.stations) }
  claim every group in result { group.parts.size > 0 }
  claim differ_in_stations(result)

  by_stations = parts.group_by(part => part.distinct_stations())
  prove every position: Int {
    by_stations.entry_list().sum(entry => entry.value.sum(part => Int(part.position == position)))
      == parts.sum(part => Int(part.position == position))
  } by {
    sum_by_groups(
      parts,
      part => part.distinct_stations(),
      by_stations,
      part => Int(part.position == position),
    )
  }

  by_stations.entry_list().map(entry => Group { stations: entry.key, parts: entry.value })
}

// A set of stations has only one rising order, so it's the key of only one group.
proof fn one_rising_order(first: [Size], second: [Size]) {
  require is_rising(first), is_rising(second)

  about are_same_stations(first, second)
  claim if are_same_stations(first, second) { first == second }

  if are_same_stations(first, second) { same_members_sorted(first, second, (a, b) => a < b) }
}
