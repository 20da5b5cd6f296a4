// Chooses which stations to set up, when more than one can make a bend.
import ./bends { Bend }
import ./shop { Shop }

// The stations that can make some bend. At least one of them has to be set up.
type Need = List<Size>

data Choice { stations: List<Size>, cost: Int }

// Returns stations that can make all of these bends in the least setup time, and of those choices,
// one with the fewest stations. Each bend must have a station that handles it.
pub fn cheapest(shop: Shop, bends: [Bend]) -> Set<Size> {
  // A second outweighs any number of stations, so their count only breaks ties.
  costs = shop.stations.map(station => Int(station.setup_seconds) * (shop.stations.size + 1) + 1)

  // Stations with different tools never compete, so each pair of tools is a small search of its
  // own.
  var needs_by_tools = Map<(Text, Text), Set<Need>>()
  for bend in bends {
    tools = (bend.punch.lower_ascii(), bend.die.lower_ascii())
    _ = needs_by_tools.get_or_insert(tools, Set()).add(shop.stations_for(bend))
  }

  var chosen = Set<Size>()
  for _, needs in needs_by_tools {
    choice = search(costs, needs.keys(), Int.max_value()) else panic("each bend has a station")
    chosen.extend(choice.stations)
  }

  chosen
}

// Returns the cheapest choice that meets every need, or none if none costs less than `budget`. It
// tries each station of the need that has the fewest.
fn search(costs: [Int], take needs: List<Need>, budget: Int) -> Choice? {
  if budget <= 0 { return none }
  narrowest = copy (needs.min_by(need => need.size) else return Choice { stations: [], cost: 0 })

  var best: Choice? = none
  for station in narrowest {
    unmet = needs.filter(need => not need.has(station))
    if search(costs, unmet, (best?.cost else budget) - costs[station]) is some(rest) {
      best = Choice { stations: rest.stations + [station], cost: rest.cost + costs[station] }
    }

    // Every choice that includes this station has now been tried.
    for edit need in needs { need.retain(other => other != station) }
  }

  best
}
