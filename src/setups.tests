import ./bends { Degrees }
import ./samples { bend, sample_shop }
import ./shop { Station }

// Returns the least cost of meeting every need, by trying every set of stations.
fn least_cost(costs: [Int], needs: [Need]) -> Int? {
  var subsets: List<List<Size>> = [[]]
  for station in 0..costs.size { subsets += subsets.map(subset => subset + [station]) }

  subsets
    .filter(subset => needs.all(need => need.any(station => subset.has(station))))
    .map(subset => subset.sum(station => costs[station]))
    .min()
}

type Position = Int where 0 <= it < 7
type Cost = Int where 1 <= it <= 9

test "the search finds the cheapest choice" (
  drawn_costs: [Cost; 7],
  drawn_needs: List<(Position, Position, Position)>,
) {
  costs = drawn_costs.map(cost => Int(cost))
  needs: List<Need> = drawn_needs.map(((a, b, c)) => Set<Size>.of([a, b, c]).keys())
  choice = search(costs, needs, Int.max_value()) else panic("each need has a station")
  expect choice.cost == least_cost(costs, needs)
  expect choice.cost == choice.stations.sum(station => costs[station])
  expect needs.all(need => need.any(station => choice.stations.has(station)))
}

fn station_for_angles(low: Int, high: Int, seconds: Int) -> Station {
  Station {
    ..sample_shop().stations[0],
    min_angle: Degrees(low),
    max_angle: Degrees(high),
    setup_seconds: u32(seconds),
  }
}

type SetupTime = Int where 1 <= it <= 100_000

// Near ties are where the count of stations could outweigh their time, and they're seldom drawn.
test "one station replaces any number of others exactly if it takes no longer" (
  times: [SetupTime; 40],
) {
  count = each(2, 3, 4, 10, 40)
  narrow = List.filled_by(count, at => station_for_angles(at, at, times[at]))
  extra = each(-1, 0, 1)
  var stations = narrow
  wide_at = each(0, count)
  stations.insert(wide_at, station_for_angles(0, count, times[..count].sum() + extra))

  shop = Shop { ..sample_shop(), stations }
  chosen = cheapest(shop, List.filled_by(count, at => bend(Degrees(at))))
  expect (chosen.has(wide_at), chosen.size) == if extra > 0 { (false, count) } else { (true, 1) }
}
