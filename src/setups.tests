// Returns the least cost of meeting every need, by trying every set of stations.
fn least_cost(costs: [Int], needs: [Need]) -> Int? {
  var subsets: List<List<Size>> = [[]]
  for station in 0..costs.size { subsets += subsets.map(subset => subset + [station]) }

  subsets
    .filter(subset => needs.all(need => need.any(station => subset.has(station))))
    .map(subset => subset.sum(station => costs[station]))
    .min()
}

type Position = Int where 0 <= it < 7
type Cost = Int where 1 <= it <= 9

test "the search finds the cheapest choice" (
  drawn_costs: [Cost; 7],
  drawn_needs: List<(Position, Position, Position)>,
) {
  costs = drawn_costs.map(cost => Int(cost))
  needs: List<Need> = drawn_needs.map(((a, b, c)) => Set<Size>.of([a, b, c]).keys())
  choice = search(costs, needs, Int.max_value()) else panic("each need has a station")
  expect choice.cost == least_cost(costs, needs)
  expect choice.cost == choice.stations.sum(station => costs[station])
  expect needs.all(need => need.any(station => choice.stations.has(station)))
}
