// What makes one choice of routes better than another. This is all proof, about any choices,
// however they were made.
import ./groupings { TreeCount, crosses, crossing, lack, shortfall }
import ./masks { Villages }
import ./network { Ends, Network, is_grouping_of }
import ./survey { Route, are_routes_on, max_routes }

// Some of the routes, each once at most, in the order of their lines.
pub spec fn is_choice(choice: [Route], routes: [Route]) -> Bool {
  (every route in choice { routes.has(route) }) and every j in 0..choice.size {
    every i in 0..j { choice[i].number < choice[j].number }
  }
}

pub spec fn price(choice: [Route]) -> Int { choice.sum(route => route.cost) }

pub spec fn is_allowed(choice: [Route], routes: [Route], budget: Size?) -> Bool {
  is_choice(choice, routes) and if budget is some(limit) { price(choice) <= limit }
}

pub spec fn links_with(network: Network, choice: [Route]) -> [Ends] {
  network.ends + choice.map(route => route.ends)
}

// How many links the map would lack with these routes. For one tree, that's its pieces but one.
pub spec fn short_by(network: Network, choice: [Route], trees: TreeCount) -> Int {
  shortfall(network.village_count, links_with(network, choice), trees)
}

pub spec fn is_safe_with(network: Network, choice: [Route]) -> Bool {
  short_by(network, choice, 2) == 0
}

// A choice that costs this much makes the map safe, and none does for less.
pub spec fn is_least_for_safety(network: Network, routes: [Route], least: Int) -> Bool {
  (any choice: List<Route> {
    is_choice(choice, routes) and is_safe_with(network, choice) and price(choice) == least
  })
    and every choice: List<Route> {
      if is_choice(choice, routes) and is_safe_with(network, choice) { price(choice) >= least }
    }
}

// The first choice leaves fewer pieces, or else is fewer links short, or else costs less, or else
// has fewer routes, or else has the earlier line.
pub spec fn beats(network: Network, first: [Route], second: [Route]) -> Bool {
  for_one = short_by(network, first, 1) - short_by(network, second, 1)
  for_two = short_by(network, first, 2) - short_by(network, second, 2)
  if for_one != 0 { return for_one < 0 }
  if for_two != 0 { return for_two < 0 }
  if price(first) != price(second) { return price(first) < price(second) }
  if first.size != second.size { return first.size < second.size }
  has_earlier_line(first, second)
}

pub spec fn has_earlier_line(first: [Route], second: [Route]) -> Bool {
  any route in first {
    not second.has(route)
      and every other in second { other.number > route.number or first.has(other) }
  }
}

// No route is there twice, though they may be in any order.
pub spec fn is_set(choice: [Route]) -> Bool { choice.all_distinct(route => route) }

proof fn count_is_covered(choice: [Route], other: [Route], is_counted: fn(Route) -> Bool) {
  require is_set(choice)
  claim choice.count(is_counted)
    <= other.count(is_counted) + choice.count(route => is_counted(route) and not other.has(route))

  shared = choice.filter(route => is_counted(route) and other.has(route))
  pigeonhole(shared, route => route, other.filter(is_counted))
}

// Each route that the other choice doesn't have makes up for at most one link.
pub proof fn each_route_helps_once(
  network: Network,
  choice: [Route],
  other: [Route],
  trees: TreeCount,
) {
  spec villages = network.village_count
  spec extra = choice.count(route => not other.has(route))

  require is_set(choice)

  claim short_by(network, other, trees) <= short_by(network, choice, trees) + extra

  prove every groups: List<Villages> {
    if is_grouping_of(villages, groups) {
      lack(links_with(network, other), trees, groups) <= short_by(network, choice, trees) + extra
    }
  } by {
    groupings.no_grouping_lacks_more(villages, links_with(network, choice), trees, groups)
    count_is_covered(choice, other, route => crosses(route.ends, groups))
  }
}

pub proof fn order_beats_nothing(
  network: Network,
  rival: [Route],
  choice: [Route],
  other: [Route],
) {
  require is_set(other), is_permutation(choice, other), not beats(network, rival, other)
  claim not beats(network, rival, choice)

  order_is_ignored(network, choice, other)
}

pub proof fn order_is_ignored(network: Network, choice: [Route], other: [Route]) {
  require is_set(other), is_permutation(choice, other)
  claim short_by(network, choice, 1) == short_by(network, other, 1)
  claim short_by(network, choice, 2) == short_by(network, other, 2)

  prove choice.count(route => not other.has(route)) == 0

  each_route_helps_once(network, choice, other, 1)
  each_route_helps_once(network, choice, other, 2)
  each_route_helps_once(network, other, choice, 1)
  each_route_helps_once(network, other, choice, 2)
}

// Any of the routes make a choice, once they're in the order of their lines.
pub proof fn line_order_is_a_choice(network: Network, routes: [Route], picked: [Route]) {
  spec choice = routes.filter(route => picked.has(route))

  require are_routes_on(network, routes),
    is_set(picked),
    every route in picked { routes.has(route) }

  claim is_choice(choice, routes) and is_permutation(choice, picked)
  claim price(choice) == price(picked)

  prove every route in choice + picked { choice.count_of(route) == picked.count_of(route) }
}

pub proof fn unbeaten_is_safe_for_least(
  network: Network,
  routes: [Route],
  budget: Size?,
  chosen: [Route],
) {
  require every rival: List<Route> {
    if is_allowed(rival, routes, budget) { not beats(network, rival, chosen) }
  }

  claim every rival: List<Route> {
    if is_allowed(rival, routes, budget) and is_safe_with(network, rival) {
      is_safe_with(network, chosen) and price(chosen) <= price(rival)
    }
  } by {
    safe_is_one_piece(network, rival)
  }
}

proof fn safe_is_one_piece(network: Network, choice: [Route]) {
  claim short_by(network, choice, 1) <= short_by(network, choice, 2)

  links = links_with(network, choice)
  prove every groups: List<Villages> {
    if is_grouping_of(network.village_count, groups) {
      lack(links, 1, groups) <= short_by(network, choice, 2)
    }
  } by {
    groupings.no_grouping_lacks_more(network.village_count, links, 2, groups)
  }
}

pub spec fn count_from(choice: [Route], rank: Int) -> Int {
  choice.count(route => route.rank() >= rank)
}

// From any rank upward, the first choice has as many routes as the second.
pub spec fn outweighs(first: [Route], second: [Route]) -> Bool {
  every rank: Int { count_from(first, rank) >= count_from(second, rank) }
}

// What the routes cost, above this much each. From one level to the next it drops by one for each
// route that costs more, so counts of routes add up to their price.
spec fn excess(choice: [Route], level: Int) -> Int {
  choice.sum(route => max(route.cost - level, 0))
}

proof fn excess_by_layers(choice: [Route], level: Int) {
  claim excess(choice, level - 1) == excess(choice, level) + count_from(choice, level * max_routes)
}

const top_level = 1_000_000_000

proof fn layers_add_up(first: [Route], second: [Route], low: Int, high: Int) {
  require outweighs(first, second), 0 <= low <= high <= top_level
  decreases high - low
  claim excess(first, low) - excess(second, low) >= excess(first, high) - excess(second, high)

  if low == high { return }
  layers_add_up(first, second, low, high - 1)
  excess_by_layers(first, high)
}

pub proof fn heavier_costs_more(first: [Route], second: [Route]) {
  require outweighs(first, second)
  claim price(first) >= price(second) and first.size >= second.size

  layers_add_up(first, second, 0, top_level)
}

proof fn ties_are_level(first: [Route], second: [Route], level: Int) {
  require outweighs(first, second),
    price(first) == price(second),
    first.size == second.size,
    0 <= level < top_level
  claim count_from(first, level * max_routes) == count_from(second, level * max_routes)

  if level == 0 { return }
  layers_add_up(first, second, 0, level - 1)
  layers_add_up(first, second, level, top_level)
  excess_by_layers(first, level)
  excess_by_layers(second, level)
}

// If they tie, they have as many routes of each cost. So an earlier line of the first would leave
// it one short among the routes that rank above that one.
pub proof fn heavier_loses_a_tie(first: [Route], second: [Route]) {
  require outweighs(first, second),
    is_set(second),
    price(first) == price(second),
    first.size == second.size
  claim not has_earlier_line(first, second)

  prove every route in first {
    if not second.has(route) {
      not every other in second { other.number > route.number or first.has(other) }
    }
  } by {
    if every other in second { other.number > route.number or first.has(other) } {
      ties_are_level(first, second, route.cost)
      earlier_line_is_lighter(first, second, route)
    }
  }
}

proof fn earlier_line_is_lighter(first: [Route], second: [Route], route: Route) {
  spec low = route.cost * max_routes
  spec high = route.rank() + 1

  require is_set(second),
    first.has(route),
    not second.has(route),
    every other in second { other.number > route.number or first.has(other) }

  claim count_from(first, low) - count_from(first, high)
    > count_from(second, low) - count_from(second, high)

  both = second + [route]
  count_is_covered(both, first, other => low <= other.rank() < high)
  prove first.count(other => low <= other.rank() < high)
    == count_from(first, low) - count_from(first, high)
}
