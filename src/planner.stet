// Chooses the routes that do the most for a map, within a budget.
part proofs/planner

import ./choices {
  beats, count_from, is_allowed, is_choice, is_least_for_safety, is_safe_with, is_set, links_with,
  outweighs, price, short_by,
}
import ./groupings { TreeCount }
import ./network { Network }
import ./skeleton { Skeleton }
import ./survey { Route, are_routes_on, max_routes }

// What it takes to make the map safe.
pub type Outlook =
  | already_safe
  | made_safe
  | needs_budget(Int)  // the least that would do
  | out_of_reach(Int)  // how many links short it is with every route

pub spec fn Outlook.is_true_of(self, network: Network, routes: [Route], chosen: [Route]) -> Bool {
  match self {
    :already_safe => is_safe_with(network, []) and chosen.is_empty()
    :made_safe => not is_safe_with(network, [])
      and is_safe_with(network, chosen)
      and is_least_for_safety(network, routes, price(chosen))
    :needs_budget(least) =>
      not is_safe_with(network, chosen) and is_least_for_safety(network, routes, least)
    :out_of_reach(shortfall) => not is_safe_with(network, chosen)
      and 0 < shortfall
      and shortfall == short_by(network, routes, 2)
  }
}

pub data Proposal { routes: List<Route>, outlook: Outlook }

// The routes that help, from the cheapest, and how many links short the map is with them all. A
// reinforcement helps without joining two pieces.
data Shortlist { joining: List<Route>, reinforcing: List<Route>, shortfall: Int }

// The links of one tree form a matroid, and so do those of two. So the best way to gain any number
// of either is to go through the routes from the cheapest, and take each one that helps. Those that
// join pieces get the budget first, and what's left of it goes on the reinforcements.
pub fn propose(network: Network, routes: [Route], budget: Size?) -> Proposal {
  proved require are_routes_on(network, routes)
  claim never panics
  claim terminates
  claim is_allowed(result.routes, routes, budget) and result.routes.size <= routes.size
  claim every rival: List<Route> {
    if is_allowed(rival, routes, budget) { not beats(network, rival, result.routes) }
  }

  // The harm that a plan must never do: leave the map unsafe, or pay too much for its safety.
  claim every rival: List<Route> {
    if is_allowed(rival, routes, budget) and is_safe_with(network, rival) {
      is_safe_with(network, result.routes) and price(result.routes) <= price(rival)
    }
  }

  claim result.outlook.is_true_of(network, routes, result.routes)

  by_rank = routes.sorted_by(route => route.rank())
  shortlist = shortlist_of(network, by_rank)
  full_cost = cost_of(shortlist.joining) + cost_of(shortlist.reinforcing)
  limit = budget else full_cost
  joins = affordable(shortlist.joining, limit)
  reinforcements = affordable(shortlist.reinforcing, limit - cost_of(joins))

  outlook: Outlook = if shortlist.shortfall > 0 {
    :out_of_reach(shortlist.shortfall)
  } else if shortlist.joining.is_empty() and shortlist.reinforcing.is_empty() {
    :already_safe
  } else if full_cost <= limit {
    :made_safe
  } else {
    :needs_budget(full_cost)
  }

  picked = joins + reinforcements
  chosen = routes.filter(route => picked.has(route))
  proof {
    choices.line_order_is_a_choice(network, routes, picked)
    picks_are_best(
      shortlist, network, routes, by_rank, budget, joins.size, reinforcements.size, chosen,
    )
    choices.unbeaten_is_safe_for_least(network, routes, budget, chosen)
    weigh_up_safety(
      shortlist, network, routes, by_rank, limit, joins.size, reinforcements.size, chosen,
    )
  }

  Proposal { routes: chosen, outlook }
}

pub fn cost_of(routes: [Route]) -> Size {
  proved require routes.size <= max_routes
  claim never panics
  claim result == price(routes)

  routes.sum(route => route.cost)
}

fn shortlist_of(network: Network, by_rank: [Route]) -> Shortlist {
  proved require is_rising(by_rank), by_rank.size <= max_routes
  proved require every route in by_rank {
    route.ends.from < network.village_count and route.ends.to < network.village_count
  }

  claim never panics
  claim terminates
  claim is_shortlist(result, network, by_rank)

  var one_tree = Skeleton.of(network, 1), two_trees = Skeleton.of(network, 2)
  var joining = List<Route>(), reinforcing = List<Route>()
  spec var helpful = List<Route>()
  for done, route in by_rank {
    // Each list does as much as all the routes so far, and needs every one that it has.
    invariant tracks(one_tree, network, by_rank[..done], joining)
      and tracks(two_trees, network, by_rank[..done], helpful)

    // Each route that helps the two trees goes on just one of the shortlist's lists.
    invariant is_permutation(joining + reinforcing, helpful)
      and is_drawn_from(reinforcing, by_rank[..done])

    spec (one_before, two_before) = (one_tree, two_trees)
    joins = one_tree.offer(route.ends)
    helps = two_trees.offer(route.ends)
    proof {
      joining_is_helpful(one_before, two_before, network, by_rank[..done], joining, helpful, route)
      keep_tracking(one_before, one_tree, network, by_rank, done, joining)
      keep_tracking(two_before, two_trees, network, by_rank, done, helpful)
    }

    spec helpful = if helps { helpful + [route] } else { helpful }
    if joins { joining.push(route) } else if helps { reinforcing.push(route) }
  }

  shortlist = Shortlist { joining, reinforcing, shortfall: two_trees.shortfall() }
  proof finish_tracking(one_tree, two_trees, network, by_rank, helpful, shortlist)
  shortlist
}

// Returns as many of the first routes as the budget pays for.
fn affordable(routes: [Route], budget: Int) -> [Route] {
  proved require budget >= 0
  claim never panics
  claim terminates
  claim is_most_affordable(routes, result.size, budget) and result == routes[..result.size]

  var left = budget
  for count, route in routes {
    if route.cost > left { return routes[..count] }
    left -= route.cost
  }

  routes
}
