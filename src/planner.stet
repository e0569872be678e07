// Chooses the routes that do the most for a map, within a budget.
import ./network { Network }
import ./skeleton { Skeleton }
import ./survey { Route, max_routes }

// What it takes to make the map safe.
pub type Outlook =
  | already_safe
  | made_safe
  | needs_budget(Int)  // the least that would do
  | out_of_reach(Int)  // how many links short it is with every route

pub data Proposal { routes: List<Route>, outlook: Outlook }

// The links of one tree form a matroid, and so do those of two. So the best way to gain any number
// of either is to go through the routes from the cheapest, and take each one that helps. A route
// that joins two pieces helps two trees as well, and those get the budget first. What's left of it
// goes on the others that help, which are the spares.
pub fn propose(network: Network, routes: [Route], budget: Int?) -> Proposal {
  by_cost = routes.sorted_by(route => route.rank())
  var one_tree = Skeleton.of(network, 1), two_trees = Skeleton.of(network, 2)
  joining = keep_helpful(edit one_tree, by_cost)
  helpful = keep_helpful(edit two_trees, by_cost)

  limit = budget else cost_of(helpful)
  joins = affordable(joining, limit)
  spares = affordable(helpful.filter(route => not joining.has(route)), limit - cost_of(joins))

  outlook: Outlook = if two_trees.shortfall() > 0 {
    :out_of_reach(two_trees.shortfall())
  } else if helpful.is_empty() {
    :already_safe
  } else if cost_of(helpful) <= limit {
    :made_safe
  } else {
    :needs_budget(cost_of(helpful))
  }

  Proposal { routes: (joins + spares).sorted_by(route => route.number), outlook }
}

pub fn cost_of(routes: [Route]) -> Int { routes.sum(route => route.cost) }

fn keep_helpful(edit skeleton: Skeleton, routes: [Route]) -> List<Route> {
  var helpful = List<Route>()
  for route in routes {
    if skeleton.offer(route.ends) { helpful.push(route) }
  }

  helpful
}

// Returns as many of the first routes as the budget pays for.
fn affordable(routes: [Route], budget: Int) -> List<Route> {
  var left = budget
  for count, route in routes {
    if route.cost > left { return copy routes[..count] }
    left -= route.cost
  }

  copy routes
}
