// Why no choice of routes can do better than the first few of a shortlist.
part of planner

spec fn is_rising(routes: [Route]) -> Bool {
  every j in 0..routes.size {
    every i in 0..j { routes[i].rank() < routes[j].rank() }
  }
}

spec fn is_drawn_from(kept: [Route], routes: [Route]) -> Bool {
  is_rising(kept) and every route in kept { routes.has(route) }
}

spec fn is_most_affordable(routes: [Route], count: Int, budget: Int) -> Bool {
  0 <= count <= routes.size
    and price(routes[..count]) <= budget
    and (count == routes.size or price(routes[..count]) + routes[count].cost > budget)
}

spec fn cheaper_than(routes: [Route], rank: Int) -> [Route] {
  routes.filter(route => route.rank() < rank)
}

spec fn count_below(routes: [Route], rank: Int) -> Int {
  routes.count(route => route.rank() < rank)
}

// Each kept route makes up for one link. Below any rank, all the routes together do no more than
// the kept ones.
spec fn is_greedy(network: Network, trees: TreeCount, routes: [Route], kept: [Route]) -> Bool {
  opaque

  start = short_by(network, [], trees)
  short_by(network, kept, trees) == start - kept.size
    and short_by(network, routes, trees) == start - kept.size
    and every rank: Int {
      short_by(network, cheaper_than(routes, rank), trees) == start - count_below(kept, rank)
    }
}

spec fn is_shortlist(shortlist: Shortlist, network: Network, routes: [Route]) -> Bool {
  helpful = shortlist.joining + shortlist.spares
  is_drawn_from(shortlist.joining, routes)
    and is_drawn_from(shortlist.spares, routes)
    and is_set(helpful)
    and helpful.size <= routes.size
    and is_greedy(network, 1, routes, shortlist.joining)
    and is_greedy(network, 2, routes, helpful)
    and shortlist.shortfall == short_by(network, routes, 2)
}

// The skeleton has been offered the routes, and it kept these.
spec fn tracks(skeleton: Skeleton, network: Network, offered: [Route], kept: [Route]) -> Bool {
  opaque

  skeleton.network.village_count == network.village_count
    and kept.size <= offered.size <= max_routes
    and skeleton.stands_for(links_with(network, offered))
    and skeleton.stands_for(links_with(network, kept))
    and is_drawn_from(kept, offered)
    and is_greedy(network, skeleton.trees, offered, kept)
}

proof fn start_tracking(skeleton: Skeleton, network: Network) {
  require skeleton.network.village_count == network.village_count, skeleton.stands_for(network.ends)
  claim tracks(skeleton, network, [], [])

  prove links_with(network, []) == network.ends

  unfold tracks(skeleton, network, [], [])
  unfold is_greedy(network, skeleton.trees, [], [])
}

proof fn keep_drawing(kept: [Route], by_rank: [Route], done: Int) {
  require 0 <= done < by_rank.size, is_rising(by_rank), is_drawn_from(kept, by_rank[..done])
  claim is_drawn_from(kept, by_rank[..done + 1])
  claim is_drawn_from(kept + [by_rank[done]], by_rank[..done + 1])
}

proof fn keep_tracking(
  before: Skeleton,
  after: Skeleton,
  network: Network,
  by_rank: [Route],
  done: Int,
  kept: [Route],
) {
  require 0 <= done < by_rank.size <= max_routes,
    is_rising(by_rank),
    tracks(before, network, by_rank[..done], kept)
  require after.is_after(before, by_rank[done].ends)

  spec route = by_rank[done]
  spec now_kept = if before.is_helped_by(route.ends) { kept + [route] } else { kept }
  claim tracks(after, network, by_rank[..done + 1], now_kept)

  offered = by_rank[..done]
  unfold tracks(before, network, offered, kept)
  keep_drawing(kept, by_rank, done)
  prove by_rank[..done + 1] == offered + [route]
  prove links_with(network, offered + [route]) == links_with(network, offered) + [route.ends]
  prove links_with(network, kept + [route]) == links_with(network, kept) + [route.ends]
  after.carries_over(before, route.ends, links_with(network, offered))
  after.carries_over(before, route.ends, links_with(network, kept))
  before.lacks_as_much(links_with(network, offered))
  after.lacks_as_much(links_with(network, offered + [route]))
  after.lacks_as_much(links_with(network, now_kept))
  stay_greedy(network, before.trees, offered, kept, route, before.is_helped_by(route.ends))
  unfold tracks(after, network, by_rank[..done + 1], now_kept)
}

proof fn stay_greedy(
  network: Network,
  trees: TreeCount,
  offered: [Route],
  kept: [Route],
  route: Route,
  helps: Bool,
) {
  spec now_kept = if helps { kept + [route] } else { kept }
  spec left = short_by(network, offered, trees) - Int(helps)

  require is_greedy(network, trees, offered, kept),
    (every other in offered { other.rank() < route.rank() }),
    (every other in kept { other.rank() < route.rank() }),
    short_by(network, offered + [route], trees) == left,
    short_by(network, now_kept, trees) == left

  claim is_greedy(network, trees, offered + [route], now_kept)

  unfold is_greedy(network, trees, offered, kept)
  prove every rank: Int {
    short_by(network, cheaper_than(offered + [route], rank), trees)
      == short_by(network, [], trees) - count_below(now_kept, rank)
  } by {
    if route.rank() < rank {
      prove cheaper_than(offered + [route], rank) == offered + [route]
      prove count_below(now_kept, rank) == now_kept.size
    } else {
      prove cheaper_than(offered + [route], rank) == cheaper_than(offered, rank)
      prove count_below(now_kept, rank) == count_below(kept, rank)
    }
  }

  unfold is_greedy(network, trees, offered + [route], now_kept)
}

proof fn joining_is_helpful(
  one_tree: Skeleton,
  two_trees: Skeleton,
  network: Network,
  offered: [Route],
  joining: [Route],
  helpful: [Route],
  route: Route,
) {
  require one_tree.trees == 1,
    tracks(one_tree, network, offered, joining),
    tracks(two_trees, network, offered, helpful)
  claim if one_tree.is_helped_by(route.ends) { two_trees.is_helped_by(route.ends) }

  unfold tracks(one_tree, network, offered, joining)
  unfold tracks(two_trees, network, offered, helpful)
  skeleton.joining_helps(one_tree, two_trees, links_with(network, offered), route.ends)
}

proof fn finish_tracking(
  one_tree: Skeleton,
  two_trees: Skeleton,
  network: Network,
  routes: [Route],
  helpful: [Route],
  shortlist: Shortlist,
) {
  spec both = shortlist.joining + shortlist.spares

  require one_tree.trees == 1,
    two_trees.trees == 2,
    tracks(one_tree, network, routes, shortlist.joining),
    tracks(two_trees, network, routes, helpful),
    is_permutation(both, helpful),
    is_drawn_from(shortlist.spares, routes),
    shortlist.shortfall == two_trees.shortfall()

  claim is_shortlist(shortlist, network, routes)

  unfold tracks(one_tree, network, routes, shortlist.joining)
  unfold tracks(two_trees, network, routes, helpful)
  two_trees.lacks_as_much(links_with(network, routes))
  prove is_set(helpful)
  permutation_distinct(both, helpful, route => route)
  permutation_size(both, helpful)
  choices.order_is_ignored(network, both, helpful)
  prove every rank: Int { count_below(both, rank) == count_below(helpful, rank) }
  unfold is_greedy(network, 2, routes, helpful)
  unfold is_greedy(network, 2, routes, both)
}

// The first few of the routes that join pieces, and of the spares.
spec fn Shortlist.picks(self, joins: Int, spares: Int) -> [Route] {
  require @can_pick(joins, spares)

  @joining[..joins] + @spares[..spares]
}

spec fn Shortlist.can_pick(self, joins: Int, spares: Int) -> Bool {
  0 <= joins <= @joining.size and 0 <= spares <= @spares.size
}

spec fn is_set_of(choice: [Route], routes: [Route]) -> Bool {
  is_set(choice) and every route in choice { routes.has(route) }
}

proof fn picks_are_a_set(
  shortlist: Shortlist,
  network: Network,
  routes: [Route],
  joins: Int,
  spares: Int,
) {
  require is_shortlist(shortlist, network, routes), shortlist.can_pick(joins, spares)
  claim is_set_of(shortlist.picks(joins, spares), routes)
}
