// Why no choice of routes can do better than the first few of a shortlist.
part of planner

spec fn is_rising(routes: [Route]) -> Bool {
  every j in 0..routes.size {
    every i in 0..j { routes[i].rank() < routes[j].rank() }
  }
}

spec fn is_drawn_from(kept: [Route], routes: [Route]) -> Bool {
  is_rising(kept) and every route in kept { routes.has(route) }
}

spec fn is_most_affordable(routes: [Route], count: Int, budget: Int) -> Bool {
  0 <= count <= routes.size
    and price(routes[..count]) <= budget
    and (count == routes.size or price(routes[..count]) + routes[count].cost > budget)
}

spec fn cheaper_than(routes: [Route], rank: Int) -> [Route] {
  routes.filter(route => route.rank() < rank)
}

spec fn count_below(routes: [Route], rank: Int) -> Int {
  routes.count(route => route.rank() < rank)
}

// Each kept route makes up for one link. Below any rank, all the routes together do no more than
// the kept ones.
spec fn is_greedy(network: Network, trees: TreeCount, routes: [Route], kept: [Route]) -> Bool {
  opaque

  start = short_by(network, [], trees)
  short_by(network, kept, trees) == start - kept.size
    and short_by(network, routes, trees) == start - kept.size
    and every rank: Int {
      short_by(network, cheaper_than(routes, rank), trees) == start - count_below(kept, rank)
    }
}

spec fn is_shortlist(shortlist: Shortlist, network: Network, routes: [Route]) -> Bool {
  helpful = shortlist.joining + shortlist.reinforcing
  is_drawn_from(shortlist.joining, routes)
    and is_drawn_from(shortlist.reinforcing, routes)
    and is_set(helpful)
    and helpful.size <= routes.size
    and is_greedy(network, 1, routes, shortlist.joining)
    and is_greedy(network, 2, routes, helpful)
    and shortlist.shortfall == short_by(network, routes, 2)
}

// The skeleton has been offered the routes, and it kept these.
spec fn tracks(skeleton: Skeleton, network: Network, offered: [Route], kept: [Route]) -> Bool {
  opaque

  skeleton.network.village_count == network.village_count
    and kept.size <= offered.size <= max_routes
    and skeleton.stands_for(links_with(network, offered))
    and skeleton.stands_for(links_with(network, kept))
    and is_drawn_from(kept, offered)
    and is_greedy(network, skeleton.trees, offered, kept)
}

proof fn keep_tracking(
  before: Skeleton,
  after: Skeleton,
  network: Network,
  by_rank: [Route],
  done: Int,
  kept: [Route],
) {
  require 0 <= done < by_rank.size <= max_routes,
    is_rising(by_rank),
    tracks(before, network, by_rank[..done], kept)
  require after.is_after(before, by_rank[done].ends)

  spec route = by_rank[done]
  spec now_kept = if before.is_helped_by(route.ends) { kept + [route] } else { kept }
  claim tracks(after, network, by_rank[..done + 1], now_kept)

  offered = by_rank[..done]
  prove links_with(network, kept + [route]) == links_with(network, kept) + [route.ends]
  after.carries_over(before, route.ends, links_with(network, offered))
  before.lacks_as_much(links_with(network, offered))
  after.lacks_as_much(links_with(network, offered + [route]))
  after.lacks_as_much(links_with(network, now_kept))
  stay_greedy(network, before.trees, offered, kept, route, before.is_helped_by(route.ends))
}

proof fn stay_greedy(
  network: Network,
  trees: TreeCount,
  offered: [Route],
  kept: [Route],
  route: Route,
  helps: Bool,
) {
  spec now_kept = if helps { kept + [route] } else { kept }
  spec left = short_by(network, offered, trees) - Int(helps)

  require is_greedy(network, trees, offered, kept),
    (every other in offered { other.rank() < route.rank() }),
    (every other in kept { other.rank() < route.rank() }),
    short_by(network, offered + [route], trees) == left,
    short_by(network, now_kept, trees) == left

  claim is_greedy(network, trees, offered + [route], now_kept)

  prove every rank: Int {
    short_by(network, cheaper_than(offered + [route], rank), trees)
      == short_by(network, [], trees) - count_below(now_kept, rank)
  } by {
    if route.rank() < rank {
      prove cheaper_than(offered + [route], rank) == offered + [route]
    }
  }
}

proof fn joining_is_helpful(
  one_tree: Skeleton,
  two_trees: Skeleton,
  network: Network,
  offered: [Route],
  joining: [Route],
  helpful: [Route],
  route: Route,
) {
  require one_tree.trees == 1,
    tracks(one_tree, network, offered, joining),
    tracks(two_trees, network, offered, helpful)
  claim if one_tree.is_helped_by(route.ends) { two_trees.is_helped_by(route.ends) }

  skeleton.joining_helps(one_tree, two_trees, links_with(network, offered), route.ends)
}

proof fn finish_tracking(
  one_tree: Skeleton,
  two_trees: Skeleton,
  network: Network,
  routes: [Route],
  helpful: [Route],
  shortlist: Shortlist,
) {
  spec both = shortlist.joining + shortlist.reinforcing

  require one_tree.trees == 1,
    two_trees.trees == 2,
    tracks(one_tree, network, routes, shortlist.joining),
    tracks(two_trees, network, routes, helpful),
    is_permutation(both, helpful),
    is_drawn_from(shortlist.reinforcing, routes),
    shortlist.shortfall == two_trees.shortfall()

  claim is_shortlist(shortlist, network, routes)

  two_trees.lacks_as_much(links_with(network, routes))
  permutation_distinct(both, helpful, route => route)
  choices.order_is_ignored(network, both, helpful)
}

// The first few of the routes that join pieces, and of the reinforcements.
spec fn Shortlist.picks(self, joins: Int, reinforcements: Int) -> [Route] {
  require @can_pick(joins, reinforcements)

  @joining[..joins] + @reinforcing[..reinforcements]
}

spec fn Shortlist.can_pick(self, joins: Int, reinforcements: Int) -> Bool {
  0 <= joins <= @joining.size and 0 <= reinforcements <= @reinforcing.size
}

spec fn is_set_of(choice: [Route], routes: [Route]) -> Bool {
  is_set(choice) and every route in choice { routes.has(route) }
}

// Leaving out some of the kept routes loses at most one link for each.
proof fn picks_do_their_share(
  shortlist: Shortlist,
  network: Network,
  routes: [Route],
  joins: Int,
  reinforcements: Int,
) {
  require is_shortlist(shortlist, network, routes), shortlist.can_pick(joins, reinforcements)

  spec picks = shortlist.picks(joins, reinforcements)
  claim short_by(network, picks, 1) <= short_by(network, [], 1) - joins
  claim short_by(network, picks, 2) <= short_by(network, [], 2) - joins - reinforcements

  helpful = shortlist.joining + shortlist.reinforcing
  few_are_left_out(shortlist.joining, joins, picks)
  few_are_left_out(shortlist.reinforcing, reinforcements, picks)
  choices.each_route_helps_once(network, shortlist.joining, picks, 1)
  choices.each_route_helps_once(network, helpful, picks, 2)
}

proof fn few_are_left_out(kept: [Route], count: Int, picks: [Route]) {
  require 0 <= count <= kept.size, every route in kept[..count] { picks.has(route) }
  claim kept.count(route => not picks.has(route)) <= kept.size - count
}

// A rival's routes below the rank do no more than the kept ones there, and each of its others makes
// up for one link at most.
proof fn rival_is_bounded(
  network: Network,
  trees: TreeCount,
  routes: [Route],
  kept: [Route],
  rival: [Route],
  rank: Int,
) {
  require is_greedy(network, trees, routes, kept), is_set_of(rival, routes)
  claim short_by(network, [], trees) - short_by(network, rival, trees)
    <= count_below(kept, rank) + count_from(rival, rank)

  cheaper = cheaper_than(routes, rank)

  // All the cheaper routes together do only as much as the kept ones among them.
  prove short_by(network, cheaper, trees) == short_by(network, [], trees) - count_below(kept, rank)

  // Each of the rival's other routes makes up for at most one more link.
  choices.each_route_helps_once(network, rival, cheaper, trees)
}

proof fn rival_is_no_better_than_all(
  network: Network,
  trees: TreeCount,
  routes: [Route],
  kept: [Route],
  rival: [Route],
) {
  require is_greedy(network, trees, routes, kept), is_set_of(rival, routes)
  claim short_by(network, [], trees) - short_by(network, rival, trees) <= kept.size

  choices.each_route_helps_once(network, rival, routes, trees)
}

// All that come after the first few are at this rank or above it.
spec fn rest_is_from(kept: [Route], count: Int, rank: Int) -> Bool {
  require 0 <= count <= kept.size

  count == kept.size or kept[count].rank() >= rank
}

proof fn count_the_first(kept: [Route], count: Int, rank: Int) {
  require is_rising(kept), 0 <= count <= kept.size
  claim count_from(kept[..count], rank) >= 0
  claim if rest_is_from(kept, count, rank) {
    count_from(kept[..count], rank) == count - count_below(kept, rank)
  }

  claim count_from(kept[..count], rank) == 0
    or (count > 0 and kept[count - 1].rank() >= rank and rest_is_from(kept, count, rank))
}

// To gain as much as the first few routes that join pieces, a rival has to outweigh them.
proof fn rival_outweighs_joins(
  shortlist: Shortlist,
  network: Network,
  routes: [Route],
  rival: [Route],
  joins: Int,
) {
  require is_shortlist(shortlist, network, routes),
    is_set_of(rival, routes),
    0 <= joins <= shortlist.joining.size,
    short_by(network, rival, 1) <= short_by(network, [], 1) - joins
  claim every rank: Int {
    count_from(rival, rank) >= count_from(shortlist.joining[..joins], rank)
  } by {
    rival_is_bounded(network, 1, routes, shortlist.joining, rival, rank)
    count_the_first(shortlist.joining, joins, rank)
  }
}

// The same goes for picks with reinforcements, so long as none was picked above a join that wasn't.
// If the picks are just the first of all the routes that help, it's enough to be as few links
// short.
proof fn rival_outweighs_picks(
  shortlist: Shortlist,
  network: Network,
  routes: [Route],
  rival: [Route],
  joins: Int,
  reinforcements: Int,
) {
  require is_shortlist(shortlist, network, routes),
    is_set_of(rival, routes),
    shortlist.can_pick(joins, reinforcements),
    short_by(network, rival, 2) <= short_by(network, [], 2) - joins - reinforcements,
    reinforcements == 0
      or rest_is_from(shortlist.joining, joins, shortlist.reinforcing[reinforcements - 1].rank()),
    joins == 0
      or rest_is_from(shortlist.reinforcing, reinforcements, shortlist.joining[joins - 1].rank())
      or short_by(network, rival, 1) <= short_by(network, [], 1) - joins
  claim outweighs(rival, shortlist.picks(joins, reinforcements))

  helpful = shortlist.joining + shortlist.reinforcing
  prove every rank: Int {
    count_from(rival, rank) >= count_from(shortlist.picks(joins, reinforcements), rank)
  } by {
    rival_is_bounded(network, 1, routes, shortlist.joining, rival, rank)
    rival_is_bounded(network, 2, routes, helpful, rival, rank)
    count_the_first(shortlist.joining, joins, rank)
    count_the_first(shortlist.reinforcing, reinforcements, rank)
  }
}

// The budget went on the routes that join pieces, and then on the reinforcements.
spec fn Shortlist.spends(self, limit: Int, joins: Int, reinforcements: Int) -> Bool {
  is_most_affordable(@joining, joins, limit)
    and is_most_affordable(@reinforcing, reinforcements, limit - price(@joining[..joins]))
}

proof fn reinforcements_are_cheaper(
  shortlist: Shortlist,
  limit: Int,
  joins: Int,
  reinforcements: Int,
) {
  require shortlist.spends(limit, joins, reinforcements)
  claim reinforcements == 0
    or rest_is_from(shortlist.joining, joins, shortlist.reinforcing[reinforcements - 1].rank())
}

// To leave fewer pieces, a rival has to outweigh one more join than the budget pays for.
proof fn fewer_pieces_cost_more(
  shortlist: Shortlist,
  network: Network,
  routes: [Route],
  rival: [Route],
  limit: Int,
  joins: Int,
) {
  require is_shortlist(shortlist, network, routes),
    is_set_of(rival, routes),
    is_most_affordable(shortlist.joining, joins, limit),
    short_by(network, rival, 1) < short_by(network, [], 1) - joins
  claim joins < shortlist.joining.size and price(rival) > limit

  rival_is_no_better_than_all(network, 1, routes, shortlist.joining, rival)
  rival_outweighs_joins(shortlist, network, routes, rival, joins + 1)
  choices.heavier_costs_more(rival, shortlist.joining[..joins + 1])
}

// To be fewer links short, a rival has to outweigh the picks and the next route that helps.
proof fn less_short_costs_more(
  shortlist: Shortlist,
  network: Network,
  routes: [Route],
  rival: [Route],
  limit: Int,
  joins: Int,
  reinforcements: Int,
) {
  require is_shortlist(shortlist, network, routes),
    is_set_of(rival, routes),
    shortlist.spends(limit, joins, reinforcements),
    short_by(network, rival, 1) <= short_by(network, [], 1) - joins,
    short_by(network, rival, 2) < short_by(network, [], 2) - joins - reinforcements
  claim (joins < shortlist.joining.size or reinforcements < shortlist.reinforcing.size)
    and price(rival) > limit

  rival_is_no_better_than_all(network, 2, routes, shortlist.joining + shortlist.reinforcing, rival)
  if reinforcements < shortlist.reinforcing.size
      and rest_is_from(shortlist.joining, joins, shortlist.reinforcing[reinforcements].rank()) {
    rival_outweighs_picks(shortlist, network, routes, rival, joins, reinforcements + 1)
    choices.heavier_costs_more(rival, shortlist.picks(joins, reinforcements + 1))
  } else {
    rival_outweighs_picks(shortlist, network, routes, rival, joins + 1, reinforcements)

    // The next route is a join, which the budget didn't cover even without the reinforcements.
    choices.heavier_costs_more(rival, shortlist.picks(joins + 1, reinforcements))
  }
}

proof fn rival_beats_no_picks(
  shortlist: Shortlist,
  network: Network,
  routes: [Route],
  rival: [Route],
  limit: Int,
  joins: Int,
  reinforcements: Int,
) {
  require is_shortlist(shortlist, network, routes),
    is_set_of(rival, routes),
    shortlist.spends(limit, joins, reinforcements),
    price(rival) <= limit
      or (joins == shortlist.joining.size and reinforcements == shortlist.reinforcing.size)

  spec picks = shortlist.picks(joins, reinforcements)
  claim not beats(network, rival, picks)

  picks_do_their_share(shortlist, network, routes, joins, reinforcements)
  if short_by(network, rival, 1) > short_by(network, picks, 1) { return }
  if short_by(network, rival, 1) < short_by(network, picks, 1) {
    fewer_pieces_cost_more(shortlist, network, routes, rival, limit, joins)
  } else if short_by(network, rival, 2) < short_by(network, picks, 2) {
    less_short_costs_more(shortlist, network, routes, rival, limit, joins, reinforcements)
  } else if short_by(network, rival, 2) == short_by(network, picks, 2) {
    // The reinforcements were paid for out of a sum that the next join didn't fit in.
    reinforcements_are_cheaper(shortlist, limit, joins, reinforcements)
    rival_outweighs_picks(shortlist, network, routes, rival, joins, reinforcements)
    choices.heavier_costs_more(rival, picks)
    if price(rival) == price(picks) and rival.size == picks.size {
      choices.heavier_loses_a_tie(rival, picks)
    }
  }
}

proof fn enough_buys_all(shortlist: Shortlist, limit: Int, joins: Int, reinforcements: Int) {
  require shortlist.spends(limit, joins, reinforcements)
  claim (price(shortlist.joining) + price(shortlist.reinforcing) <= limit)
    == (joins == shortlist.joining.size and reinforcements == shortlist.reinforcing.size)
}

proof fn picks_are_best(
  shortlist: Shortlist,
  network: Network,
  routes: [Route],
  by_rank: [Route],
  budget: Size?,
  joins: Int,
  reinforcements: Int,
  chosen: [Route],
) {
  spec limit = if budget is some(amount) {
    amount
  } else {
    price(shortlist.joining) + price(shortlist.reinforcing)
  }

  require is_shortlist(shortlist, network, by_rank),
    (every route in routes { by_rank.has(route) }),
    shortlist.spends(limit, joins, reinforcements),
    is_permutation(chosen, shortlist.picks(joins, reinforcements))

  claim every rival: List<Route> {
    if is_allowed(rival, routes, budget) { not beats(network, rival, chosen) }
  } by {
    rival_beats_no_picks(shortlist, network, by_rank, rival, limit, joins, reinforcements)
    choices.order_beats_nothing(network, rival, chosen, shortlist.picks(joins, reinforcements))
  }
}

// If the whole shortlist makes the map safe, then nothing does for less.
proof fn shortlist_is_least(
  shortlist: Shortlist,
  network: Network,
  routes: [Route],
  by_rank: [Route],
) {
  spec helpful = shortlist.joining + shortlist.reinforcing

  require are_routes_on(network, routes),
    is_permutation(by_rank, routes),
    is_shortlist(shortlist, network, by_rank),
    shortlist.shortfall == 0

  claim is_least_for_safety(network, routes, price(helpful))

  (joins, reinforcements) = (shortlist.joining.size, shortlist.reinforcing.size)
  unfold is_greedy(network, 2, by_rank, helpful)
  prove every rival: List<Route> {
    if is_choice(rival, routes) and is_safe_with(network, rival) { price(rival) >= price(helpful) }
  } by {
    rival_outweighs_picks(shortlist, network, by_rank, rival, joins, reinforcements)
    choices.heavier_costs_more(rival, helpful)
  }

  whole = routes.filter(route => helpful.has(route))
  choices.line_order_is_a_choice(network, routes, helpful)
  choices.order_is_ignored(network, whole, helpful)
}

// The map is safe just when the whole shortlist is bought, and that's enough.
proof fn weigh_up_safety(
  shortlist: Shortlist,
  network: Network,
  routes: [Route],
  by_rank: [Route],
  limit: Int,
  joins: Int,
  reinforcements: Int,
  chosen: [Route],
) {
  spec full_cost = price(shortlist.joining) + price(shortlist.reinforcing)

  require are_routes_on(network, routes),
    is_permutation(by_rank, routes),
    is_shortlist(shortlist, network, by_rank),
    shortlist.spends(limit, joins, reinforcements),
    is_permutation(chosen, shortlist.picks(joins, reinforcements))

  claim shortlist.shortfall == short_by(network, routes, 2)
  claim short_by(network, [], 2)
    == shortlist.shortfall + shortlist.joining.size + shortlist.reinforcing.size
  claim chosen.size == joins + reinforcements
  claim is_safe_with(network, chosen) == (shortlist.shortfall == 0 and full_cost <= limit)
  claim if full_cost <= limit { price(chosen) == full_cost }
  claim if shortlist.shortfall == 0 { is_least_for_safety(network, routes, full_cost) }

  picks = shortlist.picks(joins, reinforcements)
  choices.order_is_ignored(network, by_rank, routes)
  choices.order_is_ignored(network, chosen, picks)
  choices.each_route_helps_once(network, picks, [], 2)
  enough_buys_all(shortlist, limit, joins, reinforcements)
  if shortlist.shortfall == 0 { shortlist_is_least(shortlist, network, routes, by_rank) }
}
