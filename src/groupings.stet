// How many links a map lacks for its trees, however many links it has.
//
// This is all proof. A verdict only covers a map that fits in a mask, but a choice of routes can be
// far larger, so this counts the links between groups in a plain list.
import ./advice { is_opening }
import ./evidence { deficit, gaps }
import ./masks { Village, Villages, max_villages }
import ./network { Ends, Network, is_grouping_of }
import ./partition
import ./verdict { Verdict, links_inside }

// How many spanning trees that share no link are wanted. One joins a map, and two make it safe.
pub type TreeCount = Int where 1 <= it <= 2

pub spec fn crosses(ends: Ends, groups: [Villages]) -> Bool {
  opaque

  any group in groups { group.has(ends.from) != group.has(ends.to) }
}

pub spec fn crossing(links: [Ends], groups: [Villages]) -> Int {
  links.count(ends => crosses(ends, groups))
}

// Each tree needs a link for each group but one, and this is by how many the links fall short.
pub spec fn lack(links: [Ends], trees: TreeCount, groups: [Villages]) -> Int {
  (if trees == 1 { groups.size - 1 } else { 2 * (groups.size - 1) }) - crossing(links, groups)
}

// The most that any grouping of the villages lacks.
pub spec fn shortfall(villages: Int, links: [Ends], trees: TreeCount) -> Int {
  opaque

  claim result >= 0

  most_lacked(villages, links, trees, 2 * max_villages)
}

// On a map that can be played, that's what it should be. It counts the pieces, it's the verdict's
// shortfall, which is how many links are suggested, and it's 0 just when the map is safe.
pub proof fn shortfall_agrees_with_the_game(verdict: Verdict) {
  spec network = verdict.game.network
  spec villages = network.village_count

  require is_opening(verdict.game, villages)

  claim shortfall(villages, network.ends, 1) == network.piece_count(network.all_links()) - 1
  claim shortfall(villages, network.ends, 2) == verdict.shortfall
  claim (shortfall(villages, network.ends, 2) == 0) == (verdict.game.perfect_winner() == :securer)

  pieces_are_the_weak_spot(network)
  verdict_finds_the_weak_spot(verdict)
  prove verdict.favorite() == verdict.game.perfect_winner()
}

spec fn most_lacked(villages: Int, links: [Ends], trees: TreeCount, limit: Int) -> Int {
  require limit >= 0
  claim 0 <= result <= limit and (result == 0 or lacks(villages, links, trees, result))
  claim every amount in (result + 1)..=limit { not lacks(villages, links, trees, amount) }

  if limit == 0 or lacks(villages, links, trees, limit) { return limit }
  most_lacked(villages, links, trees, limit - 1)
}

spec fn lacks(villages: Int, links: [Ends], trees: TreeCount, amount: Int) -> Bool {
  opaque

  any groups: List<Villages> {
    is_grouping_of(villages, groups) and lack(links, trees, groups) == amount
  }
}

pub proof fn no_grouping_lacks_more(
  villages: Int,
  links: [Ends],
  trees: TreeCount,
  groups: [Villages],
) {
  require is_grouping_of(villages, groups)
  claim lack(links, trees, groups) <= shortfall(villages, links, trees)

  network.groups_are_few(villages, groups)
  prove lacks(villages, links, trees, lack(links, trees, groups))
}

// Villages that are together in the finer groups are together in these too.
pub spec fn is_coarser(groups: [Villages], finer: [Villages]) -> Bool {
  every ends: Ends {
    if crosses(ends, groups) { crosses(ends, finer) }
  }
}

pub spec fn is_worst(villages: Int, links: [Ends], trees: TreeCount, groups: [Villages]) -> Bool {
  is_grouping_of(villages, groups)
    and lack(links, trees, groups) == shortfall(villages, links, trees)
}

// Of the groupings that lack the most, this one has the largest groups.
pub spec fn is_weak_spot(
  villages: Int,
  links: [Ends],
  trees: TreeCount,
  groups: [Villages],
) -> Bool {
  is_worst(villages, links, trees, groups) and every other: List<Villages> {
    if is_worst(villages, links, trees, other) { is_coarser(groups, other) }
  }
}

// If a group could be split without cutting one of its links, the two parts would lack more.
pub proof fn worst_groups_hold_together(
  villages: Int,
  links: [Ends],
  trees: TreeCount,
  worst: [Villages],
  other: [Villages],
) {
  require is_worst(villages, links, trees, worst),
    is_grouping_of(villages, other),
    every link in links {
      if crosses(link, other) { crosses(link, worst) }
    }

  claim is_coarser(other, worst)

  prove every ends: Ends {
    if crosses(ends, other) { crosses(ends, worst) }
  } by {
    if other.first_where(group => group.has(ends.from) != group.has(ends.to)) is some(side) {
      member = if side.has(ends.from) { ends.from } else { ends.to }
      Network.new(villages).has_a_group(worst, member)
      if worst.find_where(group => group.has(member)) is some(at) {
        side_splits_no_group(villages, links, trees, worst, at, side, ends)
      }
    }
  }
}

proof fn side_splits_no_group(
  villages: Int,
  links: [Ends],
  trees: TreeCount,
  worst: [Villages],
  at: Int,
  side: Villages,
  ends: Ends,
) {
  require is_worst(villages, links, trees, worst),
    0 <= at < worst.size,
    side.has(ends.from) != side.has(ends.to),
    every link in links {
      if side.has(link.from) != side.has(link.to) { crosses(link, worst) }
    }

  claim not (worst[at].has(ends.from) and worst[at].has(ends.to))

  if not (worst[at].has(ends.from) and worst[at].has(ends.to)) { return }
  split = split_by(worst, at, side)
  split_is_sound(villages, worst, at, side, ends)
  no_grouping_lacks_more(villages, links, trees, split)
  prove crossing(links, split) <= crossing(links, worst)
}

spec fn split_by(groups: [Villages], at: Int, side: Villages) -> [Villages] {
  opaque

  require 0 <= at < groups.size
  claim result.size == groups.size + 1

  groups.with_item_at(at, part_of(groups[at], side, true)) + [part_of(groups[at], side, false)]
}

spec fn part_of(group: Villages, side: Villages, is_inside: Bool) -> Villages {
  Villages.matching(village => group.has(village) and side.has(village) == is_inside)
}

proof fn split_is_sound(villages: Int, groups: [Villages], at: Int, side: Villages, ends: Ends) {
  require is_grouping_of(villages, groups),
    0 <= at < groups.size,
    groups[at].has(ends.from) and groups[at].has(ends.to),
    side.has(ends.from) != side.has(ends.to)

  spec split = split_by(groups, at, side)
  claim is_grouping_of(villages, split)
  claim every link: Ends {
    if crosses(link, split) {
      crosses(link, groups) or side.has(link.from) != side.has(link.to)
    }
  }

  near = part_of(groups[at], side, true)
  far = part_of(groups[at], side, false)
  network.split_is_grouping(villages, groups, at, near, far)
}

proof fn mask_counts_crossing(network: Network, groups: [Villages]) {
  claim every link, ends in network.ends {
    network.links_between(groups).has(link) == crosses(ends, groups)
  }

  claim network.links_between(groups).size() == crossing(network.ends, groups)

  network.links_between(groups).size_counts_items(network.ends, ends => crosses(ends, groups))
}

// Each link between groups gets rid of at most one piece.
proof fn pieces_cover_lack(network: Network, groups: [Villages]) {
  require network.is_grouping(groups)
  claim lack(network.ends, 1, groups) <= network.piece_count(network.all_links()) - 1

  between = network.links_between(groups)
  inner = network.all_links().without(between)
  mask_counts_crossing(network, groups)
  network.a_piece_for_each_group(groups, inner)
  network.spans_own_links(inner)
  network.links_needed(inner, between, network.all_links())
}

pub proof fn pieces_are_the_weak_spot(network: Network) {
  spec villages = network.village_count
  spec pieces = network.pieces(network.all_links())
  claim crossing(network.ends, pieces) == 0
  claim shortfall(villages, network.ends, 1) == pieces.size - 1
  claim is_weak_spot(villages, network.ends, 1, pieces)

  network.between_pieces(network.all_links())
  network.spans_own_links(network.all_links())
  mask_counts_crossing(network, pieces)
  no_grouping_lacks_more(villages, network.ends, 1, pieces)
  prove every groups: List<Villages> {
    if is_grouping_of(villages, groups) { lack(network.ends, 1, groups) <= pieces.size - 1 }
  } by {
    pieces_cover_lack(network, groups)
  }

  prove every other: List<Villages> {
    if is_worst(villages, network.ends, 1, other) { is_coarser(pieces, other) }
  } by {
    worst_groups_hold_together(villages, network.ends, 1, other, pieces)
  }
}

proof fn verdict_covers_lack(verdict: Verdict, groups: [Villages]) {
  spec game = verdict.game

  require is_opening(game, game.network.village_count), game.network.is_grouping(groups)

  claim game.network.links_between(groups).intersection(game.open()).size()
    == crossing(game.network.ends, groups)
  claim lack(game.network.ends, 2, groups) <= deficit(game, links_inside(game, groups))
  claim deficit(game, links_inside(game, groups)) <= verdict.shortfall

  between = game.network.links_between(groups)
  inner = links_inside(game, groups)
  mask_counts_crossing(game.network, groups)
  between.size_is_at_most(between.intersection(game.open()))
  between.intersection(game.open()).size_is_at_most(between)
  game.open().without(inner).size_is_at_most(between)
  game.network.a_piece_for_each_group(groups, inner)
  evidence.gaps_cover_deficit(game, verdict.forests[0], verdict.forests[1], inner)
}

// Both forests hold each of the worst groups together, and the verdict splits no such set.
proof fn verdict_keeps_inner_links(verdict: Verdict, worst: [Villages]) {
  spec game = verdict.game

  require is_opening(game, game.network.village_count),
    game.network.is_grouping(worst),
    lack(game.network.ends, 2, worst) == verdict.shortfall

  claim every ends in game.network.ends {
    if crosses(ends, verdict.groups) { crosses(ends, worst) }
  }

  inner = links_inside(game, worst)
  verdict_covers_lack(verdict, worst)
  evidence.tight_bottleneck_is_held(game, verdict.forests[0], verdict.forests[1], inner)
  game.network.spans_own_links(inner)
  prove every side in 0..2 {
    game.network.spans_all(verdict.forests[side].intersection(inner).union(game.secured), inner)
  } by {
    held = verdict.forests[side].intersection(inner)
    game.network.spanning_leaves_fewer_pieces(inner, held)
    game.network.more_links_connect(held, held.union(game.secured))
  }

  prove partition.are_full_among(game, verdict.forests, inner)
  prove game.network.links_between(verdict.groups).is_apart_from(inner)
  mask_counts_crossing(game.network, worst)
  mask_counts_crossing(game.network, verdict.groups)
}

pub proof fn verdict_finds_the_weak_spot(verdict: Verdict) {
  spec villages = verdict.game.network.village_count
  spec links = verdict.game.network.ends

  require is_opening(verdict.game, villages)

  claim shortfall(villages, links, 2) == verdict.shortfall
  claim is_weak_spot(villages, links, 2, verdict.groups)

  verdict_covers_lack(verdict, verdict.groups)
  no_grouping_lacks_more(villages, links, 2, verdict.groups)
  prove every groups: List<Villages> {
    if is_grouping_of(villages, groups) { lack(links, 2, groups) <= verdict.shortfall }
  } by {
    verdict_covers_lack(verdict, groups)
  }

  prove every other: List<Villages> {
    if is_worst(villages, links, 2, other) { is_coarser(verdict.groups, other) }
  } by {
    verdict_keeps_inner_links(verdict, other)
    worst_groups_hold_together(villages, links, 2, other, verdict.groups)
  }
}
