// Why a link helps just when it runs between the groups, and why the others can be forgotten.
part of skeleton

spec fn has_groups(network: Network, trees: TreeCount, groups: [Villages]) -> Bool {
  is_weak_spot(network.village_count, network.ends, trees, groups)
    and (trees == 2 or crossing(network.ends, groups) == 0)
}

proof fn empty_map_lacks_all(verdict: Verdict) {
  spec network = verdict.game.network

  require is_opening(verdict.game, network.village_count), network.ends.is_empty()

  claim verdict.shortfall == 2 * (network.village_count - 1)

  network.no_links_leave_every_piece(verdict.forests[0].union(verdict.game.secured))
  network.no_links_leave_every_piece(verdict.forests[1].union(verdict.game.secured))
}

// Any grouping that lacked as much with the new link would have split none of the old groups, so
// the link runs between its groups too. The old groups lack one fewer, so they're still the worst.
proof fn Skeleton.gains(self, ends: Ends, network: Network, groups: [Villages]) {
  spec villages = @network.village_count

  require crosses(ends, @groups),
    network.village_count == villages,
    network.ends == @network.ends + [ends],
    is_weak_spot(villages, network.ends, @trees, groups)

  claim shortfall(villages, network.ends, @trees) == shortfall(villages, @network.ends, @trees) - 1
  claim is_coarser(groups, @groups)

  groups_are_few(villages, groups)
  groupings.no_grouping_lacks_more(villages, network.ends, @trees, @groups)
  groupings.no_grouping_lacks_more(villages, @network.ends, @trees, groups)
  prove lack(network.ends, @trees, @groups) == lack(@network.ends, @trees, @groups) - 1
  prove lack(network.ends, @trees, groups)
    == lack(@network.ends, @trees, groups) - Int(crosses(ends, groups))
  prove if is_worst(villages, @network.ends, @trees, groups) { is_coarser(@groups, groups) }
  prove is_worst(villages, network.ends, @trees, @groups)
}

// Groups only ever merge, so a link that was forgotten stays inside one.
pub proof fn Skeleton.carries_over(self, earlier: Skeleton, ends: Ends, links: [Ends]) {
  require @is_after(earlier, ends), earlier.stands_for(links)
  claim @stands_for(links + [ends])
}

// The links that were forgotten make no difference.
pub proof fn Skeleton.lacks_as_much(self, links: [Ends]) {
  spec villages = @network.village_count

  require @stands_for(links)

  claim shortfall(villages, links, @trees) == @shortfall()

  prove every other: List<Villages> {
    if is_grouping_of(villages, other) { lack(links, @trees, other) <= @shortfall() }
  } by {
    groupings.no_grouping_lacks_more(villages, @network.ends, @trees, other)
  }
}

// A link that joins two pieces helps two trees as well.
pub proof fn joining_helps(one_tree: Skeleton, two_trees: Skeleton, links: [Ends], ends: Ends) {
  spec villages = two_trees.network.village_count

  require one_tree.trees == 1,
    one_tree.network.village_count == villages,
    one_tree.stands_for(links),
    two_trees.stands_for(links)

  claim if one_tree.is_helped_by(ends) { two_trees.is_helped_by(ends) }

  groupings.worst_groups_hold_together(
    villages, two_trees.network.ends, two_trees.trees, two_trees.groups, one_tree.groups,
  )
}
