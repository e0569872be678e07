// Takes links one at a time, and tells which of them bring a map closer to having its trees.
part proofs/skeleton

import ./advice { is_opening }
import ./game { Game }
import ./groupings {
  TreeCount, crosses, crossing, is_coarser, is_weak_spot, is_worst, lack, shortfall,
}
import ./masks { Villages }
import ./network { Ends, Network, groups_are_few, is_grouping_of }
import ./verdict { Verdict }

// Only the links that helped are kept, so the network has room for any number to be offered. A link
// helps just when it runs between two of the groups.
pub type Skeleton {
  pub readonly trees: TreeCount,
  pub readonly network: Network,
  groups: List<Villages>,
}
  claim has_groups(@network, @trees, @groups)
  claim shortfall(@network.village_count, @network.ends, @trees) == @shortfall()

// The kept links are among these, and all the others lie inside the groups.
pub spec fn Skeleton.stands_for(self, links: [Ends]) -> Bool {
  opaque

  every other: List<Villages> {
    crossing(@network.ends, other) <= crossing(links, other)
      and (not is_coarser(other, @groups)
        or crossing(@network.ends, other) == crossing(links, other))
  }
}

// Starts with the links that the map already has.
pub fn Skeleton.of(map: Network, trees: TreeCount) -> Skeleton {
  claim never panics
  claim terminates
  claim result.trees == trees and result.network.village_count == map.village_count
  claim result.stands_for(map.ends)

  network = Network.new(map.village_count)
  var skeleton = Skeleton { trees, groups: groups_of(network, trees), network }
  for done, ends in map.ends {
    // The links that didn't help are forgotten, but still accounted for.
    invariant skeleton.stands_for(map.ends[..done])

    spec earlier = skeleton
    _ = skeleton.offer(ends)
    proof { skeleton.carries_over(earlier, ends, map.ends[..done]) }
  }

  skeleton
}

// Returns whether the link made up for one that the trees lacked.
pub fn Skeleton.offer(edit self, ends: Ends) -> Bool {
  proved require ends.from < @network.village_count, ends.to < @network.village_count
  claim never panics
  claim terminates
  claim result == (old self).is_helped_by(ends) and @is_after(old self, ends)

  if not @groups.any(group => group.has(ends.from) != group.has(ends.to)) { return false }

  @network.add_link(ends)
  @groups = groups_of(@network, @trees)
  proof { (old self).gains(ends, @network, @groups) }
  true
}

pub spec fn Skeleton.is_helped_by(self, ends: Ends) -> Bool { crosses(ends, @groups) }

// This is the earlier skeleton, once it has been offered the link.
pub spec fn Skeleton.is_after(self, earlier: Skeleton, ends: Ends) -> Bool {
  @trees == earlier.trees
    and @network.village_count == earlier.network.village_count
    and if earlier.is_helped_by(ends) {
      @network.ends == earlier.network.ends + [ends] and is_coarser(@groups, earlier.groups)
    } else {
      identical(self, earlier)
    }
}

// Returns how many more links the trees need.
pub fn Skeleton.shortfall(self) -> Int {
  @trees * (@network.village_count - 1) - @network.ends.size
}

fn groups_of(network: Network, trees: TreeCount) -> List<Villages> {
  claim never panics
  claim terminates
  claim has_groups(network, trees, result)
  claim if network.ends.is_empty() {
    shortfall(network.village_count, network.ends, trees) == trees * (network.village_count - 1)
  }

  if trees == 1 {
    proof groupings.pieces_are_the_weak_spot(network)
    proof if network.ends.is_empty() { network.no_links_leave_every_piece(network.all_links()) }
    return network.pieces(network.all_links())
  }

  verdict = Verdict.of(Game.new(network, :cutter))
  proof groupings.verdict_finds_the_weak_spot(verdict)
  proof if network.ends.is_empty() { empty_map_lacks_all(verdict) }
  verdict.groups
}
