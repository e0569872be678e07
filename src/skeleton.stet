// Takes links one at a time, and tells which of them bring a map closer to having its trees.
import ./game { Game }
import ./masks { Villages }
import ./network { Ends, Network }
import ./groupings { TreeCount }
import ./verdict { Verdict }

// Only the links that helped are kept, so the network has room for any number to be offered. A link
// helps just when it runs between two of the groups.
pub type Skeleton { pub readonly trees: TreeCount, network: Network, groups: List<Villages> }

// Starts with the links that the map already has.
pub fn Skeleton.of(map: Network, trees: TreeCount) -> Skeleton {
  network = Network.new(map.village_count)
  var skeleton = Skeleton { trees, groups: groups_of(network, trees), network }
  for ends in map.ends { _ = skeleton.offer(ends) }
  skeleton
}

// Returns whether the link made up for one that the trees lacked.
pub fn Skeleton.offer(edit self, ends: Ends) -> Bool {
  if not @groups.any(group => group.has(ends.from) != group.has(ends.to)) { return false }

  @network.add_link(ends)
  @groups = groups_of(@network, @trees)
  true
}

// Returns how many more links the trees need.
pub fn Skeleton.shortfall(self) -> Int {
  @trees * (@network.village_count - 1) - @network.ends.size
}

fn groups_of(network: Network, trees: TreeCount) -> List<Villages> {
  if trees == 1 {
    network.pieces(network.all_links())
  } else {
    Verdict.of(Game.new(network, :cutter)).groups
  }
}
