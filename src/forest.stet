// A set of links with no cycle, which can give the path between any two villages in one XOR.
import ./masks { Link, Links, Villages, max_villages }
import ./network { Ends }

// Each piece of the forest has a root, and each village keeps the mask of its path to that root.
// What two such paths share cancels out, which leaves the path between the two villages.
pub type Forest {
  pub readonly links: Links,
  piece_of: [Villages; max_villages],
  to_root: [Links; max_villages],
}

// Starts with no links. The villages in a cluster count as one, with an empty path between them.
pub fn Forest.new(clusters: [Villages]) -> Forest {
  var piece_of = [Villages.empty(); max_villages]
  for cluster in clusters {
    for village in cluster { piece_of[village] = cluster }
  }

  Forest { links: Links.empty(), piece_of, to_root: [Links.empty(); max_villages] }
}

pub inline fn Forest.connects(self, ends: Ends) -> Bool { @piece_of[ends.from].has(ends.to) }

// Returns the links on the path between two villages, if the forest connects them.
pub inline fn Forest.path(self, ends: Ends) -> Links { @to_root[ends.from].xor(@to_root[ends.to]) }

// Adds the link, unless it would close a cycle. Returns whether it did.
pub fn Forest.try_add(edit self, link: Link, ends: Ends) -> Bool {
  if @connects(ends) { return false }

  // The villages at the far end now go to the near end's root, by way of the new link.
  detour = @path(ends).union(Links.only(link))
  far = @piece_of[ends.to]
  joined = @piece_of[ends.from].union(far)
  for village in far { @to_root[village] = @to_root[village].xor(detour) }
  for village in joined { @piece_of[village] = joined }
  @links.add(link)
  true
}

// Puts `link` in place of another that's on the cycle it closes. The pieces stay as they are.
pub fn Forest.swap_in(edit self, link: Link, ends: Ends, replaced: Link) {
  require @connects(ends), @path(ends).has(replaced)

  // A path that used the old link now goes the other way round the cycle.
  cycle = @path(ends).union(Links.only(link))
  for village in copy @piece_of[ends.from] {
    if @to_root[village].has(replaced) { @to_root[village] = @to_root[village].xor(cycle) }
  }

  @links = @links.without(Links.only(replaced)).union(Links.only(link))
}
