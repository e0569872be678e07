// Which villages each link joins, and the connectivity tests on masks that all else is built on.
part proofs/network

import ./masks { Link, Links, Village, Villages, max_links, max_villages }

pub data Ends { from: Village, to: Village } where from != to

pub spec fn Ends.are(self, one: Village, other: Village) -> Bool {
  (@from == one and @to == other) or (@from == other and @to == one)
}

// Villages and links are numbered from 0, in the order they were added.
pub type Network {
  pub readonly village_count: Int,
  pub readonly ends: List<Ends>,
  touching: [Links; max_villages],
} where 1 <= village_count <= max_villages, ends.size <= max_links
  claim every pair in @ends { pair.from < @village_count and pair.to < @village_count }
  claim every village: Village {
    every link: Link {
      @touching[village].has(link)
        == (link < @ends.size and (@ends[link].from == village or @ends[link].to == village))
    }
  }

pub fn Network.new(village_count: Int) -> Network {
  require 1 <= village_count <= max_villages
  claim result.village_count == village_count and result.ends.is_empty()

  Network { village_count, ends: [], touching: [Links.empty(); max_villages] }
}

pub fn Network.add_link(edit self, pair: Ends) {
  require @ends.size < max_links, pair.from < @village_count, pair.to < @village_count
  claim @ends == old @ends + [pair] and @village_count == old @village_count

  @touching[pair.from].add(@ends.size)
  @touching[pair.to].add(@ends.size)
  @ends.push(pair)
}

pub fn Network.all_links(self) -> Links {
  claim every link: Link { result.has(link) == (link < @ends.size) }

  Links.below(@ends.size)
}

pub spec fn Network.has_repeated_link(self) -> Bool {
  any later in 0..@ends.size {
    any earlier in 0..later { @ends[earlier].are(@ends[later].from, @ends[later].to) }
  }
}

// The link has one end among these villages, and the other end outside them.
pub spec fn Network.leaves(self, link: Link, side: Villages) -> Bool {
  link < @ends.size and side.has(@ends[link].from) != side.has(@ends[link].to)
}

// None of the links leads out of these villages.
pub spec fn Network.is_cut_off(self, side: Villages, links: Links) -> Bool {
  every link: Link { not (links.has(link) and @leaves(link, side)) }
}

// What it means for links to join every village: the only set of villages that has the first one,
// and that none of the links leads out of, is the whole map.
pub spec fn Network.is_joined_by(self, links: Links) -> Bool {
  every side: Villages {
    if side.has(0) and @is_cut_off(side, links) {
      every village in 0..@village_count { side.has(village) }
    }
  }
}

pub proof fn Network.more_links_still_join(self, fewer: Links, more: Links) {
  require @is_joined_by(fewer),
    every link: Link {
      if fewer.has(link) { more.has(link) }
    }

  claim @is_joined_by(more)
}

// The lowest village that the links lead to from this one. Proofs use it as the piece's name.
pub spec fn Network.first_in_piece(self, links: Links, village: Village) -> Village {
  opaque

  claim result <= village and (result < @village_count) == (village < @village_count)

  prove @is_cut_off(Villages.matching(other => other >= @village_count), links)

  @reach(village, links).lowest()
}

pub spec fn Network.connects(self, links: Links, from: Village, to: Village) -> Bool {
  @first_in_piece(links, from) == @first_in_piece(links, to)
}

// The links already connect this link's ends, so it would join nothing new.
pub spec fn Network.spans(self, links: Links, link: Link) -> Bool {
  link >= @ends.size or @connects(links, @ends[link].from, @ends[link].to)
}

pub spec fn Network.spans_all(self, links: Links, others: Links) -> Bool {
  every link: Link {
    if others.has(link) { @spans(links, link) }
  }
}

// How many pieces the map falls into with only these links.
pub spec fn Network.piece_count(self, links: Links) -> Int {
  opaque

  claim 1 <= result <= @village_count

  @pieces_below(links, @village_count)
}

pub fn Network.joins_all(self, links: Links) -> Bool {
  claim result == @is_joined_by(links)

  @reach(0, links).has_all_below(@village_count)
}

// Returns the villages that can be reached from `start` along the usable links.
//
// The frontier is the usable links that leave what has been reached. When a village is added, its
// links that were in the frontier now lie inside, and its others now leave, so one XOR updates it.
// That makes one pass for each village, however many links there are.
pub fn Network.reach(self, start: Village, usable: Links) -> Villages {
  claim terminates
  claim never panics
  claim result.has(start) and @is_cut_off(result, usable)
  claim every side: Villages {
    if side.has(start) and @is_cut_off(side, usable) {
      every village: Village {
        if result.has(village) { side.has(village) }
      }
    }
  }

  var reached = Villages.empty(), frontier = @touching[start].intersection(usable)
  reached.add(start)
  while frontier.lowest() is some(next) {
    decreases reached.absent_bits()
    invariant every link: Link {
      frontier.has(link) == (usable.has(link) and @leaves(link, reached))
    }

    pair = @ends[next]
    newcomer = if reached.has(pair.from) { pair.to } else { pair.from }
    reached.add(newcomer)
    frontier = frontier.xor(@touching[newcomer].intersection(usable))
  }

  reached
}

spec fn is_in_just_one(groups: [Villages], village: Village) -> Bool {
  opaque

  groups.count(group => group.has(village)) == 1
}

// Each village is in just one of the groups. Each group has a village, and none that's off the map.
pub spec fn is_grouping_of(village_count: Int, groups: [Villages]) -> Bool {
  1 <= village_count <= max_villages
    and (every village in 0..village_count { is_in_just_one(groups, village) })
    and every group in groups {
      (any village in 0..village_count { group.has(village) })
        and every village in village_count..max_villages { not group.has(village) }
    }
}

pub spec fn Network.is_grouping(self, groups: [Villages]) -> Bool {
  is_grouping_of(@village_count, groups)
}

// A village's group is all that the links connect it to.
pub spec fn Network.are_pieces(self, groups: [Villages], links: Links) -> Bool {
  every group in groups {
    every from: Village {
      every to: Village {
        if group.has(from) { group.has(to) == @connects(links, from, to) }
      }
    }
  }
}

// Returns the pieces that the map falls into with only the usable links, in the order of their
// first villages.
pub fn Network.pieces(self, usable: Links) -> List<Villages> {
  claim never panics
  claim terminates
  claim @is_grouping(result) and @are_pieces(result, usable)
  claim result.size == @piece_count(usable)

  var pieces = List<Villages>(), placed = Villages.empty()
  for village in 0..@village_count {
    // Each piece is found just once, from its first village.
    invariant pieces.size == @pieces_below(usable, village) and @are_pieces(pieces, usable)
    invariant every other: Village {
      placed.has(other) == (@first_in_piece(usable, other) < village)
    }

    invariant every other: Village {
      pieces.count(piece => piece.has(other)) == Int(placed.has(other))
    }

    proof { @first_names_the_piece(usable) }
    if placed.has(village) { continue }
    piece = @reach(village, usable)
    prove every other: Village { piece.has(other) == @connects(usable, village, other) } by {
      @reach_finds_the_piece(usable, village, other)
    }

    placed = placed.union(piece)
    pieces.push(piece)
  }

  pieces
}

// Returns the links that have just one end in the group. One with both ends there cancels out.
pub fn Network.links_leaving(self, group: Villages) -> Links {
  claim never panics
  claim terminates
  claim every link: Link { result.has(link) == @leaves(link, group) }

  var leaving = Links.empty()
  for village in group {
    decreases _rest.present_bits()
    invariant every link: Link {
      leaving.has(link) == (@leaves(link, group) != @leaves(link, _rest))
    }

    leaving = leaving.xor(@touching[village])
  }

  leaving
}

// Returns the links whose ends are in different groups.
pub fn Network.links_between(self, groups: [Villages]) -> Links {
  claim every link: Link {
    result.has(link) == any group in groups { @leaves(link, group) }
  }

  var between = Links.empty()
  for group in groups { between = between.union(@links_leaving(group)) }
  between
}

// Returns the links that run directly from one village to the other.
pub fn Network.links_joining(self, from: Village, to: Village) -> Links {
  claim every link: Link {
    result.has(link) == (link < @ends.size and @ends[link].are(from, to))
  }

  if from == to { Links.empty() } else { @touching[from].intersection(@touching[to]) }
}
