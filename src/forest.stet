// A set of links with no cycle, which can give the path between any two villages in one XOR.
part proofs/forest

import ./game { Game }
import ./masks { Link, Links, Village, Villages, max_villages }
import ./network { Ends }

// Each piece of the forest has a root, and each village keeps the mask of its path to that root.
// What two such paths share cancels out, which leaves the path between the two villages.
pub type Forest {
  pub readonly game: ProofOnly<Game>,
  pub readonly links: Links,
  piece_of: [Villages; max_villages],
  to_root: [Links; max_villages],
}
  claim is_forest(@game, @links)
  claim holds_pieces(@game, @links, @piece_of)
  claim holds_paths(@game, @links, @to_root)

// The links are open, and have no cycle even with the secured ones: each leaves one piece fewer.
pub spec fn is_forest(game: Game, links: Links) -> Bool {
  links.is_within(game.open())
    and game.network.piece_count(links.union(game.secured))
      == game.network.piece_count(game.secured) - links.size()
}

pub spec fn Forest.may_take(self, link: Link, ends: Ends) -> Bool {
  @game.open().has(link) and ends == @game.network.ends[link]
}

// The villages were connected in the earlier forest, and still are by the same path.
pub spec fn Forest.keeps_path(self, earlier: Forest, ends: Ends) -> Bool {
  @connects(ends) and every link: Link { @path(ends).has(link) == earlier.path(ends).has(link) }
}

// Starts with no links. The villages in a cluster count as one, with an empty path between them.
pub fn Forest.new(game: ProofOnly<Game>, clusters: [Villages]) -> Forest {
  proved require game.network.is_grouping(clusters), game.network.are_pieces(clusters, game.secured)
  claim identical(result.game, game) and result.links.is_empty()

  var piece_of = [Villages.empty(); max_villages]
  for cluster in clusters {
    spec before = piece_of
    for village in cluster {
      decreases _rest.present_bits()
      invariant every other: Village {
        (cluster.has(other) or not _rest.has(other))
          and piece_of[other]
            == if cluster.has(other) and not _rest.has(other) { cluster } else { before[other] }
      }

      piece_of[village] = cluster
    }
  }

  proof start_is_sound(game, clusters, piece_of)
  Forest { game, links: Links.empty(), piece_of, to_root: [Links.empty(); max_villages] }
}

pub inline fn Forest.connects(self, ends: Ends) -> Bool { @piece_of[ends.from].has(ends.to) }

// Returns the links on the path between two villages, if the forest connects them.
pub inline fn Forest.path(self, ends: Ends) -> Links { @to_root[ends.from].xor(@to_root[ends.to]) }

// Adds the link, unless it would close a cycle. Returns whether it did.
pub fn Forest.try_add(edit self, link: Link, ends: Ends) -> Bool {
  proved require @may_take(link, ends)
  claim never panics
  claim terminates
  claim identical(@game, old @game) and result == not (old self).connects(ends)
  claim if result { @links.is_one_more_than(old @links, link) } else { identical(self, old self) }
  claim every pair: Ends {
    if (old self).connects(pair) { @keeps_path(old self, pair) }
  }

  if @connects(ends) { return false }

  // The villages at the far end now go to the near end's root, by way of the new link.
  detour = @path(ends).union(Links.only(link))
  far = @piece_of[ends.to]
  joined = @piece_of[ends.from].union(far)
  for village in far {
    decreases _rest.present_bits()
    invariant every other: Village { far.has(other) or not _rest.has(other) }
    invariant every other: Village {
      every step: Link {
        @to_root[other].has(step)
          == ((old @to_root)[other].has(step)
            != (far.has(other) and not _rest.has(other) and detour.has(step)))
      }
    }

    @to_root[village] = @to_root[village].xor(detour)
  }

  for village in joined {
    decreases _rest.present_bits()
    invariant every other: Village { joined.has(other) or not _rest.has(other) }
    invariant every other: Village {
      @piece_of[other]
        == if joined.has(other) and not _rest.has(other) { joined } else { (old @piece_of)[other] }
    }

    @piece_of[village] = joined
  }

  @links.add(link)
  proof {
    (old self).adding_is_sound(link, ends, @links, @piece_of, @to_root)
  }

  true
}

// Puts `link` in place of another that's on the cycle it closes. The pieces stay as they are.
pub fn Forest.swap_in(edit self, link: Link, ends: Ends, replaced: Link) {
  require @connects(ends), @path(ends).has(replaced)
  proved require @may_take(link, ends), not @links.has(link)
  claim never panics
  claim terminates
  claim identical(@game, old @game) and @links.size() == (old @links).size()
  claim every other: Link {
    @links.has(other) == (other == link or (other != replaced and (old @links).has(other)))
  }

  claim every pair: Ends {
    if (old self).connects(pair) and not (old self).path(pair).has(replaced) {
      @keeps_path(old self, pair)
    }
  }

  // A path that used the old link now goes the other way round the cycle.
  cycle = @path(ends).union(Links.only(link))
  piece = copy @piece_of[ends.from]
  for village in piece {
    decreases _rest.present_bits()
    invariant every other: Village {
      every step: Link {
        @to_root[other].has(step)
          == ((old @to_root)[other].has(step)
            != (piece.has(other)
              and not _rest.has(other)
              and (old @to_root)[other].has(replaced)
              and cycle.has(step)))
      }
    }

    if @to_root[village].has(replaced) { @to_root[village] = @to_root[village].xor(cycle) }
  }

  @links = @links.without(Links.only(replaced)).union(Links.only(link))
  proof {
    (old self).swapping_is_sound(link, ends, replaced, @links, @to_root)
  }
}
