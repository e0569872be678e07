// What a forest's masks hold, and why adding or swapping a link keeps that true.
part of forest

spec fn holds_pieces(game: Game, links: Links, piece_of: [Villages; max_villages]) -> Bool {
  opaque

  every from: Village {
    every to: Village {
      piece_of[from].has(to)
        == (from < game.network.village_count
          and game.network.connects(links.union(game.secured), from, to))
    }
  }
}

// A village's mask has only links of its own piece. The masks at the two ends of a link differ by
// just that link, or by nothing if it's secured.
spec fn holds_paths(game: Game, links: Links, to_root: [Links; max_villages]) -> Bool {
  opaque

  ends = game.network.ends
  (every village: Village {
    every step: Link {
      if to_root[village].has(step) {
        links.has(step)
          and step < ends.size
          and game.network.connects(links.union(game.secured), village, ends[step].from)
      }
    }
  })
    and every link in 0..ends.size {
      every step: Link {
        if links.has(link) or game.secured.has(link) {
          (to_root[ends[link].from].has(step) != to_root[ends[link].to].has(step))
            == (step == link and links.has(link))
        }
      }
    }
}

proof fn start_is_sound(game: Game, clusters: [Villages], piece_of: [Villages; max_villages]) {
  require game.network.is_grouping(clusters),
    game.network.are_pieces(clusters, game.secured),
    every village: Village {
      (any cluster in clusters { cluster.has(village) }) == piece_of[village].has(village)
    },
    every from: Village {
      every to: Village {
        piece_of[from].has(to)
          == (piece_of[from].has(from) and game.network.connects(game.secured, from, to))
      }
    }

  claim is_forest(game, Links.empty()) and holds_pieces(game, Links.empty(), piece_of)
  claim holds_paths(game, Links.empty(), [Links.empty(); max_villages])

  prove Links.empty().union(game.secured) == game.secured
}

pub proof fn Forest.connects_what_it_spans(self, link: Link) {
  require link < @game.network.ends.size

  spec ends = @game.network.ends[link]
  claim @connects(ends) == @game.network.spans(@links.union(@game.secured), link)
  claim @path(ends).is_within(@links)
  claim if @links.has(link) {
    @connects(ends) and every step: Link { @path(ends).has(step) == (step == link) }
  }

  @game.network.spans_own_links(@links.union(@game.secured))
}

// Without one of its links, the forest connects only villages on the same side of that link.
proof fn Forest.link_divides(self, rest: Links, step: Link) {
  require rest.is_within(@links.union(@game.secured)), not (rest.has(step) and @links.has(step))
  claim every from: Village {
    every to: Village {
      if @game.network.connects(rest, from, to) {
        @to_root[from].has(step) == @to_root[to].has(step)
      }
    }
  }

  beyond = Villages.matching(village => @to_root[village].has(step))
  @game.network.stays_inside(rest, beyond)
}

// The forest needs only the path to connect two villages: its other links can go one by one.
pub proof fn Forest.path_is_enough(self, ends: Ends, kept: Links) {
  require kept.is_within(@links),
    @game.network.connects(kept.union(@game.secured), ends.from, ends.to)
  decreases kept.size()
  claim @game.network.connects(@path(ends).union(@game.secured), ends.from, ends.to)

  network = @game.network
  if kept.without(@path(ends)).lowest() is some(off_path) {
    rest = kept.minus(off_path)
    kept.size_is_one_more(rest, off_path)
    network.link_merges_pieces(rest.union(@game.secured), kept.union(@game.secured), off_path)
    @link_divides(rest.union(@game.secured), off_path)
    pair = network.ends[off_path]
    prove @path(pair).has(off_path)
    prove @to_root[pair.from].has(off_path) != @to_root[pair.to].has(off_path)
    prove @to_root[ends.from].has(off_path) == @to_root[ends.to].has(off_path)
    @path_is_enough(ends, rest)
  } else {
    network.more_links_connect(kept.union(@game.secured), @path(ends).union(@game.secured))
  }
}

proof fn Forest.adding_is_sound(
  self,
  link: Link,
  ends: Ends,
  links: Links,
  piece_of: [Villages; max_villages],
  to_root: [Links; max_villages],
) {
  spec far = @piece_of[ends.to]
  spec joined = @piece_of[ends.from].union(far)

  require @may_take(link, ends),
    not @connects(ends),
    every other: Link { links.has(other) == (other == link or @links.has(other)) },
    every village: Village {
      piece_of[village] == if joined.has(village) { joined } else { @piece_of[village] }
    },
    every village: Village {
      every step: Link {
        to_root[village].has(step)
          == (@to_root[village].has(step)
            != (far.has(village) and (step == link or @path(ends).has(step))))
      }
    }

  claim not @links.has(link) and is_forest(@game, links)
  claim holds_pieces(@game, links, piece_of)
  claim holds_paths(@game, links, to_root)
  claim every pair: Ends {
    if @connects(pair) {
      piece_of[pair.from].has(pair.to) and far.has(pair.from) == far.has(pair.to)
    }
  }

  was = @links.union(@game.secured)
  now = links.union(@game.secured)
  @connects_what_it_spans(link)
  links.size_is_one_more(@links, link)
  @game.network.count_with_one_more(was, now, link)
  @game.network.link_merges_pieces(was, now, link)
  @game.network.spans_own_links(was)
  unfold holds_pieces(@game, @links, @piece_of)
  unfold holds_paths(@game, @links, @to_root)
  unfold holds_pieces(@game, links, piece_of)
  unfold holds_paths(@game, links, to_root)
}

proof fn Forest.swapping_is_sound(
  self,
  link: Link,
  ends: Ends,
  replaced: Link,
  links: Links,
  to_root: [Links; max_villages],
) {
  require @may_take(link, ends),
    not @links.has(link),
    @connects(ends),
    @path(ends).has(replaced),
    every other: Link {
      links.has(other) == (other == link or (other != replaced and @links.has(other)))
    },
    every village: Village {
      every step: Link {
        to_root[village].has(step)
          == (@to_root[village].has(step)
            != (@piece_of[ends.from].has(village)
              and @to_root[village].has(replaced)
              and (step == link or @path(ends).has(step))))
      }
    }

  claim links.size() == @links.size() and is_forest(@game, links)
  claim holds_pieces(@game, links, @piece_of)
  claim holds_paths(@game, links, to_root)
  claim every village: Village {
    @piece_of[ends.from].has(village) or not @to_root[village].has(replaced)
  }

  network = @game.network
  was = @links.union(@game.secured)
  now = links.union(@game.secured)
  rest = @links.minus(replaced)
  @connects_what_it_spans(link)
  @links.size_is_one_more(rest, replaced)
  links.size_is_one_more(rest, link)

  // The new link joins the two halves that the old one leaves, so the pieces are as they were.
  @link_divides(rest.union(@game.secured), replaced)
  network.count_with_one_more(rest.union(@game.secured), was, replaced)
  network.count_with_one_more(rest.union(@game.secured), now, link)
  network.spans_own_links(was)
  network.spanning_leaves_fewer_pieces(was, now)
  prove network.piece_count(was) == network.piece_count(now)
  unfold holds_pieces(@game, @links, @piece_of)
  unfold holds_paths(@game, @links, @to_root)
  prove every village: Village {
    @piece_of[ends.from].has(village) or not @to_root[village].has(replaced)
  }

  unfold holds_pieces(@game, links, @piece_of)
  unfold holds_paths(@game, links, to_root)
}
