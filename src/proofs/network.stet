// Lemmas about which villages links connect, and how many pieces they leave.
part of network

// How many of the pieces have a village below `end`.
spec fn Network.pieces_below(self, links: Links, end: Int) -> Int {
  require 0 <= end <= max_villages
  claim min(end, 1) <= result <= end

  if end == 0 { return 0 }
  @pieces_below(links, end - 1) + Int(@first_in_piece(links, end - 1) == end - 1)
}

proof fn Network.reach_goes_both_ways(self, links: Links, from: Village, to: Village) {
  require @reach(from, links).has(to)
  claim @reach(to, links).has(from)

  reached = @reach(to, links)
  rest = Villages.matching(village => not reached.has(village))
  prove @is_cut_off(rest, links)
}

pub proof fn Network.reach_finds_the_piece(self, links: Links, from: Village, to: Village) {
  claim @reach(from, links).has(to) == @connects(links, from, to)

  here = @reach(from, links)
  if here.has(to) { @reach_goes_both_ways(links, from, to) }
}

pub proof fn Network.first_is_in_piece(self, links: Links, village: Village) {
  claim @connects(links, village, @first_in_piece(links, village))
}

proof fn Network.first_names_the_piece(self, links: Links) {
  claim every village: Village { @connects(links, village, @first_in_piece(links, village)) }
}

pub proof fn Network.spans_own_links(self, links: Links) {
  claim @spans_all(links, links)

  prove every link in 0..@ends.size {
    if links.has(link) { @spans(links, link) }
  } by {
    @reach_finds_the_piece(links, @ends[link].from, @ends[link].to)
  }
}

// This is the way to prove something of every two villages that links connect: show that it holds
// for the ends of each link.
pub proof fn Network.stays_inside(self, links: Links, side: Villages) {
  require @is_cut_off(side, links)
  claim every from: Village {
    every to: Village {
      if @connects(links, from, to) { side.has(from) == side.has(to) }
    }
  } by {
    @reach_finds_the_piece(links, from, to)
  }
}

pub proof fn Network.connects_as_much(self, links: Links, others: Links) {
  require @spans_all(links, others)
  claim every from: Village {
    every to: Village {
      if @connects(others, from, to) { @connects(links, from, to) }
    }
  } by {
    @stays_inside(others, Villages.matching(village => @connects(links, from, village)))
  }
}

pub proof fn Network.more_links_connect(self, fewer: Links, more: Links) {
  require fewer.is_within(more)
  claim every from: Village {
    every to: Village {
      if @connects(fewer, from, to) { @connects(more, from, to) }
    }
  }

  claim @piece_count(more) <= @piece_count(fewer)

  @spans_own_links(more)
  @connects_as_much(more, fewer)
  @spanning_leaves_fewer_pieces(more, fewer)
}

// Links that span some others leave no more pieces, and if they leave as many, the same ones.
pub proof fn Network.spanning_leaves_fewer_pieces(self, links: Links, others: Links) {
  require @spans_all(links, others)
  claim @piece_count(links) <= @piece_count(others)
  claim if @piece_count(links) == @piece_count(others) {
    every from in 0..@village_count {
      every to in 0..@village_count { @connects(links, from, to) == @connects(others, from, to) }
    }
  }

  @connects_as_much(links, others)
  @compare_pieces_below(links, self, others, @village_count)
}

// Links connect as much as they did on another map that they were copied from.
pub proof fn Network.copies_connect(self, links: Links, source: Network, originals: Links) {
  require source.village_count == @village_count,
    every link, ends in source.ends {
      if originals.has(link) { @connects(links, ends.from, ends.to) }
    }

  claim @piece_count(links) <= source.piece_count(originals)
  claim every from: Village {
    every to: Village {
      if source.connects(originals, from, to) { @connects(links, from, to) }
    }
  }

  prove every from: Village {
    every to: Village {
      if source.connects(originals, from, to) { @connects(links, from, to) }
    }
  } by {
    source.stays_inside(originals, Villages.matching(village => @connects(links, from, village)))
  }

  @compare_pieces_below(links, source, originals, @village_count)
}

proof fn Network.compare_pieces_below(
  self,
  links: Links,
  source: Network,
  others: Links,
  end: Int,
) {
  require 0 <= end <= max_villages,
    every village: Village {
      @first_in_piece(links, village)
        == @first_in_piece(links, source.first_in_piece(others, village))
    }

  claim @pieces_below(links, end) <= source.pieces_below(others, end)
  claim if @pieces_below(links, end) == source.pieces_below(others, end) {
    every village in 0..end {
      @first_in_piece(links, village) == source.first_in_piece(others, village)
    }
  }

  if end > 0 {
    @compare_pieces_below(links, source, others, end - 1)
    source.first_is_in_piece(others, end - 1)
  }
}

// One more link merges the pieces at its two ends, and leaves the others alone.
pub proof fn Network.link_merges_pieces(self, fewer: Links, more: Links, extra: Link) {
  require extra < @ends.size,
    every link: Link { more.has(link) == (link == extra or fewer.has(link)) }

  spec near = @first_in_piece(fewer, @ends[extra].from)
  spec far = @first_in_piece(fewer, @ends[extra].to)
  claim every village: Village {
    first = @first_in_piece(fewer, village)
    @first_in_piece(more, village) == if first == max(near, far) { min(near, far) } else { first }
  } by {
    @spans_own_links(fewer)
    @more_links_connect(fewer, more)
    own = @first_in_piece(fewer, village)
    partner = if own == near { far } else if own == far { near } else { own }
    merged = Villages.matching(
      other => @first_in_piece(fewer, other) == own or @first_in_piece(fewer, other) == partner
    )
    @stays_inside(more, merged)
    @first_is_in_piece(more, village)
    prove merged.has(@first_in_piece(more, village))
    prove @spans(more, extra)
  }
}

pub proof fn Network.count_with_one_more(self, fewer: Links, more: Links, extra: Link) {
  require every link: Link { more.has(link) == (link == extra or fewer.has(link)) }
  claim @piece_count(more) == @piece_count(fewer) - Int(not @spans(fewer, extra))

  if @spans(fewer, extra) {
    @spans_own_links(fewer)
    @spanning_leaves_fewer_pieces(fewer, more)
    @more_links_connect(fewer, more)
  } else {
    @link_merges_pieces(fewer, more, extra)
    pair = @ends[extra]
    gone = max(@first_in_piece(fewer, pair.from), @first_in_piece(fewer, pair.to))
    @first_is_in_piece(fewer, pair.from)
    @first_is_in_piece(fewer, pair.to)

    prove every end in 0..=max_villages {
      @pieces_below(more, end) == @pieces_below(fewer, end) - Int(gone < end)
    }
  }
}

// Each extra link gets rid of at most one piece.
pub proof fn Network.links_needed(self, start: Links, extra: Links, all: Links) {
  require every link: Link {
    if all.has(link) { extra.has(link) or @spans(start, link) }
  }

  decreases extra.size()
  claim @piece_count(all) >= @piece_count(start) - extra.size()

  if extra.lowest() is some(next) {
    rest = extra.without(Links.only(next))
    further = start.union(Links.only(next))
    extra.size_is_one_more(rest, next)
    @count_with_one_more(start, further, next)
    @more_links_connect(start, further)
    @spans_own_links(further)
    @links_needed(further, rest, all)
  } else {
    @spanning_leaves_fewer_pieces(start, all)
  }
}

pub proof fn Network.no_links_leave_every_piece(self, links: Links) {
  require links.is_empty()
  claim @piece_count(links) == @village_count

  prove every village: Village { @first_in_piece(links, village) == village } by {
    @stays_inside(links, Villages.matching(other => other == village))
    @first_is_in_piece(links, village)
  }

  prove every end in 0..=max_villages { @pieces_below(links, end) == end }

  unfold @piece_count(links)
}

pub proof fn Network.joined_is_one_piece(self, links: Links) {
  claim @is_joined_by(links) == (@piece_count(links) == 1)
  claim @is_joined_by(links) == every village in 0..@village_count { @connects(links, 0, village) }

  prove every village: Village {
    @reach(0, links).has(village) == @connects(links, 0, village)
  } by {
    @reach_finds_the_piece(links, 0, village)
  }

  @one_piece_below(links, @village_count)
}

proof fn Network.one_piece_below(self, links: Links, end: Int) {
  require 1 <= end <= max_villages
  claim (@pieces_below(links, end) == 1) == every village in 0..end { @connects(links, 0, village) }

  if end > 1 {
    @one_piece_below(links, end - 1)
    @first_is_in_piece(links, end - 1)
  }
}

// The links between the pieces are those that the links don't span.
pub proof fn Network.between_pieces(self, links: Links) {
  claim every link: Link {
    @links_between(@pieces(links)).has(link) == not @spans(links, link)
  } by {
    if link < @ends.size { @has_a_group(@pieces(links), @ends[link].from) }
  }
}

pub proof fn Network.has_a_group(self, groups: [Villages], village: Village) {
  require @is_grouping(groups), village < @village_count
  claim any group in groups { group.has(village) }
  claim groups.count(group => group.has(village)) == 1

  prove is_in_just_one(groups, village)
}

pub proof fn Network.groups_are_apart(self, groups: [Villages]) {
  require @is_grouping(groups)
  claim every j in 0..groups.size {
    every i in 0..j {
      every village: Village { not (groups[i].has(village) and groups[j].has(village)) }
    }
  }
}

// Links that stay inside the groups leave at least one piece for each group.
pub proof fn Network.a_piece_for_each_group(self, groups: [Villages], links: Links) {
  require @is_grouping(groups), links.is_apart_from(@links_between(groups))
  claim @piece_count(links) >= groups.size

  prove every group in groups { @first_in_piece(links, group.lowest()) == group.lowest() }

  @groups_below(groups, links, @village_count)
}

proof fn Network.groups_below(self, groups: [Villages], links: Links, end: Int) {
  require 0 <= end <= @village_count,
    @is_grouping(groups),
    every group in groups { @first_in_piece(links, group.lowest()) == group.lowest() }
  claim groups.count(group => group.lowest() < end) <= @pieces_below(links, end)

  if end > 0 {
    @groups_below(groups, links, end - 1)
    if @first_in_piece(links, end - 1) == end - 1 {
      @has_a_group(groups, end - 1)
      prove groups.count(group => group.lowest() < end)
        <= groups.count(group => group.lowest() < end - 1)
          + groups.count(group => group.has(end - 1))
    } else {
      count_same(groups, group => group.lowest() < end, group => group.lowest() < end - 1)
    }
  }
}

// A group can be split into two parts that each have a village.
pub proof fn split_is_grouping(
  village_count: Int,
  groups: [Villages],
  at: Int,
  near: Villages,
  far: Villages,
) {
  require is_grouping_of(village_count, groups),
    0 <= at < groups.size,
    (any village: Village { near.has(village) }),
    (any village: Village { far.has(village) }),
    every village: Village {
      Int(groups[at].has(village)) == Int(near.has(village)) + Int(far.has(village))
    }

  spec split = groups.with_item_at(at, near) + [far]
  claim is_grouping_of(village_count, split)
}

pub proof fn groups_are_few(village_count: Int, groups: [Villages]) {
  require is_grouping_of(village_count, groups)
  claim groups.size <= village_count

  prove every j in 0..groups.size {
    every i in 0..j { groups[i].lowest() != groups[j].lowest() }
  } by {
    prove is_in_just_one(groups, groups[j].lowest())
  }

  pigeonhole_in_range(groups, group => group.lowest(), 0, village_count)
}
