// What the search for a chain of swaps knows as it goes, and why the swaps leave two forests.
part of partition

spec fn are_of(game: Game, forests: [Forest; 2]) -> Bool {
  identical(forests[0].game, game) and identical(forests[1].game, game)
}

spec fn masks_of(forests: [Forest; 2]) -> ForestPair { [forests[0].links, forests[1].links] }

spec fn links_in(forests: [Forest; 2]) -> Links { forests[0].links.union(forests[1].links) }

// The forests have gained just the new link, and no dead end has changed sides.
spec fn has_room_for(
  forests: [Forest; 2],
  before: [Forest; 2],
  new: Link,
  dead_ends: Links,
) -> Bool {
  are_of(before[0].game, forests)
    and forests[0].links.is_apart_from(forests[1].links)
    and links_in(forests).is_one_more_than(links_in(before), new)
    and before[0].links.intersection(dead_ends).is_within(forests[0].links)
    and before[1].links.intersection(dead_ends).is_within(forests[1].links)
}

// Adding the link would close a cycle that has the other one on it.
spec fn pushes(forest: Forest, link: Link, other: Link) -> Bool {
  forest.game.network.ends.get(link) is some(ends)
    and forest.connects(ends)
    and forest.path(ends).has(other)
}

// The forest has no room for the link, and all that it could push out has been visited.
spec fn is_blocked(forest: Forest, link: Link, visited: Links) -> Bool {
  forest.game.network.ends.get(link) is some(ends)
    and forest.connects(ends)
    and forest.path(ends).is_within(visited)
}

spec fn has_tried(search: Search, forests: [Forest; 2], visited: Links, count: Int) -> Bool {
  every link: Link {
    if search.place_of(link) < count {
      is_blocked(forests[0], link, visited) and is_blocked(forests[1], link, visited)
    }
  }
}

// The link was found by an earlier one of the other forest. None before that one could have found
// it, so swapping it out changes none of their cycles.
spec fn is_pushed_first(search: Search, forest: Forest, link: Link) -> Bool {
  pusher = search.pusher_of(link)
  search.place_of(pusher) < search.place_of(link)
    and not forest.links.has(pusher)
    and pushes(forest, pusher, link)
    and every earlier: Link {
      if search.place_of(earlier) < search.place_of(pusher) { not pushes(forest, earlier, link) }
    }
}

spec fn leads_back(search: Search, forests: [Forest; 2], first: Link) -> Bool {
  search.place_of(first) == 0
    and search.found.is_within(forests[0].game.open())
    and not links_in(forests).has(first)
    and search.found.is_within(links_in(forests).plus(first))
    and are_pushed_first(search, forests[0])
    and are_pushed_first(search, forests[1])
}

spec fn are_pushed_first(search: Search, forest: Forest) -> Bool {
  opaque

  every link: Link {
    if search.found.has(link) and forest.links.has(link) { is_pushed_first(search, forest, link) }
  }
}

proof fn pushing_keeps_order(
  search: Search,
  next: Search,
  forest: Forest,
  link: Link,
  visited: Links,
  unvisited: Links,
) {
  require are_pushed_first(search, forest),
    next.has_gained(search, unvisited, link),
    search.found.has(link),
    search.found.is_within(visited),
    unvisited.is_apart_from(visited),
    every earlier: Link {
      if search.place_of(earlier) < search.place_of(link) { is_blocked(forest, earlier, visited) }
    },
    every other: Link {
      if unvisited.has(other) and forest.links.has(other) {
        pushes(forest, link, other) and not forest.links.has(link)
      }
    }

  claim are_pushed_first(next, forest)

  prove every other: Link {
    if next.found.has(other) and forest.links.has(other) { is_pushed_first(next, forest, other) }
  }
}

spec fn is_sound(
  search: Search,
  forests: [Forest; 2],
  first: Link,
  dead_ends: Links,
  visited: Links,
) -> Bool {
  leads_back(search, forests, first)
    and search.found.is_apart_from(dead_ends)
    and every link: Link {
      visited.has(link) == (search.found.has(link) or dead_ends.has(link))
    }
}

// The swaps have got as far back as this link, which has just joined one side, and has yet to leave
// the other. The links that were found before it are as they were, and so are their cycles.
spec fn is_partway(
  search: Search,
  forests: [Forest; 2],
  before: [Forest; 2],
  link: Link,
  side: Int,
) -> Bool {
  0 <= side <= 1
    and are_of(before[0].game, forests)
    and search.found.has(link)
    and forests[side].links.has(link)
    and not before[side].links.has(link)
    and forests[1 - side].links.has(link) == before[1 - side].links.has(link)
    and every other: Link {
      links_in(forests).has(other) == (other == link or links_in(before).has(other))
        and (other == link or not (forests[0].links.has(other) and forests[1].links.has(other)))
    }
    and is_untouched(search, forests[0], before[0], link)
    and is_untouched(search, forests[1], before[1], link)
}

spec fn is_untouched(search: Search, forest: Forest, before: Forest, link: Link) -> Bool {
  every other: Link {
    if search.place_of(other) < search.place_of(link) or not search.found.has(other) {
      forest.links.has(other) == before.links.has(other)
    }
  }
    and every other in 0..before.game.network.ends.size {
      ends = before.game.network.ends[other]
      if search.place_of(other) < search.place_of(link) and before.connects(ends) {
        forest.keeps_path(before, ends)
      }
    }
}

proof fn swap_is_possible(
  search: Search,
  forests: [Forest; 2],
  before: [Forest; 2],
  first: Link,
  link: Link,
  side: Int,
) {
  require are_of(before[0].game, before),
    before[0].links.is_apart_from(before[1].links),
    leads_back(search, before, first),
    is_partway(search, forests, before, link, side),
    link != first

  spec pusher = search.pusher_of(link)
  claim is_pushed_first(search, before[1 - side], link) and before[1 - side].links.has(link)
  claim search.found.has(pusher) and not forests[1 - side].links.has(pusher)
  claim pushes(forests[1 - side], pusher, link)
}

proof fn dead_ends_stay_full(
  game: Game,
  before: ForestPair,
  forests: ForestPair,
  dead_ends: Links,
) {
  require are_full_among(game, before, dead_ends),
    before[0].intersection(dead_ends).is_within(forests[0]),
    before[1].intersection(dead_ends).is_within(forests[1])
  claim are_full_among(game, forests, dead_ends)

  game.network.more_links_connect(
    before[0].intersection(dead_ends).union(game.secured),
    forests[0].intersection(dead_ends).union(game.secured),
  )
  game.network.more_links_connect(
    before[1].intersection(dead_ends).union(game.secured),
    forests[1].intersection(dead_ends).union(game.secured),
  )
}

// When a search fails, each link that it visited has its whole cycle among those visited.
proof fn visited_links_are_spanned(forest: Forest, dead_ends: Links, visited: Links) {
  spec network = forest.game.network
  spec known = forest.links.intersection(dead_ends).union(forest.game.secured)
  spec usable = forest.links.intersection(visited).union(forest.game.secured)

  require network.spans_all(known, dead_ends),
    dead_ends.is_within(visited),
    every link: Link {
      if visited.has(link) and not dead_ends.has(link) { is_blocked(forest, link, visited) }
    }

  claim network.spans_all(usable, visited)

  network.more_links_connect(known, usable)
  prove every link in 0..network.ends.size {
    if is_blocked(forest, link, visited) { network.spans(usable, link) }
  } by {
    forest.connects_what_it_spans(link)
    forest.path_is_enough(network.ends[link], forest.links)
    network.more_links_connect(forest.path(network.ends[link]).union(forest.game.secured), usable)
  }
}

// Either both forests are spanning trees, or every link that's left out is a dead end.
proof fn no_room_is_left(game: Game, forests: ForestPair, dead_ends: Links) {
  spec placed = forests[0].union(forests[1])

  require are_two_forests(game, forests),
    are_full_among(game, forests, dead_ends),
    placed.size() == 2 * (game.network.piece_count(game.secured) - 1)
      or game.open().is_within(placed.union(dead_ends))

  claim are_largest(game, forests)

  unfold are_largest(game, forests)
  if game.open().is_within(placed.union(dead_ends)) { return }
  placed.size_adds_up(forests[0], forests[1])
  prove every side in 0..2 {
    game.network.spans_all(forests[side].intersection(game.open()).union(game.secured), game.open())
  } by {
    tree = forests[side].intersection(game.open()).union(game.secured)
    game.network.more_links_connect(forests[side].union(game.secured), tree)
    game.network.joined_is_one_piece(tree)
  }

  prove are_full_among(game, forests, game.open())
}

// One round of splitting the groups, into the pieces that one forest leaves inside them.
proof fn regroup(game: Game, forests: ForestPair, side: Int, between: Links) {
  require 0 <= side <= 1, splits_nothing_strong(game, forests, between)

  spec network = game.network
  spec usable = forests[side].union(game.secured).without(between)
  spec next = network.links_between(network.pieces(usable))
  claim splits_nothing_strong(game, forests, next)
  claim network.piece_count(forests[side].union(game.secured).without(next))
    == network.piece_count(usable)
  claim network.piece_count(forests[1 - side].union(game.secured).without(next))
    >= network.piece_count(usable)

  network.between_pieces(usable)
  network.spans_own_links(usable)
  network.more_links_connect(usable, forests[side].union(game.secured).without(next))
  network.spanning_leaves_fewer_pieces(usable, forests[side].union(game.secured).without(next))
  network.spanning_leaves_fewer_pieces(usable, forests[1 - side].union(game.secured).without(next))
  prove every strong: Links {
    if are_full_among(game, forests, strong) { next.is_apart_from(strong) }
  } by {
    network.more_links_connect(forests[side].intersection(strong).union(game.secured), usable)
  }
}

// Each link that's taken out of a forest leaves one more piece.
pub proof fn removing_splits_pieces(game: Game, links: Links, removed: Links) {
  require is_forest(game, links), removed.is_apart_from(game.secured)
  claim game.network.piece_count(links.union(game.secured).without(removed))
    == game.network.piece_count(links.union(game.secured)) + links.intersection(removed).size()

  rest = links.union(game.secured).without(removed)
  links.size_adds_up(links.intersection(removed), links.without(removed))
  game.network.spans_own_links(game.secured)
  game.network.spans_own_links(rest)
  game.network.links_needed(game.secured, links.without(removed), rest)
  game.network.links_needed(rest, links.intersection(removed), links.union(game.secured))
}

proof fn count_links_between(game: Game, forests: ForestPair, between: Links, group_count: Int) {
  require are_two_forests(game, forests),
    are_largest(game, forests),
    splits_nothing_strong(game, forests, between),
    game.network.piece_count(forests[0].union(game.secured).without(between)) == group_count,
    game.network.piece_count(forests[1].union(game.secured).without(between)) == group_count
  claim between.intersection(game.open()).size()
    == 2 * (group_count - 1) - gaps(game, forests[0]) - gaps(game, forests[1])

  removing_splits_pieces(game, forests[0], between)
  removing_splits_pieces(game, forests[1], between)
  between.intersection(game.open())
    .size_adds_up(forests[0].intersection(between), forests[1].intersection(between))
}
