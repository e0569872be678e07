// Matroid partitioning: fits as many open links as possible into two forests that share none.
//
// Villages that secured links have joined count as one. If both forests grow into spanning trees,
// the securer is safe. If they can't, they expose the bottleneck that stops them.
part proofs/partition

import ./evidence { gaps }
import ./forest { Forest, is_forest }
import ./game { Game }
import ./masks { Link, Links, Villages, max_links }
import ./network { Ends }
import ./search { Search }

pub type ForestPair = [Links; 2]

pub const no_forests: ForestPair = [Links.empty(), Links.empty()]

pub spec fn are_two_forests(game: Game, forests: ForestPair) -> Bool {
  is_forest(game, forests[0])
    and is_forest(game, forests[1])
    and forests[0].is_apart_from(forests[1])
}

// Each forest connects the ends of all these links by using only these, and the secured ones. So
// there's no room for another of them, however they're swapped.
pub spec fn are_full_among(game: Game, forests: ForestPair, links: Links) -> Bool {
  game.network.spans_all(forests[0].intersection(links).union(game.secured), links)
    and game.network.spans_all(forests[1].intersection(links).union(game.secured), links)
}

// There's no room for any open link that's left out.
pub spec fn are_largest(game: Game, forests: ForestPair) -> Bool {
  opaque

  any stuck: Links {
    are_full_among(game, forests, stuck)
      and game.open().is_within(forests[0].union(forests[1]).union(stuck))
  }
}

// These links include no secured one, and none of any set that has no room for more.
pub spec fn splits_nothing_strong(game: Game, forests: ForestPair, between: Links) -> Bool {
  between.is_apart_from(game.secured) and every strong: Links {
    if are_full_among(game, forests, strong) { between.is_apart_from(strong) }
  }
}

// Starts from what's still usable of the `earlier` forests. After a move that's nearly all of
// them, so there's little to do, and the player sees the same trees mended rather than new ones.
pub fn largest_forests(game: Game, earlier: ForestPair) -> ForestPair {
  claim never panics
  claim terminates
  claim are_two_forests(game, result) and are_largest(game, result)

  ends = game.network.ends[..]
  open = game.open()
  clusters = game.network.pieces(game.secured)
  var forests = [Forest.new(proof_only(game), clusters); 2]
  for link in open.intersection(earlier[0]) {
    decreases _rest.size()
    invariant are_of(game, forests) and _rest.is_within(open) and forests[1].links.is_empty()

    _ = forests[0].try_add(link, ends[link])
  }

  for link in open.intersection(earlier[1]).without(forests[0].links) {
    decreases _rest.size()
    invariant are_of(game, forests)
      and _rest.is_within(open)
      and _rest.is_apart_from(forests[0].links)

    _ = forests[1].try_add(link, ends[link])
  }

  placed = forests[0].links.union(forests[1].links)
  var room = 2 * (clusters.size - 1) - placed.size(), dead_ends = Links.empty()
  for link in open.without(placed) {
    decreases _rest.size()
    invariant are_of(game, forests) and forests[0].links.is_apart_from(forests[1].links)
    invariant _rest.is_within(open) and _rest.is_apart_from(links_in(forests).union(dead_ends))
    invariant room == 2 * (clusters.size - 1) - links_in(forests).size()
    invariant are_full_among(game, masks_of(forests), dead_ends)
    invariant open.is_within(links_in(forests).union(dead_ends).union(_rest))

    if room == 0 { break }
    if make_room(edit forests, ends, link, edit dead_ends) { room -= 1 }
  }

  proof no_room_is_left(game, masks_of(forests), dead_ends)
  [forests[0].links, forests[1].links]
}

// Searches for a chain of swaps: the new link pushes another out of one forest, which pushes a
// third out of the other, and so on, until a link fits without closing a cycle. The search has to
// be breadth first, since the swaps of a longer chain could spoil each other's cycles.
//
// If there's no chain, both forests are full among the links that were visited. That stays true,
// so they're added to `dead_ends`, and no later search visits them.
fn make_room(edit forests: [Forest; 2], ends: [Ends], new: Link, edit dead_ends: Links) -> Bool {
  spec game = (old forests)[0].game
  proved require are_of(game, forests), ends == game.network.ends
  proved require forests[0].links.is_apart_from(forests[1].links)
  proved require game.open().has(new), not links_in(forests).has(new), not dead_ends.has(new)
  proved require are_full_among(game, masks_of(forests), dead_ends)
  claim never panics
  claim terminates
  claim are_full_among(game, masks_of(forests), dead_ends)
  claim if result {
    has_room_for(forests, old forests, new, dead_ends)
      and dead_ends == old dead_ends
      and links_in(forests).size() == links_in(old forests).size() + 1
  } else {
    identical(forests, old forests)
      and (old dead_ends).plus(new).is_within(dead_ends)
      and dead_ends.is_within(links_in(forests).union(old dead_ends).plus(new))
  }

  var visited = dead_ends.union(Links.only(new)), search = Search.new(new), head = 0
  while head < search.size {
    decreases max_links - head
    invariant identical(forests, old forests) and 0 <= head <= search.size
    invariant is_sound(search, forests, new, dead_ends, visited)
    invariant has_tried(search, forests, visited, head)

    link = search.link_at(head)
    for side in 0..2 {
      invariant identical(forests, old forests)
        and search.place_of(link) == head
        and head < search.size
      invariant is_sound(search, forests, new, dead_ends, visited)
      invariant has_tried(search, forests, visited, head)
      invariant every earlier in 0..side { is_blocked(forests[earlier], link, visited) }

      proof { forests[side].connects_what_it_spans(link) }
      if forests[side].links.has(link) { continue }
      if forests[side].try_add(link, ends[link]) {
        apply_swaps(edit forests, ends, search, new, link, side, proof_only(old forests))
        proof {
          links_in(forests).size_is_one_more(links_in(old forests), new)
          dead_ends_stay_full(game, masks_of(old forests), masks_of(forests), dead_ends)
        }

        return true
      }

      unvisited = forests[side].path(ends[link]).without(visited)
      spec earlier_search = search
      search.push_all(unvisited, link)
      proof {
        pushing_keeps_order(earlier_search, search, forests[0], link, visited, unvisited)
        pushing_keeps_order(earlier_search, search, forests[1], link, visited, unvisited)
      }

      visited = visited.union(unvisited)
    }

    head += 1
  }

  proof {
    visited_links_are_spanned(forests[0], dead_ends, visited)
    visited_links_are_spanned(forests[1], dead_ends, visited)
  }

  dead_ends = visited
  false
}

// Walks the chain back from its last link, which has just joined the forest `last_side`, to its
// first. Each link on the way leaves its old forest, and the one that pushed it takes its place.
fn apply_swaps(
  edit forests: [Forest; 2],
  ends: [Ends],
  search: Search,
  first: Link,
  last: Link,
  last_side: Int,
  before: ProofOnly<[Forest; 2]>,
) {
  proved require are_of(before[0].game, before), ends == before[0].game.network.ends
  proved require before[0].links.is_apart_from(before[1].links)
  proved require leads_back(search, before, first)
  proved require is_partway(search, forests, before, last, last_side)
  claim never panics
  claim terminates
  claim any side in 0..2 { is_partway(search, forests, before, first, side) }

  var link = last, side = last_side
  while link != first {
    decreases search.place_of(link)
    invariant is_partway(search, forests, before, link, side)

    proof swap_is_possible(search, forests, before, first, link, side)
    pusher = search.pusher_of(link)
    side = 1 - side
    forests[side].swap_in(pusher, ends[pusher], link)
    link = pusher
  }
}

// Returns the largest groups of villages that each forest holds together without leaving the group.
// If the forests are as large as they can be, every open link between two groups is in one of them.
// So those links fall short of two for each group but one by just as many as the forests lack.
pub fn strong_groups(game: Game, forests: ForestPair) -> List<Villages> {
  proved require are_two_forests(game, forests), are_largest(game, forests)
  claim never panics
  claim terminates
  claim game.network.is_grouping(result)
  claim splits_nothing_strong(game, forests, game.network.links_between(result))
  claim game.network.links_between(result).intersection(game.open()).size()
    == 2 * (result.size - 1) - gaps(game, forests[0]) - gaps(game, forests[1])

  network = game.network
  var between = Links.empty()
  loop {
    decreases network.village_count
      - network.piece_count(forests[0].union(game.secured).without(between))

    // The dead ends are never split, which keeps the links that were left out inside the groups.
    invariant splits_nothing_strong(game, forests, between)

    proof regroup(game, forests, 0, between)
    groups = network.pieces(forests[0].union(game.secured).without(between))
    between = network.links_between(groups)
    proof regroup(game, forests, 1, between)
    finer = network.pieces(forests[1].union(game.secured).without(between))
    if finer.size == groups.size {
      proof count_links_between(game, forests, between, groups.size)
      return groups
    }

    between = network.links_between(finer)
  }
}
