// Matroid partitioning: fits as many open links as possible into two forests that share none.
//
// Villages that secured links have joined count as one. If both forests grow into spanning trees,
// the securer is safe. If they can't, they expose the bottleneck that stops them.
import ./forest { Forest }
import ./game { Game }
import ./masks { Link, Links, Villages, max_links }
import ./network { Ends }

pub type ForestPair = [Links; 2]

pub const no_forests: ForestPair = [Links.empty(), Links.empty()]

// Starts from what's still usable of the `earlier` forests. After a move that's nearly all of
// them, so there's little to do, and the player sees the same trees mended rather than new ones.
pub fn largest_forests(game: Game, earlier: ForestPair) -> ForestPair {
  ends = game.network.ends[..]
  open = game.open()
  clusters = game.network.pieces(game.secured)
  var forests = [Forest.new(proof_only(game), clusters); 2]
  for link in open.intersection(earlier[0]) { _ = forests[0].try_add(link, ends[link]) }
  for link in open.intersection(earlier[1]).without(forests[0].links) {
    _ = forests[1].try_add(link, ends[link])
  }

  placed = forests[0].links.union(forests[1].links)
  var room = 2 * (clusters.size - 1) - placed.size(), dead_ends = Links.empty()
  for link in open.without(placed) {
    if room == 0 { break }
    if make_room(edit forests, ends, link, edit dead_ends) { room -= 1 }
  }

  [forests[0].links, forests[1].links]
}

// Searches for a chain of swaps: the new link pushes another out of one forest, which pushes a
// third out of the other, and so on, until a link fits without closing a cycle. The search has to
// be breadth first, since the swaps of a longer chain could spoil each other's cycles.
//
// If there's no chain, both forests are full among the links that were visited. That stays true,
// so they're added to `dead_ends`, and no later search visits them.
fn make_room(edit forests: [Forest; 2], ends: [Ends], new: Link, edit dead_ends: Links) -> Bool {
  var visited = copy dead_ends, pushed_by = [u8(0); max_links]
  var queue = [u8(new); max_links], head = 0, tail = 1
  while head < tail {
    link: Link = queue[head]
    head += 1
    for side in 0..2 {
      if forests[side].links.has(link) { continue }
      if forests[side].try_add(link, ends[link]) {
        apply_swaps(edit forests, ends, pushed_by, new, link, side)
        return true
      }

      unvisited = forests[side].path(ends[link]).without(visited)
      visited = visited.union(unvisited)
      for pushed in unvisited {
        pushed_by[pushed] = u8(link)
        queue[tail] = u8(pushed)
        tail += 1
      }
    }
  }

  dead_ends = visited
  false
}

// Walks the chain back from its last link, which has just joined the forest `last_side`, to its
// first. Each link on the way leaves its old forest, and the one that pushed it takes its place.
fn apply_swaps(
  edit forests: [Forest; 2],
  ends: [Ends],
  pushed_by: [u8; max_links],
  first: Link,
  last: Link,
  last_side: Int,
) {
  var link = last, side = last_side
  while link != first {
    pusher: Link = pushed_by[link]
    side = 1 - side
    forests[side].swap_in(pusher, ends[pusher], link)
    link = pusher
  }
}

// Returns the largest groups of villages that each forest holds together without leaving the group.
// If the forests are as large as they can be, every open link between two groups is in one of them.
// So those links fall short of two for each group but one by just as many as the forests lack.
pub fn strong_groups(game: Game, forests: ForestPair) -> List<Villages> {
  network = game.network
  var between = Links.empty()
  loop {
    groups = network.pieces(forests[0].union(game.secured).without(between))
    between = network.links_between(groups)
    finer = network.pieces(forests[1].union(game.secured).without(between))
    if finer.size == groups.size { return groups }
    between = network.links_between(finer)
  }
}
