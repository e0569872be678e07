import random
import ./model { Graph, Pair }
import ./printed { Position, map_text, unwrapped }
import ./village_map { enter }

// Returns whether the securer wins when the cutter moves first, and when the securer does.
fn checked_winners(graph: Graph) -> (Bool, Bool) {
  text = check(enter(map_text(graph)))
  expect text.starts_with("{graph.villages} villages, {graph.pairs.size} link")

  position = Position { graph }
  wins = [false, true].map(moves_first => position.evidence_favors_securer(text, moves_first))
  winners = wins.map(is_securer => if is_securer { "securer" } else { "cutter" })
  expect text.contains(
    "If the cutter moves first, the {winners[0]} wins.\n"
      + "If the securer moves first, the {winners[1]} wins.\n"
  )
  (wins[0], wins[1])
}

test "on any map, the printed evidence bears out the printed winners" (seed: u64) {
  for most_villages in [4, 12, 64] {
    _ = checked_winners(model.random_graph(seed, most_villages, max_links))
  }
}

test "it does on the smallest maps" {
  for graph in model.every_graph(2, 3) + model.every_graph(3, 3) { _ = checked_winners(graph) }
}

test "it does on the largest maps, with two trees or one link short of them" {
  seed = u64(each(0..3))
  expect checked_winners(model.largest_graph(seed)) == (true, true)

  var tight = model.largest_graph(seed, extra_links: 0)
  expect checked_winners(tight) == (true, true)
  _ = tight.pairs.pop()
  expect checked_winners(tight) == (false, true)
}

fn suggested_pairs(text: Str) -> List<Pair> {
  pairs = printed.paragraphs(text)[1].lines().map(line => {
    (from, to) = line.cut('-')
    (printed.village(from), printed.village(to else panic("not a link: {line}")))
  })

  expect text.starts_with("With {pairs.size} new link")
  pairs
}

test "all that suggest prints comes true when it's added to the map" (seed: u64) {
  graph = model.random_graph(seed, 16, max_links)
  text = suggest(enter(map_text(graph)))
  expect text.contains("no new link is needed") == checked_winners(graph).0
  if text.contains("no new link is needed") { return }

  added = suggested_pairs(text)
  expect checked_winners(graph.with_pairs(added)) == (true, true)
  expect not text.contains("to make room")

  // The printed groups show that no fewer would do.
  group_of = Position { graph }.groups_in(text)
  crossing = graph.pairs.count(((from, to)) => group_of[from] != group_of[to])
  expect added.size == 2 * (Set.of(group_of).size - 1) - crossing

  var rng = random.new(seed), all_but_one = copy added
  _ = all_but_one.remove(rng.below(added.size))
  expect checked_winners(graph.with_pairs(all_but_one)) == (false, true)
  expect added.size == 1 or unwrapped(text).contains("With any {added.size - 1} of them")

  // Any other link between two of the groups is as good a start.
  from = rng.below(graph.villages)
  others = List.filled_by(graph.villages, to => to).filter(to => group_of[to] != group_of[from])
  started = enter(map_text(graph.with_pairs([(from, others[rng.below(others.size)])])))
  expect advice.new_links(started.network).size == added.size - 1
}

test "on a full map, any of the links that aren't needed can make room" (seed: u64) {
  // The links that are piled onto two villages fill the map, but hardly help it.
  var rng = random.new(seed), graph = model.random_graph(seed, 16, max_links)
  graph.villages += 1
  graph.pairs.grow_to(max_links - rng.below(2), (0, 1))
  rng.shuffle(edit graph.pairs)

  text = suggest(enter(map_text(graph)))
  added = suggested_pairs(text)
  excess = graph.pairs.size + added.size - max_links
  expect text.contains("drop any {excess} of these")

  var unneeded = Position { graph }.links_under("Links that aren't needed", text)
  rng.shuffle(edit unneeded)
  for link in unneeded[..excess].sorted().reversed() { _ = graph.pairs.remove(link - 1) }
  expect checked_winners(graph.with_pairs(added)) == (true, true)
}
