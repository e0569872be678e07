import ./model { Graph }

// Checks that the forests are forests, and that the groups show why they can't be larger. Returns
// how many links they lack.
fn checked_shortfall(graph: Graph, earlier: ForestPair = no_forests) -> Int {
  game = Game.new(graph.network(), :cutter)
  forests = largest_forests(game, earlier)
  expect forests[0].intersection(forests[1]).is_empty()
  expect forests.all(forest => not model.has_cycle(graph.villages, graph.pairs_of(forest)))

  lacking = 2 * (graph.villages - 1) - forests[0].size() - forests[1].size()
  groups = strong_groups(game, forests)
  between = graph.pairs.count(((from, to)) => groups.any(group => group.has(from) != group.has(to)))
  expect groups.sum(group => group.size()) == graph.villages
  expect between == 2 * (groups.size - 1) - lacking
  lacking
}

test "the forests lack as many links as the worst grouping does" (seed: u64) {
  graph = model.random_graph(seed, 7, max_links)
  expect checked_shortfall(graph) == graph.shortfall()
}

test "the answer is the same whatever forests it starts from" (seed: u64, earlier: ForestPair) {
  graph = model.random_graph(seed, 64, max_links)
  expect checked_shortfall(graph, earlier) == checked_shortfall(graph)
}

test "two shuffled trees are pulled apart again" (seed: u64) {
  expect checked_shortfall(model.largest_graph(seed, extra_links: each(0, 130))) == 0
}

test "links have to be swapped when the first tree takes all of a village's" {
  graph = Graph { villages: 4, pairs: [(0, 1), (0, 2), (0, 3), (1, 2), (1, 3), (2, 3)] }
  expect checked_shortfall(graph) == 0
}

test "extra links inside two towns don't make up for one link between them" {
  graph = Graph { villages: 4, pairs: List.filled(5, (0, 1)) + [(2, 3), (2, 3), (1, 2)] }
  game = Game.new(graph.network(), :cutter)
  groups = strong_groups(game, largest_forests(game, no_forests))
  expect groups.map(group => group.list()) == [[0, 1], [2, 3]]
}
