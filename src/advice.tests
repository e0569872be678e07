import ./model { Graph, Pair, Solver }

fn advice_for(graph: Graph) -> List<Pair> {
  new_links(graph.network()).map(ends => (Int(ends.from), Int(ends.to)))
}

fn securer_wins(graph: Graph, moves_first: Bool) -> Bool {
  var solver = Solver.new(graph)
  solver.securer_wins(0, 0, moves_first)
}

test "on every small map, the new links change the winner, and each is needed" {
  set_time_limit(120s)
  for graph in model.every_graph(3, 3) + model.every_graph(4, 2) {
    added = advice_for(graph)
    expect securer_wins(graph.with_pairs(added), moves_first: false)
    for i in 0..added.size {
      one_short = graph.with_pairs(added[..i] + added[i + 1..])
      expect not securer_wins(one_short, moves_first: false)
      expect securer_wins(one_short, moves_first: true)
    }
  }
}

test "it adds just as many links as the worst grouping lacks" (seed: u64) {
  graph = model.random_graph(seed, 7, 256)
  added = advice_for(graph)
  expect added.size == graph.shortfall()
  expect graph.with_pairs(added).shortfall() == 0
}

test "a new link helps exactly when it joins two of the groups" (seed: u64) {
  graph = model.random_graph(seed, 5, 256)
  groups = Verdict.of(Game.new(graph.network(), :cutter)).groups
  for to in 1..graph.villages {
    for from in 0..to {
      expect (graph.with_pairs([(from, to)]).shortfall() < graph.shortfall())
        == groups.any(group => group.has(from) != group.has(to))
    }
  }
}

test "a ring is given its diagonals, and not second cables" {
  ring = Graph { villages: 4, pairs: [(0, 1), (1, 2), (2, 3), (3, 0)] }
  expect advice_for(ring) == [(0, 2), (1, 3)]
}

test "it copes with an empty map and a full one, at the largest size" {
  expect advice_for(Graph { villages: 64, pairs: [] }).size == 126
  expect advice_for(Graph { villages: 64, pairs: List.filled(256, (0, 1)) }).size == 124
}
