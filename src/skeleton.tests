import random
import ./model { Graph }

fn plain_shortfall(graph: Graph, trees: TreeCount) -> Int {
  if trees == 1 { graph.piece_count() - 1 } else { graph.shortfall() }
}

test "a link helps just when the map lacks one fewer with it" (seed: u64, trees: TreeCount) {
  whole = model.random_graph(seed, 6, 256)
  var rng = random.new(seed)
  var graph = Graph { ..whole, pairs: whole.pairs[..rng.below(whole.pairs.size + 1)] }
  var skeleton = Skeleton.of(graph.network(), trees), lacked = plain_shortfall(graph, trees)
  expect skeleton.shortfall() == lacked

  for (from, to) in whole.pairs[graph.pairs.size..] {
    graph.pairs.push((from, to))
    lacked -= Int(skeleton.offer(Ends { from, to }))
    expect lacked == plain_shortfall(graph, trees) and skeleton.shortfall() == lacked
  }
}

test "a full map can be offered any number of links" {
  trees = each(1, 2)
  var skeleton =
    Skeleton.of(Graph { villages: 64, pairs: List.filled(256, (0, 1)) }.network(), trees)
  expect skeleton.shortfall() == 62 * trees

  for to in 1..64 {
    for from in 0..to { _ = skeleton.offer(Ends { from, to }) }
  }

  expect skeleton.shortfall() == 0
}
