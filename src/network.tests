import ./model { Graph }

test "connectivity agrees with the plain version" (seed: u64, unusable: Links) {
  graph = model.random_graph(seed, max_villages, max_links)
  network = graph.network()
  usable = network.all_links().without(unusable)
  labels = model.labels(graph.villages, graph.pairs_of(usable))
  expect network.joins_all(usable) == labels.all(label => label == 0)

  pieces = network.pieces(usable)
  villages = List.filled_by(graph.villages, village => village)
  expect pieces.map(piece => piece.map(village => Int(village)))
    == villages.group_by(village => labels[village]).values()
  expect graph.pairs_of(network.links_between(pieces))
    == graph.pairs.filter(((from, to)) => labels[from] != labels[to])
}

test "a chain of all 64 villages needs every link" {
  network = Graph { villages: 64, pairs: List.filled_by(63, i => (i, i + 1)) }.network()
  links = network.all_links()
  expect network.joins_all(links)
  expect links.all(link => not network.joins_all(links.without(Links.only(link))))
}
