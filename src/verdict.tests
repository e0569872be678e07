import ./masks { links_of }
import ./model { Graph, Solver }

fn word_of(links: Links) -> u64 { links.map(link => u64(1) << link).sum() }

fn expect_right_favorite(verdict: Verdict, edit solver: Solver) {
  game = verdict.game
  expect (verdict.favorite() == :securer)
    == solver.securer_wins(word_of(game.secured), word_of(game.cut), game.turn == :securer)
}

test "on every small map, the favorite is who wins when every line is tried" {
  set_time_limit(120s)
  for graph in model.every_graph(3, 3) + model.every_graph(4, 2) + model.every_graph(5, 1) {
    var solver = Solver.new(graph)
    for first in Side.all {
      expect_right_favorite(Verdict.of(Game.new(graph.network(), first)), edit solver)
    }
  }
}

// The proofs define who wins in their own way, so this holds that to a search that shares no code.
test "the favorite is right on close maps of 6 and 7 villages too" {
  set_time_limit(120s)
  villages = each(6, 7)
  graphs = List
    .filled_by(400, seed => model.random_graph(u64(seed), villages, masks.max_links))
    .filter(
      graph => graph.villages == villages and -2 <= graph.pairs.size - 2 * (villages - 1) <= 0
    )
    .first_items(6)
  expect graphs.size == 6
  for graph in graphs {
    var solver = Solver.new(graph)
    for first in Side.all {
      expect_right_favorite(Verdict.of(Game.new(graph.network(), first)), edit solver)
    }
  }
}

test "the favorite is right all through a random game" (seed: u64, first: Side, picks: [u8; 9]) {
  graph = model.random_graph(seed, 5, 9)
  var solver = Solver.new(graph), verdict = Verdict.of(Game.new(graph.network(), first))
  for pick in picks {
    if verdict.game.winner() is not none { break }
    open = verdict.game.open().list()
    verdict = verdict.after(open[pick % open.size])
    expect_right_favorite(verdict, edit solver)
  }
}

// A square with both diagonals, and a second link between villages 0 and 1.
fn square(first: Side) -> Game {
  pairs: List<model.Pair> = [(0, 1), (1, 2), (2, 3), (3, 0), (0, 2), (1, 3), (0, 1)]
  Game.new(Graph { villages: 4, pairs }.network(), first)
}

fn groups_of(members: [List<masks.Village>]) -> List<Villages> {
  members.map(villages => {
    var group = Villages.empty()
    for village in villages { group.add(village) }
    group
  })
}

test "trees aren't evidence if they share a link, miss a village, have a cycle or use a cut link" {
  var game = square(:cutter)
  good = links_of([0, 1, 2])
  expect are_two_trees(game, [good, links_of([3, 4, 5])])
  expect not are_two_trees(game, [good, links_of([0, 4, 5])])
  expect not are_two_trees(game, [good, links_of([3, 5, 6])])
  expect not are_two_trees(game, [good, links_of([3, 4, 5, 6])])
  game.play(4)
  expect not are_two_trees(game, [good, links_of([3, 4, 5])])
}

test "groups aren't evidence if they miscount, overlap, leave a village out or are empty" {
  game = Game.new(Graph { villages: 3, pairs: [(0, 1), (0, 1), (1, 2)] }.network(), :cutter)
  expect is_bottleneck(game, groups_of([[0, 1], [2]]), 1)
  expect not is_bottleneck(game, groups_of([[0, 1], [2]]), 2)
  expect not is_bottleneck(game, groups_of([[0, 1], [1, 2]]), 2)
  expect not is_bottleneck(game, groups_of([[0, 1], [2], []]), 3)
  expect not is_bottleneck(game, groups_of([[0, 1], [2, 3]]), 1)

  unlinked = Game.new(Graph { villages: 3, pairs: [(0, 1), (0, 1)] }.network(), :cutter)
  expect not is_bottleneck(unlinked, groups_of([[0, 1]]), 0)
}

test "groups aren't evidence if a secured link joins them" {
  var game = Game.new(Graph { villages: 3, pairs: [(0, 1), (0, 1), (1, 2)] }.network(), :securer)
  game.play(2)
  expect not is_bottleneck(game, groups_of([[0, 1], [2]]), each(1, 2))
}
