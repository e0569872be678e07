import random
import ./game { Game }
import ./model { Graph, Solver }

// Plays the computer against every possible reply, and expects it to win each game. Who has won is
// decided by the plain version.
fn expect_always_wins(graph: Graph, verdict: Verdict, computer: Side) {
  game = verdict.game
  if model.is_connected(graph.villages, graph.pairs_of(game.secured)) {
    expect computer == :securer
  } else if not model.is_connected(graph.villages, graph.pairs_of(game.standing())) {
    expect computer == :cutter
  } else if game.turn == computer {
    expect_always_wins(graph, best_move(verdict).outcome, computer)
  } else {
    for link in game.open() { expect_always_wins(graph, verdict.after(link), computer) }
  }
}

test "on every small map, the computer wins a won game against every line of play" {
  set_time_limit(120s)
  for graph in model.every_graph(3, 3) + model.every_graph(4, 2) + model.every_graph(5, 1) {
    var solver = Solver.new(graph)
    for first in Side.all {
      winner: Side = if solver.securer_wins(0, 0, first == :securer) { :securer } else { :cutter }
      expect_always_wins(graph, Verdict.of(Game.new(graph.network(), first)), winner)
    }
  }
}

// The other side mostly plays well, but now and then picks a link at random.
fn expect_keeps_any_lead(graph: Graph, seed: u64, first: Side, computer: Side) {
  var rng = random.new(seed), verdict = Verdict.of(Game.new(graph.network(), first))
  var has_led = verdict.favorite() == computer
  while verdict.game.winner() is none {
    open = verdict.game.open().list()
    verdict = if verdict.game.turn == computer or rng.below(3) > 0 {
      best_move(verdict).outcome
    } else {
      verdict.after(open[rng.below(open.size)])
    }

    has_led = has_led or verdict.favorite() == computer
  }

  expect (verdict.game.winner() == computer) == has_led
}

test "once it's winning, from the start or after a slip, the computer wins" (
  seed: u64,
  first: Side,
  computer: Side,
) {
  expect_keeps_any_lead(model.random_graph(seed, 24, 256), seed, first, computer)
}

test "it wins on the largest maps, even with no extra link" {
  seed = u64(each(0..10))
  expect_keeps_any_lead(
    model.largest_graph(seed, extra_links: each(0, 130)),
    seed,
    :cutter,
    :securer,
  )
}

test "a link that alone holds two towns together is taken at once, by either side" {
  // Each town is a triangle, and link 6 joins them.
  graph = Graph { villages: 6, pairs: [(0, 1), (1, 2), (2, 0), (3, 4), (4, 5), (5, 3), (2, 3)] }
  expect best_move(Verdict.of(Game.new(graph.network(), each(Side.all)))).link == 6
}

test "whenever one move would win the game, it's taken" (seed: u64, first: Side) {
  var rng = random.new(seed)
  var verdict = Verdict.of(Game.new(model.random_graph(seed, 10, 256).network(), first))
  while verdict.game.winner() is none {
    side = verdict.game.turn
    outcomes = verdict.game.open().map(link => verdict.after(link))
    expect (best_move(verdict).outcome.game.winner() == side)
      == outcomes.any(outcome => outcome.game.winner() == side)
    verdict = outcomes[rng.below(outcomes.size)]
  }
}
