import random
import ./model { Graph }

fn triangle(first: Side) -> Game {
  Game.new(Graph { villages: 3, pairs: [(0, 1), (1, 2), (2, 0)] }.network(), first)
}

test "two secured sides of a triangle win it for the securer" {
  var game = triangle(:securer)
  game.play(0)
  game.play(1)
  expect game.winner() is none
  game.play(2)
  expect game.winner() == :securer
}

test "the game stops as soon as a village is cut off" {
  var game = Game.new(Graph { villages: 3, pairs: [(0, 1), (1, 2), (1, 2)] }.network(), :cutter)
  game.play(0)
  expect game.winner() == :cutter
  expect game.play(1) fails :game_over
}

test "a map that starts in pieces is already won by the cutter" {
  expect Game.new(Graph { villages: 3, pairs: [(0, 1)] }.network(), :securer).winner() == :cutter
}

test "neither side can play a link again, or one that isn't on the map" {
  var game = triangle(each(Side.all))
  why: IllegalMove = if game.turn == :cutter { :already_cut } else { :already_secured }
  game.play(0)
  expect game.play(0) fails refusal and refusal == why
  expect game.play(3) fails :no_such_link
}

// Links 0, 3 and 4 all join the same two villages, and link 3 is written backward.
fn spare_after(first: Side, moves: [Link]) -> Link? {
  pairs: List<model.Pair> = [(0, 1), (1, 2), (2, 0), (1, 0), (0, 1), (2, 3), (3, 0)]
  var game = Game.new(Graph { villages: 4, pairs }.network(), first)
  for link in moves { game.play(link) }
  game.spare()
}

test "the spare is the lowest open link between the same villages, in either direction" {
  expect spare_after(:cutter, [0]) == 3
  expect spare_after(:cutter, [4]) == 0
  expect spare_after(:cutter, [0, 5, 3]) == 4
}

test "only the latest cut has a spare, and only until the securer moves" {
  expect spare_after(each(Side.all), []) is none
  expect spare_after(:cutter, [0, 5]) is none
  expect spare_after(:cutter, [0, 5, 1]) is none
}

test "there's no spare if secured links join the villages, directly or through others" {
  expect spare_after(:securer, [4, 0]) is none
  expect spare_after(:securer, [1, 5, 2, 0]) is none
}

test "the spare agrees with the plain version at every turn" (seed: u64, first: Side) {
  graph = model.random_graph(seed, 6, 256)
  var rng = random.new(seed), game = Game.new(graph.network(), first)
  var secured = List<Int>(), cut = List<Int>()
  while game.winner() is none {
    open = game.open().list()
    link = open[rng.below(open.size)]
    is_cut = game.turn == :cutter
    if is_cut { cut.push(link) } else { secured.push(link) }
    game.play(link)
    expect game.spare() == if is_cut { graph.spare(secured, cut) } else { none }
  }
}
