import ./model { Plan }

fn triangle(first: Side) -> Game {
  Game.new(Plan { villages: 3, pairs: [(0, 1), (1, 2), (2, 0)] }.network(), first)
}

test "two secured sides of a triangle win it for the securer" {
  var game = triangle(:securer)
  game.play(0)
  game.play(1)
  expect game.winner() is none
  game.play(2)
  expect game.winner() == :securer
}

test "the game stops as soon as a village is cut off" {
  var game = Game.new(Plan { villages: 3, pairs: [(0, 1), (1, 2), (1, 2)] }.network(), :cutter)
  game.play(0)
  expect game.winner() == :cutter
  expect game.play(1) fails :game_over
}

test "a map that starts in pieces is already won by the cutter" {
  expect Game.new(Plan { villages: 3, pairs: [(0, 1)] }.network(), :securer).winner() == :cutter
}

test "neither side can play a link again, or one that isn't on the map" {
  var game = triangle(each(Side.all))
  why: IllegalMove = if game.turn == :cutter { :already_cut } else { :already_secured }
  game.play(0)
  expect game.play(0) fails refusal and refusal == why
  expect game.play(3) fails :no_such_link
}
