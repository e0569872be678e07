// Who wins from a position with the best play, and the evidence for it.
import ./evidence { deficit, gaps }
import ./game { Game, Side }
import ./masks { Link, Links, Villages, max_villages }
import ./network { Network }
import ./partition { ForestPair, are_two_forests }

// The shortfall is how many links the position lacks for two spanning trees. If it's 0, the forests
// are those trees. Otherwise the groups are a bottleneck, with that many links too few between
// them. A move changes it by at most 1, so it decides the game.
pub type Verdict {
  pub readonly game: Game,
  pub readonly shortfall: Size,
  pub readonly forests: ForestPair,
  pub readonly groups: List<Villages>,
}
  claim if @shortfall == 0 { are_two_trees(@game, @forests) }
  claim is_bottleneck(@game, @groups, @shortfall)
  // With any shortfall, the forests share no link, have no cycle, and lack just that many links.
  claim are_two_forests(@game, @forests)
  claim gaps(@game, @forests[0]) + gaps(@game, @forests[1]) == @shortfall
  // The groups are as large as they can be.
  claim partition.splits_nothing_strong(@game, @forests, @game.network.links_between(@groups))

pub fn Verdict.of(game: Game) -> Verdict {
  claim never panics
  claim terminates
  claim identical(result.game, game)

  judge(game, partition.no_forests)
}

// Plays the link for the side whose turn it is, and judges the new position.
pub fn Verdict.after(self, link: Link) -> Verdict {
  claim never panics
  claim terminates
  claim succeeds == (@game.winner() is none and @game.open().has(link))
  claim if succeeds {
    result.game.is_after(@game, link) and identical(result.game, @game.with_move(link))
  }

  var game = copy @game
  game.play(link)
  judge(game, @forests)
}

// One missing link can be made up for by moving first, since a secured link serves in both trees.
pub fn Verdict.favorite(self) -> Side {
  // The favorite is who wins when every line of play is tried, and who has won once it's over.
  claim result == @game.perfect_winner()
  claim if @game.winner() is some(winner) { result == winner }

  proof { @decides_the_game() }
  if @shortfall == 0 or (@shortfall == 1 and @game.turn == :securer) { :securer } else { :cutter }
}

// Returns the open links that run between the groups.
pub fn Verdict.bottleneck_links(self) -> Links {
  @game.network.links_between(@groups).intersection(@game.open())
}

// The harm that a verdict must never hide: if it finds no shortfall, then no one link's loss can
// split the map.
pub proof fn survives_any_cut(verdict: Verdict, lost: Link) {
  require verdict.shortfall == 0, not verdict.game.secured.has(lost)
  claim verdict.game.network.is_joined_by(verdict.game.standing().without(Links.only(lost)))

  // The tree that doesn't have the lost link still joins every village.
  game = verdict.game
  intact = verdict.forests[if verdict.forests[0].has(lost) { 1 } else { 0 }]
  game.network.more_links_still_join(
    intact.union(game.secured),
    game.standing().without(Links.only(lost)),
  )
}

// The harm that a bottleneck must never hide: however the groups were found, if they have too few
// links between them, then there are no two trees.
pub proof fn too_few_links_rule_out_trees(
  game: Game,
  groups: [Villages],
  shortfall: Size,
  trees: ForestPair,
) {
  require is_bottleneck(game, groups, shortfall), shortfall > 0
  claim not are_two_trees(game, trees)

  if not are_two_trees(game, trees) { return }
  groups_have_deficit(game, groups, shortfall)
  evidence.gaps_cover_deficit(game, trees[0], trees[1], links_inside(game, groups))
  game.network.joined_is_one_piece(trees[0].union(game.secured))
  game.network.joined_is_one_piece(trees[1].union(game.secured))
}

// With one link missing, the larger forest is a whole tree, and the other is in two halves.
pub proof fn Verdict.larger_forest_is_whole(self, side: Int) {
  require @shortfall == 1, 0 <= side <= 1

  spec forest = @forests[side]
  claim if forest.size() > @forests[1 - side].size() {
    is_tree(@game, forest)
  } else {
    @game.network.pieces(forest.union(@game.secured)).size == 2
  }

  @game.network.joined_is_one_piece(forest.union(@game.secured))
}

proof fn Verdict.decides_the_game(self) {
  claim (@game.perfect_winner() == :securer) == (@shortfall <= Int(@game.turn == :securer))
  claim if @game.winner() is some(winner) { @game.perfect_winner() == winner }

  if @shortfall <= Int(@game.turn == :securer) {
    evidence.trees_win(@game, @forests[0], @forests[1])
  } else {
    groups_have_deficit(@game, @groups, @shortfall)
    evidence.bottleneck_wins(@game, links_inside(@game, @groups))
  }
}

pub spec fn links_inside(game: Game, groups: [Villages]) -> Links {
  game.network.all_links().without(game.network.links_between(groups))
}

pub proof fn groups_have_deficit(game: Game, groups: [Villages], shortfall: Size) {
  require is_bottleneck(game, groups, shortfall)

  spec inside = links_inside(game, groups)
  claim game.secured.is_within(inside) and deficit(game, inside) >= shortfall

  game.network.a_piece_for_each_group(groups, inside)
  game.open()
    .without(inside)
    .size_is_at_most(game.network.links_between(groups).intersection(game.open()))
}

fn judge(game: Game, earlier: ForestPair) -> Verdict {
  claim never panics
  claim terminates
  claim identical(result.game, game)

  forests = partition.largest_forests(game, earlier)
  groups = partition.strong_groups(game, forests)
  tree_size = game.network.pieces(game.secured).size - 1
  shortfall = 2 * tree_size - forests[0].size() - forests[1].size()
  proof {
    game.network.joined_is_one_piece(forests[0].union(game.secured))
    game.network.joined_is_one_piece(forests[1].union(game.secured))
  }

  Verdict { game, shortfall, forests, groups }
}

// The functions below say what counts as evidence. Only claims and tests call them.

// The trees share no link, use only open ones, and each joins every village with the help of the
// secured links. Each has just the links that this takes, so it has no cycle.
fn are_two_trees(game: Game, trees: ForestPair) -> Bool {
  trees[0].intersection(trees[1]).is_empty() and is_tree(game, trees[0]) and is_tree(game, trees[1])
}

fn is_tree(game: Game, tree: Links) -> Bool {
  tree.without(game.open()).is_empty()
    and game.network.joins_all(tree.union(game.secured))
    and tree.size() == game.network.pieces(game.secured).size - 1
}

// Each village is in just one group, no secured link runs between groups, and the open links that
// do are `shortfall` fewer than two trees would need.
pub fn is_bottleneck(game: Game, groups: [Villages], shortfall: Size) -> Bool {
  claim never panics

  between = game.network.links_between(groups)
  is_each_in_one(game.network, groups)
    and between.intersection(game.secured).is_empty()
    and between.intersection(game.open()).size() == 2 * (groups.size - 1) - shortfall
}

fn is_each_in_one(network: Network, groups: [Villages]) -> Bool {
  claim result == network.is_grouping(groups)

  for village in 0..network.village_count {
    proof if network.is_grouping(groups) { network.has_a_group(groups, village) }
    if groups.count(group => group.has(village)) != 1 { return false }
  }

  for group in groups {
    if not any village in 0..network.village_count { group.has(village) } { return false }
    if any village in network.village_count..max_villages { group.has(village) } { return false }
  }

  true
}
