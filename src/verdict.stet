// Who wins from a position with the best play, and the evidence for it.
//
// The partitioning proposes the evidence, and this module checks it every time.
import ./evidence
import ./game { Game, Side }
import ./masks { Link, Links, Villages }
import ./network { Ends }
import ./partition { ForestPair }

// The shortfall is how many links the position lacks for two spanning trees. If it's 0, the forests
// are those trees. Otherwise the groups are a bottleneck, with that many links too few between
// them. A move changes it by at most 1, so it decides the game.
pub type Verdict {
  pub readonly game: Game,
  pub readonly shortfall: Size,
  pub readonly forests: ForestPair,
  pub readonly groups: List<Villages>,
}
  claim if @shortfall == 0 { are_two_trees(@game, @forests) }
  claim is_bottleneck(@game, @groups, @shortfall)

pub fn Verdict.of(game: Game) -> Verdict {
  claim identical(result.game, game)

  judge(game, partition.no_forests)
}

// Plays the link for the side whose turn it is, and judges the new position.
pub fn Verdict.after(self, link: Link) -> Verdict {
  claim if succeeds { @game.open().has(link) and result.game.is_after(@game, link) }

  var game = copy @game
  game.play(link)
  judge(game, @forests)
}

// One missing link can be made up for by moving first, since a secured link serves in both trees.
pub fn Verdict.favorite(self) -> Side {
  if @shortfall == 0 or (@shortfall == 1 and @game.turn == :securer) { :securer } else { :cutter }
}

// Returns the open links that run between the groups.
pub fn Verdict.bottleneck_links(self) -> Links {
  @game.network.links_between(@groups).intersection(@game.open())
}

// The harm that a verdict must never hide: if it finds no shortfall, then no one link's loss can
// split the map.
pub proof fn survives_any_cut(verdict: Verdict, lost: Link) {
  require verdict.shortfall == 0, not verdict.game.secured.has(lost)
  claim verdict.game.network.is_joined_by(verdict.game.standing().without(Links.only(lost)))

  // The tree that doesn't have the lost link still joins every village.
  game = verdict.game
  intact = verdict.forests[if verdict.forests[0].has(lost) { 1 } else { 0 }]
  game.network.more_links_still_join(
    intact.union(game.secured),
    game.standing().without(Links.only(lost)),
  )
}

fn judge(game: Game, earlier: ForestPair) -> Verdict {
  forests = partition.largest_forests(game, earlier)
  groups = partition.strong_groups(game, forests)
  tree_size = game.network.pieces(game.secured).size - 1
  shortfall = 2 * tree_size - forests[0].size() - forests[1].size()
  if shortfall == 0 and not are_two_trees(game, forests) { panic("the two trees are wrong") }
  if not is_bottleneck(game, groups, shortfall) { panic("the bottleneck is wrong") }
  Verdict { game, shortfall, forests, groups }
}

// The trees share no link, use only open ones, and each joins every village with the help of the
// secured links. Each has just the links that this takes, so it has no cycle.
fn are_two_trees(game: Game, trees: ForestPair) -> Bool {
  trees[0].intersection(trees[1]).is_empty() and is_tree(game, trees[0]) and is_tree(game, trees[1])
}

fn is_tree(game: Game, tree: Links) -> Bool {
  tree.without(game.open()).is_empty()
    and game.network.joins_all(tree.union(game.secured))
    and tree.size() == game.network.pieces(game.secured).size - 1
}

// Each village is in just one group, no secured link runs between groups, and the open links that
// do are `shortfall` fewer than two trees would need. This goes a link at a time, so that it shares
// no shortcut with the code that it checks.
fn is_bottleneck(game: Game, groups: [Villages], shortfall: Size) -> Bool {
  claim never panics

  network = game.network
  var between = 0
  for link, ends in network.ends {
    if game.cut.has(link) or are_together(groups, ends) { continue }
    if game.secured.has(link) { return false }
    between += 1
  }

  between == 2 * (groups.size - 1) - shortfall
    and every village in 0..network.village_count { groups.count(group => group.has(village)) == 1 }
    and groups.all(group => any village in 0..network.village_count { group.has(village) })
}

fn are_together(groups: [Villages], ends: Ends) -> Bool {
  groups.any(group => group.has(ends.from) and group.has(ends.to))
}
