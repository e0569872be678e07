// Why the opponent always has a candidate move, and why each of them keeps a won game.
part of opponent

spec fn has_contested_link(verdict: Verdict, links: Links) -> Bool {
  not links.is_apart_from(verdict.game.network.links_between(contested_groups(verdict)))
}

spec fn are_good_moves(verdict: Verdict, links: Links) -> Bool {
  game = verdict.game
  links.is_within(game.open()) and has_contested_link(verdict, links) and every link: Link {
    if links.has(link) and verdict.favorite() == game.turn {
      game.with_move(link).perfect_winner() == game.turn
    }
  }
}

// With two whole trees, securing any link leaves two whole trees.
proof fn tree_links_are_good(verdict: Verdict) {
  require verdict.game.winner() is none, verdict.shortfall == 0
  claim are_good_moves(verdict, verdict.forests[0].union(verdict.forests[1]))

  game = verdict.game
  first = verdict.forests[0]
  second = verdict.forests[1]
  game.network.joined_is_one_piece(game.secured)
  game.network.spans_own_links(game.secured)
  game.network.between_pieces(game.secured)
  evidence.a_link_joins_pieces(game, first.union(game.secured), game.secured)
  prove every link: Link {
    if game.open().has(link) and game.turn == :securer {
      game.with_move(link).perfect_winner() == :securer
    }
  } by {
    evidence.gaps_after_move(game, first, link)
    evidence.gaps_after_move(game, second, link)
    evidence.trees_win(game.with_move(link), first.minus(link), second.minus(link))
  }
}

// Cutting a link between the groups leaves them at least two short.
proof fn bottleneck_links_are_good(verdict: Verdict) {
  require verdict.game.winner() is none, verdict.shortfall > Int(verdict.game.turn == :securer)
  claim are_good_moves(verdict, verdict.bottleneck_links())

  game = verdict.game
  inside = links_inside(game, verdict.groups)
  groups_have_deficit(game, verdict.groups, verdict.shortfall)
  game.network.spans_own_links(inside)
  evidence.a_link_joins_pieces(game, game.standing(), inside)
  prove every link: Link {
    if verdict.bottleneck_links().has(link) and game.turn == :cutter {
      game.with_move(link).perfect_winner() == :cutter
    }
  } by {
    evidence.deficit_after_move(game, inside, link)
    evidence.bottleneck_wins(game.with_move(link), inside)
  }
}

// A link of the whole tree that joins the other's halves makes both whole. That ends the
// bottleneck, so the link must have been in it.
proof fn mending_links_are_good(verdict: Verdict, whole: Links, broken: Links) {
  spec game = verdict.game
  spec halves = game.network.pieces(broken.union(game.secured))
  spec mending = whole.intersection(game.network.links_between(halves))

  require verdict.shortfall == 1,
    game.turn == :securer,
    evidence.are_disjoint(game, whole, broken),
    gaps(game, whole) == 0,
    gaps(game, broken) == 1

  claim are_good_moves(verdict, mending)

  inside = links_inside(game, verdict.groups)
  groups_have_deficit(game, verdict.groups, 1)
  game.network.joined_is_one_piece(whole.union(game.secured))
  game.network.spans_own_links(broken.union(game.secured))
  game.network.between_pieces(broken.union(game.secured))
  evidence.a_link_joins_pieces(game, whole.union(game.secured), broken.union(game.secured))
  prove every link: Link {
    if mending.has(link) {
      game.with_move(link).perfect_winner() == :securer and not inside.has(link)
    }
  } by {
    next = game.with_move(link)
    evidence.gaps_after_move(game, whole, link)
    evidence.gaps_after_move(game, broken, link)
    evidence.trees_win(next, whole.minus(link), broken.minus(link))
    evidence.deficit_after_move(game, inside, link)
    evidence.gaps_cover_deficit(next, whole.minus(link), broken.minus(link), inside.plus(link))
  }
}
