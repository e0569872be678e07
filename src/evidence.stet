// Why two trees win the game for the securer, and why a bottleneck wins it for the cutter.
//
// This is all proof, about any trees and any bottleneck, however they were found.
import ./game { Game }
import ./masks { Link, Links }

// Both sets have only open links, and they share none.
pub spec fn are_disjoint(game: Game, first: Links, second: Links) -> Bool {
  first.is_within(game.open()) and second.is_within(game.open()) and first.is_apart_from(second)
}

// How many more links these would need to join every village, with the help of the secured ones.
pub spec fn gaps(game: Game, links: Links) -> Int {
  game.network.piece_count(links.union(game.secured)) - 1
}

// Takes the pieces of the inner links as groups. Two trees need two links for each group but one,
// and this is by how many the other open links fall short of that.
pub spec fn deficit(game: Game, inner: Links) -> Int {
  2 * (game.network.piece_count(inner) - 1) - game.open().without(inner).size()
}

// Whatever a bottleneck lacks, any two trees lack too.
pub proof fn gaps_cover_deficit(game: Game, first: Links, second: Links, inner: Links) {
  require are_disjoint(game, first, second), game.secured.is_within(inner)
  claim gaps(game, first) + gaps(game, second) >= deficit(game, inner)

  game.network.spans_own_links(inner)
  game.network.links_needed(inner, first.without(inner), first.union(game.secured))
  game.network.links_needed(inner, second.without(inner), second.union(game.secured))
  used = first.union(second).without(inner)
  used.size_adds_up(first.without(inner), second.without(inner))
  used.size_is_at_most(game.open().without(inner))
}

// If the trees lack no more than the bottleneck does, they have all of its links, and each holds
// every group together.
pub proof fn tight_bottleneck_is_held(game: Game, first: Links, second: Links, inner: Links) {
  require are_disjoint(game, first, second),
    game.secured.is_empty(),
    gaps(game, first) + gaps(game, second) <= deficit(game, inner)
  claim game.open().is_within(inner.union(first).union(second))
  claim game.network.piece_count(first.intersection(inner)) <= game.network.piece_count(inner)
  claim game.network.piece_count(second.intersection(inner)) <= game.network.piece_count(inner)

  network = game.network
  network.more_links_connect(first.intersection(inner), inner)
  network.more_links_connect(second.intersection(inner), inner)
  network.spans_own_links(first.intersection(inner))
  network.spans_own_links(second.intersection(inner))
  network.links_needed(first.intersection(inner), first.without(inner), first.union(game.secured))
  network.links_needed(
    second.intersection(inner),
    second.without(inner),
    second.union(game.secured),
  )
  used = first.union(second).without(inner)
  unused = game.open().without(inner).without(used)
  used.size_adds_up(first.without(inner), second.without(inner))
  game.open().without(inner).size_adds_up(used, unused)
  unused.size_is_zero_when_empty()
}

// Cutting a link opens a gap only if it's one of these. Securing one closes a gap if it runs
// across it, and never opens one.
pub proof fn gaps_after_move(game: Game, links: Links, played: Link) {
  require game.open().has(played)

  spec after = gaps(game.with_move(played), links.minus(played))
  claim if game.turn == :cutter {
    after <= gaps(game, links) + Int(links.has(played))
  } else {
    after == gaps(game, links) - Int(not game.network.spans(links.union(game.secured), played))
  }

  was = links.union(game.secured)
  now = links.minus(played).union(game.with_move(played).secured)
  if game.turn == :securer {
    game.network.count_with_one_more(was, now, played)
  } else if links.has(played) {
    game.network.count_with_one_more(now, was, played)
  } else {
    game.network.more_links_connect(was, now)
  }
}

// Cutting a link of the bottleneck makes it one worse, and securing one makes up for at most one.
// No other move eases it.
pub proof fn deficit_after_move(game: Game, inner: Links, played: Link) {
  require game.open().has(played)

  spec next = game.with_move(played)
  claim if game.turn == :cutter {
    deficit(next, inner) >= deficit(game, inner) + Int(not inner.has(played))
  } else {
    deficit(next, inner.plus(played)) >= deficit(game, inner) - Int(not inner.has(played))
  }

  outer = game.open().without(inner)
  rest = next.open().without(if game.turn == :cutter { inner } else { inner.plus(played) })
  game.network.count_with_one_more(inner, inner.plus(played), played)
  if inner.has(played) {
    game.network.spans_own_links(inner)
    rest.size_is_at_most(outer)
  } else {
    outer.size_is_one_more(rest, played)
  }
}

// Of some links that join every village, one runs between the pieces that the broken ones leave.
pub proof fn a_link_joins_pieces(game: Game, joining: Links, broken: Links) {
  require game.network.is_joined_by(joining), game.network.piece_count(broken) > 1
  claim any link: Link { joining.has(link) and not game.network.spans(broken, link) }

  game.network.joined_is_one_piece(joining)
  if game.network.spans_all(broken, joining) {
    game.network.spanning_leaves_fewer_pieces(broken, joining)
  }
}

// A cut leaves at most one gap, and a link of the other tree closes it.
pub proof fn trees_win(game: Game, first: Links, second: Links) {
  require are_disjoint(game, first, second),
    gaps(game, first) + gaps(game, second) <= Int(game.turn == :securer)
  decreases game.open().size()
  claim game.perfect_winner() == :securer

  network = game.network
  (whole, other) = if gaps(game, first) == 0 { (first, second) } else { (second, first) }
  network.joined_is_one_piece(whole.union(game.secured))
  network.more_links_still_join(whole.union(game.secured), game.standing())
  if game.winner() is not none { return }

  prove every link: Link {
    if game.open().has(link)
        and (gaps(game, other) == 0 or not network.spans(other.union(game.secured), link)) {
      game.with_move(link).perfect_winner() == :securer
    }
  } by {
    gaps_after_move(game, whole, link)
    gaps_after_move(game, other, link)
    trees_win(game.with_move(link), whole.minus(link), other.minus(link))
  }

  network.joined_is_one_piece(game.secured)
  broken = if gaps(game, other) == 0 { game.secured } else { other.union(game.secured) }
  network.spans_own_links(broken)
  a_link_joins_pieces(game, game.standing(), broken)
}

// Cutting only links of the bottleneck keeps it short, until none is left.
pub proof fn bottleneck_wins(game: Game, inner: Links) {
  require game.secured.is_within(inner), deficit(game, inner) > Int(game.turn == :securer)
  decreases game.open().size()
  claim game.perfect_winner() == :cutter

  network = game.network
  network.more_links_connect(game.secured, inner)
  network.joined_is_one_piece(game.secured)
  if game.winner() is not none { return }

  prove every link: Link {
    if game.open().has(link) and (game.turn == :securer or not inner.has(link)) {
      game.with_move(link).perfect_winner() == :cutter
    }
  } by {
    deficit_after_move(game, inner, link)
    bottleneck_wins(
      game.with_move(link),
      if game.turn == :cutter { inner } else { inner.plus(link) },
    )
  }

  network.spans_own_links(inner)
  a_link_joins_pieces(game, game.standing(), inner)
}
