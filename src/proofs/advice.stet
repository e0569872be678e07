// Why each suggested link makes up for one that's missing, and why nothing can do better.
//
// Each round judges a new map, which has only the forests' links and the new one. So most of this
// carries facts between two maps whose links have different numbers.
part of advice

spec fn are_several(groups: [Villages]) -> Bool {
  groups.size >= 2
    and (every group in groups { group.lowest() < max_villages })
    and every j in 0..groups.size {
      every i in 0..j {
        every village: Village { not (groups[i].has(village) and groups[j].has(village)) }
      }
    }
}

spec fn runs_between(ends: Ends, groups: [Villages]) -> Bool {
  (any group in groups { group.has(ends.from) })
    and any group in groups { group.has(ends.to) and not group.has(ends.from) }
}

// The links are those of the verdict's forests, and then the new one.
spec fn is_reduced(links: [Ends], verdict: Verdict, new: Ends) -> Bool {
  kept = kept_links(verdict)
  links.size == kept.size + 1
    and links[kept.size] == new
    and every i in 0..kept.size { verdict.game.network.ends.get(kept[i]) == links[i] }
}

// Each link is a copy of a different one of the source's, and `origins` says which.
spec fn are_taken_from(links: [Ends], source: [Ends], origins: [Int]) -> Bool {
  origins.size == links.size
    and (every i in 0..links.size { source.get(origins[i]) == links[i] })
    and every j in 0..links.size {
      every i in 0..j { origins[i] != origins[j] }
    }
}

spec fn next_origins(
  verdict: Verdict,
  new: Ends,
  reduced: [Ends],
  source: [Ends],
  origins: [Int],
) -> [Int] {
  opaque

  require is_reduced(reduced, verdict, new),
    are_taken_from(verdict.game.network.ends, source, origins)
  claim are_taken_from(reduced, source + [new], result)

  kept_links(verdict).map(link => origins.get(link) else 0) + [source.size]
}

proof fn kept_links_are_few(verdict: Verdict) {
  spec network = verdict.game.network
  claim kept_links(verdict).size
    == 2 * (network.piece_count(verdict.game.secured) - 1) - verdict.shortfall
  claim every link in kept_links(verdict) { link < network.ends.size }

  verdict.forests[0].union(verdict.forests[1]).size_adds_up(verdict.forests[0], verdict.forests[1])
}

// The links of the reduced map that were copied from this forest.
spec fn copies_of(verdict: Verdict, forest: Links) -> Links {
  kept = kept_links(verdict)
  Links.matching(link => kept.get(link) is some(original) and forest.has(original))
}

proof fn copied_forest_is_as_good(verdict: Verdict, new: Ends, game: Game, forest: Links) {
  require is_opening(verdict.game, game.network.village_count),
    is_reduced(game.network.ends, verdict, new),
    forest.is_within(verdict.forests[0].union(verdict.forests[1]))
  claim gaps(game, copies_of(verdict, forest)) <= gaps(verdict.game, forest)

  copies = copies_of(verdict, forest).union(game.secured)
  game.network.spans_own_links(copies)
  prove every link, ends in verdict.game.network.ends {
    if forest.has(link) { game.network.connects(copies, ends.from, ends.to) }
  } by {
    if kept_links(verdict).find(link) is some(at) {
      prove copies.has(at) and game.network.spans(copies, at)
    }
  }

  game.network.copies_connect(copies, verdict.game.network, forest.union(verdict.game.secured))
}

// The links of the old map whose ends the inner links connect on the reduced one.
spec fn spanned_by(verdict: Verdict, game: Game, inner: Links) -> Links {
  Links.matching(
    link => verdict.game.network.ends.get(link) is some(ends)
      and game.network.connects(inner, ends.from, ends.to)
  )
}

// If a forest's copy holds the pieces of the inner links together, so does the forest.
proof fn original_holds_together(
  verdict: Verdict,
  new: Ends,
  game: Game,
  forest: Links,
  inner: Links,
) {
  spec strong = spanned_by(verdict, game, inner)
  spec holding = forest.intersection(strong).union(verdict.game.secured)
  spec copies = copies_of(verdict, forest).intersection(inner)

  require verdict.game.network.village_count == game.network.village_count,
    is_reduced(game.network.ends, verdict, new),
    game.network.piece_count(copies) <= game.network.piece_count(inner),
    game.network.connects(inner, new.from, new.to)

  claim verdict.game.network.spans_all(holding, strong)
  claim verdict.game.network.connects(holding, new.from, new.to)

  game.network.spans_own_links(inner)
  game.network.spanning_leaves_fewer_pieces(inner, copies)
  verdict.game.network.spans_own_links(holding)
  prove every link, ends in game.network.ends {
    if copies.has(link) { verdict.game.network.connects(holding, ends.from, ends.to) }
  } by {
    original = kept_links(verdict)[link]
    prove game.network.spans(inner, link)
    prove holding.has(original) and verdict.game.network.spans(holding, original)
  }

  verdict.game.network.copies_connect(holding, game.network, copies)
}

// Suppose that the new link didn't help. Then it would lie inside one of the new verdict's groups,
// which both of the old forests would hold together. But the old groups split no such set.
proof fn new_link_helps(verdict: Verdict, new: Ends, improved: Verdict) {
  spec game = improved.game

  require is_opening(verdict.game, game.network.village_count),
    is_opening(game, game.network.village_count),
    is_reduced(game.network.ends, verdict, new),
    runs_between(new, verdict.groups)

  claim improved.shortfall == verdict.shortfall - 1

  new_link_helps_by_at_most_one(verdict, new, improved)
  if improved.shortfall < verdict.shortfall { return }

  inner = links_inside(game, improved.groups)
  groups_have_deficit(game, improved.groups, improved.shortfall)
  copied_forest_is_as_good(verdict, new, game, verdict.forests[0])
  copied_forest_is_as_good(verdict, new, game, verdict.forests[1])
  first = copies_of(verdict, verdict.forests[0])
  second = copies_of(verdict, verdict.forests[1])
  evidence.tight_bottleneck_is_held(game, first, second, inner)
  game.network.spans_own_links(inner)
  prove inner.has(kept_links(verdict).size) and game.network.spans(inner, kept_links(verdict).size)

  original_holds_together(verdict, new, game, verdict.forests[0], inner)
  original_holds_together(verdict, new, game, verdict.forests[1], inner)
  strong = spanned_by(verdict, game, inner)
  prove partition.are_full_among(verdict.game, verdict.forests, strong)
  holding = verdict.forests[0].intersection(strong).union(verdict.game.secured)
  prove holding.is_apart_from(verdict.game.network.links_between(verdict.groups))
  prove every group in verdict.groups { group.has(new.from) == group.has(new.to) } by {
    verdict.game.network.stays_inside(holding, group)
  }
}

proof fn new_link_helps_by_at_most_one(verdict: Verdict, new: Ends, improved: Verdict) {
  spec game = improved.game

  require is_opening(verdict.game, game.network.village_count),
    is_opening(game, game.network.village_count),
    is_reduced(game.network.ends, verdict, new)

  claim improved.shortfall >= verdict.shortfall - 1

  kept_links_are_few(verdict)
  kept_links_are_few(improved)
  game.network.no_links_leave_every_piece(game.secured)
  Links.size_of_below(game.network.ends.size)
  improved.forests[0].union(improved.forests[1])
    .size_is_at_most(Links.below(game.network.ends.size))
}

// The links of the whole map that a forest of the reduced one was copied from.
spec fn originals_of(forest: Links, origins: [Int]) -> Links {
  Links.matching(link => any i in 0..min(origins.size, max_links) {
    origins[i] == link and forest.has(i)
  })
}

proof fn original_forest_is_as_good(reduced: Game, game: Game, origins: [Int], forest: Links) {
  require is_opening(reduced, game.network.village_count),
    are_taken_from(reduced.network.ends, game.network.ends, origins)
  claim gaps(game, originals_of(forest, origins)) <= gaps(reduced, forest)

  originals = originals_of(forest, origins).union(game.secured)
  prove every link, ends in reduced.network.ends {
    if forest.has(link) { game.network.connects(originals, ends.from, ends.to) }
  } by {
    prove originals.has(origins[link]) and game.network.spans(originals, origins[link])
  }

  game.network.copies_connect(originals, reduced.network, forest.union(reduced.secured))
}

proof fn enough_links_win(verdict: Verdict, links: [Ends], origins: [Int]) {
  spec village_count = verdict.game.network.village_count

  require verdict.shortfall == 0,
    is_opening(verdict.game, village_count),
    are_taken_from(verdict.game.network.ends, links, origins)

  claim every game: Game {
    if is_opening(game, village_count) and game.network.ends == links {
      game.perfect_winner() == :securer
    }
  } by {
    original_forest_is_as_good(verdict.game, game, origins, verdict.forests[0])
    original_forest_is_as_good(verdict.game, game, origins, verdict.forests[1])
    evidence.trees_win(
      game,
      originals_of(verdict.forests[0], origins),
      originals_of(verdict.forests[1], origins),
    )
  }
}

// The same groups are still a bottleneck, even if every added link runs between them.
proof fn fewer_links_lose(verdict: Verdict) {
  spec network = verdict.game.network

  require is_opening(verdict.game, network.village_count)

  claim every game: Game {
    if is_opening(game, network.village_count)
        and network.ends.is_prefix_of(game.network.ends)
        and game.network.ends.size < network.ends.size + verdict.shortfall {
      game.perfect_winner() == :cutter
    }
  } by {
    was = network.links_between(verdict.groups).intersection(verdict.game.open())
    now = game.network.links_between(verdict.groups).intersection(game.open())
    added = Links.below(game.network.ends.size).without(Links.below(network.ends.size))
    Links.size_of_below(network.ends.size)
    Links.below(game.network.ends.size).size_adds_up(Links.below(network.ends.size), added)
    was.union(added).size_adds_up(was, added)
    now.size_is_at_most(was.union(added))
    groups_have_deficit(game, verdict.groups, 2 * (verdict.groups.size - 1) - now.size())
    evidence.bottleneck_wins(game, links_inside(game, verdict.groups))
  }
}
