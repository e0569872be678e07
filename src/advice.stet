// Finds the fewest new links that make a map safe, even when the cutter moves first.
part proofs/advice

import ./evidence { gaps }
import ./game { Game }
import ./masks { Link, Links, Village, Villages, max_links, max_villages }
import ./network { Ends, Network }
import ./partition
import ./verdict { Verdict, groups_have_deficit, links_inside }

// No move has been made, and the cutter goes first.
pub spec fn is_opening(game: Game, village_count: Int) -> Bool {
  game.network.village_count == village_count
    and game.secured.is_empty()
    and game.cut.is_empty()
    and game.turn == :cutter
}

// A new link makes up for at most one that's missing, and any link between two of the verdict's
// groups does make up for one. So taking such links one at a time needs the fewest.
pub fn new_links(network: Network) -> List<Ends> {
  claim never panics
  claim terminates
  claim every ends in result {
    ends.from < network.village_count and ends.to < network.village_count
  }

  claim result.size == Verdict.of(Game.new(network, :cutter)).shortfall

  // With these links added, the securer wins. With any fewer, wherever they went, the cutter does.
  claim every game: Game {
    if is_opening(game, network.village_count) and game.network.ends == network.ends + result {
      game.perfect_winner() == :securer
    }
  }

  claim every game: Game {
    if is_opening(game, network.village_count)
        and network.ends.is_prefix_of(game.network.ends)
        and game.network.ends.size < network.ends.size + result.size {
      game.perfect_winner() == :cutter
    }
  }

  var verdict = Verdict.of(Game.new(network, :cutter)), links = copy network.ends
  spec first = verdict
  spec var origins = range_list(0, links.size)
  while verdict.shortfall > 0 {
    decreases verdict.shortfall
    invariant is_opening(verdict.game, network.village_count)
    invariant network.ends.is_prefix_of(links)
      and links.size + verdict.shortfall == network.ends.size + first.shortfall

    // The map that's judged is a part of the whole one, so its two trees will serve for that too.
    invariant are_taken_from(verdict.game.network.ends, links, origins)

    proof verdict.game.network.groups_are_apart(verdict.groups)
    link = best_link(links, verdict.groups)
    improved = Verdict.of(Game.new(forests_with(verdict, link), :cutter))
    proof new_link_helps(verdict, link, improved)
    spec origins = next_origins(verdict, link, improved.game.network.ends, links, origins)
    links.push(link)
    verdict = improved
  }

  proof {
    enough_links_win(verdict, links, origins)
    fewer_links_lose(first)
  }

  links.split_off(network.ends.size)
}

// Prefers a new route to doubling an old one, and then the villages that have the fewest links.
fn best_link(existing: [Ends], groups: [Villages]) -> Ends {
  proved require are_several(groups)
  claim never panics
  claim terminates
  claim runs_between(result, groups)

  var neighbors = [Villages.empty(); max_villages], link_counts = [0; max_villages]
  for ends in existing {
    for (near, far) in [(ends.from, ends.to), (ends.to, ends.from)] {
      neighbors[near].add(far)
      link_counts[near] += 1
    }
  }

  possible_links_between(groups).min_by(
    ends => (neighbors[ends.from].has(ends.to), link_counts[ends.from] + link_counts[ends.to])
  ) else never
}

fn possible_links_between(groups: [Villages]) -> List<Ends> {
  proved require are_several(groups)
  claim never panics
  claim terminates
  claim not result.is_empty() and every ends in result { runs_between(ends, groups) }

  var links = List<Ends>(), earlier = Villages.empty()
  for done, group in groups {
    invariant every village: Village {
      earlier.has(village) == any i in 0..done { groups[i].has(village) }
    }

    for to in group {
      decreases _rest.present_bits()
      invariant every village: Village { group.has(village) or not _rest.has(village) }
      invariant done < 1 or not links.is_empty() or _rest.has(group.lowest())

      for from in copy earlier {
        decreases _rest.present_bits()
        invariant every village: Village { earlier.has(village) or not _rest.has(village) }
        invariant done < 1 or not links.is_empty() or _rest.has(groups[0].lowest())

        links.push(Ends { from, to })
      }
    }

    earlier = earlier.union(group)
  }

  links
}

// Links outside the forests do nothing for the verdict. Leaving them out keeps room for the new one
// even on a map that's full.
fn forests_with(verdict: Verdict, link: Ends) -> Network {
  proved require runs_between(link, verdict.groups)
  claim never panics
  claim terminates
  claim result.village_count == verdict.game.network.village_count
  claim is_reduced(result.ends, verdict, link)

  proof kept_links_are_few(verdict)
  old_network = verdict.game.network
  var network = Network.new(old_network.village_count)
  kept = kept_links(verdict)
  for done, old_link in kept {
    invariant network.ends.size == done and network.village_count == old_network.village_count

    network.add_link(old_network.ends[old_link])
  }

  network.add_link(link)
  network
}

fn kept_links(verdict: Verdict) -> List<Link> {
  verdict.forests[0].union(verdict.forests[1]).list()
}
