// Finds the fewest new links that make a map safe, even when the cutter moves first.
import ./game { Game }
import ./masks { Villages, max_villages }
import ./network { Ends, Network }
import ./verdict { Verdict }

// A new link makes up for at most one that's missing, and any link between two of the verdict's
// groups does make up for one. So taking such links one at a time needs the fewest.
pub fn new_links(network: Network) -> List<Ends> {
  var verdict = Verdict.of(Game.new(network, :cutter)), links = copy network.ends
  while verdict.shortfall > 0 {
    link = best_link(links, verdict.groups)
    improved = Verdict.of(Game.new(forests_with(verdict, link), :cutter))
    if improved.shortfall != verdict.shortfall - 1 { panic("the new link doesn't help") }
    links.push(link)
    verdict = improved
  }

  links.split_off(network.ends.size)
}

// Prefers a new route to doubling an old one, and then the villages that have the fewest links.
fn best_link(existing: [Ends], groups: [Villages]) -> Ends {
  var neighbors = [Villages.empty(); max_villages], link_counts = [0; max_villages]
  for ends in existing {
    for (near, far) in [(ends.from, ends.to), (ends.to, ends.from)] {
      neighbors[near].add(far)
      link_counts[near] += 1
    }
  }

  links_joining(groups).min_by(
    ends => (neighbors[ends.from].has(ends.to), link_counts[ends.from] + link_counts[ends.to])
  ) else panic("a bottleneck has at least two groups")
}

fn links_joining(groups: [Villages]) -> List<Ends> {
  var links = List<Ends>(), earlier = Villages.empty()
  for group in groups {
    for to in group {
      for from in copy earlier { links.push(Ends { from, to }) }
    }

    earlier = earlier.union(group)
  }

  links
}

// Links outside the forests do nothing for the verdict. Leaving them out keeps room for the new one
// even on a map that's full.
fn forests_with(verdict: Verdict, link: Ends) -> Network {
  old_network = verdict.game.network
  var network = Network.new(old_network.village_count)
  for kept in verdict.forests[0].union(verdict.forests[1]) {
    network.add_link(old_network.ends[kept])
  }

  network.add_link(link)
  network
}
