// Maps for the tests, and slow, plain versions of the rules, written from SPEC.md. The plain
// versions work on lists of pairs, and call none of the program's logic.
import random
import ./masks { Links }
import ./network { Ends, Network }

pub type Pair = (Int, Int)
pub data Plan { villages: Int, pairs: List<Pair> }

// Makes a map with 2 to `most_villages` villages and at most `most_links` links.
pub fn random_plan(seed: u64, most_villages: Int, most_links: Int) -> Plan {
  var rng = random.new(seed)
  villages = 2 + rng.below(most_villages - 1)

  // About two links for each village is where the winner is in doubt.
  link_count = min(villages + rng.below(2 * villages) - 2, most_links)
  pairs = List.filled_by(link_count, _ => {
    from = rng.below(villages)
    (from, (from + 1 + rng.below(villages - 1)) % villages)
  })

  Plan { villages, pairs }
}

pub fn Plan.network(self) -> Network {
  var network = Network.new(@villages)
  for (from, to) in @pairs { network.add_link(Ends { from, to }) }
  network
}

pub fn Plan.pairs_of(self, links: Links) -> List<Pair> { links.map(link => @pairs[link]) }

// Labels each village with the lowest one that the pairs join it to.
pub fn labels(villages: Int, pairs: [Pair]) -> List<Int> {
  var labels = List.filled_by(villages, village => village)
  for (from, to) in pairs {
    (low, high) = (min(labels[from], labels[to]), max(labels[from], labels[to]))
    if low == high { continue }
    for edit label in labels {
      if label == high { label = low }
    }
  }

  labels
}

pub fn is_connected(villages: Int, pairs: [Pair]) -> Bool {
  labels(villages, pairs).all(label => label == 0)
}
