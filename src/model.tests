// Maps for the tests, and slow, plain versions of the rules, written from SPEC.md. The plain
// versions work on lists of pairs, and call none of the program's logic.
import random
import ./masks { Links }
import ./network { Ends, Network }

pub type Pair = (Int, Int)

// A map with no names, which has a pair of villages for each link.
pub data Graph { villages: Int, pairs: List<Pair> }

// Picks two different villages.
fn random_pair(edit rng: random.Rng, villages: Int) -> Pair {
  from = rng.below(villages)
  (from, (from + 1 + rng.below(villages - 1)) % villages)
}

// Makes a map with 2 to `most_villages` villages and at most `most_links` links.
pub fn random_graph(seed: u64, most_villages: Int, most_links: Int) -> Graph {
  var rng = random.new(seed)
  villages = 2 + rng.below(most_villages - 1)

  // About two links for each village is where the winner is in doubt.
  link_count = min(villages + rng.below(2 * villages) - 2, most_links)
  pairs = List.filled_by(link_count, _ => random_pair(edit rng, villages))
  Graph { villages, pairs }
}

pub fn Graph.with_pairs(self, extra: [Pair]) -> Graph { Graph { ..self, pairs: @pairs + extra } }

pub fn Graph.network(self) -> Network {
  var network = Network.new(@villages)
  for (from, to) in @pairs { network.add_link(Ends { from, to }) }
  network
}

pub fn Graph.pairs_of(self, links: Links) -> List<Pair> { links.map(link => @pairs[link]) }

// Labels each village with the lowest one that the pairs join it to.
pub fn labels(villages: Int, pairs: [Pair]) -> List<Int> {
  var labels = List.filled_by(villages, village => village)
  for (from, to) in pairs {
    (low, high) = (min(labels[from], labels[to]), max(labels[from], labels[to]))
    if low == high { continue }
    for edit label in labels {
      if label == high { label = low }
    }
  }

  labels
}

pub fn is_connected(villages: Int, pairs: [Pair]) -> Bool {
  labels(villages, pairs).all(label => label == 0)
}

pub fn Graph.piece_count(self) -> Int { Set.of(labels(@villages, @pairs)).size }

// Returns the place of the spare for the last link in `cut`. The lists hold places in the pairs.
pub fn Graph.spare(self, secured: [Int], cut: [Int]) -> Int? {
  (from, to) = @pairs[try cut.last()]
  joined = labels(@villages, secured.map(link => @pairs[link]))
  if joined[from] == joined[to] { return none }
  for link, pair in @pairs {
    is_open = not secured.has(link) and not cut.has(link)
    if is_open and (pair == (from, to) or pair == (to, from)) { return link }
  }

  none
}

// Tries every way to group the villages, and returns the most by which the links between groups
// fall short of two for each group but one. By the theorem of Tutte and Nash-Williams, that's how
// many links two spanning trees lack.
pub fn Graph.shortfall(self) -> Int { worst_grouping(self, []) }

fn worst_grouping(graph: Graph, group_of: List<Int>) -> Int {
  group_count = (group_of.max() else -1) + 1
  if group_of.size == graph.villages {
    return 2 * (group_count - 1) - graph.pairs.count(((from, to)) => group_of[from] != group_of[to])
  }

  var worst = 0
  for group in 0..=group_count {
    worst = max(worst, worst_grouping(graph, group_of + [group]))
  }

  worst
}

pub fn has_cycle(villages: Int, pairs: [Pair]) -> Bool {
  Set.of(labels(villages, pairs)).size > villages - pairs.size
}

// Makes a map of 64 villages from two spanning trees and some extra links, in a random order.
pub fn largest_graph(seed: u64, extra_links: Int = 130) -> Graph {
  var rng = random.new(seed), pairs = List<Pair>()
  for _ in 0..2 {
    var order = List.filled_by(64, village => village)
    rng.shuffle(edit order)
    for i in 1..64 { pairs.push((order[rng.below(i)], order[i])) }
  }

  for _ in 0..extra_links { pairs.push(random_pair(edit rng, 64)) }
  rng.shuffle(edit pairs)
  Graph { villages: 64, pairs }
}

// Decides the game by trying every line of play. A position is two words, whose bits are the links
// that are secured and those that are cut.
pub type Solver { graph: Graph, known: Map<(u64, u64, Bool), Bool> }

pub fn Solver.new(graph: Graph) -> Solver { Solver { graph, known: Map() } }

pub fn Solver.securer_wins(edit self, secured: u64, cut: u64, securer_moves: Bool) -> Bool {
  if @known.get((secured, cut, securer_moves)) is some(wins) { return wins }
  wins = @search(secured, cut, securer_moves)
  @known[(secured, cut, securer_moves)] = wins
  wins
}

fn Solver.search(edit self, secured: u64, cut: u64, securer_moves: Bool) -> Bool {
  if @joins_all(secured) { return true }
  if not @joins_all(~cut) { return false }
  for link in 0..@graph.pairs.size {
    bit = u64(1) << link
    if (secured | cut) & bit != 0 { continue }
    if securer_moves and @securer_wins(secured | bit, cut, false) { return true }
    if not securer_moves and not @securer_wins(secured, cut | bit, true) { return false }
  }

  not securer_moves
}

fn Solver.joins_all(self, links: u64) -> Bool {
  var pairs = List<Pair>()
  for link, pair in @graph.pairs {
    if (links >> link) & 1 == 1 { pairs.push(pair) }
  }

  is_connected(@graph.villages, pairs)
}

// Makes each map of this many villages that has at most `most_parallel` links between any two.
pub fn every_graph(villages: Int, most_parallel: Int) -> List<Graph> {
  var graphs: List<Graph> = [Graph { villages, pairs: [] }]
  for to in 1..villages {
    for from in 0..to {
      graphs = graphs.flat_map(graph => List.filled_by(most_parallel + 1, copies => {
        Graph { villages, pairs: graph.pairs + List.filled(copies, (from, to)) }
      }))
    }
  }

  graphs
}

// A line of ROUTES.
pub data Quote { pair: Pair, cost: Int }

// The costs come from one range, which is often so narrow that many of them tie.
pub fn random_quotes(edit rng: random.Rng, villages: Int, count: Int) -> List<Quote> {
  cost_limit = [1, 3, 10, 1_000_000_000][rng.below(4)]
  List.filled_by(count, _ => {
    Quote { pair: random_pair(edit rng, villages), cost: rng.below(cost_limit) }
  })
}

// Some of the quotes, by their places in the list, and how the map does with them.
pub data Choice { places: List<Int>, pieces: Int, shortfall: Int, cost: Int }

// Returns every choice of the quotes, from the best to the worst.
pub fn Graph.ranked_choices(self, quotes: [Quote]) -> List<Choice> {
  var subsets: List<List<Int>> = [[]]
  for place in 0..quotes.size { subsets += subsets.map(subset => subset + [place]) }

  choices = subsets.map(places => {
    built = @with_pairs(places.map(place => quotes[place].pair))
    cost = places.sum(place => quotes[place].cost)
    Choice { places, pieces: built.piece_count(), shortfall: built.shortfall(), cost }
  })

  choices.sorted_by(
    choice => (choice.pieces, choice.shortfall, choice.cost, choice.places.size, choice.places)
  )
}
