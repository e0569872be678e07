import random
import ./model { Choice, Graph, Quote }
import ./network { Ends }
import ./survey { Cost }

fn proposal_for(graph: Graph, quotes: [Quote], budget: Size?) -> Proposal {
  routes = List.filled_by(quotes.size, number => {
    (from, to) = quotes[number].pair
    Route { number, ends: Ends { from, to }, cost: Cost(quotes[number].cost) }
  })

  propose(graph.network(), routes, budget)
}

fn places_in(proposal: Proposal) -> List<Int> { proposal.routes.map(route => Int(route.number)) }

fn plain_outlook(choices: [Choice], chosen: Choice) -> Outlook {
  if choices.any(choice => choice.places.is_empty() and choice.shortfall == 0) {
    return :already_safe
  }

  if chosen.shortfall == 0 { return :made_safe }

  safe_costs = choices.filter(choice => choice.shortfall == 0).map(choice => choice.cost)
  if safe_costs.min() is some(least) { return :needs_budget(least) }
  :out_of_reach((choices.max_by(choice => choice.places.size) else never).shortfall)
}

test "at every budget that matters, it takes the best of all the choices" (seed: u64) {
  var rng = random.new(seed), graph = model.random_graph(seed, 5, 256)
  graph.pairs.truncate(rng.below(graph.pairs.size + 1))
  quotes = model.random_quotes(edit rng, graph.villages, rng.below(9))
  choices = graph.ranked_choices(quotes)

  var budgets: List<Size?> = [none]
  for cost in Set.of(choices.map(choice => choice.cost)) {
    budgets.append([cost, max(cost - 1, 0)])
  }

  for budget in budgets {
    best = choices.first_where(choice => choice.cost <= (budget else choice.cost)) else never
    proposal = proposal_for(graph, quotes, budget)
    expect places_in(proposal) == best.places
    expect proposal.outlook == plain_outlook(choices, best)
  }
}

fn quote(from: Int, to: Int, cost: Int) -> Quote { Quote { pair: (from, to), cost } }

test "a cut-off village comes before any reinforcements, and the change goes on those" {
  graph = Graph { villages: 4, pairs: [(0, 1), (1, 2)] }
  quotes = [quote(0, 2, 100), quote(0, 1, 200), quote(3, 2, 500)]
  expect places_in(proposal_for(graph, quotes, 499)) == [0, 1]
  expect places_in(proposal_for(graph, quotes, 599)) == [2]
  expect places_in(proposal_for(graph, quotes, 600)) == [0, 2]
}

test "a route that's free but no help is left out, and a tie goes to the earlier line" {
  graph = Graph { villages: 3, pairs: [(0, 1), (0, 1), (1, 2)] }
  expect places_in(proposal_for(graph, [quote(0, 1, 0), quote(2, 1, 0), quote(0, 2, 0)], 0)) == [1]
}

test "among the most routes, it finds two cheap trees that dearer ones hide" {
  seed = u64(each(0..3))
  var rng = random.new(seed)
  cheap =
    model.largest_graph(seed, extra_links: 0).pairs.map(pair => Quote { pair, cost: 999_999_998 })
  dear = model.random_quotes(edit rng, 64, max_routes - cheap.size)
    .map(other => Quote { ..other, cost: 999_999_999 })
  var quotes = cheap + dear
  rng.shuffle(edit quotes)

  empty = Graph { villages: 64, pairs: [] }
  least = 126 * 999_999_998
  proposal = proposal_for(empty, quotes, none)
  expect proposal.outlook == :made_safe and cost_of(proposal.routes) == least
  expect proposal_for(empty, quotes, least - 1).outlook == :needs_budget(least)
}
