import ./model { Pair, Plan, Solver }

fn advice_for(plan: Plan) -> List<Pair> {
  new_links(plan.network()).map(ends => (Int(ends.from), Int(ends.to)))
}

fn with_links(plan: Plan, extra: [Pair]) -> Plan { Plan { ..plan, pairs: plan.pairs + extra } }

fn securer_wins(plan: Plan, moves_first: Bool) -> Bool {
  var solver = Solver.new(plan)
  solver.securer_wins(0, 0, moves_first)
}

test "on every small map, the new links change the winner, and each is needed" {
  set_time_limit(120s)
  for plan in model.every_plan(3, 3) + model.every_plan(4, 2) {
    added = advice_for(plan)
    expect securer_wins(with_links(plan, added), moves_first: false)
    for i in 0..added.size {
      one_short = with_links(plan, added[..i] + added[i + 1..])
      expect not securer_wins(one_short, moves_first: false)
      expect securer_wins(one_short, moves_first: true)
    }
  }
}

test "it adds just as many links as the worst grouping lacks" (seed: u64) {
  plan = model.random_plan(seed, 7, 256)
  added = advice_for(plan)
  expect added.size == plan.shortfall()
  expect with_links(plan, added).shortfall() == 0
}

test "a new link helps exactly when it joins two of the groups" (seed: u64) {
  plan = model.random_plan(seed, 5, 256)
  groups = Verdict.of(Game.new(plan.network(), :cutter)).groups
  for to in 1..plan.villages {
    for from in 0..to {
      expect (with_links(plan, [(from, to)]).shortfall() < plan.shortfall())
        == groups.any(group => group.has(from) != group.has(to))
    }
  }
}

test "a ring is given its diagonals, and not second cables" {
  ring = Plan { villages: 4, pairs: [(0, 1), (1, 2), (2, 3), (3, 0)] }
  expect advice_for(ring) == [(0, 2), (1, 3)]
}

test "it copes with an empty map and a full one, at the largest size" {
  expect advice_for(Plan { villages: 64, pairs: [] }).size == 126
  expect advice_for(Plan { villages: 64, pairs: List.filled(256, (0, 1)) }).size == 124
}
