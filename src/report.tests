import random
import ./model { Pair, Plan }
import ./printed { Position, enter, map_text, unwrapped }

// Returns whether the securer wins when the cutter moves first, and when the securer does.
fn checked_winners(plan: Plan) -> (Bool, Bool) {
  text = check(enter(map_text(plan)))
  expect text.starts_with("{plan.villages} villages, {plan.pairs.size} link")

  position = Position { plan }
  wins = [false, true].map(moves_first => position.evidence_favors_securer(text, moves_first))
  winners = wins.map(is_securer => if is_securer { "securer" } else { "cutter" })
  expect text.contains(
    "If the cutter moves first, the {winners[0]} wins.\n"
      + "If the securer moves first, the {winners[1]} wins.\n"
  )
  (wins[0], wins[1])
}

test "on any map, the printed evidence bears out the printed winners" (seed: u64) {
  for most_villages in [4, 12, 64] {
    _ = checked_winners(model.random_plan(seed, most_villages, max_links))
  }
}

test "it does on the smallest maps" {
  for plan in model.every_plan(2, 3) + model.every_plan(3, 3) { _ = checked_winners(plan) }
}

test "it does on the largest maps, with two trees or one link short of them" {
  seed = u64(each(0..3))
  expect checked_winners(model.largest_plan(seed)) == (true, true)

  var tight = model.largest_plan(seed, extra_links: 0)
  expect checked_winners(tight) == (true, true)
  _ = tight.pairs.pop()
  expect checked_winners(tight) == (false, true)
}

fn suggested_pairs(text: Str) -> List<Pair> {
  pairs = printed.paragraphs(text)[1].lines().map(line => {
    (from, to) = line.cut('-')
    (printed.village(from), printed.village(to else panic("not a link: {line}")))
  })

  expect text.starts_with("With {pairs.size} new link")
  pairs
}

fn with_pairs(plan: Plan, extra: [Pair]) -> Plan { Plan { ..plan, pairs: plan.pairs + extra } }

test "all that suggest prints comes true when it's added to the map" (seed: u64) {
  plan = model.random_plan(seed, 16, max_links)
  text = suggest(enter(map_text(plan)))
  expect text.contains("no new link is needed") == checked_winners(plan).0
  if text.contains("no new link is needed") { return }

  added = suggested_pairs(text)
  expect checked_winners(with_pairs(plan, added)) == (true, true)
  expect not text.contains("to make room")

  // The printed groups show that no fewer would do.
  group_of = Position { plan }.groups_in(text)
  crossing = plan.pairs.count(((from, to)) => group_of[from] != group_of[to])
  expect added.size == 2 * (Set.of(group_of).size - 1) - crossing

  var rng = random.new(seed), all_but_one = copy added
  _ = all_but_one.remove(rng.below(added.size))
  expect checked_winners(with_pairs(plan, all_but_one)) == (false, true)
  expect added.size == 1 or unwrapped(text).contains("With any {added.size - 1} of them")

  // Any other link between two of the groups is as good a start.
  from = rng.below(plan.villages)
  others = List.filled_by(plan.villages, to => to).filter(to => group_of[to] != group_of[from])
  started = enter(map_text(with_pairs(plan, [(from, others[rng.below(others.size)])])))
  expect advice.new_links(started.network).size == added.size - 1
}

test "on a full map, any of the links that aren't needed can make room" (seed: u64) {
  // The links that are piled onto two villages fill the map, but hardly help it.
  var rng = random.new(seed), plan = model.random_plan(seed, 16, max_links)
  plan.villages += 1
  plan.pairs.grow_to(max_links - rng.below(2), (0, 1))
  rng.shuffle(edit plan.pairs)

  text = suggest(enter(map_text(plan)))
  added = suggested_pairs(text)
  excess = plan.pairs.size + added.size - max_links
  expect text.contains("drop any {excess} of these")

  var unneeded = Position { plan }.links_under("Links that aren't needed", text)
  rng.shuffle(edit unneeded)
  for link in unneeded[..excess].sorted().reversed() { _ = plan.pairs.remove(link - 1) }
  expect checked_winners(with_pairs(plan, added)) == (true, true)
}
