// Chooses a move for either side.
part proofs/opponent

import ./evidence { gaps }
import ./game { Side }
import ./masks { Link, Links, Villages }
import ./verdict { Verdict, groups_have_deficit, links_inside }

pub table Aim | reason: Str {
  mend_tree   | "One tree is in two halves, and this link of the other tree joins them."
  press_on    | "Both trees are whole, so there's time to make a weak spot safe."
  squeeze     | "It's one of the few links in the bottleneck."
  hold_out    | "A perfect cutter wins from here, but this eases the bottleneck."
  break_tree  | "A perfect securer wins from here, but this tests a weak spot."
  take_over   | "It's the spare for the link that was just cut."
}

// A move, and the verdict on the position after it.
pub data Move { link: Link, aim: Aim, outcome: Verdict }

table aim_of(turn: Side, shortfall: Size) -> Aim {
  :securer | 0 => :press_on
  :securer | 1 => :mend_tree
  :securer | _ => :hold_out
  :cutter  | 0 => :break_tree
  :cutter  | _ => :squeeze
}

// Secures the spare for the link that was just cut, or else makes the usual move. The spare is
// passed over if it would lose a won game, as it does when the cutter has overlooked a bottleneck.
pub fn best_move(verdict: Verdict) -> Move {
  proved require verdict.game.winner() is none
  claim never panics
  claim terminates
  claim verdict.game.open().has(result.link)
    and result.outcome.game.is_after(verdict.game, result.link)
    and identical(result.outcome.game, verdict.game.with_move(result.link))

  // Whoever can win against every line of play still can after this move.
  claim result.outcome.game.perfect_winner() == verdict.game.perfect_winner()

  // The spare is taken whenever that doesn't change who wins, and any other move is the usual one.
  claim if verdict.game.spare() is some(spare)
      and verdict.game.with_move(spare).perfect_winner() == verdict.game.perfect_winner() {
    result.link == spare and result.aim == :take_over
  } else {
    identical(result, usual_move(verdict))
  }

  // No other link is ever called the spare, and a map that has no spares is played as usual.
  claim if result.aim == :take_over {
    verdict.game.turn == :securer and verdict.game.doubles_the_cut(result.link)
  }

  claim if not verdict.game.network.has_repeated_link() { identical(result, usual_move(verdict)) }

  if verdict.game.spare() is some(link) {
    outcome = verdict.after(link) catch _ { never }
    if outcome.favorite() == verdict.favorite() { return Move { link, aim: :take_over, outcome } }
  }

  usual_move(verdict)
}

// Chooses by the trees or the bottleneck alone, whichever link was just cut.
pub fn usual_move(verdict: Verdict) -> Move {
  proved require verdict.game.winner() is none
  claim never panics
  claim terminates
  claim verdict.game.open().has(result.link)
    and result.outcome.game.is_after(verdict.game, result.link)
    and identical(result.outcome.game, verdict.game.with_move(result.link))

  // Whoever can win against every line of play still can after this move.
  claim result.outcome.game.perfect_winner() == verdict.game.perfect_winner()

  claim result.aim != :take_over

  aim = aim_of(verdict.game.turn, verdict.shortfall)
  link = most_urgent(verdict, candidates(verdict, aim))
  outcome = verdict.after(link) catch _ { never }
  Move { link, aim, outcome }
}

// Returns links that all achieve the aim. There's always one while the game goes on.
fn candidates(verdict: Verdict, aim: Aim) -> Links {
  proved require verdict.game.winner() is none, aim == aim_of(verdict.game.turn, verdict.shortfall)
  claim never panics
  claim terminates
  claim are_good_moves(verdict, result)

  [first, second] = verdict.forests
  match aim {
    :press_on | :break_tree => {
      proof tree_links_are_good(verdict)
      first.union(second)
    }
    :squeeze | :hold_out => {
      proof bottleneck_links_are_good(verdict)
      verdict.bottleneck_links()
    }
    :mend_tree => {
      (whole, broken) = if first.size() > second.size() { (first, second) } else { (second, first) }
      proof mending_links_are_good(verdict, whole, broken)
      network = verdict.game.network
      halves = network.pieces(broken.union(verdict.game.secured))
      whole.intersection(network.links_between(halves))
    }
    :take_over => never
  }
}

// Both sides want the same link: one whose loss would end the game at once, or else one that leaves
// the group with the fewest links.
fn most_urgent(verdict: Verdict, candidates: Links) -> Link {
  proved require has_contested_link(verdict, candidates), candidates.is_within(verdict.game.open())
  claim never panics
  claim terminates
  claim candidates.has(result)

  network = verdict.game.network
  standing = verdict.game.standing()
  if verdict.shortfall > 0 {
    for link in candidates {
      decreases _rest.size()
      invariant _rest.is_within(candidates)

      if not network.joins_all(standing.without(Links.only(link))) { return link }
    }
  }

  groups = contested_groups(verdict)
  borders = groups.map(group => network.links_leaving(group).intersection(standing))
  prove any i in 0..groups.size { not borders[i].intersection(candidates).is_empty() } by {
    if candidates.intersection(network.links_between(groups)).lowest() is some(link) {
      if groups.find_where(group => network.leaves(link, group)) is some(at) {
        prove borders[at].intersection(candidates).has(link)
      }
    }
  }

  weakest = borders
      .filter(leaving => not leaving.intersection(candidates).is_empty())
      .min_by(leaving => leaving.size())
    else never
  weakest.intersection(candidates).lowest() else never
}

// With no bottleneck, what's left to fight over is each cluster that secured links have joined.
fn contested_groups(verdict: Verdict) -> List<Villages> {
  if verdict.shortfall > 0 { return verdict.groups }
  verdict.game.network.pieces(verdict.game.secured)
}
