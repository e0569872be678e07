// Chooses a move for either side.
import ./game { Side }
import ./masks { Link, Links, Villages }
import ./verdict { Verdict }

pub table Aim | reason: Str {
  mend_tree   | "One tree is in two halves, and this link of the other tree joins them."
  press_on    | "Both trees are whole, so there's time to make a weak spot safe."
  squeeze     | "It's one of the few links in the bottleneck."
  hold_out    | "A perfect cutter wins from here, but this eases the bottleneck."
  break_tree  | "A perfect securer wins from here, but this tests a weak spot."
}

// A move, and the verdict on the position after it.
pub data Move { link: Link, aim: Aim, outcome: Verdict }

table aim_of(turn: Side, shortfall: Size) -> Aim {
  :securer | 0 => :press_on
  :securer | 1 => :mend_tree
  :securer | _ => :hold_out
  :cutter  | 0 => :break_tree
  :cutter  | _ => :squeeze
}

pub fn best_move(verdict: Verdict) -> Move {
  require verdict.game.winner() is none

  claim verdict.game.open().has(result.link)
    and result.outcome.game.is_after(verdict.game, result.link)

  // A side that's winning is still winning after its move. This holds because it's checked below.
  claim if verdict.favorite() == verdict.game.turn {
    result.outcome.favorite() == verdict.game.turn
  }

  side = verdict.game.turn
  aim = aim_of(side, verdict.shortfall)
  link = most_urgent(verdict, candidates(verdict, aim))
  outcome = verdict.after(link) catch _ { panic("the chosen link isn't open") }
  if verdict.favorite() == side and outcome.favorite() != side {
    panic("the move loses a won game")
  }

  Move { link, aim, outcome }
}

// Returns links that all achieve the aim. There's always one while the game goes on.
fn candidates(verdict: Verdict, aim: Aim) -> Links {
  [first, second] = verdict.forests
  match aim {
    :press_on | :break_tree => first.union(second)
    :squeeze | :hold_out => verdict.bottleneck_links()
    :mend_tree => {
      (whole, broken) = if first.size() > second.size() { (first, second) } else { (second, first) }
      network = verdict.game.network
      halves = network.pieces(broken.union(verdict.game.secured))
      whole.intersection(network.links_between(halves))
    }
  }
}

// Both sides want the same link: one whose loss would end the game at once, or else one that leaves
// the group with the fewest links.
fn most_urgent(verdict: Verdict, candidates: Links) -> Link {
  network = verdict.game.network
  standing = verdict.game.standing()
  if verdict.shortfall > 0 {
    bridge =
      candidates.first_where(link => not network.joins_all(standing.without(Links.only(link))))
    if bridge is some(link) { return link }
  }

  weakest = contested_groups(verdict)
      .map(group => network.links_leaving(group).intersection(standing))
      .filter(leaving => not leaving.intersection(candidates).is_empty())
      .min_by(leaving => leaving.size())
    else panic("every candidate leaves some group")
  weakest.intersection(candidates).lowest() else panic("the filter kept only groups with one")
}

// With no bottleneck, what's left to fight over is each cluster that secured links have joined.
fn contested_groups(verdict: Verdict) -> List<Villages> {
  if verdict.shortfall > 0 { return verdict.groups }
  verdict.game.network.pieces(verdict.game.secured)
}
