import random
import ./model { Graph }
import ./printed { Position, unwrapped }
import ./village_map { enter }

// Whoever moves first wins on this map.
const triangle = "Ash - Birch - Upper Mill - Ash"
const spare_reason = "It's the spare for the link that was just cut."

fn start(map: Str, player: Side, first: Side) -> (Session, Text) {
  Session.start(enter(map), player, first)
}

test "the securer can win, by number or by name" {
  var (session, opening) = start(triangle, :securer, :securer)
  expect opening.contains("you can win")
  expect session.answer(" 2 ").starts_with(
    "You secure link 2 (Birch - Upper Mill).\n\nThe computer cuts link 1 (Ash - Birch).\n"
  )
  expect session.answer("ash - UPPER MILL")
    .ends_with("The secured links join every village. You win!\n")
  expect session.prompt() is none
}

test "the cutter can win" {
  var (session, _) = start(triangle, :cutter, :cutter)
  expect session.prompt() == "\nWhich link will you cut? "
  expect session.answer("1").contains("The computer secures link 2")
  expect session.answer("3").ends_with("Ash is cut off. You win!\n")
}

test "the game can be over before the player has a turn" {
  (session, opening) = start(each("a - b", "a -\nb -"), :securer, :cutter)
  expect opening.contains("a is cut off. The computer wins.") and session.prompt() is none
}

table Refused    | typed: Str             | reply: Str {
  cut_link       | "5"                    | "That link has been cut"
  cut_by_name    | "Dale - Cedar"         | "That link has been cut"
  secured_link   | "2"                    | "That link is secured"
  zero           | "0"                    | "No link has that number."
  past_the_map   | "7"                    | "No link has that number."
  past_the_limit | "257"                  | "No link has that number."
  lowest_number  | "-9223372036854775808" | "No link has that number."
  unknown        | "Ash - Tor"            | "There's no village called \"Tor\"."
  unlinked       | "Ash - Dale"           | "No link joins those two villages."
  same_village   | "Ash - Ash"            | "No link joins those two villages."
  chain          | "Ash - Cedar - Dale"   | "Type a link's number"
  blank          | ""                     | "Type a link's number"
}

test "a move that can't be made is explained, and costs no turn" {
  var (session, _) = start("Ash - Birch - Cedar - Ash - Cedar - Dale - Birch", :securer, :securer)
  expect session.answer("2").contains("The computer cuts link 5 ")

  before = copy session
  refused = each(Refused.all)
  expect session.answer(refused.typed).starts_with(refused.reply)
  expect session == before
}

test "a move that's typed as Ash-Birch is told what's wrong with it" {
  var (session, _) = start(triangle, :cutter, :cutter)
  expect session.answer("Ash-Birch").contains("a space on each side")
}

test "any try at naming a link either plays it, or is told how to write it" {
  var (session, _) = start(triangle, :cutter, :cutter)
  between = each("", " ") + each("-", "–", "—", "−", "--", ",", "to", "") + each("", " ")
  reply = session.answer(each("Ash", "") + between + each("Birch", ""))
  expect reply.starts_with("You cut link 1 ") or reply.contains("a space on each side")
}

test "a move can have a tab in a name, and one with a comma just names no village" {
  var (session, _) = start(triangle, :cutter, :cutter)
  expect session.answer("Ash, Birch - Ash") == "There's no village called \"Ash, Birch\".\n"
  expect session.answer("Upper\tMill - Ash").starts_with("You cut link 3 ")
}

test "naming two villages takes one of their links that's still open" {
  var (session, opening) = start("a - b - a - b", :securer, :cutter)
  expect opening.contains("The computer cuts link 1 ")
  expect session.answer("a - b").starts_with("You secure link 2 ")
}

test "nothing that's typed can make it panic, or undo a move" (lines: List<Text>, player: Side) {
  var (session, _) = start("a - b - c - d - a - c - b - d", player, :cutter)
  for line in lines {
    before = copy session.verdict.game
    _ = session.answer(line)
    expect before.cut.without(session.verdict.game.cut).is_empty()
    expect before.secured.without(session.verdict.game.secured).is_empty()
  }
}

test "a player who follows the hints wins a won game" (seed: u64, player: Side, first: Side) {
  graph = model.random_graph(seed, 8, 256)
  lines = List.filled_by(graph.villages, village => "v{village} -")
    + graph.pairs.map(((from, to)) => "v{from} - v{to}")
  var (session, shown) = start(lines.join("\n"), player, first)
  while session.prompt() is not none {
    hint = session.answer("hint")
    shown = session.answer(hint.trim_prefix("Try link ").cut(' ').0)
  }

  securer_wins = graph.shortfall() <= (if first == :securer { 1 } else { 0 })
  has_won = shown.replace("\n", " ").contains("You win!")
  expect has_won == (securer_wins == (player == :securer))
  expect has_won or shown.contains("No play could have won that game.")
}

test "a player who throws away a win is told where" {
  var (session, _) = start("Ash - Birch - Ash - Cedar", :securer, :securer)
  expect session.answer("1").ends_with("""
    Cedar is cut off. The computer wins.

    You were winning until you secured link 1 (Ash - Birch). A winning move was link
    3 (Ash - Cedar). One tree is in two halves, and this link of the other tree
    joins them.

    """)
}

test "the lesson names the usual move, even where the hint was the spare" {
  map = "Ash - Birch - Cedar - Dale - Cedar - Dale - Cedar - Ash - Birch"
  var (session, _) = start(map, :securer, :cutter)
  expect session.answer("hint") == "Try link 8 (Ash - Birch). {spare_reason}\n"

  var shown = session.answer("3")
  for link in 1..=8 {
    if session.prompt() is not none { shown = session.answer("{link}") }
  }

  expect shown.ends_with("""
    You were winning until you secured link 3 (Cedar - Dale). A winning move was
    link 7 (Cedar - Ash). One tree is in two halves, and this link of the other tree
    joins them.

    """)
}

test "a request or a refused move doesn't make the hint forget the spare" {
  var (session, _) = start("Ash - Birch - Cedar - Ash - Birch - Cedar - Ash", :securer, :cutter)
  _ = session.answer(each("hint", "why", "map", "help", "1", "7", "Ash - Tor", ""))
  expect session.answer("hint") == "Try link 4 (Ash - Birch). {spare_reason}\n"
}

test "the computer passes over a spare that would lose it a won game" {
  // After the spare, link 2, the cutter would cut Cedar's only link.
  var (session, _) = start("Ash - Birch - Ash - Birch - Cedar", :cutter, :cutter)
  expect session.answer("1").contains("The computer secures link 4 (Birch - Cedar).\n\n")
  reply = session.answer("2")
  expect reply.contains("The computer secures link 3 (Ash - Birch).\n  {spare_reason}\n\n")
  expect reply.contains("The computer wins.")
}

// Whether the securer wins from here, by trying every line of play.
fn securer_wins(edit solver: model.Solver, position: Position, turn: Side) -> Bool {
  solver.securer_wins(word_of(position.secured), word_of(position.cut), turn == :securer)
}

fn word_of(numbers: [Int]) -> u64 { numbers.sum(number => u64(1) << (number - 1)) }

test "each spare is secured and named, unless that would lose a won game" (seed: u64, first: Side) {
  graph = model.random_graph(seed, 5, 10)
  var (session, opening) = start(printed.map_text(graph), :cutter, first)
  var rng = random.new(seed), solver = model.Solver.new(graph), position = Position { graph }
  _ = position.follow(opening)
  expect not opening.contains("spare")
  while session.prompt() is not none {
    open = position.open()
    cut = open[rng.below(open.size)]
    after_cut = Position { ..position, cut: position.cut + [cut] }
    shown = session.answer("{cut}")
    _ = position.follow(shown)
    spare = after_cut.spare() else {
      expect not shown.contains("spare")
      continue
    }

    after_spare = Position { ..after_cut, secured: after_cut.secured + [spare] }
    if securer_wins(edit solver, after_cut, :securer)
        and not securer_wins(edit solver, after_spare, :cutter) {
      expect not shown.contains("spare") and securer_wins(edit solver, position, :cutter)
    } else {
      name = "link {spare} ({printed.pair_text(graph.pairs[spare - 1])})"
      expect shown.contains("The computer secures {name}.\n  {spare_reason}\n\n")
    }
  }
}

test "why shows the trees as they now stand, without the secured link" {
  var (session, opening) = start("a - b - c - a - b - c", :cutter, :securer)
  expect opening.contains("The computer secures link 1 ")
  expect session.answer("why") == """
    With the best play, the computer wins.

    These two trees share no link, and each joins every village, with the secured
    links. When a link of one is cut, securing a link of the other mends it.

    Tree A
        2  b - c

    Tree B
        3  c - a

    In neither tree
        4  a - b
        5  b - c

    """
}

test "why shows the bottleneck that a cut has made" {
  var (session, _) = start("a - b - c - a", :securer, :cutter)
  expect session.answer("why") == """
    With the best play, the computer wins.

    Two trees would need 4 links between these 3 groups. They have 2, which is 2 too
    few. One move can make up for only one, so the cutter wins.

    Groups
      (a)
      (b)
      (c)

    Links between the groups
        2  b - c
        3  c - a

    """
}

// Types a number or two villages, which often can't be played, or else what the hint says. Returns
// the line, and the link that it should play.
fn choose_line(edit rng: random.Rng, position: Position, hinted: Int) -> (Text, Int?) {
  pairs = position.graph.pairs
  number = if rng.below(2) == 0 { hinted } else { rng.below(pairs.size + 2) }
  if not (1 <= number <= pairs.size) or rng.below(3) > 0 {
    return ("{number}", if position.open().has(number) { number } else { none })
  }

  (from, to) = pairs[number - 1]
  lowest = position.open()
    .first_where(link => pairs[link - 1] == (from, to) or pairs[link - 1] == (to, from))
  ("V{to} - v{from}", lowest)
}

// Returns whether the player can win, by the evidence that's printed.
fn checked_outlook(edit session: Session, position: Position, player: Side) -> Bool {
  why = session.answer("why")
  can_win = position.evidence_favors_securer(why, player == :securer) == (player == :securer)
  expect why.starts_with(
    "With the best play, {if can_win { "you can win" } else { "the computer wins" }}."
  )
  can_win
}

// Plays a whole game by reading only what's printed, and checks all of that on the way.
fn expect_honest_game(graph: Graph, seed: u64, player: Side, first: Side) {
  var (session, shown) = start(printed.map_text(graph), player, first)
  var rng = random.new(seed), position = Position { graph }, slip: (Int, Int)? = none
  is_on = position.winner() is none
  expect position.follow(shown).size == Int(is_on and first != player)
  var could_win = unwrapped(shown).contains("you can win")
  was_winning = could_win
  while session.prompt() is not none {
    expect position.winner() is none
    position.expect_drawing(session.answer("map"))
    can_win = checked_outlook(edit session, position, player)
    expect can_win == could_win or (not can_win and slip is not none)
    could_win = can_win

    hint = session.answer("hint")
    hinted = printed.number(hint.trim_prefix("Try link ").cut(' ').0)
    spare = if player == :securer { position.spare() } else { none }
    expect unwrapped(hint).contains(spare_reason) == (spare is not none)
    expect spare is none or spare == hinted

    // A lesson names the hinted move, unless that was the spare.
    taught = if spare is none {
      hinted
    } else {
      report.number_of(opponent.usual_move(session.verdict).link)
    }

    (line, meant) = choose_line(edit rng, position, hinted)
    shown = session.answer(line)
    verbs = position.follow(shown)
    played = meant else {
      expect verbs.is_empty()
      continue
    }

    expect shown.starts_with("You {player.verb} link {played} ")
    expect verbs == [player.verb, "{player.other().verb}s"]
      or verbs == [player.verb] and position.winner() == player.name
    position.expect_drawing(shown)
    if can_win {
      slip = if played == hinted { none } else { (played, taught) }
    }
  }

  position.expect_ending(shown)
  ending = unwrapped(shown)
  has_won = position.winner() == player.name
  expect ending.contains("You win!") == has_won and ending.contains("The computer wins.") != has_won
  expect ending.contains("No play could have won") == not was_winning
  expect was_winning or not has_won
  if was_winning and not has_won {
    (played, better) = slip else panic("a player who followed the hint lost a won game")
    expect ending.contains("until you {player.past} link {played} (")
    expect ending.contains("A winning move was link {better} (")
  }
}

test "all that's printed during a game is true of the moves that were announced" (seed: u64) {
  graph = model.random_graph(seed, 10, 256)
  for player in Side.all {
    for first in Side.all { expect_honest_game(graph, seed, player, first) }
  }
}

test "it's true on the largest map too" {
  set_time_limit(120s)
  expect_honest_game(model.largest_graph(1), 1, each(Side.all), :cutter)
}

test "watch announces a whole legal game, which the side that check names wins" (
  seed: u64,
  first: Side,
) {
  graph = model.random_graph(seed, 24, 256)
  map = enter(printed.map_text(graph))
  text = watch(map, first)
  var position = Position { graph }
  for turn, verb in position.follow(text) {
    expect verb == "{(if turn % 2 == 0 { first } else { first.other() }).verb}s"
  }

  winner = position.winner() else panic("the game stopped early")
  position.expect_drawing(text)
  position.expect_ending(text)
  expect unwrapped(text).ends_with("The {winner} wins. ")
  expect report.check(map).contains("If the {first} moves first, the {winner} wins.")
}

test "watch secures every spare, and says so when that's a new reason" (seed: u64, first: Side) {
  graph = model.random_graph(seed, 10, 256)
  lines = watch(enter(printed.map_text(graph)), first).lines().map(line => "{line}")
  var position = Position { graph }, was_spare = false
  for at, line in lines {
    spare = position.spare()
    verbs = position.follow(line)
    if verbs == ["cuts"] { expect lines[at + 1] != "  {spare_reason}" }
    if verbs != ["secures"] { continue }

    is_spare = spare is not none
    expect not is_spare or position.secured.last() == spare
    expect (lines[at + 1] == "  {spare_reason}") == (is_spare and not was_spare)
    if was_spare { expect lines[at + 1].starts_with("  ") == not is_spare }
    was_spare = is_spare
  }
}

test "a map in any number of pieces is told all that's cut off" (seed: u64, player: Side) {
  var rng = random.new(seed), graph = model.random_graph(seed, 64, 256)
  graph.pairs.truncate(rng.below(graph.villages - 1))
  text = printed.map_text(graph)
  Position { graph }.expect_ending(watch(enter(text), :cutter))
  Position { graph }.expect_ending(start(text, player, :cutter).1)
}
