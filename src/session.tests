import ./model
import ./village_map { Draft }

// Whoever moves first wins on this map.
const triangle = "Ash - Birch - Upper Mill - Ash"

fn start(map: Str, player: Side, first: Side) -> (Session, Text) {
  var draft = Draft.new()
  for line in map.lines() { draft.add_line(line) }
  Session.start(draft.finish(), player, first)
}

test "the securer can win, by number or by name" {
  var (session, opening) = start(triangle, :securer, :securer)
  expect opening.contains("you can win")
  expect session.answer(" 2 ").starts_with(
    "You secure link 2 (Birch - Upper Mill).\n\nThe computer cuts link 1 (Ash - Birch).\n"
  )
  expect session.answer("ash - UPPER MILL")
    .ends_with("The secured links join every village. You win!\n")
  expect session.prompt() is none
}

test "the cutter can win" {
  var (session, _) = start(triangle, :cutter, :cutter)
  expect session.prompt() == "\nWhich link will you cut? "
  expect session.answer("1").contains("The computer secures link 2")
  expect session.answer("3").ends_with("Ash is cut off. You win!\n")
}

test "the game can be over before the player has a turn" {
  (session, opening) = start(each("a - b", "a -\nb -"), :securer, :cutter)
  expect opening.contains("a is cut off. The computer wins.") and session.prompt() is none
}

table Refused    | typed: Str             | reply: Str {
  cut_link       | "5"                    | "That link has been cut"
  cut_by_name    | "Dale - Cedar"         | "That link has been cut"
  secured_link   | "2"                    | "That link is secured"
  zero           | "0"                    | "No link has that number."
  past_the_map   | "7"                    | "No link has that number."
  past_the_limit | "257"                  | "No link has that number."
  lowest_number  | "-9223372036854775808" | "No link has that number."
  unknown        | "Ash - Tor"            | "There's no village called \"Tor\"."
  unlinked       | "Ash - Dale"           | "No link joins those two villages."
  same_village   | "Ash - Ash"            | "No link joins those two villages."
  chain          | "Ash - Cedar - Dale"   | "Type a link's number"
  blank          | ""                     | "Type a link's number"
}

test "a move that can't be made is explained, and costs no turn" {
  var (session, _) = start("Ash - Birch - Cedar - Ash - Cedar - Dale - Birch", :securer, :securer)
  expect session.answer("2").contains("The computer cuts link 5 ")

  before = copy session
  refused = each(Refused.all)
  expect session.answer(refused.typed).starts_with(refused.reply)
  expect session == before
}

test "naming two villages takes one of their links that's still open" {
  var (session, opening) = start("a - b - a - b", :securer, :cutter)
  expect opening.contains("The computer cuts link 1 ")
  expect session.answer("a - b").starts_with("You secure link 2 ")
}

test "nothing that's typed can make it panic, or undo a move" (lines: List<Text>, player: Side) {
  var (session, _) = start("a - b - c - d - a - c - b - d", player, :cutter)
  for line in lines {
    before = copy session.verdict.game
    _ = session.answer(line)
    expect before.cut.without(session.verdict.game.cut).is_empty()
    expect before.secured.without(session.verdict.game.secured).is_empty()
  }
}

test "a player who follows the hints wins a won game" (seed: u64, player: Side, first: Side) {
  plan = model.random_plan(seed, 8, 256)
  lines = List.filled_by(plan.villages, village => "v{village} -")
    + plan.pairs.map(((from, to)) => "v{from} - v{to}")
  var (session, shown) = start(lines.join("\n"), player, first)
  while session.prompt() is not none {
    hint = session.answer("hint")
    shown = session.answer(hint.trim_prefix("Try link ").cut(' ').0)
  }

  securer_wins = plan.shortfall() <= (if first == :securer { 1 } else { 0 })
  has_won = shown.replace("\n", " ").contains("You win!")
  expect has_won == (securer_wins == (player == :securer))
  expect has_won or shown.contains("No play could have won that game.")
}

test "a player who throws away a win is told where" {
  var (session, _) = start("Ash - Birch - Ash - Cedar", :securer, :securer)
  expect session.answer("1").ends_with("""
    Cedar is cut off. The computer wins.

    You were winning until you secured link 1 (Ash - Birch). A winning move was link
    3 (Ash - Cedar). One tree is in two halves, and this link of the other tree
    joins them.

    """)
}

test "why shows the trees as they now stand, without the secured link" {
  var (session, opening) = start("a - b - c - a - b - c", :cutter, :securer)
  expect opening.contains("The computer secures link 1 ")
  expect session.answer("why") == """
    With the best play, the computer wins.

    These two trees share no link, and each joins every village, with the secured
    links. When a link of one is cut, securing a link of the other mends it.

    Tree A
        2  b - c

    Tree B
        3  c - a

    In neither tree
        4  a - b
        5  b - c

    """
}

test "why shows the bottleneck that a cut has made" {
  var (session, _) = start("a - b - c - a", :securer, :cutter)
  expect session.answer("why") == """
    With the best play, the computer wins.

    Two trees would need 4 links between these 3 groups. They have 2, which is 2 too
    few. One move can make up for only one, so the cutter wins.

    Groups
      (a)
      (b)
      (c)

    Links between the groups
        2  b - c
        3  c - a

    """
}
