import ./village_map { Draft }

// Whoever moves first wins on this map.
const triangle = "Ash - Birch - Upper Mill - Ash"

fn start(map: Str, player: Side, first: Side) -> (Session, Text) {
  var draft = Draft.new()
  for line in map.lines() { draft.add_line(line) }
  Session.start(draft.finish(), player, first)
}

test "the securer can win, by number or by name" {
  var (session, opening) = start(triangle, :securer, :securer)
  expect opening.contains("you can win")
  expect session.answer(" 2 ").starts_with(
    "You secure link 2 (Birch - Upper Mill).\n\nThe computer cuts link 1 (Ash - Birch).\n"
  )
  expect session.answer("ash - UPPER MILL")
    .ends_with("The secured links join every village. You win!\n")
  expect session.prompt() is none
}

test "the cutter can win" {
  var (session, _) = start(triangle, :cutter, :cutter)
  expect session.prompt() == "\nWhich link will you cut? "
  expect session.answer("1").contains("The computer secures link 2")
  expect session.answer("3").ends_with("Ash is cut off. You win!\n")
}

test "the game can be over before the player has a turn" {
  (session, opening) = start(each("a - b", "a -\nb -"), :securer, :cutter)
  expect opening.contains("a is cut off. The computer wins.") and session.prompt() is none
}

table Refused    | typed: Str             | reply: Str {
  cut_link       | "5"                    | "That link has been cut"
  cut_by_name    | "Dale - Cedar"         | "That link has been cut"
  secured_link   | "2"                    | "That link is secured"
  zero           | "0"                    | "No link has that number."
  past_the_map   | "7"                    | "No link has that number."
  past_the_limit | "257"                  | "No link has that number."
  lowest_number  | "-9223372036854775808" | "No link has that number."
  unknown        | "Ash - Tor"            | "There's no village called \"Tor\"."
  unlinked       | "Ash - Dale"           | "No link joins those two villages."
  same_village   | "Ash - Ash"            | "No link joins those two villages."
  chain          | "Ash - Cedar - Dale"   | "Type a link's number"
  blank          | ""                     | "Type a link's number"
}

test "a move that can't be made is explained, and costs no turn" {
  var (session, _) = start("Ash - Birch - Cedar - Ash - Cedar - Dale - Birch", :securer, :securer)
  expect session.answer("2").contains("The computer cuts link 5 ")

  before = copy session
  refused = each(Refused.all)
  expect session.answer(refused.typed).starts_with(refused.reply)
  expect session == before
}

test "naming two villages takes one of their links that's still open" {
  var (session, opening) = start("a - b - a - b", :securer, :cutter)
  expect opening.contains("The computer cuts link 1 ")
  expect session.answer("a - b").starts_with("You secure link 2 ")
}

test "nothing that's typed can make it panic, or undo a move" (lines: List<Text>, player: Side) {
  var (session, _) = start("a - b - c - d - a - c - b - d", player, :cutter)
  for line in lines {
    before = copy session.verdict.game
    _ = session.answer(line)
    expect before.cut.without(session.verdict.game.cut).is_empty()
    expect before.secured.without(session.verdict.game.secured).is_empty()
  }
}
