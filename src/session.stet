// A game between a person and the computer, or the computer and itself. A session takes each line
// that's typed, and returns the text to show, so it uses no ports.
import printf
import unicode
import ./board
import ./game { Game, IllegalMove, Side }
import ./masks { Link }
import ./opponent
import ./report { link_name, paragraph }
import ./syntax
import ./verdict { Verdict }
import ./village_map { VillageMap }

table Request | purpose: Str {
  hint        | "show the best move"
  why         | "show who's winning now, and the evidence"
  map         | "draw the map again"
  help        | "show this list"
  quit        | "stop playing"
}

type Misunderstood = not_a_move | unknown_village(Text) | not_linked

// The move that threw away a win. There's at most one, since the computer never gives a win back.
data Slip { played: Link, better: Link, aim: opponent.Aim }

pub type Session {
  map: VillageMap,
  player: Side,
  verdict: Verdict,
  slip: Slip? = none,
  has_quit: Bool = false,
}
  // Nothing that's typed, and no reply of the computer's, can undo a move.
  claim every method { @verdict.game.follows(old @verdict.game) }
  // The game is on the session's map, and the player is only ever asked for their own side's move.
  claim @map.is_played_in(@verdict.game)
  claim @verdict.game.turn == @player or @verdict.game.winner() is not none
  claim if @slip is some(slip) { max(slip.played, slip.better) < @map.network.ends.size }
  claim every method { identical(@map, old @map) and @player == old @player }
  // The computer never loses a won game, whatever is typed.
  claim every method {
    if old @verdict.game.perfect_winner() != @player { @verdict.game.perfect_winner() != @player }
  }
  // A win only changes hands by a slip, so without one, a player who lost never had a chance.
  claim every method {
    if @slip is none {
      old @slip is none and @verdict.game.perfect_winner() == old @verdict.game.perfect_winner()
    }
  }

// The position is the earlier one after the computer's move, or unchanged if none was due.
spec fn follows_reply(game: Game, earlier: Game, player: Side) -> Bool {
  if earlier.turn == player or earlier.winner() is not none { return identical(game, earlier) }
  any link: Link { earlier.open().has(link) and game.is_after(earlier, link) }
}

// Returns the new session, and its opening text. The computer has moved if it goes first.
pub fn Session.start(take map: VillageMap, player: Side, first: Side) -> (Session, Text) {
  spec fresh = Game.new((old map).network, first)
  claim identical(result.0.map, map) and result.0.player == player and result.0.slip is none
  claim follows_reply(result.0.verdict.game, fresh, player)
  claim result.0.verdict.game.perfect_winner() == fresh.perfect_winner()

  (verdict, reply) = after_reply(map, Verdict.of(Game.new(map.network, first)), player)
  session = Session { map, player, verdict }
  opening = session.introduction() + reply + session.position()
  (session, opening)
}

// Returns none once the game is over.
pub fn Session.prompt(self) -> Text? {
  claim (result is none) == (@has_quit or @verdict.game.winner() is not none)

  if @has_quit or @verdict.game.winner() is not none { return none }
  "\nWhich link will you {@player.verb}? "
}

pub fn Session.answer(edit self, line: Str) -> Text {
  // A request or a refused move leaves the position and the turn as they were. Any other line plays
  // the link that it names, and gets one reply.
  spec before = old @verdict.game
  claim if Request.from_name(unicode.trim(line).lower_ascii()) is some(request) {
    identical(self, Session { ..old self, has_quit: old @has_quit or request == :quit })
  } else if (old self).find_link(unicode.trim(line)) returns link
      and before.winner() is none
      and before.open().has(link) {
    follows_reply(@verdict.game, before.with_move(link), @player)
  } else {
    identical(self, old self)
  }

  typed = unicode.trim(line)
  if Request.from_name(typed.lower_ascii()) is some(request) { return @grant(request) }

  @play(@find_link(typed)) catch e {
    match e {
      Misunderstood(problem) => explain(problem)
      IllegalMove(refusal) => "{refusal.message}\n"
    }
  }
}

fn Session.introduction(self) -> Text {
  goal = match @player {
    :securer => "Secure links until they join every village, before the computer cuts any off."
    :cutter => "Cut the map in two, before the computer's secured links join every village."
  }

  paragraph("You're the {@player}. {goal} With the best play, {@outlook()}.") + "\n" + help()
}

fn Session.outlook(self) -> Text {
  if @verdict.favorite() == @player { "you can win" } else { "the computer wins" }
}

fn help() -> Text {
  "Type a link's number, or its villages with a dash between them. The dash needs\n"
    + "a space on each side. Or type:\n"
    + Request.all.map(request => "  {request.name.pad_end(6)}{request.purpose}\n").join("")
}

fn Session.grant(edit self, request: Request) -> Text {
  match request {
    :hint => @hint()
    :why => "With the best play, {@outlook()}.\n\n" + report.evidence(@map, @verdict)
    :map => board.draw(@map, @verdict.game)
    :help => help()
    :quit => {
      @has_quit = true
      "The game is left unfinished.\n"
    }
  }
}

fn Session.hint(self) -> Text {
  if @verdict.game.winner() is not none { return "{IllegalMove.game_over.message}\n" }

  best = opponent.best_move(@verdict)
  paragraph("Try {link_name(@map, best.link)}. {best.aim.reason}")
}

// Where several links join the two villages, it takes one that's still open.
fn Session.find_link(self, typed: Str) -> Link {
  claim if succeeds and typed.to_int() is some(number) { report.number_of(result) == number }
  claim if succeeds and typed.to_int() is none {
    syntax.split_names(typed) is [first, second]
      and @map.find(first) is some(from)
      and @map.find(second) is some(to)
      and @map.network.ends.get(result) is some(ends)
      and ends.are(from, to)
  }

  if typed.to_int() is some(number) {
    return report.link_numbered(number) else fail IllegalMove.no_such_link
  }

  [first, second] = syntax.split_names(typed) else fail Misunderstood.not_a_move
  if first.is_empty() or second.is_empty() { fail Misunderstood.not_a_move }
  from = @map.find(first) else fail Misunderstood.unknown_village(first)
  to = @map.find(second) else fail Misunderstood.unknown_village(second)
  links = @map.network.links_joining(from, to)
  links.intersection(@verdict.game.open()).lowest()
    else links.lowest()
    else fail Misunderstood.not_linked
}

fn explain(problem: Misunderstood) -> Text {
  match problem {
    :not_a_move => help()
    :unknown_village(name) =>
      "There's no village called \"{printf.replace_control_chars(name)}\".\n"
    :not_linked => "No link joins those two villages.\n"
  }
}

fn Session.play(edit self, link: Link) -> Text {
  outcome = @verdict.after(link)
  if @verdict.favorite() == @player and outcome.favorite() != @player {
    better = opponent.usual_move(@verdict)
    @slip = Slip { played: link, better: better.link, aim: better.aim }
  }

  (verdict, reply) = after_reply(@map, outcome, @player)
  @verdict = verdict
  "You {@player.verb} {link_name(@map, link)}.\n" + reply + @position()
}

// Makes the computer's move if one is due, and says what it was. Only a spare gets a reason.
fn after_reply(map: VillageMap, take verdict: Verdict, player: Side) -> (Verdict, Text) {
  proved require map.is_played_in(verdict.game)
  claim follows_reply(result.0.game, verdict.game, player)
  claim result.0.game.perfect_winner() == verdict.game.perfect_winner()

  side = verdict.game.turn
  if side == player or verdict.game.winner() is not none { return (verdict, "") }
  reply = opponent.best_move(verdict)
  reason = if reply.aim == :take_over { "  {reply.aim.reason}\n" } else { "" }
  (reply.outcome, "\nThe computer {side.verb}s {link_name(map, reply.link)}.\n{reason}")
}

// Draws the map, and says how the game ended if it has.
fn Session.position(self) -> Text {
  var text = "\n" + board.draw(@map, @verdict.game)
  if @verdict.game.winner() is some(winner) {
    cheer = if winner == @player { "You win!" } else { "The computer wins." }
    text.add("\n" + paragraph("{report.ending(@map, @verdict.game)} {cheer}"))
    if winner != @player { text.add("\n" + paragraph(@lesson())) }
  }

  text
}

// Tells a player who lost whether their play or the map was to blame.
fn Session.lesson(self) -> Text {
  if @slip is some(slip) {
    return "You were winning until you {@player.past} {link_name(@map, slip.played)}. A winning "
      + "move was {link_name(@map, slip.better)}. {slip.aim.reason}"
  }

  match @player {
    :securer => "No play could have won that game. The suggest command shows which links to add."
    :cutter => "No play could have won that game. The check command shows why."
  }
}

// Plays both sides to the end, and returns each move, with its reason whenever that changes.
pub fn watch(map: VillageMap, first: Side) -> Text {
  // The game that's shown is won by the side that could win it from the start.
  spec favorite = Game.new(map.network, first).perfect_winner()
  claim before report.ending(_, game) { game.winner() == favorite }

  var verdict = Verdict.of(Game.new(map.network, first)), text = ""
  var last_aims = Map<Side, opponent.Aim>()
  while verdict.game.winner() is none {
    invariant map.is_played_in(verdict.game) and verdict.game.perfect_winner() == favorite
    decreases verdict.game.open().size()

    side = verdict.game.turn
    best = opponent.best_move(verdict)
    text.add("The {side} {side.verb}s {link_name(map, best.link)}.\n")
    if last_aims.put(side, best.aim) != best.aim { text.add("  {best.aim.reason}\n") }
    verdict = best.outcome
  }

  winner = verdict.game.winner() else never
  text.add("\n" + board.draw(map, verdict.game) + "\n")
  text + paragraph("{report.ending(map, verdict.game)} The {winner} wins.")
}
