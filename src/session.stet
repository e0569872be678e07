// A game between a person and the computer, or the computer and itself. A session takes each line
// that's typed, and returns the text to show, so it uses no ports.
import printf
import unicode
import ./board
import ./game { Game, IllegalMove, Side }
import ./masks { Link }
import ./opponent
import ./report { link_name, paragraph }
import ./verdict { Verdict }
import ./village_map { VillageMap }

table Request | purpose: Str {
  hint        | "show the best move"
  why         | "show who's winning now, and the evidence"
  map         | "draw the map again"
  help        | "show this list"
  quit        | "stop playing"
}

type Misunderstood = not_a_move | unknown_village(Text) | not_linked

// The move that threw away a win. There's at most one, since the computer never gives a win back.
data Slip { played: Link, better: Link, aim: opponent.Aim }

pub type Session {
  map: VillageMap,
  player: Side,
  verdict: Verdict,
  slip: Slip? = none,
  has_quit: Bool = false,
}
  // Nothing that's typed, and no reply of the computer's, can undo a move.
  claim every method { @verdict.game.follows(old @verdict.game) }

// Returns the new session, and its opening text. The computer has moved if it goes first.
pub fn Session.start(take map: VillageMap, player: Side, first: Side) -> (Session, Text) {
  verdict = Verdict.of(Game.new(map.network, first))
  var session = Session { map, player, verdict }
  opening = session.introduction() + session.carry_on()
  (session, opening)
}

// Returns none once the game is over.
pub fn Session.prompt(self) -> Text? {
  if @has_quit or @verdict.game.winner() is not none { return none }
  "\nWhich link will you {@player.verb}? "
}

pub fn Session.answer(edit self, line: Str) -> Text {
  typed = unicode.trim(line)
  if Request.from_name(typed.lower_ascii()) is some(request) { return @grant(request) }

  @play(@find_link(typed)) catch e {
    match e {
      Misunderstood(problem) => explain(problem)
      IllegalMove(refusal) => "{refusal.message}\n"
    }
  }
}

fn Session.introduction(self) -> Text {
  goal = match @player {
    :securer => "Secure links until they join every village, before the computer cuts any off."
    :cutter => "Cut the map in two, before the computer's secured links join every village."
  }

  paragraph("You're the {@player}. {goal} With the best play, {@outlook()}.") + "\n" + help()
}

fn Session.outlook(self) -> Text {
  if @verdict.favorite() == @player { "you can win" } else { "the computer wins" }
}

fn help() -> Text {
  "Type a link's number, or its villages with a dash between them. Or type:\n"
    + Request.all.map(request => "  {request.name.pad_end(6)}{request.purpose}\n").join("")
}

fn Session.grant(edit self, request: Request) -> Text {
  match request {
    :hint => @hint()
    :why => "With the best play, {@outlook()}.\n\n" + report.evidence(@map, @verdict)
    :map => board.draw(@map, @verdict.game)
    :help => help()
    :quit => {
      @has_quit = true
      "The game is left unfinished.\n"
    }
  }
}

fn Session.hint(self) -> Text {
  if @verdict.game.winner() is not none { return "{IllegalMove.game_over.message}\n" }

  best = opponent.best_move(@verdict)
  paragraph("Try {link_name(@map, best.link)}. {best.aim.reason}")
}

// Where several links join the two villages, it takes one that's still open.
fn Session.find_link(self, typed: Str) -> Link {
  if typed.to_int() is some(number) {
    return report.link_numbered(number) else fail IllegalMove.no_such_link
  }

  [first, second] = village_map.split_names(typed) else fail Misunderstood.not_a_move
  from = @map.find(first) else fail Misunderstood.unknown_village(first)
  to = @map.find(second) else fail Misunderstood.unknown_village(second)
  links = @map.network.links_joining(from, to)
  links.intersection(@verdict.game.open()).lowest()
    else links.lowest()
    else fail Misunderstood.not_linked
}

fn explain(problem: Misunderstood) -> Text {
  match problem {
    :not_a_move => help()
    :unknown_village(name) =>
      "There's no village called \"{printf.replace_control_chars(name)}\".\n"
    :not_linked => "No link joins those two villages.\n"
  }
}

fn Session.play(edit self, link: Link) -> Text {
  outcome = @verdict.after(link)
  if @verdict.favorite() == @player and outcome.favorite() != @player {
    best = opponent.best_move(@verdict)
    @slip = Slip { played: link, better: best.link, aim: best.aim }
  }

  @verdict = outcome
  "You {@player.verb} {link_name(@map, link)}.\n" + @carry_on()
}

// Makes the computer's move if one is due, and shows where that leaves the game.
fn Session.carry_on(edit self) -> Text {
  var text = ""
  side = @verdict.game.turn
  if side != @player and @verdict.game.winner() is none {
    reply = opponent.best_move(@verdict)
    text = "\nThe computer {side.verb}s {link_name(@map, reply.link)}.\n"
    @verdict = reply.outcome
  }

  text.add("\n" + board.draw(@map, @verdict.game))
  if @verdict.game.winner() is some(winner) {
    cheer = if winner == @player { "You win!" } else { "The computer wins." }
    text.add("\n" + paragraph("{report.ending(@map, @verdict.game)} {cheer}"))
    if winner != @player { text.add("\n" + paragraph(@lesson())) }
  }

  text
}

// Tells a player who lost whether their play or the map was to blame.
fn Session.lesson(self) -> Text {
  if @slip is some(slip) {
    return "You were winning until you {@player.past} {link_name(@map, slip.played)}. A winning "
      + "move was {link_name(@map, slip.better)}. {slip.aim.reason}"
  }

  match @player {
    :securer => "No play could have won that game. The suggest command shows which links to add."
    :cutter => "No play could have won that game. The check command shows why."
  }
}

// Plays both sides to the end, and returns each move, with its reason whenever that changes.
pub fn watch(map: VillageMap, first: Side) -> Text {
  var verdict = Verdict.of(Game.new(map.network, first)), text = ""
  var last_aims = Map<Side, opponent.Aim>()
  while verdict.game.winner() is none {
    side = verdict.game.turn
    best = opponent.best_move(verdict)
    text.add("The {side} {side.verb}s {link_name(map, best.link)}.\n")
    if last_aims.put(side, best.aim) != best.aim { text.add("  {best.aim.reason}\n") }
    verdict = best.outcome
  }

  winner = verdict.game.winner() else panic("the loop runs until there's a winner")
  text.add("\n" + board.draw(map, verdict.game) + "\n")
  text + paragraph("{report.ending(map, verdict.game)} The {winner} wins.")
}
