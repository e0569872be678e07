// A game between a person and the computer. It takes each line that's typed, and returns the text
// to show, so it uses no ports.
import printf
import unicode
import ./board
import ./game { Game, IllegalMove, Side }
import ./masks { Link }
import ./opponent
import ./report { link_name, paragraph }
import ./verdict { Verdict }
import ./village_map { VillageMap }

table Request | purpose: Str {
  map         | "draw the map again"
  help        | "show this list"
  quit        | "stop playing"
}

type Misunderstood = not_a_move | unknown_village(Text) | not_linked

pub type Session { map: VillageMap, player: Side, verdict: Verdict, has_quit: Bool = false }

// Returns the new session, and its opening text. The computer has moved if it goes first.
pub fn Session.start(take map: VillageMap, player: Side, first: Side) -> (Session, Text) {
  verdict = Verdict.of(Game.new(map.network, first))
  var session = Session { map, player, verdict }
  opening = session.introduction() + session.carry_on()
  (session, opening)
}

// Returns none once the game is over.
pub fn Session.prompt(self) -> Text? {
  if @has_quit or @verdict.game.winner() is not none { return none }
  "\nWhich link will you {@player.verb}? "
}

pub fn Session.answer(edit self, line: Str) -> Text {
  typed = unicode.trim(line)
  if Request.from_name(typed.lower_ascii()) is some(request) { return @grant(request) }

  @play(@find_link(typed)) catch e {
    match e {
      Misunderstood(problem) => explain(problem)
      IllegalMove(refusal) => "{refusal.message}\n"
    }
  }
}

fn Session.introduction(self) -> Text {
  goal = match @player {
    :securer => "Secure links until they join every village, before the computer cuts any off."
    :cutter => "Cut the map in two, before the computer's secured links join every village."
  }

  outlook = if @verdict.favorite() == @player { "you can win" } else { "the computer wins" }
  paragraph("You're the {@player}. {goal} With the best play, {outlook}.") + "\n" + help()
}

fn help() -> Text {
  "Type a link's number, or its villages with a dash between them. Or type:\n"
    + Request.all.map(request => "  {request.name.pad_end(6)}{request.purpose}\n").join("")
}

fn Session.grant(edit self, request: Request) -> Text {
  match request {
    :map => board.draw(@map, @verdict.game)
    :help => help()
    :quit => {
      @has_quit = true
      "The game is left unfinished.\n"
    }
  }
}

// Where several links join the two villages, it takes one that's still open.
fn Session.find_link(self, typed: Str) -> Link {
  if typed.to_int() is some(number) {
    return report.link_numbered(number) else fail IllegalMove.no_such_link
  }

  [first, second] = village_map.split_names(typed) else fail Misunderstood.not_a_move
  from = @map.find(first) else fail Misunderstood.unknown_village(first)
  to = @map.find(second) else fail Misunderstood.unknown_village(second)
  links = @map.network.links_joining(from, to)
  links.intersection(@verdict.game.open()).lowest()
    else links.lowest()
    else fail Misunderstood.not_linked
}

fn explain(problem: Misunderstood) -> Text {
  match problem {
    :not_a_move => help()
    :unknown_village(name) =>
      "There's no village called \"{printf.replace_control_chars(name)}\".\n"
    :not_linked => "No link joins those two villages.\n"
  }
}

fn Session.play(edit self, link: Link) -> Text {
  @verdict = @verdict.after(link)
  "You {@player.verb} {link_name(@map, link)}.\n" + @carry_on()
}

// Makes the computer's move if one is due, and shows where that leaves the game.
fn Session.carry_on(edit self) -> Text {
  var text = ""
  side = @verdict.game.turn
  if side != @player and @verdict.game.winner() is none {
    reply = opponent.best_move(@verdict)
    text = "\nThe computer {side.verb}s {link_name(@map, reply.link)}.\n"
    @verdict = reply.outcome
  }

  text.add("\n" + board.draw(@map, @verdict.game))
  if @verdict.game.winner() is some(winner) {
    cheer = if winner == @player { "You win!" } else { "The computer wins." }
    text.add("\n" + paragraph("{report.ending(@map, @verdict.game)} {cheer}"))
  }

  text
}
