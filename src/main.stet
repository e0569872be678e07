// The command line, and what each command reads and prints.
must only panic explicitly

import cli
import io
import system
import ./board
import ./game { Game, Side }
import ./input { BadLine }
import ./mistakes { Mistake }
import ./planner
import ./report
import ./session { Session }
import ./survey { Survey }
import ./village_map { VillageMap }

// Keep the Village Connected: one side cuts links, and the other secures them.
//
// A map has a line for each link, such as "Ash - Birch". With no FILE, type it in.
// ROUTES has a line for each link that could be built, such as "Ash - Tor: 900".
type Command =
  | play(file: cli.File?, Sides)  // play against the computer
  | watch(file: cli.File?, Opening)  // watch the computer play both sides
  | check(file: cli.File?)  // say who wins, and show the evidence
  | suggest(file: cli.File?)  // find the fewest new links that change the winner
  | plan(file: cli.File, routes: cli.File, Planning)  // choose the best routes to build
  | show(file: cli.File?)  // draw the map

data Sides {
  player: Side = :securer,  // the side that you take
  first: Side = :cutter,    // the side that moves first
}

data Opening {
  first: Side = :cutter,  // the side that moves first
}

data Planning {
  budget: Budget?,   // the most that the routes may cost
  prints_map: Bool,  // print only the planned map, to save and play on
}

type Budget { amount: Size }

Budget is Shown {
  fn text(self) -> Text { "{@amount}" }
}

Budget is FromText {
  misfit = "must be one to twelve digits"

  fn read(text: Str) -> Budget? {
    if text.size > 12 { return none }
    Budget { amount: try Size.of(try text.parse_digits(10)) }
  }
}

Command is cli.Cli
Planning is cli.Cli { budget as "--budget N", prints_map as "--map" }
Opening is cli.Cli { first as "--first" }
Sides is cli.Cli { player as "--as", first as "--first" }

fn plan(survey: Survey, planning: Planning) -> Text {
  proposal = planner.propose(survey.map.network, survey.routes, planning.budget?.amount)
  planned = survey.map.with_links(proposal.routes.map(route => route.ends))

  // These come before the plan, since the command stops if whatever reads that does.
  for warning in report.warnings(survey.map, proposal.routes) {
    io.print_error("village: {warning}")
  }

  if planning.prints_map { report.map_file(planned) } else { report.plan(planned, proposal) }
}

// The end of the input counts as quitting.
fn play(take map: VillageMap, sides: Sides) {
  var (game, opening) = Session.start(map, sides.player, sides.first)
  io.write_stdout(opening)
  while game.prompt() is some(prompt) {
    io.write_stdout(prompt)
    line = input.read_stdin_line()?.utf8_lossy() else "quit"
    io.write_stdout("\n" + game.answer(line))
  }
}

fn run(command: Command) {
  match command {
    :play(file, sides) => play(input.read_map(file, piped: :pipe_with_moves), sides)
    :watch(file, opening) => io.write_stdout(session.watch(input.read_map(file), opening.first))
    :check(file) => io.write_stdout(report.check(input.read_map(file)))
    :suggest(file) => io.write_stdout(report.suggest(input.read_map(file)))
    :plan(file, routes, planning) =>
      io.write_stdout(plan(input.read_survey(input.read_map(file), routes), planning))
    :show(file) => {
      map = input.read_map(file)
      io.write_stdout(board.draw(map, Game.new(map.network, :cutter)))
    }
  }
}

fn main() -> u8 {
  command = cli.read<Command>("village") catch e { return cli.report(e) }
  run(command) catch e {
    return match e {
      BadLine(bad) => complain(1, "{bad.place}: {bad.reason}")
      Mistake(mistake) => complain(1, mistake.message)
      io.Error(error) => complain(2, "{error}")
    }
  }

  0
}

fn complain(exit_code: u8, message: Str) -> u8 {
  io.report(exit_code, "village: {system.unquoted_line(message)}")
}
