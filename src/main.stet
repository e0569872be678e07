// The command line, and all of the program's input and output.
must only panic explicitly

import cli
import io
import system
import ./board
import ./game { Game, Side }
import ./planner
import ./report
import ./session { Session }
import ./survey { BadRoute, Survey }
import ./village_map { Draft, Mistake, VillageMap }

// Keep the Village Connected: one side cuts links, and the other secures them.
//
// A map has a line for each link, such as "Ash - Birch". With no FILE, type it in.
// ROUTES has a line for each link that could be built, such as "Ash - Tor: 900".
type Command =
  | play(file: cli.File?, Sides)  // play against the computer
  | watch(file: cli.File?, Opening)  // watch the computer play both sides
  | check(file: cli.File?)  // say who wins, and show the evidence
  | suggest(file: cli.File?)  // find the fewest new links that change the winner
  | plan(file: cli.File, routes: cli.File, Planning)  // choose the best routes to build
  | show(file: cli.File?)  // draw the map

data Sides {
  player: Side = :securer,  // the side that you take
  first: Side = :cutter,    // the side that moves first
}

data Opening {
  first: Side = :cutter,  // the side that moves first
}

data Planning {
  budget: Budget?,   // the most that the routes may cost
  prints_map: Bool,  // print only the planned map, to save and play on
}

type Budget { amount: Size }

Budget is Shown {
  fn text(self) -> Text { "{@amount}" }
}

Budget is FromText {
  misfit = "must be one to twelve digits"

  fn read(text: Str) -> Budget? {
    if text.size > 12 { return none }
    Budget { amount: try Size.of(try text.parse_digits(10)) }
  }
}

Command is cli.Cli
Planning is cli.Cli { budget as "--budget N", prints_map as "--map" }
Opening is cli.Cli { first as "--first" }
Sides is cli.Cli { player as "--as", first as "--first" }

type BadLine { number: Int, reason: Text }
type BadRoutes { line: BadLine }

// A terminal drops what's past 4,095 bytes of a line, and doesn't say so.
const max_typed_bytes = 4000

const too_long_message = "a typed line can have at most {max_typed_bytes.with_commas()} bytes, "
  + "so split it or use a file"

const typing_help = """
  Type your map, with a line for each link, such as: Ash - Birch
  For a village with no link yet, type: Cedar -
  Then type: done
  """

// A map or a list of routes ends with its input, or at a line that says "done". Unless it's to stop
// there, the rest is read too, so that no link is lost below it.
fn each_line_until_done(
  stops_at_done: Bool,
  next_line: fn() -> List<u8>? fails io.Error,
  handle: fn(Int, [u8]) fails BadLine,
) {
  var number = 0, is_done = false
  while next_line() is some(line) {
    number += 1
    if is_done {
      if not village_map.is_blank_or_comment(line) {
        fail BadLine { number, reason: Mistake.after_done.message }
      }
    } else if line.trim().equals_no_case_ascii("done") {
      if stops_at_done { break }
      is_done = true
    } else {
      handle(number, line)
    }
  }
}

// A person at a terminal can retype a bad line. From anywhere else it's fatal, since carrying on
// would judge a different map.
fn read_map(
  is_typed: Bool,
  moves_follow: Bool,
  next_line: fn() -> List<u8>? fails io.Error,
) -> VillageMap {
  if is_typed { io.print_error(typing_help) }

  var draft = Draft.new()
  each_line_until_done(is_typed or moves_follow, next_line, (number, line) => {
    draft.add_line(line) catch mistake {
      if not is_typed { fail BadLine { number, reason: mistake.message } }
      say_left_out(mistake.message)
    }
  })

  draft.finish()
}

fn say_left_out(reason: Str) { io.print_error("That line was left out: {reason}.") }

// This isn't an io.Reader, which stays at its end once it gets there. Someone who ends their map
// with Ctrl-D still has moves to type.
fn read_stdin_line() -> List<u8>? { io.read_stdin_line(system.no_limit) }

// A line that may have lost its end is left out, even if the rest looks like a comment or "done".
fn read_typed_line() -> List<u8>? {
  loop {
    line = try read_stdin_line()
    if line.size <= max_typed_bytes { return line }
    say_left_out(too_long_message)
  }
}

// Moves come from standard input, so they can only follow a map that's read from there.
fn load_map(file: cli.File?, moves_follow: Bool = false) -> VillageMap {
  named = file else {
    is_typed = Terminal.is_terminal(:input)
    return read_map(is_typed, moves_follow, () => {
      if is_typed { read_typed_line() } else { read_stdin_line() }
    })
  }

  var input = io.reader(named.path())
  read_map(is_typed: false, moves_follow: false, next_line: () => input.read_line())
}

fn load_survey(take map: VillageMap, file: cli.File) -> Survey {
  var input = io.reader(file.path()), survey = Survey.new(map)
  each_line_until_done(
    stops_at_done: false,
    next_line: () => input.read_line(),
    handle: (number, line) => add_route(edit survey, number, line),
  ) catch BadLine(line) {
    fail BadRoutes { line }
  }

  survey
}

fn add_route(edit survey: Survey, number: Int, line: [u8]) {
  survey.add_line(line) catch e {
    match e {
      Mistake(mistake) => fail BadLine { number, reason: mistake.message }
      BadRoute(bad) => fail BadLine { number, reason: bad.message() }
    }
  }
}

fn plan(survey: Survey, planning: Planning) -> Text {
  proposal = planner.propose(survey.map.network, survey.routes, planning.budget?.amount)
  planned = survey.map.with_links(proposal.routes.map(route => route.ends))

  // These come before the plan, since the command stops if whatever reads that does.
  for warning in report.warnings(survey.map, proposal.routes) {
    io.print_error("village: {warning}")
  }

  if planning.prints_map { report.map_file(planned) } else { report.plan(planned, proposal) }
}

// The end of the input counts as quitting.
fn play(take map: VillageMap, sides: Sides) {
  var (game, opening) = Session.start(map, sides.player, sides.first)
  io.write_stdout(opening)
  while game.prompt() is some(prompt) {
    io.write_stdout(prompt)
    line = read_stdin_line()?.utf8_lossy() else "quit"
    io.write_stdout("\n" + game.answer(line))
  }
}

fn run(command: Command) {
  match command {
    :play(file, sides) => play(load_map(file, moves_follow: true), sides)
    :watch(file, opening) => io.write_stdout(session.watch(load_map(file), opening.first))
    :check(file) => io.write_stdout(report.check(load_map(file)))
    :suggest(file) => io.write_stdout(report.suggest(load_map(file)))
    :plan(file, routes, planning) =>
      io.write_stdout(plan(load_survey(load_map(file), routes), planning))
    :show(file) => {
      map = load_map(file)
      io.write_stdout(board.draw(map, Game.new(map.network, :cutter)))
    }
  }
}

fn main() -> u8 {
  command = cli.read<Command>("village") catch e { return cli.report(e) }
  run(command) catch e {
    return match e {
      BadLine(bad) => complain(1, "line {bad.number}: {bad.reason}")
      BadRoutes(bad) => complain(1, "routes line {bad.line.number}: {bad.line.reason}")
      Mistake(mistake) => complain(1, mistake.message)
      io.Error(error) => complain(2, "{error}")
    }
  }

  0
}

fn complain(exit_code: u8, message: Str) -> u8 {
  io.report(exit_code, "village: {system.unquoted_line(message)}")
}
