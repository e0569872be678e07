// The command line, and all of the program's input and output.
must only panic explicitly

import cli
import io
import system
import ./board
import ./game { Game, Side }
import ./report
import ./session { Session }
import ./village_map { Draft, Mistake, VillageMap }

// Keep the Village Connected: one side cuts links, and the other secures them.
//
// A map has a line for each link, such as "Ash - Birch". With no FILE, type it in.
type Command =
  | play(file: cli.File?, Sides)     // play against the computer
  | watch(file: cli.File?, Opening)  // watch the computer play both sides
  | check(file: cli.File?)           // say who wins, and show the evidence
  | suggest(file: cli.File?)         // find the fewest new links that change the winner
  | show(file: cli.File?)            // draw the map

data Sides {
  player: Side = :securer,  // the side that you take
  first: Side = :cutter,    // the side that moves first
}

data Opening {
  first: Side = :cutter,  // the side that moves first
}

Command is cli.Cli
Opening is cli.Cli { first as "--first" }
Sides is cli.Cli { player as "--as", first as "--first" }

type BadLine { number: Int, mistake: Mistake }

const typing_help = """
  Type your map, with a line for each link, such as: Ash - Birch
  For a village with no link yet, type: Cedar -
  Then type: done
  """

// A map ends with its input, or at a line that says "done". Unless it's typed or moves follow it,
// the rest is read too, so that no link is lost there. A person at a terminal can retype a bad
// line. From anywhere else it's fatal, since carrying on would judge a different map.
fn read_map(
  is_typed: Bool,
  moves_follow: Bool,
  next_line: fn() -> List<u8>? fails io.Error,
) -> VillageMap {
  if is_typed { io.print_error(typing_help) }

  var draft = Draft.new(), number = 0, is_done = false
  while next_line() is some(line) {
    number += 1
    if is_done {
      if not village_map.is_blank_or_comment(line) { fail BadLine { number, mistake: :after_done } }
    } else if line.trim().equals_no_case_ascii("done") {
      if is_typed or moves_follow { break }
      is_done = true
    } else {
      draft.add_line(line) catch mistake {
        if not is_typed { fail BadLine { number, mistake } }
        io.print_error("That line was left out: {mistake.message}.")
      }
    }
  }

  draft.finish()
}

// This isn't an io.Reader, which stays at its end once it gets there. Someone who ends their map
// with Ctrl-D still has moves to type.
fn read_stdin_line() -> List<u8>? { io.read_stdin_line(system.no_limit) }

// Moves come from standard input, so they can only follow a map that's read from there.
fn load_map(file: cli.File?, moves_follow: Bool = false) -> VillageMap {
  named =
    file else return read_map(Terminal.is_terminal(:input), moves_follow, () => read_stdin_line())
  var input = io.reader(named.path())
  read_map(is_typed: false, moves_follow: false, next_line: () => input.read_line())
}

// The end of the input counts as quitting.
fn play(take map: VillageMap, sides: Sides) {
  var (game, opening) = Session.start(map, sides.player, sides.first)
  io.write_stdout(opening)
  while game.prompt() is some(prompt) {
    io.write_stdout(prompt)
    line = read_stdin_line()?.utf8_lossy() else "quit"
    io.write_stdout("\n" + game.answer(line))
  }
}

fn run(command: Command) {
  match command {
    :play(file, sides) => play(load_map(file, moves_follow: true), sides)
    :watch(file, opening) => io.write_stdout(session.watch(load_map(file), opening.first))
    :check(file) => io.write_stdout(report.check(load_map(file)))
    :suggest(file) => io.write_stdout(report.suggest(load_map(file)))
    :show(file) => {
      map = load_map(file)
      io.write_stdout(board.draw(map, Game.new(map.network, :cutter)))
    }
  }
}

fn main() -> u8 {
  command = cli.read<Command>("village") catch e { return cli.report(e) }
  run(command) catch e {
    return match e {
      BadLine(bad) => complain(1, "line {bad.number}: {bad.mistake.message}")
      Mistake(mistake) => complain(1, mistake.message)
      io.Error(error) => complain(2, "{error}")
    }
  }

  0
}

fn complain(exit_code: u8, message: Str) -> u8 {
  io.report(exit_code, "village: {system.unquoted_line(message)}")
}
