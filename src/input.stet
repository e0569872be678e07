// Reads a map or its routes, a line at a time, from a file, a pipe or a terminal.
import cli
import io
import system
import ./survey { Survey }
import ./syntax
import ./village_map { Draft, VillageMap }

// A terminal drops what's past 4,095 bytes of a line, and doesn't say so.
const max_typed_bytes = 4000

// How the sources differ. With no FILE, `play` finds its moves in the same pipe as its map.
// - A map ends at a line that says "done". Unless the source stops there, the rest is read too, so
//   that no link is lost below it.
// - Someone who can retype is told what to type, and that a bad line was left out. From anywhere
//   else a bad line is fatal, since carrying on would judge a different map.
// - A line that's too long is bad, even if what's left of it looks like a comment or "done".
pub table Source  | stops_at_done: Bool | can_retype: Bool | max_bytes: Size {
  file            | false               | false            | system.no_limit
  pipe            | false               | false            | system.no_limit
  pipe_with_moves | true                | false            | system.no_limit
  terminal        | true                | true             | max_typed_bytes
}

const typing_help = """
  Type your map, with a line for each link, such as: Ash - Birch
  For a village with no link yet, type: Cedar -
  Then type: done
  """

// What can be wrong with a line, whether it's of a map or of the routes.
type Unread = too_long | after_done

Unread is Shown {
  fn text(self) -> Text {
    match self {
      :too_long => "a typed line can have at most {max_typed_bytes.with_commas()} bytes, "
        + "so split it or use a file"
      :after_done => "only comments can follow done"
    }
  }
}

// The place is such as "line 3", or "routes line 3".
pub data BadLine { place: Text, reason: Text }

// With no file, the map comes from standard input. If that isn't a terminal, it's taken as `piped`.
pub fn read_map(file: cli.File?, piped: Source = :pipe) -> VillageMap {
  var input = if file is some(named) { Input.of_file(named) } else { Input.of_stdin(piped) }
  if input.source.can_retype { io.print_error(typing_help) }

  var draft = Draft.new()
  input.each_line("line", line => draft.add_line(line))
  draft.finish()
}

pub fn read_survey(take map: VillageMap, file: cli.File) -> Survey {
  var input = Input.of_file(file), survey = Survey.new(map)
  input.each_line("routes line", line => survey.add_line(line))
  survey
}

// This isn't an io.Reader, which stays at its end once it gets there. Someone who ends their map
// with Ctrl-D still has moves to type.
pub fn read_stdin_line() -> List<u8>? { io.read_stdin_line(system.no_limit) }

// Only a file has a reader.
type Input { source: Source, reader: io.Reader? }

fn Input.of_file(file: cli.File) -> Input {
  Input { source: :file, reader: io.reader(file.path()) }
}

fn Input.of_stdin(piped: Source) -> Input {
  Input { source: if Terminal.is_terminal(:input) { :terminal } else { piped }, reader: none }
}

fn Input.next_line(edit self) -> List<u8>? {
  if edit @reader is some(reader) { reader.read_line() } else { read_stdin_line() }
}

// Passes on each line above "done". Every refusal of a line, for whatever reason, is made here.
fn Input.each_line<E: Shown>(edit self, label: Str, add_line: fn([u8]) fails E) {
  var number = 0, is_done = false
  while not (is_done and @source.stops_at_done) and @next_line() is some(line) {
    number += 1
    {
      if line.size > @source.max_bytes { fail Unread.too_long }
      if is_done {
        if not syntax.is_blank_or_comment(line) { fail Unread.after_done }
      } else if line.trim().equals_no_case_ascii("done") {
        is_done = true
      } else {
        add_line(line)
      }
    } catch reason {
      if not @source.can_retype {
        fail BadLine { place: "{label} {number}", reason: "{reason}" }
      }

      io.print_error("That line was left out: {reason}.")
    }
  }
}
