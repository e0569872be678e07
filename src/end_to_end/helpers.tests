// What the end-to-end tests share: ways to run a command, the results to expect, and awkward text.
import random
import unicode
import server/scenarios { CommandResult, run_command }
import /src/printed

pub const square = "Ash - Birch - Cedar - Dale - Ash - Cedar\nBirch - Dale\n"
pub const two_towns = "Ash - Birch - Ash - Cedar - Dale - Cedar\n"

pub const river = """
  Ash - Birch - Cedar - Dale - Ash - Cedar
  Birch - Dale
  Ash - Birch
  Elm - Ford - Glen - Holt - Elm - Glen
  Ford - Holt
  Ford - Glen
  Dale - Elm
  Holt - Tor
  """

// Runs a command on a file that holds this map. The rest of the command line follows its name.
pub fn run_on_file(command: Str, map: [u8], rest: Str = "", input: Str = "") -> CommandResult {
  scenarios.write_file("map.txt", map)
  run_command("{command} map.txt {rest}".trim(), input)
}

pub fn run_plan(map: [u8], routes: [u8], options: Str = "") -> CommandResult {
  scenarios.write_file("routes.txt", routes)
  run_on_file("plan", map, "routes.txt {options}")
}

pub fn answered(text: Str) -> CommandResult { CommandResult { stdout: "{text}\n" } }

pub fn refused(line_number: Int, reason: Str) -> CommandResult {
  CommandResult { exit_code: 1, stderr: "village: line {line_number}: {reason}\n" }
}

pub fn refused_route(line_number: Int, reason: Str) -> CommandResult {
  CommandResult { exit_code: 1, stderr: "village: routes line {line_number}: {reason}\n" }
}

pub const after_done = "only comments can follow done"
pub const no_dash = "write a link as Ash - Birch, with a space on each side of the dash"

pub const stray_dash = "a link needs one dash with a space on each side, and no other word can "
  + "begin or end with a dash"

pub fn pick(edit rng: random.Rng, choices: [Text]) -> Text { choices[rng.below(choices.size)] }

// Scatters characters that don't show through the text. Marks that change the direction of text
// aren't among them, since those do change how a line looks.
pub fn with_invisibles(edit rng: random.Rng, text: Str) -> Text {
  bounds = unicode.property_ranges("Default_Ignorable_Code_Point") else never
  ranges = bounds.chunks(2).list()
  var scattered = ""
  for c in text.chars {
    while rng.below(4) == 0 {
      range = ranges[rng.below(ranges.size)]
      invisible = Char.of(u32(rng.between(range[0], range[1]))) else never
      if not invisible.is_unsafe_to_print() { scattered.push_char(invisible) }
    }

    scattered.push_char(c)
  }

  scattered
}

// The words that someone would see, wherever the lines were wrapped.
pub fn words_seen(text: Str) -> List<Text> {
  var seen = ""
  for c in text.chars {
    if not unicode.is_default_ignorable(c) { seen.push_char(c) }
  }

  seen.words().map(word => "{word}")
}

// The names in a drawing of a map that has no moves yet.
pub fn names_drawn(drawing: Str) -> List<Text> {
  printed.paragraphs(drawing)[0].lines()[1..].map(row => {
    words_seen(row).filter(word => word is not "○" | "·" | "│").join(" ")
  })
}
