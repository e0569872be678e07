// How a map's lines are read from a file, a pipe or a terminal: their endings, `done`, and what
// happens to a line that's bad or too long.
import random
import server/scenarios { CommandResult, run_command, start_command }
import /src/main { with_program }
import /src/model
import /src/printed
import ./helpers {
  after_done, answered, names_drawn, no_dash, pick, refused, run_on_file, stray_dash,
}

const too_long = "a typed line can have at most 4,000 bytes, so split it or use a file"
const commands: List<Text> = ["check", "suggest", "show", "watch", "play"]
const odd_endings: List<Text> = ["\r", "\u{b}", "\u{c}", "\u{85}", "\u{2028}", "\u{2029}"]

test "any map is drawn as it was entered, from a file or a pipe" (seed: u64) with scenarios {
  graph = model.random_graph(seed, 64, 256)
  text = printed.map_text(graph).replace("\n", "\r\n\n# A comment - not a link\n")
  with_program(() => {
    position = printed.Position { graph }
    position.expect_drawing(run_on_file("show", text).stdout)
    position.expect_drawing(run_command("show", input: "{text}\nDone\n# v0 - v1\n").stdout)
  })
}

test "two files that each start with a byte-order mark can be joined into one map" with scenarios {
  joined = "\u{feff}Ash - Birch\r\n".repeat(2)
  with_program(() => {
    expect run_on_file("check", joined).stdout.starts_with("2 villages, 2 links")
    expect run_command("check", input: joined).stdout.starts_with("2 villages, 2 links")
  })
}

test "however a line ends, the map is read whole or else refused" (seed: u64) with scenarios {
  var rng = random.new(seed)
  graph = model.random_graph(seed, 6, 256)
  var lines = List<Text>()
  for line in printed.map_text(graph).lines() {
    lines.append([["", " ", "# A comment", " #"][rng.below(4)], "{line}"])
  }

  // Just one ending is odd, so that the refusal of another can't hide a line that's lost.
  var text = ""
  odd_at = rng.below(lines.size)
  for at, line in lines {
    text.add(line + if at == odd_at { odd_endings[rng.below(odd_endings.size)] } else { "\n" })
  }

  with_program(() => {
    whole = run_command("show", input: printed.map_text(graph))
    for result in [run_on_file("show", text), run_command("show", input: text)] {
      expect result == whole
        or (result.exit_code == 1 and result.stderr.starts_with("village: line {odd_at + 1}: "))
    }
  })
}

test "only a whole line of done ends a map" with scenarios {
  with_program(() => {
    expect run_on_file("show", "Ash - Birch - Ash\nDonegal - Ash\n") == answered("""
               1  2  3
      Ash      ○  ○  ○
      Birch    ○  ○  │
      Donegal  ·  ·  ○

      ○ open   ● secured   × cut
      """)

    line = each("Donegal - Ash", "done - Ash", "Done -", "Ash - Done", "Ash - Undone")
    drawing = run_command("show", input: "Ash - Birch\n{line}\nBirch - Cedar\n")
    expect drawing.exit_code == 0 and names_drawn(drawing.stdout).size == 4
    expect run_on_file("show", "Ash - Birch\ndone now\n") == refused(2, no_dash)
  })
}

test "links below done are refused, and comments aren't" with scenarios {
  with_program(() => {
    expect run_on_file("check", "Ash - Birch - Ash\ndone\n\n# East\nBirch - Cedar\n")
      == refused(5, after_done)
    expect run_command("watch", input: "Ash - Birch - Ash\nDONE\nBirch - Cedar\n")
      == refused(3, after_done)

    map = "# -- east -> west --\nSaint-Denis - Ober-und Unterdorf\ndone\n\n# the end\n"
    expect run_on_file("show", map) == answered("""
                          1
      Saint-Denis         ○
      Ober-und Unterdorf  ○

      ○ open   ● secured   × cut
      """)
  })
}

test "below done, a comment with a break inside it is refused as a link would be" with scenarios {
  with_program(() => {
    expect run_on_file("check", "Ash - Birch\ndone\n# East\rBirch - Cedar\n")
      == refused(3, after_done)
  })
}

test "a map and its moves can come down one pipe" with scenarios {
  with_program(() => {
    expect run_command("play --as cutter", input: "Ash - Birch\ndone\n1").stdout
      .ends_with("You win!\n")
  })
}

test "someone at a terminal can retype a bad line" with scenarios {
  with_program(() => {
    process = start_command("check", has_terminal: true)
    process.type_text("Ash - Birch\nBirch - Cedar - cedar\nBirch - Ash\ndone\n")
    expect process.wait_for_exit(1m) == 0
    expect process.terminal_output().contains("That line was left out: a link can't join")
    expect process.terminal_output().contains("2 villages, 2 links")
  })
}

test "a file's bad line stops a command that's run from a terminal" with scenarios {
  (rest, reason) = each(("Birch Cedar", "2: {no_dash}"), ("done\nBirch - Cedar", "3: {after_done}"))
  with_program(() => {
    scenarios.write_file("map.txt", "Ash - Birch - Ash\n{rest}\n")
    for command in commands {
      process = start_command("{command} map.txt", has_terminal: true)
      expect process.wait_for_exit(1m) == 1
      expect process.terminal_output().trim() == "village: line {reason}"
    }
  })
}

// A line of a map, written knowing what it is, so that no test has to parse it.
type Line = remark(Text) | done(Text) | villages(Text) | bad(text: Text, reason: Text)

fn random_line(edit rng: random.Rng) -> Line {
  name = "v{rng.below(4)}"
  match rng.below(10) {
    0..=2 => :remark(pick(edit rng, ["", " \t", "\u{200b}", "# done", " \u{feff}#Ash - -Birch"]))
    3 | 4 => :done(pick(edit rng, ["done", "DONE", " Done\t"]))
    5..=8 => :villages(pick(edit rng, ["Ash - {name}", "{name} - Birch - Ash", "{name} -"]))
    else => match rng.below(4) {
      0 => :bad("Ash {name}", no_dash)
      1 => :bad("Ash - Birch -{name}", stray_dash)
      2 => :bad("# East\rAsh - {name}", "a line has to end in LF or CR LF")
      else => :bad("{name} - {name}", "a link can't join a village to itself")
    }
  }
}

fn Line.written(self) -> Text {
  match self {
    :remark(text) | :done(text) | :villages(text) | :bad(text, _) => text
  }
}

// The first line that's wrong is refused. If none is, the command has to answer as it does for a
// map of just the lines that name villages.
fn expected_for(command: Str, lines: [Line]) -> CommandResult {
  for at, line in lines {
    is_below_done = lines[..at].any(earlier => earlier is :done(_))
    if is_below_done and line is not :remark(_) { return refused(at + 1, after_done) }
    if line is :bad(_, reason) { return refused(at + 1, reason) }
  }

  run_on_file(command, text_of(lines.filter(line => line is :villages(_))))
}

fn text_of(lines: [Line]) -> Text { lines.map(line => line.written()).join("\n") }

test "no line of a file or a pipe is dropped in silence" (seed: u64) with scenarios {
  var rng = random.new(seed)
  lines = List.filled_by(1 + rng.below(8), _ => random_line(edit rng))
  text = text_of(lines) + pick(edit rng, ["", "\n", "\r\n"])
  with_program(() => {
    for command in commands {
      expected = expected_for(command, lines)
      expect run_on_file(command, text) == expected

      // With no FILE, `play` takes what's below done as moves.
      if command != "play" { expect run_command(command, input: text) == expected }
    }
  })
}

test "a long line from a pipe is read whole" with scenarios {
  with_program(() => {
    expect run_command("show", input: "Ash -" + " ".repeat(4100) + "Birch\n") == answered("""
             1
      Ash    ○
      Birch  ○

      ○ open   ● secured   × cut
      """)
  })
}

// Pads the line to this many bytes. A no-break space has two, but would stop `done` from being
// read.
fn Line.padded(self, size: Int) -> Text {
  wide = if self is :done(_) { "" } else { "\u{a0}".repeat(100) }
  @written() + wide + " ".repeat(size - @written().size - wide.size)
}

// A terminal takes a CR for Enter, so a comment with a link after its CR arrives as two lines.
fn Line.as_typed(self) -> List<Line> {
  text = @written()
  (comment, some(link)) = text.cut('\r') else return [self]
  [:remark(comment), :villages(link)]
}

test "a line of any kind is left out if it's long, but only at a terminal" (seed: u64)
    with scenarios {
  set_time_limit(120s)
  var rng = random.new(seed), lines: List<Line> = [:villages("Ash - Birch")]
  for _ in 0..6 { lines.push(random_line(edit rng)) }
  sizes = [300, 3999, 4000, 4001, 4095, 5017]
  saved = lines.map(line => line.padded(sizes[rng.below(sizes.size)])).join("\n")

  var typed = "Elm - Tor\n", taken = "Elm - Tor\n", reasons = List<Text>()
  for line in lines.flat_map(line => line.as_typed()) {
    size = sizes[rng.below(sizes.size)]
    if line is :done(_) and size <= 4000 { break }
    typed.add(line.padded(size) + "\n")
    if size > 4000 {
      reasons.push(too_long)
    } else if line is :bad(_, reason) {
      reasons.push(reason)
    } else {
      taken.add(line.written() + "\n")
    }
  }

  with_program(() => {
    process = start_command("show", has_terminal: true)
    process.type_text(typed + Line.done("done").padded(4000) + "\n")
    expect process.wait_for_exit(10m) == 0
    shown = process.terminal_output().replace("\r\n", "\n")
    expect shown.lines().filter(line => line.contains("left out")).map(line => "{line}")
      == reasons.map(reason => "That line was left out: {reason}.")
    expect shown.ends_with("\n" + run_on_file("show", taken).stdout)

    expected = expected_for("show", lines)
    expect run_on_file("show", saved) == expected
    expect run_command("show", input: saved) == expected
  })
}
