// How a line is split into names, and what a name can hold: dashes, marks that run two links
// together, endings like a cost, and characters that don't show.
import random
import unicode
import server/scenarios { run_command }
import /src/main { with_program }
import /src/model
import /src/printed
import ./helpers {
  answered, names_drawn, no_dash, pick, refused, refused_route, river, run_on_file, run_plan,
  stray_dash, with_invisibles, words_seen,
}

const run_together =
  "a name can't contain a comma, semicolon or tab, so give each link its own line"

const like_a_cost = "a name can't end in a colon and a number, which looks like a route's cost"
const separators: List<Text> = ["-", "–", "—"]
const dashes: List<Text> = ["-", "–", "—", "−"]
const spaces: List<Text> = [" ", "  ", "\u{a0}", "\u{2003} "]
const tabs: List<Text> = ["\t", " \t", "\t ", "\t\t", "\u{a0}\t\u{a0}"]

test "a hyphen, an en dash and an em dash each separate villages" with scenarios {
  dash = each(separators)
  with_program(() => {
    expect run_on_file("show", "Ash {dash} Birch {dash} Cedar\n") == answered("""
             1  2
      Ash    ○  ·
      Birch  ○  ○
      Cedar  ·  ○

      ○ open   ● secured   × cut
      """)
    expect run_command("play map.txt --as cutter", input: "Birch {dash} Cedar\n").stdout
      .contains("You cut link 2 (Birch - Cedar).")
  })
}

test "a slip in a dash doesn't turn a triangle into two villages" with scenarios {
  slip = each("Birch -Cedar", "Birch- Cedar", "Birch -- Cedar", "Birch − Cedar")
  with_program(() => {
    expect run_on_file("check", "Ash - {slip} - Ash\n") == refused(1, stray_dash)
    expect run_command("suggest", input: "Ash - Birch\nDale - {slip} - Ash\n")
      == refused(2, stray_dash)
  })
}

test "a dash may be inside a word of a name, but not at either end" (seed: u64) with scenarios {
  var rng = random.new(seed)
  (dash, other) = (pick(edit rng, dashes), pick(edit rng, dashes))
  fine = ["Mill", "Saint{dash}Denis", "a{dash}{other}é"]
  stray = ["{dash}Mill", "Mill{dash}", "{dash}é{other}", "{dash}{other}", "−"]

  // One word of one name is tried, which may be the whole name. A single name has no separator.
  var names = List.filled_by(1 + rng.below(4), village => "v{village}")
  tried_at = rng.below(names.size)
  before = pick(edit rng, ["", "Old ", "\tOld ", "Old\u{a0}"])
  after = pick(edit rng, ["", " End"])
  separator = pick(edit rng, separators)
  with_program(() => {
    for word in fine[..] + stray {
      names[tried_at] = before + word + after
      map = with_invisibles(edit rng, "# {word} -- {dash}\n" + names.join(" {separator} "))
      result = run_on_file("show", map)
      if names.size == 1 {
        expect result == refused(2, no_dash)
      } else if stray.has(word) {
        expect result == refused(2, stray_dash)
      } else {
        expect names_drawn(result.stdout) == names.map(name => unicode.words(name).join(" "))
      }
    }
  })
}

// Puts the name at either end of a link, among any spaces, tabs and invisible characters. A map and
// a route both have to refuse it for the reason, or with no reason, both have to read it.
fn expect_name(edit rng: random.Rng, name: Str, reason: Text?) {
  var names: List<Text> = [name, "Tor"]
  rng.shuffle(edit names)
  padded = names.map(each => pick(edit rng, spaces + tabs) + each + pick(edit rng, spaces + tabs))
  link = with_invisibles(edit rng, padded.join(pick(edit rng, separators)))
  drawing = run_on_file("show", "# {name}\n{link}\n")
  if reason is some(why) {
    expect drawing == refused(2, why)
    expect run_on_file("show", with_invisibles(edit rng, "{name} -\n")) == refused(1, why)
    expect run_plan("Ash - Tor\n", "# {name}\n{link}: 5\n") == refused_route(2, why)
  } else {
    seen = names.map(each => unicode.words(each).join(" "))
    expect names_drawn(drawing.stdout) == seen
    expect run_plan("{seen[0]} -\n{seen[1]} -\n", "# {name}\n{link}: 5\n").stdout
      .starts_with("Build 1 route, at a cost of 5.\n\n  {seen[0]} - {seen[1]}: 5\n")
  }
}

test "two links on a line aren't taken for one chain" with scenarios {
  with_program(() => {
    expect run_on_file("check", "Ash - Birch, Cedar - Ash\n") == refused(1, run_together)
    expect run_command("suggest", input: "Ash\t-\tBirch\t\nAsh - Birch\tCedar - Ash\n")
      == refused(2, run_together)
    expect run_plan("Ash - Birch - Tor\n", "Ash - Tor: 900\nAsh - Tor; Birch: 700\n")
      == refused_route(2, run_together)
  })
}

test "a tab inside a name is found beside an invisible character, and before a cost is"
    with scenarios {
  with_program(() => {
    map = "\tAsh\t-\tBirch\t\nElm: 5 - Upper\t\u{200b} Mill\n"
    expect run_on_file("show", map) == refused(2, run_together)
  })
}

test "a name can't hold a comma, a semicolon or a tab, though tabs can surround it" (seed: u64)
    with scenarios {
  var rng = random.new(seed)
  (space, tab, mark) = (pick(edit rng, spaces), pick(edit rng, tabs), pick(edit rng, [",", ";"]))
  (before, after) = (pick(edit rng, ["", "Old "]), pick(edit rng, ["", " End"]))
  with_program(() => {
    for gap in ["", space, ".", "/", " → ", " & "] {
      expect_name(edit rng, "{before}Elm{gap}Mill{after}", none)
    }

    for gap in [tab, mark, mark + space, space + mark + space, mark + tab] {
      expect_name(edit rng, "{before}Elm{gap}Mill{after}", run_together)
    }

    for name in [mark, "{mark}Elm{after}", "{before}Elm{mark}"] {
      expect_name(edit rng, name, run_together)
    }
  })
}

test "a route that's pasted into a map isn't taken for a new village" with scenarios {
  with_program(() => {
    expect run_on_file("check", "{river}\n  Cedar - Elm: 3400\n  Glen - Tor: 900\n")
      == refused(9, like_a_cost)

    map = "# Masts,\tgates; cost: 900\n\tMast: North\t-\tMast 2 - Gate:2b\t\n"
    expect run_on_file("show", map) == answered("""
                   1  2
      Mast: North  ○  ·
      Mast 2       ○  ○
      Gate:2b      ·  ○

      ○ open   ● secured   × cut
      """)
  })
}

test "a name can have a colon or a number, but can't end like a cost" (seed: u64) with scenarios {
  var rng = random.new(seed)
  stem = pick(edit rng, ["", "Elm", "Old Elm ", "Mast: North", "12", "Elm: 5", ":"])
  gap = pick(edit rng, spaces + [""])

  // A number can be too long for a cost, or for an Int, and still look like one.
  digits = List.filled_by(1 + rng.below(25), _ => "{rng.below(10)}").join("")
  with_program(() => {
    expect_name(edit rng, "{stem}:{gap}{digits}", like_a_cost)
    for ending in ["", "{digits}b", "b{digits}", "+{digits}", "{digits} 5", "{digits}.5", "٥"] {
      expect_name(edit rng, "{stem}:{gap}{ending}", none)
    }

    expect_name(edit rng, "{pick(edit rng, ["", "Elm", "Elm."])}{gap}{digits}", none)
  })
}

test "ß matches ss, and two spaces match one, but a space can't be left out" with scenarios {
  with_program(() => {
    map = "Maßen - Upper Mill\nupper   MILL - Massen\nUpperMill -\n"
    expect run_command("check", input: map) == answered("""
      3 villages, 2 links

      If the cutter moves first, the cutter wins.
      If the securer moves first, the cutter wins.

      Two trees would need 2 links between these 2 groups. They have 0, which is 2 too
      few. One move can make up for only one, so the cutter wins.

      Groups
        (Maßen, Upper Mill)
        (UpperMill)
      """)
  })
}

test "maps and named moves that look the same give the same game" (seed: u64) with scenarios {
  var rng = random.new(seed)
  graph = model.random_graph(seed, 6, 256)
  map = "# A comment - not a link\n \n  {printed.map_text(graph)} \n".replace("v", "Old v")
  moves = graph.pairs.map(pair => "{printed.pair_text(pair)}\n").join("").replace("v", "old v")
  pasted_map = with_invisibles(edit rng, map)
  pasted_moves = with_invisibles(edit rng, moves)
  with_program(() => {
    plain = run_on_file("play", map, input: moves)
    from_file = run_on_file("play", pasted_map, input: pasted_moves)
    from_pipe = run_command("play", input: "{pasted_map}done\n{pasted_moves}")
    for result in [plain, from_file, from_pipe] {
      expect result.stderr == "" and words_seen(result.stdout) == words_seen(plain.stdout)
    }
  })
}
