// The command `plan`: what it chooses, what it refuses, the map that it prints, and its warnings.
import random
import server/scenarios { CommandResult, run_command }
import /src/main { with_program }
import /src/model
import /src/printed
import ./helpers {
  after_done, answered, pick, refused, refused_route, river, run_on_file, run_plan, square,
  with_invisibles,
}

const river_routes = """
  # Surveyed in spring
  Cedar - Tor: 9000
  Elm - Holt: 100
  Cedar - Elm: 3400
  glen - TOR: 900
  Ford - Tor: 1100
  """

const bad_cost = "end a route with a colon and a cost of one to nine digits, as in Glen - Tor: 900"

fn already_linked(link: Str) -> Text {
  "village: {link} already has a link, so delete this route if it's been built\n"
}

test "the cheapest routes that make the river safe are planned" with scenarios {
  with_program(() => {
    expect run_plan(river, river_routes, each("", "--budget 4300", "--budget 999999999999"))
      == answered("""
        Build 2 routes, at a cost of 4300.

          Cedar - Elm: 3400
          Glen - Tor: 900

        No cheaper choice makes the map safe.

        9 villages, 18 links

        If the cutter moves first, the securer wins.
        If the securer moves first, the securer wins.

        These two trees share no link, and each joins every village. When a link of one
        is cut, securing a link of the other mends it.

        Tree A
            1  Ash - Birch
            2  Birch - Cedar
            3  Cedar - Dale
            8  Elm - Ford
            9  Ford - Glen
           10  Glen - Holt
           15  Dale - Elm
           16  Holt - Tor

        Tree B
            4  Dale - Ash
            5  Ash - Cedar
            6  Birch - Dale
           11  Holt - Elm
           12  Elm - Glen
           13  Ford - Holt
           17  Cedar - Elm
           18  Glen - Tor

        In neither tree
            7  Ash - Birch
           14  Ford - Glen
        """)
  })
}

test "a budget that falls short is told what would do" with scenarios {
  with_program(() => {
    expect run_plan(river, river_routes, "--budget 4299") == answered("""
      Build 1 route, at a cost of 900.

        Glen - Tor: 900

      A budget of 4300 would make the map safe.

      9 villages, 17 links

      If the cutter moves first, the cutter wins.
      If the securer moves first, the securer wins.

      Two trees would need 2 links between these 2 groups. They have 1, which is 1 too
      few. Securing the right link would make up for it, so whoever moves next wins.

      Groups
        (Ash, Birch, Cedar, Dale)
        (Elm, Ford, Glen, Holt, Tor)

      Links between the groups
         15  Dale - Elm

      Tree A is whole: 1, 2, 3, 8, 9, 10, 15, 16
      Tree B is in two halves: 4, 5, 6, 11, 12, 13, 17
      """)
  })
}

test "joining a cut-off village matters more than two reinforcements" with scenarios {
  with_program(() => {
    routes = "Ash - Cedar: 100\nAsh - Birch: 200\nTor - Cedar: 500\n"
    expect run_plan("Ash - Birch - Cedar\nTor -\n", routes, "--budget 599") == answered("""
      Build 1 route, at a cost of 500.

        Tor - Cedar: 500

      Even with every route, the map would be 1 link short.

      4 villages, 3 links

      If the cutter moves first, the cutter wins.
      If the securer moves first, the cutter wins.

      Two trees would need 6 links between these 4 groups. They have 3, which is 3 too
      few. One move can make up for only one, so the cutter wins.

      Groups
        (Ash)
        (Birch)
        (Cedar)
        (Tor)

      Links between the groups
          1  Ash - Birch
          2  Birch - Cedar
          3  Tor - Cedar
      """)
  })
}

test "a plan that isn't safe can leave a link whose loss alone splits the map" with scenarios {
  with_program(() => {
    routes = "Ash - Birch: 1\nAsh - Cedar: 5\n"
    expect run_plan("Ash - Birch - Cedar\n", routes, "--budget 5").stdout.starts_with(
      "Build 1 route, at a cost of 1.\n\n  Ash - Birch: 1\n\nA budget of 6 would make the map safe."
    )
  })
}

test "of two free routes that would do the same, the earlier is planned" with scenarios {
  with_program(() => {
    routes = "Ash - Birch: 70\nBirch - Cedar: 0\nAsh - Cedar: 0\n\ndone\n# Tor is still to survey\n"
    answer = answered("""
      Build 1 route, at a cost of 0.

        Birch - Cedar: 0

      Even with every route, the map would be 1 link short.

      4 villages, 5 links

      If the cutter moves first, the cutter wins.
      If the securer moves first, the securer wins.

      Two trees would need 2 links between these 2 groups. They have 1, which is 1 too
      few. Securing the right link would make up for it, so whoever moves next wins.

      Groups
        (Ash, Birch, Cedar)
        (Tor)

      Links between the groups
          4  Cedar - Tor

      Tree A is whole: 1, 2, 4
      Tree B is in two halves: 3, 5
      """)
    expect run_plan("Ash - Birch - Cedar - Ash\nCedar - Tor\n", routes)
      == CommandResult { ..answer, stderr: already_linked("Birch - Cedar") }
  })
}

test "a safe map is given nothing, even for free" with scenarios {
  with_program(() => {
    expect run_plan("Ash - Birch - Ash\n", "Ash - Birch: 0\n", "--budget 0") == answered("""
      Build nothing.

      The map is already safe.

      2 villages, 2 links

      If the cutter moves first, the securer wins.
      If the securer moves first, the securer wins.

      These two trees share no link, and each joins every village. When a link of one
      is cut, securing a link of the other mends it.

      Tree A
          1  Ash - Birch

      Tree B
          2  Birch - Ash
      """)
  })
}

test "no routes at all is a list of routes" with scenarios {
  with_program(() => {
    expect run_plan("Ash -\nTor -\n", each("", "# None yet\n", "done\n")).stdout.starts_with(
      "Build nothing.\n\nEven with every route, the map would be 2 links short.\n\n2 v"
    )
  })
}

test "a bad route is refused with its line, and what to mend" with scenarios {
  (routes, line_number, reason) = each(
    ("# Quotes\nAsh - Tor: 900\nBirch - Tore: 700\n", 3, "Tore isn't on the map"),
    ("Ash - Tor: 1,200\n", 1, bad_cost),
    ("\u{feff}Ash - Tor: 1\r\n\r\nAsh - Tor\r\n", 3, bad_cost),
    (
      "Ash - Birch - Tor: 5",
      1,
      "a route joins just two villages, so give each link a line of its own",
    ),
    ("Ash - ash: 5", 1, "a link can't join a village to itself"),
    ("Ash - Tor: 5\n Done\n# Later\nAsh - Tor: 5\n", 4, after_done),
    ("Ash - Tor: 5\n Done\n# Later\nBirch - Tor: 5\n", 4, after_done),
  )
  with_program(() => {
    expect run_plan("Ash - Birch - Tor\n", routes) == refused_route(line_number, reason)
  })
}

test "a mistake in the map comes before any in the routes" with scenarios {
  with_program(() => {
    expect run_plan("Ash - Birch\ndone\nTor -\n", "Ash\n") == refused(3, after_done)
    expect run_plan("Ash -\n", "Ash\n")
      == CommandResult { exit_code: 1, stderr: "village: a map needs at least two villages\n" }
    expect run_command("plan map.txt missing").exit_code == 1
    expect run_on_file("plan", square, "missing")
      == CommandResult { exit_code: 2, stderr: "village: \"missing\": no such file or folder\n" }
  })
}

test "plan needs both files, and a budget of one to twelve digits" with scenarios {
  with_program(() => {
    expect run_plan(river, river_routes, "--budget 000000004300") == run_plan(river, river_routes)
    for budget in [
      "", "-1", "+1", "1,000", "1_000", "1.0", "1e3", "0x10", "1000000000000", "0000000000001",
    ] {
      result = run_plan(river, river_routes, "--budget={budget}")
      expect result.exit_code == 2 and result.stdout == ""
    }

    expect run_command(each("plan", "plan map.txt"), input: river_routes).exit_code == 2
  })
}

test "a plan may fill the map, but not pass its limit" with scenarios {
  map = "Ash - Birch\n".repeat(255) + "Tor -\n"
  routes = "Ash - Tor: 1\nBirch - Tor: 2\n"
  with_program(() => {
    expect run_plan(map, routes, "--budget 2").stdout
      .contains("A budget of 3 would make the map safe.\n\n3 villages, 256 links")
    expect run_plan(map, routes, each("", "--map"))
      == CommandResult { exit_code: 1, stderr: "village: a map can have at most 256 links\n" }
  })
}

test "the planned map can be printed alone" with scenarios {
  routes = """
    Ash - Mast: North:5
    Birch - Ash : 5
    Ash - mast: north: 005
    Birch - Mast: North: 5
    """
  with_program(() => {
    answer = answered("""
      Mast: North -
      Ash -
      Birch -
      Ash - Birch
      Ash - Mast: North
      Birch - Ash
      Ash - Mast: North
      """)
    expect run_plan("Mast: North -\nAsh - Birch\n", routes, "--map")
      == CommandResult { ..answer, stderr: already_linked("Birch - Ash") }
  })
}

// Each of these could be taken for something else, at the start of a line or before a colon.
const awkward_names: List<Text> = [
  "done",
  "Mast: 5b",
  ":",
  "7",
  "Saint-Denis",
  "\u{301}a",
  "Old  É. Mill",
  "\u{feff}Ash",
]

test "the printed map reads back as the one that was planned" (seed: u64) with scenarios {
  var rng = random.new(seed), graph = model.random_graph(seed, awkward_names.size, 256)
  graph.pairs.truncate(rng.below(graph.pairs.size + 1))
  var names = copy awkward_names
  rng.shuffle(edit names)

  var lines = names[..graph.villages].map(name => "{name} -")
    + graph.pairs.map(((from, to)) => "{names[from]} - {names[to]}")
  rng.shuffle(edit lines)
  map = with_invisibles(edit rng, "# The map\n" + lines.join("\n"))
  routes = model.random_quotes(edit rng, graph.villages, rng.below(20))
    .map(quote => "{names[quote.pair.0]} - {names[quote.pair.1]}: {quote.cost}\n")
    .join("")
  budget = pick(edit rng, ["", "--budget {rng.below(20)}"])
  with_program(() => {
    saved = run_plan(map, routes, "--map {budget}").stdout
    answer = run_plan(map, routes, budget).stdout
    checked = run_on_file("check", saved)
    expect checked.exit_code == 0 and answer.ends_with(".\n\n{checked.stdout}")
    expect run_command("check", input: saved) == checked
    expect run_plan(saved, "", "--map").stdout == saved
  })
}

test "a name that begins with a byte-order mark keeps it in the printed map" with scenarios {
  with_program(() => {
    saved = run_plan("# Joined\n\u{feff}Ash - \u{feff}Tor\n", "", "--map").stdout
    expect saved == " \u{feff}Ash -\n \u{feff}Tor -\n\u{feff}Ash - \u{feff}Tor\n"
    expect run_plan(saved, "", "--map").stdout == saved
  })
}

test "planning in stages warns of the route that's already built" with scenarios {
  with_program(() => {
    routes = "tor - ASH: 900\nBirch - Tor: 5000\n"
    first = run_plan("Ash - Birch - Ash\nTor -\n", "Ash - Tor: 900\n", "--budget 1000 --map")
    expect first == answered("Ash -\nBirch -\nTor -\nAsh - Birch\nBirch - Ash\nAsh - Tor")
    expect run_plan(first.stdout, routes, "--map")
      == CommandResult { stdout: "{first.stdout}Tor - Ash\n", stderr: already_linked("Tor - Ash") }
  })
}

test "a plan warns of just the routes that double a link of the map" (seed: u64) with scenarios {
  var rng = random.new(seed), graph = model.random_graph(seed, 8, 256)
  graph.pairs.truncate(rng.below(graph.pairs.size + 1))
  map = printed.map_text(graph)
  routes = model.random_quotes(edit rng, graph.villages, rng.below(30))
    .map(quote => "{printed.pair_text(quote.pair).upper_ascii()}: {quote.cost}\n")
    .join("")
  budget = pick(edit rng, ["", "--budget {rng.below(20)}"])
  linked = graph.pairs.map(pair => printed.pair_text(pair))
    + graph.pairs.map(((from, to)) => printed.pair_text((to, from)))
  with_program(() => {
    answer = run_plan(map, routes, budget)
    var warnings = ""
    for line in answer.stdout.cut_text(" villages, ").0.lines() {
      (link, some(_)) = line.trim().cut(':') else continue
      if linked.has(link) { warnings.add(already_linked(link)) }
    }

    for result in [answer, run_plan(map, routes, "--map {budget}")] {
      expect result.exit_code == 0 and result.stderr == warnings
    }
  })
}

test "a warning has the whole of a name, however long or odd it is" with scenarios {
  name = each("Ash".repeat(1000), "\u{feff}A\u{200c}sh", "\"Ash\" \\ \{x}")
  with_program(() => {
    expect run_plan("Tor - {name}\n", "Tor - {name}: 1\n").stderr == already_linked("Tor - {name}")
  })
}

test "a refused plan gets no warning" with scenarios {
  map = "Ash - Birch\n".repeat(254) + "Birch - Tor\nElm -\n"
  with_program(() => {
    expect run_plan(map, "Birch - Tor: 1\nElm - Ash: 2\n", each("", "--map"))
      == CommandResult { exit_code: 1, stderr: "village: a map can have at most 256 links\n" }
  })
}
