// These tests run the real main on a simulated machine. This file has the exit codes, and `check`,
// `suggest` and `show`. The rest are in end_to_end/, which has a file for each subject.
import server/scenarios { CommandResult, run_command }
import ./end_to_end/helpers { answered, run_on_file, square, two_towns }

pub fn with_program(scene: fn()) { scenarios.run(main, autostart: false, scene) }

test "a bad map, a missing file and a bad command are each refused" with scenarios {
  with_program(() => {
    expect run_command("check", input: "a - b\n\nb - B\n") == CommandResult {
      exit_code: 1,
      stderr: "village: line 3: a link can't join a village to itself\n",
    }

    expect run_command("check")
      == CommandResult { exit_code: 1, stderr: "village: a map needs at least two villages\n" }
    expect run_command("check x")
      == CommandResult { exit_code: 2, stderr: "village: \"x\": no such file or folder\n" }
    expect run_command("juggle").exit_code == 2
  })
}

test "a safe map is shown its two trees" with scenarios {
  with_program(() => {
    expect run_on_file("check", square) == answered("""
      4 villages, 6 links

      If the cutter moves first, the securer wins.
      If the securer moves first, the securer wins.

      These two trees share no link, and each joins every village. When a link of one
      is cut, securing a link of the other mends it.

      Tree A
          1  Ash - Birch
          2  Birch - Cedar
          3  Cedar - Dale

      Tree B
          4  Dale - Ash
          5  Ash - Cedar
          6  Birch - Dale
      """)
  })
}

test "a weak map is shown its bottleneck" with scenarios {
  with_program(() => {
    expect run_command("check", input: two_towns) == answered("""
      4 villages, 5 links

      If the cutter moves first, the cutter wins.
      If the securer moves first, the securer wins.

      Two trees would need 2 links between these 2 groups. They have 1, which is 1 too
      few. Securing the right link would make up for it, so whoever moves next wins.

      Groups
        (Ash, Birch)
        (Cedar, Dale)

      Links between the groups
          3  Ash - Cedar

      Tree A is whole: 1, 3, 4
      Tree B is in two halves: 2, 5
      """)
  })
}

test "a weak map is told which link to add, and then it's safe" with scenarios {
  with_program(() => {
    expect run_on_file("suggest", two_towns) == answered("""
      With 1 new link, the securer wins even if the cutter moves first. No fewer would
      do.

        Birch - Dale

      Any other link between two of these groups would do as well.

      Groups
        (Ash, Birch)
        (Cedar, Dale)
      """)
    expect run_command("suggest", input: two_towns + "  Birch - Dale\n")
      == answered("The securer wins whoever moves first, so no new link is needed.")
  })
}

test "a map that's two links short is told what one of them would do" with scenarios {
  with_program(() => {
    expect run_on_file("suggest", "Ash - Birch - Cedar - Dale - Ash\n") == answered("""
      With 2 new links, the securer wins even if the cutter moves first. No fewer
      would do.

        Ash - Cedar
        Birch - Dale

      With any 1 of them, the securer wins by moving first. You can also start with
      any other link between two of these groups, and then ask again.

      Groups
        (Ash)
        (Birch)
        (Cedar)
        (Dale)
      """)
  })
}

test "a full map is told how to make room" with scenarios {
  with_program(() => {
    advice = run_command("suggest", input: "a - b\n".repeat(256) + "c -\n").stdout
    expect advice.contains("With any 1 of them, the securer wins by moving first.")
    expect advice.contains(
      "drop any 2 of these to make room.\n\nLinks that aren't needed\n    3  a"
    )
  })
}

test "a map can be drawn" with scenarios {
  with_program(() => {
    expect run_on_file("show", two_towns) == answered("""
             1  2  3  4  5
      Ash    ○  ○  ○  ·  ·
      Birch  ○  ○  │  ·  ·
      Cedar  ·  ·  ○  ○  ○
      Dale   ·  ·  ·  ○  ○

      ○ open   ● secured   × cut
      """)
  })
}
