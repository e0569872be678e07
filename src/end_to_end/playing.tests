// The commands `play` and `watch`: prompts and quitting, how a game ends, and spares.
import server/scenarios { becomes_true, run_command, start_command }
import /src/main { with_program }
import ./helpers { answered, run_on_file, square, two_towns }

const how_to_play = """
  Type a link's number, or its villages with a dash between them. The dash needs
  a space on each side. Or type:
    hint  show the best move
    why   show who's winning now, and the evidence
    map   draw the map again
    help  show this list
    quit  stop playing
  """

test "a map can be typed in and then played, and each prompt shows before it waits" with scenarios {
  with_program(() => {
    process = start_command("play --as cutter", has_terminal: true)
    process.type_text("Ash - Birch\ndone\n")
    expect becomes_true(1s, () => process.terminal_output().ends_with("Which link will you cut? "))
    process.type_text("1\n")
    expect process.wait_for_exit(1m) == 0
    expect process.terminal_output().contains("Ash is cut off. You win!")
  })
}

test "quitting, or the end of the input, leaves the game unfinished" with scenarios {
  with_program(() => {
    result = run_on_file("play", square, "--first securer", input: each("", "Quit\n1\n"))
    expect result.exit_code == 0 and result.stdout.ends_with("The game is left unfinished.\n")
    expect not result.stdout.contains("The computer cuts")
  })
}

test "the computer can play both sides, and moving first decides a close map" with scenarios {
  with_program(() => {
    expect run_on_file("watch", two_towns) == answered("""
      The cutter cuts link 3 (Ash - Cedar).
        It's one of the few links in the bottleneck.

             1  2  3  4  5
      Ash    ○  ○  ×  ·  ·
      Birch  ○  ○  ·  ·  ·
      Cedar  ·  ·  ×  ○  ○
      Dale   ·  ·  ·  ○  ○

      ○ open   ● secured   × cut

      Ash and Birch are cut off. The cutter wins.
      """)
    expect run_on_file("watch", two_towns, "--first securer").stdout
      .ends_with("The securer wins.\n")
  })
}

test "a player who asks why, mistypes and then slips is answered each time" with scenarios {
  with_program(() => {
    map = "Ash - Birch - Ash - Cedar\n"
    moves = "why\nBirch - Cedar\nAsh - Tor\n4\nbirch - ASH\n"
    expect run_on_file("play", map, "--first securer", input: moves) == answered("""
      You're the securer. Secure links until they join every village, before the
      computer cuts any off. With the best play, you can win.

      {how_to_play}

             1  2  3
      Ash    ○  ○  ○
      Birch  ○  ○  │
      Cedar  ·  ·  ○

      ○ open   ● secured   × cut

      Which link will you secure?{" "}
      With the best play, you can win.

      Two trees would need 2 links between these 2 groups. They have 1, which is 1 too
      few. Securing the right link would make up for it, so whoever moves next wins.

      Groups
        (Ash, Birch)
        (Cedar)

      Links between the groups
          3  Ash - Cedar

      Tree A is whole: 1, 3
      Tree B is in two halves: 2

      Which link will you secure?{" "}
      No link joins those two villages.

      Which link will you secure?{" "}
      There's no village called "Tor".

      Which link will you secure?{" "}
      No link has that number.

      Which link will you secure?{" "}
      You secure link 1 (Ash - Birch).

      The computer cuts link 3 (Ash - Cedar).

             1  2  3
      Ash    ●  ○  ×
      Birch  ●  ○  ·
      Cedar  ·  ·  ×

      ○ open   ● secured   × cut

      Cedar is cut off. The computer wins.

      You were winning until you secured link 1 (Ash - Birch). A winning move was link
      3 (Ash - Cedar). One tree is in two halves, and this link of the other tree
      joins them.
      """)
  })
}

test "the ending names every village outside the largest piece" with scenarios {
  with_program(() => {
    expect run_on_file("watch", "Ash - Birch - Cedar - Ash\nElm -\nFord - Glen\n") == answered("""

             1  2  3  4
      Ash    ○  ·  ○  ·
      Birch  ○  ○  │  ·
      Cedar  ·  ○  ○  ·
      Elm    ·  ·  ·  ·
      Ford   ·  ·  ·  ○
      Glen   ·  ·  ·  ○

      ○ open   ● secured   × cut

      Elm, Ford and Glen are cut off. The cutter wins.
      """)
    expect run_command("play map.txt").stdout
      .contains("\nElm, Ford and Glen are cut off. The computer wins.\n")
  })
}

test "of two largest pieces, the one whose first village is later isn't cut off" with scenarios {
  with_program(() => {
    expect run_on_file("watch", "Ash -\nBirch -\nTor -\nBirch - Cedar\nDale - Ash\n")
      == answered("""

               1  2
        Ash    ·  ○
        Birch  ○  │
        Tor    │  │
        Cedar  ○  │
        Dale   ·  ○

        ○ open   ● secured   × cut

        Ash, Tor and Dale are cut off. The cutter wins.
        """)
  })
}

test "the spare takes over, and other replies give no reason" with scenarios {
  map = "Ash - Birch - Cedar - Ash - Birch\n"
  with_program(() => {
    expect run_on_file("play", map, "--as cutter", input: "1\n2\n") == answered("""
      You're the cutter. Cut the map in two, before the computer's secured links join
      every village. With the best play, the computer wins.

      {how_to_play}

             1  2  3  4
      Ash    ○  ·  ○  ○
      Birch  ○  ○  │  ○
      Cedar  ·  ○  ○  ·

      ○ open   ● secured   × cut

      Which link will you cut?{" "}
      You cut link 1 (Ash - Birch).

      The computer secures link 4 (Ash - Birch).
        It's the spare for the link that was just cut.

             1  2  3  4
      Ash    ×  ·  ○  ●
      Birch  ×  ○  │  ●
      Cedar  ·  ○  ○  ·

      ○ open   ● secured   × cut

      Which link will you cut?{" "}
      You cut link 2 (Birch - Cedar).

      The computer secures link 3 (Cedar - Ash).

             1  2  3  4
      Ash    ×  ·  ●  ●
      Birch  ×  ×  ┃  ●
      Cedar  ·  ×  ●  ·

      ○ open   ● secured   × cut

      The secured links join every village. The computer wins.

      No play could have won that game. The check command shows why.
      """)
  })
}

test "the lowest spare is secured, and none is needed once the villages are joined" with scenarios {
  map = "Ash - Birch - Ash - Birch - Ash\nBirch - Cedar - Birch\n"
  with_program(() => {
    expect run_on_file("play", map, "--as cutter", input: "3\n2\n") == answered("""
      You're the cutter. Cut the map in two, before the computer's secured links join
      every village. With the best play, the computer wins.

      {how_to_play}

             1  2  3  4  5  6
      Ash    ○  ○  ○  ○  ·  ·
      Birch  ○  ○  ○  ○  ○  ○
      Cedar  ·  ·  ·  ·  ○  ○

      ○ open   ● secured   × cut

      Which link will you cut?{" "}
      You cut link 3 (Ash - Birch).

      The computer secures link 1 (Ash - Birch).
        It's the spare for the link that was just cut.

             1  2  3  4  5  6
      Ash    ●  ○  ×  ○  ·  ·
      Birch  ●  ○  ×  ○  ○  ○
      Cedar  ·  ·  ·  ·  ○  ○

      ○ open   ● secured   × cut

      Which link will you cut?{" "}
      You cut link 2 (Birch - Ash).

      The computer secures link 5 (Birch - Cedar).

             1  2  3  4  5  6
      Ash    ●  ×  ×  ○  ·  ·
      Birch  ●  ×  ×  ○  ●  ○
      Cedar  ·  ·  ·  ·  ●  ○

      ○ open   ● secured   × cut

      The secured links join every village. The computer wins.

      No play could have won that game. The check command shows why.
      """)
  })
}

test "the spare's reason is given every time" with scenarios {
  map = "Ash - Birch - Cedar - Dale - Ash\nDale - Cedar\nBirch - Ash\nCedar - Birch\n"
  with_program(() => {
    expect run_on_file("play", map, "--as cutter", input: "cedar - dale\n6\n7\n") == answered("""
      You're the cutter. Cut the map in two, before the computer's secured links join
      every village. With the best play, the computer wins.

      {how_to_play}

             1  2  3  4  5  6  7
      Ash    ○  ·  ·  ○  ·  ○  ·
      Birch  ○  ○  ·  │  ·  ○  ○
      Cedar  ·  ○  ○  │  ○  ·  ○
      Dale   ·  ·  ○  ○  ○  ·  ·

      ○ open   ● secured   × cut

      Which link will you cut?{" "}
      You cut link 3 (Cedar - Dale).

      The computer secures link 5 (Dale - Cedar).
        It's the spare for the link that was just cut.

             1  2  3  4  5  6  7
      Ash    ○  ·  ·  ○  ·  ○  ·
      Birch  ○  ○  ·  │  ·  ○  ○
      Cedar  ·  ○  ×  │  ●  ·  ○
      Dale   ·  ·  ×  ○  ●  ·  ·

      ○ open   ● secured   × cut

      Which link will you cut?{" "}
      You cut link 6 (Birch - Ash).

      The computer secures link 1 (Ash - Birch).
        It's the spare for the link that was just cut.

             1  2  3  4  5  6  7
      Ash    ●  ·  ·  ○  ·  ×  ·
      Birch  ●  ○  ·  │  ·  ×  ○
      Cedar  ·  ○  ×  │  ●  ·  ○
      Dale   ·  ·  ×  ○  ●  ·  ·

      ○ open   ● secured   × cut

      Which link will you cut?{" "}
      You cut link 7 (Cedar - Birch).

      The computer secures link 2 (Birch - Cedar).
        It's the spare for the link that was just cut.

             1  2  3  4  5  6  7
      Ash    ●  ·  ·  ○  ·  ×  ·
      Birch  ●  ●  ·  │  ·  ×  ×
      Cedar  ·  ●  ×  │  ●  ·  ×
      Dale   ·  ·  ×  ○  ●  ·  ·

      ○ open   ● secured   × cut

      The secured links join every village. The computer wins.

      No play could have won that game. The check command shows why.
      """)
  })
}

test "the spare is secured in a lost game too" with scenarios {
  map = "Birch - Cedar - Dale\nAsh - Birch - Ash\n"
  with_program(() => {
    expect run_on_file("play", map, "--as cutter", input: "3\n2\n") == answered("""
      You're the cutter. Cut the map in two, before the computer's secured links join
      every village. With the best play, you can win.

      {how_to_play}

             1  2  3  4
      Birch  ○  ·  ○  ○
      Cedar  ○  ○  │  │
      Dale   ·  ○  │  │
      Ash    ·  ·  ○  ○

      ○ open   ● secured   × cut

      Which link will you cut?{" "}
      You cut link 3 (Ash - Birch).

      The computer secures link 4 (Birch - Ash).
        It's the spare for the link that was just cut.

             1  2  3  4
      Birch  ○  ·  ×  ●
      Cedar  ○  ○  ·  ┃
      Dale   ·  ○  ·  ┃
      Ash    ·  ·  ×  ●

      ○ open   ● secured   × cut

      Which link will you cut?{" "}
      You cut link 2 (Cedar - Dale).

             1  2  3  4
      Birch  ○  ·  ×  ●
      Cedar  ○  ×  ·  ┃
      Dale   ·  ×  ·  ┃
      Ash    ·  ·  ×  ●

      ○ open   ● secured   × cut

      Dale is cut off. You win!
      """)
  })
}

test "a spare that would lose a won game is passed over, with no reason given" with scenarios {
  with_program(() => {
    map = "Ash - Birch - Ash - Birch - Cedar\n"
    expect run_on_file("play", map, "--as cutter", input: "1\n") == answered("""
      You're the cutter. Cut the map in two, before the computer's secured links join
      every village. With the best play, you can win.

      {how_to_play}

             1  2  3  4
      Ash    ○  ○  ○  ·
      Birch  ○  ○  ○  ○
      Cedar  ·  ·  ·  ○

      ○ open   ● secured   × cut

      Which link will you cut?{" "}
      You cut link 1 (Ash - Birch).

      The computer secures link 4 (Birch - Cedar).

             1  2  3  4
      Ash    ×  ○  ○  ·
      Birch  ×  ○  ○  ●
      Cedar  ·  ·  ·  ●

      ○ open   ● secured   × cut

      Which link will you cut?{" "}
      The game is left unfinished.
      """)
  })
}

test "watch gives the spare as a reason" with scenarios {
  map = "Ash - Birch - Cedar - Ash - Birch\n"
  with_program(() => {
    expect run_on_file("watch", map) == answered("""
      The cutter cuts link 2 (Birch - Cedar).
        A perfect securer wins from here, but this tests a weak spot.
      The securer secures link 3 (Cedar - Ash).
        One tree is in two halves, and this link of the other tree joins them.
      The cutter cuts link 1 (Ash - Birch).
      The securer secures link 4 (Ash - Birch).
        It's the spare for the link that was just cut.

             1  2  3  4
      Ash    ×  ·  ●  ●
      Birch  ×  ×  ┃  ●
      Cedar  ·  ×  ●  ·

      ○ open   ● secured   × cut

      The secured links join every village. The securer wins.
      """)
  })
}

test "watch doesn't repeat that reason" with scenarios {
  map = "Ash - Birch - Cedar - Dale - Cedar - Birch - Ash\n"
  with_program(() => {
    expect run_on_file("watch", map) == answered("""
      The cutter cuts link 1 (Ash - Birch).
        A perfect securer wins from here, but this tests a weak spot.
      The securer secures link 6 (Birch - Ash).
        It's the spare for the link that was just cut.
      The cutter cuts link 2 (Birch - Cedar).
      The securer secures link 5 (Cedar - Birch).
      The cutter cuts link 3 (Cedar - Dale).
      The securer secures link 4 (Dale - Cedar).

             1  2  3  4  5  6
      Ash    ×  ·  ·  ·  ·  ●
      Birch  ×  ×  ·  ·  ●  ●
      Cedar  ·  ×  ×  ●  ●  ·
      Dale   ·  ·  ×  ●  ·  ·

      ○ open   ● secured   × cut

      The secured links join every village. The securer wins.
      """)
  })
}

test "the hint is the spare, even after a refused move" with scenarios {
  map = "Ash - Birch - Cedar - Ash - Birch - Cedar - Ash\n"
  with_program(() => {
    expect run_on_file("play", map, input: "hint\n1\nhint\nquit\n") == answered("""
      You're the securer. Secure links until they join every village, before the
      computer cuts any off. With the best play, you can win.

      {how_to_play}

      The computer cuts link 1 (Ash - Birch).

             1  2  3  4  5  6
      Ash    ×  ·  ○  ○  ·  ○
      Birch  ×  ○  │  ○  ○  │
      Cedar  ·  ○  ○  ·  ○  ○

      ○ open   ● secured   × cut

      Which link will you secure?{" "}
      Try link 4 (Ash - Birch). It's the spare for the link that was just cut.

      Which link will you secure?{" "}
      That link has been cut, and won't come back.

      Which link will you secure?{" "}
      Try link 4 (Ash - Birch). It's the spare for the link that was just cut.

      Which link will you secure?{" "}
      The game is left unfinished.
      """)
  })
}
