# Keep the Village Connected

A terminal game that shows why a community network needs spare links. You enter a map of villages.
Then two sides take turns: the **cutter** cuts a link for good, and the **securer** makes one
permanent. The securer wins by joining every village with secured links, and the cutter by splitting
the map. The computer plays either side, and never loses a game that it can win.

## Running it

    stet build
    tmp/main play maps/valley.txt                # you secure, and the computer cuts first
    tmp/main play maps/river.txt --as cutter --first securer
    tmp/main play                                # type in a map of your own first
    tmp/main watch maps/valley.txt               # the computer plays both sides
    tmp/main check maps/river.txt                # who wins, and the evidence
    tmp/main suggest maps/river.txt              # the fewest new links that change the winner
    tmp/main show maps/valley.txt                # draw the map

A map has a line for each link, or for a chain of them. It can have up to 64 villages and 256 links.
It ends at the end of the input, or at a line that says `done`.

    # A comment has a line of its own.
    Ash - Upper Mill
    Upper Mill - Cedar - Dale - Ash
    # A village that has no link yet:
    Tor -

Each village is drawn as a row, and each link as a numbered column. Here link 3 joins Ash to Cedar:

           1  2  3  4  5
    Ash    ×  ○  ●  ·  ·
    Birch  ×  ○  ┃  ·  ·
    Cedar  ·  ·  ●  ○  ○
    Dale   ·  ·  ·  ○  ○

    ○ open   ● secured   × cut

To move, type a link's number, or its villages, as in `Ash - Birch`. You can also type `hint`, `why`,
`map`, `help` or `quit`. If you lose a game that you could have won, you're told where you slipped.

The exit code is 0 whoever wins, 1 for a mistake in the map, and 2 for a bad command line or input or
output that fails.

## How it knows
With the cutter moving first, the securer wins just when the map has two spanning trees that share no
link: when a link of one is cut, a link of the other mends it. Otherwise the villages fall into some
number of groups, k, with fewer than 2(k - 1) links between them, and the cutter attacks those. If
the map is only one link short, whoever moves first wins.

Matroid partitioning (src/partition.stet) finds the trees or the groups, by swapping links between
two forests. Sets of links and villages are bit masks, so a path in a tree takes one XOR, and a
connectivity test takes one for each village. On maps of 64 villages and up to 256 links, `check` took
about 1 ms, and a whole game of `watch` 2 to 5 ms.

## What's proved, checked and tested
**Proved,** for every map and position:
- A secured link is never cut, and a cut link never returns, whatever is typed.
- A move changes just one link and passes the turn. Any open link can be played until the game is
  won, and nothing else can.
- The securer is declared the winner exactly when secured links join every village, and the cutter
  exactly when the uncut links don't.
- A line of a map that's refused changes nothing.

**Checked on every call.** It's proved that these checks can't be skipped. If one failed, the program
would stop with an error rather than give a wrong answer.
- Each verdict has two spanning trees that share no link, or groups with too few links between them.
  Given the trees, it's proved that no single cut can split the map.
- If the verdict favors the computer before its move, it still does afterward. So it does for a hint.

**Only tested:**
- That those checks always pass, and that the side a verdict favors really wins. Both are compared
  with a search of every line of play, on every map of 3 villages with up to three links between any
  two, 4 with up to two, and 5 with up to one. On each, the computer wins every won game against every
  reply. Larger maps get random games.
- That the suggested links change the winner, and that no fewer would.
- Reading maps and moves, passing turns between you and the computer, drawing, and putting the
  winner and the evidence into words.
