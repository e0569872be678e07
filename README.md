# Keep the Village Connected

This is a terminal game that shows volunteers why a community network needs spare links. It's played on
a map of villages and the links between them. Two sides take turns: the **cutter** cuts a link for
good, and the **securer** makes one permanent. The securer wins by joining every village with secured
links, and the cutter wins by splitting the map. The computer plays either side, and never loses a game
that it can win.

The program can also check a map of your own network, suggest new links, and choose which ones to build
within a budget.

## Your first game
Run `stet build` in this folder, which makes the program, tmp/main. Then start a game on a map of three
villages. In this one you type `1`, then `hint`, and then `Ash - Cedar`.

    $ tmp/main play maps/triangle.txt --first securer
    You're the securer. Secure links until they join every village, before the
    computer cuts any off. With the best play, you can win.

    Type a link's number, or its villages with a dash between them. The dash needs
    a space on each side. Or type:
      hint  show the best move
      why   show who's winning now, and the evidence
      map   draw the map again
      help  show this list
      quit  stop playing

           1  2  3
    Ash    ○  ·  ○
    Birch  ○  ○  │
    Cedar  ·  ○  ○

    ○ open   ● secured   × cut

    Which link will you secure? 1

    You secure link 1 (Ash - Birch).

    The computer cuts link 2 (Birch - Cedar).

           1  2  3
    Ash    ●  ·  ○
    Birch  ●  ×  │
    Cedar  ·  ×  ○

    ○ open   ● secured   × cut

    Which link will you secure? hint

    Try link 3 (Cedar - Ash). One tree is in two halves, and this link of the other
    tree joins them.

    Which link will you secure? Ash - Cedar

    You secure link 3 (Cedar - Ash).

           1  2  3
    Ash    ●  ·  ●
    Birch  ●  ×  ┃
    Cedar  ·  ×  ●

    ○ open   ● secured   × cut

    The secured links join every village. You win!

Each village is drawn as a row, and each link as a numbered column that's marked at its two villages.
So link 3 joins Ash to Cedar, and only passes Birch's row. To move, type a link's number or its two
villages. If you lose a game that you could have won, you're told where you slipped.

Now leave out `--first securer`, so that the computer cuts first. You can't win that game, because the
map is one link short. A map is *safe* when the securer wins even if the cutter moves first. Otherwise
it's *short* by the fewest new links that would make it safe.

Here are more things to try:

    tmp/main play maps/valley.txt                # you secure, and the computer cuts first
    tmp/main play maps/river.txt --as cutter --first securer
    tmp/main play                                # type in a map of your own first
    tmp/main watch maps/valley.txt               # the computer plays both sides
    tmp/main check maps/river.txt                # who wins, and the evidence
    tmp/main suggest maps/river.txt              # the fewest new links that change the winner
    tmp/main plan maps/river.txt maps/river-routes.txt   # the cheapest links that can be built
    tmp/main show maps/valley.txt                # draw the map

## Entering your own map
Write your map in a text file, or leave out the file's name and type the map in. A map has a line for
each link, or for a chain of them, with a space on each side of every dash. It can have up to 64
villages and 256 links.

    # A comment has a line of its own.
    Ash - Upper Mill
    Upper Mill - Cedar - Dale - Ash
    # A village that has no link yet:
    Tor -

The map ends at the end of the input, or at a line that says `done`. Names that are only nearly the
same, such as a name and its misspelling, are separate villages, with no warning. So run `check` on a
new map, and look at the count of villages, which it prints first.

## Planning what to build
`suggest` knows nothing of distance or cost, or of which links can be built. `plan FILE ROUTES`
chooses among those that you have quotes for. Here are the routes in maps/river-routes.txt:

    Cedar - Tor: 9000
    Elm - Holt: 100
    Cedar - Elm: 3400
    Glen - Tor: 900
    Ford - Tor: 1100

Each line has two villages of the map, and then a colon and a cost. Each line can be built once, so
repeat it if you could lay a second cable.

    $ tmp/main plan maps/river.txt maps/river-routes.txt
    Build 2 routes, at a cost of 4300.

      Cedar - Elm: 3400
      Glen - Tor: 900

    No cheaper choice makes the map safe.

What `check` says of the planned map comes next. `--budget` limits what the plan may cost, and `--map`
prints only the planned map, so that you can save it and play on it.

    tmp/main plan maps/river.txt maps/river-routes.txt --budget 4299
    tmp/main plan maps/river.txt maps/river-routes.txt --map > tmp/planned.txt
    tmp/main play tmp/planned.txt

Of the choices that are within the budget, the plan is the one that leaves the fewest pieces, then
leaves the map the fewest links short, then costs least, then has the fewest routes, and then has the
earlier line where two first differ. If it isn't safe, you're told the least budget that would be, or
how short the map is even with every route.

A plan that isn't safe goes by how many links the map is short, so it may leave links whose loss alone
splits the map. Take the map `Ash - Birch - Cedar`, the routes `Ash - Birch: 1` and `Ash - Cedar: 5`,
and a budget of 5. Either route leaves the map one link short, so the plan builds the cheaper one, and
Cedar still hangs by a single link.

If you build in stages, delete the routes that you've built before you plan again. Otherwise one can be
chosen a second time, as a second cable. For each chosen route whose villages FILE already links
directly, `plan` writes a warning on standard error, with or without `--map`:

    village: Ash - Tor already has a link, so delete this route if it's been built

## How it knows
With the cutter moving first, the securer wins just when the map has two spanning trees that share no
link: when a link of one is cut, a link of the other mends it. Otherwise the villages fall into some
number of groups, k, with fewer than 2(k - 1) links between them, and the cutter attacks those. If
the map is only one link short, whoever moves first wins.

Matroid partitioning (src/partition.stet) finds the trees or the groups, by swapping links between
two forests. Sets of links and villages are bit masks, so a path in a tree takes one XOR, and a
connectivity test takes one for each village. On maps of 64 villages and up to 256 links, `check` took
about 1 ms, and a whole game of `watch` about 2 ms.

A plan (src/planner.stet) goes through the routes from the cheapest, and notes each that runs between
two groups. The budget goes first on those that join pieces, and then on the rest. With 5,000 routes,
that took 7 ms, or 35 ms with long Greek names.

## What's proved and tested
Stet's compiler proves the rules of the game, that the verdicts and their evidence are right, that the
computer never loses a won game, that no fewer links would do than it suggests, and that no allowed
choice beats its plan. Reading what you type and printing the answers are only tested, which means that
they were tried on many examples. The rest of this section gives the details and the limits.

A game is *won* for a side if it can win against every line of play. The proofs define that by trying
every move (`Game.perfect_winner` in src/game.stet), with no mention of trees or groups.
src/evidence.stet proves why those decide it, and src/proofs/ has the other lemmas.

These things are **proved,** for every map and position:
- **The rules.** A secured link is never cut, and a cut link never returns, whatever is typed. A move
  changes just one link and passes the turn. Any open link can be played until the game is over, and
  nothing else can. The securer is the winner exactly when secured links join every village, and the
  cutter exactly when the uncut links don't.
- **Who's cut off.** When the cutter wins, some villages are picked as cut off, but never all. The rest
  are all still joined, and none that's picked is joined to them. That the rest are the largest piece,
  and that the ending names those picked, are only tested.
- **Verdicts.** Every position gets one, and the side that it favors is the one that has a won game.
  In a finished game, that's the winner.
- **Evidence.** Each verdict has two spanning trees that share no link, or groups with too few links
  between them. During a game, both trees can use the secured links. Given the trees, no single cut
  can split the map. Given the groups, there are no two such trees. With just one link missing, the
  larger tree is whole and the other is in two halves.
- **The computer never loses a won game,** on either side, whatever is typed. It always finds a move,
  and whoever had a won game before that move still has. In `watch`, the side that starts with a won
  game wins. If you lose a game that you could have won, the game notices that you slipped. Which
  move it blames, and that the one it names instead would have won, are only tested.
- **[Spares](#spares).** The code that chooses a move takes the spare whenever there is one and it
  wouldn't lose a won game. A link that it calls the spare was open, and joins the same two villages as
  the link just cut. Otherwise it makes its usual move, as it always does on a map with no repeated
  link. That `play`, `watch` and `hint` use this choice, and give its reason, is only tested.
- **Suggestions.** With the new links added, the securer wins even if the cutter moves first. With any
  fewer, wherever they went, the cutter does.
- **Plans.** A plan uses only your routes, each once at most and in their order, and never passes the
  budget. No allowed choice beats it, by the five tests above. If any makes the map safe then the plan
  does, and none does so for less. The budget that it names is the least that would make the map safe,
  and it's right about how short the map is with every route. "Safe" and "short" mean the same here as
  in `check` and `suggest`. The list of warnings has one for each chosen route that doubles a link of
  the map. That `plan` prints that list, and that it has no others, is only tested.
- **The map.** A line that's refused changes nothing. One that's accepted adds just the villages and
  links that it names, in order. The finished map has just those, and a game is played on the map
  that it's given. No name in a map has a comma or a semicolon. Every name has passed the checks for a
  word that begins or ends with a dash, and for an ending like a route's cost. That those two checks
  find every such name is only tested.
- **What's typed in a game.** A refused move, `hint`, `why`, `map` and `help` change nothing, not even
  the turn. A move that's accepted plays the link with that number, or one between those two villages,
  for the player's own side. The computer then replies once, unless the game is over.
- **No crashes.** Finding a verdict, a move, suggestions or a plan always ends, and never crashes. The
  rest of the program's own code can't crash either, unless its count of lines overflows 64 bits.

The rules on suggestions and plans only hold while the new links fit within a map's 256. Past that,
`suggest` says which links to drop, and `plan` refuses, even with the budget that it named.

None of these rules rests on a check at run time. They assume that Stet's libraries keep their own
claims, that comparing two names always finishes, and that memory doesn't run out.

The proofs begin once a line has been split into names or read as a number, and end at the values that
are to be printed. The rest is **only tested:**
- The lines of a file, a pipe or a terminal reach the map, and none is dropped, even below `done`. A
  typed line that's too long is left out.
- A line is split into the right names, a tab inside one is refused, and the right names count as the
  same.
- Every well-written line or move is understood.
- The routes and the budget are read correctly and given to the proved code, and the chosen routes are
  added to the map.
- What `--map` prints reads back as the planned map. That's tried on random maps with awkward names.
- `check`, `suggest`, `hint` and `why` ask the proved code about the right position, and pass on its
  answer. So it's only tested that following the hints wins a won game.
- The lesson after a lost game names the usual move, even where there was a spare.
- All that's printed is true. Tests read it back on random maps, on the largest ones, and at every turn
  of random games. They check the trees, groups, winners, drawings, hints, endings and lessons against
  a plain version of the rules that shares no code with the program. What `plan` prints above its check
  is only compared with worked examples.
- What `suggest` adds to its list is true: that all but one of the links win for a securer who moves
  first, that another link between the groups would do, and which links a full map can drop.
- The computer takes a win in one move. Which of several good moves or links it prefers, when it isn't
  taking a spare, is also only tested.
- The command line and the exit codes work as described, and the largest maps are answered quickly.

In case the proofs' idea of a won game is itself wrong, the verdicts are also compared with a separate
search of every line of play: on every map of 3 villages with up to three links between any two, 4
with up to two, and 5 with up to one, and on twelve close maps of 6 and 7. Plans are compared with trying
every choice of up to 8 routes, on random maps of up to 5 villages, at every budget that matters.

## The fine print
### Names and dashes
Villages are separated by one `-`, `–` or `—` with a space on each side. That brings three limits:
- No other word can begin or end with one of those, or with a minus sign (`−`), except in a comment.
  So `Ash - Birch -Cedar` is refused, and "Ober- und Unterdorf" has to be written
  "Ober-und Unterdorf".
- A dash inside a word is part of the name, as in Saint-Denis. So `Birch-Cedar` is one village.
- Only those four characters are dashes. Lookalikes, such as the Unicode hyphens U+2010 and U+2011 or
  the figure dash U+2012, are read as letters. So `Ash - Birch ‐ Cedar - Ash`, with U+2010 in the
  middle, is read as two villages.

A name can't contain a comma or a semicolon, or a tab between its words, so `Ash - Birch, Cedar - Ash`
is refused. Tabs around a name are fine. Links that are run together by anything else still make one
name, so `Ash - Birch → Cedar - Ash` is read as two villages.

Nor can a name end in a colon and a number, so a route such as `Cedar - Elm: 3400` has to lose its cost
before it's pasted into a map. `Mast: North`, `Mast 2` and `Gate:2b` are fine.

When names are compared, ß matches ss, so Maßen and Massen are one village. But St Mary's with a
straight apostrophe and with a curly one are two villages, with no warning. NOTES.md says which other
names are the same.

### Files, pipes and terminals
In a file or a pipe, only blank lines and comments can follow `done`, so new links go above it. The
exception is `play` with no FILE, which reads its moves there.

A terminal can lose the end of a long line, so a map line of over 4,000 bytes that's typed or pasted
there is left out, and you're told. Split it, or use a file. Files and pipes have no such limit, and
anything that's named as FILE counts as a file, so don't name `/dev/stdin` to type a map.

The exit code is 0 whoever wins, 1 for a mistake in the map or the routes, and 2 for a bad command
line or input or output that fails.

### Spares
A cut link's *spare* is the lowest-numbered open link between the same two villages. It has none if
secured links already join them, directly or through others. If the link that was just cut has a
spare, the computer secures it and says why, and `hint` suggests it when you're the securer. On
`Ash - Birch - Cedar - Ash - Birch`:

    You cut link 1 (Ash - Birch).

    The computer secures link 4 (Ash - Birch).
      It's the spare for the link that was just cut.

The exception is a spare that would lose a won game. If you cut link 1 of
`Ash - Birch - Ash - Birch - Cedar`, the computer secures Cedar's only link, which you could have cut.

The lesson after a lost game takes no account of spares, so it can name another winning move than `hint`
did.

### Routes and budgets
A route's cost follows the last colon of its line, and has one to nine digits. Names, dashes, comments
and `done` work as in a map. There can be up to 5,000 routes, and `--budget` takes one to twelve digits.

A plan that would take the map past 256 links is refused. The budget that `plan` names takes no account
of the 256 links, so on a nearly full map, the plan for that budget can be refused.

## Finding your way in the code
src/main.stet has the commands. src/input.stet reads their lines, src/syntax.stet splits a line into
names, src/naming.stet has the rules for a name, and src/village_map.stet builds the map. The rules of
the game are in src/game.stet. NOTES.md lists the rules that must always hold, and a few smaller ones.

A module's tests are beside it. Those that run the whole program are in src/main.tests and
src/end_to_end/, and the scripts in test/ run the built one. Before you commit a change, run
`stet prove --thorough` and `stet test --thorough --scripts`.
