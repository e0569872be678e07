# Reviews

## 2027-01-09, at aa47754: no bug found

### What was tried
- 6,000 random maps, many with repeated links and 240 with 20 to 64 villages, against a separate
  implementation. Each went through `check`, `suggest`, `watch` and a game of `play` with hints, `why`,
  refused moves and slips. Every verdict, piece of evidence, spare and lesson was right.
- `plan` on the small ones, against trying every choice, with ties, free routes and budgets. With 64
  villages and 5,000 routes it found the least cost, in 0.16 s at most.
- 6,000 maps with awkward names, from a file and from a pipe, with `--map` read back. Also odd line
  endings, UTF-16, villages called `done` and `hint`, and a name of a megabyte.
- The limits on villages, links, routes and the budget's digits. Files swapped, doubled, cut short and
  piped from `--map`. A full disk, a closed input, and a real terminal with bad lines and Ctrl-D.

### For the owner to decide
None of these is counted as a bug, but each could mislead someone, and only the last gives a warning.
1. **A slip in a name can make an unsafe map "safe".** Each of these is read as 2 villages that are
   joined twice, so the securer wins whoever moves first. Only the count and the names show the slip.
   - `Maßen - Ash - Massen`, since ß matches ss. README.md says that names which are only nearly the
     same stay separate, and neither it nor NOTES.md mentions this.
   - `Ash - Birch, Birch - Ash`, where "Birch, Birch" is one village.
   - `Ash - Birch-Cedar - Ash`, and `Ash - Birch ‐ Cedar - Ash` with U+2010. You've settled these two.
2. **A map that's entered twice is "safe".** Two copies of maps/river.txt in one file are, though one
   cable crosses the river. You've settled that a repeated link is a second cable.
3. **A route that's pasted into a map makes a new village.** Add the two lines that `plan` prints for
   the river map, such as `Cedar - Elm: 3400`, to that map. `check` then counts 11 villages, one of
   them "Elm: 3400", and the cutter still wins. Pasting does work for the lines that `suggest` prints.
4. **A routes file that's cut short in a cost is believed.** Without its last three bytes,
   maps/river-routes.txt ends in `Ford - Tor: 11`, and the plan costs 3411 in place of 4300.
5. **Links below `done` are played as moves** when a map is piped into `play`, as README.md says.
   `Ash - Birch - Cedar - Ash`, `done`, `Ash - Birch` with `--first securer` secures link 1.
6. **Some names that NOTES.md seems to join stay apart.** It says that spacing makes no difference, but
   `UpperMill` isn't `Upper Mill`. Nor is `IŞIK` `Işık`, which it does mention, or `ΑΘΗΝΑ` `Αθήνα`,
   since Greek capitals drop the accent.
7. **The computer passes over a spare that would lose it a won game,** though the ticket makes no
   exception. This is the open question in NOTES.md. It happened 41 times in the 6,000 games, and
   never in `watch` or `hint`. SPEC.md's "never loses a won game" requires it, so I'd keep it.
8. **`plan` can name a budget that it then refuses.** Take 255 links `Ash - Birch`, a lone Cedar, and
   the routes `Ash - Cedar: 1` and `Birch - Cedar: 1`. `--budget 1` says that 2 would make the map
   safe, and `--budget 2` is refused for passing 256 links. You've settled this.

## 2027-01-09, at 7558f25: no bug found

This one looked where the review above didn't.

### What was tried
- 1,200 maps of up to 64 villages in regular shapes, such as grids, fans, hypercubes and chains of
  clusters, against a separate implementation. No run took over 0.04 s.
  - `watch` and 4,800 games with hints, on maps with no repeated link, printed exactly what the program
    did before spares (7c6666f). Drawings of several panels were read back. The computer missed no win
    in one move, which as cutter was checked on maps of under 45 links.
  - `suggest`'s first choice, its "any other link", and its advice on what to drop from 148 full maps.
  - 3,861 plans with budgets and up to 600 routes, compared word for word, and with `--map` read back.
- 4,420 characters that have another case or a decomposed form, in names. Only Turkish ı stayed apart,
  as NOTES.md says. Every control, format, space and dash character, in a link and in a comment.
- Bad, repeated and misplaced options. Folders, symbolic links, named pipes, `/dev/stdin`, a file name
  that isn't UTF-8, and slow or non-blocking pipes that split a character. A map of 200,000 lines.
- At a terminal: Ctrl-C, a hangup, stopping and resuming, an arrow key, and Ctrl-D in the middle of a
  line. An interrupted map never got a verdict.

### For the owner to decide
None of these is counted as a bug, and none gives a warning. The eight above still stand.
1. **Planning in stages offers a route that's already built.** Take `Ash - Birch - Ash` and `Tor -`,
   with the routes `Ash - Tor: 900` and `Birch - Tor: 5000`. `plan` builds both, for 5900. Now save the
   plan for `--budget 1000` with `--map`, and plan that map with the same routes. It builds
   `Ash - Tor: 900` again and calls the map safe, for 1800 in all, though only one such cable was
   quoted. A route may run beside a link, so this follows the rules. README.md could say to delete the
   routes that have been built.
2. **Two links that run together on a line can make an unsafe map "safe".** These are more ways into
   the first gap above, and each is read as 2 villages that are joined twice.
   - `Ash - Birch`, a tab, and `Birch - Ash`, as when two columns of a spreadsheet are pasted.
   - `Ash - Birch → Cedar - Ash`, though the same with `->` is refused.
   - `cat east west`, where east is `Ash - Birch` with no final newline, and west is `Cedar - Ash`.
3. **A very long line that's pasted at a terminal loses its end.** A chain of 250 links in 4,766 bytes
   was judged as 215 links, since Linux's terminal keeps only 4,095 bytes of a line. From a file, it's
   read in full.
4. **On a map that starts in three or more pieces, the ending names just one.** `watch` on
   `Ash - Birch - Cedar - Ash`, `Elm -` and `Ford - Glen` says only "Elm is cut off."
