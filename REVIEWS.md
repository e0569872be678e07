# Reviews

## 2027-01-09, at aa47754: no bug found

### What was tried
- 6,000 random maps, many with repeated links and 240 with 20 to 64 villages, against a separate
  implementation. Each went through `check`, `suggest`, `watch` and a game of `play` with hints, `why`,
  refused moves and slips. Every verdict, piece of evidence, spare and lesson was right.
- `plan` on the small ones, against trying every choice, with ties, free routes and budgets. With 64
  villages and 5,000 routes it found the least cost, in 0.16 s at most.
- 6,000 maps with awkward names, from a file and from a pipe, with `--map` read back. Also odd line
  endings, UTF-16, villages called `done` and `hint`, and a name of a megabyte.
- The limits on villages, links, routes and the budget's digits. Files swapped, doubled, cut short and
  piped from `--map`. A full disk, a closed input, and a real terminal with bad lines and Ctrl-D.

### For the owner to decide
None of these is counted as a bug, but each could mislead someone, and only the last gives a warning.
1. **A slip in a name can make an unsafe map "safe".** Each of these is read as 2 villages that are
   joined twice, so the securer wins whoever moves first. Only the count and the names show the slip.
   - `Maßen - Ash - Massen`, since ß matches ss. README.md says that names which are only nearly the
     same stay separate, and neither it nor NOTES.md mentions this.
   - `Ash - Birch, Birch - Ash`, where "Birch, Birch" is one village.
   - `Ash - Birch-Cedar - Ash`, and `Ash - Birch ‐ Cedar - Ash` with U+2010. You've settled these two.
2. **A map that's entered twice is "safe".** Two copies of maps/river.txt in one file are, though one
   cable crosses the river. You've settled that a repeated link is a second cable.
3. **A route that's pasted into a map makes a new village.** Add the two lines that `plan` prints for
   the river map, such as `Cedar - Elm: 3400`, to that map. `check` then counts 11 villages, one of
   them "Elm: 3400", and the cutter still wins. Pasting does work for the lines that `suggest` prints.
4. **A routes file that's cut short in a cost is believed.** Without its last three bytes,
   maps/river-routes.txt ends in `Ford - Tor: 11`, and the plan costs 3411 in place of 4300.
5. **Links below `done` are played as moves** when a map is piped into `play`, as README.md says.
   `Ash - Birch - Cedar - Ash`, `done`, `Ash - Birch` with `--first securer` secures link 1.
6. **Some names that NOTES.md seems to join stay apart.** It says that spacing makes no difference, but
   `UpperMill` isn't `Upper Mill`. Nor is `IŞIK` `Işık`, which it does mention, or `ΑΘΗΝΑ` `Αθήνα`,
   since Greek capitals drop the accent.
7. **The computer passes over a spare that would lose it a won game,** though the ticket makes no
   exception. This is the open question in NOTES.md. It happened 41 times in the 6,000 games, and
   never in `watch` or `hint`. SPEC.md's "never loses a won game" requires it, so I'd keep it.
8. **`plan` can name a budget that it then refuses.** Take 255 links `Ash - Birch`, a lone Cedar, and
   the routes `Ash - Cedar: 1` and `Birch - Cedar: 1`. `--budget 1` says that 2 would make the map
   safe, and `--budget 2` is refused for passing 256 links. You've settled this.
