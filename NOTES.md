# Notes

## Rules that must always hold
1. A secured link is never cut, and a cut link never returns.
2. The securer wins only when secured links join every village, and the cutter only when the links
   that are left can't. The game stops at that moment.
3. With the cutter moving first, every verdict comes with evidence that I can check by hand: two
   spanning trees that share no link, or groups of villages with too few links between them.
4. The computer never loses a won game, on either side, and nor do I if I follow its hints.
5. The new links that it suggests really change the winner, and no fewer would.
6. The map that's played is the one I entered, and no line of it or of my routes is dropped in silence.
   A line is a blank, a comment or `done`, or it's taken in, or it's refused with the reason. A move
   that can't be understood is refused with the reason too. Whatever is refused changes nothing.
7. No village's name has a comma or a semicolon, or ends like a route's cost, and no word of one begins
   or ends with a dash, which is any of `-`, `–`, `—` and `−`.
8. A plan uses only my routes, each once at most, and never passes my budget. No allowed choice beats
   it. In particular, if any makes the map safe then the plan does, and none does so for less.
9. A plan never doubles a link of my map without telling me.
10. The map that `--map` prints reads back as exactly the planned map.
11. A link that's called the spare was open, and joins the same two villages as the link that was just
    cut.
12. When the cutter wins, the villages not called cut off are all still joined.

## Other rules
- Names that differ only in capitals, in the amount of space between their words or in how an accent
  was typed are one village, which is shown as it was first written. A space or an accent that's left
  out makes another name, so `UpperMill` isn't `Upper Mill`, and `ΑΘΗΝΑ` isn't `Αθήνα`. Turkish İ and ı
  don't match i and I.
- A name can't contain # or a control character. A tab counts as a space anywhere in a move.
- Lines end in LF or CR LF. A line that has another kind of break inside it, such as a lone CR, is
  refused, even if it's a comment.
- Invisible characters, such as a zero-width space, a soft hyphen or a byte-order mark, make no
  difference to a name, a dash or a comment. A mark that changes the direction of text counts as a
  control character.
- A line with several mistakes gets the first of these reasons that fits any of its names: # or a
  control character, no separator, a stray dash, a missing name, a comma, semicolon or tab, and an
  ending like a cost. Only then is it compared with the map and its limits.
- A name ends like a cost however many digits it has there, and whatever kind of space is before them.
- A repeated link is a second cable, so two villages that are joined twice are safe.
- A link from a village to itself is refused, and so is a map with fewer than two villages.
- A bad line that's typed at a terminal can be retyped. In a file or a pipe, it stops the command.
- The limit of 4,000 typed bytes goes for blanks, comments and `done` too, but not for moves. A
  byte-order mark that starts a line doesn't count toward it.
- Below `done`, the reason is always "only comments can follow done". That goes for a second `done`,
  and for a comment that would be refused anywhere, because it isn't UTF-8 or has a break inside it.
- A map that starts in pieces is a win for the cutter, with no moves.
- The villages that are cut off are named in the map's order. If pieces tie for the largest, the one
  whose first village comes latest isn't cut off.
- There's no undo. The end of the input counts as `quit`.
- Naming two villages that have several links plays the lowest one that's still open.
- The computer is repeatable, and doesn't resign: in a lost game with no spare, it plays at the weakest
  spot. Unless it can win in one move, it doesn't look for the shortest win.
- Each suggestion prefers villages that aren't yet linked to each other, and then those with the fewest
  links. New links can only help the securer, so a map that the securer already wins gets none.
- A route's cost, and a budget, are just the digits 0 to 9. Leading zeros count toward the nine or the
  twelve. Any kind of space can be around a cost, but an invisible character there is refused.
- A route's line with several mistakes gets one reason. Its cost is looked at first, then how its
  villages are written, and then whether they're on the map. An unknown village is spelled as the
  route has it.
- A plan's warnings are written before the plan. A refused plan gets none, and nor do two chosen routes
  that only double each other.
- The 5,001st route is refused at its line. Blanks and comments don't count.
- `--map` puts a space before a village whose name begins with a byte-order mark, so that the mark is
  read back too.
