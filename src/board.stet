// Draws a position. Each village is a row and each link is a column, so any map can be drawn, and
// no two links cross.
import unicode
import ./game { Game }
import ./masks { Link, Village }
import ./report
import ./village_map { VillageMap }

table Look | end: Str | line: Str {
  open     | "○"      | "│"
  secured  | "●"      | "┃"
  cut      | "×"      | "·"
}

const legend = "○ open   ● secured   × cut"

// Long names make the rows wider than the screen rather than squeeze the links below this.
const fewest_columns = 8

// A map that's too wide for the screen is drawn in several panels, one below another.
pub fn draw(map: VillageMap, game: Game) -> Text {
  proved require map.is_played_in(game)

  links = game.network.all_links().list()
  if links.is_empty() { return "The map has no links.\n" }

  name_width = map.names.map(name => unicode.display_width(name)).max() else 0
  column_width = if links.size < 100 { 3 } else { 4 }
  columns = max((report.line_width - name_width) / column_width, fewest_columns)

  var text = ""
  for panel in links.chunks(columns) {
    numbers = panel.map(link => "{report.number_of(link)}".pad_start(column_width))
    text.add(" ".repeat(name_width) + numbers.join("") + "\n")
    for village, name in map.names {
      // A panel leaves out a village whose links are all in other panels.
      if has_link(game, links, village) and not has_link(game, panel, village) { continue }
      cells = panel.map(link => " ".repeat(column_width - 1) + cell(game, link, village))
      text.add(unicode.pad_end(name, name_width) + cells.join("") + "\n")
    }

    text.add("\n")
  }

  text + legend + "\n"
}

fn has_link(game: Game, links: [Link], village: Village) -> Bool {
  proved require every link in links { link < game.network.ends.size }

  links.any(
    link => game.network.ends[link].from == village or game.network.ends[link].to == village
  )
}

fn cell(game: Game, link: Link, village: Village) -> Text {
  proved require link < game.network.ends.size

  ends = game.network.ends[link]
  look: Look = if game.secured.has(link) {
    :secured
  } else if game.cut.has(link) {
    :cut
  } else {
    :open
  }

  if village == ends.from or village == ends.to { return look.end }
  if min(ends.from, ends.to) < village < max(ends.from, ends.to) { look.line } else { "·" }
}
