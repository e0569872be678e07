// Puts verdicts and their evidence into words.
import unicode
import unicode/wrapping
import ./advice
import ./game { Game }
import ./masks { Link, Links, Villages, max_links }
import ./network { Ends }
import ./planner { Proposal }
import ./survey { Route }
import ./verdict { Verdict }
import ./village_map { VillageMap }

pub const line_width = 80

// Says who wins with each side moving first, and shows why.
pub fn check(map: VillageMap) -> Text {
  cutter_first = Verdict.of(Game.new(map.network, :cutter))
  securer_first = Verdict.of(Game.new(map.network, :securer))
  "{map.names.size} villages, {map.network.ends.size.with_noun("link", "links")}\n\n"
    + "If the cutter moves first, the {cutter_first.favorite()} wins.\n"
    + "If the securer moves first, the {securer_first.favorite()} wins.\n\n"
    + evidence(map, cutter_first)
}

pub fn suggest(map: VillageMap) -> Text {
  verdict = Verdict.of(Game.new(map.network, :cutter))
  added = advice.new_links(map.network)
  if added.is_empty() {
    return "The securer wins whoever moves first, so no new link is needed.\n"
  }

  var text = paragraph(
    "With {added.size.with_noun("new link", "new links")}, the securer wins even if the cutter "
      + "moves first. No fewer would do.\n"
  )
  for ends in added { text.add("  {pair_name(map, ends)}\n") }

  alternatives = if added.size == 1 {
    "Any other link between two of these groups would do as well."
  } else {
    "With any {added.size - 1} of them, the securer wins by moving first. You can also start "
      + "with any other link between two of these groups, and then ask again."
  }

  text.add("\n" + paragraph(alternatives) + group_list(map, verdict.groups))

  excess = map.network.ends.size + added.size - max_links
  if excess > 0 {
    text.add("\nA map can have {max_links} links, so drop any {excess} of these to make room.\n")
    text.add(link_list(map, "Links that aren't needed", links_in_neither_tree(verdict)))
  }

  text
}

// Says what to build, and then checks the planned map, which already has those routes.
pub fn plan(planned: VillageMap, proposal: Proposal) -> Text {
  proved require proposal.routes.size <= survey.max_routes
  proved require every route in proposal.routes {
    route.ends.from < planned.names.size and route.ends.to < planned.names.size
  }

  var text = "Build nothing.\n"
  if not proposal.routes.is_empty() {
    text = "Build {proposal.routes.size.with_noun("route", "routes")}, "
      + "at a cost of {planner.cost_of(proposal.routes)}.\n\n"
    for route in proposal.routes {
      text.add("  {pair_name(planned, route.ends)}: {route.cost}\n")
    }
  }

  outlook = match proposal.outlook {
    :already_safe => "The map is already safe."
    :made_safe => "No cheaper choice makes the map safe."
    :needs_budget(least) => "A budget of {least} would make the map safe."
    :out_of_reach(shortfall) =>
      "Even with every route, the map would be {shortfall.with_noun("link", "links")} short."
  }

  "{text}\n{outlook}\n\n{check(planned)}"
}

// A route beside one of the map's own links may be a second cable, or the one that was built
// there.
pub fn warnings(map: VillageMap, chosen: [Route]) -> List<Text> {
  proved require every route in chosen {
    route.ends.from < map.names.size and route.ends.to < map.names.size
  }

  // No link is doubled in silence.
  claim every route in chosen {
    every ends in map.network.ends {
      if ends.are(route.ends.from, route.ends.to) { result.has(already_linked(map, route.ends)) }
    }
  }

  chosen
    .filter(route => not map.network.links_joining(route.ends.from, route.ends.to).is_empty())
    .map(route => already_linked(map, route.ends))
}

fn already_linked(map: VillageMap, ends: Ends) -> Text {
  proved require ends.from < map.names.size, ends.to < map.names.size

  "{pair_name(map, ends)} already has a link, so delete this route if it's been built"
}

// Writes the map so that it reads back the same. The villages come first, to keep their order.
pub fn map_file(map: VillageMap) -> Text {
  var text = ""
  for name in map.names {
    // A byte-order mark that starts a line can be dropped when it's read, but not after a space.
    if name.starts_with("\u{feff}") { text.add(" ") }
    text.add("{name} -\n")
  }

  for ends in map.network.ends { text.add("{pair_name(map, ends)}\n") }
  text
}

pub fn evidence(map: VillageMap, verdict: Verdict) -> Text {
  proved require map.is_played_in(verdict.game)

  match verdict.shortfall {
    0 => two_trees(map, verdict)
    1 => bottleneck(map, verdict) + broken_trees(verdict)
    else => bottleneck(map, verdict)
  }
}

fn two_trees(map: VillageMap, verdict: Verdict) -> Text {
  proved require map.is_played_in(verdict.game)

  [first, second] = verdict.forests
  helped = if verdict.game.secured.is_empty() { "" } else { ", with the secured links" }
  paragraph(
    "These two trees share no link, and each joins every village{helped}. When a link of one is "
      + "cut, securing a link of the other mends it."
  )
    + link_list(map, "Tree A", first)
    + link_list(map, "Tree B", second)
    + link_list(map, "In neither tree", links_in_neither_tree(verdict))
}

// With one link missing, one tree is whole and the other is in two halves.
fn broken_trees(verdict: Verdict) -> Text {
  var text = "\n"
  for index, forest in verdict.forests {
    state = if forest.size() > verdict.forests[1 - index].size() {
      "whole"
    } else {
      "in two halves"
    }

    numbers = if forest.is_empty() {
      "no links"
    } else {
      forest.map(link => "{number_of(link)}").join(", ")
    }

    text.add(paragraph("Tree {["A", "B"][index]} is {state}: {numbers}"))
  }

  text
}

fn links_in_neither_tree(verdict: Verdict) -> Links {
  verdict.game.open().without(verdict.forests[0]).without(verdict.forests[1])
}

fn bottleneck(map: VillageMap, verdict: Verdict) -> Text {
  proved require map.is_played_in(verdict.game)

  between = verdict.bottleneck_links()
  count = verdict.groups.size
  consequence = if verdict.shortfall == 1 {
    "Securing the right link would make up for it, so whoever moves next wins."
  } else {
    "One move can make up for only one, so the cutter wins."
  }

  paragraph(
    "Two trees would need {2 * (count - 1)} links between these {count} groups. They have "
      + "{between.size()}, which is {verdict.shortfall} too few. {consequence}"
  )
    + group_list(map, verdict.groups)
    + link_list(map, "Links between the groups", between)
}

// Says how a finished game was won.
pub fn ending(map: VillageMap, game: Game) -> Text {
  proved require map.is_played_in(game), game.winner() is not none

  if game.winner() == :securer { return "The secured links join every village." }

  names = names_of(map, game.cut_off())
  if names is [only] { return "{only} is cut off." }
  "{names[..names.size - 1].join(", ")} and {names[names.size - 1]} are cut off."
}

fn names_of(map: VillageMap, group: Villages) -> List<Text> {
  claim result.is_empty() == every village in 0..map.names.size { not group.has(village) }

  var names = List<Text>()
  for village, name in map.names {
    if group.has(village) { names.push(name) }
  }

  names
}

fn group_list(map: VillageMap, groups: [Villages]) -> Text {
  var text = "\nGroups\n"
  for group in groups { text.add("  ({names_of(map, group).join(", ")})\n") }

  text
}

// An empty list is left out, along with its title.
fn link_list(map: VillageMap, title: Str, links: Links) -> Text {
  proved require links.is_within(map.network.all_links())

  if links.is_empty() { return "" }

  var text = "\n{title}\n"
  for link in links.list() {
    text.add("{"{number_of(link)}".pad_start(5)}  {pair_name(map, map.network.ends[link])}\n")
  }

  text
}

// Players count links from 1.
pub fn number_of(link: Link) -> Int { link + 1 }

pub fn link_numbered(number: Int) -> Link? {
  if 1 <= number <= max_links { number - 1 } else { none }
}

pub fn link_name(map: VillageMap, link: Link) -> Text {
  proved require link < map.network.ends.size

  "link {number_of(link)} ({pair_name(map, map.network.ends[link])})"
}

// This is how a link is written in a map, so it can be pasted into one.
fn pair_name(map: VillageMap, ends: Ends) -> Text {
  proved require ends.from < map.names.size, ends.to < map.names.size

  "{map.names[ends.from]} - {map.names[ends.to]}"
}

pub fn paragraph(text: Str) -> Text {
  rows = wrapping.at_spaces(text, F64(line_width), word => F64(unicode.display_width(word)))
  rows.join("\n") + "\n"
}
