import ./model

// Makes a map from its text, for these tests and other modules'.
pub fn enter(text: Str) -> VillageMap {
  var draft = Draft.new()
  for line in text.lines() { draft.add_line(line) }
  draft.finish()
}

fn links_in(map: VillageMap) -> List<Text> {
  map.network.ends.map(ends => "{map.names[ends.from]}/{map.names[ends.to]}")
}

test "links, chains, lone villages and comments" {
  map = enter("# The valley\n\nUpper  Mill - Saint-Denis\r\n\tFord – Dale - Upper Mill \nTor -\n")
  expect map.names == ["Upper Mill", "Saint-Denis", "Ford", "Dale", "Tor"]
  expect links_in(map) == ["Upper Mill/Saint-Denis", "Ford/Dale", "Dale/Upper Mill"]
}

test "a village is the same however its name is typed, and a repeated link counts again" {
  map = enter("Évora - Beja\nBEJA - e\u{301}vora")
  expect links_in(map) == ["Évora/Beja", "Beja/Évora"]
  expect map.find("beja") == 1 and map.find("Evora") is none
}

test "a space or an accent that's left out makes another village" {
  expect enter("Upper Mill - UpperMill - Αθήνα - ΑΘΗΝΑ").names.size == 4
}

test "an invisible character doesn't make a second village" {
  pasted = each("Ash\u{200b}", "A\u{ad}sh", "\u{2060} Ash")
  expect links_in(enter("Ash - Birch\n{pasted} - Birch")) == ["Ash/Birch", "Ash/Birch"]
  expect enter("Ash - \u{200b}") fails :too_few_villages
}

test "a name keeps the joiner that its spelling needs" {
  name = "خرم\u{200c}آباد"
  expect enter("{name} - Ash").names[0] == name
}

test "a mistake is refused" {
  expect enter("Ash Birch") fails :no_dash
  expect enter(each("Ash-Birch", "Ash -Birch", "Ash − Birch")) fails :no_dash
  expect enter(each("Ash- -", "Ober- und Unterdorf - Ash", "- Ash -Birch")) fails :stray_dash
  expect enter(each("-", "- Ash", "Ash - Birch -", "Ash - - Birch")) fails :missing_name
  expect enter("Ash - ASH") fails :link_to_itself
  expect enter(each("Ash - Birch # fibre", "Ash - \u{1b}[2J")) fails :bad_character
  expect enter(each("", "Ash -")) fails :too_few_villages

  var draft = Draft.new()
  expect draft.add_line([0xff]) fails :not_utf8
}

test "a comma, a semicolon or a tab is looked for after the dashes, and before the rest" {
  name = each("Elm, Mill", "Elm; Mill", "Upper\tMill")
  expect enter("{name} - Ash # dug") fails :bad_character
  expect enter(name) fails :no_dash
  expect enter("{name} - Ash -Birch") fails :stray_dash
  expect enter("{name} - Ash -") fails :missing_name
  expect enter("Ash - Ash - {name}") fails :run_together
  expect enter("a - b\n".repeat(256) + "a - {name}") fails :run_together
}

test "a name that ends like a cost is looked for next, whichever name comes first" {
  expect enter("Elm: 5") fails :no_dash
  expect enter("Elm: 5 - Ash -Birch") fails :stray_dash
  expect enter("Elm: 5 - Ash -") fails :missing_name
  expect enter(each("Elm: 5 - Ash, Tor", "Ash - Elm: 1,200", "Ash - Elm:\t5")) fails :run_together
  expect enter("Ash - Ash - Elm: 5") fails :like_a_cost
  expect enter("a - b\n".repeat(256) + "a - b: 5") fails :like_a_cost
}

test "lines that end in something other than LF aren't run together into one chain" {
  ending = each("\r", "\u{b}", "\u{c}", "\u{85}", "\u{2028}", "\u{2029}")
  expect enter("Ash - Birch{ending}Cedar - Dale") fails :odd_line_ending
  expect links_in(enter("Upper Mill\t-\tDale")) == ["Upper Mill/Dale"]
}

test "a comment that ends in a lone CR doesn't swallow the links after it" {
  expect enter("Ash - Birch - Ash\n# The east bank\rBirch - Cedar\r") fails :odd_line_ending
}

test "the limits are exact" {
  chain = List.filled_by(64, i => "v{i}").join(" - ")
  expect enter(chain).names.size == 64
  expect enter("{chain}\nextra -") fails :too_many_villages
  expect enter("a - b\n".repeat(256)).network.ends.size == 256
  expect enter("a - b\n".repeat(257)) fails :too_many_links
}

test "any map that's written out reads back the same" (seed: u64) {
  links = model.random_graph(seed, 20, max_links).pairs.map(((from, to)) => "v {from}/v {to}")
  if links.is_empty() { return }
  expect links_in(enter(links.join("\n").replace("/", " - "))) == links
}

test "no line makes it panic" (lines: List<List<u8>>) {
  var draft = Draft.new()
  for line in lines {
    draft.add_line(line) catch _ {}
  }

  _ = draft.finish() catch _ { return }
}
