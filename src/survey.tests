import ./village_map { enter }

fn read(text: Str) -> Survey {
  var survey = Survey.new(enter("Ash - Upper Mill - Mast: North\nÉvora -"))
  for line in text.lines() { survey.add_line(line) }
  survey
}

fn routes_in(text: Str) -> List<(Int, Int, Int)> {
  read(text).routes.map(route => (Int(route.ends.from), Int(route.ends.to), Int(route.cost)))
}

test "names, dashes, blanks and comments work as in a map" {
  text = "# Quotes: 2\n\n \u{200b}\n upper  MILL\t– A\u{ad}sh: 900\r\ne\u{301}vora — Ash: 7\n"
  expect routes_in(text) == [(1, 0, 900), (3, 0, 7)]
}

test "the cost follows the last colon, with or without spaces" {
  cost = each(":5", ": 5", " : 5 ", ":\t005", "\u{a0}:\u{a0}5", ": 000000005")
  expect routes_in("Ash - Mast: North{cost}\nMast: North - Ash{cost}") == [(0, 2, 5), (2, 0, 5)]
}

test "a cost has one to nine digits, and nothing else" {
  expect routes_in("Ash - Évora: 0\nAsh - Évora: 999999999") == [(0, 3, 0), (0, 3, 999_999_999)]

  cost = each("", "1000000000", "0000000005", "1,200", "1 200", "-5", "+5", "5.0", "٥", "5 # dug")
  expect read("Ash - Évora: {cost}") fails :bad_cost
  expect read(each("Ash - Évora", "Ash - Mast: North", "Ash - Évora: 5\u{200b}")) fails :bad_cost
}

test "a repeated route is a second one" {
  expect read("Ash - Upper Mill: 5\n# Again\n".repeat(2)).routes.map(route => route.number)
    == [0, 1]
}

test "anything but two different villages of the map is refused" {
  expect read("Ash - Évora - Upper Mill: 5") fails :chain
  expect read("Ash - ASH: 5") fails :link_to_itself
  expect read(each("Ash - Old  Tor: 5", "Old Tor - Elm: 5")) fails :unknown_village("Old Tor")
  expect read(each("Ash -: 5", "- Ash: 5", "-: 5", "Ash - Évora -: 5")) fails :missing_name
  expect read(each(": 5", "Ash: 5", "Ash -Évora: 5")) fails :no_dash
  expect read("Ash - Évora -Upper Mill: 5") fails :stray_dash
  expect read("Ash - Évora # dug: 5") fails :bad_character
}

test "a comma, a semicolon or a tab is looked for after the cost and a missing name" {
  name = each("Elm, Mill", "Elm; Mill", "Upper\tMill")
  expect read("Ash - {name}: 1,200") fails :bad_cost
  expect read(each("{name} -: 5", "- {name}: 5")) fails :missing_name
  expect read(each("Tor - {name}: 5", "Ash - Évora - {name}: 5")) fails :run_together
}

test "a name that ends like a cost is looked for next" {
  expect read("Elm: 5 - Ash") fails :bad_cost
  expect read("Elm: 5 -: 5") fails :missing_name
  expect read("Elm: 5 - Ash, Tor: 5") fails :run_together
  expect read(each("Tor - Ash: 900: 5", "Ash - Évora - Elm: 5: 5")) fails :like_a_cost
}

test "a line break can't hide a route, beside the colon or in a comment" {
  text = each("Ash - Évora\r: 5", "Ash - Évora:\r5", "# Quotes\rAsh - Évora: 5")
  expect read(text) fails :odd_line_ending
}

test "the limit is exact" {
  full = "Ash - Évora: 5\n".repeat(5000)
  expect read("{full}\n# The end").routes.size == 5000
  expect read("{full}Ash - Évora: 5") fails :too_many_routes
}

test "no line makes it panic" (link: List<u8>, cost: List<u8>) {
  var survey = read("")
  survey.add_line(concat([link, ":", cost])) catch _ {}
}
