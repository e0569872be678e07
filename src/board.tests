import ./village_map { enter }

test "open, secured and cut links look different, and wide names line up" {
  map = enter("Ash - 山田 - Cedar - Ash - Cedar - Ash")
  var game = Game.new(map.network, :cutter)
  game.play(2)
  game.play(3)
  expect draw(map, game) == """
           1  2  3  4  5
    Ash    ○  ·  ×  ●  ○
    山田   ○  ○  ·  ┃  │
    Cedar  ·  ○  ×  ●  ○

    ○ open   ● secured   × cut

    """
}

test "the largest map fits the screen, and shows both ends of every link" {
  map = enter((List.filled_by(64, i => "Village {i}").join(" - ") + " - Village 0\n").repeat(4))
  drawing = draw(map, Game.new(map.network, :cutter))
  expect drawing.lines().all(line => unicode.display_width(line) <= 80)
  expect drawing.trim_suffix("{legend}\n").count("○") == 2 * 256
}

test "a village with no link still has a row" {
  map = enter("Ash - Birch\nTor -")
  expect draw(map, Game.new(map.network, :cutter)).contains("Tor    ·\n")
}
