// Reads what the program prints, and checks it as a volunteer with a pencil would. It knows only
// the map that was entered and the moves that were announced, and calls none of the program's
// logic.
import ./model { Graph, Pair }

// Links have the numbers that players see, which start at 1.
pub data Position { graph: Graph, secured: List<Int> = [], cut: List<Int> = [] }

// The villages are listed backward first, so that the program numbers them differently.
pub fn map_text(graph: Graph) -> Text {
  villages = List.filled_by(graph.villages, village => "v{village} -").reversed()
  (villages + graph.pairs.map(pair => pair_text(pair))).join("\n")
}

pub fn pair_text(pair: Pair) -> Text { "v{pair.0} - v{pair.1}" }

pub fn number(text: Str) -> Int { text.trim().to_int() else panic("not a number: {text}") }

pub fn village(name: Str) -> Int { number(name.trim().trim_prefix("v")) }

// Undoes the wrapping of paragraphs.
pub fn unwrapped(text: Str) -> Text { text.replace("\n", " ") }

pub fn paragraphs(text: Str) -> List<Str> { text.split_text("\n\n").map(part => part.trim_end()) }

pub fn Position.open(self) -> List<Int> {
  List
    .filled_by(@graph.pairs.size, i => i + 1)
    .filter(link => not @secured.has(link) and not @cut.has(link))
}

// Returns the spare for the last link that was cut.
pub fn Position.spare(self) -> Int? {
  @graph.spare(@secured.map(link => link - 1), @cut.map(link => link - 1)).map(place => place + 1)
}

// Labels each village with its piece, given these links and the secured ones.
pub fn Position.labels(self, links: [Int]) -> List<Int> {
  model.labels(@graph.villages, (@secured + links).map(link => @graph.pairs[link - 1]))
}

pub fn Position.piece_count(self, links: [Int]) -> Int { Set.of(@labels(links)).size }

// Returns the lines under a title, or none of them if it's left out.
fn section(text: Str, title: Str) -> List<Str> {
  found = paragraphs(text).first_where(part => part.starts_with("{title}\n")) else return []
  copy found.lines()[1..]
}

// Returns the numbers under a title, each of which has to be shown with its own villages.
pub fn Position.links_under(self, title: Str, text: Str) -> List<Int> {
  section(text, title).map(line => {
    link = number(line[..5])
    expect line[5..] == "  {pair_text(@graph.pairs[link - 1])}"
    link
  })
}

// Returns each village's group. The groups have to list each village just once.
pub fn Position.groups_in(self, text: Str) -> List<Int> {
  groups = section(text, "Groups").map(
    line => line.trim().trim_prefix("(").trim_suffix(")").split(',').map(name => village(name))
  )
  expect groups.flat_map(group => copy group).sorted()
    == List.filled_by(@graph.villages, each => each)
  List.filled_by(@graph.villages, each => groups.find_where(group => group.has(each)) else never)
}

// Checks the trees or the bottleneck, and returns whether they show a win for the securer.
pub fn Position.evidence_favors_securer(self, text: Str, securer_moves: Bool) -> Bool {
  if text.contains("These two trees") {
    @expect_two_trees(text)
    return true
  }

  is_close = @checked_shortfall(text) == 1
  expect unwrapped(text).contains("whoever moves next wins") == is_close
  expect unwrapped(text).contains("so the cutter wins") == not is_close
  if is_close { @expect_one_whole_tree(text) }
  is_close and securer_moves
}

fn Position.expect_two_trees(self, text: Str) {
  trees = [@links_under("Tree A", text), @links_under("Tree B", text)]
  expect (trees[0] + trees[1] + @links_under("In neither tree", text)).sorted() == @open()
  for tree in trees {
    expect @piece_count(tree) == 1 and tree.size == @piece_count([]) - 1
  }

  expect unwrapped(text).contains("with the secured links") == not @secured.is_empty()
}

fn Position.checked_shortfall(self, text: Str) -> Int {
  group_of = @groups_in(text)
  crossing = (@secured + @open()).filter(
    link => group_of[@graph.pairs[link - 1].0] != group_of[@graph.pairs[link - 1].1]
  )
  expect not crossing.any(link => @secured.has(link))
  expect @links_under("Links between the groups", text) == crossing

  count = Set.of(group_of).size
  shortfall = 2 * (count - 1) - crossing.size
  expect shortfall > 0
    and unwrapped(text).contains(
      "Two trees would need {2 * (count - 1)} links between these {count} groups. They have "
        + "{crossing.size}, which is {shortfall} too few."
    )
  shortfall
}

fn Position.expect_one_whole_tree(self, text: Str) {
  whole = numbers_after("is whole:", text)
  halved = numbers_after("is in two halves:", text)
  expect (whole + halved).all(link => @open().has(link))
  expect not whole.any(link => halved.has(link))
  expect @piece_count(whole) == 1 and whole.size == @piece_count([]) - 1
  expect @piece_count(halved) == 2 and halved.size == whole.size - 1
}

fn numbers_after(label: Str, text: Str) -> List<Int> {
  line = unwrapped(text)
  rest = line.cut_text(label).1 else panic("no tree {label}")
  numbers = rest.cut_text("Tree").0.trim()
  if numbers == "no links" { [] } else { numbers.split(',').map(each => number(each)) }
}

// Takes in each move that's announced, such as "You cut link 3 (v0 - v1).", and returns the verbs.
pub fn Position.follow(edit self, text: Str) -> List<Text> {
  var verbs = List<Text>()
  for line in text.lines() {
    (who, some(what)) = line.cut_text(" link ") else continue
    verb = who.cut_last(' ').1 else continue
    if verb is not ("cut" | "cuts" | "secure" | "secures") or not what.ends_with(").") { continue }
    if not (who.starts_with("You {verb}") or who.starts_with("The ")) { continue }

    link = number(what.cut(' ').0)
    expect @winner() is none and @open().has(link)
    expect what == "{link} ({pair_text(@graph.pairs[link - 1])})."
    if verb.starts_with("cut") { @cut.push(link) } else { @secured.push(link) }
    verbs.push(verb)
  }

  verbs
}

pub fn Position.winner(self) -> Text? {
  if @piece_count([]) == 1 {
    "securer"
  } else if @piece_count(@open()) > 1 {
    "cutter"
  } else {
    none
  }
}

// Each link has to be marked at its own two villages, and nowhere else, in the right way.
pub fn Position.expect_drawing(self, text: Str) {
  var marks = List<(Int, Int, Text)>()
  for panel in paragraphs(text) {
    rows = panel.lines().filter(row => not row.is_empty())
    if rows.is_empty() or not rows[0].starts_with("  ") { continue }
    links = rows[0].words().map(word => number(word))
    for row in rows[1..] {
      cells = row.words().list()
      expect cells.size == 1 + links.size
      for column, cell in cells[1..] {
        if cell is "○" | "●" | "×" { marks.push((links[column], village(cells[0]), cell)) }
      }
    }
  }

  var expected = List<(Int, Int, Text)>()
  for index, (from, to) in @graph.pairs {
    link = index + 1
    mark = if @secured.has(link) { "●" } else if @cut.has(link) { "×" } else { "○" }
    expected.append([(link, from, mark), (link, to, mark)])
  }

  expect marks.sorted() == expected.sorted()
}

// The villages that are said to be cut off have to be all those outside the largest piece, in the
// map's order. On a tie, the largest is the one whose first village comes latest.
pub fn Position.expect_ending(self, text: Str) {
  ending =
    unwrapped(text).cut_text("× cut").1 else unwrapped(text).cut_text("no links.").1 else never
  expect ending.contains("The secured links join every village.") == (@winner() == "securer")
  if @winner() == "securer" { return }

  (names, some(_)) = ending.cut_text(" cut off.") else panic("nothing is cut off: {ending}")
  stranded =
    names.replace(",", " ").words().filter(word => word.starts_with("v")).map(name => village(name))
  labels = @labels(@open())
  in_order = List.filled_by(@graph.villages, each => each).reversed()
  largest = labels.max_by(
    label => (
      labels.count(each => each == label),
      in_order.find_where(each => labels[each] == label) else never,
    )
  ) else never
  expect stranded == in_order.filter(each => labels[each] != largest)
  expect names.ends_with(if stranded.size == 1 { " is" } else { " are" })
}
