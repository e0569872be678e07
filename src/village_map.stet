// A map as people write it, with names for its villages.
import unicode
import ./game { Game }
import ./masks { Village, max_links, max_villages }
import ./network { Ends, Network }

const stray_dash_message = "a link needs one dash with a space on each side, and no other word can "
  + "begin or end with a dash"

const run_together_message =
  "a name can't contain a comma, semicolon or tab, so give each link its own line"

const like_a_cost_message =
  "a name can't end in a colon and a number, which looks like a route's cost"

pub table Mistake   | message: Text {
  not_utf8          | "the line isn't UTF-8 text"
  odd_line_ending   | "a line has to end in LF or CR LF"
  bad_character     | "a name can't contain # or a control character"
  no_dash           | "write a link as Ash - Birch, with a space on each side of the dash"
  stray_dash        | stray_dash_message
  missing_name      | "a link needs a village on each side of the dash"
  run_together      | run_together_message
  like_a_cost       | like_a_cost_message
  link_to_itself    | "a link can't join a village to itself"
  too_many_villages | "a map can have at most {max_villages} villages"
  too_many_links    | "a map can have at most {max_links} links"
  too_few_villages  | "a map needs at least two villages"
}

Mistake is Shown {
  fn text(self) -> Text { @message }
}

// The names' keys are kept, since a plan can look up 10,000 names, and a key is slow to work out.
pub type VillageMap {
  pub readonly names: List<Text>,
  pub readonly network: Network,
  keys: List<Text>,
}
  claim @names.size == @network.village_count and are_distinct(@names)
  claim every name in @names { is_just_a_name(name) }
  claim @keys.size == @names.size
    and every village, name in @names { @keys[village] == key_of(name) }

pub spec fn VillageMap.is_played_in(self, game: Game) -> Bool {
  identical(game.network, Frozen.of(@network))
}

pub fn VillageMap.find(self, name: Str) -> Village? {
  claim every village in 0..@names.size {
    (result == village) == is_same_name(@names[village], name)
  }

  claim if result is some(village) { village < @names.size }

  Village(try @keys.find(key_of(name)))
}

// Returns the same map, with these as its last links.
pub fn VillageMap.with_links(self, added: [Ends]) -> VillageMap {
  proved require every ends in added { ends.from < @names.size and ends.to < @names.size }
  claim succeeds == (@network.ends.size + added.size <= max_links)
  claim if succeeds {
    result.names == @names and result.network.ends == @network.ends + added
  }

  if added.size > max_links - @network.ends.size { fail Mistake.too_many_links }

  var network = copy @network
  for ends in added { network.add_link(ends) }
  VillageMap { ..self, network }
}

// A map that's still being entered.
pub type Draft { names: List<Text>, links: List<Ends> }
  claim @names.size <= max_villages and @links.size <= max_links and are_distinct(@names)
  claim every ends in @links { ends.from < @names.size and ends.to < @names.size }
  claim every name in @names { is_just_a_name(name) }

// Nothing in the name suggests that it was meant as more than a village's name.
spec fn is_just_a_name(name: Str) -> Bool {
  not has_stray_dash(name)
    and not name.has(',')
    and not name.has(';')
    and not ends_like_a_cost(name)
}

spec fn are_distinct(names: [Text]) -> Bool {
  every j in 0..names.size {
    every i in 0..j { not is_same_name(names[i], names[j]) }
  }
}

// This is the earlier draft with a link from each name of the chain to the next. It has each of
// those villages, and no other new one.
spec fn Draft.adds_chain(self, earlier: Draft, chain: [Text]) -> Bool {
  earlier.names.is_prefix_of(@names)
    and earlier.links.is_prefix_of(@links)
    and @links.size == earlier.links.size + max(chain.size - 1, 0)
    and every i in 1..chain.size {
      ends = @links[earlier.links.size + i - 1]
      @is_called(ends.from, chain[i - 1]) and @is_called(ends.to, chain[i])
    }
    and every name in chain {
      any village in 0..@names.size { @is_called(village, name) }
    }
    and every village in earlier.names.size..@names.size { chain.has(@names[village]) }
}

spec fn Draft.is_called(self, village: Int, name: Str) -> Bool {
  0 <= village < @names.size and is_same_name(@names[village], name)
}

pub fn Draft.new() -> Draft {
  claim result.names.is_empty() and result.links.is_empty()

  Draft { names: [], links: [] }
}

pub fn Draft.add_line(edit self, line: [u8]) {
  claim if fails { identical(self, old self) }
  claim if succeeds { @adds_chain(old self, names_on(line)) }

  self = @with_chain(names_on(line))
}

// Takes a link such as "Ash - Birch", a chain such as "Ash - Birch - Cedar", or a village that may
// have no link, as in "Dale -". A blank line has no names, and nor does one that starts with #.
fn names_on(line: [u8]) -> List<Text> {
  names_in(content_of(line) else return [], allows_lone_village: true)
}

// Returns the line without the spaces around it, or none if it's blank or a comment.
pub fn content_of(line: [u8]) -> Str? {
  text = unicode.trim(line.utf8() else fail Mistake.not_utf8)

  // What follows a line break would be lost in a comment, or run into the name before it.
  if text.chars.any(c => c is '\u{a}'..='\u{d}' | '\u{85}' | '\u{2028}' | '\u{2029}') {
    fail Mistake.odd_line_ending
  }

  seen: Text = unicode.trim(visible(text))
  if seen.is_empty() or seen.starts_with("#") { none } else { text }
}

pub fn names_in(text: Str, allows_lone_village: Bool) -> List<Text> {
  if text.chars.any(c => c == '#' or (c != '\t' and c.is_unsafe_to_print())) {
    fail Mistake.bad_character
  }

  var names = split_names(text)
  if names.size == 1 { fail Mistake.no_dash }
  if names.any(name => has_stray_dash(name)) { fail Mistake.stray_dash }
  if allows_lone_village and names is [_, ""] { names.truncate(1) }
  if names.has("") { fail Mistake.missing_name }
  if names.any(name => name.has(',') or name.has(';')) or has_tab_in_a_name(text) {
    fail Mistake.run_together
  }

  if names.any(name => ends_like_a_cost(name)) { fail Mistake.like_a_cost }
  names
}

pub fn is_blank_or_comment(line: [u8]) -> Bool {
  names_on(line).is_empty() catch _ { false }
}

pub fn Draft.finish(self) -> VillageMap {
  claim never panics
  claim succeeds == (@names.size >= 2)
  claim if succeeds { result.names == @names and result.network.ends == @links }

  if @names.size < 2 { fail Mistake.too_few_villages }

  var network = Network.new(@names.size)
  for ends in @links { network.add_link(ends) }
  VillageMap { names: @names, network, keys: @names.map(name => key_of(name)) }
}

// Splits the text at each dash that stands alone, so that a name can have spaces and hyphens.
pub fn split_names(text: Str) -> List<Text> {
  unicode.words(text)
    .filter(word => not visible(word).is_empty())
    .split_where(word => visible(word) is "-" | "–" | "—")
    .map(words => words.join(" "))
}

// A word that begins or ends with a dash is likely a link that was mistyped, as in "Birch -Cedar".
// Taking it for part of a name would merge two villages.
fn has_stray_dash(name: Str) -> Bool {
  unicode.words(visible(name)).any(word => {
    ["-", "–", "—", "−"].any(dash => word.starts_with(dash) or word.ends_with(dash))
  })
}

// A route that's pasted into a map, as in "Glen - Tor: 900", would add a village called "Tor: 900".
fn ends_like_a_cost(name: Str) -> Bool {
  seen = visible(name)
  digits = unicode.trim(seen.cut_last(':').1 else return false)
  not digits.is_empty() and digits.bytes.all(byte => byte.is_digit())
}

// Cutting the text at its tabs makes more names only if one of them is between a name's words.
fn has_tab_in_a_name(text: Str) -> Bool {
  text.has('\t') and name_count(text.replace("\t", " - ")) > name_count(text)
}

fn name_count(text: Str) -> Int { split_names(text).count(name => not name.is_empty()) }

// Leaves out what doesn't show, such as a zero-width space or a byte-order mark. A name is still
// stored with them, since a joiner can change how the letters beside it are drawn.
fn visible(text: Str) -> Text {
  var seen = ""
  for c in text.chars {
    if not unicode.is_default_ignorable(c) { seen.push_char(c) }
  }

  seen
}

fn Draft.with_chain(self, names: [Text]) -> Draft {
  proved require every name in names { is_just_a_name(name) }
  claim if succeeds { result.adds_chain(self, names) }

  var draft = copy self, previous: Village? = none
  for done, name in names {
    // The draft has gained just the part of the chain that's done.
    invariant draft.adds_chain(self, names[..done])
    invariant if previous is some(from) {
      done > 0 and draft.is_called(from, names[done - 1])
    } else {
      done == 0
    }

    village = draft.find_or_add(name)
    if previous is some(from) {
      if from == village { fail Mistake.link_to_itself }
      if draft.links.size == max_links { fail Mistake.too_many_links }
      draft.links.push(Ends { from, to: village })
    }

    previous = village
  }

  draft
}

fn Draft.find_or_add(edit self, name: Str) -> Village {
  proved require is_just_a_name(name)
  claim @links == old @links
  claim @names == old @names
    or (@names.size == old @names.size + 1
      and (old @names).is_prefix_of(@names)
      and @names[@names.size - 1] == name)
  claim if succeeds { @is_called(result, name) }

  if find_name(@names, name) is some(village) { return village }
  if @names.size == max_villages { fail Mistake.too_many_villages }
  @names.push(name)
  @names.size - 1
}

fn find_name(names: [Text], name: Str) -> Village? {
  proved require names.size <= max_villages
  claim if result is some(village) {
    village < names.size and is_same_name(names[village], name)
  } else {
    every known in names { not is_same_name(known, name) }
  }

  key = key_of(name)
  Village(try names.find_where(known => key_of(known) == key))
}

// Capitals and invisible characters don't matter, and nor does how an accent was typed.
fn key_of(name: Str) -> Text { unicode.name_key(visible(name)) }

spec fn is_same_name(one: Str, other: Str) -> Bool { key_of(one) == key_of(other) }
