// A map as people write it, with names for its villages.
import unicode
import ./masks { Village, max_links, max_villages }
import ./network { Ends, Network }

pub table Mistake   | message: Text {
  not_utf8          | "the line isn't UTF-8 text"
  bad_character     | "a name can't contain # or a control character"
  no_dash           | "write a link as Ash - Birch, with a space on each side of the dash"
  missing_name      | "a link needs a village on each side of the dash"
  link_to_itself    | "a link can't join a village to itself"
  too_many_villages | "a map can have at most {max_villages} villages"
  too_many_links    | "a map can have at most {max_links} links"
  too_few_villages  | "a map needs at least two villages"
}

pub type VillageMap { pub readonly names: List<Text>, pub readonly network: Network }

// Capitals don't matter, and nor does how an accent was typed.
pub fn VillageMap.find(self, name: Str) -> Village? { find_name(@names, name) }

// A map that's still being entered.
pub type Draft { names: List<Text>, links: List<Ends> }

pub fn Draft.new() -> Draft { Draft { names: [], links: [] } }

// Takes a link such as "Ash - Birch", a chain such as "Ash - Birch - Cedar", or a village that may
// have no link, as in "Dale -". It skips a blank line, or one that starts with #.
pub fn Draft.add_line(edit self, line: [u8]) {
  claim if fails { identical(self, old self) }

  text = unicode.trim(line.utf8() else fail Mistake.not_utf8)
  if text.is_empty() or text.starts_with("#") { return }

  var names = split_names(text)
  if names.any(name => name.chars.any(c => c == '#' or c.is_unsafe_to_print())) {
    fail Mistake.bad_character
  }

  if names.size == 1 { fail Mistake.no_dash }
  if names is [_, ""] { names.truncate(1) }
  if names.has("") { fail Mistake.missing_name }
  self = @with_chain(names)
}

pub fn Draft.finish(self) -> VillageMap {
  if @names.size < 2 { fail Mistake.too_few_villages }

  var network = Network.new(@names.size)
  for ends in @links { network.add_link(ends) }
  VillageMap { names: @names, network }
}

// Splits the text at each dash that stands alone, so that a name can have spaces and hyphens.
pub fn split_names(text: Str) -> List<Text> {
  unicode.words(text).split_where(word => word is "-" | "–" | "—").map(words => words.join(" "))
}

fn Draft.with_chain(self, names: [Text]) -> Draft {
  var draft = copy self, previous: Village? = none
  for name in names {
    village = draft.find_or_add(name)
    if previous is some(from) {
      if from == village { fail Mistake.link_to_itself }
      if draft.links.size == max_links { fail Mistake.too_many_links }
      draft.links.push(Ends { from, to: village })
    }

    previous = village
  }

  draft
}

fn Draft.find_or_add(edit self, name: Str) -> Village {
  if find_name(@names, name) is some(village) { return village }
  if @names.size == max_villages { fail Mistake.too_many_villages }
  @names.push(name)
  @names.size - 1
}

fn find_name(names: [Text], name: Str) -> Village? {
  key = unicode.name_key(name)
  Village(try names.find_where(known => unicode.name_key(known) == key))
}
