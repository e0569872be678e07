// A map with names for its villages, and the draft from which it's built a line at a time.
import ./game { Game }
import ./masks { Village, max_links, max_villages }
import ./mistakes { Mistake }
import ./naming { is_just_a_name, is_same_name, key_of }
import ./network { Ends, Network }
import ./syntax { names_on }

// A village is found by its name's key, here and in a draft. The keys are kept, since a plan can
// look up 10,000 names, and a key is slow to work out.
pub type VillageMap {
  pub readonly names: List<Text>,
  pub readonly network: Network,
  keys: List<Text>,
}
  claim @names.size == @network.village_count and are_distinct(@names)
  claim every name in @names { is_just_a_name(name) }
  claim are_keys_of(@keys, @names)

pub spec fn VillageMap.is_played_in(self, game: Game) -> Bool {
  identical(game.network, Frozen.of(@network))
}

pub fn VillageMap.find(self, name: Str) -> Village? {
  claim every village in 0..@names.size {
    (result == village) == is_same_name(@names[village], name)
  }

  claim if result is some(village) { village < @names.size }

  Village(try @keys.find(key_of(name)))
}

// Returns the same map, with these as its last links.
pub fn VillageMap.with_links(self, added: [Ends]) -> VillageMap {
  proved require every ends in added { ends.from < @names.size and ends.to < @names.size }
  claim succeeds == (@network.ends.size + added.size <= max_links)
  claim if succeeds {
    result.names == @names and result.network.ends == @network.ends + added
  }

  if added.size > max_links - @network.ends.size { fail Mistake.too_many_links }

  var network = copy @network
  for ends in added { network.add_link(ends) }
  VillageMap { ..self, network }
}

// A map that's still being entered. It's copied for each line, so the copies share their keys.
pub type Draft { names: List<Text>, keys: Frozen<List<Text>>, links: List<Ends> }
  claim @names.size <= max_villages and @links.size <= max_links and are_distinct(@names)
  claim every ends in @links { ends.from < @names.size and ends.to < @names.size }
  claim every name in @names { is_just_a_name(name) }
  claim are_keys_of(@keys, @names)

spec fn are_distinct(names: [Text]) -> Bool {
  every j in 0..names.size {
    every i in 0..j { not is_same_name(names[i], names[j]) }
  }
}

spec fn are_keys_of(keys: [Text], names: [Text]) -> Bool {
  keys.size == names.size and every village, name in names { keys[village] == key_of(name) }
}

// This is the earlier draft with a link from each name of the chain to the next. It has each of
// those villages, and no other new one.
spec fn Draft.adds_chain(self, earlier: Draft, chain: [Text]) -> Bool {
  earlier.names.is_prefix_of(@names)
    and earlier.links.is_prefix_of(@links)
    and @links.size == earlier.links.size + max(chain.size - 1, 0)
    and every i in 1..chain.size {
      ends = @links[earlier.links.size + i - 1]
      @is_called(ends.from, chain[i - 1]) and @is_called(ends.to, chain[i])
    }
    and every name in chain {
      any village in 0..@names.size { @is_called(village, name) }
    }
    and every village in earlier.names.size..@names.size { chain.has(@names[village]) }
}

spec fn Draft.is_called(self, village: Int, name: Str) -> Bool {
  0 <= village < @names.size and is_same_name(@names[village], name)
}

pub fn Draft.new() -> Draft {
  claim result.names.is_empty() and result.links.is_empty()

  Draft { names: [], keys: Frozen.of([]), links: [] }
}

pub fn Draft.add_line(edit self, line: [u8]) {
  claim if fails { identical(self, old self) }
  claim if succeeds { @adds_chain(old self, names_on(line)) }

  self = @with_chain(names_on(line))
}

pub fn Draft.finish(self) -> VillageMap {
  claim never panics
  claim succeeds == (@names.size >= 2)
  claim if succeeds { result.names == @names and result.network.ends == @links }

  if @names.size < 2 { fail Mistake.too_few_villages }

  var network = Network.new(@names.size)
  for ends in @links { network.add_link(ends) }
  VillageMap { names: @names, network, keys: @keys }
}

fn Draft.with_chain(self, names: [Text]) -> Draft {
  proved require every name in names { is_just_a_name(name) }
  claim if succeeds { result.adds_chain(self, names) }

  var draft = copy self, previous: Village? = none
  for done, name in names {
    // The draft has gained just the part of the chain that's done.
    invariant draft.adds_chain(self, names[..done])
    invariant if previous is some(from) {
      done > 0 and draft.is_called(from, names[done - 1])
    } else {
      done == 0
    }

    village = draft.find_or_add(name)
    if previous is some(from) {
      if from == village { fail Mistake.link_to_itself }
      if draft.links.size == max_links { fail Mistake.too_many_links }
      draft.links.push(Ends { from, to: village })
    }

    previous = village
  }

  draft
}

fn Draft.find_or_add(edit self, name: Str) -> Village {
  proved require is_just_a_name(name)
  claim @links == old @links
  claim @names == old @names
    or (@names.size == old @names.size + 1
      and (old @names).is_prefix_of(@names)
      and @names[@names.size - 1] == name)
  claim if succeeds { @is_called(result, name) }

  key = key_of(name)
  if @keys.find(key) is some(village) { return village }
  if @names.size == max_villages { fail Mistake.too_many_villages }
  @names.push(name)
  @keys.edit_value(keys => keys.push(key))
  @names.size - 1
}
