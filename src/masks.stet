// Sets of villages and of links, with one bit for each.
part proofs/masks

pub const max_villages = 64
pub const max_links = 256
const word_count = max_links / 64

pub type Village = Int where 0 <= it < max_villages
pub type Link = Int where 0 <= it < max_links

pub type Villages { bits: u64 }
pub type Links { words: [u64; word_count] }

pub inline fn Villages.empty() -> Villages {
  claim every village: Village { not result.has(village) }

  Villages { bits: 0 }
}

pub inline fn Villages.has(self, village: Village) -> Bool { is_set(@bits, village) }

pub inline fn Villages.has_all_below(self, count: Int) -> Bool {
  require 0 <= count <= max_villages
  claim result == every village in 0..count { @has(village) }

  (~@bits).trailing_zeros() >= count
}

pub spec fn Villages.lowest(self) -> Int {
  opaque

  claim 0 <= result <= max_villages
  claim result == max_villages or @has(result)
  claim every village in 0..result { not @has(village) }

  @bits.trailing_zeros()
}

pub spec fn Villages.matching(is_member: fn(Village) -> Bool) -> Villages {
  opaque

  claim every village: Village { result.has(village) == is_member(village) }

  var villages = Villages.empty()
  for next in 0..max_villages {
    invariant every village: Village {
      villages.has(village) == (village < next and is_member(village))
    }

    if is_member(next) { villages.add(next) }
  }

  villages
}

// This gets smaller with each new village, which shows that a search ends.
pub spec fn Villages.absent_bits(self) -> Int { u64.max_value() - @bits }

// This gets smaller with each village that's taken out, which shows that a loop over them ends.
pub spec fn Villages.present_bits(self) -> Int { @bits }

pub inline fn Villages.add(edit self, village: Village) {
  claim every other: Village { @has(other) == (other == village or (old self).has(other)) }
  claim (old self).has(village) or @absent_bits() < (old self).absent_bits()

  @bits |= u64(1) << village
}

pub inline fn Villages.union(self, other: Villages) -> Villages {
  claim every village: Village { result.has(village) == (@has(village) or other.has(village)) }

  Villages { bits: @bits | other.bits }
}

pub inline fn Villages.size(self) -> Int { @bits.count_ones() }

// Gives the villages in rising order.
pub Villages is Iterator {
  fn next(edit self) -> Village? {
    claim if result is some(village) {
      (old self).has(village)
        and @present_bits() < (old self).present_bits()
        and every other: Village { @has(other) == (other != village and (old self).has(other)) }
    } else {
      every village: Village { not (old self).has(village) and not @has(village) }
    }

    if @bits == 0 { return none }
    village = @bits.trailing_zeros()
    @bits = without_lowest(@bits)
    village
  }
}

pub inline fn Links.empty() -> Links {
  claim every link: Link { not result.has(link) }

  Links { words: [0; word_count] }
}

pub inline fn Links.only(link: Link) -> Links {
  claim every other: Link { result.has(other) == (other == link) }

  var links = Links.empty()
  links.words[link / 64] = u64(1) << (link % 64)
  links
}

pub inline fn Links.below(count: Int) -> Links {
  require 0 <= count <= max_links
  claim every link: Link { result.has(link) == (link < count) }

  var links = Links.empty()
  for i in 0..word_count { links.words[i] = low_bits(count - 64 * i) }
  links
}

pub inline fn Links.has(self, link: Link) -> Bool { is_set(@words[link / 64], link % 64) }

pub spec fn Links.is_within(self, other: Links) -> Bool {
  every link: Link {
    if @has(link) { other.has(link) }
  }
}

pub spec fn Links.is_apart_from(self, other: Links) -> Bool {
  every link: Link { not (@has(link) and other.has(link)) }
}

pub spec fn Links.is_one_more_than(self, fewer: Links, extra: Link) -> Bool {
  not fewer.has(extra) and every link: Link { @has(link) == (link == extra or fewer.has(link)) }
}

pub spec fn Links.plus(self, extra: Link) -> Links {
  opaque

  claim every link: Link { result.has(link) == (link == extra or @has(link)) }

  @union(Links.only(extra))
}

pub spec fn Links.minus(self, lost: Link) -> Links {
  opaque

  claim every link: Link { result.has(link) == (link != lost and @has(link)) }

  @without(Links.only(lost))
}

pub inline fn Links.add(edit self, link: Link) {
  claim every other: Link { @has(other) == (other == link or (old self).has(other)) }

  @words[link / 64] |= u64(1) << (link % 64)
}

pub inline fn Links.union(self, other: Links) -> Links {
  claim every link: Link { result.has(link) == (@has(link) or other.has(link)) }

  @combine(other, (a, b) => a | b)
}

pub inline fn Links.intersection(self, other: Links) -> Links {
  claim every link: Link { result.has(link) == (@has(link) and other.has(link)) }

  @combine(other, (a, b) => a & b)
}

pub inline fn Links.without(self, other: Links) -> Links {
  claim every link: Link { result.has(link) == (@has(link) and not other.has(link)) }

  @combine(other, (a, b) => a & ~b)
}

// Returns the links that are in just one of the two sets.
pub inline fn Links.xor(self, other: Links) -> Links {
  claim every link: Link { result.has(link) == (@has(link) != other.has(link)) }

  @combine(other, (a, b) => a ^ b)
}

pub inline fn Links.size(self) -> Int {
  claim 0 <= result <= max_links

  @words.sum(word => word.count_ones())
}

pub inline fn Links.lowest(self) -> Link? {
  claim if result is some(link) {
    @has(link) and every lower in 0..link { not @has(lower) }
  } else {
    every link: Link { not @has(link) }
  }

  for index, word in @words {
    if word != 0 { return 64 * index + word.trailing_zeros() }
  }

  none
}

pub inline fn Links.is_empty(self) -> Bool {
  claim result == every link: Link { not @has(link) }

  @lowest() is none
}

pub spec fn Links.matching(is_member: fn(Link) -> Bool) -> Links {
  opaque

  claim every link: Link { result.has(link) == is_member(link) }

  var links = Links.empty()
  for next in 0..max_links {
    invariant every link: Link { links.has(link) == (link < next and is_member(link)) }

    if is_member(next) { links.add(next) }
  }

  links
}

pub fn Links.list(self) -> List<Link> {
  claim never panics
  claim terminates
  claim result.size == @size() and result.all_distinct(link => link)
  claim every link: Link { result.has(link) == @has(link) }

  var members = List<Link>()
  for link in copy self {
    decreases _rest.size()
    invariant members.size == @size() - _rest.size() and members.all_distinct(each => each)
    invariant _rest.is_within(self)
    invariant every other: Link { members.has(other) == (@has(other) and not _rest.has(other)) }

    members.push(link)
  }

  members
}

// Gives the links in rising order.
pub Links is Iterator {
  fn next(edit self) -> Link? {
    claim if result is some(link) {
      (old self).is_one_more_than(self, link) and @size() == (old self).size() - 1
    } else {
      (old self).size() == 0 and every link: Link { not (old self).has(link) and not @has(link) }
    }

    link = try @lowest()
    @words[link / 64] = without_lowest(@words[link / 64])
    link
  }
}

inline fn Links.combine(self, other: Links, operation: fn(u64, u64) -> u64) -> Links {
  var links = Links.empty()
  for i in 0..word_count { links.words[i] = operation(@words[i], other.words[i]) }
  links
}

inline fn is_set(word: u64, bit: Int) -> Bool {
  require 0 <= bit < 64

  (word >> bit) & 1 == 1
}

inline fn without_lowest(word: u64) -> u64 {
  require word != 0
  claim every bit in 0..64 {
    is_set(result, bit) == (bit != word.trailing_zeros() and is_set(word, bit))
  }

  word & (word - 1)
}

// Returns a word in which the bits below `count` are set.
inline fn low_bits(count: Int) -> u64 {
  if count <= 0 { 0 } else if count >= 64 { u64.max_value() } else { (u64(1) << count) - 1 }
}
