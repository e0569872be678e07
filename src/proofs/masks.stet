// Lemmas that let a proof count the links in a mask without thinking about its bits.
part of masks

spec fn Links.count_below(self, end: Int) -> Int {
  require 0 <= end <= max_links

  if end == 0 { 0 } else { @count_below(end - 1) + Int(@has(end - 1)) }
}

proof fn Links.size_counts_members(self) {
  claim @size() == @count_below(max_links)

  prove every index in 0..word_count {
    @count_below(64 * index + 64) == @count_below(64 * index) + @words[index].count_ones()
  } by {
    @count_word(index)
  }
}

proof fn Links.count_word(self, index: Int) {
  require 0 <= index < word_count
  claim @count_below(64 * index + 64) == @count_below(64 * index) + @words[index].count_ones()

  word = @words[index]
  prove word.count_ones() == range_list(0, 64).count(bit => is_set(word, bit))
  prove every bits in 0..=64 {
    @count_below(64 * index + bits)
      == @count_below(64 * index) + range_list(0, bits).count(bit => is_set(word, bit))
  }
}

pub proof fn Links.size_is_zero_when_empty(self) { claim (@size() == 0) == @is_empty() }

pub proof fn Links.size_adds_up(self, first: Links, second: Links) {
  require first.is_apart_from(second),
    every link: Link { @has(link) == (first.has(link) or second.has(link)) }
  claim @size() == first.size() + second.size()

  @size_counts_members()
  prove every end in 0..=max_links {
    @count_below(end) == first.count_below(end) + second.count_below(end)
  }
}

pub proof fn Links.size_is_one_more(self, fewer: Links, extra: Link) {
  require @is_one_more_than(fewer, extra)
  claim @size() == fewer.size() + 1

  @size_adds_up(fewer, Links.only(extra))
}

pub proof fn Links.size_is_at_most(self, more: Links) {
  require @is_within(more)
  claim @size() <= more.size()

  more.size_adds_up(self, more.without(self))
}

pub proof fn Links.size_of_below(count: Int) {
  require 0 <= count <= max_links
  claim Links.below(count).size() == count

  if count > 0 {
    Links.size_of_below(count - 1)
    Links.below(count).size_is_one_more(Links.below(count - 1), count - 1)
  }
}

// Counting the items of a list is the same as counting a mask of their places.
pub proof fn Links.size_counts_items<T: Exact>(self, items: [T], is_counted: fn(T) -> Bool) {
  require items.size <= max_links,
    every link: Link {
      @has(link) == (link < items.size and is_counted(items[link]))
    }

  claim @size() == items.count(is_counted)

  @size_counts_members()
  prove every end in 0..=max_links {
    @count_below(end) == items[..min(end, items.size)].count(is_counted)
  }
}
