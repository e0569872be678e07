// The queue of a breadth-first search among links, which remembers what led to each one.
import ./masks { Link, Links, max_links }

pub type Search {
  queue: [u8; max_links],
  pushed_by: [u8; max_links],
  pub readonly size: Size,
  pub readonly found: ProofOnly<Links>,
  places: ProofOnly<List<Int>>,
}
  // No link is queued twice, so the queue can't overflow.
  claim @size == @found.size() and @size <= max_links and @places.size == max_links
  claim every place in 0..@size { @place_of(@link_at(place)) == place }
  claim every link: Link {
    if @found.has(link) {
      0 <= @place_of(link) < @size and @link_at(@place_of(link)) == link
    } else {
      @place_of(link) == max_links
    }
  }

// A link that hasn't been found comes after all those that have.
pub spec fn Search.place_of(self, link: Link) -> Int { @places.get(link) else max_links }

pub inline fn Search.link_at(self, place: Int) -> Link {
  require 0 <= place < max_links

  @queue[place]
}

pub inline fn Search.pusher_of(self, link: Link) -> Link { @pushed_by[link] }

pub inline fn Search.new(first: Link) -> Search {
  claim result.size == 1 and every link: Link { result.found.has(link) == (link == first) }

  Search {
    queue: [u8(first); max_links],
    pushed_by: [u8(0); max_links],
    size: 1,
    found: proof_only(Links.only(first)),
    places: proof_only(
      range_list(0, max_links).map(link => if link == first { 0 } else { max_links })
    ),
  }
}

pub inline fn Search.push_all(edit self, links: Links, pusher: Link) {
  proved require links.is_apart_from(@found)
  claim never panics
  claim terminates
  claim @has_gained(old self, links, pusher)

  for link in links {
    decreases _rest.size()
    invariant _rest.is_within(links) and @has_gained(old self, links.without(_rest), pusher)

    proof { @found.plus(link).size_is_one_more(@found, link) }
    @pushed_by[link] = u8(pusher)
    @queue[@size] = u8(link)
    @places = proof_only(@places.with_item_at(link, @size))
    @found = proof_only(@found.plus(link))
    @size += 1
  }
}

// The links have joined the end of the earlier queue, and nothing else has changed.
pub spec fn Search.has_gained(self, earlier: Search, links: Links, pusher: Link) -> Bool {
  @size >= earlier.size and every link: Link {
    if links.has(link) {
      @found.has(link) and @place_of(link) >= earlier.size and @pusher_of(link) == pusher
    } else {
      @found.has(link) == earlier.found.has(link)
        and @place_of(link) == earlier.place_of(link)
        and @pusher_of(link) == earlier.pusher_of(link)
    }
  }
}
