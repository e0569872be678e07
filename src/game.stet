// The rules of the game.
import ./masks { Link, Links, Village, Villages }
import ./network { Network }

pub table Side | verb: Str | past: Str {
  cutter       | "cut"     | "cut"
  securer      | "secure"  | "secured"
}

pub fn Side.other(self) -> Side {
  claim result != self

  if self == :cutter { :securer } else { :cutter }
}

pub table IllegalMove | message: Str {
  game_over           | "The game is over."
  no_such_link        | "No link has that number."
  already_secured     | "That link is secured, and stays that way."
  already_cut         | "That link has been cut, and won't come back."
}

pub type Game {
  pub readonly network: Frozen<Network>,
  pub readonly secured: Links,
  pub readonly cut: Links,
  pub readonly turn: Side,
  pub readonly just_cut: Link?,  // This is none unless the latest move was a cut.
}
  // A secured link is never cut, and a cut link never returns.
  claim every link: Link { not (@secured.has(link) and @cut.has(link)) }
  claim every link: Link {
    if @secured.has(link) { link < @network.ends.size }
  }
  claim if @just_cut is some(link) {
    link < @network.ends.size and @cut.has(link) and @turn == :securer
  }
  claim every method { @follows(old self) }

// The map is the same, and every move of the earlier position still stands.
pub spec fn Game.follows(self, earlier: Game) -> Bool {
  identical(@network, earlier.network)
    and every link: Link {
      if earlier.secured.has(link) { @secured.has(link) }
    }
    and every link: Link {
      if earlier.cut.has(link) { @cut.has(link) }
    }
}

// This position is the earlier one with just that link played, and the turn passed.
pub spec fn Game.is_after(self, earlier: Game, played: Link) -> Bool {
  @turn != earlier.turn
    and identical(@network, earlier.network)
    and (if earlier.turn == :cutter { @just_cut == played } else { @just_cut is none })
    and every link: Link {
      @cut.has(link) == (earlier.cut.has(link) or (link == played and earlier.turn == :cutter))
        and @secured.has(link)
          == (earlier.secured.has(link) or (link == played and earlier.turn == :securer))
    }
}

pub spec fn Game.with_move(self, link: Link) -> Game {
  opaque

  require @open().has(link)
  claim result.is_after(self, link)
  claim result.open().size() == @open().size() - 1 by {
    @open().size_is_one_more(result.open(), link)
  }

  var next = self
  match @turn {
    :cutter => next.cut.add(link)
    :securer => next.secured.add(link)
  }

  next.just_cut = if @turn == :cutter { link } else { none }
  next.turn = @turn.other()
  next
}

// What it means for a game to be won: who wins if both sides try every line of play. This knows
// nothing of trees or bottlenecks.
pub spec fn Game.perfect_winner(self) -> Side {
  opaque

  decreases @open().size()

  if @winner() is some(winner) { return winner }
  has_winning_move = any link: Link {
    @open().has(link) and @with_move(link).perfect_winner() == @turn
  }

  if has_winning_move { @turn } else { @turn.other() }
}

pub fn Game.new(take network: Network, first: Side) -> Game {
  claim every link: Link { not result.secured.has(link) and not result.cut.has(link) }
  claim result.turn == first and identical(result.network, Frozen.of(network))
  claim result.just_cut is none

  Game {
    network: Frozen.of(network),
    secured: Links.empty(),
    cut: Links.empty(),
    turn: first,
    just_cut: none,
  }
}

// Returns the links that haven't been cut, whether or not they're secured.
pub fn Game.standing(self) -> Links {
  claim every link: Link {
    result.has(link) == (link < @network.ends.size and not @cut.has(link))
  }

  @network.all_links().without(@cut)
}

// Returns the links that can still be played.
pub fn Game.open(self) -> Links {
  claim every link: Link {
    result.has(link)
      == (link < @network.ends.size and not @cut.has(link) and not @secured.has(link))
  }

  @standing().without(@secured)
}

// The link is open, and joins the same two villages as the link that was just cut.
pub spec fn Game.doubles_the_cut(self, link: Link) -> Bool {
  @just_cut is some(cut)
    and @open().has(link)
    and @network.ends[link].are(@network.ends[cut].from, @network.ends[cut].to)
}

// Returns the lowest open link between the same two villages as the link that was just cut. There's
// no spare if secured links already join those villages.
pub fn Game.spare(self) -> Link? {
  claim if result is some(spare) {
    @doubles_the_cut(spare)
      and not @network.spans(@secured, spare)
      and every lower in 0..spare { not @doubles_the_cut(lower) }
  } else {
    every link: Link {
      if @doubles_the_cut(link) { @network.spans(@secured, link) }
    }
  }

  ends = @network.ends[try @just_cut]
  spare = try @network.links_joining(ends.from, ends.to).intersection(@open()).lowest()
  proof { @network.reach_finds_the_piece(@secured, ends.from, ends.to) }
  if @network.reach(ends.from, @secured).has(ends.to) { none } else { spare }
}

// Returns none while the game goes on.
pub fn Game.winner(self) -> Side? {
  claim (result == :securer) == @network.is_joined_by(@secured)
  claim (result == :cutter) == not @network.is_joined_by(@standing())

  if @network.joins_all(@secured) { return :securer }
  if @network.joins_all(@standing()) { none } else { :cutter }
}

// Returns the villages outside the largest piece that's left. On a tie, the largest is the one
// whose first village comes latest.
pub fn Game.cut_off(self) -> Villages {
  claim if @winner() == :cutter {
    any village in 0..@network.village_count { result.has(village) }
  } by {
    @network.joined_is_one_piece(@standing())
  }

  // Some villages aren't cut off. They're all still joined, and no other is joined to them.
  claim any village in 0..@network.village_count { not result.has(village) }
  claim every from in 0..@network.village_count {
    every to in 0..@network.village_count {
      if not result.has(from) { result.has(to) != @network.connects(@standing(), from, to) }
    }
  }

  largest = @network.pieces(@standing()).reversed().max_by(piece => piece.size()) else never
  var outside = Villages.empty()
  for village in 0..@network.village_count {
    invariant every other: Village {
      outside.has(other) == (other < village and not largest.has(other))
    }

    if not largest.has(village) { outside.add(village) }
  }

  outside
}

// Cuts or secures the link, according to whose turn it is.
pub fn Game.play(edit self, link: Link) {
  // Every open link can be played until the game is won, and nothing else can.
  claim succeeds == ((old self).winner() is none and (old self).open().has(link))
  claim if fails { identical(self, old self) }
  claim if succeeds {
    @is_after(old self, link) and identical(self, (old self).with_move(link))
  }

  if @winner() is not none { fail IllegalMove.game_over }
  if link >= @network.ends.size { fail IllegalMove.no_such_link }
  if @secured.has(link) { fail IllegalMove.already_secured }
  if @cut.has(link) { fail IllegalMove.already_cut }

  match @turn {
    :cutter => @cut.add(link)
    :securer => @secured.add(link)
  }

  @just_cut = if @turn == :cutter { link } else { none }
  @turn = @turn.other()
}
