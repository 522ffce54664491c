// A set in which a pair is the same whichever of its rows comes first. All code that looks for a
// pair among many goes through this.
import ./rule { Pair, are_among, is_among }

// Each pair is stored with its rows as they were first given.
pub type PairSet { stored: Set<Pair> = Set() }

pub fn PairSet.new() -> PairSet {
  claim result.is_of([])

  PairSet {}
}

pub fn PairSet.has(self, pair: Pair) -> Bool {
  claim result == @holds(pair)

  @stored.has(pair) or @stored.has(flipped(pair))
}

// Returns false if the set already had the pair.
pub fn PairSet.add(edit self, pair: Pair) -> ignorable Bool {
  claim result == not (old self).holds(pair)
  claim result or identical(self, old self)
  claim every other: Pair {
    @holds(other) == ((old self).holds(other) or other.is_same_as(pair))
  }

  not @has(pair) and @stored.add(pair)
}

pub fn PairSet.remove(edit self, pair: Pair) {
  claim every other: Pair {
    @holds(other) == ((old self).holds(other) and not other.is_same_as(pair))
  }

  @stored.swap_remove(pair)
  @stored.swap_remove(flipped(pair))
}

fn flipped(pair: Pair) -> Pair { Pair { first: pair.second, second: pair.first } }

// Whether two lists have the same pairs, whatever their order or that of their rows.
pub fn are_same_pairs(a: [Pair], b: [Pair]) -> Bool {
  claim result == (are_among(a, b) and are_among(b, a))

  a == b or (has_all(a, b) and has_all(b, a))
}

fn has_all(pairs: [Pair], wanted: [Pair]) -> Bool {
  claim result == are_among(wanted, pairs)

  set = PairSet { stored: Set.of(pairs) }
  wanted.all(pair => set.has(pair))
}

pub spec fn PairSet.holds(self, pair: Pair) -> Bool {
  @stored.has(pair) or @stored.has(Pair { first: pair.second, second: pair.first })
}

// Whether the set has just these pairs.
pub spec fn PairSet.is_of(self, pairs: [Pair]) -> Bool {
  every pair: Pair { @holds(pair) == is_among(pair, pairs) }
}
