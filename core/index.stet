// A design's samples and approvals are public lists, which would be slow to search at each call.
// The index holds the same things in sets. Every change to either list is made here, along with the
// change to its set.
import ./pair_set { PairSet }
import ./rule { Pair, are_among, is_among }

pub type Index { values: List<Set<Text>>, pairs: PairSet }

// Returns the index of a design that has no approvals yet.
pub fn Index.new(samples: [List<Text>]) -> Index {
  claim result.is_of(samples, [])

  Index { values: samples.map(own => Set.of(own)), pairs: PairSet() }
}

// Puts a value after a field's other samples, unless it's one of them.
pub fn Index.add_sample(edit self, edit samples: List<List<Text>>, field: Size, value: Text) {
  proved require @has_samples(samples) and field < samples.size
  claim @has_samples(samples) and identical(@pairs, old @pairs)
  claim samples.size == old samples.size and every at, own in old samples {
    samples[at] == if at == field and not own.has(value) { own + [value] } else { own }
  }

  if @values[field].add(value) { samples[field].push(value) }
}

pub fn Index.replace_samples(
  edit self,
  edit samples: List<List<Text>>,
  field: Size,
  take own: List<Text>,
) {
  proved require @has_samples(samples) and field < samples.size
  claim @has_samples(samples) and identical(@pairs, old @pairs)
  claim samples == (old samples).with_item_at(field, old own)

  @values[field] = Set.of(own)
  samples[field] = own
}

// Puts a pair after the other approvals, unless it's one of them.
pub fn Index.add_approval(edit self, edit approved: List<Pair>, pair: Pair) {
  proved require @pairs.is_of(approved)
  claim @pairs.is_of(approved) and identical(@values, old @values)
  claim if is_among(pair, old approved) {
    approved == old approved and identical(self, old self)
  } else {
    approved == old approved + [pair]
  }

  if @pairs.add(pair) { approved.push(pair) }
}

// Returns false if the pair wasn't among the approvals.
pub fn Index.remove_approval(edit self, edit approved: List<Pair>, pair: Pair) -> Bool {
  proved require @pairs.is_of(approved)
  claim @pairs.is_of(approved) and identical(@values, old @values)
  claim result == is_among(pair, old approved)
  claim approved == (old approved).filter(each => not each.is_same_as(pair))

  was_approved = @pairs.has(pair)
  @pairs.remove(pair)
  approved.retain(each => not each.is_same_as(pair))
  was_approved
}

// Puts `pairs` in place of the approvals, keeping each where it first appears.
pub fn Index.replace_approvals(edit self, edit approved: List<Pair>, take pairs: List<Pair>) {
  claim @pairs.is_of(approved) and identical(@values, old @values)
  claim are_among(old pairs, approved)
  claim every at, pair in approved { (old pairs).has(pair) and not is_among(pair, approved[..at]) }

  @pairs = PairSet()
  approved.clear()
  for pair in take pairs {
    if @pairs.add(pair) { approved.push(pair) }
  }
}

// Whether the index holds just what the lists do.
pub spec fn Index.is_of(self, samples: [List<Text>], approved: [Pair]) -> Bool {
  @has_samples(samples) and @pairs.is_of(approved)
}

spec fn Index.has_samples(self, samples: [List<Text>]) -> Bool {
  @values.size == samples.size and every at, own in samples {
    every value: Text { @values[at].has(value) == own.has(value) }
  }
}
