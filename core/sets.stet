// Sets of fields. The one that matters most is a pair of rows' agreement: the fields in which the
// two rows have the same value. Whether a pair obeys a dependency depends on nothing else.

// A flag for each of the design's fields, by position.
pub type FieldSet = List<Bool>

pub spec fn has(set: [Bool], field: Int) -> Bool { 0 <= field < set.size and set[field] }

pub spec fn within(inner: [Bool], outer: [Bool]) -> Bool {
  every field in 0..inner.size {
    if inner[field] { has(outer, field) }
  }
}

pub fn is_within(inner: [Bool], outer: [Bool]) -> Bool {
  claim result == within(inner, outer)

  for field, is_in in inner {
    if is_in and outer.get(field) != true { return false }
  }

  true
}

pub fn intersection(a: [Bool], b: [Bool]) -> FieldSet {
  require a.size == b.size
  claim result.size == a.size
  claim every field: Int { has(result, field) == (has(a, field) and has(b, field)) }

  List.filled_by(a.size, field => a[field] and b[field])
}

pub spec fn are_unnested(sets: [FieldSet]) -> Bool {
  every inner in sets {
    every outer in sets { inner == outer or not within(inner, outer) }
  }
}

// Leaves out each set that's inside another, and keeps one of any that are equal.
pub fn largest(sets: [FieldSet]) -> List<FieldSet> {
  claim every set in result { sets.has(set) }
  claim are_unnested(result)
  claim every set in sets {
    any outer in result { within(set, outer) }
  }

  var kept = List<FieldSet>()
  for set in sets {
    if kept.any(outer => is_within(set, outer)) { continue }
    kept.retain(inner => not is_within(inner, set))
    kept.push(set)
  }

  kept
}

pub spec fn agreement<T: Exact>(a: [T], b: [T]) -> [Bool] {
  claim result.size == a.size
  claim every field in 0..a.size { result[field] == (field < b.size and a[field] == b[field]) }

  range_list(0, a.size).map(field => field < b.size and a[field] == b[field])
}

pub fn agreed_fields<T: Equal>(a: [T], b: [T]) -> FieldSet {
  require a.size == b.size
  claim result == agreement(a, b)

  List.filled_by(a.size, field => a[field] == b[field])
}

pub fn members(set: [Bool]) -> List<Size> {
  claim every field in result { has(set, field) }
  claim every field in 0..set.size {
    if set[field] { result.has(field) }
  }

  var found = List<Size>()
  for field, is_in in set {
    if is_in { found.push(field) }
  }

  found
}
