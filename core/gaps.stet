// Finds what an Armstrong table has to show.
//
// A gap for a field is a largest set of other fields that doesn't determine it. Two rows that agree
// on just a gap break every dependency from inside the gap to that field. So a table that has such
// a pair for each gap breaks every dependency that doesn't follow from the declared ones.
//
// The gaps are worked out a dependency at a time, as in Mannila and Räihä's "Design by Example".
import ./dependency { Dependency, all_permit, is_about, permits }
import ./sets { FieldSet, are_unnested, has, intersection, largest, within }

// Whether two rows may agree on just `set`, but on nothing larger unless it has `field`.
pub spec fn is_gap_for(set: [Bool], count: Int, dependencies: [Dependency], field: Int) -> Bool {
  set.size == count
    and all_permit(dependencies, set)
    and not has(set, field)
    and every wider: FieldSet {
      if wider.size == count and all_permit(dependencies, wider) and within(set, wider) {
        wider == set or has(wider, field)
      }
    }
}

pub spec fn is_gap(set: [Bool], count: Int, dependencies: [Dependency]) -> Bool {
  any field in 0..count { is_gap_for(set, count, dependencies, field) }
}

pub spec fn count_without(gaps: [FieldSet], field: Int) -> Int {
  gaps.count(gap => not has(gap, field))
}

// Whether a pair of rows may agree on each of `gaps`, and each is a set of `count` fields.
pub spec fn are_permitted(gaps: [FieldSet], count: Int, dependencies: [Dependency]) -> Bool {
  every gap in gaps { gap.size == count and all_permit(dependencies, gap) }
}

// Whether one of `gaps` has all of `same`, but not `field`.
pub spec fn separates(gaps: [FieldSet], same: [Bool], field: Int) -> Bool {
  any gap in gaps { within(same, gap) and not has(gap, field) }
}

// Whether `gaps` account for every permitted way for two rows to differ in `field`.
pub spec fn cover(gaps: [FieldSet], count: Int, dependencies: [Dependency], field: Int) -> Bool {
  every same: FieldSet {
    if same.size == count and all_permit(dependencies, same) and not has(same, field) {
      separates(gaps, same, field)
    }
  }
}

spec fn are_gaps(gaps: [FieldSet], count: Int, dependencies: [Dependency], field: Int) -> Bool {
  are_permitted(gaps, count, dependencies)
    and (every gap in gaps { not has(gap, field) })
    and are_unnested(gaps)
    and cover(gaps, count, dependencies, field)
}

// A wider set without the field would be inside another of the gaps, and none is nested in another.
proof fn are_largest(gaps: [FieldSet], count: Int, dependencies: [Dependency], field: Int) {
  require are_gaps(gaps, count, dependencies, field)
  claim every gap in gaps { is_gap_for(gap, count, dependencies, field) }
}

// Returns the gaps of all the fields, each once.
pub fn find(count: Size, dependencies: [Dependency]) -> List<FieldSet> {
  proved require every dependency in dependencies { is_about(dependency, count) }
  claim are_permitted(result, count, dependencies)
  claim every field in 0..count { cover(result, count, dependencies, field) }
  claim every set: FieldSet { result.has(set) == is_gap(set, count, dependencies) }
  claim result.all_distinct(gap => gap)

  // A long dependency can multiply the gaps, only for a short one to merge them again.
  ordered = dependencies.sorted_by(dependency => dependency.given.size)

  var by_field = List.filled_by(count, field => unconstrained(count, field))
  for at, next in ordered {
    invariant by_field.size == count
    invariant every field in 0..count { are_gaps(by_field[field], count, ordered[..at], field) }

    by_field = List.filled_by(count, field => narrowed(by_field, field, ordered[..at], next))
  }

  prove every field in 0..count {
    every gap in by_field[field] { is_gap_for(gap, count, dependencies, field) }
  } by {
    prove are_gaps(by_field[field], count, dependencies, field)
    are_largest(by_field[field], count, dependencies, field)
  }

  found = merged(by_field)
  prove every field in 0..count { cover(found, count, dependencies, field) } by {
    prove cover(by_field[field], count, dependencies, field)
  }

  found
}

// The order mustn't depend on how the dependencies were written, since it steers the search. If it
// did, rules that say the same could give different tables.
fn merged(by_field: [List<FieldSet>]) -> List<FieldSet> {
  claim result.all_distinct(gap => gap)
  claim every gap in result {
    any gaps in by_field { gaps.has(gap) }
  }

  claim every gaps in by_field {
    every gap in gaps { result.has(gap) }
  }

  Set.of(by_field.flat_map(gaps => gaps.sorted())).keys()
}

// With no dependencies, a field's only gap is all the others.
fn unconstrained(count: Size, field: Int) -> List<FieldSet> {
  claim are_gaps(result, count, [], field)

  [List.filled_by(count, other => other != field)]
}

// Returns a field's gaps once `next` has joined the `earlier` dependencies.
fn narrowed(
  by_field: [List<FieldSet>],
  field: Size,
  earlier: [Dependency],
  next: Dependency,
) -> List<FieldSet> {
  proved require field < by_field.size and is_about(next, by_field.size)
  proved require every each in 0..by_field.size {
    are_gaps(by_field[each], by_field.size, earlier, each)
  }

  claim are_gaps(result, by_field.size, earlier + [next], field)

  var parts = List<FieldSet>()
  for at, gap in by_field[field] {
    invariant are_permitted(parts, by_field.size, earlier + [next])
    invariant every part in parts { not has(part, field) }
    invariant every same: FieldSet {
      if same.size == by_field.size
          and all_permit(earlier, same)
          and permits(next, same)
          and separates(by_field[field][..at], same, field) {
        separates(parts, same, field)
      }
    }

    parts.append(permitted_parts(gap, by_field, earlier, next))
  }

  largest(parts)
}

// Returns the largest parts of `gap` that `next` permits too. If it forbids the whole, then one of
// its given fields has to go, and what's left has to be inside one of that field's gaps.
fn permitted_parts(
  gap: FieldSet,
  by_field: [List<FieldSet>],
  earlier: [Dependency],
  next: Dependency,
) -> List<FieldSet> {
  proved require gap.size == by_field.size and all_permit(earlier, gap)
  proved require is_about(next, by_field.size)
  proved require every each in 0..by_field.size {
    are_gaps(by_field[each], by_field.size, earlier, each)
  }

  claim every part in result {
    part.size == gap.size
      and within(part, gap)
      and all_permit(earlier, part)
      and permits(next, part)
  }

  claim every same: FieldSet {
    if same.size == gap.size
        and within(same, gap)
        and all_permit(earlier, same)
        and permits(next, same) {
      any part in result { within(same, part) }
    }
  }

  if not next.forbids(gap) { return [gap] }
  parts = next.given.flat_map(given => by_field[given].map(other => intersection(gap, other)))

  // A part lacks one of the given fields, and is where two permitted sets overlap.
  prove every part in parts {
    part.size == gap.size
      and within(part, gap)
      and all_permit(earlier, part)
      and permits(next, part)
  }

  // A set that `next` permits lacks a given field, and so is inside one of that field's gaps.
  prove every same: FieldSet {
    if same.size == gap.size
        and within(same, gap)
        and all_permit(earlier, same)
        and permits(next, same) {
      any part in parts { within(same, part) }
    }
  } by {
    prove any given in next.given { separates(by_field[given], same, given) }
  }

  largest(parts)
}
