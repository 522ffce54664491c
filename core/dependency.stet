// Dependencies between fields that are known by their positions.
import ./sets { FieldSet, has, within }

// Two rows that agree on all of `given` have to agree on `target`.
pub data Dependency { given: List<Size>, target: Size }

pub spec fn is_about(dependency: Dependency, field_count: Int) -> Bool {
  dependency.target < field_count and every field in dependency.given { field < field_count }
}

// Whether two rows may agree on just the fields in `same`.
pub spec fn permits(dependency: Dependency, same: [Bool]) -> Bool {
  has(same, dependency.target) or any field in dependency.given { not has(same, field) }
}

pub spec fn all_permit(dependencies: [Dependency], same: [Bool]) -> Bool {
  every dependency in dependencies { permits(dependency, same) }
}

// Whether any two rows have to agree on `field`.
pub spec fn is_constant(field: Int, count: Int, dependencies: [Dependency]) -> Bool {
  every same: FieldSet {
    if same.size == count and all_permit(dependencies, same) { has(same, field) }
  }
}

pub proof fn overlap_is_permitted(dependencies: [Dependency], a: [Bool], b: [Bool], both: [Bool]) {
  require all_permit(dependencies, a), all_permit(dependencies, b)
  require every field: Int { has(both, field) == (has(a, field) and has(b, field)) }
  claim all_permit(dependencies, both)
}

pub fn Dependency.forbids(self, same: [Bool]) -> Bool {
  proved require is_about(self, same.size)
  claim result == not permits(self, same)

  not same[@target] and @given.all(field => same[field])
}

// Whether any of the `given` fields is outside `same`.
pub spec fn escapes(given: [Size], same: [Bool]) -> Bool {
  any field in given { not has(same, field) }
}

// Returns the fields that `given` determines, including its own.
pub fn closure(declared: [Dependency], given: [Size], count: Size) -> FieldSet {
  proved require every dependency in declared { is_about(dependency, count) }
  claim terminates
  claim result.size == count and all_permit(declared, result)
  claim every field in given { field >= count or result[field] }
  claim every same: FieldSet {
    if all_permit(declared, same) and not escapes(given, same) { within(result, same) }
  }

  var known = List.filled_by(count, field => given.has(field))
  while declared.first_where(dependency => dependency.forbids(known)) is some(broken) {
    decreases known.count(is_known => not is_known)

    known[broken.target] = true
  }

  known
}
