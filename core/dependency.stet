// Dependencies between fields that are known by their positions.
import ./sets { has }

// Two rows that agree on all of `given` have to agree on `target`.
pub data Dependency { given: List<Size>, target: Size }

pub spec fn is_about(dependency: Dependency, field_count: Int) -> Bool {
  dependency.target < field_count and every field in dependency.given { field < field_count }
}

// Whether two rows may agree on just the fields in `same`.
pub spec fn permits(dependency: Dependency, same: [Bool]) -> Bool {
  has(same, dependency.target) or any field in dependency.given { not has(same, field) }
}

pub spec fn all_permit(dependencies: [Dependency], same: [Bool]) -> Bool {
  every dependency in dependencies { permits(dependency, same) }
}

pub fn Dependency.forbids(self, same: [Bool]) -> Bool {
  claim result == not permits(self, same)

  not same[@target] and @given.all(field => same[field])
}
