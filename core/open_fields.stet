// Works out how many samples the open fields would need, if the closed ones got no more.
import ./demand { can_be_met, can_open_fields_help, is_just_enough, is_met, raised }
import ./dependency { Dependency, is_about }
import ./sparing

// What each table that the package can find asks of the samples.
pub data Tables {
  // How many values each attempt has in each field.
  attempts: List<List<Size>>,
  // These two decide what the last resort needs.
  gap_count: Size,
  dependencies: List<Dependency>,
}

pub spec fn Tables.are_all(self, field_count: Size) -> Bool {
  (every dependency in @dependencies { is_about(dependency, field_count) })
    and demand.gaps_counted(field_count, @dependencies) == @gap_count
    and @gap_count <= Size.max_items()
    and (every needs in @attempts { needs.size == field_count })
    and every attempt: Size {
      demand.needed(attempt, field_count, @dependencies) == @attempts.get(attempt)
    }
}

// Returns needs that get a table with no value to spare, and ask nothing of a closed field. It's
// none if there are no such needs.
pub fn Tables.least_needs(self, counts: [Int], is_closed: [Bool]) -> List<Size>? {
  proved require @are_all(counts.size) and is_closed.size == counts.size
  proved require every count in counts { count >= 0 }
  claim (result is not none) == can_open_fields_help(counts, is_closed, @dependencies)
  claim if result is some(needs) {
    is_just_enough(needs, counts, @dependencies) and every field, need in needs {
      if is_closed[field] { need == 0 }
    }
  }

  // The last resort can't use more than plenty, so if any number of samples would do, one of these
  // requests will.
  plenty: List<Size> = List.filled(counts.size, 2 * @gap_count + 1)
  requests = (@attempts + [plenty]).map(needs => only_open(needs, is_closed))
  enough = requests.filter(needs => @is_enough(needs, counts))
  nearest = try enough.min_by(needs => supplied(counts, needs).sum(count => i128(count)))
  @trimmed(nearest, counts)
}

fn only_open(needs: [Size], is_closed: [Bool]) -> List<Size> {
  proved require is_closed.size == needs.size

  List.filled_by(needs.size, field => if is_closed[field] { 0 } else { needs[field] })
}

// Lowers each need as far as it can go. Fewer samples never gain a table, so one pass will do.
fn Tables.trimmed(self, take needs: List<Size>, counts: [Int]) -> List<Size> {
  proved require @are_all(counts.size) and needs.size == counts.size
  proved require every count in counts { count >= 0 }
  proved require can_be_met(raised(counts, needs), @dependencies)
  claim is_just_enough(result, counts, @dependencies)
  claim every field, need in result { need <= (old needs)[field] }

  for field, count in counts {
    while needs[field] > count {
      var fewer = copy needs
      fewer[field] -= 1
      if not @is_enough(fewer, counts) { break }
      needs = fewer
    }
  }

  needs
}

// Whether there would be a table, once each field had what it needs.
fn Tables.is_enough(self, needs: [Size], counts: [Int]) -> Bool {
  proved require @are_all(counts.size) and needs.size == counts.size
  claim result == can_be_met(raised(counts, needs), @dependencies)

  after = supplied(counts, needs)
  @attempts.any(used => fits(used, after)) or sparing.is_possible(after, @gap_count, @dependencies)
}

fn supplied(counts: [Int], needs: [Size]) -> List<Int> {
  proved require needs.size == counts.size
  claim result == raised(counts, needs)

  List.filled_by(counts.size, field => max(counts[field], needs[field]))
}

fn fits(used: [Size], counts: [Int]) -> Bool {
  proved require used.size == counts.size
  claim result == is_met(used, counts)

  for field, count in counts {
    if used[field] > count { return false }
  }

  true
}
