// Works out how many samples the open fields would need, if the closed ones got no more.
import ./demand {
  can_be_met, can_open_fields_help, is_just_enough, cannot_be_lowered, is_met, more_never_hurts,
  raised, spares_closed,
}
import ./dependency { Dependency, is_about }
import ./sparing

// What each table that the package can find asks of the samples.
pub data Demands {
  // How many values each attempt has in each field.
  attempts: List<List<Size>>,
  // These two decide what the last resort needs.
  gap_count: Size,
  dependencies: List<Dependency>,
} where attempts.size > 0, gap_count <= Size.max_items()

pub spec fn Demands.are_for(self, field_count: Int) -> Bool {
  (every dependency in @dependencies { is_about(dependency, field_count) })
    and every needs in @attempts { needs.size == field_count }
}

// Whether these counts are too few for each attempt.
pub spec fn Demands.are_beyond(self, counts: [Int]) -> Bool {
  every needs in @attempts { not is_met(needs, counts) }
}

// This is a condition of the claims below, and not a `proved require`. One that speaks of the
// attempts would have an importer's proofs assume that they return, and those couldn't lift a
// guard.
pub spec fn Demands.are_all(self, field_count: Size) -> Bool {
  demand.gaps_counted(field_count, @dependencies) == @gap_count and every attempt: Size {
    demand.needed(attempt, field_count, @dependencies) == @attempts.get(attempt)
  }
}

// Returns needs that get a table with no value to spare, and ask nothing of a closed field. It's
// none if there are no such needs.
pub fn Demands.least_needs(self, counts: [Int], is_closed: [Bool]) -> List<Size>? {
  proved require @are_for(counts.size) and is_closed.size == counts.size
  proved require every count in counts { count >= 0 }
  claim if @are_all(counts.size) {
    (result is not none) == can_open_fields_help(counts, is_closed, @dependencies)
  }

  claim if result is some(needs) { needs.size == counts.size }
  claim if @are_all(counts.size) and result is some(needs) {
    is_just_enough(needs, counts, @dependencies) and every field, need in needs {
      if is_closed[field] { need == 0 }
    }
  }

  // The last resort can't use more than plenty, so if any number of samples would do, one of these
  // requests will.
  plenty: List<Size> = List.filled(counts.size, 2 * @gap_count + 1)
  requests = (@attempts + [plenty]).map(needs => only_open(needs, is_closed))
  prove every more: List<Int> {
    if @are_all(counts.size)
        and spares_closed(more, counts, is_closed)
        and can_be_met(more, @dependencies) {
      any needs in requests { can_be_met(raised(counts, needs), @dependencies) }
    }
  } by {
    if @attempts.find_where(used => is_met(used, more)) is some(at) {
      prove is_met(@attempts[at], raised(counts, requests[at]))
    } else {
      spec flooded = raised(counts, requests[@attempts.size])
      prove demand.are_two_enough(more, @gap_count, @dependencies)
      prove demand.are_two_enough(flooded, @gap_count, @dependencies)
    }
  }

  nearest = try @nearest_enough(requests, counts)
  prove spares_closed(raised(counts, nearest), counts, is_closed)
  @trimmed(nearest, counts)
}

// Of the requests that would get a table, returns the one that asks for the fewest values.
fn Demands.nearest_enough(self, requests: [List<Size>], counts: [Int]) -> List<Size>? {
  proved require @are_for(counts.size) and every needs in requests { needs.size == counts.size }
  claim if result is some(needs) { requests.has(needs) }
  claim if @are_all(counts.size) {
    if result is some(needs) {
      can_be_met(raised(counts, needs), @dependencies)
    } else {
      every needs in requests { not can_be_met(raised(counts, needs), @dependencies) }
    }
  }

  enough = requests.filter(needs => @is_enough(needs, counts))
  prove every needs in enough { requests.has(needs) }
  prove if @are_all(counts.size) {
    every needs in enough { can_be_met(raised(counts, needs), @dependencies) }
  }

  prove every needs in requests {
    if @are_all(counts.size) and can_be_met(raised(counts, needs), @dependencies) {
      enough.has(needs)
    }
  }

  enough.min_by(needs => supplied(counts, needs).sum(count => i128(count)))
}

fn only_open(needs: [Size], is_closed: [Bool]) -> List<Size> {
  proved require is_closed.size == needs.size
  claim result.size == needs.size
  claim every field, need in result {
    need == if is_closed[field] { 0 } else { needs[field] }
  }

  List.filled_by(needs.size, field => if is_closed[field] { 0 } else { needs[field] })
}

// Lowers each need as far as it can go. Fewer samples never gain a table, so one pass will do.
fn Demands.trimmed(self, take needs: List<Size>, counts: [Int]) -> List<Size> {
  proved require @are_for(counts.size) and needs.size == counts.size
  proved require every count in counts { count >= 0 }
  spec is_fit = @are_all(counts.size) and can_be_met(raised(counts, old needs), @dependencies)
  claim result.size == counts.size
  claim if is_fit { is_just_enough(result, counts, @dependencies) }
  claim every field, need in result { need <= (old needs)[field] }

  for field in 0..counts.size {
    invariant if is_fit {
      can_be_met(raised(counts, needs), @dependencies)
        and every done in 0..field { cannot_be_lowered(needs, done, counts, @dependencies) }
    }

    spec before = needs
    needs = @lowered(needs, field, counts)
    prove every done in 0..field {
      if is_fit { cannot_be_lowered(needs, done, counts, @dependencies) }
    } by {
      if counts[done] < needs[done] {
        more_never_hurts(
          raised(counts, needs).with_item_at(done, needs[done] - 1),
          raised(counts, before).with_item_at(done, before[done] - 1),
          @dependencies,
        )
      }
    }
  }

  needs
}

// Takes values off one field's need for as long as there would still be a table.
fn Demands.lowered(self, take needs: List<Size>, field: Size, counts: [Int]) -> List<Size> {
  proved require @are_for(counts.size) and needs.size == counts.size and field < counts.size
  proved require counts[field] >= 0
  spec is_fit = @are_all(counts.size) and can_be_met(raised(counts, old needs), @dependencies)
  claim result.size == counts.size
  claim if is_fit {
    can_be_met(raised(counts, result), @dependencies)
      and cannot_be_lowered(result, field, counts, @dependencies)
  }

  claim every at, need in result {
    need == (old needs)[at] or (at == field and need < (old needs)[at])
  }

  while needs[field] > counts[field] {
    invariant if is_fit { can_be_met(raised(counts, needs), @dependencies) }
    decreases needs[field]

    var fewer = copy needs
    fewer[field] -= 1
    prove raised(counts, fewer) == raised(counts, needs).with_item_at(field, needs[field] - 1)
    if not @is_enough(fewer, counts) { break }
    needs = fewer
  }

  needs
}

// Whether there would be a table, once each field had what it needs.
fn Demands.is_enough(self, needs: [Size], counts: [Int]) -> Bool {
  proved require @are_for(counts.size) and needs.size == counts.size
  claim if @are_all(counts.size) { result == can_be_met(raised(counts, needs), @dependencies) }

  after = supplied(counts, needs)
  @attempts.any(used => fits(used, after)) or sparing.is_possible(after, @gap_count, @dependencies)
}

fn supplied(counts: [Int], needs: [Size]) -> List<Int> {
  proved require needs.size == counts.size
  claim result == raised(counts, needs)

  List.filled_by(counts.size, field => max(counts[field], needs[field]))
}

pub fn fits(used: [Size], counts: [Int]) -> Bool {
  proved require used.size == counts.size
  claim result == is_met(used, counts)

  for field, count in counts {
    if used[field] > count { return false }
  }

  true
}
