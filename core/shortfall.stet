// Chooses the shortage to report, when the samples are too few for every table that's tried.
import ./demand { can_be_met, counted, is_due, is_nearest, is_shortfall, values_lacking }
import ./open_fields { Demands }
import ./problem { Shortage }

pub fn to_report(
  demands: Demands,
  names: [Text],
  samples: [List<Text>],
  closed: [Text],
) -> List<Shortage> {
  proved require samples.size == names.size and demands.are_for(names.size)
  proved require demands.are_beyond(counted(samples))
  claim if demands.are_all(names.size) and not can_be_met(counted(samples), demands.dependencies) {
    are_real(result, names, samples)
      and is_due(result, names, samples, closed, demands.dependencies)
  }

  redirected(nearest_of(demands, names, samples), demands, names, samples, closed)
}

// Returns the shortage of the attempt that lacks the fewest values, in the fewest fields.
fn nearest_of(demands: Demands, names: [Text], samples: [List<Text>]) -> List<Shortage> {
  proved require samples.size == names.size and demands.are_for(names.size)
  proved require demands.are_beyond(counted(samples))
  claim are_real(result, names, samples)
  claim if demands.are_all(names.size) { is_nearest(result, names, samples, demands.dependencies) }

  least = demands.attempts.find_min_by(needs => distance(shortages(names, samples, needs)))
    else panic("there's always a first attempt")
  lacking = shortages(names, samples, demands.attempts[least])
  proof least_lacking_is_nearest(demands, least, lacking, names, samples)
  lacking
}

fn distance(lacking: [Shortage]) -> (i128, Int) {
  claim result.0 == total(lacking)

  (lacking.sum(each => i128(each.needs - each.has)), lacking.size)
}

// Returns the nearest shortage, unless it names a closed field and the open ones could do instead.
fn redirected(
  nearest: [Shortage],
  demands: Demands,
  names: [Text],
  samples: [List<Text>],
  closed: [Text],
) -> List<Shortage> {
  proved require samples.size == names.size and demands.are_for(names.size)
  proved require are_real(nearest, names, samples)
  spec is_short =
    demands.are_all(names.size) and not can_be_met(counted(samples), demands.dependencies)
  claim if is_short { are_real(result, names, samples) }
  claim if is_short and is_nearest(nearest, names, samples, demands.dependencies) {
    is_due(result, names, samples, closed, demands.dependencies)
  }

  if not nearest.any(each => closed.has(each.field)) { return nearest }
  counts = samples.map(values => values.size)
  is_closed = names.map(name => closed.has(name))
  prove counts == counted(samples) and is_closed == demand.flags(names, closed)
  needs = demands.least_needs(counts, is_closed) else return nearest
  lacking = shortages(names, samples, needs)
  prove if is_short { demand.raised(counts, needs) != counts }
  lacking
}

fn shortages(names: [Text], samples: [List<Text>], used: [Size]) -> List<Shortage> {
  proved require samples.size == names.size and used.size == names.size
  claim is_shortfall(result, used, names, samples)
  claim total(result) == values_lacking(used, samples)
  claim result.is_empty() or are_real(result, names, samples)
  claim every each in result {
    any at, name in names { each.field == name and samples[at].size < used[at] }
  }

  claim result.is_empty() == every field in 0..used.size { used[field] <= samples[field].size }

  List
    .filled_by(names.size, at => Shortage {
      field: names[at],
      has: samples[at].size,
      needs: used[at],
    })
    .filter(shortage => shortage.has < shortage.needs)
}

// Whether some fields are listed, each with the number of samples that it has and a greater need.
pub spec fn are_real(lacking: [Shortage], names: [Text], samples: [List<Text>]) -> Bool {
  lacking.size > 0 and every each in lacking {
    each.has < each.needs
      and any at, values in samples { names.get(at) == each.field and values.size == each.has }
  }
}

spec fn total(lacking: [Shortage]) -> Int { lacking.sum(each => each.needs - each.has) }

proof fn least_lacking_is_nearest(
  demands: Demands,
  least: Size,
  lacking: [Shortage],
  names: [Text],
  samples: [List<Text>],
) {
  require least < demands.attempts.size
  require is_shortfall(lacking, demands.attempts[least], names, samples)
  require every needs in demands.attempts {
    values_lacking(demands.attempts[least], samples) <= values_lacking(needs, samples)
  }

  claim if demands.are_all(names.size) { is_nearest(lacking, names, samples, demands.dependencies) }
}
