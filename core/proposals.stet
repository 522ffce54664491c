// Finds dependencies that would forbid a rejected pair, and permit the approved ones. Each pair is
// given as the set of fields in which its rows agree.
import ./dependency { Dependency, all_permit, closure, escapes, is_about, permits }
import ./choices { Limit, shortest_permitting }
import ./sets { FieldSet, has, is_within, members, within }

pub data Candidate { dependency: Dependency, is_cautious: Bool }

pub spec fn is_fair(dependency: Dependency, rejected: [Bool], approved: [FieldSet]) -> Bool {
  is_about(dependency, rejected.size)
    and not permits(dependency, rejected)
    and every same in approved { permits(dependency, same) }
}

// Whether some fair dependency has this target. One does unless an approved pair also differs
// there, while agreeing wherever the rejected pair does.
pub spec fn can_be_blamed(target: Int, rejected: [Bool], approved: [FieldSet]) -> Bool {
  not has(rejected, target)
    and every same in approved { has(same, target) or not within(rejected, same) }
}

// Whether any permitted pair that agrees on `given` agrees wherever the rejected pair does.
pub spec fn determines_all(declared: [Dependency], given: [Size], rejected: [Bool]) -> Bool {
  every same: FieldSet {
    if all_permit(declared, same) and not escapes(given, same) { within(rejected, same) }
  }
}

// Returns a cautious candidate for each target that can be blamed, and then up to `limit` bold
// ones, shortest first.
pub fn find(
  declared: [Dependency],
  rejected: FieldSet,
  approved: [FieldSet],
  limit: Limit,
) -> List<Candidate> {
  proved require every dependency in declared { is_about(dependency, rejected.size) }
  proved require every same in approved {
    same.size == rejected.size and all_permit(declared, same)
  }

  claim every candidate in result { is_fair(candidate.dependency, rejected, approved) }
  claim every target in 0..rejected.size {
    if can_be_blamed(target, rejected, approved) {
      any candidate in result {
        candidate.is_cautious and candidate.dependency.target == target
      }
    }
  }

  claim every at, candidate in result {
    if candidate.is_cautious {
      determines_all(declared, candidate.dependency.given, rejected)
        and every earlier in result[..at] {
          earlier.is_cautious and earlier.dependency.target < candidate.dependency.target
        }
    }
  }

  claim result.count(candidate => not candidate.is_cautious) <= limit

  essential = without_implied(declared, members(rejected), rejected.size)
  constant = closure(declared, [], rejected.size)
  varying = members(List.filled_by(rejected.size, field => rejected[field] and not constant[field]))

  var targets = List<Size>()
  for target in 0..rejected.size {
    invariant every at, each in targets {
      each < target
        and can_be_blamed(each, rejected, approved)
        and every earlier in targets[..at] { earlier < each }
    }

    invariant every done in 0..target {
      if can_be_blamed(done, rejected, approved) { targets.has(done) }
    }

    if rejected[target] { continue }
    if approved.any(same => not same[target] and is_within(rejected, same)) { continue }
    targets.push(target)
  }

  cautious = targets.map(target => Dependency { given: essential, target })
  bold = shortest_permitting(varying, targets, approved, essential, limit)
  cautious.map(dependency => Candidate { dependency, is_cautious: true })
    + bold.map(dependency => Candidate { dependency, is_cautious: false })
}

// Drops each field that the rest determine, so that "room, building" becomes "room".
fn without_implied(declared: [Dependency], fields: [Size], count: Size) -> List<Size> {
  proved require every dependency in declared { is_about(dependency, count) }
  proved require every field in fields { field < count }
  claim every field in result { fields.has(field) }
  claim every same: FieldSet {
    if all_permit(declared, same) and escapes(fields, same) { escapes(result, same) }
  }

  // Of two fields that determine each other, this keeps the one that was listed first.
  var kept = copy fields
  for field in reverse fields {
    rest = kept.filter(each => each != field)
    if closure(declared, rest, count)[field] { kept = rest }
  }

  kept
}
