// Finds the given fields of the bold proposals: the least choices of fields that are inside none of
// some sets.
//
// There can be very many, so a choice is never compared with another. It's grown a field at a time,
// and dropped as soon as it has a field to spare, as in Murakami and Uno's algorithm MMCS. Only the
// first few are wanted, so it's also dropped once it's too long to be among those.
import ./dependency { escapes }
import ./sets { FieldSet }

// The most that are wanted.
pub type Limit = Int where it >= 0

// A choice that may need more fields. Sets are known by their positions.
type Choice {
  given: List<Size>,
  // The fields that may still be added.
  allowed: List<Size>,
  // The sets that have all of `given`.
  inside: List<Size>,
  // For each given field, the sets that lack only that one. A field with none could be spared.
  reasons: List<List<Size>>,
}

// Returns the first least choices of one or more `fields` that are inside none of the `sets`, other
// than `except`. They go by length, and then by their fields.
pub fn smallest_escapes(
  fields: [Size],
  sets: [FieldSet],
  except: [Size],
  limit: Limit,
) -> List<List<Size>> {
  proved require every same in sets {
    every field in fields { field < same.size }
  }

  claim every given in result {
    (every field in given { fields.has(field) }) and every same in sets { escapes(given, same) }
  }

  if limit == 0 { return [] }
  if sets.is_empty() {
    singles: List<List<Size>> = fields.map(field => [field])
    return first_of(singles.filter(given => given != except), limit)
  }

  var found = List<List<Size>>(), longest = fields.size
  var pending: List<Choice> = [
    Choice { given: [], allowed: fields, inside: List.filled_by(sets.size, at => at), reasons: [] },
  ]

  while pending.pop() is some(choice) {
    invariant every each in pending {
      each.is_for(sets) and every field: Size { not each.uses(field) or fields.has(field) }
    }

    invariant every given in found {
      (every field in given { fields.has(field) }) and every same in sets { escapes(given, same) }
    }

    // However many are left out, few are held.
    invariant found.size < 2 * limit

    if choice.given.size + (if choice.inside.is_empty() { 0 } else { 1 }) > longest { continue }

    // The set with the fewest ways out leaves the fewest choices to try.
    if choice.inside.min_by(at => choice.allowed.count(field => not sets[at][field])) is some(at) {
      pending.append(choice.widened(sets[at], sets))
      continue
    }

    given = choice.given.sorted()
    if given != except { found.push(given) }

    // Holding up to twice the limit spares a sort for each one that's found.
    if found.size / 2 >= limit {
      found = first_of(found, limit)
      longest = found[limit - 1].size
    }
  }

  first_of(found, limit)
}

fn first_of(take found: List<List<Size>>, limit: Limit) -> List<List<Size>> {
  claim result.size == min(old found.size, limit)
  claim every given in result { (old found).has(given) }

  found.sort_with((a, b) => if a.size == b.size { a < b } else { a.size < b.size })
  found.truncate(limit)
  found
}

// Adds a field in each way that gets the choice out of `same`, and leaves it none to spare.
fn Choice.widened(self, same: FieldSet, sets: [FieldSet]) -> List<Choice> {
  proved require @is_for(sets) and any each in sets { each == same }
  claim every wider in result {
    wider.is_for(sets) and every field: Size { not wider.uses(field) or @uses(field) }
  }

  var grown = List<Choice>(), allowed = copy @allowed
  for added in @allowed {
    invariant every field in allowed { @allowed.has(field) }

    if same[added] { continue }

    // Any choice that has this field is found from here, so the later ones do without it.
    allowed.retain(field => field != added)
    if @reasons.any(own => own.all(at => not sets[at][added])) { continue }
    grown.push(Choice {
      given: @given + [added],
      allowed,
      inside: @inside.filter(at => sets[at][added]),
      reasons: @reasons.map(own => own.filter(at => sets[at][added]))
        + [@inside.filter(at => not sets[at][added])],
    })
  }

  grown
}

spec fn Choice.uses(self, field: Size) -> Bool { @given.has(field) or @allowed.has(field) }

// Whether its positions are in range, and it's inside no set but those that it lists.
spec fn Choice.is_for(self, sets: [FieldSet]) -> Bool {
  (every at in @inside { at < sets.size })
    and (every own in @reasons {
      every at in own { at < sets.size }
    })
    and every at, same in sets {
      (every field in @allowed { field < same.size }) and (@inside.has(at) or escapes(@given, same))
    }
}
