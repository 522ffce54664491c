// Finds the bold proposals: for each target, the least choices of given fields that are inside none
// of the sets which lack that target.
//
// There can be very many, so a choice is never compared with another. It's grown a field at a time,
// and dropped as soon as it has a needless field, as in Murakami and Uno's algorithm MMCS. Only the
// first few are wanted, so it's also dropped once it's too long to be among those.
import ./dependency { Dependency, escapes, permits }
import ./sets { FieldSet, has, members }

// The most that are wanted.
pub type Limit = Int where it >= 0

type Request { fields: [Size], targets: [Size], sets: [FieldSet], except: [Size], limit: Limit }
  claim @limit > 0

// A choice that may need more fields. Sets are known by their positions.
type Choice {
  target: Size,
  given: List<Size>,
  // The fields that may still be added.
  allowed: List<Size>,
  // The sets that have all of `given`, and lack the target.
  inside: List<Size>,
  // For each given field, the sets that lack the target and only that one. A field with none is
  // needless.
  reasons: List<List<Size>>,
}

// A depth-first search that can be paused. It looks at no choice of more than `longest` fields.
type Search { pending: List<Choice>, longest: Int, found: List<Dependency> = [] }

// Returns the first dependencies that permit all the `sets`, and determine one of the `targets`
// from a least choice of one or more `fields`, other than `except`. They go by length, then by
// target, and then by their fields.
pub fn shortest_permitting(
  fields: [Size],
  targets: [Size],
  sets: [FieldSet],
  except: [Size],
  limit: Limit,
) -> List<Dependency> {
  proved require every same in sets {
    (every field in fields { field < same.size }) and every target in targets { target < same.size }
  }

  claim result.size <= limit
  claim every found in result { meets_request(found, fields, targets, sets) }

  if limit == 0 { return [] }
  request = Request { fields, targets, sets, except, limit }
  starts = targets.flat_map(target => first_choices(target, fields, sets))

  // One search of every length could get lost among long choices, and never come to the short ones.
  // Searching to each length in turn can't, but repeats its work when all lengths are wanted. So
  // they take turns, and whichever ends first has the answer. The whole search gets most of the
  // steps, since its steps are cheaper, and so that little is repeated.
  var whole = Search { pending: starts, longest: fields.size }
  for longest in 1..fields.size {
    var short = Search { pending: copy starts, longest }
    steps = short.advance(request, Size.max_items())
    if short.found.size >= limit { return first_of(short.found, limit) }
    _ = whole.advance(request, 8 * steps)
    if whole.pending.is_empty() { break }
  }

  _ = whole.advance(request, Size.max_items())
  first_of(whole.found, limit)
}

// Even a target that every set has needs one given field.
fn first_choices(target: Size, fields: [Size], sets: [FieldSet]) -> List<Choice> {
  proved require every same in sets {
    target < same.size and every field in fields { field < same.size }
  }

  claim every choice in result {
    choice.is_for(sets)
      and choice.target == target
      and every field: Size { not choice.uses(field) or fields.has(field) }
  }

  inside = members(sets.map(same => not same[target]))
  if inside.is_empty() {
    fields.map(field => Choice { target, given: [field], allowed: [], inside: [], reasons: [] })
  } else {
    [Choice { target, given: [], allowed: fields, inside, reasons: [] }]
  }
}

// Looks at pending choices, up to `most` of them, and returns how many that was.
fn Search.advance(edit self, request: Request, most: Size) -> Size {
  proved require @is_for(request)
  claim @is_for(request) and result <= most

  Request { sets, except, limit, .. } = request
  for step in 0..most {
    invariant @is_for(request)

    var choice = @pending.pop() else return step
    if choice.given.size + (if choice.inside.is_empty() { 0 } else { 1 }) > @longest { continue }
    if choice.given.size + 1 == @longest { choice.allowed = choice.finishing_fields(sets) }

    // The set with the fewest ways out leaves the fewest choices to try.
    if choice.inside.min_by(at => choice.allowed.count(field => not sets[at][field])) is some(at) {
      @pending.append(choice.widened(sets[at], sets))
      continue
    }

    given = choice.given.sorted()
    if given != except { @found.push(Dependency { given, target: choice.target }) }

    // Holding up to twice the limit saves a sort for each one that's found.
    if @found.size / 2 >= limit {
      @found = first_of(@found, limit)
      @longest = @found[limit - 1].given.size
    }
  }

  most
}

fn first_of(take found: List<Dependency>, limit: Limit) -> List<Dependency> {
  claim result.size == min(old found.size, limit)
  claim every each in result { (old found).has(each) }

  found.sort_with((a, b) => {
    if a.given.size != b.given.size { return a.given.size < b.given.size }
    if a.target != b.target { a.target < b.target } else { a.given < b.given }
  })

  found.truncate(limit)
  found
}

// Returns the fields that would get the choice out of every set, for when it has room for only one.
fn Choice.finishing_fields(self, sets: [FieldSet]) -> List<Size> {
  proved require @is_for(sets)
  claim every field in result { @allowed.has(field) }

  @allowed.filter(field => @inside.all(at => not sets[at][field]))
}

// Adds a field in each way that gets the choice out of `same`, and makes none of its fields
// needless.
fn Choice.widened(self, same: FieldSet, sets: [FieldSet]) -> List<Choice> {
  proved require @is_for(sets) and any each in sets { each == same }
  claim every wider in result {
    wider.is_for(sets)
      and wider.target == @target
      and every field: Size { not wider.uses(field) or @uses(field) }
  }

  var grown = List<Choice>(), allowed = copy @allowed
  for added in @allowed {
    invariant every field in allowed { @allowed.has(field) }

    if same[added] { continue }

    // Any choice that has this field is found from here, so the later ones do without it.
    allowed.retain(field => field != added)
    if @reasons.any(own => own.all(at => not sets[at][added])) { continue }

    // A finished choice won't be widened again, so it needs no reasons.
    inside = @inside.filter(at => sets[at][added])
    reasons: List<List<Size>> = if inside.is_empty() {
      []
    } else {
      @reasons.map(own => own.filter(at => sets[at][added]))
        + [@inside.filter(at => not sets[at][added])]
    }

    grown.push(Choice { target: @target, given: @given + [added], allowed, inside, reasons })
  }

  grown
}

spec fn Search.is_for(self, request: Request) -> Bool {
  Request { fields, targets, sets, limit, .. } = request
  (every choice in @pending {
    choice.is_for(sets)
      and targets.has(choice.target)
      and every field: Size { not choice.uses(field) or fields.has(field) }
  })
    and (every each in @found { meets_request(each, fields, targets, sets) })
    // However many are left out, few are held.
    and @found.size < 2 * limit
}

spec fn Choice.uses(self, field: Size) -> Bool { @given.has(field) or @allowed.has(field) }

// Whether its positions are in range, and it's inside no set but those that it lists.
spec fn Choice.is_for(self, sets: [FieldSet]) -> Bool {
  (every at in @inside { at < sets.size })
    and (every own in @reasons {
      every at in own { at < sets.size }
    })
    and every at, same in sets {
      (every field in @allowed { field < same.size })
        and (@inside.has(at) or has(same, @target) or escapes(@given, same))
    }
}

// Whether a dependency determines one of the `targets` from some of the `fields`, and permits all
// the `sets`.
pub spec fn meets_request(
  found: Dependency,
  fields: [Size],
  targets: [Size],
  sets: [FieldSet],
) -> Bool {
  targets.has(found.target)
    and (every field in found.given { fields.has(field) })
    and every same in sets { permits(found, same) }
}
