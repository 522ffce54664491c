// Finds which sets of fields a table shows, and where. Two rows show the set in which they agree.
import ./sets { FieldSet, agreed_fields, agreement }

// Goes through each two rows in order, and takes the set that they show out of `left`. Returns the
// positions of those that were the first to show one.
pub fn cross_off(edit left: Set<FieldSet>, rows: [List<Text>]) -> List<(Size, Size)> {
  proved require every a in rows {
    every b in rows { a.size == b.size }
  }

  claim every set: FieldSet {
    left.has(set) == ((old left).has(set) and not is_shown(set, rows, rows.size))
  }

  claim are_crossed_off(result, rows, old left, left)

  var found = List<(Size, Size)>()
  for first, a in rows {
    invariant are_crossed_off(found, rows, old left, left)
    invariant every set: FieldSet {
      left.has(set) == ((old left).has(set) and not is_shown(set, rows, first))
    }

    for second in first + 1..rows.size {
      invariant are_crossed_off(found, rows, old left, left)
      invariant every set: FieldSet {
        left.has(set)
          == ((old left).has(set)
            and not is_shown(set, rows, first)
            and every other in first + 1..second { agreement(a, rows[other]) != set })
      }

      if left.swap_remove(agreed_fields(a, rows[second])) { found.push((first, second)) }
    }
  }

  found
}

// Whether one of the first `done` rows agrees with a later row in just `set`.
pub spec fn is_shown(set: [Bool], rows: [List<Text>], done: Int) -> Bool {
  any first in 0..min(done, rows.size) {
    any second in first + 1..rows.size { agreement(rows[first], rows[second]) == set }
  }
}

// Whether `found` has one pair of rows for each set that's in `before` and not in `after`.
pub spec fn are_crossed_off(
  found: [(Size, Size)],
  rows: [List<Text>],
  before: Set<FieldSet>,
  after: Set<FieldSet>,
) -> Bool {
  (every each in found {
    each.0 < each.1 < rows.size
      and before.has(agreement(rows[each.0], rows[each.1]))
      and not after.has(agreement(rows[each.0], rows[each.1]))
  })
    and found.all_distinct(each => agreement(rows[each.0], rows[each.1]))
    and every set: FieldSet {
      if before.has(set) and not after.has(set) {
        any each in found { agreement(rows[each.0], rows[each.1]) == set }
      }
    }
}
