// Builds a pattern that shows every gap.
import ./dependency { Dependency, is_about }
import ./gaps { are_permitted }
import ./pattern { Pattern, shows }
import ./sets { FieldSet }

// Gives each gap a row of its own, which agrees with the first row on just that gap.
pub fn build(count: Size, dependencies: [Dependency], gaps: [FieldSet]) -> Pattern {
  proved require every dependency in dependencies { is_about(dependency, count) }
  proved require are_permitted(gaps, count, dependencies)
  claim result.used.size == count and result.dependencies == dependencies
  claim every gap in gaps { shows(result.rows, gap) }

  var built = Pattern.new(count, dependencies)
  for at, gap in gaps {
    invariant built.used.size == count and built.dependencies == dependencies
    invariant every done in gaps[..at] { shows(built.rows, done) }

    built.push(built.fresh_row(built.rows[0], gap))
  }

  built
}
