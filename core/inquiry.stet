// Decides which suspect to try next, when a wrong pair is narrowed down to a rule. Each approved
// pair is given as the set of fields in which its rows agree.
import ./dependency { Dependency, closure }
import ./sets { FieldSet }

pub data Inquiry {
  blamed: Size,
  // The suspects that haven't been dropped, tried or not, in the fields' order.
  standing: List<Size>,
  untried: List<Size>,
}

// The rule as far as it has been narrowed.
pub fn Inquiry.rule(self) -> Dependency { Dependency { given: @standing, target: @blamed } }

pub fn Inquiry.others(self, suspect: Size) -> List<Size> {
  @standing.filter(each => each != suspect)
}

pub fn Inquiry.keep(edit self, suspect: Size) { @untried.retain(each => each != suspect) }

pub fn Inquiry.drop(edit self, suspect: Size) {
  @standing = @others(suspect)
  @untried.retain(each => each != suspect)
}

// Tries suspects until one needs a question, and returns that one, or none once all are tried.
pub fn Inquiry.advance(
  edit self,
  declared: [Dependency],
  approved: [FieldSet],
  count: Size,
) -> Size? {
  // How many fields each one determines alone.
  reach = List.filled_by(count, field => closure(declared, [field], count).count(is_in => is_in))
  while not @untried.is_empty() {
    if @first_undetermined(declared, count) is some(suspect) {
      without = Dependency { given: @others(suspect), target: @blamed }
      if not approved.any(same => without.forbids(same)) { return suspect }
      @keep(suspect)
    } else {
      // Two rows can't differ in any of these alone, so there's nothing to ask.
      widest = @untried.max_by(each => (reach[each], each)) else panic("some are untried")
      @drop(widest)
    }
  }

  none
}

fn Inquiry.first_undetermined(self, declared: [Dependency], count: Size) -> Size? {
  @untried.first_where(suspect => not closure(declared, @others(suspect), count)[suspect])
}
