// Decides which suspect to try next, when a wrong pair is narrowed down to a rule. Each approved
// pair is given as the set of fields in which its rows agree.
import ./dependency { Dependency, all_permit, closure, escapes, is_about }
import ./sets { FieldSet, has }

pub data Inquiry {
  blamed: Size,
  // The suspects that haven't been dropped, tried or not, in the fields' order.
  standing: List<Size>,
  untried: List<Size>,
}

pub spec fn Inquiry.is_for(self, count: Int) -> Bool {
  @blamed < count
    and (every field in @standing { field < count })
    and every field in @untried { @standing.has(field) }
}

// Whether a pair that agrees in just `same` would break the rule, if `suspect` were dropped.
pub spec fn Inquiry.needs(self, suspect: Int, same: [Bool]) -> Bool {
  not has(same, @blamed) and every field in @standing { field == suspect or has(same, field) }
}

// Whether any permitted pair that agrees in the other suspects agrees in this one too.
spec fn Inquiry.is_determined(self, suspect: Size, declared: [Dependency]) -> Bool {
  every same: FieldSet {
    if all_permit(declared, same)
        and every field in @standing { field == suspect or has(same, field) } {
      has(same, suspect)
    }
  }
}

pub spec fn Inquiry.can_ask(self, suspect: Size, declared: [Dependency]) -> Bool {
  @untried.has(suspect) and not @is_determined(suspect, declared)
}

pub spec fn Inquiry.has_tried(self, suspect: Size, before: Inquiry) -> Bool {
  @blamed == before.blamed
    and (@untried.size < before.untried.size or not before.untried.has(suspect))
    and every field: Size {
      @untried.has(field) == (before.untried.has(field) and field != suspect)
    }
}

// Whether the steps since `before` only dropped what the others determine, and only kept what an
// approved pair needs.
pub spec fn Inquiry.comes_from(
  self,
  before: Inquiry,
  declared: [Dependency],
  approved: [FieldSet],
) -> Bool {
  @blamed == before.blamed
    and (every field in @standing { before.standing.has(field) })
    and (every field in @untried { before.untried.has(field) })
    and (every same: FieldSet {
      if all_permit(declared, same) and escapes(before.standing, same) { escapes(@standing, same) }
    })
    and every field in @standing {
      if before.untried.has(field) and not @untried.has(field) {
        any same in approved { @needs(field, same) }
      }
    }
}

// The rule as far as it has been narrowed.
pub fn Inquiry.rule(self) -> Dependency { Dependency { given: @standing, target: @blamed } }

pub fn Inquiry.others(self, suspect: Size) -> List<Size> {
  claim every field: Size {
    result.has(field) == (@standing.has(field) and field != suspect)
  }

  @standing.filter(each => each != suspect)
}

pub fn Inquiry.keep(edit self, suspect: Size) {
  claim @has_tried(suspect, old self) and @standing == old @standing

  @untried.retain(each => each != suspect)
}

pub fn Inquiry.drop(edit self, suspect: Size) {
  claim @has_tried(suspect, old self)
  claim every field: Size {
    @standing.has(field) == ((old @standing).has(field) and field != suspect)
  }

  @standing = @others(suspect)
  @untried.retain(each => each != suspect)
}

// Tries suspects until one needs a question, and returns that one, or none once all are tried.
pub fn Inquiry.advance(
  edit self,
  declared: [Dependency],
  approved: [FieldSet],
  count: Size,
) -> Size? {
  proved require @is_for(count) and every dependency in declared { is_about(dependency, count) }
  proved require every same in approved { same.size == count }
  claim terminates
  claim @is_for(count) and @comes_from(old self, declared, approved)
  claim (result is none) == @untried.is_empty()
  claim if result is some(suspect) {
    @can_ask(suspect, declared) and every same in approved { not @needs(suspect, same) }
  }

  // How many fields each one determines alone.
  reach = List.filled_by(count, field => closure(declared, [field], count).count(is_in => is_in))
  while not @untried.is_empty() {
    invariant @is_for(count) and @comes_from(old self, declared, approved)
    decreases @untried.size

    spec before = self
    if @first_undetermined(declared, count) is some(suspect) {
      without = Dependency { given: @others(suspect), target: @blamed }
      if not approved.any(same => without.forbids(same)) { return suspect }
      @keep(suspect)
      proof keeping_follows(old self, before, self, suspect, declared, approved, count)
    } else {
      // Two rows can't differ in any of these alone, so there's nothing to ask.
      widest = @untried.max_by(each => (reach[each], each)) else panic("some are untried")
      @drop(widest)
      proof dropping_follows(old self, before, self, widest, declared, approved, count)
    }
  }

  none
}

fn Inquiry.first_undetermined(self, declared: [Dependency], count: Size) -> Size? {
  proved require @is_for(count) and every dependency in declared { is_about(dependency, count) }
  claim terminates
  claim match result {
    some(suspect) => @can_ask(suspect, declared)
    none => every suspect in @untried { @is_determined(suspect, declared) }
  }

  @untried.first_where(suspect => not closure(declared, @others(suspect), count)[suspect])
}

proof fn keeping_follows(
  start: Inquiry,
  before: Inquiry,
  after: Inquiry,
  suspect: Size,
  declared: [Dependency],
  approved: [FieldSet],
  count: Size,
) {
  require before.is_for(count), before.comes_from(start, declared, approved)
  require after.has_tried(suspect, before), after.standing == before.standing
  require any same in approved { before.needs(suspect, same) }
  claim after.is_for(count) and after.comes_from(start, declared, approved)
}

proof fn dropping_follows(
  start: Inquiry,
  before: Inquiry,
  after: Inquiry,
  suspect: Size,
  declared: [Dependency],
  approved: [FieldSet],
  count: Size,
) {
  require before.is_for(count), before.comes_from(start, declared, approved)
  require after.has_tried(suspect, before), before.is_determined(suspect, declared)
  require every field: Size {
    after.standing.has(field) == (before.standing.has(field) and field != suspect)
  }

  claim after.is_for(count) and after.comes_from(start, declared, approved)
}
