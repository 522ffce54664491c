// Translates between rules, which name their fields, and dependencies, which number them.
import ./dependency { Dependency, all_permit, is_about, permits }
import ./problem { Problem }
import ./rule { Rule, all_allow, allows, are_distinct, is_known, is_unknown_in }
import ./sets { agreement }

pub spec fn is_named(names: [Text], dependency: Dependency, rule: Rule) -> Bool {
  is_about(dependency, names.size)
    and names[dependency.target] == rule.determines
    and dependency.given.size == rule.given.size
    and every at, field in dependency.given { names[field] == rule.given[at] }
}

pub spec fn are_named(names: [Text], dependencies: [Dependency], rules: [Rule]) -> Bool {
  dependencies.size == rules.size
    and every at, dependency in dependencies { is_named(names, dependency, rules[at]) }
}

pub fn position(names: [Text], name: Text) -> Size fails Problem {
  claim if names.has(name) {
    succeeds and result < names.size and names[result] == name
  } else {
    fails :unknown_field(unknown) and unknown == name
  }

  names.find(name) else fail :unknown_field(name)
}

pub fn numbered(names: [Text], rule: Rule) -> Dependency fails Problem {
  claim if is_known(names, rule) {
    succeeds and is_named(names, result, rule)
  } else {
    fails :unknown_field(name) and is_unknown_in(names, rule, name)
  }

  Dependency {
    given: rule.given.map(name => position(names, name)),
    target: position(names, rule.determines),
  }
}

pub fn all_numbered(names: [Text], rules: [Rule]) -> List<Dependency> fails Problem {
  claim if every rule in rules { is_known(names, rule) } {
    succeeds and are_named(names, result, rules)
  } else {
    fails :unknown_field(name) and any rule in rules { is_unknown_in(names, rule, name) }
  }

  rules.map(rule => numbered(names, rule))
}

pub fn named(names: [Text], dependency: Dependency) -> Rule {
  proved require is_about(dependency, names.size)
  claim is_named(names, dependency, result)

  Rule { given: dependency.given.map(field => names[field]), determines: names[dependency.target] }
}

pub proof fn means_the_same(
  names: [Text],
  dependency: Dependency,
  rule: Rule,
  a: [Text],
  b: [Text],
) {
  require are_distinct(names), is_named(names, dependency, rule), a.size == names.size
  claim allows(names, rule, a, b) == permits(dependency, agreement(a, b))
}

pub proof fn all_mean_the_same(
  names: [Text],
  dependencies: [Dependency],
  rules: [Rule],
  a: [Text],
  b: [Text],
) {
  require are_distinct(names), are_named(names, dependencies, rules), a.size == names.size
  claim all_allow(names, rules, a, b) == all_permit(dependencies, agreement(a, b))
}
