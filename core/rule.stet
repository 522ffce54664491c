// Rules and pairs of rows as the designer writes them, and what they mean. `names` is always the
// design's field names, in the order of the table's columns.
import ./quoting { need_quotes, quoted, with_controls_escaped }
import ./sets { agreement }

// Two rows that agree on all the `given` fields have to agree on the field that they determine.
// If none are given, that field has the same value in every row.
pub data Rule { given: List<Text>, determines: Text }

Rule is Shown {
  fn text(self) -> Text {
    given = if @given.is_empty() { "(nothing)" } else { @given.join(", ") }
    with_controls_escaped("{given} -> {@determines}")
  }
}

// Two rows, each with a value for every field.
pub data Pair { first: List<Text>, second: List<Text> }

Pair is Shown {
  fn text(self) -> Text {
    values = @first + @second
    is_unclear = need_quotes(values) or values.any(value => value.has(','))
    "({listed(@first, is_unclear)}) and ({listed(@second, is_unclear)})"
  }
}

fn listed(row: [Text], is_quoted: Bool) -> Text {
  if is_quoted { row.map(value => quoted(value)).join(", ") } else { row.join(", ") }
}

// Whether two pairs have the same rows, in either order.
pub fn Pair.is_same_as(self, other: Pair) -> Bool {
  claim result
    == ([other.first, other.second].has(@first)
      and [other.first, other.second].has(@second)
      and [@first, @second].has(other.first)
      and [@first, @second].has(other.second))

  self == other or (@first == other.second and @second == other.first)
}

// The package's claims are written in terms of these definitions.

pub spec fn is_among(pair: Pair, pairs: [Pair]) -> Bool {
  any each in pairs {
    each == pair or (each.first == pair.second and each.second == pair.first)
  }
}

pub spec fn are_among(some_pairs: [Pair], pairs: [Pair]) -> Bool {
  every pair in some_pairs { is_among(pair, pairs) }
}

pub spec fn are_distinct(texts: [Text]) -> Bool {
  every i in 0..texts.size {
    every j in 0..i { texts[i] != texts[j] }
  }
}

pub spec fn is_known(names: [Text], rule: Rule) -> Bool {
  names.has(rule.determines) and every name in rule.given { names.has(name) }
}

// Whether `rule` uses `name`, though no field has it.
pub spec fn is_unknown_in(names: [Text], rule: Rule, name: Text) -> Bool {
  not names.has(name) and (rule.determines == name or rule.given.has(name))
}

pub spec fn is_whole(names: [Text], pair: Pair) -> Bool {
  pair.first.size == names.size and pair.second.size == names.size
}

pub spec fn agree_on(names: [Text], name: Text, a: [Text], b: [Text]) -> Bool {
  every at in 0..names.size {
    if names[at] == name { at < a.size and at < b.size and a[at] == b[at] }
  }
}

pub spec fn allows(names: [Text], rule: Rule, a: [Text], b: [Text]) -> Bool {
  agree_on(names, rule.determines, a, b)
    or any name in rule.given { not agree_on(names, name, a, b) }
}

pub spec fn all_allow(names: [Text], rules: [Rule], a: [Text], b: [Text]) -> Bool {
  every rule in rules { allows(names, rule, a, b) }
}

pub spec fn holds(names: [Text], rule: Rule, rows: [List<Text>]) -> Bool {
  every a in rows {
    every b in rows { allows(names, rule, a, b) }
  }
}

// Like a Pair, but with no limit on its size, so that a proof can make one of any two rows.
pub spec data AnyPair { first: List<Text>, second: List<Text> }

pub spec fn AnyPair.obeys(self, names: [Text], rules: [Rule]) -> Bool {
  @first.size == names.size
    and @second.size == names.size
    and all_allow(names, rules, @first, @second)
}

// Returns two rows that agree in just the fields in `same`.
pub spec fn pair_agreeing_in(same: [Bool]) -> AnyPair {
  claim result.first.size == same.size and result.second.size == same.size
  claim agreement(result.first, result.second) == same

  AnyPair { first: same.map(_ => "x"), second: same.map(is_in => if is_in { "x" } else { "y" }) }
}

// A rule follows if no two rows, whatever their values, can break it and obey the declared ones.
pub spec fn follows(names: [Text], rule: Rule, declared: [Rule]) -> Bool {
  every pair: AnyPair {
    if pair.obeys(names, declared) { allows(names, rule, pair.first, pair.second) }
  }
}

pub spec fn is_armstrong(names: [Text], declared: [Rule], rows: [List<Text>]) -> Bool {
  every rule: Rule { holds(names, rule, rows) == follows(names, rule, declared) }
}

pub fn Rule.forbids(self, names: [Text], first: [Text], second: [Text]) -> Bool {
  proved require first.size == names.size and second.size == names.size
  claim result == not allows(names, self, first, second)

  differ_in(names, @determines, first, second)
    and not @given.any(name => differ_in(names, name, first, second))
}

fn differ_in(names: [Text], name: Text, a: [Text], b: [Text]) -> Bool {
  proved require a.size == names.size and b.size == names.size
  claim result == not agree_on(names, name, a, b)

  for at, each in names {
    if each == name and a[at] != b[at] { return true }
  }

  false
}
