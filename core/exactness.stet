// The proof that a table which obeys the declared rules, and shows every gap, is an Armstrong
// table. Nothing here runs.
import ./dependency { Dependency }
import ./gaps { cover }
import ./naming { all_mean_the_same, are_named }
import ./pattern { Pattern, shows }
import ./rule { AnyPair, Rule, all_allow, allows, are_distinct, follows, holds, is_armstrong }
import ./sets { FieldSet, agreement, has, within }

// Whether each two rows agree in the same fields as they do in the pattern.
pub spec fn is_alike(rows: [List<Text>], pattern: Pattern) -> Bool {
  rows.size == pattern.rows.size
    and (every row in rows { row.size == pattern.used.size })
    and every i in 0..rows.size {
      every j in 0..rows.size {
        agreement(rows[i], rows[j]) == agreement(pattern.rows[i], pattern.rows[j])
      }
    }
}

pub proof fn is_exact(
  names: [Text],
  rules: [Rule],
  pattern: Pattern,
  wanted: [FieldSet],
  rows: [List<Text>],
) {
  require are_distinct(names), are_named(names, pattern.dependencies, rules)
  require is_alike(rows, pattern), pattern.used.size == names.size
  require every field in 0..names.size { cover(wanted, names.size, pattern.dependencies, field) }
  require every gap in wanted { shows(pattern.rows, gap) }
  claim is_armstrong(names, rules, rows)

  // Each pair of rows obeys the declared rules, and so whatever follows from them.
  prove every i in 0..rows.size {
    every j in 0..rows.size { all_allow(names, rules, rows[i], rows[j]) }
  } by {
    all_mean_the_same(names, pattern.dependencies, rules, rows[i], rows[j])
  }

  showing_is_exact(names, rules, pattern.dependencies, wanted, rows)
}

pub proof fn showing_is_exact(
  names: [Text],
  rules: [Rule],
  dependencies: [Dependency],
  wanted: [FieldSet],
  rows: [List<Text>],
) {
  require are_distinct(names), are_named(names, dependencies, rules), names.size <= Size.max_items()
  require every a in rows {
    a.size == names.size and every b in rows { all_allow(names, rules, a, b) }
  }

  require every field in 0..names.size { cover(wanted, names.size, dependencies, field) }
  require every gap in wanted {
    any a in rows {
      any b in rows { agreement(a, b) == gap }
    }
  }

  claim is_armstrong(names, rules, rows)

  // If any permitted pair breaks a rule, then so does the pair of rows that shows its gap.
  prove every pair: AnyPair {
    if pair.obeys(names, rules) { is_mirrored(rows, pair) }
  }

  prove every rule: Rule {
    if holds(names, rule, rows) { follows(names, rule, rules) }
  } by {
    prove every pair: AnyPair {
      if pair.obeys(names, rules) { allows(names, rule, pair.first, pair.second) }
    } by {
      mirror_allows(names, rows, rule, pair)
    }
  }
}

// Wherever the pair differs, two of the rows differ too, and agree on all that the pair does.
spec fn is_mirrored(rows: [List<Text>], pair: AnyPair) -> Bool {
  same = agreement(pair.first, pair.second)
  every field in 0..same.size {
    same[field] or any a in rows {
      any b in rows {
        within(same, agreement(a, b)) and not has(agreement(a, b), field)
      }
    }
  }
}

proof fn mirror_allows(names: [Text], rows: [List<Text>], rule: Rule, pair: AnyPair) {
  require are_distinct(names),
    pair.first.size == names.size,
    pair.second.size == names.size,
    every row in rows { row.size == names.size }
  require is_mirrored(rows, pair), holds(names, rule, rows)
  claim allows(names, rule, pair.first, pair.second)
}
