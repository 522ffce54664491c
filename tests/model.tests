// A slow, plain account of the spec over five fields, which calls nothing of the package's.
import armstrong { Field, Pair, Rule }

pub type Name = a | b | c | d | e

// A generated rule. Rules with few given fields interact the most, so it has at most three.
pub type Drawn =
  | constant(Name)
  | one(Name, Name)
  | two(Name, Name, Name)
  | three(Name, Name, Name, Name)

pub const names: List<Text> = ["a", "b", "c", "d", "e"]

// The fields are named a to e, so a field's column is how far its letter comes after a.
pub fn position_of(name: Str) -> Size { name[0] - 'a' }

pub fn rule(given: Str, determines: Str) -> Rule {
  Rule { given: given.words().map(word => copy word), determines }
}

pub fn pair(first: Str, second: Str) -> Pair {
  Pair {
    first: first.words().map(word => copy word),
    second: second.words().map(word => copy word),
  }
}

pub fn rule_of(drawn: Drawn) -> Rule {
  match drawn {
    :constant(target) => rule("", target.name)
    :one(x, target) => rule(x.name, target.name)
    :two(x, y, target) => rule("{x.name} {y.name}", target.name)
    :three(x, y, z, target) => rule("{x.name} {y.name} {z.name}", target.name)
  }
}

pub fn field(name: Str, sample_count: Size) -> Field {
  Field { name, samples: List.filled_by(sample_count, at => "{name}{at}") }
}

pub fn ample_fields() -> List<Field> { names.map(name => field(name, 40)) }

pub fn every_rule() -> List<Rule> {
  var subsets: List<List<Text>> = [[]]
  for name in names { subsets.append(subsets.map(subset => subset + [name])) }
  subsets.flat_map(given => names.map(determines => Rule { given, determines }))
}

// Applies the declared rules over and over, starting from the given fields.
pub fn follows(asked: Rule, declared: [Rule]) -> Bool {
  var known = Set.of(asked.given)
  for _ in names {
    for each in declared {
      if each.given.all(name => known.has(name)) { known.add(each.determines) }
    }
  }

  known.has(asked.determines)
}

pub fn breaks(asked: Rule, first: [Text], second: [Text]) -> Bool {
  asked.given.all(name => cell(first, name) == cell(second, name))
    and cell(first, asked.determines) != cell(second, asked.determines)
}

pub fn forbids(asked: Rule, rows: Pair) -> Bool { breaks(asked, rows.first, rows.second) }

pub fn holds(asked: Rule, rows: [List<Text>]) -> Bool {
  rows.all(first => rows.all(second => not breaks(asked, first, second)))
}

pub fn shared(first: [Text], second: [Text]) -> List<Text> {
  names.filter(name => cell(first, name) == cell(second, name))
}

// Returns a pair that agrees on the flagged fields, and on whatever those determine.
pub fn possible_pair(flags: [Bool; 5], rules: [Rule]) -> Pair {
  given = names.filter(name => flags[position_of(name)])
  Pair {
    first: names.map(_ => "x"),
    second: names.map(name => if follows(Rule { given, determines: name }, rules) {
      "x"
    } else {
      "y"
    }),
  }
}

fn cell(row: [Text], name: Str) -> Str { row[position_of(name)] }
