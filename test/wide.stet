// Designs and pairs with many fields. This isn't a .tests file, since a script uses it too.
import armstrong { Design, Field, Pair, Rule }

// The fields are f0, f1 and so on.
pub fn wide_design(count: Size, rules: [Rule]) -> Design {
  samples = List.filled_by(2000, at => "value {at}")
  Design.new(List.filled_by(count, at => Field { name: "f{at}", samples }), rules)
}

pub fn pair_that_differs(count: Size, differs: fn(Size) -> Bool) -> Pair {
  Pair {
    first: List.filled_by(count, _ => "x"),
    second: List.filled_by(count, at => if differs(at) { "y" } else { "x" }),
  }
}
