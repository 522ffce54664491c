// How tables, pairs, rules, questions and refusals print.
import armstrong { Design, Field, Pair, Problem, Rule, Shortage }
import unicode
import ./fixtures { question_in, rooms, three_rooms, two_sizes }
import ./model { Drawn, field, pair, rule, rule_of }

test "the table prints in columns" {
  expect "{three_rooms()}" == "#  room  building\n0  101   North\n1  102   North\n2  201   South\n"
}

test "rules and problems print as words" {
  expect "{rule("room slot", "course")}" == "room, slot -> course"
  expect "{rule("", "campus")}" == "(nothing) -> campus"
  _ = Design.new([field("a", 1), field("b", 0)], [rule("", "b")]) catch e {
    expect "{e}"
      == "a needs 2 sample values but has 1; b needs 1 sample value but has 0"
        + " (for the tables that were tried; another may need fewer)"
    return
  }

  panic("the samples were too few")
}

test "a question prints as words" {
  expect "{question_in(rooms().narrow(two_sizes(), "seats"))}"
    == "(A1, North, 30, Mon) and (A2, North, 80, Mon) have the same building, day, "
      + "but not the same room. Should they still have the same seats?"
}

fn sentence(problem: Problem) -> Text { "{problem}" }

test sentence {
  :duplicate_field("room")              => `two fields are named "room"`
  :unknown_field("floor")               => `no field is named "floor"`
  :wrong_width(1)                       => "each row has to have 1 value"
  :already_forbidden(rule("a b", "c"))  => "the pair already breaks the rule a, b -> c"
  :forbids_approved(pair("1 2", "1 3")) => "the rule forbids the approved pair (1, 2) and (1, 3)"
  :cannot_forbid([])                    => "no rule can forbid two rows that are the same"
  :already_same("room")                 => "the rows already have the same room"
  :out_of_date                          => "the design has changed since the question was asked, so start again"
}

test "a refused objection lists each pair in its way" {
  expect sentence(:cannot_forbid([pair("1", "2"), pair("3", "4")]))
    == "no rule can forbid the pair and still allow these approved ones: (1) and (2); (3) and (4)"
}

test "a refused narrowing names the blamed field, and lists each pair in its way" {
  expect sentence(:cannot_blame("a", [pair("1", "2"), pair("3", "4")]))
    == "no rule for a can forbid the pair and still allow these approved ones: "
      + "(1) and (2); (3) and (4)"
}

test "an unknown spelling is quoted, so that what's wrong with it shows" {
  expect sentence(:unknown_value("building", "Nroth "))
    == `building has no sample or approved value "Nroth "`
  expect sentence(:unknown_value("building", "Nroth\u{a0}"))
    == `building has no sample or approved value "Nroth\u{a0}"`
}

test "a refused correction names the pair and the rule that it would break" {
  expect sentence(:would_break(rule("a", "b"), pair("1 2", "3 4")))
    == "with one spelling for both, (1, 2) and (3, 4) would break the rule a -> b"
}

test "a refused correction names the rule that it would hide" {
  expect sentence(:would_hide(rule("a", "b")))
    == "with one spelling for both, the table would obey a -> b, though the rules don't say so"
}

fn refusal_of(fields: [Field], rules: [Rule]) -> Text? {
  _ = Design.new(fields, rules) catch e { return "{e}" }
  none
}

const caveat = " (for the tables that were tried; another may need fewer)"

test "a shortage doesn't state as fact what another order of the fields disproves" {
  fields = "e d c b a".words().map(name => Field { name, samples: ["yes", "no"], is_closed: true })
  rules = [rule("c d", "a"), rule("a e", "b")]
  expect refusal_of(fields.reversed(), rules) is none
  expect refusal_of(fields, rules) == "d needs 3 sample values but has 2{caveat}"

  scant = [Field { name: "room", samples: ["A1"] }, Field { name: "building", samples: ["North"] }]
  expect refusal_of(scant, [rule("room", "building")])
    == "room needs 3 sample values but has 1; building needs 2 sample values but has 1{caveat}"
}

type SampleCount = Int where 0 <= it <= 3

test "every shortage gives its counts, and then says once what they're true of" (
  drawn: [Drawn],
  counts: [SampleCount; 5],
) {
  fields = List.filled_by(5, at => field(model.names[at], counts[at]))
  _ = Design.new(fields, drawn.map(each => rule_of(each))) catch e {
    :too_few_samples(lacking) = e else panic("the rules' fields are known")
    printed = "{e}"
    expect printed.ends_with(caveat) and printed.count(caveat) == 1
    expect lacking.all(each => printed.contains("{each.field} needs {each.needs} sample"))
    return
  }
}

// The designer judges rows by eye, so values that differ have to look different.

fn lines_for_rooms(samples: [Text]) -> List<Text> {
  "{three_rooms(samples)}".lines().map(line => copy line)
}

test "a room with a space after it doesn't seem to be in two buildings" {
  expect lines_for_rooms(["A1", "A2", "A1 "])
    == [`#  room   building`, `0  "A1"   North`, `1  "A2"   North`, `2  "A1 "  South`]
}

test "a sample that looks like my value is quoted in a question" {
  design = Design.new([Field { name: "room", samples: ["A1 ", "A1"] }, field("seats", 2)], [])
  expect "{question_in(design.narrow(pair("A1 30", "A1 80"), "seats"))}"
    == `("A1", "30") and ("A1 ", "80") have nothing in common, not even room. `
      + "Should they still have the same seats?"
}

test "a comma in a value doesn't pass for the end of it" {
  rows = Pair { first: ["Smith, Jo", "1"], second: ["Smith", "Jo, 1"] }
  expect "{rows}" == `("Smith, Jo", "1") and ("Smith", "Jo, 1")`
}

table Piece  | text: Str {
  letter     | "e"
  space      | " "
  hard_space | "\u{a0}"
  tab        | "\t"
  newline    | "\n"
  invisible  | "\u{200e}"
  unknown    | "\u{fffd}"
  accented   | "\u{e9}"
  accent     | "\u{301}"
  comma      | ", "
  quote      | "\""
  backslash  | "\\"
}

type Value = List<Piece> where it.size <= 2

fn joined(value: [Piece]) -> Text { value.map(piece => piece.text).join("") }

// What a reader can make out of some printed text.
fn seen(printed: Str) -> Text {
  var text = printed.replace("\u{200e}", "")
  for blank in ["\u{a0}", "\t", "\n"] { text = text.replace(blank, " ") }
  unicode.nfc(text.trim())
}

// The second value is the first with a piece put in, or in place of its last.
test "values that differ look different, in a table and in a pair" (value: Value, odd: Piece) {
  first = joined(value)
  for second in [first + odd.text, odd.text + first, joined(value.first_items(1)) + odd.text] {
    if first == second { continue }
    printed = "{Design.new([Field { name: "a", samples: [first, second] }], [])}"
    [_, above, below] = printed.lines() else panic("there are two rows below the heading")
    expect seen(above[1..]) != seen(below[1..])

    rows = Pair { first: [first, second], second: [second, first] }
    expect seen("{rows}") != seen("{Pair { first: rows.first, second: rows.first }}")
  }
}

test "values that can be told apart print as they are" {
  fields = [Field { name: "price", samples: ["1\u{a0}000,50", "\"free\""] }]
  expect "{Design.new(fields, [])}" == "#  price\n0  1\u{a0}000,50\n1  \"free\"\n"
}

test "the direction marks of ordinary Hebrew and Arabic need no quotes" {
  mark = each("\u{61c}", "\u{200e}", "\u{200f}")
  expect "{Pair { first: ["{mark}1"], second: ["2"] }}" == "({mark}1) and (2)"
}

test "what can't be seen is spelled out" {
  expect "{Pair { first: ["caf\u{e9}", "a\tb"], second: ["cafe\u{301}", `a\"b`] }}"
    == `("café", "a\u{9}b") and ("cafe\u{301}", "a\\\"b")`
}

test "a carriage return can't hide a pair's first row" {
  rows = Pair { first: ["A1", "Mon\r"], second: ["A2", "Tue\r"] }
  printed = `("A1", "Mon\u{d}") and ("A2", "Tue\u{d}")`
  expect "{rows}" == printed
  expect "{Problem.forbids_approved(rows)}" == "the rule forbids the approved pair {printed}"
  expect "{pair("A1 Mon", "A2 Tue")}" == "(A1, Mon) and (A2, Tue)"

  fields = [
    Field { name: "room", samples: ["A1", "A2"] },
    Field { name: "day", samples: ["Mon\r", "Tue\r"] },
  ]

  wrong = Pair { first: ["A1", "Mon\r"], second: ["A1", "Tue\r"] }
  :question(question) = Design.new(fields, []).narrow(wrong, "day") else panic("room is a suspect")
  expect "{question}".starts_with("{printed} have nothing in common")
}

test "a tab and a direction control don't print as the same text" {
  expect lines_for_rooms(["A\t1", "A2", "A\u{202a}1"]) == [
    `#  room          building`,
    `0  "A\u{9}1"     North`,
    `1  "A2"          North`,
    `2  "A\u{202a}1"  South`,
  ]
}

fn chars_in(low: u32, high: u32) -> List<Char> {
  List.filled_by(Int(high - low) + 1, at => Char.of(low + u32(at)) else panic("it's a character"))
}

// The characters that move the cursor, end the line or reorder it.
fn controls() -> List<Char> {
  chars_in(0, 0x1f) + chars_in(0x7f, 0x9f) + chars_in(0x2028, 0x202e) + chars_in(0x2066, 0x2069)
}

// Every line of the package's that can show a value. Each shows this one.
fn lines_that_show(value: Text) -> List<Text> {
  fields = [Field { name: "a", samples: ["x", "y"] }, Field { name: "b", samples: [value, "z"] }]
  design = Design.new(fields, [])
  rows = Pair { first: ["x", value], second: ["x", "z"] }
  :question(question) = design.narrow(rows, "b") else panic("a is a suspect")
  refusals: List<Problem> = [
    :forbids_approved(rows),
    :cannot_forbid([rows]),
    :cannot_blame("b", [rows]),
    :would_break(rule("a", "b"), rows),
    :unknown_value("b", value),
  ]

  flipped = Pair { first: rows.second, second: rows.first }
  refusals.map(refusal => "{refusal}")
    + ["{rows}", "{flipped}", "{question}", copy "{design}".lines()[1]]
}

test "wherever a value is printed, its control characters are escaped" {
  control = each(controls())
  escape = "\\u\{{Int(control).hex(1)}}"
  (before, after) = each(("", ""), ("A", ""), ("", "1"), ("A", "1"))
  for line in lines_that_show("{before}{control}{after}") {
    expect line.contains("\"{before}{escape}{after}\"")
    expect not line.contains("{control}")
  }
}

// One of each kind of character that a table changes, leaves out or pads with, and their escapes.
const oddities: List<Text> = [
  "",
  " ",
  "\t",
  "\r",
  "\u{85}",
  "\u{a0}",
  "\u{61c}",
  "\u{200e}",
  "\u{2028}",
  "\u{202a}",
  "\u{2069}",
  "\u{fffd}",
  "\u{10fe80}",
  "\u{10fe81}",
  "\"",
  "\\",
  `\u{9}`,
]

test "two different values in a column or a pair never print as the same text" {
  end = each("", "1")
  first = "A{each(oddities)}{end}"
  second = "A{each(oddities)}{end}"
  if first == second { return }

  printed = "{Design.new([Field { name: "a", samples: [first, second] }], [])}"
  [_, above, below] = printed.lines() else panic("there are two rows below the heading")
  expect above[1..] != below[1..]

  both = "{Pair { first: [first], second: [second] }}"
  [left, right] = both.split_text(" and ").list() else panic("there are two rows")
  expect left != right
}

test "a heading from a file with CR LF line ends can't hide a question's rows" {
  design = Design.new([field("room", 2), field("day\r", 2)], [])
  :question(question) =
    design.narrow(pair("A1 Mon", "A1 Tue"), "day\r") else panic("room is a suspect")
  expect "{question}".ends_with(`Should they still have the same day\u{d}?`)
}

test "a control character in a heading is replaced, and no value is quoted for it" {
  fields = [
    Field { name: "room", samples: ["A1", "A2"] },
    Field { name: "day\r", samples: ["Mon", "Tue"] },
  ]

  printed = "{Design.new(fields, [])}"
  expect printed.lines()[0] == "#  room  day\u{fffd}" and not printed.has('"')
}

// Every sentence of the package's that can name a field. Each names this one.
fn sentences_that_name(name: Text) -> List<Text> {
  design = Design.new([name, "b", "c"].map(title => Field { name: title, samples: ["x", "y"] }), [])
  rows = pair("x x x", "x x y")
  steps = [
    design.narrow(rows, "c"),
    design.narrow(pair("x x x", "y x x"), name),
    design.narrow(pair("x x x", "x y y"), "c"),
  ]

  rules = [Rule { given: [name], determines: "b" }, Rule { given: [], determines: name }]
  shortage = Shortage { field: name, has: 1, needs: 2 }
  refusals: List<Problem> = [
    :duplicate_field(name),
    :unknown_field(name),
    :too_few_samples([shortage]),
    :already_forbidden(rules[0]),
    :already_same(name),
    :cannot_blame(name, [rows]),
    :unknown_value(name, "z"),
    :would_break(rules[0], rows),
    :would_hide(rules[1]),
  ]

  steps.map(step => "{step}")
    + rules.map(named => "{named}")
    + refusals.map(refusal => "{refusal}")
    + ["{shortage}"]
}

test "wherever a sentence names a field, its control characters are escaped" {
  control = each(controls())
  for sentence in sentences_that_name("a{control}") {
    expect sentence.contains("a\\u\{{Int(control).hex(1)}}") and not sentence.contains("{control}")
  }
}

fn rooms_in_print(third: Text) -> List<Text> {
  lines_for_rooms(["A-1", "A-2", third])[1..].map(line => copy line.words().list()[1])
}

test "a word processor's hyphen doesn't put a room in two buildings" {
  expect rooms_in_print("A\u{2011}1") == [`"A-1"`, `"A-2"`, `"A\u{2011}1"`]
  expect rooms_in_print("A-1\u{2800}") == [`"A-1"`, `"A-2"`, `"A-1\u{2800}"`]
  expect rooms_in_print("B\u{2011}1") == ["A-1", "A-2", "B\u{2011}1"]
}

test "a pair's values are judged together, and a table's a column at a time" {
  expect "{pair("A-1 A\u{2011}1", "B C")}" == `("A-1", "A\u{2011}1") and ("B", "C")`

  fields = [
    Field { name: "x", samples: ["A-1", "B"] },
    Field { name: "y", samples: ["A\u{2011}1", "C"] },
  ]

  expect not "{Design.new(fields, [])}".has('"')
}

// Characters that a reader can't tell apart. The first of each kind is the plain one.
fn lookalikes() -> List<List<Char>> {
  [
    ['-', '\u{2212}'] + chars_in(0x2010, 0x2015),
    [' ', '\u{a0}', '\u{2800}', '\u{3000}'] + chars_in(0x2000, 0x200a),
  ]
}

test "values that differ only in the kind of hyphen or blank are spelled out" {
  kind = each(lookalikes())
  (one, other) = (each(kind), each(kind))
  if one == other { return }

  (before, after) = each(("A", "1"), ("", "1"), ("A", ""))
  values = [one, other].map(c => "{before}{c}{after}")
  spelled = [one, other].map(c => {
    middle = if c == kind[0] { "{c}" } else { "\\u\{{Int(c).hex(1)}}" }
    "\"{before}{middle}{after}\""
  })

  expect "{Design.new([Field { name: "a", samples: values }], [])}"
    == "#  a\n0  {spelled[0]}\n1  {spelled[1]}\n"
  expect "{Pair { first: [values[0]], second: [values[1]] }}" == "({spelled[0]}) and ({spelled[1]})"
  expect "{Problem.unknown_value("a", values[0])}".ends_with(spelled[0])
}
