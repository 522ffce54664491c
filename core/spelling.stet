// Puts one spelling in place of another, in one field's values.
import ./rule { Pair }

pub data Correction { field: Size, wrong: Text, right: Text }

pub fn Correction.of_value(self, value: Text) -> Text {
  claim result == respelled(value, @wrong, @right)

  if value == @wrong { @right } else { value }
}

pub fn Correction.of_row(self, row: [Text]) -> List<Text> {
  claim result == @corrected(row)

  List.filled_by(row.size, at => if at == @field { @of_value(row[at]) } else { row[at] })
}

pub fn Correction.of_pair(self, pair: Pair) -> Pair {
  claim @turns(pair, result)

  Pair { first: @of_row(pair.first), second: @of_row(pair.second) }
}

// Whether one row has each spelling, so that they would come to agree in the field.
pub fn Correction.joins(self, a: [Text], b: [Text]) -> Bool {
  proved require @field < a.size and @field < b.size

  (a[@field] == @wrong and b[@field] == @right) or (a[@field] == @right and b[@field] == @wrong)
}

// The package's claims are written in terms of these definitions.

pub spec fn respelled(value: Text, wrong: Text, right: Text) -> Text {
  if value == wrong { right } else { value }
}

pub spec fn Correction.corrected(self, row: [Text]) -> [Text] {
  claim result.size == row.size
  claim every at, value in row {
    result[at] == if at == @field and value == @wrong { @right } else { value }
  }

  range_list(0, row.size)
    .map(at => if at == @field { respelled(row[at], @wrong, @right) } else { row[at] })
}

pub spec fn Correction.turns(self, before: Pair, after: Pair) -> Bool {
  after.first == @corrected(before.first) and after.second == @corrected(before.second)
}

pub spec fn Correction.turns_table(self, before: [List<Text>], after: [List<Text>]) -> Bool {
  after.size == before.size and every at, row in before { after[at] == @corrected(row) }
}
